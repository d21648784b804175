// A series whose files were edited, cut short or put back from an older copy.
import server/scenarios { read_file, write_file }
import ../documents { Document }
import ../main { expect_refusal, output_of, with_series }
import ./refusals { changed_document_message, other_documents_message }

test "a damaged series isn't overwritten" with scenarios {
  with_series(() => {
    write_file("pay/series.bin", "oops")
    expect_refusal("add pay 2026-03 mar", "series.bin is damaged, or is from a newer version")
    expect read_file("pay/series.bin") == "oops"
  })
}

test "any changed byte of the series is noticed" (position: u16) with scenarios {
  with_series(() => {
    var saved = scenarios.read_file_bytes("pay/series.bin") else panic("it was just saved")
    saved[Int(position) % saved.size] ^= 1
    write_file("pay/series.bin", saved)
    expect_refusal("series pay", "series.bin is damaged, or is from a newer version")
  })
}

test "a final month's report isn't printed with another value" with scenarios {
  with_series(() => {
    _ = output_of("finalize pay 2026-02")
    write_file("pay/final/2026-02-report.txt", output_of("report pay").replace("110.0", "150.0"))
    expect_refusal("report pay", changed_document_message("2026-02-report.txt"))
  })
}

test "a final document that's edited, cut or swapped is refused until it's put back" (
  document: Document,
  position: u16,
) with scenarios {
  with_series(() => {
    _ = output_of("finalize pay 2026-02")
    _ = output_of("add pay 2026-03 mar")
    command = "{document.name} pay 2026-02"
    name = "2026-02-{document.file_name}"
    original = output_of(command)
    at = Int(position) % original.size
    var edited = copy original.bytes
    edited[at] ^= 1
    january = output_of("{document.name} pay 2026-01")
    for changed in [edited[..], original.bytes[..at], january.bytes] {
      write_file("pay/final/{name}", changed)
      expect_refusal(command, changed_document_message(name))
    }

    write_file("pay/final/{name}", original)
    expect output_of(command) == original
  })
}

test "a final month's documents outlast a series.bin that has forgotten it" with scenarios {
  with_series(() => {
    backup = scenarios.read_file_bytes("pay/series.bin") else panic("it was just saved")
    _ = output_of("finalize pay 2026-02")
    published = output_of("report pay")

    write_file("pay/series.bin", backup)
    _ = output_of("add pay 2026-02 feb-mended --replace")
    expect_refusal("finalize pay 2026-02", other_documents_message("2026-02"))
    expect read_file("pay/final/2026-02-report.txt") == published

    // From the same ads, the series can be made again.
    write_file("pay/series.bin", backup)
    _ = output_of("finalize pay 2026-02")
    expect output_of("report pay") == published
  })
}

test "a finalize that was interrupted after its documents can be run again" with scenarios {
  with_series(() => {
    _ = output_of("finalize pay 2026-01")
    unsaved = scenarios.read_file_bytes("pay/series.bin") else panic("it was just saved")
    _ = output_of("finalize pay 2026-02")
    write_file("pay/series.bin", unsaved)

    // A new month that doesn't revise February leaves its documents as they were.
    _ = output_of("add pay 2026-03 mar")
    _ = output_of("finalize pay 2026-03")
    expect output_of("report pay 2026-02").contains("110.0000 (final")
  })
}
