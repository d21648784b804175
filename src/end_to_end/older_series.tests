// Opens each kind of saved series that ../older_series.stet lists.
import server/scenarios { run_command, write_file }
import ../helpers { ad_file, csv_of, posting }
import ../main { expect_refusal, on_empty_machine, output_of, with_series }
import ./occupations_and_regions { revisions_header }
import ./refusals { changed_document_message, earlier_file_message, vets_out_of_range_message }
import ./transcripts/untidy_files { write_untidy_files }

// January and February of with_series, both final.
const before_checksums: [u8] = embed "../older_series/before_checksums/series.bin"
const report_before_checksums: [u8] = embed "../older_series/before_checksums/2026-02-report.txt"

test "a series saved before checksums goes on, and its final values are checked" with scenarios {
  with_series(() => {
    write_file("pay/series.bin", before_checksums)
    write_file("pay/final/2026-02-report.txt", report_before_checksums)
    expect output_of("add pay 2026-03 mar").contains("2026-03: 121.0000")
    _ = output_of("finalize pay 2026-03")
    expect output_of("report pay 2026-02").bytes == report_before_checksums

    write_file("pay/final/2026-02-report.txt", report_before_checksums.replace("110.0", "150.0"))
    expect_refusal("report pay 2026-02", changed_document_message("2026-02-report.txt"))
  })
}

// These have a minimum count of 2. One has no months. In the other,
// January has two nurses and a vet at 100,000, and February has the vet and one nurse at 110,000.
const empty_before_firm_figures: [u8] = embed "../older_series/before_firm_figures/empty.bin"
const thin_before_firm_figures: [u8] = embed "../older_series/before_firm_figures/thin.bin"

test "a series saved before firm figures never gets any" with scenarios {
  with_series(() => {
    write_file("jan", ad_file(["a 01 nurse 100000", "b 01 nurse 100000", "v 01 vet 100000"]))
    write_file("feb", ad_file(["a 02 nurse 110000", "v 02 vet 100000"]))
    write_file("mar", ad_file(["a 03 nurse 110000", "b 03 nurse 110000", "v 03 vet 100000"]))
    for folder in ["new", "empty", "thin"] { _ = output_of("init {folder} --min-count 2") }
    write_file("empty/series.bin", empty_before_firm_figures)
    write_file("thin/series.bin", thin_before_firm_figures)
    for folder in ["new", "empty"] {
      _ = output_of("add {folder} 2026-01 jan")
      _ = output_of("add {folder} 2026-02 feb")
    }

    is_finalized = each(false, true)
    for (folder, index) in [("new", "108.3871"), ("empty", "105.0000"), ("thin", "105.0000")] {
      if is_finalized { _ = output_of("finalize {folder} 2026-02") }
      report = output_of("add {folder} 2026-03 mar")
      expect report.contains("2026-03: {index}") and report.ends_with("No revisions.\n")
      expect output_of("series {folder} --by region").contains("wa,2026-03,{index},")
    }
  })
}

// January is final, and February's file was as below.
const padded_before_firm_figures: [u8] = embed "../older_series/before_firm_figures/padded.bin"

test "an id that was saved with a non-breaking space still names its ad" with scenarios {
  with_series(() => {
    write_file("pay/series.bin", padded_before_firm_figures)
    write_file("feb", ad_file(["x\u{a0} 01 nurse 100000", "b\u{a0} 02 nurse 110000"]))
    _ = output_of("add pay 2026-02 feb --replace")
    expect output_of("ads pay").lines()[1..] == ["b,2026-02,3,nurse in wa,"]

    write_file("pay/series.bin", padded_before_firm_figures)
    expect output_of("add pay 2026-03 mar").ends_with("No revisions.\n")

    id = each("b", "b\u{a0}")
    write_file("apr", ad_file(["{id} 02 nurse 120000", "d 04 nurse 130000"]))
    expect output_of("add pay 2026-04 apr").contains("2026-04: 110.0000 to 120.0000")
  })
}

// It has the three months of with_series' files, and January is final.
const open_before_breakdown: [u8] = embed "../older_series/before_breakdown/open.bin"

test "a series saved before the breakdown has indexes from its oldest open month, unrevised"
    with scenarios {
  with_series(() => {
    write_file("pay/series.bin", open_before_breakdown)
    for status in ["provisional", "final"] {
      expect output_of("series pay --by occupation").lines()[1..]
        == ["nurse,2026-02,100.0000,{status},0", "nurse,2026-03,110.0000,{status},1"]
      expect output_of("revisions pay --by occupation") == "occupation,{revisions_header}\n"
      _ = output_of("finalize pay 2026-03")
    }

    // The first add only lists what it changes itself.
    write_file("pay/series.bin", open_before_breakdown)
    write_file("apr", ad_file(["c 03 nurse 132000", "d 04 nurse 132000"]))
    _ = output_of("add pay 2026-04 apr")
    expect output_of("revisions pay --by occupation").lines()[1..]
      == ["nurse,2026-03,2026-04,110.0000,120.0000,0.0000,0.0000,10.0000"]
  })
}

test "such a series takes a base from before its indexes by occupation start" with scenarios {
  with_series(() => {
    write_file("pay/series.bin", open_before_breakdown)
    expect output_of("series pay --base 2026-03").lines()[1..] == [
      "2026-01,82.6446,provisional", "2026-02,90.9091,provisional", "2026-03,100.0000,provisional",
    ]
    expect output_of("series pay --base 2026-01 --by occupation").lines()[1..]
      == ["nurse,2026-02,,provisional,0", "nurse,2026-03,,provisional,1"]
  })
}

// Its one vet is at 100,000,000 in January and a cent in February, beside a nurse at 100,000.
const wild_before_breakdown: [u8] = embed "../older_series/before_breakdown/wild.bin"

test "such a series that has an index out of range can be read and mended" with scenarios {
  with_series(() => {
    write_file("pay/series.bin", wild_before_breakdown)
    for command in ["series pay", "report pay", "series pay --by region", "finalize pay 2026-01"] {
      _ = output_of(command)
    }

    for command in ["series pay --by occupation", "finalize pay 2026-02", "add pay 2026-03 mar"] {
      expect_refusal(command, vets_out_of_range_message)
    }

    _ = output_of("series pay --base 2026-01")
    expect_refusal("series pay --base 2026-01 --by occupation", vets_out_of_range_message)
    expect_refusal("series pay --base 2026-03 --by occupation", "2026-03 isn't in the series")

    write_file("feb", ad_file(["a 02 vet 99000000", "b 02 nurse 100000"]))
    _ = output_of("add pay 2026-02 feb --replace")
    expect output_of("revisions pay --by occupation").lines()[1..]
      == ["vet,2026-02,2026-02,,99.0000,,,"]
  })
}

test "a series with no header on record accepts any columns, until it has one" with scenarios {
  with_series(() => {
    write_file("pay/series.bin", open_before_breakdown)
    write_file("feb", csv_of([posting("b 02 nurse 100000")], "salary_max"))
    write_file("apr", csv_of([posting("d 04 nurse 100000")], "period"))
    _ = output_of("add pay 2026-02 feb --replace")
    _ = output_of("add pay 2026-03 mar --replace")
    expect_refusal(
      "add pay 2026-04 apr",
      "the file has a period column, unlike the file for 2026-03. If it's the right file, add --allow-empty",
    )
  })
}

// It has February, which is final, and March of the untidy files.
const untidy_before_confining: [u8] = embed "../older_series/before_confined_making_up/open.bin"

// These values are the ones that its own release gives.
test "a series saved before confined making up gives the values that it would have" with scenarios {
  on_empty_machine(() => {
    write_untidy_files()
    _ = output_of("init pay")
    write_file("pay/series.bin", untidy_before_confining)
    expect_refusal("add pay 2026-03 again.csv --replace", earlier_file_message("2026-03", 19, 1))
    for arguments in [
      "2026-03 2026-03.csv --replace",
      "2026-04 2026-04.csv",
      "2026-05 2026-05.csv",
    ] {
      expect output_of("add pay {arguments}").ends_with("No revisions.\n")
      if each(false, true) { _ = output_of("finalize pay {arguments[..7]}") }
    }

    expect output_of("series pay").lines()[1..].map(line => copy line.cut_last(',').0)
      == ["2026-02,100.0000", "2026-03,111.6584", "2026-04,59.5676", "2026-05,66.3892"]
    expect output_of("series pay --by region").contains("\nwestern australia,2026-05,61.8164,")
  })
}

// The same two months, in a series that has every rule.
const untidy_before_editions: [u8] = embed "../older_series/before_editions/open.bin"

test "a series saved before editions goes on just as a new one does" with scenarios {
  on_empty_machine(() => {
    write_untidy_files()
    for folder in ["new", "saved"] { _ = output_of("init {folder} --min-count 3") }
    write_file("saved/series.bin", untidy_before_editions)
    _ = output_of("add new 2026-02 2026-02.csv")
    _ = output_of("add new 2026-03 2026-03.csv")
    _ = output_of("finalize new 2026-02")
    for command in [
      "add FOLDER 2026-04 renamed.csv",
      "add FOLDER 2026-03 2026-02.csv --replace --allow-empty --dry-run",
      "add FOLDER 2026-03 2026-03.csv --replace",
      "add FOLDER 2026-04 2026-04.csv",
      "finalize FOLDER 2026-04",
      "add FOLDER 2026-05 2026-05.csv",
      "series FOLDER --by occupation",
      "series FOLDER --by region",
    ] {
      expect run_command(command.replace("FOLDER", "saved"))
        == run_command(command.replace("FOLDER", "new"))
    }

    expect output_of("series saved").ends_with("2026-05,103.7227,provisional\n")
  })
}
