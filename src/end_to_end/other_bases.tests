// `series --base`.
import server/scenarios
import ../main { expect_refusal, output_of, with_series }

test "--base and --by go in either order, and change nothing that's saved" with scenarios {
  with_series(() => {
    saved = scenarios.read_file_bytes("pay/series.bin")
    arguments = each("--base 2026-02 --by region", "--by region --base 2026-02")
    expect output_of("series pay {arguments}").lines()[1..]
      == ["wa,2026-01,90.9091,provisional,0", "wa,2026-02,100.0000,provisional,1"]
    expect scenarios.read_file_bytes("pay/series.bin") == saved
  })
}

test "a base that isn't in the series is refused, naming it" with scenarios {
  with_series(() => {
    _ = output_of("init empty")
    (folder, month) = each(("pay", "2025-12"), ("pay", "2026-03"), ("empty", "2026-01"))
    option = each("", " --by occupation", " --by region")
    expect_refusal("series {folder} --base {month}{option}", "{month} isn't in the series")
  })
}

test "a final month isn't called final on a base that can still be revised" with scenarios {
  with_series(() => {
    (command, january) = each(
      ("series pay --base 2026-02", "2026-01,INDEX,STATUS"),
      ("series pay --base 2026-02 --by occupation", "nurse,2026-01,INDEX,STATUS,0"),
    )
    for (step, index, status) in [
      ("finalize pay 2026-01", "90.9091", "provisional"),
      ("add pay 2026-02 feb-mended --replace", "95.2381", "provisional"),
      ("finalize pay 2026-02", "95.2381", "final"),
    ] {
      _ = output_of(step)
      expect output_of(command).lines()[1]
        == january.replace("INDEX", index).replace("STATUS", status)
    }
  })
}
