// Files of ads that are refused, or that only look as if they should be.
import server/scenarios { write_file }
import ../helpers { Posting, ad_file, csv_of, posting }
import ../main { expect_refusal, on_empty_machine, output_of, with_series }
import ./refusals { earlier_file_message, later_file_message }

test "a file with no rows still needs its columns" with scenarios {
  with_series(() => {
    for junk in ["<html>503 Service Unavailable</html>\n", ""] {
      write_file("junk", junk)
      expect_refusal("add pay 2026-02 junk --replace --allow-empty", "the file has no id column")
    }

    write_file("none", ad_file([]))
    expect output_of("add pay 2026-03 none --allow-empty").contains("carried forward")
  })
}

test "a file that withdraws its only ad isn't taken for a month with no growth" with scenarios {
  with_series(() => {
    write_file("mar", ad_file(["c 03 nurse 121000", "c 03 nurse "]))
    expect_refusal(
      "add pay 2026-03 mar",
      "the file has no usable ads for that month. To see why, add --allow-empty --dry-run",
    )
  })
}

test "next month's file isn't taken for this month's because it has a late ad" with scenarios {
  with_series(() => {
    write_file("apr", ad_file(["late 03 nurse 121000", "d 04 nurse 130000", "e 04 nurse "]))
    expect_refusal("add pay 2026-03 apr", later_file_message("2026-03", 2, 1))
    expect_refusal("add pay 2026-03 apr --dry-run", later_file_message("2026-03", 2, 1))
    expect_refusal("add pay 2026-02 apr --replace", later_file_message("2026-02", 3, 0))

    _ = output_of("add pay 2026-03 mar")
    expect_refusal("add pay 2026-03 apr --replace", later_file_message("2026-03", 2, 1))
    expect output_of("add pay 2026-03 apr --replace --allow-empty")
      .contains("posted after the file's month")
  })
}

test "last month's file isn't taken for this month's because it has a stray row" with scenarios {
  with_series(() => {
    last_month = posting("b 02 nurse 110000").times(40)
    write_file("again", csv_of(last_month + [posting("c 03 nurse 121000")]))
    expect_refusal("add pay 2026-03 again", earlier_file_message("2026-03", 40, 1))
    expect_refusal("add pay 2026-03 again --dry-run", earlier_file_message("2026-03", 40, 1))

    _ = output_of("add pay 2026-03 mar")
    expect_refusal("add pay 2026-03 again --replace", earlier_file_message("2026-03", 40, 1))
    _ = output_of("add pay 2026-03 again --replace --allow-empty")
  })
}

test "a renamed column isn't published as a fall in pay" with scenarios {
  on_empty_machine(() => {
    ranged = Posting { id: "a", month: "2026-01", salary: "90000", extra: "110000" }
    write_file("jan", csv_of(ranged.times(30), "salary_max"))
    write_file("feb", csv_of(Posting { ..ranged, month: "2026-02" }.times(30), "Salary Max"))
    _ = output_of("init pay")
    _ = output_of("add pay 2026-01 jan")
    if each(false, true) { _ = output_of("finalize pay 2026-01") }
    expect_refusal(
      "add pay 2026-02 feb{each("", " --dry-run")}",
      "the file has no salary_max column, unlike the file for 2026-01. If it's the right file, add --allow-empty",
    )
    expect output_of("add pay 2026-02 feb --allow-empty").contains("2026-02: 90.0000")
  })
}

test "columns that aren't read may share a name" with scenarios {
  with_series(() => {
    write_file(
      "mar",
      "tag,id,posted,occupation,region,salary,tag\nx,c,2026-03-01,nurse,wa,121000,y",
    )
    expect output_of("add pay 2026-03 mar").contains("2026-03: 121.0000")
  })
}
