import time { YearMonth }
import ./helpers { Posting, csv_of, deliver, file_for }
import ./method { Method }

fn report_at(published: Series, at: Int) -> Text {
  of_month(published, published.provisional[at].point, published.outcomes()[at])
}

fn mining_boom() -> Series {
  var published = Series(Method { min_count: 1 })
  published.add(file_for(1, ["a 01 clerk 50000", "b 01 miner 150000"]))
  published.add(file_for(2, [
    "c 02 clerk 52000", "d 02 miner 150000", "e 02 miner 150000", "f 02 miner 150000",
    "g 02 miner ",
  ]))
  published
}

test "the report separates pay from the mix of jobs, and accounts for every ad" {
  expect report_at(mining_boom(), 1) == """
    Advertised pay index for 2026-02: 101.0000 (provisional, 2026-01 = 100)

    Change since 2026-01
      Pay for the same jobs    +1.00%
      Mix of jobs advertised  +24.50%
      Plain average of ads    +25.50%  $100,000 to $125,500

    Largest contributions
      Group        Ads     Pay   Points
      clerk in wa    1  +4.00%  +1.0000
      miner in wa    3  +0.00%  +0.0000

    Ads
      Counted in 2 groups (0 pooled)  4
      Excluded: no salary             1
      Total                           5

    No revisions.

    """
}

test "a revision is explained in the new month's report, and in the revised month's" {
  var published = mining_boom()
  published.add(file_for(3, ["x 02 clerk 50000"]))
  revision = """
    Revision of 2026-02 by the file for 2026-03: 101.0000 to 100.5000
      Its ads: 1 added, 0 corrected, 0 withdrawn  -0.5000
        of which clerk in wa                      -0.5000
      Total                                       -0.5000

    """
  expect report_at(published, 1).ends_with(revision)
  expect report_at(published, 2)
    .ends_with(revision + others_revised("1 by occupation, 1 by region"))
}

fn others_revised(counts: Str) -> Text {
  "\nOther values revised: {counts}. See the revisions command.\n"
}

test "a report counts the other values that were revised by every add while it was the latest" {
  var published = Series(Method { min_count: 1 })
  published.add(file_for(1, ["a 01 nurse 100000"]))
  late = List.filled_by(600, id => "x{id} 01 job{id} 100000")
  published.add(file_for(2, late.map(line => line[..])))
  expect report_at(published, 1).ends_with(others_revised("600 by occupation, 0 by region"))

  published.replace(file_for(2, []))
  published.add(file_for(3, []))
  expect report_at(published, 1).ends_with(others_revised("1,800 by occupation, 0 by region"))
  expect not report_at(published, each(0, 2)).contains("Other values")
}

test "a revision's causes are each printed by their own name" {
  var published = Series(Method { min_count: 1 })
  published.add(file_for(1, ["a 01 nurse 100000", "b 01 vet 100000"]))
  published.add(file_for(2, ["c 02 nurse 100000", "d 02 vet 100000"]))
  published.add(file_for(3, ["e 03 nurse 110000"]))
  published.add(file_for(4, ["c 02 nurse 110000", "d 02 vet 130000", "e 03 nurse 115500"]))
  expect report_at(published, 2).ends_with("""
    Revision of 2026-03 by the file for 2026-04: 110.0000 to 126.0000
      The month before was revised                    +22.0000
      Its remembered figures or weights were revised  -12.0000
      Its ads: 0 added, 1 corrected, 0 withdrawn       +6.0000
        of which nurse in wa                           +6.0000
      Total                                           +16.0000

    """)
}

test "the report says when a month is the base, is carried forward or renews the weights" {
  var published = mining_boom()
  for month in 3..=12 { published.add(file_for(month, [])) }
  january = YearMonth { year: 2027, month: 1 }
  miner = Posting { id: "z", month: "{january}", occupation: "miner", salary: "150000" }
  deliver(edit published, january, csv_of([miner]))

  expect report_at(published, 0).contains("This is the base month")
  expect report_at(published, 11).contains("the index is carried forward")
  expect report_at(published, 12).contains("The weights were renewed from the ads of 2026")
  expect report_at(published, 12).contains("+1.00% over twelve months")
}

expect percent(change(100_000, 99_999)) == "+0.00%"
expect percent(change(100_000, 97_500)) == "-2.50%"
