import ./helpers {
  Posting, ad_file, csv_of, deliver, file_for, in_2026, indexes, posting, series_of,
}

// A nurse's pay rises by a tenth in February, and again in March.
fn rising_by_tenths() -> Series {
  series_of(1, [["a 01 nurse 100000"], ["b 02 nurse 110000"], ["c 03 nurse 121000"]])
}

test "each link is chained onto the month before" {
  expect indexes(rising_by_tenths()) == [100, 110, 121]
}

test "a month can't be skipped, repeated or put before the base" {
  var series = rising_by_tenths()
  expect series.add(file_for(5, [])) fails Refusal.out_of_order(_)
  december = feed.parse(ad_file([]), YearMonth { year: 2025, month: 12 }, series.rules)
  expect series.add(december) fails Refusal.out_of_order(_)
  expect series.add(file_for(3, [])) fails Refusal.already_added(_)
  expect series == rising_by_tenths()
}

test "a misdated ad is listed in the month whose file it came in" {
  var series = Series(Method { min_count: 1 })
  series.add(file_for(2, ["a 01 vet 90000", "b 03 vet 90000", "c 13 vet 90000"]))
  expect series.outcomes()[0].fates
    == [:excluded(:too_late), :excluded(:posted_later), :excluded(:bad_date)]
}

test "marking a month final takes in the months before it, and changes no value" {
  var series = rising_by_tenths()
  series.finalize(in_2026(2))
  series.finalize(in_2026(1))
  expect series.finals.map(point => point.month) == [in_2026(1), in_2026(2)]
  expect series.points() == rising_by_tenths().points()
  expect series.outcomes() == rising_by_tenths().outcomes()[2..]
}

test "a late ad revises a provisional month, and not a final one" {
  var series = rising_by_tenths()
  series.finalize(in_2026(2))
  april = file_for(4, ["x 02 nurse 130000", "y 03 nurse 129000", "d 04 nurse 140000"])
  series.add(april)

  expect indexes(series) == [100, 110, 125, 140]
  expect series.outcomes()[1].fates == [:excluded(:too_late), :counted(0)]
}

test "replacing a file takes back the corrections that came in it" {
  var series = rising_by_tenths()
  series.add(file_for(4, ["b 02 nurse 150000", "d 04 nurse 140000"]))
  expect indexes(series) == [100, 150, 121, 140]

  series.replace(file_for(4, ["d 04 nurse 130000"]))
  expect indexes(series) == [100, 110, 121, 130]
}

test "a later file's correction outlasts the replacement of an earlier file" {
  var series = rising_by_tenths()
  series.add(file_for(4, ["b 02 nurse 150000", "d 04 nurse 140000"]))
  series.replace(file_for(2, ["b 02 nurse 105000"]))
  expect indexes(series) == [100, 150, 121, 140]
}

// February's file has a late ad for January, and then January is marked final.
fn with_late_ad(late: [Str]) -> Series {
  var series = Series(Method { min_count: 1 })
  series.add(file_for(1, ["a 01 nurse 100000"]))
  series.add(file_for(2, late + ["b 02 nurse 110000"]))
  series.finalize(in_2026(1))
  series
}

fn listed_ids(series: Series) -> List<Text> { series.provisional[0].rows.map(row => row.id) }

test "a late ad that a final month lists isn't listed again when its file is replaced" {
  var series = with_late_ad(["x 01 nurse 100000"])
  series.replace(file_for(2, ["x 01 nurse 100000", "b 02 nurse 110000"]))
  expect series == with_late_ad(["x 01 nurse 100000"])

  // Nor is it if a file without it comes in between, and it comes back on another line.
  series.replace(file_for(2, ["b 02 nurse 110000"]))
  series.replace(file_for(2, ["b 02 nurse 110000", "x 01 nurse 100000"]))
  expect listed_ids(series) == ["b"]
}

test "a replacement's row that the final month doesn't list is listed as too late" {
  var series = with_late_ad(["x 01 nurse 100000"])
  extra = each("x 01 nurse 100000", "x 01 nurse 90000", "y 01 nurse 100000", "a 01 nurse 100000")
  series.replace(file_for(2, [extra, "x 01 nurse 100000", "b 02 nurse 110000"]))
  expect series.outcomes()[0].fates == [:excluded(:too_late), :counted(0)]
}

test "a final month's late row only stands for a copy in the file that it came in" {
  var series = rising_by_tenths()
  series.add(file_for(4, ["x 01 nurse 100000", "d 04 nurse 140000"]))
  series.finalize(in_2026(1))
  series.replace(file_for(2, ["x 01 nurse 100000", "b 02 nurse 110000"]))
  expect series.outcomes()[0].fates == [:excluded(:too_late), :counted(0)]
}

test "only a provisional month's file can be replaced" {
  var series = rising_by_tenths()
  series.finalize(in_2026(2))
  expect series.replace(file_for(2, [])) fails Refusal.is_final(_)
  expect series.replace(file_for(4, [])) fails Refusal.not_added(_)
}

test "whatever pay a cell was left at, a month is accepted in which the index grows up to tenfold" (
  below_limit: u32,
  rise: u32,
) {
  limits = Method { min_count: 1, min_pay: 0.01, max_pay: 100_000_000 }
  left_at = ads.Dollars.units(each(10_000_000_000 - Int(below_limit), 1 + Int(below_limit)))
  nurse = 100_000 + Int(rise) % 900_001

  var series = Series(limits)
  deliver(edit series, in_2026(1), ad_file(["a 01 nurse 100000", "b 01 chief {left_at}"]))
  deliver(edit series, in_2026(2), ad_file(["c 02 nurse {nurse}"]))
  expect indexes(series)[1].units == 10 * nurse
}

// The vets never change, and are too few to stand alone. They're left out in March and April, and
// in the newest edition they count in March's link.
test "a rise that a pool diluted is made up, so a fall back isn't all that's counted" {
  (edition, march, april) = each(
    (Edition.confined_making_up, Index(109.4717), Index(99.5197)),
    (Edition.firm_figures, Index(110), Index(100)),
  )
  var series = Series { rules: Rules { method: Method { min_count: 30 }, edition } }
  for (month, count, salary) in [
    (1, 500, 100_000),
    (2, 1, 110_000),
    (3, 500, 110_000),
    (4, 500, 100_000),
  ] {
    nurses = posting("n 0{month} nurse {salary}").times(count)
    vets = posting("v 0{month} vet 100000").times(29)
    deliver(edit series, in_2026(month), csv_of(nurses + vets))
    if month == 2 and each(false, true) { series.finalize(in_2026(2)) }
  }

  expect indexes(series) == [100, 100.3333, march, april]
}

test "a correction whose id ends in a non-breaking space isn't a second ad" {
  var series = rising_by_tenths()
  series.add(file_for(4, ["c\u{a0} 03 nurse 125000", "d 04 nurse 140000"]))
  expect indexes(series) == [100, 110, 125, 140]
}

// Four cells have 30 ads at 100,000 in 2020-01. From then on the first pays 110,000, and their
// numbers of ads go round in a cycle.
fn after_one_rise(cells: [(Str, Str); 4], cycle: [[Int; 4]], months: Int) -> Series {
  var series = Series(Method {})
  for at in 0..=months {
    month = YearMonth { year: 2020, month: 1 }.plus_months(at) else panic("it's soon")
    var postings = List<Posting>()
    for position, (occupation, region) in cells {
      count = if at == 0 { 30 } else { cycle[(at - 1) % cycle.size][position] }
      salary = if at > 0 and position == 0 { "110000" } else { "100000" }
      ad = Posting { id: "{position}-", month: "{month}", occupation, region, salary }
      postings.append(ad.times(count))
    }

    deliver(edit series, month, csv_of(postings))
    series.finalize(month)
  }

  series
}

test "after one rise, the index settles, though the numbers of ads go round for years" {
  series = after_one_rise(
    [("nurse", "wa"), ("nurse", "nsw"), ("vet", "wa"), ("chef", "wa")],
    [[25, 5, 10, 20], [30, 0, 30, 20], [0, 30, 0, 25]],
    months: 84,
  )
  expect indexes(series)[..3] == [100, 104.1667, 104.5919]
  expect indexes(series)[3..].all(index => index == 102.5084)
}

test "so does an occupation's index" {
  series = after_one_rise(
    [("vet", "wa"), ("vet", "nsw"), ("vet", "qld"), ("vet", "vic")],
    [[25, 25, 50, 0], [10, 25, 0, 40], [25, 50, 0, 5], [10, 15, 5, 40]],
    months: 84,
  )
  values = series.values_by(:occupation)
  expect values.all(value => 100 <= value.index <= 110)
  expect values[12..].all(value => value.index == 101.3086)
}

test "a placeholder range doesn't count as pay, though its midpoint is within the limits" {
  var series = Series(Method {})
  (salary, top) = each(("1", "999999"), ("50000", "1900000"))
  placeholder = Posting { id: "x", month: "2026-02", salary, extra: top }
  january = posting("a 01 nurse 100000").times(30)
  february = posting("a 02 nurse 100000").times(30) + [placeholder]
  deliver(edit series, in_2026(1), csv_of(january, "salary_max"))
  deliver(edit series, in_2026(2), csv_of(february, "salary_max"))

  expect indexes(series) == [100, 100]
  expect series.outcomes()[1].fates.last() == :excluded(:implausible_pay)
}
