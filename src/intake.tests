import ./helpers { ad_file, file_for, in_2026 }
import ./method { Method }

data DrawnRow { id: Bool, is_late: Bool, has_salary: Bool }

test "--allow-empty is needed just if the month would have no usable ads, or too many late rows" (
  drawn: List<DrawnRow>,
) {
  var text = ad_file([])
  for row in drawn {
    month = if row.is_late { "02" } else { "03" }
    text += "{row.id},2026-{month}-15,nurse,wa,{if row.has_salary { "90000" } else { "" }}\n"
  }

  var forced = Series(Method {}), careful = Series(Method {})
  add_file(edit forced, in_2026(3), text, allow_empty: true)
  add_file(edit careful, in_2026(3), text) catch _ {}
  late = drawn.count(row => row.is_late)
  expect careful.has(in_2026(3))
    == (forced.points()[0].plain_average is not none and late <= 10 * (drawn.size - late))
}

// These are seen from March 2026.
table Posted | date: Str {
  last_year  | "2025-12-31"
  last_month | "2026-02-28"
  first_day  | "2026-03-01"
  last_day   | "2026-03-31"
  next_month | "2026-04-01"
  next_year  | "2027-01-01"
  unreadable | "2026-04-31"
}

test "a file is refused just if too many of its rows are dated after its month, or before it" (
  drawn: List<(Posted, Bool, Bool)>,
  late: u8,
  replace: Bool,
  allow_empty: Bool,
) {
  // The first row makes sure that there's a usable ad. The others may be repeats, or have no
  // salary.
  var text = ad_file(["a 03 nurse 90000"])
  for (posted, id, has_salary) in drawn {
    text += "{id},{posted.date},nurse,wa,{if has_salary { "90000" } else { "" }}\n"
  }

  within = 1 + drawn.count(row => row.0 is :first_day | :last_day)
  after = drawn.count(row => row.0 is :next_month | :next_year)

  // More late rows may bring those to just under the limit, up to it or just over it.
  var before = drawn.count(row => row.0 is :last_year | :last_month)
  while late % 4 > 0 and before < 10 * within + Int(late % 4) - 2 {
    text += "late,2026-02-15,nurse,wa,\n"
    before += 1
  }

  var published = Series(Method {})
  if replace { published.add(file_for(3, [])) }
  was = copy published
  add_file(edit published, in_2026(3), text, replace, allow_empty) catch e {
    expect "{e}".contains("after 2026-03 ({after}) than in it ({within})") == (after > within)
    expect "{e}".contains("before 2026-03 ({before}) as in it ({within})") == (before > 10 * within)
    expect "{e}".contains("--allow-empty") and published == was
  }

  expect (published == was) == ((after > within or before > 10 * within) and not allow_empty)
}

data DrawnFile {
  has_top: Bool,
  has_period: Bool,
  is_shouted: Bool,  // its columns are in capitals and another order, which changes nothing
  months_back: u8?,  // which open month it replaces, if any
  allow_empty: Bool,
  is_finalized: Bool,
}

fn DrawnFile.text(self, month: YearMonth) -> Text {
  var columns: List<(Text, Text)> = [
    ("id,posted,occupation,region,salary", "a,{month}-15,nurse,wa,90000"),
    (if @has_top { "salary_max" } else { "top" }, ""),
    (if @has_period { "period" } else { "per" }, "year"),
  ]
  if @is_shouted {
    columns = columns.reversed().map(column => (column.0.upper_ascii(), column.1))
  }

  "{columns.map(column => column.0).join(",")}\n{columns.map(column => column.1).join(",")}\n"
}

test "a file is refused just if its optional columns aren't those of the latest month's file" (
  files: [DrawnFile; 8],
) {
  var published = Series(Method {}), accepted = List<DrawnFile>()
  for file in files {
    open = published.provisional.size
    back = if open > 0 and file.months_back is some(drawn) { 1 + Int(drawn) % open } else { 0 }
    at = accepted.size - back
    month = in_2026(at + 1)
    latest = accepted.last() else file
    is_alike = file.has_top == latest.has_top and file.has_period == latest.has_period
    was = copy published
    add_file(edit published, month, file.text(month), back > 0, file.allow_empty) catch e {
      expect not is_alike and not file.allow_empty and published == was
      expect "{e}".contains("salary_max") == (file.has_top != latest.has_top)
      expect "{e}".contains("period") == (file.has_period != latest.has_period)
      continue
    }

    expect is_alike or file.allow_empty
    if back > 0 { accepted[at] = file } else { accepted.push(file) }
    if file.is_finalized { published.finalize(month) }
  }
}

// The month's only ad is in the last cells of this row.
fn content_in(take published: Series, cells: Str) -> rows.Content {
  text = "id,posted,occupation,region,salary,salary_max\na,2026-01-15,{cells}\n"
  add_file(edit published, in_2026(1), text, allow_empty: true)
  published.provisional[0].rows[0].content
}

test "an earlier edition holds just a range's midpoint to the limits" {
  expect content_in(Series(Method {}), "nurse,wa,1,999999") == :excluded(:implausible_pay)
  expect content_in(helpers.firm_figures_edition(), "nurse,wa,1,999999") is :ad(ad)
    and ad.pay == 500_000
  expect content_in(helpers.firm_figures_edition(), each("nurse,wa,0,999999", "nurse,wa,1,2000000"))
    == :excluded(:implausible_pay)
}

test "an earlier edition keeps the spacing inside a name" {
  cells = "Night  Nurse,W\u{200b}A,90000,"
  expect content_in(Series(Method {}), cells) is :ad(ad)
    and (ad.cell.occupation, ad.cell.region) == ("night nurse", "wa")
  expect content_in(helpers.firm_figures_edition(), cells) is :ad(ad)
    and (ad.cell.occupation, ad.cell.region) == ("night  nurse", "w\u{200b}a")
}
