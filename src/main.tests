// These tests run the real main on a simulated machine.
import server/scenarios {
  CommandResult, check_all_or_nothing, check_concurrent, read_file, run_command, write_file,
}
import ./helpers { ad_file, in_2026 }

// The folder "pay" starts with January and February.
fn with_series(scene: fn()) {
  scenarios.run(main, autostart: false, () => {
    write_file("jan", ad_file(["a 01 nurse 100000"]))
    write_file("feb", ad_file(["b 02 nurse 110000"]))
    write_file("feb-mended", ad_file(["b 02 nurse 105000"]))
    write_file("mar", ad_file(["c 03 nurse 121000"]))
    _ = output_of("init pay --min-count 1")
    _ = output_of("add pay 2026-01 jan")
    _ = output_of("add pay 2026-02 feb")
    scene()
  })
}

fn output_of(arguments: Str) -> Text {
  ran = run_command(arguments)
  expect (ran.exit_code, ran.stderr) == (0, "")
  ran.stdout
}

fn expect_refusal(arguments: Str, message: Str) {
  before = run_command("series pay")
  expect run_command(arguments) == CommandResult { exit_code: 1, stderr: "payindex: {message}\n" }
  expect run_command("series pay") == before
}

test "the series is kept between runs, and a dry run leaves it alone" with scenarios {
  with_series(() => {
    preview = output_of("add pay 2026-03 mar --dry-run")
    expect output_of("series pay")
      == "month,index,status\n2026-01,100.0000,provisional\n2026-02,110.0000,provisional\n"
    expect output_of("add pay 2026-03 mar") == preview
  })
}

test "months are marked final, and the series goes on from them" with scenarios {
  with_series(() => {
    expect output_of("finalize pay 2026-02") == "Every month up to 2026-02 is final.\n"
    expect_refusal(
      "add pay 2026-02 feb-mended --replace",
      "2026-02 is final, so its file can't be replaced",
    )
    expect_refusal("finalize pay 2026-03", "2026-03 isn't in the series")
    _ = output_of("add pay 2026-03 mar")
    expect output_of("series pay").lines()[1..]
      == ["2026-01,100.0000,final", "2026-02,110.0000,final", "2026-03,121.0000,provisional"]
  })
}

test "a month's documents are the same once it's final" with scenarios {
  with_series(() => {
    write_file("mar", ad_file(["c 03 nurse 121000", "=1+1 02 nurse "]))
    report = output_of("add pay 2026-03 mar")
    for status in ["provisional", "final"] {
      expect output_of("report pay") == report.replace("provisional", status)
      expect output_of("ads pay 2026-02").lines() == [
        "id,file,line,group,excluded",
        "b,2026-02,2,nurse in wa,",
        `"'=1+1","2026-03","3","","no salary"`,
      ]
      expect output_of("groups pay 2026-02").lines() == [
        "group,occupation,region,weight,remembered_ads,remembered_pay,ads,pay",
        "nurse in wa,nurse,wa,1,1,100000.00,1,110000.00",
      ]
      _ = output_of("finalize pay 2026-03")
    }
  })
}

test "an advertiser's text can't rewrite a listing on the terminal" with scenarios {
  with_series(() => {
    write_file("mar", ad_file(["c 03 nurse 121000", "\u{1b}[1A\u{1b}[2Kd 03 nurse 121000"]))
    _ = output_of("add pay 2026-03 mar")
    expect output_of("ads pay").contains("\u{fffd}[1A\u{fffd}[2Kd")
  })
}

test "the groups' sheet has each figure in its own column" with scenarios {
  with_series(() => {
    write_file("mar", ad_file(["c 03 nurse 120000", "d 03 nurse 122000"]))
    write_file("apr", ad_file(["e 04 nurse 130000", "f 04 nurse 131000", "g 04 nurse 132000"]))
    _ = output_of("add pay 2026-03 mar")
    _ = output_of("add pay 2026-04 apr")
    expect output_of("groups pay").lines() == [
      "group,occupation,region,weight,remembered_ads,remembered_pay,ads,pay",
      "nurse in wa,nurse,wa,1,2,121000.00,3,131000.00",
    ]
  })
}

test "a late ad is in one month's listing, even if its file is replaced later" with scenarios {
  with_series(() => {
    write_file("mar", ad_file(["late 02 nurse 110000", "c 03 nurse 121000"]))
    _ = output_of("add pay 2026-03 mar")
    _ = output_of("finalize pay 2026-02")
    _ = output_of("add pay 2026-03 mar --replace")
    expect output_of("ads pay 2026-02").lines()[1..]
      == ["b,2026-02,2,nurse in wa,", "late,2026-03,2,nurse in wa,"]
    expect output_of("ads pay 2026-03").lines()[1..] == ["c,2026-03,3,nurse in wa,"]
  })
}

test "the limits that init was given decide which ads count, in every later run" with scenarios {
  with_series(() => {
    _ = output_of("init own --min-count 2 --min-pay 50000 --max-pay 60000")
    write_file("jan", ad_file(["a 01 vet 50000", "b 01 vet 50000", "c 01 chef 50000"]))
    write_file("feb", ad_file([
      "d 02 vet 50000", "e 02 vet 60000", "f 02 vet 49999", "g 02 vet 60001", "h 02 chef 60000",
    ]))
    _ = output_of("add own 2026-01 jan")
    _ = output_of("finalize own 2026-01")
    expect output_of("add own 2026-02 feb").contains("2026-02: 110.0000")
    expect output_of("ads own").lines()[1..] == [
      "d,2026-02,2,vet in wa,",
      "e,2026-02,3,vet in wa,",
      "f,2026-02,4,,pay is outside the series' limits",
      "g,2026-02,5,,pay is outside the series' limits",
      "h,2026-02,6,,too few ads even when pooled",
    ]
  })
}

test "a month whose index can't be represented is refused" with scenarios {
  with_series(() => {
    _ = output_of("init wild --min-count 1 --min-pay 0.01 --max-pay 100000000")
    write_file("jan", ad_file(["a 01 vet 100000000"]))
    write_file("feb", ad_file(["b 02 vet 0.01"]))
    _ = output_of("add wild 2026-01 jan")
    expect_refusal(
      "add wild 2026-02 feb",
      "pay changes too much in these ads for the index to be worked out",
    )
    expect output_of("series wild") == "month,index,status\n2026-01,100.0000,provisional\n"
  })
}

test "one old ad at the top of the limits doesn't stop the series" with scenarios {
  with_series(() => {
    _ = output_of("init open --min-count 1 --max-pay 100000000")
    write_file("jan", ad_file(["a 01 nurse 80000", "b 01 chief 99999999"]))
    write_file("feb", ad_file(["c 02 nurse 80400"]))
    _ = output_of("add open 2026-01 jan")
    _ = output_of("finalize open 2026-01")
    expect output_of("add open 2026-02 feb").contains("2026-02: 100.5000")
    expect run_command("init higher --max-pay 100000000.01").exit_code == 2
  })
}

test "a refused command says why, and changes nothing" with scenarios {
  with_series(() => {
    write_file("torn", "id,posted,occupation,region,salary\nc,2026-03-01,nur")
    write_file("narrow", "id,posted,occupation,salary\nc,2026-03-01,nurse,90000\n")
    expect_refusal("init pay", "that folder has a series already")
    expect_refusal("report pay 2026-03", "2026-03 isn't in the series")
    _ = output_of("init empty")
    expect_refusal("report empty", "the series has no months yet")
    expect_refusal("series other", "there's no series in that folder. Start one with init")
    expect_refusal("add pay 2026-02 feb", "2026-02 has been added already. See --replace")
    expect_refusal(
      "add pay 2026-04 mar --allow-empty",
      "months are added in order, and the next is 2026-03",
    )
    expect_refusal("add pay 2026-03 feb", is_earlier_file("2026-03", 1, 0))
    write_file("none", ad_file([]))
    expect_refusal(
      "add pay 2026-03 none",
      "the file has no usable ads for that month. To see why, add --allow-empty --dry-run",
    )
    expect_refusal("add pay 2026-03 apr", "\"apr\": no such file or folder")
    expect_refusal(
      "add pay 2026-03 torn",
      "a row has a different number of cells than the header, on line 2",
    )
    expect_refusal("add pay 2026-03 narrow", "the file has no region column")
  })
}

test "a file with no rows still needs its columns" with scenarios {
  with_series(() => {
    for junk in ["<html>503 Service Unavailable</html>\n", ""] {
      write_file("junk", junk)
      expect_refusal("add pay 2026-02 junk --replace --allow-empty", "the file has no id column")
    }

    write_file("none", ad_file([]))
    expect output_of("add pay 2026-03 none --allow-empty").contains("carried forward")
  })
}

test "a file that withdraws its only ad isn't taken for a month with no growth" with scenarios {
  with_series(() => {
    write_file("mar", ad_file(["c 03 nurse 121000", "c 03 nurse "]))
    expect_refusal(
      "add pay 2026-03 mar",
      "the file has no usable ads for that month. To see why, add --allow-empty --dry-run",
    )
  })
}

fn is_later_file(month: Str, after: Int, within: Int) -> Text {
  "the file has more rows dated after {month} ({after}) than in it ({within}). "
    + "If it's the right file, add --allow-empty"
}

test "next month's file isn't taken for this month's because it has a late ad" with scenarios {
  with_series(() => {
    write_file("apr", ad_file(["late 03 nurse 121000", "d 04 nurse 130000", "e 04 nurse "]))
    expect_refusal("add pay 2026-03 apr", is_later_file("2026-03", 2, 1))
    expect_refusal("add pay 2026-03 apr --dry-run", is_later_file("2026-03", 2, 1))
    expect_refusal("add pay 2026-02 apr --replace", is_later_file("2026-02", 3, 0))

    _ = output_of("add pay 2026-03 mar")
    expect_refusal("add pay 2026-03 apr --replace", is_later_file("2026-03", 2, 1))
    expect output_of("add pay 2026-03 apr --replace --allow-empty")
      .contains("posted after the file's month")
  })
}

fn is_earlier_file(month: Str, before: Int, within: Int) -> Text {
  "the file has more than ten times as many rows dated before {month} ({before}) as in it ({within}). "
    + "If it's the right file, add --allow-empty"
}

test "last month's file isn't taken for this month's because it has a stray row" with scenarios {
  with_series(() => {
    lines = List.filled_by(40, id => "{id} 02 nurse 110000") + ["c 03 nurse 121000"]
    write_file("again", ad_file(lines.map(line => line[..])))
    expect_refusal("add pay 2026-03 again", is_earlier_file("2026-03", 40, 1))
    expect_refusal("add pay 2026-03 again --dry-run", is_earlier_file("2026-03", 40, 1))

    _ = output_of("add pay 2026-03 mar")
    expect_refusal("add pay 2026-03 again --replace", is_earlier_file("2026-03", 40, 1))
    _ = output_of("add pay 2026-03 again --replace --allow-empty")
  })
}

data DrawnRow { id: Bool, is_late: Bool, has_salary: Bool }

test "--allow-empty is needed just if the month would have no usable ads, or too many late rows" (
  drawn: List<DrawnRow>,
) {
  var text = ad_file([])
  for row in drawn {
    month = if row.is_late { "02" } else { "03" }
    text += "{row.id},2026-{month}-15,nurse,wa,{if row.has_salary { "90000" } else { "" }}\n"
  }

  var forced = Series(Method {}), careful = Series(Method {})
  options = AddOptions { replace: false, dry_run: false, allow_empty: false }
  add_file(edit forced, in_2026(3), text, AddOptions { ..options, allow_empty: true })
  add_file(edit careful, in_2026(3), text, options) catch _ {}
  late = drawn.count(row => row.is_late)
  expect careful.has(in_2026(3))
    == (forced.points()[0].plain_average is not none and late <= 10 * (drawn.size - late))
}

// These are seen from March 2026.
table Posted | date: Str {
  last_year  | "2025-12-31"
  last_month | "2026-02-28"
  first_day  | "2026-03-01"
  last_day   | "2026-03-31"
  next_month | "2026-04-01"
  next_year  | "2027-01-01"
  unreadable | "2026-04-31"
}

test "a file is refused just if too many of its rows are dated after its month, or before it" (
  drawn: List<(Posted, Bool, Bool)>,
  late: u8,
  options: AddOptions,
) {
  // The first row makes sure that there's a usable ad. The others may be repeats, or have no
  // salary.
  var text = ad_file(["a 03 nurse 90000"])
  for (posted, id, has_salary) in drawn {
    text += "{id},{posted.date},nurse,wa,{if has_salary { "90000" } else { "" }}\n"
  }

  within = 1 + drawn.count(row => row.0 is :first_day | :last_day)
  after = drawn.count(row => row.0 is :next_month | :next_year)

  // More late rows may bring those to just under the limit, up to it or just over it.
  var before = drawn.count(row => row.0 is :last_year | :last_month)
  while late % 4 > 0 and before < 10 * within + Int(late % 4) - 2 {
    text += "late,2026-02-15,nurse,wa,\n"
    before += 1
  }

  var published = Series(Method {})
  if options.replace { published.add(in_2026(3), []) }
  was = copy published
  add_file(edit published, in_2026(3), text, options) catch e {
    expect "{e}".contains("after 2026-03 ({after}) than in it ({within})") == (after > within)
    expect "{e}".contains("before 2026-03 ({before}) as in it ({within})") == (before > 10 * within)
    expect "{e}".contains("--allow-empty") and published == was
  }

  expect (published == was)
    == ((after > within or before > 10 * within) and not options.allow_empty)
}

fn file_of_ranges(month: Str, top_column: Str) -> Text {
  var text = "id,posted,occupation,region,salary,{top_column}\n"
  for id in 0..30 { text += "{id},{month}-15,nurse,wa,90000,110000\n" }
  text
}

test "a renamed column isn't published as a fall in pay" with scenarios {
  scenarios.run(main, autostart: false, () => {
    write_file("jan", file_of_ranges("2026-01", "salary_max"))
    write_file("feb", file_of_ranges("2026-02", "Salary Max"))
    _ = output_of("init pay")
    _ = output_of("add pay 2026-01 jan")
    if each(false, true) { _ = output_of("finalize pay 2026-01") }
    expect_refusal(
      "add pay 2026-02 feb{each("", " --dry-run")}",
      "the file has no salary_max column, unlike the file for 2026-01. If it's the right file, add --allow-empty",
    )
    expect output_of("add pay 2026-02 feb --allow-empty").contains("2026-02: 90.0000")
  })
}

data DrawnFile {
  has_top: Bool,
  has_period: Bool,
  is_shouted: Bool,  // its columns are in capitals and another order, which changes nothing
  months_back: u8?,  // which open month it replaces, if any
  allow_empty: Bool,
  is_finalized: Bool,
}

fn DrawnFile.text(self, month: YearMonth) -> Text {
  var columns: List<(Text, Text)> = [
    ("id,posted,occupation,region,salary", "a,{month}-15,nurse,wa,90000"),
    (if @has_top { "salary_max" } else { "top" }, ""),
    (if @has_period { "period" } else { "per" }, "year"),
  ]
  if @is_shouted {
    columns = columns.reversed().map(column => (column.0.upper_ascii(), column.1))
  }

  "{columns.map(column => column.0).join(",")}\n{columns.map(column => column.1).join(",")}\n"
}

test "a file is refused just if its optional columns aren't those of the latest month's file" (
  files: [DrawnFile; 8],
) {
  var published = Series(Method {}), accepted = List<DrawnFile>()
  for file in files {
    open = published.provisional.size
    back = if open > 0 and file.months_back is some(drawn) { 1 + Int(drawn) % open } else { 0 }
    at = accepted.size - back
    month = in_2026(at + 1)
    latest = accepted.last() else file
    is_alike = file.has_top == latest.has_top and file.has_period == latest.has_period
    options = AddOptions { replace: back > 0, dry_run: false, allow_empty: file.allow_empty }
    was = copy published
    add_file(edit published, month, file.text(month), options) catch e {
      expect not is_alike and not file.allow_empty and published == was
      expect "{e}".contains("salary_max") == (file.has_top != latest.has_top)
      expect "{e}".contains("period") == (file.has_period != latest.has_period)
      continue
    }

    expect is_alike or file.allow_empty
    if back > 0 { accepted[at] = file } else { accepted.push(file) }
    if file.is_finalized { published.finalize(month) }
  }
}

// Beside the nurses, there are always three vets and four drillers at 100,000.
fn seasonal_file(month: Int, nurses: Int, salary: Int) -> Text {
  var text = "id,posted,occupation,region,salary\n"
  for id in 1..=nurses { text += "n{id},2026-0{month}-10,nurse,nsw,{salary}\n" }
  for id in 1..=3 { text += "v{id},2026-0{month}-10,vet,nsw,100000\n" }
  for id in 1..=4 { text += "d{id},2026-0{month}-10,driller,wa,100000\n" }
  text
}

test "a series goes through a padded correction, a wrong file and two thin months" with scenarios {
  scenarios.run(main, autostart: false, () => {
    mistaken = seasonal_file(2, 6, 100_000)
      .replace("v1,2026-02-10,vet,nsw,100000", "v1,2026-02-10,vet,nsw,90000")
    write_file("2026-02.csv", mistaken + "v1\u{a0},2026-02-11\u{a0},vet,nsw,\u{a0}100000\n")
    write_file("2026-03.csv", seasonal_file(3, 1, 110_000))
    write_file("2026-04.csv", seasonal_file(4, 2, 110_000))
    write_file("2026-05.csv", seasonal_file(5, 6, 110_000))
    write_file("2026-06.csv", seasonal_file(6, 6, 100_000))
    write_file(
      "next.csv",
      """
        id,posted,occupation,region,salary
        n1,2026-03-31,nurse,nsw,110000
        n2,2026-04-01,nurse,nsw,110000
        n3,2026-04-02,nurse,nsw,

        """,
    )

    expect output_of("init p --min-count 4")
      == "Started a series. The first month that you add is its base.\n"
    expect output_of("add p 2026-02 2026-02.csv") == """
      Advertised pay index for 2026-02: 100.0000 (provisional, 2026-02 = 100)

      This is the base month. Its ads set the first remembered figures and weights.

      Ads
        Counted in 0 groups (0 pooled)                       0
        Excluded: a later row has the same id                1
        Excluded: no remembered figure to compare with yet  13
        Total                                               14

      No revisions.

      """

    expect run_command("add p 2026-03 next.csv")
      == CommandResult { exit_code: 1, stderr: "payindex: {is_later_file("2026-03", 2, 1)}\n" }

    expect output_of("add p 2026-03 2026-03.csv") == """
      Advertised pay index for 2026-03: 101.7308 (provisional, 2026-02 = 100)

      Change since 2026-02
        Pay for the same jobs   +1.73%
        Mix of jobs advertised  -0.48%
        Plain average of ads    +1.25%  $100,000 to $101,250

      Largest contributions
        Group                      Ads     Pay   Points
        pooled occupations in nsw    4  +2.50%  +1.7308
        driller in wa                4  +0.00%  +0.0000

      Ads
        Counted in 2 groups (1 pooled)  8
        Total                           8

      No revisions.

      """

    expect output_of("add p 2026-04 2026-04.csv") == """
      Advertised pay index for 2026-04: 101.7308 (provisional, 2026-02 = 100)

      Change since 2026-03
        Pay for the same jobs   +0.00%
        Mix of jobs advertised  +0.96%
        Plain average of ads    +0.96%  $101,250 to $102,222

      Largest contributions
        Group                      Ads     Pay   Points
        driller in wa                4  +0.00%  +0.0000
        pooled occupations in nsw    5  +0.00%  +0.0000

      Ads
        Counted in 2 groups (1 pooled)  9
        Total                           9

      No revisions.

      """

    expect output_of("add p 2026-05 2026-05.csv") == """
      Advertised pay index for 2026-05: 105.2121 (provisional, 2026-02 = 100)

      Change since 2026-04
        Pay for the same jobs   +3.42%
        Mix of jobs advertised  -1.08%
        Plain average of ads    +2.34%  $102,222 to $104,615

      Largest contributions
        Group          Ads     Pay   Points
        nurse in nsw     6  +7.32%  +3.4813
        driller in wa    4  +0.00%  +0.0000

      Ads
        Counted in 2 groups (0 pooled)          10
        Excluded: too few ads even when pooled   3
        Total                                   13

      No revisions.

      """

    expect output_of("groups p 2026-05") == """
      group,occupation,region,weight,remembered_ads,remembered_pay,ads,pay
      driller in wa,driller,wa,4,4,100000.00,4,100000.00
      nurse in nsw,nurse,nsw,6,6,102500.00,6,110000.00

      """

    expect output_of("add p 2026-06 2026-06.csv") == """
      Advertised pay index for 2026-06: 99.2567 (provisional, 2026-02 = 100)

      Change since 2026-05
        Pay for the same jobs   -5.66%
        Mix of jobs advertised  +1.25%
        Plain average of ads    -4.41%  $104,615 to $100,000

      Largest contributions
        Group          Ads     Pay   Points
        nurse in nsw     6  -9.09%  -5.9554
        driller in wa    4  +0.00%  +0.0000

      Ads
        Counted in 2 groups (0 pooled)          10
        Excluded: too few ads even when pooled   3
        Total                                   13

      No revisions.

      """
  })
}

test "each occupation and region has an index, whose values stay when they're final"
    with scenarios {
  with_series(() => {
    _ = output_of("init empty")
    expect output_of("series empty --by region") == "region,month,index,status,ads\n"

    write_file("mar", ad_file(["c 03 Chef 50000"]))
    _ = output_of("add pay 2026-03 mar")
    for status in ["provisional", "final"] {
      expect output_of("series pay --by occupation").lines() == [
        "occupation,month,index,status,ads",
        "chef,2026-03,100.0000,provisional,0",
        "nurse,2026-01,100.0000,{status},0",
        "nurse,2026-02,110.0000,{status},1",
        "nurse,2026-03,110.0000,provisional,0",
      ]
      expect output_of("series pay --by region").lines() == [
        "region,month,index,status,ads",
        "wa,2026-01,100.0000,{status},0",
        "wa,2026-02,110.0000,{status},1",
        "wa,2026-03,110.0000,provisional,0",
      ]
      _ = output_of("finalize pay 2026-02")
    }
  })
}

test "late ads and corrections revise the indexes of occupations and regions" with scenarios {
  scenarios.run(main, autostart: false, () => {
    write_file(
      "2026-11.csv",
      """
        id,posted,occupation,region,salary
        n1,2026-11-10,Nurse,NSW,90000
        n2,2026-11-10,Nurse,NSW,90000
        n3,2026-11-10,Nurse,VIC,80000
        c1,2026-11-10,Chef,VIC,60000
        c2,2026-11-10,Chef,NSW,70000
        d1,2026-11-10,Driller,WA,150000
        d2,2026-11-10,Driller,WA,150000
        v1,2026-11-10,Vet,NSW,100000

        """,
    )
    write_file(
      "2026-12.csv",
      """
        id,posted,occupation,region,salary
        n1,2026-12-10,Nurse,NSW,99000
        n2,2026-12-10,Nurse,NSW,99000
        n3,2026-12-10,Nurse,VIC,80000
        c1,2026-12-10,Chef,VIC,63000
        c2,2026-12-10,Chef,NSW,70000
        d1,2026-12-10,Driller,WA,165000
        v1,2026-12-10,Vet,NSW,100000
        p1,2026-12-10,Pilot,QLD,140000

        """,
    )
    write_file(
      "2027-01.csv",
      """
        id,posted,occupation,region,salary
        n1,2027-01-10,Nurse,NSW,99000
        n2,2027-01-10,Nurse,NSW,99000
        n3,2027-01-10,Nurse,VIC,84000
        c1,2027-01-10,Chef,VIC,63000
        c2,2027-01-10,Chef,NSW,70000
        d1,2027-01-10,Driller,WA,165000
        d2,2027-01-10,Driller,WA,165000
        d3,2027-01-10,Driller,WA,165000
        d4,2027-01-10,Driller,WA,165000
        v1,2027-01-10,Vet,NSW,105000
        v2,2027-01-10,Vet,NSW,105000
        v2,2026-12-30,Vet,NSW,100000
        n2,2026-12-10,Nurse,NSW,93000
        c1,2026-11-10,Chef,VIC,62000

        """,
    )

    expect output_of("init p --min-count 2")
      == "Started a series. The first month that you add is its base.\n"
    expect output_of("add p 2026-11 2026-11.csv") == """
      Advertised pay index for 2026-11: 100.0000 (provisional, 2026-11 = 100)

      This is the base month. Its ads set the first remembered figures and weights.

      Ads
        Counted in 0 groups (0 pooled)                      0
        Excluded: no remembered figure to compare with yet  8
        Total                                               8

      No revisions.

      """

    expect output_of("add p 2026-12 2026-12.csv") == """
      Advertised pay index for 2026-12: 105.4200 (provisional, 2026-11 = 100)

      Change since 2026-11
        Pay for the same jobs   +5.42%
        Mix of jobs advertised  -2.13%
        Plain average of ads    +3.29%  $98,750 to $102,000

      Largest contributions
        Group                   Ads      Pay   Points
        all the rest, pooled      3   +4.55%  +2.7618
        nurse in nsw              2  +10.00%  +2.2785
        chef in pooled regions    2   +2.31%  +0.3797

      Ads
        Counted in 3 groups (2 pooled)                      7
        Excluded: no remembered figure to compare with yet  1
        Total                                               8

      No revisions.

      """

    expect output_of("add p 2027-01 2027-01.csv") == """
      Advertised pay index for 2027-01: 108.0413 (provisional, 2026-11 = 100)

      Change since 2026-12
        Pay for the same jobs    +3.49%
        Mix of jobs advertised  +12.04%
        Plain average of ads    +15.53%  $101,111 to $116,818

      Largest contributions
        Group                   Ads     Pay   Points
        driller in wa             4  +5.22%  +1.4894
        vet in nsw                2  +5.00%  +1.1976
        nurse in nsw              2  +3.13%  +0.9581
        chef in pooled regions    2  +0.00%  +0.0000

      The weights were renewed from the ads of 2026. That alone doesn't move the index.

      Ads
        Counted in 4 groups (1 pooled)          10
        Excluded: too few ads even when pooled   1
        Total                                   11

      Revision of 2026-11 by the file for 2027-01: 100.0000 to 100.0000
        Its ads: 0 added, 1 corrected, 0 withdrawn  +0.0000
        Total                                       +0.0000

      Revision of 2026-12 by the file for 2027-01: 105.4200 to 104.3962
        Its remembered figures or weights were revised  -0.2662
        Its ads: 1 added, 1 corrected, 0 withdrawn      -0.7576
          of which nurse in nsw                         -0.7575
        Total                                           -1.0238

      Other values revised: 3 by occupation, 2 by region. See the revisions command.

      """

    expect output_of("finalize p 2026-12") == "Every month up to 2026-12 is final.\n"
    expect output_of("series p --by occupation") == """
      occupation,month,index,status,ads
      chef,2026-11,100.0000,final,0
      chef,2026-12,100.7576,final,2
      chef,2027-01,100.7576,provisional,2
      driller,2026-11,100.0000,final,0
      driller,2026-12,100.0000,final,0
      driller,2027-01,110.0000,provisional,4
      nurse,2026-11,100.0000,final,0
      nurse,2026-12,106.6667,final,2
      nurse,2027-01,110.0000,provisional,2
      vet,2026-12,100.0000,final,0
      vet,2027-01,105.0000,provisional,2

      """

    expect output_of("series p --by region") == """
      region,month,index,status,ads
      nsw,2026-11,100.0000,final,0
      nsw,2026-12,103.4286,final,5
      nsw,2027-01,107.5113,provisional,4
      vic,2026-11,100.0000,final,0
      vic,2026-12,100.7042,final,2
      vic,2027-01,103.5211,provisional,2
      wa,2026-11,100.0000,final,0
      wa,2026-12,100.0000,final,0
      wa,2027-01,110.0000,provisional,4

      """

    expect output_of("revisions p --by occupation") == """
      occupation,month,file,was,now,from_month_before,from_figures,from_ads
      chef,2026-12,2027-01,102.3077,100.7576,0.0000,-1.5501,0.0000
      nurse,2026-12,2027-01,110.0000,106.6667,0.0000,0.0000,-3.3333
      vet,2026-12,2027-01,,100.0000,,,

      """
  })
}

const revisions_header = "month,file,was,now,from_month_before,from_figures,from_ads"

test "revisions are listed by add, then name, then month, and are kept for good" with scenarios {
  with_series(() => {
    expect output_of("revisions pay --by region") == "region,{revisions_header}\n"

    // February's nurse turns out to have been a chef.
    write_file("mar", ad_file(["b 02 chef 110000", "c 03 nurse 121000"]))
    _ = output_of("add pay 2026-03 mar --dry-run")
    expect output_of("revisions pay --by occupation") == "occupation,{revisions_header}\n"
    _ = output_of("add pay 2026-03 mar")
    write_file("mar", ad_file(["c 03 nurse 121000"]))
    _ = output_of("add pay 2026-03 mar --replace")
    _ = output_of("add pay 2026-02 feb-mended --replace")
    if each(false, true) { _ = output_of("finalize pay 2026-03") }
    expect output_of("revisions pay --by occupation").lines()[1..] == [
      "chef,2026-02,2026-03,,100.0000,,,",
      "nurse,2026-02,2026-03,110.0000,100.0000,0.0000,0.0000,-10.0000",
      "chef,2026-02,2026-03,100.0000,,,,",
      "chef,2026-03,2026-03,100.0000,,,,",
      "nurse,2026-02,2026-03,100.0000,110.0000,0.0000,0.0000,10.0000",
      "nurse,2026-02,2026-02,110.0000,105.0000,0.0000,0.0000,-5.0000",
    ]
  })
}

test "a month that takes only an occupation's index out of range is refused, naming it"
    with scenarios {
  with_series(() => {
    _ = output_of("init wild --min-count 1 --min-pay 0.01 --max-pay 100000000")
    write_file("jan", ad_file(["a 01 vet 100000000", "b 01 nurse 100000"]))
    write_file("feb", ad_file(["a 02 vet 0.01", "b 02 nurse 100000"]))
    _ = output_of("add wild 2026-01 jan")
    expect_refusal("add wild 2026-02 feb", vets_out_of_range)
    expect output_of("series wild") == "month,index,status\n2026-01,100.0000,provisional\n"
  })
}

const vets_out_of_range = `pay changes too much in the ads of 2026-02 for the index of the occupation "vet" to be worked out`

test "the series, and each occupation's index, are shown on another base month" with scenarios {
  scenarios.run(main, autostart: false, () => {
    write_file(
      "2026-05.csv",
      """
        id,posted,occupation,region,salary
        a1,2026-05-10,Nurse,NSW,80000
        a2,2026-05-10,Nurse,NSW,80000
        a3,2026-05-10,Chef,VIC,60000
        a4,2026-05-10,Chef,VIC,60000
        a5,2026-05-10,Driller,WA,150000
        a6,2026-05-10,Driller,WA,150000
        a7,2026-05-10,Vet,NSW,100000

        """,
    )

    write_file(
      "2026-06.csv",
      """
        id,posted,occupation,region,salary
        a1,2026-06-10,Nurse,NSW,96000
        a2,2026-06-10,Nurse,NSW,96000
        a3,2026-06-10,Chef,VIC,57000
        a4,2026-06-10,Chef,VIC,57000
        a5,2026-06-10,Driller,WA,153000
        a6,2026-06-10,Vet,NSW,104000
        a7,2026-06-10,Vet,NSW,104000

        """,
    )

    write_file(
      "2026-07.csv",
      """
        id,posted,occupation,region,salary
        a1,2026-07-10,Nurse,NSW,98763.12
        a2,2026-07-10,Nurse,NSW,98763.12
        a3,2026-07-10,Chef,VIC,61000
        a4,2026-07-10,Chef,VIC,61000
        a5,2026-07-10,Driller,WA,159000
        a6,2026-07-10,Driller,WA,159000
        a7,2026-07-10,Vet,NSW,107000
        a8,2026-07-10,Vet,NSW,107000
        a9,2026-07-10,Pilot,QLD,140000
        a10,2026-07-10,Pilot,QLD,140000

        """,
    )

    expect output_of("init p --min-count 2")
      == "Started a series. The first month that you add is its base.\n"

    expect output_of("add p 2026-05 2026-05.csv") == """
      Advertised pay index for 2026-05: 100.0000 (provisional, 2026-05 = 100)

      This is the base month. Its ads set the first remembered figures and weights.

      Ads
        Counted in 0 groups (0 pooled)                      0
        Excluded: no remembered figure to compare with yet  7
        Total                                               7

      No revisions.

      """

    expect output_of("add p 2026-06 2026-06.csv") == """
      Advertised pay index for 2026-06: 105.4706 (provisional, 2026-05 = 100)

      Change since 2026-05
        Pay for the same jobs   +5.47%
        Mix of jobs advertised  -7.38%
        Plain average of ads    -1.91%  $97,143 to $95,286

      Largest contributions
        Group                 Ads      Pay   Points
        nurse in nsw            2  +20.00%  +4.7059
        all the rest, pooled    3   +2.80%  +1.6471
        chef in vic             2   -5.00%  -0.8824

      Ads
        Counted in 3 groups (1 pooled)  7
        Total                           7

      No revisions.

      """

    expect output_of("add p 2026-07 2026-07.csv") == """
      Advertised pay index for 2026-07: 109.3063 (provisional, 2026-05 = 100)

      Change since 2026-06
        Pay for the same jobs    +3.64%
        Mix of jobs advertised  +15.11%
        Plain average of ads    +18.75%  $95,286 to $113,153

      Largest contributions
        Group          Ads     Pay   Points
        driller in wa    2  +3.11%  +1.4094
        chef in vic      2  +7.02%  +1.1745
        nurse in nsw     2  +2.88%  +0.8113
        vet in nsw       2  +2.88%  +0.4404

      Ads
        Counted in 4 groups (0 pooled)                       8
        Excluded: no remembered figure to compare with yet   2
        Total                                               10

      No revisions.

      """

    expect output_of("finalize p 2026-06") == "Every month up to 2026-06 is final.\n"

    expect output_of("series p --base 2026-06") == """
      month,index,status
      2026-05,94.8132,final
      2026-06,100.0000,final
      2026-07,103.6367,provisional

      """

    expect output_of("series p --by occupation --base 2026-06") == """
      occupation,month,index,status,ads
      chef,2026-05,105.2632,final,0
      chef,2026-06,100.0000,final,2
      chef,2026-07,107.0176,provisional,2
      driller,2026-05,100.0000,final,0
      driller,2026-06,100.0000,final,0
      driller,2026-07,106.0000,provisional,2
      nurse,2026-05,83.3333,final,0
      nurse,2026-06,100.0000,final,2
      nurse,2026-07,102.8782,provisional,2
      pilot,2026-07,,provisional,0
      vet,2026-06,100.0000,final,0
      vet,2026-07,102.8846,provisional,2

      """

    expect run_command("series p --base 2026-04 --by region")
      == CommandResult { exit_code: 1, stderr: "payindex: 2026-04 isn't in the series\n" }
  })
}

test "--base and --by go in either order, and change nothing that's saved" with scenarios {
  with_series(() => {
    saved = scenarios.read_file_bytes("pay/series.bin")
    arguments = each("--base 2026-02 --by region", "--by region --base 2026-02")
    expect output_of("series pay {arguments}").lines()[1..]
      == ["wa,2026-01,90.9091,provisional,0", "wa,2026-02,100.0000,provisional,1"]
    expect scenarios.read_file_bytes("pay/series.bin") == saved
  })
}

test "a base that isn't in the series is refused, naming it" with scenarios {
  with_series(() => {
    _ = output_of("init empty")
    (folder, month) = each(("pay", "2025-12"), ("pay", "2026-03"), ("empty", "2026-01"))
    option = each("", " --by occupation", " --by region")
    expect_refusal("series {folder} --base {month}{option}", "{month} isn't in the series")
  })
}

test "a final month isn't called final on a base that can still be revised" with scenarios {
  with_series(() => {
    (command, january) = each(
      ("series pay --base 2026-02", "2026-01,INDEX,STATUS"),
      ("series pay --base 2026-02 --by occupation", "nurse,2026-01,INDEX,STATUS,0"),
    )
    for (step, index, status) in [
      ("finalize pay 2026-01", "90.9091", "provisional"),
      ("add pay 2026-02 feb-mended --replace", "95.2381", "provisional"),
      ("finalize pay 2026-02", "95.2381", "final"),
    ] {
      _ = output_of(step)
      expect output_of(command).lines()[1]
        == january.replace("INDEX", index).replace("STATUS", status)
    }
  })
}

test "columns that aren't read may share a name" with scenarios {
  with_series(() => {
    write_file(
      "mar",
      "tag,id,posted,occupation,region,salary,tag\nx,c,2026-03-01,nurse,wa,121000,y",
    )
    expect output_of("add pay 2026-03 mar").contains("2026-03: 121.0000")
  })
}

test "a wrong command line exits with 2" with scenarios {
  with_series(() => {
    for arguments in [
      "init x --min-count 0",
      "init x --min-pay 9 --max-pay 8",
      "add pay 2026-13 mar",
      "series pay --by cell",
      "series pay --by",
      "series pay --base",
      "series pay --base 2026",
      "series pay --base 2026-13",
      "series pay --base 2026-02-01",
      "revisions pay --by region --base 2026-02",
      "report pay --base 2026-02",
      "groups pay --base 2026-02",
      "ads pay --base 2026-02",
      "add pay 2026-03 mar --base 2026-02",
      "finalize pay 2026-02 --base 2026-02",
      "init x --base 2026-02",
      "revisions pay",
      "revisions pay --by cell",
    ] {
      expect run_command(arguments).exit_code == 2
    }
  })
}

test "a damaged series isn't overwritten" with scenarios {
  with_series(() => {
    write_file("pay/series.bin", "oops")
    expect_refusal("add pay 2026-03 mar", "series.bin is damaged, or is from a newer version")
    expect read_file("pay/series.bin") == "oops"
  })
}

test "any changed byte of the series is noticed" (position: u16) with scenarios {
  with_series(() => {
    var saved = scenarios.read_file_bytes("pay/series.bin") else panic("it was just saved")
    saved[Int(position) % saved.size] ^= 1
    write_file("pay/series.bin", saved)
    expect_refusal("series pay", "series.bin is damaged, or is from a newer version")
  })
}

test "a final month's report isn't printed with another value" with scenarios {
  with_series(() => {
    _ = output_of("finalize pay 2026-02")
    write_file("pay/final/2026-02-report.txt", output_of("report pay").replace("110.0", "150.0"))
    expect_refusal("report pay", has_changed("2026-02-report.txt"))
  })
}

fn has_changed(name: Str) -> Text { "final/{name} has changed since that month was marked final" }

test "a final document that's edited, cut or swapped is refused until it's put back" (
  document: Document,
  position: u16,
) with scenarios {
  with_series(() => {
    _ = output_of("finalize pay 2026-02")
    _ = output_of("add pay 2026-03 mar")
    command = "{document.name} pay 2026-02"
    name = "2026-02-{document.file_name}"
    original = output_of(command)
    at = Int(position) % original.size
    var edited = copy original.bytes
    edited[at] ^= 1
    january = output_of("{document.name} pay 2026-01")
    for changed in [edited[..], original.bytes[..at], january.bytes] {
      write_file("pay/final/{name}", changed)
      expect_refusal(command, has_changed(name))
    }

    write_file("pay/final/{name}", original)
    expect output_of(command) == original
  })
}

fn has_other_documents(month: Str) -> Text {
  "final/ has other documents for {month}. If it was marked final, put back the series.bin that "
    + "says so. If a finalize was interrupted, move them away"
}

test "a final month's documents outlast a series.bin that has forgotten it" with scenarios {
  with_series(() => {
    backup = scenarios.read_file_bytes("pay/series.bin") else panic("it was just saved")
    _ = output_of("finalize pay 2026-02")
    published = output_of("report pay")

    write_file("pay/series.bin", backup)
    _ = output_of("add pay 2026-02 feb-mended --replace")
    expect_refusal("finalize pay 2026-02", has_other_documents("2026-02"))
    expect read_file("pay/final/2026-02-report.txt") == published

    // From the same ads, the series can be made again.
    write_file("pay/series.bin", backup)
    _ = output_of("finalize pay 2026-02")
    expect output_of("report pay") == published
  })
}

test "a finalize that was interrupted after its documents can be run again" with scenarios {
  with_series(() => {
    _ = output_of("finalize pay 2026-01")
    unsaved = scenarios.read_file_bytes("pay/series.bin") else panic("it was just saved")
    _ = output_of("finalize pay 2026-02")
    write_file("pay/series.bin", unsaved)

    // A new month that doesn't revise February leaves its documents as they were.
    _ = output_of("add pay 2026-03 mar")
    _ = output_of("finalize pay 2026-03")
    expect output_of("report pay 2026-02").contains("110.0000 (final")
  })
}

// January and February of with_series, both final, as the first release saved them.
const first_release_series: [u8] = embed "first_release/series.bin"
const first_release_report: [u8] = embed "first_release/2026-02-report.txt"

test "a series from the first release goes on, and its final values are checked" with scenarios {
  with_series(() => {
    write_file("pay/series.bin", first_release_series)
    write_file("pay/final/2026-02-report.txt", first_release_report)
    expect output_of("add pay 2026-03 mar").contains("2026-03: 121.0000")
    _ = output_of("finalize pay 2026-03")
    expect output_of("report pay 2026-02").bytes == first_release_report

    write_file("pay/final/2026-02-report.txt", first_release_report.replace("110.0", "150.0"))
    expect_refusal("report pay 2026-02", has_changed("2026-02-report.txt"))
  })
}

// From before there were firm figures, with a minimum count of 2. One has no months. In the other,
// January has two nurses and a vet at 100,000, and February has the vet and one nurse at 110,000.
const older_empty_series: [u8] = embed "before_firm_figures/empty.bin"
const older_thin_series: [u8] = embed "before_firm_figures/thin.bin"

test "a series that was started before there were firm figures never gets any" with scenarios {
  with_series(() => {
    write_file("jan", ad_file(["a 01 nurse 100000", "b 01 nurse 100000", "v 01 vet 100000"]))
    write_file("feb", ad_file(["a 02 nurse 110000", "v 02 vet 100000"]))
    write_file("mar", ad_file(["a 03 nurse 110000", "b 03 nurse 110000", "v 03 vet 100000"]))
    for folder in ["new", "empty", "thin"] { _ = output_of("init {folder} --min-count 2") }
    write_file("empty/series.bin", older_empty_series)
    write_file("thin/series.bin", older_thin_series)
    for folder in ["new", "empty"] {
      _ = output_of("add {folder} 2026-01 jan")
      _ = output_of("add {folder} 2026-02 feb")
    }

    is_finalized = each(false, true)
    for (folder, index) in [("new", "108.3871"), ("empty", "105.0000"), ("thin", "105.0000")] {
      if is_finalized { _ = output_of("finalize {folder} 2026-02") }
      report = output_of("add {folder} 2026-03 mar")
      expect report.contains("2026-03: {index}") and report.ends_with("No revisions.\n")
      expect output_of("series {folder} --by region").contains("wa,2026-03,{index},")
    }
  })
}

// From before non-breaking spaces were ignored. January is final, and February's file was as below.
const older_padded_series: [u8] = embed "before_firm_figures/padded.bin"

test "an id that was saved with a non-breaking space still names its ad" with scenarios {
  with_series(() => {
    write_file("pay/series.bin", older_padded_series)
    write_file("feb", ad_file(["x\u{a0} 01 nurse 100000", "b\u{a0} 02 nurse 110000"]))
    _ = output_of("add pay 2026-02 feb --replace")
    expect output_of("ads pay").lines()[1..] == ["b,2026-02,3,nurse in wa,"]

    write_file("pay/series.bin", older_padded_series)
    expect output_of("add pay 2026-03 mar").ends_with("No revisions.\n")

    id = each("b", "b\u{a0}")
    write_file("apr", ad_file(["{id} 02 nurse 120000", "d 04 nurse 130000"]))
    expect output_of("add pay 2026-04 apr").contains("2026-04: 110.0000 to 120.0000")
  })
}

// From before there were indexes by occupation and region. It has the three months of with_series'
// files, and January is final.
const older_open_series: [u8] = embed "before_breakdown/open.bin"

test "an older series has indexes from its oldest open month, and that's no revision"
    with scenarios {
  with_series(() => {
    write_file("pay/series.bin", older_open_series)
    for status in ["provisional", "final"] {
      expect output_of("series pay --by occupation").lines()[1..]
        == ["nurse,2026-02,100.0000,{status},0", "nurse,2026-03,110.0000,{status},1"]
      expect output_of("revisions pay --by occupation") == "occupation,{revisions_header}\n"
      _ = output_of("finalize pay 2026-03")
    }

    // The first add only lists what it changes itself.
    write_file("pay/series.bin", older_open_series)
    write_file("apr", ad_file(["c 03 nurse 132000", "d 04 nurse 132000"]))
    _ = output_of("add pay 2026-04 apr")
    expect output_of("revisions pay --by occupation").lines()[1..]
      == ["nurse,2026-03,2026-04,110.0000,120.0000,0.0000,0.0000,10.0000"]
  })
}

test "an older series takes a base from before its indexes by occupation start" with scenarios {
  with_series(() => {
    write_file("pay/series.bin", older_open_series)
    expect output_of("series pay --base 2026-03").lines()[1..] == [
      "2026-01,82.6446,provisional", "2026-02,90.9091,provisional", "2026-03,100.0000,provisional",
    ]
    expect output_of("series pay --base 2026-01 --by occupation").lines()[1..]
      == ["nurse,2026-02,,provisional,0", "nurse,2026-03,,provisional,1"]
  })
}

// Its one vet is at 100,000,000 in January and a cent in February, beside a nurse at 100,000.
const older_wild_series: [u8] = embed "before_breakdown/wild.bin"

test "an older series that has an index out of range can be read and mended" with scenarios {
  with_series(() => {
    write_file("pay/series.bin", older_wild_series)
    for command in ["series pay", "report pay", "series pay --by region", "finalize pay 2026-01"] {
      _ = output_of(command)
    }

    for command in ["series pay --by occupation", "finalize pay 2026-02", "add pay 2026-03 mar"] {
      expect_refusal(command, vets_out_of_range)
    }

    _ = output_of("series pay --base 2026-01")
    expect_refusal("series pay --base 2026-01 --by occupation", vets_out_of_range)

    write_file("feb", ad_file(["a 02 vet 99000000", "b 02 nurse 100000"]))
    _ = output_of("add pay 2026-02 feb --replace")
    expect output_of("revisions pay --by occupation").lines()[1..]
      == ["vet,2026-02,2026-02,,99.0000,,,"]
  })
}

test "an older series accepts any columns, until its latest month's are on record" with scenarios {
  with_series(() => {
    write_file("pay/series.bin", older_open_series)
    write_file("feb", file_of_ranges("2026-02", "salary_max"))
    write_file("apr", file_of_ranges("2026-04", "period"))
    _ = output_of("add pay 2026-02 feb --replace")
    _ = output_of("add pay 2026-03 mar --replace")
    expect_refusal(
      "add pay 2026-04 apr",
      "the file has a period column, unlike the file for 2026-03. If it's the right file, add --allow-empty",
    )
  })
}

// The month's only ad is in the last cells of this row.
fn content_in(take published: Series, cells: Str) -> rows.Content {
  text = "id,posted,occupation,region,salary,salary_max\na,2026-01-15,{cells}\n"
  options = AddOptions { replace: false, dry_run: false, allow_empty: true }
  add_file(edit published, in_2026(1), text, options)
  published.provisional[0].rows[0].content
}

test "an older series holds just a range's midpoint to the limits" {
  expect content_in(Series(Method {}), "nurse,wa,1,999999") == :excluded(:implausible_pay)
  expect content_in(helpers.older_series(), "nurse,wa,1,999999") is :ad(ad) and ad.pay == 500_000
  expect content_in(helpers.older_series(), each("nurse,wa,0,999999", "nurse,wa,1,2000000"))
    == :excluded(:implausible_pay)
}

test "an older series keeps the spacing inside a name" {
  cells = "Night  Nurse,W\u{200b}A,90000,"
  expect content_in(Series(Method {}), cells) is :ad(ad)
    and (ad.cell.occupation, ad.cell.region) == ("night nurse", "wa")
  expect content_in(helpers.older_series(), cells) is :ad(ad)
    and (ad.cell.occupation, ad.cell.region) == ("night  nurse", "w\u{200b}a")
}

// Names are spaced unevenly, some ranges are placeholders, and cells make up in April and May.
fn write_untidy_files() {
  february = """
    id,posted,occupation,region,salary,salary_max
    a1,2026-02-10,Registered Nurse,Western Australia,100000,
    a2,2026-02-10,Registered\u{a0}Nurse,Western  Australia,100000,
    a3,2026-02-10,Registered \t Nurse \u{200b},Western\u{a0}Australia,100000,
    a4,2026-02-10,Regis\u{200b}tered Nurse,Western Australia,100000,
    a5,2026-02-10,Registered Nurse,NSW,100000,
    a6,2026-02-10,Registered Nurse,NSW,100000,
    a7,2026-02-10,Registered Nurse,NSW,100000,
    a8,2026-02-10,vet,Western Australia,100000,
    a9,2026-02-10,vet,Western Australia,100000,
    a10,2026-02-10,vet,Western Australia,100000,
    a11,2026-02-10,chef,Western Australia,60000,
    a12,2026-02-10,chef,Western Australia,20000,100000
    a13,2026-02-10,chef,Western Australia,19999.99,100000
    a14,2026-02-10,driller,Western Australia,110000,130000
    a15,2026-02-10,driller,Western Australia,110000,130000
    a16,2026-02-10,driller,Western Australia,110000,130000
    a17,2026-02-10,driller,Western Australia,1,999999
    a18,2026-02-10,driller,Western Australia,110000,1000000.01
    a19,2026-02-10,\u{200b},NSW,100000,

    """

  march = """
    id,posted,occupation,region,salary,salary_max
    a1,2026-03-10,Registered Nurse,Western Australia,110000,
    a2,2026-03-10,Registered Nurse,NSW,100000,
    a3,2026-03-10,Registered Nurse,NSW,100000,
    a4,2026-03-10,Registered Nurse,NSW,100000,
    a5,2026-03-10,vet,Western Australia,100000,
    a6,2026-03-10,vet,Western Australia,100000,
    a7,2026-03-10,chef,Western Australia,60000,
    a8,2026-03-10,chef,Western Australia,60000,
    a9,2026-03-10,driller,Western Australia,110000,130000
    a10,2026-03-10,driller,Western Australia,110000,130000
    a11,2026-03-10,driller,Western Australia,110000,130000
    a12,2026-03-10,driller,Western Australia,50000,1900000

    """

  write_file("2026-02.csv", february)
  write_file("2026-03.csv", march)
  write_file("renamed.csv", march.replace("salary_max", "Salary Max"))
  write_file("again.csv", february + "b1,2026-03-01,vet,Western Australia,100000,\n")
  write_file(
    "2026-04.csv",
    """
      id,posted,occupation,region,salary,salary_max
      a1,2026-04-10,Registered Nurse,Western Australia,110000,
      a2,2026-04-10,Registered Nurse,Western Australia,110000,
      a3,2026-04-10,Registered Nurse,Western Australia,110000,
      a4,2026-04-10,Registered Nurse,Western Australia,110000,
      a5,2026-04-10,Registered Nurse,NSW,101000,
      a6,2026-04-10,Registered Nurse,NSW,101000,
      a7,2026-04-10,Registered Nurse,NSW,101000,
      a8,2026-04-10,chef,Western Australia,60000,
      a9,2026-04-10,chef,Western Australia,60000,
      a10,2026-04-10,driller,Western Australia,112400,132400
      a11,2026-04-10,driller,Western Australia,112400,132400
      a12,2026-04-10,driller,Western Australia,112400,132400

      """,
  )
  write_file(
    "2026-05.csv",
    """
      id,posted,occupation,region,salary,salary_max
      a1,2026-05-10,Registered Nurse,Western Australia,110000,
      a2,2026-05-10,Registered Nurse,Western Australia,110000,
      a3,2026-05-10,Registered Nurse,Western Australia,110000,
      a4,2026-05-10,Registered Nurse,Western Australia,110000,
      a5,2026-05-10,Registered Nurse,NSW,101000,
      a6,2026-05-10,Registered Nurse,NSW,101000,
      a7,2026-05-10,Registered Nurse,NSW,101000,
      a8,2026-05-10,vet,Western Australia,100000,
      a9,2026-05-10,vet,Western Australia,100000,
      a10,2026-05-10,vet,Western Australia,100000,
      a11,2026-05-10,chef,Western Australia,60000,
      a12,2026-05-10,chef,Western Australia,60000,
      a13,2026-05-10,driller,Western Australia,112400,132400
      a14,2026-05-10,driller,Western Australia,112400,132400
      a15,2026-05-10,driller,Western Australia,112400,132400

      """,
  )
}

test "a series goes through untidy files, two wrong ones and two months of making up"
    with scenarios {
  scenarios.run(main, autostart: false, () => {
    write_untidy_files()
    _ = output_of("init pay --min-count 3")
    expect output_of("add pay 2026-02 2026-02.csv") == """
      Advertised pay index for 2026-02: 100.0000 (provisional, 2026-02 = 100)

      This is the base month. Its ads set the first remembered figures and weights.

      Ads
        Counted in 0 groups (0 pooled)                       0
        Excluded: no occupation                              1
        Excluded: pay is outside the series' limits          3
        Excluded: no remembered figure to compare with yet  15
        Total                                               19

      No revisions.

      """

    expect_refusal(
      "add pay 2026-03 renamed.csv",
      "the file has no salary_max column, unlike the file for 2026-02. If it's the right file, add --allow-empty",
    )
    expect_refusal("add pay 2026-03 again.csv", is_earlier_file("2026-03", 19, 1))
    expect output_of("add pay 2026-03 2026-03.csv") == """
      Advertised pay index for 2026-03: 101.3192 (provisional, 2026-02 = 100)

      Change since 2026-02
        Pay for the same jobs   +1.32%
        Mix of jobs advertised  -0.89%
        Plain average of ads    +0.43%  $98,667 to $99,091

      Largest contributions
        Group                                    Ads     Pay   Points
        pooled occupations in western australia    5  +2.38%  +1.3192
        driller in western australia               3  +0.00%  +0.0000
        registered nurse in nsw                    3  +0.00%  +0.0000

      Ads
        Counted in 3 groups (1 pooled)               11
        Excluded: pay is outside the series' limits   1
        Total                                        12

      No revisions.

      """

    expect output_of("add pay 2026-04 2026-04.csv") == """
      Advertised pay index for 2026-04: 104.5276 (provisional, 2026-02 = 100)

      Change since 2026-03
        Pay for the same jobs   +3.17%
        Mix of jobs advertised  +0.29%
        Plain average of ads    +3.46%  $99,091 to $102,517

      Largest contributions
        Group                                  Ads     Pay   Points
        registered nurse in western australia    4  +7.44%  +2.0730
        driller in western australia             3  +2.00%  +0.8014
        registered nurse in nsw                  3  +1.00%  +0.3339

      Ads
        Counted in 3 groups (0 pooled)          10
        Excluded: too few ads even when pooled   2
        Total                                   12

      No revisions.

      """

    expect output_of("add pay 2026-05 2026-05.csv") == """
      Advertised pay index for 2026-05: 103.7227 (provisional, 2026-02 = 100)

      Change since 2026-04
        Pay for the same jobs   -0.77%
        Mix of jobs advertised  +0.28%
        Plain average of ads    -0.49%  $102,517 to $102,013

      Largest contributions
        Group                                  Ads     Pay   Points
        vet in western australia                 3  -3.81%  -0.8049
        driller in western australia             3  +0.00%  +0.0000
        registered nurse in nsw                  3  +0.00%  +0.0000
        registered nurse in western australia    4  +0.00%  +0.0000

      Ads
        Counted in 4 groups (0 pooled)          13
        Excluded: too few ads even when pooled   2
        Total                                   15

      No revisions.

      """

    expect output_of("groups pay 2026-05") == """
      group,occupation,region,weight,remembered_ads,remembered_pay,ads,pay
      driller in western australia,driller,western australia,3,3,122400.00,3,122400.00
      registered nurse in nsw,registered nurse,nsw,3,3,101000.00,3,101000.00
      registered nurse in western australia,registered nurse,western australia,4,4,110000.00,4,110000.00
      vet in western australia,vet,western australia,3,3,103963.20,3,100000.00

      """
  })
}

// From before making up was confined. It has February, which is final, and March of those files.
const older_untidy_series: [u8] = embed "before_confined_making_up/open.bin"

// These values are the ones that its own release gives.
test "a series that was already started gives the values that it would have" with scenarios {
  scenarios.run(main, autostart: false, () => {
    write_untidy_files()
    _ = output_of("init pay")
    write_file("pay/series.bin", older_untidy_series)
    expect_refusal("add pay 2026-03 again.csv --replace", is_earlier_file("2026-03", 19, 1))
    for arguments in [
      "2026-03 2026-03.csv --replace",
      "2026-04 2026-04.csv",
      "2026-05 2026-05.csv",
    ] {
      expect output_of("add pay {arguments}").ends_with("No revisions.\n")
      if each(false, true) { _ = output_of("finalize pay {arguments[..7]}") }
    }

    expect output_of("series pay").lines()[1..].map(line => copy line.cut_last(',').0)
      == ["2026-02,100.0000", "2026-03,111.6584", "2026-04,59.5676", "2026-05,66.3892"]
    expect output_of("series pay --by region").contains("\nwestern australia,2026-05,61.8164,")
  })
}

table Concurrent | arguments: Str {
  add            | "add pay 2026-03 mar"
  replace        | "add pay 2026-02 feb-mended --replace"
  finalize       | "finalize pay 2026-02"
  report         | "report pay"
  read           | "series pay"
  revisions      | "revisions pay --by region"
}

test "two commands at once act as if one ran after the other" (
  first: Concurrent,
  second: Concurrent,
) with scenarios {
  with_series(() => check_concurrent(first.arguments, second.arguments))
}

test "whatever fails, a month is added whole or not at all" with scenarios {
  with_series(() => check_all_or_nothing("add pay 2026-03 mar", reads: ["series pay"]))
}

test "of two runs that start one series at once, only one does" with scenarios {
  with_series(() => check_concurrent("init new --min-count 1", "init new --min-count 2"))
}

test "whatever fails, a file is replaced whole, with its revision, or not at all" with scenarios {
  with_series(() => check_all_or_nothing("add pay 2026-02 feb-mended --replace", reads: [
    "series pay",
    "report pay",
    "ads pay",
    "series pay --by region",
    "revisions pay --by region",
  ]))
}

test "whatever fails, a series is started whole or not at all" with scenarios {
  with_series(() => check_all_or_nothing("init new", reads: ["series new"]))
}

test "whatever fails, a month that's final still has its documents" with scenarios {
  with_series(() => check_all_or_nothing("finalize pay 2026-01", reads: [
    "series pay", "ads pay 2026-01", "groups pay 2026-01", "report pay 2026-01",
  ]))
}

test "a reader that goes away ends the tool with 141" with scenarios {
  with_series(() => {
    process = scenarios.start_command("series pay")
    process.close_output()
    expect process.wait_for_exit(1m) == 141
  })
}
