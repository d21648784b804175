// Compares the series with a slow model of README.md's method, on generated histories. The model
// works in whole cents, starts again from the base every time, and calls none of the real code.
import csv
import random
import time { YearMonth }
import ./ads { Cell }
import ./breakdown { Kind }
import ./documents { Document }
import ./feed
import ./helpers
import ./memory { Measurement }
import ./method { Method }
import ./rebase { Base }
import ./series { Series }
import ./sheets
import ./chain

const regions = 3
const cells = 9

// Months are numbered from the base, which is November, so that month 2 renews the weights.
data Advert { id: Int, posted: Int, file: Int, cell: Int, dollars: Int }
data Sample { ads: Int = 0, cents: Int = 0 }

data Expected {
  index: Int,
  link: (Int, Int),
  left_out_growth: (Int, Int),  // of the cells that are in no group
  counted: Int,
  listed: Int,
}

type Model {
  min_count: Int,
  confines_making_up: Bool = true,  // or else left-out cells always follow the index
  months: Int = 0,
  finals: Int = 0,
  adverts: List<Advert> = [],
  refused: List<Advert> = [],
  files: Map<Int, List<Advert>> = Map(),
  last_file: Int = 0,
  only: (Kind, Int)? = none,  // the occupation or region whose index this is, if not the headline
}

fn Model.deliver(edit self, file: Int, adverts: [Advert]) {
  finals = @finals
  @files[file] = copy adverts
  @last_file = file
  @months = max(@months, file + 1)
  @adverts.retain(advert => advert.file != file or advert.posted < finals)
  @refused.retain(advert => advert.file != file)
  var in_final_months = @adverts.filter(advert => advert.file == file)
  for advert in adverts {
    if finals <= advert.posted <= file {
      @adverts.push(advert)
    } else if in_final_months.find_where(kept => kept.says_the_same_as(advert)) is some(at) {
      in_final_months.remove(at)
    } else {
      @refused.push(advert)
    }
  }
}

// All that's kept of an implausible ad is its id and its month.
fn Advert.says_the_same_as(self, other: Advert) -> Bool {
  (@id, @posted, @dollars) == (other.id, other.posted, other.dollars)
    and (@cell == other.cell or @dollars < 20_000)
}

fn scaled(value: Int, by: Int, over: Int) -> Int {
  value.mul_div(by, over, :half_even) else panic("the model's numbers are small")
}

fn Model.standing(self, month: Int) -> List<Advert> {
  posted = @adverts.filter(advert => advert.posted == month).sorted_by(advert => advert.file)
  var standing = List<Advert>()
  for at, advert in posted {
    if advert.dollars < 20_000 or posted[at + 1..].any(later => later.id == advert.id) { continue }
    standing.push(advert)
  }

  standing
}

fn Advert.name(self, kind: Kind) -> Int {
  if kind is :occupation { @cell / regions } else { @cell % regions }
}

fn Model.own(self, month: Int) -> List<Advert> {
  @standing(month).filter(advert => @only is not some((kind, name)) or advert.name(kind) == name)
}

// The index's first month, or the number of months if it has none.
fn Model.start(self) -> Int {
  if @only is none { return 0 }
  for month in 0..@months {
    if @own(month).size >= @min_count { return month }
  }

  @months
}

fn sample_of(standing: [Advert], cell: Int) -> Sample {
  ads = standing.count(advert => advert.cell == cell)
  dollars = standing.filter(advert => advert.cell == cell).sum(advert => advert.dollars)
  if ads == 0 { Sample {} } else { Sample { ads, cents: scaled(dollars, 100, ads) } }
}

fn Model.groups(self, matched: [Int]) -> List<List<Int>> {
  var groups = List<List<Int>>()
  var left = List.filled_by(cells, cell => Int(cell)).filter(cell => matched[cell] > 0)
  for step in 0..4 {
    for key in 0..cells {
      members = left.filter(cell => [cell, cell / regions, cell % regions, 0][step] == key)
      if members.sum(cell => matched[cell]) < @min_count { continue }
      left.retain(cell => not members.has(cell))
      groups.push(members)
    }
  }

  groups
}

fn Model.expected(self) -> List<Expected> {
  var was = [Sample {}; cells], weights = [0; cells], this_year = [0; cells]
  var firm = [Sample {}; cells]
  var index = 1_000_000, expected = List<Expected>()
  start = @start()
  for month in 0..@months {
    if month % 12 == 2 {
      weights = copy this_year
      this_year = [0; cells]
      for cell in 0..cells {
        if weights[cell] == 0 {
          was[cell] = Sample {}
          firm[cell] = Sample {}
        }
      }
    }

    standing: List<Advert> = if month < start { [] } else { @own(month) }
    now = List.filled_by(cells, cell => sample_of(standing, cell))
    var making_up = List<Int>()
    for cell in 0..cells {
      if now[cell].ads < @min_count or firm[cell].ads == 0 { continue }
      if @confines_making_up and firm[cell].cents != was[cell].cents { making_up.push(cell) }
      was[cell] = firm[cell]
    }

    matched = List.filled_by(cells, cell => min(now[cell].ads, was[cell].ads))
    groups = @groups(matched)
    var before = 0, after = 0, others_before = 0, others_after = 0
    for group in groups {
      cost = group.sum(cell => weights[cell] * was[cell].cents)
      before += cost
      pays = group.sum(cell => matched[cell] * now[cell].cents)
      paid = group.sum(cell => matched[cell] * was[cell].cents)
      after += scaled(cost, pays, paid)
      for cell in group { firm[cell].cents = scaled(firm[cell].cents, pays, paid) }
      if not group.any(cell => making_up.has(cell)) {
        others_before += cost
        others_after += scaled(cost, pays, paid)
      }
    }

    left_out_growth = if others_before > 0 { (others_after, others_before) } else { (1, 1) }
    if not making_up.is_empty() {
      var left_out = 0
      for cell in 0..cells {
        if not groups.any(group => group.has(cell)) { left_out += weights[cell] * was[cell].cents }
      }

      before += left_out
      after += scaled(left_out, left_out_growth.0, left_out_growth.1)
    }

    if before > 0 { index = scaled(index, after, before) }
    for cell in 0..cells {
      if was[cell].ads == 0 { weights[cell] = now[cell].ads }
      this_year[cell] += now[cell].ads
      if groups.any(group => group.has(cell)) or now[cell].ads > was[cell].ads {
        was[cell] = now[cell]
      } else {
        was[cell].cents = scaled(was[cell].cents, left_out_growth.0, left_out_growth.1)
      }

      if now[cell].ads >= @min_count {
        firm[cell] = now[cell]
      } else if not groups.any(group => group.has(cell)) {
        firm[cell].cents = scaled(firm[cell].cents, left_out_growth.0, left_out_growth.1)
      }
    }

    expected.push(Expected {
      index,
      link: if before > 0 { (after, before) } else { (1, 1) },
      left_out_growth,
      counted: groups.sum(group => group.sum(cell => now[cell].ads)),
      listed: @adverts.count(advert => advert.posted == month)
        + @refused.count(advert => advert.file == month),
    })
  }

  expected
}

// The points that a month's revision owes to the month before, to its figures and to its own ads.
fn causes(was: Model, now: Model, month: Int) -> List<Int> {
  published = was.expected()[month]
  revised = now.expected()
  previous = revised.get(month - 1)?.index else 1_000_000
  with_level = scaled(previous, published.link.0, published.link.1)
  adverts = now.adverts.filter(advert => advert.posted < month)
    + was.adverts.filter(advert => advert.posted == month)
  with_figures = Model { ..now, adverts }.expected()[month].index
  [with_level - published.index, with_figures - with_level, revised[month].index - with_figures]
}

// How many of a month's ads were added, corrected and withdrawn.
fn changed_ads(was: Model, now: Model, month: Int) -> List<Int> {
  before = was.standing(month)
  after = now.standing(month)
  kept = after.count(ad => before.any(earlier => earlier.id == ad.id))
  same = after.count(ad => before.any(earlier => earlier.says_the_same_as(ad)))
  [after.size - kept, kept - same, before.size - kept]
}

fn month_at(number: Int) -> YearMonth {
  YearMonth { year: 2025, month: 11 }.plus_months(number) else panic("histories are short")
}

fn usual_pay(cell: Int) -> Int { 40_000 + 15_000 * cell }

// Some ads are late, early, repeated or implausible, and the later cells are rare.
fn draw_file(edit rng: random.Rng, file: Int, pay_varies: Bool) -> List<Advert> {
  var adverts = List<Advert>()
  for _ in 0..rng.below(30) {
    cell = rng.below(1 + rng.below(cells))
    dollars = usual_pay(cell) + if pay_varies { rng.below(20_000) } else { 0 }
    adverts.push(Advert {
      id: rng.below(60),
      posted: if rng.below(4) == 0 { file + 1 - rng.below(5) } else { file },
      file,
      cell,
      dollars: if rng.below(12) == 0 { 1 } else { dollars },
    })
  }

  adverts
}

fn deliver(edit real: Series, file: Int, adverts: [Advert]) {
  var text = "id,posted,occupation,region,salary\n"
  for ad in adverts {
    text += "{ad.id},{month_at(ad.posted)}-09,{ad.cell / regions},{ad.cell % regions},{ad.dollars}\n"
  }

  month = month_at(file)
  parsed = feed.parse(text, month, real.rules)
  if real.has(month) { real.replace(parsed) } else { real.add(parsed) }
}

// Adds, replaces and finalizes months at random, and shows `look` the series around each step.
fn play(
  seed: u64,
  pay_varies: Bool,
  look: fn(Series, Series, Model),
  confines_making_up: Bool = true,
) {
  var rng = random.new(seed)
  var real = if confines_making_up {
    Series(Method { min_count: 1 + rng.below(5) })
  } else {
    helpers.firm_figures_edition()
  }

  var model = Model { min_count: real.rules.min_count(), confines_making_up }
  for _ in 0..rng.below(26) {
    was = copy real
    open = model.months - model.finals
    step = if open == 0 { 2 } else { rng.below(6) }
    month = if step < 2 { model.finals + rng.below(open) } else { model.months }
    if step == 0 {
      model.finals = month + 1
      real.finalize(month_at(month))
    } else {
      // A replacement repeats much of the file that it replaces.
      adverts = model.adverts.filter(advert => advert.file == month and rng.below(3) > 0)
        + draw_file(edit rng, month, pay_varies)
      model.deliver(month, adverts)
      deliver(edit real, month, adverts)
    }

    look(was, real, model)
  }
}

test "the index and the counts of ads match the model" (seed: u64) {
  play(seed, pay_varies: true, (_, real, model) => {
    expected = model.expected()
    expect real.points().map(point => point.index.units) == expected.map(month => month.index)
    expect real.finals.size == model.finals
    for at, worked in real.outcomes() {
      expect worked.fates.size == expected[model.finals + at].listed
      expect worked.fates.count(fate => fate is :counted(_)) == expected[model.finals + at].counted
      for position, group in worked.measured.pooling.groups {
        counted = worked.fates.count(fate => fate == :counted(position))
        expect counted == group.ad_count() and counted >= model.min_count
      }
    }
  })
}

test "in the firm_figures edition, every index's left-out cells still follow it" (
  seed: u64,
  kind: Kind,
) {
  play(seed, pay_varies: true, (_, real, model) => {
    expect real.points().map(point => point.index.units)
      == model.expected().map(month => month.index)
    expect real.values_by(kind).map(value => value.index.units)
      == model.parts(kind).flat_map(own => own.expected()[own.start()..].map(month => month.index))
  }, confines_making_up: false)
}

test "a month's groups' points add up to its change, with those of left-out cells" (seed: u64) {
  play(seed, pay_varies: true, (_, real, model) => {
    for at, worked in real.outcomes() {
      previous = real.points().get(model.finals + at - 1)?.index else 100
      groups = worked.measured.pooling.groups
      total = groups.sum(group => worked.measured.contribution(group, previous).units)

      // Each is rounded, and so are the index and the left-out cells' grown total.
      change = real.provisional[at].point.index.units - previous.units
      expect 2 * (total - change).abs() <= groups.size + 2
    }
  })
}

test "while nobody's pay changes, the index stays at 100" (seed: u64) {
  play(seed, pay_varies: false, (_, real, _) => {
    expect real.points().all(point => point.index == 100)
    expect Kind.all.all(kind => real.values_by(kind).all(value => value.index == 100))
  })
}

fn cells_with_firm_figures(measured: Measurement) -> Set<Cell> {
  Set.of(measured.next.figures.keys().filter(cell => measured.next.figures[cell].firm is not none))
}

test "after any growth, steady pay only moves the index until each cell has been seen again" (
  seed: u64,
) {
  var rng = random.new(seed)
  var real = Series(Method { min_count: 1 + rng.below(5) })
  stop = 2 + rng.below(6)
  for month in 0..stop {
    deliver(edit real, month, draw_file(edit rng, month, pay_varies: true))
  }

  // The cells that have been counted since the index last moved.
  var caught_up = Set<Cell>()

  // Those that haven't had the minimum count since, and so may have a difference to make up.
  var owing = cells_with_firm_figures(real.outcomes()[stop - 1].measured)
  for month in stop..stop + 15 {
    real.finalize(month_at(month - 1))
    deliver(edit real, month, draw_file(edit rng, month, pay_varies: false))
    measured = real.outcomes()[0].measured
    members = measured.pooling.groups.flat_map(group => group.members)
    counted = members.map(member => member.cell)
    thick = Set.of(
      members.filter(member => member.now.ads >= real.rules.min_count()).map(member => member.cell)
    )
    if counted.all(cell => caught_up.has(cell)) and not owing.has_any(thick) {
      expect real.points()[month].index == real.points()[month - 1].index
    }

    if measured.link.after != measured.link.before {
      caught_up = Set()
      owing = cells_with_firm_figures(measured)
    }

    caught_up.extend(counted)
    owing = owing.difference(thick)
  }
}

test "after any growth and one full month, steady pay never moves the index" (seed: u64) {
  var rng = random.new(seed)
  min_count = 1 + rng.below(5)
  var real = Series(Method { min_count })
  full = 2 + rng.below(6)
  for month in 0..full {
    deliver(edit real, month, draw_file(edit rng, month, pay_varies: true))
  }

  deliver(edit real, full, List.filled_by(cells * min_count, id => {
    Advert { id, posted: full, file: full, cell: id % cells, dollars: usual_pay(id % cells) }
  }))

  real.finalize(month_at(full))
  for month in full + 1..full + 15 {
    deliver(edit real, month, draw_file(edit rng, month, pay_varies: false))
  }

  expect real.provisional.all(open => open.point.index == real.finals[full].index)
}

// The growth that a month's printed groups give a cell, or none if it's in no group.
fn printed_growth(members: [List<Text>], cell: Int) -> F64? {
  own = try members.first_where(
    row => row[1] == "{cell / regions}" and row[2] == "{cell % regions}"
  )
  var was = 0, now = 0
  for row in members.filter(row => row[0] == own[0]) {
    matched = min(last_number(row[4]), last_number(row[6]))
    was += matched * last_number(row[5])
    now += matched * last_number(row[7])
  }

  F64(now) / F64(was)
}

test "between two months with the minimum count, a cell's growths multiply to its change in pay" (
  seed: u64,
) {
  var printed = Map<Int, List<List<Text>>>()
  play(seed, pay_varies: true, (_, real, model) => {
    for at, worked in real.outcomes() {
      printed[model.finals + at] = cells_of(sheets.of_groups(worked))
    }

    left_out_growth =
      model.expected().map(month => F64(month.left_out_growth.0) / F64(month.left_out_growth.1))
    standing = List.filled_by(model.months, month => model.standing(month))
    for cell in 0..cells {
      // Its pay when it last had the minimum count, times each growth since.
      var grown: F64? = none, ads_this_year = 0
      for month in 0..model.months {
        if month % 12 == 2 {
          if ads_this_year == 0 { grown = none }
          ads_this_year = 0
        }

        now = sample_of(standing[month], cell)
        ads_this_year += now.ads
        grown = grown.map(cents => {
          cents * (printed_growth(printed[month], cell) else left_out_growth[month])
        })

        if now.ads < model.min_count { continue }

        // Each of up to 25 months rounds a figure by under half a part in a million.
        if grown is some(cents) { expect (cents / F64(now.cents) - 1.0).abs() < 0.00002 }
        grown = F64(now.cents)
      }
    }
  })
}

test "each change to a published value is a revision in the latest report" (seed: u64) {
  play(seed, pay_varies: true, (was, now, _) => {
    points = now.points()
    recorded = now.revisions[was.revisions.size..]
    for at, point in was.points() {
      if point.index == points[at].index { continue }
      [revision] =
        recorded.filter(each => each.month == point.month) else panic("it has no single revision")
      expect (revision.effect.was, revision.effect.now) == (point.index, points[at].index)
      expect revision.reported_in == points.last()?.month
      expect revision.effect.from_ads == 0 or not revision.ads.is_empty()
    }
  })
}

test "replacing a file with itself changes no value, and lists no more or fewer ads" (seed: u64) {
  play(seed, pay_varies: true, (_, real, model) => {
    if model.finals == model.months { return }

    var again = copy real
    deliver(edit again, model.finals, model.files[model.finals])
    expect again.points() == real.points()
    expect again.revisions == real.revisions
    expect again.breakdown.revisions == real.breakdown.revisions
    expect again.provisional.map(open => open.rows.size)
      == real.provisional.map(open => open.rows.size)
  })
}

test "each revision's causes and counts of ads match the model" (seed: u64) {
  var earlier = Model { min_count: 1 }
  play(seed, pay_varies: true, (was, now, model) => {
    recorded = now.revisions[was.revisions.size..]
    for month in model.finals..earlier.months {
      changes = changed_ads(earlier, model, month)
      revision = recorded.first_where(each => each.month == month_at(month)) else {
        expect changes == [0, 0, 0]
        continue
      }

      effect = revision.effect
      expect [revision.ads.added, revision.ads.corrected, revision.ads.withdrawn] == changes
      expect [effect.from_level.units, effect.from_figures.units, effect.from_ads.units]
        == causes(earlier, model, month)

      // If no group was cut from the list, they make up the ads' part. Each is rounded, twice.
      if effect.movers.size < 3 {
        expect (effect.movers.sum(mover => mover.points.units) - effect.from_ads.units).abs()
          <= cells + 1
      }
    }

    earlier = copy model
  })
}

test "the latest report prints each change to a value, with causes that add up to it" (seed: u64) {
  play(seed, pay_varies: true, (was, now, _) => {
    if now.provisional.is_empty() { return }

    report = Document.report.of_provisional(now, now.provisional.size - 1)
    points = now.points()
    for at, point in was.points() {
      if point.index == points[at].index { continue }
      section = report.split_text("\n\n")
          .last_where(text => text.starts_with("Revision of {point.month} "))
        else panic("it isn't in the report")
      lines = section.lines()
      expect lines[0].ends_with(": {point.index} to {points[at].index}")

      change = points[at].index.units - point.index.units
      printed = lines[1..].filter(line => not line.contains("of which")).map(last_number)
      expect printed.last() == change and printed[..printed.size - 1].sum() == change
    }
  })
}

// In units of its last decimal place.
fn last_number(line: Str) -> Int {
  line.words().last()?.replace(".", "").to_int() else panic("the line ends in a number")
}

test "the printed listing has every row once, and agrees with the printed groups" (seed: u64) {
  play(seed, pay_varies: true, (_, real, model) => {
    if real.provisional.is_empty() { return }

    listed = cells_of(Document.ads.of_provisional(real, 0))
    members = cells_of(Document.groups.of_provisional(real, 0))
    expect listed.size == model.expected()[model.finals].listed
    expect Set.of(listed.map(row => "{row[1]} {row[2]}")).size == listed.size
    expect listed.all(row => row[3].is_empty() != row[4].is_empty())
    expect listed.all(row => row[3].is_empty() or members.any(member => member[0] == row[3]))
    for title, group in members.group_by(member => member[0]) {
      counted = listed.count(row => row[3] == title)
      expect counted == group.sum(member => last_number(member[6])) and counted >= model.min_count
    }
  })
}

fn cells_of(sheet: Str) -> List<List<Text>> { csv.rows(sheet, ',')[1..] }

fn printed_points(units: Int) -> Text { "{chain.Points.units(units)}" }

// There are as many occupations as regions.
fn Model.parts(self, kind: Kind) -> List<Model> {
  List.filled_by(regions, name => Model { ..self, only: (kind, name) })
}

test "each occupation's and region's printed index matches the model" (seed: u64, kind: Kind) {
  play(seed, pay_varies: true, (_, real, model) => {
    var lines = List<Text>()
    for name, own in model.parts(kind) {
      expected = own.expected()
      for month in own.start()..model.months {
        status = if month < model.finals { "final" } else { "provisional" }
        index = printed_points(expected[month].index)
        lines.push("{name},{month_at(month)},{index},{status},{expected[month].counted}")
      }
    }

    expect sheets.of_series_by(real, kind).lines()[1..].join("\n") == lines.join("\n")
  })
}

// An index's months on another base, each as its cells for the month, the index and the status.
fn Model.on_base(self, base: Int) -> List<Text> {
  expected = @expected()
  var lines = List<Text>()
  for month in @start()..@months {
    units = scaled(expected[month].index, 1_000_000, expected[base].index)
    index = if base < @start() { "" } else { printed_points(units) }
    status = if max(month, base) < @finals { "final" } else { "provisional" }
    lines.push("{month_at(month)},{index},{status}")
  }

  lines
}

test "on another base, each printed index matches the model" (seed: u64, kind: Kind, drawn: u8) {
  play(seed, pay_varies: true, (_, real, model) => {
    base = Int(drawn) % model.months
    expect sheets.of_series(real, Base(real, month_at(base))).lines()[1..].join("\n")
      == model.on_base(base).join("\n")

    var lines = List<Text>()
    for name, own in model.parts(kind) {
      expected = own.expected()[own.start()..]
      for at, line in own.on_base(base) { lines.push("{name},{line},{expected[at].counted}") }
    }

    expect sheets.of_series_by(real, kind, Base(real, month_at(base))).lines()[1..].join("\n")
      == lines.join("\n")
  })
}

// This doesn't use the model. It's what a client could check, from two printings on one base.
test "on any base, a line that's printed as final never changes" (
  seed: u64,
  kind: Kind,
  drawn: u8,
) {
  play(seed, pay_varies: true, (was, now, _) => {
    points = was.points()
    if points.is_empty() { return }

    base = Base(was, points[Int(drawn) % points.size].month)
    before = sheets.of_series(was, base) + sheets.of_series_by(was, kind, base)
    after = sheets.of_series(now, base) + sheets.of_series_by(now, kind, base)
    for line in before.lines() {
      if line.contains(",final") { expect after.lines().has(line) }
    }
  })
}

// The last five cells of a line of the revisions, or none if the month's value is as it was.
fn printed_change(was: Model, now: Model, month: Int) -> Text? {
  before = if month < was.start() { "" } else { printed_points(was.expected()[month].index) }
  after = if month < now.start() { "" } else { printed_points(now.expected()[month].index) }
  if before == after { return none }
  if before == "" or after == "" { return "{before},{after},,," }
  "{before},{after},{causes(was, now, month).map(printed_points).join(",")}"
}

test "the printed revisions of occupations and regions match the model" (seed: u64, kind: Kind) {
  var earlier = Model { min_count: 1 }, lines = List<Text>()
  play(seed, pay_varies: true, (_, real, model) => {
    for name, now in model.parts(kind) {
      was = Model { ..earlier, only: now.only }
      for month in 0..earlier.months {
        change = printed_change(was, now, month) else continue
        lines.push("{name},{month_at(month)},{month_at(model.last_file)},{change}")
      }
    }

    expect sheets.of_revisions_by(real, kind).lines()[1..].join("\n") == lines.join("\n")
    earlier = copy model
  })
}

// This doesn't use the model. It's what a reader could check, from two printings of the series.
test "the revisions lead from each printed series to the next, and touch no final month" (
  seed: u64,
  kind: Kind,
) {
  play(seed, pay_varies: true, (was, now, _) => {
    var values = printed_values(was, kind)
    recorded = cells_of(sheets.of_revisions_by(was, kind))
    for line in cells_of(sheets.of_revisions_by(now, kind))[recorded.size..] {
      key = (line[0], line[1])
      expect was.open_months().any(month => "{month}" == line[1])
      expect (values.get(key) else "") == line[3]
      if line[4] == "" { _ = values.swap_remove(key) } else { values[key] = line[4] }
      if line[3] != "" and line[4] != "" {
        expect line[5..].sum(cause => last_number(cause))
          == last_number(line[4]) - last_number(line[3])
      }
    }

    var published = printed_values(now, kind)
    published.retain((key, _) => was.points().any(point => "{point.month}" == key.1))
    expect published == values
  })
}

// By name and month.
fn printed_values(published: Series, kind: Kind) -> Map<(Text, Text), Text> {
  Map.of(cells_of(sheets.of_series_by(published, kind)), line => ((line[0], line[1]), line[2]))
}

test "no other ad's pay moves an occupation's or a region's index" (seed: u64, kind: Kind) {
  var rng = random.new(seed)
  method = Method { min_count: 1 + rng.below(5) }
  name = rng.below(regions)
  var real = Series(method), other = Series(method)
  for month in 0..8 {
    adverts = draw_file(edit rng, month, pay_varies: true)
    deliver(edit real, month, adverts)
    deliver(edit other, month, adverts.map(advert => {
      if advert.name(kind) == name {
        advert
      } else {
        Advert { ..advert, dollars: rng.below(200_000) }
      }
    }))
  }

  expect real.values_by(kind).filter(value => value.subject.name == "{name}")
    == other.values_by(kind).filter(value => value.subject.name == "{name}")
}
