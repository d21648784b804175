// The published series, and all that's needed to extend it. Only this module can change one.
part older_series, terms/series, proofs/series

import bytes { Bytes }
import time { YearMonth }
import ./ads { Average, Cell }
import ./breakdown { Breakdown, Kind, MonthBySubject, Value }
import ./chain { Index, Link }
import ./documents { Document }
import ./feed { AdFile, Entry, Header }
import ./filing
import ./memory { Figure, Memory }
import ./method { Method }
import ./outcome { Outcome }
import ./revisions { Revision }
import ./rows { Row }
import ./rules { Edition, Rules }

pub data Point { month: YearMonth, index: Index, plain_average: Average? }
pub type Status = provisional | final

// A month that can still be revised, and so keeps its rows.
pub data Provisional { point: Point, rows: List<Row> }

// The checksum of a final month's document, which is kept as a plain file that anyone could edit.
pub data Seal { month: YearMonth, document: Document, checksum: [u8; 32] }

pub type Series {
  pub readonly rules: Rules,
  pub readonly finals: List<Point> = [],
  pub readonly provisional: List<Provisional> = [],
  pub readonly revisions: List<Revision> = [],
  remembered: Memory = Memory {},  // as it stood before the first provisional month
  pub readonly seals: List<Seal> = [],
  // The late rows that final months list, while the file that they came in can still be replaced.
  settled: List<Entry> = [],
  pub readonly breakdown: Breakdown = Breakdown(),
  // That of the latest month's file, which a series saved before confined making up may lack.
  pub readonly latest_header: Header? = none,
}
  // A month marked final keeps its published value forever.
  claim every method { keeps_finals(old self, self) }

  // The other rules that every change keeps. Their terms are in terms/series.stet.
  claim every method { @rules == old @rules }
  claim every method { reports_changes(old self, self) }
  claim every method {
    if (old self).is_chained() { @is_chained() }
  }
  claim every method {
    if (old self).firm_figures_meet_minimum() { @firm_figures_meet_minimum() }
  }

pub Series is Bytes {
  is_saved = true
  version = 2
  fn upgrade(take old: SeriesV1) -> Series { upgraded(old) }
}

pub type Refusal =
  | out_of_order(next: YearMonth)
  | already_added(YearMonth)
  | not_added(YearMonth)
  | is_final(YearMonth)
  | calendar_ends

pub Refusal is Shown {
  fn text(self) -> Text {
    match self {
      :out_of_order(next) => "months are added in order, and the next is {next}"
      :already_added(month) => "{month} has been added already. See --replace"
      :not_added(month) => "{month} isn't in the series"
      :is_final(month) => "{month} is final, so its file can't be replaced"
      :calendar_ends => "there's no month after 9999-12"
    }
  }
}

pub fn Series.new(chosen: Method) -> Series {
  claim result.rules.method == chosen and result.is_chained()
  claim result.rules.edition.has_every_rule() and result.firm_figures_meet_minimum()

  Series { rules: Rules.newest(chosen) }
}

// Every published month, oldest first.
pub fn Series.points(self) -> List<Point> {
  claim every at, point in @finals { result.get(at) == point }
  claim result == @history()

  @finals + @provisional.map(open => open.point)
}

pub fn Series.status(self, month: YearMonth) -> Status {
  if @finals.any(point => point.month == month) { :final } else { :provisional }
}

// Returns none if that's before the base.
pub fn Series.point_before(self, month: YearMonth, months: Int = 1) -> Point? {
  @points().first_where(point => point.month.months_until(month) == months)
}

pub fn Series.has(self, month: YearMonth) -> Bool { @points().any(point => point.month == month) }

// Extends the series by a month. The first month is the base.
pub fn Series.add(edit self, file: AdFile) {
  claim if fails { identical(self, old self) }
  claim if succeeds {
    @has_filed(old self, file.month(), file.entries, (old self).open_months() + [file.month()])
  }

  claim if succeeds { @latest_header == file.header }

  month = file.month()
  if @has(month) { fail Refusal.already_added(month) }
  if @points().last() is some(latest) {
    next = latest.month.plus_months(1) else fail Refusal.calendar_ends
    if month != next { fail Refusal.out_of_order(next) }
  }

  @take_in(month, file.entries, @open_months() + [month])
  @latest_header = file.header
}

// Swaps the file of a provisional month for another, as if the old one had never come.
pub fn Series.replace(edit self, file: AdFile) {
  claim if fails { identical(self, old self) }
  claim if succeeds {
    @has_filed(
      old self,
      file.month(),
      filing.without_settled(file.entries, (old self).settled_from(file.month())),
      (old self).open_months(),
    )
  }

  claim if succeeds {
    is_latest = @open_months().last() == file.month()
    @latest_header == if is_latest { some(file.header) } else { old @latest_header }
  }

  month = file.month()
  if not @has(month) { fail Refusal.not_added(month) }
  if @status(month) is :final { fail Refusal.is_final(month) }
  @take_in(month, filing.without_settled(file.entries, @settled_from(month)), @open_months())
  if @open_months().last() == month { @latest_header = file.header }
}

fn Series.settled_from(self, file: YearMonth) -> List<Entry> {
  @settled.filter(entry => entry.row.file == file)
}

pub fn Series.open_months(self) -> List<YearMonth> { @provisional.map(open => open.point.month) }

// Files the entries, and works out each of the open months again, since each is measured against
// the one before.
fn Series.take_in(edit self, file: YearMonth, entries: [Entry], open_months: [YearMonth]) {
  proved require @open_months().is_prefix_of(open_months)
  claim if fails { identical(self, old self) }
  claim if succeeds { @is_chained() }
  claim if succeeds {
    every revision in @revisions[(old @revisions).size..] {
      any at in 0..(old @provisional).size {
        (old self).is_split_rightly(revision, at, @provisional)
      }
    }
  }

  claim if succeeds { @has_filed(old self, file, entries, open_months) }

  refiled = filing.refiled_months(@provisional, file, entries, open_months)
  (old_links, old_cells) = @links_and_cells()
  (updated, outcomes) = @chained(open_months, refiled)
  found = @revisions_to(updated, outcomes, old_links, file)
  @breakdown.revise(file, old_cells, months_by_subject(updated, outcomes), @rules)
  @provisional = updated
  @revisions.append(found)
}

// All that a revision needs of the outcomes as they were, which take much memory to keep whole.
fn Series.links_and_cells(self) -> (List<Link>, List<MonthBySubject>) {
  claim if succeeds { @are_links(result.0) }

  outcomes = @outcomes()
  (outcomes.map(worked => worked.measured.link), months_by_subject(@provisional, outcomes))
}

// Works out the open months from these rows, and chains them onto the last final value.
fn Series.chained(
  self,
  open_months: [YearMonth],
  take refiled: List<List<Row>>,
) -> (List<Provisional>, List<Outcome>) {
  require refiled.size == open_months.size
  claim if succeeds {
    (months, outcomes) = result
    months.size == open_months.size
      and (every at, open in months {
        open.point.month == open_months[at] and open.rows == (old refiled)[at]
      })
      and @are_outcomes_of(outcomes, months)
      and @are_chained(months)
      and @are_extended_by(outcomes, months)
  }

  var months = List<Provisional>(), outcomes = List<Outcome>()
  for at, filed in take refiled {
    month = open_months[at]
    worked = outcome.work_out(month, filed, @figures_before(outcomes, at), @rules)
    index = worked.measured.link.extend(@index_before(months, at))
    point = Point { month, index, plain_average: worked.plain_average }
    proof one_more_month(self, months, outcomes, Provisional { point, rows: filed }, worked)
    months.push(Provisional { point, rows: filed })
    outcomes.push(worked)
  }

  (months, outcomes)
}

// The figures that the open month at `at` is measured against.
fn Series.figures_before(self, outcomes: [Outcome], at: Int) -> read Memory {
  outcomes.get(at - 1)?.measured.next else @remembered
}

// The value that the open month at `at` is chained onto.
fn Series.index_before(self, months: [Provisional], at: Int) -> Index {
  months.get(at - 1)?.point.index else @finals.last()?.index else chain.base_index
}

// Explains how a file takes each provisional month to what it is in `updated`.
fn Series.revisions_to(
  self,
  updated: [Provisional],
  outcomes: [Outcome],
  old_links: [Link],
  file: YearMonth,
) -> List<Revision> {
  proved require @are_outcomes_of(outcomes, updated) and @are_links(old_links)
  proved require @are_extended_by(outcomes, updated)
  proved require every at, was in @provisional { updated.get(at)?.point.month == was.point.month }
  claim if succeeds {
    every at, was in @provisional {
      is_reported(was.point, updated[at].point, result, updated.last()?.point.month)
    }
  }

  claim if succeeds {
    every revision in result {
      any at in 0..@provisional.size { @is_split_rightly(revision, at, updated) }
    }
  }

  var found = List<Revision>()
  for at, was in @provisional {
    month = was.point.month
    old_ads = outcome.work_out(month, was.rows, @figures_before(outcomes, at), @rules).measured
    previous = @index_before(updated, at)
    new_ads = outcomes[at].measured
    revision = Revision {
      month,
      file,
      reported_in: updated[updated.size - 1].point.month,
      ads: revisions.ad_changes(was.rows, updated[at].rows),
      effect: revisions.explain(was.point.index, old_links[at], previous, old_ads, new_ads),
    }

    prove revision.effect.was == was.point.index and revision.effect.now == updated[at].point.index
    prove @is_split_rightly(revision, at, updated)
    if revision.is_news() { found.push(revision) }
  }

  found
}

// How each provisional month was measured.
pub fn Series.outcomes(self) -> List<Outcome> {
  // So the groups that are printed are those behind the published values.
  claim if succeeds { @are_outcomes_of(result, @provisional) }
  claim if succeeds {
    every worked in result {
      every group in worked.measured.pooling.groups { group.meets(@rules.min_count()) }
    }
  }

  var outcomes = List<Outcome>()
  for at, open in @provisional {
    remembered = @figures_before(outcomes, at)
    outcomes.push(outcome.work_out(open.point.month, open.rows, remembered, @rules))
  }

  outcomes
}

// The values of each occupation's index, or each region's, by name and then by month.
pub fn Series.values_by(self, kind: Kind) -> List<Value> {
  @breakdown.values(kind, months_by_subject(@provisional, @outcomes()), @rules)
}

fn months_by_subject(months: [Provisional], outcomes: [Outcome]) -> List<MonthBySubject> {
  List.filled_by(
    months.size,
    at => breakdown.by_subject(months[at].point.month, outcomes[at].averages),
  )
}

// Marks a month final, along with all those that it's chained onto. Their rows are dropped.
pub fn Series.finalize(edit self, through: YearMonth) {
  // No value changes on becoming final.
  claim @history() == (old self).history()

  // It can't be undone, so it goes as far as it was asked to, and no further.
  claim every at, point in @finals { at < (old @finals).size or point.month <= through }
  claim if succeeds and @provisional.first() is some(open) { open.point.month > through }

  if not @has(through) { fail Refusal.not_added(through) }
  while @provisional.first() is some(oldest) and oldest.point.month <= through {
    @finalize_oldest()
  }
}

fn Series.finalize_oldest(edit self) {
  require not @provisional.is_empty()

  // The value that becomes final is the one that was published.
  claim if succeeds { @finals == old @finals + [(old @provisional)[0].point] }
  claim if succeeds { @provisional == (old @provisional)[1..] }

  oldest = @provisional[0]
  worked = outcome.work_out(oldest.point.month, oldest.rows, @remembered, @rules)

  // The months that stay open come out the same from the figures that this one leaves.
  prove every at in 0..@provisional.size - 1 {
    identical(
      outcome_at(@provisional[1..], at, worked.measured.next, @rules),
      outcome_at(@provisional, at + 1, @remembered, @rules),
    )
  }

  month = oldest.point.month
  @breakdown.finalize(breakdown.by_subject(month, worked.averages), @rules)
  @remembered = worked.measured.next
  @settled.retain(entry => entry.row.file > month)
  for row in oldest.rows {
    if row.file > month { @settled.push(Entry { posted: month, row }) }
  }

  @finals.push(@provisional.remove(0).point)
}

pub fn Series.seal(edit self, seal: Seal) { @seals.push(seal) }

// Returns none for a month that was already final in a series saved before checksums.
pub fn Series.checksum_of(self, month: YearMonth, document: Document) -> [u8; 32]? {
  @seals.first_where(seal => seal.month == month and seal.document == document)?.checksum
}
