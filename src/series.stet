// The published series, and all that's needed to extend it. Only this module can change one.
import bytes { Bytes }
import time { YearMonth }
import ./ads { Average }
import ./chain { Index }
import ./feed { Entry }
import ./memory { Memory }
import ./method { Method }
import ./outcome { Outcome }
import ./rows { Exclusion, Row }

pub data Point { month: YearMonth, index: Index, plain_average: Average? }

// A month that can still be revised, and so keeps its rows.
pub data Provisional { point: Point, rows: List<Row> }

pub type Series {
  pub readonly method: Method,
  pub readonly provisional: List<Provisional> = [],
  remembered: Memory = Memory {},  // as it stood before the first provisional month
}

pub Series is Bytes { is_saved = true }

pub type Refusal = out_of_order(next: YearMonth) | already_added(YearMonth) | calendar_ends

pub Refusal is Shown {
  fn text(self) -> Text {
    match self {
      :out_of_order(next) => "months are added in order, and the next is {next}"
      :already_added(month) => "{month} has been added already"
      :calendar_ends => "there's no month after 9999-12"
    }
  }
}

pub fn Series.new(chosen: Method) -> Series { Series { method: chosen } }

// Every published month, oldest first.
pub fn Series.points(self) -> List<Point> { @provisional.map(open => open.point) }

pub fn Series.has(self, month: YearMonth) -> Bool { @points().any(point => point.month == month) }

// Extends the series by a month. The first month is the base.
pub fn Series.add(edit self, month: YearMonth, entries: [Entry]) {
  if @has(month) { fail Refusal.already_added(month) }
  if @points().last() is some(latest) {
    next = latest.month.plus_months(1) else fail Refusal.calendar_ends
    if month != next { fail Refusal.out_of_order(next) }
  }

  filed = entries.map(entry => dated_row(entry))
  remembered = @outcomes().last()?.measured.next else @remembered
  worked = outcome.work_out(month, filed, remembered, @method.min_count)
  index = worked.measured.link.extend(@points().last()?.index else chain.base_index)
  point = Point { month, index, plain_average: worked.plain_average }
  @provisional.push(Provisional { point, rows: filed })
}

fn dated_row(entry: Entry) -> Row {
  posted = entry.posted else return entry.row.excluded(:bad_date)
  if posted > entry.row.file { return entry.row.excluded(:posted_later) }
  if posted < entry.row.file { return entry.row.excluded(:too_late) }
  entry.row
}

// How each provisional month was measured.
pub fn Series.outcomes(self) -> List<Outcome> {
  var outcomes = List<Outcome>()
  for open in @provisional {
    remembered = outcomes.last()?.measured.next else @remembered
    outcomes.push(outcome.work_out(open.point.month, open.rows, remembered, @method.min_count))
  }

  outcomes
}
