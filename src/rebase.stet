// Puts published values on another base month. Nothing here is saved.
import time { YearMonth }
import ./breakdown { Subject, Value }
import ./chain { Index }
import ./series { Point, Refusal, Series, Status }

const units_in_a_point = 10_000

// A value on another base, with four places. It isn't an Index, since one Index divided by another
// can be too large for that, or can round to zero.
pub data Level { units: i128 } where units >= 0

pub Level is Shown {
  fn text(self) -> Text {
    "{@units / units_in_a_point}.{Int(@units % units_in_a_point).zero_pad(4)}"
  }
}

pub fn level(index: Index, base: Index) -> Level {
  // It's index × 100 ÷ base, to the nearest unit, and an exact half goes to the even one.
  claim chain.is_scaled(result.units, index.units, 1_000_000, base.units)
  claim if 2 * (result.units * base.units - index.units * 1_000_000).abs() == base.units {
    result.units % 2 == 0
  }

  claim if index == base { result.units == 1_000_000 }
  claim never panics

  scaled = i128(index.units) * chain.base_index.units
  Level { units: scaled.div_round(base.units, :half_even) else never }
}

pub proof fn no_rise_becomes_a_fall(lower: Index, higher: Index, base: Index) {
  require lower <= higher
  claim level(lower, base).units <= level(higher, base).units
}

// The two levels are in the ratio of the two indexes, if each is allowed half a unit of rounding.
pub proof fn growth_is_kept(from: Index, to: Index, base: Index) {
  spec gap = level(to, base).units * from.units - level(from, base).units * to.units
  claim -(from.units + to.units) <= 2 * gap <= from.units + to.units
}

// A month that's in the series. Only `Base.new` makes one.
pub type Base { pub readonly month: YearMonth }

pub fn Base.new(published: Series, month: YearMonth) -> Base {
  claim fails == not published.points().any(point => point.month == month)
  claim if succeeds { result.month == month }

  if not published.has(month) { fail Refusal.not_added(month) }
  Base { month }
}

// A published value of the headline, which has no subject, or of an occupation's or region's index.
pub data Reading { subject: Subject?, month: YearMonth, index: Index }

pub fn headline_readings(points: [Point]) -> List<Reading> {
  claim result.size == points.size and every at, point in points {
    result[at].subject is none
      and result[at].month == point.month
      and result[at].index == point.index
  }

  points.map(point => Reading { subject: none, month: point.month, index: point.index })
}

pub fn readings_of(values: [Value]) -> List<Reading> {
  claim result.size == values.size and every at, value in values {
    result[at].subject == value.subject
      and result[at].month == value.month
      and result[at].index == value.index
  }

  values.map(value => Reading { subject: value.subject, month: value.month, index: value.index })
}

// An index's own value for the base month.
pub spec fn Base.divisor(self, readings: [Reading], subject: Subject?) -> Index? {
  readings.first_where(reading => reading.subject == subject and reading.month == @month)?.index
}

// Returns a level for each reading, or none if its index has no value for the base month.
pub fn Base.levels(self, readings: [Reading]) -> List<Level?> {
  claim result.size == readings.size
  claim every at, reading in readings {
    if @divisor(readings, reading.subject) is some(divisor) {
      result[at] == level(reading.index, divisor)
    } else {
      result[at] is none
    }
  }

  var divisors = Map<Subject?, Index>()
  for at, reading in readings {
    invariant every subject: Subject? { divisors.get(subject) == @divisor(readings[..at], subject) }

    if reading.month == @month and not divisors.has(reading.subject) {
      divisors[reading.subject] = reading.index
    }
  }

  readings.map(
    reading => divisors.get(reading.subject).map(divisor => level(reading.index, divisor))
  )
}

// A level moves if either of its two values does, so it's only final once both months are.
pub fn Base.status(self, published: Series, month: YearMonth) -> Status {
  claim (result is :final)
    == (published.finals.any(point => point.month == month)
      and published.finals.any(point => point.month == @month))

  if published.status(@month) is :final { published.status(month) } else { :provisional }
}

// Whatever commands lead from one series to the other, a headline level that was final stands.
pub proof fn a_final_level_stands(was: Series, now: Series, at: Int, base: Base) {
  require series.keeps_finals(was, now), 0 <= at < was.finals.size
  require base.status(was, was.finals[at].month) is :final
  claim base.status(now, was.finals[at].month) is :final

  spec before = headline_readings(was.points())
  spec after = headline_readings(now.points())
  claim base.levels(before)[at] is not none
      and base.levels(after)[at] == base.levels(before)[at] by {
    later_readings_change_no_divisor(base, was.finals, before)
    later_readings_change_no_divisor(base, was.finals, after)
  }
}

proof fn later_readings_change_no_divisor(base: Base, finals: [Point], readings: [Reading]) {
  require every at, point in finals {
    readings.get(at) == Reading { subject: none, month: point.month, index: point.index }
  }

  claim if finals.first_where(point => point.month == base.month) is some(found) {
    base.divisor(readings, none) == found.index
  }
}
