// Puts published values on another base month. Nothing here is saved.
import time { YearMonth }
import ./breakdown { Value }
import ./chain { Index }
import ./series { Point, Refusal, Series, Status }

const units_in_a_point = 10_000

// A value on another base, with four places. It isn't an Index, since one Index divided by another
// can be too large for that, or can round to zero.
pub data Level { units: i128 } where units >= 0

pub Level is Shown {
  fn text(self) -> Text {
    "{@units / units_in_a_point}.{Int(@units % units_in_a_point).zero_pad(4)}"
  }
}

pub fn level(index: Index, base: Index) -> Level {
  // It's index × 100 ÷ base, to the nearest unit, and an exact half goes to the even one.
  claim chain.is_scaled(result.units, index.units, 1_000_000, base.units)
  claim if 2 * (result.units * base.units - index.units * 1_000_000).abs() == base.units {
    result.units % 2 == 0
  }

  claim if index == base { result.units == 1_000_000 }
  claim never panics

  scaled = i128(index.units) * chain.base_index.units
  Level { units: scaled.div_round(base.units, :half_even) else never }
}

pub proof fn no_rise_becomes_a_fall(lower: Index, higher: Index, base: Index) {
  require lower <= higher
  claim level(lower, base).units <= level(higher, base).units
}

// The two levels are in the ratio of the two indexes, if each is allowed half a unit of rounding.
pub proof fn growth_is_kept(from: Index, to: Index, base: Index) {
  spec gap = level(to, base).units * from.units - level(from, base).units * to.units
  claim -(from.units + to.units) <= 2 * gap <= from.units + to.units
}

// Returns a level for each of the headline's points.
pub fn of_points(points: [Point], base_month: YearMonth) -> List<Level> {
  claim fails == not points.any(point => point.month == base_month)
  claim if succeeds {
    result.size == points.size and any base in points {
      base.month == base_month
        and every at, point in points { result[at] == level(point.index, base.index) }
    }
  }

  base =
    points.first_where(point => point.month == base_month) else fail Refusal.not_added(base_month)
  points.map(point => level(point.index, base.index))
}

// Returns a level for each value, or none if its index has no value for the base month.
pub fn of_values(values: [Value], base_month: YearMonth) -> List<Level?> {
  claim result.size == values.size
  claim every at, value in values {
    (result[at] is not none)
      == any base in values { base.subject == value.subject and base.month == base_month }
  }

  claim every at, value in values {
    result[at] is none or any base in values {
      base.subject == value.subject
        and base.month == base_month
        and result[at] == level(value.index, base.index)
    }
  }

  bases =
    Map.of(values.filter(value => value.month == base_month), value => (value.subject, value.index))
  values.map(value => bases.get(value.subject).map(base => level(value.index, base)))
}

// A level moves if either of its two values does, so it's only final once both months are.
pub fn status(published: Series, month: YearMonth, base_month: YearMonth) -> Status {
  claim (result is :final)
    == (published.finals.any(point => point.month == month)
      and published.finals.any(point => point.month == base_month))

  if published.status(base_month) is :final { published.status(month) } else { :provisional }
}

// Whatever commands lead from one series to the other, a headline level that was final stands.
pub proof fn a_final_level_stands(was: Series, now: Series, at: Int, base_month: YearMonth) {
  require series.keeps_finals(was, now), 0 <= at < was.finals.size
  require status(was, was.finals[at].month, base_month) is :final
  claim status(now, was.finals[at].month, base_month) is :final
  claim of_points(was.points(), base_month) returns before
    and of_points(now.points(), base_month) returns after
    and before[at] == after[at]
}
