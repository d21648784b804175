// Puts published values on another base month. Nothing here is saved.
import ./chain { Index }

const units_in_a_point = 10_000

// A value on another base, with four places. It isn't an Index, since one Index divided by another
// can be too large for that, or can round to zero.
pub data Level { units: i128 } where units >= 0

pub Level is Shown {
  fn text(self) -> Text {
    "{@units / units_in_a_point}.{Int(@units % units_in_a_point).zero_pad(4)}"
  }
}

pub fn level(index: Index, base: Index) -> Level {
  // It's index × 100 ÷ base, to the nearest unit, and an exact half goes to the even one.
  claim chain.is_scaled(result.units, index.units, 1_000_000, base.units)
  claim if 2 * (result.units * base.units - index.units * 1_000_000).abs() == base.units {
    result.units % 2 == 0
  }

  claim if index == base { result.units == 1_000_000 }
  claim never panics

  scaled = i128(index.units) * chain.base_index.units
  Level { units: scaled.div_round(base.units, :half_even) else never }
}

pub proof fn no_rise_becomes_a_fall(lower: Index, higher: Index, base: Index) {
  require lower <= higher
  claim level(lower, base).units <= level(higher, base).units
}

// The two levels are in the ratio of the two indexes, if each is allowed half a unit of rounding.
pub proof fn growth_is_kept(from: Index, to: Index, base: Index) {
  spec gap = level(to, base).units * from.units - level(from, base).units * to.units
  claim -(from.units + to.units) <= 2 * gap <= from.units + to.units
}
