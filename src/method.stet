// The choices that are fixed for the life of a series.
import cli
import ./ads { Count, Pay }

// This is well below the highest Pay, since an absent cell's figure needs room to grow.
pub type PayLimit = Pay where it <= 100_000_000

pub data Method {
  min_count: Count = 30,          // the fewest ads that a group may have
  min_pay: PayLimit = 20_000,     // exclude ads that pay less than this a year
  max_pay: PayLimit = 1_000_000,  // exclude ads that pay more than this a year
} where min_pay <= max_pay, "--min-pay is above --max-pay"

pub Method is cli.Cli
