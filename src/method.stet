// The choices that are fixed for the life of a series.
import cli
import ./ads { Count, Pay }

pub data Method {
  min_count: Count = 30,     // the fewest ads that a group may have
  min_pay: Pay = 20_000,     // exclude ads that pay less than this a year
  max_pay: Pay = 1_000_000,  // exclude ads that pay more than this a year
} where min_pay <= max_pay, "--min-pay is above --max-pay"

pub Method is cli.Cli
