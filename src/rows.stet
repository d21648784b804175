// The rows of the ad files. Every row is kept, either as an ad or with the reason that it isn't
// one.
import time { YearMonth }
import ./ads { Ad }

pub data Row {
  file: YearMonth,  // the month whose file it came in
  line: Int,
  id: Text,
  content: Content,
}

pub type Content = ad(Ad) | excluded(Exclusion)

pub table Exclusion | description: Str {
  no_id             | "no id"
  bad_date          | "the date posted isn't YYYY-MM-DD"
  no_occupation     | "no occupation"
  no_region         | "no region"
  no_salary         | "no salary"
  bad_salary        | "the salary isn't a number, or its range is backwards"
  bad_period        | "unknown pay period"
  implausible_pay   | "pay is outside the series' limits"
}
