// Reads a month's file of ads. A row with a bad value is excluded, but a file that isn't a table
// with the right columns is refused whole, since its rows can't be told apart.
import csv
import time { YearMonth }
import unicode
import ./ads { Ad, Cell, Pay }
import ./method { Method }
import ./rows { Content, Exclusion, Row }

pub data Entry { posted: YearMonth?, row: Row }

data Fields {
  id: Text,
  posted: Text,
  occupation: Text,
  region: Text,
  salary: Text,
  salary_max: Text = "",
  period: Text = "",
}

Fields is csv.Csv

// Full-time work in Australia is 38 hours a week.
table Period | in_a_year: Int {
  year       | 1
  month      | 12
  fortnight  | 26
  week       | 52
  day        | 260
  hour       | 1976
}

// With this many places, rounding an hourly rate costs a year's pay far less than a cent.
type Rate = Decimal(8)

pub fn parse(text: Str, file: YearMonth, limits: Method) -> List<Entry> {
  claim if succeeds {
    every entry in result { entry.row.file == file }
  }

  options = csv.RecordOptions { allow_missing: ["salary_max", "period"], trim_cells: true }
  var reader = csv.named_reader(text, ','), entries = List<Entry>()
  reader.rename_columns(name => name.trim().lower_ascii())
  while reader.next() {
    if reader.row.all(cell => cell.is_blank()) { continue }
    fields = reader.decode<Fields>(options)
    posted = time.Date.parse(fields.posted).map(date => date.year_month())
    content = Content.ad(fields.ad(limits)) catch reason { Content.excluded(reason) }
    entries.push(Entry { posted, row: Row { file, line: reader.line, id: fields.id, content } })
  }

  entries
}

fn Fields.ad(self, limits: Method) -> Ad {
  claim if succeeds { limits.min_pay <= result.pay <= limits.max_pay }

  cell = Cell { occupation: unicode.name_key(@occupation), region: unicode.name_key(@region) }
  if @id.is_empty() { fail Exclusion.no_id }
  if cell.occupation.is_empty() { fail Exclusion.no_occupation }
  if cell.region.is_empty() { fail Exclusion.no_region }

  pay = @yearly_pay()
  if pay < limits.min_pay or pay > limits.max_pay { fail Exclusion.implausible_pay }
  Ad { cell, pay }
}

// A range counts as its midpoint.
fn Fields.yearly_pay(self) -> Pay {
  if @salary.is_empty() { fail Exclusion.no_salary }
  low = read_rate(@salary)
  high = if @salary_max.is_empty() { low } else { read_rate(@salary_max) }
  if high < low { fail Exclusion.bad_salary }

  // A range that starts at 0 is a placeholder, even if its midpoint looks like a salary.
  if low <= 0 { fail Exclusion.implausible_pay }

  period = if @period.is_empty() {
    Period.year
  } else {
    Period.from_name(@period.lower_ascii()) else fail Exclusion.bad_period
  }

  yearly_midpoint(low, high, period) else fail Exclusion.implausible_pay
}

// This goes by way of a float, since `Rate.read` refuses a number that it would have to round.
fn read_rate(text: Str) -> Rate {
  number = text.to_float() else fail Exclusion.bad_salary
  Rate.from_float(number, :half_even) else fail Exclusion.implausible_pay
}

fn yearly_midpoint(low: Rate, high: Rate, period: Period) -> Pay? {
  both = try low.checked_add(high)
  yearly = try both.mul_div(period.in_a_year, 2, :half_even)
  Pay.of(try ads.Dollars.from_decimal(yearly, :half_even))
}
