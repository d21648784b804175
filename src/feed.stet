// Reads a month's file of ads. A row with a bad value is excluded, but a file that isn't a table
// with the right columns is refused whole, since its rows can't be told apart.
import csv
import time { YearMonth }
import unicode
import ./ads { Ad, Cell, Pay }
import ./method { Method }
import ./rows { Content, Exclusion, Row }
import ./rules { Edition, Rules }

pub data Entry { posted: YearMonth?, row: Row }

pub table Column | is_needed: Bool {
  id             | true
  posted         | true
  occupation     | true
  region         | true
  salary         | true
  salary_max     | false
  period         | false
}

// The columns that are read from a month's file.
pub data Header { file: YearMonth, columns: List<Column> }

// A month's file of ads, as it was read.
pub data AdFile { header: Header, entries: List<Entry> }

pub fn AdFile.month(self) -> YearMonth { @header.file }

pub type BadHeader = missing(Column) | repeated(Column)

pub BadHeader is Shown {
  fn text(self) -> Text {
    match self {
      :missing(column) => "the file has no {column.name} column"
      :repeated(column) => "the file has more than one {column.name} column"
    }
  }
}

fn is_padding(char: Char) -> Bool { char is ' ' | '\t' | '\u{a0}' }

pub fn unpadded(value: Str) -> Str { unicode.trim_where(value, is_padding) }

// A row's cells, and which of them each column is.
data Fields { cells: [Text], positions: read Map<Column, Size> }

// A column that the file doesn't have is empty.
fn Fields.get(self, column: Column) -> Str {
  at = @positions.get(column) else return ""
  unpadded(@cells[at])
}

fn Fields.name(self, column: Column, edition: Edition) -> Text {
  typed = @get(column)
  if edition.evens_spacing {
    unicode.name_key(evenly_spaced(typed))
  } else {
    unicode.name_key(typed)
  }
}

fn evenly_spaced(name: Str) -> Text {
  var text = "", is_after_gap = false
  for char in name.chars {
    if char == '\u{200b}' { continue }
    if is_after_gap and not is_padding(char) and not text.is_empty() { text.push(' ') }
    is_after_gap = is_padding(char)
    if not is_after_gap { text.push_char(char) }
  }

  text
}

// Full-time work in Australia is 38 hours a week.
table Period | in_a_year: Int {
  year       | 1
  month      | 12
  fortnight  | 26
  week       | 52
  day        | 260
  hour       | 1976
}

// With this many places, rounding an hourly rate costs a year's pay far less than a cent.
type Rate = Decimal(8)

pub fn parse(text: Str, file: YearMonth, rules: Rules) -> AdFile {
  claim if succeeds {
    result.header.file == file and every entry in result.entries { entry.row.file == file }
  }

  var reader = csv.reader(text, ','), entries = List<Entry>()
  names: List<Text> = if reader.next() { copy reader.row } else { [] }
  positions = find_columns(names)
  while reader.next() {
    line = reader.line
    if reader.row.size != names.size { fail csv.ParseError { line, kind: :wrong_cell_count } }
    if reader.row.all(cell => cell.is_blank()) { continue }

    fields = Fields { cells: reader.row, positions }
    posted = time.Date.parse(fields.get(:posted)).map(date => date.year_month())
    content = Content.ad(fields.ad(rules)) catch reason { Content.excluded(reason) }
    entries.push(Entry { posted, row: Row { file, line, id: fields.get(:id), content } })
  }

  header = Header { file, columns: Column.all.filter(column => positions.has(column)) }
  AdFile { header, entries }
}

// Other columns are ignored, even if they share a name, which `csv.named_reader` would refuse.
fn find_columns(names: [Text]) -> Map<Column, Size> {
  var positions = Map<Column, Size>()
  for at, name in names {
    column = Column.from_name(unpadded(name.trim()).lower_ascii()) else continue
    if positions.has(column) { fail BadHeader.repeated(column) }
    positions[column] = at
  }

  for column in Column.all {
    if column.is_needed and not positions.has(column) { fail BadHeader.missing(column) }
  }

  positions
}

fn Fields.ad(self, rules: Rules) -> Ad {
  claim if succeeds { rules.method.min_pay <= result.pay <= rules.method.max_pay }
  claim if succeeds and rules.edition.limits_both_ends {
    @offer() returns offer and offer.is_within(rules.method)
  }

  Rules { method: limits, edition } = rules
  cell = Cell { occupation: @name(:occupation, edition), region: @name(:region, edition) }

  if @get(:id).is_empty() { fail Exclusion.no_id }
  if cell.occupation.is_empty() { fail Exclusion.no_occupation }
  if cell.region.is_empty() { fail Exclusion.no_region }

  // A range counts as its midpoint, which can look like a salary even if an end is a placeholder.
  offer = @offer()
  if edition.limits_both_ends and not offer.has_plausible_ends(limits) {
    fail Exclusion.implausible_pay
  }

  pay = yearly_midpoint(offer.low, offer.high, offer.period) else fail Exclusion.implausible_pay
  if pay < limits.min_pay or pay > limits.max_pay { fail Exclusion.implausible_pay }
  Ad { cell, pay }
}

// A single salary is a range whose ends are the same.
data Offer { low: Rate, high: Rate, period: Period }

// Whether neither end, as yearly pay, is over half a cent outside the limits.
spec fn Offer.is_within(self, limits: Method) -> Bool {
  least = limits.min_pay.units * 1_000_000 - 500_000
  most = limits.max_pay.units * 1_000_000 + 500_000
  least <= @low.units * @period.in_a_year <= most
    and least <= @high.units * @period.in_a_year <= most
}

fn Fields.offer(self) -> Offer {
  if @get(:salary).is_empty() { fail Exclusion.no_salary }
  low = read_rate(@get(:salary))
  high = if @get(:salary_max).is_empty() { low } else { read_rate(@get(:salary_max)) }
  if high < low { fail Exclusion.bad_salary }

  // A range that starts at 0 is a placeholder, even if its midpoint looks like a salary.
  if low <= 0 { fail Exclusion.implausible_pay }

  period = if @get(:period).is_empty() {
    Period.year
  } else {
    Period.from_name(@get(:period).lower_ascii()) else fail Exclusion.bad_period
  }

  Offer { low, high, period }
}

// This goes by way of a float, since `Rate.read` refuses a number that it would have to round.
fn read_rate(text: Str) -> Rate {
  number = text.to_float() else fail Exclusion.bad_salary
  Rate.from_float(number, :half_even) else fail Exclusion.implausible_pay
}

fn Offer.has_plausible_ends(self, limits: Method) -> Bool {
  claim if result { @is_within(limits) }

  is_plausible(@low, @period, limits) and is_plausible(@high, @period, limits)
}

fn is_plausible(rate: Rate, period: Period, limits: Method) -> Bool {
  yearly = rate.mul_div(period.in_a_year, 1, :half_even) else return false
  ads.Dollars.from_decimal(yearly, :half_even) is some(pay)
    and limits.min_pay <= pay <= limits.max_pay
}

fn yearly_midpoint(low: Rate, high: Rate, period: Period) -> Pay? {
  both = try low.checked_add(high)
  yearly = try both.mul_div(period.in_a_year, 2, :half_even)
  Pay.of(try ads.Dollars.from_decimal(yearly, :half_even))
}
