import random

const march = YearMonth { year: 2026, month: 3 }
const newest = Rules.newest(Method {})
const header = "id,posted,occupation,region,salary,salary_max,period\n"

fn content_of(line: Str) -> Content {
  parse("{header}{line}", march, newest).entries[0].row.content
}

fn paying(salary: Str) -> Content { content_of("1,2026-03-02,nurse,wa,{salary}") }

fn nurse(pay: Pay) -> Content {
  :ad(Ad { cell: Cell { occupation: "nurse", region: "wa" }, pay })
}

test "a salary becomes a year's pay" {
  expect paying("80000,,") == nurse(80_000)
  expect paying("80000,90001,Year") == nurse(85_000.50)
  expect paying("7000,,month") == nurse(84_000)
  expect paying("3000,,fortnight") == nurse(78_000)
  expect paying("1500,,week") == nurse(78_000)
  expect paying("400,600,day") == nurse(130_000)
  expect paying("40.125,,hour") == nurse(79_287)
}

test "a salary may have as many decimal places as a spreadsheet gives it" {
  expect paying("40.48582995951417,,hour") == nurse(80_000)
  expect paying("7083.333333,,month") == nurse(85_000)
  expect paying("88000.00000000001,89999.99999999999,") == nurse(89_000)
}

test "a year's pay that's divided into any period comes back to the cent" (
  drawn: u32,
  period: Period,
  extra_places: u8,
) {
  cents = 2_000_000 + Int(drawn) % 98_000_001
  rate = F64(cents) / 100.0 / F64(period.in_a_year)
  expect paying("{rate.to_fixed(6 + Int(extra_places) % 20)},,{period.name}")
    == nurse(ads.Dollars.units(cents))
}

test "a plain number is only ever excluded for being implausible" (whole: u64, fraction: u64) {
  expect paying("{whole}.{fraction},,") is :ad(_) | :excluded(:implausible_pay)
}

test "a number that's far too large is implausible, and isn't said not to be a number" {
  expect paying(each("1e15,,", "80000,9999999999999999,")) == :excluded(:implausible_pay)
}

test "the limits on pay are inclusive" {
  expect paying("20000,,") == nurse(20_000)
  expect paying("1000000,,") == nurse(1_000_000)
  expect paying(each("19999.99,,", "1000000.01,,", "0,90000,", "-5,,", "9e14,9e14,", "4e14,,hour"))
    == :excluded(:implausible_pay)
}

// A rate in millionths of a dollar, whose yearly pay is close to a limit or anywhere around them.
fn draw_rate(edit rng: random.Rng, period: Period) -> Int {
  if rng.below(3) == 0 { return rng.below(1_200_000_000_000) / period.in_a_year }
  limit = if rng.below(2) == 0 { 20_000_000_000 } else { 1_000_000_000_000 }
  (limit + 2500 * (rng.below(9) - 4)) / period.in_a_year
}

fn printed_rate(rate: Int) -> Text { "{rate / 1_000_000}.{(rate % 1_000_000).zero_pad(6)}" }

test "a range counts just if both its ends, as yearly pay to the cent, are within the limits" (
  seed: u64,
  period: Period,
) {
  var rng = random.new(seed)
  ends = [draw_rate(edit rng, period), draw_rate(edit rng, period)].sorted()
  are_within = ends.all(rate => {
    rate.mul_div(period.in_a_year, 10_000, :half_even) is some(cents)
      and 2_000_000 <= cents <= 100_000_000
  })

  content = paying("{printed_rate(ends[0])},{printed_rate(ends[1])},{period.name}")
  if are_within { expect content is :ad(_) } else { expect content == :excluded(:implausible_pay) }
}

test "a row with a bad value is excluded, with the reason" {
  expect paying(",90000,") == :excluded(:no_salary)
  expect paying(each("lots,,", "nan,,", "inf,,", "80000,more,", "90000,80000,"))
    == :excluded(:bad_salary)
  expect paying("80000,,decade") == :excluded(:bad_period)
  expect content_of(" ,2026-03-02,nurse,wa,80000,,") == :excluded(:no_id)
  expect content_of("1,2026-03-02, ,wa,80000,,") == :excluded(:no_occupation)
  expect content_of("1,2026-03-02,nurse,,80000,,") == :excluded(:no_region)
}

test "a spreadsheet's export is read, whatever its case, spaces and extra columns" {
  text = "\u{feff}Salary, Region,Title,Occupation,Posted,ID\r\n,,,,,\r\n"
    + "80000, WA ,\"RN, nights\",Nurse,2026-02-28, A1\r\n"
  expect parse(text, march, newest).entries == [
    Entry {
      posted: YearMonth { year: 2026, month: 2 },
      row: Row { file: march, line: 3, id: "A1", content: nurse(80_000) },
    },
  ]
}

test "a date or a salary may have a non-breaking space beside it" {
  expect parse("{header}1,2026-03-02\u{a0},nurse,wa,80000,,", march, newest).entries[0].posted
    == march
  expect paying("\u{a0}80000,,") == nurse(80_000)
}

// Puts up to two spaces, tabs or non-breaking spaces on each side of every cell.
fn padded(line: Str, edit rng: random.Rng) -> Text {
  spaces: List<Text> = ["", " ", "\t", "\u{a0}"]
  var cells = List<Text>()
  for cell in line.trim().split(',') {
    var text = copy cell
    for _ in 0..2 { text = "{spaces[rng.below(4)]}{text}{spaces[rng.below(4)]}" }
    cells.push(text)
  }

  cells.join(",") + "\n"
}

test "padding around any cell changes nothing that's read" (seed: u64) {
  var rng = random.new(seed)
  line = each(
    "a 1,2026-03-02,night nurse,wa,40,50,hour",
    "1,2026-03-02,nurse,wa,80000,,",
    "1,2026-03-02,nurse,wa,,,",
    ",2026-03-02,nurse,wa,80000,,",
    ",,,,,,",
  )
  plain = parse(header + line, march, newest)
  expect parse(header + padded(line, edit rng), march, newest) == plain
  expect parse(padded(header, edit rng) + line, march, newest) == plain
}

test "a space inside a value, or another kind around an id, still counts" {
  id = each("a\u{a0}1", "a1\u{2003}")
  expect parse("{header}{id},2026-03-02,nurse,wa,80000,,", march, newest).entries[0].row.id == id
  expect paying("80\u{a0}000,,") == :excluded(:bad_salary)
}

// Writes the words with any gaps between them, any or none at the ends, and zero-width spaces
// anywhere.
fn spaced(words: [Text], edit rng: random.Rng) -> Text {
  var name = gap(0, edit rng)
  for at, word in words {
    name += word + gap(if at + 1 < words.size { 1 } else { 0 }, edit rng)
  }

  var text = ""
  for char in name.chars { text += "{"\u{200b}".repeat(rng.below(5) / 3)}{char}" }
  text + "\u{200b}".repeat(rng.below(2))
}

fn gap(least: Int, edit rng: random.Rng) -> Text {
  spaces: List<Text> = [" ", "\t", "\u{a0}"]
  var text = ""
  for _ in 0..least + rng.below(4) { text += spaces[rng.below(3)] }
  text
}

table Word | typed: Str    | kept: Str {
  plain    | "Nurse"       | "nurse"
  accented | "Cafe\u{301}" | "caf\u{e9}"
  em_space | "a\u{2003}b"  | "a\u{2003}b"
}

test "a name is its words with one space between each, however it was spaced" (
  occupation: List<Word>,
  region: List<Word>,
  seed: u64,
) {
  var rng = random.new(seed)
  job = spaced(occupation.map(word => copy word.typed), edit rng)
  place = spaced(region.map(word => copy word.typed), edit rng)
  content = content_of("1,2026-03-02,{job},{place},80000,,")
  if occupation.is_empty() {
    expect content == :excluded(:no_occupation)
  } else if region.is_empty() {
    expect content == :excluded(:no_region)
  } else {
    expect content is :ad(ad)
      and ad.cell == Cell {
        occupation: occupation.map(word => word.kept).join(" "),
        region: region.map(word => word.kept).join(" "),
      }
  }
}

test "a date that doesn't exist isn't read" {
  expect parse("{header}1,2026-02-30,nurse,wa,80000,,", march, newest).entries[0].posted is none
}

test "a file with a missing or repeated column, or a torn row, is refused" {
  expect parse("id,posted\n1,2026-03-02\n", march, newest) fails BadHeader.missing(:occupation)
  expect parse("Salary,{header}", march, newest) fails BadHeader.repeated(:salary)
  expect parse("{header}1,2026-03-02,nur", march, newest) fails csv.ParseError { line: 2, .. }
  expect parse("{header}1,2026-03-02,nurse,wa,80,000,,", march, newest) fails csv.ParseError {
    line: 2,
    ..,
  }
}

const needed: List<Text> = ["id", "posted", "occupation", "region", "salary"]

table Extra | heading: Str | cell: Str {
  id        | " ID"        | "2"
  salary    | "salary"     | "80000"
  top       | "salary_max" | "80000"
  period    | "Period"     | "year"
  tag       | "tag"        | "x"
  unnamed   | ""           | "x"
}

test "a file is read just if it names each column that's needed once, and no optional one twice" (
  dropped: u8?,
  extras: [Extra?; 3],
  seed: u64,
  has_row: Bool,
) {
  cells: List<Text> = ["1", "2026-03-02", "nurse", "wa", "80000"]
  var columns = List.filled_by(needed.size, at => (copy needed[at], copy cells[at]))
  if dropped is some(at) and Int(at) % 8 < needed.size { columns.remove(Int(at) % 8) }
  for extra in extras {
    if extra is some(column) { columns.push((column.heading, column.cell)) }
  }

  var rng = random.new(seed)
  rng.shuffle(edit columns)
  var text = columns.map(column => column.0).join(",") + "\n"
  if has_row { text += columns.map(column => column.1).join(",") }

  names = columns.map(column => column.0.trim().lower_ascii())
  is_sound = needed.all(sought => names.count(name => name == sought) == 1)
    and ["salary_max", "period"].all(sought => names.count(name => name == sought) <= 1)
  file = parse(text, march, newest) catch _ {
    expect not is_sound
    return
  }

  expect is_sound
  expect file.entries.map(entry => entry.row.content) == if has_row { [nurse(80_000)] } else { [] }
}

test "a damaged file is read or refused, and never panics" (position: u16, new_byte: u8?) {
  var input = copy "{header}1,2026-03-02,\"nurse\",wa,40.50,4e1,hour\n".bytes
  at = Int(position) % input.size
  if new_byte is some(byte) { input[at] = byte } else { input.truncate(at) }
  _ = parse(input.utf8_lossy(), march, newest) catch _ { return }
}
