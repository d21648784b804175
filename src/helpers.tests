// Builds the files of ads, and the series, that tests start from.
import bytes
import csv
import time { YearMonth }
import ./ads { Count }
import ./chain { Index }
import ./feed { AdFile }
import ./intake
import ./method { Method }
import ./rules { Rules }
import ./series { Series }

pub fn in_2026(month: Int) -> YearMonth { YearMonth { year: 2026, month } }

// A row of a file of ads, as it's typed.
pub data Posting {
  id: Text,
  month: Text,
  occupation: Text = "nurse",
  region: Text = "WA",
  salary: Text,
  extra: Text = "",  // for a file that has an extra column
}

// A line is an id, the month of 2026 that it was posted in, an occupation and a salary.
pub fn posting(line: Str) -> Posting {
  [id, month, occupation, salary] = line.split(' ').list() else panic("a line has four parts")
  Posting { id, month: "2026-{month}", occupation, salary }
}

// Each copy's id ends in its number, from 1.
pub fn Posting.times(self, count: Int) -> List<Posting> {
  List.filled_by(count, at => Posting { ..self, id: "{@id}{at + 1}" })
}

pub fn csv_of(postings: [Posting], extra_column: Str? = none) -> Text {
  var file = csv.Writer.for_programs(',', line_ending: :lf)
  var names: List<Text> = ["id", "posted", "occupation", "region", "salary"]
  if extra_column is some(name) { names.push(name) }
  file.write_row(names)
  for row in postings {
    cells: List<Text> = [
      row.id,
      "{row.month}-15",
      row.occupation,
      row.region,
      row.salary,
      row.extra,
    ]
    file.write_row(cells[..names.size])
  }

  file.take_text()
}

pub fn ad_file(lines: [Str]) -> Text { csv_of(lines.map(line => posting(line))) }

pub fn file_for(month: Int, lines: [Str]) -> AdFile {
  feed.parse(ad_file(lines), in_2026(month), Rules.newest(Method {}))
}

// Adds the month, or replaces its file, with none of the checks for a wrong file.
pub fn deliver(edit published: Series, month: YearMonth, text: Str) {
  intake.add_file(edit published, month, text, replace: published.has(month), allow_empty: true)
}

// The first month is January 2026.
pub fn series_of(min_count: Count, months: [List<Str>]) -> Series {
  var published = Series(Method { min_count })
  for at, lines in months { published.add(file_for(at + 1, lines)) }
  published
}

// One ad has these salaries in January, in February, and in a file that replaces February's.
pub fn revised_series(id: Str, occupation: Str, region: Str, salaries: [Int; 3]) -> Series {
  var published = Series(Method { min_count: 1 })
  for at, month in [in_2026(1), in_2026(2), in_2026(2)] {
    ad = Posting { id, month: "{month}", occupation, region, salary: "{salaries[at]}" }
    deliver(edit published, month, csv_of([ad]))
  }

  published
}

pub fn indexes(published: Series) -> List<Index> { published.points().map(point => point.index) }

// It has a minimum count of 3, and no months.
const saved_before_confined_making_up: [u8] =
  embed "older_series/before_confined_making_up/empty.bin"

pub fn firm_figures_edition() -> Series {
  bytes.try_decode<Series>(saved_before_confined_making_up[32..])
    else panic("it follows its checksum")
}
