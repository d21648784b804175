// The rows of the ad files. Every row is kept, either as an ad or with the reason that it isn't
// one.
import time { YearMonth }
import ./ads { Ad }

pub data Row {
  file: YearMonth,  // the month whose file it came in
  line: Int,
  id: Text,
  content: Content,
}

pub type Content = ad(Ad) | excluded(Exclusion)

// A misdated row doesn't belong to the month that lists it, so it replaces none of that month's
// ads.
pub table Exclusion | description: Str                                      | is_misdated: Bool = false {
  bad_date          | "the date posted isn't YYYY-MM-DD"                    | true
  posted_later      | "posted after the file's month"                       | true
  too_late          | "posted in a month that's final or before the series" | true
  no_id             | "no id"
  no_occupation     | "no occupation"
  no_region         | "no region"
  no_salary         | "no salary"
  bad_salary        | "the salary isn't a number, or its range is backwards"
  bad_period        | "unknown pay period"
  implausible_pay   | "pay is outside the series' limits"
  superseded        | "a later row has the same id"
  no_figure         | "no remembered figure to compare with yet"
  too_thin          | "too few ads even when pooled"
}

pub fn Row.excluded(self, reason: Exclusion) -> Row { Row { ..self, content: :excluded(reason) } }

fn Row.has_identity(self) -> Bool {
  not @id.is_empty() and not (@content is :excluded(reason) and reason.is_misdated)
}

spec fn names_an_ad(row: Row) -> Bool {
  row.id != "" and row.content is not :excluded(:bad_date | :posted_later | :too_late)
}

// What a row comes to, once the later rows of its month have had their say.
pub spec fn standing(rows: [Row], at: Int) -> Content {
  row = rows.get(at) else return :excluded(:superseded)
  is_repeated = any later in at + 1..rows.size {
    names_an_ad(rows[later]) and rows[later].id == row.id
  }

  if names_an_ad(row) and is_repeated { :excluded(:superseded) } else { row.content }
}

// Returns each row's content. Of the rows with one id, the last stands, even if it's excluded
// itself. That's how an ad is withdrawn.
pub fn without_repeats(rows: [Row]) -> List<Content> {
  claim result.size == rows.size
  claim every at, content in result { content is :excluded(_) or content == rows[at].content }
  claim every at, content in result { content == standing(rows, at) }

  var last_with_id = Map<Text, Int>()
  for at, row in rows {
    invariant every id, last in last_with_id {
      0 <= last < at and names_an_ad(rows[last]) and rows[last].id == id
    }

    invariant every earlier in 0..at {
      if names_an_ad(rows[earlier]) {
        last_with_id.get(rows[earlier].id) is some(last) and last >= earlier
      }
    }

    if row.has_identity() { last_with_id[row.id] = at }
  }

  List.filled_by(rows.size, at => {
    row = rows[at]
    if row.has_identity() and last_with_id[row.id] != at {
      Content.excluded(:superseded)
    } else {
      row.content
    }
  })
}
