// The terms in which filing.stet's claims are stated. None of this runs.
part of filing

// The month that should list an entry, and the row that it should list.
pub spec fn place_of(entry: Entry, open_months: [YearMonth]) -> (YearMonth, Row) {
  row = entry.row
  posted = entry.posted else return (row.file, Row { ..row, content: :excluded(:bad_date) })
  if posted <= row.file and open_months.has(posted) { return (posted, row) }
  (
    row.file,
    Row { ..row, content: :excluded(if posted > row.file { :posted_later } else { :too_late }) },
  )
}

// Whether a month has the rows that it had from other files, and this file's rows for it, once
// each.
pub spec fn is_refiled(
  now: [Row],
  month: YearMonth,
  was: Provisional?,
  file: YearMonth,
  entries: [Entry],
  open_months: [YearMonth],
) -> Bool {
  every row: Row {
    kept = if row.file != file and was is some(earlier) {
      with_matching_ids(earlier.rows, month, entries).count_of(row)
    } else {
      0
    }

    now.count_of(row) == kept + entries.count(entry => place_of(entry, open_months) == (month, row))
  }
}
