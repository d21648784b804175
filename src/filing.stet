// The rules for which month lists each row of a file, and which of a month's rows a file replaces.
part terms/filing

import time { YearMonth }
import ./feed { Entry }
import ./rows { Content, Row }
import ./series { Provisional }

// Returns the rows of each open month, once the month `file` has these entries as its file.
pub fn refiled_months(
  held: [Provisional],
  file: YearMonth,
  entries: [Entry],
  open_months: [YearMonth],
) -> List<List<Row>> {
  claim result.size == open_months.size
  claim every at, filed in result {
    is_refiled(filed, open_months[at], held.get(at), file, entries, open_months)
  }

  arrived = file_by_month(entries, open_months)
  var months = List<List<Row>>()
  for at, month in open_months {
    kept = with_matching_ids(held.get(at)?.rows else [], month, entries)
    months.push(refile(kept, file, arrived.get(month) else []))
  }

  months
}

// A row goes to the month that it was posted in. If that isn't open, its file's month lists it.
fn file_by_month(entries: [Entry], open_months: [YearMonth]) -> Map<YearMonth, List<Row>> {
  claim result.values().sum(filed => filed.size) == entries.size
  claim every month: YearMonth {
    every row: Row {
      (result.get(month)?.count_of(row) else 0)
        == entries.count(entry => place_of(entry, open_months) == (month, row))
    }
  }

  var by_month = Map<YearMonth, List<Row>>()
  for at, entry in entries {
    invariant every sought: YearMonth {
      every listed: Row {
        (by_month.get(sought)?.count_of(listed) else 0)
          == entries[..at].count(done => place_of(done, open_months) == (sought, listed))
      }
    }

    file = entry.row.file
    (month, row) = match entry.posted {
      none => (file, entry.row.excluded(:bad_date))
      some(posted) if posted > file => (file, entry.row.excluded(:posted_later))
      some(posted) if not open_months.has(posted) => (file, entry.row.excluded(:too_late))
      some(posted) => (posted, entry.row)
    }

    by_month.get_or_insert(month, []).push(row)
  }

  by_month
}

// Swaps the rows that came in one file for new ones. They're kept in the files' order, so that a
// later month's file has the last word on an ad, even if an earlier one is replaced after it.
fn refile(take filed: List<Row>, file: YearMonth, arrived: [Row]) -> List<Row> {
  claim every row: Row {
    result.count_of(row)
      == (if row.file != file { (old filed).count_of(row) } else { 0 }) + arrived.count_of(row)
  }

  filed.retain(row => row.file != file)
  filed.extend(arrived)
  filed.sort_by(row => row.file)
  filed
}

// A series saved before firm figures may have ids with non-breaking spaces. Such a row keeps its
// id, so that no value moves without cause, until a file has another row for that ad.
fn with_matching_ids(filed: [Row], month: YearMonth, entries: [Entry]) -> List<Row> {
  claim result.size == filed.size
  claim every at, row in result {
    row == filed[at] or row == Row { ..filed[at], id: feed.unpadded(filed[at].id) }
  }

  if filed.all(row => feed.unpadded(row.id) == row.id) { return copy filed }
  named = Set.of(entries.filter(entry => entry.posted == month).map(entry => entry.row.id))
  filed.map(row => {
    id = feed.unpadded(row.id)
    if id != "" and named.has(id) { Row { ..row, id } } else { row }
  })
}

// A final month can't give back a late row, so the new file's copy of it mustn't be listed as well.
// Each settled row stands for just one copy, on any line.
pub fn without_settled(entries: [Entry], settled: [Entry]) -> List<Entry> {
  // A row is only skipped if a final month lists one that says the same.
  claim every sought: Statement {
    times_said(result, sought) == max(times_said(entries, sought) - times_said(settled, sought), 0)
  }

  var unmatched = Map<Statement, Int>(), kept = List<Entry>()
  for at, entry in settled {
    invariant every sought: Statement {
      (unmatched.get(sought) else 0) == times_said(settled[..at], sought)
    }

    unmatched.increment(statement_of(entry))
  }

  for at, entry in entries {
    invariant every sought: Statement {
      spare = times_said(settled, sought) - times_said(entries[..at], sought)
      (unmatched.get(sought) else 0) == max(spare, 0) and times_said(kept, sought) == max(-spare, 0)
    }

    if edit unmatched.get(statement_of(entry)) is some(left) and left > 0 {
      left -= 1
    } else {
      kept.push(entry)
    }
  }

  kept
}

// What a row says, wherever it stands in its file.
data Statement { posted: YearMonth?, id: Text, content: Content }

spec fn times_said(entries: [Entry], sought: Statement) -> Int {
  entries.count(entry => statement_of(entry) == sought)
}

fn statement_of(entry: Entry) -> Statement {
  Statement { posted: entry.posted, id: feed.unpadded(entry.row.id), content: entry.row.content }
}
