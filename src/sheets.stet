// The tables that are printed as CSV.
import csv
import printf
import time { YearMonth }
import ./breakdown { Kind }
import ./outcome { Outcome }
import ./rebase
import ./rows { Row }
import ./series { Refusal, Series }
import ./subindex { Change }

pub fn of_series(published: Series, base: YearMonth? = none) -> Text {
  points = published.points()
  indexes = match base {
    none => points.map(point => "{point.index}")
    some(month) => rebase.of_points(points, month).map(level => "{level}")
  }

  var sheet = with_header(["month", "index", "status"])
  for at, point in points {
    add_row(edit sheet, ["{point.month}", indexes[at], status_of(published, point.month, base)])
  }

  sheet.take_text()
}

pub fn of_series_by(published: Series, kind: Kind, base: YearMonth? = none) -> Text {
  if base is some(month) and not published.has(month) { fail Refusal.not_added(month) }

  values = published.values_by(kind)
  indexes = match base {
    none => values.map(value => "{value.index}")
    some(month) =>
      rebase.of_values(values, month).map(found => found.map(level => "{level}") else "")
  }

  var sheet = with_header([kind.name, "month", "index", "status", "ads"])
  for at, value in values {
    add_row(edit sheet, [
      value.subject.name,
      "{value.month}",
      indexes[at],
      status_of(published, value.month, base),
      "{value.ads}",
    ])
  }

  sheet.take_text()
}

fn status_of(published: Series, month: YearMonth, base: YearMonth?) -> Text {
  match base {
    none => published.status(month).name
    some(base_month) => rebase.status(published, month, base_month).name
  }
}

// Only the names are escaped, since the CSV writer puts quotes around every cell of a row that has
// a negative number.
pub fn of_revisions_by(published: Series, kind: Kind) -> Text {
  var text = "{kind.name},month,file,was,now,from_month_before,from_figures,from_ads\n"
  for revision in published.breakdown.revisions {
    if revision.subject.kind != kind { continue }
    name = escaped(revision.subject.name)
    text += "{name},{revision.month},{revision.file},{cells_of(revision.change).join(",")}\n"
  }

  text
}

fn cells_of(change: Change) -> List<Text> {
  match change {
    :created(now) => ["", "{now}", "", "", ""]
    :removed(was) => ["{was}", "", "", "", ""]
    :changed(effect) => [
      "{effect.was}",
      "{effect.now}",
      "{effect.from_level}",
      "{effect.from_figures}",
      "{effect.from_ads}",
    ]
  }
}

// Has a line for each cell that was compared. That's all that's needed to work out the link by
// hand, unless a cell makes up while others are left out.
pub fn of_groups(worked: Outcome) -> Text {
  var sheet = with_header([
    "group", "occupation", "region", "weight", "remembered_ads", "remembered_pay", "ads", "pay",
  ])
  for group in worked.measured.pooling.groups {
    for member in group.members {
      add_row(edit sheet, [
        group.scope.title(),
        member.cell.occupation,
        member.cell.region,
        "{member.weight}",
        "{member.remembered.ads}",
        "{member.remembered.pay}",
        "{member.now.ads}",
        "{member.now.pay}",
      ])
    }
  }

  sheet.take_text()
}

pub fn of_ads(filed: [Row], worked: Outcome) -> Text {
  var sheet = with_header(["id", "file", "line", "group", "excluded"])
  for at, row in filed {
    (group, excluded): (Text, Text) = match worked.fates[at] {
      :counted(position) => (worked.measured.pooling.groups[position].scope.title(), "")
      :excluded(reason) => ("", reason.description)
    }

    add_row(edit sheet, [row.id, "{row.file}", "{row.line}", group, excluded])
  }

  sheet.take_text()
}

// Advertisers write the ids and occupations, so no cell may run as a spreadsheet's formula.
fn with_header(names: [Text]) -> csv.Writer {
  var sheet = csv.Writer.for_people(',', line_ending: :lf)
  sheet.write_row(names)
  sheet
}

// Nor may one act on the terminal that it's printed to.
fn add_row(edit sheet: csv.Writer, cells: [Text]) {
  sheet.write_row(cells.map(cell => printf.replace_control_chars(cell)))
}

// Returns one cell as it's printed.
fn escaped(cell: Text) -> Text {
  var sheet = with_header([printf.replace_control_chars(cell)])
  sheet.take_text().trim_suffix("\n")
}
