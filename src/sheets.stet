// The tables that are printed as CSV.
import csv
import printf
import ./breakdown { Kind }
import ./outcome { Outcome }
import ./rebase { Base, Reading }
import ./rows { Row }
import ./series { Series, Status }
import ./subindex { Change }

pub fn of_series(published: Series, base: Base? = none) -> Text {
  points = published.points()
  var sheet = with_header(["month", "index", "status"])
  for at, printed in printed_on(base, published, rebase.headline_readings(points)) {
    add_row(edit sheet, ["{points[at].month}", printed.index, printed.status.name])
  }

  sheet.take_text()
}

pub fn of_series_by(published: Series, kind: Kind, base: Base? = none) -> Text {
  values = published.values_by(kind)
  var sheet = with_header([kind.name, "month", "index", "status", "ads"])
  for at, printed in printed_on(base, published, rebase.readings_of(values)) {
    value = values[at]
    add_row(edit sheet, [
      value.subject.name,
      "{value.month}",
      printed.index,
      printed.status.name,
      "{value.ads}",
    ])
  }

  sheet.take_text()
}

// The cells of a line that depend on the base.
data Printed { index: Text, status: Status }

fn printed_on(chosen: Base?, published: Series, readings: [Reading]) -> List<Printed> {
  base = chosen else return readings.map(reading => Printed {
    index: "{reading.index}",
    status: published.status(reading.month),
  })

  levels = base.levels(readings)
  List.filled_by(readings.size, at => Printed {
    index: levels[at].map(level => "{level}") else "",
    status: base.status(published, readings[at].month),
  })
}

// Only the names are escaped, since the CSV writer puts quotes around every cell of a row that has
// a negative number.
pub fn of_revisions_by(published: Series, kind: Kind) -> Text {
  var text = "{kind.name},month,file,was,now,from_month_before,from_figures,from_ads\n"
  for revision in published.breakdown.revisions {
    if revision.subject.kind != kind { continue }
    name = escaped(revision.subject.name)
    text += "{name},{revision.month},{revision.file},{cells_of(revision.change).join(",")}\n"
  }

  text
}

fn cells_of(change: Change) -> List<Text> {
  match change {
    :created(now) => ["", "{now}", "", "", ""]
    :removed(was) => ["{was}", "", "", "", ""]
    :changed(effect) => [
      "{effect.was}",
      "{effect.now}",
      "{effect.from_level}",
      "{effect.from_figures}",
      "{effect.from_ads}",
    ]
  }
}

// Has a line for each cell that was compared. That's all that's needed to work out the link by
// hand, unless a cell makes up while others are left out.
pub fn of_groups(worked: Outcome) -> Text {
  var sheet = with_header([
    "group", "occupation", "region", "weight", "remembered_ads", "remembered_pay", "ads", "pay",
  ])
  for group in worked.measured.pooling.groups {
    for member in group.members {
      add_row(edit sheet, [
        group.scope.title(),
        member.cell.occupation,
        member.cell.region,
        "{member.weight}",
        "{member.remembered.ads}",
        "{member.remembered.pay}",
        "{member.now.ads}",
        "{member.now.pay}",
      ])
    }
  }

  sheet.take_text()
}

pub fn of_ads(filed: [Row], worked: Outcome) -> Text {
  var sheet = with_header(["id", "file", "line", "group", "excluded"])
  for at, row in filed {
    (group, excluded): (Text, Text) = match worked.fates[at] {
      :counted(position) => (worked.measured.pooling.groups[position].scope.title(), "")
      :excluded(reason) => ("", reason.description)
    }

    add_row(edit sheet, [row.id, "{row.file}", "{row.line}", group, excluded])
  }

  sheet.take_text()
}

// Advertisers write the ids and occupations, so no cell may run as a spreadsheet's formula.
fn with_header(names: [Text]) -> csv.Writer {
  var sheet = csv.Writer.for_people(',', line_ending: :lf)
  sheet.write_row(names)
  sheet
}

// Nor may one act on the terminal that it's printed to.
fn add_row(edit sheet: csv.Writer, cells: [Text]) {
  sheet.write_row(cells.map(cell => printf.replace_control_chars(cell)))
}

// Returns one cell as it's printed.
fn escaped(cell: Text) -> Text {
  var sheet = with_header([printf.replace_control_chars(cell)])
  sheet.take_text().trim_suffix("\n")
}
