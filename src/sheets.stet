// The tables that are printed as CSV.
import csv
import printf
import ./breakdown { Kind }
import ./outcome { Outcome }
import ./rebase { Base, Reading }
import ./rows { Row }
import ./series { Series, Status }
import ./subindex { Change }

pub fn of_series(published: Series, base: Base? = none) -> Text {
  points = published.points()
  var sheet = Sheet(["month", "index", "status"])
  for at, printed in printed_on(base, published, rebase.headline_readings(points)) {
    sheet.add_row(["{points[at].month}", printed.index, printed.status.name])
  }

  sheet.take_text()
}

pub fn of_series_by(published: Series, kind: Kind, base: Base? = none) -> Text {
  values = published.values_by(kind)
  var sheet = Sheet([kind.name, "month", "index", "status", "ads"])
  for at, printed in printed_on(base, published, rebase.readings_of(values)) {
    value = values[at]
    sheet.add_row([
      value.subject.name,
      "{value.month}",
      printed.index,
      printed.status.name,
      "{value.ads}",
    ])
  }

  sheet.take_text()
}

// The cells of a line that depend on the base.
data Printed { index: Text, status: Status }

fn printed_on(chosen: Base?, published: Series, readings: [Reading]) -> List<Printed> {
  base = chosen else return readings.map(reading => Printed {
    index: "{reading.index}",
    status: published.status(reading.month),
  })

  levels = base.levels(readings)
  List.filled_by(readings.size, at => Printed {
    index: levels[at].map(level => "{level}") else "",
    status: base.status(published, readings[at].month),
  })
}

pub fn of_revisions_by(published: Series, kind: Kind) -> Text {
  var sheet = Sheet([
    kind.name,
    "month",
    "file",
    "was",
    "now",
    "from_month_before",
    "from_figures",
    "from_ads",
  ])
  for revision in published.breakdown.revisions {
    if revision.subject.kind != kind { continue }
    months: List<Text> = ["{revision.month}", "{revision.file}"]
    sheet.add_row([revision.subject.name], unquoted: months + cells_of(revision.change))
  }

  sheet.take_text()
}

fn cells_of(change: Change) -> List<Text> {
  match change {
    :created(now) => ["", "{now}", "", "", ""]
    :removed(was) => ["{was}", "", "", "", ""]
    :changed(effect) => [
      "{effect.was}",
      "{effect.now}",
      "{effect.from_level}",
      "{effect.from_figures}",
      "{effect.from_ads}",
    ]
  }
}

// Has a line for each cell that was compared. That's all that's needed to work out the link by
// hand, unless a cell makes up while others are left out.
pub fn of_groups(worked: Outcome) -> Text {
  var sheet = Sheet([
    "group", "occupation", "region", "weight", "remembered_ads", "remembered_pay", "ads", "pay",
  ])
  for group in worked.measured.pooling.groups {
    for member in group.members {
      sheet.add_row([
        group.scope.title(),
        member.cell.occupation,
        member.cell.region,
        "{member.weight}",
        "{member.remembered.ads}",
        "{member.remembered.pay}",
        "{member.now.ads}",
        "{member.now.pay}",
      ])
    }
  }

  sheet.take_text()
}

pub fn of_ads(filed: [Row], worked: Outcome) -> Text {
  var sheet = Sheet(["id", "file", "line", "group", "excluded"])
  for at, row in filed {
    (group, excluded): (Text, Text) = match worked.fates[at] {
      :counted(position) => (worked.measured.pooling.groups[position].scope.title(), "")
      :excluded(reason) => ("", reason.description)
    }

    sheet.add_row([row.id, "{row.file}", "{row.line}", group, excluded])
  }

  sheet.take_text()
}

// Every table is written through one of these.
type Sheet {
  finished: Text = "",  // the rows before those that the writer holds
  // Advertisers write the ids and names, so no cell may run as a spreadsheet's formula.
  writer: csv.Writer = csv.Writer.for_people(',', line_ending: :lf),
}

fn Sheet.new(header: [Text]) -> Sheet {
  var sheet = Sheet {}
  sheet.add_row(header)
  sheet
}

// The writer puts quotes around every cell of a row that has a negative number. So a row may end in
// `unquoted` cells, which go around it, and must never hold an advertiser's text.
fn Sheet.add_row(edit self, cells: [Text], unquoted: [Text] = []) {
  // No cell may act on the terminal that it's printed to.
  @writer.write_row(cells.map(cell => printf.replace_control_chars(cell)))
  if unquoted.is_empty() { return }
  @finished += "{@writer.take_text().trim_suffix("\n")},{unquoted.join(",")}\n"
}

fn Sheet.take_text(edit self) -> Text { replace(edit @finished, "") + @writer.take_text() }
