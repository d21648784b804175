// The tables that are printed as CSV.
import csv
import ./series { Series }

pub fn of_series(published: Series) -> Text {
  var sheet = csv.Writer.for_people(',', line_ending: :lf)
  sheet.write_row(["month", "index", "status"])
  for point in published.points() {
    sheet.write_row(["{point.month}", "{point.index}", published.status(point.month).name])
  }

  sheet.take_text()
}
