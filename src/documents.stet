// What's published about each month. A provisional month's documents are written on demand, and a
// final month's are kept as files.
import ./outcome { Outcome }
import ./report
import ./series { Provisional, Series }
import ./sheets

pub table Document | file_name: Str {
  report           | "report.txt"
  groups           | "groups.csv"
  ads              | "ads.csv"
}

pub fn Document.write(self, published: Series, month: Provisional, worked: Outcome) -> Text {
  match self {
    :report => report.of_month(published, month.point, worked)
    :groups => sheets.of_groups(worked)
    :ads => sheets.of_ads(month.rows, worked)
  }
}

pub fn Document.of_provisional(self, published: Series, at: Int) -> Text {
  @write(published, published.provisional[at], published.outcomes()[at])
}
