// Takes a month's file of ads into a series, unless it looks like the wrong file.
import time { YearMonth }
import ./feed { AdFile, Column, Entry, Header }
import ./rows
import ./series { Series }

pub type WrongFile = doubtful(List<Text>) | no_usable_ads

pub WrongFile is Shown {
  fn text(self) -> Text {
    match self {
      :doubtful(doubts) =>
        "the file has {doubts.join(", and ")}. If it's the right file, add --allow-empty"
      :no_usable_ads =>
        "the file has no usable ads for that month. To see why, add --allow-empty --dry-run"
    }
  }
}

pub fn add_file(
  edit published: Series,
  month: YearMonth,
  text: Str,
  replace: Bool = false,
  allow_empty: Bool = false,
) {
  // A file is read by its series' own rules.
  claim before feed.parse(_, _, rules) { rules == (old published).rules }

  file = feed.parse(text, month, published.rules)
  if not allow_empty { check(file, published.latest_header) }
  if replace { published.replace(file) } else { published.add(file) }
}

// One option overrides every doubt, so they're all given at once.
fn check(file: AdFile, latest: Header?) {
  var doubts = doubts_about_dates(file.entries, file.month())
  if latest is some(earlier) { doubts.append(doubts_about_columns(file.header, earlier)) }
  if not doubts.is_empty() { fail WrongFile.doubtful(doubts) }
  if not has_usable_ads(file.entries, file.month()) { fail WrongFile.no_usable_ads }
}

// The wrong file, or a mistyped month, would otherwise be published as a month with no growth.
fn doubts_about_dates(entries: [Entry], month: YearMonth) -> List<Text> {
  within = entries.count(entry => entry.posted == month)
  after = entries.count(entry => entry.posted is some(posted) and posted > month)
  before = entries.count(entry => entry.posted is some(posted) and posted < month)
  var doubts = List<Text>()
  if after > within {
    doubts.push("more rows dated after {month} ({after}) than in it ({within})")
  }

  if before > 10 * within {
    doubts.push(
      "more than ten times as many rows dated before {month} ({before}) as in it ({within})"
    )
  }

  doubts
}

// A renamed column would otherwise be ignored, and published as a change in pay.
fn doubts_about_columns(header: Header, latest: Header) -> List<Text> {
  Column.all.filter_map(column => {
    is_present = header.columns.has(column)
    if is_present == latest.columns.has(column) { return none }
    "{if is_present { "a" } else { "no" }} {column.name} column, unlike the file for {latest.file}"
  })
}

fn has_usable_ads(entries: [Entry], month: YearMonth) -> Bool {
  own = entries.filter_map(entry => if entry.posted == month { entry.row } else { none })
  rows.without_repeats(own).any(content => content is :ad(_))
}
