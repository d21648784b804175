// The command line. README.md describes the method, and series.stet is the place to start reading.
import cli
import error
import io
import system
import time { YearMonth }
import ./breakdown { Kind }
import ./documents { Document }
import ./intake
import ./method { Method }
import ./rebase { Base }
import ./series
import ./sheets
import ./storage

// Keeps a chained monthly index of advertised pay. Each series lives in a folder of its own.
type Command =
  | init(folder: cli.File, Method)  // start a series
  // add a month's ads, from CSV
  | add(folder: cli.File, month: YearMonth, ads: cli.File, AddOptions)
  | finalize(folder: cli.File, month: YearMonth)  // mark a month, and all before it, final
  | series(folder: cli.File, SeriesOptions)       // print the published series, as CSV
  // print the changes to each occupation's or region's values, as CSV
  | revisions(folder: cli.File, RevisionsOptions)
  | report(folder: cli.File, month: YearMonth?)  // print a month's report, or the latest
  | groups(folder: cli.File, month: YearMonth?)  // print a month's groups and weights, as CSV
  | ads(folder: cli.File, month: YearMonth?)     // print where each ad went, as CSV

data AddOptions {
  replace: Bool,      // swap a provisional month's file for this one
  dry_run: Bool,      // print the report, but save nothing
  allow_empty: Bool,  // accept a file whose dates, columns or lack of usable ads make it look wrong
}

data SeriesOptions {
  kind: Kind?,       // print the index of each occupation, or of each region
  base: YearMonth?,  // show each index as 100 in this month
}

data RevisionsOptions {
  kind: Kind,  // which indexes' changes to print
}

Command is cli.Cli
AddOptions is cli.Cli
SeriesOptions is cli.Cli { kind as "--by", base as "--base MONTH" }
RevisionsOptions is cli.Cli { kind as "--by" }

// No command saves a series in which a final month differs from the one that it loaded.
claim before storage.save(folder, now) {
  last storage.load(folder) returned was and series.keeps_finals(was, now)
}

// Nor does one change the series' rules, change a value without recording a revision, or save one
// that isn't chained from the one before.
claim before storage.save(folder, now) {
  last storage.load(folder) returned was
    and now.rules == was.rules
    and series.reports_changes(was, now)
    and if was.is_chained() { now.is_chained() }
}

// Apart from that save, nothing writes over a file or removes one.
claim never uses files except [
  files.read,
  io.lock,
  io.make_folders,
  io.save_new,
  io.sync_parent,
  storage.save,
]

// Returns what to print.
fn run(command: Command) -> Text {
  match command {
    :init(folder, chosen) => {
      storage.create(folder.path(), chosen)
      "Started a series. The first month that you add is its base.\n"
    }
    :add(folder, month, ads, options) => add(folder.path(), month, ads.path(), options)
    :finalize(folder, month) => {
      _ = storage.change(folder.path(), is_dry_run: false, (edit saved) => saved.finalize(month))
      "Every month up to {month} is final.\n"
    }
    :series(folder, options) => show_series(folder.path(), options)
    :revisions(folder, options) => sheets.of_revisions_by(storage.load(folder.path()), options.kind)
    :report(folder, month) => show(folder.path(), month, :report)
    :groups(folder, month) => show(folder.path(), month, :groups)
    :ads(folder, month) => show(folder.path(), month, :ads)
  }
}

fn add(folder: Path, month: YearMonth, ads: Path, options: AddOptions) -> Text {
  claim if options.dry_run { io.save never called and io.save_new never called }

  text = io.read_text(ads)
  extended = storage.change(folder, options.dry_run, (edit saved) => {
    intake.add_file(edit saved, month, text, options.replace, options.allow_empty)
  })

  Document.report.of_provisional(extended, extended.provisional.size - 1)
}

fn show_series(folder: Path, options: SeriesOptions) -> Text {
  // Asking for a base changes nothing that's saved.
  claim never uses files except [files.read]

  published = storage.load(folder)
  base = options.base.map(month => Base(published, month))
  if options.kind is some(kind) {
    sheets.of_series_by(published, kind, base)
  } else {
    sheets.of_series(published, base)
  }
}

fn show(folder: Path, asked: YearMonth?, document: Document) -> Text {
  published = storage.load(folder)
  month = asked
    else published.points().last()?.month
    else fail error.other("the series has no months yet")
  if published.finals.first_where(point => point.month == month) is some(point) {
    return storage.read_archived(folder, published, point, document)
  }

  at = published.open_months().find(month) else fail series.Refusal.not_added(month)
  document.of_provisional(published, at)
}

fn report_error(exit_code: u8, message: Str) -> u8 {
  io.report(exit_code, "payindex: {system.unquoted_line(message)}")
}

fn main() -> u8 {
  command = cli.read<Command>("payindex") catch e { return cli.report(e) }
  output = run(command) catch e { return report_error(1, "{e}") }
  io.with_stdout(print => print(output)) catch e {
    return report_error(3, "the command was carried out, but its output was lost: {e}")
  }

  0
}
