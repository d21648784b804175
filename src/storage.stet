// A series' folder. All that's written goes through here.
import bytes
import error
import io
import sha256
import time { YearMonth }
import ./documents { Document }
import ./method { Method }
import ./series { Point, Seal, Series }

const checksum_size = 32

fn series_file(folder: Path) -> Path { "{folder}/series.bin" }

fn archived_file(folder: Path, month: YearMonth, document: Document) -> Path {
  "{folder}/final/{month}-{document.file_name}"
}

pub fn create(folder: Path, chosen: Method) {
  // It can't overwrite a series.
  claim never uses files except [io.make_folders, io.save_new]

  io.make_folders(folder)
  io.save_new(series_file(folder), encode(Series(chosen))) catch io.Error { reason: :exists, .. } {
    fail error.other("that folder has a series already")
  }
}

// This needs no lock, since a save replaces the whole file at once.
pub fn load(folder: Path) -> Series {
  // It never makes up a series, which a save would then put in place of the real one.
  claim if succeeds {
    any io.read(file, _) returned saved { file == series_file(folder) and decode(saved) == result }
  }

  saved = io.read(series_file(folder)) catch io.Error { reason: :missing, .. } {
    fail error.other("there's no series in that folder. Start one with init")
  }

  decode(saved) else fail error.other("series.bin is damaged, or is from a newer version")
}

// Changes the series while other runs wait, and returns the result.
pub fn change<E>(folder: Path, is_dry_run: Bool, apply: fn(edit Series) fails E) -> Series {
  _lock = io.lock("{folder}/")
  was = load(folder)
  var now = copy was
  apply(edit now)
  if not is_dry_run {
    for seal in archive_new_finals(folder, was, now) { now.seal(seal) }
    save(folder, now)
  }

  now
}

// A final month's rows are dropped, so its documents have to be saved before the series is. If a
// crash comes between the two, nothing reads them until the month is marked final again.
fn archive_new_finals(folder: Path, was: Series, now: Series) -> List<Seal> {
  count = now.finals.size - was.finals.size
  if count == 0 { return [] }

  io.make_folders("{folder}/final")
  outcomes = was.outcomes()
  var seals = List<Seal>()
  for at, closed in was.provisional[..count] {
    month = closed.point.month
    for document in Document.all {
      text = document.write(now, closed, outcomes[at])
      archive(folder, month, document, text)
      seals.push(Seal { month, document, checksum: sha256.sha256(text) })
    }
  }

  seals
}

// A document that's there already is from an interrupted run, or is of a final month that
// series.bin has forgotten. The two look alike, so it's never replaced.
fn archive(folder: Path, month: YearMonth, document: Document, text: Str) {
  file = archived_file(folder, month, document)
  io.save_new(file, text) catch io.Error { reason: :exists, .. } {
    if io.read(file) != text.bytes {
      fail error.other(
        "final/ has other documents for {month}. If it was marked final, put back the series.bin that says so. If a finalize was interrupted, move them away"
      )
    }

    io.sync_parent(file)  // An interrupted run may not have got this far.
  }
}

pub fn read_archived(folder: Path, published: Series, point: Point, document: Document) -> Text {
  text = io.read_text(archived_file(folder, point.month, document))
  if not is_intact(text, published, point, document) {
    fail error.other(
      "final/{point.month}-{document.file_name} has changed since that month was marked final"
    )
  }

  text
}

fn is_intact(text: Str, published: Series, point: Point, document: Document) -> Bool {
  if published.checksum_of(point.month, document) is some(checksum) {
    return sha256.sha256(text) == checksum
  }

  // The month was final in a series saved before checksums, so all that can be checked is its
  // value, in that release's wording.
  document is not :report
    or text.starts_with("Advertised pay index for {point.month}: {point.index} (final")
}

pub fn save(folder: Path, now: Series) {
  // All that it writes is this series, to the file that `load` reads.
  claim never uses files except [io.save]
  claim before io.save(file, saved, _) { file == series_file(folder) and saved == encode(now) }
  claim if succeeds { io.save returned _ }

  io.save(series_file(folder), encode(now))
}

// The file starts with a checksum, so that a damaged byte can't pass for a final month's value.
fn encode(published: Series) -> List<u8> {
  body = bytes.encode(published)
  concat([sha256.sha256(body), body])
}

fn decode(saved: [u8]) -> Series? {
  body = try saved.slice(checksum_size, saved.size)
  if not saved.starts_with(sha256.sha256(body)) { return none }
  bytes.try_decode<Series>(body)
}

pub proof fn a_saved_series_reads_back(published: Series) {
  claim decode(encode(published)) == published
}
