// A series' folder. All that's written goes through here.
import bytes
import error
import io
import ./method { Method }
import ./series { Series }

fn series_file(folder: Path) -> Path { "{folder}/series.bin" }

pub fn create(folder: Path, chosen: Method) {
  io.make_folders(folder)
  io.save_new(
    series_file(folder),
    bytes.encode(Series(chosen)),
  ) catch io.Error { reason: :exists, .. } {
    fail error.other("that folder has a series already")
  }
}

// This needs no lock, since a save replaces the whole file at once.
pub fn load(folder: Path) -> Series {
  saved = io.read(series_file(folder)) catch io.Error { reason: :missing, .. } {
    fail error.other("there's no series in that folder. Start one with init")
  }

  bytes.try_decode<Series>(saved)
    else fail error.other("series.bin is damaged, or is from a newer version")
}

// Changes the series while other runs wait, and returns the result.
pub fn change<E>(folder: Path, is_dry_run: Bool, apply: fn(edit Series) fails E) -> Series {
  _lock = io.lock("{folder}/")
  var now = load(folder)
  apply(edit now)
  if not is_dry_run { save(folder, now) }
  now
}

pub fn save(folder: Path, now: Series) { io.save(series_file(folder), bytes.encode(now)) }
