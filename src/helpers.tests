import bytes
import time { YearMonth }
import ./chain { Index }
import ./feed { AdFile }
import ./method { Method }
import ./series { Series }

pub fn in_2026(month: Int) -> YearMonth { YearMonth { year: 2026, month } }

// Each line is an id, the month of 2026 that it was posted in, an occupation and a salary.
pub fn ad_file(lines: [Str]) -> Text {
  var text = "id,posted,occupation,region,salary\n"
  for line in lines {
    [id, month, occupation, salary] = line.split(' ').list() else panic("a line has four parts")
    text += "{id},2026-{month}-15,{occupation},WA,{salary}\n"
  }

  text
}

pub fn file_for(month: Int, lines: [Str]) -> AdFile {
  feed.parse(ad_file(lines), in_2026(month), Method {})
}

pub fn indexes(published: Series) -> List<Index> { published.points().map(point => point.index) }

// As it was saved before making up was confined, with a minimum count of 3 and no months.
const older_series_file: [u8] = embed "before_confined_making_up/empty.bin"

pub fn older_series() -> Series {
  bytes.try_decode<Series>(older_series_file[32..]) else panic("it follows its checksum")
}
