// The kinds of series that earlier releases saved, oldest first. Each also lacks all that's listed
// below it. Comments elsewhere use these names, and older_series/ has samples of each for the
// tests.
//
// Saved before checksums
//   The months that were final then have no `seals`, and their late rows aren't in `settled`.
// Saved before firm figures
//   Its edition is `original`, for life. A row's id may have non-breaking spaces around it.
// Saved before the breakdown
//   Occupations and regions have no values for the months that were final then, and a provisional
//   month may already take one of their indexes out of range.
// Saved before confined making up
//   Its edition is `firm_figures` at best, for life. It has no `latest_header` until it takes in a
//   file for its latest month.
// Saved before editions
//   It lacks nothing, but has flags in place of `rules`. So it's read as a SeriesV1, and upgraded.
part of series

data SeriesV1 {
  method: Method,
  finals: List<Point> = [],
  provisional: List<Provisional> = [],
  revisions: List<Revision> = [],
  remembered: MemoryV1 = MemoryV1 {},
  seals: List<Seal> = [],
  settled: List<Entry> = [],
  breakdown: Breakdown = Breakdown(),
  latest_header: Header? = none,
  reads_strictly: Bool = false,  // always the same as confines_making_up
}

pub SeriesV1 is Bytes

data MemoryV1 {
  figures: Map<Cell, Figure> = Map(),
  keeps_firm_figures: Bool = false,
  confines_making_up: Bool = false,
}

fn MemoryV1.edition(self) -> Edition {
  if @confines_making_up { return :confined_making_up }
  if @keeps_firm_figures { :firm_figures } else { :original }
}

fn upgraded(take saved: SeriesV1) -> Series {
  Series {
    rules: Rules { method: saved.method, edition: saved.remembered.edition() },
    finals: take saved.finals,
    provisional: take saved.provisional,
    revisions: take saved.revisions,
    remembered: Memory { figures: take saved.remembered.figures },
    seals: take saved.seals,
    settled: take saved.settled,
    breakdown: take saved.breakdown,
    latest_header: take saved.latest_header,
  }
}
