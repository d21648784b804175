// The index of one occupation or region. Nothing here is given any ads but that index's own.
import time { YearMonth }
import ./ads { Average, Cell, Count }
import ./chain { Index, Link }
import ./memory { Memory }
import ./revisions { Effect }

// One month of an index's own ads.
pub data Sample { month: YearMonth, averages: Map<Cell, Average> }

pub fn Sample.can_start_an_index(self, min_count: Count) -> Bool {
  @averages.values().sum(mean => mean.ads) >= min_count
}

// Where an index stands at the end of a month.
pub data Standing { has_started: Bool, index: Index, remembered: Memory }

pub fn not_started(keeps_firm_figures: Bool) -> Standing {
  Standing {
    has_started: false,
    index: chain.base_index,
    remembered: Memory { keeps_firm_figures },
  }
}

pub data Step {
  link: Link,
  ads: Int,  // counted in its groups
  next: Standing,
}

// Returns none if the index hasn't started.
pub fn Step.value(self) -> Index? {
  if @next.has_started { @next.index } else { none }
}

pub fn Standing.step(self, own: Sample, min_count: Count) -> Step {
  if not @has_started and not own.can_start_an_index(min_count) {
    return Step { link: chain.no_change, ads: 0, next: self }
  }

  measured = @remembered.measure(own.month, own.averages, min_count)
  index = measured.link.extend(@index)
  Step {
    link: measured.link,
    ads: measured.pooling.groups.sum(group => group.ad_count()),
    next: Standing { has_started: true, index, remembered: measured.next },
  }
}

// Returns a step for each month, but stops short at one that takes the index out of range.
pub fn Standing.steps(self, months: [Sample], min_count: Count) -> List<Step> {
  var steps = List<Step>()
  for own in months {
    before = steps.last()?.next else self
    step = before.step(own, min_count) catch _ { break }
    steps.push(step)
  }

  steps
}

pub type Change = created(now: Index) | removed(was: Index) | changed(Effect)

// How a month's value differs between two steps, or none if it doesn't. This standing is the
// revised one from which `now` was taken, and `old_ads` are the ads that gave `was`.
pub fn Standing.change(self, was: Step?, old_ads: Sample, now: Step, min_count: Count) -> Change? {
  if was?.value() == now.value() { return none }
  if was is not some(earlier) or not earlier.next.has_started { return :created(now.next.index) }
  if not now.next.has_started { return :removed(earlier.next.index) }

  refigured = @step(old_ads, min_count)
  :changed(revisions.split(earlier.next.index, earlier.link, @index, refigured.link, now.link))
}
