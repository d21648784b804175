// The index of one occupation or region. Nothing here is given any ads but that index's own.
import time { YearMonth }
import ./ads { Average, Cell, Count }
import ./chain { Index, Link }
import ./memory { Memory }
import ./revisions { Effect }
import ./rules { Rules }

// One month of an index's own ads.
pub data Sample { month: YearMonth, averages: Map<Cell, Average> }

pub fn Sample.can_start_an_index(self, min_count: Count) -> Bool {
  @averages.values().sum(mean => mean.ads) >= min_count
}

// Where an index stands at the end of a month.
pub data Standing { has_started: Bool, index: Index, remembered: Memory }

pub const not_started = Standing {
  has_started: false,
  index: chain.base_index,
  remembered: Memory {},
}

pub data Step {
  link: Link,
  ads: Int,  // counted in its groups
  next: Standing,
}

// Returns none if the index hasn't started.
pub fn Step.value(self) -> Index? {
  if @next.has_started { @next.index } else { none }
}

pub spec fn Step.is_chained_onto(self, previous: Index) -> Bool {
  not @next.has_started or (@link.extend(previous) returns index and index == @next.index)
}

pub fn Standing.step(self, own: Sample, rules: Rules) -> Step {
  // It starts with the minimum count, and never stops. Until then, its ads leave no trace.
  claim if succeeds {
    result.next.has_started
      == (@has_started or own.averages.values().sum(mean => mean.ads) >= rules.min_count())
  }

  claim if succeeds and not result.next.has_started { identical(result.next, self) }
  claim if succeeds and @remembered.figures.is_empty() {
    result.next.index == @index and result.ads == 0
  }

  // From then on it's measured as the headline is, so all that's claimed of `measure` holds for it.
  claim if succeeds and result.next.has_started {
    @remembered.measure(own.month, own.averages, rules) returns measured
      and result.link == measured.link
      and identical(result.next.remembered, measured.next)
      and result.ads
        == measured.pooling.groups.sum(group => group.members.sum(member => member.now.ads))
  }

  claim if succeeds { result.is_chained_onto(@index) }

  // Neither weights nor a handful of ads can move it.
  claim if succeeds and @remembered.no_pay_fell(own.averages, rules.min_count()) {
    result.next.index >= @index
  }

  claim if succeeds and @remembered.no_pay_rose(own.averages, rules.min_count()) {
    result.next.index <= @index
  }

  claim if succeeds and result.ads < rules.min_count() {
    result.ads == 0 and result.next.index == @index
  }

  if not @has_started and not own.can_start_an_index(rules.min_count()) {
    return Step { link: chain.no_change, ads: 0, next: self }
  }

  measured = @remembered.measure(own.month, own.averages, rules)

  // One group is enough to reach the minimum count.
  prove if measured.pooling.groups.first() is some(first) {
    rules.min_count()
      <= first.members.sum(member => member.now.ads)
      <= measured.pooling.groups.sum(group => group.members.sum(member => member.now.ads))
  }

  index = measured.link.extend(@index)
  Step {
    link: measured.link,
    ads: measured.pooling.groups.sum(group => group.ad_count()),
    next: Standing { has_started: true, index, remembered: measured.next },
  }
}

// Returns none if the month takes the index out of range.
pub fn Standing.known_step(self, own: Sample, rules: Rules) -> Step? {
  @step(own, rules) catch _ { return none }
}

// Each month's step is taken from where the one before it left the index.
pub spec fn Standing.step_at(self, months: [Sample], at: Int, rules: Rules) -> Step? {
  decreases at

  own = try months.get(at)
  before = if at == 0 { self } else { (try @step_at(months, at - 1, rules)).next }
  before.known_step(own, rules)
}

pub proof fn too_few_ads_start_nothing(start: Standing, months: [Sample], at: Int, rules: Rules) {
  claim if not start.has_started
      and months.all(own => not own.can_start_an_index(rules.min_count()))
      and start.step_at(months, at, rules) is some(step) {
    identical(step.next, start)
  }

  decreases at

  if at > 0 { too_few_ads_start_nothing(start, months, at - 1, rules) }
}

// Returns a step for each month, but stops short at one that takes the index out of range.
pub fn Standing.steps(self, months: [Sample], rules: Rules) -> List<Step> {
  claim result.size <= months.size
  claim every at in 0..months.size { identical(result.get(at), @step_at(months, at, rules)) }

  var steps = List<Step>()
  for own in months {
    before = steps.last()?.next else self
    step = before.known_step(own, rules) else break
    steps.push(step)
  }

  steps
}

pub type Change = created(now: Index) | removed(was: Index) | changed(Effect)

// Whether this leads from one value to the other, by causes that add up.
pub spec fn Change.leads(self, from: Index?, to: Index?) -> Bool {
  match self {
    :created(now) => from is none and to == now
    :removed(was) => from == was and to is none
    :changed(effect) => from == effect.was
      and to == effect.now
      and effect.now.units
        == effect.was.units
          + effect.from_level.units
          + effect.from_figures.units
          + effect.from_ads.units
  }
}

// How a month's value differs between two steps, or none if it doesn't. This standing is the
// revised one from which `now` was taken, and `old_ads` are the ads that gave `was`.
pub fn Standing.change(self, was: Step?, old_ads: Sample, now: Step, rules: Rules) -> Change? {
  proved require now.is_chained_onto(@index)
  claim if succeeds { (result is none) == (was?.value() == now.value()) }
  claim if succeeds and result is some(change) { change.leads(was?.value(), now.value()) }
  claim if succeeds and result is some(:changed(effect)) {
    was is some(earlier)
      and @known_step(old_ads, rules) is some(refigured)
      and effect.is_split_by(@index, earlier.link, refigured.link, now.link)
  }

  if was?.value() == now.value() { return none }
  if was is not some(earlier) or not earlier.next.has_started { return :created(now.next.index) }
  if not now.next.has_started { return :removed(earlier.next.index) }

  refigured = @step(old_ads, rules)
  :changed(revisions.split(earlier.next.index, earlier.link, @index, refigured.link, now.link))
}
