// The indexes of all the occupations and regions. Only their final values are saved. Provisional
// ones are worked out from the open months' ads, so a series saved before the breakdown has them
// too.
import bytes { Bytes }
import time { YearMonth }
import ./ads { Average, Cell }
import ./chain { Index }
import ./rules { Rules }
import ./subindex { Change, Sample, Standing, Step }

pub type Kind = occupation | region

// What an index is of.
pub data Subject { kind: Kind, name: Text }

pub spec fn Subject.covers(self, cell: Cell) -> Bool {
  @name == if @kind is :occupation { cell.occupation } else { cell.region }
}

// A month's cells, each listed under its occupation and again under its region.
pub data MonthBySubject { month: YearMonth, by_subject: Map<Subject, Map<Cell, Average>> }

pub fn by_subject(month: YearMonth, averages: Map<Cell, Average>) -> MonthBySubject {
  // An index is given all of its own cells, and no others.
  claim result.month == month
  claim every subject: Subject {
    every cell: Cell {
      result.sample_of(subject).averages.get(cell)
        == if subject.covers(cell) { averages.get(cell) } else { none }
    }
  }

  var by_subject = Map<Subject, Map<Cell, Average>>()
  for cell, mean in averages {
    invariant every subject: Subject {
      every other: Cell {
        by_subject.get(subject)?.get(other)
          == if subject.covers(other) and not _rest.has(other) { averages.get(other) } else { none }
      }
    }

    by_subject.get_or_insert(Subject { kind: :occupation, name: cell.occupation }, Map())
      .put(cell, mean)
    by_subject.get_or_insert(Subject { kind: :region, name: cell.region }, Map()).put(cell, mean)
  }

  MonthBySubject { month, by_subject }
}

fn MonthBySubject.sample_of(self, subject: Subject) -> Sample {
  Sample { month: @month, averages: @by_subject.get(subject) else Map() }
}

pub data Value { subject: Subject, month: YearMonth, index: Index, ads: Int }

pub data Revision {
  subject: Subject,
  month: YearMonth,
  file: YearMonth,         // the file that caused it
  reported_in: YearMonth,  // the latest month at the time
  change: Change,
}

pub data OutOfRange { subject: Subject, month: YearMonth }

pub OutOfRange is Shown {
  fn text(self) -> Text {
    "pay changes too much in the ads of {@month} for the index of the {@subject.kind.name} \"{@subject.name}\" to be worked out"
  }
}

pub type Breakdown {
  pub readonly finals: List<Value> = [],
  pub readonly revisions: List<Revision> = [],
  // Those that have started, as they stood before the first provisional month.
  standings: Map<Subject, Standing> = Map(),
}

pub Breakdown is Bytes

pub fn Breakdown.new() -> Breakdown { Breakdown {} }

fn Breakdown.standing_of(self, subject: Subject) -> Standing {
  @standings.get(subject) else subindex.not_started
}

// An index's step in an open month. It depends on that index's own standing and samples alone.
pub spec fn Breakdown.step_at(
  self,
  subject: Subject,
  open: [MonthBySubject],
  at: Int,
  rules: Rules,
) -> Step? {
  @standing_of(subject).step_at(open.map(month => month.sample_of(subject)), at, rules)
}

pub spec fn Breakdown.value_at(
  self,
  subject: Subject,
  open: [MonthBySubject],
  at: Int,
  rules: Rules,
) -> Value? {
  step = try @step_at(subject, open, at, rules)
  Value { subject, month: (try open.get(at)).month, index: try step.value(), ads: step.ads }
}

// Those that have an index by the end of these months.
fn Breakdown.subjects(self, months: [MonthBySubject], rules: Rules) -> Set<Subject> {
  claim every subject: Subject {
    result.has(subject)
      == (@standings.has(subject) or any month in months {
        month.sample_of(subject).can_start_an_index(rules.min_count())
      })
  }

  claim every subject: Subject {
    every at in 0..months.size {
      result.has(subject) or @step_at(subject, months, at, rules)?.value() is none
    }
  } by {
    subindex.too_few_ads_start_nothing(
      @standing_of(subject),
      months.map(month => month.sample_of(subject)),
      at,
      rules,
    )
  }

  var subjects = Set.of(@standings.keys())
  for month in months {
    for subject, _ in month.by_subject {
      if month.sample_of(subject).can_start_an_index(rules.min_count()) { subjects.add(subject) }
    }
  }

  subjects
}

// Returns a step for each of the months that follow the final ones.
fn Breakdown.steps_of(
  self,
  subject: Subject,
  months: [MonthBySubject],
  rules: Rules,
) -> List<Step> {
  claim if succeeds {
    result.size == months.size
      and every at, step in result { identical(@step_at(subject, months, at, rules), some(step)) }
  }

  own = months.map(month => month.sample_of(subject))
  steps = @standing_of(subject).steps(own, rules)
  if months.get(steps.size) is some(wild) { fail OutOfRange { subject, month: wild.month } }
  steps
}

// Every value, final or provisional, by name and then by month.
pub fn Breakdown.values(self, kind: Kind, open: [MonthBySubject], rules: Rules) -> List<Value> {
  claim if succeeds {
    every value: Value {
      result.has(value)
        == (value.subject.kind == kind
          and (@finals.has(value)
            or any at in 0..open.size { @value_at(value.subject, open, at, rules) == value }))
    }
  }

  var values = @finals.filter(value => value.subject.kind == kind)
  subjects = @subjects(open, rules).keys()
  for done, subject in subjects {
    invariant every value: Value {
      values.has(value)
        == (value.subject.kind == kind
          and (@finals.has(value)
            or (subjects[..done].has(value.subject)
              and any at in 0..open.size { @value_at(value.subject, open, at, rules) == value })))
    }

    if subject.kind == kind { values.append(@open_values(subject, open, rules)) }
  }

  values.sort_by(value => value.subject.name)
  values
}

fn Breakdown.open_values(
  self,
  subject: Subject,
  open: [MonthBySubject],
  rules: Rules,
) -> List<Value> {
  claim if succeeds {
    every value: Value {
      result.has(value) == any at in 0..open.size { @value_at(subject, open, at, rules) == value }
    }
  }

  var values = List<Value>()
  for at, step in @steps_of(subject, open, rules) {
    invariant every value: Value {
      values.has(value) == any done in 0..at { @value_at(subject, open, done, rules) == value }
    }

    index = step.value() else continue
    values.push(Value { subject, month: open[at].month, index, ads: step.ads })
  }

  values
}

pub spec fn Breakdown.is_reported(
  self,
  subject: Subject,
  at: Int,
  was: [MonthBySubject],
  now: [MonthBySubject],
  rules: Rules,
  recorded: [Revision],
) -> Bool {
  from = @step_at(subject, was, at, rules)?.value()
  to = @step_at(subject, now, at, rules)?.value()
  from == to or any revision in recorded {
    revision.subject == subject
      and revision.month == was.get(at)?.month
      and revision.reported_in == now.last()?.month
      and revision.change.leads(from, to)
  }
}

// Records what a file did to the provisional values, given the open months before and after it.
pub fn Breakdown.revise(
  edit self,
  file: YearMonth,
  was: [MonthBySubject],
  now: [MonthBySubject],
  rules: Rules,
) {
  require was.size <= now.size
  claim if fails { identical(self, old self) }
  claim identical(self, Breakdown { ..old self, revisions: @revisions })
  claim (old @revisions).is_prefix_of(@revisions)

  // No value changes, appears or goes without a new revision.
  claim if succeeds {
    every subject: Subject {
      every at in 0..was.size {
        (old self).is_reported(subject, at, was, now, rules, @revisions[(old @revisions).size..])
      }
    }
  }

  var found = List<Revision>()
  subjects =
    @subjects(was, rules).union(@subjects(now, rules)).keys().sorted_by(subject => subject.name)
  for done, subject in subjects {
    invariant every other in subjects[..done] {
      every at in 0..was.size { @is_reported(other, at, was, now, rules, found) }
    }

    found.append(@revisions_of(subject, file, was, now, rules))
  }

  // Any other subject has no value before or after, and so has nothing to report.
  prove every subject: Subject {
    every at in 0..was.size { @is_reported(subject, at, was, now, rules, found) }
  }

  @revisions.extend(found)
}

fn Breakdown.revisions_of(
  self,
  subject: Subject,
  file: YearMonth,
  was: [MonthBySubject],
  now: [MonthBySubject],
  rules: Rules,
) -> List<Revision> {
  require was.size <= now.size
  claim if succeeds {
    every at in 0..was.size { @is_reported(subject, at, was, now, rules, result) }
  }

  start = @standing_of(subject)
  old_ads = was.map(month => month.sample_of(subject))

  // These only stop short in a series saved before the breakdown, which a file may yet mend.
  old_steps = start.steps(old_ads, rules)
  steps = @steps_of(subject, now, rules)
  var found = List<Revision>()
  for at, own in old_ads {
    invariant every done in 0..at { @is_reported(subject, done, was, now, rules, found) }

    before = steps.get(at - 1)?.next else start
    compared = before.change(old_steps.get(at), own, steps[at], rules) catch _ {
      fail OutOfRange { subject, month: own.month }
    }

    change = compared else continue
    reported_in = now[now.size - 1].month
    found.push(Revision { subject, month: own.month, file, reported_in, change })
  }

  found
}

// Fixes the values of the oldest provisional month.
pub fn Breakdown.finalize(edit self, oldest: MonthBySubject, rules: Rules) {
  claim if fails { identical(self, old self) }
  claim @revisions == old @revisions and (old @finals).is_prefix_of(@finals)
  claim every value in @finals[(old @finals).size..] { value.month == oldest.month }

  // The values that become final are those that were published, and each index goes on from there.
  claim if succeeds {
    every value: Value {
      @finals[(old @finals).size..].has(value)
        == ((old self).value_at(value.subject, [oldest], 0, rules) == value)
    }
  }

  claim if succeeds {
    every subject: Subject {
      if (old self).step_at(subject, [oldest], 0, rules) is some(step) {
        identical(@standing_of(subject), step.next)
      }
    }
  }

  var finals = List<Value>(), standings = Map<Subject, Standing>()
  subjects = @subjects([oldest], rules).keys()
  for done, subject in subjects {
    invariant every value: Value {
      finals.has(value)
        == (subjects[..done].has(value.subject)
          and @value_at(value.subject, [oldest], 0, rules) == value)
    }

    invariant every other: Subject { standings.has(other) == subjects[..done].has(other) }
    invariant every other in subjects[..done] {
      if @step_at(other, [oldest], 0, rules) is some(taken) {
        identical(standings.get(other), some(taken.next))
      }
    }

    step = @standing_of(subject).known_step(oldest.sample_of(subject), rules)
      else fail OutOfRange { subject, month: oldest.month }
    if step.value() is some(index) {
      finals.push(Value { subject, month: oldest.month, index, ads: step.ads })
    }

    standings[subject] = step.next
  }

  @finals.append(finals)
  @standings = standings
}
