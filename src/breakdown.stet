// The indexes of all the occupations and regions. Only their final values are saved. Provisional
// ones are worked out from the open months' ads, so a series that was saved without any has them
// too.
import bytes { Bytes }
import time { YearMonth }
import ./ads { Average, Cell, Count }
import ./chain { Index }
import ./subindex { Change, Sample, Standing, Step }

pub type Kind = occupation | region

// What an index is of.
pub data Subject { kind: Kind, name: Text }

fn Kind.subject_of(self, cell: Cell) -> Subject {
  match self {
    :occupation => Subject { kind: self, name: cell.occupation }
    :region => Subject { kind: self, name: cell.region }
  }
}

// A month's cells, each listed under its occupation and again under its region.
pub data SplitMonth { month: YearMonth, by_subject: Map<Subject, Map<Cell, Average>> }

pub fn split(month: YearMonth, averages: Map<Cell, Average>) -> SplitMonth {
  var by_subject = Map<Subject, Map<Cell, Average>>()
  for cell, mean in averages {
    for kind in Kind.all {
      by_subject.get_or_insert(kind.subject_of(cell), Map()).put(cell, mean)
    }
  }

  SplitMonth { month, by_subject }
}

fn SplitMonth.sample_of(self, subject: Subject) -> Sample {
  Sample { month: @month, averages: @by_subject.get(subject) else Map() }
}

// What these indexes take from their series.
pub data Rules { min_count: Count, keeps_firm_figures: Bool }

pub data Value { subject: Subject, month: YearMonth, index: Index, ads: Int }

pub data Revision {
  subject: Subject,
  month: YearMonth,
  file: YearMonth,         // the file that caused it
  reported_in: YearMonth,  // the latest month at the time
  change: Change,
}

pub data OutOfRange { subject: Subject, month: YearMonth }

pub OutOfRange is Shown {
  fn text(self) -> Text {
    "pay changes too much in the ads of {@month} for the index of the {@subject.kind.name} \"{@subject.name}\" to be worked out"
  }
}

pub type Breakdown {
  pub readonly finals: List<Value> = [],
  pub readonly revisions: List<Revision> = [],
  // Those that have started, as they stood before the first provisional month.
  standings: Map<Subject, Standing> = Map(),
}

pub Breakdown is Bytes

pub fn Breakdown.new() -> Breakdown { Breakdown {} }

fn Breakdown.standing_of(self, subject: Subject, rules: Rules) -> Standing {
  @standings.get(subject) else subindex.not_started(rules.keeps_firm_figures)
}

// Those that have an index by the end of these months.
fn Breakdown.subjects(self, months: [SplitMonth], rules: Rules) -> Set<Subject> {
  var subjects = Set.of(@standings.keys())
  for month in months {
    for subject, _ in month.by_subject {
      if month.sample_of(subject).can_start_an_index(rules.min_count) { subjects.add(subject) }
    }
  }

  subjects
}

// Returns a step for each of the months that follow the final ones.
fn Breakdown.steps_of(self, subject: Subject, months: [SplitMonth], rules: Rules) -> List<Step> {
  own = months.map(month => month.sample_of(subject))
  steps = @standing_of(subject, rules).steps(own, rules.min_count)
  if months.get(steps.size) is some(wild) { fail OutOfRange { subject, month: wild.month } }
  steps
}

// Every value, final or provisional, by name and then by month.
pub fn Breakdown.values(self, kind: Kind, open: [SplitMonth], rules: Rules) -> List<Value> {
  var values = @finals.filter(value => value.subject.kind == kind)
  for subject in @subjects(open, rules) {
    if subject.kind != kind { continue }
    for at, step in @steps_of(subject, open, rules) {
      index = step.value() else continue
      values.push(Value { subject, month: open[at].month, index, ads: step.ads })
    }
  }

  values.sort_by(value => value.subject.name)
  values
}

// Records what a file did to the provisional values, given the open months before and after it.
pub fn Breakdown.revise(
  edit self,
  file: YearMonth,
  was: [SplitMonth],
  now: [SplitMonth],
  rules: Rules,
) {
  require was.size <= now.size

  var found = List<Revision>()
  for subject in @subjects(was, rules).union(@subjects(now, rules)) {
    start = @standing_of(subject, rules)
    old_ads = was.map(month => month.sample_of(subject))

    // These only stop short in a series that an earlier release saved, which a file may yet mend.
    old_steps = start.steps(old_ads, rules.min_count)
    steps = @steps_of(subject, now, rules)
    for at, own in old_ads {
      before = steps.get(at - 1)?.next else start
      change = before.change(old_steps.get(at), own, steps[at], rules.min_count) catch _ {
        fail OutOfRange { subject, month: own.month }
      }

      if change is some(made) {
        found.push(Revision {
          subject,
          month: own.month,
          file,
          reported_in: now[now.size - 1].month,
          change: made,
        })
      }
    }
  }

  found.sort_by(revision => revision.subject.name)
  @revisions.append(found)
}

// Fixes the values of the oldest provisional month.
pub fn Breakdown.finalize(edit self, oldest: SplitMonth, rules: Rules) {
  var finals = List<Value>(), standings = Map<Subject, Standing>()
  for subject in @subjects([oldest], rules) {
    step = @standing_of(subject, rules).step(oldest.sample_of(subject), rules.min_count) catch _ {
      fail OutOfRange { subject, month: oldest.month }
    }

    finals.push(Value { subject, month: oldest.month, index: step.next.index, ads: step.ads })
    standings[subject] = step.next
  }

  @finals.append(finals)
  @standings = standings
}
