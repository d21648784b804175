import ./ads { Ad, Pay }
import ./helpers { in_2026 }
import ./method { Method }

const two_or_more = Rules.newest(Method { min_count: 2 })

// Each month lists its nurses' ads, by their region and pay. The first is January 2026.
fn samples(months: [List<(Text, Pay)>]) -> List<Sample> {
  List.filled_by(months.size, at => Sample {
    month: in_2026(1).plus_months(at) else panic("it's soon"),
    averages: ads.average_by_cell(months[at].map(((region, pay)) => Ad {
      cell: Cell { occupation: "nurse", region },
      pay,
    })),
  })
}

fn steps_of(months: [List<(Text, Pay)>]) -> List<Step> {
  not_started.steps(samples(months), two_or_more)
}

test "an index starts when all its regions have the minimum count, and earlier ads play no part" {
  steps = steps_of([
    [("nsw", 50_000)],
    [("wa", 100_000), ("vic", 100_000)],
    [("wa", 110_000), ("vic", 110_000), ("nsw", 90_000)],
  ])
  expect steps.map(step => step.value()) == [none, 100, 110]
  expect steps.map(step => step.ads) == [0, 0, 2]
}

test "an index is carried forward, even after all its figures have been forgotten" {
  var months: List<List<(Text, Pay)>> = [
    [("wa", 100_000), ("wa", 100_000)],
    [("wa", 110_000), ("wa", 110_000)],
  ]
  months.grow_to(26, [])

  // It has started, so these set figures though each is too few to start it.
  months.push([("wa", 50_000)])
  months.push([("vic", 50_000)])
  months.push([("wa", 55_000), ("vic", 55_000)])

  steps = steps_of(months)
  expect steps[1..28].all(step => step.value() == 110)
  expect steps[2..28].all(step => step.ads == 0)
  expect steps[28].value() == 121
}

test "the steps stop at a month that takes the index out of range" {
  steps = steps_of([[("wa", 100_000_000), ("wa", 100_000_000)], [("wa", 0.01), ("wa", 0.01)], []])
  expect steps.map(step => step.value()) == [100]
}

// The change to the last of these months.
fn change_between(was: [List<(Text, Pay)>], now: [List<(Text, Pay)>]) -> Change? {
  last = was.size - 1
  steps = steps_of(now)
  before = steps.get(last - 1)?.next else not_started
  before.change(steps_of(was).get(last), samples(was)[last], steps[last], two_or_more)
}

fn two_at(pay: Pay) -> List<(Text, Pay)> { [("wa", pay), ("wa", pay)] }

fn causes(change: Change?) -> List<chain.Points> {
  some(:changed(effect)) = change else panic("the value changed")
  [effect.from_level, effect.from_figures, effect.from_ads]
}

test "a value is created or removed when its start is, and other ads may leave it the same" {
  expect change_between([[]], [two_at(90_000)]) == :created(100)
  expect change_between([two_at(90_000), two_at(99_000)], [[], []]) == :removed(110)
  expect change_between([two_at(90_000)], [two_at(80_000)]) is none
  expect change_between([[]], [[("wa", 80_000)]]) is none
}

test "when a start moves, the index that hasn't started is taken as 100 with no figures" {
  short = [[], two_at(110_000)]
  expect causes(change_between(short, [two_at(100_000), two_at(121_000)])) == [0, 10, 11]

  long = [two_at(100_000), two_at(110_000), two_at(132_000)]
  expect causes(change_between(long, [[], [], two_at(132_000)])) == [-12, -20, 0]
}
