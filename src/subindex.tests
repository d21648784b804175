import ./ads { Ad, Pay }
import ./helpers { in_2026 }

// Each month lists its nurses' ads, by their region and pay. The first is January 2026.
fn samples(months: [List<(Text, Pay)>]) -> List<Sample> {
  List.filled_by(months.size, at => Sample {
    month: in_2026(1).plus_months(at) else panic("it's soon"),
    averages: ads.average_by_cell(months[at].map(((region, pay)) => Ad {
      cell: Cell { occupation: "nurse", region },
      pay,
    })),
  })
}

fn steps_of(months: [List<(Text, Pay)>]) -> List<Step> {
  not_started(keeps_firm_figures: true).steps(samples(months), min_count: 2)
}

test "an index starts when all its regions have the minimum count, and earlier ads play no part" {
  steps = steps_of([
    [("nsw", 50_000)],
    [("wa", 100_000), ("vic", 100_000)],
    [("wa", 110_000), ("vic", 110_000), ("nsw", 90_000)],
  ])
  expect steps.map(step => step.value()) == [none, 100, 110]
  expect steps.map(step => step.ads) == [0, 0, 2]
}

test "an index is carried forward, even after all its figures have been forgotten" {
  var months: List<List<(Text, Pay)>> = [
    [("wa", 100_000), ("wa", 100_000)],
    [("wa", 110_000), ("wa", 110_000)],
  ]
  months.grow_to(26, [])

  // It has started, so these set figures though each is too few to start it.
  months.push([("wa", 50_000)])
  months.push([("vic", 50_000)])
  months.push([("wa", 55_000), ("vic", 55_000)])

  steps = steps_of(months)
  expect steps[1..28].all(step => step.value() == 110)
  expect steps[2..28].all(step => step.ads == 0)
  expect steps[28].value() == 121
}

test "the steps stop at a month that takes the index out of range" {
  steps = steps_of([[("wa", 100_000_000), ("wa", 100_000_000)], [("wa", 0.01), ("wa", 0.01)], []])
  expect steps.map(step => step.value()) == [100]
}
