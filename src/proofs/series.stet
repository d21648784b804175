// Lemmas on how a month's outcome depends on the months around it.
part of series

proof fn later_months_change_nothing(
  months: [Provisional],
  next: Provisional,
  at: Int,
  remembered: Memory,
  rules: Rules,
) {
  require 0 <= at < months.size
  claim identical(
    outcome_at(months + [next], at, remembered, rules),
    outcome_at(months, at, remembered, rules),
  )
  decreases at

  if at > 0 {
    later_months_change_nothing(months, next, at - 1, remembered, rules)
  }
}

proof fn one_more_month(
  series: Series,
  months: [Provisional],
  outcomes: [Outcome],
  next: Provisional,
  worked: Outcome,
) {
  require series.are_outcomes_of(outcomes, months) and series.are_chained(months)

  spec figures = outcomes.last()?.measured.next else series.remembered
  spec previous = months.last()?.point.index else series.finals.last()?.index else 100

  require identical(known_outcome(next.point.month, next.rows, figures, series.rules), some(worked))
  require worked.measured.link.takes(previous, next.point.index)

  claim series.are_outcomes_of(outcomes + [worked], months + [next])
  claim series.are_chained(months + [next])

  prove every at in 0..months.size {
    identical(
      outcome_at(months + [next], at, series.remembered, series.rules),
      outcome_at(months, at, series.remembered, series.rules),
    )
  } by {
    later_months_change_nothing(months, next, at, series.remembered, series.rules)
  }

  prove identical(
    outcome_at(months + [next], months.size, series.remembered, series.rules),
    some(worked),
  )
}
