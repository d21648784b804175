// A lemma for the loop in `Series.chained`: adding a month leaves those before it as they were.
part of series

proof fn one_more_month(
  series: Series,
  months: [Provisional],
  outcomes: [Outcome],
  next: Provisional,
  worked: Outcome,
) {
  require series.are_outcomes_of(outcomes, months) and series.are_chained(months)

  spec figures = outcomes.last()?.measured.next else series.remembered
  spec previous = months.last()?.point.index else series.finals.last()?.index else 100

  require identical(known_outcome(next.point.month, next.rows, figures, series.rules), some(worked))
  require worked.measured.link.takes(previous, next.point.index)

  claim series.are_outcomes_of(outcomes + [worked], months + [next])
  claim series.are_chained(months + [next])
}
