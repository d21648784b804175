// Lemmas on how a month's outcome depends on the months around it.
part of series

proof fn later_months_change_nothing(
  months: [Provisional],
  next: Provisional,
  at: Int,
  remembered: Memory,
  rules: Rules,
) {
  require 0 <= at < months.size
  claim identical(
    outcome_at(months + [next], at, remembered, rules),
    outcome_at(months, at, remembered, rules),
  )
  decreases at

  if at > 0 {
    later_months_change_nothing(months, next, at - 1, remembered, rules)
  }
}

proof fn split_stays_right(
  was: Series,
  revision: Revision,
  months: [Provisional],
  next: Provisional,
) {
  claim every at in 0..months.size {
    if was.is_split_rightly(revision, at, months) {
      was.is_split_rightly(revision, at, months + [next])
    }
  }
}
