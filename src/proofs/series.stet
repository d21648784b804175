// Lemmas on how a month's outcome depends on the months around it.
part of series

proof fn later_months_change_nothing(
  months: [Provisional],
  next: Provisional,
  at: Int,
  remembered: Memory,
  min_count: Count,
) {
  require 0 <= at < months.size
  claim identical(
    outcome_at(months + [next], at, remembered, min_count),
    outcome_at(months, at, remembered, min_count),
  )
  decreases at

  if at > 0 {
    later_months_change_nothing(months, next, at - 1, remembered, min_count)
  }
}

proof fn split_stays_right(
  was: Series,
  revision: Revision,
  months: [Provisional],
  next: Provisional,
) {
  claim every at in 0..months.size {
    if was.is_split_rightly(revision, at, months) {
      was.is_split_rightly(revision, at, months + [next])
    }
  }
}
