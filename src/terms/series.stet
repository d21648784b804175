// The terms in which the series' claims are stated. None of this runs.
part of series

pub spec fn Series.history(self) -> [Point] { @finals + @provisional.map(open => open.point) }

pub spec fn Series.firm_figures_meet_minimum(self) -> Bool {
  @remembered.firm_figures_meet(@rules.min_count())
}

pub spec fn keeps_finals(was: Series, now: Series) -> Bool {
  (every at, point in was.finals { now.finals.get(at) == point })
    and was.seals.is_prefix_of(now.seals)
    and keeps_final_breakdown(was, now)
}

// An occupation's or region's final values stay, and it only gains one as that month becomes final.
spec fn keeps_final_breakdown(was: Series, now: Series) -> Bool {
  was.breakdown.finals.is_prefix_of(now.breakdown.finals)
    and every at in was.breakdown.finals.size..now.breakdown.finals.size {
      any later in was.finals.size..now.finals.size {
        now.finals[later].month == now.breakdown.finals[at].month
      }
    }
}

// Each provisional value is the one before it times its month's link. That link is measured from
// the month's own rows, against the figures that the month before left, by the series' own rules.
pub spec fn Series.is_chained(self) -> Bool { @are_chained(@provisional) }

spec fn Series.are_chained(self, months: [Provisional]) -> Bool {
  every at, open in months {
    outcome_at(months, at, @remembered, @rules) is some(worked)
      and worked.measured.link.takes(
        if at == 0 { @finals.last()?.index else 100 } else { months[at - 1].point.index },
        open.point.index,
      )
  }
}

pub spec fn Series.are_outcomes_of(self, outcomes: [Outcome], months: [Provisional]) -> Bool {
  outcomes.size == months.size and every at, worked in outcomes {
    identical(outcome_at(months, at, @remembered, @rules), some(worked))
  }
}

spec fn Series.are_links(self, links: [Link]) -> Bool {
  links.size == @provisional.size and every at, link in links {
    outcome_at(@provisional, at, @remembered, @rules)?.measured.link == link
  }
}

// This says more than `are_chained`, which leaves open which way an exact half is rounded.
spec fn Series.are_extended_by(self, outcomes: [Outcome], months: [Provisional]) -> Bool {
  every at, open in months {
    outcomes.get(at) is some(worked)
      and worked.measured.link.extend(@index_before(months, at)) returns index
      and index == open.point.index
  }
}

spec fn outcome_at(months: [Provisional], at: Int, remembered: Memory, rules: Rules) -> Outcome? {
  decreases at

  open = try months.get(at)
  figures = if at == 0 {
    remembered
  } else {
    (try outcome_at(months, at - 1, remembered, rules)).measured.next
  }

  known_outcome(open.point.month, open.rows, figures, rules)
}

// Every value that differs from what it was has a new revision, which the latest report will show.
pub spec fn reports_changes(was: Series, now: Series) -> Bool {
  was.revisions.is_prefix_of(now.revisions)
    and was.breakdown.revisions.is_prefix_of(now.breakdown.revisions)
    and every at, point in was.history() {
      now.history().get(at) is some(revised)
        and is_reported(
          point,
          revised,
          now.revisions[was.revisions.size..],
          now.history().last()?.month,
        )
    }
}

pub spec fn is_reported(was: Point, now: Point, recorded: [Revision], latest: YearMonth?) -> Bool {
  now.month == was.month
    and (now.index == was.index or any revision in recorded {
      revision.month == was.month
        and revision.reported_in == latest
        and revision.effect.was == was.index
        and revision.effect.now == now.index
    })
}

// Whether a revision's causes are those by which the open month at `at` comes to be as in `now`.
spec fn Series.is_split_rightly(self, revision: Revision, at: Int, now: [Provisional]) -> Bool {
  earlier = @provisional.get(at) else return false
  old_outcome = outcome_at(@provisional, at, @remembered, @rules) else return false
  new_outcome = outcome_at(now, at, @remembered, @rules) else return false
  new_month = now.get(at) else return false
  figures = outcome_at(now, at - 1, @remembered, @rules)?.measured.next else @remembered
  refigured = known_outcome(revision.month, earlier.rows, figures, @rules) else return false
  previous = now.get(at - 1)?.point.index else @finals.last()?.index else 100
  revision.month == earlier.point.month
    and revision.effect.was == earlier.point.index
    and revision.effect.now == new_month.point.index
    and revision.effect.is_split_by(
      previous, old_outcome.measured.link, refigured.measured.link, new_outcome.measured.link,
    )
}

// For claims, whose recursions can't make a call that may fail.
fn known_outcome(month: YearMonth, filed: [Row], remembered: Memory, rules: Rules) -> Outcome? {
  outcome.work_out(month, filed, remembered, rules) catch _ { return none }
}

pub spec fn Series.has_filed(
  self,
  was: Series,
  file: YearMonth,
  entries: [Entry],
  open_months: [YearMonth],
) -> Bool {
  @provisional.size == open_months.size and every at, open in @provisional {
    open.point.month == open_months[at]
      and filing.is_refiled(
        open.rows,
        open_months[at],
        was.provisional.get(at),
        file,
        entries,
        open_months,
      )
  }
}
