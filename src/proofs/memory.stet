// Theorems on what the method does to the index. Nothing calls them, and `stet prove` proves them.
part of memory

// Changing the weights alone never makes the index jump, and nor does a change in the mix of ads.
// `remembered` has any weights at all, and `month` may be one that renews them.
pub fn same_pay_keeps_the_index(
  remembered: Memory,
  month: YearMonth,
  averages: Map<Cell, Average>,
  rules: Rules,
  previous: Index,
) -> Bool {
  proved require every cell, now in averages {
    if remembered.figures.get(cell) is some(figure) {
      now.pay == figure.due_for(now, rules.min_count()).pay
    }
  }

  claim if succeeds { result }

  remembered.measure(month, averages, rules).link.extend(previous) == previous
}

// Whatever growth came before, a cell that's counted, or has enough ads, is remembered at its pay.
pub proof fn figures_catch_up(
  remembered: Memory,
  month: YearMonth,
  averages: Map<Cell, Average>,
  rules: Rules,
) {
  require remembered.firm_figures_meet(rules.min_count())
  claim if remembered.measure(month, averages, rules) returns measured {
    every cell, now in averages {
      if measured.pooling.counts(cell) or now.ads >= rules.min_count() {
        measured.next.figures.get(cell)?.average == now
      }
    }
  }

  // A difference from a firm figure is made up in full, since no pool dilutes it, and just once.
  claim if remembered.measure(month, averages, rules) returns measured {
    every cell, now in averages {
      if now.ads >= rules.min_count()
          and remembered.remembers(cell, month)
          and remembered.firm_figure(cell) is some(firm) {
        any group in measured.pooling.groups {
          group.scope == :cell(cell)
            and group.members.any(member => member.now == now and member.remembered == firm)
        }
      }
    }
  }

  claim if rules.edition.keeps_firm_figures
      and remembered.measure(month, averages, rules) returns measured {
    measured.next.has_nothing_to_make_up(averages, rules.min_count())
  }

  prove if remembered.measure(month, averages, rules) returns measured {
    every member in measured.pooling.too_thin {
      min(member.now.ads, member.remembered.ads) < rules.min_count()
    }
  }

  prove if remembered.measure(month, averages, rules) returns measured {
    every group in measured.pooling.groups {
      every member in group.members {
        averages.get(member.cell) == member.now and remembered.is_source_of(member, month, rules)
      }
    }
  }

  prove if remembered.measure(month, averages, rules) returns measured {
    every cell, now in averages {
      if now.ads >= rules.min_count()
          and remembered.remembers(cell, month)
          and remembered.firm_figure(cell) is not none {
        measured.pooling.counts(cell)
      }
    }
  }
}

// However much some cells make up, if no other pay changes then nor does a left-out cell's figure,
// unless its own ads replace it.
pub proof fn making_up_moves_no_left_out_figure(
  remembered: Memory,
  month: YearMonth,
  averages: Map<Cell, Average>,
  rules: Rules,
) {
  require rules.edition.confines_making_up and remembered.only_making_up_changes(averages, rules)
  claim if remembered.measure(month, averages, rules) returns measured {
    every cell, was in remembered.figures {
      if remembered.remembers(cell, month) and not measured.pooling.counts(cell) {
        now = averages.get(cell)
        measured.next.figures.get(cell) is some(figure)
          and (figure.average == was.average or figure.average == now)
          and (figure.firm == was.firm or figure.firm == now)
      }
    }
  }
}

// From then on, the index stands still for as long as those cells' pay does, however many months go
// by, whichever of them advertise, and however often the weights are renewed. A cell may have a
// difference from its firm figure to make up, so long as it stays below the minimum count.
pub fn steady_pay_keeps_the_index(
  remembered: Memory,
  steady: Map<Cell, Pay>,
  months: [(YearMonth, Map<Cell, Average>)],
  rules: Rules,
  start: Index,
) -> Bool {
  proved require remembered.agrees_with(steady)
  proved require every (_, averages) in months {
    every cell, now in averages { steady.get(cell) == now.pay }
  }

  proved require every (_, averages) in months {
    remembered.has_nothing_to_make_up(averages, rules.min_count())
  }

  claim if succeeds { result }

  var carried = copy remembered, index = start
  for (month, averages) in months {
    invariant index == start and carried.agrees_with(steady)
    invariant every cell, pay in steady {
      if carried.firm_figure(cell) is some(firm) {
        firm.pay == pay or firm.pay == remembered.firm_figure(cell)?.pay
      }
    }

    prove every cell, now in averages {
      if carried.figures.get(cell) is some(figure) {
        now.pay == figure.due_for(now, rules.min_count()).pay
      }
    }

    measured = carried.measure(month, averages, rules)
    prove measured.left_out.growth.after == measured.left_out.growth.before
    prove every group in measured.pooling.groups {
      every member in group.members { member.now.pay == member.remembered.pay }
    }

    prove every group in measured.pooling.groups {
      chain.matched_pay_now(group) == chain.matched_pay_before(group)
        and chain.matched_pay_before(group) > 0
    }

    prove every cell, _ in steady {
      if measured.next.firm_figure(cell) is some(firm) {
        averages.get(cell) == firm or firm.pay == carried.firm_figure(cell)?.pay
      }
    }

    index = measured.link.extend(index)
    carried = measured.next
  }

  index == start
}
