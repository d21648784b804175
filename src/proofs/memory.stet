// Theorems on what the method does to the index. Nothing calls them, and `stet prove` proves them.
part of memory

// Changing the weights alone never makes the index jump, and nor does a change in the mix of ads.
// `remembered` has any weights at all, and `month` may be one that renews them.
pub proof fn same_pay_keeps_the_index(
  remembered: Memory,
  month: YearMonth,
  averages: Map<Cell, Average>,
  rules: Rules,
  previous: Index,
) {
  require every cell, now in averages {
    if remembered.figures.get(cell) is some(figure) {
      now.pay == figure.due_for(now, rules.min_count()).pay
    }
  }

  claim if remembered.measure(month, averages, rules) returns measured
      and measured.link.extend(previous) returns index {
    index == previous
  }
}

// Whatever growth came before, a cell that's counted, or has enough ads, is remembered at its pay.
pub proof fn figures_catch_up(
  remembered: Memory,
  month: YearMonth,
  averages: Map<Cell, Average>,
  rules: Rules,
) {
  require remembered.firm_figures_meet(rules.min_count())
  claim if remembered.measure(month, averages, rules) returns measured {
    every cell, now in averages {
      if measured.pooling.counts(cell) or now.ads >= rules.min_count() {
        measured.next.figures.get(cell)?.average == now
      }
    }
  }

  // A difference from a firm figure is made up in full, since no pool dilutes it, and just once.
  claim if remembered.measure(month, averages, rules) returns measured {
    every cell, now in averages {
      if now.ads >= rules.min_count()
          and remembered.remembers(cell, month)
          and remembered.firm_figure(cell) is some(firm) {
        any group in measured.pooling.groups {
          group.scope == :cell(cell)
            and group.members.any(member => member.now == now and member.remembered == firm)
        }
      }
    }
  }

  claim if rules.edition.keeps_firm_figures
      and remembered.measure(month, averages, rules) returns measured {
    measured.next.has_nothing_to_make_up(averages, rules.min_count())
  }

  prove if remembered.measure(month, averages, rules) returns measured {
    every member in measured.pooling.too_thin {
      min(member.now.ads, member.remembered.ads) < rules.min_count()
    }
  }

  prove if remembered.measure(month, averages, rules) returns measured {
    every group in measured.pooling.groups {
      every member in group.members {
        averages.get(member.cell) == member.now and remembered.is_source_of(member, month, rules)
      }
    }
  }

  prove if remembered.measure(month, averages, rules) returns measured {
    every cell, now in averages {
      if now.ads >= rules.min_count()
          and remembered.remembers(cell, month)
          and remembered.firm_figure(cell) is not none {
        measured.pooling.counts(cell)
      }
    }
  }
}

// However much some cells make up, if no other pay changes then nor does a left-out cell's figure,
// unless its own ads replace it.
pub proof fn making_up_moves_no_left_out_figure(
  remembered: Memory,
  month: YearMonth,
  averages: Map<Cell, Average>,
  rules: Rules,
) {
  require rules.edition.confines_making_up and remembered.only_making_up_changes(averages, rules)
  claim if remembered.measure(month, averages, rules) returns measured {
    every cell, was in remembered.figures {
      if remembered.remembers(cell, month) and not measured.pooling.counts(cell) {
        now = averages.get(cell)
        measured.next.figures.get(cell) is some(figure)
          and (figure.average == was.average or figure.average == now)
          and (figure.firm == was.firm or figure.firm == now)
      }
    }
  }
}

// Once cells' figures have caught up, the index stands still for as long as their pay does, however
// many months go by, whichever of them advertise, and however often the weights are renewed. A cell
// may have a difference from its firm figure to make up, so long as it stays below the minimum
// count.
pub proof fn steady_pay_keeps_the_index(
  remembered: Memory,
  steady: Map<Cell, Pay>,
  months: [(YearMonth, Map<Cell, Average>)],
  rules: Rules,
  start: Index,
) {
  require remembered.agrees_with(steady)
  require every (_, averages) in months {
    every cell, now in averages { steady.get(cell) == now.pay }
  }

  require every (_, averages) in months {
    remembered.has_nothing_to_make_up(averages, rules.min_count())
  }

  claim if remembered.index_after(months, rules, start) is some(index) { index == start }
  decreases months.size

  if months.first() is some((month, averages))
      and remembered.known_month(month, averages, rules, start) is some((next, index)) {
    steady_pay_keeps_the_figures(remembered, steady, month, averages, rules)
    same_pay_keeps_the_index(remembered, month, averages, rules, start)
    steady_pay_keeps_the_index(next, steady, months[1..], rules, index)
  }
}

// The rest are lemmas, for those theorems and for the claims of `Memory.measure`.

proof fn steady_pay_keeps_the_figures(
  remembered: Memory,
  steady: Map<Cell, Pay>,
  month: YearMonth,
  averages: Map<Cell, Average>,
  rules: Rules,
) {
  require remembered.agrees_with(steady)
  require every cell, now in averages { steady.get(cell) == now.pay }
  require remembered.has_nothing_to_make_up(averages, rules.min_count())
  claim if remembered.measure(month, averages, rules) returns measured {
    measured.next.agrees_with(steady)
  }

  claim if remembered.measure(month, averages, rules) returns measured {
    every cell, pay in steady {
      if measured.next.firm_figure(cell) is some(firm) {
        firm.pay == pay or firm.pay == remembered.firm_figure(cell)?.pay
      }
    }
  }

  prove every cell, now in averages {
    if remembered.figures.get(cell) is some(figure) {
      now.pay == figure.due_for(now, rules.min_count()).pay
    }
  }

  if remembered.measure(month, averages, rules) returns measured {
    prove every group in measured.pooling.groups {
      every member in group.members { member.now.pay == member.remembered.pay }
    }

    prove every group in measured.pooling.groups {
      chain.matched_pay_now(group) == chain.matched_pay_before(group)
        and chain.matched_pay_before(group) > 0
    }

    prove every cell, _ in steady {
      if measured.next.firm_figure(cell) is some(firm) {
        averages.get(cell) == firm or firm.pay == remembered.firm_figure(cell)?.pay
      }
    } by {
      no_growth_keeps_a_firm_figure(
        measured.next.firm_figure(cell),
        if remembered.remembers(cell, month) { remembered.firm_figure(cell) } else { none },
        cell,
        averages.get(cell),
        rules.min_count(),
        measured,
      )
    }
  }
}

proof fn no_growth_keeps_a_firm_figure(
  next: Average?,
  was: Average?,
  cell: Cell,
  now: Average?,
  min_count: Count,
  measured: Measurement,
) {
  require measured.left_out.growth.after == measured.left_out.growth.before
  require every group in measured.pooling.groups {
    chain.matched_pay_now(group) == chain.matched_pay_before(group)
      and chain.matched_pay_before(group) > 0
  }

  claim if is_next_firm_figure(
    next, was, cell, now, min_count, measured.pooling, measured.left_out,
  ) {
    next == now or next == was
  }
}

proof fn each_compared_cell_has_one_place(
  weighted: Memory,
  averages: Map<Cell, Average>,
  rules: Rules,
) {
  spec compared = weighted.compare(averages, rules)
  spec pooled = pooling.pool(compared, rules.min_count())
  claim every member: Comparison { pooled.places_of(member) <= 1 } by {
    pooling.at_most_one_copy(compared, member)
  }

  claim every member in pooled.too_thin { not pooled.is_counted(member) } by {
    pooling.counted_has_a_place(pooled, member)
  }

  claim every cell, _ in averages {
    if weighted.figures.has(cell) { pooled.counts(cell) == not pooled.is_too_thin(cell) }
  }

  claim every cell: Cell {
    if pooled.counts(cell) { averages.has(cell) }
  }

  // So with no figures, there are no groups.
  claim if pooled.groups.first() is some(group) {
    group.members.first() is some(member)
      and compared.has(member)
      and weighted.figures.has(member.cell)
  }
}

proof fn groups_move_as_their_cells_do(
  weighted: Memory,
  averages: Map<Cell, Average>,
  rules: Rules,
) {
  spec groups = pooling.pool(weighted.compare(averages, rules), rules.min_count()).groups
  claim if weighted.no_pay_fell(averages, rules.min_count()) { groups.all(chain.no_pay_fell) }
  claim if weighted.no_pay_rose(averages, rules.min_count()) { groups.all(chain.no_pay_rose) }
  claim if weighted.only_making_up_changes(averages, rules) {
    groups.all(group => group.is_making_up() or chain.no_pay_fell(group))
      and groups.all(group => group.is_making_up() or chain.no_pay_rose(group))
  }
}
