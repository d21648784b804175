// The terms in which memory.stet's claims and theorems are stated. None of this runs.
part of memory

// What a month's ads should be compared with.
pub spec fn Figure.due_for(self, now: Average, min_count: Count) -> Average {
  if @firm is some(firm) and now.ads >= min_count { firm } else { @average }
}

// Whether they're compared with a firm figure whose pay differs from the remembered figure's.
pub spec fn Figure.is_made_up_by(self, now: Average, min_count: Count) -> Bool {
  now.ads >= min_count and @firm is some(firm) and firm.pay != @average.pay
}

pub spec fn Memory.no_pay_fell(self, averages: Map<Cell, Average>, min_count: Count) -> Bool {
  every cell, now in averages {
    if @figures.get(cell) is some(figure) { now.pay >= figure.due_for(now, min_count).pay }
  }
}

pub spec fn Memory.no_pay_rose(self, averages: Map<Cell, Average>, min_count: Count) -> Bool {
  every cell, now in averages {
    if @figures.get(cell) is some(figure) { now.pay <= figure.due_for(now, min_count).pay }
  }
}

// Whether each cell is at the pay that it's compared with, apart from any whose making up is
// confined.
pub spec fn Memory.only_making_up_changes(
  self,
  averages: Map<Cell, Average>,
  rules: Rules,
) -> Bool {
  every cell, now in averages {
    if @figures.get(cell) is some(figure) {
      now.pay == figure.due_for(now, rules.min_count()).pay
        or (rules.edition.confines_making_up and figure.is_made_up_by(now, rules.min_count()))
    }
  }
}

// A figure lasts until a January that follows a year with no ads for it.
pub spec fn Memory.remembers(self, cell: Cell, month: YearMonth) -> Bool {
  @figures.get(cell) is some(figure) and (month.month != 1 or figure.ads_this_year > 0)
}

// Whether a comparison has the cell's own figure, and the weight that's in force that month.
pub spec fn Memory.is_source_of(self, member: Comparison, month: YearMonth, rules: Rules) -> Bool {
  @remembers(member.cell, month)
    and @figures.get(member.cell) is some(figure)
    and member.remembered == figure.due_for(member.now, rules.min_count())
    and member.is_making_up
      == (rules.edition.confines_making_up and figure.is_made_up_by(member.now, rules.min_count()))
    and member.weight == if month.month == 1 { figure.ads_this_year } else { figure.weight }
}

// Whether `next` holds what README.md's steps 5 and 6 say that it should for one cell.
pub spec fn Memory.carries_over(
  self,
  cell: Cell,
  month: YearMonth,
  now: Average?,
  measured: Measurement,
) -> Bool {
  next = measured.next.figures.get(cell)
  if @remembers(cell, month) and @figures.get(cell) is some(was) {
    next is some(figure)
      and figure.weight == (if month.month == 1 { was.ads_this_year } else { was.weight })
      and figure.ads_this_year
        == (if month.month == 1 { 0 } else { was.ads_this_year }) + (now?.ads else 0)
      and if measured.pooling.counts(cell) or (now?.ads else 0) > was.average.ads {
        figure.average == now
      } else {
        has_followed(figure.average, was.average, measured.left_out.growth)
      }
  } else {
    is_first_figure(next, now)
  }
}

pub spec fn is_first_figure(next: Figure?, now: Average?) -> Bool {
  first = now else return next is none
  next is some(figure)
    and figure.average == first
    and figure.weight == first.ads
    and figure.ads_this_year == first.ads
}

pub spec fn has_followed(now: Average, was: Average, link: Link) -> Bool {
  now.ads == was.ads
    and chain.is_scaled(now.pay.units, was.pay.units, link.after.units, link.before.units)
}

pub spec fn Memory.firm_figure(self, cell: Cell) -> Average? { (try @figures.get(cell)).firm }

pub spec fn Memory.firm_figures_meet(self, min_count: Count) -> Bool {
  every cell: Cell {
    if @firm_figure(cell) is some(firm) { firm.ads >= min_count }
  }
}

// Whether `next` is the firm figure that README.md's step 7 gives a cell.
pub spec fn is_next_firm_figure(
  next: Average?,
  was: Average?,
  cell: Cell,
  now: Average?,
  min_count: Count,
  pooled: Pooling,
  left_out: LeftOut,
) -> Bool {
  if now is some(mean) and mean.ads >= min_count { return next == mean }
  firm = was else return next is none
  moved = next else return false
  if not pooled.counts(cell) { return has_followed(moved, firm, left_out.growth) }
  any group in pooled.groups {
    group.members.any(member => member.cell == cell)
      and moved.ads == firm.ads
      and chain.is_scaled(
        moved.pay.units,
        firm.pay.units,
        chain.matched_pay_now(group),
        chain.matched_pay_before(group),
      )
  }
}

// Whether the figures of these cells, where they have any, are at this pay.
pub spec fn Memory.agrees_with(self, steady: Map<Cell, Pay>) -> Bool {
  every cell, pay in steady {
    if @figures.get(cell) is some(figure) { figure.average.pay == pay }
  }
}

// Whether each cell that has the minimum count is at the pay of its firm figure, if it has one.
pub spec fn Memory.has_nothing_to_make_up(
  self,
  averages: Map<Cell, Average>,
  min_count: Count,
) -> Bool {
  every cell, now in averages {
    if now.ads >= min_count and @firm_figure(cell) is some(firm) { firm.pay == now.pay }
  }
}

// Where these months take the index, or none if one of them is refused.
pub spec fn Memory.index_after(
  self,
  months: [(YearMonth, Map<Cell, Average>)],
  rules: Rules,
  start: Index,
) -> Index? {
  decreases months.size

  (month, averages) = months.first() else return start
  (next, index) = try @known_month(month, averages, rules, start)
  next.index_after(months[1..], rules, index)
}

// The figures and the index after one month. A claim's recursion can't make a call that may fail.
fn Memory.known_month(
  self,
  month: YearMonth,
  averages: Map<Cell, Average>,
  rules: Rules,
  previous: Index,
) -> (Memory, Index)? {
  measured = @measure(month, averages, rules) catch _ { return none }
  (measured.next, measured.link.extend(previous) catch _ { return none })
}

spec fn cost_if_left_out(cell: Cell, figure: Figure, groups: [Group]) -> Int {
  is_counted = any group in groups { group.members.any(member => member.cell == cell) }
  if is_counted { 0 } else { figure.average.pay.units * figure.weight }
}

spec fn is_update_of(
  figure: Figure,
  was: Figure,
  now: Average?,
  is_too_thin: Bool,
  left_out: LeftOut,
) -> Bool {
  figure.weight == was.weight
    and figure.firm == was.firm
    and figure.ads_this_year == was.ads_this_year + (now?.ads else 0)
    and if now is some(mean) and (not is_too_thin or mean.ads > was.average.ads) {
      figure.average == mean
    } else {
      has_followed(figure.average, was.average, left_out.growth)
    }
}
