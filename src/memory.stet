// The figures and weights that are carried from one month to the next, and how a month is measured
// against them.
import bytes { Bytes }
import time { YearMonth }
import ./ads { Average, Cell, Count, Dollars, Pay }
import ./chain { Index, LeftOut, Link, OutOfRange, Points }
import ./pooling { Comparison, Group, Pooling }
import ./rules { Rules }

pub data Figure {
  average: Average,
  weight: Count,
  ads_this_year: Size,
  // The cell's last month with the minimum count, moved by the growth that's been applied since.
  firm: Average? = none,
}

pub data Memory { figures: Map<Cell, Figure> = Map() }

// A series saved before editions has these flags in each Memory.
pub Memory is Bytes { removed = ["keeps_firm_figures", "confines_making_up"] }

pub data Measurement {
  pooling: Pooling,
  left_out: LeftOut,
  link: Link,
  next: Memory,  // what the following month is measured against
}

pub fn Measurement.contribution(self, group: Group, previous: Index) -> Points {
  @link.contribution(group, @left_out, previous)
}

pub fn renews_weights(month: YearMonth) -> Bool { month.month == 1 }

// What a month's ads should be compared with.
pub spec fn Figure.due_for(self, now: Average, min_count: Count) -> Average {
  if @firm is some(firm) and now.ads >= min_count { firm } else { @average }
}

// Whether they're compared with a firm figure whose pay differs from the remembered figure's.
pub spec fn Figure.is_made_up_by(self, now: Average, min_count: Count) -> Bool {
  now.ads >= min_count and @firm is some(firm) and firm.pay != @average.pay
}

pub spec fn Memory.no_pay_fell(self, averages: Map<Cell, Average>, min_count: Count) -> Bool {
  every cell, now in averages {
    if @figures.get(cell) is some(figure) { now.pay >= figure.due_for(now, min_count).pay }
  }
}

pub spec fn Memory.no_pay_rose(self, averages: Map<Cell, Average>, min_count: Count) -> Bool {
  every cell, now in averages {
    if @figures.get(cell) is some(figure) { now.pay <= figure.due_for(now, min_count).pay }
  }
}

// Whether each cell is at the pay that it's compared with, apart from any whose making up is
// confined.
pub spec fn Memory.only_making_up_changes(
  self,
  averages: Map<Cell, Average>,
  rules: Rules,
) -> Bool {
  every cell, now in averages {
    if @figures.get(cell) is some(figure) {
      now.pay == figure.due_for(now, rules.min_count()).pay
        or (rules.edition.confines_making_up and figure.is_made_up_by(now, rules.min_count()))
    }
  }
}

// A figure lasts until a January that follows a year with no ads for it.
pub spec fn Memory.remembers(self, cell: Cell, month: YearMonth) -> Bool {
  @figures.get(cell) is some(figure) and (month.month != 1 or figure.ads_this_year > 0)
}

// Whether a comparison has the cell's own figure, and the weight that's in force that month.
pub spec fn Memory.is_source_of(self, member: Comparison, month: YearMonth, rules: Rules) -> Bool {
  @remembers(member.cell, month)
    and @figures.get(member.cell) is some(figure)
    and member.remembered == figure.due_for(member.now, rules.min_count())
    and member.is_making_up
      == (rules.edition.confines_making_up and figure.is_made_up_by(member.now, rules.min_count()))
    and member.weight == if month.month == 1 { figure.ads_this_year } else { figure.weight }
}

// Whether `next` holds what README.md's steps 5 and 6 say that it should for one cell.
pub spec fn Memory.carries_over(
  self,
  cell: Cell,
  month: YearMonth,
  now: Average?,
  measured: Measurement,
) -> Bool {
  next = measured.next.figures.get(cell)
  if @remembers(cell, month) and @figures.get(cell) is some(was) {
    next is some(figure)
      and figure.weight == (if month.month == 1 { was.ads_this_year } else { was.weight })
      and figure.ads_this_year
        == (if month.month == 1 { 0 } else { was.ads_this_year }) + (now?.ads else 0)
      and if measured.pooling.counts(cell) or (now?.ads else 0) > was.average.ads {
        figure.average == now
      } else {
        has_followed(figure.average, was.average, measured.left_out.growth)
      }
  } else {
    is_first_figure(next, now)
  }
}

pub spec fn is_first_figure(next: Figure?, now: Average?) -> Bool {
  first = now else return next is none
  next is some(figure)
    and figure.average == first
    and figure.weight == first.ads
    and figure.ads_this_year == first.ads
}

pub spec fn has_followed(now: Average, was: Average, link: Link) -> Bool {
  now.ads == was.ads
    and chain.is_scaled(now.pay.units, was.pay.units, link.after.units, link.before.units)
}

pub spec fn Memory.firm_figure(self, cell: Cell) -> Average? { (try @figures.get(cell)).firm }

pub spec fn Memory.firm_figures_meet(self, min_count: Count) -> Bool {
  every cell: Cell {
    if @firm_figure(cell) is some(firm) { firm.ads >= min_count }
  }
}

// Whether `next` is the firm figure that README.md's step 7 gives a cell.
pub spec fn is_next_firm_figure(
  next: Average?,
  was: Average?,
  cell: Cell,
  now: Average?,
  min_count: Count,
  pooled: Pooling,
  supposed: Link,
) -> Bool {
  if now is some(mean) and mean.ads >= min_count { return next == mean }
  firm = was else return next is none
  moved = next else return false
  if not pooled.counts(cell) { return has_followed(moved, firm, supposed) }
  any group in pooled.groups {
    group.members.any(member => member.cell == cell)
      and moved.ads == firm.ads
      and chain.is_scaled(
        moved.pay.units,
        firm.pay.units,
        chain.matched_pay_now(group),
        chain.matched_pay_before(group),
      )
  }
}

pub fn Memory.measure(
  self,
  month: YearMonth,
  averages: Map<Cell, Average>,
  rules: Rules,
) -> Measurement {
  // Only pay moves the index. This holds for any weights, old or renewed, and any mix of ads.
  claim if succeeds and @no_pay_fell(averages, rules.min_count()) {
    result.link.after >= result.link.before
  }

  claim if succeeds and @no_pay_rose(averages, rules.min_count()) {
    result.link.after <= result.link.before
  }

  claim if succeeds {
    every group in result.pooling.groups { group.meets(rules.min_count()) }
  }

  claim if succeeds and @figures.is_empty() { result.pooling.groups.is_empty() }

  // The cells that are compared are just those that have both ads and a figure.
  claim if succeeds {
    every member: Comparison {
      (result.pooling.is_counted(member) or result.pooling.too_thin.has(member))
        == (averages.get(member.cell) == member.now and @is_source_of(member, month, rules))
    }
  }

  claim if succeeds {
    every cell, _ in averages {
      if @remembers(cell, month) {
        result.pooling.counts(cell) or result.pooling.leaves_out(cell)
      }
    }
  }

  claim if succeeds {
    pooling.comparable_ads(result.pooling.too_thin) < rules.min_count()
  }

  // Left-out cells grow like the groups that aren't making up. If none is, or the edition doesn't
  // confine it, the link is the groups' alone, and those cells follow it.
  claim if succeeds {
    result.left_out.growth == chain.growth_apart_from_making_up(result.pooling.groups)
  }

  claim if succeeds and @only_making_up_changes(averages, rules) {
    result.left_out.growth.after == result.left_out.growth.before
  }

  claim if succeeds {
    result.link.adds(result.left_out, chain.month_link(result.pooling.groups))
  }

  claim if succeeds
      and (not rules.edition.confines_making_up
        or not result.pooling.groups.any(group => group.is_making_up())) {
    result.link == chain.month_link(result.pooling.groups) and result.left_out.growth == result.link
  }

  // A thick cell isn't pooled, and a pool only has the cells that it names.
  claim if succeeds {
    every group in result.pooling.groups {
      group.is_well_named() and every member in group.members {
        min(member.now.ads, member.remembered.ads) < rules.min_count()
          or result.pooling.stands_alone(member)
      }
    }
  }

  // No cell is in two groups, or both counted and left out.
  claim if succeeds {
    every member: Comparison { result.pooling.places_of(member) <= 1 }
  }

  claim if succeeds {
    every cell: Cell {
      not (result.pooling.counts(cell) and result.pooling.leaves_out(cell))
    }
  }

  // Every figure and weight is carried into the next month as the method says.
  claim if succeeds {
    every cell: Cell { @carries_over(cell, month, averages.get(cell), result) }
  }

  // So is every firm figure, unless it's forgotten with its cell. The original edition never sets
  // one.
  claim if succeeds {
    every cell: Cell {
      was = if @remembers(cell, month) { @firm_figure(cell) } else { none }
      next = result.next.firm_figure(cell)
      if rules.edition.keeps_firm_figures {
        is_next_firm_figure(
          next,
          was,
          cell,
          averages.get(cell),
          rules.min_count(),
          result.pooling,
          result.left_out.growth,
        )
      } else {
        next == was
      }
    }
  }

  claim if succeeds and @firm_figures_meet(rules.min_count()) {
    result.next.firm_figures_meet(rules.min_count())
  }

  weighted = if renews_weights(month) { @renewed() } else { copy self }
  compared = weighted.compare(averages, rules)
  pooled = pooling.pool(compared, rules.min_count())
  prove every member: Comparison { pooled.places_of(member) <= 1 } by {
    pooling.at_most_one_copy(compared, member)
  }

  prove every member in pooled.too_thin { not pooled.is_counted(member) } by {
    pooling.counted_has_a_place(pooled, member)
  }

  // With no figures, there are no groups.
  prove if compared.first() is some(member) { @figures.has(member.cell) }
  prove if pooled.groups.first() is some(group) {
    group.members.first() is some(member) and compared.has(member)
  }

  prove if @no_pay_fell(averages, rules.min_count()) { pooled.groups.all(chain.no_pay_fell) }
  prove if @no_pay_rose(averages, rules.min_count()) { pooled.groups.all(chain.no_pay_rose) }
  prove if @only_making_up_changes(averages, rules) {
    every group in pooled.groups {
      every member in group.members {
        member.is_making_up or member.now.pay == member.remembered.pay
      }
    }
  }

  left_out = weighted.left_out_of(pooled.groups)

  // Left-out cells can only pull the link the way that some pay went.
  prove if @no_pay_fell(averages, rules.min_count()) {
    left_out.growth.after >= left_out.growth.before
  }

  prove if @no_pay_rose(averages, rules.min_count()) {
    left_out.growth.after <= left_out.growth.before
  }

  prove every cell, _ in averages {
    if weighted.figures.has(cell) { pooled.counts(cell) == not pooled.leaves_out(cell) }
  }

  prove every cell: Cell {
    if pooled.counts(cell) { averages.has(cell) }
  }

  var next = weighted.updated(averages, pooled, left_out.growth)
  if rules.edition.keeps_firm_figures {
    next.update_firm_figures(averages, rules.min_count(), pooled, left_out.growth)
  }

  link = chain.month_link(pooled.groups).including(left_out)
  Measurement { next, pooling: pooled, left_out, link }
}

// Changing the weights alone never makes the index jump, and nor does a change in the mix of ads.
// `remembered` has any weights at all, and `month` may be one that renews them.
pub fn same_pay_keeps_the_index(
  remembered: Memory,
  month: YearMonth,
  averages: Map<Cell, Average>,
  rules: Rules,
  previous: Index,
) -> Bool {
  proved require every cell, now in averages {
    if remembered.figures.get(cell) is some(figure) {
      now.pay == figure.due_for(now, rules.min_count()).pay
    }
  }

  claim if succeeds { result }

  remembered.measure(month, averages, rules).link.extend(previous) == previous
}

// Whether the figures of these cells, where they have any, are at this pay.
pub spec fn Memory.agrees_with(self, steady: Map<Cell, Pay>) -> Bool {
  every cell, pay in steady {
    if @figures.get(cell) is some(figure) { figure.average.pay == pay }
  }
}

// Whether each cell that has the minimum count is at the pay of its firm figure, if it has one.
pub spec fn Memory.has_nothing_to_make_up(
  self,
  averages: Map<Cell, Average>,
  min_count: Count,
) -> Bool {
  every cell, now in averages {
    if now.ads >= min_count and @firm_figure(cell) is some(firm) { firm.pay == now.pay }
  }
}

// Whatever growth came before, a cell that's counted, or has enough ads, is remembered at its pay.
pub proof fn figures_catch_up(
  remembered: Memory,
  month: YearMonth,
  averages: Map<Cell, Average>,
  rules: Rules,
) {
  require remembered.firm_figures_meet(rules.min_count())
  claim if remembered.measure(month, averages, rules) returns measured {
    every cell, now in averages {
      if measured.pooling.counts(cell) or now.ads >= rules.min_count() {
        measured.next.figures.get(cell)?.average == now
      }
    }
  }

  // A difference from a firm figure is made up in full, since no pool dilutes it, and just once.
  claim if remembered.measure(month, averages, rules) returns measured {
    every cell, now in averages {
      if now.ads >= rules.min_count()
          and remembered.remembers(cell, month)
          and remembered.firm_figure(cell) is some(firm) {
        any group in measured.pooling.groups {
          group.scope == :cell(cell)
            and group.members.any(member => member.now == now and member.remembered == firm)
        }
      }
    }
  }

  claim if rules.edition.keeps_firm_figures
      and remembered.measure(month, averages, rules) returns measured {
    measured.next.has_nothing_to_make_up(averages, rules.min_count())
  }

  prove if remembered.measure(month, averages, rules) returns measured {
    every member in measured.pooling.too_thin {
      min(member.now.ads, member.remembered.ads) < rules.min_count()
    }
  }

  prove if remembered.measure(month, averages, rules) returns measured {
    every group in measured.pooling.groups {
      every member in group.members {
        averages.get(member.cell) == member.now and remembered.is_source_of(member, month, rules)
      }
    }
  }

  prove if remembered.measure(month, averages, rules) returns measured {
    every cell, now in averages {
      if now.ads >= rules.min_count()
          and remembered.remembers(cell, month)
          and remembered.firm_figure(cell) is not none {
        measured.pooling.counts(cell)
      }
    }
  }
}

// However much some cells make up, if no other pay changes then nor does a left-out cell's figure,
// unless its own ads replace it.
pub proof fn making_up_moves_no_left_out_figure(
  remembered: Memory,
  month: YearMonth,
  averages: Map<Cell, Average>,
  rules: Rules,
) {
  require rules.edition.confines_making_up and remembered.only_making_up_changes(averages, rules)
  claim if remembered.measure(month, averages, rules) returns measured {
    every cell, was in remembered.figures {
      if remembered.remembers(cell, month) and not measured.pooling.counts(cell) {
        now = averages.get(cell)
        measured.next.figures.get(cell) is some(figure)
          and (figure.average == was.average or figure.average == now)
          and (figure.firm == was.firm or figure.firm == now)
      }
    }
  }
}

// From then on, the index stands still for as long as those cells' pay does, however many months go
// by, whichever of them advertise, and however often the weights are renewed. A cell may have a
// difference from its firm figure to make up, so long as it stays below the minimum count.
pub fn steady_pay_keeps_the_index(
  remembered: Memory,
  steady: Map<Cell, Pay>,
  months: [(YearMonth, Map<Cell, Average>)],
  rules: Rules,
  start: Index,
) -> Bool {
  proved require remembered.agrees_with(steady)
  proved require every (_, averages) in months {
    every cell, now in averages { steady.get(cell) == now.pay }
  }

  proved require every (_, averages) in months {
    remembered.has_nothing_to_make_up(averages, rules.min_count())
  }

  claim if succeeds { result }

  var carried = copy remembered, index = start
  for (month, averages) in months {
    invariant index == start and carried.agrees_with(steady)
    invariant every cell, pay in steady {
      if carried.firm_figure(cell) is some(firm) {
        firm.pay == pay or firm.pay == remembered.firm_figure(cell)?.pay
      }
    }

    prove every cell, now in averages {
      if carried.figures.get(cell) is some(figure) {
        now.pay == figure.due_for(now, rules.min_count()).pay
      }
    }

    measured = carried.measure(month, averages, rules)
    prove measured.left_out.growth.after == measured.left_out.growth.before
    prove every group in measured.pooling.groups {
      every member in group.members { member.now.pay == member.remembered.pay }
    }

    prove every group in measured.pooling.groups {
      chain.matched_pay_now(group) == chain.matched_pay_before(group)
        and chain.matched_pay_before(group) > 0
    }

    prove every cell, _ in steady {
      if measured.next.firm_figure(cell) is some(firm) {
        averages.get(cell) == firm or firm.pay == carried.firm_figure(cell)?.pay
      }
    }

    index = measured.link.extend(index)
    carried = measured.next
  }

  index == start
}

// The year's ads become the weights, and a cell that had none all year is forgotten.
fn Memory.renewed(self) -> Memory {
  // Renewing the weights changes no remembered pay.
  claim every cell, figure in result.figures {
    @figures.get(cell) is some(was)
      and figure.average == was.average
      and figure.firm == was.firm
      and figure.weight == was.ads_this_year
      and figure.ads_this_year == 0
  }

  claim every cell, was in @figures { result.figures.has(cell) == (was.ads_this_year > 0) }

  var figures = Map<Cell, Figure>()
  for cell, figure in @figures {
    if figure.ads_this_year == 0 { continue }
    figures[cell] = Figure { ..figure, weight: figure.ads_this_year, ads_this_year: 0 }
  }

  Memory { figures }
}

// A cell with no remembered figure has nothing to be compared with, and is left out.
fn Memory.compare(self, averages: Map<Cell, Average>, rules: Rules) -> List<Comparison> {
  claim every member in result {
    averages.get(member.cell) == member.now
      and @figures.get(member.cell) is some(figure)
      and figure.due_for(member.now, rules.min_count()) == member.remembered
      and figure.weight == member.weight
      and member.is_making_up
        == (rules.edition.confines_making_up
          and figure.is_made_up_by(member.now, rules.min_count()))
  }

  claim every cell, now in averages {
    if @figures.get(cell) is some(figure) {
      result.has(Comparison {
        cell,
        now,
        remembered: figure.due_for(now, rules.min_count()),
        weight: figure.weight,
        is_making_up: rules.edition.confines_making_up
          and figure.is_made_up_by(now, rules.min_count()),
      })
    }
  }

  claim every i in 0..result.size {
    every j in 0..i { result[i].cell != result[j].cell }
  }

  averages.filter_map((cell, now) => {
    figure = try @figures.get(cell)
    remembered = if now.ads >= rules.min_count() {
      figure.firm else figure.average
    } else {
      figure.average
    }

    is_making_up = rules.edition.confines_making_up and remembered.pay != figure.average.pay
    Comparison { cell, now, remembered, weight: figure.weight, is_making_up }
  })
}

// What's made up is one cell's past growth, and says nothing of any other's. If left-out cells
// shared in it, they'd have that to make up in turn, and the index could run away.
fn Memory.left_out_of(self, groups: [Group]) -> LeftOut {
  claim if succeeds { result.growth == chain.growth_apart_from_making_up(groups) }
  claim if succeeds and groups.all(group => group.is_making_up() or chain.no_pay_fell(group)) {
    result.growth.after >= result.growth.before
  }

  claim if succeeds and groups.all(group => group.is_making_up() or chain.no_pay_rose(group)) {
    result.growth.after <= result.growth.before
  }

  claim if succeeds and not groups.any(group => group.is_making_up()) {
    result.cost == 0 and result.growth == chain.month_link(groups)
  }

  claim if succeeds and groups.any(group => group.is_making_up()) {
    result.cost.units
      == @figures.entry_list().sum(entry => cost_if_left_out(entry.key, entry.value, groups))
  }

  growth = chain.growth_apart_from_making_up(groups)
  if not groups.any(group => group.is_making_up()) { return LeftOut { growth, cost: 0 } }

  group_of = pooling.group_by_cell(groups)
  var cost: Dollars = 0
  for cell, figure in @figures {
    if not group_of.has(cell) { cost += figure.average.pay * figure.weight }
  }

  LeftOut { growth, cost }
}

spec fn cost_if_left_out(cell: Cell, figure: Figure, groups: [Group]) -> Int {
  is_counted = any group in groups { group.members.any(member => member.cell == cell) }
  if is_counted { 0 } else { figure.average.pay.units * figure.weight }
}

spec fn is_update_of(
  figure: Figure,
  was: Figure,
  now: Average?,
  is_left_out: Bool,
  supposed: Link,
) -> Bool {
  figure.weight == was.weight
    and figure.firm == was.firm
    and figure.ads_this_year == was.ads_this_year + (now?.ads else 0)
    and if now is some(mean) and (not is_left_out or mean.ads > was.average.ads) {
      figure.average == mean
    } else {
      has_followed(figure.average, was.average, supposed)
    }
}

fn Memory.updated(self, averages: Map<Cell, Average>, pooled: Pooling, supposed: Link) -> Memory {
  claim if succeeds {
    every cell, was in @figures {
      result.figures.get(cell) is some(figure)
        and is_update_of(figure, was, averages.get(cell), pooled.leaves_out(cell), supposed)
    }
  }

  claim if succeeds {
    every cell: Cell {
      if not @figures.has(cell) {
        is_first_figure(result.figures.get(cell), averages.get(cell))
          and result.firm_figure(cell) is none
      }
    }
  }

  too_thin = Set.of(pooled.too_thin.map(member => member.cell))
  var figures = copy @figures
  prove every cell: Cell { too_thin.has(cell) == pooled.leaves_out(cell) }
  for cell, edit figure in figures {
    invariant every other: Cell { figures.has(other) == @figures.has(other) }
    invariant every other, was in @figures {
      figures.get(other) is some(held)
        and if _rest.has(other) {
          held == was
        } else {
          is_update_of(held, was, averages.get(other), too_thin.has(other), supposed)
        }
    }

    now = averages.get(cell) else {
      figure.average = followed(figure.average, supposed)
      continue
    }

    figure.ads_this_year += now.ads

    // A cell that was left out keeps its figure, so that its growth is measured later. But it does
    // swap it for one that has more ads, or a thin figure could keep a busy cell out for good.
    if too_thin.has(cell) and now.ads <= figure.average.ads {
      figure.average = followed(figure.average, supposed)
    } else {
      figure.average = now
    }
  }

  spec known = figures
  for cell, now in averages {
    invariant every other, figure in known { figures.get(other) == figure }
    invariant every other: Cell {
      if not known.has(other) {
        if _rest.has(other) {
          not figures.has(other)
        } else {
          is_first_figure(figures.get(other), averages.get(other))
            and figures.get(other)?.firm is none
        }
      }
    }

    if figures.has(cell) { continue }
    figures[cell] = Figure { average: now, weight: now.ads, ads_this_year: now.ads }
  }

  Memory { figures }
}

// A pool dilutes a thin cell's change in pay, yet the cell's own figure takes all of it, so that
// steady pay holds the pool still. The firm figure only takes what was counted, which leaves the
// rest to be made up when the cell next has the minimum count.
fn Memory.update_firm_figures(
  edit self,
  averages: Map<Cell, Average>,
  min_count: Count,
  pooled: Pooling,
  supposed: Link,
) {
  claim every cell: Cell { @figures.has(cell) == (old @figures).has(cell) }
  claim if succeeds {
    every cell, was in old @figures {
      @figures.get(cell) is some(figure)
        and figure == Figure { ..was, firm: figure.firm }
        and is_next_firm_figure(
          figure.firm,
          was.firm,
          cell,
          averages.get(cell),
          min_count,
          pooled,
          supposed,
        )
    }
  }

  group_of = pooling.group_by_cell(pooled.groups)
  growths = pooled.groups.map(chain.group_growth)
  for cell, edit figure in @figures {
    invariant every other: Cell { @figures.has(other) == (old @figures).has(other) }
    invariant every other, was in old @figures {
      @figures.get(other) is some(held)
        and held == Figure { ..was, firm: held.firm }
        and if _rest.has(other) {
          held.firm == was.firm
        } else {
          is_next_firm_figure(
            held.firm,
            was.firm,
            other,
            averages.get(other),
            min_count,
            pooled,
            supposed,
          )
        }
    }

    if averages.get(cell) is some(now) and now.ads >= min_count {
      figure.firm = now
    } else if figure.firm is some(firm) {
      growth = if group_of.get(cell) is some(group) { growths[group] } else { supposed }
      figure.firm = followed(firm, growth)
    }
  }
}

// The index supposes that a cell which isn't measured alone grew like others. Its figure has to
// suppose the same, or that growth would be counted again when the cell is next measured.
fn followed(was: Average, link: Link) -> Average {
  claim if succeeds { has_followed(result, was, link) }

  pay = was.pay.mul_div_decimal(link.after, link.before, :half_even) else fail OutOfRange {}
  Average { ..was, pay: Pay.of(pay) else fail OutOfRange {} }
}
