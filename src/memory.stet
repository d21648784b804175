// The figures and weights that are carried from one month to the next, and how a month is measured
// against them. The claims' terms are in terms/memory.stet, and the theorems in proofs/memory.stet.
part terms/memory, proofs/memory

import bytes { Bytes }
import time { YearMonth }
import ./ads { Average, Cell, Count, Dollars, Pay }
import ./chain { Index, LeftOut, Link, OutOfRange, Points }
import ./pooling { Comparison, Group, Pooling }
import ./rules { Rules }

pub data Figure {
  average: Average,
  weight: Count,
  ads_this_year: Size,
  // The cell's last month with the minimum count, moved by the growth that's been applied since.
  firm: Average? = none,
}

pub data Memory { figures: Map<Cell, Figure> = Map() }

// A series saved before editions has these flags in each Memory.
pub Memory is Bytes { removed = ["keeps_firm_figures", "confines_making_up"] }

pub data Measurement {
  pooling: Pooling,
  left_out: LeftOut,
  link: Link,
  next: Memory,  // what the following month is measured against
}

pub fn Measurement.contribution(self, group: Group, previous: Index) -> Points {
  @link.contribution(group, @left_out, previous)
}

pub fn renews_weights(month: YearMonth) -> Bool { month.month == 1 }

pub fn Memory.measure(
  self,
  month: YearMonth,
  averages: Map<Cell, Average>,
  rules: Rules,
) -> Measurement {
  // Only pay moves the index. This holds for any weights, old or renewed, and any mix of ads.
  claim if succeeds and @no_pay_fell(averages, rules.min_count()) {
    result.link.after >= result.link.before
  }

  claim if succeeds and @no_pay_rose(averages, rules.min_count()) {
    result.link.after <= result.link.before
  }

  claim if succeeds {
    every group in result.pooling.groups { group.meets(rules.min_count()) }
  }

  claim if succeeds and @figures.is_empty() { result.pooling.groups.is_empty() }

  // The cells that are compared are just those that have both ads and a figure.
  claim if succeeds {
    every member: Comparison {
      (result.pooling.is_counted(member) or result.pooling.too_thin.has(member))
        == (averages.get(member.cell) == member.now and @is_source_of(member, month, rules))
    }
  }

  claim if succeeds {
    every cell, _ in averages {
      if @remembers(cell, month) {
        result.pooling.counts(cell) or result.pooling.is_too_thin(cell)
      }
    }
  }

  claim if succeeds {
    pooling.comparable_ads(result.pooling.too_thin) < rules.min_count()
  }

  // Left-out cells grow like the groups that aren't making up. If none is, or the edition doesn't
  // confine it, the link is the groups' alone, and those cells follow it.
  claim if succeeds {
    result.left_out.growth == chain.growth_apart_from_making_up(result.pooling.groups)
  }

  claim if succeeds and @only_making_up_changes(averages, rules) {
    result.left_out.growth.after == result.left_out.growth.before
  }

  claim if succeeds {
    result.link.adds(result.left_out, chain.month_link(result.pooling.groups))
  }

  claim if succeeds
      and (not rules.edition.confines_making_up
        or not result.pooling.groups.any(group => group.is_making_up())) {
    result.link == chain.month_link(result.pooling.groups) and result.left_out.growth == result.link
  }

  // A thick cell isn't pooled, and a pool only has the cells that it names.
  claim if succeeds {
    every group in result.pooling.groups {
      group.is_well_named() and every member in group.members {
        min(member.now.ads, member.remembered.ads) < rules.min_count()
          or result.pooling.stands_alone(member)
      }
    }
  }

  // No cell is in two groups, or both counted and too thin.
  claim if succeeds {
    every member: Comparison { result.pooling.places_of(member) <= 1 }
  }

  claim if succeeds {
    every cell: Cell {
      not (result.pooling.counts(cell) and result.pooling.is_too_thin(cell))
    }
  }

  // Every figure and weight is carried into the next month as the method says.
  claim if succeeds {
    every cell: Cell { @carries_over(cell, month, averages.get(cell), result) }
  }

  // So is every firm figure, unless it's forgotten with its cell. The original edition never sets
  // one.
  claim if succeeds {
    every cell: Cell {
      was = if @remembers(cell, month) { @firm_figure(cell) } else { none }
      next = result.next.firm_figure(cell)
      if rules.edition.keeps_firm_figures {
        is_next_firm_figure(
          next,
          was,
          cell,
          averages.get(cell),
          rules.min_count(),
          result.pooling,
          result.left_out,
        )
      } else {
        next == was
      }
    }
  }

  claim if succeeds and @firm_figures_meet(rules.min_count()) {
    result.next.firm_figures_meet(rules.min_count())
  }

  weighted = if renews_weights(month) { @renewed() } else { copy self }
  pooled = pooling.pool(weighted.compare(averages, rules), rules.min_count())
  left_out = weighted.left_out_of(pooled.groups)
  link = chain.month_link(pooled.groups).including(left_out)
  var next = weighted.updated(averages, pooled, left_out)
  if rules.edition.keeps_firm_figures {
    next.update_firm_figures(averages, rules.min_count(), pooled, left_out)
  }

  proof each_compared_cell_has_one_place(weighted, averages, rules)
  proof groups_move_as_their_cells_do(weighted, averages, rules)
  Measurement { next, pooling: pooled, left_out, link }
}

// The year's ads become the weights, and a cell that had none all year is forgotten.
fn Memory.renewed(self) -> Memory {
  // Renewing the weights changes no remembered pay.
  claim every cell, figure in result.figures {
    @figures.get(cell) is some(was)
      and figure.average == was.average
      and figure.firm == was.firm
      and figure.weight == was.ads_this_year
      and figure.ads_this_year == 0
  }

  claim every cell, was in @figures { result.figures.has(cell) == (was.ads_this_year > 0) }

  var figures = Map<Cell, Figure>()
  for cell, figure in @figures {
    if figure.ads_this_year == 0 { continue }
    figures[cell] = Figure { ..figure, weight: figure.ads_this_year, ads_this_year: 0 }
  }

  Memory { figures }
}

// A new cell has no remembered figure, and so gets no comparison.
fn Memory.compare(self, averages: Map<Cell, Average>, rules: Rules) -> List<Comparison> {
  claim every member in result {
    averages.get(member.cell) == member.now
      and @figures.get(member.cell) is some(figure)
      and figure.due_for(member.now, rules.min_count()) == member.remembered
      and figure.weight == member.weight
      and member.is_making_up
        == (rules.edition.confines_making_up
          and figure.is_made_up_by(member.now, rules.min_count()))
  }

  claim every cell, now in averages {
    if @figures.get(cell) is some(figure) {
      result.has(Comparison {
        cell,
        now,
        remembered: figure.due_for(now, rules.min_count()),
        weight: figure.weight,
        is_making_up: rules.edition.confines_making_up
          and figure.is_made_up_by(now, rules.min_count()),
      })
    }
  }

  claim every i in 0..result.size {
    every j in 0..i { result[i].cell != result[j].cell }
  }

  averages.filter_map((cell, now) => {
    figure = try @figures.get(cell)
    remembered = if now.ads >= rules.min_count() {
      figure.firm else figure.average
    } else {
      figure.average
    }

    is_making_up = rules.edition.confines_making_up and remembered.pay != figure.average.pay
    Comparison { cell, now, remembered, weight: figure.weight, is_making_up }
  })
}

// What's made up is one cell's past growth, and says nothing of any other's. If left-out cells
// shared in it, they'd have that to make up in turn, and the index could run away.
fn Memory.left_out_of(self, groups: [Group]) -> LeftOut {
  claim if succeeds { result.growth == chain.growth_apart_from_making_up(groups) }
  claim if succeeds and groups.all(group => group.is_making_up() or chain.no_pay_fell(group)) {
    result.growth.after >= result.growth.before
  }

  claim if succeeds and groups.all(group => group.is_making_up() or chain.no_pay_rose(group)) {
    result.growth.after <= result.growth.before
  }

  claim if succeeds and not groups.any(group => group.is_making_up()) {
    result.cost == 0 and result.growth == chain.month_link(groups)
  }

  claim if succeeds and groups.any(group => group.is_making_up()) {
    result.cost.units
      == @figures.entry_list().sum(entry => cost_if_left_out(entry.key, entry.value, groups))
  }

  growth = chain.growth_apart_from_making_up(groups)
  if not groups.any(group => group.is_making_up()) { return LeftOut { growth, cost: 0 } }

  group_of = pooling.group_by_cell(groups)
  var cost: Dollars = 0
  for cell, figure in @figures {
    if not group_of.has(cell) { cost += figure.average.pay * figure.weight }
  }

  LeftOut { growth, cost }
}

fn Memory.updated(
  self,
  averages: Map<Cell, Average>,
  pooled: Pooling,
  left_out: LeftOut,
) -> Memory {
  claim if succeeds {
    every cell, was in @figures {
      result.figures.get(cell) is some(figure)
        and is_update_of(figure, was, averages.get(cell), pooled.is_too_thin(cell), left_out)
    }
  }

  claim if succeeds {
    every cell: Cell {
      if not @figures.has(cell) {
        is_first_figure(result.figures.get(cell), averages.get(cell))
          and result.firm_figure(cell) is none
      }
    }
  }

  too_thin = Set.of(pooled.too_thin.map(member => member.cell))
  var figures = copy @figures
  prove every cell: Cell { too_thin.has(cell) == pooled.is_too_thin(cell) }
  for cell, edit figure in figures {
    invariant every other: Cell { figures.has(other) == @figures.has(other) }
    invariant every other, was in @figures {
      figures.get(other) is some(held)
        and if _rest.has(other) {
          held == was
        } else {
          is_update_of(held, was, averages.get(other), too_thin.has(other), left_out)
        }
    }

    now = averages.get(cell) else {
      figure.average = followed(figure.average, left_out.growth)
      continue
    }

    figure.ads_this_year += now.ads

    // A cell that's too thin keeps its figure, so that its growth is measured later. But it does
    // swap it for one that has more ads, or a thin figure could keep a busy cell out for good.
    if too_thin.has(cell) and now.ads <= figure.average.ads {
      figure.average = followed(figure.average, left_out.growth)
    } else {
      figure.average = now
    }
  }

  spec known = figures
  for cell, now in averages {
    invariant every other, figure in known { figures.get(other) == figure }
    invariant every other: Cell {
      if not known.has(other) {
        if _rest.has(other) {
          not figures.has(other)
        } else {
          is_first_figure(figures.get(other), averages.get(other))
            and figures.get(other)?.firm is none
        }
      }
    }

    if figures.has(cell) { continue }
    figures[cell] = Figure { average: now, weight: now.ads, ads_this_year: now.ads }
  }

  Memory { figures }
}

// A pool dilutes a thin cell's change in pay, yet the cell's own figure takes all of it, so that
// steady pay holds the pool still. The firm figure only takes what was counted, which leaves the
// rest to be made up when the cell next has the minimum count.
fn Memory.update_firm_figures(
  edit self,
  averages: Map<Cell, Average>,
  min_count: Count,
  pooled: Pooling,
  left_out: LeftOut,
) {
  claim every cell: Cell { @figures.has(cell) == (old @figures).has(cell) }
  claim if succeeds {
    every cell, was in old @figures {
      @figures.get(cell) is some(figure)
        and figure == Figure { ..was, firm: figure.firm }
        and is_next_firm_figure(
          figure.firm,
          was.firm,
          cell,
          averages.get(cell),
          min_count,
          pooled,
          left_out,
        )
    }
  }

  group_of = pooling.group_by_cell(pooled.groups)
  growths = pooled.groups.map(chain.group_growth)
  for cell, edit figure in @figures {
    invariant every other: Cell { @figures.has(other) == (old @figures).has(other) }
    invariant every other, was in old @figures {
      @figures.get(other) is some(held)
        and held == Figure { ..was, firm: held.firm }
        and if _rest.has(other) {
          held.firm == was.firm
        } else {
          is_next_firm_figure(
            held.firm,
            was.firm,
            other,
            averages.get(other),
            min_count,
            pooled,
            left_out,
          )
        }
    }

    if averages.get(cell) is some(now) and now.ads >= min_count {
      figure.firm = now
    } else if figure.firm is some(firm) {
      growth = if group_of.get(cell) is some(group) { growths[group] } else { left_out.growth }
      figure.firm = followed(firm, growth)
    }
  }
}

// The index supposes that a cell which isn't measured alone grew like others. Its figure has to
// suppose the same, or that growth would be counted again when the cell is next measured.
fn followed(was: Average, link: Link) -> Average {
  claim if succeeds { has_followed(result, was, link) }

  pay = was.pay.mul_div_decimal(link.after, link.before, :half_even) else fail OutOfRange {}
  Average { ..was, pay: Pay.of(pay) else fail OutOfRange {} }
}
