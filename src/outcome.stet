// Measures a month from its rows, and accounts for every one of them.
import time { YearMonth }
import ./ads { Ad, Average, Cell }
import ./memory { Measurement, Memory }
import ./pooling { Comparison, Group, Pooling }
import ./rows { Content, Exclusion, Row }
import ./rules { Rules }

pub type Fate = counted(group: Size) | excluded(Exclusion)

pub data Outcome {
  averages: Map<Cell, Average>,  // of the usable ads, whether or not they're counted
  measured: Measurement,
  fates: List<Fate>,        // one for each row
  plain_average: Average?,  // of all the usable ads, with no allowance for their mix
}

pub spec fn is_in_group(content: Content, groups: [Group], at: Int) -> Bool {
  content is :ad(ad)
    and groups.get(at) is some(group)
    and group.members.any(member => member.cell == ad.cell)
}

// Whether a row was excluded for a reason that's true of it, or else counted.
pub spec fn is_deserved(
  fate: Fate,
  content: Content,
  month: YearMonth,
  remembered: Memory,
  pooled: Pooling,
) -> Bool {
  match content {
    :excluded(reason) => fate == :excluded(reason)
    :ad(ad) if not remembered.remembers(ad.cell, month) => fate == :excluded(:no_figure)
    :ad(ad) if pooled.counts(ad.cell) => fate is :counted(_)
    :ad(ad) => fate == :excluded(:too_thin) and pooled.is_too_thin(ad.cell)
  }
}

pub spec fn usable_ads(filed: [Row]) -> [Ad] {
  range_list(0, filed.size)
    .map(at => rows.standing(filed, at))
    .filter_map(content => if content is :ad(ad) { ad } else { none })
}

pub fn work_out(month: YearMonth, filed: [Row], remembered: Memory, rules: Rules) -> Outcome {
  // Every row has exactly one fate, and one that's counted is in a group that has its cell.
  claim if succeeds { result.fates.size == filed.size }
  claim if succeeds {
    every at, fate in result.fates {
      if fate is :counted(group) {
        is_in_group(filed[at].content, result.measured.pooling.groups, group)
      }
    }
  }

  // No row is excluded without cause, and those called too thin are so even all together.
  claim if succeeds {
    every at, fate in result.fates {
      is_deserved(fate, rows.standing(filed, at), month, remembered, result.measured.pooling)
    }
  }

  claim if succeeds {
    pooling.comparable_ads(result.measured.pooling.too_thin) < rules.min_count()
  }

  // Each cell is measured by its own rows, against its own figure.
  claim if succeeds {
    every member: Comparison {
      if result.measured.pooling.is_counted(member)
          or result.measured.pooling.too_thin.has(member) {
        member.now.is_mean_of(ads.pays_in(usable_ads(filed), member.cell))
          and remembered.is_source_of(member, month, rules)
      }
    }
  }

  claim if succeeds {
    every group in result.measured.pooling.groups { group.meets(rules.min_count()) }
  }

  // So all that's claimed of `measure` holds for a month's rows.
  claim if succeeds {
    identical(
      result.measured,
      remembered.measure(month, ads.average_by_cell(usable_ads(filed)), rules),
    )
  }

  claim if succeeds {
    identical(result.averages, ads.average_by_cell(usable_ads(filed)))
  }

  contents = rows.without_repeats(filed)
  usable = contents.filter_map(content => if content is :ad(ad) { ad } else { none })
  prove contents == range_list(0, filed.size).map(at => rows.standing(filed, at))
  prove usable == usable_ads(filed)
  averages = ads.average_by_cell(usable)
  measured = remembered.measure(month, averages, rules)
  group_of = pooling.group_by_cell(measured.pooling.groups)
  too_thin = Set.of(measured.pooling.too_thin.map(member => member.cell))
  prove every ad in usable { group_of.has(ad.cell) == measured.pooling.counts(ad.cell) }
  prove every ad in usable {
    too_thin.has(ad.cell) == measured.pooling.is_too_thin(ad.cell)
  }

  // The next step needs a long search without this one.
  prove every member in measured.pooling.too_thin { remembered.remembers(member.cell, month) }
  prove every ad in usable {
    remembered.remembers(ad.cell, month) == (group_of.has(ad.cell) or too_thin.has(ad.cell))
  }

  prove every content in contents {
    if content is :ad(ad) { usable.has(ad) }
  }

  prove every content in contents {
    is_deserved(fate_of(content, group_of, too_thin), content, month, remembered, measured.pooling)
  }

  fates = contents.map(content => fate_of(content, group_of, too_thin))
  Outcome { averages, measured, fates, plain_average: ads.average(usable.map(ad => ad.pay)) }
}

fn fate_of(content: Content, group_of: Map<Cell, Size>, too_thin: Set<Cell>) -> Fate {
  match content {
    :excluded(reason) => :excluded(reason)
    :ad(ad) if group_of.get(ad.cell) is some(group) => :counted(group)
    :ad(ad) if too_thin.has(ad.cell) => :excluded(:too_thin)
    :ad(_) => :excluded(:no_figure)
  }
}
