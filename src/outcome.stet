// Measures a month from its rows, and accounts for every one of them.
import time { YearMonth }
import ./ads { Average, Cell, Count }
import ./memory { Measurement, Memory }
import ./pooling { Group }
import ./rows { Content, Exclusion, Row }

pub type Fate = counted(group: Size) | excluded(Exclusion)

pub data Outcome {
  measured: Measurement,
  fates: List<Fate>,        // one for each row
  plain_average: Average?,  // of all the usable ads, with no allowance for their mix
}

pub spec fn is_in_group(content: Content, groups: [Group], at: Int) -> Bool {
  content is :ad(ad)
    and groups.get(at) is some(group)
    and group.members.any(member => member.cell == ad.cell)
}

pub fn work_out(month: YearMonth, filed: [Row], remembered: Memory, min_count: Count) -> Outcome {
  // Every row has exactly one fate, and one that's counted is in a group that has its cell.
  claim if succeeds { result.fates.size == filed.size }
  claim if succeeds {
    every at, fate in result.fates {
      if fate is :counted(group) {
        is_in_group(filed[at].content, result.measured.pooling.groups, group)
      }
    }
  }

  contents = rows.without_repeats(filed)
  usable = contents.filter_map(content => if content is :ad(ad) { ad } else { none })
  measured = remembered.measure(month, ads.average_by_cell(usable), min_count)
  group_of = group_by_cell(measured.pooling.groups)
  too_thin = Set.of(measured.pooling.too_thin.map(member => member.cell))
  fates = contents.map(content => fate_of(content, group_of, too_thin))
  Outcome { measured, fates, plain_average: ads.average(usable.map(ad => ad.pay)) }
}

fn group_by_cell(groups: [Group]) -> Map<Cell, Size> {
  claim every cell, at in result {
    at < groups.size and groups[at].members.any(member => member.cell == cell)
  }

  var group_of = Map<Cell, Size>()
  for at, group in groups {
    for member in group.members { group_of[member.cell] = at }
  }

  group_of
}

fn fate_of(content: Content, group_of: Map<Cell, Size>, too_thin: Set<Cell>) -> Fate {
  match content {
    :excluded(reason) => :excluded(reason)
    :ad(ad) if group_of.get(ad.cell) is some(group) => :counted(group)
    :ad(ad) if too_thin.has(ad.cell) => :excluded(:too_thin)
    :ad(_) => :excluded(:no_figure)
  }
}
