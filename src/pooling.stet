// Gathers cells into groups that have enough ads to measure a change in pay.
import ./ads { Average, Cell, Count }

// A cell's pay this month, beside its remembered figure.
pub data Comparison {
  cell: Cell,
  now: Average,
  remembered: Average,
  weight: Count,
  is_making_up: Bool = false,  // only marked in an edition that confines making up
}

// A comparison is only as good as its thinner side: a thousand ads that are compared with one
// remembered ad say as little as that ad does.
pub fn Comparison.matched_ads(self) -> Count { min(@now.ads, @remembered.ads) }

// What a group's members have in common.
pub type Scope = cell(Cell) | occupation(Text) | region(Text) | everywhere

pub fn Scope.title(self) -> Text {
  match self {
    :cell(cell) => "{cell.occupation} in {cell.region}"
    :occupation(occupation) => "{occupation} in pooled regions"
    :region(region) => "pooled occupations in {region}"
    :everywhere => "all the rest, pooled"
  }
}

pub data Group { scope: Scope, members: List<Comparison> }
pub data Pooling { groups: List<Group>, too_thin: List<Comparison> }

pub fn Group.ad_count(self) -> Int { @members.sum(member => member.now.ads) }

// A cell that makes up has the minimum count, so it's alone in its group.
pub fn Group.is_making_up(self) -> Bool { @members.any(member => member.is_making_up) }

// The position of each counted cell's group.
pub fn group_by_cell(groups: [Group]) -> Map<Cell, Size> {
  claim every cell, at in result {
    at < groups.size and groups[at].members.any(member => member.cell == cell)
  }

  claim every group in groups {
    every member in group.members { result.has(member.cell) }
  }

  var group_of = Map<Cell, Size>()
  for at, group in groups {
    for member in group.members { group_of[member.cell] = at }
  }

  group_of
}

// The steps by which a thin cell's pool is widened, narrowest first.
type Breadth = cell | occupation | region | everywhere

fn Breadth.scope_of(self, cell: Cell) -> Scope {
  match self {
    :cell => :cell(cell)
    :occupation => :occupation(cell.occupation)
    :region => :region(cell.region)
    :everywhere => :everywhere
  }
}

pub spec fn Group.meets(self, min_count: Int) -> Bool {
  @members.sum(member => member.now.ads) >= min_count
    and @members.sum(member => member.remembered.ads) >= min_count
}

// The ads of these cells that have an ad to be compared with.
pub spec fn comparable_ads(members: [Comparison]) -> Int {
  members.sum(member => min(member.now.ads, member.remembered.ads))
}

pub spec fn Scope.covers(self, cell: Cell) -> Bool {
  match self {
    :cell(own) => cell == own
    :occupation(occupation) => cell.occupation == occupation
    :region(region) => cell.region == region
    :everywhere => true
  }
}

pub spec fn Group.is_well_named(self) -> Bool {
  every member in @members { @scope.covers(member.cell) }
}

pub spec fn Pooling.stands_alone(self, member: Comparison) -> Bool {
  any group in @groups {
    group.scope == :cell(member.cell) and group.members.has(member)
  }
}

pub spec fn Pooling.is_counted(self, member: Comparison) -> Bool {
  any group in @groups { group.members.has(member) }
}

pub spec fn Pooling.counts(self, cell: Cell) -> Bool {
  any group in @groups { group.members.any(member => member.cell == cell) }
}

pub spec fn Pooling.is_too_thin(self, cell: Cell) -> Bool {
  @too_thin.any(member => member.cell == cell)
}

// In how many places a cell is, among the groups and the cells that are too thin.
pub spec fn Pooling.places_of(self, sought: Comparison) -> Int {
  @groups.sum(group => copies(group.members, sought)) + copies(@too_thin, sought)
}

pub spec fn copies(members: [Comparison], sought: Comparison) -> Int {
  members.sum(member => if member == sought { 1 } else { 0 })
}

pub proof fn at_most_one_copy(members: [Comparison], sought: Comparison) {
  require every i in 0..members.size {
    every j in 0..i { members[i].cell != members[j].cell }
  }

  claim copies(members, sought) == if members.has(sought) { 1 } else { 0 }
}

pub proof fn counted_has_a_place(pooled: Pooling, sought: Comparison) {
  claim if pooled.is_counted(sought) and pooled.too_thin.has(sought) {
    pooled.places_of(sought) >= 2
  }
}

// Puts each cell in the narrowest group that reaches the minimum count. A cell that's thick enough
// is never drawn into a pool, so what's still too thin after the widest step is in no group.
pub fn pool(comparisons: [Comparison], min_count: Count) -> Pooling {
  // A group below the minimum count never stands alone.
  claim every group in result.groups { group.meets(min_count) }

  // No cell is lost, and none is counted twice.
  claim every sought: Comparison { result.places_of(sought) == copies(comparisons, sought) }
  claim every group in result.groups {
    every member in group.members { comparisons.has(member) }
  }

  claim every member in comparisons { result.is_counted(member) or result.too_thin.has(member) }

  // Cells are only called too thin if they'd be so even all together.
  claim comparable_ads(result.too_thin) < min_count
  claim every member in result.too_thin { comparisons.has(member) }

  // A cell that's thick enough is a group by itself, and a pool only has the cells that it names.
  claim every member in comparisons {
    if min(member.now.ads, member.remembered.ads) >= min_count { result.stands_alone(member) }
  }

  claim every group in result.groups { group.is_well_named() }

  var pooling = Pooling { groups: [], too_thin: copy comparisons }
  for at, breadth in Breadth.all {
    invariant if at == 0 { pooling.too_thin == comparisons }
    invariant every member in comparisons {
      if at > 0 and min(member.now.ads, member.remembered.ads) >= min_count {
        pooling.stands_alone(member)
      }
    }

    pooling.widen(breadth, min_count)
  }

  pooling
}

fn Pooling.widen(edit self, breadth: Breadth, min_count: Count) {
  claim if (old @groups).all(group => group.meets(min_count)) {
    every group in @groups { group.meets(min_count) }
  }

  claim every sought: Comparison { @places_of(sought) == (old self).places_of(sought) }
  claim if breadth is :everywhere { comparable_ads(@too_thin) < min_count }
  claim (old @groups).is_prefix_of(@groups)
  claim every group in @groups { (old @groups).has(group) or group.is_well_named() }
  claim every member in old @too_thin {
    if breadth is :cell and min(member.now.ads, member.remembered.ads) >= min_count {
      @stands_alone(member)
    }
  }

  candidates = gather(@too_thin, breadth)
  @too_thin = []
  for at, group in candidates {
    invariant every sought: Comparison {
      @places_of(sought)
        == (old @groups).sum(kept => copies(kept.members, sought))
          + candidates[..at].sum(placed => copies(placed.members, sought))
    }

    invariant every placed in candidates[..at] {
      if comparable_ads(placed.members) >= min_count { @groups.has(placed) }
    }

    if group.is_thick(min_count) { @groups.push(group) } else { @too_thin.extend(group.members) }
  }
}

fn Group.is_thick(self, min_count: Count) -> Bool {
  claim if result { @meets(min_count) }
  claim result == (comparable_ads(@members) >= min_count)

  @members.sum(member => member.matched_ads()) >= min_count
}

fn gather(comparisons: [Comparison], breadth: Breadth) -> List<Group> {
  claim every sought: Comparison {
    result.sum(group => copies(group.members, sought)) == copies(comparisons, sought)
  }

  claim every group in result { group.is_well_named() }
  claim every member in comparisons {
    any group in result {
      group.scope == breadth.scope_of(member.cell) and group.members.has(member)
    }
  }

  claim if breadth is :everywhere { result.size <= 1 }

  by_scope = comparisons.group_by(member => breadth.scope_of(member.cell))
  prove every sought: Comparison {
    by_scope.entry_list().sum(entry => copies(entry.value, sought)) == copies(comparisons, sought)
  } by {
    sum_by_groups(
      comparisons,
      member => breadth.scope_of(member.cell),
      by_scope,
      member => if member == sought { 1 } else { 0 },
    )
  }

  // The widest step has just one scope, so there can't be a second key.
  prove if breadth is :everywhere {
    every scope, _ in by_scope { scope == :everywhere }
  }

  prove if by_scope.size > 1 { by_scope.key_at(0) != by_scope.key_at(1) }
  by_scope.entry_list().map(entry => Group { scope: entry.key, members: entry.value })
}
