// Gathers cells into groups that have enough ads to measure a change in pay.
import ./ads { Average, Cell, Count }

// A cell's pay this month, beside its remembered figure.
pub data Comparison { cell: Cell, now: Average, remembered: Average, weight: Count }

// A comparison is only as good as its thinner side: a thousand ads that are compared with one
// remembered ad say as little as that ad does.
pub fn Comparison.matched_ads(self) -> Count { min(@now.ads, @remembered.ads) }

// What a group's members have in common.
pub type Scope = cell(Cell) | occupation(Text) | region(Text) | everywhere

pub fn Scope.title(self) -> Text {
  match self {
    :cell(cell) => "{cell.occupation} in {cell.region}"
    :occupation(occupation) => "{occupation} in pooled regions"
    :region(region) => "pooled occupations in {region}"
    :everywhere => "all the rest, pooled"
  }
}

pub data Group { scope: Scope, members: List<Comparison> }
pub data Pooling { groups: List<Group>, too_thin: List<Comparison> }

pub fn Group.ad_count(self) -> Int { @members.sum(member => member.now.ads) }

// The steps by which a thin cell's pool is widened, narrowest first.
type Level = cell | occupation | region | everywhere

fn Level.scope_of(self, cell: Cell) -> Scope {
  match self {
    :cell => :cell(cell)
    :occupation => :occupation(cell.occupation)
    :region => :region(cell.region)
    :everywhere => :everywhere
  }
}

pub spec fn Group.meets(self, min_count: Int) -> Bool {
  @members.sum(member => member.now.ads) >= min_count
    and @members.sum(member => member.remembered.ads) >= min_count
}

// In how many places a cell is, among the groups and the cells that are left out.
pub spec fn Pooling.places_of(self, sought: Comparison) -> Int {
  @groups.sum(group => copies(group.members, sought)) + copies(@too_thin, sought)
}

pub spec fn copies(members: [Comparison], sought: Comparison) -> Int {
  members.sum(member => if member == sought { 1 } else { 0 })
}

// Puts each cell in the narrowest group that reaches the minimum count. A cell that's thick enough
// is never drawn into a pool, so what's still too thin after the widest step is left out.
pub fn pool(comparisons: [Comparison], min_count: Count) -> Pooling {
  // A group below the minimum count never stands alone.
  claim every group in result.groups { group.meets(min_count) }

  // No cell is lost, and none is counted twice.
  claim every sought: Comparison { result.places_of(sought) == copies(comparisons, sought) }
  claim every group in result.groups {
    every member in group.members { comparisons.has(member) }
  }

  var pooling = Pooling { groups: [], too_thin: copy comparisons }
  for level in Level.all { pooling.widen(level, min_count) }

  pooling
}

fn Pooling.widen(edit self, level: Level, min_count: Count) {
  claim if (old @groups).all(group => group.meets(min_count)) {
    every group in @groups { group.meets(min_count) }
  }

  claim every sought: Comparison { @places_of(sought) == (old self).places_of(sought) }

  candidates = gather(@too_thin, level)
  @too_thin = []
  for at, group in candidates {
    invariant every sought: Comparison {
      @places_of(sought)
        == (old @groups).sum(kept => copies(kept.members, sought))
          + candidates[..at].sum(placed => copies(placed.members, sought))
    }

    if group.is_thick(min_count) { @groups.push(group) } else { @too_thin.extend(group.members) }
  }
}

fn Group.is_thick(self, min_count: Count) -> Bool {
  claim if result { @meets(min_count) }

  @members.sum(member => member.matched_ads()) >= min_count
}

fn gather(comparisons: [Comparison], level: Level) -> List<Group> {
  claim every sought: Comparison {
    result.sum(group => copies(group.members, sought)) == copies(comparisons, sought)
  }

  by_scope = comparisons.group_by(member => level.scope_of(member.cell))
  prove every sought: Comparison {
    by_scope.entry_list().sum(entry => copies(entry.value, sought)) == copies(comparisons, sought)
  } by {
    sum_by_groups(
      comparisons,
      member => level.scope_of(member.cell),
      by_scope,
      member => if member == sought { 1 } else { 0 },
    )
  }

  by_scope.entry_list().map(entry => Group { scope: entry.key, members: entry.value })
}
