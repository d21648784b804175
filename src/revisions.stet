// Explains why a provisional month isn't what it was.
import time { YearMonth }
import ./ads { Ad }
import ./chain { Index, Link, OutOfRange, Points }
import ./memory { Measurement }
import ./pooling { Scope }
import ./rows { Row }

const movers_kept = 3

pub data Revision {
  month: YearMonth,
  file: YearMonth,         // the file that caused it
  reported_in: YearMonth,  // the latest month at the time
  ads: AdChanges,
  effect: Effect,
}

pub data AdChanges { added: Int = 0, corrected: Int = 0, withdrawn: Int = 0 }

pub data Effect {
  was: Index,
  now: Index,
  from_level: Points,    // because the month before was revised
  from_figures: Points,  // because the remembered figures or the weights were
  from_ads: Points,      // because the month's own ads were
  movers: List<Mover>,   // the groups with the largest parts of from_ads
}

pub data Mover { scope: Scope, points: Points }

pub fn AdChanges.is_empty(self) -> Bool { self == AdChanges {} }
pub fn Revision.is_news(self) -> Bool { @effect.now != @effect.was or not @ads.is_empty() }

pub fn ad_changes(was: [Row], now: [Row]) -> AdChanges {
  if was == now { return AdChanges {} }
  before = ads_by_id(was)
  after = ads_by_id(now)
  AdChanges {
    added: after.count((id, _) => not before.has(id)),
    corrected: after.count((id, ad) => before.get(id) is some(earlier) and earlier != ad),
    withdrawn: before.count((id, _) => not after.has(id)),
  }
}

fn ads_by_id(filed: [Row]) -> Map<Text, Ad> {
  var by_id = Map<Text, Ad>()
  for at, content in rows.without_repeats(filed) {
    if content is :ad(ad) { by_id[filed[at].id] = ad }
  }

  by_id
}

// The links are the month's as it was, with its old ads against the revised figures, and as it is.
pub spec fn Effect.is_split_by(
  self,
  previous: Index,
  was: Link,
  refigured: Link,
  now: Link,
) -> Bool {
  with_level = @was.units + @from_level.units
  with_figures = with_level + @from_figures.units
  chain.is_scaled(with_level, previous.units, was.after.units, was.before.units)
    and chain.is_scaled(with_figures, previous.units, refigured.after.units, refigured.before.units)
    and now.takes(previous, @now)
    and @now.units == with_figures + @from_ads.units
}

// Splits a revision into its causes, and names the groups that moved most.
pub fn explain(
  was: Index,
  old_link: Link,
  previous: Index,
  old_ads: Measurement,
  new_ads: Measurement,
) -> Effect {
  effect = split(was, old_link, previous, old_ads.link, new_ads.link)
  Effect { ..effect, movers: movers(old_ads, new_ads, previous) }
}

// Splits a revision by changing one thing at a time: the index that the month is chained onto, then
// the figures that it's measured against, and then its ads. So `old_ads` and `new_ads` are both
// measured against the revised figures, and `previous` is the revised index.
pub fn split(was: Index, old_link: Link, previous: Index, old_ads: Link, new_ads: Link) -> Effect {
  // No part of a revision goes unexplained.
  claim if succeeds {
    result.was == was
      and result.now == was + result.from_level + result.from_figures + result.from_ads
  }

  // Each cause takes the index to where it would be if nothing further had changed.
  claim if succeeds { result.is_split_by(previous, old_link, old_ads, new_ads) }

  // Nothing is blamed that didn't change, and the month before never pulls the wrong way.
  claim if succeeds and old_ads == old_link { result.from_figures == 0 }
  claim if succeeds and new_ads == old_ads { result.from_ads == 0 }
  claim every earlier: Index {
    if succeeds and old_link.extend(earlier) returns published {
      if published == was {
        (previous < earlier or result.from_level >= 0)
          and (previous > earlier or result.from_level <= 0)
      }
    }
  }

  with_level = old_link.extend(previous)
  with_figures = old_ads.extend(previous)
  now = new_ads.extend(previous)
  Effect {
    was,
    now,
    from_level: with_level - was,
    from_figures: with_figures - with_level,
    from_ads: now - with_figures,
    movers: [],
  }
}

fn movers(was: Measurement, now: Measurement, previous: Index) -> List<Mover> {
  var moved = Map<Scope, Points>()
  for group in now.pooling.groups { moved[group.scope] = now.contribution(group, previous) }
  for group in was.pooling.groups {
    edit points = moved.get_or_insert(group.scope, 0)
    points = points.checked_sub(was.contribution(group, previous)) else fail OutOfRange {}
  }

  var ranked =
    moved.filter_map((scope, points) => if points != 0 { Mover { scope, points } } else { none })
  ranked.sort_by(mover => -mover.points.abs())
  ranked.truncate(movers_kept)
  ranked
}
