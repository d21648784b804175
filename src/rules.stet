// The rules that a series is started with, and keeps for life.
import ./ads { Count }
import ./method { Method }

pub data Rules { method: Method, edition: Edition }

pub fn Rules.min_count(self) -> Count {
  // The claims on groups call this too, so a slip here would otherwise get past them.
  claim result == @method.min_count

  @method.min_count
}

// The editions of the rules, oldest first. To change a rule, add a column and a row, so that no
// series' values move. older_series.stet says which saved series have which edition.
// - keeps_firm_figures is README.md's step 7, and confines_making_up is its step 8.
// - limits_both_ends holds a range's ends to the limits on pay, and not just its midpoint.
// - evens_spacing counts a name the same however it's spaced.
pub table Edition | keeps_firm_figures: Bool | confines_making_up: Bool | limits_both_ends: Bool
    | evens_spacing: Bool {
  original           | false | false | false | false
  firm_figures       | true  | false | false | false
  confined_making_up | true  | true  | true  | true
}

pub fn Rules.newest(chosen: Method) -> Rules {
  Rules { method: chosen, edition: :confined_making_up }
}

pub spec fn Edition.has_every_rule(self) -> Bool {
  @keeps_firm_figures and @confines_making_up and @limits_both_ends and @evens_spacing
}
