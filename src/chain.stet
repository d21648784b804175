// Measures one month's link from its groups, and chains it onto the index.
import big
import ./ads { Dollars }
import ./pooling { Group }

pub type Points = Decimal(4)
pub type Index = Points where it > 0

pub const base_index: Index = 100

// The failure for growth so wild that the index, or a remembered figure, can't be represented.
pub data OutOfRange {}

pub OutOfRange is Shown {
  fn text(self) -> LogLine {
    "pay changes too much in these ads for the index to be worked out"
  }
}

type Cost = Dollars where it >= 0

// What one basket of jobs pays at the remembered figures, and at this month's. Both sides use the
// same weights, which is why new weights can't move the index by themselves.
pub data Link { before: Cost, after: Cost } where before > 0

pub const no_change = Link { before: 1, after: 1 }

pub spec fn no_pay_fell(group: Group) -> Bool {
  every member in group.members { member.now.pay >= member.remembered.pay }
}

pub spec fn no_pay_rose(group: Group) -> Bool {
  every member in group.members { member.now.pay <= member.remembered.pay }
}

// Whether `now` is was × numerator ÷ denominator, to within half a unit.
pub spec fn is_scaled(now: Int, was: Int, numerator: Int, denominator: Int) -> Bool {
  2 * (now * denominator - was * numerator).abs() <= denominator
}

// What a group's matched ads pay, in cents.
pub spec fn matched_pay_now(group: Group) -> Int {
  group.members.sum(member => member.now.pay.units * min(member.now.ads, member.remembered.ads))
}

pub spec fn matched_pay_before(group: Group) -> Int {
  group.members.sum(
    member => member.remembered.pay.units * min(member.now.ads, member.remembered.ads)
  )
}

// Even in a pool, each cell is compared with its own figure, for the same number of ads on both
// sides. A pool's plain average would rise whenever its best paid member advertised more.
pub fn group_growth(group: Group) -> Link {
  claim result.before.units == matched_pay_before(group)
  claim result.after.units == matched_pay_now(group)

  Link {
    before: group.members.sum(member => member.remembered.pay * member.matched_ads()),
    after: group.members.sum(member => member.now.pay * member.matched_ads()),
  }
}

pub fn group_link(group: Group) -> Link {
  claim if succeeds and no_pay_fell(group) { result.after >= result.before }
  claim if succeeds and no_pay_rose(group) { result.after <= result.before }

  // The basket is priced by the weights, and grows as the matched ads' pay does.
  claim if succeeds {
    result.before.units == group.members.sum(member => member.remembered.pay.units * member.weight)
      and is_scaled(
        result.after.units,
        result.before.units,
        matched_pay_now(group),
        matched_pay_before(group),
      )
  }

  growth = group_growth(group)
  before: Dollars = group.members.sum(member => member.remembered.pay * member.weight)
  after = before.mul_div_decimal(growth.after, growth.before, :half_even) else fail OutOfRange {}
  Link { before, after }
}

// For claims, which can't add up calls that may fail.
pub fn known_link(group: Group) -> Link? {
  group_link(group) catch _ { return none }
}

// A month with no groups has no evidence of a change.
pub fn month_link(groups: [Group]) -> Link {
  claim if succeeds and groups.all(no_pay_fell) { result.after >= result.before }
  claim if succeeds and groups.all(no_pay_rose) { result.after <= result.before }

  // Every group is added in, once.
  claim if succeeds and not groups.is_empty() {
    result.before.units == groups.sum(group => known_link(group)?.before.units else 0)
      and result.after.units == groups.sum(group => known_link(group)?.after.units else 0)
  }

  if groups.is_empty() { return no_change }
  var before: Dollars = 0, after: Dollars = 0
  for group in groups {
    link = group_link(group)
    before = before.checked_add(link.before) else fail OutOfRange {}
    after = after.checked_add(link.after) else fail OutOfRange {}
  }

  Link { before, after }
}

// The growth of the groups that aren't making up, taken together.
pub fn growth_apart_from_making_up(groups: [Group]) -> Link {
  claim if succeeds and groups.all(group => group.is_making_up() or no_pay_fell(group)) {
    result.after >= result.before
  }

  claim if succeeds and groups.all(group => group.is_making_up() or no_pay_rose(group)) {
    result.after <= result.before
  }

  claim if succeeds and not groups.any(group => group.is_making_up()) {
    month_link(groups) returns link and result == link
  }

  // Every group that isn't making up is added in, once.
  spec others = groups.filter(group => every member in group.members { not member.is_making_up })
  claim if succeeds and not others.is_empty() {
    result.before.units == others.sum(group => known_link(group)?.before.units else 0)
      and result.after.units == others.sum(group => known_link(group)?.after.units else 0)
  }

  month_link(groups.filter(group => not group.is_making_up()))
}

// The remembered cells that are in no group, because they're absent or too thin.
pub data LeftOut {
  growth: Link,  // what they're supposed to have grown by
  cost: Cost,    // what they count for in the link, which is 0 unless some cell makes up
}

pub fn Link.including(self, left_out: LeftOut) -> Link {
  claim if succeeds { result.adds(left_out, self) }
  claim if succeeds and left_out.cost == 0 { result == self }
  claim if succeeds and @after >= @before and left_out.growth.after >= left_out.growth.before {
    result.after >= result.before
  }

  claim if succeeds and @after <= @before and left_out.growth.after <= left_out.growth.before {
    result.after <= result.before
  }

  growth = left_out.growth
  cost: Dollars = left_out.cost
  grown = cost.mul_div_decimal(growth.after, growth.before, :half_even) else fail OutOfRange {}
  Link {
    before: cost.checked_add(@before) else fail OutOfRange {},
    after: grown.checked_add(@after) else fail OutOfRange {},
  }
}

// Whether this is the groups' link, with the left-out cells added at their growth, to the cent.
pub spec fn Link.adds(self, left_out: LeftOut, of_groups: Link) -> Bool {
  @before.units == of_groups.before.units + left_out.cost.units
    and is_scaled(
      @after.units - of_groups.after.units,
      left_out.cost.units,
      left_out.growth.after.units,
      left_out.growth.before.units,
    )
}

// Whether `now` is previous × after ÷ before, to within half of its last decimal place.
pub spec fn Link.takes(self, previous: Index, now: Index) -> Bool {
  is_scaled(now.units, previous.units, @after.units, @before.units)
}

pub fn Link.extend(self, previous: Index) -> Index {
  claim if succeeds and @after >= @before { result >= previous }
  claim if succeeds and @after <= @before { result <= previous }
  claim if succeeds { @takes(previous, result) }

  points = previous.mul_div_decimal(@after, @before, :half_even) else fail OutOfRange {}
  Index.of(points) else fail OutOfRange {}
}

// The points by which one of this link's groups moves the index. Those that the left-out cells grow
// like are scaled up alike, to include those cells' points.
pub fn Link.contribution(self, group: Group, left_out: LeftOut, previous: Index) -> Points {
  part = group_link(group)
  change = part.after - part.before
  if left_out.cost == 0 or group.is_making_up() {
    return previous.mul_div_decimal(change, @before, :half_even) else fail OutOfRange {}
  }

  // It's rounded just once, and the product can be too large for an i128.
  followed = left_out.growth.before
  units = big.Integer.from_int(previous.units)
    .mul_int(change.units)
    .mul_int((followed + left_out.cost).units)
    .div_rounded(big.Integer.from_int(@before.units).mul_int(followed.units), :half_even)
  Points.units(units?.to_int() else fail OutOfRange {})
}
