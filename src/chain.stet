// Measures one month's link from its groups, and chains it onto the index.
import ./ads { Dollars }
import ./pooling { Group }

pub type Points = Decimal(4)
pub type Index = Points where it > 0

pub const base_index: Index = 100

// The failure for growth so wild that the index, or a remembered figure, can't be represented.
pub data OutOfRange {}

pub OutOfRange is Shown {
  fn text(self) -> LogLine {
    "pay changes too much in these ads for the index to be worked out"
  }
}

type Cost = Dollars where it >= 0

// What one basket of jobs pays at the remembered figures, and at this month's. Both sides use the
// same weights, which is why new weights can't move the index by themselves.
pub data Link { before: Cost, after: Cost } where before > 0

pub const no_change = Link { before: 1, after: 1 }

pub spec fn no_pay_fell(group: Group) -> Bool {
  every member in group.members { member.now.pay >= member.remembered.pay }
}

pub spec fn no_pay_rose(group: Group) -> Bool {
  every member in group.members { member.now.pay <= member.remembered.pay }
}

// Whether `now` is was × numerator ÷ denominator, to within half a unit.
pub spec fn is_scaled(now: Int, was: Int, numerator: Int, denominator: Int) -> Bool {
  2 * (now * denominator - was * numerator).abs() <= denominator
}

// What a group's matched ads pay, in cents.
pub spec fn matched_pay_now(group: Group) -> Int {
  group.members.sum(member => member.now.pay.units * min(member.now.ads, member.remembered.ads))
}

pub spec fn matched_pay_before(group: Group) -> Int {
  group.members.sum(
    member => member.remembered.pay.units * min(member.now.ads, member.remembered.ads)
  )
}

// Even in a pool, each cell is compared with its own figure, for the same number of ads on both
// sides. A pool's plain average would rise whenever its best paid member advertised more.
pub fn group_growth(group: Group) -> Link {
  claim result.before.units == matched_pay_before(group)
  claim result.after.units == matched_pay_now(group)

  Link {
    before: group.members.sum(member => member.remembered.pay * member.matched_ads()),
    after: group.members.sum(member => member.now.pay * member.matched_ads()),
  }
}

pub fn group_link(group: Group) -> Link {
  claim if succeeds and no_pay_fell(group) { result.after >= result.before }
  claim if succeeds and no_pay_rose(group) { result.after <= result.before }

  // The basket is priced by the weights, and grows as the matched ads' pay does.
  claim if succeeds {
    result.before.units == group.members.sum(member => member.remembered.pay.units * member.weight)
      and is_scaled(
        result.after.units,
        result.before.units,
        matched_pay_now(group),
        matched_pay_before(group),
      )
  }

  growth = group_growth(group)
  before: Dollars = group.members.sum(member => member.remembered.pay * member.weight)
  after = before.mul_div_decimal(growth.after, growth.before, :half_even) else fail OutOfRange {}
  Link { before, after }
}

// For claims, which can't add up calls that may fail.
pub fn known_link(group: Group) -> Link? {
  group_link(group) catch _ { return none }
}

// A month with no groups has no evidence of a change.
pub fn month_link(groups: [Group]) -> Link {
  claim if succeeds and groups.all(no_pay_fell) { result.after >= result.before }
  claim if succeeds and groups.all(no_pay_rose) { result.after <= result.before }

  // Every group is added in, once.
  claim if succeeds and not groups.is_empty() {
    result.before.units == groups.sum(group => known_link(group)?.before.units else 0)
      and result.after.units == groups.sum(group => known_link(group)?.after.units else 0)
  }

  if groups.is_empty() { return no_change }
  var before: Dollars = 0, after: Dollars = 0
  for group in groups {
    link = group_link(group)
    before = before.checked_add(link.before) else fail OutOfRange {}
    after = after.checked_add(link.after) else fail OutOfRange {}
  }

  Link { before, after }
}

// Whether `now` is previous × after ÷ before, to within half of its last decimal place.
pub spec fn Link.takes(self, previous: Index, now: Index) -> Bool {
  is_scaled(now.units, previous.units, @after.units, @before.units)
}

pub fn Link.extend(self, previous: Index) -> Index {
  claim if succeeds and @after >= @before { result >= previous }
  claim if succeeds and @after <= @before { result <= previous }
  claim if succeeds { @takes(previous, result) }

  points = previous.mul_div_decimal(@after, @before, :half_even) else fail OutOfRange {}
  Index.of(points) else fail OutOfRange {}
}

// The points by which one of this link's groups moves the index.
pub fn Link.contribution(self, group: Group, previous: Index) -> Points {
  part = group_link(group)
  previous.mul_div_decimal(part.after - part.before, @before, :half_even) else fail OutOfRange {}
}
