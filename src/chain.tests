import ./ads { Average, Cell, Count, Pay }
import ./pooling { Comparison }

fn moved(was: (Count, Pay), now: (Count, Pay), weight: Count) -> Comparison {
  Comparison {
    cell: Cell { occupation: "any", region: "any" },
    remembered: Average { ads: was.0, pay: was.1 },
    now: Average { ads: now.0, pay: now.1 },
    weight,
  }
}

fn group_of(members: [Comparison]) -> Group { Group { scope: :everywhere, members: copy members } }

test "a group counts by its weight, and not by this month's ads" {
  retail = group_of([moved((30, 50_000), (10, 55_000), weight: 30)])
  mining = group_of([moved((10, 150_000), (900, 150_000), weight: 10)])
  link = month_link([retail, mining])

  expect link == Link { before: 3_000_000, after: 3_150_000 }
  expect link.extend(120) == 126
  expect link.contribution(retail, LeftOut { growth: link, cost: 0 }, 120) == 6
  expect link.contribution(mining, LeftOut { growth: link, cost: 0 }, 120) == 0
}

test "left-out cells' points go to the groups that aren't making up, in a basket of any size" {
  (weight, previous) = each((1, Index(100)), (10_000_000_000, Index(100_000_000_000)))
  rose = group_of([moved((30, 100_000), (30, 112_000), weight)])
  fell = group_of([moved((30, 100_000), (30, 92_000), weight)])
  made_up =
    group_of([Comparison { ..moved((30, 100_000), (30, 120_000), weight), is_making_up: true }])
  left_out = LeftOut { growth: month_link([rose, fell]), cost: Dollars(100_000) * weight }
  link = month_link([rose, fell, made_up]).including(left_out)

  in_thousandths = [rose, fell, made_up].map(
    group => link.contribution(group, left_out, previous).units / (previous.units / 1000)
  )
  expect in_thousandths == [45, -30, 50]
  expect link.extend(previous).units == previous.units / 1000 * 1065
}

test "a change of mix inside a pool isn't growth" {
  pooled = group_of([
    moved((9, 50_000), (2, 50_000), weight: 9),
    moved((2, 150_000), (9, 150_000), weight: 2),
  ])
  expect month_link([pooled]).extend(100) == 100
}

test "one odd ad in a heavy cell is diluted by the rest of its pool" {
  pooled = group_of([
    moved((500, 50_000), (1, 100_000), weight: 6000),
    moved((9, 50_000), (9, 50_000), weight: 1),
  ])
  expect month_link([pooled]).extend(100) == 110
}

test "a month with no groups leaves the index where it was" {
  expect month_link([]).extend(103.25) == 103.25
}

test "an index that would overflow or vanish is refused" {
  expect Link { before: 0.01, after: 100_000_000 }.extend(1_000_000) fails OutOfRange {}
  expect Link { before: 100_000_000, after: 0.01 }.extend(100) fails OutOfRange {}
}

test "groups that only overflow when they're added up are refused too" {
  wild = group_of([moved((1, 1), (1, 100_000_000), weight: 500_000_000)])
  expect month_link([wild, wild]) fails OutOfRange {}
}
