fn compared(occupation: Str, region: Str, now: Count, remembered: Count = 100) -> Comparison {
  Comparison {
    cell: Cell { occupation, region },
    now: Average { ads: now, pay: 80_000 },
    remembered: Average { ads: remembered, pay: 80_000 },
    weight: 1,
  }
}

test "thin cells pool by occupation, then by region, then all together" {
  thick = compared("nurse", "nsw", 10)
  nurses: List<Comparison> = [compared("nurse", "tas", 9), compared("nurse", "nt", 1)]
  west: List<Comparison> = [compared("chef", "wa", 5), compared("vet", "wa", 5)]
  rest: List<Comparison> = [compared("chef", "sa", 4), compared("pilot", "nt", 6)]
  pooling = pool(rest + west + nurses + [thick], 10)

  expect pooling.too_thin.is_empty()
  expect pooling.groups == [
    Group { scope: :cell(thick.cell), members: [thick] },
    Group { scope: :occupation("nurse"), members: nurses },
    Group { scope: :region("wa"), members: west },
    Group { scope: :everywhere, members: rest },
  ]
  expect pooling.groups.map(group => group.scope.title()) == [
    "nurse in nsw",
    "nurse in pooled regions",
    "pooled occupations in wa",
    "all the rest, pooled",
  ]
}

test "what's still too thin in the widest pool is in no group" {
  thin: List<Comparison> = [compared("chef", "sa", 4), compared("pilot", "nt", 5)]
  expect pool(thin, 10) == Pooling { groups: [], too_thin: thin }
}

test "many ads don't stand alone against a thin remembered figure" {
  expect pool([compared("driller", "wa", 500, remembered: 9)], 10).groups.is_empty()
}
