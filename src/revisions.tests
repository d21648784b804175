import ./ads { Cell }
import ./helpers { Posting, csv_of, deliver, file_for, in_2026, series_of }
import ./method { Method }
import ./series { Series }

const nurses = Scope.cell(Cell { occupation: "nurse", region: "wa" })

fn with_two_ads_in_february() -> Series {
  series_of(1, [
    ["a 01 nurse 100000"],
    ["b 02 nurse 110000", "c 02 nurse 110000"],
    ["d 03 nurse 121000"],
  ])
}

test "a month that changes nothing earlier brings no revision, even if it repeats an ad" {
  var published = with_two_ads_in_february()
  published.add(file_for(4, ["d 03 nurse 121000", "e 04 nurse 130000"]))
  expect published.revisions.is_empty()
}

test "a revision names the ads and the group that caused it" {
  var published = with_two_ads_in_february()
  published.add(file_for(4, ["b 02 nurse 115000", "c 02 nurse ", "x 02 nurse 125000"]))
  expect published.revisions == [
    Revision {
      month: in_2026(2),
      file: in_2026(4),
      reported_in: in_2026(4),
      ads: AdChanges { added: 1, corrected: 1, withdrawn: 1 },
      effect: Effect {
        was: 110,
        now: 120,
        from_level: 0,
        from_figures: 0,
        from_ads: 10,
        movers: [Mover { scope: nurses, points: 10 }],
      },
    },
  ]
}

test "a month with the same ads is revised by the level and the figures that it follows" {
  var published = Series(Method { min_count: 1 })
  published.add(file_for(1, ["a 01 nurse 100000", "b 01 vet 100000"]))
  published.add(file_for(2, ["c 02 nurse 100000", "d 02 vet 100000"]))
  published.add(file_for(3, ["e 03 nurse 110000"]))
  published.replace(file_for(2, ["c 02 nurse 110000", "d 02 vet 130000"]))

  // February goes from 100 to 120, and March's rise of a tenth turns out to have come in February.
  [_, march] = published.revisions else panic("two months are revised")
  expect (march.file, march.reported_in, march.ads) == (in_2026(2), in_2026(3), AdChanges {})
  expect march.effect
    == Effect { was: 110, now: 120, from_level: 22, from_figures: -12, from_ads: 0, movers: [] }
}

test "a revision names the three groups that moved most, up or down" {
  var published = Series(Method { min_count: 1 })
  published.add(file_for(1, [
    "a 01 chef 50000", "b 01 nurse 50000", "c 01 pilot 50000", "d 01 vet 50000",
  ]))
  published.add(file_for(2, [
    "a 02 chef 50000", "b 02 nurse 50000", "c 02 pilot 50000", "d 02 vet 50000",
  ]))
  published.replace(file_for(2, [
    "a 02 chef 52000", "b 02 nurse 54000", "c 02 pilot 42000", "d 02 vet 56000",
  ]))
  expect published.revisions[0].effect.movers.map(mover => "{mover.scope.title()} {mover.points}")
    == ["pilot in wa -4.0000", "vet in wa 3.0000", "nurse in wa 2.0000"]
}

fn months_on(count: Int) -> YearMonth { in_2026(1).plus_months(count) else panic("it's soon") }

fn ad_in(month: YearMonth, occupation: Str, salary: Str) -> Posting {
  Posting { id: occupation, month: "{month}", occupation, salary }
}

test "a revision whose groups move too far to be represented is refused" {
  // The index reaches 900 million million, once the chef has been forgotten.
  var published = Series(Method { min_count: 1, min_pay: 0.01, max_pay: 100_000_000 })
  for at in 0..=25 {
    month = months_on(at)
    deliver(edit published, month, csv_of(match at {
      0 => [ad_in(month, "chef", "0.01")]
      1 => [ad_in(month, "chef", "100000000")]
      24 => [ad_in(month, "nurse", "9"), ad_in(month, "vet", "1000")]
      else => [ad_in(month, "nurse", "0.01")]
    }))
  }

  last = months_on(25)
  mended = csv_of([ad_in(last, "nurse", "50"), ad_in(last, "vet", "1")])
  expect deliver(edit published, last, mended) fails chain.OutOfRange {}
}
