import ./helpers { deliver, file_for, in_2026, series_of }
import ./method { Method }
import ./series { Series }

fn listed(published: Series, kind: Kind) -> List<Text> {
  published.values_by(kind).map(value => "{value.subject.name} {value.month.month} {value.index}")
}

test "names are in order of code point, whenever each index started" {
  var published = series_of(1, [
    ["a 01 \u{1f600} 90000", "b 01 \u{e000} 90000"],
    ["a 02 \u{e9} 90000", "b 02 z 90000", "c 02 9 90000", "d 02 10 90000"],
  ])
  if each(false, true) { published.finalize(in_2026(each(1, 2))) }
  expect published.values_by(:occupation).map(value => "{value.subject.name} {value.month.month}")
    == ["10 2", "9 2", "z 2", "\u{e9} 2", "\u{e000} 1", "\u{e000} 2", "\u{1f600} 1", "\u{1f600} 2"]
}

test "an occupation and a region that share a name don't share an index" {
  published =
    series_of(1, [["a 01 wa 100000", "b 01 vet 100000"], ["a 02 wa 120000", "b 02 vet 100000"]])
  expect listed(published, :occupation)[2..] == ["wa 1 100.0000", "wa 2 120.0000"]
  expect listed(published, :region) == ["wa 1 100.0000", "wa 2 110.0000"]
}

test "an ad that was withdrawn, or moved to another occupation, doesn't help to start an index" {
  published = series_of(2, [
    [
      "a 01 vet 90000", "b 01 vet 90000", "c 01 vet 90000", "d 01 chef 90000", "b 01 vet ",
      "c 01 chef 90000",
    ],
  ])
  expect listed(published, :occupation) == ["chef 1 100.0000"]
}

test "a late ad can't start an index in a final month" {
  var published = series_of(2, [["a 01 vet 90000"]])
  published.finalize(in_2026(1))
  published.add(file_for(2, ["b 01 vet 90000", "a 02 vet 99000", "b 02 vet 99000"]))
  expect listed(published, :occupation) == ["vet 2 100.0000"]
}

test "an occupation or region has one index, however its name is spaced" {
  january = """
    id,posted,occupation,region,salary
    a,2026-01-15,Registered Nurse,Western Australia,90000
    b,2026-01-15,Registered  Nurse,Western\u{a0}Australia,90000
    c,2026-01-15,Registered\u{a0}Nurse\u{200b},Western\t Australia,90000
    """

  var published = Series(Method { min_count: 1 })
  deliver(edit published, in_2026(1), january)
  expect listed(published, :occupation) == ["registered nurse 1 100.0000"]
  expect listed(published, :region) == ["western australia 1 100.0000"]
}
