import ./helpers { in_2026, series_of }

fn printed(index: Index, base: Index) -> Text { "{level(index, base)}" }

test "a level has four places, and an exact half goes to the even digit" {
  expect printed(100, base: 105.4706) == "94.8132"
  expect printed(101.0007, base: 100) == "101.0007"
  expect printed(100.0001, base: 200) == "50.0000"
  expect printed(100.0003, base: 200) == "50.0002"
}

test "a level is printed in full, however far it is from its base" {
  highest: Index = chain.Points.units(Int.max_value())
  expect printed(highest, base: 0.0001) == "922337203685477580700.0000"
  expect printed(0.0001, base: highest) == "0.0000"
}

test "a base reads 100, and a base of 100 prints a value as usual" (index: Index) {
  expect printed(index, base: index) == "100.0000"
  expect printed(index, base: 100) == "{index}"
}

// Nurses rise by a quarter in February and are absent in March, which is when vets start.
fn nurses_then_vets() -> Series {
  series_of(1, [["a 01 nurse 80000"], ["a 02 nurse 100000"], ["b 03 vet 90000"]])
}

fn printed_levels(levels: [Level?]) -> Text {
  levels.map(found => found.map(known => "{known}") else "none").join(" ")
}

test "the headline is divided by its value for the base month, which it has to have" {
  published = nurses_then_vets()
  levels = Base(published, in_2026(2)).levels(headline_readings(published.points()))
  expect printed_levels(levels) == "80.0000 100.0000 100.0000"
  expect Base(published, in_2026(4)) fails Refusal.not_added(_)
}

test "each index is divided by its own value, even a start or a carried one, if it has any" {
  published = nurses_then_vets()
  (month, expected) = each(
    (1, "100.0000 125.0000 125.0000 none"),
    (2, "80.0000 100.0000 100.0000 none"),
    (3, "80.0000 100.0000 100.0000 100.0000"),
  )
  levels = Base(published, in_2026(month)).levels(readings_of(published.values_by(:occupation)))
  expect printed_levels(levels) == expected
}

test "a level is only final if its own month and the base month are" {
  var published = nurses_then_vets()
  published.finalize(in_2026(2))
  expect Base(published, in_2026(2)).status(published, in_2026(1)) == :final
  expect Base(published, in_2026(2)).status(published, in_2026(3)) == :provisional
  expect Base(published, in_2026(3)).status(published, in_2026(1)) == :provisional
}
