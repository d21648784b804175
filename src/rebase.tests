fn printed(index: Index, base: Index) -> Text { "{level(index, base)}" }

test "a level has four places, and an exact half goes to the even digit" {
  expect printed(100, base: 105.4706) == "94.8132"
  expect printed(101.0007, base: 100) == "101.0007"
  expect printed(100.0001, base: 200) == "50.0000"
  expect printed(100.0003, base: 200) == "50.0002"
}

test "a level is printed in full, however far it is from its base" {
  highest: Index = chain.Points.units(Int.max_value())
  expect printed(highest, base: 0.0001) == "922337203685477580700.0000"
  expect printed(0.0001, base: highest) == "0.0000"
}

test "a base reads 100, and a base of 100 prints a value as usual" (index: Index) {
  expect printed(index, base: index) == "100.0000"
  expect printed(index, base: 100) == "{index}"
}
