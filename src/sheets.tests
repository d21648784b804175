import ./helpers { revised_series }

test "whatever an index is called, its name prints as in the groups, and its numbers plainly" (
  kind: Kind,
  rest: Text,
) {
  start = each("a", "=", "-5", "+61", "@", "a,-", "a;=", "\"", "\u{1b}")
  published = revised_series("a", start + rest, start + rest, [100_000, 90_000, 80_000])
  name = csv.rows(of_groups(published.outcomes()[1]), ',')[1][1]
  values = of_series_by(published, kind)
  revisions = of_revisions_by(published, kind)

  expect csv.rows(values, ',')[2] == [name, "2026-02", "80.0000", "provisional", "1"]
  expect csv.rows(revisions, ',')[1][0] == name
  expect revisions.ends_with(",2026-02,2026-02,90.0000,80.0000,0.0000,0.0000,-10.0000\n")
  expect (values + revisions).char_list().all(char => char == '\n' or not char.is_unsafe_to_print())
}
