import ./feed
import ./helpers { in_2026 }
import ./method { Method }

// An ad's pay falls in February, and is then corrected to less still.
fn revised_down(name: Text) -> Series {
  var published = Series(Method { min_count: 1 })
  for (month, salary) in [(1, "100000"), (2, "90000"), (2, "80000")] {
    var file = csv.Writer.for_programs(',')
    file.write_row(["id", "posted", "occupation", "region", "salary"])
    file.write_row(["a", "2026-0{month}-15", name, name, salary])
    parsed = feed.parse(file.take_text(), in_2026(month), published.method)
    if published.has(in_2026(month)) { published.replace(parsed) } else { published.add(parsed) }
  }

  published
}

test "whatever an index is called, its name prints as in the groups, and its numbers plainly" (
  kind: Kind,
  rest: Text,
) {
  start = each("a", "=", "-5", "+61", "@", "a,-", "a;=", "\"", "\u{1b}")
  published = revised_down(start + rest)
  name = csv.rows(of_groups(published.outcomes()[1]), ',')[1][1]
  values = of_series_by(published, kind)
  revisions = of_revisions_by(published, kind)

  expect csv.rows(values, ',')[2] == [name, "2026-02", "80.0000", "provisional", "1"]
  expect csv.rows(revisions, ',')[1][0] == name
  expect revisions.ends_with(",2026-02,2026-02,90.0000,80.0000,0.0000,0.0000,-10.0000\n")
  expect (values + revisions).char_list().all(char => char == '\n' or not char.is_unsafe_to_print())
}
