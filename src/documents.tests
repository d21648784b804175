import csv
import ./feed
import ./helpers { in_2026 }
import ./method { Method }

test "whatever an ad says, each document is safe to print" (
  id: Text,
  occupation: Text,
  region: Text,
) {
  var published = Series(Method { min_count: 1 })
  for (month, salary) in [(1, "80000"), (2, "90000"), (2, "95000")] {
    var file = csv.Writer.for_programs(',')
    file.write_row(["id", "posted", "occupation", "region", "salary"])
    file.write_row(["a{id}", "2026-0{month}-15", "b{occupation}", "c{region}", salary])
    parsed = feed.parse(file.take_text(), in_2026(month), published.method)
    if published.has(in_2026(month)) { published.replace(parsed) } else { published.add(parsed) }
  }

  for document in Document.all {
    text = document.of_provisional(published, 1)
    expect text.char_list().all(char => char == '\n' or not char.is_unsafe_to_print())
    expect document is :report or text.count("\n") == 2
  }
}
