import ./helpers { revised_series }

test "whatever an ad says, each document is safe to print" (
  id: Text,
  occupation: Text,
  region: Text,
) {
  published = revised_series("a{id}", "b{occupation}", "c{region}", [80_000, 90_000, 95_000])
  for document in Document.all {
    text = document.of_provisional(published, 1)
    expect text.char_list().all(char => char == '\n' or not char.is_unsafe_to_print())
    expect document is :report or text.count("\n") == 2
  }
}
