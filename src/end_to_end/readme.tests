import server/scenarios { write_file }
import ../main { on_empty_machine, output_of }

const readme: [u8] = embed "../../README.md"
const examples = embed "../../example/"

// The indented lines that these begin with.
fn indented_block(lines: [Str]) -> Text {
  var block = ""
  for line in lines {
    if not line.is_empty() and not line.starts_with("    ") { break }
    block += "{line.trim_prefix("    ")}\n"
  }

  "{block.trim_end()}\n"
}

test "README.md's example runs as it's shown" with scenarios {
  on_empty_machine(() => {
    for (name, contents) in examples { write_file("example/{name}", contents) }
    text = readme.utf8_lossy()
    pieces = text.split_text("    $ payindex ").list()
    expect pieces.size > 1
    for piece in pieces[1..] {
      lines = piece.lines()
      printed = output_of(lines[0])
      shown = indented_block(lines[1..])
      if shown.strip_suffix("...\n") is some(start) {
        expect printed.starts_with(start)
      } else {
        expect printed == shown
      }
    }
  })
}
