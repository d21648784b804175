// Runs the real main on a simulated machine. The tests here are of the command line itself. Those
// of what the commands do are in end_to_end/, with a file for each subject. Its transcripts/ has
// the owner's cases, each a whole session with all that it prints.
import server/scenarios { CommandResult, run_command, write_file }
import ./helpers { ad_file }

pub fn on_empty_machine(scene: fn()) { scenarios.run(main, autostart: false, scene) }

// The folder "pay" starts with January and February.
pub fn with_series(scene: fn()) {
  on_empty_machine(() => {
    write_file("jan", ad_file(["a 01 nurse 100000"]))
    write_file("feb", ad_file(["b 02 nurse 110000"]))
    write_file("feb-mended", ad_file(["b 02 nurse 105000"]))
    write_file("mar", ad_file(["c 03 nurse 121000"]))
    _ = output_of("init pay --min-count 1")
    _ = output_of("add pay 2026-01 jan")
    _ = output_of("add pay 2026-02 feb")
    scene()
  })
}

pub fn output_of(arguments: Str) -> Text {
  ran = run_command(arguments)
  expect (ran.exit_code, ran.stderr) == (0, "")
  ran.stdout
}

pub fn expect_refusal(arguments: Str, message: Str) {
  before = run_command("series pay")
  expect run_command(arguments) == CommandResult { exit_code: 1, stderr: "payindex: {message}\n" }
  expect run_command("series pay") == before
}

test "a wrong command line exits with 2" with scenarios {
  with_series(() => {
    for arguments in [
      "init x --min-count 0",
      "init x --min-pay 9 --max-pay 8",
      "add pay 2026-13 mar",
      "series pay --by cell",
      "series pay --by",
      "series pay --base",
      "series pay --base 2026",
      "series pay --base 2026-13",
      "series pay --base 2026-02-01",
      "revisions pay --by region --base 2026-02",
      "report pay --base 2026-02",
      "groups pay --base 2026-02",
      "ads pay --base 2026-02",
      "add pay 2026-03 mar --base 2026-02",
      "finalize pay 2026-02 --base 2026-02",
      "init x --base 2026-02",
      "revisions pay",
      "revisions pay --by cell",
    ] {
      expect run_command(arguments).exit_code == 2
    }
  })
}

test "a reader that goes away ends the tool with 141" with scenarios {
  with_series(() => {
    process = scenarios.start_command("series pay")
    process.close_output()
    expect process.wait_for_exit(1m) == 141
  })
}
