// The tests in this folder run the real main on a simulated machine. Those here are of its
// arguments.
import server/scenarios { CommandResult, run_command }
import ./inputs { galaxy, history_json }

pub fn with_tool(scene: fn()) {
  scenarios.run(main, autostart: false, files: [("galaxy.json", galaxy)], scene)
}

pub fn expect_refused(events: [Text], message: Str, options: Str = "") {
  expect run_command(options, input: history_json(events))
    == CommandResult { exit_code: 1, stderr: "gift-trace: {message}\n" }
}

test "a missing file exits with 2" with scenarios {
  with_tool(() => {
    expect run_command("x")
      == CommandResult { exit_code: 2, stderr: "gift-trace: \"x\": no such file or folder\n" }
  })
}

test "a wrong option exits with 2" with scenarios {
  with_tool(() => {
    expect run_command("--xml galaxy.json")
      == CommandResult { exit_code: 2, stderr: "gift-trace: unknown option --xml (see --help)\n" }
  })
}

test "a period that makes no sense exits with 2, before the history is read" with scenarios {
  (options, message) = each(
    ("--statement --from 2027-02-29", "--from must be a date, such as 2026-01-02"),
    ("--statement --to 2027-1-5", "--to must be a date, such as 2026-01-02"),
    ("--statement --to 0000-12-31", "--to: must be in the years 0001 to 9999"),
    ("--statement --from 2026-12-02 --to 2026-12-01", "--from is later than --to"),
    ("--to 2026-12-01", "--from and --to need --statement"),
    ("--from 2026-12-01", "--from and --to need --statement"),
  )

  with_tool(() => {
    expect run_command(options, input: "not a history")
      == CommandResult { exit_code: 2, stderr: "gift-trace: {message} (see --help)\n" }
  })
}
