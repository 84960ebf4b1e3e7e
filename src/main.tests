// These tests run the real main on a simulated machine.
import server/scenarios { CommandResult, run_command }

// Runs the command on a file with this text.
fn ratify(text: Str, options: Str = "") -> CommandResult {
  var outcome = CommandResult {}
  scenarios.run(main, autostart: false, files: [("in", text)], () => {
    outcome = run_command("in {options}")
  })

  outcome
}

test "sound trust is approved" with scenarios {
  expect ratify("chapter a: b\nchapter b: a")
    == CommandResult { stdout: "Trust is sound: 2 chapters, and no two quorums are disjoint.\n" }
}

test "two disjoint quorums are rejected, and both are shown" with scenarios {
  stdout = """
    Trust is rejected: these two quorums share no chapter, so they could disagree.
      \{a, b}
      \{c, d}

    """
  expect ratify("chapter a: b\nchapter b: a\nchapter c: a | d\nchapter d: c")
    == CommandResult { exit_code: 1, stdout }
}

test "a mistake in the file is reported" with scenarios {
  expect ratify("chapter a: b")
    == CommandResult { exit_code: 2, stderr: "ratify: line 1: there's no chapter called b\n" }
}

test "a missing file is reported" with scenarios {
  scenarios.run(main, autostart: false, () => {
    expect run_command("x")
      == CommandResult { exit_code: 2, stderr: "ratify: \"x\": no such file or folder\n" }
  })
}
