// Runs the real main on a simulated machine. The tests of what it prints are in command/, with a
// file for each subject.
import server/scenarios { CommandResult, run_command }

// Runs the command on a file with this text.
pub fn ratify(text: Str, options: Str = "") -> CommandResult {
  var outcome = CommandResult {}
  scenarios.run(main, autostart: false, files: [("in", text)], () => {
    outcome = run_command("in {options}")
  })

  outcome
}

test "a missing file is reported" with scenarios {
  scenarios.run(main, autostart: false, () => {
    expect run_command("x")
      == CommandResult { exit_code: 2, stderr: "ratify: \"x\": no such file or folder\n" }
  })
}
