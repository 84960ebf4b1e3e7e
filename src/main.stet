// The command: reads a council's file, and prints the report.
import cli
import io
import system
import ./agenda
import ./council { Council }
import ./report

// Checks that a council's trust has no two disjoint quorums.
data Options { file: cli.File }

Options is cli.Cli { file as "FILE" }

const exit_rejected: u8 = 1
const exit_bad_input: u8 = 2
const exit_output_lost: u8 = 3

fn main() -> u8 {
  options = cli.read<Options>("ratify") catch e { return cli.report(e) }
  text = io.read_text(options.file.path()) catch e { return complain(exit_bad_input, "{e}") }
  business = agenda.parse(text) catch e { return complain(exit_bad_input, e.message()) }
  _ = Council(business.trust) catch split {
    return print(report.rejection(business, split), exit_rejected)
  }

  print(report.approval(business), 0)
}

fn print(output: Str, exit_code: u8) -> u8 {
  io.with_stdout(add => add(output)) catch e {
    return complain(exit_output_lost, "the output is incomplete: {e}")
  }

  exit_code
}

fn complain(exit_code: u8, message: Str) -> u8 {
  io.report(exit_code, "ratify: {system.unquoted_line(message)}")
}
