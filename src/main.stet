// The command: reads a council's file, and prints the report.
import cli
import io
import random
import system
import ./agenda { Agenda }
import ./council { Council }
import ./report
import ./simulation { Faults, Loss }

// Checks a council's trust, and simulates its federated vote on each question.
data Options {
  file: cli.File,
  seed: Int = 1,    // choose which messages are lost or late
  loss: Loss = 20,  // lose this share of the messages
}

Options is cli.Cli { file as "FILE", loss as "--loss PERCENT" }

const exit_rejected: u8 = 1
const exit_bad_input: u8 = 2
const exit_output_lost: u8 = 3

fn main() -> u8 {
  options = cli.read<Options>("ratify") catch e { return cli.report(e) }
  text = io.read_text(options.file.path()) catch e { return complain(exit_bad_input, "{e}") }
  business = agenda.parse(text) catch e { return complain(exit_bad_input, e.message()) }
  run(business, options) catch e { complain(exit_output_lost, "the output is incomplete: {e}") }
}

fn run(business: Agenda, options: Options) -> u8 fails io.Error {
  council = Council(business.trust) catch split {
    io.with_stdout(print => print(report.rejection(business, split)))
    return exit_rejected
  }

  faults = Faults { loss: options.loss }
  io.with_stdout(print => {
    print(report.approval(business))
    for index, (title, question) in business.questions.into_list() {
      finished = simulation.run(council, question.votes, faults, random.stream(options.seed, index))
      print(report.results(business, title, question, finished))
    }
  })

  0
}

fn complain(exit_code: u8, message: Str) -> u8 {
  io.report(exit_code, "ratify: {system.unquoted_line(message)}")
}
