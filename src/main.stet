// The command: reads a council's file, and prints the report.
import cli
import io
import random
import system
import ./agenda { Agenda, Question, parse }
import ./ballots { Ballots }
import ./council { Council }
import ./group { max_chapters }
import ./report
import ./simulation { CrashTicks, Faults, Loss }

// Checks a council's trust, and simulates its federated vote on each question.
data Options {
  file: cli.File,
  seed: Int = 1,        // choose which messages are lost or late
  loss: Loss = 20,      // lose this share of the messages
  crashes: List<Text>,  // stop a chapter for good at a tick, as in alps@5
  trace: Bool,          // also list what each chapter did, tick by tick
}

Options is cli.Cli {
  file as "FILE", loss as "--loss PERCENT", crashes as "--crash CHAPTER@TICK"
}

const exit_rejected: u8 = 1
const exit_bad_input: u8 = 2
const exit_output_lost: u8 = 3

fn main() -> u8 {
  // So the file, the options and the seed decide the output.
  claim never uses Random
  claim never uses Clock

  options = cli.read<Options>("ratify") catch e { return cli.report(e) }
  text = io.read_text(options.file.path()) catch e { return complain(exit_bad_input, "{e}") }
  agenda = parse(text) catch e { return complain(exit_bad_input, e.message()) }
  crash_ticks = read_crashes(agenda, options.crashes) catch e {
    return complain(exit_bad_input, "--crash: {e.message}")
  }

  faults = Faults { loss: options.loss, crash_ticks }
  run(agenda, faults, options) catch e {
    complain(exit_output_lost, "the output is incomplete: {e}")
  }
}

type BadCrash { message: Text }

fn read_crashes(agenda: Agenda, crashes: [Text]) -> CrashTicks fails BadCrash {
  var ticks: CrashTicks = [none; max_chapters]
  for crash in crashes {
    (name, digits) = crash.cut('@')
    tick = digits?.parse_digits(10)
      else fail BadCrash { message: "expected CHAPTER@TICK, as in alps@5" }
    id = agenda.chapter_named(name)
      else fail BadCrash { message: "there's no chapter called {name}" }
    if ticks[id] is not none { fail BadCrash { message: "{name} can only crash once" } }
    ticks[id] = tick
  }

  ticks
}

fn run(agenda: Agenda, faults: Faults, options: Options) -> u8 fails io.Error {
  council = Council(agenda.trust) catch split {
    io.with_stdout(print => print(report.rejection(agenda, split)))
    return exit_rejected
  }

  io.with_stdout(print => {
    print(report.approval(agenda))
    for title, question in agenda.questions {
      // Each question starts from the same seed, so that it can be studied in a file of its own.
      var ballots = Ballots(council, question, faults, random.new(options.seed))
      print(report.question_heading(title))
      print(latest_ballot(agenda, question, ballots, options))
      while ballots.take_fallback() is some(turn) {
        match turn {
          :held(proposal) => {
            print(report.ballot_heading(question, proposal, ballots))
            print(latest_ballot(agenda, question, ballots, options))
          }
          :skipped(proposal, reason) => print(report.skipped(agenda, question, proposal, reason))
        }
      }
    }
  })

  0
}

fn latest_ballot(agenda: Agenda, question: Question, ballots: Ballots, options: Options) -> Text {
  results = report.results(agenda, question, ballots)
  if options.trace { results + report.timeline(agenda, question, ballots.latest) } else { results }
}

fn complain(exit_code: u8, message: Str) -> u8 {
  io.report(exit_code, "ratify: {system.unquoted_line(message)}")
}
