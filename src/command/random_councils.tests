// Runs random councils, and audits what's printed or compares it between runs.
import random
import server/scenarios { CommandResult }
import ../audit
import ../main { ratify }
import ../model
import ../samples { Sample, majority_sample, random_sample }
import ../simulation { Loss }

// The same crashes, as the command's options and as each chapter's tick.
data Crashes { options: Text = "", ticks: List<Int?> = [] }

fn random_crashes(sample: Sample, edit rng: random.Rng, chance: F64 = 0.2) -> Crashes {
  var crashes = Crashes {}
  for name in sample.names {
    var tick: Int? = if rng.chance(chance) { rng.below(15) } else { none }
    if tick is none and rng.chance(0.05) { tick = rng.between(15, 50) }  // For further ballots.
    if tick is some(due) { crashes.options.add(" --crash {name}@{due}") }
    crashes.ticks.push(tick)
  }

  crashes
}

// Runs the council, audits all that's printed, and returns it.
fn audited_run(sample: Sample, crashes: Crashes, seed: Int, loss: Loss) -> Text {
  outcome = ratify(sample.text, "--seed {seed} --loss {loss}{crashes.options} --trace")
  expect outcome.stderr == ""
  if model.has_disjoint_quorums(sample.slices) {
    expect outcome.exit_code == 1
    audit.expect_true_rejection(sample, outcome.stdout)
  } else {
    expect outcome.exit_code == 0
    audit.expect_true_report(sample, crashes.ticks, outcome.stdout)
  }

  outcome.stdout
}

fn audited_random_run(seed: Int, loss: Loss) -> Text {
  var rng = random.new(seed)
  sample = random_sample(edit rng)
  audited_run(sample, random_crashes(sample, edit rng), seed, loss)
}

test "what's printed for a random council keeps the spec's rules" (seed: Int, loss: Loss)
    with scenarios {
  _ = audited_random_run(seed, loss)
}

// Some kinds of line are rare, so this runs enough councils to be sure of auditing each.
test "the audit meets every kind of line" with scenarios {
  var printed = ""
  for seed in 0..400 { printed.add(audited_random_run(seed, 20)) }
  for wording in [
    "Trust is rejected",
    "by blocking set",
    ", then crashed at tick",
    ", then stuck",
    "each of its quorums has a crashed chapter",
    "no quorum voted the same way",
    "crashes keep",
    "came too late to happen",
    "Ballot 4, from tick",
    "  absent\n",
    "No ballot on",
  ] {
    expect printed.contains(wording)
  }

  for grounds in ["by quorum", "by blocking set"] {
    rows = printed.lines().filter(line => line.contains("accepted") and line.contains(grounds))
    expect rows.any(row => row.contains("}, then stuck"))
    expect rows.any(row => row.contains("}, then crashed"))
  }
}

// Few runs leave an acceptance unconfirmed, so most of these chapters crash.
test "the reason that's given for a skip is true, and is enough to skip that fallback"
    with scenarios {
  var reports = List<Text>()
  for seed in 0..500 {
    var rng = random.new(seed)
    sample = majority_sample(edit rng)
    crashes = random_crashes(sample, edit rng, 0.7)
    reports.push(audited_run(sample, crashes, seed, rng.below(60)))
  }

  for wording in ["can't rule out", "Ballot 2"] {
    expect reports.any(text => text.contains("has already accepted") and text.contains(wording))
  }
}

test "a run repeats exactly, and --trace only adds the traces" (seed: Int, loss: Loss)
    with scenarios {
  var rng = random.new(seed)
  sample = random_sample(edit rng)
  options = "--seed {seed} --loss {loss} --crash {sample.names[0]}@{rng.below(15)}"
  traced = ratify(sample.text, "{options} --trace")
  expect ratify(sample.text, "{options} --trace") == traced

  blocks =
    traced.stdout.trim_end().split_text("\n\n").filter(block => not block.starts_with("  Tick"))
  expect ratify(sample.text, options).stdout == blocks.join("\n\n") + "\n"
}

test "in any order, each question prints what it would in a file of its own" (seed: Int, loss: Loss)
    with scenarios {
  var rng = random.new(seed)
  var sample = random_sample(edit rng)
  while model.has_disjoint_quorums(sample.slices) { sample = random_sample(edit rng) }
  options = "--seed {seed} --loss {loss}{random_crashes(sample, edit rng).options} --trace"
  parts = sample.text.split_text("question ").list()
  var questions = parts[1..].map(rest => "question {rest}")
  rng.shuffle(edit questions)

  chapters = parts[0]
  approval = ratify(chapters).stdout
  alone = questions.map(question => {
    "{ratify(chapters + question, options).stdout.trim_prefix(approval)}"
  })

  expect ratify(chapters + questions.join(""), options)
    == CommandResult { stdout: approval + alone.join("") }
}
