// Checks every line that the command prints, by the model and the file alone. It replays the trace,
// holding each step to the rules, and then works out what the table of results has to say.
import ./model
import ./samples { Question, Sample }

pub fn expect_true_rejection(sample: Sample, output: Str) {
  [heading, first_line, second_line] = output.lines() else panic("not three lines: {output}")
  expect heading == "Trust is rejected: these two quorums share no chapter, so they could disagree."
  first = group_in(sample, first_line)
  second = group_in(sample, second_line)
  expect model.is_least_quorum(sample.slices, first, [])
  expect model.is_least_quorum(sample.slices, second, [])
  expect not first.any(id => second.has(id))
}

// The output has to come from a run with --trace.
pub fn expect_true_report(sample: Sample, crash_ticks: [Int?], output: Str) {
  blocks = output.split_text("\n\n").list()
  expect blocks.size == 1 + 2 * sample.questions.size
  chapters = if sample.names.size == 1 { "1 chapter" } else { "{sample.names.size} chapters" }
  expect blocks[0] == "Trust is sound: {chapters}, and no two quorums are disjoint."
  for at, question in sample.questions {
    var replay = Replay {
      sample,
      question,
      crash_ticks,
      standings: List.filled(sample.names.size, Standing {}),
    }

    trace = blocks[2 + 2 * at].lines()
    expect cells(trace[0]) == ["Tick", "Chapter", "Event"]
    for line in trace[1..] { replay.follow(line) }
    replay.expect_results(blocks[1 + 2 * at].lines())
    replay.expect_finished()
  }
}

// What the trace has said of one chapter so far.
data Standing {
  vote: Text? = none,
  accepted: Text? = none,
  acceptance: Text? = none,    // The whole of the event's wording.
  confirmation: Text? = none,  // Likewise.
  crashed_at: Int? = none,
}

data Replay {
  sample: Sample,
  question: Question,
  crash_ticks: List<Int?>,
  standings: List<Standing>,
  tick: Int = 0,
}

fn Replay.follow(edit self, line: Str) {
  [digits, name, event] = cells(line) else panic("not a step: {line}")
  tick = digits.to_int() else panic("not a tick: {line}")
  id = chapter_named(@sample, name)
  expect tick >= @tick and @standings[id].crashed_at is none
  @tick = tick
  if event == "crashed" {
    expect @crash_ticks[id] == tick
    @standings[id].crashed_at = tick
    return
  }

  expect not @is_down_by(id, tick)
  match event.cut('{').0.words().list() {
    ["voted", "for", proposal] => {
      expect tick == 0 and @standings[id] == Standing {} and @question.votes[id] == proposal
      @standings[id].vote = proposal
    }
    ["accepted", proposal, "by", "quorum"] => {
      @expect_own_quorum(id, group_in(@sample, event), @backers(proposal))
      @accept(id, proposal, event)
    }
    ["accepted", proposal, "by", "blocking", "set"] => {
      group = group_in(@sample, event)
      expect model.blocks(@sample.slices, id, group)
      expect model.trimmed_blockers(@sample.slices, id, group) == group
      expect group.all(member => @acceptors(proposal).has(member))
      @accept(id, proposal, event)
    }
    ["confirmed", proposal, "by", "quorum"] => {
      @expect_own_quorum(id, group_in(@sample, event), @acceptors(proposal))
      expect @standings[id].confirmation is none
      @standings[id].confirmation = event
    }
    else => panic("not an event: {line}")
  }
}

fn Replay.expect_own_quorum(self, id: Int, quorum: [Int], supporters: [Int]) {
  expect model.is_least_quorum(@sample.slices, quorum, [id])
  expect quorum.all(member => supporters.has(member))
}

fn Replay.accept(edit self, id: Int, proposal: Str, event: Str) {
  expect @standings[id].accepted is none and @winner() == proposal
  @standings[id].accepted = proposal
  @standings[id].acceptance = event
}

fn Replay.expect_results(self, lines: [Str]) {
  count = @sample.names.size
  expect lines[0] == "Question: {@question.title}"
  expect cells(lines[1]) == ["Chapter", "Vote", "Result"]
  for id, standing in @standings {
    [name, vote, outcome] = cells(lines[2 + id]) else panic("not a row: {lines[2 + id]}")
    expect name == @sample.names[id] and vote == (standing.vote else "-")
    expect standing.vote == if @is_down_by(id, 0) { none } else { @question.votes[id] }
    expect outcome == match (standing.confirmation, standing.crashed_at, standing.acceptance) {
      (some(wording), none, _) => wording
      (some(wording), some(tick), _) => "{wording}, then crashed at tick {tick}"
      (none, some(tick), some(wording)) => "{wording}, then crashed at tick {tick}"
      (none, some(tick), none) => "crashed at tick {tick}"
      (none, none, some(wording)) => "{wording}, then stuck: {@why_stuck(id, outcome)}"
      (none, none, none) => "stuck: {@why_stuck(id, outcome)}"
    }
  }

  @expect_summary(lines[count + 2])
  expect lines[count + 3..].map(line => "{line}") == @late_crashes()
}

// Each crash that was asked for and isn't in the trace, and so isn't in a row, has a line instead.
fn Replay.late_crashes(self) -> List<Text> {
  @running().filter_map(id => {
    "The crash of {@sample.names[id]} at tick {try @crash_ticks[id]} came too late to happen."
  })
}

// A chapter may be waiting for any of its quorums, so that reason takes its group from the row.
fn Replay.why_stuck(self, id: Int, outcome: Str) -> Text {
  if not model.largest_quorum(@sample.slices, @running()).has(id) {
    return "each of its quorums has a crashed chapter"
  }

  winner = @winner() else return "no quorum voted the same way"
  (_, some(reason)) = outcome.cut_text("stuck: ") else panic("not stuck: {outcome}")
  holdouts = group_in(@sample, reason)
  expect @running().size < @sample.names.size
  expect holdouts.all(peer => @standings[peer].accepted is none)

  // The holdouts are all running, and if they accepted, the chapter would have its quorum.
  hopefuls = @running().filter(peer => holdouts.has(peer) or @acceptors(winner).has(peer))
  quorum = model.largest_quorum(@sample.slices, hopefuls)
  expect quorum.has(id) and holdouts.all(peer => quorum.has(peer))
  "crashes keep \{{holdouts.map(peer => @sample.names[peer]).join(", ")}} from accepting"
}

fn Replay.expect_summary(self, line: Str) {
  (verdict, some(rest)) = line.cut_text(" Settled at tick ") else panic("not a summary: {line}")
  confirmed = @standings.count(standing => standing.confirmation is not none)
  expect verdict
    == if confirmed > 0 and @winner() is some(winner) {
      "{confirmed} of {@sample.names.size} confirmed {winner}."
    } else {
      "Nothing was confirmed."
    }

  [settled, lost, sent] = rest.words().filter_map(word => word.trim_suffix(",").to_int())
    else panic("not a summary: {line}")
  expect rest == "{settled}, with {lost} of {sent} messages lost."
  expect settled >= @tick and 0 <= lost <= sent
  for id, standing in @standings {
    expect (standing.crashed_at is not none) == @is_down_by(id, settled)
  }
}

// The running chapters have got as far as they can take each other.
fn Replay.expect_finished(self) {
  winner = @winner() else return
  running = @running()
  backers = running.filter(id => @backers(winner).has(id))
  acceptors = running.filter(id => @acceptors(winner).has(id))
  for id in running.filter(id => not acceptors.has(id)) {
    expect not model.largest_quorum(@sample.slices, backers).has(id)
    expect not model.blocks(@sample.slices, id, acceptors)
  }

  confirmers = running.filter(id => @standings[id].confirmation is not none)
  expect model.largest_quorum(@sample.slices, acceptors).all(id => confirmers.has(id))
  if running.size == @sample.names.size { expect confirmers == running }
}

// The proposal that a quorum voted for. Sound trust allows only one.
fn Replay.winner(self) -> Text? {
  @question.proposals.first_where(proposal => {
    voters = @chapters_where(standing => standing.vote == proposal)
    not model.largest_quorum(@sample.slices, voters).is_empty()
  })
}

fn Replay.is_down_by(self, id: Int, tick: Int) -> Bool {
  @crash_ticks[id] is some(due) and due <= tick
}

fn Replay.running(self) -> List<Int> { @chapters_where(standing => standing.crashed_at is none) }

fn Replay.acceptors(self, proposal: Str) -> List<Int> {
  @chapters_where(standing => standing.accepted == proposal)
}

fn Replay.backers(self, proposal: Str) -> List<Int> {
  @chapters_where(standing => standing.vote == proposal or standing.accepted == proposal)
}

fn Replay.chapters_where(self, is_wanted: fn(Standing) -> Bool) -> List<Int> {
  model.everyone(@sample.slices).filter(id => is_wanted(@standings[id]))
}

// A table's columns are at least two spaces apart.
fn cells(line: Str) -> List<Str> {
  line.split_text("  ").map(cell => cell.trim()).filter(cell => not cell.is_empty())
}

// Reads the chapters that are named between braces, which have to be in the file's order.
fn group_in(sample: Sample, text: Str) -> List<Int> {
  (_, some(rest)) = text.cut('{') else panic("no group: {text}")
  group = rest.cut('}').0.split_text(", ").map(name => chapter_named(sample, name))
  expect group == Set.of(group).keys().sorted()
  group
}

fn chapter_named(sample: Sample, name: Str) -> Int {
  sample.names.find(name) else panic("not a chapter: {name}")
}
