// Checks every line that the command prints, by the model and the file alone. It replays the trace,
// holding each step to the rules, and then works out what the table of results has to say.
import ./model
import ./samples { Fallback, Question, Sample }

pub fn expect_true_rejection(sample: Sample, output: Str) {
  [heading, first_line, second_line] = output.lines() else panic("not three lines: {output}")
  expect heading == "Trust is rejected: these two quorums share no chapter, so they could disagree."
  first = group_in(sample, first_line)
  second = group_in(sample, second_line)
  expect model.is_least_quorum(sample.slices, first, [])
  expect model.is_least_quorum(sample.slices, second, [])
  expect not first.any(id => second.has(id))
}

// The output has to come from a run with --trace.
pub fn expect_true_report(sample: Sample, crash_ticks: [Int?], output: Str) {
  var blocks = Blocks { unread: output.split_text("\n\n").map(block => "{block}").reversed() }
  chapters = if sample.names.size == 1 { "1 chapter" } else { "{sample.names.size} chapters" }
  expect blocks.next() == "Trust is sound: {chapters}, and no two quorums are disjoint."
  for question in sample.questions {
    expect_true_ballots(sample, question, crash_ticks, edit blocks)
  }

  expect blocks.unread.is_empty()
}

// The parts of the output between blank lines, with the next one last.
data Blocks { unread: List<Text> }

fn Blocks.next(edit self) -> Text { @unread.pop() else panic("the output ends too soon") }

fn expect_true_ballots(
  sample: Sample,
  question: Question,
  crash_ticks: [Int?],
  edit blocks: Blocks,
) {
  var first = Replay { sample, question, crash_ticks, start: 0 }
  first.read("Question: {question.title}", edit blocks)
  var held: List<Replay> = [first]
  for fallback in question.fallbacks {
    if held.any(ballot => ballot.is_decided()) { break }
    if is_unanimous(question, fallback) {
      if first_acceptance_against(held, fallback.proposal) is some((name, accepted)) {
        expect blocks.next().trim_end()
          == "No ballot on {fallback.proposal}: {name} has already accepted {accepted}."
        continue
      }
    } else if first_doubt_against(held, fallback.proposal) is some(doubted) {
      expect_true_skip(held, fallback.proposal, doubted, blocks.next().trim_end())
      continue
    }

    start = held[held.size - 1].tick + 1
    var further = Replay { sample, question: further_question(held, fallback), crash_ticks, start }
    further.read("Ballot {held.size + 1}, from tick {start}: {fallback.proposal}", edit blocks)
    held.push(further)
  }

  for at, ballot in held {
    expect ballot.after_summary == if at == held.size - 1 { ballot.late_crashes() } else { [] }
  }

  expect_one_result(held)
}

fn is_unanimous(question: Question, fallback: Fallback) -> Bool {
  var listed = Set.of(fallback.willing)
  for id, vote in question.votes {
    if vote == fallback.proposal { listed.add(id) }
  }

  listed.size == question.votes.size
}

// The first chapter in the file that accepted another proposal in any ballot, and that proposal.
fn first_acceptance_against(held: [Replay], proposal: Str) -> (Text, Text)? {
  for id, name in held[0].sample.names {
    for ballot in held {
      if ballot.standings[id].accepted is some(other) and other != proposal { return (name, other) }
    }
  }

  none
}

// The first other proposal in the file that any ballot left in doubt.
fn first_doubt_against(held: [Replay], proposal: Str) -> Text? {
  held[0].question.proposals.first_where(other => {
    other != proposal and held.any(ballot => ballot.leaves_in_doubt(other))
  })
}

fn acceptances(held: [Replay]) -> List<Text> {
  held.flat_map(ballot => ballot.standings.filter_map(standing => standing.accepted))
}

// The one proposal of a further ballot, and who votes for it if they're running.
fn further_question(held: [Replay], fallback: Fallback) -> Question {
  proposal = fallback.proposal
  votes = List.filled_by<Text?>(held[0].standings.size, id => {
    is_for = fallback.willing.has(id)
      or held[0].standings[id].vote == proposal
      or held.any(ballot => ballot.acceptors(proposal).has(id))
    if is_for { proposal } else { none }
  })

  Question { ..held[0].question, proposals: [proposal], votes }
}

fn expect_true_skip(held: [Replay], proposal: Str, doubted: Str, line: Str) {
  cause = held.first_where(ballot => ballot.leaves_in_doubt(doubted)) else panic("not in doubt")
  quorum = group_in(cause.sample, line)
  names = quorum.map(id => cause.sample.names[id]).join(", ")
  expect line
    == "No ballot on {proposal}: the running chapters can't rule out that quorum \{{names}} voted for {doubted}."
  expect model.is_least_quorum(cause.sample.slices, quorum, [])
  expect quorum.all(id => cause.possible_voters(doubted).has(id))
}

// What must hold of a question's ballots together, whatever the rules for holding them are.
fn expect_one_result(held: [Replay]) {
  first = held[0]
  last = held[held.size - 1]
  expect Set.of(acceptances(held)).size <= 1

  everyone = model.everyone(first.sample.slices)
  if last.running() != everyone or first.is_decided() { return }
  backed = first.question.fallbacks.first_where(line => {
    backers =
      everyone.filter(id => line.willing.has(id) or first.question.votes[id] == line.proposal)
    not model.largest_quorum(first.sample.slices, backers).is_empty()
  })

  for standing in last.standings {
    expect standing.accepted == backed?.proposal
    expect (standing.confirmation is none) == (backed is none)
  }
}

// What the trace has said of one chapter so far.
data Standing {
  vote: Text? = none,
  accepted: Text? = none,
  acceptance: Text? = none,    // The whole of the event's wording.
  confirmation: Text? = none,  // Likewise.
  crashed_at: Int? = none,
}

// One ballot. `question` has the proposals that are on it, and the votes that it should get.
data Replay {
  sample: Sample,
  question: Question,
  crash_ticks: List<Int?>,
  start: Int,
  standings: List<Standing> = [],
  tick: Int = 0,  // The latest step's, and in the end the tick of settling.
  after_summary: List<Text> = [],
}

fn Replay.read(edit self, heading: Str, edit blocks: Blocks) {
  results = blocks.next()
  timeline = blocks.next()
  @tick = @start
  for id, due in @crash_ticks {
    @standings.push(Standing { crashed_at: if @is_absent(id) { due } else { none } })
  }

  trace = timeline.lines()
  expect cells(trace[0]) == ["Tick", "Chapter", "Event"]
  for line in trace[1..] { @follow(line) }
  lines = results.lines()
  count = @sample.names.size
  expect lines[0] == heading
  @expect_table(lines[1..count + 2])
  @tick = @expect_summary(lines[count + 2])
  @after_summary = lines[count + 3..].map(line => "{line}")
  @expect_finished()
}

fn Replay.follow(edit self, line: Str) {
  [digits, name, event] = cells(line) else panic("not a step: {line}")
  tick = digits.to_int() else panic("not a tick: {line}")
  id = chapter_named(@sample, name)
  expect tick >= @tick and @standings[id].crashed_at is none
  @tick = tick
  if event == "crashed" {
    expect @crash_ticks[id] == tick
    @standings[id].crashed_at = tick
    return
  }

  expect not @is_down_by(id, tick)
  match event.cut('{').0.words().list() {
    ["voted", "for", proposal] => {
      expect tick == @start and @standings[id] == Standing {} and @question.votes[id] == proposal
      @standings[id].vote = proposal
    }
    ["accepted", proposal, "by", "quorum"] => {
      @expect_own_quorum(id, group_in(@sample, event), @backers(proposal))
      @accept(id, proposal, event)
    }
    ["accepted", proposal, "by", "blocking", "set"] => {
      group = group_in(@sample, event)
      expect model.blocks(@sample.slices, id, group)
      expect model.trimmed_blockers(@sample.slices, id, group) == group
      expect group.all(member => @acceptors(proposal).has(member))
      @accept(id, proposal, event)
    }
    ["confirmed", proposal, "by", "quorum"] => {
      @expect_own_quorum(id, group_in(@sample, event), @acceptors(proposal))
      expect @standings[id].confirmation is none
      @standings[id].confirmation = event
    }
    else => panic("not an event: {line}")
  }
}

fn Replay.expect_own_quorum(self, id: Int, quorum: [Int], supporters: [Int]) {
  expect model.is_least_quorum(@sample.slices, quorum, [id])
  expect quorum.all(member => supporters.has(member))
}

fn Replay.accept(edit self, id: Int, proposal: Str, event: Str) {
  expect @standings[id].accepted is none and @winner() == proposal
  @standings[id].accepted = proposal
  @standings[id].acceptance = event
}

fn Replay.expect_table(self, lines: [Str]) {
  expect cells(lines[0]) == ["Chapter", "Vote", "Result"]
  for id, standing in @standings {
    [name, vote, outcome] = cells(lines[1 + id]) else panic("not a row: {lines[1 + id]}")
    expect name == @sample.names[id] and vote == (standing.vote else "-")
    expect standing.vote == if @is_down_by(id, @start) { none } else { @question.votes[id] }
    expect outcome == match (standing.confirmation, standing.crashed_at, standing.acceptance) {
      _ if @is_absent(id) => "absent"
      (some(wording), none, _) => wording
      (some(wording), some(tick), _) => "{wording}, then crashed at tick {tick}"
      (none, some(tick), some(wording)) => "{wording}, then crashed at tick {tick}"
      (none, some(tick), none) => "crashed at tick {tick}"
      (none, none, some(wording)) => "{wording}, then stuck: {@why_stuck(id, outcome)}"
      (none, none, none) => "stuck: {@why_stuck(id, outcome)}"
    }
  }
}

// Each crash that was asked for and is in no trace, and so is in no row, has a line instead.
fn Replay.late_crashes(self) -> List<Text> {
  @running().filter_map(id => {
    "The crash of {@sample.names[id]} at tick {try @crash_ticks[id]} came too late to happen."
  })
}

// A chapter may be waiting for any of its quorums, so that reason takes its group from the row.
fn Replay.why_stuck(self, id: Int, outcome: Str) -> Text {
  if not model.largest_quorum(@sample.slices, @running()).has(id) {
    return "each of its quorums has a crashed chapter"
  }

  winner = @winner() else return "no quorum voted the same way"
  (_, some(reason)) = outcome.cut_text("stuck: ") else panic("not stuck: {outcome}")
  holdouts = group_in(@sample, reason)
  expect @running().size < @sample.names.size
  expect holdouts.all(peer => @standings[peer].accepted is none)

  // The holdouts are all running, and if they accepted, the chapter would have its quorum.
  hopefuls = @running().filter(peer => holdouts.has(peer) or @acceptors(winner).has(peer))
  quorum = model.largest_quorum(@sample.slices, hopefuls)
  expect quorum.has(id) and holdouts.all(peer => quorum.has(peer))
  "crashes keep \{{holdouts.map(peer => @sample.names[peer]).join(", ")}} from accepting"
}

// Returns the tick of settling.
fn Replay.expect_summary(self, line: Str) -> Int {
  (verdict, some(rest)) = line.cut_text(" Settled at tick ") else panic("not a summary: {line}")
  confirmed = @standings.count(standing => standing.confirmation is not none)
  expect verdict
    == if confirmed > 0 and @winner() is some(winner) {
      "{confirmed} of {@sample.names.size} confirmed {winner}."
    } else {
      "Nothing was confirmed."
    }

  [settled, lost, sent] = rest.words().filter_map(word => word.trim_suffix(",").to_int())
    else panic("not a summary: {line}")
  expect rest == "{settled}, with {lost} of {sent} messages lost."
  expect settled >= @tick and 0 <= lost <= sent
  for id, standing in @standings {
    expect (standing.crashed_at is not none) == @is_down_by(id, settled)
  }

  settled
}

// The running chapters have got as far as they can take each other.
fn Replay.expect_finished(self) {
  winner = @winner() else return
  running = @running()
  backers = running.filter(id => @backers(winner).has(id))
  acceptors = running.filter(id => @acceptors(winner).has(id))
  for id in running.filter(id => not acceptors.has(id)) {
    expect not model.largest_quorum(@sample.slices, backers).has(id)
    expect not model.blocks(@sample.slices, id, acceptors)
  }

  confirmers = running.filter(id => @standings[id].confirmation is not none)
  expect model.largest_quorum(@sample.slices, acceptors).all(id => confirmers.has(id))
  if running.size == @sample.names.size { expect confirmers == running }
}

// The proposal that a quorum voted for. Sound trust allows only one.
fn Replay.winner(self) -> Text? {
  @question.proposals.first_where(proposal => {
    voters = @chapters_where(standing => standing.vote == proposal)
    not model.largest_quorum(@sample.slices, voters).is_empty()
  })
}

fn Replay.is_decided(self) -> Bool {
  @standings.any(standing => standing.confirmation is not none)
}

fn Replay.leaves_in_doubt(self, proposal: Str) -> Bool {
  @question.proposals.has(proposal)
    and not model.largest_quorum(@sample.slices, @possible_voters(proposal)).is_empty()
}

fn Replay.possible_voters(self, proposal: Str) -> List<Int> {
  @chapters_where(standing => standing.vote == proposal or standing.crashed_at is not none)
}

fn Replay.is_absent(self, id: Int) -> Bool { @is_down_by(id, @start - 1) }

fn Replay.is_down_by(self, id: Int, tick: Int) -> Bool {
  @crash_ticks[id] is some(due) and due <= tick
}

fn Replay.running(self) -> List<Int> { @chapters_where(standing => standing.crashed_at is none) }

fn Replay.acceptors(self, proposal: Str) -> List<Int> {
  @chapters_where(standing => standing.accepted == proposal)
}

fn Replay.backers(self, proposal: Str) -> List<Int> {
  @chapters_where(standing => standing.vote == proposal or standing.accepted == proposal)
}

fn Replay.chapters_where(self, is_wanted: fn(Standing) -> Bool) -> List<Int> {
  model.everyone(@sample.slices).filter(id => is_wanted(@standings[id]))
}

// A table's columns are at least two spaces apart.
fn cells(line: Str) -> List<Str> {
  line.split_text("  ").map(cell => cell.trim()).filter(cell => not cell.is_empty())
}

// Reads the chapters that are named between braces, which have to be in the file's order.
fn group_in(sample: Sample, text: Str) -> List<Int> {
  (_, some(rest)) = text.cut('{') else panic("no group: {text}")
  group = rest.cut('}').0.split_text(", ").map(name => chapter_named(sample, name))
  expect group == Set.of(group).keys().sorted()
  group
}

fn chapter_named(sample: Sample, name: Str) -> Int {
  sample.names.find(name) else panic("not a chapter: {name}")
}
