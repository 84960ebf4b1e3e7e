import ./group { max_chapters }
import ./helpers { crashing, three_of_four, trust_from_model, trust_of }
import ./model
import ./stuck

const proposal_count = 3

data Ballot { slices: model.Slices, council: Council, votes: Votes }

// Sound trust, and votes that lean toward one proposal so that it often has a quorum.
fn random_ballot(edit rng: random.Rng) -> Ballot {
  loop {
    slices = model.random_slices(edit rng)
    council = Council(trust_from_model(slices)) catch _ { continue }
    var votes: Votes = [none; max_chapters]
    favorite = rng.below(proposal_count)
    for id in 0..slices.size {
      choice = if rng.chance(0.75) { favorite } else { rng.below(proposal_count + 1) }
      if choice < proposal_count { votes[id] = choice }
    }

    return Ballot { slices, council, votes }
  }
}

fn Ballot.voters(self, proposal: Int) -> List<Int> {
  model.everyone(@slices).filter(id => @votes[id] == proposal)
}

fn Run.confirmers(self, proposal: Int) -> List<Int> {
  @federation.nodes
    .filter(node => node.confirmation?.proposal == proposal)
    .map(node => Int(node.id))
}

// About a quarter of the chapters crash, each at a tick from 0 to `latest`.
fn random_crashes(edit rng: random.Rng, latest: Int) -> CrashTicks {
  var ticks: CrashTicks = [none; max_chapters]
  for edit tick in ticks {
    if rng.chance(0.25) { tick = rng.between(0, latest) }
  }

  ticks
}

fn unanimous() -> Votes { [0; max_chapters] }

test "with no crashes, everyone confirms what a quorum voted for, and nothing else" (
  seed: Int,
  loss: Loss,
) {
  var rng = random.new(seed)
  ballot = random_ballot(edit rng)
  finished = run(ballot.council, ballot.votes, Faults { loss }, rng)
  for proposal in 0..proposal_count {
    has_won = not model.largest_quorum(ballot.slices, ballot.voters(proposal)).is_empty()
    expect finished.confirmers(proposal) == if has_won { model.everyone(ballot.slices) } else { [] }
  }

  for node in finished.federation.nodes {
    held = node.confirmation else continue
    expect model.is_quorum(ballot.slices, held.quorum.members().map(id => Int(id)))
  }
}

test "about as many messages are lost as was asked for" {
  council = Council(three_of_four())
  expect run(council, unanimous(), Faults { loss: 0 }, random.new(1)).lost == 0
  stormy = run(council, unanimous(), Faults { loss: 99 }, random.new(1))
  expect stormy.confirmers(0) == [0, 1, 2, 3]
  expect 98 * stormy.sent < 100 * stormy.lost < 100 * stormy.sent
}

test "a seed repeats its run, and another seed gives another" {
  council = Council(three_of_four())
  runs = [1, 1, 2].map(
    seed => run(council, unanimous(), Faults { loss: 50 }, random.new(seed)).history.events
  )
  expect runs[0] == runs[1] and runs[0] != runs[2]
}

test "if chapters are down from the start, the rest confirm as the model says" (
  seed: Int,
  loss: Loss,
) {
  var rng = random.new(seed)
  ballot = random_ballot(edit rng)
  crash_ticks = random_crashes(edit rng, 0)
  finished = run(ballot.council, ballot.votes, Faults { loss, crash_ticks }, rng)
  running = model.everyone(ballot.slices).filter(id => crash_ticks[id] is none)
  for proposal in 0..proposal_count {
    expect finished.confirmers(proposal)
      == model.confirmers(ballot.slices, running, ballot.voters(proposal))
  }
}

// Delivers all that's in flight, has the running nodes tell each other everything, and returns true
// if any of them then gets further.
fn Run.could_go_further(self) -> Bool {
  var federation = copy @federation
  running = @running.members()
  for from in running {
    for to in running { federation.send(from, to, 0) }
  }

  while not federation.in_flight.is_empty() { federation.deliver(0) }
  running.any(id => federation.try_accept(id) is not none or federation.try_confirm(id) is not none)
}

test "crashes midway leave one result, and no message that could help" (seed: Int, loss: Loss) {
  var rng = random.new(seed)
  ballot = random_ballot(edit rng)
  crash_ticks = random_crashes(edit rng, 15)
  finished = run(ballot.council, ballot.votes, Faults { loss, crash_ticks }, rng)
  expect [0, 1, 2].count(proposal => not finished.confirmers(proposal).is_empty()) <= 1
  expect not finished.could_go_further()
  for event in finished.history.events {
    crash_tick = crash_ticks[event.chapter] else continue
    expect if event.action is :crashed { event.tick == crash_tick } else { event.tick < crash_tick }
  }
}

test "a run that starts later is the same run, with those that crashed before it absent" (
  seed: Int,
  loss: Loss,
) {
  var rng = random.new(seed)
  ballot = random_ballot(edit rng)
  start = rng.between(1, 12)
  crash_ticks = random_crashes(edit rng, 25)
  var sooner = copy crash_ticks
  for edit tick in sooner { tick = tick.map(due => max(due - start, 0)) }
  first = run(ballot.council, ballot.votes, Faults { loss, crash_ticks: sooner }, rng)
  later = run(ballot.council, ballot.votes, Faults { loss, crash_ticks }, rng, start)

  expect later.federation.nodes == first.federation.nodes and later.running == first.running
  expect (later.tick, later.sent, later.lost) == (first.tick + start, first.sent, first.lost)
  expect later.history.events
    == first.history.events
      .filter(event => not later.is_absent(event.chapter))
      .map(event => Event { ..event, tick: event.tick + start })
  for id in model.everyone(ballot.slices) {
    expect later.is_absent(id) == (crash_ticks[id] is some(due) and due < start)
  }
}

test "a vote that was sent just before a crash still counts" {
  // Chapter 0 needs 1, which crashes with its vote still on the way.
  council = Council(trust_of([[[1]], [[0]]]))
  finished = run(council, unanimous(), crashing([(1, 1)]), random.new(each(0..10)))
  expect finished.federation.nodes[0].stance().accepted == 0
  expect finished.federation.nodes[1].stance().accepted is none
  expect finished.confirmers(0) == []
}

test "the reason that's given for a stuck chapter is true" (seed: Int, loss: Loss) {
  var rng = random.new(seed)
  ballot = random_ballot(edit rng)
  crash_ticks = random_crashes(edit rng, 6)
  finished = run(ballot.council, ballot.votes, Faults { loss, crash_ticks }, rng)
  running = model.everyone(ballot.slices).filter(id => finished.crashed_at(id) is none)
  has_winner = [0, 1, 2].any(proposal => {
    cast = ballot.voters(proposal).filter(id => crash_ticks[id] != 0)
    not model.largest_quorum(ballot.slices, cast).is_empty()
  })

  nodes = finished.federation.nodes
  for id in running.filter(id => nodes[id].confirmation is none) {
    has_quorum = model.largest_quorum(ballot.slices, running).has(id)
    match stuck.reason(finished.federation, finished.running, id) {
      :no_running_quorum => expect not has_quorum
      :no_quorum_agrees => expect has_quorum and not has_winner
      :waiting(holdouts) => {
        expect has_quorum and has_winner and running.size < ballot.slices.size
        expect not holdouts.is_empty()
        expect holdouts.members()
          .all(peer => running.has(peer) and nodes[peer].stance().accepted is none)
      }
    }
  }
}
