// Runs one ballot over a network that loses, delays and reorders messages. This only chooses which
// of the Federation's steps comes next, so nothing here can break its claims.
part proofs/simulation

import random
import ./council { Council }
import ./federation {
  Federation, agree_apart_from, are_idle, has_no_news, have_confirmed, is_at_rest,
}
import ./group { Chapter, Group, group_where, max_chapters }
import ./history { Event, History, has_accepted, has_confirmed, has_voted }
import ./node { Confirmation, Node, Proposal, Stance, Votes, is_idle }
import ./proofs/progress { winner_is_confirmed }
import ./trust { Trust, is_everyone, is_in_council, is_quorum }

const max_delay = 5        // A message takes from one tick to this many.
const resend_interval = 5  // A node repeats itself this often, since it can't tell what was lost.

// The percentage of messages that are lost. At 100, a run would never end.
pub type Loss = Int where 0 <= it <= 99, "has to be from 0 to 99"

// When each chapter crashes, if it does. It does nothing in that tick or any later one.
pub type CrashTicks = [Int?; max_chapters]

pub data Faults { loss: Loss = 0, crash_ticks: CrashTicks = [none; max_chapters] }

pub type Run {
  pub readonly federation: Federation,
  pub readonly running: Group,
  pub readonly history: History,
  pub readonly start: Int,
  pub readonly tick: Int,
  pub readonly sent: Int = 0,
  pub readonly lost: Int = 0,
  pub readonly faults: Faults,
  rng: random.Rng,
}
  claim @history.trust == @trust()
  // The history has all that the nodes did, and nothing that they didn't.
  claim every id: Chapter { is_recorded(@history.events, id, @federation.nodes[id]) }
  claim every event in @history.events { is_timely(@trust(), @faults, event) }
  claim every method {
    @federation.council == old @federation.council
      and @faults == old @faults
      and @start == old @start
      and @tick == old @tick
  }

spec fn is_recorded(events: [Event], id: Chapter, node: Node) -> Bool {
  (every proposal: Proposal {
    has_voted(events, id, proposal) == (node.stance().vote == proposal)
      and has_accepted(events, id, proposal) == (node.stance().accepted == proposal)
  })
    and every held: Confirmation {
      has_confirmed(events, id, held) == (node.confirmation == held)
    }
}

// The chapter is in the council, and hasn't crashed in this tick or an earlier one.
pub spec fn is_up(trust: Trust, faults: Faults, id: Chapter, tick: Int) -> Bool {
  is_in_council(trust, id) and not (faults.crash_ticks[id] is some(due) and 0 <= due <= tick)
}

pub spec fn knows_who_is_up(run: Run) -> Bool {
  every id: Chapter {
    run.running.has(id) == is_up(run.trust(), run.faults, id, run.tick)
  }
}

// A chapter crashes only at its chosen tick, and does nothing else unless it's up.
spec fn is_timely(trust: Trust, faults: Faults, event: Event) -> Bool {
  if event.action is :crashed {
    faults.crash_ticks[event.chapter] == event.tick
  } else {
    is_up(trust, faults, event.chapter, event.tick)
  }
}

// A crash that was asked for leaves its chapter absent if it was due before the first tick. It has
// happened in this run if it was due from then to the last tick, and is late otherwise.
spec fn accounts_for_crash(run: Run, id: Chapter, asked: Int?) -> Bool {
  run.is_absent(id) == (asked is some(before) and 0 <= before < run.start) and match asked {
    some(due) if run.start <= due <= run.tick =>
      run.crashed_at(id) == due and run.late_crash_at(id) is none
    some(due) if not run.is_absent(id) =>
      run.crashed_at(id) is none and run.late_crash_at(id) == due
    else => run.crashed_at(id) is none and run.late_crash_at(id) is none
  }
}

pub spec fn has_only_voted_results(federation: Federation, votes: Votes, id: Chapter) -> Bool {
  trust = federation.council.trust
  node = federation.nodes[id]
  (if node.stance().accepted is some(proposal) { has_a_quorums_votes(trust, votes, proposal) })
    and (if node.confirmation is some(held) { has_a_quorums_votes(trust, votes, held.proposal) })
}

pub spec fn have_confirmed_any_winner(federation: Federation, group: Group, votes: Votes) -> Bool {
  every proposal: Proposal {
    if has_a_quorums_votes(federation.council.trust, votes, proposal) {
      have_confirmed(federation, group, proposal)
    }
  }
}

pub spec fn has_a_quorums_votes(trust: Trust, votes: Votes, proposal: Proposal) -> Bool {
  any quorum: Group {
    is_quorum(trust, quorum) and every member: Chapter {
      if quorum.has(member) { votes[member] == proposal }
    }
  }
}

spec fn have_same_votes(one: Federation, other: Federation) -> Bool {
  every id: Chapter { one.nodes[id].stance().vote == other.nodes[id].stance().vote }
}

spec fn is_on_its_way(federation: Federation, from: Chapter, to: Chapter, tick: Int) -> Bool {
  any packet in federation.in_flight {
    packet.message.from == from and packet.to == to and tick < packet.due <= tick + max_delay
  }
}

// There's no deadline: a run goes on until no message could tell any node anything new.
pub fn run(council: Council, votes: Votes, faults: Faults, rng: random.Rng, start: Int = 0) -> Run {
  require start >= 0
  claim result.federation.council == council and result.faults == faults
  claim start == result.start <= result.tick
  claim knows_who_is_up(result)
  claim is_at_rest(result.federation, result.running)

  // Each chapter casts the vote that it was given, unless it's down from the start.
  claim every id: Chapter {
    result.federation.nodes[id].stance().vote
      == if is_up(council.trust, faults, id, start) { votes[id] } else { none }
  }

  claim every id: Chapter {
    if is_in_council(council.trust, id) { accounts_for_crash(result, id, faults.crash_ticks[id]) }
  }

  // Nothing is accepted or confirmed unless a whole quorum was given that vote.
  claim every id: Chapter { has_only_voted_results(result.federation, votes, id) }

  // If nobody has crashed, every chapter confirms what a quorum was given to vote for.
  claim if is_everyone(council.trust, result.running) {
    have_confirmed_any_winner(result.federation, result.running, votes)
  }

  running =
    group_where(id => council.trust.has_chapter(id) and not faults.has_crashed_before(id, start))
  var state = Run {
    federation: Federation(council),
    running,
    history: History(council.trust),
    start,
    tick: start,
    faults,
    rng,
  }

  state.crash_due()
  state.cast(votes)
  state.take_turns(running)
  while not state.is_settled() {
    // Between ticks, each crash that was due has happened, and each node has done all that it can.
    invariant start == state.start <= state.tick and knows_who_is_up(state)
    invariant are_idle(state.federation, state.running)

    state.tick += 1
    state.crash_due()
    recipients = state.deliver_due()
    state.take_turns(recipients)
  }

  proof results_go_back_to_votes(state.federation, votes)
  proof votes_get_through(state.federation, state.running, votes)
  state
}

fn Faults.has_crashed_before(self, id: Chapter, tick: Int) -> Bool {
  @crash_ticks[id] is some(due) and 0 <= due < tick
}

pub fn Run.trust(self) -> read Trust { @federation.council.trust }

// The chapter crashed before this run began.
pub fn Run.is_absent(self, id: Chapter) -> Bool { @faults.has_crashed_before(id, @start) }

// The tick of a crash that happened in this run, and neither before it nor after it settled.
pub fn Run.crashed_at(self, id: Chapter) -> Int? {
  if @running.has(id) or @is_absent(id) { none } else { @faults.crash_ticks[id] }
}

// The tick of a crash that was asked for, but was due after the run settled.
pub fn Run.late_crash_at(self, id: Chapter) -> Int? {
  if @running.has(id) { @faults.crash_ticks[id] } else { none }
}

fn Run.crash_due(edit self) {
  claim identical(@federation, old @federation)
  claim every id: Chapter {
    @running.has(id) == ((old @running).has(id) and @faults.crash_ticks[id] != @tick)
  }

  crashing = group_where(id => @running.has(id) and @faults.crash_ticks[id] == @tick)
  @running = group_where(id => @running.has(id) and not crashing.has(id))
  for id in crashing.members() { @history.record(@tick, id, :crashed) }
}

fn Run.cast(edit self, votes: Votes) {
  proved require knows_who_is_up(self)
  proved require every id: Chapter { @federation.nodes[id].stance() == Stance {} }
  claim every id: Chapter {
    @federation.nodes[id].stance()
      == Stance { vote: if @running.has(id) { votes[id] } else { none } }
  }

  for id in 0..max_chapters {
    invariant every other: Chapter {
      @federation.nodes[other].stance()
        == Stance { vote: if other < id and @running.has(other) { votes[other] } else { none } }
    }

    if not @running.has(id) { continue }
    proposal = votes[id] else continue
    @federation.vote(id, proposal)
    @history.record(@tick, id, :voted(proposal))
  }
}

// Returns the chapters that received something.
fn Run.deliver_due(edit self) -> Group {
  claim every packet in @federation.in_flight { packet.due > @tick }
  claim have_same_votes(@federation, old @federation)
  claim every id: Chapter {
    if not result.has(id) { identical(@federation.nodes[id], old @federation.nodes[id]) }
  }

  var recipients = Group {}
  while @federation.in_flight.find_where(packet => packet.due <= @tick) is some(at) {
    to = @federation.in_flight[at].to
    if @running.has(to) {
      recipients = recipients.plus(to)
      @federation.deliver(at)
    } else {
      @federation.drop(at)
    }
  }

  recipients
}

// Only the nodes in `informed` have anything new to consider.
fn Run.take_turns(edit self, informed: Group) {
  proved require knows_who_is_up(self)
  proved require every id: Chapter {
    if @running.has(id) and not informed.has(id) { is_idle(@federation.nodes[id]) }
  }

  claim have_same_votes(@federation, old @federation)
  claim are_idle(@federation, @running)

  for id in 0..max_chapters {
    invariant every other: Chapter {
      if @running.has(other) and (other < id or not informed.has(other)) {
        is_idle(@federation.nodes[other])
      }
    }

    if not @running.has(id) { continue }
    has_news = informed.has(id) and @advance(id)
    if has_news or (@tick - @start) % resend_interval == 0 { @broadcast(id) }
  }
}

// Returns true if the node has something new to tell the others.
fn Run.advance(edit self, id: Chapter) -> Bool {
  proved require is_up(@trust(), @faults, id, @tick)
  claim have_same_votes(@federation, old @federation)
  claim is_idle(@federation.nodes[id]) and agree_apart_from(id, @federation, old @federation)

  acceptance = @federation.try_accept(id)
  if acceptance is some(made) { @history.record(@tick, id, :accepted(made)) }
  if @federation.try_confirm(id) is some(made) { @history.record(@tick, id, :confirmed(made)) }
  acceptance is not none
}

fn Run.broadcast(edit self, from: Chapter) {
  proved require is_up(@trust(), @faults, from, @tick)
  claim identical(@federation.nodes, old @federation.nodes)

  // Each message that's counted as sent is either counted as lost, or on its way.
  claim @sent - @lost - @federation.in_flight.size
    == old @sent - old @lost - old @federation.in_flight.size

  // With no loss, a message is on its way to each of the council's other chapters.
  claim if @faults.loss == 0 {
    every to: Chapter {
      if to != from and is_in_council(@trust(), to) { is_on_its_way(@federation, from, to, @tick) }
    }
  }

  for to in 0..max_chapters {
    invariant if @faults.loss == 0 {
      every earlier in 0..to {
        if earlier != from and is_in_council(@trust(), earlier) {
          is_on_its_way(@federation, from, earlier, @tick)
        }
      }
    }

    if to == from or not @trust().has_chapter(to) { continue }
    @sent += 1
    if @rng.below(100) < @faults.loss {
      @lost += 1
    } else {
      @federation.send(from, to, @tick + @rng.between(1, max_delay))
    }
  }
}

// The simulator looks into every node for this, which none of them could do.
fn Run.is_settled(self) -> Bool {
  claim result == has_no_news(@federation, @running)

  nodes = @federation.nodes
  running = @running.members()
  running.all(id => running.all(peer => nodes[id].view.stances[peer] == nodes[peer].stance()))
    // A crashed node's last words may still tip a vote.
    and @federation.in_flight.all(packet => @running.has(packet.message.from))
}
