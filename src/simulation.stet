// Runs one question's vote over a network that loses, delays and reorders messages. This only
// chooses which of the Federation's steps comes next, so nothing here can break its claims.
import random
import ./council { Council }
import ./federation { Federation }
import ./group { Chapter, Group, group_where, max_chapters }
import ./node { Acceptance, Confirmation, Proposal, Votes }
import ./trust { Trust, is_quorum }

const max_delay = 5        // A message takes from one tick to this many.
const resend_interval = 5  // A node repeats itself this often, since it can't tell what was lost.

// The percentage of messages that are lost. At 100, a run would never end.
pub type Loss = Int where 0 <= it <= 99, "has to be from 0 to 99"

// When each chapter crashes, if it does. It does nothing in that tick or any later one.
pub type CrashTicks = [Int?; max_chapters]

pub data Faults { loss: Loss = 0, crash_ticks: CrashTicks = [none; max_chapters] }

pub data Event { tick: Int, chapter: Chapter, action: Action }
pub type Action = voted(Proposal) | accepted(Acceptance) | confirmed(Confirmation) | crashed

pub type Run {
  pub readonly federation: Federation,
  pub readonly running: Group,
  pub readonly events: List<Event> = [],
  pub readonly tick: Int = 0,
  pub readonly sent: Int = 0,
  pub readonly lost: Int = 0,
  chapters: List<Chapter>,
  faults: Faults,
  rng: random.Rng,
}
  // Each quorum that an event names has a full slice for each of its members.
  claim every event in @events { has_real_quorum(@federation.council.trust, event.action) }
  claim every method { @federation.council == old @federation.council }

spec fn has_real_quorum(trust: Trust, action: Action) -> Bool {
  match action {
    :accepted(made) => if made.grounds is :quorum(group) { is_quorum(trust, group) } else { true }
    :confirmed(made) => is_quorum(trust, made.quorum)
    :voted(_) | :crashed => true
  }
}

// There's no deadline: a run goes on until no message could tell any node anything new.
pub fn run(council: Council, votes: Votes, faults: Faults, rng: random.Rng) -> Run {
  claim result.federation.council == council

  running = group_where(id => not council.trust.slices[id].is_empty())
  var state = Run {
    federation: Federation(council),
    running,
    chapters: running.members(),
    faults,
    rng,
  }

  state.crash_due()
  state.cast(votes)
  state.take_turns(running)
  while not state.is_settled() {
    state.tick += 1
    state.crash_due()
    recipients = state.deliver_due()
    state.take_turns(recipients)
  }

  state
}

// Returns none for a chapter that's still running, even if it was to crash after the run settled.
pub fn Run.crashed_at(self, id: Chapter) -> Int? {
  if @running.has(id) { none } else { @faults.crash_ticks[id] }
}

fn Run.crash_due(edit self) {
  for id in @running.members().filter(id => @faults.crash_ticks[id] == @tick) {
    @running = group_where(other => other != id and @running.has(other))
    @record(id, :crashed)
  }
}

fn Run.cast(edit self, votes: Votes) {
  for id in @running.members() {
    proposal = votes[id] else continue
    @federation.vote(id, proposal)
    @record(id, :voted(proposal))
  }
}

// Returns the chapters that received something.
fn Run.deliver_due(edit self) -> Group {
  var recipients = Group {}
  while @federation.in_flight.find_where(packet => packet.due <= @tick) is some(at) {
    to = @federation.in_flight[at].to
    if @running.has(to) {
      recipients = recipients.plus(to)
      @federation.deliver(at)
    } else {
      @federation.drop(at)
    }
  }

  recipients
}

// Only the nodes in `informed` have anything new to consider.
fn Run.take_turns(edit self, informed: Group) {
  for id in @running.members() {
    has_news = informed.has(id) and @advance(id)
    if has_news or @tick % resend_interval == 0 { @broadcast(id) }
  }
}

// Returns true if the node has something new to tell the others.
fn Run.advance(edit self, id: Chapter) -> Bool {
  acceptance = @federation.try_accept(id)
  if acceptance is some(made) { @record(id, :accepted(made)) }
  if @federation.try_confirm(id) is some(made) { @record(id, :confirmed(made)) }
  acceptance is not none
}

fn Run.broadcast(edit self, from: Chapter) {
  for to in @chapters.filter(id => id != from) {
    @sent += 1
    if @rng.below(100) < @faults.loss {
      @lost += 1
    } else {
      @federation.send(from, to, @tick + @rng.between(1, max_delay))
    }
  }
}

// The simulator looks into every node for this, which none of them could do.
fn Run.is_settled(self) -> Bool {
  nodes = @federation.nodes
  running = @running.members()
  running.all(id => running.all(peer => nodes[id].view.stances[peer] == nodes[peer].stance()))
    // A crashed node's last words may still tip a vote.
    and @federation.in_flight.all(packet => @running.has(packet.message.from))
}

fn Run.record(edit self, chapter: Chapter, action: Action) {
  proved require has_real_quorum(@federation.council.trust, action)

  @events.push(Event { tick: @tick, chapter, action })
}
