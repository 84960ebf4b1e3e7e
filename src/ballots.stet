// Takes a question through its ballots: the vote on all of its proposals, and then each fallback in
// turn until some chapter has confirmed. Only the latest ballot is kept, since there may be many.
import random
import ./agenda { Fallback, Question }
import ./council { Council }
import ./doubt { Doubt, doubts_after }
import ./group { max_chapters }
import ./node { Proposal, Votes }
import ./simulation { Faults, Run }

pub type Ballots {
  pub readonly latest: Run,
  pub readonly number: Int = 1,  // The latest ballot's.
  first_votes: Votes,
  accepted: Votes,  // What each chapter has accepted, in any ballot so far.
  doubts: List<Doubt>,
  fallbacks: List<Fallback>,
  taken: Size = 0,  // How many of the fallbacks have been held or skipped.
  faults: Faults,
  rng: random.Rng,  // Each ballot starts from this same state.
}

// What became of the fallback for a proposal.
pub type Turn = held(Proposal) | skipped(Proposal, Doubt)

// Holds ballot 1.
pub fn Ballots.new(
  council: Council,
  question: Question,
  faults: Faults,
  rng: random.Rng,
) -> Ballots {
  first = simulation.run(council, question.votes, faults, rng)
  doubts: List<Doubt> = if question.fallbacks.is_empty() {
    []
  } else {
    doubts_after(first, 0, question.proposals.size)
  }

  accepted = with_acceptances([none; max_chapters], first)
  Ballots {
    latest: first,
    first_votes: question.votes,
    accepted,
    doubts,
    fallbacks: question.fallbacks,
    faults,
    rng,
  }
}

// Holds a ballot on the next fallback, or skips it. Returns none once the question is over.
pub fn Ballots.take_fallback(edit self) -> Turn? {
  if @is_decided() { return none }
  fallback = try @fallbacks.get(@taken)
  proposal = fallback.proposal
  if @doubt_against(proposal) is some(doubt) {
    @taken += 1
    return :skipped(proposal, doubt)
  }

  next =
    simulation.run(@latest.federation.council, @votes_on(fallback), @faults, @rng, @latest.tick + 1)
  @doubts += doubts_after(next, proposal, proposal + 1)
  @accepted = with_acceptances(@accepted, next)
  @latest = next
  @number += 1
  @taken += 1
  :held(proposal)
}

// No ballot will follow the latest, though some fallbacks may be left to skip.
pub fn Ballots.is_at_last(self) -> Bool {
  @is_decided()
    or @fallbacks[@taken..].all(fallback => @doubt_against(fallback.proposal) is not none)
}

fn Ballots.is_decided(self) -> Bool {
  @latest.federation.nodes.any(node => node.confirmation is not none)
}

// A further ballot is only held if no other proposal is in doubt, so the doubts stay in the file's
// order, and the search ends within the first few.
fn Ballots.doubt_against(self, proposal: Proposal) -> Doubt? {
  @doubts.first_where(doubt => doubt.proposal != proposal)
}

fn Ballots.votes_on(self, fallback: Fallback) -> Votes {
  var votes: Votes = [none; max_chapters]
  for id in 0..max_chapters {
    if fallback.willing.has(id)
        or @first_votes[id] == fallback.proposal
        or @accepted[id] == fallback.proposal {
      votes[id] = fallback.proposal
    }
  }

  votes
}

fn with_acceptances(earlier: Votes, run: Run) -> Votes {
  var accepted = copy earlier
  for id in 0..max_chapters {
    if run.federation.nodes[id].stance().accepted is some(proposal) { accepted[id] = proposal }
  }

  accepted
}
