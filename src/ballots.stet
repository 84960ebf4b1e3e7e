// Takes a question through its ballots: the vote on all of its proposals, and then each fallback in
// turn until some chapter has confirmed. Only the latest ballot is kept, since there may be many.
part proofs/ballots

import random
import ./agenda { Fallback, Question }
import ./council { Council }
import ./doubt { Doubt, adds_the_doubts, is_kept_or_crowded_out, puts_in_doubt, with_doubts }
import ./federation { have_confirmed }
import ./group { Chapter, Group, max_chapters }
import ./node { Proposal, Votes }
import ./proofs/progress { only_the_winner_is_accepted }
import ./simulation {
  Faults, Run, has_a_quorums_votes, has_only_voted_results, have_confirmed_any_winner, is_up,
  knows_who_is_up,
}
import ./trust { Trust, has_nobody_to_spare, is_everyone, is_in_council, is_quorum }

// The proposal that each chapter has accepted, if any.
type AcceptedProposals = [Proposal?; max_chapters]

pub type Ballots {
  pub readonly latest: Run,
  pub readonly number: Int = 1,  // The latest ballot's.
  first_votes: Votes,
  accepted: AcceptedProposals,  // In any ballot so far.
  doubts: List<Doubt>,          // The first two in the file, since a skip names no others.
  fallbacks: List<Fallback>,
  taken: Size = 0,  // How many of the fallbacks have been held or skipped.
  rng: random.Rng,  // Each ballot starts from this same state.
}
  // No two different proposals are ever accepted or confirmed: `accepted` has each ballot's
  // results, never loses one, and has only one proposal.
  claim every id: Chapter { has_results_of(@accepted, @latest, id) }
  claim every method {
    every id: Chapter {
      (old @accepted)[id] is none or @accepted[id] == (old @accepted)[id]
    }
  }
  claim agree(@accepted)
  // That's because whatever has been accepted is in doubt, which stops its rivals' ordinary
  // fallbacks. The acceptance itself stops their unanimous ones.
  claim if needs_doubts(@fallbacks) { are_in_doubt(@accepted, @doubts) }
  claim every doubt in @doubts {
    is_quorum(@latest.trust(), doubt.quorum)
      and has_nobody_to_spare(@latest.trust(), doubt.quorum, Group {})
  }
  // Until somebody crashes, only the lack of a quorum's backing keeps a fallback from winning.
  claim if has_no_crash(@latest) {
    if has_a_confirmation(@latest) {
      @taken == 0
        or (is_first_backed(@latest.trust(), @first_votes, @fallbacks, @taken - 1)
          and have_confirmed(@latest.federation, @latest.running, @fallbacks[@taken - 1].proposal))
    } else {
      is_clean_slate(@accepted, @doubts)
        and are_unbacked(@latest.trust(), @first_votes, @fallbacks, @taken)
    }
  }
  claim @taken <= @fallbacks.size and @latest.tick >= 0 and knows_who_is_up(@latest)
  claim every method {
    @latest.federation.council == old @latest.federation.council
      and @latest.faults == old @latest.faults
      and @first_votes == old @first_votes
      and @fallbacks == old @fallbacks
  }

spec fn has_results_of(accepted: AcceptedProposals, run: Run, id: Chapter) -> Bool {
  node = run.federation.nodes[id]
  (if node.stance().accepted is some(proposal) { accepted[id] == proposal })
    and (if node.confirmation is some(held) { accepted[id] == held.proposal })
}

spec fn agree(accepted: AcceptedProposals) -> Bool {
  every one: Chapter {
    every other: Chapter {
      if accepted[one] is some(first) and accepted[other] is some(second) { first == second }
    }
  }
}

// A doubt only serves to skip a fallback.
spec fn needs_doubts(fallbacks: [Fallback]) -> Bool { not fallbacks.is_empty() }

spec fn are_in_doubt(accepted: AcceptedProposals, doubts: [Doubt]) -> Bool {
  every id: Chapter {
    if accepted[id] is some(proposal) { is_kept_or_crowded_out(proposal, doubts) }
  }
}

spec fn has_no_crash(run: Run) -> Bool { is_everyone(run.trust(), run.running) }

spec fn has_a_confirmation(run: Run) -> Bool {
  any id: Chapter { run.federation.nodes[id].confirmation is not none }
}

spec fn is_clean_slate(accepted: AcceptedProposals, doubts: [Doubt]) -> Bool {
  doubts.is_empty() and every id: Chapter { accepted[id] is none }
}

// A whole quorum voted for the fallback's proposal in ballot 1, or would settle for it.
spec fn is_backed(trust: Trust, first_votes: Votes, fallback: Fallback) -> Bool {
  any quorum: Group {
    is_quorum(trust, quorum) and every member: Chapter {
      if quorum.has(member) {
        fallback.willing.has(member) or first_votes[member] == fallback.proposal
      }
    }
  }
}

spec fn are_unbacked(trust: Trust, first_votes: Votes, fallbacks: [Fallback], count: Int) -> Bool {
  every at, fallback in fallbacks {
    if at < count { not is_backed(trust, first_votes, fallback) }
  }
}

spec fn is_first_backed(trust: Trust, first_votes: Votes, fallbacks: [Fallback], at: Int) -> Bool {
  fallbacks.get(at) is some(fallback)
    and is_backed(trust, first_votes, fallback)
    and are_unbacked(trust, first_votes, fallbacks, at)
}

spec fn all_confirmed_the_first_backed(ballots: Ballots) -> Bool {
  every at, fallback in ballots.fallbacks {
    if is_first_backed(ballots.latest.trust(), ballots.first_votes, ballots.fallbacks, at) {
      have_confirmed(ballots.latest.federation, ballots.latest.running, fallback.proposal)
    }
  }
}

// What became of the fallback for a proposal.
pub type Turn = held(Proposal) | skipped(Proposal, SkipReason)

// A doubt stops an ordinary fallback. It takes an acceptance to stop a unanimous one.
pub type SkipReason = in_doubt(Doubt) | accepted(Chapter, Proposal)

// Holds ballot 1.
pub fn Ballots.new(
  council: Council,
  question: Question,
  faults: Faults,
  rng: random.Rng,
) -> Ballots {
  // The file's reader sees to this.
  require question.votes.all(
    vote => vote is none or (vote is some(cast) and cast < question.proposals.size)
  )
  claim result.latest.federation.council == council and result.latest.faults == faults
  claim result.first_votes == question.votes and result.fallbacks == question.fallbacks
  claim result.taken == 0 and result.number == 1 and result.latest.start == 0
  claim every id: Chapter {
    result.accepted[id] == result.latest.federation.nodes[id].stance().accepted
  }

  claim every id: Chapter {
    result.latest.federation.nodes[id].stance().vote
      == if is_up(council.trust, faults, id, 0) { question.votes[id] } else { none }
  }

  claim if needs_doubts(question.fallbacks) {
    adds_the_doubts(result.latest, 0, question.proposals.size, [], result.doubts)
  }

  first = simulation.run(council, question.votes, faults, rng)
  doubts = first_doubts(question, first)
  proof acceptances_agree_and_leave_doubt(first)
  proof with_no_crash_a_stuck_ballot_leaves_nothing(first, question.votes)
  accepted = with_acceptances([none; max_chapters], first)
  Ballots {
    latest: first,
    first_votes: question.votes,
    accepted,
    doubts,
    fallbacks: question.fallbacks,
    rng,
  }
}

// With no fallback to skip, nothing would read the doubts. Searching for them anyway makes a small
// council's question take about a third longer.
fn first_doubts(question: Question, first: Run) -> List<Doubt> {
  if question.fallbacks.is_empty() { return [] }
  with_doubts([], first, 0, question.proposals.size)
}

// Holds a ballot on the next fallback, or skips it. Returns none once the question is over.
pub fn Ballots.take_fallback(edit self) -> Turn? {
  // The fallbacks are taken in order, until some chapter has confirmed.
  claim (result is none) == (has_a_confirmation(old @latest) or old @taken == @fallbacks.size)
  claim match result {
    none => identical(self, old self)
    some(:held(proposal) | :skipped(proposal, _)) =>
      @taken == old @taken + 1 and proposal == @fallbacks[old @taken].proposal
  }

  // A skip has a true reason, and changes nothing else.
  claim if result is some(:skipped(_, reason)) {
    is_reason_to_skip(old self, @fallbacks[old @taken], reason)
      and identical(self, Ballots { ..old self, taken: @taken })
  }

  // A ballot is only held if nothing stops it, and it carries on from those before it.
  claim if result is some(:held(_)) {
    may_be_held(old self, @fallbacks[old @taken])
      and starts_after_the_last(old self, self)
      and has_the_right_votes(old self, @fallbacks[old @taken], @latest)
      and remembers_the_ballot(old self, @fallbacks[old @taken].proposal, self)
  }

  // If nobody crashes and ballot 1 is stuck, the first fallback that a whole quorum backs wins.
  claim if result is none
      and has_no_crash(@latest)
      and (@taken > 0 or not has_a_confirmation(@latest)) {
    all_confirmed_the_first_backed(self)
  }

  // The ballot that's called the last really is, so a crash that's called late never happens.
  claim if (old self).is_at_last() returns was_last and @is_at_last() returns is_last {
    if was_last {
      is_last and result is not some(:held(_))
    } else {
      result is some(:held(_)) or (result is not none and not is_last)
    }
  }

  if @is_decided() { return none }
  fallback = try @fallbacks.get(@taken)
  proposal = fallback.proposal
  if @reason_to_skip(fallback) is some(reason) {
    @taken += 1
    return :skipped(proposal, reason)
  }

  votes = @votes_on(fallback)
  next = simulation.run(@latest.federation.council, votes, @latest.faults, @rng, @latest.tick + 1)
  doubts = with_doubts(@doubts, next, proposal, proposal + 1)
  accepted = with_acceptances(@accepted, next)
  proof a_safe_ballot_keeps_one_result(self, proposal, next, doubts, accepted)
  proof with_no_crash_backing_decides(self, fallback, votes, next, doubts)
  @doubts = doubts
  @accepted = accepted
  @latest = next
  @number += 1
  @taken += 1
  :held(proposal)
}

// No ballot will follow the latest, though some fallbacks may be left to skip.
pub fn Ballots.is_at_last(self) -> Bool {
  @is_decided() or @fallbacks[@taken..].all(fallback => @reason_to_skip(fallback) is not none)
}

fn Ballots.is_decided(self) -> Bool {
  claim result == has_a_confirmation(@latest)

  @latest.federation.nodes.any(node => node.confirmation is not none)
}

// The rule for skipping, in two halves. A unanimous fallback may be held if no other proposal has
// been accepted, and an ordinary one if no other is in doubt.
spec fn may_be_held(ballots: Ballots, fallback: Fallback) -> Bool {
  if lists_everyone(ballots, fallback) {
    not has_a_rival(ballots.accepted, fallback.proposal)
  } else {
    every other: Proposal {
      if is_kept_or_crowded_out(other, ballots.doubts) { other == fallback.proposal }
    }
  }
}

// Otherwise an ordinary fallback's skip names a doubt about another proposal. A unanimous one's
// names another proposal's acceptance, by the first chapter in the file that has accepted anything.
spec fn is_reason_to_skip(ballots: Ballots, fallback: Fallback, reason: SkipReason) -> Bool {
  match reason {
    :in_doubt(doubt) => not lists_everyone(ballots, fallback)
      and doubt.proposal != fallback.proposal
      and ballots.doubts.has(doubt)
    :accepted(id, rival) => lists_everyone(ballots, fallback)
      and rival != fallback.proposal
      and ballots.accepted[id] == rival
      and every earlier in 0..id { ballots.accepted[earlier] is none }
  }
}

// The fallback is unanimous: each chapter is on its line, or on its proposal's own.
spec fn lists_everyone(ballots: Ballots, fallback: Fallback) -> Bool {
  every id: Chapter {
    if is_in_council(ballots.latest.trust(), id) {
      fallback.willing.has(id) or ballots.first_votes[id] == fallback.proposal
    }
  }
}

spec fn has_a_rival(accepted: AcceptedProposals, proposal: Proposal) -> Bool {
  any id: Chapter { accepted[id] is some(made) and made != proposal }
}

fn Ballots.reason_to_skip(self, fallback: Fallback) -> SkipReason? {
  if @is_unanimous(fallback) {
    id = try @accepted.find_where(made => made is some(rival) and rival != fallback.proposal)
    @accepted[id].map(rival => :accepted(id, rival))
  } else {
    :in_doubt(try @doubts.first_where(doubt => doubt.proposal != fallback.proposal))
  }
}

fn Ballots.is_unanimous(self, fallback: Fallback) -> Bool {
  claim result == lists_everyone(self, fallback)

  for id in 0..max_chapters {
    if not @latest.trust().has_chapter(id) { continue }
    if not fallback.willing.has(id) and @first_votes[id] != fallback.proposal { return false }
  }

  true
}

// Each ballot begins on the tick after the last one settled, so no crash falls between two. The
// chapters that crashed earlier are absent.
spec fn starts_after_the_last(before: Ballots, after: Ballots) -> Bool {
  after.number == before.number + 1
    and after.latest.start == before.latest.tick + 1
    and every id: Chapter {
      if is_in_council(after.latest.trust(), id) {
        after.latest.is_absent(id) == not before.latest.running.has(id)
      }
    }
}

// Each chapter votes by the rule below, unless it's down from the ballot's first tick.
spec fn has_the_right_votes(before: Ballots, fallback: Fallback, run: Run) -> Bool {
  every id: Chapter {
    run.federation.nodes[id].stance().vote
      == if is_up(run.trust(), run.faults, id, run.start) {
        vote_on(before, fallback, id)
      } else {
        none
      }
  }
}

// A chapter votes for a fallback if it's on the line, voted for the proposal in ballot 1, or has
// accepted it.
spec fn vote_on(ballots: Ballots, fallback: Fallback, id: Chapter) -> Proposal? {
  proposal = fallback.proposal
  if fallback.willing.has(id)
      or ballots.first_votes[id] == proposal
      or ballots.accepted[id] == proposal {
    proposal
  } else {
    none
  }
}

fn Ballots.votes_on(self, fallback: Fallback) -> Votes {
  claim every id: Chapter { result[id] == vote_on(self, fallback, id) }

  var votes: Votes = [none; max_chapters]
  for id in 0..max_chapters {
    if fallback.willing.has(id)
        or @first_votes[id] == fallback.proposal
        or @accepted[id] == fallback.proposal {
      votes[id] = fallback.proposal
    }
  }

  votes
}

// Only real acceptances are remembered. A ballot clears no doubt, and only adds one about its own
// proposal.
spec fn remembers_the_ballot(before: Ballots, proposal: Proposal, after: Ballots) -> Bool {
  (every id: Chapter {
    after.accepted[id]
      == (after.latest.federation.nodes[id].stance().accepted else before.accepted[id])
  }) and adds_the_doubts(after.latest, proposal, proposal + 1, before.doubts, after.doubts)
}

fn with_acceptances(earlier: AcceptedProposals, run: Run) -> AcceptedProposals {
  claim every id: Chapter {
    result[id] == (run.federation.nodes[id].stance().accepted else earlier[id])
  }

  var accepted = copy earlier
  for id in 0..max_chapters {
    if run.federation.nodes[id].stance().accepted is some(proposal) { accepted[id] = proposal }
  }

  accepted
}
