// The lemmas that carry what's known of one ballot over to all of a question's ballots.
part of ballots

// A whole quorum voted for whatever a chapter accepted, and any two quorums share a voter.
proof fn acceptances_agree_and_leave_doubt(run: Run) {
  claim every id: Chapter {
    if run.federation.nodes[id].stance().accepted is some(proposal) {
      (any group: Group { puts_in_doubt(run, group, proposal) })
        and (any voter: Chapter { run.federation.nodes[voter].stance().vote == proposal })
        and every other: Chapter {
          if run.federation.nodes[other].stance().accepted is some(rival) { rival == proposal }
        }
    }
  } by {
    if run.federation.nodes[id].stance().accepted is some(winner) {
      only_the_winner_is_accepted(run.federation, winner)
    }
  }
}

// A ballot is safe if nothing else was accepted before it.
proof fn a_safe_ballot_keeps_one_result(
  before: Ballots,
  proposal: Proposal,
  next: Run,
  doubts: [Doubt],
  accepted: AcceptedProposals,
) {
  require not before.fallbacks.is_empty()
  require not has_a_rival(before.accepted, proposal)
  require every id: Chapter {
    if next.federation.nodes[id].stance().vote is some(cast) { cast == proposal }
  }

  require adds_the_doubts(next, proposal, proposal + 1, before.doubts, doubts)
  require every id: Chapter {
    accepted[id] == (next.federation.nodes[id].stance().accepted else before.accepted[id])
  }

  claim every id: Chapter {
    before.accepted[id] is none or accepted[id] == before.accepted[id]
  }

  claim every id: Chapter { has_results_of(accepted, next, id) }
  claim agree(accepted) and are_in_doubt(accepted, doubts)

  acceptances_agree_and_leave_doubt(next)
}

// What simulation.run says of the votes that it was given.
spec fn ran_on(run: Run, votes: Votes) -> Bool {
  (every id: Chapter { has_only_voted_results(run.federation, votes, id) })
    and (every id: Chapter {
      if run.federation.nodes[id].stance().vote is some(cast) { votes[id] == cast }
    })
    and if has_no_crash(run) {
      have_confirmed_any_winner(run.federation, run.running, votes)
    }
}

// An acceptance or a doubt would take a quorum's votes, and then everyone would have confirmed.
proof fn with_no_crash_a_stuck_ballot_leaves_nothing(run: Run, votes: Votes) {
  require ran_on(run, votes)
  claim if has_no_crash(run) and not has_a_confirmation(run) {
    (every id: Chapter { run.federation.nodes[id].stance().accepted is none })
      and every proposal: Proposal {
        every group: Group { not puts_in_doubt(run, group, proposal) }
      }
  }

  if not has_no_crash(run) or has_a_confirmation(run) { return }
  prove every proposal: Proposal { not has_a_quorums_votes(run.trust(), votes, proposal) }
}

proof fn with_no_crash_backing_decides(
  before: Ballots,
  fallback: Fallback,
  votes: Votes,
  next: Run,
  doubts: [Doubt],
) {
  require not has_a_confirmation(before.latest)
  require next.federation.council == before.latest.federation.council
  require next.faults == before.latest.faults and next.tick > before.latest.tick
  require knows_who_is_up(next), ran_on(next, votes)
  require every id: Chapter { votes[id] == vote_on(before, fallback, id) }
  require adds_the_doubts(next, fallback.proposal, fallback.proposal + 1, before.doubts, doubts)
  claim if has_no_crash(next) {
    has_no_crash(before.latest)
      and if is_backed(next.trust(), before.first_votes, fallback) {
        has_a_confirmation(next)
          and have_confirmed(next.federation, next.running, fallback.proposal)
      } else {
        not has_a_confirmation(next)
          and doubts.is_empty()
          and every id: Chapter { next.federation.nodes[id].stance().accepted is none }
      }
  }

  if not has_no_crash(next) { return }
  trust = next.trust()
  prove has_no_crash(before.latest)
  prove every id: Chapter { before.accepted[id] is none }
  with_no_crash_a_stuck_ballot_leaves_nothing(next, votes)
  if is_backed(trust, before.first_votes, fallback) {
    prove has_a_quorums_votes(trust, votes, fallback.proposal)
  } else {
    prove every proposal: Proposal { not has_a_quorums_votes(trust, votes, proposal) }
    prove not has_a_confirmation(next)
    if doubts.first() is some(doubt) { prove puts_in_doubt(next, doubt.quorum, doubt.proposal) }
  }
}
