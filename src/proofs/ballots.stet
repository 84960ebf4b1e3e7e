// The lemmas that carry what's known of one ballot over to all of a question's ballots.
part of ballots

// A whole quorum voted for whatever a chapter accepted, and any two quorums share a voter.
proof fn acceptances_agree_and_leave_doubt(run: Run) {
  claim every id: Chapter {
    if run.federation.nodes[id].stance().accepted is some(proposal) {
      (any group: Group { puts_in_doubt(run, group, proposal) })
        and (any voter: Chapter { run.federation.nodes[voter].stance().vote == proposal })
        and every other: Chapter {
          if run.federation.nodes[other].stance().accepted is some(rival) { rival == proposal }
        }
    }
  } by {
    if run.federation.nodes[id].stance().accepted is some(winner) {
      only_the_winner_is_accepted(run.federation, winner)
    }
  }
}

// If nothing else is in doubt, then nothing else was accepted before, and nor is it now.
proof fn a_safe_ballot_keeps_one_result(
  before: Ballots,
  proposal: Proposal,
  next: Run,
  found: [Doubt],
  accepted: Votes,
) {
  require not before.fallbacks.is_empty()
  require every doubt in before.doubts { doubt.proposal == proposal }
  require every id: Chapter {
    if next.federation.nodes[id].stance().vote is some(cast) { cast == proposal }
  }

  require are_the_doubts(next, proposal, proposal + 1, found)
  require every id: Chapter {
    accepted[id] == (next.federation.nodes[id].stance().accepted else before.accepted[id])
  }

  claim every id: Chapter {
    before.accepted[id] is none or accepted[id] == before.accepted[id]
  }

  claim every id: Chapter { has_results_of(accepted, next, id) }
  claim agree(accepted) and are_in_doubt(accepted, before.doubts + found)

  acceptances_agree_and_leave_doubt(next)
  prove every id: Chapter {
    if accepted[id] is some(made) { made == proposal }
  }
}
