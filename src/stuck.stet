// Explains why a chapter that's still running ended a run with nothing confirmed.
part proofs/stuck

import ./federation { Federation, is_at_rest, won_a_quorum }
import ./group { Chapter, Group, group_where, max_chapters }
import ./node { Proposal }
import ./proofs/progress {
  accepting_quorum_confirms, everyone_is_a_quorum, only_the_winner_is_accepted, winner_is_confirmed,
}
import ./trust { is_everyone, is_quorum, is_subset }

pub type Reason =
  | no_running_quorum  // Every quorum that the chapter is in has a crashed member.
  | no_quorum_agrees  // No proposal got the votes of a whole quorum.
  | waiting(Group)  // These members of a running quorum haven't accepted, because others crashed.

// Gives the first of the reasons that applies.
pub fn reason(federation: Federation, running: Group, id: Chapter) -> Reason {
  claim match result {
    :no_running_quorum => not has_running_quorum(federation, running, id)
    :no_quorum_agrees => has_running_quorum(federation, running, id) and not is_won(federation)
    :waiting(holdouts) => is_won(federation) and any quorum: Group {
      is_running_quorum(federation, running, id, quorum) and every peer: Chapter {
        holdouts.has(peer)
          == (quorum.has(peer) and federation.nodes[peer].stance().accepted is none)
      }
    }
  }

  // A chapter is only said to have lost its quorums if there's a crash to blame.
  claim if result is :no_running_quorum and running.has(id) {
    not is_everyone(federation.council.trust, running)
  }

  // A stuck chapter is only said to be waiting if there's somebody to wait for, and a crash to
  // blame.
  claim if result is :waiting(holdouts)
      and is_at_rest(federation, running)
      and federation.nodes[id].confirmation is none {
    not holdouts.is_empty() and not is_everyone(federation.council.trust, running)
  }

  proof everyone_is_a_quorum(federation.council, running, id)
  quorum = federation.council.trust.find_quorum(running, around: Group {}.plus(id))
    else return :no_running_quorum
  if not has_winner(federation) { return :no_quorum_agrees }
  proof only_a_crash_holds_up_a_winner(federation, running, id, quorum)
  :waiting(
    group_where(peer => quorum.has(peer) and federation.nodes[peer].stance().accepted is none)
  )
}

fn has_winner(federation: Federation) -> Bool {
  claim result == is_won(federation)

  for id in 0..max_chapters {
    proposal = federation.nodes[id].stance().vote else continue
    if has_won(federation, proposal) { return true }
  }

  false
}

fn has_won(federation: Federation, proposal: Proposal) -> Bool {
  claim result == won_a_quorum(federation.council.trust, federation.nodes, proposal)

  voters = group_where(id => federation.nodes[id].stance().vote == proposal)
  prove every id: Chapter {
    voters.has(id) == (federation.nodes[id].stance().vote == proposal)
  }

  federation.council.trust.find_quorum(voters) is not none
}

spec fn is_won(federation: Federation) -> Bool {
  any proposal: Proposal {
    won_a_quorum(federation.council.trust, federation.nodes, proposal)
  }
}

spec fn has_running_quorum(federation: Federation, running: Group, id: Chapter) -> Bool {
  any quorum: Group { is_running_quorum(federation, running, id, quorum) }
}

spec fn is_running_quorum(
  federation: Federation,
  running: Group,
  id: Chapter,
  quorum: Group,
) -> Bool {
  is_quorum(federation.council.trust, quorum) and is_subset(quorum, running) and quorum.has(id)
}
