// The lemma that lets a stuck vote be blamed on crashes.
part of stuck

proof fn only_a_crash_holds_up_a_winner(
  federation: Federation,
  running: Group,
  id: Chapter,
  quorum: Group,
) {
  require is_won(federation), is_running_quorum(federation, running, id, quorum)
  claim if is_at_rest(federation, running) and federation.nodes[id].confirmation is none {
    not is_everyone(federation.council.trust, running) and any peer: Chapter {
      quorum.has(peer) and federation.nodes[peer].stance().accepted is none
    }
  }

  if not is_at_rest(federation, running) { return }
  prove every winner: Proposal {
    if won_a_quorum(federation.council.trust, federation.nodes, winner)
        and (is_everyone(federation.council.trust, running) or every peer: Chapter {
          if quorum.has(peer) { federation.nodes[peer].stance().accepted is not none }
        }) {
      federation.nodes[id].confirmation is not none
    }
  } by {
    if is_everyone(federation.council.trust, running) {
      winner_is_confirmed(federation, running, winner)
    } else {
      only_the_winner_is_accepted(federation, winner)
      accepting_quorum_confirms(federation, running, quorum, id, winner)
    }
  }
}
