// These lemmas carry what's known of the votes that the nodes hold over to the votes that the run
// was given.
part of simulation

proof fn results_go_back_to_votes(federation: Federation, votes: Votes) {
  require every voter: Chapter {
    if federation.nodes[voter].stance().vote is some(proposal) { votes[voter] == proposal }
  }

  claim every id: Chapter { has_only_voted_results(federation, votes, id) }
}

proof fn votes_get_through(federation: Federation, running: Group, votes: Votes) {
  require is_at_rest(federation, running)
  require every id: Chapter {
    if running.has(id) { federation.nodes[id].stance().vote == votes[id] }
  }

  claim if is_everyone(federation.council.trust, running) {
    have_confirmed_any_winner(federation, running, votes)
  }

  if not is_everyone(federation.council.trust, running) { return }
  prove every proposal: Proposal {
    if has_a_quorums_votes(federation.council.trust, votes, proposal) {
      have_confirmed(federation, running, proposal)
    }
  } by {
    winner_is_confirmed(federation, running, proposal)
  }
}
