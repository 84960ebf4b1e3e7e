// The proof that votes get through: if nobody crashes, every chapter confirms what a quorum voted
// for. Several modules' proofs use these lemmas, so they have a module of their own.
import ../council { Council }
import ../federation {
  Federation, all_voted, have_all_accepted, have_confirmed, is_at_rest, won_a_quorum,
}
import ../group { Chapter, Group, group_where }
import ../node { Proposal, all_accepted, is_idle, may_accept, may_confirm }
import ../trust { intersect, is_blocking_set, is_everyone, is_quorum, is_subset }

pub proof fn winner_is_confirmed(federation: Federation, everyone: Group, proposal: Proposal) {
  require is_everyone(federation.council.trust, everyone), is_at_rest(federation, everyone)
  require won_a_quorum(federation.council.trust, federation.nodes, proposal)
  claim have_confirmed(federation, everyone, proposal)

  trust = federation.council.trust
  only_the_winner_is_accepted(federation, proposal)
  prove every voters: Group {
    if is_quorum(trust, voters) and all_voted(federation.nodes, voters, proposal) {
      have_all_accepted(federation.nodes, everyone, proposal)
    }
  } by {
    voters_accept(federation, everyone, voters, proposal)
    the_rest_come_round(federation, everyone, voters, proposal)
  }

  prove every id: Chapter {
    if everyone.has(id) { federation.nodes[id].confirmation?.proposal == proposal }
  } by {
    everyone_is_a_quorum(federation.council, everyone, id)
    accepting_quorum_confirms(federation, everyone, everyone, id, proposal)
  }
}

pub proof fn everyone_is_a_quorum(council: Council, group: Group, member: Chapter) {
  claim if is_everyone(council.trust, group) and group.has(member) {
    is_quorum(council.trust, group)
  }

  if not is_everyone(council.trust, group) { return }
  prove every id: Chapter {
    if group.has(id) { is_subset(council.trust.slices[id][0], group) }
  }
}

// A rival would have had a quorum's votes too, and the two quorums share a voter.
pub proof fn only_the_winner_is_accepted(federation: Federation, proposal: Proposal) {
  require won_a_quorum(federation.council.trust, federation.nodes, proposal)
  claim every id: Chapter {
    if federation.nodes[id].stance().accepted is some(accepted) { accepted == proposal }
  }
}

proof fn voters_accept(federation: Federation, running: Group, voters: Group, proposal: Proposal) {
  require is_at_rest(federation, running), is_subset(voters, running)
  require is_quorum(federation.council.trust, voters), all_voted(federation.nodes, voters, proposal)
  claim every id: Chapter {
    if voters.has(id) { federation.nodes[id].stance().accepted is not none }
  }

  prove every id: Chapter {
    if voters.has(id) {
      may_accept(federation.nodes[id].view, id, proposal, :quorum(voters))
    }
  }
}

// A chapter that hasn't accepted isn't blocked, so it has a slice of others that haven't either.
// Together they would be a quorum that misses the voters, and the council has no such pair.
proof fn the_rest_come_round(
  federation: Federation,
  everyone: Group,
  voters: Group,
  proposal: Proposal,
) {
  require is_everyone(federation.council.trust, everyone), is_at_rest(federation, everyone)
  require is_quorum(federation.council.trust, voters)
  require have_all_accepted(federation.nodes, voters, proposal)
  require every id: Chapter {
    if federation.nodes[id].stance().accepted is some(accepted) { accepted == proposal }
  }

  claim have_all_accepted(federation.nodes, everyone, proposal)

  trust = federation.council.trust
  acceptors =
    group_where(id => everyone.has(id) and federation.nodes[id].stance().accepted is not none)
  holdouts = group_where(id => everyone.has(id) and federation.nodes[id].stance().accepted is none)
  prove every id: Chapter {
    acceptors.has(id) == (everyone.has(id) and federation.nodes[id].stance().accepted is not none)
      and holdouts.has(id) == (everyone.has(id) and not acceptors.has(id))
  }

  prove every id: Chapter {
    if holdouts.has(id) {
      any slice in trust.slices[id] { is_subset(slice, holdouts) }
    }
  } by {
    prove is_idle(federation.nodes[id]) and federation.nodes[id].stance().accepted is none
    prove all_accepted(federation.nodes[id].view, acceptors, proposal)
    prove not may_accept(federation.nodes[id].view, id, proposal, :blocking(acceptors))
    prove not is_blocking_set(trust, id, acceptors)
  }

  prove not intersect(holdouts, voters)
  prove not is_quorum(trust, holdouts)
}

pub proof fn accepting_quorum_confirms(
  federation: Federation,
  running: Group,
  quorum: Group,
  id: Chapter,
  proposal: Proposal,
) {
  require is_at_rest(federation, running), is_subset(quorum, running), quorum.has(id)
  require is_quorum(federation.council.trust, quorum)
  require have_all_accepted(federation.nodes, quorum, proposal)
  claim federation.nodes[id].confirmation?.proposal == proposal

  prove may_confirm(federation.nodes[id].view, id, proposal, quorum)
}
