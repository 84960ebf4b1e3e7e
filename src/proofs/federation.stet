// The lemmas that the Federation's steps are proved with.
part of federation

// Either a member of the group had already accepted the proposal, which a quorum must then have
// voted for, or else the group is such a quorum itself.
proof fn grounds_go_back_to_a_quorum(
  federation: Federation,
  id: Chapter,
  proposal: Proposal,
  grounds: Grounds,
) {
  require may_accept(federation.nodes[id].view, id, proposal, grounds)
  claim won_a_quorum(federation.council.trust, federation.nodes, proposal)

  if every peer: Chapter { federation.nodes[peer].stance().accepted != proposal } {
    prove every peer: Chapter { federation.nodes[id].view.stances[peer].accepted != proposal }
  }
}

proof fn grounds_are_real(
  federation: Federation,
  id: Chapter,
  proposal: Proposal,
  grounds: Grounds,
) {
  require may_accept(federation.nodes[id].view, id, proposal, grounds)
  require if grounds is :quorum(group) {
    has_nobody_to_spare(federation.nodes[id].view.trust, group, Group {}.plus(id))
  }

  require if grounds is :blocking(group) {
    is_least_blocking_set(federation.nodes[id].view.trust, id, group)
  }

  claim has_real_grounds(federation, id, proposal, grounds)

  if grounds is :quorum(group) { least_quorums_are_real(federation, id, group) }
}

// A node has heard the slices of each member of its quorum, so it judges each part of it rightly.
proof fn least_quorums_are_real(federation: Federation, id: Chapter, quorum: Group) {
  require is_least_quorum_for(federation.nodes[id].view.trust, id, quorum)
  claim is_least_quorum_for(federation.council.trust, id, quorum)

  heard = federation.nodes[id].view.trust

  prove every part: Group {
    if is_subset(part, quorum) and is_quorum(federation.council.trust, part) {
      is_quorum(heard, part)
    }
  }
}

// A group only counts if its members have taken a stance, and then their slices were known already.
proof fn slices_alone_are_no_news(before: Federation, after: Federation, id: Chapter) {
  require before.council == after.council
  claim if is_idle(before.nodes[id])
      and before.nodes[id].confirmation == after.nodes[id].confirmation
      and every peer: Chapter {
        before.nodes[id].view.stances[peer] == after.nodes[id].view.stances[peer]
      } {
    is_idle(after.nodes[id])
  }

  earlier = before.nodes[id].view
  later = after.nodes[id].view
  if every peer: Chapter { earlier.stances[peer] == later.stances[peer] } {
    prove every proposal: Proposal {
      every group: Group {
        if may_accept(later, id, proposal, :quorum(group)) {
          may_accept(earlier, id, proposal, :quorum(group))
        }
      }
    }

    prove every proposal: Proposal {
      every group: Group {
        if may_accept(later, id, proposal, :blocking(group)) {
          may_accept(earlier, id, proposal, :blocking(group))
        }
      }
    }

    prove every proposal: Proposal {
      every group: Group {
        if may_confirm(later, id, proposal, group) { may_confirm(earlier, id, proposal, group) }
      }
    }
  }
}
