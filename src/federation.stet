// All the nodes that are voting in one ballot, and the messages between them.
//
// The methods are the steps that a run is made of, and the claims hold after any steps in any
// order. That covers the faults too: a message is lost if it's never delivered, and a node has
// crashed if it's given no more steps.
part proofs/federation

import ./council { Council }
import ./group { Chapter, Group, max_chapters }
import ./node {
  Acceptance, Confirmation, Grounds, Message, Node, Proposal, Stance, can_accept, can_confirm,
  grows_to, is_idle, may_accept, may_confirm,
}
import ./trust {
  Trust, has_nobody_to_spare, is_least_blocking_set, is_least_quorum_for, is_quorum, is_subset,
}

pub data Packet { to: Chapter, due: Int, message: Message }

// A council of fewer than ten has spare nodes, which have no slices and so can't affect the rest.
pub type Federation {
  pub readonly council: Council,
  pub readonly nodes: List<Node>,
  pub readonly in_flight: List<Packet> = [],
}
  claim @nodes.size == max_chapters
  claim every id: Chapter {
    @nodes[id].id == id and @nodes[id].view.trust.slices[id] == @council.trust.slices[id]
  }
  // All that's been sent or heard about a chapter is true, though it may be out of date.
  claim every packet in @in_flight {
    is_true_of(@nodes[packet.message.from], packet.message.slices, packet.message.stance)
  }
  claim every id: Chapter {
    every peer: Chapter {
      is_true_of(@nodes[peer], @nodes[id].view.trust.slices[peer], @nodes[id].view.stances[peer])
    }
  }
  // Whoever has heard where a chapter stands has heard its slices too.
  claim every packet in @in_flight {
    packet.message.slices == @council.trust.slices[packet.message.from]
  }
  claim every id: Chapter {
    every peer: Chapter {
      if @nodes[id].view.stances[peer] != Stance {} {
        @nodes[id].view.trust.slices[peer] == @council.trust.slices[peer]
      }
    }
  }
  // Nothing is accepted unless a whole quorum voted for it.
  claim every id: Chapter {
    if @nodes[id].stance().accepted is some(proposal) {
      won_a_quorum(@council.trust, @nodes, proposal)
    }
  }
  // The slices stay as they were, and no chapter takes anything back.
  claim every method {
    @council == old @council and every id: Chapter {
      grows_to((old @nodes)[id].stance(), @nodes[id].stance())
        and ((old @nodes)[id].confirmation is none
          or @nodes[id].confirmation == (old @nodes)[id].confirmation)
    }
  }

spec fn is_true_of(node: Node, slices: [Group], stance: Stance) -> Bool {
  (slices.is_empty() or slices == node.view.trust.slices[node.id])
    and grows_to(stance, node.stance())
}

pub spec fn won_a_quorum(trust: Trust, nodes: [Node], proposal: Proposal) -> Bool {
  any quorum: Group {
    is_quorum(trust, quorum) and all_voted(nodes, quorum, proposal)
  }
}

pub spec fn all_voted(nodes: [Node], group: Group, proposal: Proposal) -> Bool {
  every member: Chapter {
    if group.has(member) {
      nodes.get(member) is some(node) and node.stance().vote == proposal
    }
  }
}

// No message could help: each running node has done all that it can, and already knows where each
// chapter stands that could still be heard from. The steps' claims say that it then stays so.
pub spec fn is_at_rest(federation: Federation, running: Group) -> Bool {
  are_idle(federation, running) and has_no_news(federation, running)
}

pub spec fn are_idle(federation: Federation, group: Group) -> Bool {
  every id: Chapter {
    if group.has(id) { is_idle(federation.nodes[id]) }
  }
}

pub spec fn has_no_news(federation: Federation, running: Group) -> Bool {
  (every packet in federation.in_flight { running.has(packet.message.from) })
    and every id: Chapter {
      every peer: Chapter {
        if running.has(id) and running.has(peer) {
          federation.nodes[id].view.stances[peer] == federation.nodes[peer].stance()
        }
      }
    }
}

// A step of one node changes no other.
pub spec fn agree_apart_from(id: Chapter, one: Federation, other: Federation) -> Bool {
  every peer: Chapter {
    if peer != id { identical(one.nodes[peer], other.nodes[peer]) }
  }
}

// The rule for accepting, by the council's own slices and by where each chapter really stands.
pub spec fn has_real_grounds(
  federation: Federation,
  id: Chapter,
  proposal: Proposal,
  grounds: Grounds,
) -> Bool {
  match grounds {
    :quorum(group) => is_least_quorum_for(federation.council.trust, id, group)
      and every member: Chapter {
        stance = federation.nodes[member].stance()
        if group.has(member) { stance.vote == proposal or stance.accepted == proposal }
      }
    :blocking(group) => is_least_blocking_set(federation.council.trust, id, group)
      and have_all_accepted(federation.nodes, group, proposal)
  }
}

pub spec fn have_all_accepted(nodes: [Node], group: Group, proposal: Proposal) -> Bool {
  every member: Chapter {
    if group.has(member) {
      nodes.get(member) is some(node) and node.stance().accepted == proposal
    }
  }
}

pub spec fn have_confirmed(federation: Federation, group: Group, proposal: Proposal) -> Bool {
  every id: Chapter {
    if group.has(id) { federation.nodes[id].confirmation?.proposal == proposal }
  }
}

// Contradictory proposals are never both confirmed.
pub proof fn confirmations_agree(federation: Federation, one: Chapter, other: Chapter) {
  claim if federation.nodes[one].confirmation is some(first)
      and federation.nodes[other].confirmation is some(second) {
    first.proposal == second.proposal
  }

  // The two quorums share a chapter, and that chapter accepted only one proposal.
  confirmations_are_backed(federation, one)
  confirmations_are_backed(federation, other)
}

// The quorum behind a confirmation is a quorum by the council's own slices, and not just by what
// the node has heard. It has that node in it, and each of its members has accepted the proposal.
pub proof fn confirmations_are_backed(federation: Federation, id: Chapter) {
  claim if federation.nodes[id].confirmation is some(held) {
    is_quorum(federation.council.trust, held.quorum)
      and held.quorum.has(id)
      and every member: Chapter {
        if held.quorum.has(member) { federation.nodes[member].stance().accepted == held.proposal }
      }
  }
}

pub fn Federation.new(council: Council) -> Federation {
  claim result.council == council
  claim every id: Chapter { result.nodes[id].stance() == Stance {} }

  Federation {
    council,
    nodes: List.filled_by(max_chapters, id => Node(id, council.trust.slices[id])),
  }
}

pub fn Federation.vote(edit self, id: Chapter, proposal: Proposal) { @nodes[id].vote(proposal) }

pub fn Federation.try_accept(edit self, id: Chapter) -> Acceptance? {
  claim (result is not none) == can_accept(old @nodes[id]) and not can_accept(@nodes[id])
  claim if result is none { identical(self, old self) }
  claim if result is some(made) { has_real_grounds(old self, id, made.proposal, made.grounds) }
  claim @nodes[id].stance().vote == (old @nodes[id]).stance().vote
    and @nodes[id].stance().accepted == (result?.proposal else (old @nodes[id]).stance().accepted)
    and @nodes[id].confirmation == (old @nodes[id]).confirmation
  claim agree_apart_from(id, self, old self)

  spec before = self
  acceptance = @nodes[id].try_accept()
  if acceptance is some(made) {
    proof grounds_are_real(before, id, made.proposal, made.grounds)
    proof grounds_go_back_to_a_quorum(before, id, made.proposal, made.grounds)
  }

  acceptance
}

pub fn Federation.try_confirm(edit self, id: Chapter) -> Confirmation? {
  claim (result is not none) == can_confirm(old @nodes[id]) and not can_confirm(@nodes[id])
  claim if result is none { identical(self, old self) }
  claim if result is some(made) {
    is_least_quorum_for(@council.trust, id, made.quorum)
      and have_all_accepted(@nodes, made.quorum, made.proposal)
  }

  claim @nodes[id].confirmation == (result else (old @nodes[id]).confirmation)
    and @nodes[id].view == (old @nodes[id]).view
  claim agree_apart_from(id, self, old self)

  confirmation = @nodes[id].try_confirm()
  if confirmation is some(made) {
    proof least_quorums_are_real(self, id, made.quorum)
  }

  confirmation
}

pub fn Federation.send(edit self, from: Chapter, to: Chapter, due: Int) {
  // The packet says all that the sender has to say.
  claim @in_flight.last() is some(packet)
    and @in_flight == old @in_flight + [packet]
    and packet.to == to
    and packet.due == due
    and packet.message.from == from
    and packet.message.slices == @council.trust.slices[from]
    and packet.message.stance == @nodes[from].stance()
  claim every running: Group {
    if is_at_rest(old self, running) and running.has(from) { is_at_rest(self, running) }
  }

  @in_flight.push(Packet { to, due, message: @nodes[from].message() })
}

// Takes a packet out of the network and hands it to its node.
pub fn Federation.deliver(edit self, at: Size) {
  require at < @in_flight.size
  spec sent = old @in_flight[at]
  claim @in_flight == (old @in_flight).without(at)
  claim grows_to(sent.message.stance, @nodes[sent.to].view.stances[sent.message.from])
  claim @nodes[sent.to].stance() == (old @nodes)[sent.to].stance()
    and @nodes[sent.to].confirmation == (old @nodes)[sent.to].confirmation
  claim agree_apart_from(sent.to, self, old self)
  claim every running: Group {
    if is_at_rest(old self, running) { is_at_rest(self, running) }
  }

  packet = @in_flight.remove(at)
  @nodes[packet.to].hear(packet.message)
  proof slices_alone_are_no_news(old self, self, packet.to)
}

pub fn Federation.drop(edit self, at: Size) {
  require at < @in_flight.size
  claim @in_flight == (old @in_flight).without(at)
  claim every running: Group {
    if is_at_rest(old self, running) { is_at_rest(self, running) }
  }

  _ = @in_flight.remove(at)
}
