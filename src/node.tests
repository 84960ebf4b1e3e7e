import random
import ./helpers { three_of_four, trust_from_model }
import ./model

const sett: Proposal = 0
const cobblestone: Proposal = 1

fn first_node(vote: Proposal?) -> Node {
  var node = Node(0, three_of_four().slices[0])
  if vote is some(proposal) { node.vote(proposal) }
  node
}

fn Node.hear_from(edit self, from: Chapter, stance: Stance) {
  @hear(Message { from, slices: three_of_four().slices[from], stance })
}

test "a node accepts once a quorum has voted with it, and confirms once a quorum has accepted" {
  var node = first_node(sett)
  node.hear_from(1, Stance { vote: sett })
  node.hear_from(2, Stance { vote: cobblestone })
  expect node.try_accept() is none

  node.hear_from(3, Stance { vote: sett })
  expect node.try_accept() == Acceptance { proposal: sett, grounds: :quorum(Group.of([0, 1, 3])) }
  node.hear_from(1, Stance { vote: sett, accepted: sett })
  expect node.try_confirm() is none

  node.hear_from(2, Stance { vote: cobblestone, accepted: sett })
  expect node.try_confirm() == Confirmation { proposal: sett, quorum: Group.of([0, 1, 2]) }
  expect node.try_accept() is none and node.try_confirm() is none
}

test "a node comes round when a blocking set accepts, but not when it only votes" {
  var node = first_node(each(cobblestone, none))
  for peer in 1..4 { node.hear_from(peer, Stance { vote: sett }) }
  node.hear_from(1, Stance { vote: sett, accepted: sett })
  expect node.try_accept() is none

  node.hear_from(2, Stance { vote: sett, accepted: sett })
  expect node.try_accept() == Acceptance { proposal: sett, grounds: :blocking(Group.of([1, 2])) }
}

test "a blocking set is those that were heard to accept, trimmed from last to first" (seed: Int) {
  var rng = random.new(seed)
  slices = model.random_slices(edit rng)
  trust = trust_from_model(slices)
  for id in model.everyone(slices) {
    var node = Node(id, trust.slices[id]), heard = List<Int>()
    for from in model.everyone(slices).filter(peer => peer != id) {
      stance = if rng.chance(0.75) { Stance { accepted: sett } } else { Stance { vote: sett } }
      if stance.accepted == sett { heard.push(from) }
      node.hear(Message { from, slices: trust.slices[from], stance })
    }

    if model.blocks(slices, id, heard) {
      group = Group.of(model.trimmed_blockers(slices, id, heard).map(peer => Chapter(peer)))
      expect node.try_accept() == Acceptance { proposal: sett, grounds: :blocking(group) }
    } else {
      expect node.try_accept() is none
    }
  }
}

test "the node's own slice isn't enough if a peer in it needs someone else" {
  var node = first_node(sett)
  node.hear_from(1, Stance { vote: sett })
  node.hear(Message { from: 2, slices: [Group.of([2, 3])], stance: Stance { vote: sett } })
  expect node.try_accept() is none
}

test "a message that was overtaken undoes nothing" {
  var node = first_node(sett)
  node.hear_from(1, Stance { vote: sett, accepted: sett })
  node.hear_from(1, each(Stance { vote: sett }, Stance {}))
  expect node.view.stances[1] == Stance { vote: sett, accepted: sett }
}

test "a node votes once, and not after it has accepted" {
  var voter = first_node(sett), abstainer = first_node(none)
  voter.vote(cobblestone)
  expect voter.stance() == Stance { vote: sett }

  for peer in 1..3 { abstainer.hear_from(peer, Stance { accepted: sett }) }
  _ = abstainer.try_accept()
  abstainer.vote(cobblestone)
  expect abstainer.stance() == Stance { accepted: sett }
}
