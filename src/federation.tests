import ./helpers { confirmed, three_of_four }

fn voted(votes: [Proposal]) -> Federation {
  var federation = Federation(Council(three_of_four()))
  for id in 0..votes.size { federation.vote(id, votes[id]) }
  federation
}

// Each chapter in the group hears from the others in it, and then acts on that.
fn Federation.meet(edit self, group: [Chapter]) {
  for from in group {
    for to in group { @send(from, to, 0) }
  }

  while not @in_flight.is_empty() { @deliver(@in_flight.size - 1) }
  for id in group {
    _ = @try_accept(id)
    _ = @try_confirm(id)
  }
}

test "three confirm while the fourth is cut off, and it comes round later" {
  var federation = voted([7, 7, 7, 8])
  federation.meet([0, 1, 2])
  expect confirmed(federation) == [none, none, none, none]
  federation.meet([0, 1, 2])
  expect confirmed(federation) == [7, 7, 7, none]
  federation.meet([1, 2, 3])
  expect federation.nodes[3].confirmation
    == Confirmation { proposal: 7, quorum: Group.of([1, 2, 3]) }
}

test "a tie confirms nothing" {
  var federation = voted([7, 7, 8, 8])
  for _ in 0..3 { federation.meet([0, 1, 2, 3]) }
  expect confirmed(federation) == [none, none, none, none]
}

test "a dropped packet isn't heard" {
  var federation = voted([7, 7, 7, 7])
  federation.send(0, 1, 0)
  federation.drop(0)
  expect federation.in_flight.is_empty() and federation.nodes[1].view.stances[0] == Stance {}
}
