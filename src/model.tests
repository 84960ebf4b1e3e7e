// A plain model of federated voting, with no network, for the tests to compare with. It works on
// lists of numbers and calls none of the program's code.
import random

// Each chapter's slices, as lists of peers.
pub type Slices = List<List<List<Int>>>

pub fn random_slices(edit rng: random.Rng) -> Slices {
  count = rng.between(1, 10)
  density = 0.15 + 0.6 * rng.float()
  var chapters = Slices()
  for _ in 0..count {
    var slices = List<List<Int>>()
    for _ in 0..rng.between(1, 4) {
      var peers = List<Int>()
      for peer in 0..count {
        if rng.chance(density) { peers.push(peer) }
      }

      slices.push(peers)
    }

    chapters.push(slices)
  }

  chapters
}

pub fn everyone(slices: Slices) -> List<Int> { List.filled_by(slices.size, id => id) }

// Drops the members that have no slice among the rest, until all that are left have one.
pub fn largest_quorum(slices: Slices, candidates: [Int]) -> List<Int> {
  kept = candidates.filter(id => slices[id].any(peers => peers.all(peer => candidates.has(peer))))
  if kept.size == candidates.size { kept } else { largest_quorum(slices, kept) }
}

pub fn is_quorum(slices: Slices, members: [Int]) -> Bool {
  not members.is_empty() and largest_quorum(slices, members) == members
}

// A quorum that has the chapters of `around`, and couldn't keep them if any other member left.
pub fn is_least_quorum(slices: Slices, members: [Int], around: [Int]) -> Bool {
  is_quorum(slices, members) and around.all(id => members.has(id)) and members.all(leaver => {
    rest = largest_quorum(slices, members.filter(id => id != leaver))
    rest.is_empty() or not around.all(id => rest.has(id))
  })
}

// Each of the chapter's slices has a peer in the group.
pub fn blocks(slices: Slices, id: Int, group: [Int]) -> Bool {
  slices[id].all(peers => peers.any(peer => group.has(peer)))
}

// Goes through the group from its last member to its first, and leaves out each one without which
// the rest still block the chapter.
pub fn trimmed_blockers(slices: Slices, id: Int, group: [Int]) -> List<Int> {
  var kept = copy group
  for leaver in group.sorted().reversed() {
    rest = kept.filter(peer => peer != leaver)
    if blocks(slices, id, rest) { kept = rest }
  }

  kept
}

// Tries each way to put the chapters in two rooms.
pub fn has_disjoint_quorums(slices: Slices) -> Bool {
  for rooms in 0..1 << slices.size {
    has_quorum = [0, 1].all(room => {
      not largest_quorum(slices, everyone(slices).filter(id => (rooms >> id) & 1 == room))
        .is_empty()
    })

    if has_quorum { return true }
  }

  false
}

// Who confirms the proposal, if those in `running` hear all that each other says, and the rest
// never speak.
pub fn confirmers(slices: Slices, running: [Int], voters: [Int]) -> List<Int> {
  var accepted = List<Int>()
  loop {
    backed = largest_quorum(slices, running.filter(id => voters.has(id) or accepted.has(id)))
    next = running.filter(id => {
      accepted.has(id) or backed.has(id) or blocks(slices, id, accepted)
    })

    if next == accepted { return largest_quorum(slices, accepted) }
    accepted = next
  }
}
