import random
import ./council { Council }
import ./group { max_chapters }
import ./helpers { crashing, three_of_four }
import ./node { Votes }

// Any three of the four chapters are a quorum. Those in `crashed` are down from the start.
fn ballot_of_four(cast: [Proposal?], crashed: [Chapter], start: Int = 0) -> Run {
  var votes: Votes = [none; max_chapters]
  for id, vote in cast { votes[id] = vote }
  faults = crashing(crashed.map(id => (id, 0)))
  simulation.run(Council(three_of_four()), votes, faults, random.new(1), start)
}

test "a split vote with no crash leaves nothing in doubt" {
  expect doubts_after(ballot_of_four([0, 0, 1, 1], []), 0, 2) == []
}

test "a chapter that crashed, in this ballot or before it, may have voted for anything" {
  finished = ballot_of_four([1, 0, 1, 0], [3], each(0, 7))
  expect doubts_after(finished, 0, 2) == [Doubt { proposal: 1, quorum: Group.of([0, 2, 3]) }]
}

test "several proposals can be in doubt, but only those that were on the ballot" {
  finished = ballot_of_four([2, 0], [2, 3])
  last = Doubt { proposal: 2, quorum: Group.of([0, 2, 3]) }
  expect doubts_after(finished, 0, 3) == [Doubt { proposal: 0, quorum: Group.of([1, 2, 3]) }, last]
  expect doubts_after(finished, 2, 3) == [last]
}

test "if a whole quorum has crashed, even a proposal with no voters is in doubt" {
  expect doubts_after(ballot_of_four([], [0, 1, 2, 3]), 0, 1)
    == [Doubt { proposal: 0, quorum: Group.of([0, 1, 2]) }]
}

test "the first two doubts tell any fallback its first rival" (proposals: List<u8>) {
  // The quorums only serve to tell one proposal's doubts apart.
  doubts = proposals.map(n => Doubt { proposal: n % 5, quorum: Group { bits: n } })
  own = each(0..5)
  expect first_two(doubts).size <= 2
  expect first_two(doubts).first_where(doubt => doubt.proposal != own)
    == doubts.sorted_by(doubt => doubt.proposal).first_where(doubt => doubt.proposal != own)
}
