import ./group { max_chapters }
import ./helpers { three_of_four, trust_from_model }
import ./model

const proposal_count = 3

data Ballot { slices: model.Slices, council: Council, votes: Votes }

// Sound trust, and votes that lean toward one proposal so that it often has a quorum.
fn random_ballot(edit rng: random.Rng) -> Ballot {
  loop {
    slices = model.random_slices(edit rng)
    council = Council(trust_from_model(slices)) catch _ { continue }
    var votes: Votes = [none; max_chapters]
    favorite = rng.below(proposal_count)
    for id in 0..slices.size {
      choice = if rng.chance(0.75) { favorite } else { rng.below(proposal_count + 1) }
      if choice < proposal_count { votes[id] = choice }
    }

    return Ballot { slices, council, votes }
  }
}

fn Ballot.voters(self, proposal: Int) -> List<Int> {
  model.everyone(@slices).filter(id => @votes[id] == proposal)
}

fn Run.confirmers(self, proposal: Int) -> List<Int> {
  @federation.nodes
    .filter(node => node.confirmation?.proposal == proposal)
    .map(node => Int(node.id))
}

fn unanimous() -> Votes { [0; max_chapters] }

test "with no crashes, everyone confirms what a quorum voted for, and nothing else" (
  seed: Int,
  loss: Loss,
) {
  var rng = random.new(seed)
  ballot = random_ballot(edit rng)
  finished = run(ballot.council, ballot.votes, Faults { loss }, rng)
  for proposal in 0..proposal_count {
    has_won = not model.largest_quorum(ballot.slices, ballot.voters(proposal)).is_empty()
    expect finished.confirmers(proposal) == if has_won { model.everyone(ballot.slices) } else { [] }
  }

  for node in finished.federation.nodes {
    held = node.confirmation else continue
    expect model.is_quorum(ballot.slices, held.quorum.members().map(id => Int(id)))
  }
}

test "about as many messages are lost as was asked for" {
  council = Council(three_of_four())
  expect run(council, unanimous(), Faults { loss: 0 }, random.new(1)).lost == 0
  stormy = run(council, unanimous(), Faults { loss: 99 }, random.new(1))
  expect stormy.confirmers(0) == [0, 1, 2, 3]
  expect 98 * stormy.sent < 100 * stormy.lost < 100 * stormy.sent
}

test "a seed repeats its run, and another seed gives another" {
  council = Council(three_of_four())
  runs =
    [1, 1, 2].map(seed => run(council, unanimous(), Faults { loss: 50 }, random.new(seed)).events)
  expect runs[0] == runs[1] and runs[0] != runs[2]
}
