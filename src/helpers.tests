// Builds trust setups and faults for the tests, and reads off their results.
import ./federation { Federation }
import ./group { Chapter, Group }
import ./model
import ./node { Proposal }
import ./simulation { Faults, Loss }
import ./trust { Trust }

// Takes each chapter's slices, as lists of peers.
pub fn trust_of(chapters: List<List<List<Chapter>>>) -> Trust {
  var trust = Trust.empty()
  for chapter, slices in chapters {
    trust.slices[chapter] = slices.map(peers => Group.of(peers).plus(chapter))
  }

  trust
}

// Four chapters, each of which trusts any two of the other three.
pub fn three_of_four() -> Trust {
  trust_of([
    [[1, 2], [1, 3], [2, 3]],
    [[0, 2], [0, 3], [2, 3]],
    [[0, 1], [0, 3], [1, 3]],
    [[0, 1], [0, 2], [1, 2]],
  ])
}

// Turns the model's slices into the program's.
pub fn trust_from_model(slices: model.Slices) -> Trust {
  trust_of(slices.map(own => own.map(peers => peers.map(peer => Chapter(peer)))))
}

// Takes each chapter that crashes, with its tick.
pub fn crashing(crashes: [(Chapter, Int)], loss: Loss = 0) -> Faults {
  var faults = Faults { loss }
  for (id, tick) in crashes { faults.crash_ticks[id] = tick }
  faults
}

// What each of the council's chapters has confirmed.
pub fn confirmed(federation: Federation) -> List<Proposal?> {
  federation.nodes
    .filter(node => federation.council.trust.has_chapter(node.id))
    .map(node => node.confirmation?.proposal)
}
