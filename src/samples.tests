// Makes random councils for the tests, each as the text of a file and as what that text means.
import random
import ./model

// `votes` has the proposal that each chapter votes for, if it doesn't abstain.
pub data Question {
  title: Text,
  proposals: List<Text>,
  votes: List<Text?>,
  fallbacks: List<Fallback>,
}

pub data Fallback { proposal: Text, willing: List<Int> }

pub data Sample {
  names: List<Text>,
  slices: model.Slices,
  questions: List<Question> = [],
  text: Text = "",
}

const chapter_names: List<Text> = [
  "alps", "baltic", "coast", "delta", "east", "fjords", "glen", "Hérault", "isles", "isles2",
]

pub fn random_sample(edit rng: random.Rng) -> Sample {
  drawn = model.random_slices(edit rng)
  var names = copy chapter_names
  rng.shuffle(edit names)
  names.truncate(drawn.size)
  var sample = Sample { names, slices: [] }
  for own in drawn { sample.add_chapter(own, edit rng) }
  for _ in 0..rng.between(1, 3) { sample.add_question(0.7, edit rng) }

  // This one is usually split, so that its fallbacks are reached.
  sample.add_question(0.1, edit rng)
  sample
}

// Any majority of this council is a quorum, so crashes often leave its one question half accepted.
pub fn majority_sample(edit rng: random.Rng) -> Sample {
  var sample = Sample { names: chapter_names[..rng.between(3, 5)], slices: [] }
  everyone = List.filled_by(sample.names.size, id => id)
  for id, name in sample.names {
    peers = everyone.filter(peer => peer != id)
    sample.slices.push(picks(peers, everyone.size / 2))
    sample.text.add("chapter {name}: {everyone.size / 2} of {sample.spaced(peers)}\n")
  }

  sample.add_question(0.3, edit rng, unanimity: 0.7)
  sample
}

// Some of the lists of peers become a slice each, and the rest the pool of an `N of`.
fn Sample.add_chapter(edit self, lists: [List<Int>], edit rng: random.Rng) {
  id = @slices.size
  var own = List<List<Int>>(), written = List<Text>()
  for peers in lists {
    if peers.is_empty() {
      own.push([])
      written.push(@names[id])
    } else if rng.chance(0.25) {
      needed = rng.between(max(peers.size - 2, 1), peers.size)
      own.append(picks(peers, needed))
      written.push("{needed} of {@spaced(peers)}")
    } else {
      own.push(peers)
      written.push(@spaced(peers))
    }
  }

  @slices.push(own)
  @text.add("chapter {@names[id]}: {written.join(" | ")}\n")
}

// Lists each way to pick that many of the pool.
fn picks(pool: [Int], count: Int) -> List<List<Int>> {
  if count == 0 { return [[]] }
  first = pool.first() else return []
  picks(pool[1..], count - 1).map(rest => [first] + rest) + picks(pool[1..], count)
}

// `lean` is how strongly the votes lean toward one proposal, so that it has a quorum. `unanimity`
// is the chance that a fallback is made to list everyone.
fn Sample.add_question(edit self, lean: F64, edit rng: random.Rng, unanimity: F64 = 0.2) {
  number = @questions.size
  proposals = List.filled_by(rng.between(1, 3), at => "tag:{number}={at}")
  favorite = rng.below(proposals.size)
  var votes = List<Text?>()
  for _ in @names {
    choice = if rng.chance(lean) { favorite } else { rng.below(proposals.size + 1) }
    votes.push(if choice < proposals.size { proposals[choice] } else { none })
  }

  title = "Which tag {9 - number}?"
  @text.add("question {title}\n")
  for proposal in proposals {
    voters = model.everyone(@slices).filter(id => votes[id] == proposal)
    @text.add("proposal {proposal}: {@spaced(voters)}\n")
  }

  fallbacks = @random_fallbacks(proposals, votes, unanimity, edit rng)
  for fallback in fallbacks {
    @text.add("fallback {fallback.proposal}: {@spaced(fallback.willing)}\n")
  }

  @questions.push(Question { title, proposals, votes, fallbacks })
}

fn Sample.random_fallbacks(
  self,
  proposals: [Text],
  votes: [Text?],
  unanimity: F64,
  edit rng: random.Rng,
) -> List<Fallback> {
  var fallbacks = List<Fallback>()
  for proposal in proposals {
    if rng.chance(0.3) { continue }
    support = rng.float()
    is_unanimous = rng.chance(unanimity)
    willing = model.everyone(@slices).filter(id => {
      rng.chance(support) or (is_unanimous and votes[id] != proposal)
    })

    fallbacks.push(Fallback { proposal, willing })
  }

  rng.shuffle(edit fallbacks)
  fallbacks
}

fn Sample.spaced(self, chapters: [Int]) -> Text { chapters.map(id => @names[id]).join(" ") }
