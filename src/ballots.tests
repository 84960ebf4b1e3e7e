import ./group { Group }
import ./helpers { confirmed, crashing }
import ./simulation { Loss }

// Any three of these four chapters are a quorum.
const four = """
  chapter a: 2 of b c d
  chapter b: 2 of a c d
  chapter c: 2 of a b d
  chapter d: 2 of a b c
  question Q

  """

fn first_ballot(lines: Str, faults: Faults = Faults {}) -> Ballots {
  parsed = agenda.parse(four + lines)
  Ballots(Council(parsed.trust), parsed.questions["Q"], faults, random.new(1))
}

test "fallbacks are held in turn, until one is confirmed" {
  var ballots = first_ballot("""
    proposal x: a b
    proposal y: c d
    proposal z:
    fallback z: a d
    fallback y: b
    fallback x: c d
    """)
  settled = ballots.latest.tick
  expect not ballots.is_at_last() and ballots.take_fallback() == :held(2)
  expect ballots.number == 2 and ballots.latest.start == settled + 1
  expect confirmed(ballots.latest.federation) == [none, none, none, none]
  expect not ballots.is_at_last() and ballots.take_fallback() == :held(1)
  expect ballots.number == 3 and confirmed(ballots.latest.federation) == [1, 1, 1, 1]
  expect ballots.is_at_last() and ballots.take_fallback() is none
}

test "an ordinary fallback is skipped while another proposal is in doubt, but not while its own is" {
  lines = "proposal x: a b\nproposal y: c\nfallback y: a b\nfallback x: c"
  var ballots = first_ballot(lines, crashing([(3, 0)]))
  expect ballots.take_fallback()
    == :skipped(1, :in_doubt(Doubt { proposal: 0, quorum: Group.of([0, 1, 3]) }))
  expect ballots.number == 1 and not ballots.is_at_last()
  expect ballots.take_fallback() == :held(0)
    and confirmed(ballots.latest.federation) == [0, 0, 0, none]
}

test "a later crash doesn't put an earlier ballot's proposal in doubt" {
  lines = "proposal x: a b\nproposal y: c\nproposal z:\nfallback z:\nfallback y: a b"
  settled = first_ballot(lines).latest.tick
  var ballots = first_ballot(lines, crashing([(3, settled + 1)]))
  expect ballots.take_fallback() == :held(2) and not ballots.latest.running.has(3)
  expect ballots.take_fallback() == :held(1)
    and confirmed(ballots.latest.federation) == [1, 1, 1, none]
}

test "whoever crashes and whenever, only one proposal is ever accepted" (seed: Int, loss: Loss) {
  var rng = random.new(seed)
  crashes = List.filled_by(rng.between(1, 2), _ => (Chapter(rng.below(4)), rng.below(20)))

  // Each of these would be confirmed if it had a ballot to itself.
  first_voters = rng.choice(["a b", "a b c"]) else panic("no voters")
  var ballots = first_ballot(
    "proposal x: {first_voters}\nproposal y:\nproposal z:\nfallback y: b c d\nfallback z: a b c d",
    crashing(crashes, loss),
  )
  var accepted = Set<Proposal>()
  loop {
    accepted.extend(ballots.latest.federation.nodes.filter_map(node => node.stance().accepted))
    if ballots.take_fallback() is none { break }
  }

  expect accepted.size <= 1
}

test "a fallback is unanimous if its line and its proposal's list everyone between them" {
  line = each("a b c d", "a b d")
  var ballots =
    first_ballot("proposal x: a b\nproposal y: c\nfallback y: {line}", crashing([(3, 0)]))
  expect not ballots.is_at_last() and ballots.take_fallback() == :held(1)
  expect confirmed(ballots.latest.federation) == [1, 1, 1, none]
}

test "one missing chapter makes a fallback ordinary, even if it abstained or has crashed" {
  line = each("b c d", "a b d", "a b c")
  var ballots = first_ballot("proposal x: a b\nproposal y:\nfallback y: {line}", crashing([(3, 0)]))
  expect ballots.is_at_last()
  expect ballots.take_fallback()
    == :skipped(1, :in_doubt(Doubt { proposal: 0, quorum: Group.of([0, 1, 3]) }))
}

test "a stuck unanimous ballot clears no doubt, and its own takes its place in the file's order" {
  lines = """
    proposal x:
    proposal y: a b
    proposal z:
    fallback x: a b c d
    fallback z: a
    fallback y: c
    """
  settled = first_ballot(lines, crashing([(3, 0)])).latest.tick
  var ballots = first_ballot(lines, crashing([(3, 0), (2, settled + 1)]))
  about_x = Doubt { proposal: 0, quorum: Group.of([0, 1, 2]) }
  about_y = Doubt { proposal: 1, quorum: Group.of([0, 1, 3]) }
  expect ballots.take_fallback() == :held(0) and ballots.doubts == [about_x, about_y]
  expect ballots.take_fallback() == :skipped(2, :in_doubt(about_x))
  expect ballots.take_fallback() == :skipped(1, :in_doubt(about_x))
}

// Few runs leave an acceptance unconfirmed, so this tries enough to meet each kind of outcome.
test "a unanimous fallback is skipped just when a rival was accepted, whatever its ballot would do" {
  lines = "proposal x: a b c\nproposal y:\nproposal z:\nfallback y: a b c d\nfallback z: a b c d"
  var outcomes = Set<(Bool, Bool)>()
  for seed in 0..500 {
    var rng = random.new(seed)
    loss = rng.below(80)
    faults = crashing([(rng.below(4), rng.below(12)), (rng.below(4), rng.below(60))], loss)
    var ballots = first_ballot(lines, faults)
    var is_any_accepted = traces_an_acceptance(ballots.latest)
    for proposal in 1..=2 {
      votes: Votes = [proposal; max_chapters]
      start = ballots.latest.tick + 1
      alone = simulation.run(ballots.latest.federation.council, votes, faults, random.new(1), start)
      turn = ballots.take_fallback() else break
      expect (turn is :skipped(_, _)) == is_any_accepted
      _ = outcomes.add((is_any_accepted, traces_an_acceptance(alone)))
      if traces_an_acceptance(ballots.latest) { is_any_accepted = true }
    }
  }

  expect outcomes.size == 4
}

fn traces_an_acceptance(run: Run) -> Bool {
  run.history.events.any(event => event.action is :accepted(_))
}
