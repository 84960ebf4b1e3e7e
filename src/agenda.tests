import random
import ./helpers { three_of_four, trust_from_model, trust_of }
import ./samples { random_sample }

fn complaint(text: Str) -> Text {
  _ = parse(text) catch e { return e.message() }
  "no complaint"
}

test "a chapter is in its own slices, which may name later chapters" {
  agenda =
    parse("\u{feff}# Comment\r\n\r\nchapter a: b Québec | b|b a\n chapter\tb : b\nchapter Québec:a")
  expect agenda.names == ["a", "b", "Québec"]
  expect agenda.trust == trust_of([[[1, 2], [1]], [[]], [[0]]])
}

test "a threshold stands for each way to pick that many" {
  agenda = parse("""
    chapter a: 2 of b c d
    chapter b: 2 of a c d
    chapter c: 2 of a b d
    chapter d: 2 of a b c
    """)
  expect agenda.trust == three_of_four()
}

test "there may be ten chapters, but not eleven" {
  lines = List.filled_by(11, n => "chapter c{n}: c0")
  expect parse(lines[..10].join("\n")).names.size == 10
  expect complaint(lines.join("\n")) == "line 11: there can't be more than 10 chapters"
}

test "a mistake in the chapters is reported with its line" {
  expect complaint("# Nothing\n") == "there are no chapters"
  expect complaint("\nchapters a: a")
    == "line 2: expected 'chapter', 'question', 'proposal' or 'fallback'"
  expect complaint("chapter a: b") == "line 1: there's no chapter called b"
  expect complaint("chapter a: a\nchapter a: a") == "line 2: there's already a chapter called a"
  expect complaint("chapter a: a a") == "line 1: a is listed twice"
  expect parse(each("chapter", "chapter a")) fails :at_line(1, :no_colon)
  expect parse("chapter : a") fails :at_line(1, :blank_name)
  expect complaint(each("chapter a", "chapter : a"))
    == "line 1: expected a name, a colon and then chapters"
  expect parse(each("chapter a:", "chapter a: a |")) fails :at_line(1, :empty_slice)
  expect parse("chapter a\u{1b}: a") fails :at_line(1, :unprintable)
}

test "a mistyped chapter line is blamed, and not an earlier line that names the chapter" {
  text = """
    # Each goes along with the other two.
    chapter alps: baltic coast
    chapter baltic: alps coast
    {each("chaper coast:", "Chapter coast:", "coast:")} alps baltic
    """
  expect complaint(text) == "line 4: expected 'chapter', 'question', 'proposal' or 'fallback'"
}

test "an unknown word doesn't hide an earlier mistake that it can't have caused" {
  expect complaint("chapter a: a a\nchaper b: a") == "line 1: a is listed twice"
}

test "a mistake in naming a chapter, or an unprintable character, is blamed before any other" {
  above = each("chapter a: b", "chapter a: a a", "chaper a: a", "proposal x:")
  expect parse("{above}\nchapter 2nd: a\n# \u{1b}") fails :at_line(2, :bad_name("2nd"))
  expect parse("{above}\n# \u{1b}\nchapter 2nd: a") fails :at_line(2, :unprintable)
}

test "a line's own mistake is blamed before its lack of a question, and that before no chapters" {
  keyword = each("proposal", "fallback")
  expect parse("chapter a: a\n{keyword} x") fails :at_line(2, :bad_proposal)
  expect parse("chapter a: a\n{keyword} x: b") fails :at_line(2, :unknown_chapter("b"))
  expect parse("proposal -:") fails :at_line(1, :no_question)
  expect parse("fallback x:") fails :at_line(1, :unknown_proposal("x"))
}

test "a comment can't hide a chapter behind a lone carriage return" {
  expect complaint("chapter a: a\n# New this year\rchapter b: b")
    == "line 2: there's a character that can't be printed"
}

// The first six break a line in some editors. The others hide or reorder text on a screen.
test "no kind of line may have a character that changes how the file looks" {
  mark = each("\r", "\u{b}", "\u{c}", "\u{85}", "\u{2028}", "\u{2029}", "\u{1b}", "\u{202e}")
  text = "# Note\nchapter a: a\r\n\nquestion Q \n\r\n  # Note\r\n\t\nproposal x: a\nfallback x:"
  cut = each(0..=text.size)
  (above, below) = (text[..cut], text[cut..])
  marked = "{above}{mark}{below}"
  if mark == "\r" and below.starts_with("\n") and not above.ends_with("\r") {
    expect parse(marked) == parse(text)
  } else {
    expect parse(marked) fails :at_line(number, :unprintable) and number == above.count("\n") + 1
  }
}

test "a name can't be mistaken for other syntax" {
  expect parse("chapter {each("2nd", "a b", "a:b", "a|b", "a@b")}: a") fails :at_line(
    1,
    :bad_name(_),
  )
}

test "a threshold has to be one that can be met" {
  alternative = each("0 of a", "2 of a", "1 a", "1", "1x of a", "99999999999999999999 of a")
  expect parse("chapter a: {alternative}") fails :at_line(1, :bad_threshold)
}

const sample = "chapter a: b | 1 of a b\nchapter b: a\nquestion Q\nproposal x=y: a\n"

test "a proposal belongs to the question above it, and may have colons or no voters" {
  agenda = parse(sample + "proposal z:\nquestion Which: left?\nproposal colour:left=#fff: b a")
  expect agenda.questions.keys() == ["Q", "Which: left?"]
  expect agenda.questions["Q"].proposals == ["x=y", "z"]
  expect agenda.questions["Q"].votes[..3] == [0, none, none]
  expect agenda.questions["Which: left?"].proposals == ["colour:left=#fff"]
  expect agenda.questions["Which: left?"].votes[..3] == [0, 0, none]
}

test "a mistake in the questions is reported with its line" {
  expect complaint(sample + "proposal z: b a") == "line 5: a has already voted on this question"
  expect complaint(sample + "proposal x=y: b")
    == "line 5: x=y is already proposed for this question"
  expect parse(sample + "proposal z: c") fails :at_line(5, :unknown_chapter("c"))
  expect parse(sample + "question Q") fails :at_line(5, :repeated_question)
  expect parse(sample + "question ") fails :at_line(5, :no_title)
  expect parse(sample + "proposal {each("", ":", ": b", "z:b")}") fails :at_line(5, :bad_proposal)
  expect parse("chapter a: a\nproposal x: a") fails :at_line(2, :no_question)
}

test "a second colon doesn't turn the voters into part of the proposal" {
  expect complaint(sample + "question R\nproposal x: a  # absent: b")
    == "line 6: there's no chapter called #"
  expect complaint(sample + "question R\nproposal x: a b:")
    == "line 6: there's no chapter called b:"
}

test "the end of a tag isn't taken for a voter" {
  expect complaint("chapter fr: fr\nquestion Q\nproposal name:fr")
    == "line 3: expected a proposal, a colon, a space and then its voters"
}

test "a question can't be asked again with a no-break space after its title" {
  expect parse(sample + "question Q\u{a0}") fails :at_line(5, :repeated_question)
}

test "an accent that's typed as two characters doesn't make a new proposal or chapter" {
  proposals = "proposal caf\u{e9}:\nproposal cafe\u{301}: b"
  expect parse(sample + proposals) fails :at_line(6, :repeated_proposal(_))
  chapters = "chapter \u{e9}: a\nchapter e\u{301}: a"
  expect parse(sample + chapters) fails :at_line(6, :repeated_chapter(_))
}

test "a proposal can't be called what's printed for no vote" {
  expect complaint(sample + "proposal -: b")
    == "line 5: a proposal can't be called -, which stands for no vote"
}

test "fallbacks keep the file's order, may list nobody, and may share chapters" {
  agenda = parse(
    sample + """
      proposal side:left=z:
      fallback side:left=z: b a
      proposal w: b
      fallback w:
      fallback x=y: b
      question R
      proposal x=y:
      fallback x=y: a
      """
  )
  expect agenda.questions["Q"].fallbacks == [
    Fallback { proposal: 1, willing: Group.of([0, 1]) },
    Fallback { proposal: 2, willing: Group {} },
    Fallback { proposal: 0, willing: Group.of([1]) },
  ]
  expect agenda.questions["Q"].votes[..2] == [0, 2]
  expect agenda.questions["R"].fallbacks == [Fallback { proposal: 0, willing: Group.of([0]) }]
}

test "a fallback has to name a proposal that's above it, under its own question" {
  expect complaint(sample + "fallback z: b\nproposal z:")
    == "line 5: z isn't proposed above this line, under the same question"
  expect parse(sample + "question R\nfallback x=y: b") fails :at_line(6, :unknown_proposal("x=y"))
  expect parse("chapter a: a\nfallback x: a") fails :at_line(2, :unknown_proposal("x"))
}

test "a fallback's proposal has to be typed the same way" {
  start = sample + "proposal le caf\u{e9}:\nfallback"
  expect parse("{start} le caf\u{e9}: a") succeeds
  name = each("le cafe\u{301}", "le  caf\u{e9}", "le caf\u{e9}\u{200b}", "Le caf\u{e9}")
  expect parse("{start} {name}: a") fails :at_line(6, :unknown_proposal(_))
}

test "a mistake in a fallback is reported with its line" {
  expect complaint(sample + "fallback x=y:\nfallback x=y: b")
    == "line 6: there's already a fallback for x=y"
  expect parse(sample + "fallback x=y: c") fails :at_line(5, :unknown_chapter("c"))
  expect parse(sample + "fallback x=y: b b") fails :at_line(5, :listed_twice("b"))
  expect parse(sample + "fallback {each("", ": b", "x=y", "x=y:b")}") fails :at_line(
    5,
    :bad_proposal,
  )
}

// Each row has ways to type one word, and no two rows read the same.
const spellings: List<List<Text>> = [
  ["H\u{e9}rault", "He\u{301}rault", "H\u{e9}\u{ad}rault", "He\u{200d}\u{301}rault"],
  ["Herault", "Her\u{200b}ault", "\u{feff}Herault"],
  ["herault", "herault\u{2060}"],
  ["Vi\u{1ec7}t", "Vie\u{323}\u{302}t", "Vie\u{302}\u{323}t"],
  ["m\u{b2}", "m\u{b2}\u{fe0f}"],
  ["m2"],
]

// Types the words of those rows, in any of their spellings and with any of the gaps between them.
fn typed(rows: [Int], gaps: [Text], edit rng: random.Rng) -> Text {
  var text = ""
  for row in rows {
    if not text.is_empty() { text.add(rng.choice(gaps) else panic("no gaps")) }
    text.add(rng.choice(spellings[row]) else panic("no spellings"))
  }

  if rng.chance(0.2) { text + "\u{a0}" } else { text }
}

test "a name is refused as a repeat exactly when it reads like an earlier one" (seed: Int) {
  var rng = random.new(seed)
  rows = List.filled_by(rng.between(1, 2), _ => rng.below(spellings.size))
  others = if rng.chance(0.5) { copy rows } else { rows.map(_ => rng.below(spellings.size)) }
  for (keyword, ending) in [("chapter", ": a"), ("question", ""), ("proposal", ":")] {
    var gaps: List<Text> = ["\u{a0}", "\u{2009}\u{3000}"]
    if keyword != "chapter" { gaps += [" ", "  ", "\t"] }
    first = typed(rows, gaps, edit rng)
    second = typed(others, gaps, edit rng)
    text = "{sample}{keyword} {first}{ending}\n{keyword} {second}{ending}"
    spaced = [first, second].find_where(name => name.chars.any(c => spaces.chars.has(c)))
    if keyword == "chapter" and spaced is some(at) {
      expect parse(text) fails :at_line(number, :bad_name(_)) and number == 5 + at
    } else if rows == others {
      expect parse(text) fails :at_line(6, _) and complaint(text).contains("already")
    } else {
      expect parse(text) succeeds
    }
  }
}

// The tab, and all of Unicode's spaces.
const spaces = "\t \u{a0}\u{1680}\u{2000}\u{2001}\u{2002}\u{2003}\u{2004}\u{2005}\u{2006}\u{2007}"
  + "\u{2008}\u{2009}\u{200a}\u{202f}\u{205f}\u{3000}"

const invisibles = "\u{ad}\u{34f}\u{180e}\u{200b}\u{200c}\u{2060}\u{3164}\u{fe0f}\u{feff}\u{e0067}"

// Any mix of spaces and invisible characters, which has a space just if it's asked to.
fn random_gap(has_space: Bool, edit rng: random.Rng) -> Text {
  var pools = List.filled<Text>(rng.below(3), invisibles)
  if has_space { pools.grow_by(rng.between(1, 3), spaces) }
  rng.shuffle(edit pools)
  var gap = ""
  for pool in pools {
    gap.push_char(rng.choice(pool.char_list()) else panic("no characters"))
  }

  gap
}

fn with_gaps(parts: [Text], has_spaces: [Bool], edit rng: random.Rng) -> Text {
  var text = copy parts[0]
  for at, has_space in has_spaces { text.add(random_gap(has_space, edit rng) + parts[at + 1]) }
  text
}

test "a space against none makes a new name, except next to = or ?" (seed: Int) {
  var rng = random.new(seed)
  pool: List<Text> = ["=", "=", "?", "?", "ref", "1", "\u{e9}", "-", "!", ";", "#"]
  parts = List.filled_by<Text>(rng.between(2, 5), _ => pool[rng.below(pool.size)])
  one = List.filled_by(parts.size - 1, _ => rng.chance(0.5))
  other = one.map(_ => rng.chance(0.5))
  var is_repeat = true
  for at, has_space in one {
    is_next_to_sign = parts[at..at + 2].any(part => part == "=" or part == "?")
    if has_space != other[at] and not is_next_to_sign { is_repeat = false }
  }

  first = with_gaps(parts, one, edit rng)
  second = with_gaps(parts, other, edit rng)
  questions = "{sample}question {first}\nquestion {second}"
  proposals = "{sample}proposal {first}:\nproposal {second}:"
  if is_repeat {
    expect parse(questions) fails :at_line(6, :repeated_question)
    expect parse(proposals) fails :at_line(6, :repeated_proposal(_))
  } else {
    expect parse(questions) succeeds
    expect parse(proposals) succeeds
  }
}

test "a fallback has to have its proposal's spaces, even next to =" {
  proposed = each("a=b", "a =b", "a = b")
  named = each("a=b", "a =b", "a = b")
  text = "{sample}proposal {proposed}:\nfallback {named}:"
  if named == proposed {
    expect parse(text).questions["Q"].proposals[1] == proposed
  } else {
    expect parse(text) fails :at_line(6, :unknown_proposal(_))
  }
}

test "a chapter's name is refused just if a space or a comma would part it in a list" {
  parting = "{spaces},"
  mark = each("{parting}{invisibles}-_.'=?".char_list())
  name = each("{mark}ab", "a{mark}b", "ab{mark}")
  text = "chapter {name}: {name}"
  if not parting.chars.has(mark) {
    expect parse(text).names == [name]
  } else if name.trim() == "ab" {
    expect parse(text).names == ["ab"]  // Plain spaces around a name aren't part of it.
  } else {
    expect parse(text) fails :at_line(1, :bad_name(_))
  }
}

test "a name of any kind is refused unless some of it can be seen" (seed: Int) {
  var rng = random.new(seed)
  blank = random_gap(rng.chance(0.5), edit rng)
  expect parse("{sample}chapter {blank}: a") fails :at_line(5, :blank_name)
  expect parse("{sample}question {blank}") fails :at_line(5, :no_title)
  expect parse("{sample}proposal {blank}: b") fails :at_line(5, :bad_proposal)
  expect parse("{sample}question {blank}.{blank}\nproposal {blank}.{blank}: b") succeeds
}

test "a random file is read as it was meant" (seed: Int) {
  var rng = random.new(seed)
  meant = random_sample(edit rng)
  agenda = parse(meant.text)
  expect agenda.names == meant.names

  // This includes that each chapter has a slice and names only chapters, as the proofs need.
  expect agenda.trust.slices.map(own => Set.of(own))
    == trust_from_model(meant.slices).slices.map(own => Set.of(own))

  expect agenda.questions.keys() == meant.questions.map(question => question.title)
  for question in meant.questions {
    read = agenda.questions[question.title]
    var votes = copy question.votes
    votes.grow_to(max_chapters, none)
    expect read.proposals == question.proposals
    expect read.votes.map(vote => vote.map(at => read.proposals[at])) == votes
    expect read.fallbacks.map(line => (read.proposals[line.proposal], line.willing))
      == question.fallbacks.map(
        line => (line.proposal, Group.of(line.willing.map(id => Chapter(id))))
      )
  }
}

// A random file's lines, with the chapters moved anywhere, so that a proposal may come before its
// voters as a slice may before its peers.
fn mixed_lines(edit rng: random.Rng) -> List<Text> {
  meant = random_sample(edit rng)
  written = meant.text.lines()
  var lines: List<Text> = written[meant.names.size..].map(line => "{line}")
  for line in written[..meant.names.size] { lines.insert(rng.between(0, lines.size), line) }
  lines
}

test "a line with a mistyped first word is blamed, wherever it is and whoever names it" (
  seed: Int,
) {
  var rng = random.new(seed)
  lines = mixed_lines(edit rng)
  expect parse(lines.join("\n")) succeeds
  for at, line in lines {
    (word, some(rest)) = line.cut(' ') else panic("only one word: {line}")
    slip = rng.choice(["{word[1..]} ", "{word.upper_ascii()} ", "{word}: ", "{word}", ""])
      else panic("no slips")
    var damaged = copy lines
    damaged[at] = "{slip}{rest}"
    expect parse(damaged.join("\n")) fails :at_line(number, :unknown_keyword) and number == at + 1
  }
}

test "the first unknown word is blamed before a chapter that really is unknown" (seed: Int) {
  var rng = random.new(seed)
  var lines = mixed_lines(edit rng)
  at = rng.below(lines.size)
  lines[at] += if lines[at].starts_with("question") { "\nproposal z: nobody" } else { " nobody" }
  expect parse(lines.join("\n")) fails :at_line(_, :unknown_chapter("nobody"))

  for _ in 0..rng.between(1, 3) { lines.insert(rng.between(0, lines.size), "note") }
  text = lines.join("\n")
  expect parse(text) fails :at_line(number, :unknown_keyword)
    and text.lines().find("note") == number - 1
}

// These chapters are named like the parts of the tags, so that a line that's cut in the wrong place
// would still make sense.
const regions: List<Text> = ["de", "fr", "left"]

fn some_regions(edit rng: random.Rng) -> List<Text> {
  var chosen = copy regions
  rng.shuffle(edit chosen)
  chosen.truncate(rng.between(0, regions.size))
  chosen
}

test "a proposal's line is read as it was meant, or refused if it has a slip" (seed: Int) {
  var rng = random.new(seed)
  value = rng.choice(["", "=yes", "=#fff", "=Route #5", "=Mo 10:00"]) else panic("no value")
  tag = "name{some_regions(edit rng).map(part => ":{part}").join("")}{value}"
  voters = some_regions(edit rng)
  listed = voters.join(" ")
  others = some_regions(edit rng).join(" ")
  start = "{regions.map(name => "chapter {name}: fr\n").join("")}question Q\nproposal"

  question = parse("{start} {tag}: {listed}").questions["Q"]
  expect question.proposals == [tag]
  for id, name in regions { expect (question.votes[id] == 0) == voters.has(name) }

  for slip in [
    "{tag} {listed}",
    "{tag}; {listed}",
    "{tag}: {listed} # absent: {others}",
    "{tag}: {listed} #absent:{others}",
    "{tag}: {listed}: {others}",
    "{tag}: {listed} proposal rival: {others}",
  ] {
    expect parse("{start} {slip}") fails :at_line(5, _)
  }
}

test "a damaged file is read or refused, with no panic" (position: u16, new_byte: u8?) {
  var input = copy sample.bytes
  index = Int(position) % input.size
  if new_byte is some(byte) { input[index] = byte } else { input.truncate(index) }
  expect not complaint(input.utf8_lossy()).is_empty()
}
