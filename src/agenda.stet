// Reads the council's file. README.md describes the format.
import ./group { Chapter, Group, all_groups, max_chapters }
import ./name_set { NameSet, looks_blank, reading }
import ./node { Proposal, Votes }
import ./trust { Trust }

// What the report shows for a chapter that cast no vote.
pub const no_vote = "-"

pub data Agenda {
  names: List<Text>,  // Each chapter's name, in the file's order.
  trust: Trust,
  questions: Map<Text, Question> = Map(),  // By title, in the file's order.
}

pub data Question {
  proposals: List<Text> = [],
  votes: Votes = [none; max_chapters],
  fallbacks: List<Fallback> = [],  // In the file's order.
}

// `willing` has the chapters that would settle for the proposal.
pub data Fallback { proposal: Proposal, willing: Group }

// The first word of a line.
type Keyword = chapter | question | proposal | fallback

pub type Error = no_chapters | at_line(Int, Problem)

pub type Problem =
  | unprintable
  | unknown_keyword
  | no_colon
  | blank_name
  | bad_name(Text)
  | too_many_chapters
  | repeated_chapter(Text)
  | unknown_chapter(Text)
  | listed_twice(Text)
  | empty_slice
  | bad_threshold
  | no_title
  | repeated_question
  | no_question
  | bad_proposal
  | reserved_proposal
  | repeated_proposal(Text)
  | second_vote(Text)
  | unknown_proposal(Text)
  | second_fallback(Text)

pub fn Error.message(self) -> Text {
  match self {
    :no_chapters => "there are no chapters"
    :at_line(number, problem) => "line {number}: {problem.message()}"
  }
}

fn Problem.message(self) -> Text {
  match self {
    :unprintable => "there's a character that can't be printed"
    :unknown_keyword => "expected 'chapter', 'question', 'proposal' or 'fallback'"
    :no_colon | :blank_name => "expected a name, a colon and then chapters"
    :bad_name(name) => "'{name}' isn't one word with no digit at its start and no commas, | or @"
    :too_many_chapters => "there can't be more than {max_chapters} chapters"
    :repeated_chapter(name) => "there's already a chapter called {name}"
    :unknown_chapter(name) => "there's no chapter called {name}"
    :listed_twice(name) => "{name} is listed twice"
    :empty_slice => "a slice is empty; a chapter that needs nobody else lists itself"
    :bad_threshold => "expected 'N of' and then at least N chapters, where N is 1 or more"
    :no_title => "the question has no title"
    :repeated_question => "there's already a question with this title"
    :no_question => "a proposal has to come after its question"
    :bad_proposal => "expected a proposal, a colon, a space and then its voters"
    :reserved_proposal => "a proposal can't be called {no_vote}, which stands for no vote"
    :repeated_proposal(name) => "{name} is already proposed for this question"
    :second_vote(name) => "{name} has already voted on this question"
    :unknown_proposal(name) => "{name} isn't proposed above this line, under the same question"
    :second_fallback(name) => "there's already a fallback for {name}"
  }
}

pub fn parse(text: Str) -> Agenda fails Error {
  // The names are read first, since a line may name a chapter that comes later.
  names = read_names(text)
  agenda = read_entries(text, names) catch e { fail mistake_to_blame(text, e) }
  if agenda.names.is_empty() { fail Error.no_chapters }
  agenda
}

fn read_names(text: Str) -> List<Text> fails Error {
  var names = List<Text>(), taken = NameSet()
  for_each_entry(text, (word, rest) => {
    if Keyword.from_name(word) == :chapter { add_name(edit names, edit taken, cut_chapter(rest).0) }
  })

  names
}

fn read_entries(text: Str, take names: List<Text>) -> Agenda fails Error {
  var reader = Reader { agenda: Agenda { names, trust: Trust.empty() } }
  for_each_entry(text, (word, rest) => reader.read(known_keyword(word), rest))
  reader.finish_question()
  reader.agenda
}

// An unknown chapter may be on a later line whose first word was mistyped, so that's blamed first.
fn mistake_to_blame(text: Str, take found: Error) -> Error {
  if found is :at_line(_, :unknown_chapter(_)) {
    for_each_entry(text, (word, _) => { _ = known_keyword(word) }) catch typo { return typo }
  }

  found
}

type Reader {
  agenda: Agenda,  // A question is added once all of its lines have been read.
  titles: NameSet = NameSet(),
  draft: Draft? = none,  // There's none above the first question.
}

// The question that's being read.
type Draft {
  title: Text,
  question: Question = Question {},
  proposed: NameSet = NameSet(),
  fallen_back_on: Set<Proposal> = Set(),
}

fn Reader.read(edit self, keyword: Keyword, entry: Str) {
  match keyword {
    :chapter => @agenda.add_slices(entry)
    :question => @start_question(entry)
    :proposal => {
      (name, listed) = cut_proposal(entry)
      voters = @agenda.read_group(listed.words().list())
      edit draft = @draft else fail Problem.no_question
      draft.add_proposal(name, voters, @agenda.names)
    }
    :fallback => {
      (name, listed) = cut_proposal(entry)
      willing = @agenda.read_group(listed.words().list())
      edit draft = @draft else fail Problem.unknown_proposal(name)
      draft.add_fallback(name, willing)
    }
  }
}

fn Reader.start_question(edit self, title: Str) {
  if looks_blank(title) { fail Problem.no_title }

  // Asking twice would be a way to have both of two contradictory answers confirmed.
  if not @titles.add(title) { fail Problem.repeated_question }
  @finish_question()
  @draft = Draft { title }
}

fn Reader.finish_question(edit self) {
  draft = @draft.take() else return
  @agenda.questions[take draft.title] = take draft.question
}

fn Draft.add_proposal(edit self, name: Str, voters: Group, chapter_names: [Text]) {
  if reading(name) == no_vote { fail Problem.reserved_proposal }
  if not @proposed.add(name) { fail Problem.repeated_proposal(name) }
  for voter in voters.members() {
    if @question.votes[voter] is not none { fail Problem.second_vote(chapter_names[voter]) }
    @question.votes[voter] = @question.proposals.size
  }

  @question.proposals.push(name)
}

fn Draft.add_fallback(edit self, name: Str, willing: Group) {
  proposal = @proposed.position(name) else fail Problem.unknown_proposal(name)

  // It isn't enough that the name reads the same.
  if @question.proposals[proposal] != name { fail Problem.unknown_proposal(name) }
  if not @fallen_back_on.add(proposal) { fail Problem.second_fallback(name) }
  @question.fallbacks.push(Fallback { proposal, willing })
}

// Passes on the first word and the rest of each line that isn't blank or a comment.
fn for_each_entry(text: Str, handle: fn(Str, Str) fails Problem) fails Error {
  for index, raw_line in text.trim_prefix("\u{feff}").lines() {
    spaced = raw_line.replace("\t", " ")

    // The whole of each line is checked, even a comment, since text after such a character can look
    // like a new line.
    if spaced.chars.any(c => c.is_unsafe_to_print()) { fail Error.at_line(index + 1, :unprintable) }
    line = spaced.trim()
    if line.is_empty() or line.starts_with("#") { continue }
    (keyword, rest) = line.cut(' ')
    handle(keyword, (rest else "").trim()) catch problem { fail Error.at_line(index + 1, problem) }
  }
}

fn known_keyword(word: Str) -> Keyword { Keyword.from_name(word) else fail Problem.unknown_keyword }

// Cuts a chapter's name from its slices.
fn cut_chapter(entry: Str) -> (Str, Str) {
  (label, some(chapters)) = entry.cut_last(':') else fail Problem.no_colon
  if looks_blank(label) { fail Problem.blank_name }
  (label.trim(), chapters)
}

// Cuts a proposal from its voters, at the first colon that ends a word. A tag such as sidewalk:left
// has colons of its own.
fn cut_proposal(entry: Str) -> (Str, Str) {
  (name, voters) = match entry.cut_text(": ") {
    (name, some(voters)) => (name, voters)
    (_, none) => (entry.strip_suffix(":") else fail Problem.bad_proposal, "")
  }

  if looks_blank(name) { fail Problem.bad_proposal }
  (name.trim(), voters)
}

fn add_name(edit names: List<Text>, edit taken: NameSet, name: Str) {
  if name[0].is_digit() or name.chars.any(c => c.is_space() or c is ',' | ':' | '|' | '@') {
    fail Problem.bad_name(name)
  }

  if not taken.add(name) { fail Problem.repeated_chapter(name) }
  if names.size == max_chapters { fail Problem.too_many_chapters }
  names.push(name)
}

pub fn Agenda.chapter_named(self, name: Str) -> Chapter? { Chapter.of(try @names.find(name)) }

fn Agenda.known_chapter(self, name: Str) -> Chapter {
  @chapter_named(name) else fail Problem.unknown_chapter(name)
}

fn Agenda.add_slices(edit self, entry: Str) {
  (name, alternatives) = cut_chapter(entry)
  chapter = @known_chapter(name)
  for alternative in alternatives.split('|') {
    for peers in @read_alternative(alternative.words().list()) {
      _ = @trust.slices[chapter].push_unique(peers.plus(chapter))
    }
  }
}

// Reads "a b c", which is one slice, or "2 of a b c", which is short for each way to pick two.
fn Agenda.read_alternative(self, words: [Str]) -> List<Group> {
  first = words.first() else fail Problem.empty_slice
  if not first[0].is_digit() { return [@read_group(words)] }
  needed = first.to_int() else fail Problem.bad_threshold
  if words.get(1) != "of" or not (1 <= needed <= words.size - 2) { fail Problem.bad_threshold }
  pool = @read_group(words[2..])
  all_groups().filter(peers => pool.includes(peers) and peers.members().size == needed)
}

fn Agenda.read_group(self, names: [Str]) -> Group {
  var group = Group {}
  for name in names {
    chapter = @known_chapter(name)
    if group.has(chapter) { fail Problem.listed_twice(name) }
    group = group.plus(chapter)
  }

  group
}
