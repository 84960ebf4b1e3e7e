// Puts results into words.
import unicode
import ./agenda { Agenda, Question, no_vote }
import ./ballots { Ballots, SkipReason }
import ./council { Split }
import ./group { Chapter, Group }
import ./history { Action }
import ./node { Acceptance, Confirmation, Proposal }
import ./simulation { Run }
import ./stuck

pub fn rejection(agenda: Agenda, split: Split) -> Text {
  """
    Trust is rejected: these two quorums share no chapter, so they could disagree.
      {braced(agenda, split.first)}
      {braced(agenda, split.second)}

    """
}

pub fn approval(agenda: Agenda) -> Text {
  "Trust is sound: {agenda.names.size.with_noun("chapter", "chapters")}, and no two quorums are disjoint.\n"
}

pub fn question_heading(title: Str) -> Text { "\nQuestion: {title}\n" }

pub fn ballot_heading(question: Question, proposal: Proposal, ballots: Ballots) -> Text {
  "\nBallot {ballots.number}, from tick {ballots.latest.start}: {question.proposals[proposal]}\n"
}

pub fn skipped(agenda: Agenda, question: Question, proposal: Proposal, reason: SkipReason) -> Text {
  why = match reason {
    :in_doubt(doubt) => "the running chapters can't rule out that quorum {braced(agenda, doubt.quorum)} voted for {question.proposals[doubt.proposal]}"
    :accepted(id, rival) => "{agenda.names[id]} has already accepted {question.proposals[rival]}"
  }

  "\nNo ballot on {question.proposals[proposal]}: {why}.\n"
}

// The table and the summary of the latest ballot.
pub fn results(agenda: Agenda, question: Question, ballots: Ballots) -> Text {
  run = ballots.latest
  var rows: List<List<Text>> = [["Chapter", "Vote", "Result"]]
  for id, name in agenda.names {
    vote = run.federation.nodes[id].stance().vote.map(proposal => question.proposals[proposal])
    rows.push([name, vote else no_vote, result_at(agenda, question, run, id)])
  }

  """
    {indented(unicode.format_table(rows, []))}
    {summary(agenda, question, run)} Settled at tick {run.tick}, with {run.lost} of {run.sent} messages lost.
    {if ballots.is_at_last() { late_crashes(agenda, run) } else { "" }}
    """
}

// Lists each vote, acceptance, confirmation and crash, in the order that they happened.
pub fn timeline(agenda: Agenda, question: Question, run: Run) -> Text {
  var rows: List<List<Text>> = [["Tick", "Chapter", "Event"]]
  for event in run.history.events {
    rows.push([
      "{event.tick}",
      agenda.names[event.chapter],
      described(agenda, question, event.action),
    ])
  }

  "\n{indented(unicode.format_table(rows, [:right]))}\n"
}

fn described(agenda: Agenda, question: Question, action: Action) -> Text {
  match action {
    :voted(proposal) => "voted for {question.proposals[proposal]}"
    :accepted(made) => accepted(agenda, question, made)
    :confirmed(made) => confirmed(agenda, question, made)
    :crashed => "crashed"
  }
}

fn result_at(agenda: Agenda, question: Question, run: Run, id: Chapter) -> Text {
  if run.is_absent(id) { return "absent" }
  ending = match (run.federation.nodes[id].confirmation, run.crashed_at(id)) {
    (some(held), none) => return confirmed(agenda, question, held)
    (some(held), some(tick)) =>
      return "{confirmed(agenda, question, held)}, then crashed at tick {tick}"
    (none, some(tick)) => "crashed at tick {tick}"
    (none, none) => "stuck: {why_stuck(agenda, run, id)}"
  }

  made = run.history.acceptance_of(id) else return ending
  "{accepted(agenda, question, made)}, then {ending}"
}

fn why_stuck(agenda: Agenda, run: Run, id: Chapter) -> Text {
  match stuck.reason(run.federation, run.running, id) {
    :no_running_quorum => "each of its quorums has a crashed chapter"
    :no_quorum_agrees => "no quorum voted the same way"
    :waiting(holdouts) => "crashes keep {braced(agenda, holdouts)} from accepting"
  }
}

fn accepted(agenda: Agenda, question: Question, made: Acceptance) -> Text {
  grounds = match made.grounds {
    :quorum(group) => "by quorum {braced(agenda, group)}"
    :blocking(group) => "by blocking set {braced(agenda, group)}"
  }

  "accepted {question.proposals[made.proposal]} {grounds}"
}

fn confirmed(agenda: Agenda, question: Question, held: Confirmation) -> Text {
  "confirmed {question.proposals[held.proposal]} by quorum {braced(agenda, held.quorum)}"
}

fn summary(agenda: Agenda, question: Question, run: Run) -> Text {
  // These are all of one proposal, by federation.confirmations_agree.
  confirmations = run.federation.nodes.filter_map(node => node.confirmation)
  first = confirmations.first() else return "Nothing was confirmed."
  "{confirmations.size} of {agenda.names.size} confirmed {question.proposals[first.proposal]}."
}

fn late_crashes(agenda: Agenda, run: Run) -> Text {
  var lines = ""
  for id, name in agenda.names {
    tick = run.late_crash_at(id) else continue
    lines.add("The crash of {name} at tick {tick} came too late to happen.\n")
  }

  lines
}

fn indented(text: Str) -> Text { "  " + text.trim_suffix("\n").replace("\n", "\n  ") }

fn braced(agenda: Agenda, group: Group) -> Text { "\{{listed(agenda, group)}}" }

fn listed(agenda: Agenda, group: Group) -> Text {
  group.members().map(chapter => agenda.names[chapter]).join(", ")
}
