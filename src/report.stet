// Puts results into words.
import ./agenda { Agenda }
import ./council { Split }
import ./group { Group }

pub fn rejection(agenda: Agenda, split: Split) -> Text {
  """
    Trust is rejected: these two quorums share no chapter, so they could disagree.
      {braced(agenda, split.first)}
      {braced(agenda, split.second)}

    """
}

pub fn approval(agenda: Agenda) -> Text {
  "Trust is sound: {agenda.names.size.with_noun("chapter", "chapters")}, and no two quorums are disjoint.\n"
}

fn braced(agenda: Agenda, group: Group) -> Text { "\{{listed(agenda, group)}}" }

fn listed(agenda: Agenda, group: Group) -> Text {
  group.members().map(chapter => agenda.names[chapter]).join(", ")
}
