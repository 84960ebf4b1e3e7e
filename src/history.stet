// The steps of a run, in the order that they happened. A step can only be recorded if it's
// justified.
import ./group { Chapter, Group }
import ./node { Acceptance, Confirmation, Proposal }
import ./trust { Trust, is_least_blocking_set, is_least_quorum_for }

pub data Event { tick: Int, chapter: Chapter, action: Action }
pub type Action = voted(Proposal) | accepted(Acceptance) | confirmed(Confirmation) | crashed

pub type History { pub readonly trust: ProofOnly<Trust>, pub readonly events: List<Event> = [] }
  // Each event is justified by the council's slices, and by the events that came before it.
  claim is_lawful(@trust, @events)

spec fn is_lawful(trust: Trust, events: [Event]) -> Bool {
  opaque

  every at, event in events {
    is_justified(trust, events[..at], event.chapter, event.action)
  }
}

pub spec fn is_justified(trust: Trust, earlier: [Event], id: Chapter, action: Action) -> Bool {
  match action {
    :accepted(made) => match made.grounds {
      :quorum(group) => is_least_quorum_for(trust, id, group) and every member: Chapter {
        if group.has(member) {
          has_voted(earlier, member, made.proposal) or has_accepted(earlier, member, made.proposal)
        }
      }
      :blocking(group) =>
        is_least_blocking_set(trust, id, group) and have_accepted(earlier, group, made.proposal)
    }
    :confirmed(made) => is_least_quorum_for(trust, id, made.quorum)
      and have_accepted(earlier, made.quorum, made.proposal)
    :voted(_) | :crashed => true
  }
}

pub spec fn has_voted(events: [Event], id: Chapter, proposal: Proposal) -> Bool {
  any event in events {
    event.chapter == id and event.action is :voted(cast) and cast == proposal
  }
}

pub spec fn has_accepted(events: [Event], id: Chapter, proposal: Proposal) -> Bool {
  any event in events {
    event.chapter == id and event.action is :accepted(made) and made.proposal == proposal
  }
}

pub spec fn has_confirmed(events: [Event], id: Chapter, held: Confirmation) -> Bool {
  any event in events {
    event.chapter == id and event.action is :confirmed(made) and made == held
  }
}

spec fn have_accepted(events: [Event], group: Group, proposal: Proposal) -> Bool {
  every member: Chapter {
    if group.has(member) { has_accepted(events, member, proposal) }
  }
}

pub fn History.new(trust: Trust) -> History {
  claim result.trust == trust and result.events.is_empty()

  History { trust: proof_only(trust) }
}

pub fn History.acceptance_of(self, id: Chapter) -> Acceptance? {
  claim if result is some(made) {
    any event in @events { event.chapter == id and event.action == :accepted(made) }
  }

  claim if result is none {
    every proposal: Proposal { not has_accepted(@events, id, proposal) }
  }

  for event in @events {
    if event.chapter == id and event.action is :accepted(made) { return made }
  }

  none
}

pub fn History.record(edit self, tick: Int, chapter: Chapter, action: Action) {
  proved require is_justified(@trust, @events, chapter, action)
  claim @events == old @events + [Event { tick, chapter, action }] and @trust == old @trust

  @events.push(Event { tick, chapter, action })
}
