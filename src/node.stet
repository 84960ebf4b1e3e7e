// The rules that one chapter's node follows in one ballot: vote, accept, confirm. A node starts
// out knowing only its own slices, and learns everything else from messages.
import ./group { Chapter, Group, group_where, max_chapters }
import ./trust { Trust, has_nobody_to_spare, intersect, is_least_blocking_set, is_quorum }

// A proposal's position under its question. Any two different ones contradict each other.
pub type Proposal = Size

// Each chapter's vote, if it casts one.
pub type Votes = [Proposal?; max_chapters]

// Where a chapter stands. Each part is set at most once.
pub data Stance { vote: Proposal? = none, accepted: Proposal? = none }

// A message has all that its sender has to say, so any later one makes up for one that's lost.
pub data Message { from: Chapter, slices: List<Group>, stance: Stance }

pub data Acceptance { proposal: Proposal, grounds: Grounds }

pub type Grounds =
  | quorum(Group)    // Each member voted for the proposal or accepted it.
  | blocking(Group)  // Each member accepted it, and the node has no slice without one of them.

pub data Confirmation { proposal: Proposal, quorum: Group }

// What a node has heard of each chapter, itself included.
pub data View { trust: Trust, stances: [Stance; max_chapters] }

pub type Node {
  pub readonly id: Chapter,
  pub readonly view: View,
  pub readonly confirmation: Confirmation? = none,
}
  // A node only holds a confirmation that it has seen a whole quorum accept.
  claim if @confirmation is some(held) { may_confirm(@view, @id, held.proposal, held.quorum) }
  // It never takes back or changes a vote, an acceptance or a confirmation.
  claim every method {
    @id == old @id
      and grows_to((old self).stance(), @stance())
      and (old @confirmation is none or @confirmation == old @confirmation)
  }

pub spec fn grows_to(earlier: Stance, later: Stance) -> Bool {
  (earlier.vote is none or earlier.vote == later.vote)
    and (earlier.accepted is none or earlier.accepted == later.accepted)
}

pub spec fn may_accept(view: View, id: Chapter, proposal: Proposal, grounds: Grounds) -> Bool {
  match grounds {
    :quorum(group) => is_quorum(view.trust, group) and group.has(id) and every member: Chapter {
      if group.has(member) {
        view.stances[member].vote == proposal or view.stances[member].accepted == proposal
      }
    }
    :blocking(group) => all_accepted(view, group, proposal)
      and not view.trust.slices[id].is_empty()
      and every slice in view.trust.slices[id] { intersect(slice, group) }
  }
}

pub spec fn may_confirm(view: View, id: Chapter, proposal: Proposal, quorum: Group) -> Bool {
  is_quorum(view.trust, quorum) and quorum.has(id) and all_accepted(view, quorum, proposal)
}

pub spec fn all_accepted(view: View, group: Group, proposal: Proposal) -> Bool {
  every member: Chapter {
    if group.has(member) { view.stances[member].accepted == proposal }
  }
}

// The node has yet to accept anything, and what it has heard gives it grounds to.
pub spec fn can_accept(node: Node) -> Bool {
  node.stance().accepted is none and any proposal: Proposal {
    any group: Group {
      may_accept(node.view, node.id, proposal, :quorum(group))
        or may_accept(node.view, node.id, proposal, :blocking(group))
    }
  }
}

// The node has yet to confirm anything, and has heard a whole quorum accept a proposal.
pub spec fn can_confirm(node: Node) -> Bool {
  node.confirmation is none and any proposal: Proposal {
    any quorum: Group { may_confirm(node.view, node.id, proposal, quorum) }
  }
}

pub spec fn is_idle(node: Node) -> Bool { not can_accept(node) and not can_confirm(node) }

// The two views differ at most in what they hold about one chapter.
spec fn agree_apart_from(chapter: Chapter, one: View, other: View) -> Bool {
  every peer: Chapter {
    if peer != chapter {
      one.stances[peer] == other.stances[peer]
        and one.trust.slices[peer] == other.trust.slices[peer]
    }
  }
}

pub fn Node.new(id: Chapter, slices: List<Group>) -> Node {
  var trust = Trust.empty()
  trust.slices[id] = slices
  Node { id, view: View { trust, stances: [Stance {}; max_chapters] } }
}

pub fn Node.stance(self) -> Stance { @view.stances[@id] }

pub fn Node.message(self) -> Message {
  Message { from: @id, slices: @view.trust.slices[@id], stance: @stance() }
}

// Does nothing if the node has already voted or accepted.
pub fn Node.vote(edit self, proposal: Proposal) {
  claim @stance()
    == if (old self).stance() == Stance {} {
      Stance { vote: proposal }
    } else {
      (old self).stance()
    }

  if @stance() == Stance {} { @view.stances[@id].vote = proposal }
}

// Only fills in what the node didn't know, so a message that was overtaken can't undo a newer one.
pub fn Node.hear(edit self, message: Message) {
  // The node keeps what it knew of the sender, and learns all the rest that the message says.
  claim if message.from != @id {
    known = (old @view).stances[message.from]
    known_slices = (old @view).trust.slices[message.from]
    @view.stances[message.from].vote == (known.vote else message.stance.vote)
      and @view.stances[message.from].accepted == (known.accepted else message.stance.accepted)
      and @view.trust.slices[message.from]
        == if known_slices.is_empty() { message.slices } else { known_slices }
  }

  claim agree_apart_from(message.from, @view, old @view)
  claim @stance() == (old self).stance() and @confirmation == old @confirmation

  if message.from == @id { return }
  if not @view.has_heard_from(message.from) { @view.trust.slices[message.from] = message.slices }

  edit known = @view.stances[message.from]
  if known.vote is none { known.vote = message.stance.vote }
  if known.accepted is none { known.accepted = message.stance.accepted }
}

// Accepts a proposal if the node has grounds to, and hasn't accepted one before.
pub fn Node.try_accept(edit self) -> Acceptance? {
  claim (result is not none) == can_accept(old self)
  claim @stance().accepted == (result?.proposal else (old self).stance().accepted)
  claim if result is some(made) { may_accept(old @view, @id, made.proposal, made.grounds) }
  claim if result is some(made) and made.grounds is :quorum(group) {
    has_nobody_to_spare(@view.trust, group, Group {}.plus(@id))
  }

  claim if result is some(made) and made.grounds is :blocking(group) {
    is_least_blocking_set(@view.trust, @id, group)
  }

  if @stance().accepted is not none { return none }
  acceptance = try (@view.accept_by_quorum(@id) else @view.accept_by_blocking(@id))
  @view.stances[@id].accepted = acceptance.proposal
  acceptance
}

// Confirms the proposal that the node accepted, if a quorum has accepted it too. Returns none if it
// can't yet, or already has.
pub fn Node.try_confirm(edit self) -> Confirmation? {
  claim (result is not none) == can_confirm(old self)
  claim @confirmation == (result else old @confirmation) and @view == old @view
  claim if result is some(made) {
    has_nobody_to_spare(@view.trust, made.quorum, Group {}.plus(@id))
  }

  if @confirmation is not none { return none }
  @confirmation = @view.find_confirmation(@id)
  @confirmation
}

// Every message carries its sender's slices, so a node lacks them only until the first one comes.
fn View.has_heard_from(self, peer: Chapter) -> Bool { not @trust.slices[peer].is_empty() }

fn View.accept_by_quorum(self, id: Chapter) -> Acceptance? {
  claim if result is some(found) { may_accept(self, id, found.proposal, found.grounds) }

  // No quorum is overlooked.
  claim if result is none and @stances[id].accepted is none {
    every proposal: Proposal {
      every group: Group { not may_accept(self, id, proposal, :quorum(group)) }
    }
  }

  proposal = try @stances[id].vote
  quorum = try @trust.find_quorum(@backers_of(proposal), around: Group {}.plus(id))
  Acceptance { proposal, grounds: :quorum(quorum) }
}

// This is how a chapter that was outvoted, or that didn't vote, comes round.
fn View.accept_by_blocking(self, id: Chapter) -> Acceptance? {
  claim if result is some(found) { may_accept(self, id, found.proposal, found.grounds) }

  // No blocking set is overlooked.
  claim if result is none {
    every proposal: Proposal {
      every group: Group { not may_accept(self, id, proposal, :blocking(group)) }
    }
  }

  for stance in @stances {
    proposal = stance.accepted else continue
    if @trust.find_blocking_set(id, @acceptors_of(proposal)) is some(group) {
      return Acceptance { proposal, grounds: :blocking(group) }
    }
  }

  none
}

fn View.find_confirmation(self, id: Chapter) -> Confirmation? {
  claim if result is some(found) { may_confirm(self, id, found.proposal, found.quorum) }

  // No quorum is overlooked.
  claim if result is none {
    every proposal: Proposal {
      every quorum: Group { not may_confirm(self, id, proposal, quorum) }
    }
  }

  proposal = try @stances[id].accepted
  quorum = try @trust.find_quorum(@acceptors_of(proposal), around: Group {}.plus(id))
  Confirmation { proposal, quorum }
}

fn View.acceptors_of(self, proposal: Proposal) -> Group {
  claim every peer: Chapter { result.has(peer) == (@stances[peer].accepted == proposal) }

  group_where(peer => @stances[peer].accepted == proposal)
}

fn View.backers_of(self, proposal: Proposal) -> Group {
  claim every peer: Chapter {
    result.has(peer) == (@stances[peer].vote == proposal or @stances[peer].accepted == proposal)
  }

  group_where(peer => @stances[peer].vote == proposal or @stances[peer].accepted == proposal)
}
