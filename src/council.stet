// Decides whether a trust setup is safe to vote under.
import ./group { Group, all_groups }
import ./trust { Trust, intersect, is_quorum }

// A trust setup that has passed the check. There's no other way to hold a vote.
pub type Council { pub readonly trust: Trust }
  // Any two quorums share a chapter.
  claim quorums_intersect(@trust)

// Two quorums that share no chapter, and so could ratify contradictory proposals.
pub data Split { first: Group, second: Group }

pub spec fn quorums_intersect(trust: Trust) -> Bool {
  every first: Group {
    every second: Group {
      if is_quorum(trust, first) and is_quorum(trust, second) { intersect(first, second) }
    }
  }
}

pub fn Council.new(trust: Trust) -> Council fails Split {
  // A setup is rejected exactly when it has two disjoint quorums, and the failure holds two.
  claim fails == not quorums_intersect(trust)
  claim if fails split {
    is_quorum(trust, split.first)
      and is_quorum(trust, split.second)
      and not intersect(split.first, split.second)
  }

  claim if succeeds { result.trust == trust }

  for first in all_groups() {
    if trust.has_quorum(first) and trust.find_quorum(first.complement()) is some(second) {
      fail Split { first, second }
    }
  }

  Council { trust }
}
