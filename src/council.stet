// Decides whether a trust setup is safe to vote under.
import ./group { Group, all_groups, subsets_come_first }
import ./trust { Trust, has_nobody_to_spare, intersect, is_quorum, is_subset }

// A trust setup that has passed the check. There's no other way to hold a vote.
pub type Council { pub readonly trust: Trust }
  // Any two quorums share a chapter.
  claim quorums_intersect(@trust)
  claim @trust.is_complete()

// Two quorums that share no chapter, and so could ratify contradictory proposals.
pub data Split { first: Group, second: Group }

pub spec fn quorums_intersect(trust: Trust) -> Bool {
  every first: Group {
    every second: Group {
      if is_quorum(trust, first) and is_quorum(trust, second) { intersect(first, second) }
    }
  }
}

pub fn Council.new(trust: Trust) -> Council fails Split {
  require trust.is_complete()  // The file's reader sees to this.

  // A setup is rejected exactly when it has two disjoint quorums, and the failure holds two.
  claim fails == not quorums_intersect(trust)
  claim if fails split {
    is_quorum(trust, split.first)
      and is_quorum(trust, split.second)
      and not intersect(split.first, split.second)
  }

  claim if fails split {
    has_nobody_to_spare(trust, split.first, Group {})
      and has_nobody_to_spare(trust, split.second, Group {})
  }

  claim if succeeds { result.trust == trust }

  for at, first in all_groups() {
    invariant every earlier: Group {
      every other: Group {
        if earlier.bits < at and is_quorum(trust, earlier) and is_quorum(trust, other) {
          intersect(earlier, other)
        }
      }
    }

    if trust.has_quorum(first) and trust.find_quorum(first.complement()) is some(second) {
      // A smaller quorum inside `first` would have been met earlier, and it misses `second` too.
      proof subsets_come_first(first)
      prove every part: Group {
        if is_subset(part, first) { part.bits <= first.bits and not intersect(part, second) }
      }

      fail Split { first, second }
    }
  }

  Council { trust }
}
