// Slices, and the quorums and blocking sets that arise from them.
import ./group { Chapter, Group, all_groups, group_where, max_chapters, subsets_come_first }

// The slices of each chapter. A chapter that doesn't exist, or hasn't been heard from, has none,
// and so it's in no quorum.
pub data Trust { slices: List<List<Group>> } where slices.size == max_chapters

pub fn Trust.empty() -> Trust { Trust { slices: List.filled(max_chapters, List<Group>()) } }

// The council is the chapters that have slices, which may be fewer than ten.
pub spec fn is_in_council(trust: Trust, id: Chapter) -> Bool { trust.slices[id].size > 0 }

// The group is the whole council.
pub spec fn is_everyone(trust: Trust, group: Group) -> Bool {
  every id: Chapter { group.has(id) == is_in_council(trust, id) }
}

// The spec's definition: a quorum isn't empty, and contains a full slice for each of its members.
pub spec fn is_quorum(trust: Trust, group: Group) -> Bool {
  (any member: Chapter { group.has(member) }) and every member: Chapter {
    if group.has(member) {
      any slice in trust.slices[member] { is_subset(slice, group) }
    }
  }
}

// No smaller part of the quorum is a quorum that still has all the chapters of `around`.
pub spec fn has_nobody_to_spare(trust: Trust, quorum: Group, around: Group) -> Bool {
  every part: Group {
    if is_quorum(trust, part) and is_subset(part, quorum) and is_subset(around, part) {
      part == quorum
    }
  }
}

// A quorum that has the chapter in it, and nobody else that it could do without.
pub spec fn is_least_quorum_for(trust: Trust, chapter: Chapter, group: Group) -> Bool {
  is_quorum(trust, group)
    and group.has(chapter)
    and has_nobody_to_spare(trust, group, Group {}.plus(chapter))
}

// A group with a member in each of the chapter's slices.
pub spec fn is_blocking_set(trust: Trust, chapter: Chapter, group: Group) -> Bool {
  not trust.slices[chapter].is_empty()
    and every slice in trust.slices[chapter] { intersect(slice, group) }
}

// A blocking set that has no smaller one inside it.
pub spec fn is_least_blocking_set(trust: Trust, chapter: Chapter, group: Group) -> Bool {
  is_blocking_set(trust, chapter, group) and every part: Group {
    if is_blocking_set(trust, chapter, part) and is_subset(part, group) { is_subset(group, part) }
  }
}

pub spec fn is_subset(part: Group, whole: Group) -> Bool {
  every chapter: Chapter {
    if part.has(chapter) { whole.has(chapter) }
  }
}

pub spec fn intersect(left: Group, right: Group) -> Bool {
  any chapter: Chapter { left.has(chapter) and right.has(chapter) }
}

pub fn Trust.has_chapter(self, id: Chapter) -> Bool {
  claim result == is_in_council(self, id)

  not @slices[id].is_empty()
}

// Every chapter that a slice names is in the council.
pub fn Trust.is_complete(self) -> Bool {
  claim result == every id: Chapter {
    every slice in @slices[id] {
      every peer: Chapter {
        if slice.has(peer) { is_in_council(self, peer) }
      }
    }
  }

  chapters = group_where(id => @has_chapter(id))
  @slices.all(own => own.all(slice => chapters.includes(slice)))
}

pub fn Trust.has_quorum(self, group: Group) -> Bool {
  claim result == is_quorum(self, group)

  for member in 0..max_chapters {
    if group.has(member) and not @slices[member].any(slice => group.includes(slice)) {
      return false
    }
  }

  not group.is_empty()
}

// Finds a quorum that's made only of chapters from `within`, and has all those of `around`. No
// smaller part of the result would do, so it names nobody needlessly.
pub fn Trust.find_quorum(self, within: Group, around: Group = Group {}) -> Group? {
  claim if result is some(quorum) {
    is_quorum(self, quorum) and is_subset(quorum, within) and is_subset(around, quorum)
  }

  claim if result is some(quorum) { has_nobody_to_spare(self, quorum, around) }
  claim if result is none {
    every group: Group {
      not (is_quorum(self, group) and is_subset(group, within) and is_subset(around, group))
    }
  }

  for group in all_groups() {
    if within.includes(group) and group.includes(around) and @has_quorum(group) {
      proof subsets_come_first(group)
      return group
    }
  }

  none
}

// A group blocks a chapter if it has a member in each of the chapter's slices, so that the chapter
// could never be convinced without it.
pub fn Trust.is_blocked_by(self, chapter: Chapter, group: Group) -> Bool {
  claim result
    == (not @slices[chapter].is_empty()
      and every slice in @slices[chapter] { intersect(slice, group) })

  not @slices[chapter].is_empty() and @slices[chapter].all(slice => slice.overlaps(group))
}

// Finds a blocking set that's made only of chapters from `within`. It leaves out each one that the
// rest can do without, from the last in the file to the first.
pub fn Trust.find_blocking_set(self, chapter: Chapter, within: Group) -> Group? {
  claim if result is some(found) {
    is_least_blocking_set(self, chapter, found) and is_subset(found, within)
  }

  claim if result is none {
    every part: Group {
      not (is_blocking_set(self, chapter, part) and is_subset(part, within))
    }
  }

  if not @is_blocked_by(chapter, within) { return none }
  var group = within
  for member in reverse 0..max_chapters {
    invariant is_blocking_set(self, chapter, group) and is_subset(group, within)
    invariant every part: Group {
      if is_blocking_set(self, chapter, part) and is_subset(part, group) {
        every kept: Chapter {
          if kept >= member and group.has(kept) { part.has(kept) }
        }
      }
    }

    rest = group.minus(member)
    if @is_blocked_by(chapter, rest) { group = rest }
  }

  group
}
