// Sets of chapters. There are at most ten chapters, so a set is ten bits, and a search can afford
// to try every set.

pub const max_chapters = 10  // This limit comes from the spec.
pub const group_count = 1 << max_chapters

// A chapter is known by its position in the council's file.
pub type Chapter = Int where 0 <= it < max_chapters

pub type Bits = u16 where it < group_count
pub data Group { bits: Bits = 0 }

pub fn Group.of(chapters: [Chapter]) -> Group { group_where(chapter => chapters.has(chapter)) }

pub inline fn group_where(is_member: fn(Chapter) -> Bool) -> Group {
  var group = Group {}
  for chapter in 0..max_chapters {
    if is_member(chapter) { group = group.plus(chapter) }
  }

  group
}

// Lists every group, each one after all of its subsets.
pub fn all_groups() -> List<Group> {
  claim every group: Group { result.has(group) }
  claim result.size == group_count and every at, group in result { group.bits == at }

  groups = List.filled_by(group_count, bits => Group { bits: u16(bits) })
  prove every group: Group { groups[group.bits] == group }
  groups
}

// With the claims of all_groups, this is why a search meets a group's subsets before the group.
pub proof fn subsets_come_first(whole: Group) {
  claim every part: Group {
    if whole.includes(part) { part.bits <= whole.bits }
  }
}

pub fn Group.has(self, chapter: Chapter) -> Bool { (@bits >> chapter) & 1 == 1 }

pub fn Group.plus(self, chapter: Chapter) -> Group {
  claim every other: Chapter { result.has(other) == (other == chapter or @has(other)) }

  Group { bits: @bits | (1 << chapter) }
}

pub fn Group.minus(self, chapter: Chapter) -> Group {
  claim every other: Chapter { result.has(other) == (other != chapter and @has(other)) }

  Group { bits: @bits & ~(1 << chapter) }
}

pub fn Group.complement(self) -> Group {
  claim every chapter: Chapter { result.has(chapter) == not @has(chapter) }

  Group { bits: @bits ^ (group_count - 1) }
}

pub fn Group.is_empty(self) -> Bool {
  claim result == every chapter: Chapter { not @has(chapter) }

  @bits == 0
}

pub fn Group.includes(self, part: Group) -> Bool {
  claim result == every chapter: Chapter {
    if part.has(chapter) { @has(chapter) }
  }

  @bits & part.bits == part.bits
}

pub fn Group.overlaps(self, other: Group) -> Bool {
  claim result == any chapter: Chapter { @has(chapter) and other.has(chapter) }

  @bits & other.bits != 0
}

pub fn Group.members(self) -> List<Chapter> {
  claim every chapter: Chapter { result.has(chapter) == @has(chapter) }

  var members = List<Chapter>()
  for chapter in 0..max_chapters {
    if @has(chapter) { members.push(chapter) }
  }

  members
}

expect Group.of([9, 0, 4, 4]).members() == [0, 4, 9]
expect Group.of([]).is_empty()
expect Group.of([0, 4, 9]).minus(4).minus(5) == Group.of([0, 9])

test "groups act as sets do" (left: List<Chapter>, right: List<Chapter>) {
  expect Group.of(left).members() == Set.of(left).keys().sorted()
  expect Group.of(left).includes(Group.of(right)) == right.all(chapter => left.has(chapter))
  expect Group.of(left).overlaps(Group.of(right)) == right.any(chapter => left.has(chapter))
}
