import ./helpers { three_of_four, trust_of }

// Chapter 0 trusts 1 and 2, but they and 3 each insist on all three of them.
fn chain() -> Trust { trust_of([[[1, 2]], [[2, 3]], [[1, 3]], [[1, 2]]]) }

test "a slice isn't a quorum until its members have their slices too" {
  expect not chain().has_quorum(Group.of([0, 1, 2]))
  expect chain().has_quorum(Group.of([0, 1, 2, 3]))
  expect chain().has_quorum(Group.of([1, 2, 3]))
}

test "a quorum isn't empty, and has no chapter without slices" {
  expect not chain().has_quorum(Group {})
  expect not chain().has_quorum(Group.of([1, 2, 3, 9]))
}

test "the quorum that's found has nobody to spare" {
  everyone = Group.of([0, 1, 2, 3])
  expect chain().find_quorum(everyone) == Group.of([1, 2, 3])
  expect chain().find_quorum(everyone, around: Group.of([0])) == everyone
  expect three_of_four().find_quorum(everyone, around: Group.of([3])) == Group.of([0, 1, 3])
  expect chain().find_quorum(Group.of([0, 1, 2])) is none
}

test "the council is the chapters that have slices" {
  expect group_where(id => chain().has_chapter(id)) == Group.of([0, 1, 2, 3])
}

test "trust is incomplete if a slice names a chapter that has none" {
  expect chain().is_complete()
  expect not trust_of([[[1], [2]], [[0]]]).is_complete()
}

test "a blocking set has a member in every slice" {
  expect three_of_four().is_blocked_by(0, Group.of([1, 2]))
  expect not three_of_four().is_blocked_by(0, Group.of([1]))
  expect not three_of_four().is_blocked_by(9, Group.of([1, 2]))
}
