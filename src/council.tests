import ./helpers { three_of_four, trust_of }

test "overlapping trust is allowed" { expect Council(three_of_four()).trust == three_of_four() }

test "two camps are rejected, even if a chapter trusts both" {
  trust = trust_of([[[1]], [[0]], [[0, 3]], [[4]], [[3]]])
  expect Council(trust) fails split
    and split == Split { first: Group.of([0, 1]), second: Group.of([3, 4]) }
}

test "a chapter that trusts only itself has to be in every quorum" {
  expect Council(trust_of([[[]], [[0]], [[1]]])) succeeds
  expect Council(trust_of([[[]], [[2]], [[1]]])) fails Split { .. }
}
