const third = Share { part: 1, whole: 3 }

test "an employer within the cap keeps every vote" {
  expect vote_limit([2, 2, 1, 1], third) == 2
  expect vote_limit([9, 1], Share { part: 1, whole: 1 }) == 9
}

test "the cap is a share of the strength that's left after capping" {
  expect vote_limit([8, 1, 1], third) == 1
  expect vote_limit([8, 1, 1, 1, 1], third) == 2
}

test "capping the largest employer can put the next one over the cap" {
  expect vote_limit([20, 8, 1, 1, 1], third) == 3
}

test "too few employers get one vote each" {
  expect vote_limit([5, 3], third) == 1
  expect vote_limit([5], third) == 1
  expect vote_limit([], third) == 1
}
