expect WordSet.of([3, 9, 0, 3]).ranks == [9, 3, 0]

test "a word set keeps each of its words" (ranks: List<Rank>) {
  expect Set.of(WordSet.of(ranks).ranks) == Set.of(ranks)
}

test "a pair that's exactly on the threshold counts" {
  expect min_shared(80, 9, 9) == 8  // 8 of 10
  expect min_shared(81, 9, 9) == 9
  expect min_shared(100, 7, 7) == 7
}

// In floating point, 0.55 * 100 is a little over 55, and rounds up to 56.
test "rounding doesn't decide" {
  expect min_shared(55, 55, 100) == 55
  expect prefix_size(55, 100) == 46
}

test "sets with no words can't share enough" {
  expect min_shared(each(1, 100), 0, 0) == 1
  expect prefix_size(each(1, 100), 0) == 0
}

test "a higher threshold gives a shorter prefix" {
  expect [1, 50, 80, 100].map(threshold => prefix_size(threshold, 10)) == [10, 6, 3, 1]
}
