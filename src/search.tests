import random

fn table_of(threshold: Percent, sets: [List<SearchKey>]) -> SearchTable {
  var search = SearchTable.new(threshold)
  for keys in sets { search.add(KeySet.of(keys)) }
  search
}

// Compares every set with every earlier one, using none of the join's code.
fn expect_exhaustive(threshold: Percent, sets: [List<SearchKey>]) {
  search = table_of(threshold, sets)
  plain_sets = sets.map(keys => Set.of(keys))
  for later, a in plain_sets {
    var expected = List<Match>()
    for earlier, b in plain_sets[..later] {
      shared = a.intersection(b).size
      if shared > 0 and shared * 100 >= threshold * a.union(b).size {
        expected.push(Match { earlier: ResponseNumber(earlier), shared: u32(shared) })
      }
    }

    expect search.matches(later) == expected
  }
}

type FewKeys = SearchKey where it < 8

test "the pairs are those of an exhaustive comparison" (
  threshold: Percent,
  sets: List<List<FewKeys>>,
) {
  expect_exhaustive(threshold, sets.map(set => set.map(key => SearchKey(key))))
}

test "a search finds exactly the pairs of all the sets of five words, at every threshold" {
  sets =
    List.filled_by(32, bits => [SearchKey(0), 1, 2, 3, 4].filter(key => (bits >> key) & 1 == 1))
  for threshold in 1..=100 { expect_exhaustive(threshold, sets) }
}

test "a search finds exactly the pairs of edited copies of a long letter" {
  var rng = random.new(each(1, 2, 3)), sets = List<List<SearchKey>>()
  for _ in 0..40 {
    var letter = List.filled_by(60, at => SearchKey(at * 3))
    for _ in 0..rng.below(12) { _ = letter.swap_remove(rng.below(letter.size)) }
    for _ in 0..rng.below(12) { letter.push(SearchKey(rng.below(200))) }
    sets.push(letter)
  }

  expect_exhaustive(each(70, 80, 90), sets)
}

// A filter that let everything through would give the same pairs, only slowly.
test "sharing only common words doesn't make a candidate" {
  search = table_of(80, [[9, 3, 2, 1, 0, 8], [7, 3, 2, 1, 0, 6]])
  expect search.postings.sum(list => list.size) == 4
  expect search.candidates(1).is_empty()
}

test "sharing a rare word with a much shorter response doesn't make a candidate" {
  expect table_of(80, [[9, 0], [9, 3, 2, 1, 0]]).candidates(1).is_empty()
}

test "sharing a rare word too late in both sets doesn't make a candidate" {
  expect table_of(80, [[9, 7, 2, 1, 0], [8, 7, 2, 1, 0]]).candidates(1).is_empty()
  expect table_of(66, [[9, 7, 2, 1, 0], [8, 7, 2, 1, 0]]).candidates(1).list() == [0]
}
