import random

// Compares every set with every earlier one, using none of the sweep's code.
fn expect_exhaustive(threshold: Percent, drawn: [List<Rank>]) {
  sets = drawn.map(ranks => WordSet.of(ranks))
  var expected = List<(Size, Match)>()
  for later, a in sets {
    for earlier, b in sets[..later] {
      shared = a.ranks.count(rank => b.ranks.has(rank))
      if shared > 0 and 100 * shared >= threshold * (a.ranks.size + b.ranks.size - shared) {
        expected.push((later, Match { earlier: ResponseNumber(earlier), shared: u32(shared) }))
      }
    }
  }

  sweep = Sweep.new(threshold, sets)
  var pairs = List<(Size, Match)>()
  sweep.each_pair((later, found) => pairs.push((later, found)))
  expect pairs == expected

  var grouping = Grouping.new(sets.size)
  for (later, found) in expected { grouping.link(found.earlier, later) }
  expect sweep.groups() == grouping.groups()
}

type FewRanks = Rank where it < 8

test "a sweep agrees with an exhaustive comparison" (
  threshold: Percent,
  sets: List<List<FewRanks>>,
) {
  expect_exhaustive(threshold, sets.map(set => set.map(rank => Rank(rank))))
}

test "a sweep is exact on all the sets of five words, at every threshold" {
  sets = List.filled_by(32, bits => [Rank(0), 1, 2, 3, 4].filter(rank => (bits >> rank) & 1 == 1))
  for threshold in 1..=100 { expect_exhaustive(threshold, sets) }
}

test "a sweep is exact across blocks, whether or not the last is full" {
  var rng = random.new(1), sets = List<List<Rank>>()
  for _ in 0..each(lanes.width, lanes.width + 1, 2 * lanes.width + 70) {
    sets.push(List.filled_by(rng.below(7), _ => Rank(rng.below(60))))
  }

  expect_exhaustive(each(1, 50), sets)
}

fn commonest(count: Size) -> List<Rank> { List.filled_by(count, rank => Rank(rank)) }

// The two are in different blocks, since a response is never ruled out by its own.
test "a first look keeps a pair that's just on the threshold, and shares only its commonest words" {
  kept: Percent = each(56, 57, 70, 99)
  sets = [commonest(100)] + List.filled(lanes.width, List<Rank>()) + [commonest(kept)]
  expect_exhaustive(kept + each(0, 1), sets)
}

// One that ruled nothing out would give the same pairs, only slowly.
test "a first look rules out a set that shares one word too few" {
  sets = [WordSet.of(commonest(69))]
  expect Block.new(70, sets, [100]).rules_out(WordSet.of(commonest(100)).ranks)
}
