// Finds the pairs at a threshold below the store's, where the stored ones aren't enough.
//
// A report can't wait for a join, whose search rules out less and less as the threshold falls. So
// this takes a block of responses at a time, gives each a lane, and counts the words that another
// response shares with all of them at once.
part proofs/sweep

import parallel
import ./exhaustive
import ./groups { Grouping, are_linked, are_same_groups, has_only_merged, no_group_crosses }
import ./lanes { Counts, Lane, Lanes }
import ./response { Response, ResponseNumber }
import ./similarity { Match, Percent, Rank, WordSet, is_enough, is_pair, shared_words }

// How many words past its prefix a first look at a set takes in. It affects only the speed.
const margin = 6

// Which of a block's responses use each word. Most of a store's words are in none of them, and
// those all share the first row, so that the rows fit in a processor's cache.
type Users { rows: List<Lanes>, row_by_rank: List<u32> }
  claim @rows.size > 0 and every lane in 0..lanes.width { not @rows[0].has(lane) }

  // Every other row belongs to one word.
  claim every rank, row in @row_by_rank {
    row < @rows.size
      and every other, its_row in @row_by_rank { its_row != row or row == 0 or other == rank }
  }

fn Users.of(sets: [WordSet]) -> Users {
  require sets.size <= lanes.width
  claim result.are_of(sets)

  var users = Users { rows: [Lanes.new()], row_by_rank: [] }
  for lane, set in sets {
    for at, rank in set.ranks {
      invariant every word: Rank {
        every each in 0..lanes.width {
          users.has(word, each)
            == if each == lane {
              set.ranks[..at].has(word)
            } else {
              each < lane and sets[each].ranks.has(word)
            }
        }
      }

      users.add(rank, lane)
    }
  }

  users
}

fn Users.add(edit self, rank: Rank, lane: Lane) {
  claim every word: Rank {
    every each in 0..lanes.width {
      @has(word, each) == ((old self).has(word, each) or (word == rank and each == lane))
    }
  }

  @row_by_rank.grow_to(Int(rank) + 1, 0)
  if @row_by_rank[rank] == 0 {
    @row_by_rank[rank] = u32(@rows.size)
    @rows.push(Lanes.new())
  }

  @rows[@row_by_rank[rank]].add(lane)
}

// Counts how many of these words each lane has.
simd fn Users.shared(self, ranks: [Rank]) -> Counts {
  claim every lane in 0..lanes.width {
    result.number(lane) == ranks.count(rank => @has(rank, lane))
  }

  Counts.tally(ranks.map(rank => @rows[@row_by_rank.get(rank) else 0]))
}

// The last block may have lanes to spare. They have no words, so they pair with nothing.
fn ranks_in(sets: [WordSet], lane: Lane) -> [Rank] {
  if lane < sets.size { sets[lane].ranks } else { [] }
}

// Returns the most words that each lane can share with a set of this size, and not be a pair.
fn too_few(threshold: Percent, sets: [WordSet], size: Size) -> Counts {
  claim is_limit(result, threshold, sets, size)

  Counts.of(List.filled_by(lanes.width, lane => {
    u32(similarity.min_shared(threshold, ranks_in(sets, lane).size, size) - 1)
  }))
}

// A response, the lanes with which it's a pair, and how many words it shares with each.
data Overlap { response: Size, paired: Lanes, shared: Counts }

// Some responses, one in each lane.
type Block {
  threshold: Percent,
  sets: [WordSet],
  users: Users,
  margins: Counts,
  limits: Map<Size, Counts>,  // by the size of the other set
}
  claim @sets.size <= lanes.width and @users.are_of(@sets)
  claim every lane in 0..lanes.width { @margins.number(lane) == margin }
  claim every size, limit in @limits { is_limit(limit, @threshold, @sets, size) }

// It can be compared with any set that has one of these sizes.
fn Block.new(threshold: Percent, sets: [WordSet], sizes: [Size]) -> Block {
  claim result.threshold == threshold and result.sets == sets

  Block {
    threshold,
    sets,
    users: Users.of(sets),
    margins: Counts.of(List.filled(lanes.width, u32(margin))),
    limits: Map.of_pairs(parallel.map(sizes, size => (size, too_few(threshold, sets, size)))),
  }
}

// Every pair shares a word of the prefix, and one more for each word that's looked at after it.
fn Block.rules_out(self, ranks: [Rank]) -> Bool {
  claim if result {
    every lane in 0..lanes.width {
      100 * ranks.count(rank => @users.has(rank, lane)) < @threshold * ranks.size
    }
  }

  looked_at = similarity.prefix_size(@threshold, ranks.size) + margin
  is_worth_a_look = 2 * looked_at <= ranks.size
  is_worth_a_look and @users.shared(ranks[..looked_at]).above(@margins).is_empty()
}

// Returns none if the response is a pair with no lane. That's the usual case, so it's kept small.
fn Block.overlap(self, response: Size, set: WordSet) -> Box<Overlap>? {
  claim if result is some(found) {
    found.value.response == response and found.value.is_right(@threshold, @sets, set)
  } else {
    every own in @sets { not is_pair(@threshold, own.ranks, set.ranks) }
  }

  prove every lane, own in @sets {
    set.ranks.count(rank => @users.has(rank, lane)) == shared_words(own.ranks, set.ranks)
      and if is_pair(@threshold, own.ranks, set.ranks) {
        100 * shared_words(own.ranks, set.ranks) >= @threshold * set.ranks.size
      }
  } by {
    a_pair_shares_enough_of_each(@threshold, own, set)
  }

  if @rules_out(set.ranks) { return none }
  shared = @users.shared(set.ranks)
  paired = shared.above(@limits[set.ranks.size])
  if paired.is_empty() { return none }
  Box.of(Overlap { response, paired, shared })
}

pub type Sweep {
  pub readonly threshold: Percent,
  pub readonly sets: [WordSet],
  sizes: List<Size>,  // each size that a set has, once
}

pub fn Sweep.new(threshold: Percent, sets: [WordSet]) -> Sweep {
  Sweep { threshold, sets, sizes: Set.of(sets.map(set => Size(set.ranks.size))).keys() }
}

fn Sweep.block_end(self, first: Size) -> Size { min(first + lanes.width, @sets.size) }

// Returns each response, up to the end of the block at `first`, that's a pair with any in it.
fn Sweep.overlaps(self, first: Size) -> List<Overlap> {
  require first <= @sets.size
  claim @are_overlaps(first, @block_end(first), result)

  end = @block_end(first)
  block = Block.new(@threshold, @sets[first..end], @sizes)
  found = parallel.filled_by(end, response => block.overlap(response, @sets[response]))
  var overlaps = List<Overlap>()
  for response, each in take found {
    invariant @are_overlaps(first, response, overlaps)

    if take each is some(overlap) { overlaps.push(overlap.value) }
  }

  overlaps
}

// Returns the matches of each response in the block at `first`.
fn Sweep.matches_from(self, first: Size) -> List<List<Match>> {
  require first <= @sets.size
  claim result.size == min(lanes.width, @sets.size - first)
  claim every lane, matches in result { are_its_matches(@threshold, @sets, first + lane, matches) }

  overlaps = @overlaps(first)
  parallel.filled_by(@block_end(first) - first, lane => @matches_in(overlaps, first, lane))
}

fn Sweep.matches_in(self, overlaps: [Overlap], first: Size, lane: Lane) -> List<Match> {
  proved require first + lane < @sets.size and @are_overlaps(first, @block_end(first), overlaps)
  claim are_its_matches(@threshold, @sets, first + lane, result)

  var matches = List<Match>()
  for at, overlap in overlaps {
    invariant every found in matches { at > 0 and found.earlier <= overlaps[at - 1].response }

    if overlap.response < first + lane and overlap.paired.has(lane) {
      shared = u32(overlap.shared.get(lane))
      matches.push(Match { earlier: ResponseNumber(overlap.response), shared })
    }
  }

  matches
}

// Passes on each pair, in the order in which a join would store them.
pub fn Sweep.each_pair<E>(self, visit: fn(Size, Match) fails E) {
  for first in 0..@sets.size by lanes.width {
    for lane, matches in @matches_from(first) {
      for found in matches { visit(first + lane, found) }
    }
  }
}

// Returns the groups that the pairs connect.
pub fn Sweep.groups(self) -> List<List<Size>> {
  claim are_the_groups(@threshold, @sets, result)

  var grouping = Grouping.new(@sets.size)
  var first: Size = 0
  while first < @sets.size {
    invariant grouping.total == @sets.size and @has_linked(grouping, first)
    invariant @has_linked_only_pairs(grouping)

    @link_block(edit grouping, first)
    first = @block_end(first)
  }

  grouping.groups()
}

fn Sweep.link_block(self, edit grouping: Grouping, first: Size) {
  proved require first <= @sets.size and grouping.total == @sets.size
  proved require @has_linked(grouping, first) and @has_linked_only_pairs(grouping)
  claim grouping.total == @sets.size and @has_linked(grouping, @block_end(first))
  claim @has_linked_only_pairs(grouping)

  gathered = by_group(edit grouping, @overlaps(first))
  for member, paired in gathered {
    invariant has_only_merged(old grouping, grouping) and @has_linked_only_pairs(grouping)
    invariant every done, its_lanes in gathered {
      _rest.has(done) or has_linked_lanes(grouping, done, first, its_lanes, lanes.width)
    }

    link_lanes(edit grouping, member, first, paired)
  }
}

// Gathers the lanes that pair with each group, under its earliest member. At a low threshold nearly
// any two responses are a pair, which is far too many to link one at a time.
fn by_group(edit grouping: Grouping, overlaps: [Overlap]) -> Map<Size, Lanes> {
  proved require every overlap in overlaps { overlap.response < grouping.total }
  claim are_same_groups(old grouping, grouping) and gathers(result, old grouping, overlaps)

  var gathered = Map<Size, Lanes>()
  for at, overlap in overlaps {
    invariant are_same_groups(old grouping, grouping)
      and gathers(gathered, old grouping, overlaps[..at])

    edit paired = gathered.get_or_insert(grouping.earliest_with(overlap.response), Lanes.new())
    paired = paired.union(overlap.paired)
  }

  gathered
}

fn link_lanes(edit grouping: Grouping, member: Size, first: Size, paired: Lanes) {
  claim has_only_merged(old grouping, grouping)
  claim has_linked_lanes(grouping, member, first, paired, lanes.width)
  claim every side: Set<Int> {
    if no_group_crosses(old grouping, side) and no_lane_crosses(member, first, paired, side) {
      no_group_crosses(grouping, side)
    }
  }

  for lane in 0..lanes.width {
    if paired.has(lane) { grouping.link(member, first + lane) }
  }
}
