// Finds the pairs at a threshold below the store's, where the stored ones aren't enough.
//
// A report can't wait for a join, whose index rules out less and less as the threshold falls. So
// this takes a block of responses at a time, gives each a lane, and counts the words that another
// response shares with all of them at once.
import parallel
import ./index { Match, Number }
import ./lanes { Counts, Lane, Lanes }
import ./similarity { Percent, Rank, WordSet }
import ./groups { Grouping }

// How many words past its prefix a first look at a set takes in. It affects only the speed.
const margin = 6

// Which of a block's responses use each word. Most of a store's words are in none of them, and
// those all share the first row, so that the rows fit in a processor's cache.
type Users { rows: List<Lanes>, row_by_rank: List<u32> }

fn Users.of(sets: [WordSet]) -> Users {
  require sets.size <= lanes.width

  var users = Users { rows: [Lanes.new()], row_by_rank: [] }
  for lane, set in sets {
    for rank in set.ranks { users.add(rank, lane) }
  }

  users
}

fn Users.add(edit self, rank: Rank, lane: Lane) {
  @row_by_rank.grow_to(Int(rank) + 1, 0)
  if @row_by_rank[rank] == 0 {
    @row_by_rank[rank] = u32(@rows.size)
    @rows.push(Lanes.new())
  }

  @rows[@row_by_rank[rank]].add(lane)
}

// Counts how many of these words each lane has.
simd fn Users.shared(self, ranks: [Rank]) -> Counts {
  Counts.tally(ranks.map(rank => @rows[@row_by_rank.get(rank) else 0]))
}

// The last block may have lanes to spare. They have no words, so they pair with nothing.
fn ranks_in(sets: [WordSet], lane: Lane) -> [Rank] {
  if lane < sets.size { sets[lane].ranks } else { [] }
}

// Returns the most words that each lane can share with a set of this size, and not be a pair.
fn too_few(threshold: Percent, sets: [WordSet], size: Size) -> Counts {
  Counts.of(List.filled_by(lanes.width, lane => {
    u32(similarity.min_shared(threshold, ranks_in(sets, lane).size, size) - 1)
  }))
}

// Every pair shares a word of the prefix, and one more for each word that's looked at after it.
fn is_ruled_out(threshold: Percent, users: Users, margins: Counts, ranks: [Rank]) -> Bool {
  looked_at = similarity.prefix_size(threshold, ranks.size) + margin
  is_worth_a_look = 2 * looked_at <= ranks.size
  is_worth_a_look and users.shared(ranks[..looked_at]).above(margins).is_empty()
}

// A response, the lanes with which it's a pair, and how many words it shares with each.
data Overlap { response: Size, paired: Lanes, shared: Counts }

pub type Sweep {
  pub readonly threshold: Percent,
  pub readonly sets: [WordSet],
  sizes: List<Size>,  // each size that a set has, once
}

pub fn Sweep.new(threshold: Percent, sets: [WordSet]) -> Sweep {
  Sweep { threshold, sets, sizes: Set.of(sets.map(set => Size(set.ranks.size))).keys() }
}

fn Sweep.block(self, first: Size) -> [WordSet] { @sets[first..].first_items(lanes.width) }

// Returns each response, up to the end of the block at `first`, that's a pair with any in it.
fn Sweep.overlaps(self, first: Size) -> List<Overlap> {
  require first <= @sets.size

  block = @block(first)
  users = Users.of(block)
  margins = Counts.of(List.filled(lanes.width, u32(margin)))
  limits = Map.of_pairs(parallel.map(@sizes, size => (size, too_few(@threshold, block, size))))

  // Most are none, which a box keeps small.
  found = parallel.filled_by(first + block.size, response => {
    ranks = @sets[response].ranks
    if is_ruled_out(@threshold, users, margins, ranks) { return none }
    shared = users.shared(ranks)
    paired = shared.above(limits[ranks.size])
    if paired.is_empty() { none } else { some(Box.of(Overlap { response, paired, shared })) }
  })

  var overlaps = List<Overlap>()
  for each in take found {
    if take each is some(overlap) { overlaps.push(overlap.value) }
  }

  overlaps
}

// Returns the matches of each response in the block at `first`.
fn Sweep.matches_from(self, first: Size) -> List<List<Match>> {
  require first <= @sets.size

  overlaps = @overlaps(first)
  parallel.filled_by(@block(first).size, lane => matches_in(overlaps, first, lane))
}

fn matches_in(overlaps: [Overlap], first: Size, lane: Lane) -> List<Match> {
  var matches = List<Match>()
  for overlap in overlaps {
    if overlap.response < first + lane and overlap.paired.has(lane) {
      shared = u32(overlap.shared.get(lane))
      matches.push(Match { earlier: Number(overlap.response), shared })
    }
  }

  matches
}

// Passes on each pair, in the order in which a join would store them.
pub fn Sweep.each_pair<E>(self, visit: fn(Size, Match) fails E) {
  for first in 0..@sets.size by lanes.width {
    for lane, matches in @matches_from(first) {
      for found in matches { visit(first + lane, found) }
    }
  }
}

// Returns the groups that the pairs connect.
pub fn Sweep.groups(self) -> List<List<Size>> {
  var grouping = Grouping.new(@sets.size)
  for first in 0..@sets.size by lanes.width {
    for member, paired in by_group(edit grouping, @overlaps(first)) {
      for lane in 0..lanes.width {
        if paired.has(lane) { grouping.link(member, first + lane) }
      }
    }
  }

  grouping.groups()
}

// Gathers the lanes that pair with each group, under its earliest member. At a low threshold nearly
// any two responses are a pair, which is far too many to link one at a time.
fn by_group(edit grouping: Grouping, overlaps: [Overlap]) -> Map<Size, Lanes> {
  var gathered = Map<Size, Lanes>()
  for overlap in overlaps {
    edit paired = gathered.get_or_insert(grouping.earliest_with(overlap.response), Lanes.new())
    paired = paired.union(overlap.paired)
  }

  gathered
}
