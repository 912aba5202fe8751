// Sorts responses into the groups that their pairs connect.
part proofs/groups

import graph { UnionFind }

pub type Grouping { pub readonly total: Size, sets: UnionFind }
  // Grouping never changes the total received.
  claim every method { @total == old @total }

pub spec fn Grouping.are_together(self, a: Int, b: Int) -> Bool {
  @sets.smallest_in_set(a) == @sets.smallest_in_set(b)
}

// Starts with each response in a group of its own.
pub fn Grouping.new(total: Size) -> Grouping {
  claim result.total == total
  claim every a in 0..total {
    every b in 0..total { result.are_together(a, b) == (a == b) }
  }

  Grouping { total, sets: UnionFind.new() }
}

// Merges the groups of a pair, and no others.
pub fn Grouping.link(edit self, first: Size, second: Size) {
  require first < @total, second < @total
  claim every a in 0..@total {
    every b in 0..@total {
      @are_together(a, b)
        == ((old self).are_together(a, b)
          or ((old self).are_together(a, first) and (old self).are_together(b, second))
          or ((old self).are_together(a, second) and (old self).are_together(b, first)))
    }
  }

  _ = @sets.union(first, second)
}

// Returns the first member of a response's group.
pub fn Grouping.earliest_with(edit self, response: Size) -> Size {
  claim result <= response and @are_together(result, response)
  claim are_same_groups(old self, self)

  @sets.find(response)
}

// Returns the largest group first. Ties, and each group's members, are in the order received.
pub fn Grouping.groups(self) -> List<List<Size>> {
  // No response is left out, and the groups have no room for one to be counted twice.
  claim every response in 0..@total {
    any group in result { group.has(response) }
  }

  claim result.sum(group => group.size) == @total
  claim every group in result { group.size > 0 }

  // Each group is all of the responses that were linked together, and only those.
  claim every group in result {
    every member in group {
      member < @total
        and every other in 0..@total { group.has(other) == @are_together(member, other) }
    }
  }

  var groups = List.filled(@total, List<Size>())
  for response, earliest in @sets.labels(@total) {
    invariant groups.size == @total and groups.sum(group => group.size) == response
    invariant every label, group in groups {
      every member in group { member < response and @sets.smallest_in_set(member) == label }
    }

    invariant every done in 0..response { groups[@sets.smallest_in_set(done)].has(done) }

    groups[earliest].push(response)
  }

  groups.retain(group => not group.is_empty())
  groups.sort_by(group => -group.size)
  groups
}
