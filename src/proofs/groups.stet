// The terms of the claims about linking.
part of groups

pub spec fn are_linked(grouping: Grouping, a: Int, b: Int) -> Bool {
  0 <= a < grouping.total and 0 <= b < grouping.total and grouping.are_together(a, b)
}

pub spec fn has_only_merged(was: Grouping, now: Grouping) -> Bool {
  now.total == was.total and every a in 0..was.total {
    every b in 0..was.total {
      if was.are_together(a, b) { now.are_together(a, b) }
    }
  }
}

pub spec fn no_group_crosses(grouping: Grouping, side: Set<Int>) -> Bool {
  every a in 0..grouping.total {
    every b in 0..grouping.total {
      if grouping.are_together(a, b) { side.has(a) == side.has(b) }
    }
  }
}

pub spec fn are_same_groups(was: Grouping, now: Grouping) -> Bool {
  has_only_merged(was, now) and has_only_merged(now, was)
}
