import random

fn listed(lanes: Lanes) -> List<Bool> { List.filled_by(width, lane => lanes.has(lane)) }

test "each lane is apart from the others" {
  expect Lanes.new().is_empty()
  for lane in 0..width {
    var one = Lanes.new()
    one.add(lane)
    expect not one.is_empty() and listed(one) == List.filled_by(width, other => other == lane)
  }
}

test "a tally counts each lane's rows, from none of them to all" {
  row_count = each(0, 1, 2, 3, 7, 8, 255, 256, 300)
  var rng = random.new(1), rows = List.filled(row_count, Lanes.new())
  for edit row in rows {
    for lane in 0..width {
      if rng.below(width - 1) < lane { row.add(lane) }
    }
  }

  counts = Counts.tally(rows)
  for lane in 0..width { expect counts.get(lane) == rows.count(row => row.has(lane)) }
}

test "numbers of any length read back, and compare as they should" (numbers: List<(u32, u32)>) {
  by_lane = List.filled_by(width, lane => numbers.get(lane % (numbers.size + 1)) else (0, 0))
  left = Counts.of(by_lane.map(both => both.0))
  right = Counts.of(by_lane.map(both => both.1))
  above = left.above(right)
  for lane, (a, b) in by_lane {
    expect left.get(lane) == a and right.get(lane) == b and above.has(lane) == (a > b)
  }

  expect left.above(left).is_empty()
}
