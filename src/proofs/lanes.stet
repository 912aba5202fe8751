// What the rows of digits stand for.
part of lanes

spec fn digit_at(digits: [Lanes], at: Int, lane: Lane) -> Int {
  Int(0 <= at < digits.size and digits[at].has(lane))
}

// The number that's written as `rest`, followed by a lane's lowest `count` digits.
spec fn followed_by(rest: Int, digits: [Lanes], count: Int, lane: Lane) -> Int {
  decreases count

  if count <= 0 { return rest }
  followed_by(2 * rest + digit_at(digits, count - 1, lane), digits, count - 1, lane)
}

proof fn ignores_leading_zeros(digits: [Lanes], count: Int, lane: Lane) {
  require count >= digits.size
  claim followed_by(0, digits, count, lane) == followed_by(0, digits, digits.size, lane)
  decreases count

  if count > digits.size { ignores_leading_zeros(digits, count - 1, lane) }
}

// Of a lane's lowest `count` digits, the highest that differs is greater in `own`.
spec fn leads(own: [Lanes], other: [Lanes], count: Int, lane: Lane) -> Bool {
  decreases count

  if count <= 0 { return false }
  gap = digit_at(own, count - 1, lane) - digit_at(other, count - 1, lane)
  gap > 0 or (gap == 0 and leads(own, other, count - 1, lane))
}

proof fn low_digits_break_ties(
  a: Int,
  b: Int,
  own: [Lanes],
  other: [Lanes],
  count: Int,
  lane: Lane,
) {
  claim (followed_by(a, own, count, lane) > followed_by(b, other, count, lane))
    == (a > b or (a == b and leads(own, other, count, lane)))
  decreases count

  if count > 0 {
    next_a = 2 * a + digit_at(own, count - 1, lane)
    next_b = 2 * b + digit_at(other, count - 1, lane)
    low_digits_break_ties(next_a, next_b, own, other, count - 1, lane)
  }
}
