// Counts in 512 lanes side by side. Each lane is one bit of a row, so a vector instruction works on
// hundreds of them at once.
part proofs/lanes

import masks

const part_count = 8
pub const width = 64 * part_count

pub type Lane = Int where 0 <= it < width

// A set of lanes.
pub type Lanes { parts: [u64; part_count] }

pub fn Lanes.new() -> Lanes {
  claim every lane in 0..width { not result.has(lane) }

  Lanes { parts: [0; part_count] }
}

inline fn Lanes.of(is_member: pure fn(Lane) -> Bool) -> Lanes {
  claim every lane in 0..width { result.has(lane) == is_member(lane) }

  var members = Lanes.new()
  for at in 0..part_count {
    members.parts[at] = masks.bitmask_x64(bit => is_member(64 * at + bit))
  }

  members
}

pub fn Lanes.has(self, lane: Lane) -> Bool { (@parts[lane / 64] >> (lane % 64)) & 1 == 1 }

pub fn Lanes.add(edit self, lane: Lane) {
  claim every each in 0..width { @has(each) == (each == lane or (old self).has(each)) }

  @parts[lane / 64] |= u64(1) << (lane % 64)
}

pub fn Lanes.is_empty(self) -> Bool {
  claim if result {
    every lane in 0..width { not @has(lane) }
  }

  @parts.all(part => part == 0)
}

pub inline fn Lanes.union(self, other: Lanes) -> Lanes {
  claim every lane in 0..width { result.has(lane) == (@has(lane) or other.has(lane)) }

  @combine(other, (a, b) => a | b)
}

inline fn Lanes.intersection(self, other: Lanes) -> Lanes {
  claim every lane in 0..width { result.has(lane) == (@has(lane) and other.has(lane)) }

  @combine(other, (a, b) => a & b)
}

inline fn Lanes.difference(self, other: Lanes) -> Lanes {
  claim every lane in 0..width { result.has(lane) == (@has(lane) and not other.has(lane)) }

  @combine(other, (a, b) => a & ~b)
}

inline fn Lanes.xor(self, other: Lanes) -> Lanes {
  claim every lane in 0..width { result.has(lane) == (@has(lane) != other.has(lane)) }

  @combine(other, (a, b) => a ^ b)
}

inline fn Lanes.combine(self, other: Lanes, operation: fn(u64, u64) -> u64) -> Lanes {
  var combined = Lanes.new()
  for at in 0..part_count { combined.parts[at] = operation(@parts[at], other.parts[at]) }
  combined
}

// A number for each lane, in binary. The first row has every lane's lowest digit.
pub type Counts { digits: List<Lanes> }

pub spec fn Counts.number(self, lane: Lane) -> Int { followed_by(0, @digits, @digits.size, lane) }

pub simd fn Counts.of(take numbers: List<u32>) -> Counts {
  require numbers.size == width
  claim every lane in 0..width { result.number(lane) == (old numbers)[lane] }

  var digits = List<Lanes>()
  while numbers.any(number => number > 0) {
    invariant numbers.size == width and every lane in 0..width {
      followed_by(numbers[lane], digits, digits.size, lane) == (old numbers)[lane]
    }

    odd = Lanes.of(lane => numbers[lane] % 2 == 1)
    digits.push(odd)
    for edit number in numbers { number /= 2 }
  }

  Counts { digits }
}

pub spec fn rows_with(rows: [Lanes], lane: Lane) -> Int { rows.count(row => row.has(lane)) }

// Counts how many of the rows have each lane.
pub inline fn Counts.tally(take rows: List<Lanes>) -> Counts {
  claim every lane in 0..width { result.number(lane) == rows_with(old rows, lane) }

  var digits = List<Lanes>()
  digits.reserve(64 - u64(rows.size).leading_zeros())
  while not rows.is_empty() {
    invariant every lane in 0..width {
      followed_by(rows_with(rows, lane), digits, digits.size, lane) == rows_with(old rows, lane)
    }

    digits.push(halve(edit rows))
  }

  Counts { digits }
}

// Leaves half as many rows, which have each lane half as often, and returns the remainders.
inline fn halve(edit rows: List<Lanes>) -> Lanes {
  claim every lane in 0..width {
    2 * rows_with(rows, lane) + Int(result.has(lane)) == rows_with(old rows, lane)
  }

  var odd = if rows.size % 2 == 1 { rows[rows.size - 1] } else { Lanes.new() }
  for at in 0..rows.size / 2 {
    invariant rows.size == old rows.size
      and every left in at..rows.size { rows[left] == (old rows)[left] }
    invariant every lane in 0..width {
      2 * rows_with(rows[..at], lane) + Int(odd.has(lane))
        == rows_with((old rows)[..2 * at], lane) + rows_with((old rows)[rows.size / 2 * 2..], lane)
    }

    just_one = rows[2 * at].xor(rows[2 * at + 1])
    rows[at] = rows[2 * at].intersection(rows[2 * at + 1]).union(just_one.intersection(odd))
    odd = odd.xor(just_one)
  }

  rows.truncate(rows.size / 2)
  odd
}

pub fn Counts.get(self, lane: Lane) -> Int {
  claim result == @number(lane)

  var number = 0
  for digit in reverse @digits { number = 2 * number + Int(digit.has(lane)) }

  number
}

// Returns the lanes in which the number is greater than the other's.
pub simd fn Counts.above(self, other: Counts) -> Lanes {
  claim every lane in 0..width { result.has(lane) == (@number(lane) > other.number(lane)) } by {
    // Both are padded with zeros to the same length.
    count = max(@digits.size, other.digits.size)
    ignores_leading_zeros(@digits, count, lane)
    ignores_leading_zeros(other.digits, count, lane)  // Either may be the shorter.
    low_digits_break_ties(0, 0, @digits, other.digits, count, lane)
  }

  var ahead = Lanes.new()
  for at in 0..max(@digits.size, other.digits.size) {
    invariant every lane in 0..width { ahead.has(lane) == leads(@digits, other.digits, at, lane) }

    own = @digits.get(at) else Lanes.new()
    theirs = other.digits.get(at) else Lanes.new()
    ahead = ahead.difference(theirs.difference(own)).union(own.difference(theirs))
  }

  ahead
}
