// Counts in 512 lanes side by side. Each lane is one bit of a row, so a vector instruction works on
// hundreds of them at once.
import masks

const part_count = 8
pub const width = 64 * part_count

pub type Lane = Int where 0 <= it < width

// A set of lanes.
pub type Lanes { parts: [u64; part_count] }

pub fn Lanes.new() -> Lanes { Lanes { parts: [0; part_count] } }

pub fn Lanes.has(self, lane: Lane) -> Bool { (@parts[lane / 64] >> (lane % 64)) & 1 == 1 }

pub fn Lanes.add(edit self, lane: Lane) { @parts[lane / 64] |= u64(1) << (lane % 64) }

pub fn Lanes.is_empty(self) -> Bool { @parts.all(part => part == 0) }

pub inline fn Lanes.union(self, other: Lanes) -> Lanes { @combine(other, (a, b) => a | b) }

inline fn Lanes.intersection(self, other: Lanes) -> Lanes { @combine(other, (a, b) => a & b) }

inline fn Lanes.difference(self, other: Lanes) -> Lanes { @combine(other, (a, b) => a & ~b) }

inline fn Lanes.xor(self, other: Lanes) -> Lanes { @combine(other, (a, b) => a ^ b) }

inline fn Lanes.combine(self, other: Lanes, operation: fn(u64, u64) -> u64) -> Lanes {
  var combined = Lanes.new()
  for at in 0..part_count { combined.parts[at] = operation(@parts[at], other.parts[at]) }
  combined
}

// A number for each lane, in binary. The first row has every lane's lowest digit.
pub type Counts { digits: List<Lanes> }

pub simd fn Counts.of(take numbers: List<u32>) -> Counts {
  require numbers.size == width

  var digits = List<Lanes>()
  while numbers.any(number => number > 0) {
    var odd = Lanes.new()
    for at in 0..part_count {
      odd.parts[at] = masks.bitmask_x64(bit => numbers[64 * at + bit] % 2 == 1)
    }

    digits.push(odd)
    for edit number in numbers { number /= 2 }
  }

  Counts { digits }
}

// Counts how many of the rows have each lane.
pub inline fn Counts.tally(take rows: List<Lanes>) -> Counts {
  var digits = List<Lanes>()
  digits.reserve(64 - u64(rows.size).leading_zeros())
  while not rows.is_empty() { digits.push(halve(edit rows)) }
  Counts { digits }
}

// Leaves half as many rows, which have each lane half as often, and returns the remainders.
inline fn halve(edit rows: List<Lanes>) -> Lanes {
  var odd = if rows.size % 2 == 1 { rows[rows.size - 1] } else { Lanes.new() }
  for at in 0..rows.size / 2 {
    just_one = rows[2 * at].xor(rows[2 * at + 1])
    rows[at] = rows[2 * at].intersection(rows[2 * at + 1]).union(just_one.intersection(odd))
    odd = odd.xor(just_one)
  }

  rows.truncate(rows.size / 2)
  odd
}

pub fn Counts.get(self, lane: Lane) -> Int {
  var number = 0
  for digit in reverse @digits { number = 2 * number + Int(digit.has(lane)) }
  number
}

// Returns the lanes in which the number is greater than the other's.
pub simd fn Counts.above(self, other: Counts) -> Lanes {
  var ahead = Lanes.new()
  for at in 0..max(@digits.size, other.digits.size) {
    own = @digits.get(at) else Lanes.new()
    theirs = other.digits.get(at) else Lanes.new()
    ahead = ahead.difference(theirs.difference(own)).union(own.difference(theirs))
  }

  ahead
}
