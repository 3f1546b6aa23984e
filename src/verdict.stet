// Where a read goes, given its distance from each tag.

pub type Verdict = sample(u32) | ambiguous | unmatched

// A verdict as one number, which the hot loops can store and count without a branch.
pub type Bin = u32

pub const unmatched_bin: Bin = 0
pub const ambiguous_bin: Bin = 1
pub const first_sample_bin: Bin = 2

pub inline fn Verdict.bin(self) -> Bin {
  match self {
    :unmatched => unmatched_bin
    :ambiguous => ambiguous_bin
    :sample(index) => first_sample_bin + index
  }
}

// Each verdict has a row of the counts to itself, and only the samples' rows hold assigned reads.
pub proof fn bins_tell_verdicts_apart(a: Verdict, b: Verdict) {
  claim if a.bin() returns a_bin and b.bin() returns b_bin { (a_bin == b_bin) == (a == b) }
  claim if a.bin() returns bin { (bin >= first_sample_bin) == (a is :sample(_)) }
}

// The nearest tag wins, if it's within reach and no other is as near.
pub simd fn judge(distances: [u8], reach: Int) -> Verdict {
  // A read never goes to a sample while another is as near.
  claim if result is :sample(chosen) { wins(distances, chosen, reach) }

  // A read that has a clear winner is never thrown away.
  claim every index in 0..distances.size {
    if wins(distances, index, reach) { result is :sample(chosen) and chosen == index }
  }

  claim (result is :unmatched) == every distance in distances { distance > reach }

  least = distances.min() else return :unmatched
  if least > reach { return :unmatched }
  first = distances.find_or_end(least)
  if distances[first + 1..].has(least) { :ambiguous } else { :sample(u32(first)) }
}

pub spec fn wins(distances: [u8], index: Int, reach: Int) -> Bool {
  0 <= index < distances.size
    and distances[index] <= reach
    and every other in 0..distances.size { other == index or distances[other] > distances[index] }
}

test "only a tie for nearest is ambiguous" {
  expect judge([3, 3, 2], 3) == :sample(2)
  expect judge([2, 3, 2], 2) == :ambiguous
  expect judge([2, 3, 2], 1) == :unmatched
  expect judge([], 1) == :unmatched
}
