// Tests whether reads are within a few edits of tags, for 16 pairs at once, by Ukkonen's method
// (Information and Control 64, 1985).
//
// In the textbook table of edit distances, a path with few edits stays in a band of diagonals, and
// it's enough to know how far down each diagonal it can get. That's held as a word with a bit set
// for each letter of the tag that's still *ahead*, so a run of matches is passed in one step.
part proofs/band

import masks
import ./distance { distance, separation }
import ./grid { cell, matches }
import ./head { Head, head_size, tag_of }
import ./rules { Length }

pub const lanes = 16

// The work and the registers that it takes grow with the edits. More than this are left to a panel.
pub const max_depth = 6

pub type Depth = Int where 0 <= it <= max_depth

// A read's head in each lane.
pub data Reads {
  low: [u32; lanes] = [0; lanes],
  high: [u32; lanes] = [0; lanes],
  known: [u32; lanes] = [0; lanes],
}

pub spec fn Reads.head(self, lane: Int) -> Head {
  require 0 <= lane < lanes

  Head { low: @low[lane], high: @high[lane], known: @known[lane] }
}

pub inline fn Reads.repeat(head: Head) -> Reads {
  Reads { low: [head.low; lanes], high: [head.high; lanes], known: [head.known; lanes] }
}

pub inline fn Reads.put(edit self, lane: Int, head: Head) {
  @low[lane] = head.low
  @high[lane] = head.high
  @known[lane] = head.known
}

// A tag's head in each lane. All of a tag's letters are known.
pub data Tags { low: [u32; lanes] = [0; lanes], high: [u32; lanes] = [0; lanes] }

pub spec fn Tags.tag(self, lane: Int, length: Length) -> [u8] {
  require 0 <= lane < lanes

  tag_of(@low[lane], @high[lane], length)
}

pub inline fn Tags.put(edit self, lane: Int, head: Head) {
  @low[lane] = head.low
  @high[lane] = head.high
}

// What's measured between a tag and a read. For `separation`, the read has to be a tag too.
pub type Measure = distance | separation

pub spec fn measured(measure: Measure, tag: [u8], head: Head) -> Int {
  match measure {
    :distance => distance(tag, head.letters())
    :separation => separation(tag, head.letters()[..min(tag.size, head_size)])
  }
}

// Returns a bit for each lane where the measure, of the tag and the read's head, is at most
// `depth`.
pub inline fn within(
  measure: Measure,
  tags: Tags,
  length: Length,
  reads: Reads,
  depth: Depth,
) -> u16 {
  claim every k in 0..lanes {
    has_bit(result, k) == (measured(measure, tags.tag(k, length), reads.head(k)) <= depth)
  }

  // Each depth and each step of it has its own copy of the code, so that the loops are unrolled,
  // their tests vanish and the band stays in registers. Plain loops take seven times as long.
  match depth {
    0 => within_fixed<0>(measure, tags, length, reads)
    1 => within_fixed<1>(measure, tags, length, reads)
    2 => within_fixed<2>(measure, tags, length, reads)
    3 => within_fixed<3>(measure, tags, length, reads)
    4 => within_fixed<4>(measure, tags, length, reads)
    5 => within_fixed<5>(measure, tags, length, reads)
    else => within_fixed<max_depth>(measure, tags, length, reads)
  }
}

inline fn within_fixed<depth>(measure: Measure, tags: Tags, length: Length, reads: Reads) -> u16 {
  proved require depth <= max_depth
  claim every k in 0..lanes {
    has_bit(result, k) == (measured(measure, tags.tag(k, length), reads.head(k)) <= depth)
  }

  var band = Band {}
  band.widen<0>(measure, tags, length, reads)
  if depth >= 1 { band.widen<1>(measure, tags, length, reads) }
  if depth >= 2 { band.widen<2>(measure, tags, length, reads) }
  if depth >= 3 { band.widen<3>(measure, tags, length, reads) }
  if depth >= 4 { band.widen<4>(measure, tags, length, reads) }
  if depth >= 5 { band.widen<5>(measure, tags, length, reads) }
  if depth >= 6 { band.widen<6>(measure, tags, length, reads) }

  last_letter = u32(1) << (length - 1)
  masks.bitmask_x16(k => band.never_passed[k] & last_letter == 0)
}

const diagonals = 2 * max_depth + 1

// Each word has a bit for each letter of the tag.
type Band {
  differs: [[u32; lanes]; diagonals] = [[0; lanes]; diagonals],
  ahead: [[u32; lanes]; diagonals] = [[0; lanes]; diagonals],
  never_passed: [u32; lanes] = [~u32(0); lanes],
}

// Allows one more edit, to make `edits` in all.
inline fn Band.widen<edits>(
  edit self,
  measure: Measure,
  tags: Tags,
  _length: Length,
  reads: Reads,
) {
  spec pairs = pairs_of(measure, tags, _length, reads)
  proved require edits <= max_depth and @allows(pairs, edits - 1)
  claim @allows(pairs, edits)

  before = copy @ahead
  for diagonal in max_depth - edits..max_depth + edits + 1 {
    shift = diagonal - max_depth
    for k in 0..lanes {
      invariant every lane in 0..lanes {
        @is_done_below(diagonal + Int(lane < k), lane, pairs[lane], edits)
      }

      spec earlier = self
      if shift == edits or shift == -edits {
        @differs[diagonal][k] = ~slide(reads.known[k], shift)
          | (tags.low[k] ^ slide(reads.low[k], shift))
          | (tags.high[k] ^ slide(reads.high[k], shift))
      }

      proof if shift == edits or shift == -edits {
        slid_words_show_differences(measure, tags, _length, reads, k, shift)
      }

      prove pairs[k].differs(@differs[diagonal][k], shift)

      // The last edit changed, dropped or inserted a letter.
      var stops = @differs[diagonal][k]
      if -edits < shift < edits { stops &= before[diagonal][k] <<% 1 }
      if shift + 1 < edits { stops &= before[diagonal + 1][k] <<% 1 }
      if shift - 1 > -edits { stops &= before[diagonal - 1][k] }

      @ahead[diagonal][k] = stops | (0 -% stops)  // Every bit from the lowest one up.

      // For a separation it's enough to reach the end of the other tag, which insertions bring
      // nearer.
      head_start = if measure is :separation { max(shift, 0) } else { 0 }
      @never_passed[k] &= @ahead[diagonal][k] <<% head_start
      proof {
        one_more_edit(
          pairs[k],
          shift,
          edits,
          @differs[diagonal][k],
          before[diagonal][k],
          before[min(diagonal + 1, diagonals - 1)][k],
          before[max(diagonal - 1, 0)][k],
          stops,
        )
        passing_is_noted(pairs[k], shift, edits, earlier.never_passed[k], @ahead[diagonal][k])
      }
    }
  }

  prove every lane in 0..lanes {
    pairs[lane].is_open_below(edits + 1, edits) == (pairs[lane].apart() > edits)
  } by {
    band_decides(pairs[lane], edits)
  }
}

// Lines a read up with a tag, after `shift` more letters have been inserted than dropped.
inline fn slide(bits: u32, shift: Int) -> u32 {
  if shift >= 0 { bits >> shift } else { bits <<% -shift }
}
