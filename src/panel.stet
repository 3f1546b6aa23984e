// Measures a sequence against many tags at once, by Myers' bit-vector algorithm (J. ACM 46, 1999).
//
// In the textbook table of edit distances, a row stands for a letter of the tag and a column for a
// letter of the sequence. Neighboring cells differ by at most one, so a whole column fits in two
// words, which say where it rises and where it falls. Each tag has a vector lane of its own.
import ./dna
import ./rules { Length }

const lanes = 16

// Bit i of places[code][lane] is set if that lane's tag has that letter at position i. The row for
// unknown letters stays zero, since they match nothing. So does a lane that has no tag yet, which
// is therefore never nearer to anything than a real tag is.
type Block { places: [[u32; lanes]; 5] }

pub type Panel { length: Length, size: Size = 0, blocks: List<Block> = [] }

pub fn Panel.new(length: Length) -> Panel { Panel { length } }

pub fn Panel.add(edit self, tag: [u8]) {
  require tag.size == @length, tag.all(letter => dna.code_of(letter) != dna.unknown)

  lane = @size % lanes
  if lane == 0 { @blocks.push(Block { places: [[0; lanes]; 5] }) }
  edit block = @blocks[@size / lanes]
  for at, letter in tag { block.places[dna.code_of(letter)][lane] |= u32(1) << at }
  @size += 1
}

// Returns `distance(tag, sequence)` for each tag, in the order that they were added.
pub simd fn Panel.distances(self, sequence: [u8]) -> List<u8> {
  var distances = List.filled(@blocks.size * lanes, u8(0))
  for index, block in @blocks {
    least = block.align(@length, sequence).least_in_last_row
    edit out = distances.chunk(index, lanes)
    for k in 0..lanes { out[k] = u8(least[k]) }
  }

  distances.truncate(@size)
  distances
}

// Returns the first tag whose `separation` from the candidate is at most `limit`.
pub simd fn Panel.find_near(self, candidate: [u8], limit: u32) -> Int? {
  for index, block in @blocks {
    // The last row's least cell is the distance from the tag to the candidate, and the last
    // column's is the distance back.
    edges = block.align(@length, candidate)
    var least = copy edges.least_in_last_row, cell = [u32(candidate.size); lanes]
    for row in 0..@length {
      for k in 0..lanes {
        least[k] = min(least[k], cell[k])
        cell[k] = step(cell[k], edges.rises[k], edges.falls[k], row)
      }
    }

    var near: u32 = 0
    for k in 0..lanes {
      near |= if least[k] <= limit { u32(1) << k } else { 0 }
    }

    if near != 0 { return index * lanes + near.trailing_zeros() }
  }

  none
}

// What's kept of each lane's table. `rises` and `falls` are its last column.
type Edges { rises: [u32; lanes], falls: [u32; lanes], least_in_last_row: [u32; lanes] }

inline fn Block.align(self, length: Length, sequence: [u8]) -> Edges {
  var rises = [~u32(0); lanes], falls = [u32(0); lanes]
  var bottom = [u32(length); lanes], least = [u32(length); lanes]
  for letter in sequence {
    matches = @places[dna.code_of(letter)]
    for k in 0..lanes {
      // These cells equal the one above and to the left. The sum carries a match down the column.
      level = (((matches[k] & rises[k]) +% rises[k]) ^ rises[k]) | matches[k] | falls[k]

      // These are one more, or one less, than the cell to their left.
      grows = falls[k] | ~(level | rises[k])
      shrinks = rises[k] & level
      bottom[k] = step(bottom[k], grows, shrinks, length - 1)
      least[k] = min(least[k], bottom[k])

      // The top row always grows, since a letter before the tag is an insertion.
      grows_above = (grows <<% 1) | 1
      rises[k] = (shrinks <<% 1) | ~(level | grows_above)
      falls[k] = grows_above & level
    }
  }

  Edges { rises, falls, least_in_last_row: least }
}

// Moves to a neighboring cell. A cell is an edit distance, so this never really wraps.
inline fn step(cell: u32, up: u32, down: u32, row: Int) -> u32 {
  require 0 <= row < 32

  cell +% ((up >> row) & 1) -% ((down >> row) & 1)
}
