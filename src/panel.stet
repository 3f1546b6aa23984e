// Measures a sequence against many tags at once, by Myers' bit-vector algorithm (J. ACM 46, 1999).
//
// In the textbook table of edit distances, a row stands for a letter of the tag and a column for a
// letter of the sequence. Neighboring cells differ by at most one, so a whole column fits in two
// words, which say where it rises and where it falls. Each tag has a vector lane of its own.
part proofs/panel

import ./distance { distance, separation }
import ./dna { capitals, is_dna }
import ./grid
import ./rules { Length }

const lanes = 16

// Bit i of places[code][lane] is set if that lane's tag has that letter at position i. The row for
// unknown letters stays zero, since they match nothing. So does a lane that has no tag yet, which
// is therefore never nearer to anything than a real tag is.
type Block { places: [[u32; lanes]; 5] }

pub type Panel {
  pub readonly length: Length,
  pub readonly size: Size = 0,
  blocks: List<Block> = [],
}
  claim @blocks.size == (@size + lanes - 1) / lanes
  claim every index, block in @blocks {
    every k in 0..lanes { block.lane(k).is_sound(@length, index * lanes + k < @size) }
  }

// The tag that was added at this index.
pub spec fn Panel.tag(self, index: Int) -> [u8] {
  opaque
  if 0 <= index < @size { @blocks[index / lanes].lane(index % lanes).tag(@length) } else { [] }
}

pub spec fn Panel.holds(self, tags: [List<u8>], length: Length) -> Bool {
  @length == length and @size == tags.size and every index, tag in tags { @tag(index) == tag }
}

// Keeps a cell of the table within a u32.
const max_sequence = 1 << 30

pub fn Panel.new(length: Length) -> Panel { Panel { length } }

pub fn Panel.add(edit self, tag: [u8]) {
  proved require tag.size == @length and is_dna(tag)
  claim @size == old @size + 1 and @length == old @length
  claim @tag(old @size) == tag
  claim every index in 0..old @size { @tag(index) == (old self).tag(index) }

  lane = @size % lanes
  if lane == 0 { @blocks.push(Block { places: [[0; lanes]; 5] }) }
  edit block = @blocks[@size / lanes]
  block.put(lane, tag)
  proof spelling_is_read_back(block.lane(lane), tag, @length)
  @size += 1
}

inline fn Block.put(edit self, lane: Int, tag: [u8]) {
  proved require 0 <= lane < lanes and @lane(lane).is_unused()
  proved require tag.size <= 32 and is_dna(tag)
  claim @lane(lane).spells(tag)
  claim every k in 0..lanes { k == lane or @lane(k) == (old self).lane(k) }

  for at, letter in tag {
    invariant @lane(lane).spells(tag[..at])

    @places[dna.code_of(letter)][lane] |= u32(1) << at
  }
}

// Returns `distance(tag, sequence)` for the tag that was added at this index.
pub simd fn Panel.distance_from(self, index: Size, sequence: [u8]) -> u32 {
  require index < @size
  proved require sequence.size <= max_sequence
  claim result == distance(@tag(index), capitals(sequence))

  block = @blocks[index / lanes]
  proof least_is_distance(block.lane(index % lanes).tag(@length), capitals(sequence))
  block.align(@length, sequence).least_in_last_row[index % lanes]
}

// Returns `distance(tag, sequence)` for each tag, in the order that they were added.
pub simd fn Panel.distances(self, sequence: [u8]) -> List<u8> {
  proved require sequence.size <= max_sequence
  claim result.size == @size
  claim every index in 0..@size { result[index] == distance(@tag(index), capitals(sequence)) }

  var distances = List.filled(@blocks.size * lanes, u8(0))
  for index, block in @blocks {
    least = block.align(@length, sequence).least_in_last_row
    prove every k in 0..min(lanes, @size - index * lanes) {
      least[k] == distance(@tag(index * lanes + k), capitals(sequence))
    } by {
      least_is_distance(block.lane(k).tag(@length), capitals(sequence))
    }

    edit out = distances.chunk(index, lanes)
    for k in 0..lanes { out[k] = u8(least[k]) }
  }

  distances.truncate(@size)
  distances
}

// Returns the first tag whose `separation` from the candidate is at most `limit`. It begins with
// the block that has tag `from`.
pub simd fn Panel.find_near(self, candidate: [u8], limit: u32, from: Size = 0) -> Int? {
  spec letters = capitals(candidate)
  proved require candidate.size <= max_sequence
  claim if result is some(near) {
    0 <= near < @size and separation(@tag(near), letters) <= limit
  }

  claim every index in from..(result else @size) { separation(@tag(index), letters) > limit }

  for index in from / lanes..@blocks.size {
    invariant every done in from..min(index * lanes, @size) {
      separation(@tag(done), letters) > limit
    }

    block = @blocks[index]

    // The last row's least cell is the distance from the tag to the candidate, and the last
    // column's is the distance back.
    edges = block.align(@length, candidate)
    var least = copy edges.least_in_last_row, cell = [u32(candidate.size); lanes]
    spec tables = block.tables(@length, candidate)
    for row in 0..@length {
      invariant every lane in 0..lanes { tables[lane].has_gone_down(row, cell[lane], least[lane]) }

      for k in 0..lanes {
        invariant every lane in 0..lanes {
          tables[lane].has_gone_down(row + Int(lane < k), cell[lane], least[lane])
        }

        proof next_row(tables[k], row, edges.rises[k], edges.falls[k], cell[k], least[k])
        least[k] = min(least[k], cell[k])
        cell[k] = step(cell[k], edges.rises[k], edges.falls[k], row)
      }
    }

    prove every k in 0..lanes {
      least[k]
        == if index * lanes + k < @size {
          separation(@tag(index * lanes + k), letters)
        } else {
          min(@length, candidate.size)
        }
    } by {
      least_is_separation(tables[k], cell[k], least[k])
    }

    prove index * lanes < @size and least[0] <= min(@length, candidate.size)
    var near: u32 = 0
    for k in 0..lanes {
      invariant every lane in 0..32 { has_bit32(near, lane) == (lane < k and least[lane] <= limit) }

      proof set_bit_if32(near, k, least[k] <= limit)
      near |= if least[k] <= limit { u32(1) << k } else { 0 }
    }

    if near != 0 { return index * lanes + near.trailing_zeros() }
  }

  none
}

// What's left of each lane's table. `rises` and `falls` are its last column.
type Edges { rises: [u32; lanes], falls: [u32; lanes], least_in_last_row: [u32; lanes] }

inline fn Block.align(self, length: Length, sequence: [u8]) -> Edges {
  spec tables = @tables(length, sequence)
  proved require sequence.size <= max_sequence
  proved require every k in 0..lanes { @lane(k).spells(@lane(k).tag(length)) }
  claim every k in 0..lanes {
    tables[k].has_column(sequence.size, result.rises[k], result.falls[k])
      and result.least_in_last_row[k] == tables[k].least_in_last_row(sequence.size)
  }

  var rises = [~u32(0); lanes], falls = [u32(0); lanes]
  var bottom = [u32(length); lanes], least = [u32(length); lanes]

  for _column, letter in sequence {
    matches = @places[dna.code_of(letter)]
    for k in 0..lanes {
      invariant every lane in 0..lanes {
        column = _column + Int(lane < k)
        tables[lane].has_gone_across(column, rises[lane], falls[lane], bottom[lane], least[lane])
      }

      proof {
        word_shows_matches(@lane(k), tables[k], _column, matches[k])
        next_column(tables[k], _column, matches[k], rises[k], falls[k], bottom[k], least[k])
      }

      // These cells equal the one above and to the left. The sum carries a match down the column.
      level = (((matches[k] & rises[k]) +% rises[k]) ^ rises[k]) | matches[k] | falls[k]

      // These are one more, or one less, than the cell to their left.
      grows = falls[k] | ~(level | rises[k])
      shrinks = rises[k] & level
      bottom[k] = step(bottom[k], grows, shrinks, length - 1)
      least[k] = min(least[k], bottom[k])

      // The top row always grows, since a letter before the tag is an insertion.
      grows_above = (grows <<% 1) | 1
      rises[k] = (shrinks <<% 1) | ~(level | grows_above)
      falls[k] = grows_above & level
    }
  }

  Edges { rises, falls, least_in_last_row: least }
}

// Moves to a neighboring cell. A cell is an edit distance, so this never really wraps.
inline fn step(cell: u32, up: u32, down: u32, row: Int) -> u32 {
  require 0 <= row < 32

  cell +% ((up >> row) & 1) -% ((down >> row) & 1)
}
