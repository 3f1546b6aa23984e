// Up to 31 letters in one u64.
import ./dna
import ./rules { max_length }

// Each letter takes two bits, with the last letter lowest. A single 1 bit above the first letter
// marks the length, so A and AA differ, and no word is 0.
pub data Packed { bits: u64 }

// Packs the sequence's first letters, up to its first unknown one or as many as fit.
pub inline fn pack_known_prefix(sequence: [u8]) -> Packed {
  var bits = u64(1)
  for letter in sequence.first_items(max_length) {
    code = dna.code_of(letter)
    if code == dna.unknown { break }
    bits = (bits << 2) | u64(code)
  }

  Packed { bits }
}

pub fn Packed.size(self) -> Int { (@bits.bit_width() - 1) / 2 }

pub fn Packed.prefix(self, size: Int) -> Packed {
  require 0 <= size <= @size()

  Packed { bits: @bits >> (2 * (@size() - size)) }
}

// Visits every word that one edit makes of this one. Some come more than once.
pub inline fn Packed.each_neighbor(self, visit: fn(Packed)) {
  require @size() < max_length

  for letters_after in 0..=@size() {
    shift = 2 * letters_after
    front = @bits >> shift
    back = @bits & ((u64(1) << shift) - 1)
    for code in 0..4 {
      visit(Packed { bits: (((front << 2) | u64(code)) << shift) | back })
    }

    // The front's last letter is dropped, and then changed to each of the other three.
    if letters_after == @size() { break }
    visit(Packed { bits: ((front >> 2) << shift) | back })
    for flip in 1..4 { visit(Packed { bits: @bits ^ (u64(flip) << shift) }) }
  }
}

// How many visits `each_neighbor` makes for a word of this size.
pub fn neighbor_count(size: Int) -> Int { 8 * size + 4 }
