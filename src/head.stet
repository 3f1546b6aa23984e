// A sequence's first 32 letters, packed at two bits a letter.
import masks
import ./distance { distance }
import ./dna { capital, capitals, is_dna, is_letter }
import ./grid

pub const head_size = 32

// A position in a head, or a number of its letters.
pub type Span = Int where 0 <= it <= head_size

// Bit i of `low` and of `high` are the two bits of letter i. Bit i of `known` is clear if there's
// no such letter, or it's one like N that matches nothing, and then the other two mean nothing.
pub data Head { low: u32, high: u32, known: u32 }

// The letter that a position's two bits spell, whether or not it's known.
pub spec fn spelling(low: u32, high: u32, at: Int) -> u8 {
  if has_bit32(high, at) {
    if has_bit32(low, at) { 'G' } else { 'T' }
  } else {
    if has_bit32(low, at) { 'C' } else { 'A' }
  }
}

// The head as a read, with an N wherever it has no letter.
pub spec fn Head.letters(self) -> [u8] {
  opaque

  claim result.size == head_size
  claim every at in 0..head_size {
    result[at] == if has_bit32(@known, at) { spelling(@low, @high, at) } else { 'N' }
  }

  range_list(0, head_size)
    .map(at => if has_bit32(@known, at) { spelling(@low, @high, at) } else { 'N' })
}

// The head as a tag, all of whose letters are known.
pub spec fn Head.tag(self, length: Span) -> [u8] { tag_of(@low, @high, length) }

pub spec fn tag_of(low: u32, high: u32, length: Span) -> [u8] {
  opaque

  claim result.size == length
  claim every at in 0..length { result[at] == spelling(low, high, at) }

  range_list(0, length).map(at => spelling(low, high, at))
}

pub spec fn Head.is_of(self, sequence: [u8]) -> Bool {
  opaque
  every at in 0..head_size {
    @letters()[at]
      == if at < sequence.size and is_letter(capital(sequence[at])) {
        capital(sequence[at])
      } else {
        'N'
      }
  }
}

// A head is never nearer to a tag than its read is, and is just as near if those edits fit in it.
pub proof fn stands_for_its_read(tag: [u8], head: Head, sequence: [u8]) {
  require is_dna(tag), head.is_of(sequence)

  spec whole = distance(tag, capitals(sequence))
  claim whole <= distance(tag, head.letters())
  claim if tag.size + whole <= head_size { whole == distance(tag, head.letters()) }

  grid.only_near_matches_count(tag, head.letters(), capitals(sequence))
  grid.only_near_matches_count(tag, capitals(sequence), head.letters())
}

pub proof fn spells_its_tag(head: Head, tag: [u8]) {
  require is_dna(tag), tag.size <= head_size, head.is_of(tag)
  claim head.tag(tag.size) == tag, head.letters()[..tag.size] == tag
}

// These two bits of ASCII tell the four letters apart, in either case.
const low_bit: u8 = 0b010
const high_bit: u8 = 0b100
const case_bit: u8 = 0b10_0000

// The letter that ends in these three bits. Where there's none, it's one that ends in others.
const letter_by_ending: [u8; 8] = ['A', 'A', 'A', 'C', 'T', 'A', 'A', 'G']

pub simd fn Head.of(sequence: [u8]) -> Head {
  claim result.is_of(sequence)

  Head.at(sequence, 0, sequence.size)
}

// The head of bytes[start..end]. It's fastest if there are 32 bytes from `start` on.
pub inline fn Head.at(bytes: [u8], start: Size, end: Size) -> Head {
  claim if start <= end <= bytes.size { result.is_of(bytes[start..end]) }

  size = min(end - start, head_size)
  if start + head_size <= bytes.size { return pack(bytes[start..start + head_size], size) }

  var padded = [u8(0); head_size]
  padded[..size].copy_from(bytes[start..end])
  pack(padded, size)
}

inline fn pack(block: [u8], size: Span) -> Head {
  require block.size == head_size
  claim result.is_of(block[..size])

  letters = masks.bitmask_x32(k => block[k] & ~case_bit == letter_by_ending[block[k] & 7])
  Head {
    low: masks.bitmask_x32(k => block[k] & low_bit != 0),
    high: masks.bitmask_x32(k => block[k] & high_bit != 0),
    known: letters & first_bits(size),
  }
}

// The `width` letters from `start`, as a number below 4^width.
pub inline fn Head.key(self, start: Span, width: Span) -> Int {
  claim result == @key_of(start, width)

  mask = u64(first_bits(width))
  Int((((u64(@high) >> start) & mask) << width) | ((u64(@low) >> start) & mask))
}

pub spec fn Head.key_of(self, start: Span, width: Span) -> Int {
  opaque
  Int((stretch(@high, start, width) <<% width) | stretch(@low, start, width))
}

spec fn stretch(bits: u32, start: Span, width: Span) -> u64 {
  (u64(bits) >> start) & ((u64(1) <<% width) -% 1)
}

// A key depends only on the letters that it's made of, wherever they are.
pub proof fn same_letters_have_one_key(
  a: Head,
  a_start: Span,
  b: Head,
  b_start: Span,
  width: Span,
) {
  require every k in 0..width {
    spelling(a.low, a.high, a_start + k) == spelling(b.low, b.high, b_start + k)
  }

  claim a.key_of(a_start, width) == b.key_of(b_start, width)

  same_bits_make_one_stretch(a.low, a_start, b.low, b_start, width)
  same_bits_make_one_stretch(a.high, a_start, b.high, b_start, width)
}

proof fn same_bits_make_one_stretch(a: u32, a_start: Span, b: u32, b_start: Span, width: Span) {
  require every k in 0..width { has_bit32(a, a_start + k) == has_bit32(b, b_start + k) }
  decreases width
  claim stretch(a, a_start, width) == stretch(b, b_start, width)

  if width > 0 {
    same_bits_make_one_stretch(a, a_start, b, b_start, width - 1)
    stretch_grows(a, a_start, width - 1)
    stretch_grows(b, b_start, width - 1)
  }
}

proof fn stretch_grows(bits: u32, start: Span, width: Span) {
  require width < head_size
  claim stretch(bits, start, width + 1)
    == stretch(bits, start, width)
      | (if has_bit32(bits, start + width) { u64(1) <<% width } else { 0 }) by bits
}

pub inline fn first_bits(count: Span) -> u32 { u32((u64(1) << count) - 1) }

// Puts one of the four letters at a position.
pub inline fn Head.with_letter(self, at: Int, code: Int) -> Head {
  require 0 <= at < head_size, 0 <= code < 4
  claim every k in 0..head_size {
    has_bit32(result.low, k) == if k == at { code & 1 == 1 } else { has_bit32(@low, k) }
  }

  claim every k in 0..head_size {
    has_bit32(result.high, k) == if k == at { code >= 2 } else { has_bit32(@high, k) }
  }

  bit = u32(1) << at
  Head {
    low: (@low & ~bit) | (u32(code & 1) << at),
    high: (@high & ~bit) | (u32(code >> 1) << at),
    known: @known | bit,
  }
}

// Visits what each edit of the first `width` letters makes of this head. Some come more than once.
pub inline fn Head.each_neighbor(self, width: Span, visit: fn(Head)) {
  for at in 0..width {
    front = first_bits(at)
    visit(@map(bits => (bits & front) | ((bits >> 1) & ~front)))
    opened = @map(bits => (bits & front) | ((bits <<% 1) & ~front))
    for code in 0..4 {
      visit(opened.with_letter(at, code))
      visit(@with_letter(at, code))
    }
  }
}

inline fn Head.map(self, change: fn(u32) -> u32) -> Head {
  Head { low: change(@low), high: change(@high), known: change(@known) }
}
