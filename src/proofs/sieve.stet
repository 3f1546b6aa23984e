// Why a word that no piece catches is far from every earlier tag.
part of pieces

// One of the first `count` tags is too near to the word.
spec fn PackedTags.clashes(self, word: Head, count: Int) -> Bool {
  any at in 0..min(count, @tags.size) { measured(:separation, @tags[at], word) <= @depth }
}

// Of the first `count` tags, each that this window leads to is far from the word.
spec fn PackedTags.clears(self, window: Window, word: Head, count: Int) -> Bool {
  opaque
  every at in 0..min(count, @tags.size) {
    if window.leads_to(@tags[at], word) { measured(:separation, @tags[at], word) > @depth }
  }
}

proof fn no_clash_is_missed(packed: PackedTags, word: Head, count: Int) {
  require every window in packed.windows { packed.clears(window, word, count) }
  claim not packed.clashes(word, count)

  prove every other in 0..min(count, packed.tags.size) {
    measured(:separation, packed.tags[other], word) > packed.depth
  } by {
    at = leading_window(packed.windows, :separation, packed.tags[other], word, packed.depth)
    unfold packed.clears(packed.windows[at], word, count)
  }
}

spec fn Piece.is_far(self, other: Int, tag: Head) -> Bool {
  0 <= other < @tag_heads.size
    and measured(:separation, @tag_heads[other].tag(@length), tag) > @depth
}

// The entry is the sample's own or a later one's, or is far from its tag.
spec fn Piece.is_harmless(self, entry: Int, sample: u32, tag: Head) -> Bool {
  @samples.get(entry) is some(other) and (other >= sample or @is_far(other, tag))
}

spec fn Piece.has_no_earlier(self, sample: Int, tag: Head) -> Bool {
  opaque
  every other in 0..sample {
    if @leads_to(other, tag) { @is_far(other, tag) }
  }
}

proof fn earlier_ones_come_first(piece: Piece, sample: u32, tag: Head, stop: Int) {
  spec key = piece.window.key(tag)

  require 0 <= key < piece.starts.size - 1, stop >= piece.starts[key]
  require stop >= piece.starts[key + 1]
    or (stop < piece.samples.size and piece.samples[stop] >= sample)
  require every entry in Int(piece.starts[key])..stop { piece.is_harmless(entry, sample, tag) }

  claim piece.has_no_earlier(sample, tag)

  prove every other in 0..Int(sample) {
    if piece.leads_to(other, tag) { piece.is_far(other, tag) }
  }
}

proof fn lowest_bit_is_cleared(word: u32) {
  require word != 0

  spec lowest = word.trailing_zeros()
  claim has_bit32(word, lowest) and every k in 0..lowest { not has_bit32(word, k) }
  claim every k in 0..32 {
    has_bit32(word & (word - 1), k) == (k != lowest and has_bit32(word, k))
  }
}
