// Why the band's words say what the grid of edit distances does.
part of band

// What one lane compares.
spec data Pair { measure: Measure, tag: List<u8>, head: Head } where 1 <= tag.size < head_size

spec fn pairs_of(measure: Measure, tags: Tags, length: Length, reads: Reads) -> [Pair] {
  opaque

  claim result.size == lanes
  claim every k in 0..lanes {
    result[k] == Pair { measure, tag: tags.tag(k, length), head: reads.head(k) }
  }

  range_list(0, lanes).map(k => Pair { measure, tag: tags.tag(k, length), head: reads.head(k) })
}

spec fn Pair.apart(self) -> Int {
  opaque

  claim result >= 0 and result == measured(@measure, @tag, @head)

  measured(@measure, @tag, @head)
}

// Whether it takes more than these edits to get past the tag's letter `at`, on one diagonal.
spec fn Pair.is_beyond(self, at: Int, shift: Int, edits: Int) -> Bool {
  at >= 0 and at + shift >= 0 and cell(@tag, @head.letters(), at + 1, at + 1 + shift) > edits
}

spec fn Pair.differs(self, word: u32, shift: Int) -> Bool {
  opaque
  every at in 0..@tag.size {
    has_bit32(word, at) == not matches(@tag, @head.letters(), at, at + shift)
  }
}

spec fn Pair.is_ahead(self, word: u32, shift: Int, edits: Int) -> Bool {
  opaque
  every at in 0..@tag.size { has_bit32(word, at) == @is_beyond(at, shift, edits) }
}

// The letter that has to be passed on a diagonal.
spec fn Pair.last_letter(self, shift: Int) -> Int {
  @tag.size - 1 - if @measure is :separation { max(shift, 0) } else { 0 }
}

// Fewer edits don't reach the end, and nor do these on any diagonal whose shift is below `end`.
spec fn Pair.is_open_below(self, end: Int, edits: Int) -> Bool {
  opaque
  @apart() >= edits and every shift in -edits..end { @is_beyond(@last_letter(shift), shift, edits) }
}

// Every lane has been widened to this many edits.
spec fn Band.allows(self, pairs: [Pair], edits: Int) -> Bool {
  pairs.size == lanes and edits <= max_depth and every lane in 0..lanes {
    pair = pairs[lane]
    has_bit32(@never_passed[lane], pair.tag.size - 1) == (pair.apart() > edits)
      and every d in max_depth - edits..max_depth + edits + 1 {
        pair.differs(@differs[d][lane], d - max_depth)
          and pair.is_ahead(@ahead[d][lane], d - max_depth, edits)
      }
  }
}

// One lane has been widened on the diagonals below `end`.
spec fn Band.is_done_below(self, end: Int, lane: Int, pair: Pair, edits: Int) -> Bool {
  0 <= lane < lanes
    and edits <= max_depth
    and has_bit32(@never_passed[lane], pair.tag.size - 1)
      == pair.is_open_below(end - max_depth, edits)
    and every d in max_depth - edits..max_depth + edits + 1 {
      (if d < end or max_depth - edits < d < max_depth + edits {
        pair.differs(@differs[d][lane], d - max_depth)
      }) and (if d < end { pair.is_ahead(@ahead[d][lane], d - max_depth, edits) })
    }
}

proof fn slid_words_show_differences(
  measure: Measure,
  tags: Tags,
  length: Length,
  reads: Reads,
  k: Int,
  shift: Int,
) {
  require 0 <= k < lanes, -max_depth <= shift <= max_depth

  spec pair = pairs_of(measure, tags, length, reads)[k]
  spec word = ~slide(reads.known[k], shift)
    | (tags.low[k] ^ slide(reads.low[k], shift))
    | (tags.high[k] ^ slide(reads.high[k], shift))
  claim pair.differs(word, shift)
}

// Ukkonen's step. `same`, `right` and `left` are this diagonal and its neighbors, an edit earlier.
proof fn one_more_edit(
  pair: Pair,
  shift: Int,
  edits: Int,
  differs: u32,
  same: u32,
  right: u32,
  left: u32,
  stops: u32,
) {
  require -edits <= shift <= edits, pair.differs(differs, shift)
  require if -edits < shift < edits { pair.is_ahead(same, shift, edits - 1) }
  require if shift + 1 < edits { pair.is_ahead(right, shift + 1, edits - 1) }
  require if shift - 1 > -edits { pair.is_ahead(left, shift - 1, edits - 1) }
  require stops
    == differs
      & (if -edits < shift < edits { same <<% 1 } else { ~u32(0) })
      & (if shift + 1 < edits { right <<% 1 } else { ~u32(0) })
      & (if shift - 1 > -edits { left } else { ~u32(0) })

  spec ahead = stops | (0 -% stops)
  claim pair.is_ahead(ahead, shift, edits)

  prove every at in 0..pair.tag.size {
    has_bit32(ahead, at) == pair.is_beyond(at, shift, edits)
  } by {
    one_stop(
      differs,
      same,
      right,
      left,
      -edits < shift < edits,
      shift + 1 < edits,
      shift - 1 > -edits,
      stops,
      at,
    )
    one_more_letter(pair, at, shift, edits)
  }
}

proof fn one_stop(
  differs: u32,
  same: u32,
  right: u32,
  left: u32,
  may_change: Bool,
  may_drop: Bool,
  may_insert: Bool,
  stops: u32,
  at: Int,
) {
  require 0 <= at < head_size
  require stops
    == differs
      & (if may_change { same <<% 1 } else { ~u32(0) })
      & (if may_drop { right <<% 1 } else { ~u32(0) })
      & (if may_insert { left } else { ~u32(0) })

  spec ahead = stops | (0 -% stops)
  claim has_bit32(ahead, at)
    == (has_bit32(ahead, at - 1)
      or (has_bit32(differs, at)
        and (not may_change or has_bit32(same, at - 1))
        and (not may_drop or has_bit32(right, at - 1))
        and (not may_insert or has_bit32(left, at)))) by bits
}

// A letter is out of reach if the one before it is, or if it differs and no last edit gets past it.
proof fn one_more_letter(pair: Pair, at: Int, shift: Int, edits: Int) {
  require 0 <= at, -edits <= shift <= edits
  claim pair.is_beyond(at, shift, edits)
    == (pair.is_beyond(at - 1, shift, edits)
      or (not matches(pair.tag, pair.head.letters(), at, at + shift)
        and (not -edits < shift < edits or pair.is_beyond(at - 1, shift, edits - 1))
        and (not shift + 1 < edits or pair.is_beyond(at - 1, shift + 1, edits - 1))
        and (not shift - 1 > -edits or pair.is_beyond(at, shift - 1, edits - 1))))

  letters = pair.head.letters()
  if at + shift >= 0 { grid.neighbors_are_close(pair.tag, letters, at, at + shift) }
}

proof fn passing_is_noted(pair: Pair, shift: Int, edits: Int, never_passed: u32, ahead: u32) {
  require -edits <= shift <= edits <= max_depth, pair.is_ahead(ahead, shift, edits)
  require has_bit32(never_passed, pair.tag.size - 1) == pair.is_open_below(shift, edits)

  spec head_start = if pair.measure is :separation { max(shift, 0) } else { 0 }
  claim has_bit32(never_passed & (ahead <<% head_start), pair.tag.size - 1)
    == pair.is_open_below(shift + 1, edits)

  prove has_bit32(ahead, pair.last_letter(shift))
    == pair.is_beyond(pair.last_letter(shift), shift, edits)
}

// A path with this many edits can't leave the band, so the band alone decides.
proof fn band_decides(pair: Pair, edits: Int) {
  require edits >= 0
  claim pair.is_open_below(edits + 1, edits) == (pair.apart() > edits)

  unfold pair.is_open_below(edits + 1, edits)
  if pair.apart() > edits {
    prove every shift in -edits..edits + 1 {
      pair.is_beyond(pair.last_letter(shift), shift, edits)
    } by {
      no_diagonal_is_nearer(pair, shift, edits)
    }
  } else {
    shift = best_shift(pair)
    prove -edits <= shift <= edits and not pair.is_beyond(pair.last_letter(shift), shift, edits)
  }
}

// The letters of the read that the measure is about.
spec fn Pair.other(self) -> [u8] {
  if @measure is :separation { @head.letters()[..@tag.size] } else { @head.letters() }
}

proof fn other_has_the_same_cell(pair: Pair, row: Int, column: Int) {
  require pair.measure is :distance or column <= pair.tag.size
  claim cell(pair.tag, pair.head.letters(), row, column)
    == cell(pair.tag, pair.other(), row, column)
  claim cell(pair.tag, pair.other(), row, column) == cell(pair.other(), pair.tag, column, row)
}

proof fn no_diagonal_is_nearer(pair: Pair, shift: Int, edits: Int) {
  require -edits <= shift <= edits < pair.apart()
  claim pair.is_beyond(pair.last_letter(shift), shift, edits)

  row = pair.last_letter(shift) + 1
  other_has_the_same_cell(pair, row, row + shift)
  grid.no_cell_is_less(pair.tag, pair.other(), row + shift)
  grid.no_cell_is_less(pair.other(), pair.tag, row)
}

// The diagonal on which a best path ends.
spec fn best_shift(pair: Pair) -> Int {
  opaque

  claim cell(
    pair.tag,
    pair.head.letters(),
    pair.last_letter(result) + 1,
    pair.last_letter(result) + 1 + result,
  ) == pair.apart()

  size = pair.tag.size
  if pair.apart() == distance(pair.tag, pair.other()) {
    column = grid.nearest_column(pair.tag, pair.other())
    proof other_has_the_same_cell(pair, size, column)
    column - size
  } else {
    row = grid.nearest_column(pair.other(), pair.tag)
    proof other_has_the_same_cell(pair, row, size)
    size - row
  }
}
