// Why each stage leaves a read either in its right bin, or open for the next.
part of sorter

spec fn Sorter.indexed_depth(self) -> Int { @sure_depth + @rescues.size }

spec fn Sorter.has_its_tags(self) -> Bool {
  @tags.size == @words.size
    and (every at, word in @words { is_dna(word) and @tags[at].tag(@length) == word })
    and are_separated(@words, @sure_depth)
    and @panel.holds(@words, @length)
}

spec fn Sorter.has_its_indexes(self) -> Bool {
  @sure_depth <= @reach
    and @indexed_depth() == (if can_index(@length, @reach) { @reach } else { @sure_depth })
    and is_index(@sure, @tags, @length, @sure_depth)
    and every at, index in @rescues { is_index(index, @tags, @length, @sure_depth + 1 + at) }
}

spec fn Sorter.is_near(self, sample: Int, head: Head, depth: Int) -> Bool {
  0 <= sample < @words.size and distance(@words[sample], head.letters()) <= depth
}

// What the first two stages should make of a head.
spec fn Sorter.head_bin(self, head: Head) -> Int {
  right_bin(@words, @indexed_depth(), head.letters())
}

// The bin is still empty, or names a tag that's within the promise.
spec fn Sorter.is_sure(self, bin: Bin, head: Head) -> Bool {
  opaque

  claim if bin == unmatched_bin { result }
  claim if bin == ambiguous_bin { not result }

  bin == unmatched_bin or @is_near(bin - first_sample_bin, head, @sure_depth)
}

spec fn Sorter.is_set_up(self, trial: Trial, k: Int) -> Bool {
  0 <= k < lanes
    and first_sample_bin <= trial.bins[k] < first_sample_bin + @words.size
    and trial.tags.tag(k, @length) == @words[trial.bins[k] - first_sample_bin]
}

spec fn has_open(bins: [Bin], open: [u32], heads: [Head]) -> Bool {
  bins.size == heads.size
    and heads.size <= u32.max_value()
    and open == positions_below(bins, ambiguous_bin, heads.size)
}

spec fn Sorter.has_guessed(self, bins: [Bin], open: [u32], heads: [Head]) -> Bool {
  has_open(bins, open, heads) and every at, bin in bins { @is_sure(bin, heads[at]) }
}

spec fn Sorter.has_only_gained(self, bins: [Bin], before: [Bin], heads: [Head]) -> Bool {
  bins.size == heads.size and before.size == heads.size and every at, bin in bins {
    @is_sure(bin, heads[at]) and (before[at] == unmatched_bin or bin == before[at])
  }
}

// The bin is the final one, or else it's empty and no tag is within this depth.
spec fn Sorter.is_right_so_far(self, bin: Bin, head: Head, depth: Int) -> Bool {
  if bin == unmatched_bin {
    right_bin(@words, depth, head.letters()) == unmatched_bin
  } else {
    bin == @head_bin(head)
  }
}

spec fn Sorter.has_searched(self, bins: [Bin], open: [u32], heads: [Head], depth: Int) -> Bool {
  has_open(bins, open, heads) and every at, bin in bins { @is_right_so_far(bin, heads[at], depth) }
}

spec fn those_below(positions: [u32], bins: [Bin], limit: Bin) -> [u32] {
  positions.filter(position => position < bins.size and bins[position] < limit)
}

proof fn narrowing(before: [Bin], old_limit: Bin, bins: [Bin], limit: Bin, count: Int) {
  require 0 <= count <= bins.size, bins.size == before.size, count <= u32.max_value()
  require every at in 0..count {
    if bins[at] < limit { before[at] < old_limit }
  }

  claim those_below(positions_below(before, old_limit, count), bins, limit)
    == positions_below(bins, limit, count)

  if count > 0 { narrowing(before, old_limit, bins, limit, count - 1) }
}

proof fn sure_bin_is_final(sorter: Sorter, bin: Bin, head: Head) {
  require sorter.is_sure(bin, head)
  claim bin == unmatched_bin or bin == sorter.head_bin(head)

  if bin != unmatched_bin {
    nearest.near_tag_wins(
      sorter.words,
      sorter.sure_depth,
      sorter.indexed_depth(),
      head.letters(),
      bin - first_sample_bin,
    )
  }
}

// This sample has been found, alone or with another.
spec fn stands_for(bin: Bin, sample: Int) -> Bool {
  bin == ambiguous_bin or bin == first_sample_bin + sample
}

spec fn Sorter.has_two(self, head: Head, depth: Int) -> Bool {
  opaque
  any a in 0..@words.size {
    any b in 0..a { @is_near(a, head, depth) and @is_near(b, head, depth) }
  }
}

// Whatever the bin says has been found is really within this depth.
spec fn Sorter.is_true(self, bin: Bin, head: Head, depth: Int) -> Bool {
  bin == unmatched_bin
    or if bin == ambiguous_bin {
      @has_two(head, depth)
    } else {
      @is_near(bin - first_sample_bin, head, depth)
    }
}

// The bin stays true, and forgets nothing.
spec fn Sorter.adds_to(self, depth: Int, before: Bin, bin: Bin, head: Head) -> Bool {
  opaque

  claim if bin == before { result }

  (before == unmatched_bin or bin == before or bin == ambiguous_bin)
    and if @is_true(before, head, depth) { @is_true(bin, head, depth) }
}

spec fn Sorter.adds_to_open(
  self,
  depth: Int,
  open: [u32],
  before: [Bin],
  bins: [Bin],
  heads: [Head],
) -> Bool {
  before.size == heads.size and bins.size == heads.size and every at, bin in bins {
    if at <= u32.max_value() and open.has(u32(at)) {
      @adds_to(depth, before[at], bin, heads[at])
    } else {
      bin == before[at]
    }
  }
}

spec fn Sorter.has_all_from(self, piece: Piece, depth: Int, bin: Bin, head: Head) -> Bool {
  every sample in 0..@words.size {
    if piece.leads_to(sample, head) and @is_near(sample, head, depth) { stands_for(bin, sample) }
  }
}

spec fn Sorter.is_update(self, piece: Piece, before: Bin, bin: Bin, head: Head) -> Bool {
  opaque
  @adds_to(piece.depth, before, bin, head) and @has_all_from(piece, piece.depth, bin, head)
}

proof fn one_match(sorter: Sorter, depth: Int, before: Bin, bin: Bin, sample: u32, head: Head) {
  require sorter.adds_to(depth, before, bin, head), sorter.is_near(sample, head, depth)
  require first_sample_bin + sample <= u32.max_value()

  spec is_alone = bin == unmatched_bin or bin == first_sample_bin + sample
  spec next = if is_alone { u32(first_sample_bin + sample) } else { ambiguous_bin }
  claim sorter.adds_to(depth, before, next, head)
}

proof fn all_matches(
  sorter: Sorter,
  piece: Piece,
  matches: [Match],
  heads: [Head],
  position: u32,
  bins: [Bin],
) {
  require piece.is_for(sorter.tags, sorter.length, piece.depth),
    piece.misses_none(matches, heads, position)
  require bins.size == heads.size
  require every found in matches {
    found.position < bins.size and stands_for(bins[found.position], found.sample)
  }

  claim position < heads.size
    and sorter.has_all_from(piece, piece.depth, bins[position], heads[position])
}

// The read is settled, or none of these pieces leads from it to a tag within the promise.
spec fn Sorter.has_tried(self, pieces: [Piece], bin: Bin, head: Head) -> Bool {
  opaque

  claim if pieces.size == 0 { result }

  bin != unmatched_bin or every piece in pieces { @has_all_from(piece, @sure_depth, bin, head) }
}

proof fn one_sure_piece(sorter: Sorter, at: Int, before: Bin, bin: Bin, head: Head) {
  require 0 <= at < sorter.sure.size,
    sorter.is_sure(before, head),
    sorter.has_tried(sorter.sure[at + 1..], before, head)
  require if before == unmatched_bin {
    sorter.is_update(sorter.sure[at], before, bin, head)
  } else {
    bin == before
  }

  claim sorter.is_sure(bin, head) and sorter.has_tried(sorter.sure[at..], bin, head)

  if before == unmatched_bin { no_two_are_sure(sorter, head) }
}

proof fn no_two_are_sure(sorter: Sorter, head: Head) {
  claim not sorter.has_two(head, sorter.sure_depth)

  if sorter.words.find_where(word => distance(word, head.letters()) <= sorter.sure_depth)
      is some(sample) {
    nearest.near_tag_wins(
      sorter.words,
      sorter.sure_depth,
      sorter.sure_depth,
      head.letters(),
      sample,
    )
  }
}

// Between them, an index's pieces find every near tag.
proof fn index_finds_all(sorter: Sorter, index: [Piece], depth: Depth, bin: Bin, head: Head) {
  require is_index(index, sorter.tags, sorter.length, depth)
  require every piece in index { sorter.has_all_from(piece, depth, bin, head) }
  claim every sample in 0..sorter.words.size {
    if sorter.is_near(sample, head, depth) { stands_for(bin, sample) }
  }
}

proof fn all_sure_pieces(sorter: Sorter, bin: Bin, head: Head) {
  require sorter.is_sure(bin, head), sorter.has_tried(sorter.sure, bin, head)
  claim sorter.is_right_so_far(bin, head, sorter.sure_depth)

  sure_bin_is_final(sorter, bin, head)
  if bin == unmatched_bin {
    index_finds_all(sorter, sorter.sure, sorter.sure_depth, bin, head)
  }
}

spec fn Sorter.has_gathered(self, pieces: [Piece], depth: Int, bin: Bin, head: Head) -> Bool {
  opaque

  claim if pieces.size == 0 and bin == unmatched_bin { result }

  @is_true(bin, head, depth) and every piece in pieces { @has_all_from(piece, depth, bin, head) }
}

proof fn all_rescue_pieces(sorter: Sorter, index: [Piece], depth: Depth, bin: Bin, head: Head) {
  require depth <= sorter.indexed_depth(), is_index(index, sorter.tags, sorter.length, depth)
  require right_bin(sorter.words, depth - 1, head.letters()) == unmatched_bin
  require sorter.has_gathered(index, depth, bin, head)
  claim sorter.is_right_so_far(bin, head, depth)

  index_finds_all(sorter, index, depth, bin, head)
  nearest.meaning_of_bin(sorter.words, depth, head.letters())
}

proof fn head_settles_its_read(sorter: Sorter, head: Head, sequence: [u8]) {
  require head.is_of(sequence)
  claim if can_index(sorter.length, sorter.reach) or sorter.head_bin(head) != unmatched_bin {
    sorter.head_bin(head) == sorter.bin_for(sequence)
  }

  letters = capitals(sequence)
  if can_index(sorter.length, sorter.reach) {
    prove every word in sorter.words {
      distance(word, letters) == distance(word, head.letters())
        or sorter.reach < distance(word, letters) <= distance(word, head.letters())
    } by {
      stands_for_its_read(word, head, sequence)
    }
  } else {
    if sorter.words.find_where(word => distance(word, head.letters()) <= sorter.sure_depth)
        is some(sample) {
      stands_for_its_read(sorter.words[sample], head, sequence)
      nearest.near_tag_wins(
        sorter.words,
        sorter.sure_depth,
        sorter.sure_depth,
        head.letters(),
        sample,
      )
      nearest.near_tag_wins(sorter.words, sorter.sure_depth, sorter.reach, letters, sample)
    }
  }
}

proof fn front_settles_its_read(sorter: Sorter, front: [u8], sequence: [u8]) {
  require front == sequence[..min(sequence.size, sorter.length + sorter.reach)]
  claim sorter.bin_for(front) == sorter.bin_for(sequence)

  (part, whole) = (capitals(front), capitals(sequence))
  prove every word in sorter.words {
    distance(word, whole) == distance(word, part)
      or sorter.reach < distance(word, whole) <= distance(word, part)
  } by {
    grid.only_near_matches_count(word, part, whole)
    grid.only_near_matches_count(word, whole, part)
  }
}

spec fn is_bin_of(verdict: Verdict, bin: Int) -> Bool {
  match verdict {
    :unmatched => bin == unmatched_bin
    :ambiguous => bin == ambiguous_bin
    :sample(index) => bin == first_sample_bin + index
  }
}

// It requires what `judge` claims.
proof fn judge_is_right(
  words: [List<u8>],
  reach: Int,
  letters: [u8],
  distances: [u8],
  verdict: Verdict,
) {
  require distances.size == words.size,
    every at, word in words { distances[at] == distance(word, letters) }
  require if verdict is :sample(chosen) { wins(distances, chosen, reach) }
  require every at in 0..distances.size {
    if wins(distances, at, reach) { verdict is :sample(_) }
  }

  require (verdict is :unmatched) == every each in distances { each > reach }
  claim is_bin_of(verdict, right_bin(words, reach, letters))

  nearest.meaning_of_bin(words, reach, letters)
}
