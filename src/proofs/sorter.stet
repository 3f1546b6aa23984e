// Why each stage leaves a read either in its right bin, or open for the next.
part of sorter

spec fn Sorter.indexed_depth(self) -> Int { @promised_depth + @rescue_indexes.size }

spec fn Sorter.has_its_indexes(self) -> Bool {
  @promised_depth <= @reach
    and @indexed_depth() == (if @reach <= max_depth { @reach } else { @promised_depth })
    and @matcher.is_its_index(@promised_index, @promised_depth)
    and every at, index in @rescue_indexes {
      @matcher.is_its_index(index, @promised_depth + 1 + at)
    }
}

// The bin is still empty, or names a tag that's within the promise.
spec fn Sorter.is_open_or_promised(self, bin: Bin, sequence: [u8]) -> Bool {
  opaque

  claim if bin == unmatched_bin { result }
  claim if bin == ambiguous_bin { not result }

  bin == unmatched_bin or @matcher.is_near(bin - first_sample_bin, sequence, @promised_depth)
}

// The head alone shows that the bin is empty, or names a tag that's within the promise.
spec fn Sorter.is_good_guess(self, bin: Bin, head: Head) -> Bool {
  opaque

  claim if bin == unmatched_bin { result }
  claim if bin == ambiguous_bin { not result }

  sample = Int(bin) - first_sample_bin
  bin == unmatched_bin
    or (0 <= sample < @tags().size and distance(@tags()[sample], head.letters()) <= @promised_depth)
}

proof fn good_guess_is_promised(sorter: Sorter, bin: Bin, head: Head, sequence: [u8]) {
  require sorter.is_good_guess(bin, head), head.is_of(sequence)
  claim sorter.is_open_or_promised(bin, sequence)

  if bin != unmatched_bin {
    stands_for_its_read(sorter.tags()[bin - first_sample_bin], head, sequence)
  }
}

spec fn Sorter.is_set_up(self, trial: Trial, k: Int) -> Bool {
  0 <= k < lanes
    and first_sample_bin <= trial.bins[k] < first_sample_bin + @tags().size
    and trial.tags.tag(k, @matcher.length) == @tags()[trial.bins[k] - first_sample_bin]
}

spec fn has_open(bins: [Bin], open: [u32], heads: [Head]) -> Bool {
  bins.size == heads.size
    and heads.size <= u32.max_value()
    and open == positions_below(bins, ambiguous_bin, heads.size)
}

spec fn Sorter.has_guessed(self, bins: [Bin], open: [u32], heads: [Head]) -> Bool {
  has_open(bins, open, heads) and every at, bin in bins { @is_good_guess(bin, heads[at]) }
}

spec fn Sorter.has_only_gained(self, bins: [Bin], before: [Bin], heads: [Head]) -> Bool {
  bins.size == heads.size and before.size == heads.size and every at, bin in bins {
    @is_good_guess(bin, heads[at]) and (before[at] == unmatched_bin or bin == before[at])
  }
}

spec fn Sorter.are_open_or_promised(self, bins: [Bin], open: [u32], parsed: Parsed) -> Bool {
  has_open(bins, open, parsed.heads)
    and every at, bin in bins { @is_open_or_promised(bin, parsed.sequence(at)) }
}

// The bin is the final one, or else it's empty and no tag is within this depth.
spec fn Sorter.is_final_or_beyond(self, bin: Bin, sequence: [u8], depth: Int) -> Bool {
  if bin == unmatched_bin {
    right_bin(@tags(), depth, capitals(sequence)) == unmatched_bin
  } else {
    bin == @bin_for(sequence)
  }
}

spec fn Sorter.has_searched(self, bins: [Bin], open: [u32], parsed: Parsed, depth: Int) -> Bool {
  has_open(bins, open, parsed.heads)
    and every at, bin in bins { @is_final_or_beyond(bin, parsed.sequence(at), depth) }
}

spec fn those_below(positions: [u32], bins: [Bin], limit: Bin) -> [u32] {
  positions.filter(position => position < bins.size and bins[position] < limit)
}

proof fn narrowing(before: [Bin], old_limit: Bin, bins: [Bin], limit: Bin, count: Int) {
  require 0 <= count <= bins.size, bins.size == before.size, count <= u32.max_value()
  require every at in 0..count {
    if bins[at] < limit { before[at] < old_limit }
  }

  claim those_below(positions_below(before, old_limit, count), bins, limit)
    == positions_below(bins, limit, count)

  if count > 0 { narrowing(before, old_limit, bins, limit, count - 1) }
}

proof fn promised_bin_is_final(sorter: Sorter, bin: Bin, sequence: [u8]) {
  require sorter.is_open_or_promised(bin, sequence)
  claim bin == unmatched_bin or bin == sorter.bin_for(sequence)

  if bin != unmatched_bin {
    nearest.near_tag_wins(
      sorter.tags(),
      sorter.promised_depth,
      sorter.reach,
      capitals(sequence),
      bin - first_sample_bin,
    )
  }
}

// This sample has been found, alone or with another.
spec fn stands_for(bin: Bin, sample: Int) -> Bool {
  bin == ambiguous_bin or bin == first_sample_bin + sample
}

spec fn Sorter.has_two(self, sequence: [u8], depth: Int) -> Bool {
  opaque
  any a in 0..@tags().size {
    any b in 0..a {
      @matcher.is_near(a, sequence, depth) and @matcher.is_near(b, sequence, depth)
    }
  }
}

// Whatever the bin says has been found is really within this depth.
spec fn Sorter.has_only_near_tags(self, bin: Bin, sequence: [u8], depth: Int) -> Bool {
  bin == unmatched_bin
    or if bin == ambiguous_bin {
      @has_two(sequence, depth)
    } else {
      @matcher.is_near(bin - first_sample_bin, sequence, depth)
    }
}

// The bin stays true, and forgets nothing.
spec fn Sorter.adds_to(self, depth: Int, before: Bin, bin: Bin, sequence: [u8]) -> Bool {
  opaque

  claim if bin == before { result }

  (before == unmatched_bin or bin == before or bin == ambiguous_bin)
    and if @has_only_near_tags(before, sequence, depth) {
      @has_only_near_tags(bin, sequence, depth)
    }
}

spec fn Sorter.adds_to_open(
  self,
  depth: Int,
  open: [u32],
  before: [Bin],
  bins: [Bin],
  parsed: Parsed,
) -> Bool {
  before.size == parsed.heads.size and bins.size == parsed.heads.size and every at, bin in bins {
    if at <= u32.max_value() and open.has(u32(at)) {
      @adds_to(depth, before[at], bin, parsed.sequence(at))
    } else {
      bin == before[at]
    }
  }
}

spec fn Sorter.has_all_from(
  self,
  piece: Piece,
  depth: Int,
  bin: Bin,
  parsed: Parsed,
  at: Int,
) -> Bool {
  0 <= at < parsed.heads.size and every sample in 0..@tags().size {
    if piece.leads_to(sample, parsed.heads[at])
        and @matcher.is_near(sample, parsed.sequence(at), depth) {
      stands_for(bin, sample)
    }
  }
}

spec fn Sorter.is_update(
  self,
  piece: Piece,
  before: Bin,
  bin: Bin,
  parsed: Parsed,
  at: Int,
) -> Bool {
  opaque
  @adds_to(piece.depth, before, bin, parsed.sequence(at))
    and @has_all_from(piece, piece.depth, bin, parsed, at)
}

proof fn one_match(sorter: Sorter, depth: Int, before: Bin, bin: Bin, sample: u32, sequence: [u8]) {
  require sorter.adds_to(depth, before, bin, sequence),
    sorter.matcher.is_near(sample, sequence, depth)
  require first_sample_bin + sample <= u32.max_value()

  spec is_alone = bin == unmatched_bin or bin == first_sample_bin + sample
  spec next = if is_alone { u32(first_sample_bin + sample) } else { ambiguous_bin }
  claim sorter.adds_to(depth, before, next, sequence)
}

proof fn all_matches(
  sorter: Sorter,
  piece: Piece,
  matches: [Match],
  parsed: Parsed,
  position: u32,
  bins: [Bin],
) {
  require sorter.matcher.owns(piece), sorter.matcher.misses_none(piece, matches, parsed, position)
  require bins.size == parsed.heads.size
  require every found in matches {
    found.position < bins.size and stands_for(bins[found.position], found.sample)
  }

  claim position < parsed.heads.size
    and sorter.has_all_from(piece, piece.depth, bins[position], parsed, position)
}

// The read is settled, or none of these pieces leads from it to a tag within the promise.
spec fn Sorter.has_tried(self, pieces: [Piece], bin: Bin, parsed: Parsed, at: Int) -> Bool {
  opaque

  claim if pieces.size == 0 { result }

  bin != unmatched_bin
    or every piece in pieces { @has_all_from(piece, @promised_depth, bin, parsed, at) }
}

proof fn one_promised_piece(
  sorter: Sorter,
  piece: Int,
  before: Bin,
  bin: Bin,
  parsed: Parsed,
  at: Int,
) {
  require 0 <= piece < sorter.promised_index.size,
    sorter.is_open_or_promised(before, parsed.sequence(at)),
    sorter.has_tried(sorter.promised_index[piece + 1..], before, parsed, at)
  require if before == unmatched_bin {
    sorter.is_update(sorter.promised_index[piece], before, bin, parsed, at)
  } else {
    bin == before
  }

  claim sorter.is_open_or_promised(bin, parsed.sequence(at))
    and sorter.has_tried(sorter.promised_index[piece..], bin, parsed, at)

  if before == unmatched_bin { no_two_are_promised(sorter, parsed.sequence(at)) }
}

proof fn no_two_are_promised(sorter: Sorter, sequence: [u8]) {
  claim not sorter.has_two(sequence, sorter.promised_depth)

  if sorter.tags().find_where(tag => distance(tag, capitals(sequence)) <= sorter.promised_depth)
      is some(sample) {
    nearest.near_tag_wins(
      sorter.tags(),
      sorter.promised_depth,
      sorter.promised_depth,
      capitals(sequence),
      sample,
    )
  }
}

// Between them, an index's pieces find every near tag.
proof fn index_finds_all(
  sorter: Sorter,
  index: [Piece],
  depth: Depth,
  bin: Bin,
  parsed: Parsed,
  at: Int,
) {
  require sorter.matcher.is_its_index(index, depth), 0 <= at < parsed.heads.size
  require every piece in index { sorter.has_all_from(piece, depth, bin, parsed, at) }
  claim every sample in 0..sorter.tags().size {
    if sorter.matcher.is_near(sample, parsed.sequence(at), depth) { stands_for(bin, sample) }
  } by {
    some_piece_leads_to(sorter.matcher, index, depth, sample, parsed.heads[at], parsed.sequence(at))
  }
}

proof fn all_promised_pieces(sorter: Sorter, bin: Bin, parsed: Parsed, at: Int) {
  require 0 <= at < parsed.heads.size
  require sorter.is_open_or_promised(bin, parsed.sequence(at)),
    sorter.has_tried(sorter.promised_index, bin, parsed, at)
  claim sorter.is_final_or_beyond(bin, parsed.sequence(at), sorter.promised_depth)

  promised_bin_is_final(sorter, bin, parsed.sequence(at))
  if bin == unmatched_bin {
    index_finds_all(sorter, sorter.promised_index, sorter.promised_depth, bin, parsed, at)
  }
}

spec fn Sorter.has_gathered(
  self,
  pieces: [Piece],
  depth: Int,
  bin: Bin,
  parsed: Parsed,
  at: Int,
) -> Bool {
  opaque

  claim if pieces.size == 0 and bin == unmatched_bin { result }

  @has_only_near_tags(bin, parsed.sequence(at), depth)
    and every piece in pieces { @has_all_from(piece, depth, bin, parsed, at) }
}

proof fn all_rescue_pieces(
  sorter: Sorter,
  index: [Piece],
  depth: Depth,
  bin: Bin,
  parsed: Parsed,
  at: Int,
) {
  spec letters = capitals(parsed.sequence(at))

  require depth <= sorter.reach,
    sorter.matcher.is_its_index(index, depth),
    0 <= at < parsed.heads.size
  require right_bin(sorter.tags(), depth - 1, letters) == unmatched_bin
  require sorter.has_gathered(index, depth, bin, parsed, at)

  claim sorter.is_final_or_beyond(bin, parsed.sequence(at), depth)

  index_finds_all(sorter, index, depth, bin, parsed, at)
  nearest.meaning_of_bin(sorter.tags(), depth, letters)
}

proof fn front_settles_its_read(sorter: Sorter, front: [u8], sequence: [u8]) {
  require front == sequence[..min(sequence.size, sorter.matcher.length + sorter.reach)]
  claim sorter.bin_for(front) == sorter.bin_for(sequence)

  (part, whole) = (capitals(front), capitals(sequence))
  prove every tag in sorter.tags() {
    distance(tag, whole) == distance(tag, part)
      or sorter.reach < distance(tag, whole) <= distance(tag, part)
  } by {
    front_is_enough(tag, sorter.reach, front, sequence)
  }
}

spec fn is_bin_of(verdict: Verdict, bin: Int) -> Bool {
  match verdict {
    :unmatched => bin == unmatched_bin
    :ambiguous => bin == ambiguous_bin
    :sample(index) => bin == first_sample_bin + index
  }
}

// It requires what `judge` claims.
proof fn judge_is_right(
  tags: [List<u8>],
  reach: Int,
  letters: [u8],
  distances: [u8],
  verdict: Verdict,
) {
  require distances.size == tags.size,
    every at, tag in tags { distances[at] == distance(tag, letters) }
  require if verdict is :sample(chosen) { wins(distances, chosen, reach) }
  require every at in 0..distances.size {
    if wins(distances, at, reach) { verdict is :sample(_) }
  }

  require (verdict is :unmatched) == every each in distances { each > reach }
  claim is_bin_of(verdict, right_bin(tags, reach, letters))

  nearest.meaning_of_bin(tags, reach, letters)
}
