// Why a search adds every near tag to a read's bin, and no other.
part of sorter

// This sample has been found, alone or with another.
spec fn stands_for(bin: Bin, sample: Int) -> Bool {
  bin == ambiguous_bin or bin == first_sample_bin + sample
}

spec fn Sorter.has_two(self, sequence: [u8], depth: Int) -> Bool {
  opaque
  any a in 0..@tags().size {
    any b in 0..a {
      @matcher.is_near(a, sequence, depth) and @matcher.is_near(b, sequence, depth)
    }
  }
}

// Whatever the bin says has been found is really within this depth.
spec fn Sorter.has_only_near_tags(self, bin: Bin, sequence: [u8], depth: Int) -> Bool {
  bin == unmatched_bin
    or if bin == ambiguous_bin {
      @has_two(sequence, depth)
    } else {
      @matcher.is_near(bin - first_sample_bin, sequence, depth)
    }
}

// The bin stays true, and forgets nothing.
spec fn Sorter.adds_to(self, depth: Int, before: Bin, bin: Bin, sequence: [u8]) -> Bool {
  opaque

  claim if bin == before { result }

  (before == unmatched_bin or bin == before or bin == ambiguous_bin)
    and if @has_only_near_tags(before, sequence, depth) {
      @has_only_near_tags(bin, sequence, depth)
    }
}

spec fn Sorter.adds_to_open(
  self,
  depth: Int,
  open: [u32],
  before: [Bin],
  bins: [Bin],
  parsed: Parsed,
) -> Bool {
  before.size == parsed.heads.size and bins.size == parsed.heads.size and every at, bin in bins {
    if at <= u32.max_value() and open.has(u32(at)) {
      @adds_to(depth, before[at], bin, parsed.sequence(at))
    } else {
      bin == before[at]
    }
  }
}

spec fn Sorter.has_all_from(
  self,
  piece: Piece,
  depth: Int,
  bin: Bin,
  parsed: Parsed,
  at: Int,
) -> Bool {
  0 <= at < parsed.heads.size and every sample in 0..@tags().size {
    if piece.leads_to(sample, parsed.heads[at])
        and @matcher.is_near(sample, parsed.sequence(at), depth) {
      stands_for(bin, sample)
    }
  }
}

spec fn Sorter.is_update(
  self,
  piece: Piece,
  before: Bin,
  bin: Bin,
  parsed: Parsed,
  at: Int,
) -> Bool {
  opaque
  @adds_to(piece.depth, before, bin, parsed.sequence(at))
    and @has_all_from(piece, piece.depth, bin, parsed, at)
}

proof fn one_match(sorter: Sorter, depth: Int, before: Bin, bin: Bin, sample: u32, sequence: [u8]) {
  require sorter.adds_to(depth, before, bin, sequence),
    sorter.matcher.is_near(sample, sequence, depth)
  require first_sample_bin + sample <= u32.max_value()

  spec is_alone = bin == unmatched_bin or bin == first_sample_bin + sample
  spec next = if is_alone { u32(first_sample_bin + sample) } else { ambiguous_bin }
  claim sorter.adds_to(depth, before, next, sequence)
}

proof fn all_matches(
  sorter: Sorter,
  piece: Piece,
  matches: [Match],
  parsed: Parsed,
  position: u32,
  bins: [Bin],
) {
  require sorter.matcher.owns(piece), sorter.matcher.misses_none(piece, matches, parsed, position)
  require bins.size == parsed.heads.size
  require every found in matches {
    found.position < bins.size and stands_for(bins[found.position], found.sample)
  }

  claim position < parsed.heads.size
    and sorter.has_all_from(piece, piece.depth, bins[position], parsed, position)
}

// The read is settled, or none of these pieces leads from it to a tag within the promise.
spec fn Sorter.has_tried(self, pieces: [Piece], bin: Bin, parsed: Parsed, at: Int) -> Bool {
  opaque

  claim if pieces.size == 0 { result }

  bin != unmatched_bin
    or every piece in pieces { @has_all_from(piece, @promised_depth, bin, parsed, at) }
}

proof fn one_promised_piece(
  sorter: Sorter,
  piece: Int,
  before: Bin,
  bin: Bin,
  parsed: Parsed,
  at: Int,
) {
  require 0 <= piece < sorter.promised_index.size,
    sorter.is_open_or_promised(before, parsed.sequence(at)),
    sorter.has_tried(sorter.promised_index[piece + 1..], before, parsed, at)
  require if before == unmatched_bin {
    sorter.is_update(sorter.promised_index[piece], before, bin, parsed, at)
  } else {
    bin == before
  }

  claim sorter.is_open_or_promised(bin, parsed.sequence(at))
    and sorter.has_tried(sorter.promised_index[piece..], bin, parsed, at)

  if before == unmatched_bin { no_two_are_promised(sorter, parsed.sequence(at)) }
}

proof fn no_two_are_promised(sorter: Sorter, sequence: [u8]) {
  claim not sorter.has_two(sequence, sorter.promised_depth)

  if sorter.tags().find_where(tag => distance(tag, capitals(sequence)) <= sorter.promised_depth)
      is some(sample) {
    nearest.near_tag_wins(
      sorter.tags(),
      sorter.promised_depth,
      sorter.promised_depth,
      capitals(sequence),
      sample,
    )
  }
}

// Between them, an index's pieces find every near tag.
proof fn index_finds_all(
  sorter: Sorter,
  index: [Piece],
  depth: Depth,
  bin: Bin,
  parsed: Parsed,
  at: Int,
) {
  require sorter.matcher.is_its_index(index, depth), 0 <= at < parsed.heads.size
  require every piece in index { sorter.has_all_from(piece, depth, bin, parsed, at) }
  claim every sample in 0..sorter.tags().size {
    if sorter.matcher.is_near(sample, parsed.sequence(at), depth) { stands_for(bin, sample) }
  } by {
    some_piece_leads_to(sorter.matcher, index, depth, sample, parsed.heads[at], parsed.sequence(at))
  }
}

proof fn all_promised_pieces(sorter: Sorter, bin: Bin, parsed: Parsed, at: Int) {
  require 0 <= at < parsed.heads.size
  require sorter.is_open_or_promised(bin, parsed.sequence(at)),
    sorter.has_tried(sorter.promised_index, bin, parsed, at)
  claim sorter.is_final_or_beyond(bin, parsed.sequence(at), sorter.promised_depth)

  promised_bin_is_final(sorter, bin, parsed.sequence(at))
  if bin == unmatched_bin {
    index_finds_all(sorter, sorter.promised_index, sorter.promised_depth, bin, parsed, at)
  }
}

spec fn Sorter.has_gathered(
  self,
  pieces: [Piece],
  depth: Int,
  bin: Bin,
  parsed: Parsed,
  at: Int,
) -> Bool {
  opaque

  claim if pieces.size == 0 and bin == unmatched_bin { result }

  @has_only_near_tags(bin, parsed.sequence(at), depth)
    and every piece in pieces { @has_all_from(piece, depth, bin, parsed, at) }
}

proof fn all_rescue_pieces(
  sorter: Sorter,
  index: [Piece],
  depth: Depth,
  bin: Bin,
  parsed: Parsed,
  at: Int,
) {
  spec letters = capitals(parsed.sequence(at))

  require depth <= sorter.reach,
    sorter.matcher.is_its_index(index, depth),
    0 <= at < parsed.heads.size
  require right_bin(sorter.tags(), depth - 1, letters) == unmatched_bin
  require sorter.has_gathered(index, depth, bin, parsed, at)

  claim sorter.is_final_or_beyond(bin, parsed.sequence(at), depth)

  index_finds_all(sorter, index, depth, bin, parsed, at)
  nearest.meaning_of_bin(sorter.tags(), depth, letters)
}
