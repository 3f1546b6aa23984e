// Why an index of the tags' beginnings loses no tag that's near to a whole read.
part of matcher

pub spec fn Matcher.is_near(self, sample: Int, sequence: [u8], depth: Int) -> Bool {
  0 <= sample < @tags.size and distance(@tags[sample], capitals(sequence)) <= depth
}

pub spec fn Matcher.is_near_match(self, found: Match, parsed: Parsed, depth: Int) -> Bool {
  found.position < parsed.heads.size
    and @is_near(found.sample, parsed.sequence(found.position), depth)
}

pub spec fn Matcher.is_its_index(self, index: [Piece], depth: Int) -> Bool {
  0 <= depth <= max_depth and is_index(index, @tag_heads, indexed_length(@length, depth), depth)
}

pub spec fn Matcher.owns(self, piece: Piece) -> Bool {
  piece.is_for(@tag_heads, indexed_length(@length, piece.depth), piece.depth)
}

pub spec fn Matcher.misses_none(
  self,
  piece: Piece,
  matches: [Match],
  parsed: Parsed,
  position: u32,
) -> Bool {
  opaque
  position < parsed.heads.size and every sample: u32 {
    if piece.leads_to(sample, parsed.heads[position])
        and @is_near(sample, parsed.sequence(position), piece.depth) {
      matches.has(Match { position, sample })
    }
  }
}

spec fn Matcher.marks_only_near(
  self,
  bits: u32,
  matches: [Match],
  parsed: Parsed,
  depth: Int,
) -> Bool {
  every k in 0..min(lanes, matches.size) {
    if has_bit32(bits, k) { @is_near_match(matches[k], parsed, depth) }
  }
}

// A piece that has the whole of each tag needs no second opinion.
proof fn whole_match_is_near(matcher: Matcher, piece: Piece, parsed: Parsed, found: Match) {
  require matcher.owns(piece), piece.is_near_match(found, parsed.heads)
  claim piece.length < matcher.length or matcher.is_near_match(found, parsed, piece.depth)

  at = found.position
  stands_for_its_read(matcher.tags[found.sample], parsed.heads[at], parsed.sequence(at))
}

// If a tag is near to a read, the part of it that's in the index is near to the read's head.
proof fn beginning_is_near(
  matcher: Matcher,
  depth: Depth,
  sample: Int,
  head: Head,
  sequence: [u8],
) {
  require head.is_of(sequence), matcher.is_near(sample, sequence, depth)

  spec size = indexed_length(matcher.length, depth)
  claim distance(matcher.tag_heads[sample].tag(size), head.letters()) <= depth

  tag = matcher.tags[sample]
  beginning_is_no_further(tag, size, capitals(sequence))
  stands_for_its_read(tag[..size], head, sequence)
}

proof fn no_match_is_lost(
  matcher: Matcher,
  piece: Piece,
  listed: [Match],
  matches: [Match],
  parsed: Parsed,
  position: u32,
) {
  require matcher.owns(piece), piece.misses_none(listed, parsed.heads, position)
  require every found in listed {
    matches.has(found) == matcher.is_near_match(found, parsed, piece.depth)
  }

  claim matcher.misses_none(piece, matches, parsed, position)

  (head, sequence) = (parsed.heads[position], parsed.sequence(position))
  prove every sample: u32 {
    if piece.leads_to(sample, head) and matcher.is_near(sample, sequence, piece.depth) {
      matches.has(Match { position, sample })
    }
  } by {
    beginning_is_near(matcher, piece.depth, sample, head, sequence)
  }
}

// No tag gets further into a read than its length plus its edits.
pub proof fn front_is_enough(tag: [u8], depth: Int, front: [u8], sequence: [u8]) {
  require depth >= 0, front == sequence[..min(sequence.size, tag.size + depth)]

  spec (part, whole) = (capitals(front), capitals(sequence))
  claim distance(tag, whole) == distance(tag, part)
    or depth < distance(tag, whole) <= distance(tag, part)

  grid.only_near_matches_count(tag, part, whole)
  grid.only_near_matches_count(tag, whole, part)
}

// Between them, an index's pieces lead to every near tag.
pub proof fn some_piece_leads_to(
  matcher: Matcher,
  index: [Piece],
  depth: Depth,
  sample: Int,
  head: Head,
  sequence: [u8],
) {
  require matcher.is_its_index(index, depth)
  require head.is_of(sequence), matcher.is_near(sample, sequence, depth)
  claim any piece in index { piece.leads_to(sample, head) }

  beginning_is_near(matcher, depth, sample, head, sequence)
}
