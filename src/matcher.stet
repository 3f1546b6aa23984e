// Finds the tags that are near to some reads, however long the tags are.
//
// An index of pieces sees only a read's head, which a long tag with insertions doesn't fit in. Such
// a tag is indexed by its beginning, and each match that the index lists is then tested whole.
part proofs/matcher

import ./band { Depth, Reads, Tags, lanes, max_depth, within }
import ./distance { beginning_is_no_further, distance }
import ./dna { capitals, is_dna }
import ./grid
import ./head { Head, head_size, spells_its_tag, stands_for_its_read }
import ./panel { Panel }
import ./parsed { Parsed }
import ./pieces { Match, Piece, Probe, is_index }
import ./rules { Length }
import ./tag_set { TagSet }

pub type Matcher {
  pub readonly length: Length,
  pub readonly tag_heads: List<Head>,
  pub readonly panel: Panel,
  pub readonly tags: ProofOnly<List<List<u8>>>,
}
  claim @tag_heads.size == @tags.size and @panel.holds(@tags, @length)
  claim every at, tag in @tags { is_dna(tag) and @tag_heads[at].tag(@length) == tag }

pub fn Matcher.new(set: TagSet) -> Matcher {
  claim result.tags == set.tags

  length = set.rules.length
  tag_heads = set.tags.map(tag => Head.of(tag))
  prove every at, tag in set.tags { is_dna(tag) and tag_heads[at].tag(length) == tag } by {
    spells_its_tag(tag_heads[at], tag)
  }

  Matcher { length, tag_heads, panel: set.panel, tags: proof_only(set.tags) }
}

// Between them, these pieces find every tag that's within `depth` edits of a read.
pub fn Matcher.index(self, depth: Depth) -> List<Piece> {
  claim @is_its_index(result, depth)

  pieces.index(@tag_heads, indexed_length(@length, depth), depth)
}

// How many of a tag's letters are still in a head after this many insertions.
fn indexed_length(length: Length, depth: Depth) -> Length { min(length, head_size - depth) }

// It's `Piece.search`, for the whole of each tag and read.
pub inline fn Matcher.search(
  self,
  piece: Piece,
  parsed: Parsed,
  positions: [u32],
  edit probes: List<Probe>,
  edit matches: List<Match>,
) -> Size {
  proved require @owns(piece)
  claim min(positions.size, 1) <= result <= positions.size
  claim every found in matches {
    positions.has(found.position) and @is_near_match(found, parsed, piece.depth)
  }

  claim every position in positions[..result] { @misses_none(piece, matches, parsed, position) }

  taken = piece.search(parsed.heads, positions, edit probes, edit matches)
  spec listed = matches
  if piece.length < @length {
    matches.dedup()  // A piece's padding repeats the first tag.
    matches = @confirmed(matches, parsed, piece.depth)
  }

  prove every found in listed {
    matches.has(found) == @is_near_match(found, parsed, piece.depth)
  } by {
    whole_match_is_near(self, piece, parsed, found)
  }

  prove every position in positions[..taken] { @misses_none(piece, matches, parsed, position) } by {
    no_match_is_lost(self, piece, listed, matches, parsed, position)
  }

  taken
}

// The matches whose whole tag is within this depth of the read. Mostly the head shows that.
fn Matcher.confirmed(self, matches: [Match], parsed: Parsed, depth: Depth) -> List<Match> {
  claim result == matches.filter(found => @is_near_match(found, parsed, depth))

  var near = List<Match>(), shown = u32(0)
  near.reserve(matches.size)
  for at, found in matches {
    invariant at % lanes == 0 or @marks_only_near(shown, matches[at - at % lanes..], parsed, depth)

    lane = at % lanes
    if lane == 0 { shown = @near_by_heads(matches[at..], parsed, depth) }
    if shown & (u32(1) << lane) != 0 or @is_near_by_letters(found, parsed, depth) {
      near.push(found)
    }
  }

  near
}

// Returns a bit for each of the first 16 matches whose whole tag is near to the read's head.
simd fn Matcher.near_by_heads(self, matches: [Match], parsed: Parsed, depth: Depth) -> u32 {
  claim @marks_only_near(result, matches, parsed, depth)

  row = matches.first_items(lanes)
  var reads = Reads {}, tags = Tags {}
  for lane, found in row {
    invariant every k in 0..lane {
      row[k].position < parsed.heads.size
        and row[k].sample < @tags.size
        and reads.head(k) == parsed.heads[row[k].position]
        and tags.tag(k, @length) == @tags[row[k].sample]
    }

    reads.put(lane, parsed.heads[found.position])
    tags.put(lane, @tag_heads[found.sample])
  }

  near = u32(within(:distance, tags, @length, reads, depth))
  prove every k, found in row {
    if has_bit32(near, k) { @is_near_match(found, parsed, depth) }
  } by {
    stands_for_its_read(@tags[found.sample], reads.head(k), parsed.sequence(found.position))
  }

  near
}

fn Matcher.is_near_by_letters(self, found: Match, parsed: Parsed, depth: Depth) -> Bool {
  claim result == @is_near_match(found, parsed, depth)

  sequence = parsed.letters(found.position)
  front = sequence.first_items(@length + depth)
  edits = @panel.distance_from(found.sample, front)
  proof front_is_enough(@tags[found.sample], depth, front, sequence)
  edits <= depth
}
