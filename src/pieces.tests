import random
import ./head { head_size }
import ./model { plain_distance, plain_separation, random_word, with_edits }

// The windows are chosen as for this many tags, since a few would all be tested anyway.
type Planned = Int where 0 <= it <= 5000

test "some piece of a damaged tag is among its keys" (
  seed: u32,
  length: Length,
  depth: Depth,
  planned: Planned,
) {
  var rng = random.new(seed)
  tag = random_word(edit rng, "ACGT", length)
  tail = random_word(edit rng, "ACGTN", seed % 8)
  shifted = random_word(edit rng, "ACGT", depth) + tag
  for word in [with_edits(edit rng, tag, "ACGTN", depth), shifted, copy tag[min(depth, length)..]] {
    head = Head.of(word + tail)
    expect windows(planned, length, depth).any(window => {
      var keys = List<u32>()
      window.add_keys(Head.of(tag), length, edit keys)
      keys.has(u32(head.key(window.start, window.width)))
    })
  }
}

test "the pieces find the tags that the model finds" {
  (length, depth) = each((5, 0), (6, 1), (12, 2), (14, 3), (31, 5), (3, 4))
  var rng = random.new(1), probes = List<Probe>(), matches = List<Match>()
  tags = List.filled_by(150, _ => random_word(edit rng, "ACGT", length))
  reads = tags[..10].map(tag => with_edits(edit rng, tag, "ACGTN", depth))

  var found = Set<(Int, Int)>(), expected = Set<(Int, Int)>()
  pieces = index(tags.map(tag => Head.of(tag)), length, depth)
  for piece in pieces {
    searched = piece.search(
      reads.map(word => Head.of(word)),
      List.filled_by(10, at => u32(at)),
      edit probes,
      edit matches,
    )

    expect searched == 10
    for Match { position, sample } in matches { found.add((position, sample)) }
  }

  for position, word in reads {
    for sample, tag in tags {
      if plain_distance(tag, word.first_items(head_size)) <= depth {
        expected.add((position, sample))
      }
    }
  }

  expect found == expected
  expect pieces.size == if depth < length { depth + 1 } else { 1 }
}

test "one near pair is noticed among many tags, in either order" (seed: u32, is_first: Bool) {
  var rng = random.new(seed)
  var tags = List.filled_by(200, _ => random_word(edit rng, "ACGT", 31))
  place = rng.below(200)
  original = tags[place]
  twin = copy (with_edits(edit rng, original, "ACGT", 4) + tags[0])[..31]
  apart = plain_separation(original, twin)
  tags.insert(if is_first { 0 } else { 200 }, twin)
  later = if is_first { place + 1 } else { 200 }
  for depth in 0..=4 {
    expect first_clash(tags, 31, depth) == if apart > depth { tags.size } else { later }
  }
}
