import random
import ./model { plain_distance, plain_separation, random_word, with_edits }

type Count = Int where 1 <= it <= 2 * lanes + 1

fn panel_of(tags: [List<u8>]) -> Panel {
  var panel = Panel.new(tags[0].size)
  for tag in tags { panel.add(tag) }
  panel
}

test "distances agree with the model" (seed: u32, length: Length, count: Count) {
  var rng = random.new(seed)
  tags = List.filled_by(count, _ => random_word(edit rng, "ACGT", length))
  edits = rng.below(5)
  var sequence = with_edits(edit rng, tags[count - 1], "ACGTN", edits)
  sequence.append(random_word(edit rng, "ACGTN", 8))
  sequence.truncate(rng.below(2 * sequence.size))
  panel = panel_of(tags)
  expected = tags.map(tag => u8(plain_distance(tag, sequence)))
  expect panel.distances(sequence) == expected
  expect panel.distance_from(count - 1, sequence) == expected[count - 1]
}

test "the first near tag is the model's" (seed: u32, length: Length, count: Count) {
  var rng = random.new(seed)
  tags = List.filled_by(count, _ => random_word(edit rng, "ACGT", length))
  edits = rng.below(6)
  candidate = with_edits(edit rng, tags[count - 1], "ACGT", edits)
  separations = tags.map(tag => plain_separation(tag, candidate))
  panel = panel_of(tags)
  for limit in 0..6 {
    expect panel.find_near(candidate, u32(limit)) == separations.find_where(apart => apart <= limit)
  }
}

// Their usual edit distance is 2, but dropping a letter lets the next one slide into the tag.
test "a tag is near to its own shifted copy, whichever is added first" {
  (tag, candidate) = each(("ACGTAC", "CGTACT"), ("CGTACT", "ACGTAC"))
  panel = panel_of([copy tag.bytes])
  expect panel.find_near(candidate, 0) is none and panel.find_near(candidate, 1) == 0
}
