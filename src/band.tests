import random
import ./head { head_size }
import ./model { plain_distance, plain_separation, random_word, with_edits }

test "each lane agrees with the model" (seed: u32, length: Length, depth: Depth) {
  var rng = random.new(seed), expected = u16(0)
  var tags = Tags {}, reads = Reads {}
  for lane in 0..lanes {
    tag = random_word(edit rng, "ACGT", length)
    edits = depth + rng.below(3)
    var sequence = with_edits(edit rng, tag, "ACGTN", edits)
    sequence.append(random_word(edit rng, "ACGTN", lane % 4))
    tags.put(lane, Head.of(tag))
    reads.put(lane, Head.of(sequence))
    if plain_distance(tag, sequence.first_items(head_size)) <= depth { expected |= u16(1) << lane }
  }

  expect within(:distance, tags, length, reads, depth) == expected
}

test "the band's edges are reached by insertions alone, and by drops alone" {
  tag = "ACGTTGCAAGCTCATGGATC"
  depth = each(1..=max_depth)
  var tags = Tags {}
  tags.put(0, Head.of(tag))
  reads = Reads.repeat(Head.of(each("N".repeat(depth) + tag, tag[depth..] + "NNNNNN")))
  expect within(:distance, tags, tag.size, reads, depth) == 1
  expect within(:distance, tags, tag.size, reads, depth - 1) == 0
}

test "separations agree with the model" (seed: u32, length: Length, depth: Depth) {
  var rng = random.new(seed), expected = u16(0)
  var tags = Tags {}, others = Reads {}
  for lane in 0..lanes {
    tag = random_word(edit rng, "ACGT", length)
    other = copy (with_edits(edit rng, tag, "ACGT", depth + lane % 3) + tag)[..length]
    tags.put(lane, Head.of(tag))
    others.put(lane, Head.of(other))
    if plain_separation(tag, other) <= depth { expected |= u16(1) << lane }
  }

  expect within(:separation, tags, length, others, depth) == expected
}
