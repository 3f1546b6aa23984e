import random
import ./design { design }
import ./model { all_words, neighbors, plain_distance, random_word, with_edits }
import ./rules { Length, Rules }

fn designed(length: Length, edits: Edits, count: Int, seed: u64) -> TagSet {
  rules = Rules { length, edits, min_gc: 0, max_gc: 100, max_letter: 100, max_repeat: 3 }
  design(rules, count, seed, patience: 200)
}

// Measures the whole read against every tag.
fn plain_sort(tags: [List<u8>], sequence: [u8], reach: Int) -> Verdict {
  distances = tags.map(tag => plain_distance(tag, sequence.upper_ascii()))
  for edits in 0..=reach {
    if distances.count(distance => distance == edits) > 1 { return :ambiguous }
    if distances.find(edits) is some(sample) { return :sample(u32(sample)) }
  }

  :unmatched
}

type Few = Int where 0 <= it <= 3
type Budget = Int where 0 <= it <= 20_000

test "a read with the promised edits reaches its sample" (
  seed: u64,
  length: Length,
  edits: Few,
  rescue: Few,
  budget: Budget,
) {
  var rng = random.new(seed)
  set = designed(length, edits, 20, seed)
  sorter = Sorter.new(set, rescue, budget)
  for sample, tag in set.tags {
    tail_size = rng.below(6)
    tail = random_word(edit rng, "ACGTN", tail_size)
    expect sorter.sort(with_edits(edit rng, tag, "ACGTN", edits) + tail) == :sample(u32(sample))
  }
}

test "every way to make two edits reaches the right sample" {
  set = designed(9, 2, 4, 1)
  sorter = Sorter.new(set, 0)
  expect set.size() == 4
  tail = each("", "AA", "CC", "GG", "TT", "NN")
  for sample, tag in set.tags {
    for word in Set.of(neighbors(tag, "ACGTN").flat_map(once => neighbors(once, "ACGTN"))) {
      expect sorter.sort(concat([word, tail])) == :sample(u32(sample))
    }
  }
}

test "every short read is sorted as the model sorts it" {
  set = designed(5, 1, 100, 1)
  rescue = each(0, 1)
  with_table = Sorter.new(set, rescue)
  without_table = Sorter.new(set, rescue, budget: 0)
  var ambiguous = 0
  for size in 0..=6 {
    for word in all_words("ACGTN", size) {
      expected = plain_sort(set.tags, word, 1 + rescue)
      expect with_table.sort(word) == expected and without_table.sort(word) == expected
      ambiguous += Int(expected is :ambiguous)
    }
  }

  // Within the promise, no read can belong to two tags.
  expect (ambiguous > 0) == (rescue > 0)
}

test "badly damaged reads are sorted as the model sorts them" (
  seed: u64,
  length: Length,
  edits: Few,
  rescue: Edits,
  budget: Budget,
  tail: List<u8>,
) {
  var rng = random.new(seed)
  set = designed(length, edits, 6, seed)
  sorter = Sorter.new(set, rescue, budget)
  for extra, tag in set.tags {
    sequence = with_edits(edit rng, tag, "ACGTacgtN", edits + extra) + tail
    expect sorter.sort(sequence) == plain_sort(set.tags, sequence, edits + rescue)
  }
}
