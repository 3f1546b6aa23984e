import ./model
import ./rules { Rules, max_length }

fn usual(length: Length, edits: Int) -> Rules {
  Rules { length, edits, min_gc: 40, max_gc: 60, max_letter: 40, max_repeat: 2 }
}

type Short = Int where 1 <= it <= 5

test "the scrambled order has every word once" (length: Short, seed: u64) {
  words = Words.new(length, seed)
  listed = List.filled_by(words.count(), index => words.at(index)[..length].utf8_lossy())
  expect listed.sorted() == model.all_words("ACGT", length)
}

test "it finds the same tags as a plain greedy search" {
  (length, edits) = each((4, 0), (6, 1), (7, 2))
  patience = each(default_patience, 40)
  words = Words.new(length, 7)
  (kept_count, kept_seed) = each((0, 7), (2, 7), (2, 8))
  kept = design(TagSet.new(usual(length, edits)), kept_count, u64(kept_seed))
  var expected = kept.tags.map(tag => tag.utf8_lossy()), last_found = -1
  for index in 0..words.count() {
    if index > last_found + patience { break }
    word = words.at(index)[..length].utf8_lossy()
    if model.is_balanced(word, 40, 60, 40)
        and model.most_repeats(word) <= 2
        and expected.all(tag => model.plain_separation(tag, word) > 2 * edits) {
      expected.push(word)
    }

    if expected.has(word) { last_found = index }
  }

  set = design(kept, 10_000, 7, patience)
  expect set.tags.map(tag => tag.utf8_lossy()) == expected
}

test "asking for more tags keeps the earlier ones" {
  empty = TagSet.new(usual(each(12, max_length), 1))
  expect design(empty, 96, 1).tags[..24] == design(empty, 24, 1).tags
}

test "a set that's grown in two searches gets as far as one search does" {
  empty = TagSet.new(usual(9, 1))
  whole = design(empty, 10_000, 1, patience: 100)
  kept = design(empty, each(1, whole.size() / 2, whole.size() - 1, whole.size()), 1)
  expect design(kept, 10_000, 1, patience: 100).tags == whole.tags
}

test "it gives up on rules that no word obeys" {
  empty = TagSet.new(Rules { ..usual(max_length, 1), max_letter: 20 })
  expect design(empty, 1, 1, patience: 500).size() == 0
}
