import random
import ./model { random_word, with_edits }

// Every other word is a damaged copy of an earlier one, which may be in the sieve, too new for it,
// in the same batch, or refused itself.
test "batches add the words that adding one at a time does" {
  (length, edits) = each((5, 0), (9, 1), (14, 2), (31, 3), (24, 4))
  rules = Rules { length, edits, min_gc: 0, max_gc: 100, max_letter: 100, max_repeat: 4 }
  var rng = random.new(1), tried = List<List<u8>>()
  var plain = TagSet.new(rules), growth = Growth.new(plain)
  for (size, room) in [(0, 1), (1, 1), (230, 230), (200, 3), (3, 3), (30, 0), (40, 40)] {
    count = plain.size() + room
    var words = List.filled(size, [u8(0); head_size]), expected = List<Size>()
    for place, edit word in words {
      var letters = random_word(edit rng, "ACGT", length)
      if place % 2 == 1 {
        original = tried[rng.below(tried.size)]
        letters =
          (with_edits(edit rng, original, "ACGT", 2 * edits + place % 3) + letters)[..length]
      }

      word[..length].copy_from(letters)
      if plain.size() < count and plain.add(letters) is none { expected.push(place) }
      tried.push(letters)
    }

    expect growth.add_each(words, count) == expected and growth.set.tags == plain.tags
  }

  expect (growth.sieve is none) == (edits > 3)
}
