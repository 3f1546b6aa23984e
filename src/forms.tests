import ./design { design }
import ./model
import ./rules { Rules }

fn designed(length: Length, edits: Edits, count: Int) -> TagSet {
  design(Rules { length, edits, min_gc: 40, max_gc: 60, max_letter: 40, max_repeat: 2 }, count, 1)
}

test "the table has every damaged form, and nothing else" {
  (length, edits) = each((6, 0), (6, 1), (9, 2), (30, 1))
  set = designed(length, edits, 4)
  forms = Forms.new(set, default_budget)
  var total = 0
  for sample, tag in set.tags {
    var words: List<List<u8>> = [tag]
    for _ in 0..edits {
      words = words.flat_map(word => model.neighbors(word, "ACGT"))
    }

    for word in words { expect forms.find(pack_known_prefix(word)) == u32(sample) }
    total += Set.of(words).size
  }

  expect set.size() == 4 and forms.depth == edits and forms.slots.size == total
}

test "it stops short at its budget, and where a form wouldn't fit in a word" {
  expect Forms.new(designed(9, 2, 4), 100).depth == 0
  expect Forms.new(designed(9, 2, 4), 1000).depth == 1
  expect Forms.new(designed(30, 2, 1), default_budget).depth == 1
  expect Forms.new(designed(31, 2, 1), default_budget).depth == 0
}
