import random
import ./design { design }
import ./model { with_edits }

const loose = Rules { length: 6, edits: 1, min_gc: 0, max_gc: 100, max_letter: 100, max_repeat: 2 }

test "a tag is refused if it's flawed, or too near to another" {
  var set = TagSet.new(loose)
  expect set.add("TTGGTT") is none
  expect set.add("AACCAA") is none
  expect set.add("AAACGT") == :flawed(:long_repeat)
  expect set.add(each("AACCAA", "AGCCGA", "CCAATG")) == :too_near(1)
  expect set.add("AGTCGA") is none
  expect set.tags.map(tag => tag.utf8_lossy()) == ["TTGGTT", "AACCAA", "AGTCGA"]
}

test "a whole list is judged as its tags are, one by one" {
  (length, edits) = each((6, 0), (9, 1), (14, 2), (20, 3), (24, 4))
  rules = Rules { ..loose, length, edits }
  designed = design(TagSet.new(rules), 70, 1)
  expect TagSet.of(rules, designed.tags) == designed

  var rng = random.new(1)
  for slips in 0..=2 * edits + 2 {
    var tags = copy designed.tags
    twin = with_edits(edit rng, tags[35], "ACGT", slips) + tags[0]
    tags.insert(rng.below(71), twin[..length])
    fast: Refused? = {
      _ = TagSet.of(rules, tags)
      none
    } catch refused {
      refused
    }

    plain: Refused? = {
      _ = one_by_one(rules, tags)
      none
    } catch refused {
      refused
    }

    expect fast == plain
  }
}
