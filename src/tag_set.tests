const loose = Rules { length: 6, edits: 1, min_gc: 0, max_gc: 100, max_letter: 100, max_repeat: 2 }

test "a tag is refused if it's flawed, or too near to another" {
  var set = TagSet.new(loose)
  expect set.add("TTGGTT") is none
  expect set.add("AACCAA") is none
  expect set.add("AAACGT") == :flawed(:long_repeat)
  expect set.add(each("AACCAA", "AGCCGA", "CCAATG")) == :too_near(1)
  expect set.add("AGTCGA") is none
  expect set.tags.map(tag => tag.utf8_lossy()) == ["TTGGTT", "AACCAA", "AGTCGA"]
}
