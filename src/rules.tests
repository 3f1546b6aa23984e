import ./model

const usual = Rules { length: 10, edits: 1, min_gc: 40, max_gc: 60, max_letter: 40, max_repeat: 2 }

test "a tag may be right at each limit" {
  expect usual.flaw(each("AACTGATCGA", "GGACTGCAGT", "ACACGTGTAC", "ACGACGTTAC")) is none
}

test "each flaw is named" {
  expect usual.flaw(each("", "AACTGATCG", "AACTGATCGAC")) == :wrong_length
  expect usual.flaw(each("AACTGNTCGA", "aactgatcga")) == :not_dna
  expect usual.flaw(each("AACTGATTGA", "GGACTGCAGC")) == :gc_share
  expect usual.flaw("AACAGATCGA") == :letter_share
  expect usual.flaw(each("AAACTGTCGC", "TACTGACGGG", "GTGTACACAC", "TACGACGACG")) == :long_repeat
}

test "every tag of six letters is judged as the model judges it" {
  max_repeat = each(1, 2, 3)
  rules = Rules { length: 6, edits: 0, min_gc: 30, max_gc: 50, max_letter: 70, max_repeat }
  for tag in model.all_words("ACGT", 6) {
    expect (rules.flaw(tag) is none)
      == (model.is_balanced(tag, 30, 50, 70) and model.most_repeats(tag) <= max_repeat)
  }
}
