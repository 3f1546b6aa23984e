import ./model { neighbors }

const usual = Rules { length: 12, edits: 2, min_gc: 40, max_gc: 60, max_letter: 40, max_repeat: 2 }

fn forms_of(tags: [Str], budget: Int = default_budget) -> Forms {
  tables(tags.map(tag => Head.of(tag)), usual, budget)[0]
}

test "tags that begin differently are guessed after any one edit" {
  tags = ["AACCAAGGTTGC", "GGTTGGAACCAT"]
  forms = forms_of(tags)
  for sample, tag in tags {
    for word in neighbors(tag, "ACGTN") { expect forms.guess(Head.of(word)) == sample }
  }
}

test "the second table guesses a tag whose first letters are lost" {
  tags = ["AACCAAGGTTGC", "GGTTGGAACCAT"]
  later = tables(tags.map(tag => Head.of(tag)), usual, default_budget)[1]
  lost = each("NNNN", "NNNNN", "NNNNNN")
  expect tags.map(tag => later.guess(Head.of(lost + tag[5..]))) == [0, 1]
}

test "an intact beginning is preferred to another tag's damaged one" {
  tags = ["AACCAAGGTTGC", "ATCCAACTGGCT"]
  expect tags.map(tag => forms_of(tags).guess(Head.of(tag))) == [0, 1]
}

test "it stops short at its budget" {
  (budget, slots) = each((0, 1), (100, 64), (255, 64), (default_budget, 256))
  expect forms_of(["AACCAAGGTTGC"], budget).guesses.size == slots
}
