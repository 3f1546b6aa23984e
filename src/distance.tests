import ./model { Letter, plain_distance, spelled }

test "each kind of edit costs one, and what follows the tag is free" {
  expect plain_distance("ACGT", "ACGTTTTT") == 0
  expect plain_distance("ACGT", each("AGGTCC", "AGTCC", "ATCGTCC", "ACG")) == 1
  expect plain_distance("ACGT", "") == 4
}

// The definition takes exponential time.
type Few = List<Letter> where it.size <= 5

test "the model agrees with the definition that the proofs use" (tag: Few, sequence: Few) {
  a = spelled(tag)
  b = spelled(sequence)
  claim distance(a.bytes, b.bytes) == plain_distance(a, b)
}
