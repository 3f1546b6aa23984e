import random
import ./model { plain_cut, random_word, with_edits }

test "the cut follows the tag's end through slips" {
  (start, rest) = each(
    ("CGAATCGAGTAT", "GGCA"),
    ("cgaatcgagtat", "ggca"),
    ("CGATCGAGTAT", "CCGA"),
    ("CGAACTCGAGGTAT", "gacc"),
    ("CGAATNGAGTAT", ""),
    ("CGAATCGAGT", ""),
    ("", ""),
  )
  expect size("CGAATCGAGTAT", start + rest) == start.size
}

test "of the beginnings that tie, the longest is cut" {
  expect size("CGAATCGAGTAT", "CGAATCGAGTACTAGGC") == 13

  // The tag lost its last letter, which can't be told from a change of it.
  expect size("CGAATCGAGTAT", "CGAATCGAGTA" + "GGCA") == 12
}

test "the cut is the model's, for any length of tag and any damage" (seed: u32) {
  var rng = random.new(seed)
  tag = random_word(edit rng, "ACGT", 1 + rng.below(max_length))
  (edits, before, after) = (rng.below(4), rng.below(2) * rng.below(20), rng.below(40))
  letters = random_word(edit rng, "ACGTN", before)
    + with_edits(edit rng, tag, "ACNgt", edits)
    + random_word(edit rng, "ACGT", after)
  expect size(tag, letters) == plain_cut(tag, letters)
}
