// Why measuring just the front of a read gives it the right bin.
part of sorter

proof fn front_settles_its_read(sorter: Sorter, front: [u8], sequence: [u8]) {
  require front == sequence[..min(sequence.size, sorter.matcher.length + sorter.reach)]
  claim sorter.bin_for(front) == sorter.bin_for(sequence)

  (part, whole) = (capitals(front), capitals(sequence))
  prove every tag in sorter.tags() {
    distance(tag, whole) == distance(tag, part)
      or sorter.reach < distance(tag, whole) <= distance(tag, part)
  } by {
    front_is_enough(tag, sorter.reach, front, sequence)
  }
}

spec fn is_bin_of(verdict: Verdict, bin: Int) -> Bool {
  match verdict {
    :unmatched => bin == unmatched_bin
    :ambiguous => bin == ambiguous_bin
    :sample(index) => bin == first_sample_bin + index
  }
}

// It requires what `judge` claims.
proof fn judge_is_right(
  tags: [List<u8>],
  reach: Int,
  letters: [u8],
  distances: [u8],
  verdict: Verdict,
) {
  require distances.size == tags.size,
    every at, tag in tags { distances[at] == distance(tag, letters) }
  require if verdict is :sample(chosen) { wins(distances, chosen, reach) }
  require every at in 0..distances.size {
    if wins(distances, at, reach) { verdict is :sample(_) }
  }

  require (verdict is :unmatched) == every each in distances { each > reach }
  claim is_bin_of(verdict, right_bin(tags, reach, letters))

  nearest.meaning_of_bin(tags, reach, letters)
}
