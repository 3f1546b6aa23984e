// Where a read has to go, and why that keeps the promise. The sorter is proved to agree with this.
import ./distance { Slip, damaged, distance, slips_bound_distance, triangle }
import ./dna { capitals, is_dna }
import ./grid
import ./tag_set { are_separated }
import ./verdict { ambiguous_bin, first_sample_bin, unmatched_bin }

// The sample's tag is within reach, and is nearer than every other.
pub spec fn is_nearest(tags: [List<u8>], reach: Int, letters: [u8], sample: Int) -> Bool {
  0 <= sample < tags.size
    and distance(tags[sample], letters) <= reach
    and every other, tag in tags {
      other == sample or distance(tag, letters) > distance(tags[sample], letters)
    }
}

pub spec fn is_out_of_reach(tags: [List<u8>], reach: Int, letters: [u8]) -> Bool {
  every tag in tags { distance(tag, letters) > reach }
}

// The row of the counts that a read belongs in. `letters` are the read's, in capitals.
pub spec fn right_bin(tags: [List<u8>], reach: Int, letters: [u8]) -> Int {
  opaque

  claim 0 <= result < first_sample_bin + tags.size

  match range_list(0, tags.size).find_where(sample => is_nearest(tags, reach, letters, sample)) {
    some(sample) => first_sample_bin + sample
    none => if is_out_of_reach(tags, reach, letters) { unmatched_bin } else { ambiguous_bin }
  }
}

// A read of a tag with at most the promised edits goes to that tag's sample, whatever follows it.
pub proof fn promise_is_kept(
  tags: [List<u8>],
  promised: Size,
  reach: Int,
  sample: Size,
  slips: [Slip],
  tail: [u8],
) {
  require are_separated(tags, promised), sample < tags.size, is_dna(tags[sample])
  require slips.size <= promised <= reach

  spec sequence = damaged(tags[sample], slips) + tail
  claim right_bin(tags, reach, capitals(sequence)) == first_sample_bin + sample

  slips_bound_distance(tags[sample], slips, tail)
  grid.only_near_matches_count(tags[sample], sequence, capitals(sequence))
  near_tag_wins(tags, promised, reach, capitals(sequence), sample)
}

// A read that's as near to another tag never goes to this one's sample.
pub proof fn rival_prevents_assignment(
  tags: [List<u8>],
  reach: Int,
  letters: [u8],
  sample: Size,
  rival: Size,
) {
  require sample < tags.size, rival < tags.size, rival != sample
  require distance(tags[rival], letters) <= distance(tags[sample], letters)
  claim right_bin(tags, reach, letters) != first_sample_bin + sample
}

pub proof fn meaning_of_bin(tags: [List<u8>], reach: Int, letters: [u8]) {
  spec bin = right_bin(tags, reach, letters)
  claim (bin == unmatched_bin) == is_out_of_reach(tags, reach, letters)
  claim if bin >= first_sample_bin { is_nearest(tags, reach, letters, bin - first_sample_bin) }
  claim every sample in 0..tags.size {
    if is_nearest(tags, reach, letters, sample) { bin == first_sample_bin + sample }
  }
}

// Within the promise, the first tag that's found is the only one.
pub proof fn near_tag_wins(
  tags: [List<u8>],
  promised: Int,
  reach: Int,
  letters: [u8],
  sample: Int,
) {
  require are_separated(tags, promised), 0 <= sample < tags.size
  require distance(tags[sample], letters) <= promised <= reach
  claim every other, tag in tags { other == sample or distance(tag, letters) > promised }
  claim right_bin(tags, reach, letters) == first_sample_bin + sample

  prove every other, tag in tags { other == sample or distance(tag, letters) > promised } by {
    triangle(tags[sample], tag, letters)
  }

  meaning_of_bin(tags, reach, letters)
}
