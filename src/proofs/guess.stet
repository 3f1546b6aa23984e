// Why a guess that passes its test names a tag within the promise.
part of sorter

// The head alone shows that the bin is empty, or names a tag that's within the promise.
spec fn Sorter.is_good_guess(self, bin: Bin, head: Head) -> Bool {
  opaque

  claim if bin == unmatched_bin { result }
  claim if bin == ambiguous_bin { not result }

  sample = Int(bin) - first_sample_bin
  bin == unmatched_bin
    or (0 <= sample < @tags().size and distance(@tags()[sample], head.letters()) <= @promised_depth)
}

proof fn good_guess_is_promised(sorter: Sorter, bin: Bin, head: Head, sequence: [u8]) {
  require sorter.is_good_guess(bin, head), head.is_of(sequence)
  claim sorter.is_open_or_promised(bin, sequence)

  if bin != unmatched_bin {
    stands_for_its_read(sorter.tags()[bin - first_sample_bin], head, sequence)
  }
}

spec fn Sorter.is_set_up(self, trial: Trial, k: Int) -> Bool {
  0 <= k < lanes
    and first_sample_bin <= trial.bins[k] < first_sample_bin + @tags().size
    and trial.tags.tag(k, @matcher.length) == @tags()[trial.bins[k] - first_sample_bin]
}

spec fn Sorter.has_guessed(self, bins: [Bin], open: [u32], heads: [Head]) -> Bool {
  has_open(bins, open, heads) and every at, bin in bins { @is_good_guess(bin, heads[at]) }
}

spec fn Sorter.has_only_gained(self, bins: [Bin], before: [Bin], heads: [Head]) -> Bool {
  bins.size == heads.size and before.size == heads.size and every at, bin in bins {
    @is_good_guess(bin, heads[at]) and (before[at] == unmatched_bin or bin == before[at])
  }
}
