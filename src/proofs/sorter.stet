// Why each stage leaves a read either in its right bin, or open for the next.
part of sorter

spec fn Sorter.indexed_depth(self) -> Int { @promised_depth + @rescue_indexes.size }

spec fn Sorter.has_its_indexes(self) -> Bool {
  @promised_depth <= @reach
    and @indexed_depth() == (if @reach <= max_depth { @reach } else { @promised_depth })
    and @matcher.is_its_index(@promised_index, @promised_depth)
    and every at, index in @rescue_indexes {
      @matcher.is_its_index(index, @promised_depth + 1 + at)
    }
}

// The bin is still empty, or names a tag that's within the promise.
spec fn Sorter.is_open_or_promised(self, bin: Bin, sequence: [u8]) -> Bool {
  opaque

  claim if bin == unmatched_bin { result }
  claim if bin == ambiguous_bin { not result }

  bin == unmatched_bin or @matcher.is_near(bin - first_sample_bin, sequence, @promised_depth)
}

spec fn has_open(bins: [Bin], open: [u32], heads: [Head]) -> Bool {
  bins.size == heads.size
    and heads.size <= u32.max_value()
    and open == positions_below(bins, ambiguous_bin, heads.size)
}

spec fn Sorter.are_open_or_promised(self, bins: [Bin], open: [u32], parsed: Parsed) -> Bool {
  has_open(bins, open, parsed.heads)
    and every at, bin in bins { @is_open_or_promised(bin, parsed.sequence(at)) }
}

// The bin is the final one, or else it's empty and no tag is within this depth.
spec fn Sorter.is_final_or_beyond(self, bin: Bin, sequence: [u8], depth: Int) -> Bool {
  if bin == unmatched_bin {
    right_bin(@tags(), depth, capitals(sequence)) == unmatched_bin
  } else {
    bin == @bin_for(sequence)
  }
}

spec fn Sorter.has_searched(self, bins: [Bin], open: [u32], parsed: Parsed, depth: Int) -> Bool {
  has_open(bins, open, parsed.heads)
    and every at, bin in bins { @is_final_or_beyond(bin, parsed.sequence(at), depth) }
}

spec fn those_below(positions: [u32], bins: [Bin], limit: Bin) -> [u32] {
  positions.filter(position => position < bins.size and bins[position] < limit)
}

proof fn narrowing(before: [Bin], old_limit: Bin, bins: [Bin], limit: Bin, count: Int) {
  require 0 <= count <= bins.size, bins.size == before.size, count <= u32.max_value()
  require every at in 0..count {
    if bins[at] < limit { before[at] < old_limit }
  }

  claim those_below(positions_below(before, old_limit, count), bins, limit)
    == positions_below(bins, limit, count)

  if count > 0 { narrowing(before, old_limit, bins, limit, count - 1) }
}

proof fn promised_bin_is_final(sorter: Sorter, bin: Bin, sequence: [u8]) {
  require sorter.is_open_or_promised(bin, sequence)
  claim bin == unmatched_bin or bin == sorter.bin_for(sequence)

  if bin != unmatched_bin {
    nearest.near_tag_wins(
      sorter.tags(),
      sorter.promised_depth,
      sorter.reach,
      capitals(sequence),
      bin - first_sample_bin,
    )
  }
}
