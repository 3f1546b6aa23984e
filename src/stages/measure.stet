// The third stage: a read is measured against every tag.
part of sorter

fn Sorter.measure_open_reads(self, parsed: Parsed, edit batch: Batch) {
  proved require @has_searched(batch.bins, batch.open, parsed, @indexed_depth())
  claim batch.bins.size == parsed.heads.size and batch.unguessed == old batch.unguessed
  claim every at, bin in batch.bins { bin == @bin_for(parsed.sequence(at)) }

  for _at, position in batch.open {
    invariant every at, bin in old batch.bins { bin == unmatched_bin or batch.bins[at] == bin }
    invariant every done in batch.open[.._at] {
      batch.bins[done] == @bin_for(parsed.sequence(done))
    }

    batch.bins[position] = @measure(parsed.letters(position)).bin()
  }
}

// The plain way, which is right for any read.
fn Sorter.measure(self, sequence: [u8]) -> Verdict {
  claim is_bin_of(result, @bin_for(sequence))

  front = sequence.first_items(@matcher.length + @reach)
  distances = @matcher.panel.distances(front)
  proof front_settles_its_read(self, front, sequence)
  result = judge(distances, @reach)
  proof judge_is_right(@tags(), @reach, capitals(front), distances, result)
  result
}
