// Sorts stretches of FASTQ, counts their reads, and reports the counts.
import ./counts { Counts }
import ./fastq { Fault }
import ./parsed { Parsed }
import ./reads { Read }
import ./sorter { Batch, Sorter, positions_below }
import ./tag_file { Samples }
import ./verdict { Bin, first_sample_bin }

// What some consecutive records came to.
pub data Sorted { bins: List<Bin> = [], unassigned: List<u8> = [] }

// It has these reads' bins, and the text of just those that go to no sample, in order.
pub spec fn Sorted.is_of(self, sorter: Sorter, reads: [Read]) -> Bool {
  @bins == sorter.bins_for(reads) and @unassigned == unassigned_among(sorter, reads)
}

pub spec fn unassigned_among(sorter: Sorter, reads: [Read]) -> [u8] {
  reads.flat_map(each => if sorter.bin_for(each.letters) < first_sample_bin {
    each.text
  } else {
    []
  })
}

pub proof fn sorting_goes_in_parts(sorter: Sorter, a: [Read], b: [Read]) {
  claim sorter.bins_for(a + b) == sorter.bins_for(a) + sorter.bins_for(b)
  claim unassigned_among(sorter, a + b) == unassigned_among(sorter, a) + unassigned_among(sorter, b)
}

pub fn Sorted.clear(edit self) {
  @bins.clear()
  @unassigned.clear()
}

pub fn Sorted.bytes(self) -> Int { 4 * @bins.size + @unassigned.size }

// Sorts the next records. `batch` is scratch space.
pub fn Sorted.add(edit self, sorter: Sorter, parsed: Parsed, edit batch: Batch) {
  spec reads = parsed.reads()

  // Each record gets one verdict, which is the right one, and is unassigned if that's no sample.
  claim @bins.size == old @bins.size + reads.size
  claim @bins == old @bins + sorter.bins_for(reads)
  claim @unassigned == old @unassigned + unassigned_among(sorter, reads)

  sorter.sort(parsed, edit batch)
  @bins.extend(batch.bins)
  for _done, at in batch.unassigned {
    invariant @unassigned == old @unassigned + texts_at(reads, batch.unassigned[.._done])

    @unassigned.extend(parsed.text(at))
  }

  proof positions_pick_the_unassigned(sorter, reads, batch.bins, reads.size)
}

spec fn texts_at(reads: [Read], positions: [u32]) -> [u8] {
  positions.flat_map(at => if at < reads.size { reads[at].text } else { [] })
}

proof fn positions_pick_the_unassigned(sorter: Sorter, reads: [Read], bins: [Bin], count: Int) {
  require bins == sorter.bins_for(reads), 0 <= count <= reads.size <= u32.max_value()
  claim texts_at(reads, positions_below(bins, first_sample_bin, count))
    == unassigned_among(sorter, reads[..count])

  if count > 0 {
    positions_pick_the_unassigned(sorter, reads, bins, count - 1)
  }
}

pub data BadRead { number: Int, fault: Fault }

pub fn count(edit counts: Counts, bins: [Bin]) {
  claim counts.total == old counts.total + bins.size
  claim counts.is_after(old counts, bins)

  for bin in bins { counts.add(bin) }
}

// A table with tabs between its columns. Every read is in exactly one row.
pub fn report(samples: Samples, counts: Counts) -> Text {
  var text = "sample\ttag\treads\n"
  for index, name in samples.names {
    tag = samples.set.tags[index].utf8_lossy()
    text.add("{name}\t{tag}\t{counts.of(:sample(u32(index)))}\n")
  }

  text + "ambiguous\t-\t{counts.of(:ambiguous)}\nunmatched\t-\t{counts.of(:unmatched)}\n"
}
