// Sorts stretches of FASTQ, counts their reads, and reports the counts.
import ./counts { Counts }
import ./fastq { Fault, Record, are_heads_of }
import ./head { Head }
import ./sorter { Batch, Sorter }
import ./tag_file { Samples }
import ./verdict { Bin }

// What some consecutive records came to.
pub data Sorted { bins: List<Bin> = [], unassigned: List<u8> = [] }

pub fn Sorted.clear(edit self) {
  @bins.clear()
  @unassigned.clear()
}

pub fn Sorted.bytes(self) -> Int { 4 * @bins.size + @unassigned.size }

// Sorts records that were split from these bytes. `batch` is scratch space.
pub fn Sorted.add(
  edit self,
  sorter: Sorter,
  bytes: [u8],
  records: [Record],
  heads: [Head],
  edit batch: Batch,
) {
  proved require are_heads_of(heads, bytes, records)

  // Each record that's found gets one verdict.
  claim @bins.size == old @bins.size + records.size

  sorter.sort(bytes, records, heads, edit batch)
  @bins.extend(batch.bins)
  for at in batch.unassigned {
    @unassigned.extend(bytes[records[at].start..records[at].end])
  }
}

pub data BadRead { number: Int, fault: Fault }

pub fn count(edit counts: Counts, bins: [Bin]) {
  claim counts.total == old counts.total + bins.size

  for bin in bins { counts.add(bin) }
}

// A table with tabs between its columns. Every read is in exactly one row.
pub fn report(samples: Samples, counts: Counts) -> Text {
  var text = "sample\ttag\treads\n"
  for index, name in samples.names {
    tag = samples.set.tags[index].utf8_lossy()
    text.add("{name}\t{tag}\t{counts.of(:sample(u32(index)))}\n")
  }

  text + "ambiguous\t-\t{counts.of(:ambiguous)}\nunmatched\t-\t{counts.of(:unmatched)}\n"
}
