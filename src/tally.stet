// Sorts stretches of FASTQ, which any core may do, and then counts them in order.
import ./counts { Counts }
import ./fastq { Fault, Record }
import ./head { Head }
import ./sorter { Batch, Sorter }
import ./tag_file { Samples }
import ./verdict { Verdict }

// What some consecutive records came to.
pub data Sorted { verdicts: List<Verdict> = [], unassigned: List<u8> = [] }

// Sorts records that were split from these bytes. `batch` is scratch space.
pub fn Sorted.add(
  edit self,
  sorter: Sorter,
  bytes: [u8],
  records: [Record],
  heads: [Head],
  edit batch: Batch,
) {
  require heads.size == records.size

  sorter.sort(heads, edit batch, at => bytes[records[at].letters_start..records[at].letters_end])
  @verdicts.extend(batch.verdicts)
  for at, verdict in batch.verdicts {
    if verdict is not :sample(_) {
      @unassigned.extend(bytes[records[at].start..records[at].end])
    }
  }
}

pub data BadRead { number: Int, fault: Fault }

pub fn count(edit counts: Counts, verdicts: [Verdict]) {
  claim counts.total == old counts.total + verdicts.size

  for verdict in verdicts { counts.add(verdict) }
}

// A table with tabs between its columns. Every read is in exactly one row.
pub fn report(samples: Samples, counts: Counts) -> Text {
  var text = "sample\ttag\treads\n"
  for index, name in samples.names {
    text.add("{name}\t{samples.set.tags[index].utf8_lossy()}\t{counts.by_sample[index]}\n")
  }

  text + "ambiguous\t-\t{counts.ambiguous}\nunmatched\t-\t{counts.unmatched}\n"
}
