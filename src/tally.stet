// Sorts and counts a stream of FASTQ, a piece at a time.
import parallel
import ./counts { Counts }
import ./fastq { Fault, Record }
import ./head { Head }
import ./rules { Edits }
import ./sorter { Batch, Sorter }
import ./tag_file { Samples }

pub type Tally {
  samples: Samples,
  sorter: Sorter,
  counts: Counts,
  records: List<Record> = [],  // This is scratch space for one piece.
}

pub data BadRead { number: Int, fault: Fault }

pub fn Tally.new(take samples: Samples, rescue: Edits) -> Tally {
  sorter = Sorter.new(samples.set, rescue)
  counts = Counts.new(samples.set.size())
  Tally { samples, sorter, counts }
}

// Counts the piece's whole records, and adds those that go to no sample to `unassigned`. Returns
// how many bytes it has used. The rest have to begin the next piece.
pub fn Tally.add(edit self, piece: [u8], is_last: Bool, edit unassigned: List<u8>) -> Size {
  // Each record that's found is counted once, and a bad piece counts nothing.
  claim @counts.total == old @counts.total + if succeeds { @records.size } else { 0 }

  @records.clear()
  used = fastq.split(piece, is_last, edit @records) catch fault {
    fail BadRead { number: @counts.total + @records.size + 1, fault }
  }

  verdicts = parallel
    .map(@records.chunks(1024).list(), records => {
      var batch = Batch.new()
      for record in records {
        batch.heads.push(Head.at(piece, record.letters_start, record.letters_end))
      }

      @sorter.sort(edit batch, at => piece[records[at].letters_start..records[at].letters_end])
      copy batch.verdicts
    })
    .flatten()

  for index, record in @records {
    @counts.add(verdicts[index])
    if verdicts[index] is not :sample(_) { unassigned.extend(piece[record.start..record.end]) }
  }

  used
}

// A table with tabs between its columns. Every read is in exactly one row.
pub fn Tally.report(self) -> Text {
  var text = "sample\ttag\treads\n"
  for index, name in @samples.names {
    text.add("{name}\t{@samples.set.tags[index].utf8_lossy()}\t{@counts.by_sample[index]}\n")
  }

  text + "ambiguous\t-\t{@counts.ambiguous}\nunmatched\t-\t{@counts.unmatched}\n"
}
