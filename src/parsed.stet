// Some consecutive FASTQ records, in the form that they're sorted in.
import ./fastq { Record, Records, are_heads_of, reads_at }
import ./head { Head }
import ./reads { Read }

// The records, the bytes that they were split from, and their heads.
pub type Parsed { bytes: [u8], records: [Record], pub readonly heads: [Head] }
  claim are_heads_of(@heads, @bytes, @records)

pub fn Parsed.of(bytes: [u8], records: Records) -> Parsed {
  proved require are_heads_of(records.heads, bytes, records.places)
  claim result.reads() == reads_at(bytes, records.places)

  Parsed { bytes, records: records.places, heads: records.heads }
}

pub spec fn Parsed.reads(self) -> [Read] { reads_at(@bytes, @records) }

pub fn Parsed.size(self) -> Size { @heads.size }

pub fn Parsed.slice(self, start: Size, end: Size) -> Parsed {
  require start <= end <= @size()
  claim result.reads() == @reads()[start..end]

  Parsed { bytes: @bytes, records: @records[start..end], heads: @heads[start..end] }
}

pub inline fn Parsed.text(self, at: Size) -> [u8] {
  claim result == @reads()[at].text

  record = @records[at]
  @bytes[record.start..record.end]
}

pub inline fn Parsed.letters(self, at: Size) -> [u8] {
  claim result == @reads()[at].letters and result == @sequence(at)

  record = @records[at]
  @bytes[record.letters_start..record.letters_end]
}

// It's `letters`, for the proofs that only need to know how those relate to the head.
pub spec fn Parsed.sequence(self, at: Int) -> [u8] {
  opaque

  claim if 0 <= at < @heads.size { @heads[at].is_of(result) }

  if 0 <= at < @records.size { @records[at].read(@bytes).letters } else { [] }
}
