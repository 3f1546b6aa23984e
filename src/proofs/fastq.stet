// Why the records that are found in a buffer of the input are the reads that the whole input has.
part of fastq

spec fn is_blank(bytes: [u8], start: Int, end: Int) -> Bool {
  0 <= start <= end <= bytes.size and every at in start..end { is_ending(bytes[at]) }
}

// Where the first `count` records end.
spec fn end_of(records: [Record], count: Int) -> Int {
  if 0 < count <= records.size { records[count - 1].end } else { 0 }
}

spec fn Record.is_in(self, bytes: [u8], is_last: Bool) -> Bool {
  if not is_well_formed(bytes, @start, is_last) { return false }
  third = line_end(bytes, line_end(bytes, @start))
  @letters_start == line_end(bytes, @start)
    and @letters_end == text_end(bytes, @letters_start, third)
    and @end == line_end(bytes, line_end(bytes, third))
}

proof fn blanks_are_skipped(input: [u8], start: Int, bytes: [u8], from: Int, to: Int) {
  require is_part(input, start, bytes, false), is_blank(bytes, from, to)
  decreases to - from
  claim reads_from(input, start + from) == reads_from(input, start + to)

  if from < to { blanks_are_skipped(input, start, bytes, from + 1, to) }
}

proof fn record_is_the_next_read(
  input: [u8],
  start: Int,
  bytes: [u8],
  record: Record,
  is_last: Bool,
) {
  require is_part(input, start, bytes, is_last), record.is_in(bytes, is_last)
  claim reads_from(input, start + record.start)
    == [record.read(bytes)] + reads_from(input, start + record.end)
}

pub proof fn first_records_are_the_next_reads(
  input: [u8],
  start: Int,
  bytes: [u8],
  records: [Record],
  used: Int,
  is_last: Bool,
  count: Int,
) {
  require is_part(input, start, bytes, is_last), covers(records, bytes, used, is_last)
  require 0 <= count <= records.size
  claim reads_from(input, start)
    == reads_at(bytes, records[..count]) + reads_from(input, start + end_of(records, count))

  if count > 0 {
    last = records[count - 1]
    first_records_are_the_next_reads(input, start, bytes, records, used, is_last, count - 1)
    blanks_are_skipped(input, start, bytes, end_of(records, count - 1), last.start)
    record_is_the_next_read(input, start, bytes, last, is_last)
  }
}
