// Splits FASTQ into records. Each has four lines: a header, the letters, a plus sign, and a quality
// for each letter.
part proofs/fastq

import masks
import ./head { Head }
import ./reads { Read, is_ending, is_well_formed, line_end, reads_from, text_end }

// These are offsets into the bytes that were split. The record includes its last line's ending.
pub data Record { start: Size, letters_start: Size, letters_end: Size, end: Size }

// Records, and the head of each one's letters. Splitting mostly waits to learn where the next
// record is, so packing the heads at the same time costs next to nothing.
pub data Records { places: List<Record> = [], heads: List<Head> = [] }

// The reads that these records mark out.
pub spec fn reads_at(bytes: [u8], records: [Record]) -> [Read] {
  records.map(record => record.read(bytes))
}

pub spec fn Record.read(self, bytes: [u8]) -> Read {
  if not @fits(bytes) { return Read { text: [], letters: [] } }
  Read { text: bytes[@start..@end], letters: bytes[@letters_start..@letters_end] }
}

pub spec fn Record.fits(self, bytes: [u8]) -> Bool {
  @start <= @letters_start <= @letters_end <= @end <= bytes.size
}

pub spec fn are_heads_of(heads: [Head], bytes: [u8], records: [Record]) -> Bool {
  heads.size == records.size and every at, record in records {
    record.fits(bytes) and heads[at].is_of(record.read(bytes).letters)
  }
}

// The bytes up to `end` are these good records, in order, and blank lines.
pub spec fn covers(records: [Record], bytes: [u8], end: Int, is_last: Bool) -> Bool {
  is_blank(bytes, end_of(records, records.size), end) and every at, record in records {
    is_blank(bytes, end_of(records, at), record.start) and record.is_in(bytes, is_last)
  }
}

// Wherever the bytes come from in the input, their records are its next reads.
pub proof fn records_are_the_next_reads(
  input: [u8],
  start: Int,
  bytes: [u8],
  records: [Record],
  used: Int,
  is_last: Bool,
) {
  require is_part(input, start, bytes, is_last), covers(records, bytes, used, is_last)
  claim reads_from(input, start) == reads_at(bytes, records) + reads_from(input, start + used)

  first_records_are_the_next_reads(input, start, bytes, records, used, is_last, records.size)
  blanks_are_skipped(input, start, bytes, end_of(records, records.size), used)
}

pub spec fn is_part(input: [u8], start: Int, bytes: [u8], is_last: Bool) -> Bool {
  0 <= start
    and start + bytes.size <= input.size
    and bytes == input[start..start + bytes.size]
    and (not is_last or start + bytes.size == input.size)
}

// No good record begins here, whatever follows the bytes.
spec fn stays_bad(bytes: [u8], at: Int) -> Bool {
  every more: List<u8> { not is_well_formed(bytes + more, at, true) }
}

pub fn Records.clear(edit self) {
  @places.clear()
  @heads.clear()
}

inline fn Records.add(edit self, bytes: [u8], record: Record) {
  @places.push(record)
  @heads.push(Head.at(bytes, record.letters_start, record.letters_end))
}

pub table Fault | message: Str {
  no_header     | "its first line doesn't begin with @"
  no_plus       | "its third line doesn't begin with +"
  wrong_quality | "its letters and qualities differ in number"
  truncated     | "the input ends in the middle of it"
}

// Adds each whole record that begins before `stop` to `records`, and returns how many bytes it has
// used. The rest have to be passed again, with more after them. If it fails, the records before the
// bad one have been added.
pub simd fn split(bytes: [u8], stop: Int, is_last: Bool, edit records: Records) -> Size {
  proved require records.places.is_empty() and records.heads.is_empty()
  claim same as plain_split
  claim are_heads_of(records.heads, bytes, records.places)
  claim if succeeds {
    result <= bytes.size and covers(records.places, bytes, result, is_last)
  }

  // It stops short only at `stop`, or where no good record begins.
  claim if succeeds and result < min(stop, bytes.size) {
    not is_last and not is_well_formed(bytes, result, false)
  }

  claim if fails {
    any at in 0..bytes.size {
      covers(records.places, bytes, at, is_last)
        and not is_ending(bytes[at])
        and not is_well_formed(bytes, at, true)
        and (is_last or stays_bad(bytes, at))
    }
  }

  var at: Size = 0
  while at < bytes.size {
    if bytes[at] is '\n' | '\r' {
      at += 1
    } else if at >= stop {
      break
    } else if (quick_record_at(bytes, at) else record_at(bytes, at, is_last)) is some(record) {
      records.add(bytes, record)
      at = record.end
    } else if is_last {
      fail Fault.truncated
    } else {
      break
    }
  }

  at
}

// Returns none unless a good record begins here, and may also if it's near the end of the bytes.
inline fn quick_record_at(bytes: [u8], start: Size) -> Record? {
  claim if result is some(record) { record.start == start and record.is_in(bytes, false) }

  var lines = try Lines.from(bytes, start)
  letters_start = try lines.next(bytes)
  plus_start = try lines.next(bytes)
  quality_start = if bytes.get(plus_start + 1) == '\n' {
    plus_start + 2
  } else {
    try lines.next(bytes)
  }

  // Working out the end, and only then checking it, lets the processor go on to the next record
  // while it searches the qualities.
  end = quality_start + (plus_start - letters_start)
  var qualities = try Lines.from(bytes, quality_start)
  if qualities.next(bytes) != end or bytes[start] != '@' or bytes[plus_start] != '+' { return none }

  has_return = bytes[plus_start - 2] == '\r'
  if has_return != (bytes[end - 2] == '\r') { return none }
  Record { start, letters_start, letters_end: plus_start - 1 - Int(has_return), end }
}

const block_bytes = 64

// Finds where lines begin. `endings` has a bit for each LF that's still to come in the block.
type Lines { block: Size, endings: u64, start: ProofOnly<Int> }

// No LF comes between `start` and the block.
spec fn Lines.is_in(self, bytes: [u8]) -> Bool {
  0 <= @start <= @block + block_bytes <= bytes.size
    and (every at in @start..@block { bytes[at] != '\n' })
    and every k in 0..block_bytes {
      has_bit(@endings, k) == (@block + k >= @start and bytes[@block + k] == '\n')
    }
}

inline fn Lines.from(bytes: [u8], block: Size) -> Lines? {
  claim if result is some(lines) {
    lines.block == block and lines.start == block and lines.is_in(bytes)
  }

  if block + block_bytes > bytes.size { return none }
  var row = [u8(0); block_bytes]
  for k in 0..block_bytes { row[k] = bytes[block + k] }
  Lines { block, endings: masks.bitmask_x64(k => row[k] == '\n'), start: proof_only(block) }
}

inline fn Lines.next(edit self, bytes: [u8]) -> Size? {
  proved require @is_in(bytes)
  claim if result is some(next) {
    old @start < next
      and next == line_end(bytes, old @start)
      and bytes[next - 1] == '\n'
      and @start == next
      and @is_in(bytes)
  }

  while @endings == 0 {
    invariant @is_in(bytes)
      and old @start <= @start
      and every at in old @start..@start { bytes[at] != '\n' }
    decreases bytes.size - @block

    self = try Lines.from(bytes, @block + block_bytes)
  }

  ending = @block + masks.first_set_bit(@endings)

  @endings = masks.clear_first_set_bit(@endings)
  @start = proof_only(ending + 1)
  ending + 1
}

// Where a record seems to begin, in bytes that come from the middle of the input. It can be wrong.
pub fn guess_start(bytes: [u8]) -> Size? {
  var at: Size = 0
  while at < bytes.size {
    if (record_at(bytes, at, false) catch _ { none }) is not none { return at }
    at = try next_line(bytes, at)
  }

  none
}

// The plain version, which `split` has to agree with.
fn plain_split(bytes: [u8], stop: Int, is_last: Bool, edit records: Records) -> Size {
  var at: Size = 0
  while at < bytes.size {
    if bytes[at] is '\n' | '\r' {
      at += 1
    } else if at >= stop {
      break
    } else if record_at(bytes, at, is_last) is some(record) {
      records.add(bytes, record)
      at = record.end
    } else if is_last {
      fail Fault.truncated
    } else {
      break
    }
  }

  at
}

// Returns none if the bytes end before the record does.
inline fn record_at(bytes: [u8], start: Size, is_last: Bool) -> Record? {
  claim (succeeds and result is not none) == is_well_formed(bytes, start, is_last)
  claim if succeeds and result is some(record) {
    record.start == start and record.is_in(bytes, is_last)
  }

  claim if fails { not is_well_formed(bytes, start, true) }
  claim if fails and not is_last { stays_bad(bytes, start) }

  if bytes[start] != '@' { fail Fault.no_header }
  letters_start = try next_line(bytes, start)
  plus_start = try next_line(bytes, letters_start)
  quality_start = try next_line(bytes, plus_start)
  if bytes[plus_start] != '+' { fail Fault.no_plus }

  // The input's very last line needs no ending.
  next_start = next_line(bytes, quality_start)
  if next_start is none and not is_last { return none }
  end = next_start else bytes.size

  size = text_size(bytes[letters_start..plus_start])
  if text_size(bytes[quality_start..end]) != size { fail Fault.wrong_quality }
  Record { start, letters_start, letters_end: letters_start + size, end }
}

pub inline fn next_line(bytes: [u8], start: Size) -> Size? {
  proved require start <= bytes.size
  claim match result {
    some(next) => start < next and next == line_end(bytes, start) and bytes[next - 1] == '\n'
    none => every at in start..bytes.size { bytes[at] != '\n' }
  }

  start + (try bytes[start..].find('\n')) + 1
}

// The size of a line without its LF or CR LF.
pub inline fn text_size(line: [u8]) -> Size {
  var size = line.size
  if size > 0 and line[size - 1] == '\n' { size -= 1 }
  if size > 0 and line[size - 1] == '\r' { size -= 1 }
  size
}
