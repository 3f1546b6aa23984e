// Splits FASTQ into records. Each has four lines: a header, the letters, a plus sign, and a quality
// for each letter.
import masks
import ./head { Head }

// These are offsets into the bytes that were split. The record includes its last line's ending.
pub data Record { start: Size, letters_start: Size, letters_end: Size, end: Size }

// Records, and the head of each one's letters. Splitting mostly waits to learn where the next
// record is, so packing the heads at the same time costs next to nothing.
pub data Records { places: List<Record> = [], heads: List<Head> = [] }

pub fn Records.clear(edit self) {
  @places.clear()
  @heads.clear()
}

inline fn Records.add(edit self, bytes: [u8], record: Record) {
  @places.push(record)
  @heads.push(Head.at(bytes, record.letters_start, record.letters_end))
}

pub table Fault | message: Str {
  no_header     | "its first line doesn't begin with @"
  no_plus       | "its third line doesn't begin with +"
  wrong_quality | "its letters and qualities differ in number"
  cut_short     | "the input ends in the middle of it"
}

// Adds each whole record that begins before `stop` to `records`, and returns how many bytes it has
// used. The rest have to be passed again, with more after them. If it fails, the records before the
// bad one have been added.
pub simd fn split(bytes: [u8], stop: Int, is_last: Bool, edit records: Records) -> Size {
  tested claim same as plain_split

  var at: Size = 0
  while at < bytes.size {
    if bytes[at] is '\n' | '\r' {
      at += 1
    } else if at >= stop {
      break
    } else if (quick_record_at(bytes, at) else record_at(bytes, at, is_last)) is some(record) {
      records.add(bytes, record)
      at = record.end
    } else if is_last {
      fail Fault.cut_short
    } else {
      break
    }
  }

  at
}

// Returns none unless a good record begins here, and may also if it's near the end of the bytes.
inline fn quick_record_at(bytes: [u8], start: Size) -> Record? {
  var lines = try Lines.from(bytes, start)
  letters_start = try lines.next(bytes)
  plus_start = try lines.next(bytes)
  quality_start = if bytes.get(plus_start + 1) == '\n' {
    plus_start + 2
  } else {
    try lines.next(bytes)
  }

  // Working out the end, and only then checking it, lets the processor go on to the next record
  // while it searches the qualities.
  end = quality_start + (plus_start - letters_start)
  var qualities = try Lines.from(bytes, quality_start)
  if qualities.next(bytes) != end or bytes[start] != '@' or bytes[plus_start] != '+' { return none }

  has_return = bytes[plus_start - 2] == '\r'
  if has_return != (bytes[end - 2] == '\r') { return none }
  Record { start, letters_start, letters_end: plus_start - 1 - Int(has_return), end }
}

const block_bytes = 64

// Finds where lines begin. `endings` has a bit for each LF that's still to come in the block.
type Lines { block: Size, endings: u64 }

inline fn Lines.from(bytes: [u8], block: Size) -> Lines? {
  if block + block_bytes > bytes.size { return none }
  var row = [u8(0); block_bytes]
  for k in 0..block_bytes { row[k] = bytes[block + k] }
  Lines { block, endings: masks.bitmask_x64(k => row[k] == '\n') }
}

inline fn Lines.next(edit self, bytes: [u8]) -> Size? {
  while @endings == 0 { self = try Lines.from(bytes, @block + block_bytes) }
  ending = @block + masks.first_set_bit(@endings)
  @endings = masks.clear_first_set_bit(@endings)
  ending + 1
}

// Where a record seems to begin, in bytes that come from the middle of the input. It can be wrong.
pub fn guess_start(bytes: [u8]) -> Size? {
  var at: Size = 0
  while at < bytes.size {
    if (record_at(bytes, at, false) catch _ { none }) is not none { return at }
    at = try next_line(bytes, at)
  }

  none
}

// The plain version, which `split` has to agree with.
fn plain_split(bytes: [u8], stop: Int, is_last: Bool, edit records: Records) -> Size {
  var at: Size = 0
  while at < bytes.size {
    if bytes[at] is '\n' | '\r' {
      at += 1
    } else if at >= stop {
      break
    } else if record_at(bytes, at, is_last) is some(record) {
      records.add(bytes, record)
      at = record.end
    } else if is_last {
      fail Fault.cut_short
    } else {
      break
    }
  }

  at
}

// Returns none if the bytes end before the record does.
inline fn record_at(bytes: [u8], start: Size, is_last: Bool) -> Record? {
  if bytes[start] != '@' { fail Fault.no_header }
  letters_start = try next_line(bytes, start)
  plus_start = try next_line(bytes, letters_start)
  quality_start = try next_line(bytes, plus_start)
  if bytes[plus_start] != '+' { fail Fault.no_plus }

  // The input's very last line needs no ending.
  next_start = next_line(bytes, quality_start)
  if next_start is none and not is_last { return none }
  end = next_start else bytes.size

  size = text_size(bytes[letters_start..plus_start])
  if text_size(bytes[quality_start..end]) != size { fail Fault.wrong_quality }
  Record { start, letters_start, letters_end: letters_start + size, end }
}

inline fn next_line(bytes: [u8], start: Size) -> Size? {
  start + (try bytes[start..].find('\n')) + 1
}

// The size of a line without its LF or CR LF.
inline fn text_size(line: [u8]) -> Size {
  var size = line.size
  if size > 0 and line[size - 1] == '\n' { size -= 1 }
  if size > 0 and line[size - 1] == '\r' { size -= 1 }
  size
}
