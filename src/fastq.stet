// Splits FASTQ into records. Each has four lines: a header, the letters, a plus sign, and a quality
// for each letter.

// These are offsets into the bytes that were split. The record includes its last line's ending.
pub data Record { start: Size, letters_start: Size, letters_end: Size, end: Size }

pub table Fault | message: Str {
  no_header     | "its first line doesn't begin with @"
  no_plus       | "its third line doesn't begin with +"
  wrong_quality | "its letters and qualities differ in number"
  cut_short     | "the input ends in the middle of it"
}

// Adds each whole record to `records`, and returns how many bytes it has used. The rest have to be
// passed again, with more after them. If it fails, the records before the bad one have been added.
pub fn split(bytes: [u8], is_last: Bool, edit records: List<Record>) -> Size {
  var at: Size = 0
  while at < bytes.size {
    if bytes[at] is '\n' | '\r' {
      at += 1
    } else if record_at(bytes, at, is_last) is some(record) {
      records.push(record)
      at = record.end
    } else if is_last {
      fail Fault.cut_short
    } else {
      break
    }
  }

  at
}

// Returns none if the bytes end before the record does.
inline fn record_at(bytes: [u8], start: Size, is_last: Bool) -> Record? {
  if bytes[start] != '@' { fail Fault.no_header }
  letters_start = try next_line(bytes, start)
  plus_start = try next_line(bytes, letters_start)
  quality_start = try next_line(bytes, plus_start)
  if bytes[plus_start] != '+' { fail Fault.no_plus }

  // The input's very last line needs no ending.
  next_start = next_line(bytes, quality_start)
  if next_start is none and not is_last { return none }
  end = next_start else bytes.size

  size = text_size(bytes[letters_start..plus_start])
  if text_size(bytes[quality_start..end]) != size { fail Fault.wrong_quality }
  Record { start, letters_start, letters_end: letters_start + size, end }
}

inline fn next_line(bytes: [u8], start: Size) -> Size? {
  start + (try bytes[start..].find('\n')) + 1
}

// The size of a line without its LF or CR LF.
inline fn text_size(line: [u8]) -> Size {
  var size = line.size
  if size > 0 and line[size - 1] == '\n' { size -= 1 }
  if size > 0 and line[size - 1] == '\r' { size -= 1 }
  size
}
