// Which reads some FASTQ holds. This is the slow definition, which the splitter has to agree with.

// `text` is the whole record, with its line endings.
pub spec data Read { text: List<u8>, letters: List<u8> }

// Every four lines are a read, apart from blank ones between reads.
pub spec fn reads_from(bytes: [u8], at: Int) -> [Read] {
  opaque

  decreases bytes.size - at

  if not 0 <= at < bytes.size { return [] }
  if is_ending(bytes[at]) { return reads_from(bytes, at + 1) }
  second = line_end(bytes, at)
  third = line_end(bytes, second)
  end = line_end(bytes, line_end(bytes, third))
  [Read { text: bytes[at..end], letters: bytes[second..text_end(bytes, second, third)] }]
    + reads_from(bytes, end)
}

pub spec fn is_ending(byte: u8) -> Bool { byte is '\n' | '\r' }

// Just past the next LF, or else the end of the bytes.
pub spec fn line_end(bytes: [u8], at: Int) -> Int {
  opaque

  require 0 <= at <= bytes.size
  decreases bytes.size - at
  claim min(at + 1, bytes.size) <= result <= bytes.size
  claim result == bytes.size or bytes[result - 1] == '\n'
  claim every inside in at..result - 1 { bytes[inside] != '\n' }

  if at == bytes.size { at } else if bytes[at] == '\n' { at + 1 } else { line_end(bytes, at + 1) }
}

// Where a line ends without its LF or CR LF.
pub spec fn text_end(bytes: [u8], start: Int, end: Int) -> Int {
  require 0 <= start <= end <= bytes.size

  before_lf = if end > start and bytes[end - 1] == '\n' { end - 1 } else { end }
  if before_lf > start and bytes[before_lf - 1] == '\r' { before_lf - 1 } else { before_lf }
}

// Whether a good record begins here. Only the input's very last line needs no ending.
pub spec fn is_well_formed(bytes: [u8], at: Int, is_last: Bool) -> Bool {
  if not 0 <= at < bytes.size { return false }
  second = line_end(bytes, at)
  third = line_end(bytes, second)
  fourth = line_end(bytes, third)
  end = line_end(bytes, fourth)
  bytes[at] == '@'
    and third < fourth
    and bytes[third] == '+'
    and bytes[fourth - 1] == '\n'
    and (is_last or (fourth < end and bytes[end - 1] == '\n'))
    and text_end(bytes, second, third) - second == text_end(bytes, fourth, end) - fourth
}
