// How a record is written to its row's file.
import ./fastq
import ./reads { line_end, reads_from, text_end }

// Where one of a record's lines begins. The header is line 0.
spec fn line_start(record: [u8], number: Int) -> Int {
  decreases max(number, 0)
  claim 0 <= result <= record.size

  if number <= 0 { 0 } else { line_end(record, line_start(record, number - 1)) }
}

// That line, without its ending.
pub spec fn line(record: [u8], number: Int) -> [u8] {
  start = line_start(record, number)
  record[start..text_end(record, start, line_end(record, start))]
}

// The line that's cut is the one that the read was sorted and measured by.
pub proof fn letters_are_line_one(bytes: [u8], at: Int) {
  decreases bytes.size - at
  claim every each in reads_from(bytes, at) { each.letters == line(each.text, 1) }

  if 0 <= at < bytes.size {
    second = line_end(bytes, at)
    third = line_end(bytes, second)
    end = line_end(bytes, line_end(bytes, third))
    letters_are_line_one(bytes, at + 1)
    letters_are_line_one(bytes, end)
  }
}

spec fn ended(text: [u8], cut: Int) -> [u8] { text[min(max(cut, 0), text.size)..] + ['\n'] }

// The record with plain newlines, and without its first `cut` letters and qualities.
pub spec fn rewritten(record: [u8], cut: Int) -> [u8] {
  opaque

  ended(line(record, 0), 0)
    + ended(line(record, 1), cut)
    + ended(line(record, 2), 0)
    + ended(line(record, 3), cut)
}

pub fn add(edit out: List<u8>, record: [u8], cut: Size) {
  claim out == old out + rewritten(record, cut)

  letters_start = add_line(edit out, record, 0, 0)
  plus_start = add_line(edit out, record, letters_start, cut)
  quality_start = add_line(edit out, record, plus_start, 0)
  _ = add_line(edit out, record, quality_start, cut)
}

pub fn header(record: [u8]) -> [u8] {
  claim result == line(record, 0)

  record[..fastq.text_size(record[..end_of_line(record, 0)])]
}

// Returns where the next line begins.
inline fn add_line(edit out: List<u8>, record: [u8], start: Size, cut: Size) -> Size {
  proved require start <= record.size
  claim result == line_end(record, start)
  claim out == old out + ended(record[start..text_end(record, start, result)], cut)

  end = end_of_line(record, start)
  out.extend(record[start + cut..start + fastq.text_size(record[start..end])])
  out.push('\n')
  end
}

inline fn end_of_line(record: [u8], start: Size) -> Size {
  proved require start <= record.size
  claim result == line_end(record, start)

  fastq.next_line(record, start) else record.size
}
