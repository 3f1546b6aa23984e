// Whether two records are a read and its mate.
import ./fastq { Fault }
import ./reads { Read }
import ./rewrite

pub type Flaw = other_name | missing | no_read | bad_record(Fault)

// Pairs are numbered from 1.
pub data BadMate { number: Int, flaw: Flaw }

pub fn Flaw.message(self) -> Str {
  match self {
    :other_name => "its name isn't the same as its read's"
    :missing => "it's missing, since there are fewer mates than reads"
    :no_read => "it has no read, since there are more mates than reads"
    :bad_record(fault) => fault.message
  }
}

// The header up to its first space or tab, less one final /1 or /2.
spec fn name_of(record: [u8]) -> [u8] {
  opaque

  header = rewrite.line(record, 0)
  end = header.find_where(byte => byte is ' ' | '\t') else header.size
  has_side = end >= 2 and header[end - 2] == '/' and header[end - 1] is '1' | '2'
  header[..if has_side { end - 2 } else { end }]
}

pub spec fn are_paired(reads: [Read], mates: [Read]) -> Bool {
  mates.size == reads.size
    and every at, each in reads { name_of(each.text) == name_of(mates[at].text) }
}

pub fn name(record: [u8]) -> [u8] {
  claim result == name_of(record)

  header = rewrite.header(record)
  word = header[..header.find_where(byte => byte is ' ' | '\t') else header.size]
  word.strip_suffix("/1") else word.strip_suffix("/2") else word
}

test "a name ends at a space, a tab or the line's end, and loses one /1 or /2" {
  ending = each("", "/1", "/2") + each("", " b/1", "\tb c") + each("\n", "\r\n")
  expect name("@a{ending}A C\n+\nI I\n") == "@a".bytes
}

test "nothing else is taken from a name" {
  (header, expected) =
    each(("@a/2/1", "@a/2"), ("@a/1/2", "@a/1"), ("@a/3", "@a/3"), ("@A/1b", "@A/1b"), ("@ a", "@"))
  expect name("{header}\n\n+\n\n") == expected.bytes
}
