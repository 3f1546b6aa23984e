import random
import ./model { random_fastq }

// Returns each read's letters, from input that arrives in two parts.
fn letters_of(input: [u8], boundary: Size = 0) -> List<Text> {
  var early = Records {}, late = Records {}
  rest = input[split(input[..boundary], boundary, false, edit early)..]
  used = split(rest, rest.size, true, edit late)
  expect used == rest.size
  early.places.map(record => input[record.letters_start..record.letters_end].utf8_lossy())
    + late.places.map(record => rest[record.letters_start..record.letters_end].utf8_lossy())
}

// It has qualities that look like other lines, an empty read, and a blank line.
const awkward = "@1\nACGT\n+1\n@III\n@2\n\n+\n\n\n@3\nNN\n+\n+I"

test "the records are the same wherever the input is divided" {
  input = (awkward + each("", "\n", "\n\n")).replace("\n", each("\n", "\r\n"))
  for boundary in 0..=input.size { expect letters_of(input, boundary) == ["ACGT", "", "NN"] }
}

test "each fault is named" {
  expect letters_of(">1\nACGT\n") fails :no_header
  expect letters_of("@1\nAC\nGT\n+\nIIII\n") fails :no_plus
  expect letters_of(each("@1\nAC\n+\nIII\n", "@1\nAC\n+\nI")) fails :wrong_quality
  expect letters_of(each("@", "@1\nAC\n", "@1\nAC\n+")) fails :truncated
}

test "damaged input has one outcome, wherever it's divided" (position: u8, new_byte: u8?) {
  var input = copy awkward.bytes
  at = Int(position) % input.size
  if new_byte is some(byte) { input[at] = byte } else { input.truncate(at) }
  outcomes = List.filled_by(input.size + 1, boundary => {
    letters_of(input, boundary).join(" ") catch fault { copy fault.message }
  })

  expect Set.of(outcomes).size == 1
}

// The records, and then the bytes used or the fault.
fn outcome(splitter: fn(edit Records) -> Size fails Fault) -> (Records, Text) {
  var records = Records {}
  ending = ("{splitter(edit records)}") catch fault { copy fault.message }
  (records, ending)
}

fn expect_plain_outcome(input: [u8], stop: Int, is_last: Bool) {
  expect outcome((edit records) => split(input, stop, is_last, edit records))
    == outcome((edit records) => plain_split(input, stop, is_last, edit records))
}

test "long lines are split as the plain version splits them" (seed: u32, is_last: Bool) {
  var rng = random.new(seed)
  expect_plain_outcome(random_fastq(edit rng, ["ACGT"], 8, 200, seed % 3), seed % 8000, is_last)
}

test "a stray byte anywhere in a long record is noticed" {
  record = "@r\n{"A".repeat(70)}\n+\n{"I".repeat(70)}\n".replace("\n", each("\n", "\r\n"))
  stray = each('\n', '\r', u8('x'))
  for at in 0..record.size {
    var input = copy record.repeat(3).bytes
    input[at] = stray
    expect_plain_outcome(input, input.size, true)
  }
}
