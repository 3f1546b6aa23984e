// The four letters, and their two-bit codes.

pub const alphabet: [u8; 4] = ['A', 'C', 'G', 'T']

// A letter's position in the alphabet, or `unknown` for any other byte, such as a sequencer's N.
pub type Code = u8 where it <= unknown

pub const unknown: u8 = 4

const codes: [Code; 256] = code_table()

fn code_table() -> [Code; 256] {
  var by_byte: [Code; 256] = [unknown; 256]
  for code, letter in alphabet {
    by_byte[letter] = u8(code)
    by_byte[letter.lower_ascii()] = u8(code)
  }

  by_byte
}

pub inline fn code_of(letter: u8) -> Code {
  claim if is_letter(capital(letter)) {
    result < unknown and alphabet[result] == capital(letter)
  } else {
    result == unknown
  }

  codes[letter]
}

pub spec fn is_letter(byte: u8) -> Bool { byte is 'A' | 'C' | 'G' | 'T' }

pub spec fn is_dna(word: [u8]) -> Bool {
  every byte in word { is_letter(byte) }
}

pub spec fn capital(byte: u8) -> u8 {
  if byte is 'a'..='z' { byte - 32 } else { byte }
}

// A read as it's compared with the tags.
pub spec fn capitals(sequence: [u8]) -> [u8] {
  opaque

  claim result.size == sequence.size
  claim every at in 0..sequence.size { result[at] == capital(sequence[at]) }

  sequence.map(byte => capital(byte))
}

pub proof fn dna_is_in_capitals(word: [u8]) {
  claim if is_dna(word) { capitals(word) == word }
}

expect "ACGTacgtN.".bytes.map(code_of) == [0, 1, 2, 3, 0, 1, 2, 3, 4, 4]
