// The four letters, and their two-bit codes.

pub const alphabet: [u8; 4] = ['A', 'C', 'G', 'T']

// A letter's position in the alphabet, or `unknown` for any other byte, such as a sequencer's N.
pub type Code = u8 where it <= unknown

pub const unknown: u8 = 4

const codes: [Code; 256] = code_table()

fn code_table() -> [Code; 256] {
  var by_byte: [Code; 256] = [unknown; 256]
  for code, letter in alphabet {
    by_byte[letter] = u8(code)
    by_byte[letter.lower_ascii()] = u8(code)
  }

  by_byte
}

pub inline fn code_of(letter: u8) -> Code { codes[letter] }

expect "ACGTacgtN.".bytes.map(code_of) == [0, 1, 2, 3, 0, 1, 2, 3, 4, 4]
