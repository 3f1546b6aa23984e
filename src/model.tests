// Slow and obvious versions for the tests to compare with. They call none of the program's code.

// With so few letters, generated sequences are often near each other.
pub type Letter = a | c | g | t

pub fn spelled(letters: [Letter]) -> Text {
  letters.map(letter => letter.name).join("").upper_ascii()
}

// The textbook table of edit distances, from the tag to each beginning of the sequence.
pub fn plain_distance(tag: [u8], sequence: [u8]) -> Int {
  var row = List.filled_by(sequence.size + 1, j => j)
  for i, tag_letter in tag {
    var next: List<Int> = [i + 1]
    for j, letter in sequence {
      next.push(min(row[j] + Int(letter != tag_letter), min(row[j + 1], next[j]) + 1))
    }

    row = next
  }

  row.min() else panic("a row is never empty")
}
