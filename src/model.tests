// Slow and obvious versions for the tests to compare with. They call none of the program's code.
import random

// With so few letters, generated sequences are often near each other.
pub type Letter = a | c | g | t

pub fn spelled(letters: [Letter]) -> Text {
  letters.map(letter => letter.name).join("").upper_ascii()
}

// The textbook table of edit distances, from the tag to each beginning of the sequence.
fn edits_to_beginnings(tag: [u8], sequence: [u8]) -> List<Int> {
  var row = List.filled_by(sequence.size + 1, j => j)
  for i, tag_letter in tag {
    var next: List<Int> = [i + 1]
    for j, letter in sequence {
      next.push(min(row[j] + Int(letter != tag_letter), min(row[j + 1], next[j]) + 1))
    }

    row = next
  }

  row
}

pub fn plain_distance(tag: [u8], sequence: [u8]) -> Int {
  edits_to_beginnings(tag, sequence).min() else panic("a row is never empty")
}

// The row of the counts that a read belongs in: a sample's, then ambiguous, and then unmatched.
pub fn plain_row(tags: [List<u8>], letters: [u8], reach: Int) -> Int {
  distances = tags.map(tag => plain_distance(tag, letters.upper_ascii()))
  least = distances.min() else panic("there are tags")
  if least > reach { return tags.size + 1 }
  if distances.count(distance => distance == least) > 1 { return tags.size }
  distances.find(least) else panic("the least is one of them")
}

pub fn plain_cut(tag: [u8], letters: [u8]) -> Int {
  edits = edits_to_beginnings(tag, letters.upper_ascii())
  edits.find_last_where(each => each == edits.min()) else panic("the least is one of them")
}

pub fn all_words(alphabet: Str, length: Int) -> List<Text> {
  var words: List<Text> = [""]
  for _ in 0..length {
    words = words.flat_map(word => alphabet.char_list().map(letter => "{word}{letter}"))
  }

  words
}

pub fn is_balanced(tag: Str, min_gc: Int, max_gc: Int, max_letter: Int) -> Bool {
  F64(min_gc) <= percent_of(tag, "GC") <= F64(max_gc)
    and ["A", "C", "G", "T"].all(letter => percent_of(tag, letter) <= F64(max_letter))
}

fn percent_of(tag: Str, letters: Str) -> F64 {
  100.0 * F64(tag.bytes.count(letter => letters.bytes.has(letter))) / F64(tag.size)
}

// The most times that any stretch of the tag comes in a row.
pub fn most_repeats(tag: Str) -> Int {
  var most = 1
  for start in 0..tag.size {
    for end in start + 1..=tag.size {
      while tag.contains(tag[start..end].repeat(most + 1)) { most += 1 }
    }
  }

  most
}

pub fn plain_separation(a: [u8], b: [u8]) -> Int { min(plain_distance(a, b), plain_distance(b, a)) }

pub fn random_word(edit rng: random.Rng, alphabet: [u8], length: Size) -> List<u8> {
  List.filled_by(length, _ => alphabet[rng.below(alphabet.size)])
}

// Everything that one inserted, dropped or changed letter can make of the word.
pub fn neighbors(word: [u8], alphabet: [u8]) -> List<List<u8>> {
  var found = List<List<u8>>()
  for at in 0..=word.size {
    for letter in alphabet { found.push(concat([word[..at], [letter], word[at..]])) }
    if at == word.size { break }
    for letter in alphabet { found.push(concat([word[..at], [letter], word[at + 1..]])) }
    found.push(concat([word[..at], word[at + 1..]]))
  }

  found
}

pub fn with_edits(edit rng: random.Rng, word: [u8], alphabet: [u8], edits: Int) -> List<u8> {
  var edited = copy word
  for _ in 0..edits {
    edited = rng.choice(neighbors(edited, alphabet)) else panic("a letter can always be inserted")
  }

  edited
}

// Records in every allowed form, whose lines often look like each other. Their letters mostly begin
// with one of `starts`. Then `damage` bytes are overwritten.
pub fn random_fastq(
  edit rng: random.Rng,
  starts: [Str],
  count: Int,
  longest: Int,
  damage: Int,
) -> List<u8> {
  var fastq = List<u8>()
  for _ in 0..count {
    sizes = [rng.below(longest), rng.below(longest), rng.below(2) * rng.below(longest)]
    ending = if rng.below(4) == 0 { "\r\n" } else { "\n" }
    start = if rng.below(4) == 0 { "" } else { starts[rng.below(starts.size)] }
    letters = concat([start, random_word(edit rng, "AC+@", sizes[1])])
    fastq.extend(concat(["@", random_word(edit rng, "x+@", sizes[0]), ending, letters, ending]))
    fastq.extend(concat(["+", random_word(edit rng, "x+@", sizes[2]), ending]))
    fastq.extend(concat([random_word(edit rng, "I+@", letters.size), ending]))
    if rng.below(6) == 0 { fastq.extend(random_word(edit rng, "\r\n", sizes[0])) }
  }

  for _ in 0..damage {
    at = rng.below(fastq.size)
    fastq[at] = "\r\n@+A".bytes[rng.below(5)]
  }

  fastq.truncate(fastq.size - rng.below(2))
  fastq
}
