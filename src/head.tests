import random
import ./dna
import ./model { all_words, neighbors, random_word }

test "only the four letters are known, and case makes no difference" {
  for byte in 0..256 {
    head = Head.of([u8(byte)])
    expect (head.known == 1) == (dna.code_of(u8(byte)) != dna.unknown)
    expect head == Head.of([u8(byte).lower_ascii()])
  }
}

test "nothing past a sequence's end is known" (size: Span, after: Span) {
  bytes = concat(["N", "T".repeat(size + after)])
  expect Head.at(bytes, 1, 1 + size).known.count_ones() == size
}

test "each word has a key of its own, whatever is around it" {
  words = all_words("ACGT", 3)
  keys = words.map(word => Head.of(word).key(0, 3))
  expect keys.sorted() == List.filled_by(64, key => key)
  expect words.map(word => Head.of("GG{word}G").key(2, 3)) == keys
}

test "a head's neighbors begin as a plain word's do" (seed: u32, letters: u8) {
  var rng = random.new(seed), visited = Set<Int>()
  width = 1 + Int(letters) % 31
  word = random_word(edit rng, "ACGT", head_size)
  Head.of(word).each_neighbor(width, neighbor => { visited.add(neighbor.key(0, width)) })
  expect visited == Set.of(neighbors(word, "ACGT").map(other => Head.of(other).key(0, width)))
}
