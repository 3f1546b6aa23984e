import random
import ./model { neighbors, random_word }

type Editable = Int where 0 <= it < max_length

test "packing stops at an unknown letter, or when the word is full" {
  expect pack_known_prefix("").bits == 1
  expect pack_known_prefix(each("ACGT", "acgt", "ACGTNA")).bits == 0b1_00_01_10_11
  expect pack_known_prefix("T".repeat(40)).size() == max_length
}

test "a prefix is the word's first letters" (seed: u32, size: Editable) {
  var rng = random.new(seed)
  word = random_word(edit rng, "ACGT", max_length)
  expect pack_known_prefix(word).prefix(size) == pack_known_prefix(word[..size])
}

test "a packed word has the same neighbors as a plain one" (seed: u32, size: Editable) {
  var rng = random.new(seed), visited = List<Packed>()
  word = random_word(edit rng, "ACGT", size)
  pack_known_prefix(word).each_neighbor(neighbor => visited.push(neighbor))
  expected = neighbors(word, "ACGT").filter(other => other != word)
  expect Set.of(visited) == Set.of(expected.map(other => pack_known_prefix(other)))
  expect visited.size == neighbor_count(size)
}
