import random
import ./design { design }
import ./fastq { Record, Records }
import ./model { all_words, neighbors, plain_row, random_word, with_edits }
import ./rules { Length, Rules }

fn designed(length: Length, edits: Edits, count: Int, seed: u64) -> TagSet {
  rules = Rules { length, edits, min_gc: 0, max_gc: 100, max_letter: 100, max_repeat: 3 }
  design(TagSet.new(rules), count, seed, patience: 200)
}

// The model's row for the read, as a verdict.
fn expected_verdict(tags: [List<u8>], sequence: [u8], reach: Int) -> Verdict {
  row = plain_row(tags, sequence, reach)
  if row < tags.size {
    :sample(u32(row))
  } else if row == tags.size {
    :ambiguous
  } else {
    :unmatched
  }
}

fn Batch.verdicts(self) -> List<Verdict> {
  verdicts = @bins.map(bin => match bin {
    0 => Verdict.unmatched
    1 => Verdict.ambiguous
    else => Verdict.sample(bin - 2)
  })

  positions = List.filled_by(verdicts.size, position => u32(position))
  expect @unassigned == positions.filter(position => verdicts[position] is not :sample(_))
  verdicts
}

// Lays the reads end to end, as records that have nothing but letters.
fn Sorter.sort_words(self, reads: [List<u8>], edit batch: Batch) {
  var bytes = List<u8>(), places = List<Record>()
  for letters in reads {
    start = bytes.size
    bytes.extend(letters)
    places.push(Record { start, letters_start: start, letters_end: bytes.size, end: bytes.size })
  }

  records = Records { places, heads: reads.map(letters => Head.of(letters)) }
  @sort(Parsed.of(bytes, records), edit batch)
}

// Guesses are only made for whole rows of reads, so the last row is filled up.
fn Sorter.sort_all(self, reads: [List<u8>]) -> List<Verdict> {
  var batch = Batch.new()
  @sort_words(List.filled_by(reads.size.round_up(lanes), at => reads[at % reads.size]), edit batch)
  copy batch.verdicts()[..reads.size]
}

// Sorts the read both with a guess and without one.
fn Sorter.sort_one(self, sequence: [u8]) -> Verdict {
  var alone = Batch.new()
  @sort_words([copy sequence], edit alone)
  expect @sort_all([copy sequence]) == alone.verdicts()
  alone.verdicts()[0]
}

type Few = Int where 0 <= it <= 3
type Budget = Int where 0 <= it <= 20_000

test "a read with the promised edits reaches its sample" (
  seed: u64,
  length: Length,
  edits: Few,
  rescue: Few,
  budget: Budget,
) {
  var rng = random.new(seed)
  set = designed(length, edits, 20, seed)
  sorter = Sorter.new(set, rescue, budget)
  for sample, tag in set.tags {
    tail_size = rng.below(6)
    tail = random_word(edit rng, "ACGTN", tail_size)
    expect sorter.sort_one(with_edits(edit rng, tag, "ACGTN", edits) + tail) == :sample(u32(sample))
  }
}

test "every way to make two edits reaches the right sample" {
  set = designed(9, 2, 4, 1)
  sorter = Sorter.new(set, 0)
  expect set.size() == 4
  tail = each("", "AA", "CC", "GG", "TT", "NN")
  for sample, tag in set.tags {
    words = Set.of(neighbors(tag, "ACGTN").flat_map(once => neighbors(once, "ACGTN")))
    verdicts = sorter.sort_all(words.map(word => concat([word, tail])))
    expect verdicts.all(verdict => verdict == :sample(u32(sample)))
  }
}

test "every short read is sorted as the model sorts it" {
  set = designed(5, 1, 100, 1)
  rescue = each(0, 1)
  with_table = Sorter.new(set, rescue)
  without_table = Sorter.new(set, rescue, budget: 0)
  var ambiguous = 0
  for size in 0..=6 {
    words = all_words("ACGTN", size).map(word => copy word.bytes)
    expected = words.map(word => expected_verdict(set.tags, word, 1 + rescue))
    expect with_table.sort_all(words) == expected and without_table.sort_all(words) == expected
    ambiguous += expected.count(verdict => verdict is :ambiguous)
  }

  // Within the promise, no read can belong to two tags.
  expect (ambiguous > 0) == (rescue > 0)
}

test "badly damaged reads are sorted as the model sorts them" (
  seed: u64,
  length: Length,
  edits: Few,
  rescue: Edits,
  budget: Budget,
  tail: List<u8>,
) {
  var rng = random.new(seed)
  set = designed(length, edits, 6, seed)
  sorter = Sorter.new(set, rescue, budget)
  for extra, tag in set.tags {
    sequence = with_edits(edit rng, tag, "ACGTacgtN", edits + extra) + tail
    expect sorter.sort_one(sequence) == expected_verdict(set.tags, sequence, edits + rescue)
  }
}

// A few tags are all tested against every read, so it takes many to bring in the pieces.
test "with many tags, a batch is sorted as its reads are when they're measured" {
  (length, edits, rescue) =
    each((6, 0, 1), (9, 1, 0), (10, 1, 2), (14, 2, 1), (29, 2, 1), (31, 2, 0), (31, 2, 4))
  set = designed(length, edits, 120, 1)
  sorter = Sorter.new(set, rescue)
  expect sorter.promised_index.size == edits + 1 and sorter.rescue_indexes.size == rescue

  var rng = random.new(1), batch = Batch.new()
  for slips in 0..=edits + rescue + 1 {
    reads = set.tags[slips..].map(tag => with_edits(edit rng, tag, "ACGTN", slips) + tag[..3])
    sorter.sort_words(reads, edit batch)
    expect batch.verdicts() == reads.map(word => sorter.measure(word))
  }
}

test "tags that differ only in their last letters are told apart beyond a head" {
  (length, rescue) = each((27, 6), (29, 4), (30, 3), (31, 2), (31, 6))
  var rng = random.new(1)
  stem = random_word(edit rng, "ACGT", length - 3)
  tags = ["ACG", "ACT", "GTC"].map(ending => concat([stem, ending]))
  rules = Rules { length, edits: 0, min_gc: 0, max_gc: 100, max_letter: 100, max_repeat: length }
  sorter = Sorter.new(TagSet.of(rules, tags), rescue)
  for inserted in rescue - 1..=rescue + 1 {
    reads = ["ACG", "act", "ACA", "AC", "GTC", "GTA", "GTTC", ""].map(ending => concat([
      stem[..9],
      "N".repeat(inserted),
      stem[9..],
      ending,
    ]))
    expect sorter.sort_all(reads) == reads.map(word => expected_verdict(tags, word, rescue))
  }
}

// Reads that a trimmer has emptied are tiny, so a batch has many, and each is tried at every depth.
test "a deep rescue doesn't take memory for every pair of a read and a tag" {
  sorter = Sorter.new(designed(8, 0, 320, 1), 6)
  reads = List.filled(2000, List<u8>())
  var batch = Batch.new()
  sorter.sort_words(reads, edit batch)
  expect batch.verdicts().all(verdict => verdict is :unmatched)
  expect batch.probes.size <= 5 * reads.size
}

test "a batch that takes several searches is sorted as its reads are when they're measured" {
  var rng = random.new(1), batch = Batch.new()
  sorter = Sorter.new(designed(8, 0, 320, 1), 6)
  reads = List.filled_by(600, at => random_word(edit rng, "ACGTN", [3, 3, 6][at % 3]))
  sorter.sort_words(reads, edit batch)
  expect batch.verdicts() == reads.map(word => sorter.measure(word))
}
