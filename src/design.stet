// Finds tags greedily: it tries words in a scrambled order, and takes each one that the set
// accepts. In alphabetical order, most tags would begin alike, which sequencers read badly.
import parallel
import random
import ./dna
import ./growth { Growth, Word }
import ./head { head_size }
import ./rules { Length, Rules }
import ./tag_set { TagSet }

// The search gives up once this many words in a row have been refused. That's enough to try every
// word of up to 12 letters.
const default_patience = 1 << 24

const max_batch = 1 << 16
const words_per_job = 512

// Returns the kept tags and then new ones, until there are `count` or there's no room for more.
pub fn design(kept: TagSet, count: Int, seed: u64, patience: Size = default_patience) -> TagSet {
  // So the set's claims are about the limits that were asked for.
  claim result.rules == kept.rules
  claim result.tags.starts_with(kept.tags) and result.size() <= max(count, kept.size())

  rules = kept.rules
  words = Words.new(rules.length, seed)
  kept_tags = Set.of(kept.tags)
  var growing = Growth.new(kept), tried = 0, end = min(words.count(), patience)
  while tried < end and growing.set.size() < count {
    // Batches start small, because the first few tags refuse little.
    batch = min(min(1 + tried / 8, max_batch), end - tried)
    sifted = words.sift(tried, batch, rules, kept_tags)
    added = growing.add_each(parallel.map(sifted.new, index => words.at(index)), count)

    // A kept tag counts as found, or the search could give up before it reached the word where the
    // last one stopped.
    for found in sifted.kept + added.map(at => sifted.new[at]) {
      end = max(end, min(words.count(), found + 1 + patience))
    }

    tried += batch
  }

  growing.set
}

// The indexes of some words that obey the rules, by whether they're kept tags.
type Sifted { kept: List<Int> = [], new: List<Int> = [] }

fn Sifted.append(edit self, take later: Sifted) {
  @kept.append(later.kept)
  @new.append(later.new)
}

// Most words break a rule, so all cores sift them.
fn Words.sift(self, first: Int, count: Int, rules: Rules, kept_tags: Set<List<u8>>) -> Sifted {
  parallel.fold(
    count,
    1 + count / words_per_job,
    Sifted {},
    (edit sifted, offset) => {
      index = first + offset
      word = @at(index)
      if rules.flaw(word[..@length]) is not none { return }
      is_kept = not kept_tags.is_empty() and kept_tags.has(word[..@length])
      if is_kept { sifted.kept.push(index) } else { sifted.new.push(index) }
    },
    (edit sifted, later) => sifted.append(later),
  )
}

// Every word of one length, each once, in an order that depends on the seed.
type Words { length: Length, keys: [u64; 3] }

fn Words.new(length: Length, seed: u64) -> Words {
  var rng = random.new(seed)
  Words { length, keys: [rng.next(), rng.next(), rng.next()] }
}

fn Words.count(self) -> Int { 1 << (2 * @length) }

fn Words.at(self, index: Int) -> Word {
  // Adding, multiplying by an odd number and folding in the high half can all be undone, so no two
  // indexes give the same word.
  var bits = u64(index)
  for key in @keys {
    bits = ((bits +% key) *% 0x9e37_79b9_7f4a_7c15) & u64(@count() - 1)
    bits ^= bits >> @length
  }

  var letters: Word = [0; head_size]
  for at, byte in bits.le_bytes() { letters.chunk(at, 4).copy_from(spellings[byte]) }
  letters
}

// The four letters that each byte stands for.
const spellings: [[u8; 4]; 256] = spelling_table()

fn spelling_table() -> [[u8; 4]; 256] {
  var by_byte = [[u8(0); 4]; 256]
  for byte in 0..256 {
    for at in 0..4 { by_byte[byte][at] = dna.alphabet[(byte >> (2 * at)) & 3] }
  }

  by_byte
}
