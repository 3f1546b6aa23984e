// Finds tags greedily: it tries words in a scrambled order, and keeps each one that the set
// accepts. In alphabetical order, most tags would begin alike, which sequencers read badly.
import parallel
import random
import ./dna
import ./rules { Length, max_length }
import ./tag_set { TagSet }

// The search gives up once this many words in a row have been refused. That's enough to try every
// word of up to 12 letters.
const default_patience = 1 << 24

const max_batch = 1 << 16

// Returns the kept tags and then new ones, until there are `count` or there's no room for more.
pub fn design(kept: TagSet, count: Int, seed: u64, patience: Size = default_patience) -> TagSet {
  // So the set's claims are about the limits that were asked for.
  claim result.rules == kept.rules
  claim result.tags.starts_with(kept.tags) and result.size() <= max(count, kept.size())

  rules = kept.rules
  words = Words.new(rules.length, seed)
  kept_tags = Set.of(kept.tags)
  var set = copy kept, tried = 0, refused = 0
  while tried < words.count() {
    // Most words are refused, so all cores sift a batch first. Batches start small, because the
    // first few tags refuse little.
    batch = min(min(1 + tried / 8, max_batch), words.count() - tried)
    is_promising = parallel.filled_by(batch, offset => {
      word = words.at(tried + offset)
      is_kept = not kept_tags.is_empty() and kept_tags.has(word[..rules.length])
      is_kept or set.refusal(word[..rules.length]) is none
    })

    for offset in 0..batch {
      if set.size() >= count or refused >= patience { return set }

      // A kept tag counts as found, or the search could give up before it reached the word where
      // the last one stopped.
      is_found = is_promising[offset] and {
        word = words.at(tried + offset)
        kept_tags.has(word[..rules.length]) or set.add(word[..rules.length]) is none
      }

      refused = if is_found { 0 } else { refused + 1 }
    }

    tried += batch
  }

  set
}

// Every word of one length, each once, in an order that depends on the seed.
type Words { length: Length, keys: [u64; 3] }

fn Words.new(length: Length, seed: u64) -> Words {
  var rng = random.new(seed)
  Words { length, keys: [rng.next(), rng.next(), rng.next()] }
}

fn Words.count(self) -> Int { 1 << (2 * @length) }

// The word is in the first `length` places.
fn Words.at(self, index: Int) -> [u8; max_length] {
  // Adding, multiplying by an odd number and folding in the high half can all be undone, so no two
  // indexes give the same word.
  var bits = u64(index)
  for key in @keys {
    bits = ((bits +% key) *% 0x9e37_79b9_7f4a_7c15) & u64(@count() - 1)
    bits ^= bits >> @length
  }

  var letters = [u8(0); max_length]
  for at in 0..@length { letters[at] = dna.alphabet[Int((bits >> (2 * at)) & 3)] }
  letters
}
