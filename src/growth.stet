// Adds many words to a set of tags. It takes the ones that `TagSet.add` would, but goes by indexes
// and uses all cores.
import parallel
import ./distance { separation }
import ./dna
import ./head { head_size }
import ./pieces { Sieve }
import ./rules { Rules, obeys }
import ./tag_set { TagSet }

// Its letters are in the first places, as many as the set's tags have.
pub type Word = [u8; head_size]

pub type Growth {
  pub readonly set: TagSet,
  sieve: Sieve? = none,  // It has the tags that the set had when it was made.
  comparisons: Int = 0,  // How many times since then a word has been compared with a later tag.
}
  claim if @sieve is some(sieve) {
    sieve.size() <= @set.size() and sieve.holds(@set.tags[..sieve.size()], @set.rules)
  }

pub fn Growth.new(take set: TagSet) -> Growth { Growth { set } }

// Adds each word that there's room for, in order, until the set has `count` tags. Returns the
// positions of those that it added.
pub fn Growth.add_each(edit self, words: [Word], count: Int) -> List<Size> {
  claim @set.rules == old @set.rules and @set.tags.starts_with(old @set.tags)
  claim @set.size() <= max(count, old @set.size())

  // The shortcuts never turn away a word that fits.
  claim @set.size() >= count
    or every word in words { not @set.has_room_for(word[..@set.rules.length]) }

  rules = @set.rules
  @prepare_for(words.size)
  fits = parallel.map(words, word => @has_room_for(word[..rules.length]))
  var places = List<Size>(), tags = List<List<u8>>()
  for place, word in words {
    invariant places.size == tags.size and every tag in tags { @set.has_room_for(tag) }
    invariant every done in 0..place { not fits[done] or tags.has(words[done][..rules.length]) }

    if fits[place] {
      places.push(place)
      tags.push(word[..rules.length])
    }
  }

  // Each of these fits by itself, so it can only be kept out by one that's added before it.
  may_clash = may_clash_with_earlier(tags, rules)
  first_new = @set.size()
  var added = List<Size>()
  for at, tag in tags {
    invariant @set.rules == rules and @set.tags.starts_with(old @set.tags)
    invariant every newer in first_new..@set.size() { tags[..at].has(@set.tags[newer]) }
    invariant every done in 0..at { not @set.has_room_for(tags[done]) }

    if @set.size() >= count { break }
    if may_clash[at] and @set.has_near(tag, first_new) { continue }
    spec before = @set
    @set.push(tag)
    prove every done in 0..at { not @set.has_room_for(tags[done]) } by {
      room_only_shrinks(before, @set, tags[done])
    }

    added.push(places[at])
  }

  added
}

// Putting one entry in a sieve takes about as long as this many comparisons.
const comparisons_per_entry = 4

// Makes a new sieve once doing without it would have cost as much.
fn Growth.prepare_for(edit self, word_count: Size) {
  claim identical(@set, old @set)

  @comparisons += word_count * (@set.size() - @sieved())
  entries = @set.size() * (2 * @set.rules.edits + 1).pow(2)
  if @comparisons > comparisons_per_entry * entries {
    @sieve = none  // So that the two don't take up memory at once.
    @sieve = Sieve.of(@set.tags, @set.rules)
    @comparisons = 0
  }
}

fn Growth.sieved(self) -> Size { @sieve?.size() else 0 }

fn Growth.has_room_for(self, word: [u8]) -> Bool {
  proved require word.size == @set.rules.length
  claim result == @set.has_room_for(word)

  if @sieve is some(sieve) and sieve.catches(word, sieve.size()) { return false }
  not @set.has_near(word, @sieved()) and @set.rules.flaw(word) is none
}

fn may_clash_with_earlier(tags: [List<u8>], rules: Rules) -> List<Bool> {
  proved require every tag in tags { obeys(tag, rules) }
  claim result.size == tags.size
  claim every later, tag in tags {
    result[later] or every earlier in 0..later { separation(tags[earlier], tag) > 2 * rules.edits }
  }

  sieve = Sieve.of(tags, rules) else return List.filled(tags.size, true)
  parallel.filled_by(tags.size, at => sieve.catches(tags[at], at))
}

proof fn room_only_shrinks(before: TagSet, set: TagSet, word: [u8]) {
  require set.rules == before.rules, set.tags.starts_with(before.tags)
  claim if set.has_room_for(word) { before.has_room_for(word) }
}
