// A set of tags that keeps its promise. Designed tags come in by `push`, and a file's by `of`.
import parallel
import ./band { max_depth }
import ./distance { separation, slips_bound_distance }
import ./dna
import ./panel { Panel }
import ./pieces
import ./rules { Flaw, Rules, obeys }

pub type TagSet {
  pub readonly rules: Rules,
  pub readonly tags: List<List<u8>> = [],
  pub readonly panel: Panel,
}
  claim every tag in @tags { obeys(tag, @rules) }
  claim are_separated(@tags, @rules.edits)
  claim @panel.holds(@tags, @rules.length)

// Two tags that are at most twice the promised edits apart could both be damaged into one read.
pub spec fn are_separated(tags: [List<u8>], edits: Int) -> Bool {
  every later in 0..tags.size {
    every earlier in 0..later { separation(tags[earlier], tags[later]) > 2 * edits }
  }
}

spec fn is_allowed(tags: [List<u8>], rules: Rules) -> Bool {
  (every tag in tags { obeys(tag, rules) }) and are_separated(tags, rules.edits)
}

pub spec fn TagSet.has_room_for(self, tag: [u8]) -> Bool {
  obeys(tag, @rules) and every other in @tags { separation(other, tag) > 2 * @rules.edits }
}

pub type Refusal = flawed(Flaw) | too_near(other: Int)

pub fn TagSet.new(rules: Rules) -> TagSet { TagSet { rules, panel: Panel.new(rules.length) } }

pub fn TagSet.size(self) -> Size { @tags.size }

pub fn TagSet.refusal(self, tag: [u8]) -> Refusal? {
  claim (result is none) == @has_room_for(tag)
  claim if result is some(:too_near(other)) {
    0 <= other < @tags.size and separation(@tags[other], tag) <= 2 * @rules.edits
  }

  if @rules.flaw(tag) is some(flaw) { return :flawed(flaw) }
  proof dna.dna_is_in_capitals(tag)
  :too_near(try @panel.find_near(tag, u32(2 * @rules.edits)))
}

// Returns none if the tag was added.
pub fn TagSet.add(edit self, tag: [u8]) -> Refusal? {
  claim (result is none) == (old self).has_room_for(tag)
  claim @rules == old @rules and @tags == if result is none { old @tags + [tag] } else { old @tags }

  if @refusal(tag) is some(reason) { return reason }
  @push(tag)
  none
}

pub fn TagSet.push(edit self, tag: [u8]) {
  proved require @has_room_for(tag)
  claim @rules == old @rules and @tags == old @tags + [tag]
  claim not @has_room_for(tag)

  proof slips_bound_distance(tag, [], [])
  @tags.push(tag)
  @panel.add(tag)
}

// Whether a tag is too near to the word. Those before `from` may be passed over.
pub fn TagSet.has_near(self, word: [u8], from: Size) -> Bool {
  proved require word.size == @rules.length
  claim if result { not @has_room_for(word) }
  claim if not result and obeys(word, @rules) {
    every at in from..@tags.size { separation(@tags[at], word) > 2 * @rules.edits }
  }

  proof dna.dna_is_in_capitals(word)
  @panel.find_near(word, u32(2 * @rules.edits), from) is not none
}

pub data Refused { index: Int, refusal: Refusal }

// Makes the set that adding each tag in turn would, or fails with the first that would be refused.
pub fn TagSet.of(rules: Rules, take tags: List<List<u8>>) -> TagSet {
  claim succeeds == is_allowed(tags, rules)
  claim if succeeds { result.rules == rules and result.tags == tags }

  // The tag that's blamed is the first bad one.
  claim if fails Refused { index, .. } {
    0 <= index < tags.size
      and is_allowed(tags[..index], rules)
      and not is_allowed(tags[..index + 1], rules)
  }

  // Comparing a tag with all the others is slow. If the index can hold the separation, that's only
  // done for a tag that's refused.
  claim if 2 * rules.edits <= max_depth { TagSet.refusal never returned none }

  // This adds that the reason is the plain version's, and that the index never panics.
  tested claim same as one_by_one

  spec all = tags
  rest = tags.split_off(count_cleared(rules, tags))
  var panel = Panel.new(rules.length)
  for tag in tags { panel.add(tag) }

  var set = TagSet { rules, tags, panel }
  for _at, tag in rest {
    invariant set.rules == rules and set.tags == all[..all.size - rest.size + _at]
    invariant if 2 * rules.edits <= max_depth { _at == 0 }

    if set.add(tag) is some(refusal) { fail Refused { index: set.size(), refusal } }
  }

  set
}

// How many of the first tags the index shows to be allowed.
fn count_cleared(rules: Rules, tags: [List<u8>]) -> Size {
  claim result <= tags.size and is_allowed(tags[..result], rules)
  claim if 2 * rules.edits <= max_depth and result < tags.size {
    not is_allowed(tags[..result + 1], rules)
  }

  depth = pieces.clash_depth(rules) else return 0
  first_flawed = parallel.find_where(tags, tag => rules.flaw(tag) is not none)
  pieces.first_clash(tags[..first_flawed else tags.size], rules.length, depth)
}

// The plain version, which `TagSet.of` has to agree with.
fn one_by_one(rules: Rules, take tags: List<List<u8>>) -> TagSet {
  claim succeeds == is_allowed(tags, rules)
  claim if succeeds { result.rules == rules and result.tags == tags }

  var set = TagSet.new(rules)
  for index, tag in tags {
    invariant set.rules == rules and set.tags == tags[..index]

    if set.add(tag) is some(refusal) { fail Refused { index, refusal } }
  }

  set
}
