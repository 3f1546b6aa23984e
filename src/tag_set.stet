// A set of tags that keeps its promise. Designed tags come in by `add`, and a file's by `of`.
import parallel
import ./band { Depth, max_depth }
import ./distance { separation }
import ./dna
import ./head { Head, spells_its_tag }
import ./panel { Panel }
import ./pieces
import ./rules { Flaw, Rules, obeys }

pub type TagSet {
  pub readonly rules: Rules,
  pub readonly tags: List<List<u8>> = [],
  pub readonly panel: Panel,
}
  claim every tag in @tags { obeys(tag, @rules) }
  claim are_separated(@tags, @rules.edits)
  claim @panel.holds(@tags, @rules.length)

// Two tags that are at most twice the promised edits apart could both be damaged into one read.
pub spec fn are_separated(tags: [List<u8>], edits: Int) -> Bool {
  every later in 0..tags.size {
    every earlier in 0..later { separation(tags[earlier], tags[later]) > 2 * edits }
  }
}

spec fn is_allowed(tags: [List<u8>], rules: Rules) -> Bool {
  (every tag in tags { obeys(tag, rules) }) and are_separated(tags, rules.edits)
}

spec fn TagSet.has_room_for(self, tag: [u8]) -> Bool {
  obeys(tag, @rules) and every other in @tags { separation(other, tag) > 2 * @rules.edits }
}

pub type Refusal = flawed(Flaw) | too_near(other: Int)

pub fn TagSet.new(rules: Rules) -> TagSet { TagSet { rules, panel: Panel.new(rules.length) } }

pub fn TagSet.size(self) -> Size { @tags.size }

pub fn TagSet.refusal(self, tag: [u8]) -> Refusal? {
  claim (result is none) == @has_room_for(tag)
  claim if result is some(:too_near(other)) {
    0 <= other < @tags.size and separation(@tags[other], tag) <= 2 * @rules.edits
  }

  if @rules.flaw(tag) is some(flaw) { return :flawed(flaw) }
  proof dna.dna_is_in_capitals(tag)
  :too_near(try @panel.find_near(tag, u32(2 * @rules.edits)))
}

// Returns none if the tag was added.
pub fn TagSet.add(edit self, tag: [u8]) -> Refusal? {
  claim (result is none) == (old self).has_room_for(tag)
  claim @rules == old @rules and @tags == if result is none { old @tags + [tag] } else { old @tags }

  if @refusal(tag) is some(reason) { return reason }
  @tags.push(tag)
  @panel.add(tag)
  none
}

pub data Refused { index: Int, refusal: Refusal }

// Makes the set that adding each tag in turn would, or fails with the first that would be refused.
pub fn TagSet.of(rules: Rules, take tags: List<List<u8>>) -> TagSet {
  claim succeeds == is_allowed(tags, rules)
  claim if succeeds { result.rules == rules and result.tags == tags }

  // Comparing a tag with all the others is slow. If the index can hold the separation, that's only
  // done for a tag that's refused.
  claim if 2 * rules.edits <= max_depth { TagSet.refusal never returned none }

  // This adds that both ways fail alike, and that the index never panics.
  tested claim same as one_by_one

  // Comparing every pair takes long, so it's only done if the index can't clear them all.
  is_flawed = parallel.find_where(tags, tag => rules.flaw(tag) is not none) is not none
  if is_flawed or not are_surely_apart(rules, tags) { return one_by_one(rules, tags) }

  var panel = Panel.new(rules.length)
  for _at, tag in tags {
    invariant panel.holds(tags[.._at], rules.length)

    panel.add(tag)
  }

  TagSet { rules, tags, panel }
}

fn are_surely_apart(rules: Rules, tags: [List<u8>]) -> Bool {
  proved require every tag in tags { obeys(tag, rules) }
  claim if result { are_separated(tags, rules.edits) }

  depth = Depth.of(2 * rules.edits) else return false
  heads = tags.map(tag => Head.of(tag))
  prove every at, tag in tags {
    heads[at].tag(rules.length) == tag and heads[at].letters()[..rules.length] == tag
  } by {
    spells_its_tag(heads[at], tag)
  }

  pieces.are_apart(heads, rules.length, depth)
}

fn one_by_one(rules: Rules, take tags: List<List<u8>>) -> TagSet {
  claim succeeds == is_allowed(tags, rules)
  claim if succeeds { result.rules == rules and result.tags == tags }

  var set = TagSet.new(rules)
  for index, tag in tags {
    invariant set.rules == rules and set.tags == tags[..index]

    if set.add(tag) is some(refusal) { fail Refused { index, refusal } }
  }

  set
}
