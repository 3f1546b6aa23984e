// A set of tags that keeps its promise. Designed tags come in by `add`, and a file's by `of`.
import parallel
import ./band { Depth }
import ./head { Head }
import ./panel { Panel }
import ./pieces
import ./rules { Flaw, Rules, obeys }

pub type TagSet {
  pub readonly rules: Rules,
  pub readonly tags: List<List<u8>> = [],
  pub readonly panel: Panel,
}
  claim every tag in @tags { obeys(tag, @rules) }

pub type Refusal = flawed(Flaw) | too_near(other: Int)

pub fn TagSet.new(rules: Rules) -> TagSet { TagSet { rules, panel: Panel.new(rules.length) } }

pub fn TagSet.size(self) -> Size { @tags.size }

// Two tags that are at most twice the promised edits apart could both be damaged into one read.
pub fn TagSet.refusal(self, tag: [u8]) -> Refusal? {
  if @rules.flaw(tag) is some(flaw) { return :flawed(flaw) }
  :too_near(try @panel.find_near(tag, u32(2 * @rules.edits)))
}

// Returns none if the tag was added.
pub fn TagSet.add(edit self, tag: [u8]) -> Refusal? {
  if @refusal(tag) is some(reason) { return reason }
  @tags.push(tag)
  @panel.add(tag)
  none
}

pub data Refused { index: Int, refusal: Refusal }

// Makes the set that adding each tag in turn would, or fails with the first that would be refused.
pub fn TagSet.of(rules: Rules, take tags: List<List<u8>>) -> TagSet {
  tested claim same as one_by_one

  // Comparing every pair takes long, so it's only done if the index can't clear them all.
  is_flawed = parallel.find_where(tags, tag => rules.flaw(tag) is not none) is not none
  if is_flawed or not are_surely_apart(rules, tags) { return one_by_one(rules, tags) }

  var panel = Panel.new(rules.length)
  for tag in tags { panel.add(tag) }
  TagSet { rules, tags, panel }
}

fn are_surely_apart(rules: Rules, tags: [List<u8>]) -> Bool {
  depth = Depth.of(2 * rules.edits) else return false
  pieces.are_apart(tags.map(tag => Head.of(tag)), rules.length, depth)
}

fn one_by_one(rules: Rules, take tags: List<List<u8>>) -> TagSet {
  var set = TagSet.new(rules)
  for index, tag in tags {
    if set.add(tag) is some(refusal) { fail Refused { index, refusal } }
  }

  set
}
