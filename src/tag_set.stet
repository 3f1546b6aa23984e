// A set of tags that keeps its promise. Designed tags and those from a file both come in by `add`.
import ./panel { Panel }
import ./rules { Flaw, Rules, obeys }

pub type TagSet {
  pub readonly rules: Rules,
  pub readonly tags: List<List<u8>> = [],
  pub readonly panel: Panel,
}
  claim every tag in @tags { obeys(tag, @rules) }

pub type Refusal = flawed(Flaw) | too_near(other: Int)

pub fn TagSet.new(rules: Rules) -> TagSet { TagSet { rules, panel: Panel.new(rules.length) } }

pub fn TagSet.size(self) -> Size { @tags.size }

// Two tags that are at most twice the promised edits apart could both be damaged into one read.
pub fn TagSet.refusal(self, tag: [u8]) -> Refusal? {
  if @rules.flaw(tag) is some(flaw) { return :flawed(flaw) }
  :too_near(try @panel.find_near(tag, u32(2 * @rules.edits)))
}

// Returns none if the tag was added.
pub fn TagSet.add(edit self, tag: [u8]) -> Refusal? {
  if @refusal(tag) is some(reason) { return reason }
  @tags.push(tag)
  @panel.add(tag)
  none
}
