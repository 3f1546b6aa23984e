// Decides which sample a read belongs to: from the table of damaged forms if it can, and otherwise
// by measuring the read against every tag.
import ./forms { Forms }
import ./packed { pack_known_prefix }
import ./panel { Panel }
import ./rules { Edits }
import ./tag_set { TagSet }
import ./verdict { Verdict, judge }

pub type Sorter {
  forms: Forms,
  panel: Panel,
  reach: Size,   // The most edits that an assigned read may have.
  window: Size,  // The most letters that a tag within reach can take up.
}

// `rescue` is how many edits to allow beyond the promised ones.
pub fn Sorter.new(set: TagSet, rescue: Edits, budget: Int = forms.default_budget) -> Sorter {
  reach = set.rules.edits + rescue
  Sorter {
    forms: Forms.new(set, budget),
    panel: set.panel,
    reach,
    window: set.rules.length + reach,
  }
}

pub fn Sorter.sort(self, sequence: [u8]) -> Verdict {
  start = sequence.first_items(@window)
  letters = pack_known_prefix(start)

  // A form is within the promise of its tag, so every other tag is further away.
  if @forms.find(letters) is some(sample) { return :sample(sample) }

  // A miss is final if the table has all that's within reach, and was shown the whole window.
  if @forms.depth == @reach and letters.size() == start.size { return :unmatched }

  judge(@panel.distances(start), @reach)
}
