// A table from how each damaged form of each tag begins, at two bits a letter, to its sample.
//
// Whole forms would take hundreds of megabytes, while their beginnings fit in the processor's
// cache. Several tags' forms may begin alike, so the table gives only a guess, which has to be
// tested.
import ./head { Head, Span }
import ./rules { Rules }

// The most slots in the table. Beyond this, waiting for memory costs more than better guesses save.
pub const default_budget = 1 << 16

// With this many, a tag's forms seldom meet another's.
const slots_per_tag = 1024

pub type Forms { width: Span, guesses: List<u16> }

pub fn Forms.new(tags: [Head], rules: Rules, budget: Int) -> Forms {
  var width = 0
  while width < rules.length and 4 << (2 * width) <= min(budget, slots_per_tag * tags.size) {
    width += 1
  }

  // Any tags that a slot can't name are never guessed, and are found by the search that follows.
  named = tags.first_items(1 << 16)
  var guesses = List.filled(1 << (2 * width), u16(0))
  if rules.edits > 0 {
    for sample, tag in named {
      tag.each_neighbor(width, form => { guesses[form.key(0, width)] = u16(sample) })
    }
  }

  // An intact beginning is far likelier than a damaged one, so it takes the slot.
  for sample, tag in named { guesses[tag.key(0, width)] = u16(sample) }
  Forms { width, guesses }
}

// Returns the sample that's likeliest for this read, or any if there's none.
pub inline fn Forms.guess(self, head: Head) -> u16 { @guesses[head.key(0, @width)] }
