// A table from how each damaged form of each tag begins, at two bits a letter, to its sample.
//
// Whole forms would take hundreds of megabytes, while their beginnings fit in the processor's
// cache. Several tags' forms may begin alike, so the table gives only a guess, which has to be
// tested.
import ./head { Head, Span }
import ./rules { Rules }

// The most slots in the table. Beyond this, waiting for memory costs more than better guesses save.
pub const default_budget = 1 << 16

// With this many, a tag's forms seldom meet another's.
const slots_per_tag = 512

// It goes by the `width` letters of a read from `start`.
pub type Forms { start: Span, width: Span, guesses: List<u16> }

// One table goes by a read's first letters. If the tags are long enough, a second goes by later
// ones, for the reads whose first letters were too damaged.
pub fn tables(tags: [Head], rules: Rules, budget: Int) -> List<Forms> {
  var width = 0
  while width < rules.length and 4 << (2 * width) <= min(budget, slots_per_tag * tags.size) {
    width += 1
  }

  // Any tags that a slot can't name are never guessed, and are found by the search that follows.
  named = tags.first_items(1 << 16)
  later = min(width, rules.length - 1 - width)
  starts: List<Int> = if rules.edits > 0 and later > width / 2 { [0, later] } else { [0] }
  starts.map(start => Forms.new(named, start, width))
}

fn Forms.new(tags: [Head], start: Span, width: Span) -> Forms {
  // The likeliest forms come last, and so take the slots. Any drop or insertion before `start`
  // looks like one at the very beginning, so those two are likelier than the other edits.
  var guesses = List.filled(1 << (2 * width), u16(0))
  for edited in [start + width, min(start, 1)] {
    for sample, tag in tags {
      tag.each_neighbor(edited, form => { guesses[form.key(start, width)] = u16(sample) })
    }
  }

  for sample, tag in tags { guesses[tag.key(start, width)] = u16(sample) }
  Forms { start, width, guesses }
}

// Returns the sample that's likeliest for this read, or any if there's none.
pub inline fn Forms.guess(self, head: Head) -> u16 { @guesses[head.key(@start, @width)] }
