// The limits on one tag's letters.

// A tag and the letter after it have to fit in a packed head, which holds 32.
pub const max_length = 31

pub type Length = Int where 1 <= it <= max_length
pub type Edits = Int where 0 <= it <= max_length  // No read is further than this from any tag.
pub type Percent = Int where 0 <= it <= 100

pub data Rules {
  length: Length,
  edits: Edits,  // The number that a tag is promised to survive.
  min_gc: Percent,
  max_gc: Percent,
  max_letter: Percent,
  max_repeat: Length,
}

pub table Flaw | message: Str {
  wrong_length | "has the wrong length"
  not_dna      | "has a letter other than A, C, G and T"
  gc_share     | "has too many or too few of G and C"
  letter_share | "has too many of one letter"
  long_repeat  | "has a long repeat"
}

// Returns the first rule that the tag breaks.
pub fn Rules.flaw(self, tag: [u8]) -> Flaw? {
  claim (result is none) == obeys(tag, self)

  if tag.size != @length { return :wrong_length }
  if not tag.all(letter => letter is 'A' | 'C' | 'G' | 'T') { return :not_dna }

  gc = count_of(tag, 'G') + count_of(tag, 'C')
  if not @min_gc * @length <= 100 * gc <= @max_gc * @length { return :gc_share }

  commonest =
    max(max(count_of(tag, 'A'), count_of(tag, 'C')), max(count_of(tag, 'G'), count_of(tag, 'T')))
  if 100 * commonest > @max_letter * @length { return :letter_share }

  if has_long_repeat(tag, @max_repeat) { :long_repeat } else { none }
}

fn count_of(tag: [u8], wanted: u8) -> Int { tag.count(letter => letter == wanted) }

fn has_long_repeat(tag: [u8], max_repeat: Length) -> Bool {
  claim result == not is_free_of_repeats(tag, max_repeat)

  for unit in 1..tag.size {
    if has_repeat(tag, unit, unit * (max_repeat + 1)) { return true }
  }

  false
}

fn has_repeat(tag: [u8], unit: Size, span: Size) -> Bool {
  require 1 <= unit <= span
  claim result == any start in 0..tag.size { repeats(tag, start, unit, span) }

  for start in 0..tag.size - span + 1 {
    if tag[start..start + span - unit] == tag[start + unit..start + span] { return true }
  }

  false
}

pub spec fn obeys(tag: [u8], rules: Rules) -> Bool {
  a = tag.count(letter => letter == 'A')
  c = tag.count(letter => letter == 'C')
  g = tag.count(letter => letter == 'G')
  t = tag.count(letter => letter == 'T')
  tag.size == rules.length
    and every letter in tag { letter is 'A' | 'C' | 'G' | 'T' }
    and rules.min_gc * tag.size <= 100 * (g + c) <= rules.max_gc * tag.size
    and every count in [a, c, g, t] { 100 * count <= rules.max_letter * tag.size }
    and is_free_of_repeats(tag, rules.max_repeat)
}

spec fn is_free_of_repeats(tag: [u8], max_repeat: Int) -> Bool {
  every unit in 1..tag.size {
    every start in 0..tag.size { not repeats(tag, start, unit, unit * (max_repeat + 1)) }
  }
}

// Whether the `span` letters from `start` are the same `unit` letters over and over.
spec fn repeats(tag: [u8], start: Int, unit: Int, span: Int) -> Bool {
  0 <= start
    and 0 <= unit <= span
    and start + span <= tag.size
    and tag[start..start + span - unit] == tag[start + unit..start + span]
}

// A long run of one letter is where a sequencer is likeliest to slip, and no allowed tag has one.
pub proof fn no_long_run(tag: [u8], rules: Rules, start: Size) {
  require obeys(tag, rules), start + rules.max_repeat < tag.size
  claim any at in start..start + rules.max_repeat { tag[at] != tag[at + 1] }

  prove not repeats(tag, start, 1, rules.max_repeat + 1)
}
