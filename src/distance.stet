// What an edit is, how far a read is from a tag, and why tags that are far enough apart can't be
// mixed up. These are the slow definitions, which the fast code has to agree with.

// One edit. An insertion goes before the letter at its position, or at the very end.
pub type Slip = insert(at: Size, letter: u8) | drop(at: Size) | change(at: Size, letter: u8)

// A slip whose position is outside the letters leaves them alone.
pub spec fn after_slip(letters: [u8], slip: Slip) -> [u8] {
  match slip {
    :insert(at, letter) if at <= letters.size => letters[..at] + [letter] + letters[at..]
    :drop(at) if at < letters.size => letters[..at] + letters[at + 1..]
    :change(at, letter) if at < letters.size => letters[..at] + [letter] + letters[at + 1..]
    else => letters
  }
}

pub spec fn damaged(tag: [u8], slips: [Slip]) -> [u8] {
  last = slips.last() else return tag
  after_slip(damaged(tag, slips[..slips.size - 1]), last)
}

// The fewest edits that turn the tag into some beginning of the sequence. It differs from the usual
// edit distance only in that whatever follows the tag is free. The usual one would be too hopeful,
// since a dropped letter pulls the next one into the tag's place.
pub spec fn distance(tag: [u8], sequence: [u8]) -> Int {
  decreases tag.size + sequence.size
  claim 0 <= result <= tag.size

  if tag.size == 0 or sequence.size == 0 { return tag.size }
  paired = distance(tag[1..], sequence[1..]) + if tag[0] == sequence[0] { 0 } else { 1 }
  dropped = distance(tag[1..], sequence) + 1
  inserted = distance(tag, sequence[1..]) + 1
  min(paired, min(dropped, inserted))
}

// How far apart two tags are, given that either may borrow letters from what follows it.
pub spec fn separation(a: [u8], b: [u8]) -> Int { min(distance(a, b), distance(b, a)) }

// No sequence is near to both of two tags that are far apart.
pub proof fn triangle(a: [u8], b: [u8], sequence: [u8]) {
  decreases a.size + b.size + sequence.size
  claim separation(a, b) <= distance(a, sequence) + distance(b, sequence)

  if a.size > 0 and b.size > 0 and sequence.size > 0 {
    triangle(a[1..], b, sequence)
    triangle(a, b[1..], sequence)
    triangle(a, b, sequence[1..])
    triangle(a[1..], b, sequence[1..])
    triangle(a, b[1..], sequence[1..])
    triangle(a[1..], b[1..], sequence[1..])
  }
}

pub proof fn beginning_is_no_further(tag: [u8], size: Int, sequence: [u8]) {
  require 0 <= size <= tag.size
  decreases size + sequence.size
  claim distance(tag[..size], sequence) <= distance(tag, sequence)

  if size > 0 and sequence.size > 0 {
    beginning_is_no_further(tag[1..], size - 1, sequence[1..])
    beginning_is_no_further(tag[1..], size - 1, sequence)
    beginning_is_no_further(tag, size, sequence[1..])
  }
}

pub proof fn slips_bound_distance(tag: [u8], slips: [Slip], tail: [u8]) {
  claim distance(tag, damaged(tag, slips) + tail) <= slips.size

  if slips.last() is some(last) {
    earlier = slips[..slips.size - 1]
    slips_bound_distance(tag, earlier, tail)
    slip_costs_one(tag, damaged(tag, earlier), last, tail)
  } else {
    intact_is_free(tag, tail)
  }
}

proof fn intact_is_free(tag: [u8], tail: [u8]) {
  claim distance(tag, tag + tail) == 0

  if tag.size > 0 { intact_is_free(tag[1..], tail) }
}

proof fn slip_costs_one(tag: [u8], letters: [u8], slip: Slip, tail: [u8]) {
  claim distance(tag, after_slip(letters, slip) + tail) <= distance(tag, letters + tail) + 1

  before = letters + tail
  after = after_slip(letters, slip) + tail
  match slip {
    :insert(at, _) if at <= letters.size => splice_costs_one(tag, before, after, at, 0, 1)
    :drop(at) if at < letters.size => splice_costs_one(tag, before, after, at, 1, 0)
    :change(at, _) if at < letters.size => splice_costs_one(tag, before, after, at, 1, 1)
    else => {}
  }
}

// The two sequences differ only at one position, where at most one letter replaces at most one.
proof fn splice_costs_one(tag: [u8], before: [u8], after: [u8], at: Int, removed: Int, added: Int) {
  require 0 <= at, 0 <= removed <= 1, 0 <= added <= 1
  require at + removed <= before.size, at + added <= after.size
  require before[..at] == after[..at], before[at + removed..] == after[at + added..]
  decreases tag.size + at
  claim distance(tag, after) <= distance(tag, before) + 1

  if at > 0 {
    splice_costs_one(tag, before[1..], after[1..], at - 1, removed, added)
    if tag.size > 0 {
      splice_costs_one(tag[1..], before[1..], after[1..], at - 1, removed, added)
    }
  }

  if tag.size > 0 {
    splice_costs_one(tag[1..], before, after, at, removed, added)
  }
}
