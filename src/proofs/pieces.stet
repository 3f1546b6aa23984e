// Why no near tag is missed: one piece of the read is a stretch of it, and is listed under it.
part of pieces

spec fn Window.key(self, head: Head) -> Int { head.key_of(@start, @width) }

// These letters of the read are the tag's from `from` on. Any letter will do past the tag's end.
spec fn agrees(tag: [u8], from: Int, letters: [u8], start: Int, count: Int) -> Bool {
  0 <= from and 0 <= start and start + count <= letters.size and every at in start..start + count {
    from + at - start >= tag.size or tag[from + at - start] == letters[at]
  }
}

spec fn Window.is_stretch(self, tag: [u8], from: Int, head: Head) -> Bool {
  opaque
  from + @width <= tag.size + 1 and agrees(tag, from, head.letters(), @start, @width)
}

spec fn Window.leads_to(self, tag: [u8], head: Head) -> Bool {
  opaque
  any from in @start - @slip..@start + @slip + 1 { @is_stretch(tag, from, head) }
}

spec fn start_of(windows: [Window], index: Int) -> Int {
  if 0 < index <= windows.size { windows[index - 1].start + windows[index - 1].width } else { 0 }
}

// The windows follow each other from the read's beginning, within this many letters.
spec fn are_in_a_row(windows: [Window], letters: Int) -> Bool {
  every index, window in windows {
    window.slip == index
      and window.start == start_of(windows, index)
      and window.start + window.width <= letters
  }
}

// This many edits can't spoil all of these windows.
spec fn are_enough(windows: [Window], length: Int, depth: Int) -> Bool {
  windows == [no_letters]
    or (windows.size == depth + 1 and are_in_a_row(windows, length - depth + min(depth, 1)))
}

// A window that leads from the head to a tag that's near it.
spec fn leading_window(
  windows: [Window],
  measure: Measure,
  tag: [u8],
  head: Head,
  depth: Depth,
) -> Int {
  opaque

  require 1 <= tag.size < head_size, measured(measure, tag, head) <= depth
  require are_enough(windows, tag.size, depth)
  claim 0 <= result < windows.size and windows[result].leads_to(tag, head)

  proof if windows == [no_letters] {
    prove no_letters.is_stretch(tag, 0, head)
    prove windows[0].leads_to(tag, head)
  } else {
    size = if measure is :distance { head_size } else { tag.size }
    prove left(tag, 0, head.letters()[..size], 0) <= depth
    some_piece_is_clean(windows, tag, head, size, 0, 0, 0, 0)
  }

  windows.find_where(window => window.leads_to(tag, head)) else 0
}

// The fewest edits from here to the end of either.
spec fn left(tag: [u8], row: Int, letters: [u8], column: Int) -> Int {
  opaque

  claim result >= 0

  if 0 <= row < tag.size and 0 <= column < letters.size {
    separation(tag[row..], letters[column..])
  } else {
    0
  }
}

// Follows a best path, which is in piece `index` and has made at least that many edits. If it has
// made no more, the piece is clean so far. It can't leave the last piece with more.
proof fn some_piece_is_clean(
  windows: [Window],
  tag: [u8],
  head: Head,
  size: Int,
  index: Int,
  row: Int,
  column: Int,
  edits: Int,
) {
  spec depth = windows.size - 1

  require 0 <= index <= edits, index < windows.size, tag.size <= size <= head_size
  require are_in_a_row(windows, tag.size - depth + min(depth, 1))

  spec window = windows[index]

  require window.start <= column <= window.start + window.width,
    row >= 0,
    -edits <= row - column <= edits
  require edits + left(tag, row, head.letters()[..size], column) <= depth
  require if edits == index {
    agrees(tag, row - (column - window.start), head.letters(), window.start, column - window.start)
  }

  decreases (windows.size - index, head_size - column, windows.size - edits)

  claim any each in windows { each.leads_to(tag, head) }

  letters = head.letters()[..size]
  if column < window.start + window.width {
    here = left(tag, row, letters, column)
    if here == left(tag, row + 1, letters, column) + 1 {
      some_piece_is_clean(windows, tag, head, size, index, row + 1, column, edits + 1)
    } else if here == left(tag, row, letters, column + 1) + 1 {
      some_piece_is_clean(windows, tag, head, size, index, row, column + 1, edits + 1)
    } else if row >= tag.size or tag[row] == letters[column] {
      some_piece_is_clean(windows, tag, head, size, index, row + 1, column + 1, edits)
    } else {
      some_piece_is_clean(windows, tag, head, size, index, row + 1, column + 1, edits + 1)
    }
  } else if edits > index {
    some_piece_is_clean(windows, tag, head, size, index + 1, row, column, edits)
  }
}

// The code of the piece's last letter.
spec fn Window.last_code(self, head: Head) -> Int {
  last = @start + @width - 1
  Int(has_bit32(head.low, last)) + 2 * Int(has_bit32(head.high, last))
}

proof fn stretch_has_the_key(window: Window, tag: Head, length: Length, from: Int, head: Head) {
  require window.is_stretch(tag.tag(length), from, head)

  spec longer = tag.with_letter(length, window.last_code(head))
  claim 0 <= from <= head_size
  claim window.key(head)
    == if from + window.width <= length {
      tag.key_of(from, window.width)
    } else {
      longer.key_of(from, window.width)
    }

  unfold window.is_stretch(tag.tag(length), from, head)

  if from + window.width <= length {
    same_letters_have_one_key(tag, from, head, window.start, window.width)
  } else {
    // The piece's last letter is past the tag, where each of the four was tried.
    prove every at in 0..length {
      spelling(longer.low, longer.high, at) == spelling(tag.low, tag.high, at)
    }

    prove if window.width > 0 {
      spelling(longer.low, longer.high, length)
        == spelling(head.low, head.high, window.start + window.width - 1)
    }

    same_letters_have_one_key(longer, from, head, window.start, window.width)
  }
}

spec fn is_among(key: Int, keys: [u32], first: Int) -> Bool {
  any at in max(first, 0)..keys.size { keys[at] == key }
}

spec fn has_pair(keys: [u32], samples: [u32], key: Int, sample: Int) -> Bool {
  opaque
  any at in 0..min(keys.size, samples.size) { keys[at] == key and samples[at] == sample }
}

// Each tag is listed under the key of every head that this window leads to it from.
spec fn Window.lists_all(
  self,
  tags: [Head],
  length: Length,
  starts: [u32],
  samples: [u32],
) -> Bool {
  every head: Head {
    every sample, tag in tags {
      if @leads_to(tag.tag(length), head) { is_listed(starts, samples, @key(head), sample) }
    }
  }
}

spec fn Piece.has_every_entry(self) -> Bool {
  @window.lists_all(@tag_heads, @length, @starts, @samples)
}

spec fn Piece.has_real_entries(self) -> Bool {
  @low.size == @samples.size and @high.size == @samples.size and every entry, sample in @samples {
    sample < @tag_heads.size
      and @low[entry] == @tag_heads[sample].low
      and @high[entry] == @tag_heads[sample].high
  }
}

spec fn Probe.covers(self, position: u32, entry: Int) -> Bool {
  @position == position and @first <= entry < @first + lanes
}

// Each entry under this head's key has a probe.
spec fn Piece.is_planned(self, probes: [Probe], heads: [Head], position: u32) -> Bool {
  opaque

  claim if result { position < heads.size }

  if position >= heads.size { return false }
  key = @window.key(heads[position])
  0 <= key < @starts.size - 1 and every entry in Int(@starts[key])..Int(@starts[key + 1]) {
    any probe in probes { probe.covers(position, entry) }
  }
}

// The probes are those `before`, and then some for one head's entries from `first` on.
spec fn is_run_after(before: [Probe], probes: [Probe], position: u32, first: Int) -> Bool {
  before.is_prefix_of(probes) and every at in before.size..probes.size {
    probes[at].position == position and probes[at].first == first + lanes * (at - before.size)
  }
}

proof fn run_extends_the_plan(
  piece: Piece,
  before: [Probe],
  probes: [Probe],
  heads: [Head],
  added: u32,
  position: u32,
) {
  require added < heads.size

  spec key = piece.window.key(heads[added])

  require 0 <= key < piece.starts.size - 1, is_run_after(before, probes, added, piece.starts[key])
  require piece.starts[key + 1] <= piece.starts[key] + lanes * (probes.size - before.size)
  require position == added or piece.is_planned(before, heads, position)

  claim piece.is_planned(probes, heads, position)

  prove every entry in Int(piece.starts[key])..Int(piece.starts[key + 1]) {
    any probe in probes { probe.covers(added, entry) }
  } by {
    prove probes[before.size + (entry - piece.starts[key]) / lanes].covers(added, entry)
  }
}

// It's the planned probe, with a bit set for each of its entries that's near.
spec fn Piece.is_result(self, probe: Probe, planned: Probe, heads: [Head]) -> Bool {
  opaque
  probe.position == planned.position
    and probe.first == planned.first
    and probe.position < heads.size
    and probe.first + lanes <= @samples.size
    and every k in 0..32 {
      has_bit32(probe.near, k)
        == (k < lanes and @is_near(@samples[probe.first + k], heads[probe.position]))
    }
}

spec fn Piece.has_found(self, hit: Probe, found: Match) -> Bool {
  opaque
  found.position == hit.position and any k in 0..32 {
    has_bit32(hit.near, k) and @samples.get(hit.first + k) == found.sample
  }
}

// The hit's bits below `end` are among the matches.
spec fn Piece.is_listed_below(self, end: Int, hit: Probe, matches: [Match]) -> Bool {
  every k in 0..end {
    if has_bit32(hit.near, k) {
      hit.first + k < @samples.size
        and matches.has(Match { position: hit.position, sample: @samples[hit.first + k] })
    }
  }
}

spec fn Piece.are_results(self, tested: [Probe], plan: [Probe], heads: [Head]) -> Bool {
  tested.size == plan.size
    and every index, probe in tested { @is_result(probe, plan[index], heads) }
}

proof fn match_is_near(
  piece: Piece,
  heads: [Head],
  positions: [u32],
  plan: [Probe],
  tested: [Probe],
  hits: [Probe],
  found: Match,
) {
  require every probe in plan { positions.has(probe.position) }
  require piece.are_results(tested, plan, heads), hits == tested.filter(probe => probe.near != 0)
  require any hit in hits { piece.has_found(hit, found) }
  claim positions.has(found.position) and piece.is_near_match(found, heads)
}

proof fn near_tags_are_matched(
  piece: Piece,
  heads: [Head],
  plan: [Probe],
  tested: [Probe],
  hits: [Probe],
  matches: [Match],
  position: u32,
) {
  require piece.is_planned(plan, heads, position), piece.are_results(tested, plan, heads)
  require hits == tested.filter(probe => probe.near != 0)
  require every hit in hits { piece.is_listed_below(32, hit, matches) }
  claim piece.misses_none(matches, heads, position)

  key = piece.window.key(heads[position])
  prove every sample: u32 {
    if piece.leads_to(sample, heads[position]) and piece.is_near(sample, heads[position]) {
      matches.has(Match { position, sample })
    }
  } by {
    entry = place_of(piece.starts, piece.samples, key, sample)
    prove any probe in plan { probe.covers(position, entry) }
  }
}
