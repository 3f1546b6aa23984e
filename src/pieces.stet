// Finds every tag that's within some edits of a read, while testing only a few of them.
//
// Divide the read's beginning into one more piece than there are edits, and number them from 0.
// Then some piece j has no edit of its own and just j edits before it, so it's a stretch of the tag
// that has slipped by at most j places. Each piece has a table of those slipped stretches.
part sieve, proofs/pieces, proofs/sieve

import parallel
import ./band { Depth, Measure, Reads, Tags, lanes, measured, within }
import ./distance { distance, separation }
import ./dna { is_dna }
import ./groups { Groups, is_listed, is_rising, place_of }
import ./head { Head, Span, head_size, same_letters_have_one_key, spelling, spells_its_tag }
import ./rules { Length, Rules, obeys }

// Where a piece is: `width` letters of the read from `start`, which may have slipped `slip` places.
data Window { start: Span, width: Span, slip: Depth }

// With no letters to go by, every tag is tested.
const no_letters = Window { start: 0, width: 0, slip: 0 }

fn windows(tag_count: Size, length: Length, depth: Depth) -> List<Window> {
  claim are_enough(result, length, depth)

  // A damaged tag fills at least `length - depth` letters. The pieces take in one more, which makes
  // them tell tags apart better, though it may not be the tag's.
  letters = length - depth + min(depth, 1)
  if letters <= depth { return [no_letters] }

  var chosen = List<Window>(), start = 0, tests = 0
  for slip in 0..depth + 1 {
    invariant chosen.size == slip and are_in_a_row(chosen, letters)
    invariant start == start_of(chosen, slip) and start <= letters

    // More than a few keys for each entry would only take up room.
    entries = tag_count * (2 * slip + 1)
    width = min((letters - start) / (depth + 1 - slip), entries.bit_width() / 2 + 1)
    chosen.push(Window { start, width, slip })
    start += width
    tests += 1 + (entries >> (2 * width)) / lanes
  }

  if tests < tag_count.ceil_div(lanes) { chosen } else { [no_letters] }
}

// Adds the key of each stretch of the tag that could be this piece.
inline fn Window.add_keys(self, tag: Head, length: Length, edit keys: List<u32>) {
  spec first = (old keys).size
  claim (old keys).is_prefix_of(keys)
  claim every head: Head {
    if @leads_to(tag.tag(length), head) { is_among(@key(head), keys, first) }
  }

  for from in @start - @slip..@start + @slip + 1 {
    invariant every head: Head {
      every done in @start - @slip..from {
        if @is_stretch(tag.tag(length), done, head) { is_among(@key(head), keys, (old keys).size) }
      }
    }

    spec before = keys
    if from + @width <= length {
      keys.push(u32(tag.key(from, @width)))
    } else {
      for code in 0..4 {
        invariant before.is_prefix_of(keys) and keys.size == before.size + code

        keys.push(u32(tag.with_letter(length, code).key(from, @width)))
      }
    }

    prove every head: Head {
      if @is_stretch(tag.tag(length), from, head) { is_among(@key(head), keys, before.size) }
    } by {
      stretch_has_the_key(self, tag, length, from, head)
    }
  }
}

// The tags that have a key are entries starts[key]..starts[key + 1] of the other three lists, in
// their order. Tests take 16 entries at a time, and may run past those. That does no harm, since
// every entry is a real tag, even in the padding at the end.
pub type Piece {
  window: Window,
  pub readonly length: Length,
  pub readonly depth: Depth,
  starts: List<u32>,
  low: List<u32>,
  high: List<u32>,
  samples: List<u32>,
  tag_heads: ProofOnly<List<Head>>,
}
  claim @has_real_entries() and @has_every_entry()
  claim every start in @starts { start <= @samples.size }

pub spec fn Piece.is_for(self, tags: [Head], length: Length, depth: Depth) -> Bool {
  @tag_heads == tags and @length == length and @depth == depth
}

pub spec fn Piece.is_near(self, sample: Int, head: Head) -> Bool {
  0 <= sample < @tag_heads.size
    and distance(@tag_heads[sample].tag(@length), head.letters()) <= @depth
}

pub spec fn Piece.leads_to(self, sample: Int, head: Head) -> Bool {
  0 <= sample < @tag_heads.size and @window.leads_to(@tag_heads[sample].tag(@length), head)
}

pub spec fn is_index(pieces: [Piece], tags: [Head], length: Length, depth: Depth) -> Bool {
  (every piece in pieces { piece.is_for(tags, length, depth) }) and every head: Head {
    every sample, tag in tags {
      if distance(tag.tag(length), head.letters()) <= depth {
        any piece in pieces { piece.leads_to(sample, head) }
      }
    }
  }
}

// Between them, these pieces find every tag that's within `depth` edits of a head.
pub fn index(tags: [Head], length: Length, depth: Depth) -> List<Piece> {
  claim is_index(result, tags, length, depth)

  chosen = windows(tags.size, length, depth)
  var pieces = List<Piece>()
  for at, window in chosen {
    invariant pieces.size == at
    invariant every done, piece in pieces {
      piece.is_for(tags, length, depth) and piece.window == chosen[done]
    }

    pieces.push(Piece.new(tags, length, depth, window))
  }

  prove every head: Head {
    every sample, tag in tags {
      if distance(tag.tag(length), head.letters()) <= depth {
        any piece in pieces { piece.leads_to(sample, head) }
      }
    }
  } by {
    at = leading_window(chosen, :distance, tag.tag(length), head, depth)
    prove pieces[at].leads_to(sample, head)
  }

  pieces
}

fn Piece.new(tags: [Head], length: Length, depth: Depth, window: Window) -> Piece {
  claim result.is_for(tags, length, depth) and result.window == window

  Groups { starts, members: samples } = take window.group(tags, length)
  var low = List<u32>(), high = List<u32>()
  low.reserve(samples.size)
  high.reserve(samples.size)
  for sample in samples {
    low.push(tags[sample].low)
    high.push(tags[sample].high)
  }

  Piece { window, length, depth, starts, low, high, samples, tag_heads: proof_only(tags) }
}

// Groups the samples by their tags' keys.
fn Window.group(self, tags: [Head], length: Length) -> Groups {
  claim every member in result.members { member < tags.size }
  claim @lists_all(tags, length, result.starts, result.members)
  claim every start in result.starts { start <= result.members.size }

  var keys = List<u32>(), samples = List<u32>()
  for sample, tag in tags {
    invariant samples.size == keys.size and is_rising(samples)
    invariant every member in samples { member < sample }
    invariant every head: Head {
      every done in 0..sample {
        if @leads_to(tags[done].tag(length), head) { has_pair(keys, samples, @key(head), done) }
      }
    }

    @add_keys(tag, length, edit keys)
    samples.grow_to(keys.size, u32(sample))

    if sample == 0 {
      // Every tag has as many keys as the first.
      keys.reserve(keys.size * tags.size)
      samples.reserve(samples.size * tags.size)
    }
  }

  Groups.of(keys, samples, 1 << (2 * @width), padding: lanes - 1)
}

// A test of one head against 16 entries. Bit k of `near` is its result for entry `first + k`.
pub type Probe { position: u32, first: u32, near: u32 = 0 }

// The head at this position is near to this sample's tag.
pub data Match { position: u32, sample: u32 }

// About how many probes are held at a time.
const max_probes = 1 << 12

// Looks up the heads at the first few of these positions, and returns how many. It lists each near
// tag that this piece leads to, and a match may come more than once. `probes` is scratch space.
pub fn Piece.search(
  self,
  heads: [Head],
  positions: [u32],
  edit probes: List<Probe>,
  edit matches: List<Match>,
) -> Size {
  claim min(positions.size, 1) <= result <= positions.size
  claim every found in matches {
    positions.has(found.position) and @is_near_match(found, heads)
  }

  claim every position in positions[..result] { @misses_none(matches, heads, position) }

  // Both lists grow with the reads plus the tags, and not with their product.
  claim probes.size <= max((old probes).size, max_probes + 2 * positions.size + @samples.size)
  claim matches.size <= 32 * (max_probes + @samples.size)

  (taken, planned) = @plan(heads, positions, edit probes)
  spec plan = probes[..planned]
  @run(heads, edit probes[..planned])
  spec tested = probes[..planned]
  hits = retain_hits(edit probes[..planned])
  @list_matches(probes[..hits], edit matches)

  prove every found in matches {
    positions.has(found.position) and @is_near_match(found, heads)
  } by {
    match_is_near(self, heads, positions, plan, tested, probes[..hits], found)
  }

  prove every position in positions[..taken] { @misses_none(matches, heads, position) } by {
    near_tags_are_matched(self, heads, plan, tested, probes[..hits], matches, position)
  }

  taken
}

pub spec fn Piece.is_near_match(self, found: Match, heads: [Head]) -> Bool {
  found.position < heads.size and @is_near(found.sample, heads[found.position])
}

pub spec fn Piece.misses_none(self, matches: [Match], heads: [Head], position: u32) -> Bool {
  opaque
  position < heads.size and every sample: u32 {
    if @leads_to(sample, heads[position]) and @is_near(sample, heads[position]) {
      matches.has(Match { position, sample })
    }
  }
}

// Lists the probes that the first few heads need, and returns how many heads and probes. This and
// `retain_hits` always write a probe, and then count it or not, since a branch would be
// mispredicted.
fn Piece.plan(self, heads: [Head], positions: [u32], edit probes: List<Probe>) -> (Size, Size) {
  claim min(positions.size, 1) <= result.0 <= positions.size
  claim result.1 <= probes.size and result.1 <= max_probes + @samples.size
  claim every probe in probes[..result.1] { positions.has(probe.position) }
  claim every position in positions[..result.0] { @is_planned(probes[..result.1], heads, position) }
  claim probes.size <= max((old probes).size, max_probes + 2 * positions.size + @samples.size)

  var count: Size = 0
  probes.grow_to(2 * positions.size, Probe { position: 0, first: 0 })
  for at, position in positions {
    invariant every done in 0..at { @is_planned(probes[..count], heads, positions[done]) }

    if count >= max_probes { return (at, count) }

    spec before = probes[..count]
    key = heads[position].key(@window.start, @window.width)
    first = @starts[key]
    end = @starts[key + 1]
    probes[count] = Probe { position, first }
    probes[count + 1] = Probe { position, first: first + lanes }
    count += Int(first < end) + Int(first + lanes < end)

    var later = Int(first) + 2 * lanes
    while later < end {
      probes.grow_to(count + 1 + 2 * positions.size, Probe { position, first })
      probes[count] = Probe { position, first: u32(later) }
      count += 1
      later += lanes
    }

    prove every done in 0..at + 1 { @is_planned(probes[..count], heads, positions[done]) } by {
      run_extends_the_plan(self, before, probes[..count], heads, position, positions[done])
    }
  }

  (positions.size, count)
}

// How early a probe's entries are fetched from memory.
const probes_ahead = 8

// Fills in each probe's result.
simd fn Piece.run(self, heads: [Head], edit probes: [Probe]) {
  claim probes.size == (old probes).size
  claim every index, probe in probes { @is_result(probe, (old probes)[index], heads) }

  for index in 0..probes.size {
    if probes.get(index + probes_ahead) is some(soon) {
      @low.prefetch(soon.first)
      @low.prefetch(Int(soon.first) + lanes - 1)
      @high.prefetch(soon.first)
      @high.prefetch(Int(soon.first) + lanes - 1)
    }

    Probe { position, first, .. } = probes[index]
    reads = Reads.repeat(heads[position])
    probes[index].near = within(:distance, @tags_from(first), @length, reads, @depth)
  }
}

// Moves the probes that found something to the front, and returns how many there are.
fn retain_hits(edit probes: [Probe]) -> Size {
  claim result <= probes.size and probes[..result] == (old probes).filter(probe => probe.near != 0)

  var hits: Size = 0
  for index in 0..probes.size {
    invariant hits <= index and probes[index..] == (old probes)[index..]

    probe = probes[index]
    probes[hits] = probe
    hits += Int(probe.near != 0)
  }

  hits
}

fn Piece.list_matches(self, hits: [Probe], edit matches: List<Match>) {
  claim every found in matches {
    any hit in hits { @has_found(hit, found) }
  }

  claim every hit in hits { @is_listed_below(32, hit, matches) }
  claim matches.size <= 32 * hits.size

  matches.clear()
  for _at, hit in hits {
    var near = hit.near
    spec var from = 0
    while near != 0 {
      invariant 0 <= from <= 32 and @is_listed_below(from, hit, matches)
      invariant matches.size <= 32 * _at + from
      invariant every k in 0..32 { has_bit32(near, k) == (k >= from and has_bit32(hit.near, k)) }

      lane = near.trailing_zeros()
      matches.push(Match { position: hit.position, sample: @samples[Int(hit.first) + lane] })
      near &= near - 1
      spec from = lane + 1
    }
  }
}

inline fn Piece.tags_from(self, first: Size) -> Tags {
  claim first + lanes <= @samples.size
  claim every k in 0..lanes {
    result.tag(k, @length) == @tag_heads[@samples[first + k]].tag(@length)
  }

  low = @low[first..first + lanes]
  high = @high[first..first + lanes]
  var tags = Tags {}
  for k in 0..lanes { tags.low[k] = low[k] }
  for k in 0..lanes { tags.high[k] = high[k] }
  tags
}
