// Tells whether a word *clashes* with an earlier tag, by being too near to it.
//
// The tags are packed, and the word is looked up in each piece of their index. The two users differ
// only in how many pieces they hold at once. `design` goes on asking about new words, so its
// `Sieve` holds them all. A tag file's words are known from the start, so `first_clash` takes them
// all through one piece at a time, which needs a fraction of the memory.
part of pieces

// Tags clash if they're within this many edits. It's none if that's more than an index can tell.
pub fn clash_depth(rules: Rules) -> Depth? { Depth.of(2 * rules.edits) }

// Some tags, ready to be indexed by a piece for each of the windows.
type PackedTags {
  length: Length,
  depth: Depth,
  heads: List<Head>,
  windows: List<Window>,
  tags: ProofOnly<List<List<u8>>>,
}
  claim @heads.size == @tags.size and are_enough(@windows, @length, @depth)
  claim every at, tag in @tags {
    @heads[at].tag(@length) == tag and @heads[at].letters()[..@length] == tag
  }

fn PackedTags.of(tags: [List<u8>], length: Length, depth: Depth) -> PackedTags {
  proved require every tag in tags { is_dna(tag) and tag.size == length }
  claim result.tags == tags and result.length == length and result.depth == depth

  heads = tags.map(tag => Head.of(tag))
  prove every at, tag in tags {
    heads[at].tag(length) == tag and heads[at].letters()[..length] == tag
  } by {
    spells_its_tag(heads[at], tag)
  }

  PackedTags {
    length,
    depth,
    heads,
    windows: windows(tags.size, length, depth),
    tags: proof_only(tags),
  }
}

spec fn PackedTags.owns(self, piece: Piece) -> Bool { piece.is_for(@heads, @length, @depth) }

fn PackedTags.piece(self, window: Window) -> Piece {
  claim @owns(result) and result.window == window

  Piece.new(@heads, @length, @depth, window)
}

// Whether this piece shows that the word clashes with one of the first `count` tags.
inline fn PackedTags.catches(self, piece: Piece, word: Head, count: Size) -> Bool {
  proved require @owns(piece) and count <= @tags.size
  claim if result { @clashes(word, count) } else { @clears(piece.window, word, count) }

  piece.finds_earlier(u32(count), word)
}

pub type Sieve { packed: PackedTags, pieces: List<Piece> }
  claim @pieces.size == @packed.windows.size
  claim every at, piece in @pieces { @packed.owns(piece) and piece.window == @packed.windows[at] }

pub spec fn Sieve.holds(self, tags: [List<u8>], rules: Rules) -> Bool {
  @packed.tags == tags and @packed.length == rules.length and @packed.depth == 2 * rules.edits
}

// Returns none if the rules have no `clash_depth`.
pub fn Sieve.of(tags: [List<u8>], rules: Rules) -> Sieve? {
  proved require every tag in tags { obeys(tag, rules) }
  claim if result is some(sieve) { sieve.holds(tags, rules) }

  packed = PackedTags.of(tags, rules.length, try clash_depth(rules))
  pieces = parallel.map(packed.windows, window => packed.piece(window))
  Sieve { packed, pieces }
}

pub fn Sieve.size(self) -> Size { @packed.heads.size }

// Whether the word clashes with one of the first `count` tags.
pub fn Sieve.catches(self, word: [u8], count: Size) -> Bool {
  proved require count <= @size()
  claim if is_dna(word) and word.size == @packed.length {
    result == any at in 0..count { separation(@packed.tags[at], word) <= @packed.depth }
  }

  head = Head.of(word)
  proof if is_dna(word) and word.size == @packed.length { spells_its_tag(head, word) }
  for piece in @pieces {
    if @packed.catches(piece, head, count) { return true }
  }

  proof no_clash_is_missed(@packed, head, count)
  false
}

// Returns the index of the first tag that clashes with an earlier one, or else the number of tags.
pub fn first_clash(tags: [List<u8>], length: Length, depth: Depth) -> Size {
  proved require every tag in tags { is_dna(tag) and tag.size == length }
  claim result <= tags.size
  claim every later in 0..result {
    every earlier in 0..later { separation(tags[earlier], tags[later]) > depth }
  }

  claim result == tags.size
    or any earlier in 0..result { separation(tags[earlier], tags[result]) <= depth }

  packed = PackedTags.of(tags, length, depth)
  var first = tags.size
  for _at, window in packed.windows {
    // The tag at `first` clashes, and no piece so far has caught one before it.
    invariant first == tags.size or packed.clashes(packed.heads[first], first)
    invariant every later in 0..first {
      every done in 0.._at {
        packed.clears(packed.windows[done], packed.heads[later], later)
      }
    }

    piece = packed.piece(window)
    caught = parallel.filled_by(first, later => packed.catches(piece, packed.heads[later], later))
    first = caught.find(true) else first
  }

  prove every later in 0..first { not packed.clashes(packed.heads[later], later) } by {
    no_clash_is_missed(packed, packed.heads[later], later)
  }

  first
}

// It only has to look among the earlier tags, since a separation is the same from either side.
simd fn Piece.finds_earlier(self, sample: u32, tag: Head) -> Bool {
  claim result or @has_no_earlier(sample, tag)
  claim if result {
    any other in 0..min(Int(sample), @tag_heads.size) { not @is_far(other, tag) }
  }

  key = tag.key(@window.start, @window.width)
  reads = Reads.repeat(tag)
  var first = Int(@starts[key])
  while first < @starts[key + 1] and @samples[first] < sample {
    // The tag has been compared with each entry so far. Those that follow its own are later tags.
    invariant every entry in Int(@starts[key])..first { @is_harmless(entry, sample, tag) }

    var near = u32(within(:separation, @tags_from(first), @length, reads, @depth))
    while near != 0 {
      invariant every k in 0..lanes { has_bit32(near, k) or @is_harmless(first + k, sample, tag) }
      invariant every k in 0..32 {
        if has_bit32(near, k) { k < lanes and not @is_far(@samples[first + k], tag) }
      }

      proof lowest_bit_is_cleared(near)
      if @samples[first + near.trailing_zeros()] < sample { return true }
      near &= near - 1
    }

    first += lanes
  }

  proof earlier_ones_come_first(self, sample, tag, first)
  false
}
