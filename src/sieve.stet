// An index of pieces that tells whether a word is too near to one of some tags to join them.
part of pieces

pub type Sieve {
  pub readonly size: Size,
  length: Length,
  depth: Depth,
  pieces: List<Piece>,
  heads: ProofOnly<List<Head>>,
  tags: ProofOnly<List<List<u8>>>,
}
  claim @tags.size == @size and @heads.size == @size
  claim every at, tag in @tags { @heads[at].tag(@length) == tag }
  claim every piece in @pieces { piece.is_for(@heads, @length, @depth) }
  claim are_enough(@pieces.map(piece => piece.cut), @length, @depth)

pub spec fn Sieve.holds(self, tags: [List<u8>], rules: Rules) -> Bool {
  @tags == tags and @length == rules.length and @depth == 2 * rules.edits
}

// Returns none if the tags have to be further apart than an index can tell.
pub fn Sieve.of(tags: [List<u8>], rules: Rules) -> Sieve? {
  proved require every tag in tags { obeys(tag, rules) }
  claim if result is some(sieve) { sieve.holds(tags, rules) }

  (length, depth) = (rules.length, try Depth.of(2 * rules.edits))
  heads = tags.map(tag => Head.of(tag))
  prove every at, tag in tags { heads[at].tag(length) == tag } by { spells_its_tag(heads[at], tag) }

  chosen = cuts(tags.size, length, depth)
  pieces = parallel.map(chosen, cut => Piece.new(heads, length, depth, cut))
  prove pieces.map(piece => piece.cut) == chosen
  Sieve { size: tags.size, length, depth, pieces, heads: proof_only(heads), tags: proof_only(tags) }
}

// Whether one of the first `count` tags is too near to the word.
pub fn Sieve.catches(self, word: [u8], count: Size) -> Bool {
  proved require count <= @size
  claim if is_dna(word) and word.size == @length {
    result == any at in 0..count { separation(@tags[at], word) <= @depth }
  }

  head = Head.of(word)
  proof if is_dna(word) and word.size == @length { spells_its_tag(head, word) }
  for _at, piece in @pieces {
    invariant every done in 0.._at { @pieces[done].has_no_earlier(count, head) }

    if piece.finds_earlier(u32(count), head) { return true }
  }

  prove every other in 0..count { measured(:separation, @tags[other], head) > @depth } by {
    at = leading_cut(@pieces.map(piece => piece.cut), :separation, @tags[other], head, @depth)
    unfold @pieces[at].has_no_earlier(count, head)
  }

  false
}
