// Decides which sample each of a batch of reads belongs to. Each stage settles most of the reads
// that it's given, and leaves the rest to a slower one:
// 1. The table of damaged forms guesses one tag, and that's tested.
// 2. The index of pieces finds any tag within the promise, and then those at each rescued edit.
// 3. If the reach goes beyond the index, the read is measured against every tag.
import ./band { Depth, Reads, Tags, lanes, max_depth, within }
import ./forms { Forms }
import ./head { Head, head_size }
import ./panel { Panel }
import ./pieces { Piece, Probe }
import ./rules { Edits, Length }
import ./tag_set { TagSet }
import ./verdict { Verdict, judge }

pub type Sorter {
  length: Length,
  tags: List<Head>,
  forms: Forms,
  sure_depth: Depth,  // A tag this near is within the promise, so every other is further away.
  sure: List<Piece>,
  rescues: List<List<Piece>>,  // Each of these indexes goes one edit further than the last.
  panel: Panel,
  reach: Size,  // The most edits that an assigned read may have.
}

// `rescue` is how many edits to allow beyond the promised ones.
pub fn Sorter.new(set: TagSet, rescue: Edits, budget: Int = forms.default_budget) -> Sorter {
  require set.size() > 0

  length = set.rules.length
  tags = set.tags.map(tag => Head.of(tag))
  reach = set.rules.edits + rescue
  sure_depth = min(set.rules.edits, max_depth)
  var rescues = List<List<Piece>>()
  if can_index(length, reach) {
    for depth in sure_depth + 1..=reach { rescues.push(pieces.index(tags, length, depth)) }
  }

  sure = pieces.index(tags, length, sure_depth)
  forms = Forms.new(tags, set.rules, budget)
  Sorter { length, tags, forms, sure_depth, sure, rescues, panel: set.panel, reach }
}

pub fn Sorter.sample_count(self) -> Size { @tags.size }

// Whether a band can hold this many edits, and a head can hold a tag with that many insertions.
fn can_index(length: Length, reach: Size) -> Bool {
  reach <= max_depth and length + reach <= head_size
}

// Some reads' verdicts. The other lists are scratch space, so use one batch many times.
pub type Batch {
  pub readonly verdicts: List<Verdict> = [],
  open: List<u32> = [],  // The positions of the reads that aren't settled yet.
  probes: List<Probe> = [],
}

pub fn Batch.new() -> Batch { Batch {} }

// Gives each head a verdict. `sequence` returns the read that a head is from.
pub inline fn Sorter.sort(self, heads: [Head], edit batch: Batch, sequence: fn(Int) -> [u8]) {
  @try_guesses(heads, edit batch.verdicts, edit batch.open)
  @search(heads, edit batch)
  if not can_index(@length, @reach) {
    for position in batch.open { batch.verdicts[position] = @measure(sequence(position)) }
  }
}

simd fn Sorter.try_guesses(
  self,
  heads: [Head],
  edit verdicts: List<Verdict>,
  edit open: List<u32>,
) {
  verdicts.truncate(heads.size)
  verdicts.grow_to(heads.size, :unmatched)
  open.clear()
  whole = heads.size - heads.size % lanes
  for first in 0..whole by lanes {
    var tags = Tags {}, reads = Reads {}
    for k in 0..lanes {
      guess = @forms.guess(heads[first + k])
      reads.put(k, heads[first + k])
      tags.put(k, @tags[guess])
      verdicts[first + k] = :sample(guess)
    }

    var wrong = ~within(tags, @length, reads, @sure_depth)
    while wrong != 0 {
      open.push(u32(first + wrong.trailing_zeros()))
      wrong &= wrong - 1
    }
  }

  for position in whole..heads.size { open.push(u32(position)) }
  for position in open { verdicts[position] = :unmatched }
}

fn Sorter.search(self, heads: [Head], edit batch: Batch) {
  // A guess is usually wrong because of an early edit, so the later pieces go first.
  for piece in reverse @sure {
    batch.search(heads, piece)
    batch.settle()
  }

  // No open read has a nearer tag, so all that one index finds for it are equally near.
  for index in @rescues {
    for piece in index { batch.search(heads, piece) }
    batch.settle()
  }
}

fn Batch.search(edit self, heads: [Head], piece: Piece) {
  piece.search(heads, @open, edit @probes, (position, sample) => {
    @verdicts[position] = @verdicts[position].with_nearest(sample)
  })
}

// Closes the reads for which a tag has been found. It's `retain` without a branch.
fn Batch.settle(edit self) {
  var kept: Size = 0
  for index in 0..@open.size {
    position = @open[index]
    @open[kept] = position
    kept += Int(@verdicts[position] is :unmatched)
  }

  @open.truncate(kept)
}

// The plain way, which is right for any read.
fn Sorter.measure(self, sequence: [u8]) -> Verdict {
  judge(@panel.distances(sequence.first_items(@length + @reach)), @reach)
}
