// Decides which sample each of a batch of reads belongs to. Each stage settles most of the reads
// that it's given, and leaves the rest to a slower one:
// 1. The tables of damaged forms each guess one tag, and that's tested.
// 2. The index of pieces finds any tag within the promise, and then those at each rescued edit.
// 3. If the reach goes beyond the index, the read is measured against every tag.
import ./band { Depth, Reads, Tags, lanes, max_depth, within }
import ./forms { Forms }
import ./head { Head, head_size }
import ./panel { Panel }
import ./pieces { Match, Piece, Probe }
import ./rules { Edits, Length, max_length }
import ./tag_set { TagSet }
import ./verdict { Bin, Verdict, ambiguous_bin, first_sample_bin, judge, unmatched_bin }

pub type Sorter {
  length: Length,
  tags: List<Head>,
  tables: List<Forms>,
  sure_depth: Depth,  // A tag this near is within the promise, so every other is further away.
  sure: List<Piece>,
  rescues: List<List<Piece>>,  // Each of these indexes goes one edit further than the last.
  panel: Panel,
  reach: Reach,
}

// The most edits that an assigned read may have: the promised ones and the rescued ones.
type Reach = Int where 0 <= it <= 2 * max_length

// `rescue` is how many edits to allow beyond the promised ones.
pub fn Sorter.new(set: TagSet, rescue: Edits, budget: Int = forms.default_budget) -> Sorter {
  require set.size() > 0

  length = set.rules.length
  tags = set.tags.map(tag => Head.of(tag))
  reach = set.rules.edits + rescue
  sure_depth = min(set.rules.edits, max_depth)
  var rescues = List<List<Piece>>()
  if can_index(length, reach) {
    for depth in sure_depth + 1..=reach { rescues.push(pieces.index(tags, length, depth)) }
  }

  sure = pieces.index(tags, length, sure_depth)
  tables = forms.tables(tags, set.rules, budget)
  Sorter { length, tags, tables, sure_depth, sure, rescues, panel: set.panel, reach }
}

pub fn Sorter.sample_count(self) -> Size { @tags.size }

// Whether a band can hold this many edits, and a head can hold a tag with that many insertions.
fn can_index(length: Length, reach: Size) -> Bool {
  reach <= max_depth and length + reach <= head_size
}

// Some reads' verdicts. The private lists are scratch space, so use one batch many times.
pub type Batch {
  pub readonly bins: List<Bin> = [],
  pub readonly unassigned: List<u32> = [],  // The positions of the reads that go to no sample.
  open: List<u32> = [],                     // Those of the reads that aren't settled yet.
  trials: List<Trial> = [],
  probes: List<Probe> = [],
  matches: List<Match> = [],
}

pub fn Batch.new() -> Batch { Batch {} }

// Gives each head a verdict. `sequence` returns the read that a head is from.
pub inline fn Sorter.sort(self, heads: [Head], edit batch: Batch, sequence: fn(Int) -> [u8]) {
  @guess_all(heads, edit batch)
  for table in @tables[1..] { @guess_again(heads, table, edit batch) }

  batch.unassigned.clear()
  batch.unassigned.extend(batch.open)
  @search(heads, edit batch)
  if not can_index(@length, @reach) {
    for position in batch.open { batch.bins[position] = @measure(sequence(position)).bin() }
  }

  keep_below(edit batch.unassigned, batch.bins, first_sample_bin)
}

// Opens the reads that the first table doesn't settle.
fn Sorter.guess_all(self, heads: [Head], edit batch: Batch) {
  claim batch.bins.size == heads.size

  rows = @guess(@tables[0], heads.size, edit batch.trials, position => heads[position])
  batch.bins.clear()
  for trial in batch.trials[..rows] { batch.bins.extend(trial.bins) }
  batch.bins.grow_to(heads.size, unmatched_bin)

  var count: Size = 0
  batch.open.grow_to(heads.size, 0)
  for position in u32(0)..u32(heads.size) {
    batch.open[count] = position
    count += Int(batch.bins[position] == unmatched_bin)
  }

  batch.open.truncate(count)
}

fn Sorter.guess_again(self, heads: [Head], table: Forms, edit batch: Batch) {
  rows = @guess(table, batch.open.size, edit batch.trials, index => heads[batch.open[index]])
  for row, trial in batch.trials[..rows] {
    for lane, position in batch.open.chunk(row, lanes) { batch.bins[position] = trial.bins[lane] }
  }

  batch.settle()
}

// Sixteen reads, and a guess for each.
data Trial { reads: Reads = Reads {}, tags: Tags = Tags {}, bins: [Bin; lanes] = [0; lanes] }

// Fills and tests some trials, and returns how many. The few reads that are left over get no guess.
inline fn Sorter.guess(
  self,
  table: Forms,
  count: Size,
  edit trials: List<Trial>,
  head_at: fn(Int) -> Head,
) -> Size {
  rows = count / lanes
  trials.grow_to(rows, Trial {})
  for row, edit trial in trials[..rows] {
    for lane in 0..lanes {
      head = head_at(row * lanes + lane)
      sample = table.guess(head)
      trial.reads.put(lane, head)
      trial.tags.put(lane, @tags[sample])
      trial.bins[lane] = first_sample_bin + sample
    }
  }

  @reject_wrong_guesses(edit trials[..rows])
  rows
}

simd fn Sorter.reject_wrong_guesses(self, edit trials: [Trial]) {
  for edit trial in trials {
    near = u32(within(:distance, trial.tags, @length, trial.reads, @sure_depth))
    for k in 0..lanes {
      trial.bins[k] = if near & (u32(1) << k) != 0 { trial.bins[k] } else { unmatched_bin }
    }
  }
}

fn Sorter.search(self, heads: [Head], edit batch: Batch) {
  // A guess is usually wrong because of an early edit, so the later pieces go first.
  for piece in reverse @sure {
    batch.search(heads, piece)
    batch.settle()
  }

  // No open read has a nearer tag, so all that one index finds for it are equally near.
  for index in @rescues {
    for piece in index { batch.search(heads, piece) }
    batch.settle()
  }
}

fn Batch.search(edit self, heads: [Head], piece: Piece) {
  piece.search(heads, @open, edit @probes, edit @matches)
  for Match { position, sample } in @matches {
    bin = first_sample_bin + sample
    is_alone = @bins[position] == unmatched_bin or @bins[position] == bin
    @bins[position] = if is_alone { bin } else { ambiguous_bin }
  }
}

// Closes the reads for which a tag has been found.
fn Batch.settle(edit self) { keep_below(edit @open, @bins, ambiguous_bin) }

// Keeps the positions whose bins are below the limit. It's `retain` without a branch.
fn keep_below(edit positions: List<u32>, bins: [Bin], limit: Bin) {
  var kept: Size = 0
  for index in 0..positions.size {
    position = positions[index]
    positions[kept] = position
    kept += Int(bins[position] < limit)
  }

  positions.truncate(kept)
}

// The plain way, which is right for any read.
fn Sorter.measure(self, sequence: [u8]) -> Verdict {
  judge(@panel.distances(sequence.first_items(@length + @reach)), @reach)
}
