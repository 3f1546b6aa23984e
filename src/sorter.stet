// Decides which sample each of a batch of reads belongs to, in three stages: a guess, a search and
// a measurement. Each settles most of the reads that it's given, and leaves the rest *open* for the
// next, which is slower. They give the same answers.
part stages/guess, stages/search, stages/measure
part proofs/sorter, proofs/guess, proofs/search, proofs/measure

import ./band { Depth, Reads, Tags, lanes, max_depth, within }
import ./distance { Slip, damaged, distance }
import ./dna { capitals }
import ./forms { Forms }
import ./head { Head, stands_for_its_read }
import ./matcher { Matcher, front_is_enough, some_piece_leads_to }
import ./nearest { right_bin }
import ./panel { Panel }
import ./parsed { Parsed }
import ./pieces { Match, Piece, Probe }
import ./reads { Read }
import ./rules { Edits, max_length }
import ./tag_set { TagSet, are_separated }
import ./verdict { Bin, Verdict, ambiguous_bin, first_sample_bin, judge, unmatched_bin, wins }

pub type Sorter {
  matcher: Matcher,
  tables: List<Forms>,
  promised_depth: Depth,  // A tag this near is within the promise, so every other is further away.
  promised_index: List<Piece>,
  rescue_indexes: List<List<Piece>>,  // Each goes one edit further than the last.
  pub readonly reach: Reach,
}
  claim are_separated(@tags(), @promised_depth) and @has_its_indexes()

pub spec fn Sorter.tags(self) -> [List<u8>] { @matcher.tags }

pub spec fn Sorter.bin_for(self, sequence: [u8]) -> Int {
  right_bin(@tags(), @reach, capitals(sequence))
}

pub spec fn Sorter.bins_for(self, reads: [Read]) -> [Int] {
  reads.map(each => @bin_for(each.letters))
}

// The most edits that an assigned read may have: the promised ones and the rescued ones.
type Reach = Int where 0 <= it <= 2 * max_length

// `rescue` is how many edits to allow beyond the promised ones.
pub fn Sorter.new(set: TagSet, rescue: Edits, budget: Int = forms.default_budget) -> Sorter {
  require set.size() > 0
  claim result.tags() == set.tags and result.reach == set.rules.edits + rescue

  matcher = Matcher.new(set)
  reach = set.rules.edits + rescue
  promised_depth = min(set.rules.edits, max_depth)
  var rescue_indexes = List<List<Piece>>()
  if reach <= max_depth {
    for depth in promised_depth + 1..reach + 1 {
      invariant rescue_indexes.size == depth - promised_depth - 1

      rescue_indexes.push(matcher.index(depth))
    }
  }

  promised_index = matcher.index(promised_depth)
  tables = forms.tables(matcher.tag_heads, set.rules, budget)
  Sorter { matcher, tables, promised_depth, promised_index, rescue_indexes, reach }
}

// The promise, for the sorter that's made from any set. `sort` gives each read its `bin_for`.
pub proof fn promised_read_reaches_its_sample(
  set: TagSet,
  rescue: Edits,
  budget: Int,
  sample: Size,
  slips: [Slip],
  tail: [u8],
) {
  require sample < set.tags.size, slips.size <= set.rules.edits
  claim if Sorter.new(set, rescue, budget) returns sorter {
    sorter.bin_for(damaged(set.tags[sample], slips) + tail) == first_sample_bin + sample
  }

  nearest.promise_is_kept(set.tags, set.rules.edits, set.rules.edits + rescue, sample, slips, tail)
}

pub fn Sorter.sample_count(self) -> Size {
  claim result == @tags().size

  @matcher.tag_heads.size
}

// Some reads' verdicts. The private lists are scratch space, so use one batch many times.
pub type Batch {
  pub readonly bins: List<Bin> = [],
  pub readonly unassigned: List<u32> = [],  // The positions of the reads that go to no sample.
  open: List<u32> = [],                     // Those of the reads that aren't settled yet.
  unguessed: List<u32> = [],                // Those of the reads that the first stage left open.
  trials: List<Trial> = [],
  probes: List<Probe> = [],
  matches: List<Match> = [],
}

pub fn Batch.new() -> Batch { Batch {} }

// Gives a verdict to each of the reads.
pub fn Sorter.sort(self, parsed: Parsed, edit batch: Batch) {
  spec wanted = @bins_for(parsed.reads())
  claim batch.bins == wanted and parsed.heads.size <= u32.max_value()
  claim batch.unassigned == positions_below(batch.bins, first_sample_bin, parsed.heads.size)

  // Measuring a read against every tag is slow. If the index can hold the reach, that's never done.
  claim if @reach <= max_depth { Panel.distances never called }

  @guess_by_tables(parsed, edit batch)

  // The guesses assign most reads. Noting the others saves going through them all again at the end.
  batch.unguessed.clear()
  batch.unguessed.extend(batch.open)
  spec guessed = batch.bins

  @search_indexes(parsed, edit batch)
  if @reach > max_depth { @measure_open_reads(parsed, edit batch) }

  prove every at in 0..parsed.heads.size { batch.bins[at] == wanted[at] }
  proof narrowing(guessed, ambiguous_bin, batch.bins, first_sample_bin, parsed.heads.size)
  retain_below(edit batch.unguessed, batch.bins, first_sample_bin)
  swap(edit batch.unassigned, edit batch.unguessed)
}

// Closes the reads for which a tag has been found.
inline fn Batch.settle(edit self) { retain_below(edit @open, @bins, ambiguous_bin) }

// Leaves the positions whose bins are below the limit. It's `retain` without a branch.
fn retain_below(edit positions: List<u32>, bins: [Bin], limit: Bin) {
  claim positions == those_below(old positions, bins, limit)

  var count: Size = 0
  for index in 0..positions.size {
    position = positions[index]
    positions[count] = position
    count += Int(bins[position] < limit)
  }

  positions.truncate(count)
}

// The positions below `count` whose bins are below the limit, in order.
pub spec fn positions_below(bins: [Bin], limit: Bin, count: Int) -> [u32] {
  opaque

  require 0 <= count <= bins.size, count <= u32.max_value()
  claim every position in result { position < count and bins[position] < limit }
  claim every at in 0..count {
    if bins[at] < limit { result.has(u32(at)) }
  }

  if count == 0 { return [] }
  earlier = positions_below(bins, limit, count - 1)
  if bins[count - 1] < limit { earlier + [u32(count - 1)] } else { earlier }
}
