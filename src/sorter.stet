// Decides which sample each of a batch of reads belongs to. Each stage settles most of the reads
// that it's given, and leaves the rest to a slower one:
// 1. The tables of damaged forms each guess one tag, and that's tested.
// 2. The index of pieces finds any tag within the promise, and then those at each rescued edit.
// 3. If the reach goes beyond the index, the read is measured against every tag.
part proofs/sorter

import ./band { Depth, Reads, Tags, lanes, max_depth, within }
import ./distance { Slip, damaged, distance }
import ./dna { capitals }
import ./forms { Forms }
import ./head { Head, stands_for_its_read }
import ./matcher { Matcher, front_is_enough, some_piece_leads_to }
import ./nearest { right_bin }
import ./panel { Panel }
import ./parsed { Parsed }
import ./pieces { Match, Piece, Probe }
import ./reads { Read }
import ./rules { Edits, max_length }
import ./tag_set { TagSet, are_separated }
import ./verdict { Bin, Verdict, ambiguous_bin, first_sample_bin, judge, unmatched_bin, wins }

pub type Sorter {
  matcher: Matcher,
  tables: List<Forms>,
  promised_depth: Depth,  // A tag this near is within the promise, so every other is further away.
  promised_index: List<Piece>,
  rescue_indexes: List<List<Piece>>,  // Each goes one edit further than the last.
  pub readonly reach: Reach,
}
  claim are_separated(@tags(), @promised_depth) and @has_its_indexes()

pub spec fn Sorter.tags(self) -> [List<u8>] { @matcher.tags }

pub spec fn Sorter.bin_for(self, sequence: [u8]) -> Int {
  right_bin(@tags(), @reach, capitals(sequence))
}

pub spec fn Sorter.bins_for(self, reads: [Read]) -> [Int] {
  reads.map(each => @bin_for(each.letters))
}

// The most edits that an assigned read may have: the promised ones and the rescued ones.
type Reach = Int where 0 <= it <= 2 * max_length

// `rescue` is how many edits to allow beyond the promised ones.
pub fn Sorter.new(set: TagSet, rescue: Edits, budget: Int = forms.default_budget) -> Sorter {
  require set.size() > 0
  claim result.tags() == set.tags and result.reach == set.rules.edits + rescue

  matcher = Matcher.new(set)
  reach = set.rules.edits + rescue
  promised_depth = min(set.rules.edits, max_depth)
  var rescue_indexes = List<List<Piece>>()
  if reach <= max_depth {
    for depth in promised_depth + 1..reach + 1 {
      invariant rescue_indexes.size == depth - promised_depth - 1

      rescue_indexes.push(matcher.index(depth))
    }
  }

  promised_index = matcher.index(promised_depth)
  tables = forms.tables(matcher.tag_heads, set.rules, budget)
  Sorter { matcher, tables, promised_depth, promised_index, rescue_indexes, reach }
}

// The promise, for the sorter that's made from any set. `sort` gives each read its `bin_for`.
pub proof fn promised_read_reaches_its_sample(
  set: TagSet,
  rescue: Edits,
  budget: Int,
  sample: Size,
  slips: [Slip],
  tail: [u8],
) {
  require sample < set.tags.size, slips.size <= set.rules.edits
  claim if Sorter.new(set, rescue, budget) returns sorter {
    sorter.bin_for(damaged(set.tags[sample], slips) + tail) == first_sample_bin + sample
  }

  nearest.promise_is_kept(set.tags, set.rules.edits, set.rules.edits + rescue, sample, slips, tail)
}

pub fn Sorter.sample_count(self) -> Size {
  claim result == @tags().size

  @matcher.tag_heads.size
}

// Some reads' verdicts. The private lists are scratch space, so use one batch many times.
pub type Batch {
  pub readonly bins: List<Bin> = [],
  pub readonly unassigned: List<u32> = [],  // The positions of the reads that go to no sample.
  open: List<u32> = [],                     // Those of the reads that aren't settled yet.
  unguessed: List<u32> = [],                // Those of the reads that the first stage left open.
  trials: List<Trial> = [],
  probes: List<Probe> = [],
  matches: List<Match> = [],
}

pub fn Batch.new() -> Batch { Batch {} }

// Gives a verdict to each of the reads.
pub fn Sorter.sort(self, parsed: Parsed, edit batch: Batch) {
  spec wanted = @bins_for(parsed.reads())
  claim batch.bins == wanted and parsed.heads.size <= u32.max_value()
  claim batch.unassigned == positions_below(batch.bins, first_sample_bin, parsed.heads.size)

  // Measuring a read against every tag is slow. If the index can hold the reach, that's never done.
  claim if @reach <= max_depth { Panel.distances never called }

  @guess_by_tables(parsed, edit batch)

  // The guesses assign most reads. Noting the others saves going through them all again at the end.
  batch.unguessed.clear()
  batch.unguessed.extend(batch.open)
  spec guessed = batch.bins

  @search_indexes(parsed, edit batch)
  if @reach > max_depth { @measure_open_reads(parsed, edit batch) }

  prove every at in 0..parsed.heads.size { batch.bins[at] == wanted[at] }
  proof narrowing(guessed, ambiguous_bin, batch.bins, first_sample_bin, parsed.heads.size)
  keep_below(edit batch.unguessed, batch.bins, first_sample_bin)
  swap(edit batch.unassigned, edit batch.unguessed)
}

// Gives every read a bin, and opens those for which no guess was right.
fn Sorter.guess_by_tables(self, parsed: Parsed, edit batch: Batch) {
  claim @are_open_or_promised(batch.bins, batch.open, parsed)
  claim every at, guess in batch.bins {
    guess == unmatched_bin or (guess >= first_sample_bin and guess == @bin_for(parsed.sequence(at)))
  }

  @guess_all(parsed.heads, edit batch)
  for table in @tables[1..] { @guess_again(parsed.heads, table, edit batch) }

  prove every at, guess in batch.bins {
    @is_open_or_promised(guess, parsed.sequence(at))
      and (guess == unmatched_bin or guess == @bin_for(parsed.sequence(at)))
  } by {
    good_guess_is_promised(self, guess, parsed.heads[at], parsed.sequence(at))
    promised_bin_is_final(self, guess, parsed.sequence(at))
  }
}

// Opens the reads that the first table doesn't settle.
fn Sorter.guess_all(self, heads: [Head], edit batch: Batch) {
  claim @has_guessed(batch.bins, batch.open, heads)

  rows = @guess(@tables[0], heads.size, edit batch.trials, position => heads[position])
  batch.bins.clear()
  for _row, trial in batch.trials[..rows] {
    invariant batch.bins.size == _row * lanes
    invariant every at, bin in batch.bins { @is_good_guess(bin, heads[at]) }

    batch.bins.extend(trial.bins)
  }

  batch.bins.grow_to(heads.size, unmatched_bin)

  var count: Size = 0
  batch.open.grow_to(heads.size, 0)
  for position in u32(0)..u32(heads.size) {
    invariant batch.open[..count] == positions_below(batch.bins, ambiguous_bin, position)

    batch.open[count] = position
    count += Int(batch.bins[position] == unmatched_bin)
  }

  batch.open.truncate(count)
}

fn Sorter.guess_again(self, heads: [Head], table: Forms, edit batch: Batch) {
  proved require @has_guessed(batch.bins, batch.open, heads)
  claim @has_guessed(batch.bins, batch.open, heads)

  rows = @guess(table, batch.open.size, edit batch.trials, index => heads[batch.open[index]])
  for row, trial in batch.trials[..rows] {
    invariant @has_only_gained(batch.bins, old batch.bins, heads)

    for lane, position in batch.open.chunk(row, lanes) { batch.bins[position] = trial.bins[lane] }
  }

  proof narrowing(old batch.bins, ambiguous_bin, batch.bins, ambiguous_bin, heads.size)
  batch.settle()
}

// Sixteen reads, and a guess for each.
data Trial { reads: Reads = Reads {}, tags: Tags = Tags {}, bins: [Bin; lanes] = [0; lanes] }

// Fills and tests some trials, and returns how many. The few reads that are left over get no guess.
inline fn Sorter.guess(
  self,
  table: Forms,
  count: Size,
  edit trials: List<Trial>,
  head_at: fn(Int) -> Head,
) -> Size {
  claim result == count / lanes and result <= trials.size
  claim every row in 0..result {
    every lane in 0..lanes {
      @is_good_guess(trials[row].bins[lane], head_at(row * lanes + lane))
    }
  }

  rows = count / lanes
  trials.grow_to(rows, Trial {})
  for row, edit trial in trials[..rows] {
    invariant every done in 0..row {
      every k in 0..lanes {
        @is_set_up(trials[done], k) and trials[done].reads.head(k) == head_at(done * lanes + k)
      }
    }

    for lane in 0..lanes {
      invariant every k in 0..lane {
        @is_set_up(trial, k) and trial.reads.head(k) == head_at(row * lanes + k)
      }

      head = head_at(row * lanes + lane)
      sample = table.guess(head)
      trial.reads.put(lane, head)
      trial.tags.put(lane, @matcher.tag_heads[sample])
      trial.bins[lane] = first_sample_bin + sample
    }
  }

  @reject_wrong_guesses(edit trials[..rows])
  rows
}

simd fn Sorter.reject_wrong_guesses(self, edit trials: [Trial]) {
  proved require every trial in trials {
    every k in 0..lanes { @is_set_up(trial, k) }
  }

  claim every row, trial in trials {
    every k in 0..lanes {
      @is_good_guess(trial.bins[k], (old trials)[row].reads.head(k))
    }
  }

  for _row, edit trial in trials {
    invariant trials[_row..] == (old trials)[_row..]

    near = u32(within(:distance, trial.tags, @matcher.length, trial.reads, @promised_depth))
    spec tried = trial

    for k in 0..lanes {
      invariant every lane in 0..k { @is_good_guess(trial.bins[lane], tried.reads.head(lane)) }

      trial.bins[k] = if near & (u32(1) << k) != 0 { trial.bins[k] } else { unmatched_bin }
    }
  }
}

// Settles each open read that has a tag within the deepest index.
fn Sorter.search_indexes(self, parsed: Parsed, edit batch: Batch) {
  proved require @are_open_or_promised(batch.bins, batch.open, parsed)
  claim @has_searched(batch.bins, batch.open, parsed, @indexed_depth())
  claim batch.unguessed == old batch.unguessed

  @search_within_promise(parsed, edit batch)
  @search_rescues(parsed, edit batch)
}

// The first tag that's found is the only one, so it settles its read at once.
fn Sorter.search_within_promise(self, parsed: Parsed, edit batch: Batch) {
  proved require @are_open_or_promised(batch.bins, batch.open, parsed)
  claim @has_searched(batch.bins, batch.open, parsed, @promised_depth)
  claim batch.unguessed == old batch.unguessed

  // A guess is usually wrong because of an early edit, so the later pieces go first.
  for _at, piece in reverse @promised_index {
    invariant @are_open_or_promised(batch.bins, batch.open, parsed)
    invariant every at, bin in batch.bins { @has_tried(@promised_index[_at..], bin, parsed, at) }

    spec before = batch.bins
    @search_piece(piece, parsed, edit batch)
    prove every at, bin in batch.bins {
      @is_open_or_promised(bin, parsed.sequence(at))
        and @has_tried(@promised_index[_at..], bin, parsed, at)
    } by {
      one_promised_piece(self, _at, before[at], bin, parsed, at)
    }

    proof narrowing(before, ambiguous_bin, batch.bins, ambiguous_bin, parsed.heads.size)
    batch.settle()
  }

  prove every at, bin in batch.bins {
    @is_final_or_beyond(bin, parsed.sequence(at), @promised_depth)
  } by {
    all_promised_pieces(self, bin, parsed, at)
  }
}

// No open read has a nearer tag, so all that one index finds for it are equally near.
fn Sorter.search_rescues(self, parsed: Parsed, edit batch: Batch) {
  proved require @has_searched(batch.bins, batch.open, parsed, @promised_depth)
  claim @has_searched(batch.bins, batch.open, parsed, @indexed_depth())
  claim batch.unguessed == old batch.unguessed

  for _extra, index in @rescue_indexes {
    invariant @has_searched(batch.bins, batch.open, parsed, @promised_depth + _extra)

    spec (before, depth) = (batch.bins, @promised_depth + _extra + 1)
    for _at, piece in index {
      invariant every at, bin in batch.bins {
        if before[at] == unmatched_bin {
          @has_gathered(index[.._at], depth, bin, parsed, at)
        } else {
          bin == before[at]
        }
      }

      @search_piece(piece, parsed, edit batch)
    }

    prove every at, bin in batch.bins { @is_final_or_beyond(bin, parsed.sequence(at), depth) } by {
      if before[at] == unmatched_bin { all_rescue_pieces(self, index, depth, bin, parsed, at) }
    }

    proof narrowing(before, ambiguous_bin, batch.bins, ambiguous_bin, parsed.heads.size)
    batch.settle()
  }
}

// Notes the tags that the piece finds for each open read. A second one makes the read ambiguous.
fn Sorter.search_piece(self, piece: Piece, parsed: Parsed, edit batch: Batch) {
  proved require @matcher.owns(piece) and batch.bins.size == parsed.heads.size
  proved require parsed.heads.size <= u32.max_value()
  claim batch.open == old batch.open and batch.bins.size == parsed.heads.size
  claim batch.unguessed == old batch.unguessed
  claim every at, before in old batch.bins {
    if batch.open.has(u32(at)) {
      @is_update(piece, before, batch.bins[at], parsed, at)
    } else {
      batch.bins[at] == before
    }
  }

  var done: Size = 0
  while done < batch.open.size {
    invariant @adds_to_open(piece.depth, batch.open, old batch.bins, batch.bins, parsed)

    // Each read that's been looked up has every near tag that this piece leads to.
    invariant every at in batch.open[..done] {
      at < parsed.heads.size and @has_all_from(piece, piece.depth, batch.bins[at], parsed, at)
    }

    spec (earlier, was_done) = (batch.bins, done)
    done += @matcher.search(
      piece,
      parsed,
      batch.open[done..],
      edit batch.probes,
      edit batch.matches,
    )
    for Match { position, sample } in batch.matches {
      // What an earlier search found isn't undone.
      invariant every at, bin in earlier {
        bin == unmatched_bin or batch.bins[at] == bin or batch.bins[at] == ambiguous_bin
      }

      bin = first_sample_bin + sample
      is_alone = batch.bins[position] == unmatched_bin or batch.bins[position] == bin
      proof one_match(
        self,
        piece.depth,
        (old batch.bins)[position],
        batch.bins[position],
        sample,
        parsed.sequence(position),
      )
      batch.bins[position] = if is_alone { bin } else { ambiguous_bin }
    }

    prove every at in batch.open[was_done..done] {
      at < parsed.heads.size and @has_all_from(piece, piece.depth, batch.bins[at], parsed, at)
    } by {
      all_matches(self, piece, batch.matches, parsed, at, batch.bins)
    }
  }
}

// Closes the reads for which a tag has been found.
inline fn Batch.settle(edit self) { keep_below(edit @open, @bins, ambiguous_bin) }

// Keeps the positions whose bins are below the limit. It's `retain` without a branch.
fn keep_below(edit positions: List<u32>, bins: [Bin], limit: Bin) {
  claim positions == those_below(old positions, bins, limit)

  var kept: Size = 0
  for index in 0..positions.size {
    position = positions[index]
    positions[kept] = position
    kept += Int(bins[position] < limit)
  }

  positions.truncate(kept)
}

// The positions below `count` whose bins are below the limit, in order.
pub spec fn positions_below(bins: [Bin], limit: Bin, count: Int) -> [u32] {
  opaque

  require 0 <= count <= bins.size, count <= u32.max_value()
  claim every position in result { position < count and bins[position] < limit }
  claim every at in 0..count {
    if bins[at] < limit { result.has(u32(at)) }
  }

  if count == 0 { return [] }
  earlier = positions_below(bins, limit, count - 1)
  if bins[count - 1] < limit { earlier + [u32(count - 1)] } else { earlier }
}

fn Sorter.measure_open_reads(self, parsed: Parsed, edit batch: Batch) {
  proved require @has_searched(batch.bins, batch.open, parsed, @indexed_depth())
  claim batch.bins.size == parsed.heads.size and batch.unguessed == old batch.unguessed
  claim every at, bin in batch.bins { bin == @bin_for(parsed.sequence(at)) }

  for _at, position in batch.open {
    invariant every at, bin in old batch.bins { bin == unmatched_bin or batch.bins[at] == bin }
    invariant every done in batch.open[.._at] {
      batch.bins[done] == @bin_for(parsed.sequence(done))
    }

    batch.bins[position] = @measure(parsed.letters(position)).bin()
  }
}

// The plain way, which is right for any read.
fn Sorter.measure(self, sequence: [u8]) -> Verdict {
  claim is_bin_of(result, @bin_for(sequence))

  front = sequence.first_items(@matcher.length + @reach)
  distances = @matcher.panel.distances(front)
  proof front_settles_its_read(self, front, sequence)
  result = judge(distances, @reach)
  proof judge_is_right(@tags(), @reach, capitals(front), distances, result)
  result
}
