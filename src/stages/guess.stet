// The first stage: each table of damaged forms guesses one tag for a read, and that's tested.
part of sorter

// Gives every read a bin, and opens those for which no guess was right.
fn Sorter.guess_by_tables(self, parsed: Parsed, edit batch: Batch) {
  claim @are_open_or_promised(batch.bins, batch.open, parsed)
  claim every at, guess in batch.bins {
    guess == unmatched_bin or (guess >= first_sample_bin and guess == @bin_for(parsed.sequence(at)))
  }

  @guess_all(parsed.heads, edit batch)
  for table in @tables[1..] { @guess_again(parsed.heads, table, edit batch) }

  prove every at, guess in batch.bins {
    @is_open_or_promised(guess, parsed.sequence(at))
      and (guess == unmatched_bin or guess == @bin_for(parsed.sequence(at)))
  } by {
    good_guess_is_promised(self, guess, parsed.heads[at], parsed.sequence(at))
    promised_bin_is_final(self, guess, parsed.sequence(at))
  }
}

// Opens the reads that the first table doesn't settle.
fn Sorter.guess_all(self, heads: [Head], edit batch: Batch) {
  claim @has_guessed(batch.bins, batch.open, heads)

  rows = @guess(@tables[0], heads.size, edit batch.trials, position => heads[position])
  batch.bins.clear()
  for _row, trial in batch.trials[..rows] {
    invariant batch.bins.size == _row * lanes
    invariant every at, bin in batch.bins { @is_good_guess(bin, heads[at]) }

    batch.bins.extend(trial.bins)
  }

  batch.bins.grow_to(heads.size, unmatched_bin)

  var count: Size = 0
  batch.open.grow_to(heads.size, 0)
  for position in u32(0)..u32(heads.size) {
    invariant batch.open[..count] == positions_below(batch.bins, ambiguous_bin, position)

    batch.open[count] = position
    count += Int(batch.bins[position] == unmatched_bin)
  }

  batch.open.truncate(count)
}

fn Sorter.guess_again(self, heads: [Head], table: Forms, edit batch: Batch) {
  proved require @has_guessed(batch.bins, batch.open, heads)
  claim @has_guessed(batch.bins, batch.open, heads)

  rows = @guess(table, batch.open.size, edit batch.trials, index => heads[batch.open[index]])
  for row, trial in batch.trials[..rows] {
    invariant @has_only_gained(batch.bins, old batch.bins, heads)

    for lane, position in batch.open.chunk(row, lanes) { batch.bins[position] = trial.bins[lane] }
  }

  proof narrowing(old batch.bins, ambiguous_bin, batch.bins, ambiguous_bin, heads.size)
  batch.settle()
}

// Sixteen reads, and a guess for each.
data Trial { reads: Reads = Reads {}, tags: Tags = Tags {}, bins: [Bin; lanes] = [0; lanes] }

// Fills and tests some trials, and returns how many. The few reads that are left over get no guess.
inline fn Sorter.guess(
  self,
  table: Forms,
  count: Size,
  edit trials: List<Trial>,
  head_at: fn(Int) -> Head,
) -> Size {
  claim result == count / lanes and result <= trials.size
  claim every row in 0..result {
    every lane in 0..lanes {
      @is_good_guess(trials[row].bins[lane], head_at(row * lanes + lane))
    }
  }

  rows = count / lanes
  trials.grow_to(rows, Trial {})
  for row, edit trial in trials[..rows] {
    invariant every done in 0..row {
      every k in 0..lanes {
        @is_set_up(trials[done], k) and trials[done].reads.head(k) == head_at(done * lanes + k)
      }
    }

    for lane in 0..lanes {
      invariant every k in 0..lane {
        @is_set_up(trial, k) and trial.reads.head(k) == head_at(row * lanes + k)
      }

      head = head_at(row * lanes + lane)
      sample = table.guess(head)
      trial.reads.put(lane, head)
      trial.tags.put(lane, @matcher.tag_heads[sample])
      trial.bins[lane] = first_sample_bin + sample
    }
  }

  @reject_wrong_guesses(edit trials[..rows])
  rows
}

simd fn Sorter.reject_wrong_guesses(self, edit trials: [Trial]) {
  proved require every trial in trials {
    every k in 0..lanes { @is_set_up(trial, k) }
  }

  claim every row, trial in trials {
    every k in 0..lanes {
      @is_good_guess(trial.bins[k], (old trials)[row].reads.head(k))
    }
  }

  for _row, edit trial in trials {
    invariant trials[_row..] == (old trials)[_row..]

    near = u32(within(:distance, trial.tags, @matcher.length, trial.reads, @promised_depth))
    spec tried = trial

    for k in 0..lanes {
      invariant every lane in 0..k { @is_good_guess(trial.bins[lane], tried.reads.head(lane)) }

      trial.bins[k] = if near & (u32(1) << k) != 0 { trial.bins[k] } else { unmatched_bin }
    }
  }
}
