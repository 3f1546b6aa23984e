// The second stage: the indexes find any tag within the promise, then those at each rescued edit.
part of sorter

// Settles each open read that has a tag within the deepest index.
fn Sorter.search_indexes(self, parsed: Parsed, edit batch: Batch) {
  proved require @are_open_or_promised(batch.bins, batch.open, parsed)
  claim @has_searched(batch.bins, batch.open, parsed, @indexed_depth())
  claim batch.unguessed == old batch.unguessed

  @search_within_promise(parsed, edit batch)
  @search_rescues(parsed, edit batch)
}

// The first tag that's found is the only one, so it settles its read at once.
fn Sorter.search_within_promise(self, parsed: Parsed, edit batch: Batch) {
  proved require @are_open_or_promised(batch.bins, batch.open, parsed)
  claim @has_searched(batch.bins, batch.open, parsed, @promised_depth)
  claim batch.unguessed == old batch.unguessed

  // A guess is usually wrong because of an early edit, so the later pieces go first.
  for _at, piece in reverse @promised_index {
    invariant @are_open_or_promised(batch.bins, batch.open, parsed)
    invariant every at, bin in batch.bins { @has_tried(@promised_index[_at..], bin, parsed, at) }

    spec before = batch.bins
    @search_piece(piece, parsed, edit batch)
    prove every at, bin in batch.bins {
      @is_open_or_promised(bin, parsed.sequence(at))
        and @has_tried(@promised_index[_at..], bin, parsed, at)
    } by {
      one_promised_piece(self, _at, before[at], bin, parsed, at)
    }

    proof narrowing(before, ambiguous_bin, batch.bins, ambiguous_bin, parsed.heads.size)
    batch.settle()
  }

  prove every at, bin in batch.bins {
    @is_final_or_beyond(bin, parsed.sequence(at), @promised_depth)
  } by {
    all_promised_pieces(self, bin, parsed, at)
  }
}

// No open read has a nearer tag, so all that one index finds for it are equally near.
fn Sorter.search_rescues(self, parsed: Parsed, edit batch: Batch) {
  proved require @has_searched(batch.bins, batch.open, parsed, @promised_depth)
  claim @has_searched(batch.bins, batch.open, parsed, @indexed_depth())
  claim batch.unguessed == old batch.unguessed

  for _extra, index in @rescue_indexes {
    invariant @has_searched(batch.bins, batch.open, parsed, @promised_depth + _extra)

    spec (before, depth) = (batch.bins, @promised_depth + _extra + 1)
    for _at, piece in index {
      invariant every at, bin in batch.bins {
        if before[at] == unmatched_bin {
          @has_gathered(index[.._at], depth, bin, parsed, at)
        } else {
          bin == before[at]
        }
      }

      @search_piece(piece, parsed, edit batch)
    }

    prove every at, bin in batch.bins { @is_final_or_beyond(bin, parsed.sequence(at), depth) } by {
      if before[at] == unmatched_bin { all_rescue_pieces(self, index, depth, bin, parsed, at) }
    }

    proof narrowing(before, ambiguous_bin, batch.bins, ambiguous_bin, parsed.heads.size)
    batch.settle()
  }
}

// Notes the tags that the piece finds for each open read. A second one makes the read ambiguous.
fn Sorter.search_piece(self, piece: Piece, parsed: Parsed, edit batch: Batch) {
  proved require @matcher.owns(piece) and batch.bins.size == parsed.heads.size
  proved require parsed.heads.size <= u32.max_value()
  claim batch.open == old batch.open and batch.bins.size == parsed.heads.size
  claim batch.unguessed == old batch.unguessed
  claim every at, before in old batch.bins {
    if batch.open.has(u32(at)) {
      @is_update(piece, before, batch.bins[at], parsed, at)
    } else {
      batch.bins[at] == before
    }
  }

  var done: Size = 0
  while done < batch.open.size {
    invariant @adds_to_open(piece.depth, batch.open, old batch.bins, batch.bins, parsed)

    // Each read that's been looked up has every near tag that this piece leads to.
    invariant every at in batch.open[..done] {
      at < parsed.heads.size and @has_all_from(piece, piece.depth, batch.bins[at], parsed, at)
    }

    spec (earlier, was_done) = (batch.bins, done)
    done += @matcher.search(
      piece,
      parsed,
      batch.open[done..],
      edit batch.probes,
      edit batch.matches,
    )
    for Match { position, sample } in batch.matches {
      // What an earlier search found isn't undone.
      invariant every at, bin in earlier {
        bin == unmatched_bin or batch.bins[at] == bin or batch.bins[at] == ambiguous_bin
      }

      bin = first_sample_bin + sample
      is_alone = batch.bins[position] == unmatched_bin or batch.bins[position] == bin
      proof one_match(
        self,
        piece.depth,
        (old batch.bins)[position],
        batch.bins[position],
        sample,
        parsed.sequence(position),
      )
      batch.bins[position] = if is_alone { bin } else { ambiguous_bin }
    }

    prove every at in batch.open[was_done..done] {
      at < parsed.heads.size and @has_all_from(piece, piece.depth, batch.bins[at], parsed, at)
    } by {
      all_matches(self, piece, batch.matches, parsed, at, batch.bins)
    }
  }
}
