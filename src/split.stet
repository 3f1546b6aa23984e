// Sorts reads as `stream` does, and also gathers the text of each row's file.
import io
import parallel
import ./counts { Counts }
import ./cut { right_cut }
import ./feed { Feed, Next }
import ./folder
import ./pairs { BadMate, are_paired }
import ./parsed { Parsed }
import ./reads { Read, reads_from }
import ./rewrite { rewritten }
import ./sorter { Batch, Sorter }
import ./spool { Spool }
import ./tally { BadRead, Sorted, sorting_goes_in_parts, unassigned_among }
import ./verdict { Bin, first_sample_bin }

// How many letters and qualities a read loses.
spec fn cut_for(sorter: Sorter, letters: [u8]) -> Int {
  bin = sorter.bin_for(letters)
  if bin < first_sample_bin { 0 } else { right_cut(sorter.tags()[bin - first_sample_bin], letters) }
}

// What a row's file of reads has to hold.
spec fn reads_file(sorter: Sorter, reads: [Read], row: Int) -> [u8] {
  reads.flat_map(each => if sorter.bin_for(each.letters) == row {
    rewritten(each.text, cut_for(sorter, each.letters))
  } else {
    []
  })
}

// What a row's file of mates has to hold, where `bins` are the rows of their reads.
spec fn mates_file(bins: [Int], mates: [Read], row: Int) -> [u8] {
  decreases mates.size

  last = mates.size - 1
  if last < 0 or bins.size != mates.size { return [] }
  mates_file(bins[..last], mates[..last], row)
    + if bins[last] == row { rewritten(mates[last].text, 0) } else { [] }
}

// There's a mate for each of the reads, which is filed once, whole, in its read's row.
spec fn has_mates(spool: Spool, bins: [Int], mates: [Read]) -> Bool {
  mates.size == bins.size and every row, text in spool.rows { text == mates_file(bins, mates, row) }
}

// What the reads so far have come to. `unassigned` is all that was passed to `add_unassigned`.
pub data Split { counts: Counts, spool: Spool, unassigned: ProofOnly<List<u8>> = proof_only([]) }

// Each read is counted once and filed once, in the same row, and is passed on if it's unassigned.
spec fn Split.is_of(self, sorter: Sorter, reads: [Read]) -> Bool {
  row_count = first_sample_bin + sorter.tags().size
  @counts.by_bin.size == row_count
    and (every row, count in @counts.by_bin {
      count == sorter.bins_for(reads).count(bin => bin == row)
    })
    and @spool.rows.size == row_count
    and (every row, text in @spool.rows { text == reads_file(sorter, reads, row) })
    and @unassigned == unassigned_among(sorter, reads)
}

fn Split.new(sorter: Sorter, place: Path) -> Split {
  claim if succeeds { result.is_of(sorter, []) }

  samples = sorter.sample_count()
  Split { counts: Counts.new(samples), spool: folder.spool_for(place, samples) }
}

pub fn sort_reads(
  sorter: Sorter,
  tags: [List<u8>],
  edit reads: Feed,
  place: Path,
  add_unassigned: fn([u8]) fails io.Error,
) -> Split {
  spec name = old reads.input.name
  proved require tags == sorter.tags() and reads.is_new()
  claim every contents: List<u8> {
    if succeeds and io.holds(name, contents) { result.is_of(sorter, reads_from(contents, 0)) }
  }

  var split = Split.new(sorter, place)
  loop {
    // The split has just the reads that were taken, and the feed has all the others.
    invariant reads.input.name == name and split.is_of(sorter, reads.taken)
    invariant every contents: List<u8> {
      if io.holds(name, contents) { reads.is_reading(contents) }
    }

    reads.refill()
    if reads.count() > 0 {
      _ = split.add(sorter, tags, reads, reads.count(), add_unassigned)
      reads.advance(reads.count())
      continue
    }

    match reads.next {
      :unread => {}
      :end => return split
      :bad(fault) => fail BadRead { number: split.counts.total + 1, fault }
    }
  }
}

// Also returns the text of each row's mates.
pub fn sort_pairs(
  sorter: Sorter,
  tags: [List<u8>],
  edit reads: Feed,
  edit mates: Feed,
  place: Path,
  add_unassigned: fn([u8]) fails io.Error,
) -> (Split, Spool) {
  spec name = old reads.input.name
  spec mates_name = old mates.input.name
  proved require tags == sorter.tags() and reads.is_new() and mates.is_new()
  claim if succeeds { result.1.rows.size == result.0.spool.rows.size }
  claim every first: List<u8>, second: List<u8> {
    if succeeds and io.holds(name, first) and io.holds(mates_name, second) {
      result.0.is_of(sorter, reads_from(first, 0))
        and has_mates(result.1, sorter.bins_for(reads_from(first, 0)), reads_from(second, 0))
        and are_paired(reads_from(first, 0), reads_from(second, 0))
    }
  }

  var split = Split.new(sorter, place), mates_spool = folder.spool_for(place, tags.size)
  loop {
    invariant reads.input.name == name and split.is_of(sorter, reads.taken)
    invariant mates.input.name == mates_name and mates_spool.rows.size == split.spool.rows.size
    invariant has_mates(mates_spool, sorter.bins_for(reads.taken), mates.taken)
    invariant are_paired(reads.taken, mates.taken)
    invariant every contents: List<u8> {
      if io.holds(name, contents) { reads.is_reading(contents) }
    }

    invariant every contents: List<u8> {
      if io.holds(mates_name, contents) { mates.is_reading(contents) }
    }

    reads.refill()
    mates.refill()
    (count, number) = (min(reads.count(), mates.count()), split.counts.total + 1)
    if count > 0 {
      check_names(reads.first(count), mates.first(count), number)
      bins = split.add(sorter, tags, reads, count, add_unassigned)
      file_mates(edit mates_spool, mates, bins, proof_only(sorter.bins_for(reads.taken)))
      reads.advance(count)
      mates.advance(count)
    } else if have_both_ended(reads.obstacle(), mates.obstacle(), number) {
      return (split, mates_spool)
    }
  }
}

// Decides why the pair with this number isn't ready. It waits to hear from both inputs, so that the
// answer doesn't depend on which is faster.
fn have_both_ended(reads: Next?, mates: Next?, number: Int) -> Bool {
  claim if succeeds { result == (reads is some(:end) and mates is some(:end)) }

  match (reads, mates) {
    (_, some(:bad(fault))) => fail BadMate { number, flaw: :bad_record(fault) }
    (some(:unread), _) | (_, some(:unread)) | (none, none) => false
    (some(:bad(fault)), _) => fail BadRead { number, fault }
    (some(:end), some(:end)) => true
    (some(:end), none) => fail BadMate { number, flaw: :no_read }
    (none, some(:end)) => fail BadMate { number, flaw: :missing }
  }
}

fn check_names(reads: Parsed, mates: Parsed, first_number: Int) {
  proved require reads.size() == mates.size()
  claim if succeeds { are_paired(reads.reads(), mates.reads()) }

  for at in 0..reads.size() {
    if pairs.name(reads.text(at)) != pairs.name(mates.text(at)) {
      fail BadMate { number: first_number + at, flaw: :other_name }
    }
  }
}

// Sorts the first of the reads that are ready, and returns their rows.
fn Split.add(
  edit self,
  sorter: Sorter,
  tags: [List<u8>],
  reads: Feed,
  count: Size,
  add_unassigned: fn([u8]) fails io.Error,
) -> List<Bin> {
  proved require count <= reads.count() and tags == sorter.tags()
  proved require @is_of(sorter, reads.taken)
  spec added = reads.reads()[..count]
  claim if succeeds {
    @is_of(sorter, reads.taken + added) and result == sorter.bins_for(added)
  }

  parsed = reads.first(count)
  var sorted = Sorted {}, batch = Batch.new()
  sorted.add(sorter, parsed, edit batch)
  tally.count(edit @counts, sorted.bins)
  file_reads(edit @spool, sorter, tags, parsed, sorted.bins)
  add_unassigned(sorted.unassigned)
  @unassigned = proof_only(@unassigned + sorted.unassigned)
  sorted.bins
}

fn file_reads(edit spool: Spool, _sorter: Sorter, tags: [List<u8>], parsed: Parsed, bins: [Bin]) {
  spec added = parsed.reads()
  proved require tags == _sorter.tags() and bins == _sorter.bins_for(added)
  claim if succeeds {
    spool.rows.size == (old spool.rows).size and every row, before in old spool.rows {
      spool.rows[row] == before + reads_file(_sorter, added, row)
    }
  }

  cuts = parallel.filled_by(bins.size, at => cut_size(tags, bins[at], parsed.letters(at)))
  var record = List<u8>()
  for at, bin in bins {
    invariant spool.rows.size == (old spool.rows).size and every row, before in old spool.rows {
      spool.rows[row] == before + reads_file(_sorter, added[..at], row)
    }

    record.clear()
    rewrite.add(edit record, parsed.text(at), cuts[at])
    spool.add(bin, record)
  }
}

fn cut_size(tags: [List<u8>], bin: Bin, letters: [u8]) -> Size {
  if bin < first_sample_bin { 0 } else { cut.size(tags[bin - first_sample_bin], letters) }
}

// `earlier` are the rows of the mates that are already filed.
fn file_mates(edit spool: Spool, mates: Feed, bins: [Bin], earlier: ProofOnly<List<Int>>) {
  spec rows = bins.map(bin => Int(bin))
  proved require bins.size <= mates.count() and has_mates(spool, earlier, mates.taken)
  claim if succeeds {
    spool.rows.size == (old spool.rows).size
      and has_mates(spool, earlier + rows, mates.taken + mates.reads()[..bins.size])
  }

  parsed = mates.first(bins.size)
  var record = List<u8>()
  for at, bin in bins {
    invariant has_mates(spool, earlier + rows[..at], mates.taken + mates.reads()[..at])

    record.clear()
    rewrite.add(edit record, parsed.text(at), 0)
    spool.add(bin, record)
  }
}
