// Sorts a FASTQ file on all cores, each of which reads its own sections of it.
//
// Only the records before a section can show where its first one begins, since a line of qualities
// may look like a header. So a core guesses, and the guess is checked when the results are added up
// in order. A section that didn't begin where the last one ended is sorted again.
import cores
import io
import ./counts { Counts }
import ./fastq { Fault, Records }
import ./sorter { Batch, Sorter }
import ./tally { BadRead, Sorted }

type Bytes = Size where it > 0

pub data Sizes {
  section: Bytes = 1 << 20,
  piece: Bytes = 1 << 17,    // It's read this much at a time, which stays in the core's cache.
  overrun: Bytes = 1 << 11,  // This much past its end is usually enough to finish its last record.
}

// Everything before the offset `at` has been counted.
data Progress { counts: Counts, written: Size = 0, at: Size = 0 }

// Anything that's added to the file meanwhile is left out.
pub fn sort(
  sorter: Sorter,
  file: io.File,
  unassigned: read io.File?,
  sizes: Sizes = Sizes {},
) -> Counts {
  size = file.size()
  (finished, _) = cores.fold_stream(
    0,
    (edit from) => if from < size { replace(edit from, from + sizes.section) } else { none },
    :in_order,
    Progress { counts: Counts.new(sorter.sample_count()) },
    from => {
      bounds = Bounds { from, stop: min(from + sizes.section, size), file_end: size }
      sort_section(sorter, file, bounds, is_guess: from > 0, sizes)
    },
    (edit progress, take section) => {
      if section.start == progress.at { return progress.add(section, unassigned) }
      bounds = Bounds { from: progress.at, stop: section.stop, file_end: size }
      progress.add(sort_section(sorter, file, bounds, is_guess: false, sizes), unassigned)
    },
  )

  finished.counts
}

fn Progress.add(edit self, section: Section, unassigned: read io.File?) {
  require section.start == @at

  tally.count(edit @counts, section.sorted.bins)
  if section.fault is some(fault) { fail BadRead { number: @counts.total + 1, fault } }
  if unassigned is some(out) { out.write_at(@written, section.sorted.unassigned) }
  @written += section.sorted.unassigned.size
  @at = section.end
}

// A section has the records that begin in from..stop. The last one may end much later.
data Bounds { from: Size, stop: Size, file_end: Size }

// The good records in start..end, and the fault of any that follows them. There's no start if there
// was nothing to guess by.
data Section {
  start: Size?,
  stop: Size,
  end: Size,
  sorted: Sorted = Sorted {},
  fault: Fault? = none,
}

fn sort_section(
  sorter: Sorter,
  file: io.File,
  bounds: Bounds,
  is_guess: Bool,
  sizes: Sizes,
) -> Section {
  Bounds { from, stop, file_end } = bounds
  var section = Section { start: if is_guess { none } else { from }, stop, end: from }
  var buffer = List<u8>(), records = Records {}, batch = Batch.new(), needed: Size = 0
  while section.end < stop and section.fault is none {
    at = section.end
    size = min(max(needed, min(sizes.piece, stop - at) + sizes.overrun), file_end - at)
    buffer.grow_to(size, 0)
    if file.read_at(at, edit buffer[..size]) < size { fail file.error(:busy) }  // It has shrunk.

    skipped = if section.start is none { fastq.guess_start(buffer[..size]) else break } else { 0 }
    if section.start is none { section.start = at + skipped }
    piece = buffer[skipped..size]

    records.clear()
    used = fastq.split(
      piece,
      stop - at - skipped,
      at + size == file_end,
      edit records,
    ) catch fault {
      section.fault = fault
      0
    }

    section.sorted.add(sorter, piece, records.places, records.heads, edit batch)
    section.end = at + skipped + used

    // A record that's longer than a piece doubles the next one, until it fits.
    needed = 2 * (piece.size - used)
  }

  section
}
