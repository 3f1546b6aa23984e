// Sorts a FASTQ file on all cores. Each reads, sorts, counts and writes its own sections of it,
// with buffers that it reuses. They share only a ledger that says when a section's work stands.
part proofs/sections

import cores
import io
import tasks
import ./counts { Counts }
import ./fastq { Records, reads_at, records_are_the_next_reads }
import ./ledger { Finding, Ledger, Ruling, are_in_a_row, end_of, offset_of }
import ./parsed { Parsed }
import ./reads { Read, reads_from }
import ./sorter { Batch, Sorter }
import ./tally { Sorted, sorting_goes_in_parts, unassigned_among }

type Bytes = Size where it > 0

pub data Sizes {
  section: Bytes = 1 << 22,  // A section has the records that begin in this many bytes.
  buffer: Bytes = 1 << 17,   // It's read this much at a time, which stays in the core's cache.
  overrun: Bytes = 1 << 11,  // This much past its end is usually enough to finish its last record.
}

// A small file gets smaller sections, so that every core has some.
const min_sections = 16

// A core goes on to another section while earlier ones await their rulings, until they're this many
// or hold this much.
const max_pending = 16
const max_pending_bytes = 1 << 19

// Anything that's added to the file meanwhile is left out.
pub fn sort(
  sorter: Sorter,
  file: io.File,
  unassigned: read io.File?,
  largest: Sizes = Sizes {},
) -> Counts {
  claim never uses Counts.add except [Worker.accept]
  claim never uses io.File.write_at except [Worker.accept]
  claim never uses Worker.accept except [Worker.follow_rulings]

  size = file.size()
  sizes = Sizes { ..largest, section: min(largest.section, size / min_sections + 1) }
  sections = size.ceil_div(sizes.section)
  with Progress = Shared { sections, counts: Counts.new(sorter.sample_count()) } {
    cores.each(min(cores.count(), sections), _ => {
      var worker = Worker { counts: Counts.new(sorter.sample_count()) }
      worker.run(Job { sorter, file, size, unassigned, sizes })
      Progress.add_work(worker.counts, worker.written)
    })

    Progress.audited_counts(size) else panic("a section was lost or counted twice")
  }
}

type Job {
  sorter: read Sorter,
  file: read io.File,
  size: Size,
  unassigned: read io.File?,
  sizes: Sizes,
}

locked port Progress = Shared {
  claim_section,
  enter,
  has_ruling,
  take_ruling,
  add_work,
  audited_counts,
}

const ledger_changed = tasks.Notify.new()

type Shared {
  sections: Size,
  claimed: Size = 0,
  ledger: Ledger = Ledger.new(),
  counts: Counts,
  written: Size = 0,
}
  // No section is handed out twice, or skipped.
  claim every method except [claim_section] { @claimed == old @claimed }

fn Shared.claim_section(edit self) -> Size? {
  claim if old @claimed < @sections {
    result == old @claimed and @claimed == old @claimed + 1
  } else {
    result is none and @claimed == old @claimed
  }

  if @claimed < @sections { replace(edit @claimed, @claimed + 1) } else { none }
}

fn Shared.enter(edit self, section: Size, finding: Finding) { @ledger.enter(section, finding) }
fn Shared.has_ruling(self, section: Size) -> Bool { @ledger.has_ruling(section) }
fn Shared.take_ruling(edit self, section: Size) -> Ruling? { @ledger.take_ruling(section) }

fn Shared.add_work(edit self, counts: Counts, written: Size) {
  @counts.add_all(counts)
  @written += written
}

// No proof spans the cores, so each run checks that they did just the work that the ledger
// accepted, and that this was the whole file.
fn Shared.audited_counts(self, file_size: Size) -> Counts? {
  accepted = @ledger.accepted
  is_whole = accepted.sections == @sections and accepted.bytes == file_size
  is_done_once = @counts.total == accepted.reads and @written == accepted.unassigned_bytes
  if is_whole and is_done_once { @counts } else { none }
}

// One core's state. The fields from `spare` on are scratch space.
type Worker {
  counts: Counts,
  written: Size = 0,  // Bytes of unassigned reads, even if there's no file for them.
  pending: Deque<(Size, Sorted)> = Deque(),  // The sections that await a ruling.
  spare: List<Sorted> = [],
  buffer: List<u8> = [],
  records: Records = Records {},
  batch: Batch = Batch.new(),
}

fn Worker.run(edit self, job: Job) {
  loop {
    @follow_rulings(job)
    if @has_room() and Progress.claim_section() is some(section) {
      sorted = @sort_section(job, section, none)
      @pending.push_back((section, sorted))
    } else {
      (oldest, _) = @pending.first() else return
      if not ledger_changed.wait_until(() => Progress.has_ruling(oldest)) {
        fail job.file.error(:canceled)
      }
    }
  }
}

fn Worker.has_room(self) -> Bool {
  held = @pending.map(((_, sorted)) => sorted.bytes()).sum()
  @pending.size < max_pending and held < max_pending_bytes
}

fn Worker.follow_rulings(edit self, job: Job) {
  // Work only counts once the ledger has accepted it, and goes where the ledger says.
  claim before Worker.accept(_, _, _, offset) {
    last Progress.take_ruling returned ruling and ruling == :accepted(offset)
  }

  while @pending.first() is some((oldest, _)) and Progress.take_ruling(oldest) is some(ruling) {
    (section, sorted) = @pending.pop_front() else panic("it has a first")
    match ruling {
      :accepted(offset) => @accept(job, sorted, offset)
      :redo(start) => {
        again = @sort_section(job, section, start)
        @pending.push_front((section, again))
      }
      :bad(bad_read) => fail bad_read
    }

    @spare.push(sorted)
  }
}

fn Worker.accept(edit self, job: Job, sorted: Sorted, offset: Size) {
  claim @counts.is_after(old @counts, sorted.bins)
  claim before io.File.write_at(_, at, bytes) { at == offset and bytes == sorted.unassigned }
  claim if succeeds and job.unassigned is not none { io.File.write_at returned _ }

  tally.count(edit @counts, sorted.bins)
  if job.unassigned is some(out) { out.write_at(offset, sorted.unassigned) }
  @written += sorted.unassigned.size
}

// Sorts a section and enters it in the ledger. If its start isn't known, that's guessed.
fn Worker.sort_section(edit self, job: Job, section: Size, start: Size?) -> Sorted {
  claim if succeeds {
    any Worker.read_section(_, _, _, _) returned work {
      work.1 == result and Progress.enter(section, work.0) called
    }
  }

  (finding, sorted) = @read_section(job, section, start)
  Progress.enter(section, finding)
  ledger_changed.wake_all()
  sorted
}

fn Worker.read_section(edit self, job: Job, section: Size, start: Size?) -> (Finding, Sorted) {
  claim never uses files except [files.read]
  claim @counts == old @counts
  claim if succeeds and start is not none { result.0.start == start }

  // Unless it's at fault, it goes on at least until the next section's bytes begin.
  claim if succeeds and result.0.start is not none and result.0.fault is none {
    result.0.end >= min((section + 1) * job.sizes.section, job.size)
  }

  claim every contents: List<u8> {
    if succeeds and job.has_read(contents) { is_true_to(contents, job.sorter, result.0, result.1) }
  }

  var sorted = @spare.pop() else Sorted {}
  sorted.clear()
  sorted.unassigned.reserve(job.sizes.section / 4)  // Unused room costs less than outgrown buffers.

  stop = min((section + 1) * job.sizes.section, job.size)
  var finding = Finding { start, end: start else (section * job.sizes.section) }, needed: Size = 0
  spec var done: List<Read> = []
  while finding.end < stop and finding.fault is none {
    invariant sorted.is_of(job.sorter, done) and (finding.start is not none or done == [])

    // The reads that have been sorted are all of those from the section's start to `finding.end`.
    invariant every contents: List<u8> {
      if job.has_read(contents) and finding.start is some(first) and finding.fault is none {
        reads_from(contents, first) == done + reads_from(contents, finding.end)
      }
    }

    at = finding.end
    size = min(max(needed, min(job.sizes.buffer, stop - at) + job.sizes.overrun), job.size - at)
    @read(job.file, at, size)

    skipped = if finding.start is none { fastq.guess_start(@buffer[..size]) else break } else { 0 }
    if finding.start is none { finding.start = at + skipped }
    bytes = @buffer[skipped..size]
    is_last = at + size == job.size

    @records.clear()
    used = fastq.split(bytes, stop - at - skipped, is_last, edit @records) catch fault {
      finding.fault = fault
      0
    }

    sorted.add(job.sorter, Parsed.of(bytes, @records), edit @batch)
    finding.end = at + skipped + used

    spec found = reads_at(bytes, @records.places)
    prove every contents: List<u8> {
      if job.has_read(contents) and finding.fault is none {
        reads_from(contents, at + skipped) == found + reads_from(contents, finding.end)
      }
    } by {
      records_are_the_next_reads(contents, at + skipped, bytes, @records.places, used, is_last)
    }

    spec done += found

    // A record that's longer than the buffer doubles it, until it fits.
    needed = 2 * (bytes.size - used)
  }

  finding.reads = sorted.bins.size
  finding.unassigned_bytes = sorted.unassigned.size
  (finding, sorted)
}

// The file has held these contents all along.
spec fn Job.has_read(self, contents: [u8]) -> Bool {
  io.holds(@file.name, contents) and contents.size == @size
}

// The finding has the sizes of what was sorted, and that's the work on just the reads in its range.
spec fn is_true_to(contents: [u8], sorter: Sorter, finding: Finding, sorted: Sorted) -> Bool {
  finding.reads == sorted.bins.size
    and finding.unassigned_bytes == sorted.unassigned.size
    and if finding.start is some(start) and finding.fault is none {
      (from_start, from_end) = (reads_from(contents, start), reads_from(contents, finding.end))
      sorter.bins_for(from_start) == sorted.bins + sorter.bins_for(from_end)
        and unassigned_among(sorter, from_start)
          == sorted.unassigned + unassigned_among(sorter, from_end)
    }
}

fn Worker.read(edit self, file: io.File, at: Size, size: Size) {
  @buffer.grow_to(size, 0)
  if file.read_at(at, edit @buffer[..size]) < size { fail file.error(:busy) }  // It has shrunk.
}
