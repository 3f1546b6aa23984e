// Sorts FASTQ that has to be read in order, as from a pipe.
import io
import parallel
import system
import ./counts { Counts }
import ./fastq { Records, are_heads_of, reads_at, records_are_the_next_reads }
import ./parsed { Parsed }
import ./reads { Read, reads_from }
import ./sorter { Batch, Sorter }
import ./tally { BadRead, Sorted, sorting_goes_in_parts, unassigned_among }

// How much is sorted at a time.
pub const piece_bytes = 1 << 20

const reads_per_job = 512

// The result is all that was passed to `keep_unassigned`.
pub fn sort(
  sorter: Sorter,
  edit input: io.Reader,
  edit counts: Counts,
  keep_unassigned: fn([u8]) fails io.Error,
) -> ProofOnly<List<u8>> {
  spec name = old input.name
  spec start = (old input).position()

  // A reader with a limit would leave the later reads uncounted.
  proved require input.end == system.no_limit

  // Each of the input's reads is counted once, in its right row, and is kept if it's unassigned.
  claim every contents: List<u8> {
    if succeeds and start <= contents.size and io.holds(name, contents) {
      all = reads_from(contents, start)
      counts.is_after(old counts, sorter.bins_for(all)) and result == unassigned_among(sorter, all)
    }
  }

  var records = Records {}
  spec var done: List<Read> = [], kept: List<u8> = []
  loop {
    invariant input.name == name and input.end == old input.end
    invariant counts.is_after(old counts, sorter.bins_for(done))
      and kept == unassigned_among(sorter, done)
    invariant every contents: List<u8> {
      if start <= contents.size and io.holds(name, contents) {
        input.position() <= contents.size
          and reads_from(contents, start) == done + reads_from(contents, input.position())
      }
    }

    // A record that's longer than a piece doubles the next one, until it fits.
    wanted = max(piece_bytes, 2 * input.buffered().size)
    is_last = input.fill(wanted) < wanted
    piece = input.buffered()

    records.clear()
    used = fastq.split(piece, piece.size, is_last, edit records) catch fault {
      fail BadRead { number: counts.total + records.places.size + 1, fault }
    }

    spec (at, found) = (input.position(), reads_at(piece, records.places))
    prove every contents: List<u8> {
      if start <= contents.size and io.holds(name, contents) {
        at + used <= contents.size
          and reads_from(contents, at) == found + reads_from(contents, at + used)
          and (not is_last or reads_from(contents, at + used) == [])
      }
    } by {
      records_are_the_next_reads(contents, at, piece, records.places, used, is_last)
    }

    spec earlier = done
    for _job, sorted in sort_jobs(sorter, Parsed.of(piece, records)) {
      invariant done == earlier + found[..job_start(found, _job)]
      invariant counts.is_after(old counts, sorter.bins_for(done))
        and kept == unassigned_among(sorter, done)

      tally.count(edit counts, sorted.bins)
      keep_unassigned(sorted.unassigned)
      spec kept += sorted.unassigned
      proof sorting_goes_in_parts(sorter, done, job_reads(found, _job))
      spec done += job_reads(found, _job)
    }

    prove done == earlier + found
    if is_last { return proof_only(kept) }
    input.skip(used)
  }
}

// Sorts the records on all cores.
fn sort_jobs(sorter: Sorter, parsed: Parsed) -> List<Sorted> {
  claim result.size == (parsed.reads().size + reads_per_job - 1) / reads_per_job
  claim every job, sorted in result { sorted.is_of(sorter, job_reads(parsed.reads(), job)) }

  parallel.filled_by(parsed.size().ceil_div(reads_per_job), job => sort_job(sorter, parsed, job))
}

fn sort_job(sorter: Sorter, parsed: Parsed, job: Size) -> Sorted {
  claim result.is_of(sorter, job_reads(parsed.reads(), job))

  start = job * reads_per_job
  var sorted = Sorted {}, batch = Batch.new()
  sorted.add(sorter, parsed.slice(start, min(start + reads_per_job, parsed.size())), edit batch)
  sorted
}

spec fn job_start(reads: [Read], job: Int) -> Int { min(max(job, 0) * reads_per_job, reads.size) }

spec fn job_reads(reads: [Read], job: Int) -> [Read] {
  reads[job_start(reads, job)..job_start(reads, job + 1)]
}
