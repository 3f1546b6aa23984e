// Sorts FASTQ that has to be read in order, as from a pipe.
import io
import parallel
import ./counts { Counts }
import ./feed { Feed }
import ./parsed { Parsed }
import ./reads { Read, reads_from }
import ./sorter { Batch, Sorter }
import ./tally { BadRead, Sorted, sorting_goes_in_parts, unassigned_among }

const reads_per_job = 512

// The result is all that was passed to `add_unassigned`.
pub fn sort(
  sorter: Sorter,
  edit reads: Feed,
  edit counts: Counts,
  add_unassigned: fn([u8]) fails io.Error,
) -> ProofOnly<List<u8>> {
  spec name = old reads.input.name
  proved require reads.is_new()

  // Each read is counted once, in its right row, and is passed on if it's unassigned.
  claim every contents: List<u8> {
    if succeeds and io.holds(name, contents) {
      all = reads_from(contents, 0)
      counts.is_after(old counts, sorter.bins_for(all)) and result == unassigned_among(sorter, all)
    }
  }

  spec var unassigned: List<u8> = []
  loop {
    invariant counts.is_after(old counts, sorter.bins_for(reads.taken))
      and unassigned == unassigned_among(sorter, reads.taken)
    invariant every contents: List<u8> {
      if io.holds(name, contents) { reads.is_reading(contents) }
    }

    reads.refill()
    count = reads.count()
    if reads.next is :bad(fault) { fail BadRead { number: counts.total + count + 1, fault } }

    spec found = reads.reads()
    spec var done: List<Read> = reads.taken
    for _job, sorted in sort_jobs(sorter, reads.first(count)) {
      invariant done == reads.taken + found[..job_start(found, _job)]
      invariant counts.is_after(old counts, sorter.bins_for(done))
        and unassigned == unassigned_among(sorter, done)

      tally.count(edit counts, sorted.bins)
      add_unassigned(sorted.unassigned)
      spec unassigned += sorted.unassigned
      proof sorting_goes_in_parts(sorter, done, job_reads(found, _job))
      spec done += job_reads(found, _job)
    }

    prove done == reads.taken + found
    if reads.next is :end { return proof_only(unassigned) }
    reads.advance_all()
  }
}

// Sorts the records on all cores.
fn sort_jobs(sorter: Sorter, parsed: Parsed) -> List<Sorted> {
  claim result.size == (parsed.reads().size + reads_per_job - 1) / reads_per_job
  claim every job, sorted in result { sorted.is_of(sorter, job_reads(parsed.reads(), job)) }

  parallel.filled_by(parsed.size().ceil_div(reads_per_job), job => sort_job(sorter, parsed, job))
}

fn sort_job(sorter: Sorter, parsed: Parsed, job: Size) -> Sorted {
  claim result.is_of(sorter, job_reads(parsed.reads(), job))

  start = job * reads_per_job
  var sorted = Sorted {}, batch = Batch.new()
  sorted.add(sorter, parsed.slice(start, min(start + reads_per_job, parsed.size())), edit batch)
  sorted
}

spec fn job_start(reads: [Read], job: Int) -> Int { min(max(job, 0) * reads_per_job, reads.size) }

spec fn job_reads(reads: [Read], job: Int) -> [Read] {
  reads[job_start(reads, job)..job_start(reads, job + 1)]
}
