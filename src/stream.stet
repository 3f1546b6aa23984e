// Sorts FASTQ that has to be read in order, as from a pipe.
import io
import parallel
import ./counts { Counts }
import ./fastq { Records }
import ./sorter { Batch, Sorter }
import ./tally { BadRead, Sorted }

// How much is sorted at a time.
pub const piece_bytes = 1 << 20

const reads_per_job = 512

pub fn sort(
  sorter: Sorter,
  edit input: io.Reader,
  edit counts: Counts,
  keep_unassigned: fn([u8]) fails io.Error,
) {
  var records = Records {}
  loop {
    // A record that's longer than a piece doubles the next one, until it fits.
    wanted = max(piece_bytes, 2 * input.buffered().size)
    is_last = input.fill(wanted) < wanted
    piece = input.buffered()

    records.clear()
    used = fastq.split(piece, piece.size, is_last, edit records) catch fault {
      fail BadRead { number: counts.total + records.places.size + 1, fault }
    }

    results = parallel.filled_by(records.places.size.ceil_div(reads_per_job), job => {
      places = records.places.chunk_up_to(job, reads_per_job)
      heads = records.heads.chunk_up_to(job, reads_per_job)
      var sorted = Sorted {}, batch = Batch.new()
      sorted.add(sorter, piece, places, heads, edit batch)
      sorted
    })

    for sorted in results {
      tally.count(edit counts, sorted.bins)
      keep_unassigned(sorted.unassigned)
    }

    if is_last { return }
    input.skip(used)
  }
}
