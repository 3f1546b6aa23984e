import random
import system { FakeDisk }
import ./draft
import ./feed { Feed }
import ./fixtures { short_rules, short_tags, tag_file_of, tied }
import ./model { random_fastq }
import ./stream
import ./tag_file
import ./tally { BadRead }

with Fs, Disk, FileInfo, FileControl = FakeDisk.new()

fn two_tag_sorter() -> Sorter {
  Sorter.new(tag_file.parse(tag_file_of(short_rules, short_tags[..2])).set, 1)
}

const starts: [Str; 3] = [short_tags[0], "TCGTACG", tied]

type Outcome = good(Counts, unassigned: List<u8>) | bad(BadRead)

fn in_order(sorter: Sorter) -> Outcome {
  var reads = Feed.new(io.reader("reads"), :in_bulk)
  var counts = Counts.new(2), unassigned = List<u8>()
  _ = stream.sort(
    sorter,
    edit reads,
    edit counts,
    bytes => unassigned.extend(bytes),
  ) catch BadRead(bad) {
    return :bad(bad)
  }

  :good(counts, unassigned)
}

fn in_sections(sorter: Sorter, sizes: Sizes) -> Outcome {
  counts = draft.save(
    "rest",
    unassigned => sort(sorter, io.open("reads"), unassigned, sizes),
  ) catch BadRead(bad) {
    return :bad(bad)
  }

  :good(counts, io.read("rest"))
}

test "wherever the sections end, the outcome is that of reading in order" (seed: u32) {
  var rng = random.new(seed)
  sorter = two_tag_sorter()
  longest = 1 + rng.below(60)
  io.save("reads", random_fastq(edit rng, starts, 60, longest, seed % 2))
  sizes = Sizes {
    section: 10 + rng.below(300),
    buffer: 1 + rng.below(200),
    overrun: 1 + rng.below(99),
  }

  expect in_sections(sorter, sizes) == in_order(sorter)
}

test "qualities that pass for a header don't mislead it" {
  // Begun at any line of qualities, this is good FASTQ too.
  reads = "@a\n+A\n+b\n@I\n".repeat(32)
  expect fastq.guess_start(reads[1..]) == 8
  io.save("reads", reads)
  outcome = in_sections(two_tag_sorter(), Sizes { section: each(1..=26) })
  expect outcome is :good(counts, unassigned) and counts.total == 32 and unassigned == reads.bytes
}

test "however the cores take turns, each read is counted once and saved in order" {
  var rng = random.new(1)
  sorter = two_tag_sorter()
  io.save("reads", random_fastq(edit rng, starts, 12, 10, 0))
  expected = in_order(sorter)
  expect expected is :good(_, _)
  simulate(() => {
    outcome = in_sections(sorter, Sizes { section: 70 }) catch io.Error(_) { return }
    expect outcome == expected
  })
}

test "a file that has grown is read to its old size, and one that has shrunk is refused" {
  record = "@a\nAC\n+\nII\n"
  sorter = two_tag_sorter()
  records_now = each(1, 3)
  io.save("reads", record.repeat(records_now))
  file = io.open("reads")
  job = Job { sorter, file, size: 2 * record.size, unassigned: none, sizes: Sizes {} }

  var worker = Worker { counts: Counts.new(2) }
  if records_now < 2 {
    expect worker.read_section(job, 0, none) fails io.Error { reason: :busy, .. }
  } else {
    expect worker.read_section(job, 0, none).0
      == Finding { start: 0, end: job.size, reads: 2, unassigned_bytes: job.size }
  }
}

test "there are no counts unless the cores did just the work of the whole file" {
  var progress = Shared { sections: 2, counts: Counts.new(1) }, one_read = Counts.new(1)
  one_read.add(0)
  progress.enter(0, Finding { start: 0, end: 10, reads: 1, unassigned_bytes: 10 })
  progress.add_work(one_read, 10)
  expect progress.audited_counts(10) is none

  progress.enter(1, Finding { start: 10, end: 18, reads: 1, unassigned_bytes: 8 })
  (reads, written, file_size) = (each(0..=2), each(0, 8, 16), each(18, 19))
  for _ in 0..reads { progress.add_work(one_read, 0) }
  progress.add_work(Counts.new(1), written)
  is_right = reads == 1 and written == 8 and file_size == 18
  expect progress.audited_counts(file_size)?.total == if is_right { some(2) } else { none }
}
