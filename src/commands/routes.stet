// The three routes by which `sort` takes its reads: in sections, in order, and into a folder.
import io
import /src/counts { Counts }
import /src/draft
import /src/feed { Feed }
import /src/folder { Files }
import /src/sections
import /src/sorter { Sorter }
import /src/split { Split }
import /src/stream
import /src/tag_file { Samples }
import ./outputs { with_unassigned }

// Counts the reads of the file, or else of standard input, and saves the unassigned ones to `out`.
pub fn sort(sorter: Sorter, take file: io.File?, out: Path?) -> Counts {
  if file is some(opened) and suits_sections(opened.stat(), out) {
    return sort_in_sections(sorter, opened, out)
  }

  sort_in_order(sorter, file, out)
}

// Every core has to be able to read the input and write the output, which rules out pipes. A
// tiny file isn't worth starting them for.
fn suits_sections(input: io.Stat, out: Path?) -> Bool {
  if input.kind is not :file or input.size <= feed.buffer_bytes { return false }
  path = out else return true
  (io.stat_no_follow(path)?.kind else :file) is :file
}

fn sort_in_sections(sorter: Sorter, file: io.File, out: Path?) -> Counts {
  match out {
    some(path) => draft.save(path, unassigned => sections.sort(sorter, file, unassigned))
    none => sections.sort(sorter, file, none)
  }
}

fn sort_in_order(sorter: Sorter, take file: io.File?, out: Path?) -> Counts {
  var counts = Counts.new(sorter.sample_count())
  with_unassigned(out, add => {
    var reads = Feed.new(reader_of(file.take()), :in_bulk)
    _ = stream.sort(sorter, edit reads, edit counts, add)
  })

  counts
}

fn reader_of(take file: io.File?) -> io.Reader {
  match take file {
    some(opened) => opened.into_reader()
    none => io.stdin()
  }
}

// Also makes a folder at `place`, with a file for each row.
pub fn sort_to_folder(
  sorter: Sorter,
  samples: Samples,
  take file: io.File?,
  take mates_file: io.File?,
  place: Path,
  out: Path?,
) -> Counts {
  proved require samples.set.tags == sorter.tags()

  // The folder is saved inside this save, so that if it's refused the old file is left.
  var counts = Counts.new(sorter.sample_count())
  with_unassigned(out, add => {
    counts = make_folder(sorter, samples, file.take(), mates_file.take(), place, add)
  })

  counts
}

fn make_folder(
  sorter: Sorter,
  samples: Samples,
  take file: io.File?,
  take mates_file: io.File?,
  place: Path,
  add_unassigned: fn([u8]) fails io.Error,
) -> Counts {
  proved require samples.set.tags == sorter.tags()

  var reads = Feed.new(reader_of(file), :in_step)
  if take mates_file is some(opened) {
    var mates = Feed.new(opened.into_reader(), :in_step)
    (Split { counts, spool, .. }, mates_spool) =
      split.sort_pairs(sorter, samples.set.tags, edit reads, edit mates, place, add_unassigned)
    files: List<Files> = [
      Files { ending: "_R1.fastq", spool },
      Files { ending: "_R2.fastq", spool: mates_spool },
    ]
    folder.save(place, samples.names, files)
    return counts
  }

  Split { counts, spool, .. } =
    split.sort_reads(sorter, samples.set.tags, edit reads, place, add_unassigned)
  folder.save(place, samples.names, [Files { ending: ".fastq", spool }])
  counts
}
