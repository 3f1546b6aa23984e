// `sliptag sort`: its options, and what it refuses before it reads any reads.
import cli
import file_details
import io
import /src/folder
import /src/rules { Edits }
import /src/sorter { Sorter }
import /src/tag_file { Samples }
import /src/tally
import ./inputs { load_samples, open_reads, stat_of }
import ./outputs { refuse_to_lose_counts, refuse_to_overwrite }
import ./problem { Problem }
import ./routes

pub data Options {
  rescue: Edits = 0,  // allow this many edits beyond the promise, at the risk of a wrong sample
  unassigned: cli.File?,  // where to write the reads that go to no sample
  split: cli.File?,  // make this folder, with a file of each sample's reads without their tags
  mates: cli.File?,  // the reads' mates, as FASTQ in the same order, to be split along with them
} where mates is none or split is not none, "--mates needs --split"

pub Options is cli.Cli {
  unassigned as "-u --unassigned FILE", split as "--split FOLDER", mates as "--mates FILE"
}

pub fn run(tags: cli.File, reads: cli.File?, options: Options) {
  refuse_to_overwrite(io.stat(tags.path()), options.unassigned)
  input = open_reads(reads)
  refuse_to_overwrite(stat_of(input), options.unassigned)
  mates = if options.mates is some(named) { some(io.open(named.path())) } else { none }
  if mates is some(file) {
    refuse_to_overwrite(file.stat(), options.unassigned)
    refuse_own_mates(input, file)
  }

  if options.unassigned is some(named) { refuse_to_lose_counts(named) }
  out = options.unassigned?.path()
  samples = load_samples(tags)
  sorter = Sorter.new(samples.set, options.rescue)

  counts = if options.split is some(place) {
    refuse_to_split(place, options.unassigned, samples)
    routes.sort_to_folder(sorter, samples, input, mates, place.path(), out)
  } else {
    routes.sort(sorter, input, out)
  }

  io.with_stdout(add => add(tally.report(samples, counts)))
}

fn refuse_own_mates(reads: io.File?, mates: io.File) {
  if stat_of(reads) is some(source) and source.is_same_file(mates.stat()) {
    fail Problem { message: "the reads and the mates are the same file" }
  }
}

fn refuse_to_split(place: cli.File, unassigned: cli.File?, samples: Samples) {
  folder.check_free(place.path())
  if unassigned is some(file) and would_save_within(file.path(), place.path()) {
    fail Problem { message: "the unassigned reads can't go in {place.text()}" }
  }

  folder.check_names(samples.names) catch bad {
    fail Problem { message: "with --split, the name of sample {bad.name} {bad.flaw}" }
  }
}

// What's already there, such as a pipe, can't be in a new folder. A save follows a link to a name
// that's still free, but `is_within` doesn't.
fn would_save_within(out: Path, new_folder: Path) -> Bool {
  io.stat(out) is none and io.is_within(file_details.resolve_link(out), new_folder)
}
