// The command line, and the files that it names.
import cli
import error
import file_details
import io
import system
import ./commands/outputs { refuse_to_lose_counts, refuse_to_overwrite, with_unassigned }
import ./commands/problem { Problem }
import ./commands/routes
import ./design
import ./folder { Taken }
import ./naming
import ./pairs { BadMate }
import ./rules { Edits, Length, Percent, Rules }
import ./simulate { Damage, Plan, Probability }
import ./sorter { Sorter }
import ./tag_file { Samples }
import ./tag_set { TagSet }
import ./tally { BadRead }

// Designs DNA sample tags that survive inserted, dropped and changed letters, and sorts reads.
type Command =
  | design(DesignOptions)                                // make a set of tags
  | simulate(tags: cli.File, SimulateOptions)            // make up damaged reads, as FASTQ
  | sort(tags: cli.File, reads: cli.File?, SortOptions)  // count the reads of each sample

Command is cli.Cli

type TagCount = Int where it >= 1

const default_rules = Rules {
  length: 12,
  edits: 2,
  min_gc: 40,
  max_gc: 60,
  max_letter: 40,
  max_repeat: 2,
}

data DesignOptions {
  count: TagCount = 96,  // how many tags
  length: Length?,       // letters in each tag (12 by default)
  edits: Edits?,         // how many edits a tag has to survive (2 by default)
  min_gc: Percent?,      // least percentage of G and C (40 by default)
  max_gc: Percent?,      // greatest percentage of G and C (60 by default)
  max_letter: Percent?,  // greatest percentage of any one letter (40 by default)
  max_repeat: Length?,   // most times in a row for a letter, or a group of letters (2 by default)
  seed: u64 = 1,         // another seed gives other tags
  keep: cli.File?,       // start from this tag file's samples, with its rules as the defaults
  out: cli.File?,        // where to write, in place of standard output
} where has_gc_range(min_gc, max_gc, keep is not none), "--min-gc is above --max-gc"

DesignOptions is cli.Cli { keep as "--keep FILE", out as "-o --out FILE" }

// A kept file hasn't been read yet, so a limit that's left to it could be anything.
fn has_gc_range(min_gc: Percent?, max_gc: Percent?, is_keeping: Bool) -> Bool {
  if is_keeping { return (min_gc else 0) <= (max_gc else 100) }
  (min_gc else default_rules.min_gc) <= (max_gc else default_rules.max_gc)
}

fn DesignOptions.rules(self, defaults: Rules) -> Rules {
  Rules {
    length: @length else defaults.length,
    edits: @edits else defaults.edits,
    min_gc: @min_gc else defaults.min_gc,
    max_gc: @max_gc else defaults.max_gc,
    max_letter: @max_letter else defaults.max_letter,
    max_repeat: @max_repeat else defaults.max_repeat,
  }
}

data SimulateOptions {
  reads: Size = 1_000_000,   // how many reads
  error_rate: Probability?,  // chance of an edit for each letter of the tag (0.02 by default)
  edits: Edits?,             // make exactly this many edits in every tag instead
  tail: Size = 50,           // random letters after the tag
  seed: u64 = 1,             // another seed gives other reads
  out: cli.File?,            // where to write, in place of standard output
} where error_rate is none or edits is none, "give --error-rate or --edits, but not both"

SimulateOptions is cli.Cli { out as "-o --out FILE" }

data SortOptions {
  rescue: Edits = 0,  // allow this many edits beyond the promise, at the risk of a wrong sample
  unassigned: cli.File?,  // where to write the reads that go to no sample
  split: cli.File?,  // make this folder, with a file of each sample's reads without their tags
  mates: cli.File?,  // the reads' mates, as FASTQ in the same order, to be split along with them
} where mates is none or split is not none, "--mates needs --split"

SortOptions is cli.Cli {
  unassigned as "-u --unassigned FILE", split as "--split FOLDER", mates as "--mates FILE"
}

// The kept samples, under the rules that the options ask for.
fn carry_over(kept: Samples, options: DesignOptions) -> Samples {
  if options.count < kept.set.size() {
    fail Problem {
      message: "--count is {options.count}, but there are {kept.set.size()} samples to keep",
    }
  }

  rules = options.rules(kept.set.rules)
  if rules == kept.set.rules { return kept }  // Checking a large set again can be slow.
  set = TagSet.of(rules, kept.set.tags) catch refused {
    fail Problem { message: "with these options, {tag_file.explain(refused, kept.names)}" }
  }

  Samples { set, names: kept.names }
}

fn starting_samples(options: DesignOptions) -> Samples {
  file = options.keep
    else return Samples { set: TagSet.new(options.rules(default_rules)), names: [] }
  refuse_to_overwrite(io.stat(file.path()), options.out)
  carry_over(load_samples(file), options)
}

fn run_design(options: DesignOptions) {
  // No sample of the kept file is lost, moved, renamed or given another tag.
  claim before tag_file.format(written) {
    written.set.size() == options.count
      and if options.keep is some(file) {
        any load_samples(loaded) returned kept {
          identical(loaded, file)
            and written.begins_with(kept)
            and naming.has_no_clash(written.names, kept.names.size)
            and written.set.rules == options.rules(kept.set.rules)
        }
      }
  }

  start = starting_samples(options)
  set = design.design(start.set, options.count, options.seed)
  if set.size() < options.count {
    fail Problem {
      message: "found only {set.size()} of {options.count} tags; "
        + "try longer tags, fewer edits or looser limits",
    }
  }

  samples = Samples { set, names: naming.fill(start.names, options.count) }
  io.save_or_print(options.out?.path(), add => add(tag_file.format(samples)))
}

fn load_samples(file: cli.File) -> Samples {
  text = io.read_text(file.path())
  tag_file.parse(text) catch line {
    fail Problem { message: "{file.text()}: line {line.number}: {line.message}" }
  }
}

fn run_simulate(tags: cli.File, options: SimulateOptions) {
  refuse_to_overwrite(io.stat(tags.path()), options.out)
  samples = load_samples(tags)
  damage: Damage = match options.edits {
    some(edits) => :exactly(edits)
    none => :per_letter(options.error_rate else 0.02)
  }

  plan = Plan { reads: options.reads, damage, tail: options.tail, seed: options.seed }
  io.save_or_print(options.out?.path(), add => simulate.simulate(samples, plan, add))
}

// Returns none for standard input that has to be read in order, which may still be a file.
fn open_reads(reads: cli.File?) -> io.File? {
  if reads is some(named) { io.open(named.path()) } else { io.open_stdin() }
}

fn stat_of(input: io.File?) -> io.Stat? { input?.stat() else io.stat("/dev/stdin") }

fn refuse_own_mates(reads: io.File?, mates: io.File) {
  if stat_of(reads) is some(source) and source.is_same_file(mates.stat()) {
    fail Problem { message: "the reads and the mates are the same file" }
  }
}

// What's already there, such as a pipe, can't be in a new folder. A save follows a link to a name
// that's still free, but `is_within` doesn't.
fn would_save_within(out: Path, new_folder: Path) -> Bool {
  io.stat(out) is none and io.is_within(file_details.resolve_link(out), new_folder)
}

fn refuse_to_split(place: cli.File, unassigned: cli.File?, samples: Samples) {
  folder.check_free(place.path())
  if unassigned is some(file) and would_save_within(file.path(), place.path()) {
    fail Problem { message: "the unassigned reads can't go in {place.text()}" }
  }

  folder.check_names(samples.names) catch bad {
    fail Problem { message: "with --split, the name of sample {bad.name} {bad.flaw}" }
  }
}

fn run_sort(tags: cli.File, reads: cli.File?, options: SortOptions) {
  refuse_to_overwrite(io.stat(tags.path()), options.unassigned)
  input = open_reads(reads)
  refuse_to_overwrite(stat_of(input), options.unassigned)
  mates = if options.mates is some(named) { some(io.open(named.path())) } else { none }
  if mates is some(file) {
    refuse_to_overwrite(file.stat(), options.unassigned)
    refuse_own_mates(input, file)
  }

  if options.unassigned is some(named) { refuse_to_lose_counts(named) }
  out = options.unassigned?.path()
  samples = load_samples(tags)
  sorter = Sorter.new(samples.set, options.rescue)

  counts = if options.split is some(place) {
    refuse_to_split(place, options.unassigned, samples)
    routes.sort_to_folder(sorter, samples, input, mates, place.path(), out)
  } else {
    routes.sort(sorter, input, out)
  }

  io.with_stdout(add => add(tally.report(samples, counts)))
}

fn run(command: Command) {
  match command {
    :design(options) => run_design(options)
    :simulate(tags, options) => run_simulate(tags, options)
    :sort(tags, reads, options) => run_sort(tags, reads, options)
  }
}

fn report_problem(message: Str) -> u8 { io.report(1, "sliptag: {system.unquoted_line(message)}") }

fn main() -> u8 {
  command = cli.read<Command>("sliptag", reject_repeats: true) catch e { return cli.report(e) }
  run(command) catch e {
    return match e {
      Problem(problem) => report_problem(problem.message)
      BadRead(bad) => report_problem("read {bad.number}: {bad.fault.message}")
      BadMate(bad) => report_problem("mate {bad.number}: {bad.flaw.message()}")
      Taken(taken) => report_problem("{taken.name} already exists")
      io.Error(reason) => io.report(2, "sliptag: {reason}")
      error.Error(reason) => io.report(2, "sliptag: {reason}")
    }
  }

  0
}
