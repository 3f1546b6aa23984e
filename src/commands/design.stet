// `sliptag design`: its options, and the samples that it starts from.
import cli
import io
import /src/design
import /src/naming
import /src/rules { Edits, Length, Percent, Rules }
import /src/tag_file { Samples }
import /src/tag_set { TagSet }
import ./inputs { load_samples }
import ./outputs { refuse_to_overwrite }
import ./problem { Problem }

type TagCount = Int where it >= 1

const default_rules = Rules {
  length: 12,
  edits: 2,
  min_gc: 40,
  max_gc: 60,
  max_letter: 40,
  max_repeat: 2,
}

pub data Options {
  count: TagCount = 96,  // how many tags
  length: Length?,       // letters in each tag (12 by default)
  edits: Edits?,         // how many edits a tag has to survive (2 by default)
  min_gc: Percent?,      // least percentage of G and C (40 by default)
  max_gc: Percent?,      // greatest percentage of G and C (60 by default)
  max_letter: Percent?,  // greatest percentage of any one letter (40 by default)
  max_repeat: Length?,   // most times in a row for a letter, or a group of letters (2 by default)
  seed: u64 = 1,         // another seed gives other tags
  keep: cli.File?,       // start from this tag file's samples, with its rules as the defaults
  out: cli.File?,        // where to write, in place of standard output
} where has_gc_range(min_gc, max_gc, keep is not none), "--min-gc is above --max-gc"

pub Options is cli.Cli { keep as "--keep FILE", out as "-o --out FILE" }

// A kept file hasn't been read yet, so a limit that's left to it could be anything.
fn has_gc_range(min_gc: Percent?, max_gc: Percent?, is_keeping: Bool) -> Bool {
  if is_keeping { return (min_gc else 0) <= (max_gc else 100) }
  (min_gc else default_rules.min_gc) <= (max_gc else default_rules.max_gc)
}

fn Options.rules(self, defaults: Rules) -> Rules {
  Rules {
    length: @length else defaults.length,
    edits: @edits else defaults.edits,
    min_gc: @min_gc else defaults.min_gc,
    max_gc: @max_gc else defaults.max_gc,
    max_letter: @max_letter else defaults.max_letter,
    max_repeat: @max_repeat else defaults.max_repeat,
  }
}

pub fn run(options: Options) {
  // No sample of the kept file is lost, moved, renamed or given another tag.
  claim before tag_file.format(written) {
    written.set.size() == options.count
      and if options.keep is some(file) {
        any load_samples(loaded) returned kept {
          identical(loaded, file)
            and written.begins_with(kept)
            and naming.has_no_clash(written.names, kept.names.size)
            and written.set.rules == options.rules(kept.set.rules)
        }
      }
  }

  start = starting_samples(options)
  set = design.design(start.set, options.count, options.seed)
  if set.size() < options.count {
    fail Problem {
      message: "found only {set.size()} of {options.count} tags; "
        + "try longer tags, fewer edits or looser limits",
    }
  }

  samples = Samples { set, names: naming.fill(start.names, options.count) }
  io.save_or_print(options.out?.path(), add => add(tag_file.format(samples)))
}

fn starting_samples(options: Options) -> Samples {
  file = options.keep
    else return Samples { set: TagSet.new(options.rules(default_rules)), names: [] }
  refuse_to_overwrite(io.stat(file.path()), options.out)
  carry_over(load_samples(file), options)
}

// The kept samples, under the rules that the options ask for.
fn carry_over(kept: Samples, options: Options) -> Samples {
  if options.count < kept.set.size() {
    fail Problem {
      message: "--count is {options.count}, but there are {kept.set.size()} samples to keep",
    }
  }

  rules = options.rules(kept.set.rules)
  if rules == kept.set.rules { return kept }  // Checking a large set again can be slow.
  set = TagSet.of(rules, kept.set.tags) catch refused {
    fail Problem { message: "with these options, {tag_file.explain(refused, kept.names)}" }
  }

  Samples { set, names: kept.names }
}
