// `sliptag simulate`: its options, and the plan that they make.
import cli
import io
import /src/rules { Edits }
import /src/simulate { Damage, Plan, Probability }
import ./inputs { load_samples }
import ./outputs { refuse_to_overwrite }

pub data Options {
  reads: Size = 1_000_000,   // how many reads
  error_rate: Probability?,  // chance of an edit for each letter of the tag (0.02 by default)
  edits: Edits?,             // make exactly this many edits in every tag instead
  tail: Size = 50,           // random letters after the tag
  seed: u64 = 1,             // another seed gives other reads
  out: cli.File?,            // where to write, in place of standard output
} where error_rate is none or edits is none, "give --error-rate or --edits, but not both"

pub Options is cli.Cli { out as "-o --out FILE" }

pub fn run(tags: cli.File, options: Options) {
  refuse_to_overwrite(io.stat(tags.path()), options.out)
  samples = load_samples(tags)
  damage: Damage = match options.edits {
    some(edits) => :exactly(edits)
    none => :per_letter(options.error_rate else 0.02)
  }

  plan = Plan { reads: options.reads, damage, tail: options.tail, seed: options.seed }
  io.save_or_print(options.out?.path(), add => simulate.simulate(samples, plan, add))
}
