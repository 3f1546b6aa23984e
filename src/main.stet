// Runs the command that's asked for, and turns its failure into a message and an exit code.
import cli
import error
import io
import system
import ./commands/design
import ./commands/problem { Problem }
import ./commands/simulate
import ./commands/sort
import ./folder { Taken }
import ./pairs { BadMate }
import ./tally { BadRead }

// Designs DNA sample tags that survive inserted, dropped and changed letters, and sorts reads.
type Command =
  | design(design.Options)                                // make a set of tags
  | simulate(tags: cli.File, simulate.Options)            // make up damaged reads, as FASTQ
  | sort(tags: cli.File, reads: cli.File?, sort.Options)  // count the reads of each sample

Command is cli.Cli

fn run(command: Command) {
  match command {
    :design(options) => design.run(options)
    :simulate(tags, options) => simulate.run(tags, options)
    :sort(tags, reads, options) => sort.run(tags, reads, options)
  }
}

fn report_problem(message: Str) -> u8 { io.report(1, "sliptag: {system.unquoted_line(message)}") }

fn main() -> u8 {
  command = cli.read<Command>("sliptag", reject_repeats: true) catch e { return cli.report(e) }
  run(command) catch e {
    return match e {
      Problem(problem) => report_problem(problem.message)
      BadRead(bad) => report_problem("read {bad.number}: {bad.fault.message}")
      BadMate(bad) => report_problem("mate {bad.number}: {bad.flaw.message()}")
      Taken(taken) => report_problem("{taken.name} already exists")
      io.Error(reason) => io.report(2, "sliptag: {reason}")
      error.Error(reason) => io.report(2, "sliptag: {reason}")
    }
  }

  0
}
