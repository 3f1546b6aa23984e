// Helpers for the tests that run the real main on a simulated machine.
import server/scenarios { CommandResult, main_host, run_command, write_file }
import /src/fixtures { mixed_reads, short_tag_file }
import /src/main

// The machine starts with two files, "tags" and "reads".
pub fn with_tool(scene: fn()) {
  scenarios.run(
    main.main,
    autostart: false,
    files: [("tags", short_tag_file), ("reads", mixed_reads())],
    scene,
  )
}

// What `sort` prints for the short tags.
pub fn counts_of(samples: [Int; 3], ambiguous: Int, unmatched: Int) -> CommandResult {
  CommandResult {
    stdout: "sample\ttag\treads\nS1\tCGACTATG\t{samples[0]}\nS2\tTCGATACG\t{samples[1]}\n"
      + "S3\tTGCTCAAC\t{samples[2]}\nambiguous\t-\t{ambiguous}\nunmatched\t-\t{unmatched}\n",
  }
}

// The last column of the counts.
pub fn numbers_in(run: CommandResult) -> Text {
  expect run.exit_code == 0 and run.stderr == ""
  run.stdout.lines()[1..].map(line => line.split('\t').last() else "").join(" ")
}

pub fn all_files() -> Text {
  main_host().edit_disk(disk => disk.files.keys()).sorted().join(" ")
}

// The command fails with this message, and changes no file.
pub fn expect_refusal(command: Str, exit_code: Int, message: Str) {
  write_file("rest", "old")
  before = main_host().edit_disk(disk => copy disk.files)
  expect run_command(command) == CommandResult { exit_code, stderr: "sliptag: {message}\n" }
  expect main_host().edit_disk(disk => disk.files == before)
}
