// These tests run `simulate`.
import server/scenarios { CommandResult, read_file, run_command, write_file }
import /src/fixtures { short_tag_file }
import /src/tag_file
import ./tool { with_tool }

test "simulate gives the same reads for the same seed" with scenarios {
  with_tool(() => {
    reads = run_command("simulate tags --reads 5").stdout
    expect reads.lines().size == 20 and reads.starts_with("@1 sample=S")
    expect run_command("simulate tags --reads 5 -o new") == CommandResult {}
    expect read_file("new") == reads
    expect run_command("simulate tags --reads 5 --seed 2").stdout != reads
    expect run_command("simulate tags --reads 0") == CommandResult {}
  })
}

test "a seed's reads don't change from release to release" with scenarios {
  stdout = "@1 sample=S1 edits=1\nCCACTATGACTAA\n+\nIIIIIIIIIIIII\n"
    + "@2 sample=S1 edits=1\nCACTATGGGTTT\n+\nIIIIIIIIIIII\n"
    + "@3 sample=S3 edits=1\nTGATCAACCTGTA\n+\nIIIIIIIIIIIII\n"
    + "@4 sample=S3 edits=1\nTGCTCAGACGTGAT\n+\nIIIIIIIIIIIIII\n"
  with_tool(() => {
    expect run_command("simulate tags --reads 4 --edits 1 --tail 5 --seed 2")
      == CommandResult { stdout }
  })
}

test "each of simulate's options reaches its plan" with scenarios {
  (option, damage) = each(
    ("--edits 3", Damage.exactly(3)),
    ("--error-rate 0.5", Damage.per_letter(0.5)),
    ("", Damage.per_letter(0.02)),
  )

  var stdout = ""
  plan = Plan { reads: 30, damage, tail: 70, seed: 9 }
  simulate.simulate(tag_file.parse(short_tag_file), plan, block => stdout.add(block.utf8_lossy()))
  with_tool(() => {
    expect run_command("simulate tags --reads 30 --tail 70 --seed 9 {option}")
      == CommandResult { stdout }
  })
}

test "simulate refuses options that make no sense" with scenarios {
  options = each("--error-rate 1.5", "--error-rate nan", "--edits 1 --error-rate 0.1", "--tail -1")
  with_tool(() => { expect run_command("simulate tags {options}").exit_code == 2 })
}

test "a tag file that's missing or wrong is reported, and is never overwritten" with scenarios {
  with_tool(() => {
    expect run_command("simulate x")
      == CommandResult { exit_code: 2, stderr: "sliptag: \"x\": no such file or folder\n" }

    write_file("near", "{short_tag_file}S4\tGACTATGC\n")
    expect run_command("simulate near") == CommandResult {
      exit_code: 1,
      stderr: "sliptag: near: line 5: the tag of S4 is too near to that of S1\n",
    }

    expect run_command("simulate tags -o ./tags").exit_code == 1
    expect read_file("tags") == short_tag_file
  })
}
