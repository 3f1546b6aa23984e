// These tests run the real main on a simulated machine.
import server/scenarios { CommandResult, read_file, run_command, write_file }

const three_tags = "# length=8 edits=1 min-gc=40 max-gc=60 max-letter=40 max-repeat=2\n"
  + "S1\tCGACTATG\nS2\tTCGATACG\nS3\tTGCTCAAC\n"

fn with_tool(scene: fn()) {
  scenarios.run(main, autostart: false, files: [("tags", three_tags)], scene)
}

test "design prints its tags, or saves them" with scenarios {
  with_tool(() => {
    command = "design --count 3 --length 8 --edits 1"
    expect run_command(command) == CommandResult { stdout: three_tags }
    expect run_command("{command} -o new") == CommandResult {}
    expect read_file("new") == three_tags
    expect run_command("{command} --seed 2").stdout != three_tags
  })
}

test "design writes nothing unless it finds every tag" with scenarios {
  with_tool(() => {
    expect run_command("design --count 2 --length 4 --edits 2 -o new") == CommandResult {
      exit_code: 1,
      stderr: "sliptag: found only 1 of 2 tags; try longer tags, fewer edits or looser limits\n",
    }

    expect read_file("new") is none
  })
}

test "design refuses options that are out of range" with scenarios {
  options = each("--length 32", "--length 0", "--count 0", "--edits -1", "--min-gc 61")
  with_tool(() => { expect run_command("design {options}").exit_code == 2 })
}

test "simulate gives the same reads for the same seed" with scenarios {
  with_tool(() => {
    reads = run_command("simulate tags --reads 5").stdout
    expect reads.lines().size == 20 and reads.starts_with("@1 sample=S")
    expect run_command("simulate tags --reads 5 -o new") == CommandResult {}
    expect read_file("new") == reads
    expect run_command("simulate tags --reads 5 --seed 2").stdout != reads
    expect run_command("simulate tags --reads 0") == CommandResult {}
  })
}

test "simulate refuses options that make no sense" with scenarios {
  options = each("--error-rate 1.5", "--error-rate nan", "--edits 1 --error-rate 0.1", "--tail -1")
  with_tool(() => { expect run_command("simulate tags {options}").exit_code == 2 })
}

test "a tag file that's missing or wrong is reported, and is never overwritten" with scenarios {
  with_tool(() => {
    expect run_command("simulate x")
      == CommandResult { exit_code: 2, stderr: "sliptag: \"x\": no such file or folder\n" }

    write_file("near", "{three_tags}S4\tGACTATGC\n")
    expect run_command("simulate near") == CommandResult {
      exit_code: 1,
      stderr: "sliptag: near: line 5: the tag of S4 is too near to that of S1\n",
    }

    expect run_command("simulate tags -o ./tags").exit_code == 1
    expect read_file("tags") == three_tags
  })
}
