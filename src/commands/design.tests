// These tests run `design`, with and without `--keep`.
import server/scenarios { CommandResult, read_file, run_command, write_file }
import /src/fixtures { organs, short_tag_file, usual_rules }
import /src/model { is_balanced, most_repeats, plain_separation }
import ./tool { expect_refusal, with_tool }

fn grow(kept: Str, options: Str) -> CommandResult {
  write_file("kept", kept)
  run_command("design --keep kept {options}")
}

test "design prints its tags, or saves them" with scenarios {
  with_tool(() => {
    command = "design --count 3 --length 8 --edits 1"
    expect run_command(command) == CommandResult { stdout: short_tag_file }
    expect run_command("{command} -o new") == CommandResult {}
    expect read_file("new") == short_tag_file
    expect run_command("{command} --seed 2").stdout != short_tag_file
  })
}

test "a seed always gives the same tags" with scenarios {
  limits = "--min-gc 50 --max-gc 50 --max-letter 30 --max-repeat 1"
  stdout = "# length=10 edits=1 min-gc=50 max-gc=50 max-letter=30 max-repeat=1\n"
    + "S1\tCATCTGTAGC\nS2\tTAGCGTCGAT\nS3\tCTAGTACAGC\nS4\tCTGTCGATAG\nS5\tCGATGTAGCT\n"
  with_tool(() => {
    expect run_command("design --count 5 --length 10 --edits 1 {limits} --seed 3")
      == CommandResult { stdout }
  })
}

test "design writes nothing unless it finds every tag" with scenarios {
  with_tool(() => {
    expect run_command("design --count 2 --length 4 --edits 2 -o new") == CommandResult {
      exit_code: 1,
      stderr: "sliptag: found only 1 of 2 tags; try longer tags, fewer edits or looser limits\n",
    }

    expect read_file("new") is none
  })
}

test "design refuses options that are out of range" with scenarios {
  options = each("--length 32", "--length 0", "--count 0", "--edits -1", "--min-gc 61")
  with_tool(() => { expect run_command("design {options}").exit_code == 2 })
}

// The proofs start from a set's rules, so this checks that each option becomes the right rule.
test "designed tags obey the limits on the command line, and load again" with scenarios {
  (length, edits, min_gc, max_gc, max_letter, max_repeat) =
    each((10, 1, 70, 80, 50, 1), (9, 0, 0, 25, 45, 3), (12, 2, 50, 50, 25, 2))
  with_tool(() => {
    command = "design --count 6 --length {length} --edits {edits} --min-gc {min_gc} "
      + "--max-gc {max_gc} --max-letter {max_letter} --max-repeat {max_repeat} -o new"
    expect run_command(command) == CommandResult {}
    lines = (read_file("new") else "").lines().map(line => copy line)
    expect lines[0]
      == "# length={length} edits={edits} min-gc={min_gc} max-gc={max_gc} "
        + "max-letter={max_letter} max-repeat={max_repeat}"

    tags = lines[1..].map(line => copy line["S1\t".size..])
    expect tags.size == 6
    for at, tag in tags {
      expect tag.size == length and is_balanced(tag, min_gc, max_gc, max_letter)
      expect most_repeats(tag) <= max_repeat
      expect tags[..at].all(other => plain_separation(other, tag) > 2 * edits)
    }

    expect run_command("sort new reads").exit_code == 0
  })
}

test "new samples follow the kept ones, under the file's rules" with scenarios {
  (kept, options, added) = each(
    (usual_rules + organs, "--count 4", "S3\tCCAGAACGTTGA\nS4\tGGCTCGCTATTA\n"),
    (
      usual_rules + "S4\tGGCTCGCTATTA\ns3\tTCCGGTGTAAGT\n",
      "--count 4",
      "S5\tCGAATCGAGTAT\nS6\tCCAGAACGTTGA\n",
    ),
    (
      "# length=8 edits=1 min-gc=25 max-gc=75 max-letter=50 max-repeat=3\n"
        + "gut\tACGTGTCA\nS2\tTTGACCAG\n",
      "--count 10 --seed 5",
      "S03\tAAACACGG\nS04\tTGCGGTGA\nS05\tAATCGAAT\nS06\tCAGGACCG\n"
        + "S07\tGGTTCGAA\nS08\tCTAGTATA\nS09\tAAGGGAGA\nS10\tGCAGATGG\n",
    ),
  )

  with_tool(() => {
    expect grow(kept, options) == CommandResult { stdout: kept + added }
    expect grow(kept, "{options} -o new") == CommandResult {}
    expect read_file("new") == kept + added
    expect run_command("sort new reads").exit_code == 0
  })
}

test "a kept file is written in the usual layout" with scenarios {
  kept = each("", "\u{feff}") + usual_rules + "lung  TCCGGTGTAAGT\n\nliver CGAATCGAGTAT"
  ending = each("\n", "\r\n")
  with_tool(() => {
    expect grow(kept.replace("\n", ending), "--count 2")
      == CommandResult { stdout: usual_rules + "lung\tTCCGGTGTAAGT\nliver\tCGAATCGAGTAT\n" }
  })
}

test "any name that sort reads is kept as it is" with scenarios {
  name = each("Lung", "#1", "../søren", "\u{feff}a\u{a0}b", "a\u{1b}\u{0}", "Unmatched")
  kept = usual_rules + organs.replace("liver", name)
  with_tool(() => {
    expect grow(kept, "--count 3") == CommandResult { stdout: kept + "S3\tCCAGAACGTTGA\n" }
  })
}

test "looser limits let in more tags beside the kept ones" with scenarios {
  lung = "lung\tTCCGGTGTAAGT\n"
  kept = "# length=12 edits=2 min-gc=50 max-gc=50 max-letter=40 max-repeat=2\n{lung}"
  with_tool(() => {
    expect grow(kept, "--count 6 --min-gc 25 --max-gc 60 --max-repeat 3") == CommandResult {
      stdout: "# length=12 edits=2 min-gc=25 max-gc=60 max-letter=40 max-repeat=3\n{lung}"
        + "S2\tCCGAGCAGTTTA\nS3\tGTAACTGGGCTC\nS4\tCCTACTAGATAT\nS5\tCGAATCGAGTAT\n"
        + "S6\tGGCTCGCTATTA\n",
    }
  })
}

test "an option replaces just its own setting, even with its default value" with scenarios {
  kept = "# length=12 edits=1 min-gc=10 max-gc=90 max-letter=70 max-repeat=4\n{organs}"
  (setting, was, usual) = each(
    ("length", 12, 12),
    ("edits", 1, 2),
    ("min-gc", 10, 40),
    ("max-gc", 90, 60),
    ("max-letter", 70, 40),
    ("max-repeat", 4, 2),
  )

  with_tool(() => {
    expect grow(kept, "--count 2 --{setting} {usual}")
      == CommandResult { stdout: kept.replace("{setting}={was}", "{setting}={usual}") }
  })
}

test "one limit on G and C is set against the file's other, and not the default" with scenarios {
  kept = "# length=4 edits=0 min-gc=0 max-gc=100 max-letter=50 max-repeat=2\none\t"
  crossed = CommandResult {
    exit_code: 2,
    stderr: "sliptag: --min-gc is above --max-gc (see --help)\n",
  }

  with_tool(() => {
    expect grow("{kept}GCGA", "--count 3 --min-gc 75").exit_code == 0
    expect grow("{kept}ATAC", "--count 3 --max-gc 25").exit_code == 0
    expect grow("{kept}ACGT", "--count 3 --min-gc 51 --max-gc 50") == crossed
    expect run_command("design --min-gc 75") == crossed
    expect run_command("design --max-gc 25") == crossed
  })
}

test "a count or a setting that doesn't suit the kept samples is refused" with scenarios {
  blame = "with these options, the tag of"
  (options, message) = each(
    ("--count 1", "--count is 1, but there are 2 samples to keep"),
    ("--length 13", "{blame} liver has the wrong length"),
    ("--edits 4", "{blame} lung is too near to that of liver"),
    ("--min-gc 50", "{blame} liver has too many or too few of G and C"),
    ("--min-gc 61", "{blame} liver has too many or too few of G and C"),
    ("--max-gc 45 --count 2", "{blame} lung has too many or too few of G and C"),
    ("--max-letter 30", "{blame} liver has too many of one letter"),
    ("--max-repeat 1", "{blame} liver has a long repeat"),
  )

  with_tool(() => {
    expect grow(usual_rules + organs, "{options} -o new")
      == CommandResult { exit_code: 1, stderr: "sliptag: {message}\n" }
    expect read_file("new") is none
  })
}

test "the kept tags count among those that were found" with scenarios {
  kept = "# length=1 edits=0 min-gc=0 max-gc=100 max-letter=100 max-repeat=2\none\tG\n"
  with_tool(() => {
    expect grow(kept, "--count 5") == CommandResult {
      exit_code: 1,
      stderr: "sliptag: found only 4 of 5 tags; try longer tags, fewer edits or looser limits\n",
    }
  })
}

test "a file that sort refuses can't be kept, even with looser limits" with scenarios {
  kept = each("", usual_rules, "{usual_rules}gut\tAAACGTCGTCGT", "{short_tag_file}S4\tGACTATGC")
  with_tool(() => {
    refused = grow(kept, "--edits 0 --max-repeat 3")
    expect refused.exit_code == 1 and refused == run_command("sort kept reads")
    expect run_command("design --keep x")
      == CommandResult { exit_code: 2, stderr: "sliptag: \"x\": no such file or folder\n" }
  })
}

test "the kept file is never overwritten" with scenarios {
  out = each("kept", "./kept")
  with_tool(() => {
    expect grow(usual_rules + organs, "--count 4 -o {out}") == CommandResult {
      exit_code: 1,
      stderr: "sliptag: {out} is an input, so it won't be overwritten\n",
    }

    expect read_file("kept") == usual_rules + organs
  })
}

test "a second --keep is refused, and the first set is left as it was" with scenarios {
  with_tool(() => {
    write_file("A", usual_rules + organs)
    write_file("B", usual_rules + "gut\tGCATCTCTGCTA\nskin\tCAACAAGTGTCG\n")
    expect_refusal(
      "design --keep A --keep B --count 5 -o A",
      2,
      "--keep was given twice (see --help)",
    )
    expect run_command("design --keep A --count 2")
      == CommandResult { stdout: usual_rules + organs }
  })
}
