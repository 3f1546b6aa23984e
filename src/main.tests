// These tests run the real main on a simulated machine.
import random
import server/scenarios {
  CommandResult, check_all_or_nothing, check_concurrent, main_host, read_file, run_command,
  start_command, write_file,
}
import ./feed { buffer_bytes }
import ./fixtures {
  fastq_of, junk, mixed_reads, record_of, short_rules, short_tag_file, short_tags, tied,
  usual_rules, usual_tag_file, worn,
}
import ./model {
  is_balanced, most_repeats, plain_cut, plain_row, plain_separation, random_word, with_edits,
}
import ./simulate as simulator { Damage, Plan }
import ./tag_file

fn counts_of(samples: [Int; 3], ambiguous: Int, unmatched: Int) -> CommandResult {
  CommandResult {
    stdout: "sample\ttag\treads\nS1\tCGACTATG\t{samples[0]}\nS2\tTCGATACG\t{samples[1]}\n"
      + "S3\tTGCTCAAC\t{samples[2]}\nambiguous\t-\t{ambiguous}\nunmatched\t-\t{unmatched}\n",
  }
}

fn with_tool(scene: fn()) {
  scenarios.run(
    main,
    autostart: false,
    files: [("tags", short_tag_file), ("reads", mixed_reads())],
    scene,
  )
}

test "design prints its tags, or saves them" with scenarios {
  with_tool(() => {
    command = "design --count 3 --length 8 --edits 1"
    expect run_command(command) == CommandResult { stdout: short_tag_file }
    expect run_command("{command} -o new") == CommandResult {}
    expect read_file("new") == short_tag_file
    expect run_command("{command} --seed 2").stdout != short_tag_file
  })
}

test "design writes nothing unless it finds every tag" with scenarios {
  with_tool(() => {
    expect run_command("design --count 2 --length 4 --edits 2 -o new") == CommandResult {
      exit_code: 1,
      stderr: "sliptag: found only 1 of 2 tags; try longer tags, fewer edits or looser limits\n",
    }

    expect read_file("new") is none
  })
}

test "design refuses options that are out of range" with scenarios {
  options = each("--length 32", "--length 0", "--count 0", "--edits -1", "--min-gc 61")
  with_tool(() => { expect run_command("design {options}").exit_code == 2 })
}

const organs = "liver\tCGAATCGAGTAT\nlung\tTCCGGTGTAAGT\n"

fn grow(kept: Str, options: Str) -> CommandResult {
  write_file("kept", kept)
  run_command("design --keep kept {options}")
}

test "new samples follow the kept ones, under the file's rules" with scenarios {
  (kept, options, added) = each(
    (usual_rules + organs, "--count 4", "S3\tCCAGAACGTTGA\nS4\tGGCTCGCTATTA\n"),
    (
      usual_rules + "S4\tGGCTCGCTATTA\ns3\tTCCGGTGTAAGT\n",
      "--count 4",
      "S5\tCGAATCGAGTAT\nS6\tCCAGAACGTTGA\n",
    ),
    (
      "# length=8 edits=1 min-gc=25 max-gc=75 max-letter=50 max-repeat=3\n"
        + "gut\tACGTGTCA\nS2\tTTGACCAG\n",
      "--count 10 --seed 5",
      "S03\tAAACACGG\nS04\tTGCGGTGA\nS05\tAATCGAAT\nS06\tCAGGACCG\n"
        + "S07\tGGTTCGAA\nS08\tCTAGTATA\nS09\tAAGGGAGA\nS10\tGCAGATGG\n",
    ),
  )

  with_tool(() => {
    expect grow(kept, options) == CommandResult { stdout: kept + added }
    expect grow(kept, "{options} -o new") == CommandResult {}
    expect read_file("new") == kept + added
    expect run_command("sort new reads").exit_code == 0
  })
}

test "a kept file is written in the usual layout" with scenarios {
  kept = each("", "\u{feff}") + usual_rules + "lung  TCCGGTGTAAGT\n\nliver CGAATCGAGTAT"
  ending = each("\n", "\r\n")
  with_tool(() => {
    expect grow(kept.replace("\n", ending), "--count 2")
      == CommandResult { stdout: usual_rules + "lung\tTCCGGTGTAAGT\nliver\tCGAATCGAGTAT\n" }
  })
}

test "any name that sort reads is kept as it is" with scenarios {
  name = each("Lung", "#1", "../søren", "\u{feff}a\u{a0}b", "a\u{1b}\u{0}", "Unmatched")
  kept = usual_rules + organs.replace("liver", name)
  with_tool(() => {
    expect grow(kept, "--count 3") == CommandResult { stdout: kept + "S3\tCCAGAACGTTGA\n" }
  })
}

test "looser limits let in more tags beside the kept ones" with scenarios {
  lung = "lung\tTCCGGTGTAAGT\n"
  kept = "# length=12 edits=2 min-gc=50 max-gc=50 max-letter=40 max-repeat=2\n{lung}"
  with_tool(() => {
    expect grow(kept, "--count 6 --min-gc 25 --max-gc 60 --max-repeat 3") == CommandResult {
      stdout: "# length=12 edits=2 min-gc=25 max-gc=60 max-letter=40 max-repeat=3\n{lung}"
        + "S2\tCCGAGCAGTTTA\nS3\tGTAACTGGGCTC\nS4\tCCTACTAGATAT\nS5\tCGAATCGAGTAT\n"
        + "S6\tGGCTCGCTATTA\n",
    }
  })
}

test "an option replaces just its own setting, even with its default value" with scenarios {
  kept = "# length=12 edits=1 min-gc=10 max-gc=90 max-letter=70 max-repeat=4\n{organs}"
  (setting, was, usual) = each(
    ("length", 12, 12),
    ("edits", 1, 2),
    ("min-gc", 10, 40),
    ("max-gc", 90, 60),
    ("max-letter", 70, 40),
    ("max-repeat", 4, 2),
  )

  with_tool(() => {
    expect grow(kept, "--count 2 --{setting} {usual}")
      == CommandResult { stdout: kept.replace("{setting}={was}", "{setting}={usual}") }
  })
}

test "one limit on G and C is set against the file's other, and not the default" with scenarios {
  kept = "# length=4 edits=0 min-gc=0 max-gc=100 max-letter=50 max-repeat=2\none\t"
  crossed = CommandResult {
    exit_code: 2,
    stderr: "sliptag: --min-gc is above --max-gc (see --help)\n",
  }

  with_tool(() => {
    expect grow("{kept}GCGA", "--count 3 --min-gc 75").exit_code == 0
    expect grow("{kept}ATAC", "--count 3 --max-gc 25").exit_code == 0
    expect grow("{kept}ACGT", "--count 3 --min-gc 51 --max-gc 50") == crossed
    expect run_command("design --min-gc 75") == crossed
    expect run_command("design --max-gc 25") == crossed
  })
}

test "a count or a setting that doesn't suit the kept samples is refused" with scenarios {
  blame = "with these options, the tag of"
  (options, message) = each(
    ("--count 1", "--count is 1, but there are 2 samples to keep"),
    ("--length 13", "{blame} liver has the wrong length"),
    ("--edits 4", "{blame} lung is too near to that of liver"),
    ("--min-gc 50", "{blame} liver has too many or too few of G and C"),
    ("--min-gc 61", "{blame} liver has too many or too few of G and C"),
    ("--max-gc 45 --count 2", "{blame} lung has too many or too few of G and C"),
    ("--max-letter 30", "{blame} liver has too many of one letter"),
    ("--max-repeat 1", "{blame} liver has a long repeat"),
  )

  with_tool(() => {
    expect grow(usual_rules + organs, "{options} -o new")
      == CommandResult { exit_code: 1, stderr: "sliptag: {message}\n" }
    expect read_file("new") is none
  })
}

test "the kept tags count among those that were found" with scenarios {
  kept = "# length=1 edits=0 min-gc=0 max-gc=100 max-letter=100 max-repeat=2\none\tG\n"
  with_tool(() => {
    expect grow(kept, "--count 5") == CommandResult {
      exit_code: 1,
      stderr: "sliptag: found only 4 of 5 tags; try longer tags, fewer edits or looser limits\n",
    }
  })
}

test "a file that sort refuses can't be kept, even with looser limits" with scenarios {
  kept = each("", usual_rules, "{usual_rules}gut\tAAACGTCGTCGT", "{short_tag_file}S4\tGACTATGC")
  with_tool(() => {
    refused = grow(kept, "--edits 0 --max-repeat 3")
    expect refused.exit_code == 1 and refused == run_command("sort kept reads")
    expect run_command("design --keep x")
      == CommandResult { exit_code: 2, stderr: "sliptag: \"x\": no such file or folder\n" }
  })
}

test "the kept file is never overwritten" with scenarios {
  out = each("kept", "./kept")
  with_tool(() => {
    expect grow(usual_rules + organs, "--count 4 -o {out}") == CommandResult {
      exit_code: 1,
      stderr: "sliptag: {out} is an input, so it won't be overwritten\n",
    }

    expect read_file("kept") == usual_rules + organs
  })
}

test "a second --keep is refused, and the first set is left as it was" with scenarios {
  with_tool(() => {
    write_file("A", usual_rules + organs)
    write_file("B", usual_rules + "gut\tGCATCTCTGCTA\nskin\tCAACAAGTGTCG\n")
    expect_refusal(
      "design --keep A --keep B --count 5 -o A",
      2,
      "--keep was given twice (see --help)",
    )
    expect run_command("design --keep A --count 2")
      == CommandResult { stdout: usual_rules + organs }
  })
}

// The options come from the help, so one that's added later is tried too.
test "no option takes a second value, in any spelling, even if the two agree" with scenarios {
  (command, option_count) = each(("design", 10), ("simulate tags", 6), ("sort tags reads", 4))
  with_tool(() => {
    help = run_command("{command} --help").stdout
    lines =
      help.lines().filter(line => line.trim().starts_with("-") and not line.contains("--help"))
    expect lines.size >= option_count
    for line in lines {
      names = line.words().list()[..2].filter(word => word.starts_with("-"))
      long = names[names.size - 1]
      var spellings: List<Text> = ["{long} 1", "{long}=1"]
      if names[0].strip_suffix(",") is some(short) { spellings += ["{short} 1", "{short}1"] }
      for first in spellings {
        for second in spellings {
          expect_refusal("{command} {first} {second}", 2, "{long} was given twice (see --help)")
        }
      }
    }
  })
}

test "a value or a file that looks like an option isn't a repeat" with scenarios {
  name = each("-u", "--unassigned")
  with_tool(() => {
    expect run_command("sort tags reads --unassigned={name}") == counts_of([3, 1, 1], 0, 3)
    expect run_command("sort -u rest -- tags {name}") == counts_of([0, 0, 0], 0, 3)
    expect read_file("rest") == fastq_of([tied, worn, junk])
  })
}

test "simulate gives the same reads for the same seed" with scenarios {
  with_tool(() => {
    reads = run_command("simulate tags --reads 5").stdout
    expect reads.lines().size == 20 and reads.starts_with("@1 sample=S")
    expect run_command("simulate tags --reads 5 -o new") == CommandResult {}
    expect read_file("new") == reads
    expect run_command("simulate tags --reads 5 --seed 2").stdout != reads
    expect run_command("simulate tags --reads 0") == CommandResult {}
  })
}

test "each of simulate's options reaches its plan" with scenarios {
  (option, damage) = each(
    ("--edits 3", Damage.exactly(3)),
    ("--error-rate 0.5", Damage.per_letter(0.5)),
    ("", Damage.per_letter(0.02)),
  )

  var stdout = ""
  plan = Plan { reads: 30, damage, tail: 70, seed: 9 }
  simulator.simulate(tag_file.parse(short_tag_file), plan, block => stdout.add(block.utf8_lossy()))
  with_tool(() => {
    expect run_command("simulate tags --reads 30 --tail 70 --seed 9 {option}")
      == CommandResult { stdout }
  })
}

test "simulate refuses options that make no sense" with scenarios {
  options = each("--error-rate 1.5", "--error-rate nan", "--edits 1 --error-rate 0.1", "--tail -1")
  with_tool(() => { expect run_command("simulate tags {options}").exit_code == 2 })
}

test "a tag file that's missing or wrong is reported, and is never overwritten" with scenarios {
  with_tool(() => {
    expect run_command("simulate x")
      == CommandResult { exit_code: 2, stderr: "sliptag: \"x\": no such file or folder\n" }

    write_file("near", "{short_tag_file}S4\tGACTATGC\n")
    expect run_command("simulate near") == CommandResult {
      exit_code: 1,
      stderr: "sliptag: near: line 5: the tag of S4 is too near to that of S1\n",
    }

    expect run_command("simulate tags -o ./tags").exit_code == 1
    expect read_file("tags") == short_tag_file
  })
}

test "a tag file may begin with a byte-order mark" with scenarios {
  with_tool(() => {
    write_file("marked", "\u{feff}{short_tag_file}")
    expect run_command("sort marked reads") == counts_of([3, 1, 1], 0, 3)
  })
}

test "sort counts each read once, and saves the unassigned ones" with scenarios {
  with_tool(() => {
    expect run_command("sort tags reads -u rest") == counts_of([3, 1, 1], 0, 3)
    expect read_file("rest") == fastq_of([tied, worn, junk])
    expect run_command("sort tags", input: mixed_reads()) == counts_of([3, 1, 1], 0, 3)
    expect run_command("sort tags -u rest", input: "") == counts_of([0, 0, 0], 0, 0)
    expect read_file("rest") == ""
  })
}

test "the counts begin a line of their own after a last read with no newline" with scenarios {
  unended = "@a\nAAAA\n+\nIIII"
  with_tool(() => {
    expect run_command("sort tags -u /dev/stdout", input: unended)
      == CommandResult { stdout: "{unended}\n{counts_of([0, 0, 0], 0, 1).stdout}" }
    expect run_command("sort tags -u rest", input: unended) == counts_of([0, 0, 0], 0, 1)
    expect read_file("rest") == unended
  })
}

test "a rescue takes a read with one nearest tag, and leaves a tie" with scenarios {
  with_tool(() => {
    expect run_command("sort tags reads --rescue 1 -u rest") == counts_of([3, 1, 2], 1, 1)
    expect read_file("rest") == fastq_of([tied, junk])
  })
}

test "a rescue goes by the whole of a long tag" with scenarios {
  tags = "# length=31 edits=2 min-gc=40 max-gc=60 max-letter=40 max-repeat=2\n"
    + "S1\tGTCTGGACTTCCGATGCTAGTCGGTCATGCG\nS2\tAGGAAGAACCTCCTTGCCGGAGCTTCACTAA\n"
  last_changed = "GTTCTGGACTATCCGATGCCTAGTCGGTCATGCANNNN"
  reads = fastq_of([
    "GTTCTGGACTATCCGATGCCTAGTCGGTCATGCGNNNN",
    last_changed,
    "GGAAGAACCCCTTGCCGGGCTTCACTAA",
    "AGGAAGAACCTCCTTGCCGGAGCTTCACTAAACGT",
  ])
  with_tool(() => {
    write_file("tags", tags)
    expect numbers_in(run_command("sort tags --rescue 1 -u rest", input: reads)) == "1 2 0 1"
    expect read_file("rest") == fastq_of([last_changed])
  })
}

test "reads that are longer than a piece are counted once" with scenarios {
  tail = "A".repeat(buffer_bytes)
  with_tool(() => {
    reads = fastq_of([junk, "CGACTATG" + tail, junk + tail, "TCGATACG"])
    write_file("long", reads)
    for source in ["tags long", "tags"] {
      expect run_command("sort {source} -u rest", input: reads) == counts_of([1, 1, 0], 0, 2)
      expect read_file("rest") == fastq_of([junk, junk + tail])
    }
  })
}

test "the unassigned reads of several jobs are all saved, in order" with scenarios {
  var reads = "", unassigned = ""
  for number in 0..650 {
    record = "@{number}\nG\n+\nI\n"
    reads.add(record + fastq_of(["CGACTATG"]))
    unassigned.add(record)
  }

  with_tool(() => {
    expect run_command("sort tags -u rest", input: reads) == counts_of([650, 0, 0], 0, 650)
    expect read_file("rest") == unassigned
  })
}

test "after a bad record, there are no counts and no file" with scenarios {
  with_tool(() => {
    expect run_command("sort tags -u rest", input: mixed_reads() + "@last\nAC") == CommandResult {
      exit_code: 1,
      stderr: "sliptag: read 9: the input ends in the middle of it\n",
    }

    expect read_file("rest") is none
  })
}

test "sort overwrites neither input" with scenarios {
  input = each("tags", "reads")
  with_tool(() => {
    expect run_command("sort tags reads -u {input}").exit_code == 1
    expect read_file("tags") == short_tag_file and read_file("reads") == mixed_reads()
  })
}

test "whatever fails, the unassigned reads are saved whole or not at all" with scenarios {
  with_tool(() => check_all_or_nothing("sort tags reads -u rest"))
}

// It's sorted in sections, and the first and the last have unassigned reads.
fn large_file() -> Text {
  mixed_reads() + fastq_of(["CGACTATG" + "A".repeat(buffer_bytes / 16)]).repeat(8) + mixed_reads()
}

test "a large input isn't overwritten either, however it's spelled" with scenarios {
  (out, exit_code) = each(("./large", 1), ("large/", 2), ("tags/", 2))
  with_tool(() => {
    write_file("large", large_file())
    expect run_command("sort tags large -u {out}").exit_code == exit_code
    expect read_file("tags") == short_tag_file and read_file("large") == large_file()
  })
}

test "after a bad record in a later section or piece, the old file is left" with scenarios {
  reads = large_file().repeat(2) + "AC\n"  // A reader may buffer a little more than a piece.
  source = each("tags large", "tags")
  with_tool(() => {
    write_file("large", reads)
    write_file("rest", "old")
    expect run_command("sort {source} -u rest", input: reads) == CommandResult {
      exit_code: 1,
      stderr: "sliptag: read 49: its first line doesn't begin with @\n",
    }

    expect read_file("rest") == "old"
  })
}

test "a file that's sorted in sections is also saved whole or not at all" with scenarios {
  set_time_limit(120s)
  with_tool(() => {
    write_file("large", large_file())
    check_all_or_nothing("sort tags large -u rest")
  })
}

// The proofs start from a set's rules, so this checks that each option becomes the right rule.
test "designed tags obey the limits on the command line, and load again" with scenarios {
  (length, edits, min_gc, max_gc, max_letter, max_repeat) =
    each((10, 1, 70, 80, 50, 1), (9, 0, 0, 25, 45, 3), (12, 2, 50, 50, 25, 2))
  with_tool(() => {
    command = "design --count 6 --length {length} --edits {edits} --min-gc {min_gc} "
      + "--max-gc {max_gc} --max-letter {max_letter} --max-repeat {max_repeat} -o new"
    expect run_command(command) == CommandResult {}
    lines = (read_file("new") else "").lines().map(line => copy line)
    expect lines[0]
      == "# length={length} edits={edits} min-gc={min_gc} max-gc={max_gc} "
        + "max-letter={max_letter} max-repeat={max_repeat}"

    tags = lines[1..].map(line => copy line["S1\t".size..])
    expect tags.size == 6
    for at, tag in tags {
      expect tag.size == length and is_balanced(tag, min_gc, max_gc, max_letter)
      expect most_repeats(tag) <= max_repeat
      expect tags[..at].all(other => plain_separation(other, tag) > 2 * edits)
    }

    expect run_command("sort new reads").exit_code == 0
  })
}

// The proofs stop at a list of counts, so this follows names, options and rows through main.
test "sort prints and saves what a plain model does" (seed: u32, is_piped: Bool) with scenarios {
  var rng = random.new(seed)
  var tags = copy short_tags
  var names: List<Str> = ["zebra", "S2", "mouse"]
  rng.shuffle(edit tags)
  rng.shuffle(edit names)
  rescue = [0, 1, 2, 7][rng.below(4)]

  var listing = copy short_rules
  for at, name in names {
    listing.add("{name} {tags[at]}\n{"\n".repeat(rng.below(2))}")
  }

  var input = "", unassigned = "", rows = [0; 5]
  for number in 0..40 {
    (tag, edits, tail) = (tags[rng.below(3)], rng.below(5), rng.below(5))
    letters = with_edits(edit rng, tag, "ACGTNacgt", edits) + random_word(edit rng, "ACGTN", tail)
    record = "@{number}\n{letters.utf8_lossy()}\n+\n{"@".repeat(letters.size)}\n".replace(
      "\n",
      ["\n", "\r\n"][rng.below(2)],
    )
    input.add(record + "\n".repeat(rng.below(2)))
    row = plain_row(tags.map(each => copy each.bytes), letters, 1 + rescue)
    rows[row] += 1
    if row >= tags.size { unassigned.add(record) }
  }

  var stdout = "sample\ttag\treads\n"
  for at, name in names { stdout.add("{name}\t{tags[at]}\t{rows[at]}\n") }
  stdout.add("ambiguous\t-\t{rows[3]}\nunmatched\t-\t{rows[4]}\n")
  with_tool(() => {
    write_file("tags", listing)
    if not is_piped { write_file("reads", input) }
    command = "sort tags {if is_piped { "" } else { "reads " }}--rescue {rescue} -u rest"
    expect run_command(command, input: if is_piped { input } else { "" })
      == CommandResult { stdout }
    expect read_file("rest") == unassigned
  })
}

// The last column of the counts.
fn numbers_in(run: CommandResult) -> Text {
  expect run.exit_code == 0 and run.stderr == ""
  run.stdout.lines()[1..].map(line => line.split('\t').last() else "").join(" ")
}

fn all_files() -> Text {
  main_host().edit_disk(disk => disk.files.keys()).sorted().join(" ")
}

test "a split gives each row a file, and cuts the samples' reads" with scenarios {
  untagged = record_of("none", "NNNNNNNNNNNNGGCA")
  reads = record_of("whole", "CGAATCGAGTATGGCA").replace("+", "+whole")
    + record_of("dropped", "CGATCGAGTATCCGA")
    + record_of("other", "TCCGGTGTAAGTACAC")
    + record_of("inserted", "CGAACTCGAGGTATgacc")
    + untagged
    + record_of("tied", "CGAATCGAGTACTAGGC")
    + record_of("bare", "CGAATCGAGTAT")
  starts = "# length=4 edits=0 min-gc=0 max-gc=100 max-letter=100 max-repeat=4\n"
    + "whole\tGGCA\ndropped\tCCGA\ninserted\tGACC\ntied\tAGGC\n"
  with_tool(() => {
    write_file("tags", usual_tag_file)
    write_file("reads", reads)
    expect numbers_in(run_command("sort tags reads --split out")) == "5 1 0 0 1"
    expect all_files()
      == "out/S1.fastq out/S2.fastq out/S3.fastq out/ambiguous.fastq out/unmatched.fastq reads tags"
    expect read_file("out/S1.fastq")
      == "@whole\nGGCA\n+whole\n2345\n@dropped\nCCGA\n+\n1234\n@inserted\ngacc\n+\n4567\n"
        + "@tied\nAGGC\n+\n3456\n@bare\n\n+\n\n"
    expect read_file("out/S2.fastq") == "@other\nACAC\n+\n2345\n"
    expect read_file("out/S3.fastq") == "" and read_file("out/unmatched.fastq") == untagged

    write_file("starts", starts)
    expect numbers_in(run_command("sort starts out/S1.fastq")) == "1 1 1 1 0 1"
    expect run_command("sort tags reads --split out")
      == CommandResult { exit_code: 1, stderr: "sliptag: out already exists\n" }
  })
}

fn expect_refusal(command: Str, exit_code: Int, message: Str) {
  write_file("rest", "old")
  before = main_host().edit_disk(disk => copy disk.files)
  expect run_command(command) == CommandResult { exit_code, stderr: "sliptag: {message}\n" }
  expect main_host().edit_disk(disk => disk.files == before)
}

test "a split that's refused, or meets a bad read, changes nothing" with scenarios {
  (arguments, exit_code, message) = each(
    ("tags reads --split tags -u rest", 1, "tags already exists"),
    ("tags reads --split . -u rest", 1, ". already exists"),
    ("tags reads --split out/ -u out", 1, "the unassigned reads can't go in out/"),
    ("tags reads --split out -u ./out/a/b", 1, "the unassigned reads can't go in out"),
    ("tags reads --split no/out -u rest", 2, "\"no/out\": no such file or folder"),
    ("tags reads --split out -u no/rest", 2, "\"no/rest\": no such file or folder"),
    ("tags bad --split out -u rest", 1, "read 9: the input ends in the middle of it"),
  )
  with_tool(() => {
    write_file("bad", mixed_reads() + "@last\nAC")
    expect_refusal("sort {arguments}", exit_code, message)
    expect run_command("sort tags reads --split out -u out2") == counts_of([3, 1, 1], 0, 3)
  })
}

test "a sample's name has to suit a file, but only in a split" with scenarios {
  with_tool(() => {
    write_file("tags", usual_tag_file.replace("S2", "../liver"))
    expect run_command("sort tags reads").exit_code == 0
    expect_refusal(
      "sort tags reads --split out -u rest",
      1,
      "with --split, the name of sample ../liver may have only ASCII letters, digits, _, - and .",
    )
  })
}

test "a folder that appears during a split is left alone, and so is the old file" with scenarios {
  with_tool(() => {
    write_file("rest", "old")
    slow = start_command("sort tags --split out -u rest")
    slow.type_text(fastq_of([junk]))
    scenarios.wait(1s)
    expect run_command("sort tags reads --split out").exit_code == 0
    slow.close_input()
    expect slow.wait_for_exit(1s) == 1 and slow.stdout() == ""
    expect read_file("out/unmatched.fastq") == fastq_of([tied, worn, junk])
    expect read_file("rest") == "old"
  })
}

test "of two splits to one folder, just one makes it" with scenarios {
  with_tool(() => {
    check_concurrent("sort tags reads --split out", "sort tags reads --rescue 1 --split out")
  })
}

test "however a split ends, its folder is complete or absent" with scenarios {
  with_tool(() => check_all_or_nothing("sort tags reads --split out"))
}

const some_reads: [Text; 3] = [
  record_of("a/1", "TCCGGTGTAAGTACGT"),
  record_of("b 1:N:0", "NNNNNNNNNNNN"),
  record_of("c", "TCCGTGTAAGTGGCA"),
]

const their_mates: [Text; 3] = [
  record_of("a/2", "CGAATCGAGTATAC"),
  record_of("b 2:N:0", "TCCGGTGTAAGTAA"),
  record_of("c", "TCCGGTGTAAGTCC"),
]

fn with_pairs(scene: fn()) {
  with_tool(() => {
    write_file("tags", usual_tag_file)
    write_file("reads", some_reads.join(""))
    write_file("mates", their_mates.join(""))
    scene()
  })
}

test "a mate goes uncut to its read's row, whatever it begins with" with scenarios {
  with_pairs(() => {
    run = run_command("sort tags --mates mates --split out", input: some_reads.join(""))
    expect numbers_in(run) == "0 2 0 0 1"
    expect read_file("out/S2_R1.fastq") == "@a/1\nACGT\n+\n2345\n@c\nGGCA\n+\n1234\n"
    expect read_file("out/S2_R2.fastq") == their_mates[0] + their_mates[2]
    expect read_file("out/unmatched_R2.fastq") == their_mates[1]
    expect read_file("out/S1_R2.fastq") == "" and all_files().count("out/") == 10
    expect numbers_in(run_command("sort tags out/S2_R2.fastq")) == "1 1 0 0 0"
  })
}

test "the first pair at fault is named, and nothing changes" with scenarios {
  (renamed, bad) = ("its name isn't the same as its read's", "its first line doesn't begin with @")

  // A digit stands for that record, and x for a bad one.
  (reads, mates, message) = each(
    ("012", "021", "mate 2: {renamed}"),
    ("01", "012", "mate 3: it has no read, since there are more mates than reads"),
    ("012", "", "mate 1: it's missing, since there are fewer mates than reads"),
    ("01x", "0x", "mate 2: {bad}"),
    ("0x", "01x", "read 2: {bad}"),
    ("0x", "0x", "mate 2: {bad}"),
    ("0", "0x", "mate 2: {bad}"),
    ("0x", "0", "read 2: {bad}"),
    ("01x", "02x", "mate 2: {renamed}"),
    ("012", "1", "mate 1: {renamed}"),
  )
  with_pairs(() => {
    write_file("reads", reads.bytes.map(c => copy (some_reads.get(c - '0') else "x\n")).join(""))
    write_file("mates", mates.bytes.map(c => copy (their_mates.get(c - '0') else "x\n")).join(""))
    expect_refusal("sort tags reads --mates mates --split out -u rest", 1, message)
  })
}

test "mates need a split, have to be there, and aren't overwritten" with scenarios {
  with_pairs(() => {
    expect run_command("sort tags reads --mates mates").exit_code == 2
    expect_refusal("sort tags reads --mates x --split out", 2, "\"x\": no such file or folder")
    expect_refusal(
      "sort tags reads --mates mates --split out -u mates",
      1,
      "mates is an input, so it won't be overwritten",
    )
  })
}

test "reads aren't accepted as their own mates, but a copy of them is" with scenarios {
  with_pairs(() => {
    expect_refusal(
      "sort tags reads --mates ./reads --split out -u rest",
      1,
      "the reads and the mates are the same file",
    )
    write_file("twin", some_reads.join(""))
    expect numbers_in(run_command("sort tags reads --mates twin --split out")) == "0 2 0 0 1"
  })
}

test "a folder of pairs is complete or absent too" with scenarios {
  with_pairs(() => check_all_or_nothing("sort tags reads --mates mates --split out"))
}

// Adds a record to the input in any allowed form, and returns it as a split has to write it.
fn add_random_record(
  edit rng: random.Rng,
  edit input: Text,
  name: Str,
  letters: Str,
  cut: Int,
) -> Text {
  header = "@{name}{["", "/1", "/2"][rng.below(3)]}{["", " x/1 ", "\ty"][rng.below(3)]}"
  plus = ["+", "+{name} "][rng.below(2)]
  qualities = random_word(edit rng, "@+ABCDEF", letters.size).utf8_lossy()
  for line in [header[..], letters, plus[..], qualities[..]] {
    input.add(line + ["\n", "\r\n"][rng.below(2)])
  }

  input.add(["", "\n", "\r\n"][rng.below(3)])
  "{header}\n{letters[cut..]}\n{plus}\n{qualities[cut..]}\n"
}

test "a split writes what a plain model does, and changes no other output" (
  seed: u32,
  is_paired: Bool,
) with scenarios {
  var rng = random.new(seed), tags = copy short_tags
  rng.shuffle(edit tags)
  names = ["zebra", "S2", "S2_R1", "ambiguous", "unmatched"]
  rescue = [0, 1, 2, 7][rng.below(4)]
  var listing = copy short_rules
  for at, tag in tags { listing.add("{names[at]} {tag}\n") }

  var reads = "", mates = "", files = List.filled(names.size, (Text(), Text()))
  for number in 0..rng.below(30) {
    (tag, edits, tail) = (tags[rng.below(3)], rng.below(5), rng.below(5))
    letters = with_edits(edit rng, tag, "ACGTNacgt", edits) + random_word(edit rng, "ACgtN", tail)
    mate = if rng.below(4) == 0 { "" } else { tags[rng.below(3)] }
    row = plain_row(tags.map(each => copy each.bytes), letters, 1 + rescue)
    cut = if row < tags.size { plain_cut(tags[row], letters) } else { 0 }
    files[row].0.add(add_random_record(edit rng, edit reads, "{number}", letters.utf8_lossy(), cut))
    files[row].1.add(add_random_record(edit rng, edit mates, "{number}", mate, 0))
  }

  command = "sort tags{["", " reads"][rng.below(2)]} --rescue {rescue}"
  with_tool(() => {
    write_file("tags", listing)
    write_file("reads", reads)
    write_file("mates", mates)
    options = if is_paired { "--split out --mates mates" } else { "--split out" }
    expect run_command("{command} -u rest {options}", input: reads)
      == run_command("{command} -u plain", input: reads)
    expect read_file("rest") == read_file("plain")
    expect all_files().count("out/") == names.size * (1 + Int(is_paired))
    for row, name in names {
      expect read_file("out/{name}{if is_paired { "_R1" } else { "" }}.fastq") == files[row].0
      if is_paired { expect read_file("out/{name}_R2.fastq") == files[row].1 }
    }
  })
}
