// These tests run `sort` without `--split`.
import random
import server/scenarios { CommandResult, check_all_or_nothing, read_file, run_command, write_file }
import /src/feed { buffer_bytes }
import /src/fixtures {
  fastq_of, junk, mixed_reads, organs, short_rules, short_tag_file, short_tags, tied, usual_rules,
  worn,
}
import /src/model { plain_row, random_word, with_edits }
import ./tool { counts_of, numbers_in, with_tool }

// It's sorted in sections, and the first and the last have unassigned reads.
fn large_file() -> Text {
  mixed_reads() + fastq_of(["CGACTATG" + "A".repeat(buffer_bytes / 16)]).repeat(8) + mixed_reads()
}

test "sort counts each read once, and saves the unassigned ones" with scenarios {
  with_tool(() => {
    expect run_command("sort tags reads -u rest") == counts_of([3, 1, 1], 0, 3)
    expect read_file("rest") == fastq_of([tied, worn, junk])
    expect run_command("sort tags", input: mixed_reads()) == counts_of([3, 1, 1], 0, 3)
    expect run_command("sort tags -u rest", input: "") == counts_of([0, 0, 0], 0, 0)
    expect read_file("rest") == ""
  })
}

test "a tag file may begin with a byte-order mark" with scenarios {
  with_tool(() => {
    write_file("marked", "\u{feff}{short_tag_file}")
    expect run_command("sort marked reads") == counts_of([3, 1, 1], 0, 3)
  })
}

test "a # doesn't comment a sample out" with scenarios {
  with_tool(() => {
    write_file("tags", short_tag_file.replace("S2", "#S2"))
    expect run_command("sort tags", input: "")
      == CommandResult { stdout: counts_of([0, 0, 0], 0, 0).stdout.replace("S2", "#S2") }
  })
}

test "a rescue takes a read with one nearest tag, and leaves a tie" with scenarios {
  with_tool(() => {
    expect run_command("sort tags reads --rescue 1 -u rest") == counts_of([3, 1, 2], 1, 1)
    expect read_file("rest") == fastq_of([tied, junk])
  })
}

test "a deep rescue takes reads that end inside their tags" with scenarios {
  reads = fastq_of(["CGAANC", "TCCG", "CGAAT", "TCCGG", ""])
  with_tool(() => {
    write_file("tags", usual_rules + organs)
    expect numbers_in(run_command("sort tags --rescue 5 -u rest", input: reads)) == "1 1 1 2"
    expect read_file("rest") == fastq_of(["TCCG", "CGAAT", ""])
  })
}

test "a rescue goes by the whole of a long tag" with scenarios {
  tags = "# length=31 edits=2 min-gc=40 max-gc=60 max-letter=40 max-repeat=2\n"
    + "S1\tGTCTGGACTTCCGATGCTAGTCGGTCATGCG\nS2\tAGGAAGAACCTCCTTGCCGGAGCTTCACTAA\n"
  last_changed = "GTTCTGGACTATCCGATGCCTAGTCGGTCATGCANNNN"
  reads = fastq_of([
    "GTTCTGGACTATCCGATGCCTAGTCGGTCATGCGNNNN",
    last_changed,
    "GGAAGAACCCCTTGCCGGGCTTCACTAA",
    "AGGAAGAACCTCCTTGCCGGAGCTTCACTAAACGT",
  ])
  with_tool(() => {
    write_file("tags", tags)
    expect numbers_in(run_command("sort tags --rescue 1 -u rest", input: reads)) == "1 2 0 1"
    expect read_file("rest") == fastq_of([last_changed])
  })
}

test "reads that are longer than a buffer are counted once" with scenarios {
  tail = "A".repeat(buffer_bytes)
  with_tool(() => {
    reads = fastq_of([junk, "CGACTATG" + tail, junk + tail, "TCGATACG"])
    write_file("long", reads)
    for source in ["tags long", "tags"] {
      expect run_command("sort {source} -u rest", input: reads) == counts_of([1, 1, 0], 0, 2)
      expect read_file("rest") == fastq_of([junk, junk + tail])
    }
  })
}

test "the unassigned reads of several jobs are all saved, in order" with scenarios {
  var reads = "", unassigned = ""
  for number in 0..650 {
    record = "@{number}\nG\n+\nI\n"
    reads.add(record + fastq_of(["CGACTATG"]))
    unassigned.add(record)
  }

  with_tool(() => {
    expect run_command("sort tags -u rest", input: reads) == counts_of([650, 0, 0], 0, 650)
    expect read_file("rest") == unassigned
  })
}

test "the counts begin a line of their own after a last read with no newline" with scenarios {
  unended = "@a\nAAAA\n+\nIIII"
  with_tool(() => {
    expect run_command("sort tags -u /dev/stdout", input: unended)
      == CommandResult { stdout: "{unended}\n{counts_of([0, 0, 0], 0, 1).stdout}" }
    expect run_command("sort tags -u rest", input: unended) == counts_of([0, 0, 0], 0, 1)
    expect read_file("rest") == unended
  })
}

// The proofs stop at a list of counts, so this follows names, options and rows through main.
test "sort prints and saves what a plain model does" (seed: u32, is_piped: Bool) with scenarios {
  var rng = random.new(seed)
  var tags = copy short_tags
  var names: List<Str> = ["zebra", "S2", "mouse"]
  rng.shuffle(edit tags)
  rng.shuffle(edit names)
  rescue = [0, 1, 2, 7][rng.below(4)]

  var listing = copy short_rules
  for at, name in names {
    listing.add("{name} {tags[at]}\n{"\n".repeat(rng.below(2))}")
  }

  var input = "", unassigned = "", rows = [0; 5]
  for number in 0..40 {
    (tag, edits, tail) = (tags[rng.below(3)], rng.below(5), rng.below(5))
    letters = with_edits(edit rng, tag, "ACGTNacgt", edits) + random_word(edit rng, "ACGTN", tail)
    record = "@{number}\n{letters.utf8_lossy()}\n+\n{"@".repeat(letters.size)}\n".replace(
      "\n",
      ["\n", "\r\n"][rng.below(2)],
    )
    input.add(record + "\n".repeat(rng.below(2)))
    row = plain_row(tags.map(each => copy each.bytes), letters, 1 + rescue)
    rows[row] += 1
    if row >= tags.size { unassigned.add(record) }
  }

  var stdout = "sample\ttag\treads\n"
  for at, name in names { stdout.add("{name}\t{tags[at]}\t{rows[at]}\n") }
  stdout.add("ambiguous\t-\t{rows[3]}\nunmatched\t-\t{rows[4]}\n")
  with_tool(() => {
    write_file("tags", listing)
    if not is_piped { write_file("reads", input) }
    command = "sort tags {if is_piped { "" } else { "reads " }}--rescue {rescue} -u rest"
    expect run_command(command, input: if is_piped { input } else { "" })
      == CommandResult { stdout }
    expect read_file("rest") == unassigned
  })
}

test "after a bad record, there are no counts and no file" with scenarios {
  with_tool(() => {
    expect run_command("sort tags -u rest", input: mixed_reads() + "@last\nAC") == CommandResult {
      exit_code: 1,
      stderr: "sliptag: read 9: the input ends in the middle of it\n",
    }

    expect read_file("rest") is none
  })
}

test "after a bad record in a later section or buffer, the old file is left" with scenarios {
  reads = large_file().repeat(2) + "AC\n"  // A reader may buffer a little more than it's asked to.
  source = each("tags large", "tags")
  with_tool(() => {
    write_file("large", reads)
    write_file("rest", "old")
    expect run_command("sort {source} -u rest", input: reads) == CommandResult {
      exit_code: 1,
      stderr: "sliptag: read 49: its first line doesn't begin with @\n",
    }

    expect read_file("rest") == "old"
  })
}

test "sort overwrites neither input" with scenarios {
  input = each("tags", "reads")
  with_tool(() => {
    expect run_command("sort tags reads -u {input}").exit_code == 1
    expect read_file("tags") == short_tag_file and read_file("reads") == mixed_reads()
  })
}

test "a large input isn't overwritten either, however it's spelled" with scenarios {
  (out, exit_code) = each(("./large", 1), ("large/", 2), ("tags/", 2))
  with_tool(() => {
    write_file("large", large_file())
    expect run_command("sort tags large -u {out}").exit_code == exit_code
    expect read_file("tags") == short_tag_file and read_file("large") == large_file()
  })
}

test "whatever fails, the unassigned reads are saved whole or not at all" with scenarios {
  with_tool(() => check_all_or_nothing("sort tags reads -u rest"))
}

test "a file that's sorted in sections is also saved whole or not at all" with scenarios {
  set_time_limit(120s)
  with_tool(() => {
    write_file("large", large_file())
    check_all_or_nothing("sort tags large -u rest")
  })
}
