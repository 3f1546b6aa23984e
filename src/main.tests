// These tests run the real main on a simulated machine.
import random
import server/scenarios {
  CommandResult, check_all_or_nothing, check_concurrent, read_file, run_command, start_command,
  write_file,
}
import ./commands/tool { all_files, counts_of, expect_refusal, numbers_in, with_tool }
import ./feed { buffer_bytes }
import ./fixtures {
  fastq_of, junk, mixed_reads, record_of, short_rules, short_tag_file, short_tags, tied,
  usual_tag_file, worn,
}
import ./model { plain_cut, plain_row, random_word, with_edits }

// The options come from the help, so one that's added later is tried too.
test "no option takes a second value, in any spelling, even if the two agree" with scenarios {
  (command, option_count) = each(("design", 10), ("simulate tags", 6), ("sort tags reads", 4))
  with_tool(() => {
    help = run_command("{command} --help").stdout
    lines =
      help.lines().filter(line => line.trim().starts_with("-") and not line.contains("--help"))
    expect lines.size >= option_count
    for line in lines {
      names = line.words().list()[..2].filter(word => word.starts_with("-"))
      long = names[names.size - 1]
      var spellings: List<Text> = ["{long} 1", "{long}=1"]
      if names[0].strip_suffix(",") is some(short) { spellings += ["{short} 1", "{short}1"] }
      for first in spellings {
        for second in spellings {
          expect_refusal("{command} {first} {second}", 2, "{long} was given twice (see --help)")
        }
      }
    }
  })
}

test "a value or a file that looks like an option isn't a repeat" with scenarios {
  name = each("-u", "--unassigned")
  with_tool(() => {
    expect run_command("sort tags reads --unassigned={name}") == counts_of([3, 1, 1], 0, 3)
    expect run_command("sort -u rest -- tags {name}") == counts_of([0, 0, 0], 0, 3)
    expect read_file("rest") == fastq_of([tied, worn, junk])
  })
}

test "a tag file may begin with a byte-order mark" with scenarios {
  with_tool(() => {
    write_file("marked", "\u{feff}{short_tag_file}")
    expect run_command("sort marked reads") == counts_of([3, 1, 1], 0, 3)
  })
}

test "sort counts each read once, and saves the unassigned ones" with scenarios {
  with_tool(() => {
    expect run_command("sort tags reads -u rest") == counts_of([3, 1, 1], 0, 3)
    expect read_file("rest") == fastq_of([tied, worn, junk])
    expect run_command("sort tags", input: mixed_reads()) == counts_of([3, 1, 1], 0, 3)
    expect run_command("sort tags -u rest", input: "") == counts_of([0, 0, 0], 0, 0)
    expect read_file("rest") == ""
  })
}

test "the counts begin a line of their own after a last read with no newline" with scenarios {
  unended = "@a\nAAAA\n+\nIIII"
  with_tool(() => {
    expect run_command("sort tags -u /dev/stdout", input: unended)
      == CommandResult { stdout: "{unended}\n{counts_of([0, 0, 0], 0, 1).stdout}" }
    expect run_command("sort tags -u rest", input: unended) == counts_of([0, 0, 0], 0, 1)
    expect read_file("rest") == unended
  })
}

test "a rescue takes a read with one nearest tag, and leaves a tie" with scenarios {
  with_tool(() => {
    expect run_command("sort tags reads --rescue 1 -u rest") == counts_of([3, 1, 2], 1, 1)
    expect read_file("rest") == fastq_of([tied, junk])
  })
}

test "a rescue goes by the whole of a long tag" with scenarios {
  tags = "# length=31 edits=2 min-gc=40 max-gc=60 max-letter=40 max-repeat=2\n"
    + "S1\tGTCTGGACTTCCGATGCTAGTCGGTCATGCG\nS2\tAGGAAGAACCTCCTTGCCGGAGCTTCACTAA\n"
  last_changed = "GTTCTGGACTATCCGATGCCTAGTCGGTCATGCANNNN"
  reads = fastq_of([
    "GTTCTGGACTATCCGATGCCTAGTCGGTCATGCGNNNN",
    last_changed,
    "GGAAGAACCCCTTGCCGGGCTTCACTAA",
    "AGGAAGAACCTCCTTGCCGGAGCTTCACTAAACGT",
  ])
  with_tool(() => {
    write_file("tags", tags)
    expect numbers_in(run_command("sort tags --rescue 1 -u rest", input: reads)) == "1 2 0 1"
    expect read_file("rest") == fastq_of([last_changed])
  })
}

test "reads that are longer than a piece are counted once" with scenarios {
  tail = "A".repeat(buffer_bytes)
  with_tool(() => {
    reads = fastq_of([junk, "CGACTATG" + tail, junk + tail, "TCGATACG"])
    write_file("long", reads)
    for source in ["tags long", "tags"] {
      expect run_command("sort {source} -u rest", input: reads) == counts_of([1, 1, 0], 0, 2)
      expect read_file("rest") == fastq_of([junk, junk + tail])
    }
  })
}

test "the unassigned reads of several jobs are all saved, in order" with scenarios {
  var reads = "", unassigned = ""
  for number in 0..650 {
    record = "@{number}\nG\n+\nI\n"
    reads.add(record + fastq_of(["CGACTATG"]))
    unassigned.add(record)
  }

  with_tool(() => {
    expect run_command("sort tags -u rest", input: reads) == counts_of([650, 0, 0], 0, 650)
    expect read_file("rest") == unassigned
  })
}

test "after a bad record, there are no counts and no file" with scenarios {
  with_tool(() => {
    expect run_command("sort tags -u rest", input: mixed_reads() + "@last\nAC") == CommandResult {
      exit_code: 1,
      stderr: "sliptag: read 9: the input ends in the middle of it\n",
    }

    expect read_file("rest") is none
  })
}

test "sort overwrites neither input" with scenarios {
  input = each("tags", "reads")
  with_tool(() => {
    expect run_command("sort tags reads -u {input}").exit_code == 1
    expect read_file("tags") == short_tag_file and read_file("reads") == mixed_reads()
  })
}

test "whatever fails, the unassigned reads are saved whole or not at all" with scenarios {
  with_tool(() => check_all_or_nothing("sort tags reads -u rest"))
}

// It's sorted in sections, and the first and the last have unassigned reads.
fn large_file() -> Text {
  mixed_reads() + fastq_of(["CGACTATG" + "A".repeat(buffer_bytes / 16)]).repeat(8) + mixed_reads()
}

test "a large input isn't overwritten either, however it's spelled" with scenarios {
  (out, exit_code) = each(("./large", 1), ("large/", 2), ("tags/", 2))
  with_tool(() => {
    write_file("large", large_file())
    expect run_command("sort tags large -u {out}").exit_code == exit_code
    expect read_file("tags") == short_tag_file and read_file("large") == large_file()
  })
}

test "after a bad record in a later section or piece, the old file is left" with scenarios {
  reads = large_file().repeat(2) + "AC\n"  // A reader may buffer a little more than a piece.
  source = each("tags large", "tags")
  with_tool(() => {
    write_file("large", reads)
    write_file("rest", "old")
    expect run_command("sort {source} -u rest", input: reads) == CommandResult {
      exit_code: 1,
      stderr: "sliptag: read 49: its first line doesn't begin with @\n",
    }

    expect read_file("rest") == "old"
  })
}

test "a file that's sorted in sections is also saved whole or not at all" with scenarios {
  set_time_limit(120s)
  with_tool(() => {
    write_file("large", large_file())
    check_all_or_nothing("sort tags large -u rest")
  })
}

// The proofs stop at a list of counts, so this follows names, options and rows through main.
test "sort prints and saves what a plain model does" (seed: u32, is_piped: Bool) with scenarios {
  var rng = random.new(seed)
  var tags = copy short_tags
  var names: List<Str> = ["zebra", "S2", "mouse"]
  rng.shuffle(edit tags)
  rng.shuffle(edit names)
  rescue = [0, 1, 2, 7][rng.below(4)]

  var listing = copy short_rules
  for at, name in names {
    listing.add("{name} {tags[at]}\n{"\n".repeat(rng.below(2))}")
  }

  var input = "", unassigned = "", rows = [0; 5]
  for number in 0..40 {
    (tag, edits, tail) = (tags[rng.below(3)], rng.below(5), rng.below(5))
    letters = with_edits(edit rng, tag, "ACGTNacgt", edits) + random_word(edit rng, "ACGTN", tail)
    record = "@{number}\n{letters.utf8_lossy()}\n+\n{"@".repeat(letters.size)}\n".replace(
      "\n",
      ["\n", "\r\n"][rng.below(2)],
    )
    input.add(record + "\n".repeat(rng.below(2)))
    row = plain_row(tags.map(each => copy each.bytes), letters, 1 + rescue)
    rows[row] += 1
    if row >= tags.size { unassigned.add(record) }
  }

  var stdout = "sample\ttag\treads\n"
  for at, name in names { stdout.add("{name}\t{tags[at]}\t{rows[at]}\n") }
  stdout.add("ambiguous\t-\t{rows[3]}\nunmatched\t-\t{rows[4]}\n")
  with_tool(() => {
    write_file("tags", listing)
    if not is_piped { write_file("reads", input) }
    command = "sort tags {if is_piped { "" } else { "reads " }}--rescue {rescue} -u rest"
    expect run_command(command, input: if is_piped { input } else { "" })
      == CommandResult { stdout }
    expect read_file("rest") == unassigned
  })
}

test "a split gives each row a file, and cuts the samples' reads" with scenarios {
  untagged = record_of("none", "NNNNNNNNNNNNGGCA")
  reads = record_of("whole", "CGAATCGAGTATGGCA").replace("+", "+whole")
    + record_of("dropped", "CGATCGAGTATCCGA")
    + record_of("other", "TCCGGTGTAAGTACAC")
    + record_of("inserted", "CGAACTCGAGGTATgacc")
    + untagged
    + record_of("tied", "CGAATCGAGTACTAGGC")
    + record_of("bare", "CGAATCGAGTAT")
  starts = "# length=4 edits=0 min-gc=0 max-gc=100 max-letter=100 max-repeat=4\n"
    + "whole\tGGCA\ndropped\tCCGA\ninserted\tGACC\ntied\tAGGC\n"
  with_tool(() => {
    write_file("tags", usual_tag_file)
    write_file("reads", reads)
    expect numbers_in(run_command("sort tags reads --split out")) == "5 1 0 0 1"
    expect all_files()
      == "out/S1.fastq out/S2.fastq out/S3.fastq out/ambiguous.fastq out/unmatched.fastq reads tags"
    expect read_file("out/S1.fastq")
      == "@whole\nGGCA\n+whole\n2345\n@dropped\nCCGA\n+\n1234\n@inserted\ngacc\n+\n4567\n"
        + "@tied\nAGGC\n+\n3456\n@bare\n\n+\n\n"
    expect read_file("out/S2.fastq") == "@other\nACAC\n+\n2345\n"
    expect read_file("out/S3.fastq") == "" and read_file("out/unmatched.fastq") == untagged

    write_file("starts", starts)
    expect numbers_in(run_command("sort starts out/S1.fastq")) == "1 1 1 1 0 1"
    expect run_command("sort tags reads --split out")
      == CommandResult { exit_code: 1, stderr: "sliptag: out already exists\n" }
  })
}

test "a split that's refused, or meets a bad read, changes nothing" with scenarios {
  (arguments, exit_code, message) = each(
    ("tags reads --split tags -u rest", 1, "tags already exists"),
    ("tags reads --split . -u rest", 1, ". already exists"),
    ("tags reads --split out/ -u out", 1, "the unassigned reads can't go in out/"),
    ("tags reads --split out -u ./out/a/b", 1, "the unassigned reads can't go in out"),
    ("tags reads --split no/out -u rest", 2, "\"no/out\": no such file or folder"),
    ("tags reads --split out -u no/rest", 2, "\"no/rest\": no such file or folder"),
    ("tags bad --split out -u rest", 1, "read 9: the input ends in the middle of it"),
  )
  with_tool(() => {
    write_file("bad", mixed_reads() + "@last\nAC")
    expect_refusal("sort {arguments}", exit_code, message)
    expect run_command("sort tags reads --split out -u out2") == counts_of([3, 1, 1], 0, 3)
  })
}

test "a sample's name has to suit a file, but only in a split" with scenarios {
  with_tool(() => {
    write_file("tags", usual_tag_file.replace("S2", "../liver"))
    expect run_command("sort tags reads").exit_code == 0
    expect_refusal(
      "sort tags reads --split out -u rest",
      1,
      "with --split, the name of sample ../liver may have only ASCII letters, digits, _, - and .",
    )
  })
}

test "a folder that appears during a split is left alone, and so is the old file" with scenarios {
  with_tool(() => {
    write_file("rest", "old")
    slow = start_command("sort tags --split out -u rest")
    slow.type_text(fastq_of([junk]))
    scenarios.wait(1s)
    expect run_command("sort tags reads --split out").exit_code == 0
    slow.close_input()
    expect slow.wait_for_exit(1s) == 1 and slow.stdout() == ""
    expect read_file("out/unmatched.fastq") == fastq_of([tied, worn, junk])
    expect read_file("rest") == "old"
  })
}

test "of two splits to one folder, just one makes it" with scenarios {
  with_tool(() => {
    check_concurrent("sort tags reads --split out", "sort tags reads --rescue 1 --split out")
  })
}

test "however a split ends, its folder is complete or absent" with scenarios {
  with_tool(() => check_all_or_nothing("sort tags reads --split out"))
}

const some_reads: [Text; 3] = [
  record_of("a/1", "TCCGGTGTAAGTACGT"),
  record_of("b 1:N:0", "NNNNNNNNNNNN"),
  record_of("c", "TCCGTGTAAGTGGCA"),
]

const their_mates: [Text; 3] = [
  record_of("a/2", "CGAATCGAGTATAC"),
  record_of("b 2:N:0", "TCCGGTGTAAGTAA"),
  record_of("c", "TCCGGTGTAAGTCC"),
]

fn with_pairs(scene: fn()) {
  with_tool(() => {
    write_file("tags", usual_tag_file)
    write_file("reads", some_reads.join(""))
    write_file("mates", their_mates.join(""))
    scene()
  })
}

test "a mate goes uncut to its read's row, whatever it begins with" with scenarios {
  with_pairs(() => {
    run = run_command("sort tags --mates mates --split out", input: some_reads.join(""))
    expect numbers_in(run) == "0 2 0 0 1"
    expect read_file("out/S2_R1.fastq") == "@a/1\nACGT\n+\n2345\n@c\nGGCA\n+\n1234\n"
    expect read_file("out/S2_R2.fastq") == their_mates[0] + their_mates[2]
    expect read_file("out/unmatched_R2.fastq") == their_mates[1]
    expect read_file("out/S1_R2.fastq") == "" and all_files().count("out/") == 10
    expect numbers_in(run_command("sort tags out/S2_R2.fastq")) == "1 1 0 0 0"
  })
}

test "the first pair at fault is named, and nothing changes" with scenarios {
  (renamed, bad) = ("its name isn't the same as its read's", "its first line doesn't begin with @")

  // A digit stands for that record, and x for a bad one.
  (reads, mates, message) = each(
    ("012", "021", "mate 2: {renamed}"),
    ("01", "012", "mate 3: it has no read, since there are more mates than reads"),
    ("012", "", "mate 1: it's missing, since there are fewer mates than reads"),
    ("01x", "0x", "mate 2: {bad}"),
    ("0x", "01x", "read 2: {bad}"),
    ("0x", "0x", "mate 2: {bad}"),
    ("0", "0x", "mate 2: {bad}"),
    ("0x", "0", "read 2: {bad}"),
    ("01x", "02x", "mate 2: {renamed}"),
    ("012", "1", "mate 1: {renamed}"),
  )
  with_pairs(() => {
    write_file("reads", reads.bytes.map(c => copy (some_reads.get(c - '0') else "x\n")).join(""))
    write_file("mates", mates.bytes.map(c => copy (their_mates.get(c - '0') else "x\n")).join(""))
    expect_refusal("sort tags reads --mates mates --split out -u rest", 1, message)
  })
}

test "mates need a split, have to be there, and aren't overwritten" with scenarios {
  with_pairs(() => {
    expect run_command("sort tags reads --mates mates").exit_code == 2
    expect_refusal("sort tags reads --mates x --split out", 2, "\"x\": no such file or folder")
    expect_refusal(
      "sort tags reads --mates mates --split out -u mates",
      1,
      "mates is an input, so it won't be overwritten",
    )
  })
}

test "reads aren't accepted as their own mates, but a copy of them is" with scenarios {
  with_pairs(() => {
    expect_refusal(
      "sort tags reads --mates ./reads --split out -u rest",
      1,
      "the reads and the mates are the same file",
    )
    write_file("twin", some_reads.join(""))
    expect numbers_in(run_command("sort tags reads --mates twin --split out")) == "0 2 0 0 1"
  })
}

test "a folder of pairs is complete or absent too" with scenarios {
  with_pairs(() => check_all_or_nothing("sort tags reads --mates mates --split out"))
}

// Adds a record to the input in any allowed form, and returns it as a split has to write it.
fn add_random_record(
  edit rng: random.Rng,
  edit input: Text,
  name: Str,
  letters: Str,
  cut: Int,
) -> Text {
  header = "@{name}{["", "/1", "/2"][rng.below(3)]}{["", " x/1 ", "\ty"][rng.below(3)]}"
  plus = ["+", "+{name} "][rng.below(2)]
  qualities = random_word(edit rng, "@+ABCDEF", letters.size).utf8_lossy()
  for line in [header[..], letters, plus[..], qualities[..]] {
    input.add(line + ["\n", "\r\n"][rng.below(2)])
  }

  input.add(["", "\n", "\r\n"][rng.below(3)])
  "{header}\n{letters[cut..]}\n{plus}\n{qualities[cut..]}\n"
}

test "a split writes what a plain model does, and changes no other output" (
  seed: u32,
  is_paired: Bool,
) with scenarios {
  var rng = random.new(seed), tags = copy short_tags
  rng.shuffle(edit tags)
  names = ["zebra", "S2", "S2_R1", "ambiguous", "unmatched"]
  rescue = [0, 1, 2, 7][rng.below(4)]
  var listing = copy short_rules
  for at, tag in tags { listing.add("{names[at]} {tag}\n") }

  var reads = "", mates = "", files = List.filled(names.size, (Text(), Text()))
  for number in 0..rng.below(30) {
    (tag, edits, tail) = (tags[rng.below(3)], rng.below(5), rng.below(5))
    letters = with_edits(edit rng, tag, "ACGTNacgt", edits) + random_word(edit rng, "ACgtN", tail)
    mate = if rng.below(4) == 0 { "" } else { tags[rng.below(3)] }
    row = plain_row(tags.map(each => copy each.bytes), letters, 1 + rescue)
    cut = if row < tags.size { plain_cut(tags[row], letters) } else { 0 }
    files[row].0.add(add_random_record(edit rng, edit reads, "{number}", letters.utf8_lossy(), cut))
    files[row].1.add(add_random_record(edit rng, edit mates, "{number}", mate, 0))
  }

  command = "sort tags{["", " reads"][rng.below(2)]} --rescue {rescue}"
  with_tool(() => {
    write_file("tags", listing)
    write_file("reads", reads)
    write_file("mates", mates)
    options = if is_paired { "--split out --mates mates" } else { "--split out" }
    expect run_command("{command} -u rest {options}", input: reads)
      == run_command("{command} -u plain", input: reads)
    expect read_file("rest") == read_file("plain")
    expect all_files().count("out/") == names.size * (1 + Int(is_paired))
    for row, name in names {
      expect read_file("out/{name}{if is_paired { "_R1" } else { "" }}.fastq") == files[row].0
      if is_paired { expect read_file("out/{name}_R2.fastq") == files[row].1 }
    }
  })
}
