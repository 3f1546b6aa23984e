// These tests run `sort --split --mates`.
import server/scenarios { check_all_or_nothing, read_file, run_command, write_file }
import ./commands/tool { all_files, expect_refusal, numbers_in, with_tool }
import ./fixtures { record_of, usual_tag_file }

const some_reads: [Text; 3] = [
  record_of("a/1", "TCCGGTGTAAGTACGT"),
  record_of("b 1:N:0", "NNNNNNNNNNNN"),
  record_of("c", "TCCGTGTAAGTGGCA"),
]

const their_mates: [Text; 3] = [
  record_of("a/2", "CGAATCGAGTATAC"),
  record_of("b 2:N:0", "TCCGGTGTAAGTAA"),
  record_of("c", "TCCGGTGTAAGTCC"),
]

fn with_pairs(scene: fn()) {
  with_tool(() => {
    write_file("tags", usual_tag_file)
    write_file("reads", some_reads.join(""))
    write_file("mates", their_mates.join(""))
    scene()
  })
}

test "a mate goes uncut to its read's row, whatever it begins with" with scenarios {
  with_pairs(() => {
    run = run_command("sort tags --mates mates --split out", input: some_reads.join(""))
    expect numbers_in(run) == "0 2 0 0 1"
    expect read_file("out/S2_R1.fastq") == "@a/1\nACGT\n+\n2345\n@c\nGGCA\n+\n1234\n"
    expect read_file("out/S2_R2.fastq") == their_mates[0] + their_mates[2]
    expect read_file("out/unmatched_R2.fastq") == their_mates[1]
    expect read_file("out/S1_R2.fastq") == "" and all_files().count("out/") == 10
    expect numbers_in(run_command("sort tags out/S2_R2.fastq")) == "1 1 0 0 0"
  })
}

test "the first pair at fault is named, and nothing changes" with scenarios {
  (renamed, bad) = ("its name isn't the same as its read's", "its first line doesn't begin with @")

  // A digit stands for that record, and x for a bad one.
  (reads, mates, message) = each(
    ("012", "021", "mate 2: {renamed}"),
    ("01", "012", "mate 3: it has no read, since there are more mates than reads"),
    ("012", "", "mate 1: it's missing, since there are fewer mates than reads"),
    ("01x", "0x", "mate 2: {bad}"),
    ("0x", "01x", "read 2: {bad}"),
    ("0x", "0x", "mate 2: {bad}"),
    ("0", "0x", "mate 2: {bad}"),
    ("0x", "0", "read 2: {bad}"),
    ("01x", "02x", "mate 2: {renamed}"),
    ("012", "1", "mate 1: {renamed}"),
  )
  with_pairs(() => {
    write_file("reads", reads.bytes.map(c => copy (some_reads.get(c - '0') else "x\n")).join(""))
    write_file("mates", mates.bytes.map(c => copy (their_mates.get(c - '0') else "x\n")).join(""))
    expect_refusal("sort tags reads --mates mates --split out -u rest", 1, message)
  })
}

test "mates need a split, have to be there, and aren't overwritten" with scenarios {
  with_pairs(() => {
    expect run_command("sort tags reads --mates mates").exit_code == 2
    expect_refusal("sort tags reads --mates x --split out", 2, "\"x\": no such file or folder")
    expect_refusal(
      "sort tags reads --mates mates --split out -u mates",
      1,
      "mates is an input, so it won't be overwritten",
    )
  })
}

test "reads aren't accepted as their own mates, but a copy of them is" with scenarios {
  with_pairs(() => {
    expect_refusal(
      "sort tags reads --mates ./reads --split out -u rest",
      1,
      "the reads and the mates are the same file",
    )
    write_file("twin", some_reads.join(""))
    expect numbers_in(run_command("sort tags reads --mates twin --split out")) == "0 2 0 0 1"
  })
}

test "a folder of pairs is complete or absent too" with scenarios {
  with_pairs(() => check_all_or_nothing("sort tags reads --mates mates --split out"))
}
