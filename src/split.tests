// These tests run `sort --split`.
import random
import server/scenarios {
  CommandResult, check_all_or_nothing, check_concurrent, read_file, run_command, start_command,
  write_file,
}
import ./commands/tool { all_files, counts_of, expect_refusal, numbers_in, with_tool }
import ./fixtures {
  fastq_of, junk, mixed_reads, record_of, short_rules, short_tags, tied, usual_tag_file, worn,
}
import ./model { plain_cut, plain_row, random_word, with_edits }

// Adds a record to the input in any allowed form, and returns it as a split has to write it.
fn add_random_record(
  edit rng: random.Rng,
  edit input: Text,
  name: Str,
  letters: Str,
  cut: Int,
) -> Text {
  header = "@{name}{["", "/1", "/2"][rng.below(3)]}{["", " x/1 ", "\ty"][rng.below(3)]}"
  plus = ["+", "+{name} "][rng.below(2)]
  qualities = random_word(edit rng, "@+ABCDEF", letters.size).utf8_lossy()
  for line in [header[..], letters, plus[..], qualities[..]] {
    input.add(line + ["\n", "\r\n"][rng.below(2)])
  }

  input.add(["", "\n", "\r\n"][rng.below(3)])
  "{header}\n{letters[cut..]}\n{plus}\n{qualities[cut..]}\n"
}

test "a split gives each row a file, and cuts the samples' reads" with scenarios {
  untagged = record_of("none", "NNNNNNNNNNNNGGCA")
  reads = record_of("whole", "CGAATCGAGTATGGCA").replace("+", "+whole")
    + record_of("dropped", "CGATCGAGTATCCGA")
    + record_of("other", "TCCGGTGTAAGTACAC")
    + record_of("inserted", "CGAACTCGAGGTATgacc")
    + untagged
    + record_of("tied", "CGAATCGAGTACTAGGC")
    + record_of("bare", "CGAATCGAGTAT")
  starts = "# length=4 edits=0 min-gc=0 max-gc=100 max-letter=100 max-repeat=4\n"
    + "whole\tGGCA\ndropped\tCCGA\ninserted\tGACC\ntied\tAGGC\n"
  with_tool(() => {
    write_file("tags", usual_tag_file)
    write_file("reads", reads)
    expect numbers_in(run_command("sort tags reads --split out")) == "5 1 0 0 1"
    expect all_files()
      == "out/S1.fastq out/S2.fastq out/S3.fastq out/ambiguous.fastq out/unmatched.fastq reads tags"
    expect read_file("out/S1.fastq")
      == "@whole\nGGCA\n+whole\n2345\n@dropped\nCCGA\n+\n1234\n@inserted\ngacc\n+\n4567\n"
        + "@tied\nAGGC\n+\n3456\n@bare\n\n+\n\n"
    expect read_file("out/S2.fastq") == "@other\nACAC\n+\n2345\n"
    expect read_file("out/S3.fastq") == "" and read_file("out/unmatched.fastq") == untagged

    write_file("starts", starts)
    expect numbers_in(run_command("sort starts out/S1.fastq")) == "1 1 1 1 0 1"
    expect run_command("sort tags reads --split out")
      == CommandResult { exit_code: 1, stderr: "sliptag: out already exists\n" }
  })
}

test "a split writes what a plain model does, and changes no other output" (
  seed: u32,
  is_paired: Bool,
) with scenarios {
  var rng = random.new(seed), tags = copy short_tags
  rng.shuffle(edit tags)
  names = ["zebra", "S2", "S2_R1", "ambiguous", "unmatched"]
  rescue = [0, 1, 2, 7][rng.below(4)]
  var listing = copy short_rules
  for at, tag in tags { listing.add("{names[at]} {tag}\n") }

  var reads = "", mates = "", files = List.filled(names.size, (Text(), Text()))
  for number in 0..rng.below(30) {
    (tag, edits, tail) = (tags[rng.below(3)], rng.below(5), rng.below(5))
    letters = with_edits(edit rng, tag, "ACGTNacgt", edits) + random_word(edit rng, "ACgtN", tail)
    mate = if rng.below(4) == 0 { "" } else { tags[rng.below(3)] }
    row = plain_row(tags.map(each => copy each.bytes), letters, 1 + rescue)
    cut = if row < tags.size { plain_cut(tags[row], letters) } else { 0 }
    files[row].0.add(add_random_record(edit rng, edit reads, "{number}", letters.utf8_lossy(), cut))
    files[row].1.add(add_random_record(edit rng, edit mates, "{number}", mate, 0))
  }

  command = "sort tags{["", " reads"][rng.below(2)]} --rescue {rescue}"
  with_tool(() => {
    write_file("tags", listing)
    write_file("reads", reads)
    write_file("mates", mates)
    options = if is_paired { "--split out --mates mates" } else { "--split out" }
    expect run_command("{command} -u rest {options}", input: reads)
      == run_command("{command} -u plain", input: reads)
    expect read_file("rest") == read_file("plain")
    expect all_files().count("out/") == names.size * (1 + Int(is_paired))
    for row, name in names {
      expect read_file("out/{name}{if is_paired { "_R1" } else { "" }}.fastq") == files[row].0
      if is_paired { expect read_file("out/{name}_R2.fastq") == files[row].1 }
    }
  })
}

test "a split that's refused, or meets a bad read, changes nothing" with scenarios {
  (arguments, exit_code, message) = each(
    ("tags reads --split tags -u rest", 1, "tags already exists"),
    ("tags reads --split . -u rest", 1, ". already exists"),
    ("tags reads --split out/ -u out", 1, "the unassigned reads can't go in out/"),
    ("tags reads --split out -u ./out/a/b", 1, "the unassigned reads can't go in out"),
    ("tags reads --split no/out -u rest", 2, "\"no/out\": no such file or folder"),
    ("tags reads --split out -u no/rest", 2, "\"no/rest\": no such file or folder"),
    ("tags bad --split out -u rest", 1, "read 9: the input ends in the middle of it"),
  )
  with_tool(() => {
    write_file("bad", mixed_reads() + "@last\nAC")
    expect_refusal("sort {arguments}", exit_code, message)
    expect run_command("sort tags reads --split out -u out2") == counts_of([3, 1, 1], 0, 3)
  })
}

test "a sample's name has to suit a file, but only in a split" with scenarios {
  with_tool(() => {
    write_file("tags", usual_tag_file.replace("S2", "../liver"))
    expect run_command("sort tags reads").exit_code == 0
    expect_refusal(
      "sort tags reads --split out -u rest",
      1,
      "with --split, the name of sample ../liver may have only ASCII letters, digits, _, - and .",
    )
  })
}

test "a folder that appears during a split is left alone, and so is the old file" with scenarios {
  with_tool(() => {
    write_file("rest", "old")
    slow = start_command("sort tags --split out -u rest")
    slow.type_text(fastq_of([junk]))
    scenarios.wait(1s)
    expect run_command("sort tags reads --split out").exit_code == 0
    slow.close_input()
    expect slow.wait_for_exit(1s) == 1 and slow.stdout() == ""
    expect read_file("out/unmatched.fastq") == fastq_of([tied, worn, junk])
    expect read_file("rest") == "old"
  })
}

test "of two splits to one folder, just one makes it" with scenarios {
  with_tool(() => {
    check_concurrent("sort tags reads --split out", "sort tags reads --rescue 1 --split out")
  })
}

test "however a split ends, its folder is complete or absent" with scenarios {
  with_tool(() => check_all_or_nothing("sort tags reads --split out"))
}
