// These tests are of the command line as a whole. Each command's own are beside its code.
import server/scenarios { read_file, run_command }
import ./commands/tool { counts_of, expect_refusal, with_tool }
import ./fixtures { fastq_of, junk, tied, worn }

// The options come from the help, so one that's added later is tried too.
test "no option takes a second value, in any spelling, even if the two agree" with scenarios {
  (command, option_count) = each(("design", 10), ("simulate tags", 6), ("sort tags reads", 4))
  with_tool(() => {
    help = run_command("{command} --help").stdout
    lines =
      help.lines().filter(line => line.trim().starts_with("-") and not line.contains("--help"))
    expect lines.size >= option_count
    for line in lines {
      names = line.words().list()[..2].filter(word => word.starts_with("-"))
      long = names[names.size - 1]
      var spellings: List<Text> = ["{long} 1", "{long}=1"]
      if names[0].strip_suffix(",") is some(short) { spellings += ["{short} 1", "{short}1"] }
      for first in spellings {
        for second in spellings {
          expect_refusal("{command} {first} {second}", 2, "{long} was given twice (see --help)")
        }
      }
    }
  })
}

test "a value or a file that looks like an option isn't a repeat" with scenarios {
  name = each("-u", "--unassigned")
  with_tool(() => {
    expect run_command("sort tags reads --unassigned={name}") == counts_of([3, 1, 1], 0, 3)
    expect run_command("sort -u rest -- tags {name}") == counts_of([0, 0, 0], 0, 3)
    expect read_file("rest") == fastq_of([tied, worn, junk])
  })
}
