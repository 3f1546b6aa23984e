// The file of tags. Its first line has the rules, and each other line has a sample and its tag:
//
//     # length=8 edits=1 min-gc=40 max-gc=60 max-letter=40 max-repeat=2
//     S1	ACGTGTCA
import ./rules { Edits, Length, Percent, Rules }
import ./tag_set { Refused, TagSet }

// names[i] is the sample that has set.tags[i].
pub data Samples { set: TagSet, names: List<Text> }

pub data BadLine { number: Int, message: Text }

pub spec fn Samples.begins_with(self, kept: Samples) -> Bool {
  @names.starts_with(kept.names) and @set.tags.starts_with(kept.set.tags)
}

// The lines of the first `count` samples.
spec fn Samples.lines(self, count: Int) -> [u8] {
  name = @names.get(count - 1) else return []
  tag = @set.tags.get(count - 1) else return []
  @lines(count - 1) + name.bytes + ['\t'] + tag + ['\n']
}

pub fn format(samples: Samples) -> Text {
  proved require samples.names.size == samples.set.size()
  claim result.bytes == header(samples.set.rules).bytes + ['\n'] + samples.lines(samples.set.size())

  var text = "{header(samples.set.rules)}\n"
  for index, tag in samples.set.tags {
    invariant text.bytes == header(samples.set.rules).bytes + ['\n'] + samples.lines(index)

    text.add("{samples.names[index]}\t{tag.utf8_lossy()}\n")
  }

  text
}

fn header(rules: Rules) -> Text {
  "# length={rules.length} edits={rules.edits} min-gc={rules.min_gc} max-gc={rules.max_gc} "
    + "max-letter={rules.max_letter} max-repeat={rules.max_repeat}"
}

// The file may have been edited, so every tag is checked against the rules again.
pub fn parse(text: Str) -> Samples {
  // Every tag has a name, and so a row in the table of counts.
  claim if succeeds {
    result.names.size == result.set.tags.size and result.names.size > 0
  }

  lines = text.lines()
  rules = parse_header(lines.first() else "")
    else fail BadLine { number: 1, message: "expected the line of rules that `design` writes" }

  // A bad tag on an earlier line is reported before a line that can't be read.
  var listing = Listing {}
  unreadable = listing.add_lines(lines)
  Listing { names, tags, line_numbers } = take listing
  set = TagSet.of(rules, tags) catch refused {
    fail BadLine { number: line_numbers[refused.index], message: explain(refused, names.keys()) }
  }

  if unreadable is some(line) { fail line }
  if names.is_empty() {
    fail BadLine { number: 1, message: "no tags follow the rules" }
  }

  Samples { set, names: names.keys() }
}

pub fn explain(refused: Refused, names: [Text]) -> Text {
  reason: Text = match refused.refusal {
    :flawed(flaw) => flaw.message
    :too_near(other) => "is too near to that of {names[other]}"
  }

  "the tag of {names[refused.index]} {reason}"
}

// The samples as the file lists them, before their tags are checked.
type Listing { names: Set<Text> = Set(), tags: List<List<u8>> = [], line_numbers: List<Int> = [] }

// Stops at the first bad line, and returns it.
fn Listing.add_lines(edit self, lines: [Str]) -> BadLine? {
  claim @names.size - old @names.size == @tags.size - old @tags.size

  for index in 1..lines.size {
    number = index + 1
    if lines[index].is_blank() { continue }
    [name, tag] = lines[index].words().list()
      else return BadLine { number, message: "expected a sample's name and its tag" }

    // The table of counts has rows with these names.
    if name is "ambiguous" | "unmatched" {
      return BadLine { number, message: "a sample can't be called {name}" }
    }

    if not @names.add(name) { return BadLine { number, message: "{name} is listed twice" } }
    @tags.push(tag.bytes)
    @line_numbers.push(number)
  }

  none
}

fn parse_header(line: Str) -> Rules? {
  ["#", length, edits, min_gc, max_gc, max_letter, max_repeat] =
    line.words().list() else return none
  Rules {
    length: try Length.of(try value_of(length, "length=")),
    edits: try Edits.of(try value_of(edits, "edits=")),
    min_gc: try Percent.of(try value_of(min_gc, "min-gc=")),
    max_gc: try Percent.of(try value_of(max_gc, "max-gc=")),
    max_letter: try Percent.of(try value_of(max_letter, "max-letter=")),
    max_repeat: try Length.of(try value_of(max_repeat, "max-repeat=")),
  }
}

fn value_of(word: Str, label: Str) -> Int? { (try word.strip_prefix(label)).to_int() }
