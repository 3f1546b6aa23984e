// The file of tags. Its first line has the rules, and each other line has a sample and its tag:
//
//     # length=8 edits=1 min-gc=40 max-gc=60 max-letter=40 max-repeat=2
//     S1	ACGTGTCA
import ./rules { Edits, Length, Percent, Rules }
import ./tag_set { TagSet }

// names[i] is the sample that has set.tags[i].
pub data Samples { set: TagSet, names: List<Text> }

pub data BadLine { number: Int, message: Text }

pub fn format(set: TagSet) -> Text {
  var text = "{header(set.rules)}\n"
  digits = "{set.size()}".size
  for index, tag in set.tags {
    text.add("S{(index + 1).zero_pad(digits)}\t{tag.utf8_lossy()}\n")
  }

  text
}

fn header(rules: Rules) -> Text {
  "# length={rules.length} edits={rules.edits} min-gc={rules.min_gc} max-gc={rules.max_gc} "
    + "max-letter={rules.max_letter} max-repeat={rules.max_repeat}"
}

// The file may have been edited, so every tag is checked against the rules again.
pub fn parse(text: Str) -> Samples {
  lines = text.lines()
  rules = parse_header(lines.first() else "")
    else fail BadLine { number: 1, message: "expected the line of rules that `design` writes" }

  var set = TagSet.new(rules), names = Set<Text>()
  for index in 1..lines.size {
    number = index + 1
    if lines[index].is_blank() { continue }
    [name, tag] = lines[index].words().list()
      else fail BadLine { number, message: "expected a sample's name and its tag" }

    // The table of counts has rows with these names.
    if name is "ambiguous" | "unmatched" {
      fail BadLine { number, message: "a sample can't be called {name}" }
    }

    if names.has(name) { fail BadLine { number, message: "{name} is listed twice" } }
    if set.add(tag) is some(refusal) {
      reason: Text = match refusal {
        :flawed(flaw) => flaw.message
        :too_near(other) => "is too near to that of {names.keys()[other]}"
      }

      fail BadLine { number, message: "the tag of {name} {reason}" }
    }

    names.add(name)
  }

  if names.is_empty() {
    fail BadLine { number: 1, message: "no tags follow the rules" }
  }

  Samples { set, names: names.keys() }
}

fn parse_header(line: Str) -> Rules? {
  ["#", length, edits, min_gc, max_gc, max_letter, max_repeat] =
    line.words().list() else return none
  Rules {
    length: try Length.of(try value_of(length, "length=")),
    edits: try Edits.of(try value_of(edits, "edits=")),
    min_gc: try Percent.of(try value_of(min_gc, "min-gc=")),
    max_gc: try Percent.of(try value_of(max_gc, "max-gc=")),
    max_letter: try Percent.of(try value_of(max_letter, "max-letter=")),
    max_repeat: try Length.of(try value_of(max_repeat, "max-repeat=")),
  }
}

fn value_of(word: Str, label: Str) -> Int? { (try word.strip_prefix(label)).to_int() }
