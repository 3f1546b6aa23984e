// The file of tags. Its first line has the rules, and each other line has a sample and its tag:
//
//     # length=8 edits=1 min-gc=40 max-gc=60 max-letter=40 max-repeat=2
//     S1	ACGTGTCA
import ./rules { Rules }
import ./tag_set { TagSet }

pub fn format(set: TagSet) -> Text {
  var text = "{header(set.rules)}\n"
  digits = "{set.size()}".size
  for index, tag in set.tags {
    text.add("S{(index + 1).zero_pad(digits)}\t{tag.utf8_lossy()}\n")
  }

  text
}

fn header(rules: Rules) -> Text {
  "# length={rules.length} edits={rules.edits} min-gc={rules.min_gc} max-gc={rules.max_gc} "
    + "max-letter={rules.max_letter} max-repeat={rules.max_repeat}"
}
