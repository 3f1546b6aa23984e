import ./design { design }
import ./fixtures { short_rules, short_tags, tag_file_of }
import ./naming

test "what's written reads back the same" {
  rules = Rules { length: 10, edits: 1, min_gc: 30, max_gc: 70, max_letter: 50, max_repeat: 3 }
  set = design(TagSet.new(rules), 10, 1)
  written = format(Samples { set, names: naming.fill([], 10) })
  samples = parse(written.replace("\n", each("\n", "\r\n", "\n\n")))
  expect samples.set.rules == rules and samples.set.tags == set.tags
  expect samples.names[0] == "S01" and samples.names[9] == "S10"
}

test "a bad line is named" {
  (line, message) = each(
    ("lung", "expected a sample's name and its tag"),
    ("left lung TCGATACG", "expected a sample's name and its tag"),
    ("liver TCGATACG", "liver is listed twice"),
    ("unmatched TCGATACG", "a sample can't be called unmatched"),
    ("lung TCGATAC", "the tag of lung has the wrong length"),
    ("lung TTTGCACG", "the tag of lung has a long repeat"),
    ("lung GACTATGC", "the tag of lung is too near to that of liver"),
  )
  expect parse("{short_rules}liver CGACTATG\n\n{line}") fails BadLine { number: 4, message }
}

test "of two bad lines, the first is named" {
  (first, second) =
    each(("lung", "skin GACTATGC"), ("skin GACTATGC", "lung"), ("skin GACTATGC", "lung T"))
  expect parse("{short_rules}liver CGACTATG\n{first}\n{second}") fails BadLine { number: 3, .. }
}

test "a file needs its rules, in range, and a tag" {
  tag = "S1 CGACTATG"
  text = each("", tag, short_rules, short_rules.replace("=8", "=32") + tag)
  expect parse(text) fails BadLine { number: 1, .. }
}

test "a damaged file is read or refused, with no panic" (position: u8, new_byte: u8?) {
  var bytes = tag_file_of(short_rules, short_tags[..2]).into_bytes()
  at = Int(position) % bytes.size
  if new_byte is some(byte) { bytes[at] = byte } else { bytes.truncate(at) }
  samples = parse(bytes.utf8_lossy()) catch _ { return }
  expect samples.names.size == samples.set.size()
}
