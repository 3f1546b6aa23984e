// Tag files and reads that the tests of several modules use.

pub const short_rules = "# length=8 edits=1 min-gc=40 max-gc=60 max-letter=40 max-repeat=2\n"
pub const short_tags: [Str; 3] = ["CGACTATG", "TCGATACG", "TGCTCAAC"]
pub const short_tag_file = tag_file_of(short_rules, short_tags)

pub const tied = "CCGATATG"  // It's two edits from both of the first two short tags.
pub const worn = "TGGTCTAC"  // It's two edits from the third.
pub const junk = "GGGGGGGG"

// These are `design`'s defaults, and the first tags that it finds.
pub const usual_rules = "# length=12 edits=2 min-gc=40 max-gc=60 max-letter=40 max-repeat=2\n"

pub const usual_tag_file =
  tag_file_of(usual_rules, ["CGAATCGAGTAT", "TCCGGTGTAAGT", "CCAGAACGTTGA"])

// The first two of those, renamed.
pub const organs = "liver\tCGAATCGAGTAT\nlung\tTCCGGTGTAAGT\n"

// Its samples are S1, S2 and so on.
pub fn tag_file_of(rules: Str, tags: [Str]) -> Text {
  var text = copy rules
  for at, tag in tags { text.add("S{at + 1}\t{tag}\n") }
  text
}

pub fn fastq_of(reads: [Str]) -> Text {
  reads.map(letters => "@read\n{letters}\n+\n{"I".repeat(letters.size)}\n").join("")
}

// By the short tags, three of these go to S1, one each to S2 and S3, and three to no sample.
pub fn mixed_reads() -> Text {
  fastq_of(["CGACTATGAA", tied, "CGCTATG", "TCGATTACGA", worn, "TGCNCAACN", junk, "cgactctg"])
}

// Its qualities all differ, to show which were cut.
pub fn record_of(header: Str, letters: Str) -> Text {
  "@{header}\n{letters}\n+\n{"ABCDEFGHIJ0123456789"[..letters.size]}\n"
}
