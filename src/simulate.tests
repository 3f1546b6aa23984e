import ./fixtures { short_rules, short_tags }
import ./model { plain_distance }

// Each sample is named after its tag.
const two_tags = short_rules + short_tags[..2].map(tag => "{tag} {tag}").join("\n")

type Made { tag: Text, edits: Int, sequence: Text }

// Also checks the form of each record.
fn reads_of(plan: Plan) -> List<Made> {
  var fastq = "", reads = List<Made>()
  simulate(tag_file.parse(two_tags), plan, block => fastq.add(block.utf8_lossy()))
  lines = fastq.lines()
  for record in lines.chunks(4) {
    words = record[0].replace("=", " ").words().map(word => copy word)
    expect words[0] == "@{reads.size + 1}" and words[1] == "sample" and words[3] == "edits"
    expect record[2] == "+" and record[3] == "I".repeat(record[1].size)
    edits = words[4].to_int() else panic("not a number")
    reads.push(Made { tag: words[2], edits, sequence: record[1] })
  }

  reads
}

test "a read has no more edits than its header says" (damage: Damage, tail: u8, seed: u64) {
  reads = reads_of(Plan { reads: 10, damage, tail, seed })
  expect reads.size == 10
  for made in reads {
    if damage is :exactly(edits) { expect made.edits == edits }
    expect plain_distance(made.tag, made.sequence) <= made.edits
    expect (made.sequence.size - 8 - tail).abs() <= made.edits
  }
}

test "samples, kinds of edit and tails are evenly mixed, across blocks" {
  reads = reads_of(Plan { reads: 3000, damage: :exactly(1), tail: 50, seed: 1 })
  for size in 57..=59 {
    expect 900 < reads.count(made => made.sequence.size == size) < 1100
  }

  expect not reads.any(made => made.sequence.size == 58 and made.sequence.starts_with(made.tag))
  expect 1400 < reads.count(made => made.tag == "CGACTATG") < 1600
  expect Set.of(reads.map(made => copy made.sequence)).size == 3000
}

test "the error rate is for each letter" {
  reads = reads_of(Plan { reads: 1000, damage: :per_letter(0.125), tail: 0, seed: 1 })
  expect 900 < reads.sum(made => made.edits) < 1100
}
