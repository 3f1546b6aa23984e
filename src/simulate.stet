// Makes up reads as FASTQ. Each is a random sample's tag, damaged at random, and then random
// letters. Its header gives the truth, as in "@17 sample=S03 edits=2", which sorting never looks
// at.
import parallel
import random { Rng }
import ./distance { Slip, after_slip }
import ./dna
import ./rules { Edits }
import ./tag_file { Samples }

pub type Probability = F64 where 0.0 <= it <= 1.0

// Each read has exactly this many edits, or each of a tag's letters has this chance to cause one.
pub type Damage = exactly(Edits) | per_letter(Probability)

pub data Plan { reads: Size, damage: Damage, tail: Size, seed: u64 }

// Reads are made in blocks that each have their own generator, so the output doesn't depend on the
// number of cores.
const letters_per_block = 1 << 16
const blocks_per_round = 32

// Passes the reads to `emit`, in order, many at a time.
pub fn simulate<E>(samples: Samples, plan: Plan, emit: fn([u8]) fails E) {
  per_block = letters_per_block.ceil_div(samples.set.rules.length + plan.tail)
  block_count = plan.reads.ceil_div(per_block)
  for first_block in 0..block_count by blocks_per_round {
    blocks = parallel.filled_by(min(blocks_per_round, block_count - first_block), offset => {
      block = first_block + offset
      var maker = Maker { rng: random.stream(plan.seed, block) }
      for index in block * per_block..min((block + 1) * per_block, plan.reads) {
        maker.add_read(samples, plan, index + 1)
      }

      take maker.fastq
    })

    for block in blocks { emit(block) }
  }
}

// `tag` is scratch space, which is reused to save an allocation for each read.
type Maker { rng: Rng, fastq: List<u8> = [], tag: List<u8> = [] }

fn Maker.add_read(edit self, samples: Samples, plan: Plan, number: Int) {
  sample = @rng.below(samples.set.size())
  @tag.clear()
  @tag.extend(samples.set.tags[sample])
  edits = edit_count(edit @rng, plan.damage, @tag.size)
  for _ in 0..edits {
    slip = random_slip(edit @rng, @tag)
    apply(edit @tag, slip)
  }

  @fastq.extend("@{number} sample={samples.names[sample]} edits={edits}\n")
  @fastq.extend(@tag)
  add_random_letters(edit @rng, edit @fastq, plan.tail)
  @fastq.extend("\n+\n")
  @fastq.grow_by(@tag.size + plan.tail, 'I')
  @fastq.push('\n')
}

fn edit_count(edit rng: Rng, damage: Damage, length: Size) -> Int {
  match damage {
    :exactly(edits) => edits
    :per_letter(rate) => {
      var edits = 0
      for _ in 0..length { edits += Int(rng.chance(rate)) }
      edits
    }
  }
}

// The three kinds are equally likely, while there's a letter left to drop or change.
fn random_slip(edit rng: Rng, letters: [u8]) -> Slip {
  match if letters.is_empty() { 0 } else { rng.below(3) } {
    0 => :insert(rng.below(letters.size + 1), dna.alphabet[rng.below(4)])
    1 => :drop(rng.below(letters.size))
    else => {
      at = rng.below(letters.size)
      :change(at, dna.alphabet[(dna.code_of(letters[at]) + rng.between(1, 3)) % 4])
    }
  }
}

fn apply(edit letters: List<u8>, slip: Slip) {
  // The edits that are simulated are the ones that the promise is about.
  claim letters == after_slip(old letters, slip)

  match slip {
    :insert(at, letter) => letters.insert(at, letter)
    :drop(at) => _ = letters.remove(at)
    :change(at, letter) => letters[at] = letter
  }
}

fn add_random_letters(edit rng: Rng, edit out: List<u8>, count: Size) {
  for done in 0..count by 32 {
    bits = rng.next()
    for at in 0..min(32, count - done) { out.push(dna.alphabet[Int((bits >> (2 * at)) & 3)]) }
  }
}
