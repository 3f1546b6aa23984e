// How many reads went where.
import ./verdict { Bin, Verdict, first_sample_bin }

pub type Counts { pub readonly by_bin: List<Int>, pub readonly total: Int = 0 }
  claim @total == @by_bin.sum()

pub fn Counts.new(samples: Size) -> Counts {
  Counts { by_bin: List.filled(first_sample_bin + samples, 0) }
}

pub fn Counts.of(self, verdict: Verdict) -> Int { @by_bin[verdict.bin()] }

// Each row has grown by the number of these bins that name it.
pub spec fn Counts.is_after(self, before: Counts, bins: [Int]) -> Bool {
  @total == before.total + bins.size
    and @by_bin.size == before.by_bin.size
    and every row, count in before.by_bin { @by_bin[row] == count + bins.count(bin => bin == row) }
}

pub fn Counts.add(edit self, bin: Bin) {
  // A read adds one to the count that its verdict names, and changes no other.
  claim @total == old @total + 1
  claim @by_bin.size == (old @by_bin).size
  claim every index, before in old @by_bin { @by_bin[index] == before + Int(bin == index) }

  @by_bin[bin] += 1
  @total += 1
}

pub fn Counts.add_all(edit self, other: Counts) {
  require other.by_bin.size == @by_bin.size
  claim @total == old @total + other.total
  claim @by_bin.size == (old @by_bin).size
  claim every index, before in old @by_bin { @by_bin[index] == before + other.by_bin[index] }

  for bin, count in other.by_bin {
    @by_bin[bin] += count
    @total += count
  }
}
