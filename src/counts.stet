// How many reads went where.
import ./verdict { Verdict }

pub type Counts {
  pub readonly by_sample: List<Int>,
  pub readonly ambiguous: Int = 0,
  pub readonly unmatched: Int = 0,
  pub readonly total: Int = 0,
}
  claim @total == @by_sample.sum() + @ambiguous + @unmatched

pub fn Counts.new(samples: Size) -> Counts { Counts { by_sample: List.filled(samples, 0) } }

pub fn Counts.add(edit self, verdict: Verdict) {
  // A read adds one to the count that its verdict names, and changes no other.
  claim @total == old @total + 1
  claim @ambiguous == old @ambiguous + Int(verdict is :ambiguous)
  claim @unmatched == old @unmatched + Int(verdict is :unmatched)
  claim @by_sample.size == (old @by_sample).size
  claim every index, before in old @by_sample {
    @by_sample[index] == before + Int(verdict is :sample(chosen) and chosen == index)
  }

  match verdict {
    :sample(index) => @by_sample[index] += 1
    :ambiguous => @ambiguous += 1
    :unmatched => @unmatched += 1
  }

  @total += 1
}
