// The names that `design` gives to new samples.

// Returns the kept names, and then new ones until there are `count`. A new sample is numbered by
// its place in the list, or else by the next higher number whose name is free in either case.
pub fn fill(kept: [Text], count: Int) -> List<Text> {
  claim result.size == max(count, kept.size) and result.starts_with(kept)

  // A new sample can't be mistaken for another, even on a disk that ignores case.
  claim has_no_clash(result, kept.size)

  digits = "{count}".size
  var names = copy kept, taken = Set.of(kept.map(name => name.lower_ascii()))

  // Every number from the next place up to this one is taken, so none has to be tried twice.
  var number = kept.size
  while names.size < count {
    invariant every listed in names { taken.has(listed.lower_ascii()) }

    number += 1
    name = "S{number.zero_pad(digits)}"
    if taken.add(name.lower_ascii()) { names.push(name) }
  }

  names
}

pub spec fn has_no_clash(names: [Text], first_new: Size) -> Bool {
  every later in first_new..names.size {
    every earlier in 0..later { names[earlier].lower_ascii() != names[later].lower_ascii() }
  }
}
