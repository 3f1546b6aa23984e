// The names that `design` gives to new samples.

// Returns the kept names, and then new ones until there are `count`. A new sample is numbered by
// its place in the list, or else by the next higher number whose name is free in either case.
pub fn fill(kept: [Text], count: Int) -> List<Text> {
  digits = "{count}".size
  var names = copy kept, taken = Set.of(kept.map(name => name.lower_ascii()))

  // Every number from the next place up to this one is taken, so none has to be tried twice.
  var number = kept.size
  while names.size < count {
    number += 1
    name = "S{number.zero_pad(digits)}"
    if taken.add(name.lower_ascii()) { names.push(name) }
  }

  names
}
