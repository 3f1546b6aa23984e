test "a new sample is numbered by its place, with as many digits as the count" {
  expect fill([], 3) == ["S1", "S2", "S3"]
  expect fill(["gut", "S3"], 10).join(" ") == "gut S3 S03 S04 S05 S06 S07 S08 S09 S10"
  expect fill(["gut"], 1) == ["gut"]
}

test "a name that's taken, in either case, is passed over" {
  expect fill(["S4", "s3"], 4) == ["S4", "s3", "S5", "S6"]
  expect fill(["S9", "s10"], 9).join(" ") == "S9 s10 S3 S4 S5 S6 S7 S8 S11"
}

test "a long run of taken names is passed over only once" {
  kept = List.filled_by(50_000, index => "S{(50_001 + index).zero_pad(6)}")
  expect fill(kept, 100_000).last() == "S150000"
}

type Few = Int where 0 <= it <= 15

test "the names are those of a search from each sample's own place" (
  drawn: List<(Bool, Bool, Few)>,
  added: Few,
) {
  kept = drawn.map(((is_capital, is_padded, number)) => {
    "{if is_capital { "S" } else { "s" }}{number.zero_pad(1 + Int(is_padded))}"
  })

  count = kept.size + added
  digits = "{count}".size
  var expected = copy kept
  for place in kept.size + 1..=count {
    var number = place
    while expected.any(name => name[1..] == number.zero_pad(digits)) { number += 1 }
    expected.push("S{number.zero_pad(digits)}")
  }

  expect fill(kept, count) == expected
}
