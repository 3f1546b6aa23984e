fn text_of(record: Str, cut: Size) -> Text {
  var out = List<u8>()
  add(edit out, record, cut)
  out.utf8_lossy()
}

test "a record loses only the cut, and gets plain newlines" {
  record =
    "@a b \nACgt\n+a b\n0123".replace("\n", each("\n", "\r\n")) + each("", "\r", "\n", "\r\n")
  expect text_of(record, 0) == "@a b \nACgt\n+a b\n0123\n"
  expect text_of(record, 1) == "@a b \nCgt\n+a b\n123\n"
  expect text_of(record, 4) == "@a b \n\n+a b\n\n"
}

test "an empty read has four lines, even if the input ended without the last" {
  expect text_of("@\n\n+\n" + each("", "\n"), 0) == "@\n\n+\n\n"
}

test "a CR that isn't part of a line's ending stays" {
  expect text_of("@a\rb\nA\r\r\n+\nII\n", 0) == "@a\rb\nA\r\n+\nII\n"
}
