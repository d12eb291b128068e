test "pages are letters in either case, with or without anything between them" {
  expect parse(each("f b h", "FBH", " f, B,h ")) == :hand_back([:f, :b, :h])
}

test "a word with any other letter isn't a list of pages" {
  expect parse(each("f j", "dance", "é", "undo f", "1")) is none
  expect parse("Again") == :again
}

test "aim takes one request's name or off, in either case" {
  expect parse(" AIM ") == :outlooks
  expect parse("Aim Mother") == :aim(:at(:mother))
  expect parse("aim OFF") == :aim(:off)
  expect parse(each("aim tenor", "aim f", "aim é", "aim critic mother")) == :aim(:unknown)
}
