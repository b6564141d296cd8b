test "comments, blank lines and white space at either end are ignored" {
  space = each("", " ", "\t ", "\r", "\u{b}", "\u{a0}")
  text = "{each("", "\u{feff}")}{space}# accept a\r\n{space}\n{space}accept  b # c{space}"
  expect parse("ok.txt", text + each("", "\n", "\r\n")).entries
    == [Entry { number: 3, line: "accept  b # c" }]
}

test "the first line that's anything else is refused" {
  line = each("accept", "accept ", "accept\ta", "accepted a", "Accept a", "a.py:2:1", "// why")
  expect parse("ok.txt", "accept a\n\n{line}\nworse") fails BadLine { number: 3 }
}

expect parse("ok.txt", "").entries.is_empty()
