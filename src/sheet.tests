test "a sheet may have comments, blank lines and Windows line ends" {
  expect parse("\u{feff}# Scene 12\r\n0030 - 33\r\n\r\n\t10-15  # a stare - long\r\n")
    == [Hold { first: 30, last: 33 }, Hold { first: 10, last: 15 }]
  expect parse("") == []
}

test "every hold reads back" (holds: List<Hold>) {
  expect parse(holds.map(hold => "{hold}").join("\n")) == holds
}

test "a line that isn't a hold is refused by its number" {
  line = each("10", "15-10", "10-", "-1-5", "1-2-3", "1-2 stare", "1-1000000000000000000")
  expect parse("1-2\n\n{line}\n") fails BadLine { line_number: 3 }
}

// These are all of Unicode's line breaks.
const line_breaks: List<Text> = [
  "\n",
  "\r\n",
  "\r",
  "\u{b}",
  "\u{c}",
  "\u{85}",
  "\u{2028}",
  "\u{2029}",
]

test "a comment never hides the next line, however lines end" (holds: List<(Hold, Bool)>) {
  lines = holds.map(((hold, has_comment)) => if has_comment { "{hold} # a beat" } else { "{hold}" })
  for end in line_breaks {
    text = "# Scene 12{end}" + lines.map(line => line + end).join("")
    expect parse(text) == holds.map(pair => pair.0)
    expect parse(text + "ten") fails BadLine { line_number: holds.size + 2 }
  }
}
