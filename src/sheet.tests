test "a sheet may have comments, blank lines and Windows line ends" {
  expect parse("\u{feff}# Scene 12\r\n0030 - 33\r\n\r\n\t10-15  # a stare - long\r\n").holds
    == [Hold { first: 30, last: 33 }, Hold { first: 10, last: 15 }]
  expect parse("") == Sheet {}
}

fn has_two_lengths(holds: [Hold]) -> Bool {
  holds.any(a => holds.any(b => a.first == b.first and a.last != b.last))
}

// `text` lists these holds.
fn expect_reading(text: Str, holds: [Hold]) {
  if has_two_lengths(holds) {
    expect parse(text) fails TwoLengths { .. }
  } else {
    expect parse(text) == Sheet { holds: Set.of(holds).keys() }
  }
}

test "every hold reads back once, unless one has two lengths" (holds: List<Hold>) {
  expect_reading(holds.map(hold => "{hold}").join("\n"), holds)
}

test "two lengths for one hold are refused by both line numbers, wherever they are" {
  (before, after) = each((5, 3), (3, 5))
  expect parse("# Scene 12\n2-{before}\n7-9\n2-{before}\n\n002 - {after}") fails TwoLengths {
    earlier: Line { line_number: 2, .. },
    later: Line { line_number: 6, .. },
  }
}

test "the same hold twice counts once, and other overlaps are read" {
  expect parse("2-5\n3-5\n02-05\n1-9").holds.map(hold => "{hold}") == ["2-5", "3-5", "1-9"]
}

test "a line that isn't a hold is refused by its number" {
  line = each("10", "15-10", "10-", "-1-5", "1-2-3", "1-2 stare", "1-1000000000000000000")
  expect parse("1-2\n\n{line}\n") fails BadLine { line_number: 3, kind: :hold }
}

// These are all of Unicode's line breaks.
const line_breaks: List<Text> = [
  "\n",
  "\r\n",
  "\r",
  "\u{b}",
  "\u{c}",
  "\u{85}",
  "\u{2028}",
  "\u{2029}",
]

test "a comment never hides the next line, however lines end" (holds: List<(Hold, Bool)>) {
  lines = holds.map(((hold, has_comment)) => if has_comment { "{hold} # a beat" } else { "{hold}" })
  listed = holds.map(pair => pair.0)
  for end in line_breaks {
    text = "# Scene 12{end}" + lines.map(line => line + end).join("")
    expect_reading(text, listed)
    if has_two_lengths(listed) {
      expect parse(text + "ten") fails TwoLengths { .. }
    } else {
      expect parse(text + "ten") fails BadLine { line_number: holds.size + 2, kind: :hold }
    }
  }
}

test "cuts and retakes are read beside holds, and the same line twice counts once" {
  expect parse("2-4\n cut\t3 - 4 # a blink\nretake 2-9\ncut 03-04\ncut 5-5\nretake 2-9") == Sheet {
    holds: [Hold { first: 2, last: 4 }],
    cuts: [Cut { first: 3, last: 4 }, Cut { first: 5, last: 5 }],
    retakes: [Retake { first: 2, last: 9 }],
  }
}

test "a cut or a retake needs its word and both of its numbers" {
  kind: Kind = each(:cut, :retake)
  expect parse(kind.name + each("", " 3", " 4-3", " 3-4 cut")) fails BadLine { line_number: 1, .. }
  expect parse(kind.name + each("3-4", "s 3-4")) fails BadLine { line_number: 1, .. }
  expect "{BadLine { line_number: 2, kind: :cut }}"
    == "line 2: expected a cut's first and last frame, as in cut 10-15"
}

test "two lines clash only if both take a frame, or one cuts the start of the other's hold" {
  (word, other_word) = (each("cut", "retake"), each("", "cut", "retake"))
  (first, length, is_reversed) = (each(1..7), each(1..6), each(false, true))
  lines: List<Text> = ["{word} 3-5", "{other_word} {first}-{first + length - 1}"]
  text = (if is_reversed { lines.reversed() } else { lines }).join("\n20-21\n")
  shared = [3, 4, 5].count(number => first <= number < first + length)
  is_same_line = shared == 3 and length == 3
  if (word == other_word and shared > 0 and not is_same_line)
      or (word == "cut" and other_word == "" and 3 <= first <= 5) {
    expect parse(text) fails Clash {
      earlier: Line { line_number: 1, .. },
      later: Line { line_number: 3, .. },
    }
  } else {
    _ = parse(text)
  }
}
