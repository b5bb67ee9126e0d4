import ./reel

fn outer(approved: Str, sheet_text: Str) -> Text {
  orders = without_inner_holds(sheet.parse(sheet_text), reel.frames(approved))
  orders.holds.map(hold => "{hold}").join(" ")
}

test "a hold is only left out if it's inside another, and on the same run" {
  expect outer("a_bbc", "4-4\n3-5\n2-6") == "2-6"
  expect outer("abbbc", "2-4\n3-5") == "2-4 3-5"
  expect outer("abcbd", "2-6\n3-4\n4-5") == "2-6 3-4 4-5"
}

test "a cut can put two holds on the same run" {
  expect outer("abcbd", "2-6\ncut 3-3\n4-5") == "2-6"
}
