import random
import ./reel
import ./report { Report }

fn report_of(approved: Str, new: Str, sheet_text: Str, first_number: Int = 1) -> Report {
  Report.of(reel.frames(approved), reel.frames(new, first_number), sheet.parse(sheet_text))
}

// Returns the table's rows, with one space between their cells.
fn rows(approved: Str, new: Str, sheet_text: Str) -> List<Text> {
  text = report_of(approved, new, sheet_text).text
  text.cut_text("\n\n").0.lines()[1..].map(line => line.words().list().join(" "))
}

test "a cut excuses its own frames, and no others" {
  expect rows("abcde", "ae", "cut 3-3") == [
    "1 1 identical",
    "2 - dropped",
    "3 - cut: as the sheet intends",
    "4 - dropped",
    "5 2 identical",
  ]
}

test "among equal frames, the sheet says which went" {
  expect rows("abababc", "ababc", "cut 3-4")
    == ["1-2 1-2 identical", "3-4 - cut: as the sheet intends", "5-7 3-5 identical"]
  expect rows("abbbc", "abbc", "cut 2-2")
    == ["1 1 identical", "2 - cut: as the sheet intends", "3-5 2-4 identical"]
}

test "after a cut, missing numbers still say which of the equal frames was dropped" {
  expect rows("abcdddde", "ad_dde", "cut 2-3").has("5 - dropped")
}

test "another picture is never matched with a cut frame" {
  expect rows("abc", each("axc", "a!c"), "cut 2-2")[1].starts_with("- 2 extra")
  expect rows("a!c", "axc", "cut 2-2")[1..3] == ["- 2 extra", "2 - cut: as the sheet intends"]
}

test "frames may be swapped across a cut" {
  expect rows("abcde", "adbe", "cut 3-3")[1..3]
    == ["4 2 swapped, identical", "2 3 swapped, identical"]
}

test "a sheet may cut every frame, but then nothing passes" {
  expect rows("ab", "x", "cut 0-999999999999999999")
    == ["- 1 extra", "1-2 - cut: as the sheet intends"]
}

test "renumbering is measured from the first kept frame" {
  expect not report_of("abcde", "__ce", "cut 1-2\ncut 4-4").text.contains("renumbered")
  expect report_of("abcde", "ce", "cut 1-2\ncut 4-4", 1001).text.contains("start 998 higher\n")
}

test "with its cuts made, a shot passes on just one timing" (seed: u16) {
  var rng = random.new(seed), approved = "", new = "", lines = ""
  for _ in 0..1 + rng.below(8) {
    var part = ""
    for _ in 0..1 + rng.below(3) { part.push("aab_"[rng.below(4)]) }
    if rng.below(2) == 0 {
      lines.add("cut {approved.size + 1}-{approved.size + part.size}\n")
    } else {
      new.add(part)
    }

    approved.add(part)
  }

  first_number = [0, 1, 2, 1001][rng.below(4)]
  expect report_of(approved + "cd", new + "cd", lines, first_number).has_passed
  expect not report_of(approved + "cd", new + "c_d", lines, first_number).has_passed
}
