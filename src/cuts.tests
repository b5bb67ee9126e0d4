import random
import ./checked { report_of }
import ./reel
import ./report { Report }

// Returns the table's rows, with one space between their cells.
fn rows(approved: Str, new: Str, sheet_text: Str) -> List<Text> {
  text = report_of(approved, new, sheet_text).text
  text.cut_text("\n\n").0.lines()[1..].map(line => line.words().list().join(" "))
}

test "a cut excuses its own frames, and no others" {
  expect rows("abcde", "ae", "cut 3-3") == [
    "1 1 identical",
    "2 - dropped",
    "3 - cut: as the sheet intends",
    "4 - dropped",
    "5 2 identical",
  ]
}

test "among equal frames, the sheet says which went" {
  expect rows("abababc", "ababc", "cut 3-4")
    == ["1-2 1-2 identical", "3-4 - cut: as the sheet intends", "5-7 3-5 identical"]
  expect rows("abbbc", "abbc", "cut 2-2")
    == ["1 1 identical", "2 - cut: as the sheet intends", "3-5 2-4 identical"]
}

test "after a cut, missing numbers still say which of the equal frames was dropped" {
  expect rows("abcdddde", "ad_dde", "cut 2-3").has("5 - dropped")
}

test "another picture is never matched with a cut frame" {
  expect rows("abc", each("axc", "a!c"), "cut 2-2")[1].starts_with("- 2 extra")
  expect rows("a!c", "axc", "cut 2-2")[1..3] == ["- 2 extra", "2 - cut: as the sheet intends"]
}

test "frames may be swapped across a cut" {
  expect rows("abcde", "adbe", "cut 3-3")[1..3]
    == ["4 2 swapped, identical", "2 3 swapped, identical"]
}

test "a sheet may cut every frame, but then nothing passes" {
  expect rows("ab", "x", "cut 0-999999999999999999")
    == ["- 1 extra", "1-2 - cut: as the sheet intends"]
}

test "renumbering is measured from the first kept frame" {
  expect not report_of("abcde", "__ce", "cut 1-2\ncut 4-4").text.contains("renumbered")
  expect report_of("abcde", "ce", "cut 1-2\ncut 4-4", 1001).text.contains("start 998 higher\n")
}

test "with its cuts made, a shot passes on just one timing" (seed: u16) {
  var rng = random.new(seed), approved = "", new = "", lines = ""
  for _ in 0..1 + rng.below(8) {
    var part = ""
    for _ in 0..1 + rng.below(3) { part.push("aab_"[rng.below(4)]) }
    if rng.below(2) == 0 {
      lines.add("cut {approved.size + 1}-{approved.size + part.size}\n")
    } else {
      new.add(part)
    }

    approved.add(part)
  }

  first_number = [0, 1, 2, 1001][rng.below(4)]
  expect report_of(approved + "cd", new + "cd", lines, first_number).has_passed
  expect not report_of(approved + "cd", new + "c_d", lines, first_number).has_passed
}

test "a cut frame that still plays is uncut, even in a new render" {
  expect rows("abc", "abc", "cut 2-2")[1] == "2 2 uncut, identical"
  expect rows("abc", "aBc", "cut 2-2")[1] == "2 2 uncut, alike: pixels differ at x 2-3 y 0-1"
  expect rows("a12c", "a1c", "cut 2-2")[1..3] == ["2 2 uncut, identical", "3 - dropped"]
}

test "in a cycle, the cut that was ignored is told from the one that was made" {
  expect rows("abababcd", "abababd", "cut 1-2\ncut 7-7") == [
    "1-2 1-2 uncut, identical",
    "3-6 3-6 identical",
    "7 - cut: as the sheet intends",
    "8 7 identical",
  ]
  expect rows("abababcd", "ababcd", "cut 1-2\ncut 7-7") == [
    "1-2 - cut: as the sheet intends",
    "3-6 1-4 identical",
    "7 5 uncut, identical",
    "8 6 identical",
  ]
}

test "a cut frame isn't taken for an equal one that was dropped elsewhere" {
  expect rows("abcdbe", "abcde", "cut 2-2")[1..4]
    == ["2 2 uncut, identical", "3-4 3-4 identical", "5 - dropped"]
}

test "a cut frame out of its place is never matched" {
  found = rows("abcde", each("acbde", "acdeb", "adcbe", "acbe"), "cut 2-2")
  expect found.has("2 - cut: as the sheet intends")
  expect found.any(row => row.ends_with("repeated: shows approved 2 again"))
}

test "an unchanged delivery has just its uncut frames against it, even if it's renumbered" {
  (first, shot) = (each(1..5), each("abcde", "aaaaa", "ababa"))
  text = report_of(shot, shot, "cut {first}-{first + 1}", each(0, 1, 1001)).text
  expect text.lines().last() == "FAIL: 2 uncut, 5 identical"
}

test "a new render of a cycle or of slow motion has no uncut frame if its cut is made" {
  shot = each("ababab", "b13579")
  new = reel.rendered_again(shot[..2] + shot[4..])
  expect Report.of(reel.frames(shot), new, sheet.parse("cut 3-4")).text.lines().last()
    == "FAIL: 4 alike, 2 cut"
}

test "a cut frame is only ever matched in order, with a copy or a lookalike" (
  before: reel.Pictures,
  after: reel.Pictures,
) {
  (approved, new) = (reel.frames_of(before), reel.frames_of(after))
  orders = sheet.parse("cut 2-3\ncut 6-6")
  for j, found in match_frames(Pairing.of(approved, new), orders).of_new {
    if found is some(m) and approved[m.approved].number is 2 | 3 | 6 {
      expect m.order is :in_order
      expect likeness.of_frames(approved[m.approved], new[j]) is not :different
    }
  }
}

test "a hold's added frames aren't uncut, though the cut took copies of its drawing" {
  expect report_of(each("abcde", "abbce", "abcbe"), "abbbe", "2-4\ncut 3-4").text.lines().last()
    == "PASS: 2 held, 2 cut, 3 identical"
}

test "an unchanged delivery has made no cut, whatever a hold would put back" {
  expect rows("abbbe", "abbbe", "2-4\ncut 3-4")[1] == "3-4 3-4 uncut, identical"
  expect report_of("abb_e", "abbe", "2-3\ncut 3-4").has_passed
}

test "a cut that shortens a hold, and is only partly made, is uncut and not mistimed" {
  expect rows("abbbbc", "abbbc", "2-3\ncut 4-5")[1..3]
    == ["4 4 uncut, identical", "5 - cut: as the sheet intends"]
}

test "a hold has all of a run that a cut joins to its own" {
  length = each(3..6)
  expect report_of("abcbd", "a{"b".repeat(length)}d", "2-5\ncut 3-3").has_passed == (length == 4)
}

test "a hold keeps its approved numbers, and doesn't cover what a cut brings forward" {
  expect rows("abcde", "abbbee", "2-4\ncut 3-4").last() == "- 6 repeated: shows approved 5 again"
}

test "holds that a cut joins are missing by the length that they ask for" {
  expect report_of("bbcbb", "bbbb", "1-2\ncut 3-3\n4-6").text
    .contains("missing hold: 1-6 wasn't lengthened from 4 frames to 5\n")
}
