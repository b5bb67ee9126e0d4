import random
import ./canvas { Canvas }
import ./checked { report_of }
import ./fingerprint { Fingerprint }
import ./frame_number { FrameNumber }
import ./picture { Shape }
import ./reel
import ./sheet { Hold }

test "a report with one of each fault" {
  expect report_of("abcdefghijklmn", "abdeefhgixkLmn") == Report {
    has_passed: false,
    text: """
      APPROVED  NEW    RESULT
      1-2       1-2    identical
      3         -      dropped
      4-5       3-4    identical
      -         5      repeated: shows approved 5 again
      6         6      identical
      8         7      swapped, identical
      7         8      swapped, identical
      9         9      identical
      10        10     corrupted: looks different across the frame
      11        11     identical
      12        12     alike: pixels differ at x 12-13 y 0-1
      13-14     13-14  identical

      slip: 1 frame early at approved 4-5

      approved frames: 14 (13 matched, 1 unmatched)
      new frames: 14 (13 matched, 1 unmatched)
      FAIL: 1 dropped, 1 repeated, 2 swapped, 1 corrupted, 1 alike, 11 identical, 1 slip

      """,
  }
}

test "renumbering and a listed hold pass" {
  expect report_of("abc", "abbbc", "2-4", 1001) == Report {
    has_passed: true,
    text: """
      APPROVED  NEW        RESULT
      1-2       1001-1002  identical
      -         1003-1004  held: hold 2-4, as the sheet intends
      3         1005       identical

      renumbered: the new numbers start 1000 higher
      slip: 2 frames late at approved 3, as the sheet intends

      approved frames: 3 (3 matched, 0 unmatched)
      new frames: 5 (3 matched, 2 unmatched)
      PASS: 2 held, 3 identical

      """,
  }
}

test "a slip alone fails" { expect not report_of("abcd", "ab_cd").has_passed }

// Returns the frame numbers that one column of a printed table names, with its ranges spelled out.
fn numbers_in_column(text: Str, column: Int, frames: [Frame]) -> List<FrameNumber> {
  var numbers = List<FrameNumber>()
  for line in text.cut_text("\n\n").0.lines()[1..] {
    range = line.words().list()[column]
    if range == "-" { continue }
    (before, after) = range.cut('-')
    first = before.to_int() else panic("a range starts with a number")
    last = (after else before).to_int() else panic("a range ends with a number")
    numbers.extend(frames.map(frame => frame.number).filter(number => first <= number <= last))
  }

  numbers
}

test "the printed table names every frame once" (
  before: reel.Pictures,
  after: reel.Pictures,
  has_hold: Bool,
) {
  (approved, new) = (reel.frames_of(before), reel.frames_of(after))
  text = Report.of(approved, new, sheet.parse(if has_hold { "2-4" } else { "" })).text
  expect numbers_in_column(text, 0, approved).sorted() == approved.map(frame => frame.number)
  expect numbers_in_column(text, 1, new) == new.map(frame => frame.number)
}

// A short shot, its sheet, and a new delivery, with a letter for each frame.
data Attempt { approved: Text, new: Text, holds: List<Hold> }

fn Attempt.report(self) -> Report {
  Report.of(reel.frames(@approved), reel.frames(@new), Sheet { holds: @holds })
}

// Adds a run of frames for some of the holds, often of the wrong drawing, place or length.
fn random_attempt(edit rng: random.Rng) -> Attempt {
  drawings = "abc"
  var approved = "", holds = List<Hold>()
  for _ in 0..2 + rng.below(5) { approved.push(drawings[rng.below(drawings.size)]) }

  var new = approved
  for _ in 0..1 + rng.below(3) {
    (start, length) = (rng.below(approved.size), 1 + rng.below(4))
    holds.push(Hold { first: start + 1, last: start + length })
    if holds.size > 1 and rng.below(3) > 0 { continue }

    shown = if rng.below(3) == 0 { rng.below(approved.size) } else { start }
    place = min(start + rng.below(length + 1), new.size)
    new.insert(place, approved[shown..shown + 1].repeat(length - rng.below(2)))
  }

  Attempt { approved, new, holds }
}

// Many attempts lengthen one hold and leave out another, so a missing hold is overlooked here.
fn passing_attempts(seed: u16) -> List<Attempt> {
  var rng = random.new(seed)
  List.filled_by(100, _ => random_attempt(edit rng)).filter(attempt => {
    summary = attempt.report().text.trim().cut_last('\n').1 else panic("a report has several lines")
    summary.split(',')
      .all(count => ["held", "identical", "missing"].any(word => count.contains(word)))
  })
}

// Splits a delivery wherever the drawing changes.
fn exposures(letters: Str) -> List<[u8]> { letters.bytes.chunks_by(letter => letter) }

test "whatever the sheet says, a delivery that passes plays the same drawings in turn" (seed: u16) {
  for attempt in passing_attempts(seed) {
    expect exposures(attempt.new).map(run => run[0])
      == exposures(attempt.approved).map(run => run[0])
  }
}

test "but for missing holds, the report is the same however little the drawings differ" (
  seed: u16,
) {
  var rng = random.new(seed)
  for _ in 0..20 {
    attempt = random_attempt(edit rng)
    slow = Attempt { ..attempt, approved: slowed(attempt.approved), new: slowed(attempt.new) }
    (slow_report, report) = (slow.report(), attempt.report())
    expect without_missing_holds(slow_report) == without_missing_holds(report)

    // Slow motion can hide a missing hold, but it never makes one up.
    if not report.text.contains("missing hold") { expect slow_report == report }
  }
}

// Returns the report's other lines, and the other counts on its last line.
fn without_missing_holds(report: Report) -> List<Text> {
  parts = report.text.replace("FAIL: ", "").replace("PASS: ", "").replace(", ", "\n")
  parts.lines()
    .filter(part => not part.is_empty() and not part.contains("missing hold"))
    .map(part => "{part}")
}

fn slowed(letters: Str) -> Text { letters.replace("a", "1").replace("c", "2") }

test "a lengthened drawing only passes if it stays for as long as its hold says" (seed: u16) {
  for attempt in passing_attempts(seed) {
    var first = 1
    for at, approved in exposures(attempt.approved) {
      length = exposures(attempt.new)[at].size
      holds = attempt.holds.filter(hold => {
        covers_some = hold.first < first + approved.size and hold.last >= first
        covers_some and attempt.approved[hold.first - 1] == approved[0]
      })

      first += approved.size
      if length == approved.size { continue }

      // Two holds on one drawing share its frames between them.
      expect holds.any(hold => hold.length() <= length)
      if holds is [hold] { expect length == hold.length() }
    }
  }
}

test "two right holds pass, though the first one's numbers cover a copy of the second's drawing" {
  expect report_of("abbc", "aabbbc", "1-2\n3-5").has_passed
  expect report_of("abbbc", "aabbbbc", "1-2\n4-7").has_passed
  expect not report_of("abbc", "aabbbbc", "1-2\n3-5").has_passed
}

test "a hold doesn't excuse a freeze where its drawing comes back" {
  report = report_of("bcb", each("bbbcbbb", "bcbbb"), "1-3")
  expect not report.has_passed
  expect report.text.contains("extra: shows approved 3 where no hold asks for it")
}

test "a hold has all of its own run, though an earlier hold of that drawing covers the start" {
  length = each(3, 4)
  expect report_of("abaa", "aaab" + "a".repeat(length), "1-3\n4-6").has_passed == (length == 3)
}

test "a short hold inside a longer one doesn't change the longer one's length" {
  length = each(5, 8)
  expect report_of("abbbbc", "a{"b".repeat(length)}c", "2-6\n3-4").has_passed == (length == 5)
}

test "a hold with a shorter one inside keeps its length, if it starts in a gap or before the shot" {
  length = each(2..8)
  held = "b".repeat(length)
  expect report_of("a__bc", "a__{held}c", "3-5\n4-5").has_passed == (length == 3)
  expect report_of("_bcd", "_{held}cd", "1-6\n2-3").has_passed == (length == 6)
}

test "the order of the sheet's lines doesn't matter" (seed: u16) {
  var rng = random.new(seed)
  for _ in 0..20 {
    attempt = random_attempt(edit rng)
    expect Attempt { ..attempt, holds: attempt.holds.reversed() }.report() == attempt.report()
  }
}

test "a hold that starts early, on numbers that the approved delivery skips, is a slip" {
  report = report_of("a__bc", "abbbc", "4-6")
  expect not report.has_passed
  expect report.text.contains("slip: 2 frames early at approved 4\n")
}

test "a lengthened hold passes only if it starts on time, and the next drawing follows it" {
  (approved_gap, gap_before, gap_after) = (each(0..3), each(0..3), each(0..3))
  first_number = each(1, 1001)
  for (was, length) in [(1, 2), (1, 3), (2, 3), (2, 4)] {
    approved = "a" + "_".repeat(approved_gap) + "b".repeat(was) + "c"
    new = "a" + "_".repeat(gap_before) + "b".repeat(length) + "_".repeat(gap_after) + "c"
    hold = "{approved_gap + 2}-{approved_gap + 1 + length}"
    expect report_of(approved, new, hold, first_number).has_passed
      == (gap_before == approved_gap and gap_after == 0)
  }
}

test "a right hold passes in a shot that's renumbered from 0" {
  expect report_of("abc", "abbc", "2-3", 0).text.lines().last() == "PASS: 1 held, 3 identical"
  expect report_of("b_ba", "bbbaa", "1-3\n4-5", 0).has_passed
}

test "a missing first file and a closing hold aren't a renumbering and a slip" {
  text = report_of("abcd", "_bcdd", "4-5").text
  expect text.lines().last() == "FAIL: 1 dropped, 1 held, 3 identical"
  expect not text.contains("renumbered")
}

test "whether a delivery passes doesn't depend on the number that it starts from" (seed: u16) {
  var rng = random.new(seed)
  for _ in 0..5 {
    attempt = random_attempt(edit rng)
    for first_number in [0, 2, 3, 1001] {
      (approved, new) = (reel.frames(attempt.approved), reel.frames(attempt.new, first_number))
      expect Report.of(approved, new, Sheet { holds: attempt.holds }).has_passed
        == attempt.report().has_passed
    }
  }
}

test "frames that keep their numbers aren't renumbered, whatever is cut or added at the ends" {
  (cut, added) = (each(0..3), each(0..4))
  text = report_of("abcde", "_".repeat(cut) + "abcde"[cut..] + "e".repeat(added)).text
  expect not text.contains("renumbered") and not text.contains("slip")
}

test "renumbering doesn't change the verdict, wherever the approved numbers have a gap" {
  (shot, gap, added) = ("aaabbbc", each(1..6), each(0..3))
  approved = shot[..gap] + "_" + shot[gap + 1..]
  (new, sheet_text) = (shot + "c".repeat(added), "1-3\n4-6\n7-{7 + added}")
  expect report_of(approved, new, sheet_text, each(0, 2, 1001)).has_passed
    == report_of(approved, new, sheet_text).has_passed
}

test "a delivery fails if it takes a hold's delay back out of a later drawing" {
  report = report_of("ab_c_d", "abbbcd", "2-4")
  expect report.text.contains("slip: 0 frames late at approved 6\n")
  expect report.text.lines().last() == "FAIL: 2 held, 4 identical, 1 slip"
}

// A printed row. Each column has its first and last frame number, or nothing for a dash.
data PrintedRow { approved: List<Int>, new: List<Int>, result: Text }

fn range_ends(range: Str) -> List<Int> {
  if range == "-" { return [] }
  ends = range.trim_suffix(",").trim_suffix(";").split('-').filter_map(end => end.to_int())
  [ends[0], ends[ends.size - 1]]
}

fn printed_rows(report: Report) -> List<PrintedRow> {
  report.text.cut_text("\n\n").0.lines()[1..].map(line => {
    words = line.words().list()
    PrintedRow {
      approved: range_ends(words[0]),
      new: range_ends(words[1]),
      result: words[2..].join(" "),
    }
  })
}

// Returns every coordinate that a row gives on this axis, for pictures of 32 by 32.
fn coordinates(result: Str, axis: Str) -> List<Int> {
  if result.contains("across the frame") { return [0, 31] }
  words = result.words().list()
  var found = List<Int>()
  for at, word in words {
    if word == axis { found.extend(range_ends(words[at + 1])) }
  }

  found
}

// The text of a short row, for frames whose rows in the full report have these results.
fn boxed(word: Str, results: Str) -> Text {
  (xs, ys) = (coordinates(results, "x").sorted(), coordinates(results, "y").sorted())
  "{word}: changed within x {xs[0]}-{xs[xs.size - 1]} y {ys[0]}-{ys[ys.size - 1]}"
}

// Whether no frame lies between two ranges of a column.
fn is_next(before: [Int], after: [Int], frames: [Frame]) -> Bool {
  before[1] < after[0] and not frames.any(frame => before[1] < frame.number < after[0])
}

// A plain model of --short, which goes by the text of the full report.
fn shortened(full: [PrintedRow], approved: [Frame], new: [Frame]) -> List<PrintedRow> {
  var rows = List<PrintedRow>()
  for row in full {
    word = row.result.cut(':').0
    if word is not "alike" | "corrupted" | "retaken"
        or row.result.contains("can't read")
        or row.result.contains("and was") {
      rows.push(row)
      continue
    }

    if edit rows.last() is some(last) {
      if last.result.starts_with("{word}: changed within")
          and is_next(last.approved, row.approved, approved)
          and is_next(last.new, row.new, new) {
        last.approved[1] = row.approved[1]
        last.new[1] = row.new[1]
        last.result = boxed(word, "{last.result} {row.result}")
        continue
      }
    }

    rows.push(PrintedRow { ..row, result: boxed(word, row.result) })
  }

  rows
}

// Repaints most frames, faintly, plainly or both, and resizes a few.
fn repainted(letters: Str, edit rng: random.Rng) -> List<Frame> {
  reel.frames(letters).map(frame => {
    if frame.content is :damaged(_) { return frame }
    if rng.below(12) == 0 { return Canvas(100, 16, 16).frame(frame.number) }
    var picture = reel.picture(letters[frame.number - 1], frame.number)
    for _ in 0..rng.below(4) {
      change = if rng.below(3) == 0 { 20 } else { 1 }
      picture =
        picture.lit(rng.below(29), rng.below(29), 1 + rng.below(4), 1 + rng.below(4), change)
    }

    picture.frame(frame.number)
  })
}

test "the short report is the full one with each stretch boxed, and the same lines below" (
  seed: u16,
) {
  var rng = random.new(seed)
  approved = reel.frames("abc_defgh_ijkl")
  deliveries = ["abc_defgh_ijkl", "abcdefghijkl", "abbbcd!fhgijk", "abdefcghh_ixkl"]
  sheets = ["", "retake 2-6\nretake 7-12", "2-4\nretake 1-8\ncut 11-12"]
  for letters in deliveries {
    new = repainted(letters, edit rng)
    orders = sheet.parse(sheets[rng.below(sheets.size)])
    (full, short) =
      (Report.of(approved, new, orders), Report.of(approved, new, orders, is_short: true))
    expect printed_rows(short) == shortened(printed_rows(full), approved, new)
    expect short.text.cut_text("\n\n").1 == full.text.cut_text("\n\n").1
    expect short.has_passed == full.has_passed
  }
}

test "a stretch runs on where both deliveries change size, but not through a new format" {
  (small, large) = (Canvas(40, 4, 2), Canvas(80, 8, 8))
  approved = [small.frame(1), large.frame(2), Canvas(120).frame(3)]
  flat = Canvas(120).fingerprint()
  in_color = Fingerprint {
    ..flat,
    shape: Shape { ..flat.shape, color: :rgb },
    checksum: ~flat.checksum,
  }

  new = [
    small.lit(1, 0, 1, 1, 1).frame(1),
    large.lit(6, 7, 1, 1, 1).frame(2),
    Frame { number: 3, content: :readable(in_color) },
  ]

  expect printed_rows(Report.of(approved, new, Sheet {}, is_short: true)).map(row => row.result)
    == ["alike: changed within x 1-6 y 0-7", "alike: is 32x32 rgb/255, and was 32x32 gray/255"]
}
