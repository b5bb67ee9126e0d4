// Draws jobs of holds and retakes, and checks that the report only blames what was done wrong.

import random
import ./canvas { Canvas }
import ./continuity
import ./frame { Frame }
import ./reel
import ./report { Report }
import ./sheet { Range, Sheet }
import ./shots { Drawing, Shot }
import ./wording { Finding }

// How a shot's drawings differ from each other, and from their retakes.
type Style = repainted | unrelated | faint

// A capital is the retake of its small letter. `seed` chooses the unrelated pictures.
fn picture(style: Style, letter: u8, seed: Int) -> Canvas {
  (drawing, is_retaken) = (letter.lower_ascii() - 'a', letter is 'A'..='Z')
  var drawn = Canvas(40, 16, 16), rng = random.new(u64(256 * seed + letter))
  match style {
    :repainted => drawn = drawn.lit(drawing, 0, 2, 2, if is_retaken { 20 } else { 10 })
    :unrelated => for edit pixel in drawn.pixels { pixel = u8(rng.below(256)) }
    :faint => drawn = drawn.lit(drawing, 0, 1, 1, 1).lit(0, 9, 1, 1, Int(is_retaken))
  }

  drawn
}

fn frames_in(style: Style, letters: Str, first_number: Int = 1, seed: Int = 0) -> List<Frame> {
  reel.frames_drawn_by(letters, first_number, (letter, _) => picture(style, letter, seed))
}

// `findings` has what each new frame should read.
data Job {
  approved: List<Frame>,
  new: List<Frame>,
  orders: Sheet,
  findings: List<List<Finding>> = [],
  outside_holds: List<Size> = [],  // These are positions in `new`.
}

// A hold can make these drawings' files look lost or added, which outweighs the poor likeness of an
// unrelated retake or a damaged file. That's the open question in NOTES.md, and is tested below.
const sparse_exposures: List<Text> = ["#__#", "#_#_#_"]

// Any drawing may be held, retaken or both, and most have the same exposure.
fn random_shot(edit rng: random.Rng) -> Shot {
  usual = shots.random_exposure(edit rng, sparse_exposures)
  drawings = List.filled_by(2 + rng.below(7), at => Drawing {
    letter: "abcdefgh"[at..at + 1],
    exposure: if rng.below(4) == 0 {
      shots.random_exposure(edit rng, sparse_exposures)
    } else {
      usual
    },
    added: if rng.below(3) == 0 { 1 + rng.below(3) } else { 0 },
    retake: if rng.below(2) == 0 { "ABCDEFGH"[at..at + 1] } else { none },
  })

  Shot { drawings }
}

// The new delivery does just what the sheet asks.
fn right_job(style: Style, edit rng: random.Rng) -> Job {
  (shot, seed) = (random_shot(edit rng), rng.below(1 << 16))
  var job = Job {
    approved: frames_in(style, shot.approved(), 1, seed),
    new: frames_in(style, shot.delivered(), [0, 1, 1, 1001][rng.below(4)], seed),
    orders: shot.orders(),
  }

  for drawing in shot.drawings {
    matched: Finding = if drawing.retake is none { :identical } else { :retaken }
    for _ in 0..drawing.file_count() {
      if not drawing.is_held() { job.outside_holds.push(job.findings.size) }
      job.findings.push([matched])
    }

    for _ in 0..drawing.added { job.findings.push([:held]) }
  }

  job
}

fn Job.damage_some(edit self, edit rng: random.Rng) {
  for j in @outside_holds {
    if rng.below(3) > 0 { continue }
    @new[j].content = :damaged(:pixels_cut)
    @findings[j] = [:corrupted]
  }
}

// A run that skipped numbers may be matched with any of its hold's copies, so this lists each
// picture's matched frames before its added ones.
fn Job.reported(self) -> List<List<Finding>> {
  entries = continuity.check(@approved, @new, @orders)
    .chunks_by(entry => entry.new_position().map(j => @new[j].content))
    .flat_map(run => run.sorted_by(entry => entry is :unmatched(_)))
  entries.map(entry => wording.verdict(entry, @approved, @new).findings)
}

test "a right job passes, whatever numbers it skips and however new its pictures are" (
  style: Style,
  seed: u16,
) {
  var rng = random.new(seed)
  for _ in 0..10 {
    job = right_job(style, edit rng)
    expect job.reported() == job.findings
    expect Report.of(job.approved, job.new, job.orders).has_passed
  }
}

test "damaged files outside the holds change nothing that's said of the other frames" (
  style: Style,
  seed: u16,
) {
  var rng = random.new(seed)
  for _ in 0..10 {
    var job = right_job(style, edit rng)
    job.damage_some(edit rng)
    expect job.reported() == job.findings

    // With no retake listed the new pictures are faults, but the same frames are held.
    job.orders.retakes.clear()
    expect job.reported().map(words => words.has(:held))
      == job.findings.map(words => words.has(:held))
  }
}

// Each letter is a picture that's nothing like any other.
fn unrelated(letters: Str) -> List<Frame> { frames_in(:unrelated, letters) }

fn summary(approved: [Frame], new: [Frame], sheet_text: Str) -> Text {
  text = Report.of(approved, new, sheet.parse(sheet_text)).text
  text.lines().last() else panic("a report has several lines")
}

test "a retake on twos is found after a hold, though something else is wrong" {
  (approved, lines) = (unrelated("a_b_c_d_e_f_g"), "1-3\nretake 5-9")
  expect summary(approved, unrelated("aaab_X_Y_Z_f_g"), lines)
    == "PASS: 2 held, 3 retaken, 4 identical"
  expect summary(approved, unrelated("aaab_X_Y_Z_f"), lines)
    == "FAIL: 1 dropped, 2 held, 3 retaken, 3 identical"
  expect summary(approved, unrelated("aaab_X_Y_Z_f_g"), "1-3")
    == "FAIL: 3 corrupted, 2 held, 4 identical"
  expect summary(approved, unrelated(each("aaabX__Y_Z_f_g", "aaab_X___Z_f_g")), lines)
    .starts_with("FAIL")
}

test "a known fault: with a hold, a right retake of a sparse drawing can be blamed" {
  expect summary(unrelated("b_b_b_c"), unrelated("XXXX__c"), "1-4\nretake 1-6")
    == "FAIL: 1 dropped, 2 held, 2 retaken, 1 identical"
  expect summary(
    unrelated("a__ab__bc__c"),
    unrelated("AAAAABBB_CCCC"),
    "1-5\n5-7\n9-12\nretake 1-12",
  ) == "FAIL: 1 dropped, 3 extra, 4 held, 5 retaken"
  expect summary(repainted("b_b_b_c"), repainted("BBBB__c"), "1-4\nretake 1-6")
    == "PASS: 1 held, 3 retaken, 1 identical"
  expect summary(repainted("a__ab__bc__cd"), repainted("aaaaaBBB_!__Cd"), "1-5\n5-7\nretake 5-12")
    == "FAIL: 1 dropped, 1 extra, 4 held, 3 retaken, 3 identical"
}

test "on twos, a damaged file just after a hold keeps its place" {
  expect summary(reel.frames("a_b_c"), reel.frames("xxx!_c"), "1-3\nretake 1-1")
    == "FAIL: 1 corrupted, 2 held, 1 retaken, 1 identical"
  expect summary(reel.frames("b_c_d_1"), reel.frames("bbb!_d_2"), "1-3\nretake 7-7")
    == "FAIL: 1 corrupted, 2 held, 1 retaken, 2 identical"
}

// The letters are a ball's places, and a capital is a repaint.
fn repainted(letters: Str) -> List<Frame> { frames_in(:repainted, letters) }

test "a repainted hold isn't a repeat of the drawing before it, though a frame is dropped" {
  expect summary(repainted("abcde"), repainted("a!CCCd"), "3-5\nretake 3-3")
    == "FAIL: 1 dropped, 1 corrupted, 2 held, 1 retaken, 2 identical"
  expect summary(repainted("a_b_cc_d_e"), repainted("a_CC_d_e"), "5-6\nretake 5-6")
    == "FAIL: 1 dropped, 2 retaken, 3 identical, 1 slip"
}

test "a hold whose approved drawing can't be read isn't a repeat of an earlier one" {
  expect summary(reel.frames("abc!"), reel.frames("abcaaa"), "4-6")
    == "FAIL: 3 corrupted, 2 held, 3 identical"
  expect not summary(reel.frames("abc!bcde"), reel.frames("abcaaabcde"), "4-6").contains("repeated")
}

test "no right hold is blamed in a damaged job that also has a drop or a repeat elsewhere" (
  style: Style,
  seed: u16,
) {
  var rng = random.new(seed)
  ending = reel.frames("opp", 5000)
  for _ in 0..10 {
    var job = right_job(style, edit rng)
    job.damage_some(edit rng)
    job.approved.extend(ending[..2])
    job.new.extend(ending[..[1, 3][rng.below(2)]])
    for entry in continuity.check(job.approved, job.new, job.orders) {
      if entry.new_position() is some(j) and j < job.findings.size and entry.is_fault() {
        expect job.outside_holds.has(j)
      }
    }
  }
}

test "the picture that plays in a hold's place is never a repeat, for as long as it stays" (
  before: reel.Pictures,
  after: reel.Pictures,
) {
  (approved, new) = (reel.frames_of(before), reel.frames_of(after))
  for first in 1..=before.size {
    hold = Range { first, last: first + 1 }
    entries = continuity.check(approved, new, Sheet { holds: [hold] })
      .filter(entry => entry.new_position() is not none)
    for run in entries.chunks_by(entry => entry.new_position().map(j => new[j].content)) {
      if run.any(entry => entry is :matched(pair) and hold.covers(approved[pair.approved].number)) {
        expect not run.any(entry => entry is :unmatched(frame) and frame.reason is :repeated(_))
      }
    }
  }
}

test "a repainted hold isn't taken for the drawing before it, if that one is lost" {
  expect summary(reel.frames("a_1_22_d_e"), reel.frames("a_ff_d_e"), "5-6\nretake 5-6")
    == "FAIL: 1 dropped, 2 retaken, 3 identical, 1 slip"
}

test "a grainy, repainted hold isn't taken for the drawing before it, if that one is damaged" {
  var new = repainted("a!CCCde")
  for j in 2..5 {
    new[j] = Canvas(40, 16, 16).lit(2, 0, 2, 2, 20).lit(j, 9, 1, 1, 1).frame(j + 1)
  }

  expect summary(repainted("abcde"), new, "3-5") == "FAIL: 4 corrupted, 2 held, 3 identical"
}

test "a grainy, repainted hold is found at any length, with any damage on either side" {
  (length, before, after) = (each(2..7), each(0..4), each(0..4))
  var new = repainted(
    "abcd"[..4 - before]
      + "!".repeat(before)
      + "E".repeat(length)
      + "!".repeat(after)
      + "fghi"[after..]
  )

  for j in 4..4 + length {
    new[j] = Canvas(40, 16, 16).lit(4, 0, 2, 2, 20).lit(j, 9, 1, 1, 1).frame(j + 1)
  }

  damaged = before + after
  expect summary(repainted("abcdefghi"), new, "5-{4 + length}")
    == "FAIL: {damaged + length} corrupted, {length - 1} held, {8 - damaged} identical"
}

test "a frozen lookalike beside a hold isn't taken for a swap" {
  expect not summary(reel.frames("123"), reel.frames("445"), "3-4\nretake 1-3").contains("swapped")
}
