// Draws jobs of holds and retakes, and checks that the report only blames what was done wrong.

import random
import ./canvas { Canvas }
import ./continuity
import ./frame { Content, Frame }
import ./report { Report }
import ./sheet { Range, Sheet }
import ./wording { Finding }
import ./reel

// How a shot's drawings differ from each other, and from their retakes.
type Style = repainted | unrelated | faint

fn picture(style: Style, drawing: Int, is_retaken: Bool, edit rng: random.Rng) -> Content {
  var drawn = Canvas(40, 16, 16)
  match style {
    :repainted => drawn = drawn.lit(drawing, 0, 2, 2, if is_retaken { 20 } else { 10 })
    :unrelated => for edit pixel in drawn.pixels { pixel = u8(rng.below(256)) }
    :faint => drawn = drawn.lit(drawing, 0, 1, 1, 1).lit(0, 9, 1, 1, Int(is_retaken))
  }

  :readable(drawn.fingerprint())
}

// `findings` has what each new frame should read.
data Job {
  approved: List<Frame> = [],
  new: List<Frame> = [],
  orders: Sheet = Sheet {},
  findings: List<List<Finding>> = [],
  outside_holds: List<Size> = [],  // These are positions in `new`.
}

// Each # is a file of one drawing, and each _ a number that's skipped while it's on screen.
const exposures: List<Text> = ["#", "#", "##", "###", "#_", "#_", "#__", "#_#", "#___"]

// Any drawing may be held, retaken or both, and the new delivery does just that.
fn right_job(style: Style, edit rng: random.Rng) -> Job {
  var job = Job {}, first = 1, new_first = [0, 1, 1, 1001][rng.below(4)]
  usual = rng.below(exposures.size)
  for drawing in 0..2 + rng.below(7) {
    exposure = exposures[if rng.below(4) == 0 { rng.below(exposures.size) } else { usual }]
    offsets = List.filled_by(exposure.size, k => k).filter(k => exposure[k] == '#')
    (is_held, is_retaken) = (rng.below(3) == 0, rng.below(2) == 0)
    before = picture(style, drawing, false, edit rng)
    after = if is_retaken { picture(style, drawing, true, edit rng) } else { before }
    for k in offsets {
      job.approved.push(Frame { number: first + k, content: before })
    }

    length = offsets.size + if is_held { 1 + rng.below(3) } else { 0 }
    if is_held {
      job.orders.holds.push(Range { first, last: first + length - 1 })
    }

    if is_retaken {
      job.orders.retakes.push(Range { first, last: first + exposure.size - 1 })
    }

    matched: Finding = if is_retaken { :retaken } else { :identical }
    for k in 0..length {
      if not is_held { job.outside_holds.push(job.new.size) }
      offset = if is_held { k } else { offsets[k] }
      job.new.push(Frame { number: new_first + offset, content: after })
      job.findings.push([if k < offsets.size { matched } else { :held }])
    }

    first += exposure.size
    new_first += max(exposure.size, length)
  }

  job
}

fn Job.damage_some(edit self, edit rng: random.Rng) {
  for j in @outside_holds {
    if rng.below(3) > 0 { continue }
    @new[j].content = :damaged(:pixels_cut)
    @findings[j] = [:corrupted]
  }
}

// A run that skipped numbers may be matched with any of its hold's copies, so this lists each
// picture's matched frames before its added ones.
fn Job.reported(self) -> List<List<Finding>> {
  entries = continuity.check(@approved, @new, @orders)
    .chunks_by(entry => entry.new_position().map(j => @new[j].content))
    .flat_map(run => run.sorted_by(entry => entry is :unmatched(_)))
  entries.map(entry => wording.verdict(entry, @approved, @new).findings)
}

test "a right job passes, whatever numbers it skips and however new its pictures are" (
  style: Style,
  seed: u16,
) {
  var rng = random.new(seed)
  for _ in 0..10 {
    job = right_job(style, edit rng)
    expect job.reported() == job.findings
    expect Report.of(job.approved, job.new, job.orders).has_passed
  }
}

test "damaged files outside the holds change nothing that's said of the other frames" (
  style: Style,
  seed: u16,
) {
  var rng = random.new(seed)
  for _ in 0..10 {
    var job = right_job(style, edit rng)
    job.damage_some(edit rng)
    expect job.reported() == job.findings

    // With no retake listed the new pictures are faults, but the same frames are held.
    job.orders.retakes.clear()
    expect job.reported().map(words => words.has(:held))
      == job.findings.map(words => words.has(:held))
  }
}

// Each letter is a picture that's nothing like any other, and _ is a number with no file.
fn unrelated(letters: Str) -> List<Frame> {
  var frames = List<Frame>()
  for at, letter in letters.bytes {
    if letter == '_' { continue }
    var rng = random.new(letter)
    frames.push(Frame { number: at + 1, content: picture(:unrelated, 0, false, edit rng) })
  }

  frames
}

fn summary(approved: [Frame], new: [Frame], sheet_text: Str) -> Text {
  text = Report.of(approved, new, sheet.parse(sheet_text)).text
  text.lines().last() else panic("a report has several lines")
}

test "a retake on twos is found after a hold, though something else is wrong" {
  (approved, lines) = (unrelated("a_b_c_d_e_f_g"), "1-3\nretake 5-9")
  expect summary(approved, unrelated("aaab_X_Y_Z_f_g"), lines)
    == "PASS: 2 held, 3 retaken, 4 identical"
  expect summary(approved, unrelated("aaab_X_Y_Z_f"), lines)
    == "FAIL: 1 dropped, 2 held, 3 retaken, 3 identical"
  expect summary(approved, unrelated("aaab_X_Y_Z_f_g"), "1-3")
    == "FAIL: 3 corrupted, 2 held, 4 identical"
  expect summary(approved, unrelated(each("aaabX__Y_Z_f_g", "aaab_X___Z_f_g")), lines)
    .starts_with("FAIL")
}

test "on twos, a damaged file just after a hold keeps its place" {
  expect summary(reel.frames("a_b_c"), reel.frames("xxx!_c"), "1-3\nretake 1-1")
    == "FAIL: 1 corrupted, 2 held, 1 retaken, 1 identical"
  expect summary(reel.frames("b_c_d_1"), reel.frames("bbb!_d_2"), "1-3\nretake 7-7")
    == "FAIL: 1 corrupted, 2 held, 1 retaken, 2 identical"
}

// The letters are a ball's places, and a capital is a repaint. ! is a damaged file.
fn repainted(letters: Str) -> List<Frame> {
  var frames = List<Frame>(), rng = random.new(0)
  for at, letter in letters.bytes {
    if letter == '_' { continue }
    content: Content = if letter == '!' {
      :damaged(:pixels_cut)
    } else {
      picture(:repainted, letter.lower_ascii() - 'a', letter is 'A'..='Z', edit rng)
    }

    frames.push(Frame { number: at + 1, content })
  }

  frames
}

test "a repainted hold isn't a repeat of the drawing before it, though a frame is dropped" {
  expect summary(repainted("abcde"), repainted("a!CCCd"), "3-5\nretake 3-3")
    == "FAIL: 1 dropped, 1 corrupted, 2 held, 1 retaken, 2 identical"
  expect summary(repainted("a_b_cc_d_e"), repainted("a_CC_d_e"), "5-6\nretake 5-6")
    == "FAIL: 1 dropped, 2 retaken, 3 identical, 1 slip"
}

test "a hold whose approved drawing can't be read isn't a repeat of an earlier one" {
  expect summary(reel.frames("abc!"), reel.frames("abcaaa"), "4-6")
    == "FAIL: 3 corrupted, 2 held, 3 identical"
  expect not summary(reel.frames("abc!bcde"), reel.frames("abcaaabcde"), "4-6").contains("repeated")
}

test "no right hold is blamed in a damaged job that also has a drop or a repeat elsewhere" (
  style: Style,
  seed: u16,
) {
  var rng = random.new(seed)
  ending = reel.frames("opp", 5000)
  for _ in 0..10 {
    var job = right_job(style, edit rng)
    job.damage_some(edit rng)
    job.approved.extend(ending[..2])
    job.new.extend(ending[..[1, 3][rng.below(2)]])
    for entry in continuity.check(job.approved, job.new, job.orders) {
      if entry.new_position() is some(j) and j < job.findings.size and entry.is_fault() {
        expect job.outside_holds.has(j)
      }
    }
  }
}

test "the picture that plays in a hold's place is never a repeat, for as long as it stays" (
  before: reel.Pictures,
  after: reel.Pictures,
) {
  (approved, new) = (reel.frames_of(before), reel.frames_of(after))
  for first in 1..=before.size {
    hold = Range { first, last: first + 1 }
    entries = continuity.check(approved, new, Sheet { holds: [hold] })
      .filter(entry => entry.new_position() is not none)
    for run in entries.chunks_by(entry => entry.new_position().map(j => new[j].content)) {
      if run.any(entry => entry is :matched(pair) and hold.covers(approved[pair.approved].number)) {
        expect not run.any(entry => entry is :unmatched(frame) and frame.reason is :repeated(_))
      }
    }
  }
}

test "a repainted hold isn't taken for the drawing before it, if that one is lost" {
  expect summary(reel.frames("a_1_22_d_e"), reel.frames("a_ff_d_e"), "5-6\nretake 5-6")
    == "FAIL: 1 dropped, 2 retaken, 3 identical, 1 slip"
}

test "a grainy, repainted hold isn't taken for the drawing before it, if that one is damaged" {
  var new = repainted("a!CCCde")
  for j in 2..5 {
    new[j] = Canvas(40, 16, 16).lit(2, 0, 2, 2, 20).lit(j, 9, 1, 1, 1).frame(j + 1)
  }

  expect summary(repainted("abcde"), new, "3-5") == "FAIL: 4 corrupted, 2 held, 3 identical"
}

test "a grainy, repainted hold is found at any length, with any damage on either side" {
  (length, before, after) = (each(2..7), each(0..4), each(0..4))
  var new = repainted(
    "abcd"[..4 - before]
      + "!".repeat(before)
      + "E".repeat(length)
      + "!".repeat(after)
      + "fghi"[after..]
  )

  for j in 4..4 + length {
    new[j] = Canvas(40, 16, 16).lit(4, 0, 2, 2, 20).lit(j, 9, 1, 1, 1).frame(j + 1)
  }

  damaged = before + after
  expect summary(repainted("abcdefghi"), new, "5-{4 + length}")
    == "FAIL: {damaged + length} corrupted, {length - 1} held, {8 - damaged} identical"
}

test "a frozen lookalike beside a hold isn't taken for a swap" {
  expect not summary(reel.frames("123"), reel.frames("445"), "3-4\nretake 1-3").contains("swapped")
}
