import random
import ./canvas { Canvas }
import ./checked { report_of, worded }
import ./reel
import ./report { Report }

// Returns the findings of each row, without their details.
fn findings(approved: Str, new: Str, sheet_text: Str) -> Text {
  worded(reel.frames(approved), reel.frames(new), sheet_text)
    .map(words => words.cut(':').0.replace(", ", "+"))
    .join(" ")
}

test "a retake excuses a new picture on its own frames, and no others" {
  expect findings("abcde", "AxcDy", "retake 2-4") == "alike retaken identical retaken corrupted"
}

test "a retaken frame has to be readable, and of the approved size and format" {
  expect findings("ab!d", "a!xd", "retake 2-3") == "identical corrupted corrupted identical"
  expect worded([Canvas(100).frame(1)], [Canvas(100, 64, 48).frame(1)], "retake 1-1")
    == ["alike: is 64x48 gray/255, and was 32x32 gray/255"]
}

test "a retake doesn't excuse a drop, a repeat or a swap" {
  expect findings("abcd", "aBd", "retake 1-4") == "identical retaken dropped identical"
  expect findings("abc", "axxc", "retake 1-3") == "identical retaken repeated identical"
  expect findings("abcd", "aCBd", "retake 1-4") == "identical swapped+alike swapped+alike identical"
}

test "a retaken picture is frozen if it stays, unless the approved one stayed too" {
  expect findings("abcd", "axxd", "retake 2-3") == "identical retaken frozen identical"
  expect findings("abcd", "axxd", "retake 3-3") == "identical corrupted frozen identical"
  expect findings("abbd", "axxd", "retake 2-3") == "identical retaken retaken identical"
  expect findings("ab1d", "axxd", "retake 2-3") == "identical retaken frozen identical"
}

test "whether the approved picture stayed goes by the kept frame before it" {
  expect findings("abcbd", "axxd", "retake 2-4\ncut 3-3")
    == "identical retaken cut retaken identical"
  expect findings("abccd", "axxd", "retake 2-4\ncut 3-3")
    == "identical retaken cut frozen identical"
}

test "a cut wins over a retake" {
  expect findings("abcd", "aBCd", "retake 2-3\ncut 2-2")
    == "identical uncut+alike retaken identical"
  expect findings("abcd", "axyd", "retake 2-3\ncut 2-2").contains("extra")
}

test "a cut frame's picture can't pass as the retake of another" {
  expect findings("abcd", "abd", "cut 2-2\nretake 3-3")
    == "identical uncut+identical dropped identical"
  expect not findings("abcde", "acbe", "cut 2-2\nretake 4-4").contains("retaken")
}

test "a hold whose drawing is retaken holds the new picture, for the sheet's length" {
  sheet_text = "2-4\nretake 2-3"
  expect findings("abc", "axxxc", sheet_text) == "identical retaken held held identical"
  expect findings("abbc", "axxxc", sheet_text) == "identical retaken retaken held identical"
  expect findings("abc", "axxc", sheet_text) == "identical retaken mistimed identical"
  expect findings("abc", "axxyc", sheet_text) == "identical retaken mistimed extra identical"
}

test "a held frame is compared with the new picture, and not with the approved one" {
  expect worded(reel.frames("abc"), reel.frames("aeeEc"), "2-4\nretake 2-2")[3]
    == "held, alike: hold 2-4, as the sheet intends; pixels differ at x 4-5 y 0-1"
  expect findings("abc", "a111c", "2-4\nretake 2-2") == "identical retaken held held identical"
}

test "a retake doesn't excuse a hold that has another picture than its drawing's" {
  expect findings("abbc", "axyyc", "2-4\nretake 2-3") == "identical retaken retaken extra identical"
  expect findings("abc", "axxxc", "2-4\nretake 3-3")
    == "identical corrupted held+corrupted held+corrupted identical"
}

test "each retake needs a new picture of its own, and the missing ones are in frame order" {
  text = report_of("abcdef", "abxdef", "retake 5-9\nretake 3-4\nretake 1-2").text
  expect text.contains(
    "\n\nmissing retake: 1-2 has no new picture\nmissing retake: 5-9 has no new picture\n\n"
  )

  expect text.lines().last() == "FAIL: 1 retaken, 5 identical, 2 missing retakes"
}

test "a frozen, damaged or dropped frame is no new picture" {
  new = each("axxd", "ax!d", "ax_d")
  expect report_of("abcd", new, "retake 2-2\nretake 3-3").text.ends_with(", 1 missing retake\n")
}

test "a hold's approved length goes by the approved pictures, even if they're retaken" {
  expect report_of("abbc", "axyc", "2-3\nretake 2-3").text.lines().last()
    == "FAIL: 2 retaken, 2 identical, 1 broken hold"
  expect report_of("abcd", "aeEd", "2-3\nretake 2-3").text.ends_with(", 1 missing hold\n")
}

test "a retaken hold passes beside another hold" {
  expect findings("abc", "aaxxxc", "1-2\n2-4\nretake 2-2")
    == "identical held retaken held held identical"
  expect findings("abc", "yyxxxc", "1-2\n2-4\nretake 1-2")
    == "retaken held retaken held held identical"
}

// A shot, its sheet, and the delivery that an animator would make from them.
data Job {
  approved: Text = "",
  lines: Text = "",
  new: Text = "",

  // A hold that only fills skipped numbers may be left out. Each of these starts such a delivery.
  unfilled: List<Text> = [],
}

// Each # is a file of one drawing, and each _ a number that's skipped while it's on screen.
const exposures: List<Text> = ["#", "#", "##", "#_", "###", "#_#", "##_"]

// The shot is a cycle of three drawings, each of which may be cut, or be retaken and held.
fn random_job(edit rng: random.Rng) -> Job {
  var job = Job {}, last_kept = 0
  for at in 0..1 + rng.below(8) {
    is_cut = rng.below(4) == 0
    drawing = if is_cut { rng.below(3) } else { (last_kept + 1 + rng.below(2)) % 3 }
    (first, exposure) = (job.approved.size + 1, exposures[rng.below(exposures.size)])
    var letter: Text = "abc"[drawing..drawing + 1]
    job.approved.add(exposure.replace("#", letter))
    if is_cut {
      job.lines.add("cut {first}-{job.approved.size}\n")
      continue
    }

    last_kept = drawing
    if rng.below(3) == 0 {
      job.lines.add("retake {first}-{job.approved.size}\n")
      letter = "defghijk"[at..at + 1]
    }

    if rng.below(3) == 0 {
      length = exposure.count("#") + 1 + rng.below(3)
      job.lines.add("{first}-{first + length - 1}\n")
      if length <= exposure.size { job.unfilled.push(job.new + exposure.replace("#", letter)) }
      job.new.add(letter.repeat(length).pad_end(exposure.size, '_'))
    } else {
      job.new.add(exposure.replace("#", letter))
    }
  }

  Job { ..job, approved: job.approved + "op", new: job.new + "op" }
}

fn Job.expect_verdict(self, new: Str, should_pass: Bool, first_number: Int = 1) {
  frames = reel.frames(new, first_number)
  has_passed = Report.of(reel.frames(@approved), frames, sheet.parse(@lines)).has_passed
  expect "{self} {new} {has_passed}" == "{self} {new} {should_pass}"
}

test "a delivery passes if it makes the sheet's cuts, retakes and holds, and not if it's unchanged" (
  seed: u16,
) {
  var rng = random.new(seed)
  for _ in 0..10 {
    job = random_job(edit rng)
    first_number = [0, 1, 1001][rng.below(3)]
    job.expect_verdict(job.approved, job.lines.count("\n") == job.unfilled.size, first_number)
    if job.new != job.approved { job.expect_verdict(job.new, true, first_number) }
  }
}

test "with any one frame lost, repeated, damaged or late, that delivery fails" (seed: u16) {
  var rng = random.new(seed)
  job = random_job(edit rng)
  for at, letter in job.new.bytes {
    if letter == '_' { continue }
    (before, frame, after) = (job.new[..at], job.new[at..at + 1], job.new[at + 1..])
    for fault in ["", "!", frame.repeat(2)] { job.expect_verdict(before + fault + after, false) }

    lost = before + "_" + after
    job.expect_verdict(lost, job.unfilled.any(start => lost == start + job.new[start.size..]))

    // A late first frame is a renumbering.
    if at > 0 { job.expect_verdict(before + "_" + frame + after, false) }
    if letter is 'a'..='c' | 'o' | 'p' { job.expect_verdict(before + "x" + after, false) }
  }
}

test "a drop in a regraded retake is found, though a hold elsewhere is lengthened" {
  approved =
    List.filled_by(32, at => Canvas(50).lit(at % 8 * 4, at / 8 * 8, 4, 8, 90).frame(at + 1))
  shown = [0, 0, 1] + List.filled_by(29, k => k + 3) + [31]
  new = List.filled_by(shown.size, j => {
    grade = if shown[j] == 0 { 50 } else { 60 + j % 2 }
    Canvas(u8(grade)).lit(shown[j] % 8 * 4, shown[j] / 8 * 8, 4, 8, 90).frame(j + 1)
  })

  drop = worded(approved, new, "1-2").find("dropped")
  expect drop is not none and worded(approved, new, "1-2\nretake 2-32").find("dropped") == drop
}
