import random
import ./canvas { Canvas }
import ./checked { report_of, worded }
import ./reel
import ./report { Report }
import ./shots { Drawing, Shot }

// Returns the findings of each row, without their details.
fn findings(approved: Str, new: Str, sheet_text: Str) -> Text {
  worded(reel.frames(approved), reel.frames(new), sheet_text)
    .map(words => words.cut(':').0.replace(", ", "+"))
    .join(" ")
}

test "a retake excuses a new picture on its own frames, and no others" {
  expect findings("abcde", "AxcDy", "retake 2-4") == "alike retaken identical retaken corrupted"
}

test "a retaken frame has to be readable, and of the approved size and format" {
  expect findings("ab!d", "a!xd", "retake 2-3") == "identical corrupted corrupted identical"
  expect worded([Canvas(100).frame(1)], [Canvas(100, 64, 48).frame(1)], "retake 1-1")
    == ["alike: is 64x48 gray/255, and was 32x32 gray/255"]
}

test "a retake doesn't excuse a drop, a repeat or a swap" {
  expect findings("abcd", "aBd", "retake 1-4") == "identical retaken dropped identical"
  expect findings("abc", "axxc", "retake 1-3") == "identical retaken repeated identical"
  expect findings("abcd", "aCBd", "retake 1-4") == "identical swapped+alike swapped+alike identical"
}

test "a retaken picture is frozen if it stays, unless the approved one stayed too" {
  expect findings("abcd", "axxd", "retake 2-3") == "identical retaken frozen identical"
  expect findings("abcd", "axxd", "retake 3-3") == "identical corrupted frozen identical"
  expect findings("abbd", "axxd", "retake 2-3") == "identical retaken retaken identical"
  expect findings("ab1d", "axxd", "retake 2-3") == "identical retaken frozen identical"
}

test "whether the approved picture stayed goes by the kept frame before it" {
  expect findings("abcbd", "axxd", "retake 2-4\ncut 3-3")
    == "identical retaken cut retaken identical"
  expect findings("abccd", "axxd", "retake 2-4\ncut 3-3")
    == "identical retaken cut frozen identical"
}

test "a cut wins over a retake" {
  expect findings("abcd", "aBCd", "retake 2-3\ncut 2-2")
    == "identical uncut+alike retaken identical"
  expect findings("abcd", "axyd", "retake 2-3\ncut 2-2").contains("extra")
}

test "a cut frame's picture can't pass as the retake of another" {
  expect findings("abcd", "abd", "cut 2-2\nretake 3-3")
    == "identical uncut+identical dropped identical"
  expect not findings("abcde", "acbe", "cut 2-2\nretake 4-4").contains("retaken")
}

test "a hold whose drawing is retaken holds the new picture, for the sheet's length" {
  sheet_text = "2-4\nretake 2-3"
  expect findings("abc", "axxxc", sheet_text) == "identical retaken held held identical"
  expect findings("abbc", "axxxc", sheet_text) == "identical retaken retaken held identical"
  expect findings("abc", "axxc", sheet_text) == "identical retaken mistimed identical"
  expect findings("abc", "axxyc", sheet_text) == "identical retaken mistimed extra identical"
}

test "a held frame is compared with the new picture, and not with the approved one" {
  expect worded(reel.frames("abc"), reel.frames("aeeEc"), "2-4\nretake 2-2")[3]
    == "held, alike: hold 2-4, as the sheet intends; pixels differ at x 4-5 y 0-1"
  expect findings("abc", "a111c", "2-4\nretake 2-2") == "identical retaken held held identical"
}

test "a retake doesn't excuse a hold that has another picture than its drawing's" {
  expect findings("abbc", "axyyc", "2-4\nretake 2-3") == "identical retaken retaken extra identical"
  expect findings("abc", "axxxc", "2-4\nretake 3-3")
    == "identical corrupted held+corrupted held+corrupted identical"
}

test "each retake needs a new picture of its own, and the missing ones are in frame order" {
  text = report_of("abcdef", "abxdef", "retake 5-9\nretake 3-4\nretake 1-2").text
  expect text.contains(
    "\n\nmissing retake: 1-2 has no new picture\nmissing retake: 5-9 has no new picture\n\n"
  )

  expect text.lines().last() == "FAIL: 1 retaken, 5 identical, 2 missing retakes"
}

test "a frozen, damaged or dropped frame is no new picture" {
  new = each("axxd", "ax!d", "ax_d")
  expect report_of("abcd", new, "retake 2-2\nretake 3-3").text.ends_with(", 1 missing retake\n")
}

test "a hold's approved length goes by the approved pictures, even if they're retaken" {
  expect report_of("abbc", "axyc", "2-3\nretake 2-3").text.lines().last()
    == "FAIL: 2 retaken, 2 identical, 1 broken hold"
  expect report_of("abcd", "aeEd", "2-3\nretake 2-3").text.ends_with(", 1 missing hold\n")
}

test "a retaken hold passes beside another hold" {
  expect findings("abc", "aaxxxc", "1-2\n2-4\nretake 2-2")
    == "identical held retaken held held identical"
  expect findings("abc", "yyxxxc", "1-2\n2-4\nretake 1-2")
    == "retaken held retaken held held identical"
}

// The shot is a cycle of three drawings, each of which may be cut, or be retaken and held.
fn random_cycle(edit rng: random.Rng) -> Shot {
  var shot = Shot {}, last_kept = 0
  for at in 0..1 + rng.below(8) {
    is_cut = rng.below(4) == 0
    k = if is_cut { rng.below(3) } else { (last_kept + 1 + rng.below(2)) % 3 }
    exposure = shots.random_exposure(edit rng)
    var drawing = Drawing { letter: "abc"[k..k + 1], exposure, is_cut }
    if not is_cut {
      last_kept = k
      if rng.below(3) == 0 { drawing.retake = "defghijk"[at..at + 1] }
      if rng.below(3) == 0 { drawing.added = 1 + rng.below(3) }
    }

    shot.drawings.push(drawing)
  }

  for letter in ["o", "p"] { shot.drawings.push(Drawing { letter, exposure: "#" }) }
  shot
}

// A hold that only fills skipped numbers may be left out.
fn has_optional_hold(drawing: Drawing) -> Bool {
  drawing.is_held() and drawing.held_length() <= drawing.exposure.size
}

fn needs_work(drawing: Drawing) -> Bool {
  drawing.is_cut or drawing.retake is not none or drawing.held_length() > drawing.exposure.size
}

// Returns the deliveries that are right, but for leaving out one optional hold.
fn unfilled_deliveries(shot: Shot) -> List<Text> {
  var found = List<Text>()
  for at, drawing in shot.drawings {
    if not has_optional_hold(drawing) { continue }
    var unfilled = copy shot
    unfilled.drawings[at].added = 0
    found.push(unfilled.delivered())
  }

  found
}

fn expect_verdict(shot: Shot, new: Str, should_pass: Bool, first_number: Int = 1) {
  (approved, orders) = (shot.approved(), shot.orders())
  has_passed = Report.of(reel.frames(approved), reel.frames(new, first_number), orders).has_passed
  job = "{approved} {orders} {new}"
  expect (job, has_passed) == (job, should_pass)
}

test "a delivery passes if it makes the sheet's cuts, retakes and holds, and not if it's unchanged" (
  seed: u16,
) {
  var rng = random.new(seed)
  for _ in 0..10 {
    shot = random_cycle(edit rng)
    (approved, new) = (shot.approved(), shot.delivered())
    first_number = [0, 1, 1001][rng.below(3)]
    expect_verdict(shot, approved, not shot.drawings.any(needs_work), first_number)
    if new != approved { expect_verdict(shot, new, true, first_number) }
  }
}

test "a right delivery fails with any one frame lost, repeated, damaged or late" (seed: u16) {
  var rng = random.new(seed)
  shot = random_cycle(edit rng)
  new = shot.delivered()
  for at, letter in new.bytes {
    if letter == '_' { continue }
    (before, frame, after) = (new[..at], new[at..at + 1], new[at + 1..])
    for fault in ["", "!", frame.repeat(2)] { expect_verdict(shot, before + fault + after, false) }

    lost = before + "_" + after
    expect_verdict(shot, lost, unfilled_deliveries(shot).has(lost))

    // A late first frame is a renumbering.
    if at > 0 { expect_verdict(shot, before + "_" + frame + after, false) }
    if letter is 'a'..='c' | 'o' | 'p' { expect_verdict(shot, before + "x" + after, false) }
  }
}

test "a drop in a regraded retake is found, though a hold elsewhere is lengthened" {
  approved =
    List.filled_by(32, at => Canvas(50).lit(at % 8 * 4, at / 8 * 8, 4, 8, 90).frame(at + 1))
  shown = [0, 0, 1] + List.filled_by(29, k => k + 3) + [31]
  new = List.filled_by(shown.size, j => {
    grade = if shown[j] == 0 { 50 } else { 60 + j % 2 }
    Canvas(u8(grade)).lit(shown[j] % 8 * 4, shown[j] / 8 * 8, 4, 8, 90).frame(j + 1)
  })

  drop = worded(approved, new, "1-2").find("dropped")
  expect drop is not none and worded(approved, new, "1-2\nretake 2-32").find("dropped") == drop
}
