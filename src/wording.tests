import ./canvas { Canvas }
import ./checked { worded }
import ./reel

fn change_to(new: Canvas) -> Text { worded([Canvas(100).frame(1)], [new.frame(1)]).join("\n") }

test "a changed picture says where it has changed" {
  flat = Canvas(100)
  expect change_to(flat) == "identical"
  expect change_to(flat.lit(3, 4, 1, 1, 1)) == "alike: pixels differ at x 2-3 y 4-5"
  expect change_to(flat.lit(2, 4, 2, 2, 9).lit(20, 4, 4, 2, 9))
    == "corrupted: looks different at x 2-3 y 4-5, x 20-23 y 4-5"
  expect change_to(Canvas(101).lit(2, 4, 2, 2, 9))
    == "corrupted: looks different at x 2-3 y 4-5; pixels differ across the frame"
  expect change_to(Canvas(100, 64, 48)) == "alike: is 64x48 gray/255, and was 32x32 gray/255"
}

test "a picture with another checksum isn't identical, even if no cell shows the change" {
  flat = Canvas(100)
  print = flat.fingerprint()
  twin = Frame { number: 1, content: :readable(Fingerprint { ..print, checksum: ~print.checksum }) }
  expect worded([flat.frame(1)], [twin]) == ["alike: pixels differ"]
}

test "a damaged file is named wherever it is" {
  cut = "frame, as the file ends before its last pixel"
  expect worded(reel.frames("!a!b"), reel.frames("a!b!")) == [
    "dropped: can't read the approved {cut}",
    "identical",
    "corrupted: can't read the approved {cut}; can't read the new {cut}",
    "identical",
    "extra: can't read the new {cut}",
  ]
}

test "a listed hold is never worded as a repeat" {
  (approved, new) = (reel.frames("abc"), reel.frames("aabca"))
  expect worded(approved, new)[1] == "repeated: shows approved 1 again"
  expect worded(approved, new, "1-2")[1] == "held: hold 1-2, as the sheet intends"
  expect worded(approved, new, "1-1")[1] == "mistimed: hold 1-1 stays for 2 frames, not 1"
  expect worded(approved, new, "1-1")[4] == "extra: shows approved 1 where no hold asks for it"
}

test "a held frame is compared with the drawing, and a mistimed one isn't" {
  (approved, new) = (reel.frames("abc"), reel.frames("abBc"))
  expect worded(approved, new, "2-3")[2]
    == "held, alike: hold 2-3, as the sheet intends; pixels differ at x 2-3 y 0-1"
  expect worded(approved, new, "2-4")[2] == "mistimed: hold 2-4 stays for 2 frames, not 3"
  expect worded(reel.frames("a!c"), reel.frames("abbc"), "2-3")[2]
    == "held, corrupted: hold 2-3, as the sheet intends; "
      + "can't read the approved frame, as the file ends before its last pixel"
}

// How many numbers are skipped before each frame that's added to a hold.
type Skip = Int where 0 <= it <= 2
type Skips = List<Skip> where 1 <= it.size <= 5

test "wherever it is, a hold needs the sheet's count of frames, on consecutive numbers" (
  skips: Skips,
  opens_shot: Bool,
  closes_shot: Bool,
  is_renumbered: Bool,
  is_count_right: Bool,
) {
  (lead, tail) = (if opens_shot { "" } else { "a" }, if closes_shot { "" } else { "c" })
  first_number = if is_renumbered { 1001 } else { 1 }
  on_screen = "b" + skips.map(skip => "_".repeat(skip) + "b").join("")
  count = skips.size + 1
  listed = if is_count_right { count } else { count + 1 }
  hold = "{lead.size + 1}-{lead.size + listed}"
  expected = if not is_count_right {
    "mistimed: hold {hold} stays for {count} frames, not {listed}"
  } else if on_screen.find('_') is some(at) {
    "mistimed: hold {hold} has no new frame {first_number + lead.size + at}"
  } else {
    "held: hold {hold}, as the sheet intends"
  }

  new = reel.frames("{lead}{on_screen}{tail}", first_number)
  added = worded(reel.frames("{lead}b{tail}"), new, hold).filter(words => words != "identical")
  expect added == List.filled(skips.size, expected)
}

test "a hold can't play after the next drawing" {
  approved = reel.frames("abcd")
  expect worded(approved, reel.frames("abcbbbd"), "2-4")[3]
    == "extra: shows approved 2 where no hold asks for it"
  expect worded(approved, reel.frames("abcbbd"), "2-4")[3]
    == "mistimed: hold 2-4 stays for 2 frames, not 3"
}

test "a blemished frame before slow motion counts toward the hold" {
  expect worded(reel.frames("ab12c"), reel.frames("abbB12c"), "2-4")[3]
    == "held, alike: hold 2-4, as the sheet intends; pixels differ at x 4-5 y 0-1"
}

test "an unreadable approved frame doesn't end a hold, unless another drawing takes its place" {
  approved = reel.frames("ab!b1c")
  expect worded(approved, reel.frames("abbbb1c"), "2-5")[4]
    == "held: hold 2-5, as the sheet intends"
  expect worded(approved, reel.frames("ab1bb1c"), "2-5")[4]
    == "mistimed: hold 2-5 stays for 2 frames, not 4"
}

test "a hold takes in a copy that an earlier hold's numbers cover" {
  (approved, sheet_text) = (reel.frames("abbc"), "1-2\n3-5")
  expect worded(approved, reel.frames("abbbbc"), sheet_text)[3]
    == "mistimed: hold 3-5 stays for 4 frames, not 3"
  expect worded(approved, reel.frames("abbbc"), sheet_text)[3]
    == "held: hold 3-5, as the sheet intends"
}

test "a copy counts toward a hold if a dropped frame of another hold leaves it there" {
  expect worded(reel.frames("abcbd"), reel.frames("abbbd"), "1-3\n4-5")
    .has("mistimed: hold 4-5 stays for 3 frames, not 2")
}

test "in a new render of slow motion, a repeat isn't blamed on the last frame" {
  expect worded(reel.frames("b13579"), reel.rendered_again("b113579"))
    .has("repeated: shows approved 2 again")
}

test "a hold's blemished frame is the added one, wherever it is in the hold" {
  at = each(0..3)
  new = reel.frames("a" + "b".repeat(at) + "B" + "b".repeat(2 - at) + "c")
  expect worded(reel.frames("abbc"), new, "2-4")[at + 1].starts_with("held, alike: hold 2-4")
}
