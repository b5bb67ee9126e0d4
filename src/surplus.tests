import ./continuity
import ./reel

fn explained(approved: [Frame], new: [Frame], sheet_text: Str) -> Text {
  var words = List<Text>()
  for entry in continuity.check(approved, new, sheet.parse(sheet_text)) {
    :unmatched(frame) = entry else continue
    words.push(match frame.reason {
      :repeated(i) => "repeated {approved[i].number}"
      :held(held) => "held {held.hold}"
      :stray(i) => "stray {approved[i].number}"
      :extra => "extra"
    })
  }

  words.join(", ")
}

fn surplus_of(approved: Str, new: Str, sheet_text: Str = "") -> Text {
  explained(reel.frames(approved), reel.frames(new), sheet_text)
}

test "a repeat is accidental unless the sheet lists it" {
  expect surplus_of("abc", each("abbc", "ABBC")) == "repeated 2"
  expect surplus_of("abc", each("abbc", "ABBC"), "2-3") == "held 2-3"
  expect surplus_of("abc", "aabbcc", "2-2") == "repeated 1, held 2-2, repeated 3"
}

test "a hold follows its drawing after a slip" {
  expect surplus_of("abcde", "cddde", "4-6") == "held 4-6, held 4-6"
}

test "a hold takes in the copies beside it" {
  expect surplus_of("abbbbc", "abbbbbc", each("2-3", "3-4")).starts_with("held")
}

test "a hold takes in a copy that a dropped frame leaves beside it" {
  expect surplus_of("abac", "aaaaac", "1-1") == "held 1-1, held 1-1, held 1-1"
}

test "a held drawing that was repainted or interrupted is still held" {
  expect surplus_of("abc", "axxc", "2-3") == "held 2-3"
  expect surplus_of("abc", "abxbc", "2-4") == "extra, held 2-4"
}

test "a grainy hold that's lengthened by looping fails, but isn't a repeat" {
  approved = reel.frames("aBBBc")
  new = [0, 1, 2, 3, 1, 2, 4].map(i => approved[i])
  renumbered = List.filled_by(new.size, j => Frame { ..new[j], number: j + 1 })
  expect explained(approved, renumbered, "2-4") == "held 2-4, stray 3"
  entries = continuity.check(approved, renumbered, sheet.parse(each("2-4", "2-6")))
  expect entries.count(entry => entry.is_fault()) == 2
}

test "a hold doesn't excuse the next drawing" {
  expect surplus_of("abcd", "abccd", "2-3") == "stray 3"
}

test "a drawing that comes back later" {
  expect surplus_of("abcd", "abcad") == "repeated 1"
  expect surplus_of("abcd", "abcad", "1-1") == "stray 1"
}

test "a listed hold isn't a repeat of the slow motion after it, when grain hides the difference" {
  expect explained(reel.frames("ab12345c"), reel.grainy("abb12345c", each(1, 2, 3)), "2-3")
    == "held 2-3"
}
