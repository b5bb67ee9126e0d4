import ./cuts
import ./reel

fn broken(before: Str, after: Str, sheet_text: Str) -> Text {
  (approved, new, orders) = (reel.frames(before), reel.frames(after), sheet.parse(sheet_text))
  kept = cuts.Kept.of(approved, orders.cuts).frames()
  find(continuity.check(approved, new, orders), approved, new, kept, orders.holds)
    .map(found => "{found.hold} at {found.changes_at}")
    .join(", ")
}

test "a retaken hold is broken at the first frame that isn't a copy of its first" {
  (first, second, third) = (each("b", "x", "1"), each("b", "x", "y", "1"), each("b", "x", "z", "1"))
  expect broken("abbbc", "a{first}{second}{third}c", "2-4\nretake 2-4")
    == if second != first { "2-4 at 3" } else if third != first { "2-4 at 4" } else { "" }
}

test "only the frames that a hold covers in its drawing's run count" {
  expect broken("abbbc", "axyyc", "3-4\nretake 2-4") == ""
  expect broken("abcbd", "axcbd", "2-4\nretake 2-2") == ""
  expect broken("aBBBc", "axyzc", "2-4\nretake 2-4") == ""
  expect broken("a_b_bc", "a_x_yc", "2-5\nretake 3-5") == "2-5 at 5"
}

test "a frame that's a fault by itself doesn't break a hold, or hide that it's broken" {
  expect broken("abbbc", each("abxbc", "abBbc", "ab!bc", "ab_bc"), "2-4") == ""
  expect broken("abbbc", each("a!xyc", "ax!yc", "ax_yc"), "2-4\nretake 2-4") == "2-4 at 4"
}

test "a lengthened hold is broken if its old picture plays after it" {
  expect broken("abbc", "axxxbc", "2-4\nretake 2-2") == "2-4 at 5"
}

test "a hold's run is measured with the cuts made" {
  expect broken("abcbd", "axbd", "2-4\ncut 3-3\nretake 2-2") == "2-4 at 3"
  expect broken("abbbc", "axxc", "2-4\ncut 4-4\nretake 2-3") == ""
}

test "each of two holds on one run has its own picture" {
  expect broken("abbbbc", "axxyyc", "2-3\n4-5\nretake 2-5") == ""
  expect broken("abbbbc", "axxyyc", "3-5\n2-4\nretake 2-5") == "2-4 at 4, 3-5 at 4"
}
