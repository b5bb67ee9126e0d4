import ./reel
import ./sheet

fn slips_of(before: Str, after: Str, sheet_text: Str = "", shift: Int = 0) -> Text {
  (approved, new) = (reel.frames(before), reel.frames(after, 1 + shift))
  entries = continuity.check(approved, new, sheet.parse(sheet_text))
  find(entries, approved, new, shift)
    .map(
      slip => "{slip.first}-{slip.last} by {slip.delay}" + if slip.is_intended { " ok" } else { "" }
    )
    .join(", ")
}

test "a slip lasts until it's made up" {
  expect slips_of("abcdef", "acddef", shift: each(0, 1000)) == "3-4 by -1"
  expect slips_of("abcdef", "aabcccdef") == "2-3 by 1, 4-6 by 3"
}

test "a missing file, a swap and a corrupted frame don't move the others" {
  expect slips_of("abcdef", each("a_cdef", "acbdef", "axcdef")) == ""
}

test "a jump in the numbers is a slip, though no picture is missing" {
  expect slips_of("abcd", "ab_cd") == "3-4 by 1"
}

test "a slip is intended only as far as the sheet explains it" {
  expect slips_of("abcde", "abbcddde", "2-3\n4-6") == "3-4 by 1 ok, 5-5 by 3 ok"
  expect slips_of("abcde", "abb_cddde", "2-3\n4-6") == "3-4 by 2, 5-5 by 4"
  expect slips_of("ab__cd", "abbbcd", "2-4") == ""
}
