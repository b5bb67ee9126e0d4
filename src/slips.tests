import ./reel
import ./sheet

fn slips_of(before: Str, after: Str, sheet_text: Str = "", shift: Int = 0) -> Text {
  (approved, new) = (reel.frames(before), reel.frames(after, 1 + shift))
  orders = sheet.parse(sheet_text)
  find(continuity.check(approved, new, orders), approved, new, orders.cuts, shift)
    .map(
      slip => "{slip.first}-{slip.last} by {slip.delay}" + if slip.is_intended { " ok" } else { "" }
    )
    .join(", ")
}

test "a slip lasts until it's made up" {
  expect slips_of("abcdef", "acddef", shift: each(0, 1000)) == "3-4 by -1"
  expect slips_of("abcdef", "aabcccdef") == "2-3 by 1, 4-6 by 3"
}

test "a missing file, a swap and a corrupted frame don't move the others" {
  expect slips_of("abcdef", each("a_cdef", "acbdef", "axcdef")) == ""
}

test "a jump in the numbers is a slip, though no picture is missing" {
  expect slips_of("abcd", "ab_cd") == "3-4 by 1"
}

test "a slip is intended only as far as the sheet explains it" {
  expect slips_of("abcde", "abbcddde", "2-3\n4-6") == "3-4 by 1 ok, 5-5 by 3 ok"
  expect slips_of("abcde", "abb_cddde", "2-3\n4-6") == "3-4 by 2, 5-5 by 4"
  expect slips_of("ab__cd", "abbbcd", "2-4") == ""
}

test "a hold's delay leaves out the numbers that its run already had, and is never negative" {
  expect slips_of("abb_cd", "abbbbcd", "3-6") == "5-6 by 1 ok"
  expect slips_of("ab___c", "abb__c", "2-3") == ""
  expect slips_of("ab___c", "abbc", "2-3") == "6-6 by -2"
  expect slips_of("a___b_c_d", "aa__bbbccccd", "1-2\n5-7\n7-10") == "7-7 by 1 ok, 9-9 by 3 ok"
}

test "a hold's run ends at the next drawing, however alike, but not at a damaged frame" {
  expect slips_of("ab_1_c", "abbb1_c", "2-4") == "4-6 by 1 ok"
  expect slips_of("ab!bc", "abbbbc", "2-5") == "5-5 by 1 ok"
}

test "filling the gaps inside a held run isn't a slip" {
  expect slips_of("ab_b_c", "abbbbc", "2-5") == ""
  expect slips_of("ab_bc", "abbbbc", "2-5") == "4-5 by 1 ok"
  expect slips_of("ab_b_b_c", "aaaaaaaabbbbbbc", "1-8\n2-7") == "2-8 by 7 ok"
}

test "of two holds on one run, the lengthened one has its own part of it" {
  expect slips_of("abbb_c", "abbbbbc", each("2-3\n4-6", "3-3\n4-6")) == "6-6 by 1 ok"
  expect slips_of("ab_bc", "ab_bbbc", "2-3\n4-6") == "5-5 by 2 ok"
}

test "a drawing that stays on its approved number is a slip, if a hold should have delayed it" {
  expect slips_of("ab_c_d", "abbbcd", "2-4") == "4-4 by 1 ok, 6-6 by 0"
  expect slips_of("abc___d", "abbbccd", "2-4\n3-4") == "3-3 by 2 ok, 7-7 by 0"
}

test "a drop that cancels a hold's delay needs no slip, but later holds still count that delay" {
  expect slips_of("abcde", "abbde", "2-3") == ""
  expect slips_of("abcdef", "abbdeef", "2-3\n5-6") == "6-6 by 1"
}

test "a hold's blemished frame doesn't make a plain slip, wherever it is" {
  expect slips_of("abbc", "aBbbc", "2-4") == "2-4 by 1 ok"
  expect slips_of("abbc", "abBbc", "2-4") == "3-4 by 1 ok"
  expect slips_of("abbc", "abbBc", "2-4") == "4-4 by 1 ok"
}

test "a cut is meant to bring what follows forward by its length, with or without files" {
  expect slips_of("abcdef", "adf", "cut 2-3\ncut 5-5", each(0, 1000))
    == "4-4 by -2 ok, 6-6 by -3 ok"
  expect slips_of("a_b_c", "a_c", "cut 3-4") == "5-5 by -2 ok"
  expect slips_of("a__b", "ab", "cut 2-3") == "4-4 by -2 ok"
}

test "any other timing after a cut is a plain slip, even none" {
  expect slips_of("abcd", "a_d", "cut 2-3") == "4-4 by -1"
  expect slips_of(each("abcd", "a__d"), "a__d", "cut 2-3") == "4-4 by 0"
}

test "a cut with no kept frame before it moves nothing" {
  expect slips_of("abcd", "__cd", each("cut 1-2", "cut 0-1\ncut 2-2")) == ""
}

test "cuts add up with the delays of holds" {
  expect slips_of("abcde", "abbbce", "2-4\ncut 4-4") == "3-3 by 2 ok, 5-5 by 1 ok"
  expect slips_of("abcde", "acddde", "cut 2-2\n4-6") == "3-4 by -1 ok, 5-5 by 1 ok"
}

test "a cut with an uncut frame is meant to move nothing" {
  expect slips_of("abcdef", "abcdf", "cut 2-3\ncut 5-5") == "6-6 by -1 ok"
  expect slips_of("abcde", "acde", "cut 2-3") == "3-5 by -1"
}

test "a hold's delay is measured with the cuts made" {
  expect slips_of(each("abcde", "ab__e", "abb_e"), "abbbe", "2-4\ncut 3-4") == ""
  expect slips_of("ab_c_d", "abbbd", "2-4\ncut 4-4") == "6-6 by -1 ok"
  expect slips_of("abcbd", "abbbd", "2-4\ncut 3-3") == "4-4 by -1 ok"
  expect slips_of("abcde", "abbbcde", "2-4\ncut 3-4") == "3-5 by 2 ok"
}
