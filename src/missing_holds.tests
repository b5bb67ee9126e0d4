import ./reel

fn missing(before: Str, after: Str, sheet_text: Str) -> Text {
  (approved, orders) = (reel.frames(before), sheet.parse(sheet_text))
  find(
    continuity.check(approved, reel.frames(after), orders),
    cuts.Kept.of(approved, orders.cuts).frames(),
    orders,
  )
    .map(found => "{found.hold} from {found.approved_length}")
    .join(", ")
}

fn missing_if_unchanged(shot: Str, sheet_text: Str) -> Text { missing(shot, shot, sheet_text) }

test "the approved length starts with the drawing's exact copies, and not with its lookalikes" {
  expect missing_if_unchanged("ab_bc", "4-7") == "4-7 from 3"
  expect missing_if_unchanged("aBBbc", "4-5") == "4-5 from 1"
  expect missing_if_unchanged("a__bc", "3-4") == "3-4 from 1"
}

test "the approved length goes on through grain, slow motion and skipped numbers" {
  shot = each("abbbc", "aBBBc", "ab12c", "ab__c", "ab_B")
  expect missing_if_unchanged(shot, "2-4") == ""
  expect missing_if_unchanged(shot, "2-5") == "2-5 from 3"
}

test "a frame that can't be read looks like no other" {
  expect missing_if_unchanged(each("ab!bc", "a!!!c"), "2-4") == "2-4 from 1"
}

test "holds count as one only if they start in the same run" {
  expect missing_if_unchanged("abbbc", "2-3\n4-5") == "2-5 from 3"
  expect missing_if_unchanged("aba", "3-4\n1-3") == "1-3 from 1, 3-4 from 1"
  expect missing_if_unchanged("abBc", "2-3\n3-4") == "3-4 from 1"
}

test "a hold with a held or a mistimed frame isn't missing" {
  expect missing("abcd", each("abbbcd", "abBbcd", "abbcd", "ab_bbcd"), "2-4") == ""
  expect missing("abbbc", "abbbbbc", "2-3\n4-6") == ""
}

test "a hold whose added frames are all extra is missing" {
  expect missing("abcd", each("abcbbbd", "abxxcd", "ab!!cd"), "2-4") == "2-4 from 1"
}

test "a hold that's shortened, or covers no approved frame, isn't missing" {
  expect missing("abbbc", each("abc", "ac"), "2-4") == ""
  expect missing_if_unchanged("a__b", each("2-3", "5-9")) == ""
}

test "a hold may be as long as frame numbers go" {
  expect missing_if_unchanged("ab", "0-999999999999999999") == "0-999999999999999999 from 1"
}

test "the approved length is measured with the cuts made" {
  expect missing(each("abbbc", "ab__c"), "abc", "2-4\ncut 3-4") == "2-4 from 1"
  expect missing_if_unchanged("abbbc", "2-4\ncut 3-3") == "2-4 from 2"
  expect missing("abcbbd", "abbbd", "2-4\ncut 3-3") == ""
}

test "a cut between two holds of one drawing is no part of their length" {
  expect missing("bbcbb", "bbbb", "1-2\ncut 3-3\n4-5") == ""
  expect missing("bbcbb", "bbbb", "1-2\ncut 3-3\n4-6") == "1-6 from 4"
  expect missing("bbbbb", "bbbb", "1-3\ncut 2-2\n4-5") == "1-5 from 4"
}
