import ./reel

// Shows the approved number that each new frame is matched with: ~ is swapped, and > is moved.
fn matched(approved_letters: Str, new_letters: Str, first_number: Int = 1) -> Text {
  (approved, new) = (reel.frames(approved_letters), reel.frames(new_letters, first_number))
  Matching.of(Pairing.of(approved, new), []).of_new
    .map(found => {
      m = found else return "-"
      mark = match m.order {
        :in_order => ""
        :swapped => "~"
        :moved => ">"
      }

      "{mark}{approved[m.approved].number}"
    })
    .join(" ")
}

// Gives the same answer whether the new frames are exact copies or a new render, and whatever
// number they start from.
fn expect_matched(approved: Str, new: Str, expected: Str) {
  noisy = new.upper_ascii().replace("X", "x").replace("Y", "y")
  for first_number in [1, 1001] {
    expect matched(approved, new, first_number) == expected
    expect matched(approved, noisy, first_number) == expected
  }
}

test "drops, repeats and strangers" {
  expect_matched("abcde", "abde", "1 2 4 5")
  expect_matched("abcde", "abbcde", "1 2 - 3 4 5")
  expect_matched("abcde", "abbde", "1 2 - 4 5")
  expect_matched("abcde", "acdde", "1 3 4 - 5")
  expect_matched("abcde", "ax!de", "1 2 3 4 5")
  expect_matched("abcde", "acxde", "1 3 - 4 5")
  expect_matched("ab!de", "abcde", "1 2 3 4 5")
}

test "swaps, near and far, and inside holds" {
  expect_matched("abcde", "acbde", "1 ~3 ~2 4 5")
  expect_matched("abcde", "adcbe", "1 ~4 3 ~2 5")
  expect_matched("aaabbb", "aababb", "1 2 ~4 ~3 5 6")
  expect_matched("aaabbbccc", "acabbbcac", "1 ~8 3 4 5 6 7 ~2 9")
}

test "frames that have moved" {
  expect_matched("abcdef", "acdebf", "1 3 4 5 >2 6")
  expect_matched("aabbccddee", "aaccddbbee", "1 2 5 6 7 8 >3 >4 9 10")
}

test "a repeat in a cycle isn't taken for the frame that was dropped earlier" {
  expect_matched("abcabcabcd", "acabcabbcd", "1 3 4 5 6 7 8 - 9 10")
}

test "the numbers say which frames of a hold are missing" {
  expect_matched("abbbbbbc", "ab_b_bbc", "1 2 4 6 7 8")
  expect_matched("abbbbbbbc", "a__bb__bc", "1 4 5 8 9")
}
