// Runs `compare` with retakes on the sheet.

import server/scenarios { CommandResult, run_command, write_file }
import ../main { deliver_pixels, expect_comparison, with_tool }

test "a retake doesn't excuse a frozen or a damaged frame, or one past its end" with scenarios {
  expect_comparison("(( 22 << FF PP ZZ dd", "(( nn nn n PP Z[ de", "retake 2-6\n", CommandResult {
    exit_code: 1,
    stdout: """
      APPROVED  NEW  RESULT
      1         1    identical
      2         2    retaken: looks different across the frame
      3         3    frozen: the same picture as the frame before
      4         4    corrupted: can't read the new frame, as the file ends before its last pixel
      5         5    identical
      6         6    retaken: pixels differ at x 1-1 y 0-0
      7         7    alike: pixels differ at x 1-1 y 0-0

      approved frames: 7 (7 matched, 0 unmatched)
      new frames: 7 (7 matched, 0 unmatched)
      FAIL: 1 corrupted, 1 frozen, 1 alike, 2 retaken, 2 identical

      """,
  })
}

test "a swap is no retake, and a missing retake comes after a missing hold" with scenarios {
  expect_comparison("(( 22 << FF PP ZZ", "(( 22 FF << PP ZZ", "retake 3-4\n5-6\n", CommandResult {
    exit_code: 1,
    stdout: """
      APPROVED  NEW  RESULT
      1-2       1-2  identical
      4         3    swapped, identical
      3         4    swapped, identical
      5-6       5-6  identical

      missing hold: 5-6 wasn't lengthened from 1 frame to 2
      missing retake: 3-4 has no new picture

      approved frames: 6 (6 matched, 0 unmatched)
      new frames: 6 (6 matched, 0 unmatched)
      FAIL: 2 swapped, 6 identical, 1 missing hold, 1 missing retake

      """,
  })
}

test "on twos, a retake passes where a hold has delayed its drawing to" with scenarios {
  with_tool(() => {
    deliver_pixels("approved", "PP(P~PPP _ PP~(~(P( _ (~P~~~(P _ (~(~PP~(", "8 1 126")
    deliver_pixels("new", "PP(P~PPP PP(P~PPP PP(P~PPP PP~(~(P( _ ~P~(PP~( _ (~(~PP~(", "8 1 126")
    write_file("holds.txt", "1-3\nretake 5-5\n")
    expect run_command("compare approved new --holds holds.txt") == CommandResult {
      stdout: """
        APPROVED  NEW  RESULT
        1         1    identical
        -         2-3  held: hold 1-3, as the sheet intends
        3         4    identical
        5         6    retaken: looks different across the frame
        7         8    identical

        slip: 1 frame late at approved 3-7, as the sheet intends

        approved frames: 4 (4 matched, 0 unmatched)
        new frames: 6 (4 matched, 2 unmatched)
        PASS: 2 held, 1 retaken, 3 identical

        """,
    }
  })
}

test "a retaken drawing is held with its new picture" with scenarios {
  expect_comparison("(( 22 << FF PP", "(( nn nn nn <= FF PP", "retake 2-4\n2-4\n", CommandResult {
    stdout: """
      APPROVED  NEW  RESULT
      1         1    identical
      2         2    retaken: looks different across the frame
      -         3-4  held: hold 2-4, as the sheet intends
      3         5    retaken: pixels differ at x 1-1 y 0-0
      4-5       6-7  identical

      slip: 2 frames late at approved 3-5, as the sheet intends

      approved frames: 5 (5 matched, 0 unmatched)
      new frames: 7 (5 matched, 2 unmatched)
      PASS: 2 held, 2 retaken, 3 identical

      """,
  })
}

test "a drop after a retaken hold turns its intended delay into a plain slip" with scenarios {
  expect_comparison(
    "(( 22 << FF PP ZZ",
    "(( nn nn nn << FF ZZ",
    "2-4\nretake 2-2\n",
    CommandResult {
      exit_code: 1,
      stdout: """
        APPROVED  NEW  RESULT
        1         1    identical
        2         2    retaken: looks different across the frame
        -         3-4  held: hold 2-4, as the sheet intends
        3-4       5-6  identical
        5         -    dropped
        6         7    identical

        slip: 2 frames late at approved 3-4, as the sheet intends
        slip: 1 frame late at approved 6

        approved frames: 6 (5 matched, 1 unmatched)
        new frames: 7 (5 matched, 2 unmatched)
        FAIL: 1 dropped, 2 held, 1 retaken, 4 identical, 1 slip

        """,
    },
  )
}
