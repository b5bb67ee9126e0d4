// Runs `compare` with cuts on the sheet.

import server/scenarios { CommandResult }
import ../main { expect_comparison }

test "a cycle passes with its first round cut" with scenarios {
  expect_comparison("(( 22 << (( 22 << FF", "(( 22 << FF", "cut 1-3\ncut 1-3\n", CommandResult {
    stdout: """
      APPROVED  NEW  RESULT
      1-3       -    cut: as the sheet intends
      4-7       1-4  identical

      renumbered: the new numbers start 3 lower

      approved frames: 7 (4 matched, 3 unmatched)
      new frames: 4 (4 matched, 0 unmatched)
      PASS: 3 cut, 4 identical

      """,
  })
}

test "a cut that leaves its numbers empty is a slip" with scenarios {
  expect_comparison("(( _ 22 _ << _ FF", "(( _ _ _ << _ FF", "cut 3-4\n", CommandResult {
    exit_code: 1,
    stdout: """
      APPROVED  NEW  RESULT
      1         1    identical
      3         -    cut: as the sheet intends
      5-7       5-7  identical

      slip: 0 frames late at approved 5-7

      approved frames: 4 (3 matched, 1 unmatched)
      new frames: 3 (3 matched, 0 unmatched)
      FAIL: 1 cut, 3 identical, 1 slip

      """,
  })
}

test "a cut that's made in the wrong place fails" with scenarios {
  expect_comparison("(( 22 << FF PP ZZ", "(( 22 << ZZ", "cut 3-4\n", CommandResult {
    exit_code: 1,
    stdout: """
      APPROVED  NEW  RESULT
      1-2       1-2  identical
      3         3    uncut, identical
      4         -    cut: as the sheet intends
      5         -    dropped
      6         4    identical

      slip: 2 frames early at approved 6

      approved frames: 6 (4 matched, 2 unmatched)
      new frames: 4 (4 matched, 0 unmatched)
      FAIL: 1 dropped, 1 uncut, 1 cut, 4 identical, 1 slip

      """,
  })
}

test "a hold takes the place of the frames that are cut after it" with scenarios {
  expect_comparison(
    "(( 22 << FF PP ZZ dd",
    "(( 22 22 22 PP dd",
    "2-4\ncut 3-4\ncut 6-6  # the blink\n",
    CommandResult {
      stdout: """
        APPROVED  NEW  RESULT
        1-2       1-2  identical
        -         3-4  held: hold 2-4, as the sheet intends
        3-4       -    cut: as the sheet intends
        5         5    identical
        6         -    cut: as the sheet intends
        7         6    identical

        slip: 1 frame early at approved 7, as the sheet intends

        approved frames: 7 (4 matched, 3 unmatched)
        new frames: 6 (4 matched, 2 unmatched)
        PASS: 2 held, 3 cut, 4 identical

        """,
    },
  )
}

test "a damaged approved frame can be cut, and its damage is still named" with scenarios {
  expect_comparison("(( 2", "((", "cut 2-2", CommandResult {
    stdout: """
      APPROVED  NEW  RESULT
      1         1    identical
      2         -    cut: as the sheet intends

      approved frames: 2 (1 matched, 1 unmatched)
      new frames: 1 (1 matched, 0 unmatched)
      PASS: 1 cut, 1 identical

      """,
    stderr: "framecheck: approved frame 2 is cut, and can't be read, "
      + "as the file ends before its last pixel\n",
  })
}

test "cutting a damaged approved frame brings the next one forward" with scenarios {
  expect_comparison("(( 2 <<", "(( <<", "cut 2-2\n", CommandResult {
    stdout: """
      APPROVED  NEW  RESULT
      1         1    identical
      2         -    cut: as the sheet intends
      3         2    identical

      slip: 1 frame early at approved 3, as the sheet intends

      approved frames: 3 (2 matched, 1 unmatched)
      new frames: 2 (2 matched, 0 unmatched)
      PASS: 1 cut, 2 identical

      """,
    stderr: "framecheck: approved frame 2 is cut, and can't be read, "
      + "as the file ends before its last pixel\n",
  })
}
