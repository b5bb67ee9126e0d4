// Runs `compare` on deliveries that leave a listed hold as it was.

import server/scenarios { CommandResult }
import ../main { expect_comparison }

test "a delivery that leaves out a listed hold fails" with scenarios {
  expect_comparison("(( PP xx", "(( PP xx", "2-4", CommandResult {
    exit_code: 1,
    stdout: """
      APPROVED  NEW  RESULT
      1-3       1-3  identical

      missing hold: 2-4 wasn't lengthened from 1 frame to 3

      approved frames: 3 (3 matched, 0 unmatched)
      new frames: 3 (3 matched, 0 unmatched)
      FAIL: 3 identical, 1 missing hold

      """,
  })
}

test "one right hold doesn't hide another that's missing" with scenarios {
  expect_comparison("(( PP xx xx", "(( PP PP xx xx", "2-3\n3-6", CommandResult {
    exit_code: 1,
    stdout: """
      APPROVED  NEW  RESULT
      1-2       1-2  identical
      -         3    held: hold 2-3, as the sheet intends
      3-4       4-5  identical

      slip: 1 frame late at approved 3-4, as the sheet intends
      missing hold: 3-6 wasn't lengthened from 2 frames to 4

      approved frames: 4 (4 matched, 0 unmatched)
      new frames: 5 (4 matched, 1 unmatched)
      FAIL: 1 held, 4 identical, 1 missing hold

      """,
  })
}

test "missing holds are listed in frame order, and those on one run count as one" with scenarios {
  expect_comparison("(( PP PP PP xx", "(( PP PP PP xx", "4-7\n1-2\n2-5\n1-2", CommandResult {
    exit_code: 1,
    stdout: """
      APPROVED  NEW  RESULT
      1-5       1-5  identical

      missing hold: 1-2 wasn't lengthened from 1 frame to 2
      missing hold: 2-7 wasn't lengthened from 3 frames to 6

      approved frames: 5 (5 matched, 0 unmatched)
      new frames: 5 (5 matched, 0 unmatched)
      FAIL: 5 identical, 2 missing holds

      """,
  })
}

test "a hold that was approved with grain, or on skipped numbers, isn't missing" with scenarios {
  expect_comparison("(( PP PQ xx _ _ ((", "(( PP PQ xx _ _ ((", "2-3\n4-6", CommandResult {
    exit_code: 0,
    stdout: """
      APPROVED  NEW  RESULT
      1-7       1-7  identical

      approved frames: 5 (5 matched, 0 unmatched)
      new frames: 5 (5 matched, 0 unmatched)
      PASS: 5 identical

      """,
  })
}
