// Runs `compare` on retakes that change the picture partway through a run.

import server/scenarios { CommandResult, run_command, write_file }
import ../main { deliver_pixels, expect_comparison, with_tool }

test "a retake that flashes once breaks a listed hold" with scenarios {
  expect_comparison("(( 22 22 22 <<", "(( nn 22 22 <<", "2-4\nretake 2-4\n", CommandResult {
    exit_code: 1,
    stdout: """
      APPROVED  NEW  RESULT
      1         1    identical
      2         2    retaken: looks different across the frame
      3-5       3-5  identical

      broken hold: 2-4 changes picture at new frame 3

      approved frames: 5 (5 matched, 0 unmatched)
      new frames: 5 (5 matched, 0 unmatched)
      FAIL: 1 retaken, 4 identical, 1 broken hold

      """,
  })
}

test "broken holds come in frame order, between missing holds and missing retakes" with scenarios {
  with_tool(() => {
    deliver_pixels("approved", "(( 22 22 22 << FF FF PP ZZ")
    deliver_pixels("new", "(( nn nn xx << FF FG PP ZZ", first_number: 11)
    write_file("holds", "retake 9-9\n8-9\n6-7\n2-4\nretake 2-7\n")
    expect run_command("compare approved new --holds holds") == CommandResult {
      exit_code: 1,
      stdout: """
        APPROVED  NEW    RESULT
        1         11     identical
        2-4       12-14  retaken: looks different across the frame
        5-6       15-16  identical
        7         17     retaken: pixels differ at x 1-1 y 0-0
        8-9       18-19  identical

        renumbered: the new numbers start 10 higher
        missing hold: 8-9 wasn't lengthened from 1 frame to 2
        broken hold: 2-4 changes picture at new frame 14
        broken hold: 6-7 changes picture at new frame 17
        missing retake: 9-9 has no new picture

        approved frames: 9 (9 matched, 0 unmatched)
        new frames: 9 (9 matched, 0 unmatched)
        FAIL: 4 retaken, 5 identical, 1 missing hold, 2 broken holds, 1 missing retake

        """,
    }
  })
}

test "a retake may change the picture where a run goes on past its hold" with scenarios {
  expect_comparison("(( 22 22 22 <<", "(( nn nn xx <<", "2-3\nretake 2-4\n", CommandResult {
    stdout: """
      APPROVED  NEW  RESULT
      1         1    identical
      2-4       2-4  retaken: looks different across the frame
      5         5    identical

      approved frames: 5 (5 matched, 0 unmatched)
      new frames: 5 (5 matched, 0 unmatched)
      PASS: 3 retaken, 2 identical

      """,
  })
}
