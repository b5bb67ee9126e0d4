// Runs `compare` on deliveries that lengthen a hold, rightly or wrongly.

import server/scenarios { CommandResult, run_command, write_file }
import ../main { deliver_pixels, deliver_reel, expect_comparison, with_tool }

test "compare passes a hold only if it's on the sheet" with scenarios {
  with_tool(() => {
    deliver_reel("a", "abc")
    deliver_reel("b", "abbc")
    write_file("holds", "2-3  # a beat\n")
    expect run_command("compare a b") == CommandResult {
      exit_code: 1,
      stdout: """
        APPROVED  NEW  RESULT
        1-2       1-2  identical
        -         3    repeated: shows approved 2 again
        3         4    identical

        slip: 1 frame late at approved 3

        approved frames: 3 (3 matched, 0 unmatched)
        new frames: 4 (3 matched, 1 unmatched)
        FAIL: 1 repeated, 3 identical, 1 slip

        """,
    }

    held = run_command("compare a b --holds holds")
    expect held.exit_code == 0 and held.stdout.ends_with("PASS: 1 held, 3 identical\n")
  })
}

test "a closing hold that skips a number is mistimed" with scenarios {
  expect_comparison("(( PP xx", "(( PP xx _ xx xx", "3-5", CommandResult {
    exit_code: 1,
    stdout: """
      APPROVED  NEW  RESULT
      1-3       1-3  identical
      -         5-6  mistimed: hold 3-5 has no new frame 4

      approved frames: 3 (3 matched, 0 unmatched)
      new frames: 5 (3 matched, 2 unmatched)
      FAIL: 2 mistimed, 3 identical

      """,
  })
}

test "a hold is too short at the length of a shorter one inside it" with scenarios {
  expect_comparison("(( _ 22 _ <<", "(( _ 22 22 <<", "2-6\n3-4\n", CommandResult {
    exit_code: 1,
    stdout: """
      APPROVED  NEW  RESULT
      1-3       1-3  identical
      -         4    mistimed: hold 2-6 stays for 2 frames, not 5
      5         5    identical

      approved frames: 3 (3 matched, 0 unmatched)
      new frames: 4 (3 matched, 1 unmatched)
      FAIL: 1 mistimed, 3 identical

      """,
  })
}

test "a hold passes at its own length, with a shorter one inside it" with scenarios {
  expect_comparison("(( _ 22 _ <<", "(( _ 22 22 22 22 22 <<", "2-6\n3-4\n", CommandResult {
    stdout: """
      APPROVED  NEW  RESULT
      1-3       1-3  identical
      -         4-7  held: hold 2-6, as the sheet intends
      5         8    identical

      slip: 3 frames late at approved 5, as the sheet intends

      approved frames: 3 (3 matched, 0 unmatched)
      new frames: 7 (3 matched, 4 unmatched)
      PASS: 4 held, 3 identical

      """,
  })
}

test "a hold that only fills skipped numbers excuses no delay" with scenarios {
  expect_comparison("(( PP _ _ xx", "(( PP PP PP _ _ xx", "2-4", CommandResult {
    exit_code: 1,
    stdout: """
      APPROVED  NEW  RESULT
      1-2       1-2  identical
      -         3-4  held: hold 2-4, as the sheet intends
      5         7    identical

      slip: 2 frames late at approved 5

      approved frames: 3 (3 matched, 0 unmatched)
      new frames: 5 (3 matched, 2 unmatched)
      FAIL: 2 held, 3 identical, 1 slip

      """,
  })
}

test "a hold on twos delays the next drawing by just the numbers that it gains" with scenarios {
  expect_comparison("(( PP _ xx", "(( PP PP PP xx", "2-4", CommandResult {
    exit_code: 0,
    stdout: """
      APPROVED  NEW  RESULT
      1-2       1-2  identical
      -         3-4  held: hold 2-4, as the sheet intends
      4         5    identical

      slip: 1 frame late at approved 4, as the sheet intends

      approved frames: 3 (3 matched, 0 unmatched)
      new frames: 5 (3 matched, 2 unmatched)
      PASS: 2 held, 3 identical

      """,
  })
}

test "a right hold passes before slow motion" with scenarios {
  expect_comparison("(( PP PQ PR xx", "(( PP PP PP PQ PR xx", "2-4", CommandResult {
    exit_code: 0,
    stdout: """
      APPROVED  NEW  RESULT
      1-2       1-2  identical
      -         3-4  held: hold 2-4, as the sheet intends
      3-5       5-7  identical

      slip: 2 frames late at approved 3-5, as the sheet intends

      approved frames: 5 (5 matched, 0 unmatched)
      new frames: 7 (5 matched, 2 unmatched)
      PASS: 2 held, 5 identical

      """,
  })
}

test "slow motion doesn't make up for a short hold" with scenarios {
  expect_comparison("(( PP PQ xx", "(( PP PP PQ xx", "2-4", CommandResult {
    exit_code: 1,
    stdout: """
      APPROVED  NEW  RESULT
      1-2       1-2  identical
      -         3    mistimed: hold 2-4 stays for 2 frames, not 3
      3-4       4-5  identical

      slip: 1 frame late at approved 3-4

      approved frames: 4 (4 matched, 0 unmatched)
      new frames: 5 (4 matched, 1 unmatched)
      FAIL: 1 mistimed, 4 identical, 1 slip

      """,
  })
}

test "a hold doesn't excuse a repeat of a slow frame" with scenarios {
  expect_comparison("(( PP PQ xx", "(( PP PQ PQ xx", "2-4", CommandResult {
    exit_code: 1,
    stdout: """
      APPROVED  NEW  RESULT
      1-3       1-3  identical
      -         4    extra: shows approved 3 where no hold asks for it
      4         5    identical

      slip: 1 frame late at approved 4
      missing hold: 2-4 wasn't lengthened from 2 frames to 3

      approved frames: 4 (4 matched, 0 unmatched)
      new frames: 5 (4 matched, 1 unmatched)
      FAIL: 1 extra, 4 identical, 1 slip, 1 missing hold

      """,
  })
}

test "a blemished frame of a hold fails" with scenarios {
  expect_comparison("(( PP xx", "(( PP PQ PP xx", "2-4", CommandResult {
    exit_code: 1,
    stdout: """
      APPROVED  NEW  RESULT
      1-2       1-2  identical
      -         3    held, alike: hold 2-4, as the sheet intends; pixels differ at x 1-1 y 0-0
      -         4    held: hold 2-4, as the sheet intends
      3         5    identical

      slip: 2 frames late at approved 3, as the sheet intends

      approved frames: 3 (3 matched, 0 unmatched)
      new frames: 5 (3 matched, 2 unmatched)
      FAIL: 1 alike, 2 held, 3 identical

      """,
  })
}

test "the added frame of a repainted hold is corrupted too" with scenarios {
  expect_comparison("(( PP xx", "(( Pd Pd xx", "2-3", CommandResult {
    exit_code: 1,
    stdout: """
      APPROVED  NEW  RESULT
      1         1    identical
      2         2    corrupted: looks different at x 1-1 y 0-0
      -         3    held, corrupted: hold 2-3, as the sheet intends; looks different at x 1-1 y 0-0
      3         4    identical

      slip: 1 frame late at approved 3, as the sheet intends

      approved frames: 3 (3 matched, 0 unmatched)
      new frames: 4 (3 matched, 1 unmatched)
      FAIL: 2 corrupted, 1 held, 2 identical

      """,
  })
}

test "the added frame of a hold that's rendered again is only alike" with scenarios {
  expect_comparison("(( PP PP xx", "(( PQ PQ PQ xx", "2-4", CommandResult {
    exit_code: 1,
    stdout: """
      APPROVED  NEW  RESULT
      1         1    identical
      2-3       2-3  alike: pixels differ at x 1-1 y 0-0
      -         4    held, alike: hold 2-4, as the sheet intends; pixels differ at x 1-1 y 0-0
      4         5    identical

      slip: 1 frame late at approved 4, as the sheet intends

      approved frames: 4 (4 matched, 0 unmatched)
      new frames: 5 (4 matched, 1 unmatched)
      FAIL: 3 alike, 1 held, 2 identical

      """,
  })
}

test "a damaged file before a repainted hold is the only fault" with scenarios {
  with_tool(() => {
    deliver_pixels("approved", "22(((((( (22((((( ((22(((( (((22((( ((((22((", "8 1 255")
    deliver_pixels("new", "22(((((( ! ((<<(((( ((<<(((( ((<<(((( (((22((( ((((22((", "8 1 255")
    write_file("holds.txt", "3-5\nretake 3-3\n")
    expect run_command("compare approved new --holds holds.txt") == CommandResult {
      exit_code: 1,
      stdout: """
        APPROVED  NEW  RESULT
        1         1    identical
        2         2    corrupted: can't read the new frame, as the file is empty
        3         3    retaken: looks different at x 2-3 y 0-0
        -         4-5  held: hold 3-5, as the sheet intends
        4-5       6-7  identical

        slip: 2 frames late at approved 4-5, as the sheet intends

        approved frames: 5 (5 matched, 0 unmatched)
        new frames: 7 (5 matched, 2 unmatched)
        FAIL: 1 corrupted, 2 held, 1 retaken, 3 identical

        """,
    }

    write_file("holds.txt", "3-5\n")
    expect run_command("compare approved new --holds holds.txt").stdout.lines()[3..8] == [
      "3         3    corrupted: looks different at x 2-3 y 0-0",
      "-         4-5  held, corrupted: hold 3-5, as the sheet intends; looks different at x 2-3 y 0-0",
      "4-5       6-7  identical",
      "",
      "slip: 2 frames late at approved 4-5, as the sheet intends",
    ]
  })
}
