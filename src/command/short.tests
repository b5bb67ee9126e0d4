// Runs `compare --short`.

import server/scenarios { CommandResult, run_command, write_file }
import ../main { deliver_pixels, with_tool }

test "a retake whose regions keep shifting takes one row, but only with --short" with scenarios {
  with_tool(() => {
    deliver_pixels("approved", "(((((((( 22222222 <<<<<<<< FFFFFFFF PPPPPPPP", "4 2 255")
    deliver_pixels("new", "(((((((( 72222222 <A<<<<<< FFFFFFKF PPPPPPPP", "4 2 255")
    write_file("holds.txt", "retake 2-4\n")
    expect run_command("compare approved new --holds holds.txt --short") == CommandResult {
      stdout: """
        APPROVED  NEW  RESULT
        1         1    identical
        2-4       2-4  retaken: changed within x 0-2 y 0-1
        5         5    identical

        approved frames: 5 (5 matched, 0 unmatched)
        new frames: 5 (5 matched, 0 unmatched)
        PASS: 3 retaken, 2 identical

        """,
    }

    expect run_command("compare approved new --holds holds.txt") == CommandResult {
      stdout: """
        APPROVED  NEW  RESULT
        1         1    identical
        2         2    retaken: looks different at x 0-0 y 0-0
        3         3    retaken: looks different at x 1-1 y 0-0
        4         4    retaken: looks different at x 2-2 y 1-1
        5         5    identical

        approved frames: 5 (5 matched, 0 unmatched)
        new frames: 5 (5 matched, 0 unmatched)
        PASS: 3 retaken, 2 identical

        """,
    }
  })
}

test "a short row's box has both kinds of change, and different words never share a row"
    with scenarios {
  with_tool(() => {
    deliver_pixels(
      "approved",
      "(((((((( 22222222 <<<<<<<< FFFFFFFF PPPPPPPP ZZZZZZZZ dddddddd",
      "4 2 255",
    )
    deliver_pixels(
      "new",
      "()(((((( 22232222 <<<<A<<= FFFFFKFF PPQPPPPP ZZZZZZZZ dddddded",
      "4 2 255",
    )
    expect run_command("compare approved new --short") == CommandResult {
      exit_code: 1,
      stdout: """
        APPROVED  NEW  RESULT
        1-2       1-2  alike: changed within x 1-3 y 0-0
        3-4       3-4  corrupted: changed within x 0-3 y 1-1
        5         5    alike: changed within x 2-2 y 0-0
        6         6    identical
        7         7    alike: changed within x 2-2 y 1-1

        approved frames: 7 (7 matched, 0 unmatched)
        new frames: 7 (7 matched, 0 unmatched)
        FAIL: 2 corrupted, 4 alike, 1 identical

        """,
    }
  })
}

test "a short row runs through skipped numbers, and over two retakes that adjoin" with scenarios {
  with_tool(() => {
    deliver_pixels("approved", "(((((((( _ 22222222 _ <<<<<<<< _ FFFFFFFF _ PPPPPPPP", "4 2 255")
    deliver_pixels("new", "(((((((( _ 22222322 _ <<<<<<A< _ FFFFFFFK _ PPPPPPPP", "4 2 255", 1001)
    write_file("holds.txt", "retake 3-5\nretake 6-7\n")
    expect run_command("compare approved new --holds holds.txt --short") == CommandResult {
      stdout: """
        APPROVED  NEW        RESULT
        1         1001       identical
        3-7       1003-1007  retaken: changed within x 1-3 y 1-1
        9         1009       identical

        renumbered: the new numbers start 1000 higher

        approved frames: 5 (5 matched, 0 unmatched)
        new frames: 5 (5 matched, 0 unmatched)
        PASS: 3 retaken, 2 identical

        """,
    }
  })
}

test "a box is in numbers even for the whole frame, and a frame of another size keeps its text"
    with scenarios {
  with_tool(() => {
    deliver_pixels("approved", "(((((((( 22222222 <<<<<<<< FFFFFFFF", "4 2 255")
    deliver_pixels("new", "(-(((((( 77777777 <<<<<<<<", "4 2 255")
    write_file("new/4.pgm", "P5 2 2 255\nFFFF")
    expect run_command("compare approved new --short") == CommandResult {
      exit_code: 1,
      stdout: """
        APPROVED  NEW  RESULT
        1-2       1-2  corrupted: changed within x 0-3 y 0-1
        3         3    identical
        4         4    alike: is 2x2 gray/255, and was 4x2 gray/255

        approved frames: 4 (4 matched, 0 unmatched)
        new frames: 4 (4 matched, 0 unmatched)
        FAIL: 2 corrupted, 1 alike, 1 identical

        """,
    }
  })
}

test "rows with other words aren't shortened" with scenarios {
  with_tool(() => {
    deliver_pixels(
      "approved",
      "(((((((( 22222222 <<<<<<<< FFFFFFFF PPPPPPPP ZZZZZZZZ dddddddd nnnnnnnn",
      "4 2 255",
    )
    deliver_pixels(
      "new",
      ")((((((( 22223222 <<<<<<<< PQPPPPPP FFGFFFFF ZZZZZZZZ dddddddd ddddddde nnnnnnnn",
      "4 2 255",
    )
    write_file("holds.txt", "7-8\n")
    expect run_command("compare approved new --holds holds.txt --short") == CommandResult {
      exit_code: 1,
      stdout: """
        APPROVED  NEW  RESULT
        1-2       1-2  alike: changed within x 0-0 y 0-1
        3         3    identical
        5         4    swapped, alike: pixels differ at x 1-1 y 0-0
        4         5    swapped, alike: pixels differ at x 2-2 y 0-0
        6-7       6-7  identical
        -         8    held, alike: hold 7-8, as the sheet intends; pixels differ at x 3-3 y 1-1
        8         9    identical

        slip: 1 frame late at approved 8, as the sheet intends

        approved frames: 8 (8 matched, 0 unmatched)
        new frames: 9 (8 matched, 1 unmatched)
        FAIL: 2 swapped, 5 alike, 1 held, 4 identical

        """,
    }
  })
}

test "the columns are only as wide as the short rows need" with scenarios {
  with_tool(() => {
    deliver_pixels("approved", "(((((((( 22222222 <<<<<<<<", "4 2 255", 9)
    deliver_pixels("new", "((()(((( 22322222 <<<=<<<<", "4 2 255", 1009)
    expect run_command("compare approved new --short") == CommandResult {
      exit_code: 1,
      stdout: """
        APPROVED  NEW        RESULT
        9-11      1009-1011  alike: changed within x 2-3 y 0-0

        renumbered: the new numbers start 1000 higher

        approved frames: 3 (3 matched, 0 unmatched)
        new frames: 3 (3 matched, 0 unmatched)
        FAIL: 3 alike

        """,
    }
  })
}

test "the short report still names a damaged file, in either delivery" with scenarios {
  with_tool(() => {
    deliver_pixels("approved", "(((((((( 22222222 <<<<<<<< FFFF PPPPPPPP", "4 2 255")
    deliver_pixels("new", "-((((((( 2222 <A<<<<<< FFFFFFFF PPUPPPPP", "4 2 255")
    expect run_command("compare approved new --short") == CommandResult {
      exit_code: 1,
      stdout: """
        APPROVED  NEW  RESULT
        1         1    corrupted: changed within x 0-0 y 0-0
        2         2    corrupted: can't read the new frame, as the file ends before its last pixel
        3         3    corrupted: changed within x 1-1 y 0-0
        4         4    corrupted: can't read the approved frame, as the file ends before its last pixel
        5         5    corrupted: changed within x 2-2 y 0-0

        approved frames: 5 (5 matched, 0 unmatched)
        new frames: 5 (5 matched, 0 unmatched)
        FAIL: 5 corrupted

        """,
    }
  })
}
