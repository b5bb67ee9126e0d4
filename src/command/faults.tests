// Runs `compare` on deliveries with no holds, cuts or retakes.

import server/scenarios { CommandResult, run_command, start_command, write_file }
import ../main { deliver_pixels, deliver_reel, expect_comparison, refused, with_tool }

test "a file that's cut or changed at any byte fails, and doesn't hide the others" with scenarios {
  whole = each("P5 2 2 255\nabcd", "P6 1 1 32767\naabbcc")
  with_tool(() => {
    deliver_reel("a", "abc")
    deliver_reel("b", "abc")
    write_file("a/shot.0002.pgm", whole)
    for at in 0..whole.size {
      for damaged in [whole[..at] + "", whole[..at] + "9" + whole[at + 1..]] {
        write_file("b/shot.0002.pgm", damaged)
        result = run_command("compare a b")
        expect (result.exit_code, result.stderr) == (1, "")
        expect result.stdout.lines().last()
          is some("FAIL: 1 corrupted, 2 identical" | "FAIL: 1 alike, 2 identical")
      }
    }
  })
}

test "a report that can't be written isn't a pass" with scenarios {
  with_tool(() => {
    deliver_reel("a", "ab")
    process = start_command("compare a a")
    process.close_output()
    expect process.wait_for_exit(1m) == 2
  })
}

test "a drop and a later repeat make a slip between them" with scenarios {
  with_tool(() => {
    deliver_pixels("approved", "(( 22 << FF PP ZZ")
    deliver_pixels("new", "(( << FF FF PP ZZ")
    expect run_command("compare approved new") == CommandResult {
      exit_code: 1,
      stdout: """
        APPROVED  NEW  RESULT
        1         1    identical
        2         -    dropped
        3-4       2-3  identical
        -         4    repeated: shows approved 4 again
        5-6       5-6  identical

        slip: 1 frame early at approved 3-4

        approved frames: 6 (5 matched, 1 unmatched)
        new frames: 6 (5 matched, 1 unmatched)
        FAIL: 1 dropped, 1 repeated, 5 identical, 1 slip

        """,
    }
  })
}

test "a moved frame makes a slip of the frames that overtake it" with scenarios {
  with_tool(() => {
    deliver_pixels("approved", "(( 22 << FF PP ZZ")
    deliver_pixels("new", "(( << FF PP 22 ZZ")
    expect run_command("compare approved new") == CommandResult {
      exit_code: 1,
      stdout: """
        APPROVED  NEW  RESULT
        1         1    identical
        3-5       2-4  identical
        2         5    moved, identical
        6         6    identical

        slip: 1 frame early at approved 3-5

        approved frames: 6 (6 matched, 0 unmatched)
        new frames: 6 (6 matched, 0 unmatched)
        FAIL: 1 moved, 6 identical, 1 slip

        """,
    }
  })
}

test "other names, numbers and headers pass, and other files are left out" with scenarios {
  with_tool(() => {
    write_file("approved/sc12_v3.9.ppm", "P6 1 1 255\n(2<")
    write_file("approved/sc12_v3.10.ppm", "P6 1 1 255\nZdn")
    write_file("new/sc12_v4.1009.PPM", "P6\n# another header\n1 1\n255\n(2<")
    write_file("new/sc12_v4.1010.pnm", "P6 1 1 255\nZdn")
    write_file("new/._sc12_v4.1010.pnm", "x")
    write_file("new/notes.txt", "second take\n")
    expect run_command("compare approved new") == CommandResult {
      stdout: """
        APPROVED  NEW        RESULT
        9-10      1009-1010  identical

        renumbered: the new numbers start 1000 higher

        approved frames: 2 (2 matched, 0 unmatched)
        new frames: 2 (2 matched, 0 unmatched)
        PASS: 2 identical

        """,
      stderr: "framecheck: new: skipped 1 name without .ppm, .pgm or .pnm, such as notes.txt\n",
    }
  })
}

test "two new files with the same number stop the check" with scenarios {
  with_tool(() => {
    deliver_pixels("approved", "(( 22")
    deliver_pixels("new", "(( 22")
    write_file("new/01.pgm", "P5 2 1 255\n((")
    expect run_command("compare approved new")
      == refused("new: 01.pgm and 1.pgm have the same frame number")
  })
}
