// These tests run the real main on a simulated machine.
import sim
import server/scenarios { CommandResult, run_command, start_command, write_file }
import ./canvas { Canvas }
import ./reel

fn with_tool(scene: fn()) { scenarios.run(main, autostart: false, scene) }

fn refused(message: Str) -> CommandResult {
  CommandResult { exit_code: 2, stderr: "framecheck: {message}\n" }
}

fn listed(number: Int, picture: Canvas) -> Text {
  print = picture.fingerprint()
  "{number} {print.checksum.hex(16)} {print.look} {print.shape}\n"
}

test "list prints each fingerprint, and a header's comments don't change it" with scenarios {
  picture = Canvas(100).lit(3, 5, 9, 9, 60)
  with_tool(() => {
    write_file("a/f9.pgm", picture.file())
    write_file("a/f10.pgm", concat(["P5 #", "x".repeat(5000), "\n32 32 255 ", picture.pixels]))
    expect run_command("list a")
      == CommandResult { stdout: listed(9, picture) + listed(10, picture) }
  })
}

test "a picture is read whole if it's tiny, or if a band takes several strips" with scenarios {
  (width, height) = each((1, 1), (3, 7), (66_000, 35))
  picture = Canvas(100, width, height).lit(0, height - 1, 1, 1, 9)
  with_tool(() => {
    write_file("a/1.pgm", picture.file())
    expect run_command("list a") == CommandResult { stdout: listed(1, picture) }
  })
}

test "damaged pictures are listed, and don't hide the others" with scenarios {
  with_tool(() => {
    write_file("a/1.ppm", "")
    write_file("a/2.ppm", "GIF89a")
    write_file("a/3.ppm", "P6 1 1 25")
    write_file("a/4.ppm", "P6 0 1 255 ")
    write_file("a/5.ppm", "P6 2000000000 2000000000 65535 abc")
    write_file("a/6.ppm", "P6 1 1 255 abcd")
    write_file("a/7.ppm", "P6 1 1 98 abc")
    write_file("a/8.pgm", Canvas(7).file())
    expect run_command("list a") == CommandResult {
      exit_code: 1,
      stdout: """
        1 unreadable: the file is empty
        2 unreadable: the file isn't a raw PGM or PPM picture
        3 unreadable: the file ends inside its header
        4 unreadable: the header has an impossible size or white level
        5 unreadable: the file ends before its last pixel
        6 unreadable: the file goes on after its last pixel
        7 unreadable: a sample is above the header's white level
        {listed(8, Canvas(7))}
        """,
    }
  })
}

test "a folder that isn't a delivery is refused, and other files are mentioned" with scenarios {
  with_tool(() => {
    expect run_command("list a") == refused("a: no such file or folder")
    write_file("a/1.png", "")
    expect run_command("list a") == refused("a: there are no .ppm, .pgm or .pnm files")
    write_file("a/1.pgm", Canvas(7).file())
    expect run_command("list a") == CommandResult {
      stdout: listed(1, Canvas(7)),
      stderr: "framecheck: a: skipped 1 name without .ppm, .pgm or .pnm, such as 1.png\n",
    }

    write_file("a/01.pgm", Canvas(7).file())
    expect run_command("list a") == refused("a: 01.pgm and 1.pgm have the same frame number")
    write_file("a/slate.pgm", Canvas(7).file())
    expect run_command("list a")
      == refused("a: slate.pgm needs a frame number of up to 18 digits in its name")
  })
}

// Each letter is one of the pictures in reel.tests.
fn deliver_reel(folder: Str, letters: Str) {
  for at, letter in letters.bytes {
    write_file("{folder}/shot.{(at + 1).zero_pad(4)}.pgm", reel.picture(letter, at + 1).file())
  }
}

test "compare passes a hold only if it's on the sheet" with scenarios {
  with_tool(() => {
    deliver_reel("a", "abc")
    deliver_reel("b", "abbc")
    write_file("holds", "2-3  # a beat\n")
    expect run_command("compare a b") == CommandResult {
      exit_code: 1,
      stdout: """
        APPROVED  NEW  RESULT
        1-2       1-2  identical
        -         3    repeated: shows approved 2 again
        3         4    identical

        slip: 1 frame late at approved 3

        approved frames: 3 (3 matched, 0 unmatched)
        new frames: 4 (3 matched, 1 unmatched)
        FAIL: 1 repeated, 3 identical, 1 slip

        """,
    }

    held = run_command("compare a b --holds holds")
    expect held.exit_code == 0 and held.stdout.ends_with("PASS: 1 held, 3 identical\n")
  })
}

test "a sheet that's missing or wrong stops the check, and an unused hold is mentioned"
    with scenarios {
  with_tool(() => {
    deliver_reel("a", "ab")
    expect run_command("compare a a --holds holds") == refused("holds: no such file or folder")
    write_file("holds", "1-2\nten\n")
    expect run_command("compare a a --holds holds")
      == refused("holds: line 2: expected a hold's first and last frame, as in 10-15")
    write_file("holds", "1001-1002\n")
    result = run_command("compare a a --holds holds")
    expect result.exit_code == 0
    expect result.stderr == "framecheck: hold 1001-1002 has no frame in the approved delivery\n"
  })
}

test "a report that can't be written isn't a pass" with scenarios {
  with_tool(() => {
    deliver_reel("a", "ab")
    process = start_command("compare a a")
    process.close_output()
    expect process.wait_for_exit(1m) == 2
  })
}

test "a file that's cut or changed at any byte fails, and doesn't hide the others" with scenarios {
  whole = each("P5 2 2 255\nabcd", "P6 1 1 32767\naabbcc")
  with_tool(() => {
    deliver_reel("a", "abc")
    deliver_reel("b", "abc")
    write_file("a/shot.0002.pgm", whole)
    for at in 0..whole.size {
      for damaged in [whole[..at] + "", whole[..at] + "9" + whole[at + 1..]] {
        write_file("b/shot.0002.pgm", damaged)
        result = run_command("compare a b")
        expect (result.exit_code, result.stderr) == (1, "")
        expect result.stdout.lines().last()
          is some("FAIL: 1 corrupted, 2 identical" | "FAIL: 1 alike, 2 identical")
      }
    }
  })
}

test "a picture that's rewritten as it's read is never taken for a mix of both" with scenarios {
  (before, after) = (Canvas(7, 2, 3), Canvas(90, 2, each(2, 3)))
  with_tool(() => {
    var outcomes = List<CommandResult>()
    for operation in 1..=30 {
      write_file("a/1.pgm", before.file())
      (result, _) = sim.pause_at_file_operation(
        operation,
        1m,
        () => run_command("list a"),
        _ => write_file("a/1.pgm", after.file()),
      )

      outcomes.push_unique(result)
    }

    expect outcomes == [
      CommandResult { stdout: listed(1, after) },
      refused("a/1.pgm: it has changed since it was read"),
      CommandResult { stdout: listed(1, before) },
    ]
  })
}

// Each word of `frames` is one frame's gray pixels, ! for an empty file, or _ for a number with no
// file. `format` has the width, the height and the white level.
fn deliver_pixels(folder: Str, frames: Str, format: Str = "2 1 255", first_number: Int = 1) {
  for at, pixels in frames.words().list() {
    if pixels == "_" { continue }
    contents = if pixels == "!" { "" } else { "P5 {format}\n{pixels}" }
    write_file("{folder}/{first_number + at}.pgm", contents)
  }
}

fn expect_comparison(approved: Str, new: Str, sheet_text: Str, expected: CommandResult) {
  with_tool(() => {
    deliver_pixels("approved", approved)
    deliver_pixels("new", new)
    write_file("holds", sheet_text)
    expect run_command("compare approved new --holds holds") == expected
  })
}

test "a blemished frame of a hold fails" with scenarios {
  expect_comparison("(( PP xx", "(( PP PQ PP xx", "2-4", CommandResult {
    exit_code: 1,
    stdout: """
      APPROVED  NEW  RESULT
      1-2       1-2  identical
      -         3    held, alike: hold 2-4, as the sheet intends; pixels differ at x 1-1 y 0-0
      -         4    held: hold 2-4, as the sheet intends
      3         5    identical

      slip: 2 frames late at approved 3, as the sheet intends

      approved frames: 3 (3 matched, 0 unmatched)
      new frames: 5 (3 matched, 2 unmatched)
      FAIL: 1 alike, 2 held, 3 identical

      """,
  })
}

test "the added frame of a repainted hold is corrupted too" with scenarios {
  expect_comparison("(( PP xx", "(( Pd Pd xx", "2-3", CommandResult {
    exit_code: 1,
    stdout: """
      APPROVED  NEW  RESULT
      1         1    identical
      2         2    corrupted: looks different at x 1-1 y 0-0
      -         3    held, corrupted: hold 2-3, as the sheet intends; looks different at x 1-1 y 0-0
      3         4    identical

      slip: 1 frame late at approved 3, as the sheet intends

      approved frames: 3 (3 matched, 0 unmatched)
      new frames: 4 (3 matched, 1 unmatched)
      FAIL: 2 corrupted, 1 held, 2 identical

      """,
  })
}

test "the added frame of a hold that's rendered again is only alike" with scenarios {
  expect_comparison("(( PP PP xx", "(( PQ PQ PQ xx", "2-4", CommandResult {
    exit_code: 1,
    stdout: """
      APPROVED  NEW  RESULT
      1         1    identical
      2-3       2-3  alike: pixels differ at x 1-1 y 0-0
      -         4    held, alike: hold 2-4, as the sheet intends; pixels differ at x 1-1 y 0-0
      4         5    identical

      slip: 1 frame late at approved 4, as the sheet intends

      approved frames: 4 (4 matched, 0 unmatched)
      new frames: 5 (4 matched, 1 unmatched)
      FAIL: 3 alike, 1 held, 2 identical

      """,
  })
}

test "a closing hold that skips a number is mistimed" with scenarios {
  expect_comparison("(( PP xx", "(( PP xx _ xx xx", "3-5", CommandResult {
    exit_code: 1,
    stdout: """
      APPROVED  NEW  RESULT
      1-3       1-3  identical
      -         5-6  mistimed: hold 3-5 has no new frame 4

      approved frames: 3 (3 matched, 0 unmatched)
      new frames: 5 (3 matched, 2 unmatched)
      FAIL: 2 mistimed, 3 identical

      """,
  })
}

test "slow motion doesn't make up for a short hold" with scenarios {
  expect_comparison("(( PP PQ xx", "(( PP PP PQ xx", "2-4", CommandResult {
    exit_code: 1,
    stdout: """
      APPROVED  NEW  RESULT
      1-2       1-2  identical
      -         3    mistimed: hold 2-4 stays for 2 frames, not 3
      3-4       4-5  identical

      slip: 1 frame late at approved 3-4

      approved frames: 4 (4 matched, 0 unmatched)
      new frames: 5 (4 matched, 1 unmatched)
      FAIL: 1 mistimed, 4 identical, 1 slip

      """,
  })
}

test "a hold doesn't excuse a repeat of a slow frame" with scenarios {
  expect_comparison("(( PP PQ xx", "(( PP PQ PQ xx", "2-4", CommandResult {
    exit_code: 1,
    stdout: """
      APPROVED  NEW  RESULT
      1-3       1-3  identical
      -         4    extra: shows approved 3 where no hold asks for it
      4         5    identical

      slip: 1 frame late at approved 4
      missing hold: 2-4 wasn't lengthened from 2 frames to 3

      approved frames: 4 (4 matched, 0 unmatched)
      new frames: 5 (4 matched, 1 unmatched)
      FAIL: 1 extra, 4 identical, 1 slip, 1 missing hold

      """,
  })
}

test "a right hold passes before slow motion" with scenarios {
  expect_comparison("(( PP PQ PR xx", "(( PP PP PP PQ PR xx", "2-4", CommandResult {
    exit_code: 0,
    stdout: """
      APPROVED  NEW  RESULT
      1-2       1-2  identical
      -         3-4  held: hold 2-4, as the sheet intends
      3-5       5-7  identical

      slip: 2 frames late at approved 3-5, as the sheet intends

      approved frames: 5 (5 matched, 0 unmatched)
      new frames: 7 (5 matched, 2 unmatched)
      PASS: 2 held, 5 identical

      """,
  })
}

test "a hold after a comment is read, though lines end as on an old Mac" with scenarios {
  with_tool(() => {
    deliver_reel("a", "abc")
    deliver_reel("b", "abbc")
    write_file("holds", "# Scene 12\r2-3\r")
    expect run_command("compare a b --holds holds").stdout.lines().last()
      == "PASS: 1 held, 3 identical"
  })
}

test "a delivery that leaves out a listed hold fails" with scenarios {
  expect_comparison("(( PP xx", "(( PP xx", "2-4", CommandResult {
    exit_code: 1,
    stdout: """
      APPROVED  NEW  RESULT
      1-3       1-3  identical

      missing hold: 2-4 wasn't lengthened from 1 frame to 3

      approved frames: 3 (3 matched, 0 unmatched)
      new frames: 3 (3 matched, 0 unmatched)
      FAIL: 3 identical, 1 missing hold

      """,
  })
}

test "one right hold doesn't hide another that's missing" with scenarios {
  expect_comparison("(( PP xx xx", "(( PP PP xx xx", "2-3\n3-6", CommandResult {
    exit_code: 1,
    stdout: """
      APPROVED  NEW  RESULT
      1-2       1-2  identical
      -         3    held: hold 2-3, as the sheet intends
      3-4       4-5  identical

      slip: 1 frame late at approved 3-4, as the sheet intends
      missing hold: 3-6 wasn't lengthened from 2 frames to 4

      approved frames: 4 (4 matched, 0 unmatched)
      new frames: 5 (4 matched, 1 unmatched)
      FAIL: 1 held, 4 identical, 1 missing hold

      """,
  })
}

test "missing holds are listed in frame order, and those on one run count as one" with scenarios {
  expect_comparison("(( PP PP PP xx", "(( PP PP PP xx", "4-7\n1-2\n2-5\n1-2", CommandResult {
    exit_code: 1,
    stdout: """
      APPROVED  NEW  RESULT
      1-5       1-5  identical

      missing hold: 1-2 wasn't lengthened from 1 frame to 2
      missing hold: 2-7 wasn't lengthened from 3 frames to 6

      approved frames: 5 (5 matched, 0 unmatched)
      new frames: 5 (5 matched, 0 unmatched)
      FAIL: 5 identical, 2 missing holds

      """,
  })
}

test "a hold that was approved with grain, or on skipped numbers, isn't missing" with scenarios {
  expect_comparison("(( PP PQ xx _ _ ((", "(( PP PQ xx _ _ ((", "2-3\n4-6", CommandResult {
    exit_code: 0,
    stdout: """
      APPROVED  NEW  RESULT
      1-7       1-7  identical

      approved frames: 5 (5 matched, 0 unmatched)
      new frames: 5 (5 matched, 0 unmatched)
      PASS: 5 identical

      """,
  })
}

test "a hold that only fills skipped numbers excuses no delay" with scenarios {
  expect_comparison("(( PP _ _ xx", "(( PP PP PP _ _ xx", "2-4", CommandResult {
    exit_code: 1,
    stdout: """
      APPROVED  NEW  RESULT
      1-2       1-2  identical
      -         3-4  held: hold 2-4, as the sheet intends
      5         7    identical

      slip: 2 frames late at approved 5

      approved frames: 3 (3 matched, 0 unmatched)
      new frames: 5 (3 matched, 2 unmatched)
      FAIL: 2 held, 3 identical, 1 slip

      """,
  })
}

test "a hold on twos delays the next drawing by just the numbers that it gains" with scenarios {
  expect_comparison("(( PP _ xx", "(( PP PP PP xx", "2-4", CommandResult {
    exit_code: 0,
    stdout: """
      APPROVED  NEW  RESULT
      1-2       1-2  identical
      -         3-4  held: hold 2-4, as the sheet intends
      4         5    identical

      slip: 1 frame late at approved 4, as the sheet intends

      approved frames: 3 (3 matched, 0 unmatched)
      new frames: 5 (3 matched, 2 unmatched)
      PASS: 2 held, 3 identical

      """,
  })
}

test "two lengths for one hold stop the check" with scenarios {
  expect_comparison(
    "(( PP xx",
    "(( PP PP PP PP xx",
    "2-5\n2-3",
    refused("holds: line 1 and line 2 give one hold two lengths, 2-5 and 2-3"),
  )
}

test "a cut that covers a hold's first number stops the check" with scenarios {
  expect_comparison(
    "(( 22 << FF PP",
    "(( FF PP",
    "3-5\ncut 2-3\n",
    refused("holds: line 1 and line 2 list hold 3-5 and cut 2-3, but the hold starts in the cut"),
  )
}

test "two cuts or two retakes that overlap stop the check" with scenarios {
  word = each("cut", "retake")
  expect_comparison(
    "(( 22 <<",
    "((",
    "{word} 2-3\n{word} 3-3\n",
    refused("holds: line 1 and line 2 list {word} 2-3 and {word} 3-3, but they overlap"),
  )
}

test "a cut outside the approved delivery only gets a warning" with scenarios {
  with_tool(() => {
    deliver_reel("a", "ab")
    write_file("holds", "cut 0-0\ncut 3-9\n")
    expect run_command("compare a a --holds holds") == CommandResult {
      stdout: run_command("compare a a").stdout,
      stderr: "framecheck: cut 0-0 has no frame in the approved delivery\n"
        + "framecheck: cut 3-9 has no frame in the approved delivery\n",
    }
  })
}

test "a damaged approved frame can be cut, and its damage is still named" with scenarios {
  expect_comparison("(( 2", "((", "cut 2-2", CommandResult {
    stdout: """
      APPROVED  NEW  RESULT
      1         1    identical
      2         -    cut: as the sheet intends

      approved frames: 2 (1 matched, 1 unmatched)
      new frames: 1 (1 matched, 0 unmatched)
      PASS: 1 cut, 1 identical

      """,
    stderr: "framecheck: approved frame 2 is cut, and can't be read, "
      + "as the file ends before its last pixel\n",
  })
}

test "a cycle passes with its first round cut" with scenarios {
  expect_comparison("(( 22 << (( 22 << FF", "(( 22 << FF", "cut 1-3\ncut 1-3\n", CommandResult {
    stdout: """
      APPROVED  NEW  RESULT
      1-3       -    cut: as the sheet intends
      4-7       1-4  identical

      renumbered: the new numbers start 3 lower

      approved frames: 7 (4 matched, 3 unmatched)
      new frames: 4 (4 matched, 0 unmatched)
      PASS: 3 cut, 4 identical

      """,
  })
}

test "a cut that leaves its numbers empty is a slip" with scenarios {
  expect_comparison("(( _ 22 _ << _ FF", "(( _ _ _ << _ FF", "cut 3-4\n", CommandResult {
    exit_code: 1,
    stdout: """
      APPROVED  NEW  RESULT
      1         1    identical
      3         -    cut: as the sheet intends
      5-7       5-7  identical

      slip: 0 frames late at approved 5-7

      approved frames: 4 (3 matched, 1 unmatched)
      new frames: 3 (3 matched, 0 unmatched)
      FAIL: 1 cut, 3 identical, 1 slip

      """,
  })
}

test "a cut that's made in the wrong place fails" with scenarios {
  expect_comparison("(( 22 << FF PP ZZ", "(( 22 << ZZ", "cut 3-4\n", CommandResult {
    exit_code: 1,
    stdout: """
      APPROVED  NEW  RESULT
      1-2       1-2  identical
      3         3    uncut, identical
      4         -    cut: as the sheet intends
      5         -    dropped
      6         4    identical

      slip: 2 frames early at approved 6

      approved frames: 6 (4 matched, 2 unmatched)
      new frames: 4 (4 matched, 0 unmatched)
      FAIL: 1 dropped, 1 uncut, 1 cut, 4 identical, 1 slip

      """,
  })
}

test "a hold takes the place of the frames that are cut after it" with scenarios {
  expect_comparison(
    "(( 22 << FF PP ZZ dd",
    "(( 22 22 22 PP dd",
    "2-4\ncut 3-4\ncut 6-6  # the blink\n",
    CommandResult {
      stdout: """
        APPROVED  NEW  RESULT
        1-2       1-2  identical
        -         3-4  held: hold 2-4, as the sheet intends
        3-4       -    cut: as the sheet intends
        5         5    identical
        6         -    cut: as the sheet intends
        7         6    identical

        slip: 1 frame early at approved 7, as the sheet intends

        approved frames: 7 (4 matched, 3 unmatched)
        new frames: 6 (4 matched, 2 unmatched)
        PASS: 2 held, 3 cut, 4 identical

        """,
    },
  )
}

test "a retake doesn't excuse a frozen or a damaged frame, or one past its end" with scenarios {
  expect_comparison("(( 22 << FF PP ZZ dd", "(( nn nn n PP Z[ de", "retake 2-6\n", CommandResult {
    exit_code: 1,
    stdout: """
      APPROVED  NEW  RESULT
      1         1    identical
      2         2    retaken: looks different across the frame
      3         3    frozen: the same picture as the frame before
      4         4    corrupted: can't read the new frame, as the file ends before its last pixel
      5         5    identical
      6         6    retaken: pixels differ at x 1-1 y 0-0
      7         7    alike: pixels differ at x 1-1 y 0-0

      approved frames: 7 (7 matched, 0 unmatched)
      new frames: 7 (7 matched, 0 unmatched)
      FAIL: 1 corrupted, 1 frozen, 1 alike, 2 retaken, 2 identical

      """,
  })
}

test "a retaken drawing is held with its new picture" with scenarios {
  expect_comparison("(( 22 << FF PP", "(( nn nn nn <= FF PP", "retake 2-4\n2-4\n", CommandResult {
    stdout: """
      APPROVED  NEW  RESULT
      1         1    identical
      2         2    retaken: looks different across the frame
      -         3-4  held: hold 2-4, as the sheet intends
      3         5    retaken: pixels differ at x 1-1 y 0-0
      4-5       6-7  identical

      slip: 2 frames late at approved 3-5, as the sheet intends

      approved frames: 5 (5 matched, 0 unmatched)
      new frames: 7 (5 matched, 2 unmatched)
      PASS: 2 held, 2 retaken, 3 identical

      """,
  })
}

test "a swap is no retake, and a missing retake comes after a missing hold" with scenarios {
  expect_comparison("(( 22 << FF PP ZZ", "(( 22 FF << PP ZZ", "retake 3-4\n5-6\n", CommandResult {
    exit_code: 1,
    stdout: """
      APPROVED  NEW  RESULT
      1-2       1-2  identical
      4         3    swapped, identical
      3         4    swapped, identical
      5-6       5-6  identical

      missing hold: 5-6 wasn't lengthened from 1 frame to 2
      missing retake: 3-4 has no new picture

      approved frames: 6 (6 matched, 0 unmatched)
      new frames: 6 (6 matched, 0 unmatched)
      FAIL: 2 swapped, 6 identical, 1 missing hold, 1 missing retake

      """,
  })
}

test "a retake with no approved frame, or with only cut ones, only gets a warning" with scenarios {
  with_tool(() => {
    deliver_reel("a", "ab")
    deliver_reel("b", "a")
    write_file("holds", "retake 3-4\nretake 2-2\ncut 2-2\n")
    result = run_command("compare a b --holds holds")
    expect result.exit_code == 0 and result.stdout.ends_with("PASS: 1 cut, 1 identical\n")
    expect result.stderr
      == "framecheck: retake 3-4 has no frame in the approved delivery\n"
        + "framecheck: retake 2-2 has no frame that isn't cut\n"
  })
}

test "a retake whose regions keep shifting takes one row, but only with --short" with scenarios {
  with_tool(() => {
    deliver_pixels("approved", "(((((((( 22222222 <<<<<<<< FFFFFFFF PPPPPPPP", "4 2 255")
    deliver_pixels("new", "(((((((( 72222222 <A<<<<<< FFFFFFKF PPPPPPPP", "4 2 255")
    write_file("holds.txt", "retake 2-4\n")
    expect run_command("compare approved new --holds holds.txt --short") == CommandResult {
      stdout: """
        APPROVED  NEW  RESULT
        1         1    identical
        2-4       2-4  retaken: changed within x 0-2 y 0-1
        5         5    identical

        approved frames: 5 (5 matched, 0 unmatched)
        new frames: 5 (5 matched, 0 unmatched)
        PASS: 3 retaken, 2 identical

        """,
    }

    expect run_command("compare approved new --holds holds.txt") == CommandResult {
      stdout: """
        APPROVED  NEW  RESULT
        1         1    identical
        2         2    retaken: looks different at x 0-0 y 0-0
        3         3    retaken: looks different at x 1-1 y 0-0
        4         4    retaken: looks different at x 2-2 y 1-1
        5         5    identical

        approved frames: 5 (5 matched, 0 unmatched)
        new frames: 5 (5 matched, 0 unmatched)
        PASS: 3 retaken, 2 identical

        """,
    }
  })
}

test "a short row's box has both kinds of change, and different words never share a row"
    with scenarios {
  with_tool(() => {
    deliver_pixels(
      "approved",
      "(((((((( 22222222 <<<<<<<< FFFFFFFF PPPPPPPP ZZZZZZZZ dddddddd",
      "4 2 255",
    )
    deliver_pixels(
      "new",
      "()(((((( 22232222 <<<<A<<= FFFFFKFF PPQPPPPP ZZZZZZZZ dddddded",
      "4 2 255",
    )
    expect run_command("compare approved new --short") == CommandResult {
      exit_code: 1,
      stdout: """
        APPROVED  NEW  RESULT
        1-2       1-2  alike: changed within x 1-3 y 0-0
        3-4       3-4  corrupted: changed within x 0-3 y 1-1
        5         5    alike: changed within x 2-2 y 0-0
        6         6    identical
        7         7    alike: changed within x 2-2 y 1-1

        approved frames: 7 (7 matched, 0 unmatched)
        new frames: 7 (7 matched, 0 unmatched)
        FAIL: 2 corrupted, 4 alike, 1 identical

        """,
    }
  })
}

test "a short row runs through skipped numbers, and over two retakes that adjoin" with scenarios {
  with_tool(() => {
    deliver_pixels("approved", "(((((((( _ 22222222 _ <<<<<<<< _ FFFFFFFF _ PPPPPPPP", "4 2 255")
    deliver_pixels("new", "(((((((( _ 22222322 _ <<<<<<A< _ FFFFFFFK _ PPPPPPPP", "4 2 255", 1001)
    write_file("holds.txt", "retake 3-5\nretake 6-7\n")
    expect run_command("compare approved new --holds holds.txt --short") == CommandResult {
      stdout: """
        APPROVED  NEW        RESULT
        1         1001       identical
        3-7       1003-1007  retaken: changed within x 1-3 y 1-1
        9         1009       identical

        renumbered: the new numbers start 1000 higher

        approved frames: 5 (5 matched, 0 unmatched)
        new frames: 5 (5 matched, 0 unmatched)
        PASS: 3 retaken, 2 identical

        """,
    }
  })
}

test "a box is in numbers even for the whole frame, and a frame of another size keeps its text"
    with scenarios {
  with_tool(() => {
    deliver_pixels("approved", "(((((((( 22222222 <<<<<<<< FFFFFFFF", "4 2 255")
    deliver_pixels("new", "(-(((((( 77777777 <<<<<<<<", "4 2 255")
    write_file("new/4.pgm", "P5 2 2 255\nFFFF")
    expect run_command("compare approved new --short") == CommandResult {
      exit_code: 1,
      stdout: """
        APPROVED  NEW  RESULT
        1-2       1-2  corrupted: changed within x 0-3 y 0-1
        3         3    identical
        4         4    alike: is 2x2 gray/255, and was 4x2 gray/255

        approved frames: 4 (4 matched, 0 unmatched)
        new frames: 4 (4 matched, 0 unmatched)
        FAIL: 2 corrupted, 1 alike, 1 identical

        """,
    }
  })
}

test "rows with other words aren't shortened" with scenarios {
  with_tool(() => {
    deliver_pixels(
      "approved",
      "(((((((( 22222222 <<<<<<<< FFFFFFFF PPPPPPPP ZZZZZZZZ dddddddd nnnnnnnn",
      "4 2 255",
    )
    deliver_pixels(
      "new",
      ")((((((( 22223222 <<<<<<<< PQPPPPPP FFGFFFFF ZZZZZZZZ dddddddd ddddddde nnnnnnnn",
      "4 2 255",
    )
    write_file("holds.txt", "7-8\n")
    expect run_command("compare approved new --holds holds.txt --short") == CommandResult {
      exit_code: 1,
      stdout: """
        APPROVED  NEW  RESULT
        1-2       1-2  alike: changed within x 0-0 y 0-1
        3         3    identical
        5         4    swapped, alike: pixels differ at x 1-1 y 0-0
        4         5    swapped, alike: pixels differ at x 2-2 y 0-0
        6-7       6-7  identical
        -         8    held, alike: hold 7-8, as the sheet intends; pixels differ at x 3-3 y 1-1
        8         9    identical

        slip: 1 frame late at approved 8, as the sheet intends

        approved frames: 8 (8 matched, 0 unmatched)
        new frames: 9 (8 matched, 1 unmatched)
        FAIL: 2 swapped, 5 alike, 1 held, 4 identical

        """,
    }
  })
}

test "the columns are only as wide as the short rows need" with scenarios {
  with_tool(() => {
    deliver_pixels("approved", "(((((((( 22222222 <<<<<<<<", "4 2 255", 9)
    deliver_pixels("new", "((()(((( 22322222 <<<=<<<<", "4 2 255", 1009)
    expect run_command("compare approved new --short") == CommandResult {
      exit_code: 1,
      stdout: """
        APPROVED  NEW        RESULT
        9-11      1009-1011  alike: changed within x 2-3 y 0-0

        renumbered: the new numbers start 1000 higher

        approved frames: 3 (3 matched, 0 unmatched)
        new frames: 3 (3 matched, 0 unmatched)
        FAIL: 3 alike

        """,
    }
  })
}

test "the short report still names a damaged file, in either delivery" with scenarios {
  with_tool(() => {
    deliver_pixels("approved", "(((((((( 22222222 <<<<<<<< FFFF PPPPPPPP", "4 2 255")
    deliver_pixels("new", "-((((((( 2222 <A<<<<<< FFFFFFFF PPUPPPPP", "4 2 255")
    expect run_command("compare approved new --short") == CommandResult {
      exit_code: 1,
      stdout: """
        APPROVED  NEW  RESULT
        1         1    corrupted: changed within x 0-0 y 0-0
        2         2    corrupted: can't read the new frame, as the file ends before its last pixel
        3         3    corrupted: changed within x 1-1 y 0-0
        4         4    corrupted: can't read the approved frame, as the file ends before its last pixel
        5         5    corrupted: changed within x 2-2 y 0-0

        approved frames: 5 (5 matched, 0 unmatched)
        new frames: 5 (5 matched, 0 unmatched)
        FAIL: 5 corrupted

        """,
    }
  })
}

test "a second sheet stops the check, though a flag may be given twice" with scenarios {
  options = each(
    "--holds cuts.txt --holds holds.txt",
    "--holds=holds.txt --short --holds holds.txt",
    "--holds cuts.txt --holds missing.txt --holds holds.txt",
  )
  with_tool(() => {
    deliver_reel("a", "abc")
    write_file("cuts.txt", "cut 2-2\n")
    write_file("holds.txt", "# no holds in this shot\n")
    result = run_command("compare a a {options}")
    expect (result.exit_code, result.stdout) == (2, "")
    expect result.stderr.lines()[0].contains("--holds")
    expect run_command("compare a a --short --holds holds.txt --short").exit_code == 0
  })
}

test "a retake that flashes once breaks a listed hold" with scenarios {
  expect_comparison("(( 22 22 22 <<", "(( nn 22 22 <<", "2-4\nretake 2-4\n", CommandResult {
    exit_code: 1,
    stdout: """
      APPROVED  NEW  RESULT
      1         1    identical
      2         2    retaken: looks different across the frame
      3-5       3-5  identical

      broken hold: 2-4 changes picture at new frame 3

      approved frames: 5 (5 matched, 0 unmatched)
      new frames: 5 (5 matched, 0 unmatched)
      FAIL: 1 retaken, 4 identical, 1 broken hold

      """,
  })
}

test "broken holds come in frame order, between missing holds and missing retakes" with scenarios {
  with_tool(() => {
    deliver_pixels("approved", "(( 22 22 22 << FF FF PP ZZ")
    deliver_pixels("new", "(( nn nn xx << FF FG PP ZZ", first_number: 11)
    write_file("holds", "retake 9-9\n8-9\n6-7\n2-4\nretake 2-7\n")
    expect run_command("compare approved new --holds holds") == CommandResult {
      exit_code: 1,
      stdout: """
        APPROVED  NEW    RESULT
        1         11     identical
        2-4       12-14  retaken: looks different across the frame
        5-6       15-16  identical
        7         17     retaken: pixels differ at x 1-1 y 0-0
        8-9       18-19  identical

        renumbered: the new numbers start 10 higher
        missing hold: 8-9 wasn't lengthened from 1 frame to 2
        broken hold: 2-4 changes picture at new frame 14
        broken hold: 6-7 changes picture at new frame 17
        missing retake: 9-9 has no new picture

        approved frames: 9 (9 matched, 0 unmatched)
        new frames: 9 (9 matched, 0 unmatched)
        FAIL: 4 retaken, 5 identical, 1 missing hold, 2 broken holds, 1 missing retake

        """,
    }
  })
}

test "a retake may change the picture where a run goes on past its hold" with scenarios {
  expect_comparison("(( 22 22 22 <<", "(( nn nn xx <<", "2-3\nretake 2-4\n", CommandResult {
    stdout: """
      APPROVED  NEW  RESULT
      1         1    identical
      2-4       2-4  retaken: looks different across the frame
      5         5    identical

      approved frames: 5 (5 matched, 0 unmatched)
      new frames: 5 (5 matched, 0 unmatched)
      PASS: 3 retaken, 2 identical

      """,
  })
}

test "a hold is too short at the length of a shorter one inside it" with scenarios {
  expect_comparison("(( _ 22 _ <<", "(( _ 22 22 <<", "2-6\n3-4\n", CommandResult {
    exit_code: 1,
    stdout: """
      APPROVED  NEW  RESULT
      1-3       1-3  identical
      -         4    mistimed: hold 2-6 stays for 2 frames, not 5
      5         5    identical

      approved frames: 3 (3 matched, 0 unmatched)
      new frames: 4 (3 matched, 1 unmatched)
      FAIL: 1 mistimed, 3 identical

      """,
  })
}

test "a hold passes at its own length, with a shorter one inside it" with scenarios {
  expect_comparison("(( _ 22 _ <<", "(( _ 22 22 22 22 22 <<", "2-6\n3-4\n", CommandResult {
    stdout: """
      APPROVED  NEW  RESULT
      1-3       1-3  identical
      -         4-7  held: hold 2-6, as the sheet intends
      5         8    identical

      slip: 3 frames late at approved 5, as the sheet intends

      approved frames: 3 (3 matched, 0 unmatched)
      new frames: 7 (3 matched, 4 unmatched)
      PASS: 4 held, 3 identical

      """,
  })
}

test "a damaged file before a repainted hold is the only fault" with scenarios {
  with_tool(() => {
    deliver_pixels("approved", "22(((((( (22((((( ((22(((( (((22((( ((((22((", "8 1 255")
    deliver_pixels("new", "22(((((( ! ((<<(((( ((<<(((( ((<<(((( (((22((( ((((22((", "8 1 255")
    write_file("holds.txt", "3-5\nretake 3-3\n")
    expect run_command("compare approved new --holds holds.txt") == CommandResult {
      exit_code: 1,
      stdout: """
        APPROVED  NEW  RESULT
        1         1    identical
        2         2    corrupted: can't read the new frame, as the file is empty
        3         3    retaken: looks different at x 2-3 y 0-0
        -         4-5  held: hold 3-5, as the sheet intends
        4-5       6-7  identical

        slip: 2 frames late at approved 4-5, as the sheet intends

        approved frames: 5 (5 matched, 0 unmatched)
        new frames: 7 (5 matched, 2 unmatched)
        FAIL: 1 corrupted, 2 held, 1 retaken, 3 identical

        """,
    }

    write_file("holds.txt", "3-5\n")
    expect run_command("compare approved new --holds holds.txt").stdout.lines()[3..8] == [
      "3         3    corrupted: looks different at x 2-3 y 0-0",
      "-         4-5  held, corrupted: hold 3-5, as the sheet intends; looks different at x 2-3 y 0-0",
      "4-5       6-7  identical",
      "",
      "slip: 2 frames late at approved 4-5, as the sheet intends",
    ]
  })
}

test "on twos, a retake passes where a hold has delayed its drawing to" with scenarios {
  with_tool(() => {
    deliver_pixels("approved", "PP(P~PPP _ PP~(~(P( _ (~P~~~(P _ (~(~PP~(", "8 1 126")
    deliver_pixels("new", "PP(P~PPP PP(P~PPP PP(P~PPP PP~(~(P( _ ~P~(PP~( _ (~(~PP~(", "8 1 126")
    write_file("holds.txt", "1-3\nretake 5-5\n")
    expect run_command("compare approved new --holds holds.txt") == CommandResult {
      stdout: """
        APPROVED  NEW  RESULT
        1         1    identical
        -         2-3  held: hold 1-3, as the sheet intends
        3         4    identical
        5         6    retaken: looks different across the frame
        7         8    identical

        slip: 1 frame late at approved 3-7, as the sheet intends

        approved frames: 4 (4 matched, 0 unmatched)
        new frames: 6 (4 matched, 2 unmatched)
        PASS: 2 held, 1 retaken, 3 identical

        """,
    }
  })
}
