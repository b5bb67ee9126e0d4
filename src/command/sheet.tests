// Runs `compare` with sheets that are odd, wrong or beside the point.

import server/scenarios { CommandResult, run_command, write_file }
import ../main { deliver_reel, expect_comparison, refused, with_tool }

test "a sheet that's missing or wrong stops the check, and an unused hold is mentioned"
    with scenarios {
  with_tool(() => {
    deliver_reel("a", "ab")
    expect run_command("compare a a --holds holds") == refused("holds: no such file or folder")
    write_file("holds", "1-2\nten\n")
    expect run_command("compare a a --holds holds")
      == refused("holds: line 2: expected a hold's first and last frame, as in 10-15")
    write_file("holds", "1001-1002\n")
    result = run_command("compare a a --holds holds")
    expect result.exit_code == 0
    expect result.stderr == "framecheck: hold 1001-1002 has no frame in the approved delivery\n"
  })
}

test "a second sheet stops the check, though a flag may be given twice" with scenarios {
  options = each(
    "--holds cuts.txt --holds holds.txt",
    "--holds=holds.txt --short --holds holds.txt",
    "--holds cuts.txt --holds missing.txt --holds holds.txt",
  )
  with_tool(() => {
    deliver_reel("a", "abc")
    write_file("cuts.txt", "cut 2-2\n")
    write_file("holds.txt", "# no holds in this shot\n")
    result = run_command("compare a a {options}")
    expect (result.exit_code, result.stdout) == (2, "")
    expect result.stderr.lines()[0].contains("--holds")
    expect run_command("compare a a --short --holds holds.txt --short").exit_code == 0
  })
}

test "a hold after a comment is read, though lines end as on an old Mac" with scenarios {
  with_tool(() => {
    deliver_reel("a", "abc")
    deliver_reel("b", "abbc")
    write_file("holds", "# Scene 12\r2-3\r")
    expect run_command("compare a b --holds holds").stdout.lines().last()
      == "PASS: 1 held, 3 identical"
  })
}

test "two lengths for one hold stop the check" with scenarios {
  expect_comparison(
    "(( PP xx",
    "(( PP PP PP PP xx",
    "2-5\n2-3",
    refused("holds: line 1 and line 2 give one hold two lengths, 2-5 and 2-3"),
  )
}

test "a cut that covers a hold's first number stops the check" with scenarios {
  expect_comparison(
    "(( 22 << FF PP",
    "(( FF PP",
    "3-5\ncut 2-3\n",
    refused("holds: line 1 and line 2 list hold 3-5 and cut 2-3, but the hold starts in the cut"),
  )
}

test "two cuts or two retakes that overlap stop the check" with scenarios {
  word = each("cut", "retake")
  expect_comparison(
    "(( 22 <<",
    "((",
    "{word} 2-3\n{word} 3-3\n",
    refused("holds: line 1 and line 2 list {word} 2-3 and {word} 3-3, but they overlap"),
  )
}

test "a cut outside the approved delivery only gets a warning" with scenarios {
  with_tool(() => {
    deliver_reel("a", "ab")
    write_file("holds", "cut 0-0\ncut 3-9\n")
    expect run_command("compare a a --holds holds") == CommandResult {
      stdout: run_command("compare a a").stdout,
      stderr: "framecheck: cut 0-0 has no frame in the approved delivery\n"
        + "framecheck: cut 3-9 has no frame in the approved delivery\n",
    }
  })
}

test "a retake with no approved frame, or with only cut ones, only gets a warning" with scenarios {
  with_tool(() => {
    deliver_reel("a", "ab")
    deliver_reel("b", "a")
    write_file("holds", "retake 3-4\nretake 2-2\ncut 2-2\n")
    result = run_command("compare a b --holds holds")
    expect result.exit_code == 0 and result.stdout.ends_with("PASS: 1 cut, 1 identical\n")
    expect result.stderr
      == "framecheck: retake 3-4 has no frame in the approved delivery\n"
        + "framecheck: retake 2-2 has no frame that isn't cut\n"
  })
}

test "a cut that ends before it starts stops the check" with scenarios {
  expect_comparison(
    "(( 22 <<",
    "(( 22 <<",
    "# Scene 12\ncut 3-2\n",
    refused("holds: line 2: expected a cut's first and last frame, as in cut 10-15"),
  )
}
