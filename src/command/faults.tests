// Runs `compare` with no sheet.

import server/scenarios { run_command, start_command, write_file }
import ../main { deliver_reel, with_tool }

test "a file that's cut or changed at any byte fails, and doesn't hide the others" with scenarios {
  whole = each("P5 2 2 255\nabcd", "P6 1 1 32767\naabbcc")
  with_tool(() => {
    deliver_reel("a", "abc")
    deliver_reel("b", "abc")
    write_file("a/shot.0002.pgm", whole)
    for at in 0..whole.size {
      for damaged in [whole[..at] + "", whole[..at] + "9" + whole[at + 1..]] {
        write_file("b/shot.0002.pgm", damaged)
        result = run_command("compare a b")
        expect (result.exit_code, result.stderr) == (1, "")
        expect result.stdout.lines().last()
          is some("FAIL: 1 corrupted, 2 identical" | "FAIL: 1 alike, 2 identical")
      }
    }
  })
}

test "a report that can't be written isn't a pass" with scenarios {
  with_tool(() => {
    deliver_reel("a", "ab")
    process = start_command("compare a a")
    process.close_output()
    expect process.wait_for_exit(1m) == 2
  })
}
