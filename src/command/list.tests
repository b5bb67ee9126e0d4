// Runs `list`, which reads a delivery just as `compare` does.

import sim
import server/scenarios { CommandResult, run_command, write_file }
import ../canvas { Canvas }
import ../main { refused, with_tool }

fn listed(number: Int, picture: Canvas) -> Text {
  print = picture.fingerprint()
  "{number} {print.checksum.hex(16)} {print.look} {print.shape}\n"
}

test "list prints each fingerprint, and a header's comments don't change it" with scenarios {
  picture = Canvas(100).lit(3, 5, 9, 9, 60)
  with_tool(() => {
    write_file("a/f9.pgm", picture.file())
    write_file("a/f10.pgm", concat(["P5 #", "x".repeat(5000), "\n32 32 255 ", picture.pixels]))
    expect run_command("list a")
      == CommandResult { stdout: listed(9, picture) + listed(10, picture) }
  })
}

test "a picture is read whole if it's tiny, or if a band takes several strips" with scenarios {
  (width, height) = each((1, 1), (3, 7), (66_000, 35))
  picture = Canvas(100, width, height).lit(0, height - 1, 1, 1, 9)
  with_tool(() => {
    write_file("a/1.pgm", picture.file())
    expect run_command("list a") == CommandResult { stdout: listed(1, picture) }
  })
}

test "damaged pictures are listed, and don't hide the others" with scenarios {
  with_tool(() => {
    write_file("a/1.ppm", "")
    write_file("a/2.ppm", "GIF89a")
    write_file("a/3.ppm", "P6 1 1 25")
    write_file("a/4.ppm", "P6 0 1 255 ")
    write_file("a/5.ppm", "P6 2000000000 2000000000 65535 abc")
    write_file("a/6.ppm", "P6 1 1 255 abcd")
    write_file("a/7.ppm", "P6 1 1 98 abc")
    write_file("a/8.pgm", Canvas(7).file())
    expect run_command("list a") == CommandResult {
      exit_code: 1,
      stdout: """
        1 unreadable: the file is empty
        2 unreadable: the file isn't a raw PGM or PPM picture
        3 unreadable: the file ends inside its header
        4 unreadable: the header has an impossible size or white level
        5 unreadable: the file ends before its last pixel
        6 unreadable: the file goes on after its last pixel
        7 unreadable: a sample is above the header's white level
        {listed(8, Canvas(7))}
        """,
    }
  })
}

test "a folder that isn't a delivery is refused, and other files are mentioned" with scenarios {
  with_tool(() => {
    expect run_command("list a") == refused("a: no such file or folder")
    write_file("a/1.png", "")
    expect run_command("list a") == refused("a: there are no .ppm, .pgm or .pnm files")
    write_file("a/1.pgm", Canvas(7).file())
    expect run_command("list a") == CommandResult {
      stdout: listed(1, Canvas(7)),
      stderr: "framecheck: a: skipped 1 name without .ppm, .pgm or .pnm, such as 1.png\n",
    }

    write_file("a/01.pgm", Canvas(7).file())
    expect run_command("list a") == refused("a: 01.pgm and 1.pgm have the same frame number")
    write_file("a/slate.pgm", Canvas(7).file())
    expect run_command("list a")
      == refused("a: slate.pgm needs a frame number of up to 18 digits in its name")
  })
}

test "a picture that's rewritten as it's read is never taken for a mix of both" with scenarios {
  (before, after) = (Canvas(7, 2, 3), Canvas(90, 2, each(2, 3)))
  with_tool(() => {
    var outcomes = List<CommandResult>()
    for operation in 1..=30 {
      write_file("a/1.pgm", before.file())
      (result, _) = sim.pause_at_file_operation(
        operation,
        1m,
        () => run_command("list a"),
        _ => write_file("a/1.pgm", after.file()),
      )

      outcomes.push_unique(result)
    }

    expect outcomes == [
      CommandResult { stdout: listed(1, after) },
      refused("a/1.pgm: it has changed since it was read"),
      CommandResult { stdout: listed(1, before) },
    ]
  })
}

test "a plain-text picture is unreadable, as is an empty, long or too bright one" with scenarios {
  with_tool(() => {
    write_file("new/8.pgm", "")
    write_file("new/9.pgm", "P2 2 1 255\n40 40\n")
    write_file("new/10.pgm", "P5 2 1 255\n(((")
    write_file("new/11.pgm", "P5 2 1 50\n(P")
    expect run_command("list new") == CommandResult {
      exit_code: 1,
      stdout: """
        8 unreadable: the file is empty
        9 unreadable: the file isn't a raw PGM or PPM picture
        10 unreadable: the file goes on after its last pixel
        11 unreadable: a sample is above the header's white level

        """,
    }
  })
}
