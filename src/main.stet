import cli
import io
import system
import ./delivery { Listing }
import ./frame { Frame }

// Checks the continuity of rendered frames. A delivery is a folder of numbered PPM or PGM files.
data Options { command: Command }

type Command =
  | list(folder: cli.File)  // print each frame's checksum and perceptual hash

Options is cli.Cli { command as "COMMAND" }

const exit_passed: u8 = 0
const exit_faults: u8 = 1
const exit_trouble: u8 = 2

// Something that stops the check from being made, with the message for the user.
type Trouble { message: Text }

fn open_delivery(folder: cli.File) -> Listing {
  listing = Listing.of(io.list_names(folder.path())) catch delivery.BadListing(problem) {
    fail Trouble { message: "{folder.text()}: {problem}" }
  }

  if listing.skipped.first() is some(name) {
    count = listing.skipped.size.with_noun("name", "names")
    say("{folder.text()}: skipped {count} without .ppm, .pgm or .pnm, such as {name}")
  }

  listing
}

fn fingerprint_line(frame: Frame) -> Text {
  match frame.content {
    :readable(print) => "{frame.number} {print.checksum.hex(16)} {print.look} {print.shape}\n"
    :damaged(damage) => "{frame.number} unreadable: {damage.description}\n"
  }
}

fn list(folder: cli.File) -> u8 {
  frames = open_delivery(folder).read_frames(folder.path())
  io.write_stdout(frames.map(fingerprint_line).join(""))
  if frames.all(frame => frame.content is :readable(_)) { exit_passed } else { exit_faults }
}

fn run(command: Command) -> u8 {
  match command {
    :list(folder) => list(folder)
  }
}

fn say(message: Str) { Log.line("framecheck: {system.unquoted_line(message)}") }

fn main() -> u8 {
  options = cli.read<Options>("framecheck") catch e { return cli.report(e) }
  run(options.command) catch failure {
    match failure {
      Trouble(trouble) => say(trouble.message)
      io.Error(error) => say(error.unquoted())
    }

    exit_trouble
  }
}
