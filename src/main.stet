import cli
import io
import system
import ./cuts
import ./delivery { Listing }
import ./frame { Frame }
import ./frame_number { FrameNumber }
import ./report { Report }
import ./sheet { Kind, Sheet }

// Checks the continuity of rendered frames. A delivery is a folder of numbered PPM or PGM files.
data Options { command: Command }

type Command =
  // check a new delivery against the approved one
  | compare(approved: cli.File, new: cli.File, Compare)
  | list(folder: cli.File)  // print each frame's checksum and perceptual hash

data Compare {
  holds: cli.File?,   // the sheet, with lines such as 10-15 (a hold), cut 20-25, retake 30-35
  short: List<Bool>,  // give a stretch of changed frames one row, with a box around the changes
}

Options is cli.Cli { command as "COMMAND" }
Compare is cli.Cli { holds as "--holds SHEET" }

const exit_passed: u8 = 0
const exit_faults: u8 = 1
const exit_trouble: u8 = 2

// Something that stops the check from being made, with the message for the user.
type Trouble { message: Text }

fn open_delivery(folder: cli.File) -> Listing {
  listing = Listing.of(io.list_names(folder.path())) catch delivery.BadListing(problem) {
    fail Trouble { message: "{folder.text()}: {problem}" }
  }

  if listing.skipped.first() is some(name) {
    count = listing.skipped.size.with_noun("name", "names")
    say("{folder.text()}: skipped {count} without .ppm, .pgm or .pnm, such as {name}")
  }

  listing
}

fn fingerprint_line(frame: Frame) -> Text {
  match frame.content {
    :readable(print) => "{frame.number} {print.checksum.hex(16)} {print.look} {print.shape}\n"
    :damaged(damage) => "{frame.number} unreadable: {damage.description}\n"
  }
}

fn list(folder: cli.File) -> u8 {
  frames = open_delivery(folder).read_frames(folder.path())
  io.write_stdout(frames.map(fingerprint_line).join(""))
  if frames.all(frame => frame.content is :readable(_)) { exit_passed } else { exit_faults }
}

fn read_sheet(file: cli.File) -> Sheet {
  text = io.read(file.path()).utf8_lossy()
  sheet.parse(text) catch problem { fail Trouble { message: "{file.text()}: {problem}" } }
}

// `numbers` has the approved delivery's, and there's at least one.
fn warn_of_unused_lines(orders: Sheet, numbers: [FrameNumber]) {
  kept_numbers = numbers.filter(number => not cuts.is_cut(number, orders.cuts))
  for (kind, ranges) in [(Kind.hold, orders.holds[..]), (Kind.retake, orders.retakes[..])] {
    for range in ranges {
      if not range.covers_any(numbers) {
        say("{kind.name} {range} has no frame in the approved delivery")
      } else if not range.covers_any(kept_numbers) {
        say("{kind.name} {range} has no frame that isn't cut")
      }
    }
  }

  // A cut of numbers without files still moves what follows it.
  for cut in orders.cuts {
    if cut.last < numbers[0] or numbers[numbers.size - 1] < cut.first {
      say("cut {cut} has no frame in the approved delivery")
    }
  }
}

// Every other damaged picture is named in its row of the report.
fn warn_of_cut_damage(orders: Sheet, approved: [Frame]) {
  for frame in approved {
    if frame.content is :damaged(damage) and cuts.is_cut(frame.number, orders.cuts) {
      say("approved frame {frame.number} is cut, and can't be read, as {damage.description}")
    }
  }
}

fn compare(approved_folder: cli.File, new_folder: cli.File, options: Compare) -> u8 {
  // What's printed is the report, and the exit code is its verdict.
  claim if succeeds {
    any Report.of(_, _, _, _) returned made {
      io.printed() == made.text.bytes and result == if made.has_passed { 0 } else { 1 }
    }
  }

  // Mistakes in the sheet and the names are found first, as the frames may take minutes to read.
  orders = if options.holds is some(file) { read_sheet(file) } else { Sheet {} }
  approved = open_delivery(approved_folder)
  new = open_delivery(new_folder)
  warn_of_unused_lines(orders, approved.frames.map(file => file.number))

  approved_frames = approved.read_frames(approved_folder.path())
  is_short = not options.short.is_empty()
  outcome = Report.of(approved_frames, new.read_frames(new_folder.path()), orders, is_short)
  warn_of_cut_damage(orders, approved_frames)

  io.write_stdout(outcome.text)
  if outcome.has_passed { exit_passed } else { exit_faults }
}

fn run(command: Command) -> u8 {
  match command {
    :compare(approved, new, options) => compare(approved, new, options)
    :list(folder) => list(folder)
  }
}

fn say(message: Str) { Log.line("framecheck: {system.unquoted_line(message)}") }

fn main() -> u8 {
  // A second sheet would otherwise replace the first.
  options = cli.read<Options>("framecheck", reject_repeats: true) catch e { return cli.report(e) }
  run(options.command) catch failure {
    match failure {
      Trouble(trouble) => say(trouble.message)
      io.Error(error) => say(error.unquoted())
    }

    exit_trouble
  }
}
