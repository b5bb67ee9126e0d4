// Runs the real main on a simulated machine. The tests are in command/, a file for each subject.

import server/scenarios { CommandResult, run_command, write_file }
import ./reel

pub fn with_tool(scene: fn()) { scenarios.run(main, autostart: false, scene) }

pub fn refused(message: Str) -> CommandResult {
  CommandResult { exit_code: 2, stderr: "framecheck: {message}\n" }
}

// Each letter is one of the pictures in reel.tests.
pub fn deliver_reel(folder: Str, letters: Str) {
  for at, letter in letters.bytes {
    write_file("{folder}/shot.{(at + 1).zero_pad(4)}.pgm", reel.picture(letter, at + 1).file())
  }
}

// Each word of `frames` is one frame's gray pixels, ! for an empty file, or _ for a number with no
// file. `format` has the width, the height and the white level.
pub fn deliver_pixels(folder: Str, frames: Str, format: Str = "2 1 255", first_number: Int = 1) {
  for at, pixels in frames.words().list() {
    if pixels == "_" { continue }
    contents = if pixels == "!" { "" } else { "P5 {format}\n{pixels}" }
    write_file("{folder}/{first_number + at}.pgm", contents)
  }
}

pub fn expect_comparison(approved: Str, new: Str, sheet_text: Str, expected: CommandResult) {
  with_tool(() => {
    deliver_pixels("approved", approved)
    deliver_pixels("new", new)
    write_file("holds", sheet_text)
    expect run_command("compare approved new --holds holds") == expected
  })
}
