// The sheet of intended holds. Each line gives the first and last frame of one hold, by the
// approved delivery's numbers:
//
//   # Scene 12
//   10-15  # she stares at the door

must not panic

import ./frame_number { FrameNumber }

// The approved frame numbers from `first` to `last`, with or without files.
pub data Range { first: FrameNumber, last: FrameNumber } where first <= last

Range is Shown {
  fn text(self) -> Text { "{@first}-{@last}" }
}

pub fn Range.covers(self, number: FrameNumber) -> Bool { @first <= number <= @last }
pub fn Range.contains(self, other: Range) -> Bool { @first <= other.first and other.last <= @last }
pub fn Range.length(self) -> Int { @last - @first + 1 }

pub type Hold = Range

pub data Sheet { holds: List<Hold> = [] }

pub data BadLine { line_number: Int }

BadLine is Shown {
  fn text(self) -> Text {
    "line {@line_number}: expected a hold's first and last frame, as in 10-15"
  }
}

pub data ListedHold { hold: Hold, line_number: Int }

// Two lines have the same first frame and different last frames.
pub data TwoLengths { earlier: ListedHold, later: ListedHold }

TwoLengths is Shown {
  fn text(self) -> Text {
    "line {@earlier.line_number} and line {@later.line_number} give one hold two lengths, "
      + "{@earlier.hold} and {@later.hold}"
  }
}

// No two holds have the same first frame, so each has just one length.
spec fn start_apart(holds: [Hold]) -> Bool {
  every at, later in holds {
    every earlier in 0..at { holds[earlier].first != later.first }
  }
}

// A line that can't be read fails the whole sheet, or its hold would be reported as a repeat. A
// hold that's listed twice is returned once.
pub fn parse(text: Str) -> Sheet fails BadLine | TwoLengths {
  claim if succeeds { start_apart(result.holds) }

  var by_first_frame = Map<FrameNumber, ListedHold>()

  // Some editors begin a file with a byte-order mark.
  for index, line in lines_of(text.trim_prefix("\u{feff}")) {
    invariant every first, listed in by_first_frame { listed.hold.first == first }

    (entry, _comment) = line.cut('#')
    if entry.is_blank() { continue }

    line_number = index + 1
    hold = parse_hold(entry) else fail BadLine { line_number }
    later = ListedHold { hold, line_number }
    earlier = by_first_frame.get_or_insert(hold.first, later)
    if earlier.hold != hold { fail TwoLengths { earlier, later } }
  }

  Sheet { holds: by_first_frame.values().map(listed => listed.hold) }
}

// Any of Unicode's line breaks ends a line, so that a comment can't hide what an editor shows
// below.
fn lines_of(text: Str) -> List<Text> {
  var lines = List<Text>(), line = "", previous: Char = ' '
  for c in text.chars {
    match c {
      '\n' if previous == '\r' => {}
      '\n'..='\r' | '\u{85}' | '\u{2028}' | '\u{2029}' => lines.push(replace(edit line, ""))
      else => line.push_char(c)
    }

    previous = c
  }

  lines + [line]
}

fn parse_hold(entry: Str) -> Hold? {
  (before, some(after)) = entry.cut('-') else return none
  first = try frame_number.parse(before.trim())
  last = try frame_number.parse(after.trim())
  if first <= last { Hold { first, last } } else { none }
}
