// The sheet of intended changes. Each line gives the first and last frame of one hold, cut or
// retake, by the approved delivery's numbers:
//
//   # Scene 12
//   10-15  # she stares at the door
//   cut 30-35
//   retake 40-47

must not panic

import ./frame_number { FrameNumber }

// The approved frame numbers from `first` to `last`, with or without files.
pub data Range { first: FrameNumber, last: FrameNumber } where first <= last

Range is Shown {
  fn text(self) -> Text { "{@first}-{@last}" }
}

pub fn Range.covers(self, number: FrameNumber) -> Bool { @first <= number <= @last }

pub fn Range.covers_any(self, numbers: [FrameNumber]) -> Bool {
  numbers.any(number => @covers(number))
}

pub fn Range.contains(self, other: Range) -> Bool { @first <= other.first and other.last <= @last }
pub fn Range.overlaps(self, other: Range) -> Bool { @first <= other.last and other.first <= @last }
pub fn Range.length(self) -> Int { @last - @first + 1 }

pub type Hold = Range
pub type Cut = Range
pub type Retake = Range

pub data Sheet { holds: List<Hold> = [], cuts: List<Cut> = [], retakes: List<Retake> = [] }

pub fn Sheet.has_edits(self) -> Bool { not @cuts.is_empty() or not @retakes.is_empty() }

pub table Kind | example: Str {
  hold         | "10-15"
  cut          | "cut 10-15"
  retake       | "retake 10-15"
}

pub data BadLine { line_number: Int, kind: Kind }

BadLine is Shown {
  fn text(self) -> Text {
    "line {@line_number}: expected a {@kind.name}'s first and last frame, as in {@kind.example}"
  }
}

pub data Line { kind: Kind, range: Range, line_number: Int }

// Two lines have the same first frame and different last frames.
pub data TwoLengths { earlier: Line, later: Line }

TwoLengths is Shown {
  fn text(self) -> Text {
    "line {@earlier.line_number} and line {@later.line_number} give one hold two lengths, "
      + "{@earlier.range} and {@later.range}"
  }
}

// Two cuts or two retakes overlap, or a cut covers a hold's first number.
pub data Clash { earlier: Line, later: Line }

Clash is Shown {
  fn text(self) -> Text {
    reason = if @earlier.kind == @later.kind {
      "they overlap"
    } else {
      "the hold starts in the cut"
    }

    "line {@earlier.line_number} and line {@later.line_number} list "
      + "{@earlier.kind.name} {@earlier.range} and {@later.kind.name} {@later.range}, but {reason}"
  }
}

fn Line.clashes_with(self, other: Line) -> Bool {
  match (@kind, other.kind) {
    (:cut, :cut) | (:retake, :retake) => @range != other.range and @range.overlaps(other.range)
    (:cut, :hold) => @range.covers(other.range.first)
    (:hold, :cut) => other.range.covers(@range.first)
    else => false
  }
}

// No two holds have the same first frame, so each has just one length.
spec fn start_apart(holds: [Hold]) -> Bool {
  every at, later in holds {
    every earlier in 0..at { holds[earlier].first != later.first }
  }
}

// A line that can't be read fails the whole sheet, or its hold would be reported as a repeat.
// What's listed twice is returned once.
pub fn parse(text: Str) -> Sheet fails BadLine | TwoLengths | Clash {
  claim if succeeds { start_apart(result.holds) }

  var holds = Map<FrameNumber, Line>(), edits = List<Line>()

  // Some editors begin a file with a byte-order mark.
  for index, line in lines_of(text.trim_prefix("\u{feff}")) {
    invariant every first, listed in holds { listed.range.first == first }

    (entry, _comment) = line.cut('#')
    if entry.is_blank() { continue }

    later = parse_line(entry.trim(), index + 1)
    if later.kind is :hold {
      earlier = holds.get_or_insert(later.range.first, later)
      if earlier.range != later.range { fail TwoLengths { earlier, later } }
    } else {
      refuse_clash(holds.values(), later)
    }

    refuse_clash(edits, later)
    if later.kind is not :hold { edits.push(later) }
  }

  Sheet {
    holds: holds.values().map(listed => listed.range),
    cuts: ranges_of(edits, :cut),
    retakes: ranges_of(edits, :retake),
  }
}

fn refuse_clash(lines: [Line], later: Line) {
  earlier = lines.first_where(line => line.clashes_with(later)) else return
  fail Clash { earlier, later }
}

fn ranges_of(lines: [Line], kind: Kind) -> List<Range> {
  Set.of(lines.filter(line => line.kind == kind).map(line => line.range)).keys()
}

// Any of Unicode's line breaks ends a line, so that a comment can't hide what an editor shows
// below.
fn lines_of(text: Str) -> List<Text> {
  var lines = List<Text>(), line = "", previous: Char = ' '
  for c in text.chars {
    match c {
      '\n' if previous == '\r' => {}
      '\n'..='\r' | '\u{85}' | '\u{2028}' | '\u{2029}' => lines.push(replace(edit line, ""))
      else => line.push_char(c)
    }

    previous = c
  }

  lines + [line]
}

fn parse_line(entry: Str, line_number: Int) -> Line {
  (kind, numbers): (Kind, Str) = match entry.words().first() {
    some("cut") => (:cut, entry.trim_prefix("cut"))
    some("retake") => (:retake, entry.trim_prefix("retake"))
    else => (:hold, entry)
  }

  range = parse_range(numbers) else fail BadLine { line_number, kind }
  Line { kind, range, line_number }
}

fn parse_range(entry: Str) -> Range? {
  (before, some(after)) = entry.cut('-') else return none
  first = try frame_number.parse(before.trim())
  last = try frame_number.parse(after.trim())
  if first <= last { Range { first, last } } else { none }
}
