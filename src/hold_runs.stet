// Finds the run of exact copies that each hold starts in.

import ./frame
import ./likeness
import ./passing
import ./sheet
import ./surplus

pub spec fn are_run_starts(starts: [Size], frames: [frame.Frame]) -> Bool {
  starts.size == frames.size
    and every at, start in starts { start == passing.turn_start(frames, at) }
}

// For each frame, gives the position at which its run of exact copies starts.
pub fn run_starts(frames: [frame.Frame]) -> List<Size> {
  claim are_run_starts(result, frames)

  var starts = List<Size>()
  for at, frame in frames {
    is_copy = at > 0 and likeness.of_frames(frames[at - 1], frame) is :identical
    starts.push(if is_copy { starts[at - 1] } else { at })
  }

  starts
}

// Returns where the run that the hold starts in begins, unless the hold covers no frame.
pub fn run_of(hold: sheet.Hold, approved: [frame.Frame], starts: [Size]) -> Size? {
  proved require frame.numbers_rise(approved), are_run_starts(starts, approved)
  claim every start: Int {
    (result is some(at) and at == start) == passing.is_on_turn(hold, start, approved)
  }

  i = surplus.drawing_of(hold, approved)
  drawing = try approved.get(i)
  if hold.covers(drawing.number) { starts[i] } else { none }
}
