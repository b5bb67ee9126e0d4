// Finds the run of exact copies that each hold starts in.

import ./cuts
import ./frame { Frame, numbers_rise }
import ./likeness
import ./passing
import ./sheet { Hold, Range, Sheet }
import ./surplus

pub spec fn are_run_starts(starts: [Size], frames: [Frame]) -> Bool {
  starts.size == frames.size and every at, start in starts {
    start == passing.run_start(frames, at)
      and start <= at
      and every earlier in 0..at { starts[earlier] <= start }
  }
}

// For each frame, gives the position at which its run of exact copies starts.
pub fn run_starts(frames: [Frame]) -> List<Size> {
  claim are_run_starts(result, frames)

  var starts = List<Size>()
  for at, frame in frames {
    is_copy = at > 0 and likeness.of_frames(frames[at - 1], frame) is :identical
    starts.push(if is_copy { starts[at - 1] } else { at })
  }

  starts
}

// Returns where the run that the hold starts in begins, unless the hold covers no frame.
pub fn run_of(hold: Hold, approved: [Frame], starts: [Size]) -> Size? {
  proved require numbers_rise(approved), are_run_starts(starts, approved)
  claim every start: Int {
    (result is some(at) and at == start) == passing.is_on_run(hold, start, approved)
  }

  i = surplus.drawing_of(hold, approved)
  drawing = try approved.get(i)
  if hold.covers(drawing.number) { starts[i] } else { none }
}

// The hold has begun by this number, and has yet to pass the last frame that it covers in its run.
pub spec fn is_still_at(number: Int, hold: Hold, approved: [Frame]) -> Bool {
  any k, frame in approved {
    passing.is_held(k, hold, approved) and hold.first <= number <= frame.number
  }
}

// Returns the hold's numbers as far as the last frame that it covers in its drawing's run.
pub fn still_part(hold: Hold, approved: [Frame], starts: [Size]) -> Range? {
  proved require numbers_rise(approved), are_run_starts(starts, approved)
  claim every number: Int {
    (result is some(part) and part.first <= number <= part.last)
      == is_still_at(number, hold, approved)
  }

  start = try run_of(hold, approved, starts)
  run_end = starts.partition_point(other => other <= start)
  hold_end = approved.partition_point(frame => frame.number <= hold.last)
  Range { first: hold.first, last: approved[min(run_end, hold_end) - 1].number }
}

// A hold that lies inside another, with its drawing in the same run, asks for nothing of its own.
pub fn without_inner_holds(listed: Sheet, approved: [Frame]) -> Sheet {
  spec kept = passing.kept(approved, listed.cuts)

  proved require numbers_rise(approved)
  claim result.holds == listed.holds.filter(hold => not passing.is_inner(hold, listed.holds, kept))
  claim result.cuts == listed.cuts, result.retakes == listed.retakes

  holds = if listed.cuts.is_empty() {
    prove kept == approved
    outer_holds(listed.holds, approved)
  } else {
    outer_holds(listed.holds, cuts.kept_frames(approved, listed.cuts))
  }

  Sheet { ..listed, holds }
}

fn outer_holds(holds: [Hold], kept: [Frame]) -> List<Hold> {
  proved require numbers_rise(kept)
  claim result == holds.filter(hold => not passing.is_inner(hold, holds, kept))

  starts = run_starts(kept)
  holds.filter(hold => not is_inner(hold, holds, kept, starts))
}

fn is_inner(hold: Hold, holds: [Hold], kept: [Frame], starts: [Size]) -> Bool {
  proved require numbers_rise(kept), are_run_starts(starts, kept)
  claim result == passing.is_inner(hold, holds, kept)

  run = run_of(hold, kept, starts) else return false
  holds.any(outer => outer.contains(hold) and outer != hold and run_of(outer, kept, starts) == run)
}
