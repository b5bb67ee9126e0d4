// Finds the run of exact copies that each hold starts in.

import ./cuts { Kept }
import ./drawings { find_drawing }
import ./frame { Frame, numbers_rise }
import ./passing
import ./runs
import ./sheet { Hold, Range, Sheet }
import ./span { Span }

// Returns the run that the hold starts in, unless the hold covers no frame.
pub fn run_of(hold: Hold, approved: [Frame], frame_runs: [Span]) -> Span? {
  proved require numbers_rise(approved), runs.are_runs_of(frame_runs, approved)
  claim every start: Int {
    (result is some(run) and run.start == start) == passing.is_on_run(hold, start, approved)
  }

  claim if result is some(run) { frame_runs.has(run) }

  frame_runs[try find_drawing(hold, approved)]
}

// The hold has begun by this number, and has yet to pass the last frame that it covers in its run.
pub spec fn is_still_at(number: Int, hold: Hold, approved: [Frame]) -> Bool {
  any k, frame in approved {
    passing.is_held(k, hold, approved) and hold.first <= number <= frame.number
  }
}

// Returns the hold's numbers as far as the last frame that it covers in its drawing's run.
pub fn still_part(hold: Hold, approved: [Frame], frame_runs: [Span]) -> Range? {
  proved require numbers_rise(approved), runs.are_runs_of(frame_runs, approved)
  claim every number: Int {
    (result is some(part) and part.first <= number <= part.last)
      == is_still_at(number, hold, approved)
  }

  run = try run_of(hold, approved, frame_runs)
  hold_end = approved.partition_point(frame => frame.number <= hold.last)
  Range { first: hold.first, last: approved[min(run.end, hold_end) - 1].number }
}

// A hold that lies inside another, with its drawing in the same run, asks for nothing of its own.
pub fn without_inner_holds(listed: Sheet, approved: [Frame]) -> Sheet {
  spec kept = passing.kept(approved, listed.cuts)

  proved require numbers_rise(approved)
  claim result.holds == listed.holds.filter(hold => not passing.is_inner(hold, listed.holds, kept))
  claim result.cuts == listed.cuts, result.retakes == listed.retakes

  Sheet { ..listed, holds: outer_holds(listed.holds, Kept.of(approved, listed.cuts).frames()) }
}

fn outer_holds(holds: [Hold], kept: [Frame]) -> List<Hold> {
  proved require numbers_rise(kept)
  claim result == holds.filter(hold => not passing.is_inner(hold, holds, kept))

  frame_runs = runs.by_frame(kept)
  holds.filter(hold => not is_inner(hold, holds, kept, frame_runs))
}

fn is_inner(hold: Hold, holds: [Hold], kept: [Frame], frame_runs: [Span]) -> Bool {
  proved require numbers_rise(kept), runs.are_runs_of(frame_runs, kept)
  claim result == passing.is_inner(hold, holds, kept)

  run = run_of(hold, kept, frame_runs) else return false
  holds.any(outer => {
    outer.contains(hold) and outer != hold and run_of(outer, kept, frame_runs)?.start == run.start
  })
}

// If two sheets agree on which of these holds are inner, leaving one of those out changes nothing.
pub proof fn outer_holds_agree(
  holds: [Hold],
  inner: Hold,
  listed: [Hold],
  without: [Hold],
  kept: [Frame],
) {
  require passing.is_inner(inner, listed, kept)
  require every hold in holds {
    passing.is_inner(hold, listed, kept) == passing.is_inner(hold, without, kept)
  }

  claim holds.filter(hold => not passing.is_inner(hold, listed, kept))
    == holds.filter(hold => hold != inner).filter(hold => not passing.is_inner(hold, without, kept))

  if holds.size > 0 {
    outer_holds_agree(holds[..holds.size - 1], inner, listed, without, kept)
  }
}
