// Makes the sheet's cuts in the approved delivery. A frame that no cut covers is kept.

import ./frame { Frame }
import ./frame_number { FrameNumber }
import ./matching { Matching }
import ./pairing { Pairing }
import ./sheet { Cut, Sheet }
import ./surplus

pub fn is_cut(number: FrameNumber, cuts: [Cut]) -> Bool { cuts.any(cut => cut.covers(number)) }

pub fn kept_positions(approved: [Frame], cuts: [Cut]) -> List<Size> {
  var positions = List<Size>()
  for i, frame in approved {
    if not is_cut(frame.number, cuts) { positions.push(i) }
  }

  positions
}

// Adds up the lengths of the cuts that lie wholly between two numbers.
pub fn length_between(cuts: [Cut], before: Int, after: Int) -> Int {
  cuts.sum(cut => if before < cut.first and cut.last < after { cut.length() } else { 0 })
}

// Gives each frame's number, once the cuts that come after `origin` have brought it forward.
pub fn closed_up(frames: [Frame], cuts: [Cut], origin: FrameNumber) -> List<Int> {
  frames.map(frame => frame.number - length_between(cuts, origin, frame.number))
}

// Matches the new frames with the kept ones, so the sheet says which of several equal frames went.
pub fn matching(frames: Pairing, orders: Sheet) -> Matching {
  if orders.cuts.is_empty() {
    return Matching.of(frames, surplus.hold_ends(frames, orders.holds))
  }

  positions = kept_positions(frames.approved, orders.cuts)
  kept_frames = positions.map(i => frames.approved[i])
  kept = Pairing.of(kept_frames, frames.new)
  numbers = closed_up(kept_frames, orders.cuts, kept_frames.first()?.number else 0)
  matches = Matching.numbered(kept, numbers, surplus.hold_ends(kept, orders.holds))
  matches.widened(positions, frames.approved.size)
}
