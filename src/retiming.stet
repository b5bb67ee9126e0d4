// Recognizes a new delivery that's the approved one, with some drawings staying on screen longer.

import ./frame { Frame }
import ./likeness

// A turn is a run of exact copies. These say which turn each frame is in.
pub data Turns { approved: List<Size>, new: List<Size> }

// Returns none unless the same drawings play in turn, none for fewer frames and some for more.
pub fn Turns.of(approved: [Frame], new: [Frame]) -> Turns? {
  if new.size <= approved.size { return none }
  (before, after) = (runs_of_copies(approved), runs_of_copies(new))
  if before.size != after.size { return none }

  var turns = Turns { approved: [], new: [] }
  for at, run in before {
    is_same_drawing = likeness.of_frames(run[0], after[at][0]) is :identical
    if not is_same_drawing or after[at].size < run.size { return none }
    turns.approved.grow_by(run.size, at)
    turns.new.grow_by(after[at].size, at)
  }

  turns
}

// A frame belongs with its own turn. The turn's first frames belong together, so that a drawing
// which starts early is a slip, even if it's still on screen at its approved number.
pub fn Turns.can_match(self, i: Size, j: Size) -> Bool {
  @approved[i] == @new[j] and starts_turn(@approved, i) == starts_turn(@new, j)
}

fn starts_turn(turns: [Size], at: Size) -> Bool { at == 0 or turns[at - 1] != turns[at] }

fn runs_of_copies(frames: [Frame]) -> List<[Frame]> { frames.chunks_by(frame => frame.checksum()) }
