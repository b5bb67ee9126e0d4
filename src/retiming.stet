// Recognizes a new delivery that's the approved one, with some drawings staying on screen longer.

import ./frame { Frame }
import ./likeness

// A turn is a run of exact copies. These say which turn each frame is in.
pub data Turns {
  approved: List<Size>,
  new: List<Size>,
  changed_holds: Set<Size> = Set(),  // These turns are longer, and have a new picture.
}

// Returns none unless the same drawings play in turn, none for fewer frames and some for more.
pub fn Turns.of(approved: [Frame], new: [Frame]) -> Turns? {
  if new.size <= approved.size { return none }
  (before, after) = (runs_of_copies(approved), runs_of_copies(new))
  if before.size != after.size { return none }

  var turns = Turns { approved: [], new: [] }
  for at, run in before {
    is_same_drawing = likeness.of_frames(run[0], after[at][0]) is :identical
    if not is_same_drawing or after[at].size < run.size { return none }
    turns.approved.grow_by(run.size, at)
    turns.new.grow_by(after[at].size, at)
  }

  turns
}

// The same, where drawings may also be changed or damaged, which can split a run into several.
// `may_change` takes an approved and a new position, and `drawings` has the positions of the
// holds'. Returns none unless some picture is new, and each turn that's longer has a hold.
pub fn Turns.of_changed(
  approved: [Frame],
  new: [Frame],
  drawings: Set<Size>,
  may_change: fn(Size, Size) -> Bool,
) -> Turns? {
  claim result is none or new.size > approved.size

  if new.size <= approved.size { return none }

  var turns = Turns { approved: [], new: [] }, has_new_picture = false
  for at, run in runs_of_copies(new) {
    (start, j) = (turns.approved.size, turns.new.size)
    var has_hold = false, is_changed = false
    for i in start..min(start + run.size, approved.size) {
      is_copy = likeness.of_frames(approved[i], run[0]) is :identical
      if i > start and likeness.of_frames(approved[start], approved[i]) is not :identical { break }
      if not is_copy and not may_change(i, j) { break }

      turns.approved.push(at)
      is_changed = is_changed or not is_copy
      has_hold = has_hold or drawings.has(i)
    }

    is_longer = turns.approved.size - start < run.size
    if is_longer and not has_hold { return none }
    if is_longer and is_changed { turns.changed_holds.add(at) }
    has_new_picture = has_new_picture or is_changed
    turns.new.grow_by(run.size, at)
  }

  if has_new_picture and turns.approved.size == approved.size { turns } else { none }
}

// A frame belongs with its own turn. The turn's first frames belong together, so that a drawing
// which starts early is a slip, even if it's still on screen at its approved number.
pub fn Turns.can_match(self, i: Size, j: Size) -> Bool {
  @approved[i] == @new[j] and starts_turn(@approved, i) == starts_turn(@new, j)
}

fn starts_turn(turns: [Size], at: Size) -> Bool { at == 0 or turns[at - 1] != turns[at] }

// A file that can't be read is a run by itself.
fn runs_of_copies(frames: [Frame]) -> List<[Frame]> {
  frames.chunks_by(
    frame => (frame.checksum(), if frame.content is :damaged(_) { Int(frame.number) } else { 0 })
  )
}
