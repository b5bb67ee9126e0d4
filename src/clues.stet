// Gathers the clues to where new frames belong, beyond what each picture says by itself.
//
// In a cycle, a picture fits many approved frames. A hold's changed picture fits none, so it can't
// say which drawing it replaces, or which of its frames were added. There are two kinds of clue:
// `placement` says which frames go together, and `expected_gaps` says where some were probably lost
// or added. Each lists its clues in order, and the alignment weighs them against the pictures.

import ./alignment { Slots }
import ./drawings { drawing_of, find_drawing }
import ./frame { Frame }
import ./likeness
import ./numbering
import ./pairing { Pairing }
import ./retiming { PairedRuns }
import ./sheet { Hold }
import ./stays { Stays }

pub type Clues { pub readonly frames: Pairing, placement: Placement, pub readonly gaps: Slots }
  claim @gaps.approved.size == @frames.approved.size and @gaps.new.size == @frames.new.size
  claim not @placement.is_all_paired() or @frames.new.size > @frames.approved.size

type Placement =
  | only_lengthened(PairedRuns)    // Every run is paired with its exact copies.
  | counted_off(PairedRuns)        // Every run is paired, and some have changed.
  | by_stretch(PairedRuns, Stays)  // Only some runs are paired, if any.
  | pictures_alone

fn Placement.is_all_paired(self) -> Bool { self is :only_lengthened(_) | :counted_off(_) }

// `due` has the number on which each approved frame is expected, renumbering aside.
pub fn Clues.of(frames: Pairing, due: [Int], listed: [Hold]) -> Clues {
  require due.size == frames.approved.size
  claim identical(result.frames, frames)

  holds = listed.filter(hold => find_drawing(hold, frames.approved) is not none)
  found = placement(frames, holds)
  gaps = expected_gaps(frames, due, holds, found.is_all_paired())
  Clues { frames, placement: found, gaps }
}

// Tries the surest clue first, and stops at one that accounts for the whole delivery.
fn placement(frames: Pairing, holds: [Hold]) -> Placement {
  (approved, new) = (frames.approved, frames.new)

  // 1. If drawings have only been lengthened, each frame belongs with its own run, whatever the
  // sheet says. In a cycle, slipping to another could save so many gaps that it would pay for a
  // swap that isn't there.
  if PairedRuns.of_copies(approved, new) is some(paired) { return :only_lengthened(paired) }

  // The other clues are only for placing a changed hold.
  if holds.is_empty() { return :pictures_alone }
  held = Set.of(holds.map(hold => drawing_of(hold, approved)))

  // 2. If only listed holds have changed the timing, counting off the runs places a changed one,
  // whatever is damaged around it.
  if PairedRuns.of_changed(frames, held) is some(paired) { return :counted_off(paired) }

  // 3. A drop or a repeat throws that count out, so it starts again at each drawing that can't be
  // mistaken. That leaves only the stretches with such a fault unpaired.
  paired = PairedRuns.of_stretches(frames, held)

  // 4. All that's left to go by there is how long each picture stays. A changed one that stays too
  // long for another drawing, beside a hold, is more likely that hold's.
  :by_stretch(paired, Stays.of(frames, holds))
}

// These clues all apply together.
fn expected_gaps(frames: Pairing, due: [Int], holds: [Hold], is_all_paired: Bool) -> Slots {
  // 1. A number that only one delivery has is a lost or an added file, once renumbering is allowed
  // for. If every run is paired, the two first frames show the renumbering, and it needs no guess.
  new = frame.numbers(frames.new)
  shift = if is_all_paired { new[0] - due[0] } else { numbering.shift(due, new) }
  var gaps = numbering.slots(due, new, shift)

  // 2. The numbers say less after the first hold, which may have delayed all that follows.
  if holds.map(hold => drawing_of(hold, frames.approved)).min() is some(first_held) {
    gaps = numbering.allow_for_delay(gaps, due, new, first_held + 1)
  }

  // 3. The sheet asks for frames at the end of each hold that's too short. That places them even if
  // grain hides the motion.
  Slots { ..gaps, hold_ends: hold_ends(frames, holds, is_all_paired) }
}

// Returns the position just after each approved run that a hold asks to lengthen. A drawing that
// has both copies and lookalikes in the new delivery is left out, so that it's matched with the
// copies, unless the paired runs see to that.
fn hold_ends(frames: Pairing, holds: [Hold], is_all_paired: Bool) -> Set<Size> {
  delivered = Set.of(frames.new.filter_map(frame => frame.checksum()))
  changed = List.filled_by(frames.new.size, j => Size(j)).filter(j => not frames.is_copy(j))
  var ends = Set<Size>()
  for hold in holds {
    start = drawing_of(hold, frames.approved)
    drawing = frames.approved[start]
    is_copied = drawing.checksum() is some(checksum) and delivered.has(checksum)
    if is_copied and not is_all_paired and changed.any(j => frames.fits(start, j)) { continue }

    // If the drawing can't be read, its run may end at once.
    if drawing.content is :damaged(_) and hold.length() > 1 { ends.add(start + 1) }

    length = run_length(hold, frames.approved[start..])
    if length < hold.length() { ends.add(start + length) }
  }

  ends
}

// Counts the frames for which the first one stays. Within the hold, a damaged one doesn't end that.
fn run_length(hold: Hold, frames: [Frame]) -> Size {
  frames.find_where(frame => {
    if hold.covers(frame.number) {
      drawings.is_another_drawing(frames[0], frame)
    } else {
      not likeness.are_copies(frames[0], frame)
    }
  }) else frames.size
}

// Whether the paired runs say that new frame j doesn't belong with approved frame i.
pub fn Clues.is_out_of_run(self, i: Size, j: Size) -> Bool {
  match @placement {
    :only_lengthened(paired) => not paired.can_match(i, j)
    :counted_off(paired) => paired.separates(@frames, i, j)

    // Frames have been lost or moved, so an exact copy may belong outside its stretch.
    :by_stretch(paired, _) => paired.separates(@frames, i, j)
      and not (@frames.is_copy(j) and (paired.approved[i] is none or @frames.fits(i, j)))
    :pictures_alone => false
  }
}

// Whether new frame j's picture stays too long for approved frame i, and is more likely a hold's.
pub fn Clues.spills(self, i: Size, j: Size) -> Bool {
  @placement is :by_stretch(_, found) and found.spills(i, j)
}
