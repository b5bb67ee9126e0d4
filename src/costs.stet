// Says what it costs the alignment to match two frames, going by their pictures and the clues.

import ./alignment
import ./clues { Clues }
import ./likeness

// Two frames that can't be a match cost as much as two gaps, but don't have to open them.
pub const mismatch_cost = 2 * alignment.gap_cost

// If the runs are paired, such a pair is no way to save an opening.
const out_of_run_cost = mismatch_cost + 2 * alignment.opening_cost

// This is dearer than a gap, so that a frame that fits is worth stepping aside for.
const corrupted_cost = alignment.gap_cost + alignment.opening_cost + 20

// A hold's changed picture is the last choice for another drawing, even after an unreadable file.
const spilled_cost = mismatch_cost - 1

// A match with a cut frame costs this much more, as if leaving it out were free. So among equal
// frames, the cut ones go.
const uncut_cost = alignment.gap_cost

// Returns less than `mismatch_cost` if the frames can be matched where they stand. Besides a frame
// that fits, that's a stranger, as the corrupted version of the frame in whose place it is. A cut
// frame has no corrupted version.
pub fn of_pair(clues: Clues, i: Size, j: Size) -> alignment.Cost {
  claim if max(i, j) < clues.frames.approved.size == clues.frames.new.size
      and likeness.have_same_checksum(clues.frames.approved[i], clues.frames.new[j])
      and clues.frames.cut.is_empty() {
    result == 0
  }

  frames = clues.frames
  is_cut = not frames.cut.is_empty() and frames.cut.has(i)
  if is_cut and not frames.fits(i, j) { return uncut_cost + mismatch_cost }

  cost = if clues.is_out_of_run(i, j) { out_of_run_cost } else { picture_cost(clues, i, j) }
  if is_cut { uncut_cost + cost } else { cost }
}

fn picture_cost(clues: Clues, i: Size, j: Size) -> alignment.Cost {
  frames = clues.frames
  unreadable_cost = corrupted_cost + likeness.distance_limit
  :readable(approved) = frames.approved[i].content else return unreadable_cost
  :readable(new) = frames.new[j].content else return unreadable_cost
  match frames.best[j] {
    :different if clues.spills(i, j) => spilled_cost
    :different => corrupted_cost + likeness.distance(approved, new)
    :identical if approved.checksum == new.checksum => 0
    :alike if frames.fits(i, j) => likeness.distance(approved, new)
    :identical | :alike => mismatch_cost
  }
}
