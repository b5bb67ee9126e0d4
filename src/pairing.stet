// Says which approved frames a new frame may be matched with.
//
// A frame only fits the best kind of match that it has anywhere. So an exact copy of one approved
// frame is never taken for a changed version of the next, however little the drawing has moved.

import ./alignment
import ./drawings { drawing_of, find_drawing }
import ./frame { Frame }
import ./likeness { Likeness }
import ./retiming { PairedRuns }
import ./sheet { Hold }
import ./stays { Stays }

pub type Pairing {
  pub readonly approved: [Frame],
  pub readonly new: [Frame],
  best: List<Likeness>,  // This has an item for each new frame.
  paired: PairedRuns?,
  // These two place the changed holds, if the delivery as a whole can't be paired.
  partly_paired: PairedRuns? = none,
  stays: Stays? = none,
  // This is the approved position of the earliest hold's drawing.
  pub readonly first_held: Size? = none,
  // These are the positions of the approved frames that are cut.
  pub readonly cut: Set<Size> = Set(),
}
  claim @best.size == @new.size
  claim @paired is none or @new.size > @approved.size
  claim every j, frame in @new { (@best[j] is :identical) == has_copy(@approved, frame) }

pub spec fn has_copy(frames: [Frame], frame: Frame) -> Bool {
  any other in frames { likeness.have_same_checksum(other, frame) }
}

pub fn Pairing.of(approved: [Frame], new: [Frame]) -> Pairing {
  claim identical(result.approved, approved), identical(result.new, new), result.cut.is_empty()

  checksums = Set.of(approved.filter_map(frame => frame.checksum()))
  best = List.filled_by(new.size, j => {
    if new[j].checksum() is some(checksum) and checksums.has(checksum) { return Likeness.identical }

    twin = nearest(approved.size, j, i => likeness.of_frames(approved[i], new[j]) is :alike)
    if twin is not none { Likeness.alike } else { Likeness.different }
  })

  Pairing { approved, new, best, paired: PairedRuns.of(approved, new) }
}

// A changed drawing has no copy to place it by, so the pictures can't say which of its frames the
// hold added. If only listed holds have changed the timing, the drawings' runs can. In a stretch
// with another fault, the only clue is how long each picture stays.
pub fn Pairing.with_holds(take self, listed: [Hold]) -> Pairing {
  claim identical((result.approved, result.new, result.cut), old (@approved, @new, @cut))

  holds = listed.filter(hold => find_drawing(hold, @approved) is not none)
  held = Set.of(holds.map(hold => drawing_of(hold, @approved)))
  @first_held = held.keys().min()
  if holds.is_empty() or @is_retimed() { return self }

  paired = PairedRuns.of_changed(@approved, @new, i => held.has(i), (i, j) => @may_show(i, j))
  if paired is not none { return Pairing { ..self, paired } }

  partly_paired =
    PairedRuns.of_stretches(@approved, @new, i => held.has(i), (i, j) => @may_show(i, j))
  Pairing { ..self, partly_paired, stays: Stays.of(@approved, @new, holds, j => @is_stranger(j)) }
}

pub fn Pairing.with_cuts(self, take cut: Set<Size>) -> Pairing {
  claim identical(result.approved, @approved), identical(result.new, @new)

  Pairing { ..self, cut }
}

// Whether the new delivery only lengthens drawings, so that the two first frames belong together.
pub fn Pairing.is_retimed(self) -> Bool { @paired is not none }

// Whether new frame j looks like no approved frame.
pub fn Pairing.is_stranger(self, j: Size) -> Bool { @best[j] is :different }

// Whether new frame j is an exact copy of some approved frame.
pub fn Pairing.is_copy(self, j: Size) -> Bool { @best[j] is :identical }

// Whether new frame j is an exact copy of an approved drawing other than the one at i.
pub fn Pairing.copies_another_drawing(self, i: Size, j: Size) -> Bool {
  @is_copy(j) and drawings.is_another_drawing(@approved[i], @new[j])
}

// Whether new frame j shows approved frame i, as faithfully as it shows any.
pub fn Pairing.fits(self, i: Size, j: Size) -> Bool {
  claim if result { likeness.of_frames(@approved[i], @new[j]) is not :different }
  claim if has_copy(@approved, @new[j]) {
    result == likeness.have_same_checksum(@approved[i], @new[j])
  }

  match @best[j] {
    :identical => @approved[i].checksum() == @new[j].checksum()
    :alike => likeness.of_frames(@approved[i], @new[j]) is :alike
    :different => false
  }
}

// Whether new frame j may be approved frame i, changed or not, for all that the pictures say.
fn Pairing.may_show(self, i: Size, j: Size) -> Bool {
  @is_stranger(j) or @fits(i, j) or @approved[i].content is :damaged(_)
}

// Whether the two frames may be matched out of order. A cut frame only matches in its place.
pub fn Pairing.fits_elsewhere(self, i: Size, j: Size) -> Bool { @fits(i, j) and not @cut.has(i) }

// Two frames that can't be a match cost as much as two gaps, but don't have to open them.
pub const mismatch_cost = 2 * alignment.gap_cost

// If the runs are paired, such a pair is no way to save an opening.
const out_of_run_cost = mismatch_cost + 2 * alignment.opening_cost

// This is dearer than a gap, so that a frame that fits is worth stepping aside for.
const corrupted_cost = alignment.gap_cost + alignment.opening_cost + 20

// A hold's changed picture is the last choice for another drawing, even after an unreadable file.
const spilled_cost = mismatch_cost - 1

// A match with a cut frame costs this much more, as if leaving it out were free. So among equal
// frames, the cut ones go.
const uncut_cost = alignment.gap_cost

// Returns less than `mismatch_cost` if the frames can be matched where they stand. Besides a frame
// that fits, that's a stranger, as the corrupted version of the frame in whose place it is. A cut
// frame has no corrupted version.
pub fn Pairing.cost(self, i: Size, j: Size) -> alignment.Cost {
  claim if max(i, j) < @approved.size == @new.size
      and likeness.have_same_checksum(@approved[i], @new[j])
      and @cut.is_empty() {
    result == 0
  }

  if @cut.is_empty() or not @cut.has(i) { return @picture_cost(i, j) }
  uncut_cost + if @fits(i, j) { @picture_cost(i, j) } else { mismatch_cost }
}

fn Pairing.picture_cost(self, i: Size, j: Size) -> alignment.Cost {
  if @is_out_of_run(i, j) { return out_of_run_cost }

  unreadable_cost = corrupted_cost + likeness.distance_limit
  :readable(approved) = @approved[i].content else return unreadable_cost
  :readable(new) = @new[j].content else return unreadable_cost
  match @best[j] {
    :different if @stays is some(found) and found.spills(i, j) => spilled_cost
    :different => corrupted_cost + likeness.distance(approved, new)
    _ if not @fits(i, j) => mismatch_cost
    :identical => 0
    :alike => likeness.distance(approved, new)
  }
}

// If drawings have only been lengthened, each frame belongs with its own run. In a cycle, slipping
// to another could save so many gaps that it would pay for a swap that isn't there.
fn Pairing.is_out_of_run(self, i: Size, j: Size) -> Bool {
  if @paired is some(paired) { return @breaks_run(paired, i, j) }

  // Frames have been lost or moved, so an exact copy may belong outside its stretch.
  known = @partly_paired else return false
  if known.new[j] is none { return false }
  if @is_copy(j) and (known.approved[i] is none or @fits(i, j)) { return false }
  @breaks_run(known, i, j)
}

// Outside a hold, a changed frame goes by its picture, so that a drop in a retake is found.
fn Pairing.breaks_run(self, paired: PairedRuns, i: Size, j: Size) -> Bool {
  pair = paired.new[j] else return false
  (@is_copy(j) or paired.changed_holds.has(pair)) and not paired.can_match(i, j)
}

// Returns the position below `count` that passes the test and is nearest to `from`.
pub fn nearest(count: Size, from: Size, test: fn(Size) -> Bool) -> Size? {
  start = min(from, count)
  for reach in 0..max(start, count - start) {
    if start + reach < count and test(start + reach) { return start + reach }
    if reach < start and test(start - reach - 1) { return start - reach - 1 }
  }

  none
}
