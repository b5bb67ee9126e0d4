// Says which approved frames a new frame may be matched with.
//
// A frame only fits the best kind of match that it has anywhere. So an exact copy of one approved
// frame is never taken for a changed version of the next, however little the drawing has moved.

import ./drawings
import ./frame { Frame }
import ./likeness { Likeness }

pub type Pairing {
  pub readonly approved: [Frame],
  pub readonly new: [Frame],
  // For each new frame, this has the best kind of match among the approved ones.
  pub readonly best: List<Likeness>,
  // These are the positions of the approved frames that are cut.
  pub readonly cut: Set<Size> = Set(),
}
  claim @best.size == @new.size
  claim every j, frame in @new { (@best[j] is :identical) == has_copy(@approved, frame) }

pub spec fn has_copy(frames: [Frame], frame: Frame) -> Bool {
  any other in frames { likeness.have_same_checksum(other, frame) }
}

pub fn Pairing.of(approved: [Frame], new: [Frame]) -> Pairing {
  claim identical(result.approved, approved), identical(result.new, new), result.cut.is_empty()

  checksums = Set.of(approved.filter_map(frame => frame.checksum()))
  best = List.filled_by(new.size, j => {
    if new[j].checksum() is some(checksum) and checksums.has(checksum) { return Likeness.identical }

    twin = nearest(approved.size, j, i => likeness.of_frames(approved[i], new[j]) is :alike)
    if twin is not none { Likeness.alike } else { Likeness.different }
  })

  Pairing { approved, new, best }
}

pub fn Pairing.with_cuts(self, take cut: Set<Size>) -> Pairing {
  claim identical(result.approved, @approved), identical(result.new, @new)

  Pairing { ..self, cut }
}

// Whether new frame j looks like no approved frame.
pub fn Pairing.is_stranger(self, j: Size) -> Bool { @best[j] is :different }

// Whether new frame j is an exact copy of some approved frame.
pub fn Pairing.is_copy(self, j: Size) -> Bool { @best[j] is :identical }

// Whether new frame j is an exact copy of an approved drawing other than the one at i.
pub fn Pairing.copies_another_drawing(self, i: Size, j: Size) -> Bool {
  @is_copy(j) and drawings.is_another_drawing(@approved[i], @new[j])
}

// Whether new frame j shows approved frame i, as faithfully as it shows any.
pub fn Pairing.fits(self, i: Size, j: Size) -> Bool {
  claim if result { likeness.of_frames(@approved[i], @new[j]) is not :different }
  claim if has_copy(@approved, @new[j]) {
    result == likeness.have_same_checksum(@approved[i], @new[j])
  }

  match @best[j] {
    :identical => @approved[i].checksum() == @new[j].checksum()
    :alike => likeness.of_frames(@approved[i], @new[j]) is :alike
    :different => false
  }
}

// Whether new frame j may be approved frame i, changed or not, for all that the pictures say.
pub fn Pairing.may_show(self, i: Size, j: Size) -> Bool {
  @is_stranger(j) or @fits(i, j) or @approved[i].content is :damaged(_)
}

// Whether the two frames may be matched out of order. A cut frame only matches in its place.
pub fn Pairing.fits_elsewhere(self, i: Size, j: Size) -> Bool { @fits(i, j) and not @cut.has(i) }

// Returns the position below `count` that passes the test and is nearest to `from`.
pub fn nearest(count: Size, from: Size, test: fn(Size) -> Bool) -> Size? {
  start = min(from, count)
  for reach in 0..max(start, count - start) {
    if start + reach < count and test(start + reach) { return start + reach }
    if reach < start and test(start - reach - 1) { return start - reach - 1 }
  }

  none
}
