// Makes the sheet's cuts in the approved delivery. A frame that no cut covers is kept.

import ./evidence { Evidence }
import ./frame { Frame }
import ./frame_number { FrameNumber }
import ./likeness
import ./matching { Matching }
import ./pairing { Pairing }
import ./passing
import ./sheet { Cut, Sheet }

pub fn is_cut(number: FrameNumber, cuts: [Cut]) -> Bool { cuts.any(cut => cut.covers(number)) }

// These are the positions of the kept frames, in order.
pub spec fn are_kept(positions: [Size], approved: [Frame], cuts: [Cut]) -> Bool {
  kept = passing.kept(approved, cuts)
  matching.are_in_order(positions, approved.size)
    and positions.size == kept.size
    and (every k, i in positions { kept[k] == approved[i] })
    and every i, frame in approved { positions.has(i) == not passing.is_listed(frame, cuts) }
}

pub fn kept_positions(approved: [Frame], cuts: [Cut]) -> List<Size> {
  claim are_kept(result, approved, cuts)

  var positions = List<Size>()
  for i, frame in approved {
    if not is_cut(frame.number, cuts) { positions.push(i) }
  }

  positions
}

// The approved delivery with the cuts made. Its frames are only copied if the sheet has a cut.
pub type Kept = all([Frame]) | part(List<Frame>)

pub fn Kept.of(approved: [Frame], cuts: [Cut]) -> Kept {
  claim result.frames() == passing.kept(approved, cuts)

  if cuts.is_empty() { return :all(approved) }
  :part(approved.filter(frame => not is_cut(frame.number, cuts)))
}

pub fn Kept.frames(self) -> [Frame] {
  match self {
    :all(frames) => frames
    :part(frames) => frames[..]
  }
}

// Adds up the lengths of the cuts that lie wholly between two numbers.
pub fn length_between(cuts: [Cut], before: Int, after: Int) -> Int {
  claim result == passing.cut_between(cuts, before, after)

  cuts.sum(cut => if before < cut.first and cut.last < after { cut.length() } else { 0 })
}

// Gives each frame's number, once the cuts that come after `origin` have brought it forward.
pub fn closed_up(frames: [Frame], cuts: [Cut], origin: FrameNumber) -> List<Int> {
  claim result.size == frames.size
  claim every i, frame in frames {
    result[i] == frame.number - passing.cut_between(cuts, origin, frame.number)
  }

  frames.map(frame => frame.number - length_between(cuts, origin, frame.number))
}

// Each new frame is matched, in order, with the kept frame in the same position.
pub spec fn pairs_kept(matches: Matching, approved: [Frame], kept: [Frame]) -> Bool {
  matches.of_new.size == kept.size and every j, found in matches.of_new {
    matching.in_order_match(found) is some(i) and i < approved.size and approved[i] == kept[j]
  }
}

// Matches the new frames with the kept ones, so the sheet says which of several equal frames went.
// The cut frames only join in if that leaves a new frame that may be one of them.
pub fn match_frames(frames: Pairing, orders: Sheet) -> Matching {
  proved require frame.numbers_rise(frames.approved),
    frame.numbers_rise(frames.new),
    frames.cut.is_empty()
  spec kept = passing.kept(frames.approved, orders.cuts)
  claim result.is_of(frames)
  claim if passing.are_same(kept, frames.new) { pairs_kept(result, frames.approved, kept) }
  claim if passing.is_unchanged(frames.approved, frames.new) { result.is_diagonal() }

  // An unchanged delivery has made no cut, even if a hold could have put the same frames back.
  if orders.cuts.is_empty() or is_unchanged(frames.approved, frames.new) {
    return Matching.of(frames, orders.holds)
  }

  positions = kept_positions(frames.approved, orders.cuts)
  kept_frames = Kept.of(frames.approved, orders.cuts).frames()
  with_kept = Pairing.of(kept_frames, frames.new)
  due = closed_up(kept_frames, orders.cuts, kept_frames.first()?.number else 0)
  matches = Matching.numbered(with_kept, due, orders.holds)
  facts = Evidence.of(with_kept, orders.holds, matches)

  cut = Set.of(List.filled_by(frames.approved.size, i => Size(i))).difference(Set.of(positions))
  for j in 0..frames.new.size {
    is_explained = expected_frame(facts, j) is some(k) and frames.fits(positions[k], j)
    if not is_explained and cut.any(i => frames.fits(i, j)) {
      return Matching.of(frames.with_cuts(cut), orders.holds)
    }
  }

  facts.matches.widened(positions, frames.approved.size)
}

fn is_unchanged(approved: [Frame], new: [Frame]) -> Bool {
  claim result == passing.is_unchanged(approved, new)

  if approved.size != new.size { return false }
  for i, frame in approved {
    if likeness.of_frames(frame, new[i]) is not :identical { return false }
    if new[i].number - new[0].number != frame.number - approved[0].number { return false }
  }

  true
}

// Returns the frame in whose place new frame j plays, or the drawing that it holds as intended.
fn expected_frame(facts: Evidence, j: Size) -> Size? {
  if facts.matches.of_new[j] is some(m) {
    return if m.order is :in_order { m.approved } else { none }
  }

  some(:held(held)) = facts.reasons[j] else return none
  if facts.screen_times[j].timing(held.hold) is :as_listed { held.drawing } else { none }
}
