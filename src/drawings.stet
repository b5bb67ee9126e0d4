// Says which approved drawing a hold keeps on screen, and which frames show it.

import ./frame { Frame, numbers_rise }
import ./likeness
import ./passing
import ./sheet { Hold }

pub spec fn has_drawing(hold: Hold, approved: [Frame]) -> Bool {
  any frame in approved { hold.first <= frame.number <= hold.last }
}

// Returns the position of the hold's drawing, unless it covers no approved frame. If the approved
// delivery doesn't have the hold yet, its numbers also cover the drawings that come next, but the
// sheet only asks for the first to stay.
pub fn find_drawing(hold: Hold, approved: [Frame]) -> Size? {
  at = drawing_of(hold, approved)
  if hold.covers((try approved.get(at)).number) { at } else { none }
}

// This is for a hold that's known to have a drawing.
pub fn drawing_of(hold: Hold, approved: [Frame]) -> Size {
  claim if numbers_rise(approved) and has_drawing(hold, approved) {
    passing.drawing(hold, approved) == result
  }

  approved.partition_point(frame => frame.number < hold.first)
}

// Pictures can't tell grain from slow motion, so an approved frame with another checksum is another
// drawing, however alike. One that can't be read has no checksum, and may be the same.
pub fn is_another_drawing(drawing: Frame, frame: Frame) -> Bool {
  drawing.content is :readable(a) and frame.content is :readable(b) and a.checksum != b.checksum
}

// Whether there's a hold, and the frame is an exact copy of its drawing.
pub fn is_hold_of(listed: Hold?, approved: [Frame], frame: Frame) -> Bool {
  claim if listed is some(hold) and numbers_rise(approved) and has_drawing(hold, approved) {
    result == passing.shows_drawing(frame, hold, approved)
  }

  listed is some(hold) and likeness.are_copies(approved[drawing_of(hold, approved)], frame)
}

// Whether approved frame i brings the hold's drawing back, after another that the hold covers.
pub fn comes_back(hold: Hold, approved: [Frame], i: Size) -> Bool {
  claim if numbers_rise(approved) and has_drawing(hold, approved) {
    result == passing.returns_at(i, hold, approved)
  }

  drawing = drawing_of(hold, approved)
  drawing < i
    and likeness.are_copies(approved[drawing], approved[i])
    and approved[drawing..i].any(frame => {
      hold.covers(frame.number) and is_another_drawing(approved[drawing], frame)
    })
}
