// Explains the new frames that have no match, with the help of the hold sheet.

import ./frame { Frame }
import ./frame_number { FrameNumber }
import ./likeness { Likeness }
import ./matching { Matching, Neighbor }
import ./pairing { Pairing }
import ./sheet { Hold }

// `drawing` is the position of the hold's first approved frame, and `likeness` compares the new
// frame with that one.
pub data Held { hold: Hold, drawing: Size, likeness: Likeness }

// Each Size is the position of the approved frame that's shown again.
pub type Surplus =
  | repeated(Size)  // an accidental repeat
  | held(Held)      // one more frame of a hold that's on the sheet
  | stray(Size)     // a listed frame, but away from its hold, or not the drawing that's held
  | extra           // like no approved frame

pub spec fn is_listed(frame: Frame, holds: [Hold]) -> Bool {
  any hold in holds { hold.first <= frame.number <= hold.last }
}

// New frame j is an exact copy of the approved frame at which the numbers reach the hold's first.
pub spec fn copies_drawing(held: Held, approved: [Frame], new: [Frame], j: Int) -> Bool {
  held.drawing < approved.size
    and approved[held.drawing].number >= held.hold.first
    and (held.drawing == 0 or approved[held.drawing - 1].number < held.hold.first)
    and 0 <= j < new.size
    and likeness.have_same_checksum(approved[held.drawing], new[j])
}

// Returns the hold that each approved frame is part of. Where holds overlap, that's the one that
// starts last. A hold also takes in the exact copies that play just before or after it, since
// nothing can tell which of those a new frame repeats. It takes copies of its own drawing even from
// a hold of another.
pub fn holds_by_frame(approved: [Frame], holds: [Hold], matches: Matching) -> List<Hold?> {
  claim result.size == approved.size
  claim every i, frame in approved {
    if is_listed(frame, holds) { result[i] is not none }
  }

  claim every listed in result {
    if listed is some(hold) { holds.has(hold) }
  }

  var found: List<Hold?> = approved.map(frame => {
    holds.filter(hold => hold.covers(frame.number)).max_by(hold => hold.first)
  })

  playing = List
    .filled_by(approved.size, i => i)
    .filter(i => matches.of_approved[i] is not none or found[i] is not none)
  for order in [playing, playing.reversed()] {
    for at in 1..order.size {
      (from, to) = (order[at - 1], order[at])
      if not is_copy(approved[from], approved[to]) { continue }
      takes_over = is_hold_of(found[from], approved, approved[to])
        and not is_hold_of(found[to], approved, approved[to])
      if found[to] is none or takes_over { found[to] = found[from] }
    }
  }

  found
}

fn is_copy(a: Frame, b: Frame) -> Bool { likeness.of_frames(a, b) is :identical }

// Whether there's a hold, and the frame is an exact copy of its drawing.
fn is_hold_of(listed: Hold?, approved: [Frame], frame: Frame) -> Bool {
  listed is some(hold) and is_copy(approved[drawing_of(hold, approved)], frame)
}

// Explains new frame j, given the matched frames on either side of it.
pub fn explain(frames: Pairing, holds: [Hold?], neighbors: [Neighbor], j: Size) -> Surplus {
  claim if result is :repeated(i) { i < holds.size and holds[i] is none }
  claim if result is :held(held) {
    holds.has(held.hold)
      and (held.likeness is :identical) == copies_drawing(held, frames.approved, frames.new, j)
  }

  i = source(frames, holds, neighbors, j) else return :extra
  hold = holds[i] else return :repeated(i)
  is_in_place = neighbors.any(neighbor => holds[neighbor.approved] == hold)
  drawing = drawing_of(hold, frames.approved)
  looks_like_drawing = i == drawing
    or likeness.of_frames(frames.approved[drawing], frames.approved[i]) is not :different
  if not is_in_place or not looks_like_drawing or copies_another_drawing(frames, drawing, j) {
    return :stray(i)
  }

  :held(Held {
    hold,
    drawing,
    likeness: likeness.of_frames(frames.approved[drawing], frames.new[j]),
  })
}

// If the approved delivery doesn't have the hold yet, the hold's numbers also cover the drawings
// that come next. The sheet only asks for the first to stay.
fn drawing_of(hold: Hold, approved: [Frame]) -> Size {
  approved.partition_point(frame => frame.number < hold.first)
}

// Pictures can't tell grain from slow motion, so an approved frame with another checksum is another
// drawing, however alike. One that can't be read has no checksum, and may be the same.
fn is_another_drawing(drawing: Frame, frame: Frame) -> Bool {
  drawing.content is :readable(a) and frame.content is :readable(b) and a.checksum != b.checksum
}

fn copies_another_drawing(frames: Pairing, drawing: Size, j: Size) -> Bool {
  frames.is_copy(j) and is_another_drawing(frames.approved[drawing], frames.new[j])
}

// Returns the approved frame that new frame j shows again. If it looks like the frames on both
// sides, one that's in a hold gets the benefit of the doubt, and above all in a hold of this
// drawing.
fn source(frames: Pairing, holds: [Hold?], neighbors: [Neighbor], j: Size) -> Size? {
  repeated = neighbors.filter(neighbor => neighbor.is_repeated_by(frames, j))
  held = repeated.first_where(neighbor => {
    is_hold_of(holds[neighbor.approved], frames.approved, frames.new[j])
  })

  listed = repeated.first_where(neighbor => holds[neighbor.approved] is not none)
  if (held else listed else repeated.first()) is some(neighbor) { return neighbor.approved }
  if frames.is_stranger(j) { return none }

  // A hold with grain may be lengthened by looping its frames, so a neighbor's hold comes first.
  from = neighbors.first()?.approved else 0
  in_hold = pairing.nearest(holds.size, from, i => {
    holds[i] is not none
      and neighbors.any(neighbor => holds[neighbor.approved] == holds[i])
      and frames.fits(i, j)
  })

  in_hold else pairing.nearest(holds.size, from, i => frames.fits(i, j))
}

// Returns the hold whose length each new frame counts toward. `holds` has each approved frame's.
pub fn holds_in_new(
  frames: Pairing,
  matches: Matching,
  reasons: [Surplus?],
  holds: [Hold?],
) -> List<Hold?> {
  var found: List<Hold?> = List.filled_by(reasons.size, j => {
    if matches.of_new[j] is some(m) { return hold_of_match(frames, holds, m.approved, j) }
    if reasons[j] is some(:held(held)) { held.hold } else { none }
  })

  // A copy of the drawing counts too if a drop or a move leaves it beside the hold.
  positions = List.filled_by(found.size, j => j)
  for order in [positions, positions.reversed()] {
    for at in 1..order.size {
      (from, to) = (order[at - 1], order[at])
      (some(hold), none, some(m)) = (found[from], found[to], matches.of_new[to]) else continue
      drawing = drawing_of(hold, frames.approved)
      if is_copy(frames.approved[drawing], frames.approved[m.approved]) { found[to] = hold }
    }
  }

  found
}

fn hold_of_match(frames: Pairing, holds: [Hold?], i: Size, j: Size) -> Hold? {
  hold = try holds[i]
  drawing = drawing_of(hold, frames.approved)
  shows_another = is_another_drawing(frames.approved[drawing], frames.approved[i])
    or copies_another_drawing(frames, drawing, j)
  if shows_another { none } else { hold }
}

// The run of new frames for which a drawing stays on screen within one hold.
pub data ScreenTime { frame_count: Size, first_skipped: FrameNumber?, is_cut_off: Bool }

pub type Timing = as_listed | wrong_count(Size) | skips(FrameNumber) | cut_off

pub fn ScreenTime.timing(self, hold: Hold) -> Timing {
  if @frame_count != hold.length() { return :wrong_count(@frame_count) }
  if @first_skipped is some(number) { return :skips(number) }
  if @is_cut_off { :cut_off } else { :as_listed }
}

// Returns the screen time that each new frame is part of. `holds` has each new frame's hold.
pub fn screen_times(new: [Frame], holds: [Hold?], matches: Matching) -> List<ScreenTime> {
  cut_off = cut_off_frames(holds, matches)
  var times = List<ScreenTime>()
  for end in 1..=new.size {
    stays = end < new.size
      and holds[end] == holds[end - 1]
      and likeness.of_frames(new[end - 1], new[end]) is not :different
    if stays { continue }

    run = new[times.size..end]
    times.grow_to(end, ScreenTime {
      frame_count: run.size,
      first_skipped: first_skipped(run),
      is_cut_off: cut_off.has(end - 1),
    })
  }

  times
}

fn first_skipped(run: [Frame]) -> FrameNumber? {
  for at in 1..run.size {
    next = run[at - 1].number + 1
    if run[at].number > next { return next }
  }

  none
}

// Returns the added frames that another drawing parts from the matched frames of their hold. A
// frame that's neither matched nor in a hold doesn't part them, since it's a fault by itself.
fn cut_off_frames(holds: [Hold?], matches: Matching) -> Set<Int> {
  playing = List
    .filled_by(holds.size, j => j)
    .filter(j => matches.of_new[j] is not none or holds[j] is not none)
  var found = Set<Int>()
  for stretch in playing.chunks_by(j => holds[j]) {
    if stretch.all(j => matches.of_new[j] is none) { found.extend(stretch) }
  }

  found
}
