// Says where a new picture stays on screen too long to be an approved frame's, beside a hold that
// would explain it.

import ./drawings { drawing_of }
import ./frame { Frame }
import ./likeness
import ./pairing { Pairing }
import ./runs
import ./sheet { Hold }
import ./span { Span }

// These have an item for each frame. `new` has the frames for which its picture stays.
pub type Stays { approved: List<ApprovedStay>, new: List<Span> }

data ApprovedStay {
  run: Span,
  hold_length: Int?,
  hold_before: Size? = none,  // These are the nearest frames of other runs that have a hold.
  hold_after: Size? = none,
}

// Each of the holds covers an approved frame.
pub fn Stays.of(frames: Pairing, holds: [Hold]) -> Stays {
  changed = changed_holds(frames.approved, frames.new, holds)
  Stays {
    approved: approved_stays(frames.approved, changed),
    new: new_stays(frames, grainless_lengths(frames.approved, changed)),
  }
}

// Whether new frame j's picture would spill out of approved frame i's run, and is long enough to
// reach a hold.
pub fn Stays.spills(self, i: Size, j: Size) -> Bool {
  (stay, picture) = (@approved[i], @new[j])
  starts_in_run = j - picture.start <= i - stay.run.start
  ends_in_run = picture.end - j <= stay.run.end - i
  is_lengthened = stay.hold_length is some(length) and length > stay.run.size()
  if starts_in_run and (ends_in_run or is_lengthened) { return false }

  [stay.hold_before, stay.hold_after].any(near => {
    near is some(at) and (at - i).abs() < picture.size()
  })
}

// Leaves out the holds whose drawing is all there in the new delivery, as its copies place those.
fn changed_holds(approved: [Frame], new: [Frame], holds: [Hold]) -> List<Hold> {
  var shortfall = Map<u64?, Int>()
  for frame in approved { shortfall.increment(frame.checksum()) }
  for frame in new {
    if frame.content is :readable(_) { shortfall.get_or_insert(frame.checksum(), 0) -= 1 }
  }

  holds.filter(hold => {
    drawing = approved[drawing_of(hold, approved)]
    shortfall.get(drawing.checksum()) is some(count) and count > 0
  })
}

fn approved_stays(approved: [Frame], holds: [Hold]) -> List<ApprovedStay> {
  frame_runs = runs.by_frame(approved)

  // Of several holds on one run, the longest counts.
  lengths = Map.of(holds.sorted_by(hold => hold.length()), hold => {
    (frame_runs[drawing_of(hold, approved)].start, hold.length())
  })

  var stays = frame_runs.map(run => ApprovedStay { run, hold_length: lengths.get(run.start) })
  for i, run in frame_runs {
    before = Size.of(run.start - 1) else continue
    stays[i].hold_before = if stays[before].hold_length is none {
      stays[before].hold_before
    } else {
      before
    }
  }

  for i, run in reverse frame_runs {
    next = stays.get(run.end) else continue
    stays[i].hold_after = if next.hold_length is none { next.hold_after } else { run.end }
  }

  stays
}

// If a hold was approved with grain, each new lookalike has an approved frame of its own.
fn grainless_lengths(approved: [Frame], holds: [Hold]) -> Set<Int> {
  grainless = holds.filter(hold => {
    [drawing, next, ..] = approved[drawing_of(hold, approved)..] else return true
    likeness.of_frames(drawing, next) is not :alike
  })

  Set.of(grainless.map(hold => hold.length()))
}

// A picture stays through its exact copies. Grain can't be told from slow motion, so lookalikes
// only count if they're like no approved frame, and have one of the holds' `lengths`.
fn new_stays(frames: Pairing, lengths: Set<Int>) -> List<Span> {
  new = frames.new
  copies = runs.by_frame(new)
  lookalikes = span.around_each(new.size, j => {
    frames.is_stranger(j - 1)
      and frames.is_stranger(j)
      and likeness.of_frames(new[j - 1], new[j]) is not :different
  })

  List.filled_by(new.size, j => {
    if lengths.has(lookalikes[j].size()) { lookalikes[j] } else { copies[j] }
  })
}
