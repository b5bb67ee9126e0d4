// A run is a stretch of neighboring frames that are exact copies of each other. A file that can't
// be read is a run by itself.

import ./frame { Frame }
import ./likeness
import ./passing
import ./span { Span }

// Each frame has the span of the frames whose run starts where its own does.
pub spec fn are_runs_of(found: [Span], frames: [Frame]) -> Bool {
  found.size == frames.size and every at, run in found {
    run.start <= at < run.end <= frames.size and every k in 0..frames.size {
      (passing.run_start(frames, k) == run.start) == (run.start <= k < run.end)
    }
  }
}

// Gives each frame the run that it's in.
pub fn by_frame(frames: [Frame]) -> List<Span> {
  claim are_runs_of(result, frames)

  span.around_each(frames.size, at => likeness.are_copies(frames[at - 1], frames[at]))
}

// Gives each run once.
pub fn in_order(frames: [Frame]) -> List<Span> {
  var found = by_frame(frames)
  found.dedup()
  found
}
