// Gathers what each stage of the check finds out about the frames.

part proofs/runs, proofs/pass, proofs/right_hold

import ./frame { Frame }
import ./hold_frames
import ./hold_length
import ./likeness
import ./matching { Matching, Neighbor }
import ./pairing { Pairing }
import ./passing { run_index }
import ./sheet { Hold }
import ./surplus { Surplus }

pub type Evidence {
  pub readonly frames: Pairing,
  pub readonly holds: [Hold],
  pub readonly matches: Matching,
  pub readonly approved_holds: List<Hold?>,

  // The rest have an item for each new frame.
  pub readonly neighbors: List<List<Neighbor>>,
  pub readonly reasons: List<Surplus?>,
  pub readonly new_holds: List<Hold?>,
  pub readonly screen_times: List<hold_length.ScreenTime>,
}
  // These carry each stage's claims to the lemmas that put them together.
  claim @matches.is_of(@frames)
  claim hold_frames.are_shared_out(@approved_holds, @frames.approved, @holds, @matches)
  claim @neighbors.size == @reasons.size == @screen_times.size == @frames.new.size
  claim every j, pairs in @neighbors { @matches.are_neighbors(pairs, j) }
  claim surplus.are_explained(@reasons, @frames, @matches, @neighbors, @approved_holds)
  claim hold_length.are_counted(@new_holds, @frames, @matches, @reasons, @approved_holds)
  claim every j, time in @screen_times {
    hold_length.is_time_of(time, j, @frames.new, @new_holds, @matches)
  }

pub fn Evidence.of(take frames: Pairing, holds: [Hold], take matches: Matching) -> Evidence {
  proved require frame.numbers_rise(frames.approved), frame.numbers_rise(frames.new)
  proved require matches.is_of(frames)
  claim identical((result.frames, result.holds, result.matches), (old frames, holds, old matches))

  (approved, new) = (frames.approved, frames.new)
  approved_holds = hold_frames.holds_by_frame(approved, holds, matches)
  neighbors = matches.neighbors()
  reasons = surplus.explain(frames, matches, neighbors, approved_holds)
  new_holds = hold_length.holds_in_new(frames, matches, reasons, approved_holds)
  screen_times = hold_length.screen_times(new, new_holds, matches)
  Evidence { frames, holds, matches, approved_holds, neighbors, reasons, new_holds, screen_times }
}

// New frame j is an exact copy in a hold, which was measured at the sheet's length.
pub spec fn Evidence.excuses(self, j: Int) -> Bool {
  0 <= j < @reasons.size
    and @reasons[j] is some(:held(held))
    and held.likeness is :identical
    and @screen_times[j].timing(held.hold) is :as_listed
}

// Nothing was found against any frame.
pub spec fn Evidence.is_clean(self) -> Bool {
  @matches.is_faithful(@frames)
    and every j, found in @matches.of_new { found is not none or @excuses(j) }
}
