part of continuity

// Where holds are made of exact copies, a run that measures right is right.
proof fn run_is_timed(
  frames: Pairing,
  holds: [Hold],
  approved_holds: [Hold?],
  new_holds: [Hold?],
  time: ScreenTime,
  j: Int,
) {
  require every listed in approved_holds {
    if listed is some(hold) { holds.has(hold) }
  }

  require surplus.counts_copies(new_holds, frames, approved_holds)
  require surplus.leaves_no_copy(new_holds, frames.new)
  require surplus.are_in_place(new_holds, frames.new, frames.approved)
  require 0 <= j < new_holds.size
  require any start in 0..=j {
    j < start + time.frame_count and surplus.measures(time, start, frames.new, new_holds)
  }

  claim if new_holds[j] is some(hold) and time.timing(hold) is :as_listed {
    passing.is_timed(hold, j, frames.approved, frames.new, holds)
  }

  (approved, new) = (frames.approved, frames.new)
  hold = new_holds[j] else return
  if time.timing(hold) is not :as_listed { return }
  prove every start in 0..=j {
    if j < start + time.frame_count and surplus.measures(time, start, new, new_holds) {
      passing.is_timed(hold, j, approved, new, holds)
    }
  } by {
    prove every k in start..start + time.frame_count { new_holds[k] == new_holds[start] }
    prove passing.fills(hold, start, approved, new)
    prove passing.is_over(hold, start - 1, approved, new, holds)
    prove passing.is_over(hold, start + time.frame_count, approved, new, holds)
  }
}

proof fn order_is_kept(entries: [Entry], matches: Matching) {
  require lists_matches(entries, matches)
  claim every first in entries {
    every second in entries { keep_order(first, second) }
  }
}

proof fn repeat_is_accident(
  entries: [Entry],
  frames: Pairing,
  holds: [Hold],
  matches: Matching,
  approved_holds: [Hold?],
  neighbors: [Neighbor],
  added: Unmatched,
  i: Size,
) {
  require matches.is_of(frames), lists_matches(entries, matches)
  require added.new < frames.new.size,
    matches.of_new[added.new] is none,
    added.reason == :repeated(i)
  require matches.are_neighbors(neighbors, added.new)
  require surplus.is_accident(frames, approved_holds, neighbors, i, added.new)
  require every at, frame in frames.approved {
    if surplus.is_listed(frame, holds) { approved_holds[at] is not none }
  }

  claim names_its_source(:unmatched(added), entries, frames.approved, frames.new)
  claim not extends_hold(added.new, entries, frames.approved, frames.new, holds)

  prove every entry in entries {
    if entry is :matched(pair) and is_next_match(pair, added.new, entries) {
      matches.is_beside(Neighbor { approved: pair.approved, new: pair.new }, added.new)
    }
  }
}
