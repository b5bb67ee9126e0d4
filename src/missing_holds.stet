// Finds the holds that the sheet asks for, and that neither delivery has.

import ./continuity { Entry }
import ./frame { Frame, numbers_rise }
import ./likeness
import ./passing
import ./sheet { Hold }
import ./surplus

// `hold` spans all of the sheet's holds that start in one run of exact copies.
pub data MissingHold { hold: Hold, approved_length: Int }

// A `held` or a `mistimed` frame goes to a hold on the run that begins at `start`.
pub spec fn is_lengthened(start: Int, entries: [Entry], approved: [Frame]) -> Bool {
  any entry in entries {
    entry.held_drawing() is some(i) and passing.turn_start(approved, i) == start
  }
}

// The result is in frame order.
pub fn find(entries: [Entry], approved: [Frame], holds: [Hold]) -> List<MissingHold> {
  proved require numbers_rise(approved)
  claim result.is_empty() == every start in 0..approved.size {
    if passing.is_short(start, approved, holds) { is_lengthened(start, entries, approved) }
  }

  starts = run_starts(approved)
  lengthened = Set.of(entries.filter_map(entry => entry.held_drawing()).map(i => starts[i]))
  lengths = still_lengths(approved)
  var missing = List<MissingHold>()
  for start, listed in holds_by_run(approved, holds, starts) {
    hold = listed else continue
    if lengths[start] < hold.length() and not lengthened.has(start) {
      missing.push(MissingHold { hold, approved_length: lengths[start] })
    }
  }

  missing
}

spec fn are_run_starts(starts: [Size], frames: [Frame]) -> Bool {
  starts.size == frames.size
    and every at, start in starts { start == passing.turn_start(frames, at) }
}

// For each frame, gives the position at which its run of exact copies starts.
fn run_starts(frames: [Frame]) -> List<Size> {
  claim are_run_starts(result, frames)

  var starts = List<Size>()
  for at, frame in frames {
    is_copy = at > 0 and likeness.of_frames(frames[at - 1], frame) is :identical
    starts.push(if is_copy { starts[at - 1] } else { at })
  }

  starts
}

// For each frame, counts the numbers from its own until the picture visibly moves. Lookalikes
// count, since a hold may have been approved with grain.
fn still_lengths(frames: [Frame]) -> List<Int> {
  claim result.size == frames.size
  claim every at, length in result { length == passing.still_length(frames, at) }

  var lengths = List.filled(frames.size, 1)
  for at in reverse 1..frames.size {
    has_moved = likeness.of_frames(frames[at - 1], frames[at]) is :different
    rest = if has_moved { 0 } else { lengths[at] }
    lengths[at - 1] = frames[at].number - frames[at - 1].number + rest
  }

  lengths
}

// `joined` goes from the lowest first frame of this run's holds to their highest last.
spec fn joins_holds(joined: Hold?, start: Int, approved: [Frame], holds: [Hold]) -> Bool {
  whole = joined else return not any hold in holds { passing.is_on_turn(hold, start, approved) }
  (every hold in holds {
    if passing.is_on_turn(hold, start, approved) { whole.contains(hold) }
  })
    and (any hold in holds {
      passing.is_on_turn(hold, start, approved) and hold.first == whole.first
    })
    and any hold in holds {
      passing.is_on_turn(hold, start, approved) and hold.last == whole.last
    }
}

// Joins the holds that start in each run into one, at the position of the run's first frame.
fn holds_by_run(approved: [Frame], holds: [Hold], starts: [Size]) -> List<Hold?> {
  proved require numbers_rise(approved), are_run_starts(starts, approved)
  claim result.size == approved.size
  claim every start, joined in result { joins_holds(joined, start, approved, holds) }

  var found: List<Hold?> = List.filled(approved.size, none)
  for done, hold in holds {
    invariant every start, joined in found { joins_holds(joined, start, approved, holds[..done]) }

    i = surplus.drawing_of(hold, approved)
    drawing = approved.get(i) else continue
    if not hold.covers(drawing.number) { continue }

    other = found[starts[i]] else hold
    found[starts[i]] = Hold {
      first: min(hold.first, other.first),
      last: max(hold.last, other.last),
    }
  }

  found
}
