// Finds the holds that the sheet asks for, and that neither delivery has.

import ./continuity { Entry }
import ./cuts
import ./frame { Frame, numbers_rise }
import ./hold_runs
import ./likeness
import ./passing
import ./runs
import ./sheet { Cut, Hold, Sheet }
import ./span { Span }

// `hold` spans all of the sheet's holds that start in one run of exact copies.
pub data MissingHold { hold: Hold, approved_length: Int, listed_length: Int }

// A `held` or a `mistimed` frame goes to a hold on the run that begins at `start`.
pub spec fn is_lengthened(start: Int, entries: [Entry], approved: [Frame]) -> Bool {
  any entry in entries {
    entry.lengthened_hold() is some(hold) and passing.is_on_run(hold, start, approved)
  }
}

pub spec fn misses_none(entries: [Entry], kept: [Frame], orders: Sheet) -> Bool {
  every start in 0..kept.size {
    if passing.is_short(start, kept, orders) { is_lengthened(start, entries, kept) }
  }
}

// `kept` is the approved delivery with the cuts made. The result is in frame order.
pub fn find(entries: [Entry], kept: [Frame], orders: Sheet) -> List<MissingHold> {
  proved require numbers_rise(kept)
  claim result.is_empty() == misses_none(entries, kept, orders)

  frame_runs = runs.by_frame(kept)
  lengthened = lengthened_runs(entries, kept, frame_runs)
  lengths = still_lengths(kept, orders.cuts)
  var missing = List<MissingHold>()
  for start, listed in holds_by_run(kept, orders.holds, frame_runs) {
    hold = listed else continue
    listed_length = joined_length(hold, orders)
    if lengths[start] < listed_length and not lengthened.has(start) {
      missing.push(MissingHold { hold, approved_length: lengths[start], listed_length })
    }
  }

  missing
}

fn lengthened_runs(entries: [Entry], kept: [Frame], frame_runs: [Span]) -> Set<Size> {
  proved require numbers_rise(kept), runs.are_runs_of(frame_runs, kept)
  claim every start in 0..kept.size { result.has(start) == is_lengthened(start, entries, kept) }

  var found = Set<Size>()
  for done, entry in entries {
    invariant every start in 0..kept.size {
      found.has(start) == is_lengthened(start, entries[..done], kept)
    }

    hold = entry.lengthened_hold() else continue
    if hold_runs.run_of(hold, kept, frame_runs) is some(run) { found.add(run.start) }
  }

  found
}

// A cut can join the runs of two holds, and then neither asks for its numbers. One that starts
// inside a hold leaves that hold's length as listed.
fn joined_length(joined: Hold, orders: Sheet) -> Int {
  claim result == passing.asked_length(joined.first, joined.last, orders)

  joined.length() - orders.cuts.sum(cut => {
    is_between_holds = joined.first < cut.first
      and cut.last < joined.last
      and not orders.holds.any(hold => joined.first <= hold.first and hold.covers(cut.first))
    if is_between_holds { cut.length() } else { 0 }
  })
}

// For each frame, counts the numbers from its own until the picture visibly moves. Lookalikes
// count, since a hold may have been approved with grain.
fn still_lengths(frames: [Frame], listed: [Cut]) -> List<Int> {
  claim result.size == frames.size
  claim every at, length in result { length == passing.still_length(frames, at, listed) }

  var lengths = List.filled(frames.size, 1)
  for at in reverse 1..frames.size {
    has_moved = likeness.of_frames(frames[at - 1], frames[at]) is :different
    rest = if has_moved { 0 } else { lengths[at] }
    (number, next) = (frames[at - 1].number, frames[at].number)
    lengths[at - 1] = next - number - cuts.length_between(listed, number, next) + rest
  }

  lengths
}

// `joined` goes from the lowest first frame of this run's holds to their highest last.
spec fn joins_holds(joined: Hold?, start: Int, approved: [Frame], holds: [Hold]) -> Bool {
  whole = joined else return not any hold in holds { passing.is_on_run(hold, start, approved) }
  (every hold in holds {
    if passing.is_on_run(hold, start, approved) { whole.contains(hold) }
  })
    and (any hold in holds {
      passing.is_on_run(hold, start, approved) and hold.first == whole.first
    })
    and any hold in holds {
      passing.is_on_run(hold, start, approved) and hold.last == whole.last
    }
}

// Joins the holds that start in each run into one, at the position of the run's first frame.
fn holds_by_run(approved: [Frame], holds: [Hold], frame_runs: [Span]) -> List<Hold?> {
  proved require numbers_rise(approved), runs.are_runs_of(frame_runs, approved)
  claim result.size == approved.size
  claim every start, joined in result { joins_holds(joined, start, approved, holds) }

  var found: List<Hold?> = List.filled(approved.size, none)
  for hold in holds {
    start = hold_runs.run_of(hold, approved, frame_runs)?.start else continue
    other = found[start] else hold
    found[start] = Hold { first: min(hold.first, other.first), last: max(hold.last, other.last) }
  }

  found
}
