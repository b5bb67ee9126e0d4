// Shares out the approved frames among the sheet's holds.

import ./drawings { drawing_of }
import ./frame { Frame, numbers_rise }
import ./likeness
import ./matching { Matching }
import ./passing { run_index }
import ./sheet { Hold }
import ./span { Span }

// `holds` has an item for each approved frame, and each hold in it has a drawing.
pub spec fn are_holds_of(holds: [Hold?], approved: [Frame]) -> Bool {
  numbers_rise(approved) and holds.size == approved.size and every listed in holds {
    if listed is some(hold) { drawings.has_drawing(hold, approved) }
  }
}

// Each of these frames is in a run that its hold covers.
pub spec fn are_in_place(holds: [Hold?], frames: [Frame], approved: [Frame]) -> Bool {
  every at, listed in holds {
    if listed is some(hold) { passing.covers_run(hold, run_index(frames, at), approved) }
  }
}

// Every listed frame has a hold, and every hold is from the sheet. If nothing is dropped, a hold
// stays within the runs that it covers.
pub spec fn are_shared_out(
  found: [Hold?],
  approved: [Frame],
  holds: [Hold],
  matches: Matching,
) -> Bool {
  are_holds_of(found, approved)
    and (every i, frame in approved {
      if passing.is_listed(frame, holds) { found[i] is not none }
    })
    and (every listed in found {
      if listed is some(hold) { holds.has(hold) }
    })
    and (every i in 0..approved.size {
      every hold in holds {
        if passing.owns(hold, i, approved, holds) { found[i] == hold }
      }
    })
    and (matches.of_approved.has(none) or are_in_place(found, approved, approved))
}

// Returns the hold that each approved frame is part of. Where holds overlap, that's the longest of
// those that start last. A hold also takes in the exact copies that play just before or after it,
// since nothing can tell which of those a new frame repeats.
pub fn holds_by_frame(approved: [Frame], holds: [Hold], matches: Matching) -> List<Hold?> {
  proved require numbers_rise(approved), matches.of_approved.size == approved.size
  claim are_shared_out(result, approved, holds, matches)

  var found: List<Hold?> = approved.map(frame => {
    holds.filter(hold => hold.covers(frame.number)).max_by(hold => (hold.first, hold.last))
  })

  playing = List
    .filled_by(approved.size, i => i)
    .filter(i => matches.of_approved[i] is not none or found[i] is not none)
  spec is_whole = not matches.of_approved.has(none)
  prove if is_whole {
    playing.size == approved.size and every at, i in playing { i == at }
  }

  for order in [playing, playing.reversed()] {
    for at in 1..order.size {
      invariant if is_whole { are_in_place(found, approved, approved) }

      (from, to) = (order[at - 1], order[at])
      if found[from] == found[to] or not likeness.are_copies(approved[from], approved[to]) {
        continue
      }

      prove if is_whole {
        (from - to).abs() == 1 and run_index(approved, from) == run_index(approved, to)
      }

      if takes_over(found[from], found[to], approved, to) { found[to] = found[from] }
    }
  }

  found
}

// Whether the hold of the copy beside approved frame i takes that frame from its `owner`. A hold
// has all of the run that it starts in, unless another starts there too and isn't inside it.
fn takes_over(beside: Hold?, owner: Hold?, approved: [Frame], i: Size) -> Bool {
  other = owner else return true
  beside is some(hold)
    and may_lengthen(hold, approved, i)
    and (hold.contains(other) or not may_lengthen(other, approved, i))
}

// Whether approved frame i is in the run of copies that the hold starts in.
fn may_lengthen(hold: Hold, approved: [Frame], i: Size) -> Bool {
  drawings.is_hold_of(hold, approved, approved[i]) and not drawings.comes_back(hold, approved, i)
}

// Gives each hold the run that it starts in, or its own part of it if another starts there too.
// `holds` has each approved frame's.
pub fn own_runs(approved: [Frame], holds: [Hold?]) -> Map<Hold, Span> {
  var runs = Map<Hold, Span>()
  for listed in holds {
    if listed is some(hold) and not runs.has(hold) { runs[hold] = own_run(hold, approved, holds) }
  }

  runs
}

fn own_run(hold: Hold, approved: [Frame], holds: [Hold?]) -> Span {
  drawing = drawing_of(hold, approved)
  var start = drawing, end: Size = drawing + 1
  while start > 0 and holds[start - 1] == hold { start -= 1 }
  while end < holds.size
      and holds[end] == hold
      and not drawings.is_another_drawing(approved[drawing], approved[end]) {
    end += 1
  }

  Span { start, end }
}
