// Explains the new frames that have no match, with the help of the hold sheet.

import ./drawings { drawing_of, find_drawing }
import ./frame { Frame, numbers_rise }
import ./likeness { Likeness }
import ./matching { Matching, Neighbor }
import ./pairing { Pairing }
import ./passing { run_index }
import ./runs
import ./sheet { Hold }
import ./span { Span }

// `drawing` is the position of the hold's first approved frame, and `likeness` compares the new
// frame with that one. `run` has the approved frames that the hold lengthens.
pub data Held { hold: Hold, drawing: Size, likeness: Likeness, run: Span }

// Each Size is the position of the approved frame that's shown again.
pub type Surplus =
  | repeated(Size)  // an accidental repeat
  | held(Held)      // one more frame of a hold that's on the sheet
  | stray(Size)     // a listed frame, but away from its hold, or not the drawing that's held
  | extra           // like no approved frame

pub spec fn is_listed(frame: Frame, holds: [Hold]) -> Bool {
  any hold in holds { hold.first <= frame.number <= hold.last }
}

// New frame j is an exact copy of the approved frame at which the numbers reach the hold's first.
pub spec fn copies_drawing(held: Held, approved: [Frame], new: [Frame], j: Int) -> Bool {
  held.drawing < approved.size
    and approved[held.drawing].number >= held.hold.first
    and (held.drawing == 0 or approved[held.drawing - 1].number < held.hold.first)
    and 0 <= j < new.size
    and likeness.have_same_checksum(approved[held.drawing], new[j])
}

// Each of these frames is in a run that its hold covers.
pub spec fn are_in_place(holds: [Hold?], frames: [Frame], approved: [Frame]) -> Bool {
  every at, listed in holds {
    if listed is some(hold) { passing.covers_run(hold, run_index(frames, at), approved) }
  }
}

// Every listed frame has a hold, and every hold is from the sheet. If nothing is dropped, a hold
// stays within the runs that it covers.
pub spec fn follows_sheet(
  found: [Hold?],
  approved: [Frame],
  holds: [Hold],
  matches: Matching,
) -> Bool {
  are_holds_of(found, approved)
    and (every i, frame in approved {
      if is_listed(frame, holds) { found[i] is not none }
    })
    and (every listed in found {
      if listed is some(hold) { holds.has(hold) }
    })
    and (every i in 0..approved.size {
      every hold in holds {
        if passing.owns(hold, i, approved, holds) { found[i] == hold }
      }
    })
    and (matches.of_approved.has(none) or are_in_place(found, approved, approved))
}

// Returns the hold that each approved frame is part of. Where holds overlap, that's the longest of
// those that start last. A hold also takes in the exact copies that play just before or after it,
// since nothing can tell which of those a new frame repeats.
pub fn holds_by_frame(approved: [Frame], holds: [Hold], matches: Matching) -> List<Hold?> {
  proved require numbers_rise(approved), matches.of_approved.size == approved.size
  claim follows_sheet(result, approved, holds, matches)

  var found: List<Hold?> = approved.map(frame => {
    holds.filter(hold => hold.covers(frame.number)).max_by(hold => (hold.first, hold.last))
  })

  playing = List
    .filled_by(approved.size, i => i)
    .filter(i => matches.of_approved[i] is not none or found[i] is not none)
  spec is_whole = not matches.of_approved.has(none)
  prove if is_whole {
    playing.size == approved.size and every at, i in playing { i == at }
  }

  for order in [playing, playing.reversed()] {
    for at in 1..order.size {
      invariant if is_whole { are_in_place(found, approved, approved) }

      (from, to) = (order[at - 1], order[at])
      if found[from] == found[to] or not likeness.are_copies(approved[from], approved[to]) {
        continue
      }

      prove if is_whole {
        (from - to).abs() == 1 and run_index(approved, from) == run_index(approved, to)
      }

      if takes_over(found[from], found[to], approved, to) { found[to] = found[from] }
    }
  }

  found
}

// Whether the hold of the copy beside approved frame i takes that frame from its `owner`. A hold
// has all of the run that it starts in, unless another starts there too and isn't inside it.
fn takes_over(beside: Hold?, owner: Hold?, approved: [Frame], i: Size) -> Bool {
  other = owner else return true
  beside is some(hold)
    and may_lengthen(hold, approved, i)
    and (hold.contains(other) or not may_lengthen(other, approved, i))
}

// Whether approved frame i is in the run of copies that the hold starts in.
fn may_lengthen(hold: Hold, approved: [Frame], i: Size) -> Bool {
  drawings.is_hold_of(hold, approved, approved[i]) and not drawings.comes_back(hold, approved, i)
}

// `holds` has an item for each approved frame, and each hold in it has a drawing.
pub spec fn are_holds_of(holds: [Hold?], approved: [Frame]) -> Bool {
  numbers_rise(approved) and holds.size == approved.size and every listed in holds {
    if listed is some(hold) { drawings.has_drawing(hold, approved) }
  }
}

// New frame j is an exact copy of approved frame i. Or it's a copy of none, and looks like i or
// like the neighbor that's matched with i.
pub spec fn shows_again(frames: Pairing, neighbors: [Neighbor], i: Int, j: Int) -> Bool {
  (some(shown), some(frame)) = (frames.approved.get(i), frames.new.get(j)) else return false
  if pairing.has_copy(frames.approved, frame) { return likeness.have_same_checksum(shown, frame) }
  likeness.of_frames(shown, frame) is not :different or any pair in neighbors {
    pair.approved == i
      and pair.new < frames.new.size
      and likeness.of_frames(frames.new[pair.new], frame) is not :different
  }
}

// New frame j is an exact copy of the approved frame of this pair.
pub spec fn copies(frames: Pairing, pair: Neighbor, j: Int) -> Bool {
  pair.approved < frames.approved.size
    and 0 <= j < frames.new.size
    and likeness.have_same_checksum(frames.approved[pair.approved], frames.new[j])
}

// The frame that's named is really shown again, and new frame j copies no listed frame beside it.
pub spec fn is_accident(
  frames: Pairing,
  holds: [Hold?],
  neighbors: [Neighbor],
  i: Int,
  j: Int,
) -> Bool {
  holds.size == frames.approved.size
    and shows_again(frames, neighbors, i, j)
    and every pair in neighbors {
      if copies(frames, pair, j) { holds[pair.approved] is none }
    }
}

// If new frame j is an exact copy of any neighbor, one that it copies is in this hold's own run.
pub spec fn follows_neighbor(
  frames: Pairing,
  holds: [Hold?],
  neighbors: [Neighbor],
  hold: Hold,
  j: Int,
) -> Bool {
  holds.size == frames.approved.size
    and ((every pair in neighbors { not copies(frames, pair, j) }) or any pair in neighbors {
      copies(frames, pair, j)
        and holds[pair.approved] == hold
        and not passing.returns_at(pair.approved, hold, frames.approved)
    })
}

// New frame j is an exact copy of a neighbor, and of the drawing of that neighbor's hold.
pub spec fn is_beside_its_hold(
  frames: Pairing,
  holds: [Hold?],
  neighbors: [Neighbor],
  j: Int,
) -> Bool {
  holds.size == frames.approved.size and any pair in neighbors {
    copies(frames, pair, j)
      and holds[pair.approved] is some(hold)
      and passing.shows_drawing(frames.new[j], hold, frames.approved)
      and not passing.returns_at(pair.approved, hold, frames.approved)
  }
}

// What each reason says of new frame j.
pub spec fn explains(
  reason: Surplus,
  frames: Pairing,
  holds: [Hold?],
  neighbors: [Neighbor],
  j: Int,
) -> Bool {
  frame = frames.new.get(j) else return false
  is_exactly_held = reason is :held(exact) and exact.likeness is :identical
  if is_beside_its_hold(frames, holds, neighbors, j) and not is_exactly_held { return false }
  match reason {
    :repeated(i) =>
      i < holds.size and holds[i] is none and is_accident(frames, holds, neighbors, i, j)
    :held(held) => holds.has(held.hold)
      and follows_neighbor(frames, holds, neighbors, held.hold, j)
      and (held.likeness is :identical) == copies_drawing(held, frames.approved, frames.new, j)
      and (held.likeness is :identical) == passing.shows_drawing(frame, held.hold, frames.approved)
    :stray(_) | :extra => true
  }
}

// Explains new frame j, given the matched frames on either side of it, and its item of
// `listed_matches`.
pub fn explain(
  frames: Pairing,
  holds: [Hold?],
  held_runs: Map<Hold, Span>,
  neighbors: [Neighbor],
  j: Size,
  listed_match: Size? = none,
) -> Surplus {
  proved require are_holds_of(holds, frames.approved), j < frames.new.size
  claim explains(result, frames, holds, neighbors, j)

  shown = source(frames, holds, neighbors, j) else return :extra

  // The picture that's on screen in a hold is that hold's, whatever else it looks like.
  i = if holds[shown] is none { listed_match else shown } else { shown }
  hold = holds[i] else return :repeated(shown)
  is_in_place = neighbors.any(neighbor => holds[neighbor.approved] == hold)
    and (i == shown or not neighbors.any(neighbor => neighbor.approved == shown))
    and not drawings.comes_back(hold, frames.approved, i)
  drawing = drawing_of(hold, frames.approved)
  looks_like_drawing = i == drawing
    or likeness.of_frames(frames.approved[drawing], frames.approved[i]) is not :different
  if not is_in_place or not looks_like_drawing or frames.copies_another_drawing(drawing, j) {
    return :stray(i)
  }

  :held(Held {
    hold,
    drawing,
    likeness: likeness.of_frames(frames.approved[drawing], frames.new[j]),
    run: held_runs.get(hold) else panic("each frame's hold has a run"),
  })
}

// For each new frame, gives an approved frame of a hold that's matched within its run of copies.
pub fn listed_matches(new: [Frame], holds: [Hold?], matches: Matching) -> List<Size?> {
  var found = List<Size?>()
  for run in runs.in_order(new) {
    own = matches.of_new[run.start..run.end].filter_map(m => m?.approved)
    found.grow_to(run.end, own.first_where(i => holds[i] is not none))
  }

  found
}

// Gives each hold the run that it starts in, or its own part of it if another starts there too.
// `holds` has each approved frame's.
pub fn own_runs(approved: [Frame], holds: [Hold?]) -> Map<Hold, Span> {
  var held_runs = Map<Hold, Span>()
  for listed in holds {
    if listed is some(hold) and not held_runs.has(hold) {
      held_runs[hold] = own_run(hold, approved, holds)
    }
  }

  held_runs
}

fn own_run(hold: Hold, approved: [Frame], holds: [Hold?]) -> Span {
  drawing = drawing_of(hold, approved)
  var start = drawing, end: Size = drawing + 1
  while start > 0 and holds[start - 1] == hold { start -= 1 }
  while end < holds.size
      and holds[end] == hold
      and not drawings.is_another_drawing(approved[drawing], approved[end]) {
    end += 1
  }

  Span { start, end }
}

// Returns the position just after each approved run that a hold asks to lengthen. A drawing that
// has both copies and lookalikes in the new delivery is left out, so that it's matched with the
// copies, unless its run sees to that.
pub fn hold_ends(frames: Pairing, holds: [Hold]) -> Set<Size> {
  delivered = Set.of(frames.new.filter_map(frame => frame.checksum()))
  changed = List.filled_by(frames.new.size, j => Size(j)).filter(j => not frames.is_copy(j))
  var ends = Set<Size>()
  for hold in holds {
    start = find_drawing(hold, frames.approved) else continue
    drawing = frames.approved[start]
    is_copied = drawing.checksum() is some(checksum) and delivered.has(checksum)
    if is_copied and not frames.is_retimed() and changed.any(j => frames.fits(start, j)) {
      continue
    }

    // If the drawing can't be read, its run may end at once.
    if drawing.content is :damaged(_) and hold.length() > 1 { ends.add(start + 1) }

    length = run_length(hold, frames.approved[start..])
    if length < hold.length() { ends.add(start + length) }
  }

  ends
}

// Counts the frames for which the first one stays. Within the hold, a damaged one doesn't end that.
fn run_length(hold: Hold, frames: [Frame]) -> Size {
  frames.find_where(frame => {
    if hold.covers(frame.number) {
      drawings.is_another_drawing(frames[0], frame)
    } else {
      not likeness.are_copies(frames[0], frame)
    }
  }) else frames.size
}

// Returns the approved frame that new frame j shows again. If it looks like the frames on both
// sides, one that's in a hold gets the benefit of the doubt, and above all in a hold of this
// drawing.
fn source(frames: Pairing, holds: [Hold?], neighbors: [Neighbor], j: Size) -> Size? {
  proved require are_holds_of(holds, frames.approved), j < frames.new.size
  claim if result is some(i) { shows_again(frames, neighbors, i, j) }
  claim every pair in neighbors {
    if copies(frames, pair, j) and holds[pair.approved] is not none {
      result is some(i) and holds[i] is not none
    }
  }

  claim if any pair in neighbors { copies(frames, pair, j) } {
    any pair in neighbors { copies(frames, pair, j) and result == pair.approved }
  }

  claim if is_beside_its_hold(frames, holds, neighbors, j) {
    result is some(i)
      and holds[i] is some(hold)
      and passing.shows_drawing(frames.new[j], hold, frames.approved)
      and not passing.returns_at(i, hold, frames.approved)
  }

  repeated = neighbors.filter(neighbor => neighbor.is_repeated_by(frames, j))
  held = repeated.first_where(neighbor => {
    holds[neighbor.approved] is some(hold)
      and drawings.is_hold_of(hold, frames.approved, frames.new[j])
      and not drawings.comes_back(hold, frames.approved, neighbor.approved)
  })

  listed = repeated.first_where(neighbor => holds[neighbor.approved] is not none)
  if (held else listed else repeated.first()) is some(neighbor) { return neighbor.approved }
  if frames.is_stranger(j) { return none }

  // A hold with grain may be lengthened by looping its frames, so a neighbor's hold comes first.
  from = neighbors.first()?.approved else 0
  in_hold = pairing.nearest(holds.size, from, i => {
    holds[i] is not none
      and neighbors.any(neighbor => holds[neighbor.approved] == holds[i])
      and frames.fits(i, j)
  })

  in_hold else pairing.nearest(holds.size, from, i => frames.fits(i, j))
}
