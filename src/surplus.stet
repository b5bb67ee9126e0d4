// Explains the new frames that have no match, with the help of the hold sheet.

import ./drawings { drawing_of }
import ./frame { Frame }
import ./hold_frames
import ./likeness { Likeness }
import ./matching { Matching, Neighbor }
import ./pairing { Pairing }
import ./passing
import ./runs
import ./sheet { Hold }
import ./span { Span }

// `drawing` is the position of the hold's first approved frame, and `likeness` compares the new
// frame with that one. `run` has the approved frames that the hold lengthens.
pub data Held { hold: Hold, drawing: Size, likeness: Likeness, run: Span }

// Each Size is the position of the approved frame that's shown again.
pub type Surplus =
  | repeated(Size)  // an accidental repeat
  | held(Held)      // one more frame of a hold that's on the sheet
  | stray(Size)     // a listed frame, but away from its hold, or not the drawing that's held
  | extra           // like no approved frame

// New frame j is an exact copy of the approved frame at which the numbers reach the hold's first.
pub spec fn copies_drawing(held: Held, approved: [Frame], new: [Frame], j: Int) -> Bool {
  held.drawing < approved.size
    and approved[held.drawing].number >= held.hold.first
    and (held.drawing == 0 or approved[held.drawing - 1].number < held.hold.first)
    and 0 <= j < new.size
    and likeness.have_same_checksum(approved[held.drawing], new[j])
}

// New frame j is an exact copy of approved frame i. Or it's a copy of none, and looks like i or
// like the neighbor that's matched with i.
pub spec fn shows_again(frames: Pairing, neighbors: [Neighbor], i: Int, j: Int) -> Bool {
  (some(shown), some(frame)) = (frames.approved.get(i), frames.new.get(j)) else return false
  if pairing.has_copy(frames.approved, frame) { return likeness.have_same_checksum(shown, frame) }
  likeness.of_frames(shown, frame) is not :different or any pair in neighbors {
    pair.approved == i
      and pair.new < frames.new.size
      and likeness.of_frames(frames.new[pair.new], frame) is not :different
  }
}

// New frame j is an exact copy of the approved frame of this pair.
pub spec fn copies(frames: Pairing, pair: Neighbor, j: Int) -> Bool {
  pair.approved < frames.approved.size
    and 0 <= j < frames.new.size
    and likeness.have_same_checksum(frames.approved[pair.approved], frames.new[j])
}

// The frame that's named is really shown again, and new frame j copies no listed frame beside it.
pub spec fn is_accident(
  frames: Pairing,
  holds: [Hold?],
  neighbors: [Neighbor],
  i: Int,
  j: Int,
) -> Bool {
  holds.size == frames.approved.size
    and shows_again(frames, neighbors, i, j)
    and every pair in neighbors {
      if copies(frames, pair, j) { holds[pair.approved] is none }
    }
}

// If new frame j is an exact copy of any neighbor, one that it copies is in this hold's own run.
pub spec fn follows_neighbor(
  frames: Pairing,
  holds: [Hold?],
  neighbors: [Neighbor],
  hold: Hold,
  j: Int,
) -> Bool {
  holds.size == frames.approved.size
    and ((every pair in neighbors { not copies(frames, pair, j) }) or any pair in neighbors {
      copies(frames, pair, j)
        and holds[pair.approved] == hold
        and not passing.returns_at(pair.approved, hold, frames.approved)
    })
}

// New frame j is an exact copy of a neighbor, and of the drawing of that neighbor's hold.
pub spec fn is_beside_its_hold(
  frames: Pairing,
  holds: [Hold?],
  neighbors: [Neighbor],
  j: Int,
) -> Bool {
  holds.size == frames.approved.size and any pair in neighbors {
    copies(frames, pair, j)
      and holds[pair.approved] is some(hold)
      and passing.shows_drawing(frames.new[j], hold, frames.approved)
      and not passing.returns_at(pair.approved, hold, frames.approved)
  }
}

// What each reason says of new frame j.
pub spec fn explains(
  reason: Surplus,
  frames: Pairing,
  holds: [Hold?],
  neighbors: [Neighbor],
  j: Int,
) -> Bool {
  frame = frames.new.get(j) else return false
  is_exactly_held = reason is :held(exact) and exact.likeness is :identical
  if is_beside_its_hold(frames, holds, neighbors, j) and not is_exactly_held { return false }
  match reason {
    :repeated(i) =>
      i < holds.size and holds[i] is none and is_accident(frames, holds, neighbors, i, j)
    :held(held) => holds.has(held.hold)
      and follows_neighbor(frames, holds, neighbors, held.hold, j)
      and (held.likeness is :identical) == copies_drawing(held, frames.approved, frames.new, j)
      and (held.likeness is :identical) == passing.shows_drawing(frame, held.hold, frames.approved)
    :stray(_) | :extra => true
  }
}

// Each new frame has a match, or a reason that explains it.
pub spec fn are_explained(
  reasons: [Surplus?],
  frames: Pairing,
  matches: Matching,
  neighbors: [List<Neighbor>],
  holds: [Hold?],
) -> Bool {
  reasons.size == neighbors.size == matches.of_new.size and every j, found in reasons {
    if found is some(reason) {
      explains(reason, frames, holds, neighbors[j], j)
    } else {
      matches.of_new[j] is not none
    }
  }
}

// Gives each new frame a reason, unless it's matched. `neighbors` has the matched frames on either
// side of each new frame, and `holds` has each approved frame's hold.
pub fn explain(
  frames: Pairing,
  matches: Matching,
  neighbors: [List<Neighbor>],
  holds: [Hold?],
) -> List<Surplus?> {
  proved require hold_frames.are_holds_of(holds, frames.approved)
  proved require matches.is_of(frames), neighbors.size == frames.new.size
  claim are_explained(result, frames, matches, neighbors, holds)

  own_runs = hold_frames.own_runs(frames.approved, holds)
  listed = listed_matches(frames.new, holds, matches)
  List.filled_by(frames.new.size, j => {
    if matches.of_new[j] is none {
      reason_for(frames, holds, own_runs, neighbors[j], listed[j], j)
    } else {
      none
    }
  })
}

// New frame j can be part of a hold in two ways: it shows one of the hold's frames again, or an
// exact copy in its run is matched with one, which is `listed_match`.
fn reason_for(
  frames: Pairing,
  holds: [Hold?],
  own_runs: Map<Hold, Span>,
  neighbors: [Neighbor],
  listed_match: Size?,
  j: Size,
) -> Surplus {
  proved require hold_frames.are_holds_of(holds, frames.approved), j < frames.new.size
  claim explains(result, frames, holds, neighbors, j)

  shown = source(frames, holds, neighbors, j) else return :extra
  if holds[shown] is not none {
    return held_or_stray(frames, holds, own_runs, neighbors, shown, j)
  }

  // The picture that's on screen in a hold is never a repeat, whatever else it looks like. But it
  // doesn't lengthen the hold if it shows a neighbor outside it.
  listed = listed_match else return :repeated(shown)
  if neighbors.any(neighbor => neighbor.approved == shown) { return :stray(listed) }
  held_or_stray(frames, holds, own_runs, neighbors, listed, j)
}

// New frame j goes with approved frame i, which is in a hold. It only lengthens that hold if it
// plays beside it, and shows its drawing.
fn held_or_stray(
  frames: Pairing,
  holds: [Hold?],
  own_runs: Map<Hold, Span>,
  neighbors: [Neighbor],
  i: Size,
  j: Size,
) -> Surplus {
  hold = holds[i] else panic("the frame is in a hold")
  is_in_place = neighbors.any(neighbor => holds[neighbor.approved] == hold)
    and not drawings.comes_back(hold, frames.approved, i)
  drawing = drawing_of(hold, frames.approved)
  looks_like_drawing = i == drawing
    or likeness.of_frames(frames.approved[drawing], frames.approved[i]) is not :different
  if not is_in_place or not looks_like_drawing or frames.copies_another_drawing(drawing, j) {
    return :stray(i)
  }

  :held(Held {
    hold,
    drawing,
    likeness: likeness.of_frames(frames.approved[drawing], frames.new[j]),
    run: own_runs.get(hold) else panic("each frame's hold has a run"),
  })
}

// For each new frame, gives an approved frame of a hold that's matched within its run of copies.
fn listed_matches(new: [Frame], holds: [Hold?], matches: Matching) -> List<Size?> {
  var found = List<Size?>()
  for run in runs.in_order(new) {
    own = matches.of_new[run.start..run.end].filter_map(m => m?.approved)
    found.grow_to(run.end, own.first_where(i => holds[i] is not none))
  }

  found
}

// Returns the approved frame that new frame j shows again. If it looks like the frames on both
// sides, one that's in a hold gets the benefit of the doubt, and above all in a hold of this
// drawing.
fn source(frames: Pairing, holds: [Hold?], neighbors: [Neighbor], j: Size) -> Size? {
  proved require hold_frames.are_holds_of(holds, frames.approved), j < frames.new.size
  claim if result is some(i) { shows_again(frames, neighbors, i, j) }
  claim every pair in neighbors {
    if copies(frames, pair, j) and holds[pair.approved] is not none {
      result is some(i) and holds[i] is not none
    }
  }

  claim if any pair in neighbors { copies(frames, pair, j) } {
    any pair in neighbors { copies(frames, pair, j) and result == pair.approved }
  }

  claim if is_beside_its_hold(frames, holds, neighbors, j) {
    result is some(i)
      and holds[i] is some(hold)
      and passing.shows_drawing(frames.new[j], hold, frames.approved)
      and not passing.returns_at(i, hold, frames.approved)
  }

  repeated = neighbors.filter(neighbor => neighbor.is_repeated_by(frames, j))
  held = repeated.first_where(neighbor => {
    holds[neighbor.approved] is some(hold)
      and drawings.is_hold_of(hold, frames.approved, frames.new[j])
      and not drawings.comes_back(hold, frames.approved, neighbor.approved)
  })

  listed = repeated.first_where(neighbor => holds[neighbor.approved] is not none)
  if (held else listed else repeated.first()) is some(neighbor) { return neighbor.approved }
  if frames.is_stranger(j) { return none }

  // A hold with grain may be lengthened by looping its frames, so a neighbor's hold comes first.
  from = neighbors.first()?.approved else 0
  in_hold = pairing.nearest(holds.size, from, i => {
    holds[i] is not none
      and neighbors.any(neighbor => holds[neighbor.approved] == holds[i])
      and frames.fits(i, j)
  })

  in_hold else pairing.nearest(holds.size, from, i => frames.fits(i, j))
}
