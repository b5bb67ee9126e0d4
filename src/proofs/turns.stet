// The steps from what the check has found to the turn of each frame, in a delivery that passes.

part of continuity

spec fn are_readable(frames: [Frame]) -> Bool {
  every frame in frames { frame.content is :readable(_) }
}

// The frames of one turn are exact copies, and those of the next are of another drawing.
proof fn turns_compare(frames: [Frame], a: Int, b: Int) {
  require are_readable(frames), 0 <= a <= b < frames.size
  claim turn(frames, a) <= turn(frames, b)
  claim if turn(frames, b) <= turn(frames, a) + 1 {
    (turn(frames, a) == turn(frames, b)) == likeness.have_same_checksum(frames[a], frames[b])
  }

  if a < b { turns_compare(frames, a, b - 1) }
}

// New frame j is in the same turn as a matched one.
spec fn shares_turn(j: Int, new: [Frame], matches: Matching) -> Bool {
  any k, found in matches.of_new { found is not none and turn(new, k) == turn(new, j) }
}

spec fn adds_no_turn(frames: Pairing, matches: Matching) -> Bool {
  matches.is_faithful(frames)
    and are_readable(frames.new)
    and every j in 0..frames.new.size { shares_turn(j, frames.new, matches) }
}

proof fn joined_frame_shares_turn(
  frames: Pairing,
  matches: Matching,
  approved_holds: [Hold?],
  new_holds: [Hold?],
  j: Int,
) {
  require matches.is_of(frames), surplus.counts_copies(new_holds, frames, approved_holds)
  require every k, found in matches.of_new { found is not none or new_holds[k] is not none }
  require surplus.is_joined(j, new_holds, matches), new_holds[j] is not none
  claim shares_turn(j, frames.new, matches)

  prove every k in 0..new_holds.size {
    if every at in min(j, k)..=max(j, k) {
      not surplus.parts(at, new_holds[j], new_holds, matches)
    } {
      turn(frames.new, k) == turn(frames.new, j)
    }
  } by {
    prove every at in min(j, k)..=max(j, k) { new_holds[at] == new_holds[j] }
    prove every at in min(j, k) + 1..=max(j, k) {
      likeness.have_same_checksum(frames.new[at - 1], frames.new[at])
    }

    prove every at in min(j, k)..=max(j, k) { turn(frames.new, at) == turn(frames.new, min(j, k)) }
  }
}

// The drawing changes at most once across unmatched frames.
proof fn gap_has_no_turn(frames: Pairing, matches: Matching, a: Int, b: Int) {
  require adds_no_turn(frames, matches), 0 <= a < b < frames.new.size
  require every k in a + 1..b { matches.of_new[k] is none }
  claim turn(frames.new, b)
    == turn(frames.new, a) + Int(not likeness.have_same_checksum(frames.new[a], frames.new[b]))

  new = frames.new
  prove every k in 0..=a { turn(new, k) <= turn(new, a) } by { turns_compare(new, k, a) }
  prove every k in b..new.size { turn(new, b) <= turn(new, k) } by { turns_compare(new, b, k) }
  prove every k in a..=b {
    shares_turn(k, new, matches) and (turn(new, k) <= turn(new, a) or turn(new, b) <= turn(new, k))
  }

  if turn(new, b) > turn(new, a) + 1 {
    prove every k in a..=b { turn(new, k) <= turn(new, a) }
  }

  turns_compare(new, a, b)
}

proof fn match_keeps_turn(frames: Pairing, matches: Matching, i: Int) {
  require adds_no_turn(frames, matches), 0 <= i < frames.approved.size
  claim matches.of_approved[i] is some(j) and turn(frames.new, j) == turn(frames.approved, i)

  j = matches.of_approved[i] else return
  if i == 0 {
    prove every k in 0..j { matches.of_new[k] is none }
    prove every k in j..frames.new.size { turn(frames.new, j) <= turn(frames.new, k) } by {
      turns_compare(frames.new, j, k)
    }

    prove shares_turn(0, frames.new, matches)
    turns_compare(frames.new, 0, j)
  } else if matches.of_approved[i - 1] is some(before) {
    match_keeps_turn(frames, matches, i - 1)
    gap_has_no_turn(frames, matches, before, j)
  }
}

// On the way from j to a matched frame of the same turn, the first match is an exact copy.
proof fn has_copied_neighbor(
  frames: Pairing,
  matches: Matching,
  neighbors: [Neighbor],
  j: Int,
  k: Int,
) {
  decreases (j - k).abs()
  require adds_no_turn(frames, matches), matches.are_neighbors(neighbors, j)
  require 0 <= j < frames.new.size, matches.of_new[j] is none
  require 0 <= k < frames.new.size, matches.of_new[k] is not none
  require turn(frames.new, k) == turn(frames.new, j)
  claim any pair in neighbors { surplus.copies(frames, pair, j) }

  (low, high) = (min(j, k), max(j, k))
  turns_compare(frames.new, low, high)
  if matches.of_new[low + 1..high].find_where(found => found is not none) is some(at) {
    turns_compare(frames.new, low, low + 1 + at)
    turns_compare(frames.new, low + 1 + at, high)
    has_copied_neighbor(frames, matches, neighbors, j, low + 1 + at)
  } else if matches.of_new[k] is some(m) {
    pair = Neighbor { approved: m.approved, new: k }
    prove matches.is_beside(pair, j) and neighbors.has(pair) and surplus.copies(frames, pair, j)
  }
}

proof fn held_frame_is_in_place(
  frames: Pairing,
  matches: Matching,
  approved_holds: [Hold?],
  neighbors: [Neighbor],
  hold: Hold,
  j: Int,
) {
  require adds_no_turn(frames, matches), matches.are_neighbors(neighbors, j)
  require 0 <= j < frames.new.size, matches.of_new[j] is none
  require surplus.are_in_place(approved_holds, frames.approved, frames.approved)
  require surplus.follows_neighbor(frames, approved_holds, neighbors, hold, j)
  claim passing.covers_turn(hold, turn(frames.new, j), frames.approved)

  prove shares_turn(j, frames.new, matches)
  prove every k, found in matches.of_new {
    if found is not none and turn(frames.new, k) == turn(frames.new, j) {
      any pair in neighbors { surplus.copies(frames, pair, j) }
    }
  } by {
    has_copied_neighbor(frames, matches, neighbors, j, k)
  }

  prove every pair in neighbors {
    if surplus.copies(frames, pair, j) {
      turn(frames.approved, pair.approved) == turn(frames.new, j)
    }
  } by {
    prove matches.is_beside(pair, j)
    gap_has_no_turn(frames, matches, min(pair.new, j), max(pair.new, j))
    match_keeps_turn(frames, matches, pair.approved)
  }
}

proof fn turns_are_kept(
  frames: Pairing,
  matches: Matching,
  approved_holds: [Hold?],
  neighbors: [List<Neighbor>],
  reasons: [Surplus?],
) {
  require adds_no_turn(frames, matches),
    surplus.only_adds_copies(frames, matches, reasons, approved_holds)
  require surplus.are_in_place(approved_holds, frames.approved, frames.approved)
  require neighbors.size == reasons.size,
    every j, pairs in neighbors { matches.are_neighbors(pairs, j) }
  require every j, reason in reasons {
    if reason is some(:held(held)) {
      surplus.follows_neighbor(frames, approved_holds, neighbors[j], held.hold, j)
    }
  }

  claim surplus.starts_in_place(frames, matches, reasons)

  prove every j, found in matches.of_new {
    if found is some(m) { turn(frames.new, j) == turn(frames.approved, m.approved) }
  } by {
    if found is some(m) { match_keeps_turn(frames, matches, m.approved) }
  }

  prove every j, reason in reasons {
    if matches.of_new[j] is none and reason is some(:held(held)) {
      passing.covers_turn(held.hold, turn(frames.new, j), frames.approved)
    }
  } by {
    if reason is some(:held(held)) {
      held_frame_is_in_place(frames, matches, approved_holds, neighbors[j], held.hold, j)
    }
  }
}
