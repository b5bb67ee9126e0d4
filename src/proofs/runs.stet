// Shows that with clean evidence, both deliveries have the same runs, and each hold is in its own.

part of evidence

import ../hold_length

spec fn are_readable(frames: [Frame]) -> Bool {
  every frame in frames { frame.content is :readable(_) }
}

// The frames of one run are exact copies, and those of the next are of another drawing.
proof fn runs_compare(frames: [Frame], a: Int, b: Int) {
  require are_readable(frames), 0 <= a <= b < frames.size
  claim run_index(frames, a) <= run_index(frames, b)
  claim if run_index(frames, b) <= run_index(frames, a) + 1 {
    (run_index(frames, a) == run_index(frames, b))
      == likeness.have_same_checksum(frames[a], frames[b])
  }

  if a < b { runs_compare(frames, a, b - 1) }
}

// New frame j is in the same run as a matched one.
spec fn shares_run(facts: Evidence, j: Int) -> Bool {
  new = facts.frames.new
  any k, found in facts.matches.of_new {
    found is not none and run_index(new, k) == run_index(new, j)
  }
}

spec fn adds_no_run(facts: Evidence) -> Bool {
  facts.matches.is_faithful(facts.frames)
    and are_readable(facts.frames.new)
    and every j in 0..facts.frames.new.size { shares_run(facts, j) }
}

proof fn joined_frame_shares_run(facts: Evidence, j: Int) {
  require hold_length.only_adds_copies(
    facts.frames, facts.matches, facts.reasons, facts.approved_holds,
  )
  require hold_length.is_joined(j, facts.new_holds, facts.matches), facts.new_holds[j] is not none
  claim shares_run(facts, j)

  (new, holds) = (facts.frames.new, facts.new_holds)
  prove every k, found in facts.matches.of_new { found is not none or holds[k] is not none }
  prove every k in 0..holds.size {
    if every at in min(j, k)..=max(j, k) {
      not hold_length.parts(at, holds[j], holds, facts.matches)
    } {
      run_index(new, k) == run_index(new, j)
    }
  } by {
    (low, high) = (min(j, k), max(j, k))

    // Each frame on the way counts toward the same hold, so they're all copies of its drawing.
    prove every at in low..=high { holds[at] == holds[j] }
    prove every at in low + 1..=high { likeness.have_same_checksum(new[at - 1], new[at]) }
    prove every at in low..=high { run_index(new, at) == run_index(new, low) }
  }
}

// The drawing changes at most once across unmatched frames.
proof fn gap_has_no_run(facts: Evidence, a: Int, b: Int) {
  spec new = facts.frames.new

  require adds_no_run(facts), 0 <= a < b < new.size
  require every k in a + 1..b { facts.matches.of_new[k] is none }

  claim run_index(new, b)
    == run_index(new, a) + Int(not likeness.have_same_checksum(new[a], new[b]))

  prove every k in b..new.size { run_index(new, b) <= run_index(new, k) }

  // Each frame of the gap shares its run with a matched frame outside it.
  prove every k in a..=b {
    shares_run(facts, k)
      and (run_index(new, k) <= run_index(new, a) or run_index(new, b) <= run_index(new, k))
  }
}

proof fn match_keeps_run(facts: Evidence, i: Int) {
  spec new = facts.frames.new

  require adds_no_run(facts), 0 <= i < facts.frames.approved.size

  claim facts.matches.of_approved[i] is some(j)
    and run_index(new, j) == run_index(facts.frames.approved, i)

  j = facts.matches.of_approved[i] else return
  if i == 0 {
    prove every k in 0..j { facts.matches.of_new[k] is none }
    prove every k in j..new.size { run_index(new, j) <= run_index(new, k) } by {
      runs_compare(new, j, k)
    }

    prove shares_run(facts, 0)
    runs_compare(new, 0, j)
  } else if facts.matches.of_approved[i - 1] is some(before) {
    match_keeps_run(facts, i - 1)
    gap_has_no_run(facts, before, j)
  }
}

// On the way from j to a matched frame of the same run, the first match is an exact copy.
proof fn has_copied_neighbor(facts: Evidence, j: Int, k: Int) {
  spec new = facts.frames.new

  decreases (j - k).abs()
  require adds_no_run(facts), run_index(new, k) == run_index(new, j)
  require 0 <= j < new.size, facts.matches.of_new[j] is none
  require 0 <= k < new.size, facts.matches.of_new[k] is not none

  claim any pair in facts.neighbors[j] { surplus.copies(facts.frames, pair, j) }

  (low, high) = (min(j, k), max(j, k))
  runs_compare(new, low, high)
  if facts.matches.of_new[low + 1..high].find_where(found => found is not none) is some(at) {
    runs_compare(new, low, low + 1 + at)
    runs_compare(new, low + 1 + at, high)
    has_copied_neighbor(facts, j, low + 1 + at)
  } else if facts.matches.of_new[k] is some(m) {
    pair = Neighbor { approved: m.approved, new: k }
    prove facts.matches.is_beside(pair, j) and facts.neighbors[j].has(pair)
  }
}

// Of the runs that a hold covers, its drawing has only come back in those after the first.
proof fn drawing_is_in_first_run(hold: Hold, approved: [Frame], i: Int) {
  require frame.numbers_rise(approved), are_readable(approved), 0 <= i < approved.size
  require passing.shows_drawing(approved[i], hold, approved),
    not passing.returns_at(i, hold, approved)
  require passing.covers_run(hold, run_index(approved, i), approved)
  claim passing.starts_in_run(hold, run_index(approved, i), approved)
}

proof fn held_frame_is_in_place(facts: Evidence, j: Int) {
  spec new = facts.frames.new

  require adds_no_run(facts), 0 <= j < new.size, facts.matches.of_new[j] is none

  claim if facts.reasons[j] is some(:held(held)) {
    passing.covers_run(held.hold, run_index(new, j), facts.frames.approved)
      and (held.likeness is not :identical
        or passing.starts_in_run(held.hold, run_index(new, j), facts.frames.approved))
  }

  prove shares_run(facts, j)
  prove every k, found in facts.matches.of_new {
    if found is not none and run_index(new, k) == run_index(new, j) {
      any pair in facts.neighbors[j] { surplus.copies(facts.frames, pair, j) }
    }
  } by {
    has_copied_neighbor(facts, j, k)
  }

  prove every pair in facts.neighbors[j] {
    if surplus.copies(facts.frames, pair, j) {
      run_index(facts.frames.approved, pair.approved) == run_index(new, j)
    }
  } by {
    prove facts.matches.is_beside(pair, j)
    gap_has_no_run(facts, min(pair.new, j), max(pair.new, j))
    match_keeps_run(facts, pair.approved)
  }

  some(:held(held)) = facts.reasons[j] else return
  approved = facts.frames.approved
  prove passing.covers_run(held.hold, run_index(new, j), approved)
  prove every i, frame in approved {
    facts.matches.of_approved[i] is not none and frame.content is :readable(_)
  }

  prove every pair in facts.neighbors[j] {
    if held.likeness is :identical
        and surplus.copies(facts.frames, pair, j)
        and not passing.returns_at(pair.approved, held.hold, approved) {
      passing.starts_in_run(held.hold, run_index(new, j), approved)
    }
  } by {
    drawing_is_in_first_run(held.hold, approved, pair.approved)
  }
}

proof fn runs_are_kept(facts: Evidence) {
  require facts.is_clean()
  claim hold_length.starts_in_place(facts.frames, facts.matches, facts.reasons)
  claim adds_no_run(facts)

  (approved, new) = (facts.frames.approved, facts.frames.new)
  prove every j, found in facts.matches.of_new { shares_run(facts, j) } by {
    if found is none { joined_frame_shares_run(facts, j) }
  }

  prove every j, found in facts.matches.of_new {
    if found is some(m) { run_index(new, j) == run_index(approved, m.approved) }
  } by {
    if found is some(m) { match_keeps_run(facts, m.approved) }
  }

  prove every j, reason in facts.reasons {
    if facts.matches.of_new[j] is none and reason is some(:held(held)) {
      passing.covers_run(held.hold, run_index(new, j), approved)
    }
  } by {
    held_frame_is_in_place(facts, j)
  }
}
