// Shows that nothing is found against a hold that was lengthened as the sheet says.

part of evidence

// The run is matched with its hold's own frames, and with at least one.
pub spec fn is_matched_run(facts: Evidence, hold: Hold, start: Int) -> Bool {
  (approved, new) = (facts.frames.approved, facts.frames.new)
  end = start + hold.last - hold.first + 1
  passing.is_right_run(hold, start, approved, new, facts.holds)
    and (any k in start..end { facts.matches.of_new[k] is not none })
    and every k in start..end {
      if facts.matches.of_new[k] is some(m) {
        passing.owns(hold, m.approved, approved, facts.holds)
      }
    }
}

// The first match on the way from j to k gives j its hold.
proof fn added_frame_is_held(facts: Evidence, hold: Hold, start: Int, j: Int, k: Int) {
  decreases (j - k).abs()
  require is_matched_run(facts, hold, start)
  require start <= j < start + hold.length(), facts.matches.of_new[j] is none
  require start <= k < start + hold.length(), facts.matches.of_new[k] is not none
  claim facts.reasons[j] is some(:held(held)) and held.hold == hold and held.likeness is :identical

  (low, high) = (min(j, k), max(j, k))
  if facts.matches.of_new[low + 1..high].find_where(found => found is not none) is some(at) {
    added_frame_is_held(facts, hold, start, j, low + 1 + at)
  } else if facts.matches.of_new[k] is some(m) {
    pair = Neighbor { approved: m.approved, new: k }
    prove facts.matches.is_beside(pair, j) and facts.neighbors[j].has(pair)
    prove facts.approved_holds[m.approved] == hold
    prove surplus.copies(facts.frames, pair, j)
    prove surplus.is_beside_its_hold(facts.frames, facts.approved_holds, facts.neighbors[j], j)
  }
}

pub proof fn right_run_is_excused(facts: Evidence, hold: Hold, start: Int, j: Int) {
  require is_matched_run(facts, hold, start)
  require start <= j < start + hold.length(), facts.matches.of_new[j] is none
  claim facts.excuses(j)

  (new, matches, end) = (facts.frames.new, facts.matches, start + hold.length())
  anchor = start + (matches.of_new[start..end].find_where(found => found is not none) else 0)
  prove start <= anchor < end and matches.of_new[anchor] is not none
  prove every k in start..end { facts.new_holds[k] == hold } by {
    if matches.of_new[k] is some(m) {
      prove facts.approved_holds[m.approved] == hold
    } else {
      added_frame_is_held(facts, hold, start, k, anchor)
    }
  }

  added_frame_is_held(facts, hold, start, j, anchor)
  prove hold_length.is_joined(j, facts.new_holds, matches)
  prove every k in start + 1..end { hold_length.continues(new, facts.new_holds, k) }
  prove not hold_length.continues(new, facts.new_holds, start)
  prove not hold_length.continues(new, facts.new_holds, end)
  time = facts.screen_times[j]
  prove every first in 0..=j {
    if j < first + time.frame_count and hold_length.measures(time, first, new, facts.new_holds) {
      first == start and first + time.frame_count == end and time.first_skipped is none
    }
  }
}
