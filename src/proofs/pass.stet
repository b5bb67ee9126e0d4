// Shows that clean evidence means what passing.stet says of a pass.

part of evidence

import ../hold_length

pub proof fn clean_is_faithful(facts: Evidence) {
  require facts.is_clean()
  claim passing.is_faithful(
    facts.frames.approved,
    facts.frames.new,
    facts.holds,
    facts.matches.places(),
  )

  (approved, new, matches) = (facts.frames.approved, facts.frames.new, facts.matches)
  prove hold_length.only_adds_copies(facts.frames, matches, facts.reasons, facts.approved_holds)
  runs_are_kept(facts)
  prove passing.plays_in_order(approved, new, matches.places())
  prove passing.keeps_runs(approved, new, matches.places())
  prove hold_frames.are_in_place(facts.new_holds, new, approved)
  prove every j, found in matches.of_new { found is none or matches.places().has(j) }
  prove every j, found in matches.of_new {
    if found is none and facts.reasons[j] is some(:held(held)) {
      facts.holds.has(held.hold)
        and passing.belongs(j, held.hold, approved, new)
        and passing.starts_in_run(held.hold, run_index(new, j), approved)
        and passing.is_timed(held.hold, j, approved, new, facts.holds)
    }
  } by {
    held_frame_is_in_place(facts, j)
    run_is_timed(facts, j)
  }
}

pub proof fn held_frame_is_in_its_run(facts: Evidence, j: Int) {
  require facts.is_clean(), 0 <= j < facts.frames.new.size, facts.matches.of_new[j] is none
  claim facts.reasons[j] is some(:held(held))
    and facts.holds.has(held.hold)
    and passing.starts_in_run(held.hold, run_index(facts.frames.new, j), facts.frames.approved)

  runs_are_kept(facts)
  held_frame_is_in_place(facts, j)
}

// Where holds are made of exact copies, a run that measures right is right.
proof fn run_is_timed(facts: Evidence, j: Int) {
  require hold_length.only_adds_copies(
    facts.frames, facts.matches, facts.reasons, facts.approved_holds,
  )
  require hold_frames.are_in_place(facts.new_holds, facts.frames.new, facts.frames.approved)
  require 0 <= j < facts.frames.new.size
  claim if facts.new_holds[j] is some(hold) and facts.screen_times[j].timing(hold) is :as_listed {
    passing.is_timed(hold, j, facts.frames.approved, facts.frames.new, facts.holds)
  }

  (approved, new, time) = (facts.frames.approved, facts.frames.new, facts.screen_times[j])
  hold = facts.new_holds[j] else return
  if time.timing(hold) is not :as_listed { return }
  prove every start in 0..=j {
    if j < start + time.frame_count and hold_length.measures(time, start, new, facts.new_holds) {
      passing.is_timed(hold, j, approved, new, facts.holds)
    }
  } by {
    prove every k in start..start + time.frame_count {
      facts.new_holds[k] == facts.new_holds[start]
    }

    // The drawing fills the run, and stops at both of its ends.
    prove passing.fills(hold, start, approved, new)
    prove passing.is_over(hold, start - 1, approved, new, facts.holds)
    prove passing.is_over(hold, start + time.frame_count, approved, new, facts.holds)
  }
}
