// Judges a new delivery against the approved one and the sheet.

part proofs/outcome

import ./broken_holds { BrokenHold }
import ./continuity { Entry }
import ./cuts { Kept }
import ./edits
import ./frame { Frame }
import ./hold_runs
import ./likeness
import ./missing_holds { MissingHold }
import ./passing
import ./sheet { Retake, Sheet }
import ./slips { Slip }

// All that's found out about a delivery.
pub data Outcome {
  entries: List<Entry>,
  shift: Int,  // This is what renumbering added to every frame's number.
  slips: List<Slip>,
  missing_holds: List<MissingHold>,
  broken_holds: List<BrokenHold>,
  missing_retakes: List<Retake>,
  has_passed: Bool,
}

pub fn Outcome.of(approved: [Frame], new: [Frame], listed: Sheet) -> Outcome {
  proved require frame.numbers_rise(approved), frame.numbers_rise(new)

  // So all that's claimed below holds of this outcome, for the lines that count.
  claim identical(
    result,
    Outcome.of_orders(approved, new, hold_runs.without_inner_holds(listed, approved)),
  )

  Outcome.of_orders(approved, new, hold_runs.without_inner_holds(listed, approved))
}

fn Outcome.of_orders(approved: [Frame], new: [Frame], orders: Sheet) -> Outcome {
  spec kept = passing.kept(approved, orders.cuts)

  proved require frame.numbers_rise(approved), frame.numbers_rise(new)
  claim continuity.has_each_once(result.entries, approved.size, new.size)
  claim continuity.adds_up(result.entries, approved.size, new.size)

  // A delivery never passes if it has lost or changed a picture that no cut or retake covers.
  claim if result.has_passed {
    every wanted in approved {
      passing.is_listed(wanted, orders.cuts)
        or passing.is_listed(wanted, orders.retakes)
        or any given in new { likeness.have_same_checksum(wanted, given) }
    }
  }

  // Nor, with no retake, if it has a picture that nobody approved, or that only cut frames had.
  claim if result.has_passed and orders.retakes.is_empty() {
    every given in new {
      any wanted in kept { likeness.have_same_checksum(wanted, given) }
    }
  }

  // Nor if it has lost one of two equal frames, changed the order, added a frame that no hold asks
  // for, left out a hold or a retake, or broken a hold.
  claim if result.has_passed { passing.is_as_ordered(approved, new, orders) }

  // A delivery that just makes the cuts passes, even if it's renumbered, unless the sheet asks for
  // more. With no holds or retakes, no other does. With no cuts, that's the unchanged delivery.
  spec is_as_cut = passing.only_makes_cuts(approved, new, orders.cuts)
  claim if is_as_cut and orders.retakes.is_empty() {
    result.has_passed == not passing.has_short_run(kept, orders)
  }

  claim if orders.holds.is_empty() and orders.retakes.is_empty() { result.has_passed == is_as_cut }

  // An unchanged delivery fails if a cut or a retake covers any of its frames.
  claim if passing.is_unchanged(approved, new) and result.has_passed {
    passing.edits_nothing(approved, orders)
  }

  entries = continuity.check(approved, new, orders)
  shift = slips.renumbering(entries, approved, new, orders.cuts)
  found_slips = slips.find(entries, approved, new, orders.cuts, shift)
  kept_frames = Kept.of(approved, orders.cuts).frames()
  found_missing_holds = missing_holds.find(entries, kept_frames, orders)
  found_broken_holds = broken_holds.find(entries, approved, new, kept_frames, orders.holds)
  missing_retakes = edits.missing_retakes(entries, approved, orders)
  has_passed = not entries.any(entry => entry.is_fault())
    and found_slips.all(slip => slip.is_intended)
    and found_missing_holds.is_empty()
    and found_broken_holds.is_empty()
    and missing_retakes.is_empty()

  prove if has_passed { passing.is_as_ordered(approved, new, orders) } by {
    clean_entries_follow_sheet(entries, approved, new, orders)
  }

  prove if passing.are_same(kept, new) {
    found_slips.all(slip => slip.is_intended) == is_as_cut
  } by {
    spec due = slips.due_numbers(entries, approved, orders.cuts)
    cuts_are_on_time(entries, approved, new, orders, due, shift)
  }

  prove if passing.are_same(kept, new) {
    found_missing_holds.is_empty() == not passing.has_short_run(kept, orders)
  } by {
    prove every entry in entries { entry.lengthened_hold() is none }
  }

  prove if passing.are_same(kept, new) { found_broken_holds.is_empty() } by {
    prove every hold in orders.holds {
      broken_holds.keeps_picture(hold, entries, approved, new, kept)
    } by {
      broken_holds.copies_keep_picture(hold, entries, approved, new, kept)
    }
  }

  prove if orders.holds.is_empty() and orders.retakes.is_empty() and has_passed {
    passing.are_same(kept, new)
  } by {
    cuts_alone_change_nothing_else(approved, new, orders)
  }

  prove if passing.is_unchanged(approved, new) and has_passed {
    passing.edits_nothing(approved, orders)
  } by {
    unchanged_frames_are_unlisted(entries, approved, new, orders)
  }

  proof pass_keeps_pictures(approved, new, orders)
  Outcome {
    entries,
    shift,
    slips: found_slips,
    missing_holds: found_missing_holds,
    broken_holds: found_broken_holds,
    missing_retakes,
    has_passed,
  }
}
