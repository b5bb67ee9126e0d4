// Finds the stretches of the new delivery that play early or late, going by the frame numbers.

import ./continuity { Entry }
import ./cuts
import ./frame { Frame }
import ./frame_number { FrameNumber }
import ./numbering
import ./passing
import ./sheet { Cut }
import ./span { Span }
import ./surplus { Held }

// The approved frames from `first` to `last` come `delay` frames late, or early if it's negative.
// That's intended if it's just what the lengthened holds and the cuts before them add up to.
pub data Slip { first: FrameNumber, last: FrameNumber, delay: Int, is_intended: Bool }

// Each pair that's in order plays on the number where its approved frame is due, plus `shift`.
pub spec fn are_on_time(entries: [Entry], due: [Int], new: [Frame], shift: Int) -> Bool {
  every entry in entries {
    if entry is :matched(pair) and pair.order is :in_order {
      pair.approved < due.size
        and pair.new < new.size
        and new[pair.new].number == due[pair.approved] + shift
    }
  }
}

// These are the approved numbers, with every cut made after the first kept frame.
pub spec fn are_closed_up(due: [Int], approved: [Frame], listed: [Cut]) -> Bool {
  first = passing.kept(approved, listed).first() else return true
  due.size == approved.size and every i, frame in approved {
    due[i] == frame.number - passing.cut_between(listed, first.number, frame.number)
  }
}

// Gives the number that the cuts bring each approved frame forward to. A cut moves nothing if it
// has an `uncut` frame, or no kept frame before it.
pub fn due_numbers(entries: [Entry], approved: [Frame], listed: [Cut]) -> List<Int> {
  claim if every entry in entries { entry.uncut() is none } {
    are_closed_up(result, approved, listed)
  }

  first_kept = approved.first_where(frame => not cuts.is_cut(frame.number, listed))
    else return frame.numbers(approved)
  uncut = entries.filter_map(entry => entry.uncut()).map(pair => approved[pair.approved].number)
  made = listed.filter(cut => not cut.covers_any(uncut))
  cuts.closed_up(approved, made, first_kept.number)
}

// Returns what renumbering added to every frame's number, going by the kept frames. The numbers
// alone can mislead if the shot has changed its length, so this prefers the reading in which its
// first match is on time.
pub fn renumbering(entries: [Entry], approved: [Frame], new: [Frame], listed: [Cut]) -> Int {
  spec kept = passing.kept(approved, listed)
  spec is_as_cut = passing.only_makes_cuts(approved, new, listed)
    and (every entry in entries { continuity.is_as_cut(entry, approved, kept) })
    and any entry in entries { entry is :matched(_) }
  claim if is_as_cut { result == new[0].number - kept[0].number }

  due = due_numbers(entries, approved, listed)
  kept_due = cuts.kept_positions(approved, listed).map(i => due[i])
  uncut = Set.of(entries.filter_map(entry => entry.uncut()).map(pair => Int(new[pair.new].number)))
  delivered = frame.numbers(new).filter(number => not uncut.has(number))
  prove if is_as_cut {
    kept_due[0] == kept[0].number and delivered[0] == new[0].number
  } by {
    prove every entry in entries { entry.uncut() is none }
    prove uncut.is_empty() and are_closed_up(due, approved, listed)
  }

  opening = entries.first_where(entry => {
    entry is :matched(pair) and pair.order is :in_order and entry.uncut() is none
  })

  if opening is some(:matched(pair)) {
    added = new[pair.new].number - due[pair.approved]
    if added == 0 or added == delivered[0] - kept_due[0] { return added }
  }

  numbering.shift(kept_due, delivered)
}

// `shift` is what renumbering added to every frame's number, which isn't a slip.
pub fn find(
  entries: [Entry],
  approved: [Frame],
  new: [Frame],
  listed: [Cut],
  shift: Int,
) -> List<Slip> {
  // Only a lengthened hold or a cut can excuse a delay, or ask for one.
  claim if lengthens_no_hold(entries) and (listed.is_empty() or not is_rearranged(entries)) {
    result.all(slip => slip.is_intended)
      == are_on_time(entries, due_numbers(entries, approved, listed), new, shift)
  }

  claim if lengthens_no_hold(entries) and listed.is_empty() {
    every slip in result { not slip.is_intended }
  }

  due = due_numbers(entries, approved, listed)
  lengthened = lengthened_runs(entries, approved, listed)
  var intended = intended_delays(lengthened), stretches = List<Slip>(), lag_before = 0
  for entry in entries {
    invariant if lengthens_no_hold(entries) {
      (every delay in intended { delay == 0 }) and every stretch in stretches {
        if listed.is_empty() { stretch.is_intended == (stretch.delay == 0) }
      }
    }

    // If a hold opens with a blemished frame, its first match is that much later.
    if entry.intended_hold() is some(held) { intended[held.run.start] += 1 }
    :matched(pair) = entry else continue
    if pair.order is not :in_order { continue }

    // The delay goes by the approved number, and the lag by where the cuts leave the frame.
    number = approved[pair.approved].number
    delay = new[pair.new].number - number - shift
    lag = new[pair.new].number - due[pair.approved] - shift
    (delay_before, was_intended) = match stretches.last() {
      some(stretch) => (stretch.delay, stretch.is_intended)
      none => (0, true)
    }

    // A lengthened run is timed by its first frame, as the others may be matched with any copy. If
    // the run skipped numbers, that can give them a delay that says nothing of the hold.
    var is_intended = lag == intended[pair.approved]
    if lengthened[pair.approved] is some(hold) and pair.approved > hold.run.start {
      if not (lag_before <= lag <= lag_before + hold.delay) { continue }
      is_intended = was_intended
    }

    lag_before = lag
    if (delay, is_intended) == (delay_before, was_intended) and not stretches.is_empty() {
      stretches[stretches.size - 1].last = number
    } else {
      stretches.push(Slip { first: number, last: number, delay, is_intended })
    }
  }

  // Frames that ignore an intended delay are a slip too, unless a lost or misplaced frame explains
  // it.
  is_explained = is_rearranged(entries)
  stretches.filter(stretch => stretch.delay != 0 or not (stretch.is_intended or is_explained))
}

pub fn is_rearranged(entries: [Entry]) -> Bool {
  entries.any(entry => {
    entry is :dropped(_) or (entry is :matched(pair) and pair.order is not :in_order)
  })
}

spec fn lengthens_no_hold(entries: [Entry]) -> Bool {
  every entry in entries { entry.intended_hold() is none }
}

// A run of approved frames that a hold lengthens as the sheet asks, so delaying what follows.
data Lengthened { run: Span, delay: Int }

// For each approved frame, gives the lengthened run that it's in.
fn lengthened_runs(entries: [Entry], approved: [Frame], listed: [Cut]) -> List<Lengthened?> {
  claim if lengthens_no_hold(entries) {
    every found in result { found is none }
  }

  var found: List<Lengthened?> = List.filled(approved.size, none)
  for entry in entries {
    held = entry.intended_hold() else continue
    if found[held.run.start] is not none { continue }
    lengthened = Lengthened { run: held.run, delay: delay_from(held, approved, listed) }
    for i in held.run.start..held.run.end { found[i] = lengthened }
  }

  found
}

// For each approved frame, adds up the delays from the lengthened runs that end before it.
fn intended_delays(lengthened: [Lengthened?]) -> List<Int> {
  claim if every found in lengthened { found is none } {
    every delay in result { delay == 0 }
  }

  var delays = List<Int>(), total = 0
  for i, found in lengthened {
    delays.push(total)
    if found is some(hold) and hold.run.end == i + 1 { total += hold.delay }
  }

  delays
}

// A drawing stays on screen through numbers that the approved delivery skips. So a hold only delays
// what follows by the numbers that its run didn't have yet, once the cuts are made.
fn delay_from(held: Held, approved: [Frame], listed: [Cut]) -> Int {
  first = approved[held.run.start].number
  next_kept = approved[held.run.end..].first_where(frame => not cuts.is_cut(frame.number, listed))
  next: Int = if next_kept is some(frame) {
    frame.number
  } else {
    approved[held.run.end - 1].number + 1
  }

  max(held.hold.length() - (next - first - cuts.length_between(listed, first, next)), 0)
}
