// Finds the stretches of the new delivery that play early or late, going by the frame numbers.

import ./continuity { Entry }
import ./frame { Frame }
import ./frame_number { FrameNumber }
import ./numbering

// The approved frames from `first` to `last` come `delay` frames late, or early if it's negative.
// That's intended if it all comes from holds that were lengthened as the sheet asks.
pub data Slip { first: FrameNumber, last: FrameNumber, delay: Int, is_intended: Bool }

// No pair that's in order plays early or late.
pub spec fn are_on_time(entries: [Entry], approved: [Frame], new: [Frame], shift: Int) -> Bool {
  every entry in entries {
    if entry is :matched(pair) and pair.order is :in_order {
      pair.approved < approved.size
        and pair.new < new.size
        and new[pair.new].number == approved[pair.approved].number + shift
    }
  }
}

// Returns what renumbering added to every frame's number. The numbers alone can mislead if the shot
// has changed its length, so this prefers the reading in which its first match is on time.
pub fn renumbering(entries: [Entry], approved: [Frame], new: [Frame]) -> Int {
  opening = entries.first_where(entry => entry is :matched(pair) and pair.order is :in_order)
  if opening is some(:matched(pair)) {
    added = new[pair.new].number - approved[pair.approved].number
    if added == 0 or added == new[0].number - approved[0].number { return added }
  }

  numbering.shift(approved, new)
}

// `shift` is what renumbering added to every frame's number, which isn't a slip.
pub fn find(entries: [Entry], approved: [Frame], new: [Frame], shift: Int) -> List<Slip> {
  claim result.is_empty() == are_on_time(entries, approved, new, shift)

  // Only added frames can excuse a slip.
  claim if not any entry in entries { entry is :unmatched(_) } {
    every slip in result { not slip.is_intended }
  }

  var stretches = List<Slip>(), frames_held = 0
  for entry in entries {
    invariant if not any other in entries { other is :unmatched(_) } {
      frames_held == 0
        and every stretch in stretches { stretch.is_intended == (stretch.delay == 0) }
    }

    if entry is :unmatched(frame) and frame.is_intended() { frames_held += 1 }
    :matched(pair) = entry else continue
    if pair.order is not :in_order { continue }

    number = approved[pair.approved].number
    delay = new[pair.new].number - number - shift
    (delay_before, was_intended) = match stretches.last() {
      some(stretch) => (stretch.delay, stretch.is_intended)
      none => (0, true)
    }

    if delay == delay_before and not stretches.is_empty() {
      stretches[stretches.size - 1].last = number
    } else {
      is_intended = delay == 0 or (was_intended and delay == delay_before + frames_held)
      stretches.push(Slip { first: number, last: number, delay, is_intended })
    }

    frames_held = 0
  }

  stretches.filter(stretch => stretch.delay != 0)
}
