// What the frame numbers say by themselves. Frames are matched by their pictures, but only the
// numbers can tell which frame of a hold is missing.

import ./alignment { Slots }
import ./frame { Frame, numbers_rise }
import ./passing

// Guesses what was added to every number, as when a shot is delivered from 1001 and not from 1. A
// delivery that only lacks its first files isn't renumbered, since no more numbers would agree.
pub fn shift(approved: [Frame], new: [Frame]) -> Int {
  spec is_renumbered =
    numbers_rise(approved) and numbers_rise(new) and passing.have_same_timing(approved, new)
  claim if is_renumbered {
    every i, frame in approved { new[i].number == frame.number + result }
  }

  if approved.is_empty() or new.is_empty() { return 0 }
  candidate = new[0].number - approved[0].number
  (as_is, shifted) = (missing(approved, new, 0), missing(approved, new, candidate))

  prove if is_renumbered and candidate < 0 {
    new[new.size - 1].number < approved[new.size - 1].number and as_is[new.size - 1] is not none
  }

  missing_count = as_is.count(slot => slot is not none)
  shifted_missing_count = shifted.count(slot => slot is not none)
  if shifted_missing_count < missing_count { candidate } else { 0 }
}

// Numbers past the other delivery's end get no slot, and nor do new ones before the approved start.
// They only show that the length has changed, wherever that happened. `added` is the shift.
pub fn slots(approved: [Frame], new: [Frame], added: Int) -> Slots {
  Slots {
    approved: only_between(first_of_each_gap(missing(approved, new, added)), 0, new.size),
    new: only_between(first_of_each_gap(missing(new, approved, -added)), 1, approved.size),
  }
}

fn only_between(slots: [Size?], start: Size, end: Size) -> List<Size?> {
  slots.map(slot => if slot is some(at) and start <= at < end { slot } else { none })
}

// A slot makes a gap cheaper. If every frame of a long gap had one, that would outweigh the
// pictures, and pull a long hold or cut to wherever numbers are missing.
fn first_of_each_gap(slots: [Size?]) -> List<Size?> {
  List.filled_by(slots.size, at => if at > 0 and slots[at - 1] == slots[at] {
    none
  } else {
    slots[at]
  })
}

// For each frame whose number plus `added` isn't among the others, gives where it would go.
fn missing(frames: [Frame], others: [Frame], added: Int) -> List<Size?> {
  claim result.size == frames.size
  claim if numbers_rise(others) {
    every i, frame in frames {
      (result[i] is none) == any other in others { other.number == frame.number + added }
    }
  }

  frames.map(frame => {
    at = others.partition_point(other => other.number < frame.number + added)
    if others.get(at)?.number == frame.number + added { none } else { Size(at) }
  })
}
