// What the frame numbers say by themselves. Frames are matched by their pictures, but only the
// numbers can tell which frame of a hold is missing.

import ./alignment { Slots }

spec fn rise(numbers: [Int]) -> Bool {
  every at, later in numbers {
    every earlier in 0..at { numbers[earlier] < later }
  }
}

// Guesses what was added to every number, as when a shot is delivered from 1001 and not from 1. A
// delivery that only lacks its first files isn't renumbered, since no more numbers would agree.
pub fn shift(approved: [Int], new: [Int]) -> Int {
  spec is_renumbered = rise(approved)
    and rise(new)
    and approved.size == new.size
    and every i, number in approved { new[i] - new[0] == number - approved[0] }
  claim if is_renumbered {
    every i, number in approved { new[i] == number + result }
  }

  if approved.is_empty() or new.is_empty() { return 0 }
  candidate = new[0] - approved[0]
  (as_is, shifted) = (missing(approved, new, 0), missing(approved, new, candidate))

  prove if is_renumbered and candidate < 0 {
    new[new.size - 1] < approved[new.size - 1] and as_is[new.size - 1] is not none
  }

  missing_count = as_is.count(slot => slot is not none)
  shifted_missing_count = shifted.count(slot => slot is not none)
  if shifted_missing_count < missing_count { candidate } else { 0 }
}

// Numbers past the other delivery's end get no slot, and nor do new ones before the approved start.
// They only show that the length has changed, wherever that happened. `added` is the shift.
pub fn slots(approved: [Int], new: [Int], added: Int) -> Slots {
  Slots {
    approved: only_between(first_of_each_gap(missing(approved, new, added)), 0, new.size),
    new: only_between(first_of_each_gap(missing(new, approved, -added)), 1, approved.size),
  }
}

// A hold may have delayed the approved frames from position `first` on. On twos, that can put them
// all on numbers that the other delivery lacks. So there, a frame is only missing where the new
// numbers take a longer step than the approved ones, and only added where the two steps differ.
pub fn allow_for_delay(take found: Slots, approved: [Int], new: [Int], first: Size) -> Slots {
  require first >= 1
  claim result.approved.size == (old found).approved.size, result.new.size == (old found).new.size

  for i in first..found.approved.size {
    if found.approved[i] is some(j) and j > 0 and step_to(new, j) <= step_to(approved, i) {
      found.approved[i] = none
    }
  }

  for j in 1..found.new.size {
    if found.new[j] is some(i) and i >= first and step_to(new, j) == step_to(approved, i) {
      found.new[j] = none
    }
  }

  found
}

fn step_to(numbers: [Int], at: Int) -> Int { numbers[at] - numbers[at - 1] }

fn only_between(slots: [Size?], start: Size, end: Size) -> List<Size?> {
  slots.map(slot => if slot is some(at) and start <= at < end { slot } else { none })
}

// A slot makes a gap cheaper. If every frame of a long gap had one, that would outweigh the
// pictures, and pull a long hold or cut to wherever numbers are missing.
fn first_of_each_gap(slots: [Size?]) -> List<Size?> {
  List.filled_by(slots.size, at => if at > 0 and slots[at - 1] == slots[at] {
    none
  } else {
    slots[at]
  })
}

// For each number that isn't among the others once `added` is added, gives where it would go.
fn missing(numbers: [Int], others: [Int], added: Int) -> List<Size?> {
  claim result.size == numbers.size
  claim if rise(others) {
    every i, number in numbers {
      (result[i] is none) == any other in others { other == number + added }
    }
  }

  numbers.map(number => {
    at = others.partition_point(other => other < number + added)
    if others.get(at) == number + added { none } else { Size(at) }
  })
}
