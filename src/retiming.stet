// Recognizes a new delivery that's the approved one, with some drawings staying on screen longer.

import ./frame { Frame }
import ./likeness
import ./runs
import ./span { Span }

// Says which approved frames each new run stands for. The two sides of a pair share a number, and
// these lists give each frame that number, if it's known.
pub data PairedRuns {
  approved: List<Size?>,
  new: List<Size?>,
  changed_holds: Set<Size> = Set(),  // These pairs are longer, and have a new picture.
}

// Returns none unless the same drawings play in order, none for fewer frames and some for more.
pub fn PairedRuns.of(approved: [Frame], new: [Frame]) -> PairedRuns? {
  if new.size <= approved.size { return none }
  (before, after) = (runs.in_order(approved), runs.in_order(new))
  if before.size != after.size { return none }

  var paired = PairedRuns { approved: [], new: [] }
  for at, run in before {
    is_same_drawing = likeness.are_copies(approved[run.start], new[after[at].start])
    if not is_same_drawing or after[at].size() < run.size() { return none }
    paired.approved.grow_by(run.size(), at)
    paired.new.grow_by(after[at].size(), at)
  }

  paired
}

// The same, where drawings may also be changed or damaged, which can split a run into several.
// `may_change` takes an approved and a new position, and `starts_hold` an approved one.
// Returns none unless some picture is new, and each run that's longer has a hold.
pub fn PairedRuns.of_changed(
  approved: [Frame],
  new: [Frame],
  starts_hold: fn(Size) -> Bool,
  may_change: fn(Size, Size) -> Bool,
) -> PairedRuns? {
  claim result is none or new.size > approved.size

  if new.size <= approved.size { return none }

  var paired = PairedRuns { approved: [], new: [] }, has_new_picture = false
  for at, run in runs.in_order(new) {
    start = paired.approved.size
    var has_hold = false, is_changed = false
    for i in start..min(start + run.size(), approved.size) {
      is_copy = likeness.are_copies(approved[i], new[run.start])
      if i > start and not likeness.are_copies(approved[start], approved[i]) { break }
      if not is_copy and not may_change(i, run.start) { break }

      paired.approved.push(at)
      is_changed = is_changed or not is_copy
      has_hold = has_hold or starts_hold(i)
    }

    is_longer = paired.approved.size - start < run.size()
    if is_longer and not has_hold { return none }
    if is_longer and is_changed { paired.changed_holds.add(at) }
    has_new_picture = has_new_picture or is_changed
    paired.new.grow_by(run.size(), at)
  }

  if has_new_picture and paired.approved.size == approved.size { paired } else { none }
}

// The same for each stretch from one landmark to the next, so that a drop or a repeat only leaves
// its own stretch unknown.
pub fn PairedRuns.of_stretches(
  approved: [Frame],
  new: [Frame],
  starts_hold: fn(Size) -> Bool,
  may_change: fn(Size, Size) -> Bool,
) -> PairedRuns {
  var paired = PairedRuns {
    approved: List.filled(approved.size, none),
    new: List.filled(new.size, none),
  }

  var i: Size = 0, j: Size = 0
  for (next_i, next_j) in landmarks(approved, new) + [(approved.size, new.size)] {
    if i < next_i
        and PairedRuns.of_changed(
          approved[i..next_i],
          new[j..next_j],
          at => starts_hold(i + at),
          (a, b) => may_change(i + a, j + b),
        ) is some(own) {
      for at, pair in own.approved { paired.approved[i + at] = pair.map(k => j + k) }
      for at, pair in own.new { paired.new[j + at] = pair.map(k => j + k) }
      for pair in own.changed_holds { paired.changed_holds.add(j + pair) }
    }

    (i, j) = (next_i, next_j)
  }

  paired
}

// A landmark is a drawing that has just one run in each delivery, and has lost no frame. This gives
// the two positions at which each starts, in the new delivery's order.
fn landmarks(approved: [Frame], new: [Frame]) -> List<(Size, Size)> {
  before = only_runs(approved)
  only_runs(new).filter_map((checksum, after) => {
    (some(some(was)), some(run)) = (before.get(checksum), after) else return none
    if run.size() >= was.size() { (was.start, run.start) } else { none }
  })
}

// Gives each drawing's run, unless it has several.
fn only_runs(frames: [Frame]) -> Map<u64, Span?> {
  var found = Map<u64, Span?>()
  for run in runs.in_order(frames) {
    checksum = frames[run.start].checksum() else continue
    found[checksum] = if found.has(checksum) { none } else { run }
  }

  found
}

// A frame belongs with its own run. The run's first frames belong together, so that a drawing
// which starts early is a slip, even if it's still on screen at its approved number.
pub fn PairedRuns.can_match(self, i: Size, j: Size) -> Bool {
  @approved[i] == @new[j] and starts_run(@approved, i) == starts_run(@new, j)
}

fn starts_run(pairs: [Size?], at: Size) -> Bool { at == 0 or pairs[at - 1] != pairs[at] }
