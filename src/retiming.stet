// Pairs the runs of a new delivery with the approved frames that they stand for, where its timing
// has only changed by drawings that stay longer. clues.stet says when each way is tried.

import ./frame { Frame }
import ./likeness
import ./pairing { Pairing }
import ./runs
import ./span { Span }

// Says which approved frames each new run stands for. The two sides of a pair share a number, and
// these lists give each frame that number, if it's known.
pub data PairedRuns {
  approved: List<Size?>,
  new: List<Size?>,
  changed_holds: Set<Size> = Set(),  // These pairs are longer, and have a new picture.
}

// Pairs each approved run with its exact copies. Returns none unless the same drawings play in
// order, none for fewer frames and some for more.
pub fn PairedRuns.of_copies(approved: [Frame], new: [Frame]) -> PairedRuns? {
  if new.size <= approved.size { return none }
  (before, after) = (runs.in_order(approved), runs.in_order(new))
  if before.size != after.size { return none }

  var paired = PairedRuns { approved: [], new: [] }
  for at, run in before {
    is_same_drawing = likeness.are_copies(approved[run.start], new[after[at].start])
    if not is_same_drawing or after[at].size() < run.size() { return none }
    paired.approved.grow_by(run.size(), at)
    paired.new.grow_by(after[at].size(), at)
  }

  paired
}

// Pairs the runs of a delivery that has changed or damaged pictures, by counting off the whole
// shot. `held` has the approved positions of the holds' drawings.
pub fn PairedRuns.of_changed(frames: Pairing, held: Set<Size>) -> PairedRuns? {
  claim result is none or frames.new.size > frames.approved.size

  count_off(
    frames,
    held,
    Span { start: 0, end: frames.approved.size },
    Span { start: 0, end: frames.new.size },
  )
}

// Counts off each stretch from one landmark to the next by itself. Where that fails, the stretch's
// frames are left unpaired.
pub fn PairedRuns.of_stretches(frames: Pairing, held: Set<Size>) -> PairedRuns {
  (approved, new) = (frames.approved, frames.new)
  var paired = PairedRuns {
    approved: List.filled(approved.size, none),
    new: List.filled(new.size, none),
  }

  var i: Size = 0, j: Size = 0
  for (next_i, next_j) in landmarks(approved, new) + [(approved.size, new.size)] {
    (before, after) = (Span { start: i, end: next_i }, Span { start: j, end: next_j })
    if i < next_i and count_off(frames, held, before, after) is some(own) {
      for at, pair in own.approved { paired.approved[i + at] = pair.map(k => j + k) }
      for at, pair in own.new { paired.new[j + at] = pair.map(k => j + k) }
      for pair in own.changed_holds { paired.changed_holds.add(j + pair) }
    }

    (i, j) = (next_i, next_j)
  }

  paired
}

// Gives each run of the new frames in `after` the next approved frames in `before` that it may
// show. Damage can split a drawing's run, so several may share out its frames. The result counts
// from the spans' starts. It's none unless `after` is longer, some picture is new, and each run
// that's longer has a hold.
fn count_off(frames: Pairing, held: Set<Size>, before: Span, after: Span) -> PairedRuns? {
  if after.size() <= before.size() { return none }

  (approved, new) = (frames.approved, frames.new)
  var paired = PairedRuns { approved: [], new: [] }, has_new_picture = false
  for at, run in runs.in_order(new[after.start..after.end]) {
    (start, j) = (before.start + paired.approved.size, after.start + run.start)
    var taken = 0, has_hold = false, is_changed = false
    for i in start..min(start + run.size(), before.end) {
      is_copy = likeness.are_copies(approved[i], new[j])
      if i > start and not likeness.are_copies(approved[start], approved[i]) { break }
      if not is_copy and not frames.may_show(i, j) { break }

      taken += 1
      is_changed = is_changed or not is_copy
      has_hold = has_hold or held.has(i)
    }

    is_longer = taken < run.size()
    if is_longer and not has_hold { return none }
    if is_longer and is_changed { paired.changed_holds.add(at) }
    has_new_picture = has_new_picture or is_changed
    paired.approved.grow_by(taken, at)
    paired.new.grow_by(run.size(), at)
  }

  if has_new_picture and paired.approved.size == before.size() { paired } else { none }
}

// A landmark is a drawing that has just one run in each delivery, and has lost no frame. This gives
// the two positions at which each starts, in the new delivery's order.
fn landmarks(approved: [Frame], new: [Frame]) -> List<(Size, Size)> {
  before = only_runs(approved)
  only_runs(new).filter_map((checksum, after) => {
    (some(some(was)), some(run)) = (before.get(checksum), after) else return none
    if run.size() >= was.size() { (was.start, run.start) } else { none }
  })
}

// Gives each drawing's run, unless it has several.
fn only_runs(frames: [Frame]) -> Map<u64, Span?> {
  var found = Map<u64, Span?>()
  for run in runs.in_order(frames) {
    checksum = frames[run.start].checksum() else continue
    found[checksum] = if found.has(checksum) { none } else { run }
  }

  found
}

// Whether new frame j is paired with something other than approved frame i. Outside a hold, a
// changed frame goes by its picture instead, so that a drop in a retake is found.
pub fn PairedRuns.separates(self, frames: Pairing, i: Size, j: Size) -> Bool {
  pair = @new[j] else return false
  (frames.is_copy(j) or @changed_holds.has(pair)) and not @can_match(i, j)
}

// A frame belongs with its own run. The run's first frames belong together, so that a drawing
// which starts early is a slip, even if it's still on screen at its approved number.
pub fn PairedRuns.can_match(self, i: Size, j: Size) -> Bool {
  @approved[i] == @new[j] and starts_run(@approved, i) == starts_run(@new, j)
}

fn starts_run(pairs: [Size?], at: Size) -> Bool { at == 0 or pairs[at - 1] != pairs[at] }
