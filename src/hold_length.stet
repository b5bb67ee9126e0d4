// Measures how long each hold's drawing stays on screen in the new delivery.

import ./drawings { drawing_of }
import ./frame { Frame, numbers_rise }
import ./frame_number { FrameNumber }
import ./hold_frames
import ./likeness
import ./matching { Matching }
import ./pairing { Pairing }
import ./passing { run_index }
import ./sheet { Hold }
import ./surplus { Surplus }

// The approved frames are all there, and each added frame is an exact copy of a hold's drawing.
pub spec fn only_adds_copies(
  frames: Pairing,
  matches: Matching,
  reasons: [Surplus?],
  holds: [Hold?],
) -> Bool {
  matches.is_faithful(frames)
    and reasons.size == frames.new.size
    and every j, found in matches.of_new {
      found is not none
        or (reasons[j] is some(:held(held))
          and holds.has(held.hold)
          and passing.shows_drawing(frames.new[j], held.hold, frames.approved))
    }
}

// A frame only counts toward a hold whose drawing it shows.
pub spec fn counts_copies(counted: [Hold?], frames: Pairing, holds: [Hold?]) -> Bool {
  counted.size == frames.new.size and every j, toward in counted {
    if toward is some(hold) {
      holds.has(hold) and passing.shows_drawing(frames.new[j], hold, frames.approved)
    }
  }
}

// If a frame counts toward a hold, an exact copy beside it counts toward one too.
pub spec fn leaves_no_copy(counted: [Hold?], new: [Frame]) -> Bool {
  counted.size == new.size and every j in 1..new.size {
    if likeness.have_same_checksum(new[j - 1], new[j]) {
      (counted[j - 1] is none) == (counted[j] is none)
    }
  }
}

// Each matched frame has kept its run, and each held one is in a run that its hold covers.
pub spec fn starts_in_place(frames: Pairing, matches: Matching, reasons: [Surplus?]) -> Bool {
  reasons.size == matches.of_new.size and every j, found in matches.of_new {
    if found is some(m) {
      run_index(frames.new, j) == run_index(frames.approved, m.approved)
    } else {
      reasons[j] is some(:held(held))
        and passing.covers_run(held.hold, run_index(frames.new, j), frames.approved)
    }
  }
}

// A held frame counts toward its hold, as does an exact match of a frame with the hold's drawing.
// The rest is only said of a delivery that could pass.
pub spec fn are_counted(
  counted: [Hold?],
  frames: Pairing,
  matches: Matching,
  reasons: [Surplus?],
  holds: [Hold?],
) -> Bool {
  matches.is_of(frames)
    and holds.size == frames.approved.size
    and counted.size == reasons.size == frames.new.size
    and (every j, reason in reasons {
      if matches.of_new[j] is none and reason is some(:held(held)) { counted[j] == held.hold }
    })
    and (every j, found in matches.of_new {
      if found is some(m)
          and holds[m.approved] is some(hold)
          and likeness.have_same_checksum(frames.approved[m.approved], frames.new[j])
          and passing.shows_drawing(frames.new[j], hold, frames.approved) {
        counted[j] == hold
      }
    })
    and if only_adds_copies(frames, matches, reasons, holds) {
      is_placed = starts_in_place(frames, matches, reasons)
        and hold_frames.are_in_place(holds, frames.approved, frames.approved)
      counts_copies(counted, frames, holds)
        and leaves_no_copy(counted, frames.new)
        and (not is_placed or hold_frames.are_in_place(counted, frames.new, frames.approved))
    } else {
      true
    }
}

// Returns the hold whose length each new frame counts toward. `holds` has each approved frame's.
pub fn holds_in_new(
  frames: Pairing,
  matches: Matching,
  reasons: [Surplus?],
  holds: [Hold?],
) -> List<Hold?> {
  proved require hold_frames.are_holds_of(holds, frames.approved)
  proved require matches.is_of(frames), reasons.size == frames.new.size
  claim are_counted(result, frames, matches, reasons, holds)

  spec is_clean = only_adds_copies(frames, matches, reasons, holds)
  spec is_placed = is_clean
    and starts_in_place(frames, matches, reasons)
    and hold_frames.are_in_place(holds, frames.approved, frames.approved)
  var found: List<Hold?> = List.filled_by(reasons.size, j => {
    if matches.of_new[j] is some(m) { return hold_of_match(frames, holds, m.approved, j) }
    if reasons[j] is some(:held(held)) { held.hold } else { none }
  })

  // A copy of the drawing counts too if a drop or a move leaves it beside the hold.
  spec own = found
  prove if is_clean {
    every i, frame in frames.approved {
      matches.of_approved[i] is not none and frame.content is :readable(_)
    }
  }

  for j in 1..found.size {
    invariant keeps(own, found)
    invariant if is_placed { hold_frames.are_in_place(found, frames.new, frames.approved) }
    invariant if is_clean { counts_copies(found, frames, holds) }
    invariant if is_clean {
      every k in 1..min(j, found.size) {
        if likeness.have_same_checksum(frames.new[k - 1], frames.new[k])
            and found[k - 1] is not none {
          found[k] is not none
        }
      }
    }

    if found[j] is none and joins(found[j - 1], frames, matches, j) { found[j] = found[j - 1] }
  }

  for j in reverse 1..found.size {
    invariant keeps(own, found)
    invariant if is_placed { hold_frames.are_in_place(found, frames.new, frames.approved) }
    invariant if is_clean { counts_copies(found, frames, holds) }
    invariant if is_clean {
      every k in 1..found.size {
        if likeness.have_same_checksum(frames.new[k - 1], frames.new[k])
            and found[k - 1] is not none {
          found[k] is not none
        }
      }
    }

    invariant if is_clean {
      every k in max(j, 1)..found.size {
        if likeness.have_same_checksum(frames.new[k - 1], frames.new[k]) and found[k] is not none {
          found[k - 1] is not none
        }
      }
    }

    if found[j - 1] is none and joins(found[j], frames, matches, j - 1) { found[j - 1] = found[j] }
  }

  found
}

spec fn keeps(before: [Hold?], after: [Hold?]) -> Bool {
  before.size == after.size and every j, hold in before { hold is none or after[j] == hold }
}

// Whether new frame j is matched with an exact copy of the hold's drawing.
fn joins(hold: Hold?, frames: Pairing, matches: Matching, j: Size) -> Bool {
  matches.of_new[j] is some(m)
    and drawings.is_hold_of(hold, frames.approved, frames.approved[m.approved])
}

fn hold_of_match(frames: Pairing, holds: [Hold?], i: Size, j: Size) -> Hold? {
  proved require hold_frames.are_holds_of(holds, frames.approved), j < frames.new.size
  claim result is none or result == holds[i]
  claim if result is some(hold) and likeness.have_same_checksum(frames.approved[i], frames.new[j]) {
    passing.shows_drawing(frames.new[j], hold, frames.approved)
      or any frame in frames.approved { frame.content is :damaged(_) }
  }

  hold = try holds[i]
  drawing = drawing_of(hold, frames.approved)
  shows_another = drawings.is_another_drawing(frames.approved[drawing], frames.approved[i])
    or frames.copies_another_drawing(drawing, j)
  if shows_another { none } else { hold }
}

// The stretch of new frames for which a drawing stays on screen within one hold.
pub data ScreenTime { frame_count: Size, first_skipped: FrameNumber?, is_cut_off: Bool }

pub type Timing = as_listed | wrong_count(Size) | skips(FrameNumber) | cut_off

pub fn ScreenTime.timing(self, hold: Hold) -> Timing {
  if @frame_count != hold.length() { return :wrong_count(@frame_count) }
  if @first_skipped is some(number) { return :skips(number) }
  if @is_cut_off { :cut_off } else { :as_listed }
}

// Frame k looks like the one before it, and counts toward the same hold.
pub spec fn continues(new: [Frame], holds: [Hold?], k: Int) -> Bool {
  0 < k < min(new.size, holds.size)
    and holds[k] == holds[k - 1]
    and likeness.of_frames(new[k - 1], new[k]) is not :different
}

// `time` is the true measure of a whole stretch of frames, which begins at `start`.
pub spec fn measures(time: ScreenTime, start: Int, new: [Frame], holds: [Hold?]) -> Bool {
  end = start + time.frame_count
  0 <= start < end <= new.size
    and not continues(new, holds, start)
    and (every k in start + 1..end { continues(new, holds, k) })
    and not continues(new, holds, end)
    and (time.first_skipped is none) == passing.are_consecutive(new, start, end)
}

pub spec fn is_time_of(
  time: ScreenTime,
  j: Int,
  new: [Frame],
  holds: [Hold?],
  matches: Matching,
) -> Bool {
  0 <= j < holds.size
    and (holds[j] is none or time.is_cut_off == not is_joined(j, holds, matches))
    and any start in 0..=j {
      j < start + time.frame_count and measures(time, start, new, holds)
    }
}

// Returns the screen time that each new frame is part of. `holds` has each new frame's hold.
pub fn screen_times(new: [Frame], holds: [Hold?], matches: Matching) -> List<ScreenTime> {
  proved require numbers_rise(new), holds.size == new.size, matches.of_new.size == new.size
  claim result.size == new.size
  claim every j, time in result { is_time_of(time, j, new, holds, matches) }

  cut_off = cut_off_frames(holds, matches)
  var times = List<ScreenTime>()
  for end in 1..new.size + 1 {
    invariant times.size < end and not continues(new, holds, times.size)
    invariant every k in times.size + 1..end { continues(new, holds, k) }

    stays = end < new.size
      and holds[end] == holds[end - 1]
      and likeness.of_frames(new[end - 1], new[end]) is not :different
    if stays { continue }

    prove every k in times.size..end {
      holds[k] == holds[times.size]
        and is_joined(k, holds, matches) == is_joined(times.size, holds, matches)
    }

    stretch = new[times.size..end]
    times.grow_to(end, ScreenTime {
      frame_count: stretch.size,
      first_skipped: first_skipped(stretch),
      is_cut_off: cut_off[end - 1],
    })
  }

  times
}

fn first_skipped(stretch: [Frame]) -> FrameNumber? {
  claim (result is none)
    == every at in 1..stretch.size { stretch[at].number <= stretch[at - 1].number + 1 }

  for at in 1..stretch.size {
    next = stretch[at - 1].number + 1
    if stretch[at].number > next { return next }
  }

  none
}

// Frame k parts a hold's frames if it's matched or held, and doesn't count toward that hold. Any
// other frame is a fault by itself.
pub spec fn parts(k: Int, hold: Hold?, holds: [Hold?], matches: Matching) -> Bool {
  0 <= k < min(holds.size, matches.of_new.size)
    and holds[k] != hold
    and (holds[k] is not none or matches.of_new[k] is not none)
}

// Nothing parts new frame j from some matched frame of its hold.
pub spec fn is_joined(j: Int, holds: [Hold?], matches: Matching) -> Bool {
  0 <= j < holds.size and any k, found in matches.of_new {
    found is not none
      and every at in min(j, k)..=max(j, k) { not parts(at, holds[j], holds, matches) }
  }
}

// Says of each frame in a hold whether another drawing parts it from that hold's matched frames.
fn cut_off_frames(holds: [Hold?], matches: Matching) -> List<Bool> {
  proved require holds.size == matches.of_new.size
  claim result.size == holds.size
  claim every j, is_cut_off in result {
    holds[j] is none or is_cut_off == not is_joined(j, holds, matches)
  }

  var found = List<Bool>(), current: Hold? = none, anchor: Size? = none
  for j, hold in holds {
    invariant found.size == 0 or (found.size < j and holds[found.size] == current)
    invariant every k in found.size..j { not parts(k, current, holds, matches) }
    invariant every k in 0..found.size {
      matches.of_new[k] is none or any at in k..found.size { parts(at, current, holds, matches) }
    }

    invariant found.size == 0 or current is not none or anchor is not none
    invariant if anchor is some(k) {
      found.size <= k < j and matches.of_new[k] is not none
    } else {
      every k in found.size..j { matches.of_new[k] is none }
    }

    // The flags are final up to the current stretch, whose latest matched frame is `anchor`.
    invariant every k, is_cut_off in found {
      holds[k] is none or is_cut_off == not is_joined(k, holds, matches)
    }

    is_matched = matches.of_new[j] is not none
    if hold != current and (is_matched or hold is not none) {
      found.grow_to(j, anchor is none)
      (current, anchor) = (hold, none)
    }

    if is_matched { anchor = j }
  }

  found.grow_to(holds.size, anchor is none)
  found
}
