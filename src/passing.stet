// Says what a pass guarantees, and what has to pass, from the frames and the sheet alone. Only
// claims use this module, and it calls none of the code that matches frames or measures holds.

import ./frame { Frame }
import ./likeness { have_same_checksum }
import ./sheet { Cut, Hold, Retake, Sheet }

pub spec fn is_listed(frame: Frame, ranges: [sheet.Range]) -> Bool {
  any range in ranges { range.first <= frame.number <= range.last }
}

// The approved delivery with the cuts made. Its frames keep their numbers.
pub spec fn kept(approved: [Frame], cuts: [Cut]) -> [Frame] {
  approved.filter(frame => not is_listed(frame, cuts))
}

// Both can be read, and they have one size and format, but they aren't the same picture.
pub spec fn is_new_picture(approved: Frame, new: Frame) -> Bool {
  approved.content is :readable(a)
    and new.content is :readable(b)
    and a.shape == b.shape
    and a.checksum != b.checksum
}

// `revised` has just the kept frames, though those in a retake may have new pictures.
pub spec fn is_revision(revised: [Frame], kept: [Frame], retakes: [Retake]) -> Bool {
  revised.size == kept.size and every k, frame in kept {
    revised[k] == frame
      or (revised[k].number == frame.number
        and is_listed(frame, retakes)
        and is_new_picture(frame, revised[k]))
  }
}

// Each retake that covers a kept frame has a new picture for one.
pub spec fn misses_no_retake(revised: [Frame], kept: [Frame], retakes: [Retake]) -> Bool {
  revised.size == kept.size and every retake in retakes {
    if any frame in kept { retake.first <= frame.number <= retake.last } {
      any k, frame in kept {
        retake.first <= frame.number <= retake.last and is_new_picture(frame, revised[k])
      }
    }
  }
}

// Counts the numbers that are cut between two that aren't.
pub spec fn cut_between(cuts: [Cut], before: Int, after: Int) -> Int {
  cuts.sum(cut => if before < cut.first and cut.last < after {
    cut.last - cut.first + 1
  } else {
    0
  })
}

// The two deliveries have the same pictures in the same order, and all of them can be read.
pub spec fn are_same(approved: [Frame], new: [Frame]) -> Bool {
  approved.size == new.size and every i, frame in approved { have_same_checksum(frame, new[i]) }
}

// The two deliveries have the same frame numbers, apart from where they start.
pub spec fn have_same_timing(approved: [Frame], new: [Frame]) -> Bool {
  approved.size == new.size and every i, frame in approved {
    new[i].number - new[0].number == frame.number - approved[0].number
  }
}

pub spec fn is_unchanged(approved: [Frame], new: [Frame]) -> Bool {
  are_same(approved, new) and have_same_timing(approved, new)
}

// No cut or retake covers an approved frame.
pub spec fn edits_nothing(approved: [Frame], orders: Sheet) -> Bool {
  every frame in approved {
    not is_listed(frame, orders.cuts) and not is_listed(frame, orders.retakes)
  }
}

// The new delivery is the approved one with just the cuts made. Each frame comes forward by the
// cuts since the first kept one, which may have any number.
pub spec fn only_makes_cuts(approved: [Frame], new: [Frame], cuts: [Cut]) -> Bool {
  kept_frames = kept(approved, cuts)
  are_same(kept_frames, new) and every k, frame in kept_frames {
    new[k].number - new[0].number
      == frame.number
        - kept_frames[0].number
        - cut_between(cuts, kept_frames[0].number, frame.number)
  }
}

// Approved frame i plays unchanged at position `places[i]` of the new delivery. Each has a place of
// its own, and they keep their order. So no frame is dropped, swapped or corrupted.
pub spec fn plays_in_order(approved: [Frame], new: [Frame], places: [Size]) -> Bool {
  places.size == approved.size
    and (every i, j in places { j < new.size and have_same_checksum(approved[i], new[j]) })
    and every i, j in places {
      every earlier in 0..i { places[earlier] < j }
    }
}

// A hold's drawing is the first approved frame that it covers.
pub spec fn drawing(hold: Hold, approved: [Frame]) -> Int? {
  approved.find_where(frame => hold.first <= frame.number <= hold.last)
}

pub spec fn shows_drawing(frame: Frame, hold: Hold, approved: [Frame]) -> Bool {
  drawing(hold, approved) is some(i) and have_same_checksum(approved[i], frame)
}

// Approved frame i shows the hold's drawing again, after another drawing that the hold covers.
pub spec fn returns_at(i: Int, hold: Hold, approved: [Frame]) -> Bool {
  0 <= i < approved.size and shows_drawing(approved[i], hold, approved) and any k in 0..i {
    hold.first <= approved[k].number <= hold.last
      and approved[k].content is :readable(_)
      and not shows_drawing(approved[k], hold, approved)
  }
}

// A run is a stretch of exact copies. This counts the runs that end before the frame at `at`.
pub spec fn run_index(frames: [Frame], at: Int) -> Int {
  if at <= 0 or at >= frames.size { return 0 }
  run_index(frames, at - 1) + Int(not have_same_checksum(frames[at - 1], frames[at]))
}

// No drawing is cut in between the approved ones.
pub spec fn keeps_runs(approved: [Frame], new: [Frame], places: [Size]) -> Bool {
  every i, j in places { run_index(new, j) == run_index(approved, i) }
}

// The hold covers a frame of this run of the approved delivery.
pub spec fn covers_run(hold: Hold, wanted: Int, approved: [Frame]) -> Bool {
  any i, frame in approved {
    hold.first <= frame.number <= hold.last and run_index(approved, i) == wanted
  }
}

// This is the run that the hold starts in, and not a later one in which its drawing comes back.
pub spec fn starts_in_run(hold: Hold, wanted: Int, approved: [Frame]) -> Bool {
  drawing(hold, approved) is some(i) and run_index(approved, i) == wanted
}

// New frame j shows the hold's drawing, at a point of the shot that the hold covers.
pub spec fn belongs(j: Int, hold: Hold, approved: [Frame], new: [Frame]) -> Bool {
  new.get(j) is some(frame)
    and shows_drawing(frame, hold, approved)
    and covers_run(hold, run_index(new, j), approved)
}

// The frames from `start` up to `end` skip no number.
pub spec fn are_consecutive(frames: [Frame], start: Int, end: Int) -> Bool {
  0 <= start < end <= frames.size
    and every k in start + 1..end { frames[k].number == frames[k - 1].number + 1 }
}

// From `start`, the hold's drawing is on as many consecutive numbers as the sheet says.
pub spec fn fills(hold: Hold, start: Int, approved: [Frame], new: [Frame]) -> Bool {
  end = start + hold.last - hold.first + 1
  are_consecutive(new, start, end)
    and every k in start..end { shows_drawing(new[k], hold, approved) }
}

// The hold's drawing isn't on new frame k, unless that belongs to another hold on the sheet.
pub spec fn is_over(hold: Hold, k: Int, approved: [Frame], new: [Frame], holds: [Hold]) -> Bool {
  frame = new.get(k) else return true
  not shows_drawing(frame, hold, approved)
    or any other in holds { other != hold and belongs(k, other, approved, new) }
}

// New frame j is part of a run of the hold's drawing that's just as long as the sheet says.
pub spec fn is_timed(hold: Hold, j: Int, approved: [Frame], new: [Frame], holds: [Hold]) -> Bool {
  length = hold.last - hold.first + 1
  any start in 0..=j {
    j < start + length
      and fills(hold, start, approved, new)
      and is_over(hold, start - 1, approved, new, holds)
      and is_over(hold, start + length, approved, new, holds)
  }
}

// The new delivery is the approved one, apart from holds that are lengthened as the sheet says.
pub spec fn is_faithful(approved: [Frame], new: [Frame], holds: [Hold], places: [Size]) -> Bool {
  plays_in_order(approved, new, places)
    and keeps_runs(approved, new, places)
    and every j in 0..new.size {
      places.has(j) or any hold in holds {
        belongs(j, hold, approved, new)
          and starts_in_run(hold, run_index(new, j), approved)
          and is_timed(hold, j, approved, new, holds)
      }
    }
}

// Returns the position of the first frame in this frame's run.
pub spec fn run_start(frames: [Frame], at: Int) -> Int {
  claim run_index(frames, result) == run_index(frames, at)

  is_copy = 0 < at < frames.size and have_same_checksum(frames[at - 1], frames[at])
  if is_copy { run_start(frames, at - 1) } else { at }
}

// Counts the numbers from this frame's, with or without files, unless they're cut. They end just
// before the first frame that doesn't look like the one before it, or at the last file.
pub spec fn still_length(frames: [Frame], at: Int, cuts: [Cut]) -> Int {
  decreases frames.size - at

  frame = frames.get(at) else return 0
  next = frames.get(at + 1) else return 1
  has_moved = likeness.of_frames(frame, next) is :different
  own = next.number - frame.number - cut_between(cuts, frame.number, next.number)
  own + if has_moved { 0 } else { still_length(frames, at + 1, cuts) }
}

// The hold's drawing is in the approved run that begins at `start`.
pub spec fn is_on_run(hold: Hold, start: Int, approved: [Frame]) -> Bool {
  drawing(hold, approved) is some(i) and run_start(approved, i) == start
}

// The hold lies inside another, whose drawing is in the same run.
pub spec fn is_inner(hold: Hold, holds: [Hold], approved: [Frame]) -> Bool {
  drawing(hold, approved) is some(i) and any outer in holds {
    outer != hold
      and outer.first <= hold.first
      and hold.last <= outer.last
      and is_on_run(outer, run_start(approved, i), approved)
  }
}

// Counts the numbers from one hold's first to another's last, less the cuts that lie between holds.
pub spec fn asked_length(first: Int, last: Int, orders: Sheet) -> Int {
  last - first + 1 - orders.cuts.sum(cut => {
    is_in_hold = any hold in orders.holds { first <= hold.first <= cut.first <= hold.last }
    if first < cut.first and cut.last < last and not is_in_hold {
      cut.last - cut.first + 1
    } else {
      0
    }
  })
}

// Between them, the holds on the run that begins at `start` ask for more than was approved.
pub spec fn is_short(start: Int, approved: [Frame], orders: Sheet) -> Bool {
  any opening in orders.holds {
    is_on_run(opening, start, approved) and any closing in orders.holds {
      is_on_run(closing, start, approved)
        and (every hold in orders.holds {
          if is_on_run(hold, start, approved) {
            opening.first <= hold.first and hold.last <= closing.last
          }
        })
        and still_length(approved, start, orders.cuts)
          < asked_length(opening.first, closing.last, orders)
    }
  }
}

pub spec fn has_short_run(approved: [Frame], orders: Sheet) -> Bool {
  any start in 0..approved.size { is_short(start, approved, orders) }
}

// For each kept run that's short of what the sheet asks, the new delivery adds a frame to the
// drawing of a hold on that run.
pub spec fn misses_no_hold(
  revised: [Frame],
  kept: [Frame],
  new: [Frame],
  orders: Sheet,
  places: [Size],
) -> Bool {
  every start in 0..kept.size {
    if is_short(start, kept, orders) {
      any hold in orders.holds {
        is_on_run(hold, start, kept) and any j in 0..new.size {
          not places.has(j) and starts_in_run(hold, run_index(new, j), revised)
        }
      }
    }
  }
}

// Kept frame k is one that the hold covers, in its drawing's run.
pub spec fn is_held(k: Int, hold: Hold, kept: [Frame]) -> Bool {
  kept.get(k) is some(frame)
    and hold.first <= frame.number <= hold.last
    and is_on_run(hold, run_start(kept, k), kept)
}

// The frames that a hold keeps still have one picture between them, whatever is retaken.
pub spec fn breaks_no_hold(revised: [Frame], kept: [Frame], holds: [Hold]) -> Bool {
  every hold in holds {
    every k, frame in revised {
      every at, other in revised {
        if is_held(k, hold, kept) and is_held(at, hold, kept) { have_same_checksum(frame, other) }
      }
    }
  }
}

// The new delivery has the kept frames, with new pictures only in retakes, and nothing else but
// right holds. It leaves out no hold and no retake, and breaks no hold.
pub spec fn follows_sheet(
  approved: [Frame],
  new: [Frame],
  orders: Sheet,
  revised: [Frame],
  places: [Size],
) -> Bool {
  kept_frames = kept(approved, orders.cuts)
  is_revision(revised, kept_frames, orders.retakes)
    and is_faithful(revised, new, orders.holds, places)
    and misses_no_hold(revised, kept_frames, new, orders, places)
    and breaks_no_hold(revised, kept_frames, orders.holds)
    and misses_no_retake(revised, kept_frames, orders.retakes)
}

pub spec fn is_as_ordered(approved: [Frame], new: [Frame], orders: Sheet) -> Bool {
  any revised: List<Frame> {
    any places: List<Size> { follows_sheet(approved, new, orders, revised, places) }
  }
}

// Approved frame i is in the run that the hold starts in. Any other hold that covers it starts
// earlier, and is of another drawing.
pub spec fn owns(hold: Hold, i: Int, approved: [Frame], holds: [Hold]) -> Bool {
  frame = approved.get(i) else return false
  hold.first <= frame.number <= hold.last
    and shows_drawing(frame, hold, approved)
    and not returns_at(i, hold, approved)
    and every other in holds {
      other == hold
        or not (other.first <= frame.number <= other.last)
        or (other.first < hold.first and not shows_drawing(frame, other, approved))
    }
}

// From `start`, the hold is on screen just as the sheet says, and nothing makes that hard to tell:
// the frames on either side look different, and no other hold is of the same drawing.
pub spec fn is_right_run(
  hold: Hold,
  start: Int,
  approved: [Frame],
  new: [Frame],
  holds: [Hold],
) -> Bool {
  end = start + hold.last - hold.first + 1
  holds.has(hold)
    and fills(hold, start, approved, new)
    and (start == 0 or likeness.of_frames(new[start - 1], new[start]) is :different)
    and (end == new.size or likeness.of_frames(new[end - 1], new[end]) is :different)
    and every other in holds {
      other == hold or not shows_drawing(new[start], other, approved)
    }
}
