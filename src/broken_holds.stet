// Finds the holds whose picture stayed in the approved delivery, and changes in the new one.

import ./continuity { Entry, Pair }
import ./frame { Frame, numbers_rise }
import ./frame_number { FrameNumber }
import ./hold_runs
import ./passing
import ./runs
import ./sheet { Hold }
import ./span { Span }

// `changes_at` is the number of the first new frame that differs.
pub data BrokenHold { hold: Hold, changes_at: FrameNumber }

// The pair's approved frame is among those that the hold covers in its drawing's run.
pub spec fn is_in_hold(pair: Pair, hold: Hold, approved: [Frame], kept: [Frame]) -> Bool {
  approved.get(pair.approved) is some(frame) and hold_runs.is_still_at(frame.number, hold, kept)
}

pub spec fn keeps_picture(
  hold: Hold,
  entries: [Entry],
  approved: [Frame],
  new: [Frame],
  kept: [Frame],
) -> Bool {
  every first in entries {
    every second in entries {
      if first.passing_pair() is some(a)
          and second.passing_pair() is some(b)
          and is_in_hold(a, hold, approved, kept)
          and is_in_hold(b, hold, approved, kept) {
        max(a.new, b.new) < new.size and new[a.new].checksum() == new[b.new].checksum()
      }
    }
  }
}

// A frame that reads just `identical` or `retaken`, with its number in each delivery.
data Played { approved: FrameNumber, new: FrameNumber, checksum: u64? }

// `kept` is the approved delivery with the cuts made. The result is in frame order.
pub fn find(
  entries: [Entry],
  approved: [Frame],
  new: [Frame],
  kept: [Frame],
  holds: [Hold],
) -> List<BrokenHold> {
  proved require numbers_rise(kept)
  claim result.is_empty()
    == every hold in holds { keeps_picture(hold, entries, approved, new, kept) }

  played = entries.filter_map(entry => entry.passing_pair()).map(pair => Played {
    approved: approved[pair.approved].number,
    new: new[pair.new].number,
    checksum: new[pair.new].checksum(),
  })

  frame_runs = runs.by_frame(kept)
  prove every hold in holds {
    stays(hold, played, kept) == keeps_picture(hold, entries, approved, new, kept)
  }

  var broken = List<BrokenHold>()
  for hold in holds {
    changes_at = first_change(hold, played, kept, frame_runs) else continue
    broken.push(BrokenHold { hold, changes_at })
  }

  broken.sorted_by(found => found.hold.first)
}

spec fn stays(hold: Hold, played: [Played], kept: [Frame]) -> Bool {
  every a in played {
    every b in played {
      if hold_runs.is_still_at(a.approved, hold, kept)
          and hold_runs.is_still_at(b.approved, hold, kept) {
        a.checksum == b.checksum
      }
    }
  }
}

fn first_change(hold: Hold, played: [Played], kept: [Frame], frame_runs: [Span]) -> FrameNumber? {
  proved require numbers_rise(kept), runs.are_runs_of(frame_runs, kept)
  claim (result is none) == stays(hold, played, kept)

  still = try hold_runs.still_part(hold, kept, frame_runs)
  held = played.filter(frame => still.covers(frame.approved))
  held.first_where(frame => frame.checksum != held[0].checksum)?.new
}

proof fn run_has_one_checksum(frames: [Frame], at: Int) {
  require 0 <= at < frames.size
  claim 0 <= passing.run_start(frames, at) <= at
  claim every k in max(passing.run_start(frames, at), 0)..at {
    frames[k].checksum() == frames[at].checksum()
  }

  if at > 0 { run_has_one_checksum(frames, at - 1) }
}

// It takes a new picture to break a hold.
pub proof fn copies_keep_picture(
  hold: Hold,
  entries: [Entry],
  approved: [Frame],
  new: [Frame],
  kept: [Frame],
) {
  require numbers_rise(kept), passing.are_same(kept, new)
  require every entry in entries { continuity.is_as_cut(entry, approved, kept) }
  claim keeps_picture(hold, entries, approved, new, kept)

  drawing = passing.drawing(hold, kept) else return
  prove every k, frame in kept {
    if hold_runs.is_still_at(frame.number, hold, kept) {
      frame.checksum() == kept[drawing].checksum()
    }
  } by {
    prove every last in k..kept.size {
      if passing.run_start(kept, last) <= drawing <= k {
        frame.checksum() == kept[drawing].checksum()
      }
    } by {
      run_has_one_checksum(kept, last)
    }

    run_has_one_checksum(kept, drawing)
  }
}
