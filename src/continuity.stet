// Gives the verdict on every frame of both deliveries. Frames are named by their positions.

import ./frame { Frame }
import ./likeness { Likeness }
import ./matching { Matching, Order }
import ./pairing { Pairing }
import ./sheet { Hold }
import ./surplus { Surplus }

pub data Pair { approved: Size, new: Size, likeness: Likeness, order: Order }

// `screen_time` is the number of frames for which the drawing stays, if it's part of a hold.
pub data Unmatched { new: Size, reason: Surplus, screen_time: Int }

pub type Entry = matched(Pair) | dropped(Size) | unmatched(Unmatched)

pub fn Entry.approved(self) -> Size? {
  match self {
    :matched(pair) => pair.approved
    :dropped(i) => i
    :unmatched(_) => none
  }
}

pub fn Entry.new_position(self) -> Size? {
  match self {
    :matched(pair) => pair.new
    :dropped(_) => none
    :unmatched(frame) => frame.new
  }
}

// Whether this frame lengthens a hold to just what the sheet asks for.
pub fn Unmatched.is_intended(self) -> Bool {
  @reason is :held(_, hold) and @screen_time == hold.length()
}

pub fn Entry.is_fault(self) -> Bool {
  match self {
    :matched(pair) => pair.likeness is not :identical or pair.order is not :in_order
    :dropped(_) => true
    :unmatched(frame) => not frame.is_intended()
  }
}

// The entries are in the new delivery's order, with each dropped frame where it should have been.
pub fn check(approved: [Frame], new: [Frame], holds: [Hold]) -> List<Entry> {
  // A hold listed on the sheet is never reported as an accidental repeat.
  claim every entry in result {
    if entry is :unmatched(frame) and frame.reason is :repeated(i) {
      i < approved.size and not surplus.is_listed(approved[i], holds)
    }
  }

  // Every frame in both deliveries is matched or listed as unmatched exactly once.
  claim every i in 0..approved.size { result.count(entry => entry.approved() == i) == 1 }
  claim every j in 0..new.size { result.count(entry => entry.new_position() == j) == 1 }

  // A pair is called identical exactly when both frames are readable and have the same checksum.
  claim every entry in result {
    if entry is :matched(pair) {
      pair.approved < approved.size
        and pair.new < new.size
        and (pair.likeness is :identical)
          == likeness.have_same_checksum(approved[pair.approved], new[pair.new])
    }
  }

  frames = Pairing.of(approved, new)
  matches = Matching.of(frames)
  approved_holds = surplus.holds_by_frame(approved, holds)
  reasons = unmatched_reasons(frames, matches, approved_holds)
  screen_times = surplus.screen_times(new, holds_in_new(matches, reasons, approved_holds))

  var entries = List<Entry>(), passed: Size = 0
  for j, found in matches.of_new {
    if found is some(m) {
      if m.order is :in_order and m.approved > passed {
        add_dropped(edit entries, matches, passed, m.approved)
        passed = m.approved
      }

      verdict = likeness.of_frames(approved[m.approved], new[j])
      entries.push(:matched(Pair {
        approved: m.approved,
        new: j,
        likeness: verdict,
        order: m.order,
      }))
    } else {
      reason = reasons[j] else panic("each unmatched frame has a reason")
      entries.push(:unmatched(Unmatched { new: j, reason, screen_time: screen_times[j] }))
    }
  }

  add_dropped(edit entries, matches, passed, approved.size)
  entries
}

fn add_dropped(edit entries: List<Entry>, matches: Matching, start: Size, end: Size) {
  for i in start..end {
    if matches.of_approved[i] is none { entries.push(:dropped(i)) }
  }
}

fn unmatched_reasons(frames: Pairing, matches: Matching, holds: [Hold?]) -> List<Surplus?> {
  var reasons = List<Surplus?>()
  for j, neighbors in matches.neighbors() {
    reasons.push(
      if matches.of_new[j] is none { surplus.explain(frames, holds, neighbors, j) } else { none }
    )
  }

  reasons
}

fn holds_in_new(matches: Matching, reasons: [Surplus?], approved_holds: [Hold?]) -> List<Hold?> {
  List.filled_by(reasons.size, j => {
    if matches.of_new[j] is some(m) { return approved_holds[m.approved] }
    if reasons[j] is some(:held(_, hold)) { hold } else { none }
  })
}
