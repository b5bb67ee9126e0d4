// Gives the verdict on every frame of both deliveries. Frames are named by their positions.

part proofs/continuity, proofs/turns

import ./frame { Frame }
import ./likeness { Likeness }
import ./matching { Matching, Neighbor, Order }
import ./pairing { Pairing }
import ./passing { turn }
import ./sheet { Hold }
import ./surplus { ScreenTime, Surplus }

pub data Pair { approved: Size, new: Size, likeness: Likeness, order: Order }

// `screen_time` says how long the drawing stays, if it's part of a hold.
pub data Unmatched { new: Size, reason: Surplus, screen_time: ScreenTime }

pub type Entry = matched(Pair) | dropped(Size) | unmatched(Unmatched)

pub fn Entry.approved(self) -> Size? {
  match self {
    :matched(pair) => pair.approved
    :dropped(i) => i
    :unmatched(_) => none
  }
}

pub fn Entry.new_position(self) -> Size? {
  match self {
    :matched(pair) => pair.new
    :dropped(_) => none
    :unmatched(frame) => frame.new
  }
}

// Whether this frame lengthens a hold to just what the sheet asks for. It may still be blemished.
pub fn Unmatched.is_intended(self) -> Bool {
  @reason is :held(held) and @screen_time.timing(held.hold) is :as_listed
}

pub fn Entry.is_fault(self) -> Bool {
  match self {
    :matched(pair) => pair.likeness is not :identical or pair.order is not :in_order
    :dropped(_) => true
    :unmatched(frame) =>
      not (frame.is_intended() and frame.reason is :held(held) and held.likeness is :identical)
  }
}

// A hold listed on the sheet is never reported as an accidental repeat.
spec fn respects_holds(entry: Entry, approved: [Frame], holds: [Hold]) -> Bool {
  if entry is :unmatched(frame) and frame.reason is :repeated(i) {
    i < approved.size and not surplus.is_listed(approved[i], holds)
  } else {
    true
  }
}

// A repeat is an exact copy of the approved frame that it names. Or it's a copy of none, and looks
// like that frame or like its match.
spec fn names_its_source(entry: Entry, entries: [Entry], approved: [Frame], new: [Frame]) -> Bool {
  :unmatched(added) = entry else return true
  :repeated(i) = added.reason else return true
  (some(shown), some(frame)) = (approved.get(i), new.get(added.new)) else return false
  if pairing.has_copy(approved, frame) { return likeness.have_same_checksum(shown, frame) }
  likeness.of_frames(shown, frame) is not :different or any other in entries {
    other is :matched(pair)
      and pair.approved == i
      and pair.new < new.size
      and likeness.of_frames(new[pair.new], frame) is not :different
  }
}

// New frame j is an exact copy of a listed frame, and no matched frame plays between the two.
spec fn extends_hold(
  j: Int,
  entries: [Entry],
  approved: [Frame],
  new: [Frame],
  holds: [Hold],
) -> Bool {
  any entry in entries {
    entry is :matched(pair)
      and pair.approved < approved.size
      and 0 <= j < new.size
      and surplus.is_listed(approved[pair.approved], holds)
      and likeness.have_same_checksum(approved[pair.approved], new[j])
      and is_next_match(pair, j, entries)
  }
}

spec fn is_next_match(pair: Pair, j: Int, entries: [Entry]) -> Bool {
  not any entry in entries {
    entry is :matched(other) and min(pair.new, j) < other.new < max(pair.new, j)
  }
}

// A pair is called identical exactly when both frames are readable and have the same checksum.
spec fn respects_checksums(entry: Entry, approved: [Frame], new: [Frame]) -> Bool {
  :matched(pair) = entry else return true
  pair.approved < approved.size
    and pair.new < new.size
    and (pair.likeness is :identical)
      == likeness.have_same_checksum(approved[pair.approved], new[pair.new])
}

// The new frame is an exact copy of the approved frame that it's matched with, or of the drawing
// of a hold that's on the sheet.
spec fn is_exact_copy(entry: Entry, approved: [Frame], new: [Frame], holds: [Hold]) -> Bool {
  match entry {
    :matched(pair) => likeness.have_same_checksum(approved[pair.approved], new[pair.new])
    :dropped(_) => false
    :unmatched(frame) => frame.reason is :held(held)
      and holds.has(held.hold)
      and surplus.copies_drawing(held, approved, new, frame.new)
  }
}

// If both entries are pairs that are called in order, neither has overtaken the other.
spec fn keep_order(first: Entry, second: Entry) -> Bool {
  (:matched(a), :matched(b)) = (first, second) else return true
  a.order is not :in_order
    or b.order is not :in_order
    or (a.approved < b.approved) == (a.new < b.new)
}

pub spec fn has_no_fault(entries: [Entry]) -> Bool {
  every entry in entries { not entry.is_fault() }
}

spec fn approved_mentions(entries: [Entry], i: Int) -> Int {
  entries.count(entry => entry.approved() == i)
}

spec fn new_mentions(entries: [Entry], j: Int) -> Int {
  entries.count(entry => entry.new_position() == j)
}

// The entries are in the new delivery's order, with each dropped frame where it should have been.
pub fn check(approved: [Frame], new: [Frame], holds: [Hold]) -> List<Entry> {
  proved require frame.numbers_rise(approved), frame.numbers_rise(new)
  claim every entry in result { respects_holds(entry, approved, holds) }
  claim every entry in result { names_its_source(entry, result, approved, new) }

  // Nor can a hold be passed off as a repeat of some unlisted frame with the same picture.
  claim every entry in result {
    if entry is :unmatched(added) and added.reason is :repeated(_) {
      not extends_hold(added.new, result, approved, new, holds)
    }
  }

  claim every entry in result { respects_checksums(entry, approved, new) }
  claim every entry in result {
    entry.is_fault() or is_exact_copy(entry, approved, new, holds)
  }

  // Every frame in both deliveries is matched or listed as unmatched exactly once.
  claim every i in 0..approved.size { approved_mentions(result, i) == 1 }
  claim every j in 0..new.size { new_mentions(result, j) == 1 }

  claim every first in result {
    every second in result { keep_order(first, second) }
  }

  claim if has_no_fault(result) {
    any places: List<Size> { passing.is_faithful(approved, new, holds, places) }
  }

  frames = Pairing.of(approved, new)
  matches = Matching.of(frames)
  approved_holds = surplus.holds_by_frame(approved, holds, matches)
  neighbors = matches.neighbors()
  reasons = unmatched_reasons(frames, matches, neighbors, approved_holds)
  new_holds = surplus.holds_in_new(frames, matches, reasons, approved_holds)
  screen_times = surplus.screen_times(new, new_holds, matches)
  entries = list_entries(frames, matches, reasons, screen_times)
  proof order_is_kept(entries, matches)
  prove every entry in entries {
    if entry is :unmatched(added) and added.reason is :repeated(_) {
      names_its_source(entry, entries, approved, new)
        and not extends_hold(added.new, entries, approved, new, holds)
    }
  } by {
    if entry is :unmatched(added) and added.reason is :repeated(i) {
      repeat_is_accident(
        entries,
        frames,
        holds,
        matches,
        approved_holds,
        neighbors[added.new],
        added,
        i,
      )
    }
  }

  prove if has_no_fault(entries) {
    passing.is_faithful(approved, new, holds, matches.places())
  } by {
    prove surplus.only_adds_copies(frames, matches, reasons, approved_holds)
    prove every j, found in matches.of_new { shares_turn(j, new, matches) } by {
      if found is none {
        joined_frame_shares_turn(frames, matches, approved_holds, new_holds, j)
      }
    }

    prove every j, found in matches.of_new { found is none or matches.places().has(j) }
    prove adds_no_turn(frames, matches)
    turns_are_kept(frames, matches, approved_holds, neighbors, reasons)
    prove passing.plays_in_order(approved, new, matches.places())
    prove passing.keeps_turns(approved, new, matches.places())
    prove surplus.are_in_place(new_holds, new, approved)
    prove every j, found in matches.of_new {
      if found is none and reasons[j] is some(:held(held)) {
        holds.has(held.hold)
          and passing.belongs(j, held.hold, approved, new)
          and passing.is_timed(held.hold, j, approved, new, holds)
      }
    } by {
      run_is_timed(frames, holds, approved_holds, new_holds, screen_times[j], j)
    }
  }

  entries
}

// The entry says just what was found out about its frames.
spec fn records(
  entry: Entry,
  frames: Pairing,
  matches: Matching,
  reasons: [Surplus?],
  screen_times: [ScreenTime],
) -> Bool {
  match entry {
    :matched(pair) => pair.new < matches.of_new.size
      and matches.of_new[pair.new] is some(m)
      and (m.approved, m.order) == (pair.approved, pair.order)
      and respects_checksums(entry, frames.approved, frames.new)
    :dropped(i) => i < matches.of_approved.size and matches.of_approved[i] is none
    :unmatched(frame) => frame.new < min(matches.of_new.size, min(reasons.size, screen_times.size))
      and matches.of_new[frame.new] is none
      and reasons[frame.new] == frame.reason
      and screen_times[frame.new] == frame.screen_time
  }
}

// The entries have all of the matches, and no others.
spec fn lists_matches(entries: [Entry], matches: Matching) -> Bool {
  (every entry in entries {
    if entry is :matched(pair) {
      pair.new < matches.of_new.size
        and matches.of_new[pair.new] is some(m)
        and m.approved == pair.approved
        and m.order == pair.order
    }
  })
    and every j, found in matches.of_new {
      found is none or any entry in entries { entry is :matched(pair) and pair.new == j }
    }
}

// Each unmatched frame is an exact copy in a hold, which was measured at the sheet's length.
spec fn are_all_intended(
  matches: Matching,
  reasons: [Surplus?],
  screen_times: [ScreenTime],
) -> Bool {
  every j, found in matches.of_new {
    found is not none
      or (j < min(reasons.size, screen_times.size)
        and reasons[j] is some(:held(held))
        and held.likeness is :identical
        and screen_times[j].timing(held.hold) is :as_listed)
  }
}

fn list_entries(
  frames: Pairing,
  matches: Matching,
  reasons: [Surplus?],
  screen_times: [ScreenTime],
) -> List<Entry> {
  proved require matches.is_of(frames)
  claim every entry in result { records(entry, frames, matches, reasons, screen_times) }
  claim every i in 0..frames.approved.size { approved_mentions(result, i) == 1 }
  claim every j in 0..frames.new.size { new_mentions(result, j) == 1 }
  claim lists_matches(result, matches)
  claim if has_no_fault(result) { matches.is_faithful(frames) }
  claim if has_no_fault(result) { are_all_intended(matches, reasons, screen_times) }

  (approved, new) = (frames.approved, frames.new)
  var entries = List<Entry>(), passed: Size = 0
  for j, found in matches.of_new {
    invariant passed <= approved.size
    invariant every entry in entries { records(entry, frames, matches, reasons, screen_times) }
    invariant every k in 0..new.size { new_mentions(entries, k) == Int(k < j) }
    invariant every i, partner in matches.of_approved {
      approved_mentions(entries, i) == Int(if partner is some(k) { k < j } else { i < passed })
    }

    if found is some(m) {
      if m.order is :in_order and m.approved > passed {
        add_dropped(edit entries, matches, passed, m.approved)
        passed = m.approved
      }

      verdict = likeness.of_frames(approved[m.approved], new[j])
      entries.push(:matched(Pair {
        approved: m.approved,
        new: j,
        likeness: verdict,
        order: m.order,
      }))
    } else {
      reason = reasons[j] else panic("each unmatched frame has a reason")
      entries.push(:unmatched(Unmatched { new: j, reason, screen_time: screen_times[j] }))
    }
  }

  add_dropped(edit entries, matches, passed, approved.size)
  entries
}

fn add_dropped(edit entries: List<Entry>, matches: Matching, start: Size, end: Size) {
  require start <= end <= matches.of_approved.size
  claim every entry in entries { entry is :dropped(_) or (old entries).has(entry) }
  claim every j in 0..matches.of_new.size {
    new_mentions(entries, j) == new_mentions(old entries, j)
  }

  claim every i, partner in matches.of_approved {
    approved_mentions(entries, i)
      == approved_mentions(old entries, i) + Int(partner is none and start <= i < end)
  }

  for i in start..end {
    if matches.of_approved[i] is none { entries.push(:dropped(i)) }
  }
}

fn unmatched_reasons(
  frames: Pairing,
  matches: Matching,
  neighbors: [List<Neighbor>],
  holds: [Hold?],
) -> List<Surplus?> {
  proved require surplus.are_holds_of(holds, frames.approved), neighbors.size == frames.new.size
  claim result.size == neighbors.size
  claim every reason in result {
    if reason is some(:repeated(i)) { i < holds.size and holds[i] is none }
  }

  claim every j, reason in result {
    if reason is some(:held(held)) and held.likeness is :identical {
      holds.has(held.hold)
        and surplus.copies_drawing(held, frames.approved, frames.new, j)
        and passing.shows_drawing(frames.new[j], held.hold, frames.approved)
    }
  }

  claim every j, reason in result {
    if reason is some(:repeated(i)) { surplus.is_accident(frames, holds, neighbors[j], i, j) }
  }

  claim every j, reason in result {
    if reason is some(:held(held)) {
      surplus.follows_neighbor(frames, holds, neighbors[j], held.hold, j)
    }
  }

  var reasons = List<Surplus?>()
  for j, beside in neighbors {
    reasons.push(
      if matches.of_new[j] is none { surplus.explain(frames, holds, beside, j) } else { none }
    )
  }

  reasons
}
