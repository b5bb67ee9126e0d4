// Gives the verdict on every frame of both deliveries. Frames are named by their positions.

part proofs/continuity

import ./cuts
import ./edits
import ./evidence { Evidence }
import ./frame { Frame }
import ./likeness { Likeness }
import ./matching { Matching, Neighbor, Order }
import ./pairing { Pairing }
import ./passing
import ./sheet { Hold, Sheet }
import ./surplus { Surplus }
import ./hold_length

// What the sheet makes of a matched pair.
pub type Ruling =
  | uncut    // The approved frame is cut, and still plays.
  | retaken  // A retake has a new picture here.
  | frozen   // It would be retaken, but the picture stays where the approved one moved on.

pub data Pair {
  approved: Size,
  new: Size,
  likeness: Likeness,
  order: Order,
  ruling: Ruling? = none,
} where ruling is none | some(:uncut) or (likeness is not :identical and order is :in_order)

pub data Unmatched {
  new: Size,
  reason: Surplus,
  screen_time: hold_length.ScreenTime,  // This is how long the drawing stays, if it's in a hold.
  retaken_drawing: Size? = none,        // This new frame has the hold's drawing, if it's retaken.
}

pub type Entry = matched(Pair) | dropped(Size) | cut(Size) | unmatched(Unmatched)

pub fn Entry.approved(self) -> Size? {
  match self {
    :matched(pair) => pair.approved
    :dropped(i) | :cut(i) => i
    :unmatched(_) => none
  }
}

pub fn Entry.new_position(self) -> Size? {
  match self {
    :matched(pair) => pair.new
    :dropped(_) | :cut(_) => none
    :unmatched(frame) => frame.new
  }
}

// Returns the pair, if the entry is of a cut frame that still plays.
pub fn Entry.uncut(self) -> Pair? {
  if self is :matched(pair) and pair.ruling is some(:uncut) { pair } else { none }
}

// Returns the pair, if the entry is of a retake's new picture.
pub fn Entry.retaken(self) -> Pair? {
  if self is :matched(pair) and pair.ruling is some(:retaken) { pair } else { none }
}

// Returns the hold, if the entry is of a `held` or a `mistimed` frame.
pub fn Entry.lengthened_hold(self) -> Hold? {
  :unmatched(frame) = self else return none
  :held(held) = frame.reason else return none
  if frame.screen_time.timing(held.hold) is :cut_off { none } else { held.hold }
}

// Whether this frame lengthens a hold to just what the sheet asks for. It may still be blemished.
pub fn Unmatched.is_intended(self) -> Bool {
  @reason is :held(held) and @screen_time.timing(held.hold) is :as_listed
}

// Returns the hold, if the entry is of a frame that lengthens it as intended.
pub fn Entry.intended_hold(self) -> surplus.Held? {
  :unmatched(frame) = self else return none
  if frame.is_intended() and frame.reason is :held(held) { held } else { none }
}

pub fn Entry.is_fault(self) -> Bool {
  match self {
    :matched(pair) => match pair.ruling {
      none => pair.likeness is not :identical or pair.order is not :in_order
      some(ruling) => ruling is not :retaken
    }
    :dropped(_) => true
    :cut(_) => false
    :unmatched(frame) =>
      not (frame.is_intended() and frame.reason is :held(held) and held.likeness is :identical)
  }
}

// Returns the pair, if the entry reads just `identical` or `retaken`.
pub fn Entry.passing_pair(self) -> Pair? {
  if self is :matched(pair) and not @is_fault() { pair } else { none }
}

// A hold listed on the sheet is never reported as an accidental repeat.
spec fn respects_holds(entry: Entry, approved: [Frame], holds: [Hold]) -> Bool {
  if entry is :unmatched(frame) and frame.reason is :repeated(i) {
    i < approved.size and not passing.is_listed(approved[i], holds)
  } else {
    true
  }
}

// A repeat is an exact copy of the approved frame that it names. Or it's a copy of none, and looks
// like that frame or like its match.
spec fn names_its_source(entry: Entry, entries: [Entry], approved: [Frame], new: [Frame]) -> Bool {
  :unmatched(added) = entry else return true
  :repeated(i) = added.reason else return true
  (some(shown), some(frame)) = (approved.get(i), new.get(added.new)) else return false
  if pairing.has_copy(approved, frame) { return likeness.have_same_checksum(shown, frame) }
  likeness.of_frames(shown, frame) is not :different or any other in entries {
    other is :matched(pair)
      and pair.approved == i
      and pair.new < new.size
      and likeness.of_frames(new[pair.new], frame) is not :different
  }
}

// A frame is called a repeat, though it's an exact copy of a listed frame that's matched next to
// it.
spec fn hides_hold(
  entry: Entry,
  entries: [Entry],
  approved: [Frame],
  new: [Frame],
  holds: [Hold],
) -> Bool {
  :unmatched(added) = entry else return false
  added.reason is :repeated(_) and added.new < new.size and any other in entries {
    other is :matched(pair)
      and pair.approved < approved.size
      and passing.is_listed(approved[pair.approved], holds)
      and likeness.have_same_checksum(approved[pair.approved], new[added.new])
      and is_next_match(pair, added.new, entries)
  }
}

spec fn is_next_match(pair: Pair, j: Int, entries: [Entry]) -> Bool {
  not any entry in entries {
    entry is :matched(other) and min(pair.new, j) < other.new < max(pair.new, j)
  }
}

// At least one frame of this run is matched, and only with approved frames that the hold owns.
spec fn is_matched_with(
  hold: Hold,
  start: Int,
  entries: [Entry],
  approved: [Frame],
  holds: [Hold],
) -> Bool {
  end = start + hold.last - hold.first + 1
  (any entry in entries { entry is :matched(pair) and start <= pair.new < end })
    and every entry in entries {
      if entry is :matched(pair) and start <= pair.new < end {
        passing.owns(hold, pair.approved, approved, holds)
      }
    }
}

// The entry is of an added frame, in a hold that's on screen just as the sheet says.
spec fn is_rightly_held(
  entry: Entry,
  entries: [Entry],
  approved: [Frame],
  new: [Frame],
  holds: [Hold],
) -> Bool {
  entry is :unmatched(added) and any hold in holds {
    any start in added.new - (hold.last - hold.first)..=added.new {
      passing.is_right_run(hold, start, approved, new, holds)
        and is_matched_with(hold, start, entries, approved, holds)
    }
  }
}

// A pair is called identical exactly when both frames are readable and have the same checksum.
spec fn respects_checksums(entry: Entry, approved: [Frame], new: [Frame]) -> Bool {
  :matched(pair) = entry else return true
  pair.approved < approved.size
    and pair.new < new.size
    and (pair.likeness is :identical)
      == likeness.have_same_checksum(approved[pair.approved], new[pair.new])
}

// The new frame is an exact copy of the approved frame that it's matched with, or of the drawing
// of a hold that's on the sheet.
spec fn is_exact_copy(entry: Entry, approved: [Frame], new: [Frame], holds: [Hold]) -> Bool {
  match entry {
    :matched(pair) => likeness.have_same_checksum(approved[pair.approved], new[pair.new])
    :dropped(_) | :cut(_) => false
    :unmatched(frame) => frame.reason is :held(held)
      and holds.has(held.hold)
      and surplus.copies_drawing(held, approved, new, frame.new)
  }
}

// A held frame is one that's added to the run of its hold's drawing.
pub spec fn lengthens_its_run(
  entry: Entry,
  approved: [Frame],
  new: [Frame],
  places: [Size],
) -> Bool {
  :unmatched(added) = entry else return true
  :held(held) = added.reason else return true
  added.new < new.size
    and not places.has(added.new)
    and passing.starts_in_run(held.hold, passing.run_index(new, added.new), approved)
}

// If both entries are pairs that are called in order, neither has overtaken the other.
spec fn keep_order(first: Entry, second: Entry) -> Bool {
  (:matched(a), :matched(b)) = (first, second) else return true
  a.order is not :in_order
    or b.order is not :in_order
    or (a.approved < b.approved) == (a.new < b.new)
}

// A `retaken` frame is one whose picture the revision has changed.
pub spec fn changes_its_frame(
  entry: Entry,
  approved: [Frame],
  kept: [Frame],
  revised: [Frame],
) -> Bool {
  pair = entry.retaken() else return true
  pair.approved < approved.size and revised.size == kept.size and any k, frame in kept {
    frame.number == approved[pair.approved].number and passing.is_new_picture(frame, revised[k])
  }
}

// Some pair that passes has this frame's number, and its picture in the new delivery.
pub spec fn is_played(frame: Frame, entries: [Entry], approved: [Frame], new: [Frame]) -> Bool {
  any entry in entries {
    entry.passing_pair() is some(pair)
      and approved.get(pair.approved)?.number == frame.number
      and pair.new < new.size
      and likeness.have_same_checksum(frame, new[pair.new])
  }
}

// The new delivery is the revised one, apart from right holds, and the entries agree with that.
pub spec fn agree_with(
  entries: [Entry],
  approved: [Frame],
  new: [Frame],
  orders: Sheet,
  revised: [Frame],
  places: [Size],
) -> Bool {
  kept = passing.kept(approved, orders.cuts)
  passing.is_revision(revised, kept, orders.retakes)
    and passing.is_faithful(revised, new, orders.holds, places)
    and (every frame in revised { is_played(frame, entries, approved, new) })
    and every entry in entries {
      lengthens_its_run(entry, revised, new, places)
        and changes_its_frame(entry, approved, kept, revised)
        and (entry.lengthened_hold() is none
          or (entry.lengthened_hold() is some(hold) and orders.holds.has(hold)))
    }
}

// The entry is of a cut frame, or of a kept one that plays unchanged in its own position.
pub spec fn is_as_cut(entry: Entry, approved: [Frame], kept: [Frame]) -> Bool {
  :matched(pair) = entry else return entry is :cut(_)
  pair.approved < approved.size
    and pair.new < kept.size
    and approved[pair.approved] == kept[pair.new]
    and pair.ruling is none
    and not entry.is_fault()
}

// The second entry is of the same frames as the first, and of no repeat that the first wasn't.
pub spec fn is_amended(before: Entry, after: Entry) -> Bool {
  match (before, after) {
    (:matched(a), :matched(b)) =>
      (a.approved, a.new, a.likeness, a.order) == (b.approved, b.new, b.likeness, b.order)
    (:dropped(i), :dropped(same) | :cut(same)) => i == same
    (:unmatched(a), :unmatched(b)) =>
      a.new == b.new and (b.reason is not :repeated(_) or b.reason == a.reason)
    else => false
  }
}

pub spec fn has_no_fault(entries: [Entry]) -> Bool {
  every entry in entries { not entry.is_fault() }
}

pub spec fn approved_mentions(entries: [Entry], i: Int) -> Int {
  entries.count(entry => entry.approved() == i)
}

pub spec fn new_mentions(entries: [Entry], j: Int) -> Int {
  entries.count(entry => entry.new_position() == j)
}

// The matched and the unmatched frames add up to each delivery's count.
pub spec fn adds_up(entries: [Entry], approved_count: Int, new_count: Int) -> Bool {
  pairs = entries.count(entry => entry is :matched(_))
  pairs + entries.count(entry => entry is :dropped(_) | :cut(_)) == approved_count
    and pairs + entries.count(entry => entry is :unmatched(_)) == new_count
}

// Every frame in both deliveries is matched or listed as unmatched exactly once.
pub spec fn has_each_once(entries: [Entry], approved_count: Int, new_count: Int) -> Bool {
  (every i in 0..approved_count { approved_mentions(entries, i) == 1 })
    and every j in 0..new_count { new_mentions(entries, j) == 1 }
}

// This holds of any report, whatever the sheet orders.
spec fn is_sound(entries: [Entry], approved: [Frame], new: [Frame], holds: [Hold]) -> Bool {
  has_each_once(entries, approved.size, new.size)
    and adds_up(entries, approved.size, new.size)
    and every entry in entries {
      respects_holds(entry, approved, holds)
        and names_its_source(entry, entries, approved, new)
        and not hides_hold(entry, entries, approved, new, holds)
        and respects_checksums(entry, approved, new)
        and every other in entries { keep_order(entry, other) }
    }
}

// The entries are in the new delivery's order, with each dropped or cut frame where it was.
pub fn check(approved: [Frame], new: [Frame], orders: Sheet) -> List<Entry> {
  spec holds = orders.holds
  spec kept = passing.kept(approved, orders.cuts)

  proved require frame.numbers_rise(approved), frame.numbers_rise(new)
  claim is_sound(result, approved, new, holds)

  // With a sheet of holds alone, a right hold is never called extra, or mistimed.
  claim if not orders.has_edits() {
    every entry in result {
      if is_rightly_held(entry, result, approved, new, holds) { not entry.is_fault() }
    }
  }

  claim if not orders.has_edits() {
    every entry in result {
      entry.is_fault() or is_exact_copy(entry, approved, new, holds)
    }
  }

  claim if has_no_fault(result) {
    any revised: List<Frame> {
      any places: List<Size> { agree_with(result, approved, new, orders, revised, places) }
    }
  }

  claim if passing.are_same(kept, new) {
    every entry in result { is_as_cut(entry, approved, kept) }
  }

  // An unchanged delivery makes no cut, and has no new picture.
  claim if passing.is_unchanged(approved, new) {
    every entry in result { entry is :matched(pair) and pair.likeness is :identical }
  }

  claim if has_no_fault(result) {
    every entry in result {
      if entry is :matched(pair) { not passing.is_listed(approved[pair.approved], orders.cuts) }
    }
  }

  frames = Pairing.of(approved, new)
  matches = cuts.match_frames(frames, orders)
  facts = Evidence.of(frames, orders.holds, matches)
  entries = list_entries(facts)
  proof entries_are_sound(entries, facts)
  prove if passing.are_same(approved, new) and facts.matches.is_diagonal() {
    every entry in entries { is_as_cut(entry, approved, approved) }
  } by {
    same_frames_are_paired(entries, facts)
  }

  if orders.has_edits() {
    amended = edits.apply(entries, facts, orders)
    proof amended_entries_are_sound(entries, amended, approved, new, holds)
    return amended
  }

  prove kept == approved
  prove if passing.are_same(approved, new) { facts.matches.is_diagonal() }
  prove every entry in entries {
    if is_rightly_held(entry, entries, approved, new, holds) { not entry.is_fault() }
  } by {
    right_hold_is_no_fault(entry, entries, facts)
  }

  prove if has_no_fault(entries) {
    agree_with(entries, approved, new, orders, approved, facts.matches.places())
  } by {
    evidence.clean_is_faithful(facts)
    clean_frames_are_played(entries, facts)
    prove every entry in entries {
      lengthens_its_run(entry, approved, new, facts.matches.places())
    } by {
      held_frame_is_added(entry, facts)
    }
  }

  entries
}

pub spec fn records_pair(pair: Pair, facts: Evidence) -> Bool {
  respects_checksums(:matched(pair), facts.frames.approved, facts.frames.new)
    and facts.matches.of_new[pair.new] is some(m)
    and (m.approved, m.order) == (pair.approved, pair.order)
}

// The entry says just what was found out about its frames.
pub spec fn records(entry: Entry, facts: Evidence) -> Bool {
  (approved, new, matches) = (facts.frames.approved, facts.frames.new, facts.matches)
  match entry {
    :matched(pair) => records_pair(pair, facts) and pair.ruling is none
    :dropped(i) => i < approved.size and matches.of_approved[i] is none
    :cut(_) => false
    :unmatched(frame) => frame.new < new.size
      and matches.of_new[frame.new] is none
      and facts.reasons[frame.new] == frame.reason
      and facts.screen_times[frame.new] == frame.screen_time
  }
}

// The entries have all of the matches, and no others.
spec fn lists_matches(entries: [Entry], matches: Matching) -> Bool {
  (every entry in entries {
    if entry is :matched(pair) {
      pair.new < matches.of_new.size
        and matches.of_new[pair.new] is some(m)
        and m.approved == pair.approved
        and m.order == pair.order
    }
  })
    and every j, found in matches.of_new {
      found is none or any entry in entries { entry is :matched(pair) and pair.new == j }
    }
}

fn list_entries(facts: Evidence) -> List<Entry> {
  claim every entry in result { records(entry, facts) }
  claim every i in 0..facts.frames.approved.size { approved_mentions(result, i) == 1 }
  claim every j in 0..facts.frames.new.size { new_mentions(result, j) == 1 }
  claim lists_matches(result, facts.matches)
  claim if has_no_fault(result) { facts.is_clean() }

  (approved, new) = (facts.frames.approved, facts.frames.new)
  matches = facts.matches
  var entries = List<Entry>(), passed: Size = 0
  for j, found in matches.of_new {
    invariant passed <= approved.size
    invariant every entry in entries { records(entry, facts) }
    invariant every k in 0..new.size { new_mentions(entries, k) == Int(k < j) }
    invariant every i, partner in matches.of_approved {
      approved_mentions(entries, i) == Int(if partner is some(k) { k < j } else { i < passed })
    }

    if found is some(m) {
      if m.order is :in_order and m.approved > passed {
        add_dropped(edit entries, matches, passed, m.approved)
        passed = m.approved
      }

      verdict = likeness.of_frames(approved[m.approved], new[j])
      entries.push(:matched(Pair {
        approved: m.approved,
        new: j,
        likeness: verdict,
        order: m.order,
      }))
    } else {
      reason = facts.reasons[j] else panic("each unmatched frame has a reason")
      entries.push(:unmatched(Unmatched { new: j, reason, screen_time: facts.screen_times[j] }))
    }
  }

  add_dropped(edit entries, matches, passed, approved.size)
  entries
}

fn add_dropped(edit entries: List<Entry>, matches: Matching, start: Size, end: Size) {
  require start <= end <= matches.of_approved.size
  claim every entry in entries { entry is :dropped(_) or (old entries).has(entry) }
  claim every j in 0..matches.of_new.size {
    new_mentions(entries, j) == new_mentions(old entries, j)
  }

  claim every i, partner in matches.of_approved {
    approved_mentions(entries, i)
      == approved_mentions(old entries, i) + Int(partner is none and start <= i < end)
  }

  for i in start..end {
    if matches.of_approved[i] is none { entries.push(:dropped(i)) }
  }
}
