// Carries what's known of the evidence over to the entries.

part of continuity

proof fn order_is_kept(entries: [Entry], matches: Matching) {
  require lists_matches(entries, matches)
  claim every first in entries {
    every second in entries { keep_order(first, second) }
  }
}

proof fn repeat_is_accident(entry: Entry, entries: [Entry], facts: Evidence) {
  require records(entry, facts), lists_matches(entries, facts.matches)
  claim names_its_source(entry, entries, facts.frames.approved, facts.frames.new)
  claim not hides_hold(entry, entries, facts.frames.approved, facts.frames.new, facts.holds)

  :unmatched(added) = entry else return
  :repeated(i) = added.reason else return
  prove surplus.is_accident(
    facts.frames,
    facts.approved_holds,
    facts.neighbors[added.new],
    i,
    added.new,
  )
  prove every other in entries {
    if other is :matched(pair) and is_next_match(pair, added.new, entries) {
      facts.matches.is_beside(Neighbor { approved: pair.approved, new: pair.new }, added.new)
    }
  }
}

proof fn right_hold_is_no_fault(entry: Entry, entries: [Entry], facts: Evidence) {
  spec approved = facts.frames.approved

  require records(entry, facts), lists_matches(entries, facts.matches)

  claim if is_rightly_held(entry, entries, approved, facts.frames.new, facts.holds) {
    not entry.is_fault()
  }

  :unmatched(added) = entry else return
  prove every hold in facts.holds {
    every start in added.new - (hold.last - hold.first)..=added.new {
      if passing.is_right_run(hold, start, approved, facts.frames.new, facts.holds)
          and is_matched_with(hold, start, entries, approved, facts.holds) {
        facts.excuses(added.new)
      }
    }
  } by {
    evidence.right_run_is_excused(facts, hold, start, added.new)
  }
}

proof fn held_frame_is_added(entry: Entry, facts: Evidence) {
  require records(entry, facts), facts.is_clean()
  claim lengthens_its_run(entry, facts.frames.approved, facts.frames.new, facts.matches.places())

  if entry is :unmatched(added) { evidence.held_frame_is_in_its_run(facts, added.new) }
}

proof fn clean_frames_are_played(entries: [Entry], facts: Evidence) {
  spec approved = facts.frames.approved
  spec new = facts.frames.new

  require has_no_fault(entries), has_each_once(entries, approved.size, new.size)
  require every entry in entries { records(entry, facts) }

  claim every frame in approved { is_played(frame, entries, approved, new) }
}

spec fn approved_below(entries: [Entry], end: Int) -> Int {
  entries.count(entry => entry.approved() is some(i) and i < end)
}

spec fn new_below(entries: [Entry], end: Int) -> Int {
  entries.count(entry => entry.new_position() is some(j) and j < end)
}

proof fn one_more_position(entries: [Entry], at: Int) {
  claim approved_below(entries, at + 1)
    == approved_below(entries, at) + approved_mentions(entries, at)
  claim new_below(entries, at + 1) == new_below(entries, at) + new_mentions(entries, at)
}

proof fn positions_are_counted(entries: [Entry], n: Int, m: Int) {
  decreases n + m
  require n >= 0, every i in 0..n { approved_mentions(entries, i) == 1 }
  require m >= 0, every j in 0..m { new_mentions(entries, j) == 1 }
  claim approved_below(entries, n) == n, new_below(entries, m) == m

  if n > 0 {
    positions_are_counted(entries, n - 1, m)
    one_more_position(entries, n - 1)
  } else if m > 0 {
    positions_are_counted(entries, n, m - 1)
    one_more_position(entries, m - 1)
  }
}

proof fn mentions_add_up(entries: [Entry], facts: Evidence) {
  spec n = facts.frames.approved.size
  spec m = facts.frames.new.size

  require every entry in entries { records(entry, facts) }
  require every i in 0..n { approved_mentions(entries, i) == 1 }
  require every j in 0..m { new_mentions(entries, j) == 1 }

  claim adds_up(entries, n, m)

  positions_are_counted(entries, n, m)
}

proof fn same_frames_are_paired(entries: [Entry], facts: Evidence) {
  require passing.are_same(facts.frames.approved, facts.frames.new), facts.matches.is_diagonal()
  require every entry in entries { records(entry, facts) }
  claim every entry in entries {
    is_as_cut(entry, facts.frames.approved, facts.frames.approved)
  }

  prove every j, found in facts.matches.of_new {
    found is some(m) and m.approved == j and facts.matches.of_approved[j] == j
  }
}

pub proof fn nothing_added(approved: [Frame], new: [Frame], places: [Size]) {
  require passing.plays_in_order(approved, new, places), every j in 0..new.size { places.has(j) }
  claim passing.are_same(approved, new)

  prove every i in 0..places.size { places[i] == i }
}

proof fn entries_are_sound(entries: [Entry], facts: Evidence) {
  spec approved = facts.frames.approved
  spec new = facts.frames.new

  require every entry in entries { records(entry, facts) }
  require lists_matches(entries, facts.matches), has_each_once(entries, approved.size, new.size)

  claim is_sound(entries, approved, new, facts.holds)

  mentions_add_up(entries, facts)
  order_is_kept(entries, facts.matches)
  prove every entry in entries {
    names_its_source(entry, entries, approved, new)
      and not hides_hold(entry, entries, approved, new, facts.holds)
  } by {
    repeat_is_accident(entry, entries, facts)
  }
}

pub spec fn are_amended(before: [Entry], after: [Entry]) -> Bool {
  before.size == after.size and every at, entry in before { is_amended(entry, after[at]) }
}

pub proof fn amended_entries_add_up(before: [Entry], after: [Entry], n: Int, m: Int) {
  require are_amended(before, after), has_each_once(before, n, m)
  claim has_each_once(after, n, m), adds_up(after, n, m) == adds_up(before, n, m)
}

proof fn amended_entries_are_sound(
  before: [Entry],
  after: [Entry],
  approved: [Frame],
  new: [Frame],
  holds: [Hold],
) {
  require are_amended(before, after), is_sound(before, approved, new, holds)
  claim is_sound(after, approved, new, holds)

  amended_entries_add_up(before, after, approved.size, new.size)

  prove every at, entry in after {
    not hides_hold(before[at], before, approved, new, holds)
      and not hides_hold(entry, after, approved, new, holds)
  }
}
