// Carries what's known of the evidence over to the entries.

part of continuity

proof fn order_is_kept(entries: [Entry], matches: Matching) {
  require lists_matches(entries, matches)
  claim every first in entries {
    every second in entries { keep_order(first, second) }
  }
}

proof fn repeat_is_accident(entry: Entry, entries: [Entry], facts: Evidence) {
  require records(entry, facts), lists_matches(entries, facts.matches)
  claim names_its_source(entry, entries, facts.frames.approved, facts.frames.new)
  claim not hides_hold(entry, entries, facts.frames.approved, facts.frames.new, facts.holds)

  :unmatched(added) = entry else return
  :repeated(i) = added.reason else return
  prove surplus.is_accident(
    facts.frames,
    facts.approved_holds,
    facts.neighbors[added.new],
    i,
    added.new,
  )
  prove every other in entries {
    if other is :matched(pair) and is_next_match(pair, added.new, entries) {
      facts.matches.is_beside(Neighbor { approved: pair.approved, new: pair.new }, added.new)
    }
  }
}

proof fn right_hold_is_no_fault(entry: Entry, entries: [Entry], facts: Evidence) {
  spec approved = facts.frames.approved

  require records(entry, facts), lists_matches(entries, facts.matches)

  claim if is_rightly_held(entry, entries, approved, facts.frames.new, facts.holds) {
    not entry.is_fault()
  }

  :unmatched(added) = entry else return
  prove every hold in facts.holds {
    every start in added.new - (hold.last - hold.first)..=added.new {
      if passing.is_right_run(hold, start, approved, facts.frames.new, facts.holds)
          and is_matched_with(hold, start, entries, approved, facts.holds) {
        facts.excuses(added.new)
      }
    }
  } by {
    evidence.right_run_is_excused(facts, hold, start, added.new)
  }
}
