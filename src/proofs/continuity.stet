// Carries what's known of the evidence over to the entries.

part of continuity

proof fn order_is_kept(entries: [Entry], matches: Matching) {
  require lists_matches(entries, matches)
  claim every first in entries {
    every second in entries { keep_order(first, second) }
  }
}

proof fn repeat_is_accident(entry: Entry, entries: [Entry], facts: Evidence) {
  require records(entry, facts), lists_matches(entries, facts.matches)
  claim names_its_source(entry, entries, facts.frames.approved, facts.frames.new)
  claim not hides_hold(entry, entries, facts.frames.approved, facts.frames.new, facts.holds)

  :unmatched(added) = entry else return
  :repeated(i) = added.reason else return
  prove surplus.is_accident(
    facts.frames,
    facts.approved_holds,
    facts.neighbors[added.new],
    i,
    added.new,
  )
  prove every other in entries {
    if other is :matched(pair) and is_next_match(pair, added.new, entries) {
      facts.matches.is_beside(Neighbor { approved: pair.approved, new: pair.new }, added.new)
    }
  }
}
