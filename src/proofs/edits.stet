// Shows that amended entries with no fault mean clean evidence for the shot as it was ordered.

part of edits

// What a ruling on approved frame i says of that frame and its match.
spec fn is_ruling_of(found: Ruling?, facts: Evidence, orders: Sheet, i: Int) -> Bool {
  (some(frame), some(place)) =
    (facts.frames.approved.get(i), facts.matches.of_approved.get(i)) else return false
  j = place else return found is none
  if passing.is_listed(frame, orders.cuts) { return found is some(:uncut) }
  found is none
    or (found is some(:retaken | :frozen)
      and passing.is_listed(frame, orders.retakes)
      and passing.is_new_picture(frame, facts.frames.new[j]))
}

spec fn are_rulings_of(rulings: [Ruling?], facts: Evidence, orders: Sheet) -> Bool {
  rulings.size == facts.frames.approved.size
    and every i, found in rulings { is_ruling_of(found, facts, orders, i) }
}

// Each kept frame has its number, and its new picture if it's retaken.
spec fn has_new_pictures(
  revised: [Frame],
  facts: Evidence,
  positions: [Size],
  rulings: [Ruling?],
) -> Bool {
  rulings.size == facts.frames.approved.size
    and revised.size == positions.size
    and every k, i in positions {
      i < rulings.size
        and revised[k].number == facts.frames.approved[i].number
        and if rulings[i] is some(:retaken) and facts.matches.of_approved[i] is some(j) {
          revised[k].content == facts.frames.new[j].content
        } else {
          revised[k] == facts.frames.approved[i]
        }
    }
}

// `ordered` has the same matches as `facts`, but of the shot as it was ordered.
spec fn revises(
  ordered: Evidence,
  facts: Evidence,
  orders: Sheet,
  positions: [Size],
  rulings: [Ruling?],
) -> Bool {
  cuts.are_kept(positions, facts.frames.approved, orders.cuts)
    and are_rulings_of(rulings, facts, orders)
    and has_new_pictures(ordered.frames.approved, facts, positions, rulings)
    and identical((ordered.frames.new, ordered.holds), (facts.frames.new, orders.holds[..]))
    and ordered.matches.is_part_of(facts.matches, positions)
}

// The amended entry says what was found out about its frames.
spec fn reflects(
  entry: Entry,
  ordered: Evidence,
  facts: Evidence,
  orders: Sheet,
  rulings: [Ruling?],
) -> Bool {
  match entry {
    :matched(pair) => continuity.records_pair(pair, facts)
      and pair.approved < rulings.size
      and pair.ruling == rulings[pair.approved]
    :dropped(i) | :cut(i) => facts.frames.approved.get(i) is some(frame)
      and facts.matches.of_approved[i] is none
      and (entry is :cut(_)) == passing.is_listed(frame, orders.cuts)
    :unmatched(frame) => frame.new < min(facts.frames.new.size, ordered.frames.new.size)
      and facts.matches.of_new[frame.new] is none
      and frame.screen_time == ordered.screen_times[frame.new]
      and (frame.reason is not :held(_)
        or (frame.reason is :held(held)
          and ordered.reasons[frame.new] is some(:held(measured))
          and (held.hold, held.likeness) == (measured.hold, measured.likeness)))
  }
}

proof fn clean_entries_are_clean_evidence(
  entries: [Entry],
  ordered: Evidence,
  facts: Evidence,
  orders: Sheet,
  positions: [Size],
  rulings: [Ruling?],
) {
  require revises(ordered, facts, orders, positions, rulings), continuity.has_no_fault(entries)
  require continuity.has_each_once(entries, facts.frames.approved.size, facts.frames.new.size)
  require every entry in entries { reflects(entry, ordered, facts, orders, rulings) }
  claim ordered.is_clean()

  prove every k, i in positions {
    ordered.matches.of_approved[k] is some(j)
      and ordered.matches.of_new[j]?.order == :in_order
      and likeness.have_same_checksum(ordered.frames.approved[k], ordered.frames.new[j])
  } by {
    prove continuity.approved_mentions(entries, i) == 1
    prove any entry in entries { entry.approved() == i }
  }

  prove ordered.matches.is_faithful(ordered.frames)
  prove every j, found in ordered.matches.of_new { found is not none or ordered.excuses(j) } by {
    prove continuity.new_mentions(entries, j) == 1
    prove any entry in entries { entry.new_position() == j }
  }
}

proof fn clean_frames_are_played(
  entries: [Entry],
  ordered: Evidence,
  facts: Evidence,
  orders: Sheet,
  positions: [Size],
  rulings: [Ruling?],
) {
  spec approved = facts.frames.approved
  spec new = facts.frames.new
  spec revised = ordered.frames.approved

  require revises(ordered, facts, orders, positions, rulings), continuity.has_no_fault(entries)
  require continuity.has_each_once(entries, approved.size, new.size)
  require every entry in entries { reflects(entry, ordered, facts, orders, rulings) }

  claim every frame in revised { continuity.is_played(frame, entries, approved, new) }

  prove every k, frame in revised { continuity.is_played(frame, entries, approved, new) } by {
    prove continuity.approved_mentions(entries, positions[k]) == 1
    prove any entry in entries { entry.approved() == positions[k] }
  }
}

proof fn clean_entries_are_as_ordered(
  entries: [Entry],
  ordered: Evidence,
  facts: Evidence,
  orders: Sheet,
  positions: [Size],
  rulings: [Ruling?],
) {
  spec approved = facts.frames.approved
  spec new = facts.frames.new
  spec revised = ordered.frames.approved
  spec places = ordered.matches.places()

  require revises(ordered, facts, orders, positions, rulings), continuity.has_no_fault(entries)
  require continuity.has_each_once(entries, approved.size, new.size)
  require every entry in entries { reflects(entry, ordered, facts, orders, rulings) }

  claim continuity.agree_with(entries, approved, new, orders, revised, places)

  kept = passing.kept(approved, orders.cuts)
  clean_entries_are_clean_evidence(entries, ordered, facts, orders, positions, rulings)
  evidence.clean_is_faithful(ordered)
  clean_frames_are_played(entries, ordered, facts, orders, positions, rulings)
  prove passing.is_revision(revised, kept, orders.retakes)
  prove every entry in entries { continuity.lengthens_its_run(entry, revised, new, places) } by {
    if entry is :unmatched(added) { evidence.held_frame_is_in_its_run(ordered, added.new) }
  }

  prove every entry in entries { continuity.changes_its_frame(entry, approved, kept, revised) }
}

proof fn kept_frames_are_paired(
  entry: Entry,
  ordered: Evidence,
  facts: Evidence,
  orders: Sheet,
  positions: [Size],
  rulings: [Ruling?],
) {
  spec approved = facts.frames.approved
  spec kept = passing.kept(approved, orders.cuts)

  require revises(ordered, facts, orders, positions, rulings), frame.numbers_rise(approved)
  require reflects(entry, ordered, facts, orders, rulings)
  require passing.are_same(kept, facts.frames.new), cuts.pairs_kept(facts.matches, approved, kept)

  claim continuity.is_as_cut(entry, approved, kept)
}
