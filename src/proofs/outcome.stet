// Carries what's known of the entries over to the two deliveries.

part of outcome

spec fn misses_nothing(entries: [Entry], approved: [Frame], new: [Frame], orders: Sheet) -> Bool {
  kept = passing.kept(approved, orders.cuts)
  missing_holds.misses_none(entries, kept, orders)
    and edits.misses_no_retake(entries, approved, orders)
    and every hold in orders.holds {
      broken_holds.keeps_picture(hold, entries, approved, new, kept)
    }
}

proof fn nothing_is_left_out(
  entries: [Entry],
  approved: [Frame],
  new: [Frame],
  orders: Sheet,
  revised: [Frame],
  places: [Size],
) {
  require continuity.agree_with(entries, approved, new, orders, revised, places)
  require misses_nothing(entries, approved, new, orders)
  claim passing.follows_sheet(approved, new, orders, revised, places)

  kept = passing.kept(approved, orders.cuts)
  prove passing.misses_no_hold(revised, kept, new, orders, places)
}

proof fn clean_entries_follow_sheet(
  entries: [Entry],
  approved: [Frame],
  new: [Frame],
  orders: Sheet,
) {
  require misses_nothing(entries, approved, new, orders)
  require any revised: List<Frame> {
    any places: List<Size> {
      continuity.agree_with(entries, approved, new, orders, revised, places)
    }
  }

  claim passing.is_as_ordered(approved, new, orders)

  prove every revised: List<Frame> {
    every places: List<Size> {
      if continuity.agree_with(entries, approved, new, orders, revised, places) {
        passing.follows_sheet(approved, new, orders, revised, places)
      }
    }
  } by {
    nothing_is_left_out(entries, approved, new, orders, revised, places)
  }
}

proof fn pass_keeps_pictures(approved: [Frame], new: [Frame], orders: Sheet) {
  spec kept = passing.kept(approved, orders.cuts)

  claim if passing.is_as_ordered(approved, new, orders) {
    every wanted in kept {
      passing.is_listed(wanted, orders.retakes)
        or any given in new { likeness.have_same_checksum(wanted, given) }
    }
  }

  claim if passing.is_as_ordered(approved, new, orders) and orders.retakes.is_empty() {
    every given in new {
      any wanted in kept { likeness.have_same_checksum(wanted, given) }
    }
  }

  prove every revised: List<Frame> {
    if passing.is_revision(revised, kept, orders.retakes) and orders.retakes.is_empty() {
      revised == kept
    }
  }
}

proof fn cuts_alone_change_nothing_else(approved: [Frame], new: [Frame], orders: Sheet) {
  spec kept = passing.kept(approved, orders.cuts)

  require passing.is_as_ordered(approved, new, orders),
    orders.holds.is_empty(),
    orders.retakes.is_empty()

  claim passing.are_same(kept, new)

  prove every revised: List<Frame> {
    every places: List<Size> {
      if passing.follows_sheet(approved, new, orders, revised, places) {
        passing.are_same(kept, new)
      }
    }
  } by {
    continuity.nothing_added(revised, new, places)
  }
}

proof fn cuts_are_on_time(
  entries: [Entry],
  approved: [Frame],
  new: [Frame],
  orders: Sheet,
  due: [Int],
  shift: Int,
) {
  spec kept = passing.kept(approved, orders.cuts)
  spec is_as_cut = passing.only_makes_cuts(approved, new, orders.cuts)

  require passing.are_same(kept, new), slips.are_closed_up(due, approved, orders.cuts)
  require continuity.has_each_once(entries, approved.size, new.size)
  require every entry in entries { continuity.is_as_cut(entry, approved, kept) }
  require if is_as_cut and any entry in entries { entry is :matched(_) } {
    shift == new[0].number - kept[0].number
  }

  claim slips.are_on_time(entries, due, new, shift) == is_as_cut

  first = kept.first() else return
  prove every k, frame in kept {
    if slips.are_on_time(entries, due, new, shift) {
      new[k].number
        == frame.number - passing.cut_between(orders.cuts, first.number, frame.number) + shift
    }
  } by {
    prove continuity.new_mentions(entries, k) == 1
  }
}

proof fn unchanged_frames_are_unlisted(
  entries: [Entry],
  approved: [Frame],
  new: [Frame],
  orders: Sheet,
) {
  require continuity.has_each_once(entries, approved.size, new.size)
  require edits.misses_no_retake(entries, approved, orders)
  require every entry in entries {
    entry is :matched(pair)
      and pair.likeness is :identical
      and pair.approved < approved.size
      and not passing.is_listed(approved[pair.approved], orders.cuts)
  }

  claim passing.edits_nothing(approved, orders)
}
