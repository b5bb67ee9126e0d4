// Amends the verdicts that the pictures give, where the sheet orders a cut or a retake.

import ./continuity { Entry, Pair }
import ./cuts
import ./evidence { Evidence }
import ./sheet { Sheet }

pub fn apply(entries: [Entry], facts: Evidence, orders: Sheet) -> List<Entry> {
  approved = facts.frames.approved
  entries.map(entry => match entry {
    :dropped(i) if cuts.is_cut(approved[i].number, orders.cuts) => :cut(i)
    :matched(pair) if cuts.is_cut(approved[pair.approved].number, orders.cuts) =>
      :matched(Pair { ..pair, ruling: :uncut })
    else => entry
  })
}
