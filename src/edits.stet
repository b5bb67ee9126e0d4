// Amends the verdicts that the pictures give, where the sheet orders a cut or a retake.

import ./continuity { Entry, Pair, Unmatched }
import ./cuts
import ./evidence { Evidence }
import ./pairing { Pairing }
import ./sheet { Sheet }
import ./surplus { Held, Span, Surplus }

pub fn apply(entries: [Entry], facts: Evidence, orders: Sheet) -> List<Entry> {
  (approved, new) = (facts.frames.approved, facts.frames.new)

  // Holds are measured against the shot as it was ordered, which has only the kept frames.
  positions = cuts.kept_positions(approved, orders.cuts)
  revised = positions.map(i => approved[i])
  ordered = Evidence.of(Pairing.of(revised, new), orders.holds, facts.matches.narrowed(positions))

  entries.map(entry => match entry {
    :dropped(i) if cuts.is_cut(approved[i].number, orders.cuts) => :cut(i)
    :matched(pair) if cuts.is_cut(approved[pair.approved].number, orders.cuts) =>
      :matched(Pair { ..pair, ruling: :uncut })
    :unmatched(frame) => :unmatched(measured_again(frame, ordered, positions))
    else => entry
  })
}

// The shot as it was ordered says which frames are held. Any other keeps the reason that it had.
// `positions` says where each frame of that shot is in the approved delivery.
fn measured_again(frame: Unmatched, ordered: Evidence, positions: [Size]) -> Unmatched {
  reason: Surplus = match ordered.reasons[frame.new] {
    some(:held(held)) => :held(Held {
      ..held,
      drawing: positions[held.drawing],
      run: Span { start: positions[held.run.start], end: positions[held.run.end - 1] + 1 },
    })
    _ if frame.reason is not :held(_) => frame.reason
    some(:stray(k)) => :stray(positions[k])
    else => :extra
  }

  Unmatched { new: frame.new, reason, screen_time: ordered.screen_times[frame.new] }
}
