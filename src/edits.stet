// Amends the verdicts that the pictures give, where the sheet orders a cut or a retake.

import ./continuity { Entry, Pair, Ruling, Unmatched }
import ./cuts
import ./evidence { Evidence }
import ./frame { Frame }
import ./likeness
import ./pairing { Pairing }
import ./sheet { Sheet }
import ./surplus { Held, Span, Surplus }

pub fn apply(entries: [Entry], facts: Evidence, orders: Sheet) -> List<Entry> {
  (approved, new) = (facts.frames.approved, facts.frames.new)

  // Holds are measured against the shot as it was ordered, which has only the kept frames.
  positions = cuts.kept_positions(approved, orders.cuts)
  revised = positions.map(i => approved[i])
  ordered = Evidence.of(Pairing.of(revised, new), orders.holds, facts.matches.narrowed(positions))

  entries.map(entry => match entry {
    :dropped(i) if cuts.is_cut(approved[i].number, orders.cuts) => :cut(i)
    :matched(pair) =>
      :matched(Pair { ..pair, ruling: ruling(facts, orders, positions, pair.approved) })
    :unmatched(frame) => :unmatched(measured_again(frame, ordered, positions))
    else => entry
  })
}

// Rules on the match of approved frame i, if it has one. `positions` has the kept frames'.
fn ruling(facts: Evidence, orders: Sheet, positions: [Size], i: Size) -> Ruling? {
  (approved, new) = (facts.frames.approved, facts.frames.new)
  j = try facts.matches.of_approved[i]
  if cuts.is_cut(approved[i].number, orders.cuts) { return :uncut }

  is_retaken = facts.matches.of_new[j]?.order == :in_order
    and is_new_picture(approved[i], new[j])
    and orders.retakes.any(retake => retake.covers(approved[i].number))
  if not is_retaken { return none }

  kept_before = positions[..positions.partition_point(at => at < i)].last()
  stays = j > 0 and likeness.of_frames(new[j - 1], new[j]) is :identical
  stayed = kept_before is some(at) and likeness.of_frames(approved[at], approved[i]) is :identical
  if stays and not stayed { :frozen } else { :retaken }
}

fn is_new_picture(approved: Frame, new: Frame) -> Bool {
  approved.content is :readable(before)
    and new.content is :readable(after)
    and before.shape == after.shape
    and before.checksum != after.checksum
}

// The shot as it was ordered says which frames are held. Any other keeps the reason that it had.
// `positions` says where each frame of that shot is in the approved delivery.
fn measured_again(frame: Unmatched, ordered: Evidence, positions: [Size]) -> Unmatched {
  reason: Surplus = match ordered.reasons[frame.new] {
    some(:held(held)) => :held(Held {
      ..held,
      drawing: positions[held.drawing],
      run: Span { start: positions[held.run.start], end: positions[held.run.end - 1] + 1 },
    })
    _ if frame.reason is not :held(_) => frame.reason
    some(:stray(k)) => :stray(positions[k])
    else => :extra
  }

  Unmatched { new: frame.new, reason, screen_time: ordered.screen_times[frame.new] }
}
