// Amends the verdicts that the pictures give, where the sheet orders a cut or a retake.

part proofs/edits

import ./continuity { Entry, Pair, Ruling, Unmatched }
import ./cuts
import ./evidence { Evidence }
import ./frame { Frame }
import ./likeness
import ./pairing { Pairing }
import ./passing
import ./sheet { Retake, Sheet }
import ./span { Span }
import ./surplus { Held, Surplus }

pub fn apply(entries: [Entry], facts: Evidence, orders: Sheet) -> List<Entry> {
  spec kept = passing.kept(facts.frames.approved, orders.cuts)

  proved require frame.numbers_rise(facts.frames.approved), frame.numbers_rise(facts.frames.new)
  proved require every entry in entries { continuity.records(entry, facts) }
  proved require continuity.has_each_once(
    entries, facts.frames.approved.size, facts.frames.new.size,
  )
  claim continuity.are_amended(entries, result)
  claim every entry in result {
    if entry is :matched(pair)
        and passing.is_listed(facts.frames.approved[pair.approved], orders.cuts) {
      entry.is_fault()
    }
  }

  claim if continuity.has_no_fault(result) {
    any revised: List<Frame> {
      any places: List<Size> {
        continuity.agree_with(
          result, facts.frames.approved, facts.frames.new, orders, revised, places,
        )
      }
    }
  }

  claim if passing.are_same(kept, facts.frames.new)
      and cuts.pairs_kept(facts.matches, facts.frames.approved, kept) {
    every entry in result { continuity.is_as_cut(entry, facts.frames.approved, kept) }
  }

  (approved, new) = (facts.frames.approved, facts.frames.new)
  positions = cuts.kept_positions(approved, orders.cuts)
  rulings = List.filled_by(approved.size, i => ruling(facts, orders, positions, i))

  // Holds are measured against the shot as it was ordered: the kept frames, with their new
  // pictures.
  revised = positions.map(i => match retaken_by(facts, rulings, i) {
    some(j) => Frame { number: approved[i].number, content: new[j].content }
    none => approved[i]
  })

  ordered = Evidence.of(Pairing.of(revised, new), orders.holds, facts.matches.narrowed(positions))
  prove revises(ordered, facts, orders, positions, rulings)
  amended: List<Entry> = entries.map(entry => match entry {
    :dropped(i) if cuts.is_cut(approved[i].number, orders.cuts) => :cut(i)
    :dropped(_) | :cut(_) => entry
    :matched(pair) => :matched(Pair { ..pair, ruling: rulings[pair.approved] })
    :unmatched(frame) => {
      reason = revised_reason(frame, ordered, positions)
      :unmatched(Unmatched {
        new: frame.new,
        reason,
        screen_time: ordered.screen_times[frame.new],
        retaken_drawing: if reason is :held(held) {
          retaken_by(facts, rulings, held.drawing)
        } else {
          none
        },
      })
    }
  })

  prove every entry in amended { reflects(entry, ordered, facts, orders, rulings) }
  proof continuity.amended_entries_add_up(entries, amended, approved.size, new.size)
  prove if continuity.has_no_fault(amended) {
    continuity.agree_with(amended, approved, new, orders, revised, ordered.matches.places())
  } by {
    clean_entries_are_as_ordered(amended, ordered, facts, orders, positions, rulings)
  }

  prove if passing.are_same(kept, new) and cuts.pairs_kept(facts.matches, approved, kept) {
    every entry in amended { continuity.is_as_cut(entry, approved, kept) }
  } by {
    prove every entry in amended { continuity.is_as_cut(entry, approved, kept) } by {
      kept_frames_are_paired(entry, ordered, facts, orders, positions, rulings)
    }
  }

  amended
}

// Returns the new frame that has approved frame i's new picture, if it's retaken.
fn retaken_by(facts: Evidence, rulings: [Ruling?], i: Size) -> Size? {
  if rulings[i] is some(:retaken) { facts.matches.of_approved[i] } else { none }
}

// Rules on the match of approved frame i, if it has one. `positions` has the kept frames'.
fn ruling(facts: Evidence, orders: Sheet, positions: [Size], i: Size) -> Ruling? {
  claim is_ruling_of(result, facts, orders, i)

  (approved, new) = (facts.frames.approved, facts.frames.new)
  j = try facts.matches.of_approved[i]
  if cuts.is_cut(approved[i].number, orders.cuts) { return :uncut }

  is_retaken = facts.matches.of_new[j]?.order == :in_order
    and is_new_picture(approved[i], new[j])
    and orders.retakes.any(retake => retake.covers(approved[i].number))
  if not is_retaken { return none }

  kept_before = positions[..positions.partition_point(at => at < i)].last()
  stays = j > 0 and likeness.of_frames(new[j - 1], new[j]) is :identical
  stayed = kept_before is some(at) and likeness.of_frames(approved[at], approved[i]) is :identical
  if stays and not stayed { :frozen } else { :retaken }
}

fn is_new_picture(approved: Frame, new: Frame) -> Bool {
  approved.content is :readable(before)
    and new.content is :readable(after)
    and before.shape == after.shape
    and before.checksum != after.checksum
}

// The shot as it was ordered says which frames are held. Any other keeps the reason that it had.
// `positions` says where each frame of that shot is in the approved delivery.
fn revised_reason(frame: Unmatched, ordered: Evidence, positions: [Size]) -> Surplus {
  match ordered.reasons[frame.new] {
    some(:held(held)) => :held(Held {
      ..held,
      drawing: positions[held.drawing],
      run: Span { start: positions[held.run.start], end: positions[held.run.end - 1] + 1 },
    })
    _ if frame.reason is not :held(_) => frame.reason
    some(:stray(k)) => :stray(positions[k])
    else => :extra
  }
}

pub spec fn misses_no_retake(entries: [Entry], approved: [Frame], orders: Sheet) -> Bool {
  every retake in orders.retakes {
    if any frame in passing.kept(approved, orders.cuts) { retake.covers(frame.number) } {
      any entry in entries {
        entry.retaken() is some(pair)
          and approved.get(pair.approved) is some(frame)
          and retake.covers(frame.number)
      }
    }
  }
}

// Returns the retakes that have a kept frame and no `retaken` one, in frame order.
pub fn missing_retakes(entries: [Entry], approved: [Frame], orders: Sheet) -> List<Retake> {
  claim result.is_empty() == misses_no_retake(entries, approved, orders)

  kept_numbers = cuts.kept_positions(approved, orders.cuts).map(i => approved[i].number)
  retaken = entries.filter_map(entry => entry.retaken()).map(pair => approved[pair.approved].number)
  orders.retakes
    .filter(retake => retake.covers_any(kept_numbers) and not retake.covers_any(retaken))
    .sorted_by(retake => retake.first)
}
