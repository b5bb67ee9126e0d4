// Compares two deliveries, and lays out the result for a person to read.

part proofs/report

import ./broken_holds { BrokenHold }
import ./continuity { Entry }
import ./cuts { Kept }
import ./edits
import ./frame { Frame }
import ./frame_number { FrameNumber }
import ./hold_runs
import ./likeness
import ./missing_holds { MissingHold }
import ./passing
import ./sheet { Hold, Retake, Sheet }
import ./slips { Slip }
import ./wording { Finding, Verdict }

pub data Report { text: Text, has_passed: Bool }

pub fn Report.of(approved: [Frame], new: [Frame], listed: Sheet, is_short: Bool = false) -> Report {
  proved require frame.numbers_rise(approved), frame.numbers_rise(new)

  // So all that's claimed below holds of this report, for the lines that count.
  claim result
    == Report.of_orders(approved, new, hold_runs.without_inner_holds(listed, approved), is_short)

  Report.of_orders(approved, new, hold_runs.without_inner_holds(listed, approved), is_short)
}

fn Report.of_orders(approved: [Frame], new: [Frame], orders: Sheet, is_short: Bool) -> Report {
  spec kept = passing.kept(approved, orders.cuts)

  proved require frame.numbers_rise(approved), frame.numbers_rise(new)

  // A delivery never passes if it has lost or changed a picture that no cut or retake covers.
  claim if result.has_passed {
    every wanted in approved {
      passing.is_listed(wanted, orders.cuts)
        or passing.is_listed(wanted, orders.retakes)
        or any given in new { likeness.have_same_checksum(wanted, given) }
    }
  }

  // Nor, with no retake, if it has a picture that nobody approved, or that only cut frames had.
  claim if result.has_passed and orders.retakes.is_empty() {
    every given in new {
      any wanted in kept { likeness.have_same_checksum(wanted, given) }
    }
  }

  // Nor if it has lost one of two equal frames, changed the order, added a frame that no hold asks
  // for, left out a hold or a retake, or broken a hold.
  claim if result.has_passed { passing.is_as_ordered(approved, new, orders) }

  // A delivery that just makes the cuts passes, even if it's renumbered, unless the sheet asks for
  // more. With no holds or retakes, no other does. With no cuts, that's the unchanged delivery.
  spec is_as_cut = passing.only_makes_cuts(approved, new, orders.cuts)
  claim if is_as_cut and orders.retakes.is_empty() {
    result.has_passed == not passing.has_short_run(kept, orders)
  }

  claim if orders.holds.is_empty() and orders.retakes.is_empty() { result.has_passed == is_as_cut }

  // An unchanged delivery fails if a cut or a retake covers any of its frames.
  claim if passing.is_unchanged(approved, new) and result.has_passed {
    passing.edits_nothing(approved, orders)
  }

  // The report begins with a table that has every frame of both deliveries in exactly one row. If
  // a row has a box, that has every region of its frames.
  spec outcome = Outcome.of(approved, new, orders)
  claim any table: Text {
    result.text.starts_with(table + "\n") and any rows: List<Row> {
      is_table_of(table, rows, approved, new)
        and has_each_frame_once(rows, approved, new)
        and boxes_have_regions(rows, outcome.entries, approved, new)
    }
  }

  // Its totals add up to the two deliveries' counts, and the verdict comes next.
  claim any pairs: Int {
    result.text.contains(
      totals_text(pairs, approved.size, new.size) + if result.has_passed { "PASS" } else { "FAIL" }
    )
  }

  // Neither the verdict nor any count depends on `is_short`.
  claim result.has_passed == outcome.has_passed
  claim any tally: List<Int> {
    is_tally_of(tally, outcome.entries, approved, new)
      and result.text.ends_with(
        totals(outcome.entries, approved.size, new.size) + last_line(
          outcome.has_passed, tally, outcome.found_slips, outcome.missing, outcome.broken,
          outcome.missing_retakes,
        )
      )
  }

  Outcome { entries, shift, found_slips, missing, broken, missing_retakes, has_passed } =
    Outcome.of(approved, new, orders)
  proof pass_keeps_pictures(approved, new, orders)
  rows = rows_of(entries, approved, new, is_short)
  listing = frame_table(rows, approved, new)
  timing = timing_lines(shift, found_slips, missing, broken, missing_retakes)
  counts = totals(entries, approved.size, new.size)
  details = if timing.is_empty() { "{listing}\n" } else { "{listing}\n{timing}\n" }
  tally = tally_of(rows)
  text =
    "{details}{counts}{last_line(has_passed, tally, found_slips, missing, broken, missing_retakes)}"
  prove text.starts_with(listing + "\n"),
    appears_at(text, counts + if has_passed { "PASS" } else { "FAIL" }, details.size)
  Report { text, has_passed }
}

// A hold inside another on the same run never changes the report.
pub proof fn inner_hold_changes_nothing(
  approved: [Frame],
  new: [Frame],
  listed: Sheet,
  inner: Hold,
  without: Sheet,
  is_short: Bool,
) {
  require frame.numbers_rise(approved), frame.numbers_rise(new)
  require passing.is_inner(inner, listed.holds, passing.kept(approved, listed.cuts))
  require without.holds == listed.holds.filter(hold => hold != inner)
  require without.cuts == listed.cuts, without.retakes == listed.retakes
  claim if Report.of(approved, new, listed, is_short) returns report {
    if Report.of(approved, new, without, is_short) returns other { report == other }
  }

  // Whatever lies inside the inner hold also lies inside the one around it.
  kept = passing.kept(approved, listed.cuts)
  outer_holds_agree(listed.holds, inner, listed.holds, without.holds, kept)
  prove identical(
    hold_runs.without_inner_holds(listed, approved),
    hold_runs.without_inner_holds(without, approved),
  )
}

// All that's found out about a delivery.
data Outcome {
  entries: List<Entry>,
  shift: Int,
  found_slips: List<Slip>,
  missing: List<MissingHold>,
  broken: List<BrokenHold>,
  missing_retakes: List<Retake>,
  has_passed: Bool,
}

fn Outcome.of(approved: [Frame], new: [Frame], orders: Sheet) -> Outcome {
  spec kept = passing.kept(approved, orders.cuts)
  spec is_as_cut = passing.only_makes_cuts(approved, new, orders.cuts)

  proved require frame.numbers_rise(approved), frame.numbers_rise(new)
  claim continuity.has_each_once(result.entries, approved.size, new.size)
  claim continuity.adds_up(result.entries, approved.size, new.size)
  claim if result.has_passed { passing.is_as_ordered(approved, new, orders) }
  claim if is_as_cut and orders.retakes.is_empty() {
    result.has_passed == not passing.has_short_run(kept, orders)
  }

  claim if orders.holds.is_empty() and orders.retakes.is_empty() and result.has_passed { is_as_cut }
  claim if passing.is_unchanged(approved, new) and result.has_passed {
    passing.edits_nothing(approved, orders)
  }

  entries = continuity.check(approved, new, orders)
  shift = slips.renumbering(entries, approved, new, orders.cuts)
  found_slips = slips.find(entries, approved, new, orders.cuts, shift)
  kept_frames = Kept.of(approved, orders.cuts).frames()
  missing = missing_holds.find(entries, kept_frames, orders)
  broken = broken_holds.find(entries, approved, new, kept_frames, orders.holds)
  missing_retakes = edits.missing_retakes(entries, approved, orders)
  has_passed = not entries.any(entry => entry.is_fault())
    and found_slips.all(slip => slip.is_intended)
    and missing.is_empty()
    and broken.is_empty()
    and missing_retakes.is_empty()

  prove if has_passed { passing.is_as_ordered(approved, new, orders) } by {
    clean_entries_follow_sheet(entries, approved, new, orders)
  }

  prove if passing.are_same(kept, new) {
    found_slips.all(slip => slip.is_intended) == is_as_cut
  } by {
    spec due = slips.due_numbers(entries, approved, orders.cuts)
    cuts_are_on_time(entries, approved, new, orders, due, shift)
  }

  prove if passing.are_same(kept, new) {
    missing.is_empty() == not passing.has_short_run(kept, orders)
  } by {
    prove every entry in entries { entry.lengthened_hold() is none }
  }

  prove if passing.are_same(kept, new) { broken.is_empty() } by {
    prove every hold in orders.holds {
      broken_holds.keeps_picture(hold, entries, approved, new, kept)
    } by {
      broken_holds.copies_keep_picture(hold, entries, approved, new, kept)
    }
  }

  prove if orders.holds.is_empty() and orders.retakes.is_empty() and has_passed {
    passing.are_same(kept, new)
  } by {
    cuts_alone_change_nothing_else(approved, new, orders)
  }

  prove if passing.is_unchanged(approved, new) and has_passed {
    passing.edits_nothing(approved, orders)
  } by {
    unchanged_frames_are_unlisted(entries, approved, new, orders)
  }

  Outcome { entries, shift, found_slips, missing, broken, missing_retakes, has_passed }
}

// Frames that follow each other in their deliveries share a row if they have the same verdict,
// apart from its box.
data Row { approved: Size?, new: Size?, count: Int, verdict: Verdict }

// Whether `count` positions from `start` include this one.
spec fn spans(start: Size?, count: Int, at: Int) -> Bool {
  start is some(first) and first <= at < first + count
}

spec fn has_each_frame_once(rows: [Row], approved: [Frame], new: [Frame]) -> Bool {
  (every row in rows { row.count >= 1 })
    and (every i in 0..approved.size { rows.count(row => spans(row.approved, row.count, i)) == 1 })
    and every j in 0..new.size { rows.count(row => spans(row.new, row.count, j)) == 1 }
}

// The row has the entry's frames, across from each other, and no others in their place.
spec fn has_entry(row: Row, entry: Entry) -> Bool {
  any k in 0..row.count {
    is_at(entry.approved(), row.approved, k) and is_at(entry.new_position(), row.new, k)
  }
}

spec fn is_at(position: Size?, start: Size?, k: Int) -> Bool {
  if start is some(first) { position is some(at) and at == first + k } else { position is none }
}

spec fn boxes_have_regions(rows: [Row], entries: [Entry], approved: [Frame], new: [Frame]) -> Bool {
  every entry in entries {
    any row in rows {
      has_entry(row, entry)
        and if row.verdict.box is some(box) { wording.has_every_region(box, entry, approved, new) }
    }
  }
}

spec fn frames_with(finding: Finding, entries: [Entry], approved: [Frame], new: [Frame]) -> Int {
  entries.count(entry => wording.verdict(entry, approved, new).findings.has(finding))
}

spec fn frames_in_rows(finding: Finding, rows: [Row]) -> Int {
  rows.sum(row => if row.verdict.findings.has(finding) { row.count } else { 0 })
}

fn frame_verdict(entry: Entry, approved: [Frame], new: [Frame], is_short: Bool) -> Verdict {
  if is_short {
    wording.short_verdict(entry, approved, new)
  } else {
    wording.verdict(entry, approved, new)
  }
}

fn rows_of(entries: [Entry], approved: [Frame], new: [Frame], is_short: Bool) -> List<Row> {
  claim every i in 0..approved.size {
    result.count(row => spans(row.approved, row.count, i))
      == continuity.approved_mentions(entries, i)
  }

  claim every j in 0..new.size {
    result.count(row => spans(row.new, row.count, j)) == continuity.new_mentions(entries, j)
  }

  claim every row in result { row.count >= 1 }

  // A frame only shares a row that has its own verdict, though the row's box may be larger.
  claim every entry in entries {
    any row in result {
      has_entry(row, entry)
        and wording.stands_for(row.verdict, frame_verdict(entry, approved, new, is_short))
    }
  }

  // So a row's box has every region of its frames.
  claim boxes_have_regions(result, entries, approved, new)

  // Short or not, the rows give each finding to as many frames as have it.
  claim every finding: Finding {
    frames_in_rows(finding, result) == frames_with(finding, entries, approved, new)
  }

  var rows = List<Row>()
  for done, entry in entries {
    invariant every row in rows { row.count >= 1 }

    // The rows so far have each frame as often as the entries so far do.
    invariant every i in 0..approved.size {
      rows.count(row => spans(row.approved, row.count, i))
        == continuity.approved_mentions(entries[..done], i)
    }

    // The same goes for the new delivery's frames.
    invariant every j in 0..new.size {
      rows.count(row => spans(row.new, row.count, j)) == continuity.new_mentions(entries[..done], j)
    }

    // Joining a frame to a row changes no count, and a row's box only grows.
    invariant every finding: Finding {
      frames_in_rows(finding, rows) == frames_with(finding, entries[..done], approved, new)
    }

    invariant every earlier in entries[..done] {
      any row in rows {
        has_entry(row, earlier)
          and wording.stands_for(row.verdict, frame_verdict(earlier, approved, new, is_short))
      }
    }

    verdict = frame_verdict(entry, approved, new, is_short)
    if edit rows.last() is some(row) {
      if row.verdict.joined(verdict) is some(joined)
          and entry.approved() == row.approved.map(i => i + row.count)
          and entry.new_position() == row.new.map(j => j + row.count) {
        row.count += 1
        row.verdict = joined
        continue
      }
    }

    rows.push(Row { approved: entry.approved(), new: entry.new_position(), count: 1, verdict })
  }

  rows
}

// A cell has the numbers of a row's first and last frames, or just one if they're the same.
spec fn is_cell_of(text: Str, frames: [Frame], start: Size?, count: Int) -> Bool {
  at = start else return text == "-"
  (some(first), some(last)) =
    (frames.get(at)?.number, frames.get(at + count - 1)?.number) else return false
  text == if first == last { "{first}" } else { "{first}-{last}" }
}

type Cells = (Text, Text, Text)

spec fn padded(lines: [Cells], widths: (Int, Int)) -> [u8] {
  lines.flat_map(
    line => line.0.pad_end(widths.0) + "  " + line.1.pad_end(widths.1) + "  " + line.2 + "\n"
  )
}

// After the heading, there's one line for each row.
spec fn are_cells_of(lines: [Cells], rows: [Row], approved: [Frame], new: [Frame]) -> Bool {
  lines.size == rows.size + 1 and every at, row in rows {
    is_cell_of(lines[at + 1].0, approved, row.approved, row.count)
      and is_cell_of(lines[at + 1].1, new, row.new, row.count)
  }
}

spec fn is_table_of(text: Str, rows: [Row], approved: [Frame], new: [Frame]) -> Bool {
  any lines: List<Cells> {
    are_cells_of(lines, rows, approved, new)
      and any widths: (Int, Int) { text.bytes == padded(lines, widths) }
  }
}

fn frame_table(rows: [Row], approved: [Frame], new: [Frame]) -> Text {
  claim is_table_of(result, rows, approved, new)

  var lines: List<Cells> = [("APPROVED", "NEW", "RESULT")]
  for done, row in rows {
    invariant are_cells_of(lines, rows[..done], approved, new)

    lines.push(
      (cell(approved, row.approved, row.count), cell(new, row.new, row.count), "{row.verdict}")
    )
  }

  var approved_width = 0, new_width = 0
  for (left, middle, _) in lines {
    approved_width = max(approved_width, left.size)
    new_width = max(new_width, middle.size)
  }

  var text = ""
  for (left, middle, verdict) in lines {
    text.add("{left.pad_end(approved_width)}  {middle.pad_end(new_width)}  {verdict}\n")
  }

  prove text.bytes == padded(lines, (approved_width, new_width))
  text
}

fn cell(frames: [Frame], start: Size?, count: Int) -> Text {
  claim is_cell_of(result, frames, start, count)

  at = start else return "-"
  number_range(frames[at].number, frames[at + count - 1].number)
}

fn number_range(first: FrameNumber, last: FrameNumber) -> Text {
  if first == last { "{first}" } else { "{first}-{last}" }
}

fn timing_lines(
  shift: Int,
  found_slips: [Slip],
  missing: [MissingHold],
  broken: [BrokenHold],
  missing_retakes: [Retake],
) -> Text {
  var text = ""
  if shift != 0 {
    text.add(
      "renumbered: the new numbers start {shift.abs()} {if shift > 0 { "higher" } else { "lower" }}\n"
    )
  }

  for slip in found_slips {
    amount = slip.delay.abs().with_noun("frame", "frames")
    direction = if slip.delay >= 0 { "late" } else { "early" }
    excuse = if slip.is_intended { ", as the sheet intends" } else { "" }
    text.add(
      "slip: {amount} {direction} at approved {number_range(slip.first, slip.last)}{excuse}\n"
    )
  }

  for found in missing {
    length = found.approved_length.with_noun("frame", "frames")
    text.add(
      "missing hold: {found.hold} wasn't lengthened from {length} to {found.listed_length}\n"
    )
  }

  for found in broken {
    text.add("broken hold: {found.hold} changes picture at new frame {found.changes_at}\n")
  }

  for retake in missing_retakes { text.add("missing retake: {retake} has no new picture\n") }

  text
}

spec fn totals_text(pairs: Int, approved_count: Int, new_count: Int) -> [u8] {
  "approved frames: {approved_count} ({pairs} matched, {approved_count - pairs} unmatched)\n"
    + "new frames: {new_count} ({pairs} matched, {new_count - pairs} unmatched)\n"
}

fn totals(entries: [Entry], approved_count: Size, new_count: Size) -> Text {
  proved require continuity.adds_up(entries, approved_count, new_count)
  claim result
    == totals_text(entries.count(entry => entry is :matched(_)), approved_count, new_count)

  matched = entries.count(entry => entry is :matched(_))
  gone = entries.count(entry => entry is :dropped(_) | :cut(_))
  unmatched = entries.count(entry => entry is :unmatched(_))
  "approved frames: {approved_count} ({matched} matched, {gone} unmatched)\n"
    + "new frames: {new_count} ({matched} matched, {unmatched} unmatched)\n"
}

spec fn is_tally_of(tally: [Int], entries: [Entry], approved: [Frame], new: [Frame]) -> Bool {
  tally.size == Finding.all.size and every at, finding in Finding.all {
    tally[at] == frames_with(finding, entries, approved, new)
  }
}

// Counts the frames with each finding, in the order of `Finding.all`.
fn tally_of(rows: [Row]) -> List<Int> {
  claim result.size == Finding.all.size
  claim every at, finding in Finding.all { result[at] == frames_in_rows(finding, rows) }

  Finding.all.map(finding => rows.sum(row => if row.verdict.findings.has(finding) {
    row.count
  } else {
    0
  }))
}

fn last_line(
  has_passed: Bool,
  tally: [Int],
  found_slips: [Slip],
  missing: [MissingHold],
  broken: [BrokenHold],
  missing_retakes: [Retake],
) -> Text {
  claim result.starts_with(if has_passed { "PASS" } else { "FAIL" })

  var counts = List<Text>()
  for at, finding in Finding.all {
    if tally[at] > 0 { counts.push("{tally[at]} {finding.name}") }
  }

  slip_count = found_slips.count(slip => not slip.is_intended)
  if slip_count > 0 { counts.push(slip_count.with_noun("slip", "slips")) }
  if missing.size > 0 {
    counts.push(missing.size.with_noun("missing hold", "missing holds"))
  }

  if broken.size > 0 {
    counts.push(broken.size.with_noun("broken hold", "broken holds"))
  }

  if missing_retakes.size > 0 {
    counts.push(missing_retakes.size.with_noun("missing retake", "missing retakes"))
  }

  "{if has_passed { "PASS" } else { "FAIL" }}: {counts.join(", ")}\n"
}
