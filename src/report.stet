// Lays out the outcome of a comparison for a person to read.

import ./continuity { Entry }
import ./frame { Frame }
import ./frame_number { FrameNumber }
import ./hold_runs
import ./outcome { Outcome }
import ./passing
import ./sheet { Hold, Sheet }
import ./wording { Finding, Verdict }

pub data Report { text: Text, has_passed: Bool }

pub fn Report.of(approved: [Frame], new: [Frame], listed: Sheet, is_short: Bool = false) -> Report {
  proved require frame.numbers_rise(approved), frame.numbers_rise(new)

  // So all that's claimed of the outcome, and of its layout below, holds of this report.
  claim result == Report.of_outcome(Outcome.of(approved, new, listed), approved, new, is_short)

  Report.of_outcome(Outcome.of(approved, new, listed), approved, new, is_short)
}

fn Report.of_outcome(outcome: Outcome, approved: [Frame], new: [Frame], is_short: Bool) -> Report {
  proved require continuity.has_each_once(outcome.entries, approved.size, new.size)
  proved require continuity.adds_up(outcome.entries, approved.size, new.size)

  // The report begins with a table that has every frame of both deliveries in exactly one row. If
  // a row has a box, that has every region of its frames.
  claim any table: Text {
    result.text.starts_with(table + "\n") and any rows: List<Row> {
      is_table_of(table, rows, approved, new)
        and has_each_frame_once(rows, approved, new)
        and boxes_have_regions(rows, outcome.entries, approved, new)
    }
  }

  // Its totals add up to the two deliveries' counts, and the verdict comes next.
  claim any pairs: Int {
    result.text.contains(
      totals_text(pairs, approved.size, new.size) + if result.has_passed { "PASS" } else { "FAIL" }
    )
  }

  // Neither the verdict nor any count depends on `is_short`.
  claim result.has_passed == outcome.has_passed
  claim any tally: List<Int> {
    is_tally_of(tally, outcome.entries, approved, new)
      and result.text.ends_with(
        totals(outcome.entries, approved.size, new.size) + last_line(outcome, tally)
      )
  }

  rows = rows_of(outcome.entries, approved, new, is_short)
  listing = frame_table(rows, approved, new)
  remarks = timing_lines(outcome) + unmet_order_lines(outcome)
  details = if remarks.is_empty() { "{listing}\n" } else { "{listing}\n{remarks}\n" }
  counts = totals(outcome.entries, approved.size, new.size)
  tally = tally_of(rows)
  text = "{details}{counts}{last_line(outcome, tally)}"
  prove text.starts_with(listing + "\n"),
    appears_at(text, counts + if outcome.has_passed { "PASS" } else { "FAIL" }, details.size)
  Report { text, has_passed: outcome.has_passed }
}

// A hold inside another on the same run never changes the report.
pub proof fn inner_hold_changes_nothing(
  approved: [Frame],
  new: [Frame],
  listed: Sheet,
  inner: Hold,
  without: Sheet,
  is_short: Bool,
) {
  require frame.numbers_rise(approved), frame.numbers_rise(new)
  require passing.is_inner(inner, listed.holds, passing.kept(approved, listed.cuts))
  require without.holds == listed.holds.filter(hold => hold != inner)
  require without.cuts == listed.cuts, without.retakes == listed.retakes
  claim if Report.of(approved, new, listed, is_short) returns report {
    if Report.of(approved, new, without, is_short) returns other { report == other }
  }

  // Whatever lies inside the inner hold also lies inside the one around it.
  kept = passing.kept(approved, listed.cuts)
  hold_runs.outer_holds_agree(listed.holds, inner, listed.holds, without.holds, kept)
  prove identical(
    hold_runs.without_inner_holds(listed, approved),
    hold_runs.without_inner_holds(without, approved),
  )
}

// Frames that follow each other in their deliveries share a row if they have the same verdict,
// apart from its box.
data Row { approved: Size?, new: Size?, count: Int, verdict: Verdict }

// Whether `count` positions from `start` include this one.
spec fn spans(start: Size?, count: Int, at: Int) -> Bool {
  start is some(first) and first <= at < first + count
}

spec fn has_each_frame_once(rows: [Row], approved: [Frame], new: [Frame]) -> Bool {
  (every row in rows { row.count >= 1 })
    and (every i in 0..approved.size { rows.count(row => spans(row.approved, row.count, i)) == 1 })
    and every j in 0..new.size { rows.count(row => spans(row.new, row.count, j)) == 1 }
}

// The row has the entry's frames, across from each other, and no others in their place.
spec fn has_entry(row: Row, entry: Entry) -> Bool {
  any k in 0..row.count {
    is_at(entry.approved(), row.approved, k) and is_at(entry.new_position(), row.new, k)
  }
}

spec fn is_at(position: Size?, start: Size?, k: Int) -> Bool {
  if start is some(first) { position is some(at) and at == first + k } else { position is none }
}

spec fn boxes_have_regions(rows: [Row], entries: [Entry], approved: [Frame], new: [Frame]) -> Bool {
  every entry in entries {
    any row in rows {
      has_entry(row, entry)
        and if row.verdict.box is some(box) { wording.has_every_region(box, entry, approved, new) }
    }
  }
}

spec fn frames_with(finding: Finding, entries: [Entry], approved: [Frame], new: [Frame]) -> Int {
  entries.count(entry => wording.verdict(entry, approved, new).findings.has(finding))
}

spec fn frames_in_rows(finding: Finding, rows: [Row]) -> Int {
  rows.sum(row => if row.verdict.findings.has(finding) { row.count } else { 0 })
}

fn frame_verdict(entry: Entry, approved: [Frame], new: [Frame], is_short: Bool) -> Verdict {
  if is_short {
    wording.short_verdict(entry, approved, new)
  } else {
    wording.verdict(entry, approved, new)
  }
}

fn rows_of(entries: [Entry], approved: [Frame], new: [Frame], is_short: Bool) -> List<Row> {
  claim every i in 0..approved.size {
    result.count(row => spans(row.approved, row.count, i))
      == continuity.approved_mentions(entries, i)
  }

  claim every j in 0..new.size {
    result.count(row => spans(row.new, row.count, j)) == continuity.new_mentions(entries, j)
  }

  claim every row in result { row.count >= 1 }

  // A frame only shares a row that has its own verdict, though the row's box may be larger.
  claim every entry in entries {
    any row in result {
      has_entry(row, entry)
        and wording.stands_for(row.verdict, frame_verdict(entry, approved, new, is_short))
    }
  }

  // So a row's box has every region of its frames.
  claim boxes_have_regions(result, entries, approved, new)

  // Short or not, the rows give each finding to as many frames as have it.
  claim every finding: Finding {
    frames_in_rows(finding, result) == frames_with(finding, entries, approved, new)
  }

  var rows = List<Row>()
  for done, entry in entries {
    invariant every row in rows { row.count >= 1 }

    // The rows so far have each frame as often as the entries so far do.
    invariant every i in 0..approved.size {
      rows.count(row => spans(row.approved, row.count, i))
        == continuity.approved_mentions(entries[..done], i)
    }

    // The same goes for the new delivery's frames.
    invariant every j in 0..new.size {
      rows.count(row => spans(row.new, row.count, j)) == continuity.new_mentions(entries[..done], j)
    }

    // Joining a frame to a row changes no count, and a row's box only grows.
    invariant every finding: Finding {
      frames_in_rows(finding, rows) == frames_with(finding, entries[..done], approved, new)
    }

    invariant every earlier in entries[..done] {
      any row in rows {
        has_entry(row, earlier)
          and wording.stands_for(row.verdict, frame_verdict(earlier, approved, new, is_short))
      }
    }

    verdict = frame_verdict(entry, approved, new, is_short)
    if edit rows.last() is some(row) {
      if row.verdict.joined(verdict) is some(joined)
          and entry.approved() == row.approved.map(i => i + row.count)
          and entry.new_position() == row.new.map(j => j + row.count) {
        row.count += 1
        row.verdict = joined
        continue
      }
    }

    rows.push(Row { approved: entry.approved(), new: entry.new_position(), count: 1, verdict })
  }

  rows
}

// A cell has the numbers of a row's first and last frames, or just one if they're the same.
spec fn is_cell_of(text: Str, frames: [Frame], start: Size?, count: Int) -> Bool {
  at = start else return text == "-"
  (some(first), some(last)) =
    (frames.get(at)?.number, frames.get(at + count - 1)?.number) else return false
  text == if first == last { "{first}" } else { "{first}-{last}" }
}

type Cells = (Text, Text, Text)

spec fn padded(lines: [Cells], widths: (Int, Int)) -> [u8] {
  lines.flat_map(
    line => line.0.pad_end(widths.0) + "  " + line.1.pad_end(widths.1) + "  " + line.2 + "\n"
  )
}

// After the heading, there's one line for each row.
spec fn are_cells_of(lines: [Cells], rows: [Row], approved: [Frame], new: [Frame]) -> Bool {
  lines.size == rows.size + 1 and every at, row in rows {
    is_cell_of(lines[at + 1].0, approved, row.approved, row.count)
      and is_cell_of(lines[at + 1].1, new, row.new, row.count)
  }
}

spec fn is_table_of(text: Str, rows: [Row], approved: [Frame], new: [Frame]) -> Bool {
  any lines: List<Cells> {
    are_cells_of(lines, rows, approved, new)
      and any widths: (Int, Int) { text.bytes == padded(lines, widths) }
  }
}

fn frame_table(rows: [Row], approved: [Frame], new: [Frame]) -> Text {
  claim is_table_of(result, rows, approved, new)

  var lines: List<Cells> = [("APPROVED", "NEW", "RESULT")]
  for done, row in rows {
    invariant are_cells_of(lines, rows[..done], approved, new)

    lines.push(
      (cell(approved, row.approved, row.count), cell(new, row.new, row.count), "{row.verdict}")
    )
  }

  var approved_width = 0, new_width = 0
  for (left, middle, _) in lines {
    approved_width = max(approved_width, left.size)
    new_width = max(new_width, middle.size)
  }

  var text = ""
  for (left, middle, verdict) in lines {
    text.add("{left.pad_end(approved_width)}  {middle.pad_end(new_width)}  {verdict}\n")
  }

  prove text.bytes == padded(lines, (approved_width, new_width))
  text
}

fn cell(frames: [Frame], start: Size?, count: Int) -> Text {
  claim is_cell_of(result, frames, start, count)

  at = start else return "-"
  number_range(frames[at].number, frames[at + count - 1].number)
}

fn number_range(first: FrameNumber, last: FrameNumber) -> Text {
  if first == last { "{first}" } else { "{first}-{last}" }
}

fn timing_lines(outcome: Outcome) -> Text {
  var text = ""
  if outcome.shift != 0 {
    direction = if outcome.shift > 0 { "higher" } else { "lower" }
    text.add("renumbered: the new numbers start {outcome.shift.abs()} {direction}\n")
  }

  for slip in outcome.slips {
    amount = slip.delay.abs().with_noun("frame", "frames")
    direction = if slip.delay >= 0 { "late" } else { "early" }
    excuse = if slip.is_intended { ", as the sheet intends" } else { "" }
    text.add(
      "slip: {amount} {direction} at approved {number_range(slip.first, slip.last)}{excuse}\n"
    )
  }

  text
}

// Lists the holds and retakes that the delivery hasn't made as the sheet asks.
fn unmet_order_lines(outcome: Outcome) -> Text {
  var text = ""
  for found in outcome.missing_holds {
    length = found.approved_length.with_noun("frame", "frames")
    text.add(
      "missing hold: {found.hold} wasn't lengthened from {length} to {found.listed_length}\n"
    )
  }

  for found in outcome.broken_holds {
    text.add("broken hold: {found.hold} changes picture at new frame {found.changes_at}\n")
  }

  for retake in outcome.missing_retakes {
    text.add("missing retake: {retake} has no new picture\n")
  }

  text
}

spec fn totals_text(pairs: Int, approved_count: Int, new_count: Int) -> [u8] {
  "approved frames: {approved_count} ({pairs} matched, {approved_count - pairs} unmatched)\n"
    + "new frames: {new_count} ({pairs} matched, {new_count - pairs} unmatched)\n"
}

fn totals(entries: [Entry], approved_count: Size, new_count: Size) -> Text {
  proved require continuity.adds_up(entries, approved_count, new_count)
  claim result
    == totals_text(entries.count(entry => entry is :matched(_)), approved_count, new_count)

  matched = entries.count(entry => entry is :matched(_))
  gone = entries.count(entry => entry is :dropped(_) | :cut(_))
  unmatched = entries.count(entry => entry is :unmatched(_))
  "approved frames: {approved_count} ({matched} matched, {gone} unmatched)\n"
    + "new frames: {new_count} ({matched} matched, {unmatched} unmatched)\n"
}

spec fn is_tally_of(tally: [Int], entries: [Entry], approved: [Frame], new: [Frame]) -> Bool {
  tally.size == Finding.all.size and every at, finding in Finding.all {
    tally[at] == frames_with(finding, entries, approved, new)
  }
}

// Counts the frames with each finding, in the order of `Finding.all`.
fn tally_of(rows: [Row]) -> List<Int> {
  claim result.size == Finding.all.size
  claim every at, finding in Finding.all { result[at] == frames_in_rows(finding, rows) }

  Finding.all.map(finding => rows.sum(row => if row.verdict.findings.has(finding) {
    row.count
  } else {
    0
  }))
}

fn last_line(outcome: Outcome, tally: [Int]) -> Text {
  claim result.starts_with(if outcome.has_passed { "PASS" } else { "FAIL" })

  var counts = List<Text>()
  for at, finding in Finding.all {
    if tally[at] > 0 { counts.push("{tally[at]} {finding.name}") }
  }

  other_faults: List<(Int, Str)> = [
    (outcome.slips.count(slip => not slip.is_intended), "slip"),
    (outcome.missing_holds.size, "missing hold"),
    (outcome.broken_holds.size, "broken hold"),
    (outcome.missing_retakes.size, "missing retake"),
  ]

  for (count, noun) in other_faults {
    if count > 0 { counts.push(count.with_noun(noun, "{noun}s")) }
  }

  "{if outcome.has_passed { "PASS" } else { "FAIL" }}: {counts.join(", ")}\n"
}
