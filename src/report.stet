// Compares two deliveries, and lays out the result for a person to read.

import ./continuity { Entry }
import ./frame { Frame }
import ./likeness
import ./numbering
import ./passing
import ./sheet { Hold }
import ./slips { Slip }
import ./wording { Finding, Verdict }
import ./frame_number { FrameNumber }

pub data Report { text: Text, has_passed: Bool }

pub fn Report.of(approved: [Frame], new: [Frame], holds: [Hold]) -> Report {
  proved require frame.numbers_rise(approved), frame.numbers_rise(new)

  // A delivery that has lost or changed an approved picture never passes, whatever the sheet says.
  claim if result.has_passed {
    every wanted in approved {
      any given in new { likeness.have_same_checksum(wanted, given) }
    }
  }

  // Nor does one with a picture that nobody approved.
  claim if result.has_passed {
    every given in new {
      any wanted in approved { likeness.have_same_checksum(wanted, given) }
    }
  }

  // Nor one that has lost one of two equal frames, changed the order, or added a frame that
  // no hold asks for.
  claim if result.has_passed {
    any places: List<Size> { passing.is_faithful(approved, new, holds, places) }
  }

  entries = continuity.check(approved, new, holds)
  shift = numbering.shift(approved, new)
  found_slips = slips.find(entries, approved, new, shift)
  runs = runs_of(entries, approved, new)
  has_passed =
    not entries.any(entry => entry.is_fault()) and found_slips.all(slip => slip.is_intended)

  sections = [
    frame_table(runs, approved, new),
    timing_lines(shift, found_slips),
    totals(entries, approved.size, new.size),
  ]

  text = sections.filter(section => not section.is_empty()).join("\n")
  Report { text: text + last_line(has_passed, runs, found_slips), has_passed }
}

// Frames that follow each other in their deliveries and have the same verdict share a row.
data Run { approved: Size?, new: Size?, count: Int, verdict: Verdict }

fn runs_of(entries: [Entry], approved: [Frame], new: [Frame]) -> List<Run> {
  var runs = List<Run>()
  for entry in entries {
    verdict = wording.verdict(entry, approved, new)
    if edit runs.last() is some(run) {
      if run.verdict == verdict
          and entry.approved() == run.approved.map(i => i + run.count)
          and entry.new_position() == run.new.map(j => j + run.count) {
        run.count += 1
        continue
      }
    }

    runs.push(Run { approved: entry.approved(), new: entry.new_position(), count: 1, verdict })
  }

  runs
}

fn frame_table(runs: [Run], approved: [Frame], new: [Frame]) -> Text {
  var rows: List<(Text, Text, Text)> = [("APPROVED", "NEW", "RESULT")]
  for run in runs {
    rows.push(
      (cell(approved, run.approved, run.count), cell(new, run.new, run.count), "{run.verdict}")
    )
  }

  var approved_width = 0, new_width = 0
  for (left, middle, _) in rows {
    approved_width = max(approved_width, left.size)
    new_width = max(new_width, middle.size)
  }

  var text = ""
  for (left, middle, verdict) in rows {
    text.add("{left.pad_end(approved_width)}  {middle.pad_end(new_width)}  {verdict}\n")
  }

  text
}

fn cell(frames: [Frame], start: Size?, count: Int) -> Text {
  at = start else return "-"
  number_range(frames[at].number, frames[at + count - 1].number)
}

fn number_range(first: FrameNumber, last: FrameNumber) -> Text {
  if first == last { "{first}" } else { "{first}-{last}" }
}

fn timing_lines(shift: Int, found_slips: [Slip]) -> Text {
  var text = ""
  if shift != 0 {
    text.add(
      "renumbered: the new numbers start {shift.abs()} {if shift > 0 { "higher" } else { "lower" }}\n"
    )
  }

  for slip in found_slips {
    amount = slip.delay.abs().with_noun("frame", "frames")
    direction = if slip.delay > 0 { "late" } else { "early" }
    excuse = if slip.is_intended { ", as the sheet intends" } else { "" }
    text.add(
      "slip: {amount} {direction} at approved {number_range(slip.first, slip.last)}{excuse}\n"
    )
  }

  text
}

fn totals(entries: [Entry], approved_count: Size, new_count: Size) -> Text {
  matched = entries.count(entry => entry is :matched(_))
  dropped = entries.count(entry => entry is :dropped(_))
  unmatched = entries.count(entry => entry is :unmatched(_))
  "approved frames: {approved_count} ({matched} matched, {dropped} unmatched)\n"
    + "new frames: {new_count} ({matched} matched, {unmatched} unmatched)\n"
}

fn last_line(has_passed: Bool, runs: [Run], found_slips: [Slip]) -> Text {
  var counts = List<Text>()
  for finding in Finding.all {
    count = runs.sum(run => if run.verdict.findings.has(finding) { run.count } else { 0 })
    if count > 0 { counts.push("{count} {finding.name}") }
  }

  slip_count = found_slips.count(slip => not slip.is_intended)
  if slip_count > 0 { counts.push(slip_count.with_noun("slip", "slips")) }
  "{if has_passed { "PASS" } else { "FAIL" }}: {counts.join(", ")}\n"
}
