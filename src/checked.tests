// Checks a new delivery against an approved one, with the sheet given as its text.

import ./continuity
import ./frame { Frame }
import ./reel
import ./report { Report }
import ./sheet
import ./wording

// The deliveries are written as in reel.tests, and `first_number` is the new one's.
pub fn report_of(approved: Str, new: Str, sheet_text: Str = "", first_number: Int = 1) -> Report {
  Report.of(reel.frames(approved), reel.frames(new, first_number), sheet.parse(sheet_text))
}

// Returns what the report's RESULT column says of each frame.
pub fn worded(approved: [Frame], new: [Frame], sheet_text: Str = "") -> List<Text> {
  entries = continuity.check(approved, new, sheet.parse(sheet_text))
  entries.map(entry => "{wording.verdict(entry, approved, new)}")
}
