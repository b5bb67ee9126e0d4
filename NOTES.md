# Notes

## Open questions about the spec
- **Should a repeat near a changed hold read `extra`, to be safe?** Rule 1 depends on finding the
  hold's new picture. If the hold has grain, a frame beside it is lost, or its approved drawing
  can't be read, that picture can still be matched with another drawing, mostly in motion too slow
  to see. It then reads `repeated`, in a report that fails anyway. The alternative would also rename
  real repeats there.

## Settled by the owner
- **Does `--short` fold a frame that can't be read into a stretch?** No. It keeps its text, and
  splits the stretch.
- **Is a retake missing if all of its frames are cut?** No. It only gets a warning.
- **Has an unchanged delivery made a cut, if a hold would put the same frames back?** No. So
  `a b b b d` can't pass `2-4` with `cut 3-4`, though `a b b c d` may become `a b b b d`.
- **Does a cut frame fail if its approved file is damaged?** No. It reads `cut` and passes, and a
  warning names the damage.
- **May a later drawing go back to its approved number after a hold?** No. That takes a listed cut.
- **Does a `held` frame of one hold stand for another on the same run?** Yes. They count as one when
  looking for missing holds.
- **Whose frame numbers does the hold sheet use?** The approved delivery's, so that a slip earlier
  in the new delivery can't move a hold off its drawing.
- **What if a listed hold runs longer than the sheet says?** It's still never called a repeat, but
  it is a fault: the report gives its length on screen beside the sheet's.
- **Is a drawing that stays on screen in both deliveries a repeat, if the sheet omits it?** No. It
  was approved that way, and only differences between the deliveries are reported.
- **Does a frame pass if it looks alike but has another checksum?** No. A dead pixel and harmless
  render noise look the same to a coarse hash, so a person has to decide.
- **Does a ruined frame among a hold's added ones count toward its length?** No. It's `extra` if
  it's unreadable or unlike the hold's matched frames, and it splits the hold, which reads
  `mistimed`.
- **Do overlapping holds stop the check?** Only if they start on the same frame and end on different
  ones. A hold only lengthens the run that it starts in, and one inside another there adds nothing.
- **Which "simple raw pictures"?** Raw Netpbm: PGM (P5) and PPM (P6), at 8 or 16 bits.

## Rules that must always hold
1. A hold listed on the sheet is never reported as an accidental repeat.
2. Every frame in both deliveries is matched or listed as unmatched exactly once.
3. Frames that look alike but have different exact checksums are never called identical.
4. A delivery with a dropped, repeated, swapped or corrupted frame never passes. A listed cut isn't
   a drop, and a new picture in a listed retake isn't corrupted. This has a limit: among a retake's
   new pictures, a new performance can't be told from a swap, a wrong cut, or a repeat other than a
   `frozen` one.
5. A damaged picture is reported, and never crashes the check or hides the other frames.
6. Each picture is read once, and no more than one frame is in memory at a time.
7. In a delivery that passes, every new frame is an exact copy of the approved frame that it's
   matched with, or of the drawing that it holds, or else it's a retake's new picture.
8. A lengthened hold only passes if its drawing is on just as many consecutive frame numbers as the
   sheet says.
9. A delivery with a missing hold, a broken hold or a missing retake never passes.
10. An unchanged, undamaged delivery passes if no hold is missing, even if it's renumbered. But it
    fails if it ignores a cut or a retake.
11. Renumbering aside, the drawing after a lengthened hold passes on just one frame number.
12. A cut or a retake excuses only its own frames. In a passing delivery, no cut frame still plays
    in its place, and every other approved frame plays in order, as an exact copy unless it's in a
    retake. Rule 4's limit applies here too.
13. An undamaged delivery with just the listed cuts made, and no holds or retakes listed, always
    passes, even in a cycle or renumbered.
14. `--short` never changes the verdict, the exit code or any count.
15. With `--short`, a row's box contains every region that the full report gives for its frames.
16. A hold inside another on the same run never changes the report.

## Other rules
- A folder with no pictures, a picture with no number, or two with the same number stops the check.
  So does a file that can't be opened or changes as it's read, or a link that leaves its folder.
- Hidden files are ignored. Other files that aren't pictures are skipped, with a warning.
- A file with bytes after its last pixel is damaged. `list` exits with 1 if any frame is damaged.
- A sheet with a line that can't be read stops the check. A hold that covers no kept frame gets
  a warning. Any kind of line break ends a line, even a carriage return alone.
- Where holds overlap, a frame belongs to the one that starts last. A hold also takes in
  exact copies that play just before or after it. It has the whole run that it starts in, unless
  another starts there too and isn't inside it. So `2-3` and `4-6` on one run pass on five frames.
- A hold's length on screen is its run of frames that each look like the one before. A frame that's
  matched with another drawing, or is an exact copy of one, ends the run. An approved frame that
  can't be read doesn't count as another drawing.
- The length on screen is only checked if frames were added to the hold, since a shortened hold
  shows up as dropped frames. It's missing too if its approved length was already less than the
  sheet's.
- An approved frame that can't be read looks like no other, so it ends a hold's approved length.
- A mistimed hold with the right count of frames names the first number that it skips, in the new
  delivery's numbering. With the wrong count, it only gives the count.
- If a listed frame is shown again away from its hold, or isn't the hold's first drawing, it's
  `extra`. So is a run of just the sheet's length that another drawing cuts off from its hold, and a
  frame that's added where the drawing comes back, as after the second b of `b c b` with hold `1-3`.
- If a new frame is matched with a hold's, no exact copy in its run is `repeated`, whatever else it
  looks like. So a hold whose approved drawing can't be read gives `held, corrupted`.
- An added frame between two holds goes to the one whose drawing it's an exact copy of.
- If the new delivery only lengthens drawings, each frame is matched within its own run of copies,
  even in a cycle. A run's first frames are matched, so a drawing that starts early is a slip.
- If only listed holds have changed its timing, a changed hold's first frames are matched too, with
  or without a retake, and whatever is damaged around it. The same goes for each stretch between two
  unchanged drawings that play just once.
- Failing that, a visibly changed picture that stays beside a hold is the last choice for another
  drawing's match, even after an unreadable file.
- Inside a hold, missing file numbers say which frames were dropped. With none, it's the last ones,
  or in a noisy render those that fit worst. Numbers past the end of a delivery say nothing.
  Nor, after a listed hold, does a gap that's no wider than the approved delivery's own.
- A copy or lookalike of some approved frame is never called corrupted, unless the approved frame in
  its place can't be read. So a frozen frame is a repeat and a drop.
- A frame that's both corrupted and out of order is a drop and an extra. If every frame is visibly
  changed, as by a new grade, swaps are only reported as corrupted frames.
- Slips go by frame number, so a missing file alone isn't one, and a jump in the numbers is. A new
  first number counts as renumbering, which passes, if that puts the first frame that's matched in
  order on time. If that frame is off either way, it counts if it makes more of the numbers agree.
- Only a hold whose added frames read `held` is meant to delay anything. The sum of those delays,
  less the cuts, is intended whatever slips came earlier. Of two holds on one run, each is measured
  from its own part.
- A lengthened hold is timed by its first frame. Filling the gaps inside its run isn't a slip.
- A report with a dropped, swapped or moved frame lists no slip of `0 frames`.
- A cut with an `uncut` frame is meant to move nothing. Holds are still measured as if it were made.
- A cut frame that plays out of its place reads `cut`, and the new frame is `repeated` or `extra`.
- If a cut joins the runs of two holds, they count as one, less any cut that lies between them. If
  one is inside the other, it's ignored.
- A hold's approved length goes by the approved pictures, even if they're retaken.
- A broken hold's run is taken with the cuts made. Each of two holds on one run is checked by
  itself, and gets its own line.
- With `--short`, a frame is "of another size or format" if it differs in that from its approved
  frame. A stretch runs on where both deliveries change size together.
- If the checksum shows a change that no cell does, the full report gives no region, and the box for
  `--short` is the whole frame.
