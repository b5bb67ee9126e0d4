# Notes

In the examples, a letter is a drawing, `_` is a number with no file, and frames start at 1. A *run*
is a stretch of neighboring frames that are exact copies of each other.

## Open questions about the spec
- **Should a right retake pass where a hold changes which of a drawing's numbers have files?** With
  `1-4` and `retake 1-6`, `b _ b _ b _ c` fails as `X X X X _ _ c` if `X` is nothing like `b`.
  Approved 5 reads `dropped`, as the missing file number outweighs so poor a likeness. A small
  repaint passes, though a damaged file in one can be misplaced in the same way. It has only been
  seen where a drawing skips two or more numbers between its own files. It looks like a bug, but
  mending it would change an answer.

## Rules that must always hold
1. A hold listed on the sheet is never reported as an accidental repeat. This has a limit: a hold's
   new picture can be matched with another drawing if the hold has grain, a frame beside it is lost,
   or its approved drawing can't be read. It then reads `repeated`, in a report that fails anyway,
   since a repeat near a changed hold keeps its name.
2. Every frame in both deliveries is matched or listed as unmatched exactly once.
3. Frames that look alike but have different exact checksums are never called identical.
4. A delivery with a dropped, repeated, swapped or corrupted frame never passes, and a cut or a
   retake excuses only its own frames. So in a pass, no cut frame still plays in its place, every
   kept frame plays in order, as an exact copy or a retake's new picture, and every other new frame
   is an exact copy of the drawing that it holds. This has a limit: among a retake's new pictures, a
   new performance can't be told from a swap, a wrong cut, or a repeat other than a `frozen` one.
5. A damaged picture is reported, and never crashes the check or hides the other frames.
6. Each picture is read once, and no more than one frame is in memory at a time.
7. A lengthened hold only passes if its drawing is on just as many consecutive frame numbers as the
   sheet says.
8. Renumbering aside, the drawing after a lengthened hold passes on just one frame number. Two holds
   on one run are the exception: with `2-3` and `4-6`, `a b _ b c` passes both as `a b b b c` and as
   `a b _ b b b c`.
9. A delivery with a missing hold, a broken hold or a missing retake never passes. Nor does an
   unchanged one that ignores a cut, even if a hold would put the same frames back. So with `2-4`
   and `cut 3-4`, `a b b b d` fails unchanged, though `a b b c d` may become `a b b b d`.
10. An undamaged delivery with just the listed cuts made passes, even in a cycle or renumbered,
    unless a hold or a retake is missing. With no cuts, that's the unchanged delivery.
11. `--short` never changes the verdict, the exit code or any count, and a row's box contains every
    region that the full report gives for its frames.
12. A hold inside another on the same run never changes the report.

## Other rules
### Files and the sheet
- A folder with no pictures, a picture with no number, or two with the same number stops the check.
  So does a file that can't be opened or changes as it's read, or a link that leaves its folder.
- Hidden files are ignored. Other files that aren't pictures are skipped, with a warning.
- A file with bytes after its last pixel is damaged. `list` exits with 1 if any frame is damaged.
- A sheet with a line that can't be read stops the check. Any kind of line break ends a line, even a
  carriage return alone. The same line twice counts once.
- A second `--holds` stops the check.
- The check stops, naming both lines, if two holds have the same first frame and different last
  frames, two cuts or two retakes overlap, or a cut covers a hold's first number.
- A cut that's wholly before or after the approved delivery only gets a warning, as does a hold or a
  retake with no kept frame.

### Matching frames
- A drawing that stays on screen in both deliveries isn't a repeat, even if the sheet omits it.
- A copy or lookalike of some approved frame is never called corrupted, unless the approved frame in
  its place can't be read. So a freeze on an approved picture is a repeat and a drop.
- A frame that's both corrupted and out of order is a drop and an extra. If every frame is visibly
  changed, as by a new grade, swaps are only reported as corrupted frames.
- If the new delivery only lengthens drawings, each frame is matched within its own run, even in a
  cycle. A run's first frames are matched, so a drawing that starts early is a slip.
- If only listed holds have changed its timing, a changed hold's first frames are matched too, with
  or without a retake, and whatever is damaged around it. The same goes for each stretch between two
  unchanged drawings that play just once.
- Failing that, a visibly changed picture that stays beside a hold is the last choice for another
  drawing's match, even after an unreadable file.
- Inside a hold, missing file numbers say which frames were dropped. With none, it's the last ones,
  or in a noisy render those that fit worst. Numbers past the end of a delivery say nothing.
  Nor, after a listed hold, does a gap that's no wider than the approved delivery's own.

### A hold's frames
- The held drawing is the first approved frame that the hold covers, with its exact copies. Pictures
  can't tell grain from slow motion, so an approved frame with another checksum is another drawing.
- Where holds overlap, a frame belongs to the one that starts last. A hold also takes in
  exact copies that play just before or after it. It has the whole run that it starts in, unless
  another starts there too and isn't inside it. So `2-3` and `4-6` on one run pass on five frames.
- An added frame between two holds goes to the one whose drawing it's an exact copy of.
- If a listed frame is shown again away from its hold, or isn't the hold's first drawing, it's
  `extra`. So is a run of just the sheet's length that another drawing cuts off from its hold, and a
  frame that's added where the drawing comes back, as after the second b of `b c b` with hold `1-3`.
- If a new frame is matched with a hold's, no exact copy in its run is `repeated`, whatever else it
  looks like. So a hold whose approved drawing can't be read gives `held, corrupted`.

### A hold's length
- A hold's length on screen is its stretch of frames that each look like the one before. A frame
  that's matched with another drawing, or is an exact copy of one, ends the stretch. An approved
  frame that can't be read doesn't count as another drawing.
- An added frame that's unreadable, or unlike the hold's matched frames, is `extra`. It splits the
  hold, which reads `mistimed`.
- The length on screen is only checked if frames were added to the hold, since a shortened hold
  shows up as dropped frames.
- A mistimed hold with too many or too few frames gives its length on screen beside the sheet's.
  With the right count, it names the first number that it skips, in the new delivery's numbering.
- A hold is missing if it gets no `held` or `mistimed` frame, and its approved length is less than
  the sheet's. For this, holds that start in the same run count as one, from their lowest first
  frame to their highest last.
- The approved length counts frame numbers, with or without files. It starts with the drawing's run,
  and goes on through frames that each look like the one before. It goes by the approved pictures,
  even if they're retaken, and one that can't be read ends it.
- A hold is broken if a retake changes its picture partway. Take the approved frames that it covers
  in its drawing's run, and that read just `identical` or `retaken`. Their new frames all have to be
  exact copies of the first, and the report names the first that isn't. So with `2-4` and
  `retake 2-4`, `a b b b c` may become `a X X X c`, but not `a X b b c`. Each of two holds on one
  run is checked by itself, and gets its own line.

### Cuts and retakes
- A cut wins over a retake. A hold whose drawing is retaken holds the new picture.
- A retake is missing if it has a kept frame, and none reads `retaken`.
- Among equal frames, as in a cycle, the sheet says which were cut.
- A cut frame that's gone passes even if its approved file is damaged. A warning names the damage.
- A cut frame that plays out of its place reads `cut`, and the new frame is `repeated` or `extra`.
- Holds keep their approved numbers and listed lengths. Their runs are measured with every cut made,
  even one with an `uncut` frame. So `2-4` with `cut 3-4` turns `a b c d e` into `a b b b e`.
- If a cut joins the runs of two holds, they count as one, less any cut that lies between them. If
  one is inside the other, it's ignored.

### Slips
- Slips go by frame number, so a missing file alone isn't one, and a jump in the numbers is. A new
  first number counts as renumbering, which passes, if that puts the first frame that's matched in
  order on time. If that frame is off either way, it counts if it makes more of the numbers agree.
- A drawing stays on screen through numbers that the approved delivery skips. So a hold whose added
  frames read `held` is meant to delay what follows by the sheet's length, less the numbers that its
  run had up to the next drawing, or by zero if that's negative. Of two holds on one run, each is
  measured from its own part. No other hold is meant to delay anything.
- A cut is meant to bring what follows forward by its length, counting numbers with or without
  files. It moves nothing if it has an `uncut` frame, or no kept frame before it, and renumbering is
  measured from the first kept frame.
- The sum of the holds' delays, less the cuts, is intended whatever slips came earlier. Any other
  timing is a plain slip. It reads `0 frames late` if a drawing is on its approved number, but
  should have moved.
- A lengthened hold is timed by its first frame. Filling the gaps inside its run isn't a slip.
- A report with a dropped, swapped or moved frame lists no slip of `0 frames`.

### The report
- Under the table come any renumbering, slips, missing holds, broken holds and missing retakes, in
  that order. They're the same with `--short`.
- With `--short`, a box covers both where frames look different and where only pixels differ. It's
  always in numbers, even for the whole frame or a stretch of one frame.
- A short row goes on through numbers that have no file, over two retakes that adjoin, and where
  both deliveries change size together.
- With `--short`, a frame keeps its full text, and splits the stretch, if it has another size or
  format than its approved frame, or if either can't be read. So do rows with other words, such as
  `swapped, alike`.
- If the checksum shows a change that no cell does, the full report gives no region, and the box for
  `--short` is the whole frame.
