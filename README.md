# framecheck

Compares a new delivery of rendered frames with the approved one, and lists the dropped, repeated,
swapped and corrupted frames, where they changed, and what plays early or late.

    stet build -o tmp/framecheck
    python3 test/shot.py tmp/demo    # draws two small deliveries and a hold sheet
    tmp/framecheck compare tmp/demo/approved tmp/demo/new --holds tmp/demo/holds.txt

```
APPROVED  NEW    RESULT
1-5       1-5    identical
6         -      dropped
7-12      6-11   identical
-         12     repeated: shows approved 12 again
13-19     13-19  identical
21        20     swapped, identical
20        21     swapped, identical
22-27     22-27  identical
28        28     corrupted: looks different at x 100-119 y 30-41
29-30     29-30  identical
31        31     alike: pixels differ at x 0-9 y 0-5
32-33     32-33  identical
34        34     corrupted: can't read the new frame, as the file ends before its last pixel
35-40     35-40  identical
-         41-43  held: hold 40-43, as the sheet intends
41-48     44-51  identical

slip: 1 frame early at approved 7-12
slip: 3 frames late at approved 41-48, as the sheet intends

approved frames: 48 (47 matched, 1 unmatched)
new frames: 51 (47 matched, 4 unmatched)
FAIL: 1 dropped, 1 repeated, 2 swapped, 2 corrupted, 1 alike, 3 held, 44 identical, 1 slip
```

It exits with 0 for PASS, 1 for FAIL, and 2 if it couldn't make the check.
`tmp/framecheck list tmp/demo/new` prints each frame's number, checksum, perceptual hash and format.

## The short report
A figure that's repainted as it moves starts a new row whenever its regions shift. With
`compare --short`, a stretch of frames that all read just `alike`, just `corrupted` or just
`retaken` takes one row, wherever each frame changed:

    101-340   101-340   retaken: changed within x 20-149 y 30-41

That's the smallest box around all of their regions, both where they look different and where only
pixels differ. It's always in numbers, even for the whole frame, and a stretch of one frame has the
same form. A row runs on through numbers that have no file, and may span two retakes that adjoin.

A frame keeps its full text if it has another size or format than its approved frame, or if either
can't be read. So do rows with other words, such as `swapped, alike`. The lines under the table and
the exit code are the same as without `--short`.

## What it reads
- **A delivery** is a folder of raw PPM or PGM pictures (P6 or P5, 8 or 16 bits), named `.ppm`,
  `.pgm` or `.pnm`. The last digits in a name are its frame number.
- **The sheet** is optional, and has a line for each hold, cut or retake, in approved numbers. `#`
  starts a comment, and the same line twice counts once. A second `--holds` stops the check.

| Line | Meaning |
|-|-|
| `40-43` | A hold: the drawing at approved frame 40 stays on screen for four frames |
| `cut 10-15` | These frames go. The frames that no cut covers are *kept* |
| `retake 20-25` | These frames may have new pictures, and at least one has to |

The check stops, naming both lines, if two holds have the same first frame and different last
frames, two cuts or two retakes overlap, or a cut covers a hold's first number. A cut wins over a
retake. A cut that's wholly before or after the approved delivery only gets a warning, as does a
hold or a retake with no kept frame. A hold that lies inside another, with its drawing in the same
run, is ignored once the lines have been checked.

The held drawing is the first approved frame that the hold covers, with its exact copies. Pictures
can't tell grain from slow motion, so an approved frame with another checksum is another drawing,
however alike. A new frame that's matched with that one, or is an exact copy of it, isn't part of
the hold's length. This has a limit: **a grainy hold that's lengthened by looping its frames
fails,** as `mistimed` or `extra`, though never as `repeated`.

## What it reports
Only frames that read just `identical`, `held`, `cut` or `retaken` pass, and only slips that the
sheet intends. A missing hold, a broken hold or a missing retake fails too.

| Result | Meaning |
|-|-|
| identical | The same checksum, which covers the picture's format and every sample |
| alike | Another checksum, but each cell of a 16 by 16 grid is as bright, to 2 levels in 255 |
| corrupted | In an approved frame's place, but like no approved frame. Or one of the two can't be read |
| swapped, moved | Out of order: it has traded places with another frame, or moved by itself |
| dropped | A kept frame with no match |
| cut | A cut frame that's gone |
| uncut, identical; uncut, alike | A cut frame that still plays in its place |
| retaken | In a retake, a frame in order that would be `alike` or `corrupted`. Both pictures have to be readable, and of one size and format |
| frozen | It would be `retaken`, but it's an exact copy of the frame before, and its approved frame isn't a copy of the kept one before |
| repeated | An approved frame shown again, with no hold on the sheet |
| held | An added frame of a listed hold, which now has the sheet's length |
| held, alike; held, corrupted | A held frame without the drawing's checksum. It fails, but counts toward the hold's length |
| mistimed | An added frame of a listed hold that has another length, or skips a frame number |
| extra | Any other new frame with no match |

Frames are matched by their pictures, so a delivery may be renumbered or rendered again. Regions
are in pixels from the top left, to the nearest grid cell.

A drawing stays on screen through numbers that the approved delivery skips, as in a shot on twos. So
a lengthened hold is meant to delay what follows by the sheet's length, less the numbers that its
run had up to the next drawing, or by zero if that's negative. The delays of several holds add up.
Any other delay is a plain **slip**, which reads `0 frames late` if a drawing should have been
delayed and wasn't. A lengthened hold still needs a file on each of its numbers.

A hold is **missing** if it gets no `held` or `mistimed` frame, and its approved length is less than
the sheet's. Each has a line after the slips:

    missing hold: 2-4 wasn't lengthened from 1 frame to 3

The approved length counts frame numbers, with or without files. It starts with the drawing's run of
exact copies, and goes on through frames that each look like the one before. So a grainy hold that
was approved passes unchanged. This has a limit: **a hold that's left out of motion too slow to see
passes.** For this rule, holds that start in the same run count as one, from their lowest first
frame to their highest last. So **lengthening one of them can hide that the other was left out.**
List them as one hold.

A hold is **broken** if a retake changes its picture partway. Take the approved frames that it covers
within its drawing's run of exact copies, and that read just `identical` or `retaken`. Their new
frames all have to be exact copies of the first. So with `2-4` and `retake 2-4`, `a b b b c` may
become `a X X X c`, but not `a X b b c`. A line after the missing holds names the first that differs:

    broken hold: 2-4 changes picture at new frame 3

A **cut** is meant to bring what follows forward by its length, counting numbers with or without
files, and that adds up with the holds' delays. Any other timing is a plain slip, even
`0 frames late`. A cut moves nothing if it has an `uncut` frame, or no kept frame before it, and
renumbering is measured from the first kept frame. Among equal frames, as in a cycle, the sheet says
which went. Holds keep their approved numbers and listed lengths, but are measured with the cuts
made. So `2-4` with `cut 3-4` turns `a b c d e` into `a b b b e`.

**Retaken frames still need watching, since a wrong new picture passes.** A retake excuses no drop,
repeat, swap or slip that the check finds, and a hold whose drawing is retaken holds the new
picture. A retake with no `retaken` frame has a line after any missing or broken holds:

    missing retake: 3-4 has no new picture

This has a limit: **among a retake's new pictures, a swap, a wrong cut, or a repeat other than a
`frozen` one can pass,** since pictures can't tell those from a new performance.

Retaken frames are matched by their pictures too. So a right retake can fail, with `dropped` frames,
if it copies or looks like other approved frames, or is long and unlike the frames that it replaces.

Where the pictures allow two readings, a failing report may give the wrong one:
- A swap that's next to a hold or another fault can come with a `moved` or a `dropped` frame.
- In a cycle of two drawings, a lost frame and a held one nearby can read as a swap. With hold
  `3-4`, `b a b` becomes `a b b` either way.
- If a new render's grain hides the motion, a drop or a repeat is only placed roughly. Added frames
  go to a hold that the sheet lengthens there, but several such holds may read as `mistimed`.
- A hold with a new picture can be taken for another drawing, and read `repeated` or `frozen`, if it
  has grain, a frame beside it is lost, or its approved drawing can't be read. That's mostly in
  motion too slow to see.

If two holds share a run that skips numbers between its files, filling those numbers can fail as
`mistimed`, though the total is right. List them as one hold.

## Speed
Each picture is read once, in strips, and 1.5 KB is kept of it. On four cores, HD frames that the
system has cached go at about 1,800 a second, in 13 MB. Aligning 30,000 frames takes a few seconds.
If the deliveries have nothing in common the time is quadratic: two minutes for 30,000. It also
grows with the difference in length: 15 seconds if 15,000 frames are each held for two. With
15,000 cuts it takes 3 seconds, or 26 if some are made and some are ignored.

## What's proved, and what's tested
These are proved for any fingerprints and any sheet, whenever the check finishes.
src/passing.stet defines a pass, in terms of the frames and the sheet alone. An *exact copy* has the
same checksum, and a *run* is a stretch of exact copies. Two things are only tested throughout:
which pictures look alike, and the wording of the RESULT column and of the last line. A hold that's
ignored, as it's inside another, doesn't count as a hold here.

**If a delivery passes:**
- Each kept frame has a new frame of its own, in the approved order. Outside a retake, that's an
  exact copy. Inside one, it's only proved to be readable, and of the same size and format. So
  **a retake's new pictures can be out of order or repeated, and still pass.**
- Every other new frame is an exact copy of a listed hold's drawing, or of its retake, so a cut
  frame has no frame of its own. A hold only lengthens the run that it starts in, with the cuts and
  retakes made, and never a later run of the same drawing.
- If a hold was lengthened, its drawing is on just as many consecutive frame numbers as the sheet
  says. It can only stay longer if a second hold is on the same run, and then the total length is
  only tested.
- No hold is missing: wherever the approved length is less than the sheet's, a hold was lengthened.
  A hold that was long enough already isn't measured again. So it may be longer than the sheet says.
- No hold is broken: the frames that it covers in its drawing's run still have one picture. A hold
  that was approved with grain has no such run, so **a retake may give it pictures that move.**
- No retake is missing: each that covers a kept frame has changed at least one, if only by a pixel.
- It isn't the unchanged delivery, if a cut or a retake covers an approved frame.

**What has to pass:**
- If no retake is listed and no hold is missing, an undamaged delivery with just the listed cuts
  made passes, even in a cycle or renumbered. With no cuts, that's the unchanged delivery. If the
  sheet has no holds or retakes, nothing else passes.
- The exact copies that bring a hold to the sheet's length are called `held`. That's proved where
  the sheet has only holds, no other is of the same drawing, the frames on either side look
  different, and the hold has been matched with its own approved frames.

That a whole delivery with lengthened holds or retakes passes is only tested, within the limits
above.

**In every report, short or full:**
- No frame is called a repeat of an approved frame that a hold covers. Nor is an exact copy of such
  a frame called a repeat of anything, if it plays next to that frame's match. Matching a hold's
  frames with the right drawing is only tested, within the limits above.
- A repeat is an exact copy of the frame that it names. If it's a copy of no approved frame, it
  looks like the named one, or like that one's match.
- Each frame of both deliveries is in exactly one printed row, and the printed totals add up to each
  delivery's count.
- A hold inside another on the same run changes nothing: the report is the same without its line.
- The verdict and all of the counts are the same with and without `--short`.
- A row's box contains every region that's found for its frames. That the regions are right, that
  the box is the smallest, and how both are printed are only tested.
- A matched pair is called identical exactly when both frames are readable and their checksums are
  equal.
- The pairs that aren't called swapped or moved are in the same order in both deliveries.
- `compare` prints that report. It says PASS and exits with 0, or says FAIL and exits with 1.

It's also proved that no bytes can crash the parser of picture headers or of the sheet, and that
no two holds which are read from a sheet have the same first frame.

Only tested:
- The tile checksums and brightness, and the alignment's cost, each against a plain version.
- That file names, picture headers and the sheet are read rightly, and that two lines which clash,
  or two sheets, stop the check.
- That right holds pass: on every small retiming of a dozen short shots, on long cycles, and however
  little the drawings around them differ.
- That right holds and retakes pass together, on ones or twos, and that damaged files outside the
  holds change nothing that's said of the other frames.
- Which holds and retakes a failing report lists as missing or broken, and with what numbers.
- Which frames a failing report calls `uncut`, that an exact copy of a cut frame doesn't pass as the
  retake of another, and that a frozen frame fails.
- That a slip which the sheet doesn't explain fails a delivery with holds or retakes, and that the
  drawing after a lengthened hold passes on just one number, with or without gaps in the approved
  numbers.
- That a hold starts on time, and that renumbering doesn't change the verdict on a lengthened shot.
- That `compare` makes its report from the folders, the sheet and the options that it was given.
- Which frames share a row with `--short`, and that the lines on timing and on what's missing stay
  the same, against a plain version that works from the full report's text.
- That faults and regions get the right names, on generated deliveries and on a shot of 3,000 frames
  that's copied, rendered again, regraded, cut and retaken.
- That a damaged picture is reported, and that a file which changes as it's read stops the check.
- That each picture is read once, that none is kept, and that a large one is never held whole.
- That the rest of the check finishes and doesn't crash. Indexes and sums that aren't proved safe
  are checked at run time.

The checksum is built on the 64-bit xxHash. It catches accidents, not deliberate forgery.
