# framecheck

A production coordinator receives thousands of rendered frames, and can't watch every delivery
closely. framecheck compares a new delivery of a shot with the approved one. It lists the frames
that were dropped, repeated, swapped or corrupted, says where each picture changed, and shows what
now plays early or late. You can give it a sheet of the changes that you asked for, and it checks
that those were made.

## Comparing two deliveries
A *delivery* is a folder with one picture for each frame. The pictures are raw PPM or PGM files (P6
or P5, at 8 or 16 bits), whose names end in `.ppm`, `.pgm` or `.pnm`. The last digits in a name are
its frame number.

Run these commands from the top of the project. They build the program, draw two small deliveries
and a sheet in a new folder, and compare them.

    stet build -o tmp/framecheck
    python3 test/shot.py tmp/demo
    tmp/framecheck compare tmp/demo/approved tmp/demo/new --holds tmp/demo/holds.txt

The last command prints this report.

```
APPROVED  NEW    RESULT
1-5       1-5    identical
6         -      dropped
7-12      6-11   identical
-         12     repeated: shows approved 12 again
13-19     13-19  identical
21        20     swapped, identical
20        21     swapped, identical
22-27     22-27  identical
28        28     corrupted: looks different at x 100-119 y 30-41
29-30     29-30  identical
31        31     alike: pixels differ at x 0-9 y 0-5
32-33     32-33  identical
34        34     corrupted: can't read the new frame, as the file ends before its last pixel
35-40     35-40  identical
-         41-43  held: hold 40-43, as the sheet intends
41-48     44-51  identical

slip: 1 frame early at approved 7-12
slip: 3 frames late at approved 41-48, as the sheet intends

approved frames: 48 (47 matched, 1 unmatched)
new frames: 51 (47 matched, 4 unmatched)
FAIL: 1 dropped, 1 repeated, 2 swapped, 2 corrupted, 1 alike, 3 held, 44 identical, 1 slip
```

Each row gives frame numbers in both deliveries, and says what happened to those frames. Here,
approved frame 6 was lost, so 7-12 play a frame early until a repeat makes up the time. Such a
change in timing is a *slip*. The sheet asks for frame 40 to stay on screen through 43, so its three
added frames and the delay after them aren't faults.

The command exits with 0 for PASS, 1 for FAIL, and 2 if it couldn't make the check. Leave out
`--holds` if you have no sheet.

A figure that's repainted as it moves can take a row for every frame. If you add `--short`,
neighboring frames that all read just `alike`, just `corrupted` or just `retaken` share one row,
with the smallest box around their changes:

    101-340   101-340   retaken: changed within x 20-149 y 30-41

To see each frame's number, checksum, perceptual hash and format, run
`tmp/framecheck list tmp/demo/new`.

## Writing the sheet
The sheet is one text file, with a line for each change that you asked for. It uses the approved
delivery's frame numbers, and `#` starts a comment.

| Line | Meaning |
|-|-|
| `40-43` | This is a *hold*. The drawing at frame 40 stays on screen for four frames, with a file for each. Later drawings are delayed to make room. |
| `cut 10-15` | These frames go, and later ones come forward. The frames that no cut covers are *kept*. |
| `retake 20-25` | These frames may have new pictures, and at least one has to. |

## Reading the report
Frames are matched by their pictures, so the new delivery may be renumbered. Two frames are *exact
copies* if they have the same checksum, and a *run* is a stretch of neighboring exact copies. To
judge how a picture looks, the program divides it into a grid of 16 by 16 cells. It gives changed
regions in pixels from the top left, to the nearest cell.

| Result | Meaning |
|-|-|
| identical | The frame is an exact copy. The checksum covers the picture's format and every sample. |
| alike | The checksum differs, but each cell is as bright as before, to 2 levels in 255. This may be noise or a dead pixel, so someone has to look. |
| corrupted | The frame is in an approved frame's place, but looks like no approved frame. Or one of the two can't be read. |
| swapped, moved | The frame is out of order. It has traded places with another, or moved by itself. |
| dropped | A kept frame has no match. |
| repeated | An approved frame is shown again, with no hold on the sheet. |
| held | The frame was added to a listed hold, which now has the sheet's length. |
| held, alike; held, corrupted | A held frame isn't an exact copy of its drawing. It still counts toward the hold's length. |
| mistimed | The frame was added to a listed hold that has another length, or skips a frame number. |
| cut | A cut frame is gone. |
| uncut, identical; uncut, alike | A cut frame still plays in its place. |
| retaken | The frame is in a retake and in order, and would otherwise be `alike` or `corrupted`. Both pictures have to be readable, and of one size and format. |
| frozen | The frame would be `retaken`, but it's an exact copy of the one before, and its approved frame isn't a copy of the kept one before. |
| extra | This is any other new frame with no match. |

A delivery passes if every row reads just `identical`, `held`, `cut` or `retaken`, the sheet intends
every slip, and there's no line like these under the table:

    missing hold: 2-4 wasn't lengthened from 1 frame to 3
    broken hold: 2-4 changes picture at new frame 3
    missing retake: 3-4 has no new picture

NOTES.md has the exact rules for these, and for sheets and timings that are less usual.

## Limits
In these examples, a letter is a drawing, `_` is a number with no file, `!` is a file that can't be
read, and frames start at 1.

### A bad delivery can pass
- **Retaken frames still need watching.** A wrong new picture passes. Among new pictures, so can a
  swap, a cut of the wrong frames, or a repeat that isn't `frozen`, since each could be a new
  performance. That includes a freeze whose frames differ by a pixel.
- **A retake that's mostly forgotten passes.** One changed pixel in frame 2 meets `retake 2-5`.
- **A forgotten hold passes if each frame looks like the one before,** since that's how a hold that
  was approved with grain looks. This happens in very slow motion, and also while a small figure
  moves plainly within one grid cell, such as a 40-pixel square that moves 20 pixels a frame in HD.
- **A sheet in the wrong numbering passes an unchanged delivery.** With frames 1-4,
  `retake 1002-1003` only gets a warning on standard error.
- **A retake can put moving pictures in a hold that was approved with grain.** Only a run of exact
  copies is checked for a broken hold.
- **Lengthening one hold can hide that another on the same run was left out.** The next drawing can
  also pass on more than one number. List such holds as one.
- **A hold that starts partway through a run is measured from the run's start.** With `4-6`,
  `a b b b c` passes unchanged, and `a b b b b b c` is `mistimed`.
- **A cut that joins two runs of one drawing shortens its hold.** With `cut 2-3` and `4-7`,
  `a b c a d` passes as `a a a a d`, and fails as `a a a a a d`.
- **A hold that starts on a number with no file holds the next drawing.** For `a _ b _ c _ d` and
  `4-7`, holding `c` on 5-8 passes, and keeping `b` on through 4-7 is `repeated`.
- **A hold that was long enough already isn't measured again,** so it may be longer than listed.
- **A minus sign in a frame number is ignored.** `s.-002.ppm`, `s.-001.ppm` and `s.0000.ppm` are
  read backwards, as frames 2, 1 and 0, with no warning.
- **The checksum catches accidents, and not deliberate forgery.** It's built on the 64-bit xxHash.

### A good delivery can fail
- A retake can get `dropped` frames if it copies or looks like other approved frames, or is long and
  unlike the frames that it replaces. One that shifts the demo's action by a frame passes at 24
  frames, and fails at 48.
- A retake that's nothing like its drawing can also fail in or after a hold, if that drawing skips
  several numbers between its files. With `1-4` and `retake 1-6`, `b _ b _ b _ c` fails as
  `X X X X _ _ c`.
- A grainy hold that's lengthened by looping its frames reads `mistimed` or `extra`, though never
  `repeated`.
- If two holds share a run that skips numbers between its files, filling those numbers can read
  `mistimed`, though the total is right. List them as one hold.

### A failing report can name the wrong fault
- A hold with a new picture can be taken for another drawing, and read `repeated` or `frozen`, if it
  has grain, a frame beside it is lost, or its approved drawing can't be read. That's mostly where
  the drawings around it look alike.
- If a hold's approved drawing can't be read, the slip after it can be wrong. With `4-6`,
  `a b c ! e f g h` delivered as `a b c d d d e f g h` delays approved 5-8 just as intended. But the
  report gives an unintended slip at 7-8, and none at 5-6.
- After a hold, a damaged file can read `extra`, with a `dropped` frame, if its drawing skips
  several numbers between its files.
- A swap that's next to a hold or another fault can come with a `moved` or a `dropped` frame.
- In a cycle of two drawings, a lost frame and a held one nearby can read as a swap. With hold
  `3-4`, `b a b` becomes `a b b` either way.
- If a new render's grain hides the motion, a drop or a repeat is only placed roughly. Added frames
  go to a hold that the sheet lengthens there, but several such holds may read as `mistimed`.
- A regraded fade gets drops that aren't there. A 48-frame fade to black that's made 10% darker has
  5 `dropped` frames, 5 `extra` ones and 5 slips.
- A renumbered delivery that lacks its first file gets a slip over the whole shot. If 1-6 come as
  1001-1006 with no 1001, the numbers "start 1001 higher", and the rest is `1 frame early`.

### A long shot can be slow
Each picture is read once, in strips, and 1.5 KB is kept of it. On four cores, HD frames that the
system has cached go at about 1,800 a second, in 13 MB. Matching them takes longer the more the
deliveries differ, and at worst grows with the square of their length. These are rough times for
30,000 frames.

| The new delivery | Seconds |
|-|-|
| It's unchanged, or has a few faults | 2 to 5 |
| It makes 15,000 cuts | 3 |
| It holds each of 15,000 drawings for two frames | 15 |
| It makes some of 15,000 cuts, and ignores others | 26 |
| It sticks on frame 10 | 47 |
| It's a visible retake of every frame | 54 |
| It has nothing in common with the approved one, or goes black after frame 10 | 120 to 155 |

## What's proved, and what's only tested
The program is written in Stet, whose prover checks claims about the code for every input. Run
`stet prove` to check the proofs, and `stet test --scripts` to run the tests.

The proofs start from the frames' checksums and brightness, and hold for any sheet, whenever the
check finishes. They don't cover which pictures look alike, or the wording of the RESULT column and
of the last line. A hold that lies inside another on the same run is ignored, and doesn't count as a
hold here. src/passing.stet has the exact definition of a pass.

### Proved of a delivery that passes
- Each kept frame has a new frame of its own, in the approved order. Outside a retake, that's an
  exact copy. Inside one, it's only proved to be readable, and of the same size and format.
- Every other new frame is an exact copy of a listed hold's drawing, or of its retake, so a cut
  frame has no frame of its own. A hold only lengthens the run that it starts in, with the cuts and
  retakes made, and never a later run of the same drawing.
- If a hold was lengthened, its drawing is on just as many consecutive frame numbers as the sheet
  says. It can only stay longer if a second hold is on the same run, and then the total length is
  only tested.
- No hold is missing. Wherever the approved picture stayed for less time than the sheet asks, a hold
  was lengthened. Frames that look alike count as staying.
- No hold is broken. The frames that it covers in its drawing's run still have one picture.
- No retake is missing. Each that covers a kept frame has changed at least one, if only by a pixel.
- It isn't the unchanged delivery, if a cut or a retake covers an approved frame.

### Proved to pass
- If no retake is listed and no hold is missing, an undamaged delivery with just the listed cuts
  made passes, even in a cycle or renumbered. With no cuts, that's the unchanged delivery. If the
  sheet has no holds or retakes, nothing else passes.
- The exact copies that bring a hold to the sheet's length are called `held`. That's proved where
  the sheet has only holds, no other is of the same drawing, the frames on either side look
  different, and the hold has been matched with its own approved frames.

### Proved of every report, short or full
- No frame is called a repeat of an approved frame that a hold covers. Nor is an exact copy of such
  a frame called a repeat of anything, if it plays next to that frame's match. Matching a hold's
  frames with the right drawing is only tested, within the limits above.
- A repeat is an exact copy of the frame that it names. If it's a copy of no approved frame, it
  looks like the named one, or like that one's match.
- Each frame of both deliveries is in exactly one printed row, and the printed totals add up to each
  delivery's count.
- A hold inside another on the same run changes nothing: the report is the same without its line.
- The verdict and all of the counts are the same with and without `--short`.
- A row's box contains every region that's found for its frames. That the regions are right, that
  the box is the smallest, and how both are printed are only tested.
- A matched pair is called identical exactly when both frames are readable and their checksums are
  equal.
- The pairs that aren't called swapped or moved are in the same order in both deliveries.
- `compare` prints that report. It says PASS and exits with 0, or says FAIL and exits with 1.

It's also proved that no bytes can crash the parser of picture headers or of the sheet, and that
no two holds which are read from a sheet have the same first frame.

### Only tested
Tests check the following on chosen and generated inputs, within the limits above.
- The cells' checksums and brightness, and the cost of the best match, agree with plain versions.
- File names, picture headers and the sheet are read rightly. Two lines that clash, or two sheets,
  stop the check.
- A whole delivery with right holds passes. That's tried on every small retiming of a dozen short
  shots, on long cycles, and however little the drawings around the holds differ.
- Right holds and retakes pass together, even if the shot skips numbers. Damaged files outside the
  holds change nothing that's said of the other frames.
- A failing report lists the right holds and retakes as missing or broken, with the right numbers.
- The right frames are called `uncut`, an exact copy of a cut frame doesn't pass as the retake of
  another, and a frozen frame fails.
- A slip that the sheet doesn't explain fails a delivery with holds or retakes. The drawing after a
  lengthened hold passes on just one number, with or without gaps in the approved numbers.
- A hold has to start on time, and renumbering doesn't change the verdict on a lengthened shot.
- `compare` makes its report from the folders, the sheet and the options that it was given.
- With `--short`, the right frames share a row, and the lines under the table stay the same. That's
  checked against a plain version that works from the full report's text.
- Faults and regions get the right names, in generated deliveries and in a shot of 3,000 frames
  that's copied, rendered again, regraded, cut and retaken.
- A damaged picture is reported, and a file that changes as it's read stops the check.
- Each picture is read once, none is kept, and a large one is never held whole.
- The rest of the check finishes and doesn't crash. Indexes and sums that aren't proved safe are
  checked at run time.
