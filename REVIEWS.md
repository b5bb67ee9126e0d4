# Reviews

## 2027-01-08, at 6aca1ac
Tried on the built program:
- About 60,000 generated jobs of holds, cuts and retakes, on ones, on twos and in cycles, both right
  and with one fault.
- `--short` against the full report, and its box against 1,500 sets of known changes, in all formats.
- Links, pipes, odd names, one delivery inside another, damaged files, and a 200 MB frame.
- Ten kinds of delivery of 30,000 frames.

Nothing crashed, and `--short` gave no wrong answer. The three bugs all need a hold and a retake.
None of them lets a bad delivery pass.

Below, a letter is a drawing, `_` is a number with no file, and frames start at 1.

### Bug 1: a listed hold is reported as a repeat
`a` to `e` are `draw(1)` to `draw(5)` of test/shot.py, as PPM files. `C` is `c` with the ball
repainted from (150, 20, 20) to (20, 150, 20).

    approved  a _ b _ c c _ d _ e
    new       a _ C C _ d _ e
    sheet     5-6
              retake 5-6

**Right:** FAIL, with approved 3 `dropped`, 5-6 `retaken`, and a slip. The only fault is that `b` is
lost, and SPEC.md says that a listed hold is never reported as an accidental repeat. The same shot
with a hold of four frames gets that answer.

**Got:** the hold's second frame is a repeat, the hold is dropped, and its retake is missing. The
frame that was really lost isn't listed as dropped.

    3         3    corrupted: looks different at x 70-99 y 54-77
    -         4    repeated: shows approved 3 again
    5-6       -    dropped
    FAIL: 2 dropped, 1 repeated, 1 corrupted, 3 identical, 1 slip, 1 missing retake

### Bug 2: on twos, a right retake fails after a right hold
Here and in bug 3, a letter's file is `b"P5 16 16 255\n" + random.Random(letter).randbytes(256)`.

    approved  a _ b _ c _ d
    new       a a a b _ X _ d
    sheet     1-3
              retake 5-5

**Right:** PASS. The hold delays what follows by one, and `X` is on 6, just where `c` is due. The
hold passes alone, and so does the retake. README.md's limit on retakes doesn't cover this, since
`X` is one frame long and looks like no approved frame.

**Got:** `FAIL: 1 dropped, 1 extra, 2 held, 3 identical, 1 missing retake`. With a retake of three
drawings, all three are dropped. A small repaint in the same place passes.

### Bug 3: a right, retaken hold fails because of a retake elsewhere
`a'` is `a` with the lowest bit of its first sample flipped.

    approved  a b c a
    new       a a X X c a'
    sheet     1-2
              2-3
              retake 2-2
              retake 4-4

**Right:** PASS, since each line is carried out and nothing else has changed. It does pass with `a`
for `a'` and no `retake 4-4`.

**Got:** `a'` reads `retaken`, but approved 2 is `dropped` and both `X` frames are `extra`:
`FAIL: 1 dropped, 2 extra, 1 held, 1 retaken, 2 identical, 1 slip, 1 missing hold, 1 missing retake`.

### For the owner to decide
These follow today's rules, or are limits that are already named, but could hurt a user.
- **Swaps and repeats inside a retake pass.** With the ball repainted in frames 10-19 and
  `retake 10-19`, it's a PASS with 13 and 14 swapped, with 14 an exact copy of 12, and with all ten
  backwards. A freeze passes too, if its frames differ by a pixel. Rule 4 in NOTES.md says that
  swaps and repeats never pass.
- **A retake that's mostly forgotten passes.** `retake 2-5` is met by one changed pixel in frame 2.
- **A retake can undo a listed hold.** `a b b b c` may become `a X Y Z c` with `2-4` and
  `retake 2-4`, though no drawing stays. So may `a X b b c`, where the new picture flashes once.
- **A sheet in the wrong numbering passes an unchanged delivery.** With frames 1-4 and
  `retake 1002-1003`, there's a warning on stderr, but the report says PASS and the exit code is 0.
- **A second `--holds` silently replaces the first.** So an unchanged delivery passes, though the
  first sheet orders a cut.
- **A hold that's left out of very slow motion passes,** as README.md says.
- **A cut that joins two runs of one drawing shortens its hold.** With `cut 2-3` and `4-7`,
  `a b c a d` passes as `a a a a d`, and fails as `a a a a a d`, which is frame 1 and then the hold.
- **A long retake that shifts the action by a frame fails,** with a `dropped` and an `extra` frame.
  On the ball it passes at 24 frames and fails at 48.
- **A minus sign in a frame number is ignored.** `s.-002.ppm`, `s.-001.ppm` and `s.0000.ppm` are
  read backwards, as frames 2, 1 and 0, with no warning.
- **A visible retake of all 30,000 frames took 54 seconds,** against 2 for the unchanged delivery.

## 2027-01-08, at ad23ba7
The code is the same as above, so this looked elsewhere. Tried on the built program:
- About 84,000 timings of one run, under one hold, two holds, or a hold and a cut, to see which pass.
- 40,000 generated jobs with holds, no retakes and up to three faults, including damaged files.
- About 8,000 deliveries that are changed throughout, by grain, a grade, a repaint or a burn-in, in
  fades, cycles and slow motion.
- Odd headers, sheet encodings and arguments, a piped sheet, and a full disk.
- Fifteen kinds of job of 30,000 frames, such as failed renders and sheets of 15,000 lines.

Nothing crashed. There are four more bugs, and none needs a retake. Only bug 4 lets a bad delivery
pass. Bug 1 doesn't need a retake either: without its `retake` line, the hold is still `repeated`.

Letters are as in bug 2 unless a bug says otherwise, and `!` is an empty file.

### Bug 4: a hold passes three frames short, if a shorter one is listed inside it

    approved  a _ b _ c
    new       a _ b b c
    sheet     2-6
              3-4

**Right:** FAIL, with `mistimed: hold 2-6 stays for 2 frames, not 5`, as it is with `2-6` alone.
Both holds are of `b`, and NOTES.md says that one inside another on the same run adds nothing.

**Got:** `PASS: 1 held, 3 identical`, with no warning. And `a _ b b b b b c`, which passes with
`2-6` alone, fails with `mistimed: hold 3-4 stays for 5 frames, not 2`. So this is more than
README.md's limit that one hold can hide another: the wrong length passes, and the right one doesn't.

It happens too where the longer hold starts before the shot. With both deliveries numbered from 2,
`a b c` passes as `a a b c` under `1-6` and `2-3`.

### Bug 5: a repainted hold is reported as a repeat, if the file before it is damaged
The pictures are as in bug 1.

    approved  a b c d e
    new       a ! C C C d e
    sheet     3-5

**Right:** FAIL, with 2 and 3 `corrupted`, 4-5 `held, corrupted`, and an intended slip. Each fault
gets its part of that answer when it's alone. SPEC.md says that a listed hold is never reported as
an accidental repeat.

**Got:** the hold is a repeat of the drawing before it, and is missing too.

    -         2    extra: can't read the new frame, as the file is empty
    -         3    repeated: shows approved 2 again
    FAIL: 1 repeated, 2 corrupted, 1 extra, 3 identical, 1 slip, 1 missing hold

With `retake 3-3`, so that the empty file is the only fault, there's also a `frozen` frame and a
missing retake. In a shot of 48 frames, a file cut short gave the repeat at 45 of 46 places.

### Bug 6: a damaged approved drawing turns its right hold into a repeat, or a slip

    approved  a b c ! b c d e
    new       a b c a a a b c d e
    sheet     4-6

**Right:** FAIL for the unreadable file alone. The new delivery has one picture on just 4-6, as
listed, and passes once `a` is put back for `!`. SPEC.md rules out the repeat.

**Got:** new 5-6 read `repeated: shows approved 1 again`, and the last line is
`FAIL: 2 repeated, 1 corrupted, 7 identical, 1 slip, 1 missing hold`.

If the drawing isn't used elsewhere, the hold is found but the slip is wrong. For `a b c ! e f g h`
and `a b c d d d e f g h`, approved 5-8 are all two frames late, as the sheet intends. The report has
a plain `slip: 2 frames late at approved 7-8`, and no slip for 5-6.

### Bug 7: in a fade that's rendered one level brighter, a right hold gives a repeat
Approved frame `t + 1`, for `t` from 0 to 47, is `draw(1)` of test/shot.py with each sample `v` made
`round(v * (1 - t / 200))`. The new delivery has frame 36 four times, and adds 1 to every sample of
every frame. The sheet is `36-39`.

**Right:** 48 `alike`, three `held, alike`, and an intended slip. Without the hold it's just
48 `alike`, and without the extra level it passes. The only added frames are the listed hold's, and
README.md says that where a new render hides the motion, added frames go to the hold.

**Got:** new frame 1 reads `repeated: shows approved 1 again`, approved 1-36 are a frame late, and
the hold "stays for 3 frames, not 4", though new 36-39 are four exact copies:
`FAIL: 1 repeated, 2 mistimed, 48 alike, 2 slips`. One level darker, with the hold at 18-21, the
repeat is the last frame.

### For the owner to decide
These follow today's rules, or are limits that are already named, but could hurt a user.
- **Inside a visible retake, cutting the wrong frames passes.** With the ball repainted in all 48
  frames, `retake 1-48` and `cut 20-23`, a delivery that cuts 30-33 instead gets
  `PASS: 4 cut, 44 retaken`. It says that 20-23 are cut, though their repaints still play.
- **A forgotten hold passes in motion that's plain to see.** A black square of 40 pixels that moves
  20 a frame on white HD frames looks alike while it stays in one cell. So with hold `4-8` on those
  frames, the unchanged delivery passes. README.md only warns of "motion too slow to see".
- **On twos, a hold that starts on a number with no file holds the next drawing.** For
  `a _ b _ c _ d` and `4-7`, keeping `b` on through 4-7 is `repeated`, and holding `c` on 5-8 passes.
- **A hold that starts partway through a run is measured from the run's start.** For `a b b b c` and
  `4-6`, the unchanged delivery passes with `c` on 5, and `a b b b b b c` is `mistimed`.
- **With two holds on one run, the next drawing passes on two numbers,** against rule 11 in NOTES.md.
  For `a b _ b c` with `2-3` and `4-6`, both `a b b b c` and `a b _ b b b c` pass.
- **A regraded fade reports drops that aren't there.** A 48-frame fade to black, made 10% darker and
  not retimed, gives 5 `dropped`, 5 `extra` and 5 slips.
- **A renumbered delivery that lacks its first file gets a slip over the whole shot.** If 1-6 come
  as 1001-1006 with no 1001, the numbers "start 1001 higher" and all that's left is `1 frame early`.
- **A render that goes black after frame 10 of 30,000 took 153 seconds,** and 18 at 10,000 frames.
  One that sticks on frame 10 of 30,000 took 47.

## Since these reviews
Bugs 1 to 5 and 7 are fixed, and so is the repeat in bug 6. A second `--holds` now stops the check,
and a retake that undoes a hold fails. The owner has settled that swaps, repeats and wrong cuts
inside a retake stay a limit.

Still open: the wrong slip in bug 6, and the other points for the owner.
