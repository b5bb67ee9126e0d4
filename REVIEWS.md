# Reviews

## 2027-01-08, at 6aca1ac
Tried on the built program:
- About 60,000 generated jobs of holds, cuts and retakes, on ones, on twos and in cycles, both right
  and with one fault.
- `--short` against the full report, and its box against 1,500 sets of known changes, in all formats.
- Links, pipes, odd names, one delivery inside another, damaged files, and a 200 MB frame.
- Ten kinds of delivery of 30,000 frames.

Nothing crashed, and `--short` gave no wrong answer. The three bugs all need a hold and a retake.
None of them lets a bad delivery pass.

Below, a letter is a drawing, `_` is a number with no file, and frames start at 1.

### Bug 1: a listed hold is reported as a repeat
`a` to `e` are `draw(1)` to `draw(5)` of test/shot.py, as PPM files. `C` is `c` with the ball
repainted from (150, 20, 20) to (20, 150, 20).

    approved  a _ b _ c c _ d _ e
    new       a _ C C _ d _ e
    sheet     5-6
              retake 5-6

**Right:** FAIL, with approved 3 `dropped`, 5-6 `retaken`, and a slip. The only fault is that `b` is
lost, and SPEC.md says that a listed hold is never reported as an accidental repeat. The same shot
with a hold of four frames gets that answer.

**Got:** the hold's second frame is a repeat, the hold is dropped, and its retake is missing. The
frame that was really lost isn't listed as dropped.

    3         3    corrupted: looks different at x 70-99 y 54-77
    -         4    repeated: shows approved 3 again
    5-6       -    dropped
    FAIL: 2 dropped, 1 repeated, 1 corrupted, 3 identical, 1 slip, 1 missing retake

### Bug 2: on twos, a right retake fails after a right hold
Here and in bug 3, a letter's file is `b"P5 16 16 255\n" + random.Random(letter).randbytes(256)`.

    approved  a _ b _ c _ d
    new       a a a b _ X _ d
    sheet     1-3
              retake 5-5

**Right:** PASS. The hold delays what follows by one, and `X` is on 6, just where `c` is due. The
hold passes alone, and so does the retake. README.md's limit on retakes doesn't cover this, since
`X` is one frame long and looks like no approved frame.

**Got:** `FAIL: 1 dropped, 1 extra, 2 held, 3 identical, 1 missing retake`. With a retake of three
drawings, all three are dropped. A small repaint in the same place passes.

### Bug 3: a right, retaken hold fails because of a retake elsewhere
`a'` is `a` with the lowest bit of its first sample flipped.

    approved  a b c a
    new       a a X X c a'
    sheet     1-2
              2-3
              retake 2-2
              retake 4-4

**Right:** PASS, since each line is carried out and nothing else has changed. It does pass with `a`
for `a'` and no `retake 4-4`.

**Got:** `a'` reads `retaken`, but approved 2 is `dropped` and both `X` frames are `extra`:
`FAIL: 1 dropped, 2 extra, 1 held, 1 retaken, 2 identical, 1 slip, 1 missing hold, 1 missing retake`.

### For the owner to decide
These follow today's rules, or are limits that are already named, but could hurt a user.
- **Swaps and repeats inside a retake pass.** With the ball repainted in frames 10-19 and
  `retake 10-19`, it's a PASS with 13 and 14 swapped, with 14 an exact copy of 12, and with all ten
  backwards. A freeze passes too, if its frames differ by a pixel. Rule 4 in NOTES.md says that
  swaps and repeats never pass.
- **A retake that's mostly forgotten passes.** `retake 2-5` is met by one changed pixel in frame 2.
- **A retake can undo a listed hold.** `a b b b c` may become `a X Y Z c` with `2-4` and
  `retake 2-4`, though no drawing stays. So may `a X b b c`, where the new picture flashes once.
- **A sheet in the wrong numbering passes an unchanged delivery.** With frames 1-4 and
  `retake 1002-1003`, there's a warning on stderr, but the report says PASS and the exit code is 0.
- **A second `--holds` silently replaces the first.** So an unchanged delivery passes, though the
  first sheet orders a cut.
- **A hold that's left out of very slow motion passes,** as README.md says.
- **A cut that joins two runs of one drawing shortens its hold.** With `cut 2-3` and `4-7`,
  `a b c a d` passes as `a a a a d`, and fails as `a a a a a d`, which is frame 1 and then the hold.
- **A long retake that shifts the action by a frame fails,** with a `dropped` and an `extra` frame.
  On the ball it passes at 24 frames and fails at 48.
- **A minus sign in a frame number is ignored.** `s.-002.ppm`, `s.-001.ppm` and `s.0000.ppm` are
  read backwards, as frames 2, 1 and 0, with no warning.
- **A visible retake of all 30,000 frames took 54 seconds,** against 2 for the unchanged delivery.
