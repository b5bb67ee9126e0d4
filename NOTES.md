# Notes

## Open questions about the spec
- **Whose frame numbers does the hold sheet use?** The approved delivery's, so that a slip earlier
  in the new delivery can't move a hold off its drawing.
- **What if a listed hold runs longer than the sheet says?** It's still never called a repeat, but
  it is a fault: the report gives its length on screen beside the sheet's.
- **Is a drawing that stays on screen in both deliveries a repeat, if the sheet omits it?** No. It
  was approved that way, and only differences between the deliveries are reported.
- **Does a frame pass if it looks alike but has another checksum?** No. A dead pixel and harmless
  render noise look the same to a coarse hash, so a person has to decide.
- **Which "simple raw pictures"?** Raw Netpbm: PGM (P5) and PPM (P6), at 8 or 16 bits.

## Rules that must always hold
1. A hold listed on the sheet is never reported as an accidental repeat.
2. Every frame in both deliveries is matched or listed as unmatched exactly once.
3. Frames that look alike but have different exact checksums are never called identical.
4. A delivery with a dropped, repeated, swapped or corrupted frame never passes.
5. A damaged picture is reported, and never crashes the check or hides the other frames.
6. Each picture is read once, and no more than one frame is in memory at a time.
