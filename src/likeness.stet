// Compares two pictures by their fingerprints.

import ./fingerprint { Fingerprint, LookHash, tolerance }
import ./frame { Frame }
import ./grid

// `alike` pictures have different checksums, but about the same brightness everywhere.
pub type Likeness = identical | alike | different

// A file that can't be read is like no other, not even one that's damaged in the same way.
pub fn of_frames(first: Frame, second: Frame) -> Likeness {
  claim (result is :identical) == have_same_checksum(first, second)

  :readable(a) = first.content else return :different
  :readable(b) = second.content else return :different
  if a.checksum == b.checksum { :identical } else if look_alike(a, b) { :alike } else { :different }
}

pub fn are_copies(first: Frame, second: Frame) -> Bool {
  claim result == have_same_checksum(first, second)

  first.checksum() is some(checksum) and second.checksum() == checksum
}

pub spec fn have_same_checksum(first: Frame, second: Frame) -> Bool {
  first.content is :readable(a) and second.content is :readable(b) and a.checksum == b.checksum
}

// The hashes settle most pairs. They can't see a small or an even change, so the cells have to
// agree too.
fn look_alike(a: Fingerprint, b: Fingerprint) -> Bool {
  not contradict(a.look, b.look) and widest_gap(a, b) <= tolerance
}

// Whether a block is clearly brighter than the next in one picture, and clearly darker in the
// other. That takes a change of more than the tolerance, so noise can't cause it.
fn contradict(a: LookHash, b: LookHash) -> Bool {
  ((a.brighter & b.darker) | (a.darker & b.brighter)) != 0
}

simd fn widest_gap(a: Fingerprint, b: Fingerprint) -> Int {
  var widest = i16(0)
  for cell in 0..grid.cell_count {
    gap = a.cell_brightness[cell] - b.cell_brightness[cell]
    widest = max(widest, max(gap, -gap))
  }

  Int(widest)
}

// This is above any `distance`: 31 doublings of 16 steps each, and 128 bits of hash.
pub const distance_limit = 31 * 16 + 128

// Says how far apart two pictures look, to choose between candidates for a match. It grows with the
// logarithm of the error, so that one ruined frame doesn't outweigh the small motions around it.
pub fn distance(a: Fingerprint, b: Fingerprint) -> Int {
  tested claim 0 <= result < distance_limit

  changed_bits =
    (a.look.brighter ^ b.look.brighter).count_ones() + (a.look.darker ^ b.look.darker).count_ones()
  sixteenths_of_log2(squared_error(a, b) + 1) + changed_bits
}

// An even change to the whole picture, as from a new grade, counts for a sixteenth.
simd fn squared_error(a: Fingerprint, b: Fingerprint) -> Int {
  // 256 squares of at most 2040 fit in 31 bits.
  var sum = i32(0), squares = i32(0)
  for cell in 0..grid.cell_count {
    gap = i32(a.cell_brightness[cell] - b.cell_brightness[cell])
    sum = sum +% gap
    squares = squares +% gap * gap
  }

  Int(squares) - Int(sum) * Int(sum) * 15 / (16 * grid.cell_count)
}

// This is exact at each power of two, and a straight line between them.
fn sixteenths_of_log2(n: Int) -> Int {
  require 1 <= n <= 1 << 31

  whole = u64(n).bit_width() - 1
  16 * whole + ((16 * n) >> whole) - 16
}
