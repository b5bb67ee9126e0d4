// Every picture is measured on the same 16 by 16 grid of cells, whatever its size.
//
// Each side is cut into 16 parts, or into single pixels if it's shorter than that. A row of parts
// is a band, and a band's parts are tiles. So every pixel is in one tile, and each cell stands for
// one tile, though in a tiny picture several cells share it.

import ./picture { Side }
import ./span { Span }

pub const side = 16
pub const cell_count = side * side

pub fn part_count(length: Side) -> Int { min(length, side) }

pub fn part_span(length: Side, part: Int) -> Span {
  require 0 <= part < part_count(length)
  claim result.start < result.end <= length

  count = part_count(length)
  Span { start: part * length / count, end: (part + 1) * length / count }
}

// Returns the part that a column or a row of cells stands for.
pub fn part_at(length: Side, cell: Int) -> Int {
  require 0 <= cell < side

  cell * part_count(length) / side
}

test "the parts cover a side once, and each has a cell" (length: Side) {
  var covered = 0
  for part in 0..part_count(length) {
    expect part_span(length, part).start == covered
    covered = part_span(length, part).end
    expect List.filled_by(side, cell => part_at(length, cell)).has(part)
  }

  expect covered == length
}
