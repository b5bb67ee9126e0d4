// All that's kept of a picture once it has been read: about 1.5 KB, whatever its size.

import xxh
import ./band { Brightness, Tile }
import ./grid
import ./picture { Shape }

// Two cells look the same if their brightness is within this, which is 2 levels out of 255.
pub const tolerance = 2 * band.steps_per_level

pub data Fingerprint {
  shape: Shape,
  checksum: u64,  // This covers the shape and every sample, and not the header's comments.
  look: LookHash,
  cell_checksums: [u32; grid.cell_count],  // These only say where a picture has changed.
  cell_brightness: [Brightness; grid.cell_count],
}

// The perceptual hash. It compares each block of an 8 by 8 grid with the next one to its right,
// going around at the edge. A block that's about as bright as the next sets neither bit, so that
// noise on a flat color doesn't scramble the hash.
pub data LookHash { brighter: u64, darker: u64 }

LookHash is Shown {
  fn text(self) -> Text { "{@brighter.hex(16)}{@darker.hex(16)}" }
}

pub fn Fingerprint.of_bands(shape: Shape, bands: [List<Tile>]) -> Fingerprint {
  require bands.size == grid.part_count(shape.height)

  var whole = xxh.Xxh64.new()
  whole.add("{shape}\n")
  for tiles in bands {
    for tile in tiles { whole.add(tile.checksum.le_bytes()) }
  }

  var cell_checksums = [u32(0); grid.cell_count]
  var cell_brightness: [Brightness; grid.cell_count] = [0; grid.cell_count]
  for row in 0..grid.side {
    for column in 0..grid.side {
      tile = bands[grid.part_at(shape.height, row)][grid.part_at(shape.width, column)]
      cell_checksums[row * grid.side + column] = u32.wrap(tile.checksum)
      cell_brightness[row * grid.side + column] = tile.brightness
    }
  }

  look = look_hash(cell_brightness)
  Fingerprint { shape, checksum: whole.digest(), look, cell_checksums, cell_brightness }
}

// A block is 2 by 2 cells.
const blocks_per_side = grid.side / 2
const block_tolerance = 4 * tolerance

fn look_hash(cells: [Brightness; grid.cell_count]) -> LookHash {
  var brighter = u64(0), darker = u64(0)
  for row in 0..blocks_per_side {
    for column in 0..blocks_per_side {
      next = (column + 1) % blocks_per_side
      difference = block_sum(cells, row, column) - block_sum(cells, row, next)
      brighter = (brighter <<% 1) | u64(Int(difference > block_tolerance))
      darker = (darker <<% 1) | u64(Int(difference < -block_tolerance))
    }
  }

  LookHash { brighter, darker }
}

fn block_sum(cells: [Brightness; grid.cell_count], row: Int, column: Int) -> Int {
  top = 2 * (row * grid.side + column)
  bottom = top + grid.side
  Int(cells[top]) + Int(cells[top + 1]) + Int(cells[bottom]) + Int(cells[bottom + 1])
}
