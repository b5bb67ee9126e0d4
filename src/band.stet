// Measures the tiles of one band of a picture, from a few rows at a time. This is the only code
// that looks at every pixel.

import xxh
import ./grid
import ./picture { Damage, Shape }
import ./span { Span }

// Brightness is counted in eighths of an 8-bit level, whatever the picture's own white level is.
pub const steps_per_level = 8
const max_brightness = 255 * steps_per_level
pub type Brightness = i16 where 0 <= it <= max_brightness

pub data Tile { checksum: u64, brightness: Brightness }

// The totals of the bytes at each offset modulo 6. A pixel has 1, 2, 3 or 6 bytes, so these give
// each channel's total in every format, and one loop serves them all.
const period = 6
type ByteSums = [Int; period]

data TileTotals { columns: Span, hash: xxh.Xxh64, light: Int = 0 }

pub type Scanner { shape: Shape, tiles: List<TileTotals>, rows: Size = 0, scratch: List<u8> = [] }

pub fn Scanner.new(shape: Shape) -> Scanner {
  tiles = List.filled_by(grid.part_count(shape.width), part => TileTotals {
    columns: grid.part_span(shape.width, part),
    hash: xxh.Xxh64.new(),
  })

  Scanner { shape, tiles }
}

// Takes the band's next few whole rows.
pub fn Scanner.add(edit self, strip: [u8]) fails Damage {
  require strip.size % @shape.row_bytes() == 0

  if has_sample_above_white(@shape, strip) { fail :above_white }
  pixel_bytes = @shape.pixel_bytes()
  for edit tile in @tiles {
    // Gathering a tile's rows first gives the hash and the sum one long run, not many short ones.
    @scratch.clear()
    for row in strip.chunks(@shape.row_bytes()) {
      @scratch.extend(row[tile.columns.start * pixel_bytes..tile.columns.end * pixel_bytes])
    }

    tile.hash.add(@scratch)
    tile.light += light_of(@shape, byte_sums(@scratch))
  }

  @rows += strip.size / @shape.row_bytes()
}

pub fn Scanner.finish(self) -> List<Tile> {
  @tiles.map(tile => {
    full_light = total_weight * @shape.white * tile.columns.size() * @rows
    brightness = tile.light.mul_div(max_brightness, full_light, :half_even)
      else panic("a band has at least one row")
    Tile { checksum: tile.hash.digest(), brightness: i16(brightness) }
  })
}

// These are the Rec. 709 luma weights of red, green and blue, out of 256.
const total_weight = 256
const rgb_weights = [54, 183, 19]

// Returns the weighted total of the samples whose bytes add up to these sums.
fn light_of(shape: Shape, sums: ByteSums) -> Int {
  var light = 0
  for offset, sum in sums {
    sample = if shape.is_deep() { offset / 2 } else { offset }
    place = if shape.is_deep() and offset % 2 == 0 { 256 } else { 1 }
    weight = if shape.color is :rgb { rgb_weights[sample % 3] } else { total_weight }
    light += sum * place * weight
  }

  light
}

// This is a multiple of the period, and of a vector's 16 lanes.
const lane_count = 96

// A 16-bit lane has room for the sum of 256 bytes.
const block_size = 256 * lane_count

simd fn byte_sums(bytes: [u8]) -> ByteSums {
  var sums = [0; period]
  for block in bytes.chunks(block_size) {
    var lanes = [u16(0); lane_count], at: Size = 0
    while at + lane_count <= block.size {
      for k in 0..lane_count { lanes[k] = lanes[k] +% u16(block[at + k]) }
      at += lane_count
    }

    for first in 0..lane_count by period {
      for k in 0..period { sums[k] += Int(lanes[first + k]) }
    }

    for k, byte in block[at..] { sums[k % period] += Int(byte) }
  }

  sums
}

simd fn has_sample_above_white(shape: Shape, bytes: [u8]) -> Bool {
  if shape.white == 255 or shape.white == 65535 { return false }

  var highest = u16(0)
  if shape.is_deep() {
    for i in 0..bytes.size / 2 { highest = max(highest, bytes.load_be16(2 * i)) }
  } else {
    for byte in bytes { highest = max(highest, u16(byte)) }
  }

  highest > shape.white
}
