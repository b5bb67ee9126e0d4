import random
import ./picture { Color, White }
import ./span { Span }

type Width = Int where 1 <= it <= 70
type Height = Int where 1 <= it <= 9

// Works out a tile from one pixel at a time.
fn plain_tile(shape: Shape, samples: [Int], columns: Span) -> Tile {
  weights: List<Int> = if shape.color is :rgb { [54, 183, 19] } else { [256] }
  var bytes = List<u8>(), light = 0, pixels = 0
  for y in 0..shape.height {
    for x in columns.start..columns.end {
      pixels += 1
      for channel, weight in weights {
        sample = samples[(y * shape.width + x) * weights.size + channel]
        light += weight * sample
        put_sample(edit bytes, shape, sample)
      }
    }
  }

  mean = F64(light * 2040) / F64(256 * shape.white * pixels)
  is_tie_to_even = mean - mean.floor() == 0.5 and mean.floor().to_int_clamped(0, 2040) % 2 == 0
  nearest = if is_tie_to_even { mean.floor() } else { mean.round() }
  Tile { checksum: xxh.xxh64(bytes), brightness: i16(nearest.to_int_clamped(0, 2040)) }
}

fn put_sample(edit bytes: List<u8>, shape: Shape, sample: Int) {
  if shape.white > 255 { bytes.put_be16(u16(sample)) } else { bytes.push(u8(sample)) }
}

test "tiles match a plain version, however the rows arrive" (
  width: Width,
  height: Height,
  color: Color,
  white: White,
  rows_at_once: Height,
  seed: u16,
) {
  shape = Shape { width, height, color, white }
  var rng = random.new(seed), samples = List<Int>(), bytes = List<u8>()
  for _ in 0..width * height * (if color is :rgb { 3 } else { 1 }) {
    sample = rng.below(white + 1)
    samples.push(sample)
    put_sample(edit bytes, shape, sample)
  }

  var scanner = Scanner(shape)
  for strip in bytes.chunks(rows_at_once * shape.row_bytes()) { scanner.add(strip) }
  expect scanner.finish() == List.filled_by(
    grid.part_count(width),
    part => plain_tile(shape, samples, grid.part_span(width, part)),
  )
}

test "byte sums match a plain version, at the edges of a block" {
  size = each(0, 95, 96, 97, block_size - 1, block_size, 2 * block_size + 101)
  is_white = each(true, false)  // All white is what would overflow a lane.
  bytes = List.filled_by(size, i => if is_white { u8(255) } else { u8(i * i % 251) })
  var expected = [0; 6]
  for i, byte in bytes { expected[i % 6] += Int(byte) }
  expect byte_sums(bytes) == expected
}

test "a sample above white is damage" {
  var shallow = Scanner(Shape { width: 2, height: 2, color: :gray, white: 100 })
  shallow.add([100, 0])
  expect shallow.add([0, 101]) fails :above_white

  var deep = Scanner(Shape { width: 2, height: 2, color: :gray, white: 1023 })
  deep.add([3, 255, 0, 255])
  expect deep.add([0, 0, 4, 0]) fails :above_white
}
