// Small gray pictures for tests.

import ./band
import ./fingerprint { Fingerprint }
import ./frame { Frame }
import ./grid
import ./picture { Shape, Side }
import ./frame_number { FrameNumber }

pub data Canvas { shape: Shape, pixels: List<u8> }

pub fn Canvas.new(level: u8, width: Side = 32, height: Side = 32) -> Canvas {
  Canvas {
    shape: Shape { width, height, color: :gray, white: 255 },
    pixels: List.filled(width * height, level),
  }
}

// Returns the picture with a rectangle's pixels made brighter, or darker if `change` is negative.
pub fn Canvas.lit(take self, x: Int, y: Int, width: Int, height: Int, change: Int) -> Canvas {
  for row in y..y + height {
    for column in x..x + width {
      edit pixel = @pixels[row * @shape.width + column]
      pixel = u8(Int(pixel) + change)
    }
  }

  self
}

pub fn Canvas.fingerprint(self) -> Fingerprint {
  bands = List.filled_by(grid.part_count(@shape.height), part => {
    rows = grid.part_span(@shape.height, part)
    var scanner = band.Scanner(@shape)
    scanner.add(@pixels[rows.start * @shape.width..rows.end * @shape.width]) catch _ {
      panic("no byte is above 255")
    }

    scanner.finish()
  })

  Fingerprint.of_bands(@shape, bands)
}

pub fn Canvas.file(self) -> List<u8> {
  concat(["P5\n{@shape.width} {@shape.height}\n255\n", @pixels])
}

pub fn Canvas.frame(self, number: FrameNumber) -> Frame {
  Frame { number, content: :readable(@fingerprint()) }
}
