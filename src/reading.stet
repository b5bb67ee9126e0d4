// Reads a picture file once, a strip of rows at a time, and keeps only its fingerprint.

import cores
import io
import ./band { Tile }
import ./fingerprint { Fingerprint }
import ./frame { Content }
import ./grid
import ./picture { Damage, Header }

// A strip of this size stays in the processor's cache while its tiles are measured.
const strip_bytes = 128 * 1024

// A smaller file is read faster by one core.
const parallel_bytes = 1024 * 1024

// Fails if the file can't be read. If it can, but isn't a whole picture, that's its content.
pub fn read_content(path: Path) -> Content fails io.Error {
  file = io.open(path)
  file.fail_if_changed(() => {
    Content.readable(read_fingerprint(file)) catch Damage(damage) { Content.damaged(damage) }
  })
}

fn read_fingerprint(file: io.File) -> Fingerprint {
  file_size = file.size()
  header = read_header(file, file_size)
  header.check_file_size(file_size)

  // The cores share out the bands of one frame, and never work on two frames at once.
  parts = List.filled_by(grid.part_count(header.shape.height), part => part)
  bands = if file_size >= parallel_bytes {
    cores.map(parts, part => read_band(file, header, part))
  } else {
    parts.map(part => read_band(file, header, part))
  }

  Fingerprint.of_bands(header.shape, bands)
}

// The pieces start small, so that few pixels are read along with an ordinary header.
fn read_header(file: io.File, file_size: Size) -> Header {
  if file_size == 0 { fail Damage.empty }

  var reader = picture.HeaderReader(), at: Size = 0
  while at < file_size {
    piece_size = min(at.clamp(32, strip_bytes), file_size - at)
    piece = file.read_exact(at, piece_size) else fail file.error(:changed)
    for byte in piece {
      at += 1
      if reader.add(byte) is some(shape) { return Header { shape, size: at } }
    }
  }

  fail Damage.header_cut
}

fn read_band(file: io.File, header: Header, part: Int) -> List<Tile> {
  rows = grid.part_span(header.shape.height, part)
  row_bytes = header.shape.row_bytes()
  strip_rows = min(strip_bytes.ceil_div(row_bytes), rows.size())
  var scanner = band.Scanner(header.shape), buffer = List.filled(strip_rows * row_bytes, u8(0))
  for row in rows.start..rows.end by strip_rows {
    edit strip = buffer[..min(strip_rows, rows.end - row) * row_bytes]
    if file.read_at(header.size + row * row_bytes, edit strip) < strip.size {
      fail file.error(:changed)
    }

    scanner.add(strip)
  }

  scanner.finish()
}
