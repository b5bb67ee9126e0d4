// The header of a raw Netpbm picture: a PGM (P5) or a PPM (P6).
//
//   P6 WIDTH HEIGHT WHITE    decimal numbers, with blanks and # comments between them
//   one blank byte
//   the samples              row by row. Each is a byte, or two with the high one first if WHITE is
//                            over 255

must not panic

// Netpbm's own tools keep a width or a height in a C int.
pub type Side = Int where 1 <= it < 1 << 31
pub type White = Int where 1 <= it <= 65535
pub type Color = gray | rgb

pub data Shape { width: Side, height: Side, color: Color, white: White }
pub data Header { shape: Shape, size: Size }

// Why a file can't be read as a frame.
pub table Damage | description: Str {
  empty          | "the file is empty"
  wrong_format   | "the file isn't a raw PGM or PPM picture"
  header_cut     | "the file ends inside its header"
  bad_header     | "the header has an impossible size or white level"
  pixels_cut     | "the file ends before its last pixel"
  trailing_bytes | "the file goes on after its last pixel"
  above_white    | "a sample is above the header's white level"
}

pub fn Shape.is_deep(self) -> Bool { @white > 255 }

pub fn Shape.pixel_bytes(self) -> Int {
  claim 1 <= result <= 6

  (if @color is :rgb { 3 } else { 1 }) * (if @is_deep() { 2 } else { 1 })
}

pub fn Shape.row_bytes(self) -> Size { @width * @pixel_bytes() }

Shape is Shown {
  fn text(self) -> Text { "{@width}x{@height} {@color.name}/{@white}" }
}

// Reads the header from the start of a file. If that fails with `header_cut`, more of the file may
// complete it.
pub fn parse_header(bytes: [u8]) -> Header fails Damage {
  claim if succeeds { result.size <= bytes.size }

  color: Color = match bytes {
    [] => fail :empty
    ['P'] => fail :header_cut
    ['P', '5', ..] => :gray
    ['P', '6', ..] => :rgb
    else => fail :wrong_format
  }

  (width, after_width) = read_number(bytes, 2)
  (height, after_height) = read_number(bytes, after_width)
  (white, after_white) = read_number(bytes, after_height)
  shape = Shape {
    width: Side.of(width) else fail :bad_header,
    height: Side.of(height) else fail :bad_header,
    color,
    white: White.of(white) else fail :bad_header,
  }

  // Only one blank is skipped, because the first sample may have a blank's value.
  last = if bytes[after_white] == '#' { comment_end(bytes, after_white) } else { after_white }
  if not blanks.has(bytes[last]) { fail :bad_header }
  Header { shape, size: last + 1 }
}

// Checks that a file of this size has exactly the pixels that its header promises.
pub fn Header.check_file_size(self, file_size: Size) fails Damage {
  claim succeeds == (file_size == @size + @shape.height * @shape.row_bytes())

  expected = i128(@size) + i128(@shape.height) * i128(@shape.row_bytes())
  if file_size < expected { fail :pixels_cut }
  if file_size > expected { fail :trailing_bytes }
}

const blanks = ascii_set_where(c => c is ' ' | 9..=13)
const digits = ascii_set("0123456789")
const line_ends = ascii_set("\r\n")

// Skips the blanks and comments at `from`, and returns the next number and the offset after it.
fn read_number(bytes: [u8], from: Size) -> (Int, Size) fails Damage {
  require from <= bytes.size
  claim if succeeds { result.1 < bytes.size }

  var start: Size = bytes.skip(from, blanks)
  while start < bytes.size and bytes[start] == '#' {
    start = bytes.skip(comment_end(bytes, start), blanks)
  }

  end = bytes.skip(start, digits)
  if end == bytes.size { fail :header_cut }
  if start == from { fail :bad_header }
  (bytes[start..end].to_int() else fail :bad_header, end)
}

// Returns the offset of the line break that ends the comment at `from`.
fn comment_end(bytes: [u8], from: Size) -> Size fails Damage {
  require from <= bytes.size
  claim if succeeds { result < bytes.size }

  from + (bytes[from..].find_in(line_ends) else fail :header_cut)
}
