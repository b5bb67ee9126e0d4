// The header of a raw Netpbm picture: a PGM (P5) or a PPM (P6).
//
//   P6 WIDTH HEIGHT WHITE    decimal numbers, with blanks and # comments between them
//   one blank byte
//   the samples              row by row. Each is a byte, or two with the high one first if WHITE is
//                            over 255

must not panic

// Netpbm's own tools keep a width or a height in a C int.
pub type Side = Int where 1 <= it < 1 << 31
pub type White = Int where 1 <= it <= 65535
pub type Color = gray | rgb

pub data Shape { width: Side, height: Side, color: Color, white: White }
pub data Header { shape: Shape, size: Size }

// Why a file can't be read as a frame.
pub table Damage | description: Str {
  empty          | "the file is empty"
  wrong_format   | "the file isn't a raw PGM or PPM picture"
  header_cut     | "the file ends inside its header"
  bad_header     | "the header has an impossible size or white level"
  pixels_cut     | "the file ends before its last pixel"
  trailing_bytes | "the file goes on after its last pixel"
  above_white    | "a sample is above the header's white level"
}

pub fn Shape.is_deep(self) -> Bool { @white > 255 }

pub fn Shape.pixel_bytes(self) -> Int {
  claim 1 <= result <= 6

  (if @color is :rgb { 3 } else { 1 }) * (if @is_deep() { 2 } else { 1 })
}

pub fn Shape.row_bytes(self) -> Size { @width * @pixel_bytes() }

Shape is Shown {
  fn text(self) -> Text { "{@width}x{@height} {@color.name}/{@white}" }
}

// Checks that a file of this size has exactly the pixels that its header promises.
pub fn Header.check_file_size(self, file_size: Size) fails Damage {
  claim succeeds == (file_size == @size + @shape.height * @shape.row_bytes())

  expected = i128(@size) + i128(@shape.height) * i128(@shape.row_bytes())
  if file_size < expected { fail :pixels_cut }
  if file_size > expected { fail :trailing_bytes }
}

const blanks = ascii_set_where(c => c is ' ' | 9..=13)

// No number in a header can be larger than a side.
type Number = Int where 0 <= it < 1 << 31
type Place = start | after_p | after_format | in_blanks | in_comment | in_number(Number)

// Comments can make a header any length, so this reads it a byte at a time and keeps none of them.
pub type HeaderReader { place: Place, color: Color = :gray, numbers: List<Number> = [] }

pub fn HeaderReader.new() -> HeaderReader { HeaderReader { place: :start } }

// Takes the file's next byte, and returns the picture's shape if that byte ends the header.
pub fn HeaderReader.add(edit self, byte: u8) -> Shape? fails Damage {
  @place = match (@place, byte) {
    (:start, 'P') => :after_p
    (:after_p, '5' | '6') => {
      @color = if byte == '6' { :rgb } else { :gray }
      :after_format
    }
    (:start | :after_p, _) => fail :wrong_format
    (:in_comment, '\r' | '\n') => :in_blanks
    (:in_comment, _) => :in_comment
    (:in_blanks, '0'..='9') => :in_number(with_digit(0, byte))
    (:in_number(number), '0'..='9') => :in_number(with_digit(number, byte))
    (:in_number(number), _) => {
      @numbers.push(number)
      separator(byte)
    }
    (:after_format | :in_blanks, _) => separator(byte)
  }

  // Only one blank follows the last number, because the first sample may have a blank's value.
  if @place is not :in_blanks { return none }
  [width, height, white] = @numbers else return none
  Shape {
    width: Side.of(width) else fail :bad_header,
    height: Side.of(height) else fail :bad_header,
    color: @color,
    white: White.of(white) else fail :bad_header,
  }
}

fn with_digit(number: Number, digit: u8) -> Number fails Damage {
  Number.of(10 * number + Int(digit) - Int('0')) else fail :bad_header
}

fn separator(byte: u8) -> Place fails Damage {
  if byte == '#' { :in_comment } else if blanks.has(byte) { :in_blanks } else { fail :bad_header }
}
