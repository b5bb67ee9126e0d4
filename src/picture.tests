// Returns none if the header needs more bytes.
fn parse_header(bytes: [u8]) -> Header? {
  var reader = HeaderReader()
  for at, byte in bytes {
    if reader.add(byte) is some(shape) { return Header { shape, size: at + 1 } }
  }

  none
}

test "a header reads back, whatever follows it" (shape: Shape, pixels: List<u8>) {
  magic = if shape.color is :rgb { "P6" } else { "P5" }
  text = "{magic}\n{shape.width} {shape.height}\n{shape.white}\n"
  expect parse_header(concat([text, pixels])) == Header { shape, size: text.size }
}

const commented = "P6 # made by hand\r\n#\n 640\t# wide\n480 1023# ten bits\n"

test "comments and blanks may come between the numbers" {
  shape = Shape { width: 640, height: 480, color: :rgb, white: 1023 }
  expect parse_header(commented) == Header { shape, size: commented.size }
  expect shape.row_bytes() == 640 * 6
}

test "a header that's cut anywhere asks for more" {
  for size in 0..commented.size { expect parse_header(commented[..size]) is none }
}

test "what isn't a raw picture is refused" {
  expect parse_header(each("P3 1 1 255\n", "GIF89a", "x")) fails :wrong_format
  expect parse_header(
    each(
      "P51 1 255\n",
      "P5 0 1 255\n",
      "P5 1 0 255\n",
      "P5 1 -1 255\n",
      "P5 1 1 0\n",
      "P5 1 1 65536\n",
      "P5 1 1 255x",
      "P5 2147483648 1 255\n",
      "P5 99999999999999999999 1 255\n",
    )
  ) fails :bad_header
}

test "a file has to be the size that its header promises" {
  header = parse_header("P6 2 3 255\n") else panic("the header is whole")
  header.check_file_size(11 + 18)
  expect header.check_file_size(11 + 17) fails :pixels_cut
  expect header.check_file_size(11 + 19) fails :trailing_bytes

  largest = parse_header("P6 2147483647 2147483647 65535\n") else panic("the header is whole")
  expect largest.check_file_size(1 << 40) fails :pixels_cut
}
