// Writes a delivery as a string, with a character for each frame number:
//
//   a to p   sixteen drawings, each unlike the others
//   A to P   the same drawings with noise, which is different at each frame number
//   1 to 9   slow motion: nine more drawings, which look like b and like each other
//   x y z    pictures that are nothing like the drawings
//   !        a file that's cut short
//   _        no file

import random
import ./canvas { Canvas }
import ./frame { Frame }

pub fn picture(letter: u8, number: Int) -> Canvas {
  if letter is 'x'..='z' { return Canvas(200 + 10 * (letter - 'x')) }
  if letter is '1'..='9' { return picture('b', number).lit(letter - '0', 31, 1, 1, 1) }
  index = Int(letter.lower_ascii() - 'a')
  drawing = Canvas(100).lit(index % 4 * 8, index / 4 * 8, 8, 8, 80)
  if letter is 'a'..='z' { drawing } else { drawing.lit(number % 32, number / 32 % 32, 1, 1, 1) }
}

pub fn frames(letters: Str, first_number: Int = 1) -> List<Frame> {
  frames_drawn_by(letters, first_number, picture)
}

// `draw` takes a letter and its frame number.
pub fn frames_drawn_by(
  letters: Str,
  first_number: Int,
  draw: fn(u8, Int) -> Canvas,
) -> List<Frame> {
  var reel = List<Frame>()
  for at, letter in letters.bytes {
    number = first_number + at
    match letter {
      '_' => {}
      '!' => reel.push(Frame { number, content: :damaged(:pixels_cut) })
      else => reel.push(draw(letter, number).frame(number))
    }
  }

  reel
}

// Every picture has noise, as the capitals do.
pub fn rendered_again(letters: Str, first_number: Int = 1) -> List<Frame> {
  List.filled_by(letters.size, at => {
    number = first_number + at
    picture(letters[at], number).lit(number % 32, 0, 1, 1, 1).frame(number)
  })
}

// This grain hides the difference between the drawings of slow motion.
pub fn grainy(letters: Str, seed: u16) -> List<Frame> {
  var rng = random.new(seed)
  List.filled_by(letters.size, at => {
    var drawn = picture(letters[at], at + 1)
    for edit pixel in drawn.pixels { pixel = u8(Int(pixel) + rng.below(3) - 1) }
    drawn.frame(at + 1)
  })
}

// With so few drawings, random deliveries are full of holds, cycles and ties.
pub table Picture | letter: Str {
  a               | "a"
  b               | "b"
  c               | "c"
  noisy_a         | "A"
  noisy_b         | "B"
  stranger        | "x"
  damaged         | "!"
  missing         | "_"
}

pub type Pictures = List<Picture> where it.size <= 14

pub fn frames_of(pictures: [Picture]) -> List<Frame> {
  frames(pictures.map(picture => picture.letter).join(""))
}
