// A delivery is a folder of pictures, each with its frame number in its name.

import io
import ./frame { Frame }
import ./reading
import ./frame_number { FrameNumber }

pub data FrameFile { number: FrameNumber, name: Text }

// `skipped` has the names that aren't pictures.
pub type Listing { pub readonly frames: List<FrameFile>, pub readonly skipped: List<Text> }
  // The frames go by their numbers, and no two share one.
  claim every at, later in @frames {
    every earlier in 0..at { @frames[earlier].number < later.number }
  }

pub type BadListing = no_frames | no_number(Text) | same_number(Text, Text)

BadListing is Shown {
  fn text(self) -> Text {
    match self {
      :no_frames => "there are no .ppm, .pgm or .pnm files"
      :no_number(name) => "{name} needs a frame number of up to 18 digits in its name"
      :same_number(first, second) => "{first} and {second} have the same frame number"
    }
  }
}

pub fn Listing.of(names: [Text]) -> Listing fails BadListing {
  // No picture is left out, unless it's hidden.
  claim if succeeds {
    every name in names {
      if is_picture_name(name) and not name.starts_with(".") {
        any file in result.frames { file.name == name }
      }
    }
  }

  var frames = List<FrameFile>(), skipped = List<Text>()
  for name in names {
    if name.starts_with(".") { continue }  // A Mac puts a ._ file beside each one that it copies.
    if is_picture_name(name) {
      frames.push(FrameFile { number: number_in(name) else fail :no_number(name), name })
    } else {
      skipped.push(name)
    }
  }

  if frames.is_empty() { fail :no_frames }
  frames.sort_by_int(file => file.number)
  for i in 1..frames.size {
    if frames[i - 1].number == frames[i].number {
      fail :same_number(frames[i - 1].name, frames[i].name)
    }
  }

  Listing { frames, skipped }
}

pub fn Listing.read_frames(self, folder: Path) -> List<Frame> fails io.Error {
  // Each file becomes a frame, even if it's damaged, and there's one reading for each.
  claim if succeeds {
    result.size == @frames.size and every at, file in @frames { result[at].number == file.number }
  }

  claim if succeeds { reading.read_content.calls.size == @frames.size }
  claim if succeeds { frame.numbers_rise(result) }

  var frames = List<Frame>()
  for file in @frames {
    frames.push(Frame {
      number: file.number,
      content: reading.read_content("{folder}/{file.name}"),
    })
  }

  frames
}

fn is_picture_name(name: Str) -> Bool {
  name.cut_last('.').1 is some(extension) and extension.lower_ascii() is "ppm" | "pgm" | "pnm"
}

// The last run of digits is the frame number, as in sc12_v3.0045.ppm.
fn number_in(name: Str) -> FrameNumber? {
  end = 1 + (try name.bytes.find_last_where(byte => byte.is_digit()))
  start = 1 + (name.bytes[..end].find_last_where(byte => not byte.is_digit()) else -1)
  frame_number.parse(name[start..end])
}
