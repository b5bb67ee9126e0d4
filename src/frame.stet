import ./fingerprint { Fingerprint }
import ./picture { Damage }
import ./frame_number { FrameNumber }

// A damaged file is still a frame of its delivery, and keeps its place.
pub type Content = readable(Fingerprint) | damaged(Damage)
pub data Frame { number: FrameNumber, content: Content }

pub fn Frame.checksum(self) -> u64? {
  if @content is :readable(print) { print.checksum } else { none }
}

pub fn numbers(frames: [Frame]) -> List<Int> { frames.map(frame => Int(frame.number)) }

// A delivery's frames go by their numbers, and no two share one.
pub spec fn numbers_rise(frames: [Frame]) -> Bool {
  every at, later in frames {
    every earlier in 0..at { frames[earlier].number < later.number }
  }
}
