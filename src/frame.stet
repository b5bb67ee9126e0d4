import ./fingerprint { Fingerprint }
import ./picture { Damage }

// Eighteen digits leave room to add and subtract a few frame numbers in an Int.
pub type FrameNumber = Int where 0 <= it < 1_000_000_000_000_000_000

// A damaged file is still a frame of its delivery, and keeps its place.
pub type Content = readable(Fingerprint) | damaged(Damage)
pub data Frame { number: FrameNumber, content: Content }

pub fn parse_number(digits: Str) -> FrameNumber? { FrameNumber.of(try digits.parse_digits(10)) }
