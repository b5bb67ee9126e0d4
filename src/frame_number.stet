// Eighteen digits leave room to add and subtract a few frame numbers in an Int.
pub type FrameNumber = Int where 0 <= it < 1_000_000_000_000_000_000

pub fn parse(digits: Str) -> FrameNumber? { FrameNumber.of(try digits.parse_digits(10)) }
