import ./fingerprint { Fingerprint }
import ./picture { Damage }
import ./frame_number { FrameNumber }

// A damaged file is still a frame of its delivery, and keeps its place.
pub type Content = readable(Fingerprint) | damaged(Damage)
pub data Frame { number: FrameNumber, content: Content }
