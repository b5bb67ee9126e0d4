// Says what a pass guarantees, from the frames and the sheet alone. Only claims use this module,
// and it calls none of the code that makes the check.

import ./frame { Frame }
import ./likeness { have_same_checksum }

// Approved frame i plays unchanged at position `places[i]` of the new delivery. Each has a place of
// its own, and they keep their order. So no frame is dropped, swapped or corrupted.
pub spec fn plays_in_order(approved: [Frame], new: [Frame], places: [Size]) -> Bool {
  places.size == approved.size
    and (every i, j in places { j < new.size and have_same_checksum(approved[i], new[j]) })
    and every i, j in places {
      every earlier in 0..i { places[earlier] < j }
    }
}
