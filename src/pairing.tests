import ./reel

test "a frame only fits the best kind of match that it has" {
  (approved, new) = (reel.frames("aAb"), reel.frames("a_Ax!"))
  pairing = Pairing.of(approved, new)
  fitting = List.filled_by(4, j => List.filled_by(3, i => pairing.fits(i, j)))
  expect fitting[0] == [true, false, false]
  expect fitting[1] == [true, true, false]
  expect not fitting[2].has(true) and pairing.is_stranger(2)
  expect not fitting[3].has(true) and pairing.is_stranger(3)
}

test "the nearest is found on either side, and from past the end" {
  expect nearest(9, 4, i => i is 0 | 6) == 6
  expect nearest(9, 4, i => i is 3 | 8) == 3
  expect nearest(9, 20, i => i == 0) == 0
  expect nearest(9, 0, i => i == 8) == 8
  expect nearest(9, 4, _ => false) is none
}
