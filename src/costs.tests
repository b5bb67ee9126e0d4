import ./frame
import ./reel
import ./pairing { Pairing }

test "a copy is cheapest, then a lookalike, a stranger, an unreadable file and a mismatch" {
  (approved, new) = (reel.frames("ab"), reel.frames("aAx!b"))
  frames = Pairing.of(approved, new)
  clues = Clues.of(frames, frame.numbers(approved), [])
  for j in 1..5 { expect of_pair(clues, 0, j - 1) < of_pair(clues, 0, j) }

  expect of_pair(clues, 0, 4) == mismatch_cost
}
