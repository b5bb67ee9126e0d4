import ./reel

test "screen time ends with the drawing, or with its hold" {
  (first, second) = (Hold { first: 1, last: 4 }, Hold { first: 5, last: 6 })
  new = reel.frames("aAabbb")
  matches = Matching.of(Pairing.of(new, new), [])
  times = screen_times(new, [first, first, first, first, second, second], matches)
  expect times.map(time => time.frame_count) == [3, 3, 3, 1, 2, 2]
}
