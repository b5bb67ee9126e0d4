import ./reel

test "a run goes on through skipped numbers, and ends at a lookalike or a damaged file" {
  frames = reel.frames("a_aA!!bb")
  expect in_order(frames).map(run => (run.start, run.end))
    == [(0, 2), (2, 3), (3, 4), (4, 5), (5, 7)]
  expect by_frame(frames).map(run => run.start) == [0, 0, 2, 3, 4, 5, 5]
  expect in_order([]).is_empty()
}
