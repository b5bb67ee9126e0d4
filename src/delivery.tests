test "frames go by number, not by name" {
  listing = Listing.of(["._a9.ppm", "a10.ppm", "a9.PGM", "notes.txt", "ppm", "é2_v3.0011_x.pnm"])
  expect listing.frames.map(file => file.number) == [9, 10, 11]
  expect listing.skipped == ["notes.txt", "ppm"]
}

test "a folder whose frames can't be put in order is refused" {
  expect Listing.of(["a.png"]) fails :no_frames
  expect Listing.of(["1.ppm", "slate.ppm"]) fails :no_number("slate.ppm")
  expect Listing.of(["1000000000000000000.ppm"]) fails :no_number(_)
  expect Listing.of(["a01.ppm", "a2.ppm", "b1.ppm"]) fails :same_number("a01.ppm", "b1.ppm")
}
