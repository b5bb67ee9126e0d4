import ./canvas { Canvas }

type Small = Int where 1 <= it <= 50

test "cells that touch make one region, and a faint change is only found exactly" {
  before = Canvas(100).fingerprint()
  after = Canvas(100).lit(4, 2, 2, 2, 50).lit(2, 4, 2, 2, -50).lit(31, 30, 1, 1, 1).fingerprint()
  expect visibly_changed(before, after).map(region => "{region}") == ["x 2-5 y 2-5"]
  expect exactly_changed(before, after).map(region => "{region}")
    == ["x 2-5 y 2-5", "x 30-31 y 30-31"]
  expect visibly_changed(before, before) == [] and exactly_changed(before, before) == []
}

test "a changed pixel is found to within one tile" (width: Small, height: Small, at: u16) {
  (x, y) = (Int(at) % width, Int(at) / width % height)
  flat = Canvas(100, width, height)
  [region] = exactly_changed(flat.fingerprint(), flat.lit(x, y, 1, 1, 1).fingerprint())
    else panic("one pixel makes one region")
  expect region.x.start <= x < region.x.end and region.y.start <= y < region.y.end
  expect region.x.size() <= width.ceil_div(16) and region.y.size() <= height.ceil_div(16)
}

test "the box takes in both the visible changes and the faint ones" {
  flat = Canvas(100)
  after = flat.lit(4, 10, 2, 2, 50).lit(20, 2, 2, 2, 50).lit(9, 29, 1, 1, 1)
  expect "{box(flat.fingerprint(), after.fingerprint())}" == "x 4-21 y 2-29"
}

test "if no cell's checksum shows the change, the box has what's visible, or else everything" {
  flat = Canvas(100, 32, 16)
  before = flat.fingerprint()
  for (change, expected) in [(50, "x 4-5 y 10-10"), (1, "x 0-31 y 0-15")] {
    after = flat.lit(4, 10, 1, 1, change).fingerprint()
    expect "{box(before, Fingerprint { ..after, cell_checksums: before.cell_checksums })}"
      == expected
  }
}
