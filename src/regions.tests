import ./canvas { Canvas }

type Small = Int where 1 <= it <= 50

test "cells that touch make one region, and a faint change is only found exactly" {
  before = Canvas(100).fingerprint()
  after = Canvas(100).lit(4, 2, 2, 2, 50).lit(2, 4, 2, 2, -50).lit(31, 30, 1, 1, 1).fingerprint()
  expect visibly_changed(before, after).map(region => "{region}") == ["x 2-5 y 2-5"]
  expect exactly_changed(before, after).map(region => "{region}")
    == ["x 2-5 y 2-5", "x 30-31 y 30-31"]
  expect visibly_changed(before, before) == [] and exactly_changed(before, before) == []
}

test "a changed pixel is found to within one tile" (width: Small, height: Small, at: u16) {
  (x, y) = (Int(at) % width, Int(at) / width % height)
  flat = Canvas(100, width, height)
  [region] = exactly_changed(flat.fingerprint(), flat.lit(x, y, 1, 1, 1).fingerprint())
    else panic("one pixel makes one region")
  expect region.x.start <= x < region.x.end and region.y.start <= y < region.y.end
  expect region.x.size() <= width.ceil_div(16) and region.y.size() <= height.ceil_div(16)
}
