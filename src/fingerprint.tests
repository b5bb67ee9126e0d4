import ./canvas { Canvas }

test "changing any one pixel changes the checksum, and not the look" {
  (width, height) = each((1, 1), (5, 19), (35, 3), (17, 18))
  flat = Canvas(100, width, height)
  before = flat.fingerprint()
  for y in 0..height {
    for x in 0..width {
      after = flat.lit(x, y, 1, 1, 1).fingerprint()
      expect after.checksum != before.checksum and after.look == before.look
    }
  }
}

test "the checksum covers the shape, and where each tile is" {
  expect Canvas(9, 32, 16).fingerprint().checksum != Canvas(9, 16, 32).fingerprint().checksum
  expect Canvas(9).lit(0, 0, 2, 2, 50).fingerprint().checksum
    != Canvas(9).lit(2, 0, 2, 2, 50).fingerprint().checksum
}

test "the perceptual hash, worked by hand" {
  expect Canvas(200).fingerprint().look == LookHash { brighter: 0, darker: 0 }

  // The top left block is brighter than the next, and the top right one is darker than it.
  look = Canvas(100).lit(0, 0, 4, 4, 50).fingerprint().look
  expect "{look}" == "80000000000000000100000000000000"
}

test "the perceptual hash ignores size and overall brightness" {
  small = Canvas(100).lit(8, 4, 12, 16, 40)
  large = Canvas(130, 160, 96).lit(40, 12, 60, 48, 40)
  expect small.fingerprint().look == large.fingerprint().look
}
