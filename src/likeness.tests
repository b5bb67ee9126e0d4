import ./canvas { Canvas }

fn scene() -> Canvas { Canvas(100).lit(8, 8, 8, 8, 80) }
fn likeness_to_scene(other: Canvas) -> Likeness { of_frames(scene().frame(1), other.frame(1)) }

test "identical, alike and different" {
  expect likeness_to_scene(scene()) == :identical
  expect likeness_to_scene(scene().lit(0, 0, 1, 1, 1)) == :alike
  expect likeness_to_scene(Canvas(100, 64, 64).lit(16, 16, 16, 16, 80)) == :alike
  expect likeness_to_scene(scene().lit(0, 0, 32, 32, each(-2, 2))) == :alike
  expect likeness_to_scene(scene().lit(30, 30, 2, 2, each(-3, 3))) == :different
}

test "black isn't like white, though their hashes are the same" {
  expect of_frames(Canvas(0).frame(1), Canvas(255).frame(1)) == :different
}

test "a damaged file isn't even like itself" {
  damaged = Frame { number: 1, content: :damaged(:empty) }
  expect of_frames(damaged, damaged) == :different
  expect of_frames(damaged, scene().frame(1)) == :different
}

test "the hashes never rule out a pair whose cells agree" {
  // One block starts brighter than the next, and then both move as far as they may.
  for step in 0..=6 {
    before = Canvas(100).lit(0, 0, 4, 4, step)
    after = before.lit(0, 0, 4, 4, -2).lit(4, 0, 4, 4, 2)
    expect of_frames(before.frame(1), after.frame(1)) == :alike
  }
}

test "distance grows with motion, even under a new grade" {
  distances = List.filled_by(4, step => {
    distance(scene().fingerprint(), Canvas(110).lit(8 + step, 8, 8, 8, 80).fingerprint())
  })

  for step in 1..4 { expect distances[step - 1] < distances[step] }
  expect distance(scene().fingerprint(), scene().fingerprint()) == 0
}

test "opposite pictures are within the limit" {
  var stripes = Canvas(0), inverse = Canvas(255)
  for x in 0..32 by 8 {
    stripes = stripes.lit(x, 0, 4, 32, 255)
    inverse = inverse.lit(x, 0, 4, 32, -255)
  }

  expect distance(stripes.fingerprint(), inverse.fingerprint()) == 29 * 16 + 15 + 128
}
