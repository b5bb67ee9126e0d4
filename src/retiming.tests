// Lengthens the drawings of a shot, and compares the verdict with a plain reading of the sheet.

import random
import ./reel
import ./report { Report }
import ./sheet { Hold, Sheet }
import ./shots { Drawing, Shot, exposures }

test "only a delivery that just lengthens drawings has its runs paired" {
  approved = reel.frames("abba")
  expect PairedRuns.of_copies(approved, reel.frames("aabbba"))
    == PairedRuns { approved: [0, 1, 1, 2], new: [0, 0, 1, 1, 1, 2] }
  expect PairedRuns.of_copies(
    approved,
    reel.frames(each("abba", "aaaba", "aabbc", "aabbab", "aabb!")),
  ) is none
}

// Returns whether a drawing that was approved on the frames from `first` to `last` may stay for
// `length` frames, or none if several holds lengthen it and they all start after its first frame.
fn may_stay(holds: [Hold], first: Int, last: Int, length: Int) -> Bool? {
  is_unchanged = length == last - first + 1
  own = holds.filter(hold => first <= hold.first <= last)
  (some(start), some(end)) =
    (own.map(hold => hold.first).min(), own.map(hold => hold.last).max()) else return is_unchanged

  // Between them, the holds ask for the drawing on every frame from `start` to `end`.
  if is_unchanged { return length >= end - start + 1 }
  if start > first and not own.has(Hold { first: start, last: end }) { return none }
  length == end - start + 1
}

data Retiming { letters: Text, should_pass: Bool }

// Adds up to two frames to each drawing, in every combination.
fn retimings(shot: Str, holds: [Hold]) -> List<Retiming> {
  var found: List<Retiming> = [Retiming { letters: "", should_pass: true }], first = 1
  for run in shot.bytes.chunks_by(letter => letter) {
    var longer = List<Retiming>()
    for length in run.size..=run.size + 2 {
      is_right = may_stay(holds, first, first + run.size - 1, length) else continue
      longer.append(found.map(start => Retiming {
        letters: start.letters + shot[first - 1..first].repeat(length),
        should_pass: start.should_pass and is_right,
      }))
    }

    found = longer
    first += run.size
  }

  found
}

// Returns every sheet of up to two holds, of up to three frames each.
fn sheets(frame_count: Int) -> List<List<Hold>> {
  holds = List.filled_by(3 * frame_count, k => Hold { first: k / 3 + 1, last: k / 3 + 1 + k % 3 })
  var found: List<List<Hold>> = [[]]
  for at, hold in holds {
    found.push([hold])
    for earlier in holds[..at] { found.push([hold, earlier]) }
  }

  found
}

// This is `reel.frames`, without drawing each picture again.
fn delivery_of(letters: Str, drawings: [Frame]) -> List<Frame> {
  List.filled_by(letters.size, at => Frame { ..drawings[letters[at] - 'a'], number: at + 1 })
}

test "a retimed shot passes exactly when each drawing stays as the sheet asks" {
  shot = each("a", "aa", "ab", "aab", "aba", "abb", "abc", "aabb", "abaa", "abab", "abbb", "abbc")
  drawings = reel.frames("abc")
  approved = delivery_of(shot, drawings)
  for holds in sheets(shot.size) {
    for retiming in retimings(shot, holds) {
      has_passed =
        Report.of(approved, delivery_of(retiming.letters, drawings), Sheet { holds }).has_passed
      expect (holds, retiming.letters, has_passed)
        == (holds, retiming.letters, retiming.should_pass)
    }
  }
}

// Two drawings take turns, as in a talking mouth. Each pair has a run's approved and new length.
// `ending` has the approved and the new frames that follow the cycle.
fn flapping(lengths: [(Int, Int)], ending: (Str, Str) = ("", "")) -> Report {
  var approved = "", new = "", holds = List<Hold>()
  for at, (before, after) in lengths {
    letter = if at % 2 == 0 { "a" } else { "b" }
    if after > before {
      holds.push(Hold { first: approved.size + 1, last: approved.size + after })
    }

    approved.add(letter.repeat(before))
    new.add(letter.repeat(after))
  }

  drawings = reel.frames("abcde")
  Report.of(
    delivery_of(approved + ending.0, drawings),
    delivery_of(new + ending.1, drawings),
    Sheet { holds },
  )
}

test "a cycle with forty right holds isn't taken for one with a swap" {
  shot = "aabbababbaababbaabababbabaabbaababbabaabbababbabbabaabbaab"
  lengths = shot.bytes.chunks_by(letter => letter).map(run => (Int(run.size), run.size + 1))
  expect flapping(lengths).text.lines().last() == "PASS: 40 held, 58 identical"
  expect flapping(lengths, ("c", "d")).text.lines().last()
    == "FAIL: 1 corrupted, 40 held, 58 identical"
}

test "a long cycle passes with most of its drawings a frame longer" (seed: u16) {
  var rng = random.new(seed)
  lengths = List.filled_by(120, _ => {
    before = 1 + rng.below(2)
    (before, before + Int(rng.below(10) > 0))
  })

  (matched, held) = (lengths.sum(pair => pair.0), lengths.sum(pair => pair.1 - pair.0))
  expect flapping(lengths).text.lines().last() == "PASS: {held} held, {matched} identical"

  // A fault after the cycle changes nothing that's said of the cycle.
  for (ending, fault) in [
    (("cd", "c"), "dropped"),
    (("c", "cc"), "repeated"),
    (("cd", "ce"), "corrupted"),
  ] {
    expect flapping(lengths + [(1, 1)], ending).text.lines().last()
      == "FAIL: 1 {fault}, {held} held, {matched + 2} identical"
  }
}

// Tries the drawing after the one at `at` on each free number, up to six after the right one.
fn expect_one_timing(shot: Shot, at: Size, first_number: Int) {
  (approved, orders) = (reel.frames(shot.approved()), shot.orders())
  parts = shot.drawings.map(drawing => drawing.delivered())
  right_gap = parts[at].size - parts[at].trim_chars("_").size
  before = parts[..at + 1].join("").trim_chars("_") + ""
  for gap in 0..=right_gap + 6 {
    new = before + "_".repeat(gap) + parts[at + 1..].join("")
    has_passed = Report.of(approved, reel.frames(new, first_number), orders).has_passed
    job = "{shot.approved()} {orders.holds} {new}"
    expect (job, has_passed) == (job, gap == right_gap)
  }
}

test "the drawing after a lengthened hold passes on just one number" {
  drawings: List<Drawing> = [
    Drawing { letter: "a", exposure: "#_", added: each(0, 1, 3) },
    Drawing { letter: "b", exposure: exposures[each(0..exposures.size)], added: each(1..5) },
    Drawing { letter: "c", exposure: "#" },
  ]

  expect_one_timing(Shot { drawings }, 1, each(1, 1001))
}

test "in a shot with gaps and several holds, each drawing passes on just one number" (seed: u16) {
  var rng = random.new(seed), shot = Shot {}, drawing = 0
  for _ in 0..6 {
    drawing = (drawing + 1 + rng.below(2)) % 3
    shot.drawings.push(Drawing {
      letter: "abc"[drawing..drawing + 1],
      exposure: shots.random_exposure(edit rng),
      added: rng.below(2) * (1 + rng.below(4)),
    })
  }

  expect_one_timing(shot, rng.below(5), [0, 1, 1001][rng.below(3)])
}
