import random

fn no_slots(n: Size, m: Size) -> Slots {
  Slots { approved: List.filled(n, none), new: List.filled(m, none) }
}

// Aligns two strings of letters, and shows each new letter's approved position.
fn shown(approved: Str, new: Str, slots: Slots) -> Text {
  places = align(slots, (i, j) => if approved[i] == new[j] { 0 } else { 2 * gap_cost })
  places
    .map(place => match place {
      :between => "+"
      :across(i) => "{i}"
      :swapped(i) => "~{i}"
    })
    .join(" ")
}

fn aligned(approved: Str, new: Str) -> Text {
  shown(approved, new, no_slots(approved.size, new.size))
}

test "each kind of step" {
  expect aligned("abcd", "abcd") == "0 1 2 3"
  expect aligned("abcd", "acd") == "0 2 3"
  expect aligned("abcd", "abbcd") == "0 1 + 2 3"
  expect aligned("abcd", "acbd") == "0 ~2 ~1 3"
  expect aligned("abcd", "axcd") == "0 1 2 3"
  expect aligned("", "ab") == "+ +" and aligned("ab", "") == ""
}

test "a gap in a hold or a cycle stays whole, and comes last unless the numbers place it" {
  expect aligned("aaaab", "aab") == "0 1 4"
  expect aligned("abcabcabcd", "abcabcd") == "0 1 2 3 4 5 9"
  slots = Slots { approved: [0, none, 1, none, none], new: [none, none, none] }
  expect shown("aaaab", "aab", slots) == "1 3 4"
}

// The cost of a whole gap, which drops or adds the frames from `start` up to `end`.
fn plain_gap(slots: [Size?], start: Int, end: Int, at: Int, is_held: Bool = false) -> Int {
  (if is_held or slots[start] == at { 0 } else { 256 })
    + slots[start..end].sum(slot => if slot == at { 896 } else { 1024 })
}

// Fills the whole table, and tries every length of gap at each cell.
fn plain_cost(slots: Slots, pair: fn(Size, Size) -> Int) -> Int {
  (n, m) = (slots.approved.size, slots.new.size)
  var best = List.filled(n + 1, List.filled(m + 1, 0))
  for i in reverse 0..=n {
    for j in reverse 0..=m {
      var ways = List<Int>()
      if i < n and j < m { ways.push(pair(i, j) + best[i + 1][j + 1]) }
      if i + 1 < n and j + 1 < m {
        ways.push(1664 + pair(i + 1, j) + pair(i, j + 1) + best[i + 2][j + 2])
      }

      for end in i + 1..=n {
        ways.push(plain_gap(slots.approved, i, end, j) + best[end][j])
      }

      for end in j + 1..=m {
        ways.push(plain_gap(slots.new, j, end, i, slots.hold_ends.has(i)) + best[i][end])
      }

      best[i][j] = ways.min() else 0
    }
  }

  best[0][0]
}

// The cost of the answer: its pairs, and the cheapest gaps that fill the spaces between them.
fn cost_of(places: [Place], slots: Slots, pair: fn(Size, Size) -> Int) -> Int {
  plain_cost(slots, (i, j) => {
    if places[j] == :across(i) or places[j] == :swapped(i) { pair(i, j) } else { 1 << 40 }
  })
}

type Count = Int where 0 <= it <= 20

test "the band finds what a full search does" (n: Count, m: Count, seed: u16) {
  var rng = random.new(seed)
  approved = List.filled_by(n, _ => rng.below(6))

  // A rotation puts the best path far from the diagonal.
  turn = rng.below(n + 1)
  new = List.filled_by(m, j => {
    if n > 0 and rng.below(5) > 0 { approved[(j + turn) % n] } else { rng.below(6) }
  })

  noise = List.filled_by(n * m, _ => rng.below(2) * rng.below(300))
  costs =
    List.filled_by(n * m, at => if approved[at / m] == new[at % m] { noise[at] } else { 2048 })
  slots = Slots {
    approved: List.filled_by(n, _ => if rng.below(3) == 0 { rng.below(m + 1) } else { none }),
    new: List.filled_by(m, _ => if rng.below(3) == 0 { rng.below(n + 1) } else { none }),
    hold_ends: Set.of(List.filled_by(rng.below(4), _ => Size(rng.below(n + 1)))),
  }

  places = align_from(slots, 1, (i, j) => costs[i * m + j])
  expect places == align_from(slots, 20, (i, j) => costs[i * m + j])
  expect places.size == m
  expect cost_of(places, slots, (i, j) => costs[i * m + j])
    == plain_cost(slots, (i, j) => costs[i * m + j])
}

test "a long slip is followed far from the diagonal" {
  // The first 100 frames are dropped, and 100 others are added at the end.
  places = align(no_slots(400, 400), (i, j) => if i == j + 100 { 0 } else { 2 * gap_cost })
  for j, place in places {
    expect place == if j < 300 { :across(j + 100) } else { :between }
  }
}
