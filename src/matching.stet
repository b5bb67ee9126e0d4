// Matches new frames with approved ones, one to one.

import ./alignment { Place }
import ./clues { Clues }
import ./costs
import ./frame
import ./likeness
import ./pairing { Pairing }
import ./passing
import ./sheet { Hold }

// A `swapped` frame has changed places with another, and a `moved` one is out of order by itself.
pub type Order = in_order | swapped | moved

pub data Match { approved: Size, order: Order }

// `of_new` has each new frame's match, and `of_approved` has each approved frame's new position.
pub type Matching { pub readonly of_new: List<Match?>, pub readonly of_approved: List<Size?> }
  // The two lists say the same thing, so no frame is matched twice.
  claim every j, found in @of_new {
    if found is some(m) {
      m.approved < @of_approved.size and @of_approved[m.approved] == j
    }
  }
  claim every i, found in @of_approved {
    if found is some(j) {
      j < @of_new.size and @of_new[j] is some(m) and m.approved == i
    }
  }
  // The matches that are called in order really are.
  claim every k, second in @of_new {
    every j in 0..k {
      if in_order_match(@of_new[j]) is some(a) and in_order_match(second) is some(b) { a < b }
    }
  }

pub spec fn in_order_match(found: Match?) -> Size? {
  if found is some(m) and m.order is :in_order { m.approved } else { none }
}

pub spec fn Matching.is_of(self, frames: Pairing) -> Bool {
  @of_new.size == frames.new.size and @of_approved.size == frames.approved.size
}

// Every approved frame is matched, in order, with an exact copy.
pub spec fn Matching.is_faithful(self, frames: Pairing) -> Bool {
  @is_of(frames)
    and (every found in @of_approved { found is not none })
    and every j, found in @of_new {
      if found is some(m) {
        m.order is :in_order
          and likeness.have_same_checksum(frames.approved[m.approved], frames.new[j])
      }
    }
}

// Each new frame is matched, in order, with the approved frame in the same position.
pub spec fn Matching.is_diagonal(self) -> Bool {
  every j, found in @of_new { in_order_match(found) == j }
}

// Each approved frame's new position, if they all have one.
pub spec fn Matching.places(self) -> [Size] { @of_approved.map(found => found else 0) }

// This has the matches that `whole` has for the approved frames at `positions`.
pub spec fn Matching.is_part_of(self, whole: Matching, positions: [Size]) -> Bool {
  @of_new.size == whole.of_new.size
    and @of_approved.size == positions.size
    and (every k, i in positions {
      i < whole.of_approved.size and @of_approved[k] == whole.of_approved[i]
    })
    and every j, found in @of_new {
      if found is some(m) {
        whole.of_new[j] is some(same)
          and same.approved == positions[m.approved]
          and same.order == m.order
      }
    }
}

// The positions rise, and are all below `count`.
pub spec fn are_in_order(positions: [Size], count: Int) -> Bool {
  every k, i in positions {
    i < count and every earlier in 0..k { positions[earlier] < i }
  }
}

pub fn Matching.of(frames: Pairing, holds: [Hold]) -> Matching {
  claim result.is_of(frames)
  claim if passing.are_same(frames.approved, frames.new) and frames.cut.is_empty() {
    result.is_diagonal()
  }

  Matching.numbered(frames, frame.numbers(frames.approved), holds)
}

// `due` has the number on which each approved frame is expected, renumbering aside.
pub fn Matching.numbered(frames: Pairing, due: [Int], holds: [Hold]) -> Matching {
  require due.size == frames.approved.size
  claim result.is_of(frames)
  claim if passing.are_same(frames.approved, frames.new) and frames.cut.is_empty() {
    result.is_diagonal()
  }

  clues = Clues.of(frames, due, holds)
  places = alignment.align(clues.gaps, (i, j) => costs.of_pair(clues, i, j))
  var matching = Matching {
    of_new: List.filled(frames.new.size, none),
    of_approved: List.filled(frames.approved.size, none),
  }

  matching.link_in_place(clues, places)
  matching.link_distant_swaps(frames, places)
  matching.link_moved(frames)
  matching
}

// Turns a matching of just the approved frames at `positions` into one of all `count` of them.
pub fn Matching.widened(self, positions: [Size], count: Size) -> Matching {
  proved require are_in_order(positions, count), positions.size == @of_approved.size
  claim result.of_approved.size == count, @is_part_of(result, positions)

  var of_approved: List<Size?> = List.filled(count, none)
  for k, i in positions { of_approved[i] = @of_approved[k] }

  of_new = @of_new.map(found => found.map(m => Match { ..m, approved: positions[m.approved] }))
  Matching { of_new, of_approved }
}

// Keeps the matches of just the approved frames at `positions`, as if there were no others.
pub fn Matching.narrowed(self, positions: [Size]) -> Matching {
  proved require are_in_order(positions, @of_approved.size)
  claim result.is_part_of(self, positions)

  var of_new: List<Match?> = List.filled(@of_new.size, none)
  for k, i in positions {
    invariant every j, found in of_new {
      if found is some(m) {
        m.approved < k
          and @of_new[j] is some(same)
          and same.approved == positions[m.approved]
          and same.order == m.order
      }
    }

    if @of_approved[i] is some(j) { of_new[j] = @of_new[j].map(m => Match { ..m, approved: k }) }
  }

  Matching { of_new, of_approved: positions.map(i => @of_approved[i]) }
}

fn Matching.link(edit self, i: Size, j: Size, order: Order) {
  require @of_approved[i] is none, @of_new[j] is none
  proved require every k, found in @of_new {
    if order is :in_order and in_order_match(found) is some(earlier) { k < j and earlier < i }
  }

  @of_approved[i] = j
  @of_new[j] = Match { approved: i, order }
}

fn Matching.link_in_place(edit self, clues: Clues, places: [Place]) {
  spec frames = clues.frames

  proved require alignment.never_cross(places), every found in @of_new { found is none }
  spec is_unchanged = passing.are_same(frames.approved, frames.new)
    and frames.cut.is_empty()
    and alignment.is_diagonal(places)
    and places.size == frames.new.size
    and (old self).is_of(frames)
  claim if is_unchanged { @is_diagonal() }

  for j, place in places {
    invariant every k, found in @of_new {
      if in_order_match(found) is some(i) { k < j and places[k] == :across(i) }
    }

    invariant if is_unchanged {
      @is_of(frames) and every k in 0..j { in_order_match(@of_new[k]) == k }
    }

    match place {
      :across(i) => if costs.of_pair(clues, i, j) < costs.mismatch_cost { @link(i, j, :in_order) }
      :swapped(i) => @link(i, j, :swapped)
      :between => {}
    }
  }
}

// Links two frames that each stand in the other's place.
fn Matching.link_distant_swaps(edit self, frames: Pairing, places: [Place]) {
  claim if (old self).is_diagonal() { @is_diagonal() }

  var misplaced = List<(Size, Size)>()
  for j, place in places {
    if place is :across(i) and @of_new[j] is none { misplaced.push((i, j)) }
  }

  for at, (i, j) in misplaced {
    if @of_new[j] is not none { continue }
    for (other_i, other_j) in misplaced[at + 1..] {
      if @of_new[other_j] is none
          and frames.fits_elsewhere(other_i, j)
          and frames.fits_elsewhere(i, other_j) {
        @link(other_i, j, :swapped)
        @link(i, other_j, :swapped)
        break
      }
    }
  }
}

// Links each frame that shows an approved frame which would otherwise count as dropped. One that
// repeats its neighbor is left alone: in a cycle, that drawing may well be dropped somewhere else.
fn Matching.link_moved(edit self, frames: Pairing) {
  claim if (old self).is_diagonal() { @is_diagonal() }

  var expected: Size = 0  // Frames tend to move together, so the search starts after the last.
  for j, neighbors in @neighbors() {
    if @of_new[j] is not none or frames.is_stranger(j) { continue }
    if neighbors.any(neighbor => neighbor.is_repeated_by(frames, j)) { continue }
    i = pairing.nearest(@of_approved.size, expected, i => {
      @of_approved[i] is none and frames.fits_elsewhere(i, j)
    }) else continue

    @link(i, j, :moved)
    expected = i + 1
  }
}

// A matched pair of frames.
pub data Neighbor { approved: Size, new: Size }

pub fn Neighbor.is_repeated_by(self, frames: Pairing, j: Size) -> Bool {
  if frames.is_stranger(j) {
    likeness.of_frames(frames.new[@new], frames.new[j]) is not :different
  } else {
    frames.fits(@approved, j)
  }
}

// The pair is matched, and no matched frame plays between it and new frame j.
pub spec fn Matching.is_beside(self, pair: Neighbor, j: Int) -> Bool {
  pair.new < @of_new.size
    and 0 <= j < @of_new.size
    and pair.new != j
    and @of_new[pair.new] is some(m)
    and m.approved == pair.approved
    and every k in min(pair.new, j) + 1..max(pair.new, j) { @of_new[k] is none }
}

pub spec fn Matching.are_neighbors(self, pairs: [Neighbor], j: Int) -> Bool {
  every pair: Neighbor { pairs.has(pair) == @is_beside(pair, j) }
}

// For each new frame, gives the nearest matched one before it and the nearest after it, if any.
pub fn Matching.neighbors(self) -> List<List<Neighbor>> {
  claim result.size == @of_new.size
  claim every j, pairs in result { @are_neighbors(pairs, j) }

  var found = List.filled(@of_new.size, List<Neighbor>())
  var before: Neighbor? = none, after: Neighbor? = none
  for j, matched in @of_new {
    invariant if before is some(pair) {
      pair.new < j and @of_new[pair.new]?.approved == pair.approved
    }

    invariant every k in (before?.new else -1) + 1..j { @of_new[k] is none }

    if before is some(neighbor) { found[j].push(neighbor) }
    if matched is some(m) { before = Neighbor { approved: m.approved, new: j } }
  }

  for j, matched in reverse @of_new {
    invariant if after is some(pair) {
      j <= pair.new < @of_new.size and @of_new[pair.new]?.approved == pair.approved
    }

    invariant every k in j..(after?.new else @of_new.size) { @of_new[k] is none }
    invariant every k, pairs in found {
      every pair: Neighbor {
        pairs.has(pair) == ((pair.new < k or j <= k) and @is_beside(pair, k))
      }
    }

    if after is some(neighbor) { found[j].push(neighbor) }
    if matched is some(m) { after = Neighbor { approved: m.approved, new: j } }
  }

  found
}
