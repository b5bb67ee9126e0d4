// Lays two sequences side by side at the least cost. It knows nothing of pictures.
//
// This is Gotoh's edit distance, with a swap of neighbors as one more step. Only a band around the
// diagonal is searched, and it's widened until no path outside it could be as cheap, so the answer
// is always that of a full search.

pub const gap_cost = 1024  // This is for each frame that has nothing across from it.

// A swap costs less than the two gaps that would also explain it. But with two gaps, it has to cost
// more than two mismatches, or abc against cba would be a swap and a move.
pub const swap_cost = 1664

// Starting a gap costs extra, so that noise doesn't break one gap into several.
pub const opening_cost = 256

// A frame that's left out at its slot costs only this, and opens its gap for free.
pub const known_gap_cost = 896

// Says where gaps are expected.
pub data Slots {
  // These have an item for each frame. If the other delivery's numbers have a gap that starts with
  // this frame's, the item is that gap's position there.
  approved: List<Size?>,
  new: List<Size?>,

  // Frames that are added just before one of these approved positions open their gap for free.
  hold_ends: Set<Size> = Set(),
}

pub type Cost = Int where it >= 0

// Where a new frame stands among the approved ones.
pub type Place = between | across(Size) | swapped(Size)

// The frames that stand across from each other are in the same order on both sides.
pub spec fn never_cross(places: [Place]) -> Bool {
  every k, later in places {
    every j in 0..k {
      if places[j] is :across(a) and later is :across(b) { a < b }
    }
  }
}

// Each frame costs nothing against the one in the same position.
pub spec fn is_free(slots: Slots, pair_cost: fn(Size, Size) -> Cost) -> Bool {
  slots.approved.size == slots.new.size and every i in 0..slots.new.size { pair_cost(i, i) == 0 }
}

pub spec fn is_diagonal(places: [Place]) -> Bool {
  every j, place in places { place is :across(i) and i == j }
}

// Returns each new frame's place. `pair_cost` takes an approved and a new position. Where paths
// tie, as inside a hold, a gap comes as late as it can.
pub fn align(slots: Slots, pair_cost: fn(Size, Size) -> Cost) -> List<Place> {
  claim never_cross(result)
  claim if is_free(slots, pair_cost) { result.size == slots.new.size and is_diagonal(result) }

  align_from(slots, 8, pair_cost)
}

fn align_from(slots: Slots, first_margin: Size, pair_cost: fn(Size, Size) -> Cost) -> List<Place> {
  require first_margin >= 1
  claim never_cross(result)
  claim if is_free(slots, pair_cost) { result.size == slots.new.size and is_diagonal(result) }

  widest = min(slots.approved.size, slots.new.size)
  unavoidable_gaps = (slots.approved.size - slots.new.size).abs()
  parts = blocks(slots)
  var margin = min(first_margin, widest)
  loop {
    var row = Row(slots, margin), checkpoints = List<Row>()
    for at, block in reverse parts {
      invariant if is_free(slots, pair_cost) {
        row.is_sound() and (at == parts.size or row.is_free()) and are_free(checkpoints)
      }

      checkpoints.push(row)
      for i in reverse block.start..block.end {
        invariant if is_free(slots, pair_cost) {
          row.is_sound() and (i > slots.approved.size or row.is_free())
        }

        row.move_up(slots, i, pair_cost)
      }
    }

    // A path that reaches the band's edge has a gap for each step out, and for each step back.
    cost = row.cells[row.index(0, 0)].best
    enough = (cost / known_gap_cost - unavoidable_gaps) / 2 + 1
    if margin >= min(enough, widest) { return walk(slots, parts, checkpoints, pair_cost) }
    margin = min(min(4 * margin, enough), widest)
  }
}

type Step = pair | swap | drop | add

// The cheapest way on from a cell, and whether a gap that passes through it should go on.
data Choice { step: Step = :pair, keep_dropping: Bool = false, keep_adding: Bool = false }

// This is above any real cost, and a few of them can be added without overflow.
const unreachable = 1 << 60

// Cell (i, j) has the costs of aligning the approved frames from i with the new frames from j.
data Cell {
  best: Int = unreachable,
  next_best: Int = unreachable,  // This is the best of cell (i + 1, j + 1).
  dropping: Int = unreachable,   // This is the best that drops i, in a gap that's already open.
  pair: Int = unreachable,       // This is the cost of i against j alone.
}

// The band's cells for one approved frame, by diagonal, with an unreachable cell at each end.
data Row { lowest: Int, cells: List<Cell>, choices: List<Choice> }

fn Row.new(slots: Slots, margin: Int) -> Row {
  growth = slots.new.size - slots.approved.size
  size = growth.abs() + 2 * margin + 3
  Row {
    lowest: min(growth, 0) - margin,
    cells: List.filled(size, Cell {}),
    choices: List.filled(size, Choice {}),
  }
}

fn Row.index(self, i: Int, j: Int) -> Int { j - i - @lowest + 1 }

// The band takes in the main diagonal, and no cost is negative.
spec fn Row.is_sound(self) -> Bool {
  @lowest <= 0
    and 3 - @lowest <= @cells.size
    and @choices.size == @cells.size
    and every cell in @cells {
      cell.best >= 0 and cell.next_best >= 0 and cell.dropping >= 0 and cell.pair >= 0
    }
}

// From this row on, the main diagonal costs nothing, and it's the way that's chosen.
spec fn Row.is_free(self) -> Bool {
  @cells.get(1 - @lowest)?.best == 0 and @choices.get(1 - @lowest)?.step == :pair
}

// The first checkpoint is below the last row, so it has no costs yet.
spec fn are_free(checkpoints: [Row]) -> Bool {
  every at, row in checkpoints { row.is_sound() and (at == 0 or row.is_free()) }
}

// Turns row i + 1 into row i, from right to left. So the cells up to k still hold the row below.
fn Row.move_up(edit self, slots: Slots, i: Size, pair_cost: fn(Size, Size) -> Cost) {
  spec is_ready = is_free(slots, pair_cost)
    and (old self).is_sound()
    and i <= slots.approved.size
    and (i == slots.approved.size or (old self).is_free())
  claim @lowest == old @lowest
  claim if is_ready { @is_sound() and @is_free() }

  (n, m) = (slots.approved.size, slots.new.size)
  is_after_hold = slots.hold_ends.has(i)
  var adding = unreachable
  for j in reverse max(i + @lowest, 0)..min(i + @lowest + @cells.size - 2, m + 1) {
    invariant if is_ready {
      @is_sound() and adding >= 0 and ((i == n and j > i) or @is_free())
    }

    k = @index(i, j)
    (below, diagonal, right) = (@cells[k - 1], @cells[k], @cells[k + 1])
    var cell = Cell { best: if i == n and j == m { 0 } else { unreachable } }, choice = Choice {}

    if i < n and j < m {
      cell.pair = pair_cost(i, j)
      cell.next_best = diagonal.best
      cell.best = cell.pair + diagonal.best
      swapping = swap_cost + below.pair + right.pair + diagonal.next_best
      if swapping < cell.best { (cell.best, choice.step) = (swapping, :swap) }
    }

    if i < n {
      (opening, each_frame) = gap_costs(slots.approved[i] == j)
      choice.keep_dropping = below.dropping <= below.best and i + 1 < n
      cell.dropping = each_frame + min(below.dropping, below.best)
      if opening + cell.dropping < cell.best {
        (cell.best, choice.step) = (opening + cell.dropping, :drop)
      }
    }

    if j < m {
      (opening, each_frame) = gap_costs(slots.new[j] == i, is_after_hold)
      choice.keep_adding = adding <= right.best and j + 1 < m
      adding = each_frame + min(adding, right.best)
      if opening + adding < cell.best { (cell.best, choice.step) = (opening + adding, :add) }
    }

    (@cells[k], @choices[k]) = (cell, choice)
  }
}

fn gap_costs(is_known: Bool, is_after_hold: Bool = false) -> (Int, Int) {
  if is_known { return (0, known_gap_cost) }
  (if is_after_hold { 0 } else { opening_cost }, gap_cost)
}

data Block { start: Size, end: Size }

// The blocks cover every row once, in order.
spec fn cover_rows(parts: [Block], slots: Slots) -> Bool {
  parts.first()?.start == 0
    and parts.last()?.end == slots.approved.size + 1
    and (every at in 1..parts.size { parts[at].start == parts[at - 1].end })
    and every block in parts { block.start < block.end <= slots.approved.size + 1 }
}

// Keeping every row's choices would take n * m of memory for unrelated deliveries. So the search
// keeps one row for each block, and the walk works out a block's choices again when it gets there.
fn blocks(slots: Slots) -> List<Block> {
  claim cover_rows(result, slots)

  row_count = slots.approved.size + 1
  size = (8 * row_count).isqrt()
  List.filled_by(row_count.ceil_div(size), at => {
    Block { start: at * size, end: min((at + 1) * size, row_count) }
  })
}

// Follows the cheapest path from the start. The last checkpoint is the row below the first block.
fn walk(
  slots: Slots,
  parts: [Block],
  take checkpoints: List<Row>,
  pair_cost: fn(Size, Size) -> Cost,
) -> List<Place> {
  proved require cover_rows(parts, slots), checkpoints.size == parts.size
  spec is_unchanged = is_free(slots, pair_cost) and are_free(old checkpoints)
  claim never_cross(result)
  claim if is_unchanged { result.size == slots.new.size and is_diagonal(result) }

  var places = List<Place>(), i: Size = 0, open_gap: Step? = none
  for done, block in parts {
    // An unchanged delivery enters each block on the diagonal, with no gap open.
    invariant if is_unchanged {
      are_free(checkpoints)
        and is_diagonal(places)
        and open_gap is none
        and i == places.size
        and i == if done == 0 { 0 } else { min(parts[done - 1].end, slots.new.size) }
    }

    var row = checkpoints.pop() else panic("each block has a checkpoint")
    var choices = List<List<Choice>>()
    for at in reverse block.start..block.end {
      invariant if is_unchanged {
        row.is_sound()
          and (at > slots.approved.size or row.is_free())
          and every kept in choices { kept.get(1 - row.lowest)?.step == :pair }
      }

      row.move_up(slots, at, pair_cost)
      choices.push(row.choices)
    }

    while i < block.end and places.size < slots.new.size {
      // An unchanged delivery stays on the diagonal through the block too.
      invariant if is_unchanged {
        is_diagonal(places)
          and open_gap is none
          and i == places.size
          and i <= min(block.end, slots.new.size)
      }

      choice = choices[block.end - 1 - i][row.index(i, places.size)]
      match open_gap else choice.step {
        :pair => {
          places.push(:across(i))
          i += 1
        }
        :swap => {
          places.extend([:swapped(i + 1), :swapped(i)])
          i += 2
        }
        :drop => {
          open_gap = if choice.keep_dropping { :drop } else { none }
          i += 1
        }
        :add => {
          open_gap = if choice.keep_adding { :add } else { none }
          places.push(:between)
        }
      }
    }
  }

  places
}
