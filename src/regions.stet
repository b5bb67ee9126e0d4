// Finds where two pictures differ, to the nearest cell of the grid.

import ./fingerprint { Fingerprint }
import ./grid
import ./picture { Shape }
import ./span { Span }

// A rectangle, in pixels of the new picture from its top left corner.
pub data Region { x: Span, y: Span }

Region is Shown {
  fn text(self) -> Text { "x {@x.start}-{@x.end - 1} y {@y.start}-{@y.end - 1}" }
}

pub fn Region.is_all_of(self, shape: Shape) -> Bool {
  @x.size() == shape.width and @y.size() == shape.height
}

pub spec fn contains(outer: Region, inner: Region) -> Bool {
  outer.x.start <= inner.x.start
    and inner.x.end <= outer.x.end
    and outer.y.start <= inner.y.start
    and inner.y.end <= outer.y.end
}

// The regions whose brightness has changed by more than the tolerance.
pub fn visibly_changed(approved: Fingerprint, new: Fingerprint) -> List<Region> {
  around(new.shape, cell => {
    (approved.cell_brightness[cell] - new.cell_brightness[cell]).abs() > fingerprint.tolerance
  })
}

// The regions in which any sample has changed, however little.
pub fn exactly_changed(approved: Fingerprint, new: Fingerprint) -> List<Region> {
  require approved.shape == new.shape

  around(new.shape, cell => approved.cell_checksums[cell] != new.cell_checksums[cell])
}

// The smallest rectangle around the regions of both kinds, for two pictures that differ.
pub fn box(approved: Fingerprint, new: Fingerprint) -> Region {
  require approved.shape == new.shape
  claim every region in visibly_changed(approved, new) { contains(result, region) }
  claim every region in exactly_changed(approved, new) { contains(result, region) }

  changed = visibly_changed(approved, new) + exactly_changed(approved, new)

  // If the cells' short checksums have missed the change, it could be anywhere.
  var bounds = changed.first() else return whole(new.shape)
  for region in changed { bounds = cover(bounds, region) }
  bounds
}

fn whole(shape: Shape) -> Region {
  Region { x: Span { start: 0, end: shape.width }, y: Span { start: 0, end: shape.height } }
}

// Returns a rectangle around each group of changed cells that touch, even at a corner.
fn around(shape: Shape, is_changed: fn(Int) -> Bool) -> List<Region> {
  var unclaimed = List.filled_by(grid.cell_count, is_changed), regions = List<Region>()
  for seed in 0..grid.cell_count {
    if not unclaimed[seed] { continue }
    unclaimed[seed] = false
    var region = cell_region(shape, seed), frontier: List<Int> = [seed]
    while frontier.pop() is some(cell) {
      region = cover(region, cell_region(shape, cell))
      (row, column) = (cell / grid.side, cell % grid.side)
      for near_row in max(row - 1, 0)..min(row + 2, grid.side) {
        for near_column in max(column - 1, 0)..min(column + 2, grid.side) {
          neighbor = near_row * grid.side + near_column
          if replace(edit unclaimed[neighbor], false) { frontier.push(neighbor) }
        }
      }
    }

    regions.push(region)
  }

  regions
}

fn cell_region(shape: Shape, cell: Int) -> Region {
  Region {
    x: grid.part_span(shape.width, grid.part_at(shape.width, cell % grid.side)),
    y: grid.part_span(shape.height, grid.part_at(shape.height, cell / grid.side)),
  }
}

pub fn cover(a: Region, b: Region) -> Region {
  Region {
    x: Span { start: min(a.x.start, b.x.start), end: max(a.x.end, b.x.end) },
    y: Span { start: min(a.y.start, b.y.start), end: max(a.y.end, b.y.end) },
  }
}
