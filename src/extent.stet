// Measures how long and how wide a cell is. `inset.greatest_depth` can be 1% short, which will do
// for drawing, but not for a figure in the report.
import random
import ./geometry { Point }

// A cell is thin if it's over this many times as long as it's wide.
const thin_ratio = 8.0

// A width may be short by this part of itself.
pub const accuracy = 1e-8

// This exceeds the rounding of any coordinate, since they're in tray radii.
const slack = 1e-13

// The length is the greatest distance between two corners, and the width is the diameter of the
// largest disk that fits.
pub data Extent { length: F64, width: F64 }

// Returns none unless the cell is thin.
pub fn if_thin(cell: [Point]) -> Extent? {
  claim if result is some(found) { found.length > 8.0 * found.width }

  // A disk that's known to fit spares most cells the search.
  length = length_of(cell)
  if length <= thin_ratio * 2.0 * geometry.area_over_perimeter(cell) { return none }
  width = width_of(cell)
  if length > thin_ratio * width { Extent { length, width } } else { none }
}

fn length_of(cell: [Point]) -> F64 {
  var squared = 0.0
  for i, a in cell {
    for b in cell[..i] { squared = max(squared, (a - b).length_squared()) }
  }

  squared.sqrt()
}

fn width_of(cell: [Point]) -> F64 {
  // In their own order, each stretch of a tapering cell would beat the last, and need a search.
  var stretches = stretches_of(cell), rng = random.new(0)
  rng.shuffle(edit stretches)

  var low = geometry.area_over_perimeter(cell)
  for stretch in stretches {
    if not stretch.fits(cell, low * (1.0 + accuracy)) { continue }
    var high = geometry.area(cell).sqrt()
    while high > low * (1.0 + accuracy) {
      middle = (low * high).sqrt()
      if stretch.fits(cell, middle) { low = middle } else { high = middle }
    }
  }

  2.0 * low
}

// Where a disk touches the cell's outline, and which way its center is from there.
data Touch { at: Point, inward: Point }

fn Touch.center(self, radius: F64) -> Point { @at + @inward * radius }

// The touches of a disk as it slides along an edge, or swings around a concave corner.
data Stretch { first: Touch, last: Touch }

fn stretches_of(cell: [Point]) -> List<Stretch> {
  var stretches = List.filled_by(cell.size, i => {
    (from, to) = (cell[i], geometry.next_corner(cell, i))
    inward = (to - from).normalize_or_zero().perpendicular()
    Stretch { first: Touch { at: from, inward }, last: Touch { at: to, inward } }
  })

  for i in 0..cell.size {
    (first, last) = (stretches[i].last, stretches[(i + 1) % cell.size].first)
    if first.inward.cross(last.inward) < 0.0 { stretches.push(Stretch { first, last }) }
  }

  stretches
}

// Whether a disk fits in the cell somewhere along the stretch.
fn Stretch.fits(self, cell: [Point], radius: F64) -> Bool {
  inward = (@first.inward + @last.inward).normalize_or_zero()
  middle = Touch { at: @first.at.mix(@last.at, 0.5), inward }

  // The disk's center stays in this triangle, so an edge that's too near all three of its corners
  // is in the way throughout.
  apex = middle.center(2.0 * radius / (@first.inward + @last.inward).length())
  triangle = [@first.center(radius), apex, @last.center(radius)]
  for i, from in cell {
    to = geometry.next_corner(cell, i)
    if triangle.all(p => geometry.distance_to_segment(p, from, to) < radius - slack) {
      return false
    }
  }

  center = middle.center(radius)
  if geometry.distance_to_edge(cell, center) >= radius - 2.0 * slack {
    return geometry.contains(cell, center)
  }

  Stretch { ..self, last: middle }.fits(cell, radius)
    or Stretch { ..self, first: middle }.fits(cell, radius)
}
