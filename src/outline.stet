// Turns a shape that was ordered into an outline that's fit to be a tray or a label.
import ./geometry { Polygon, least_gap }
import ./shapes { Problem }
import ./symmetrize

// It doesn't cross or touch itself, and is exactly symmetric. Its center of mass is at the origin,
// and its farthest corner at distance 1.
pub type Outline { pub readonly corners: Polygon, pub readonly radius_mm: F64 }

pub fn Outline.read(description: Str, symmetry: Size) -> Outline {
  corners_mm = in_order(shapes.read(description, symmetry))
  (corners, radius_mm) = geometry.normalized(corners_mm) else fail Problem.not_simple
  if not geometry.is_simple(corners, least_gap) { fail Problem.not_simple }

  exact = if shapes.is_typed(description) {
    symmetrize.typed(corners_mm, symmetry)
  } else {
    symmetrize.named(corners_mm, symmetry)
  }

  Outline { corners: exact else fail Problem.not_symmetric, radius_mm }
}

// Drops repeated corners, and puts the inside on the left.
fn in_order(take corners: Polygon) -> Polygon {
  corners.dedup()
  if corners.size > 1 and corners.first() == corners.last() { _ = corners.pop() }
  if geometry.area(corners) < 0.0 { corners.reverse() }
  corners
}
