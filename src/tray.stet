// The outlines of the tray and its label: reading them, and checking that they have the symmetry
// that was asked for.
import ./geometry { Bounds, Point, Polygon, least_gap }
import ./shapes { Problem }
import ./symmetrize

// How many times the pattern repeats around the center.
pub type Symmetry = Int where 1 <= it <= 360

// The outline has its center of mass at the origin, and its farthest corner at distance 1.
pub type Tray {
  pub readonly outline: Polygon,
  pub readonly symmetry: Symmetry,
  pub readonly radius_mm: F64,
  pub readonly label: Polygon? = none,  // The place that's kept clear of cookies.
}

pub fn Tray.read(description: Str, symmetry: Symmetry) -> Tray {
  corners = in_order(shapes.read(description, symmetry))
  (outline, radius_mm) = geometry.normalized(corners) else fail Problem.not_simple
  if not geometry.is_simple(outline, least_gap) { fail Problem.not_simple }
  exact = if shapes.is_typed(description) {
    symmetrize.typed(corners, symmetry)
  } else {
    symmetrize.named(corners, symmetry)
  }

  Tray { outline: exact else fail Problem.not_symmetric, symmetry, radius_mm }
}

// Millimeters right of the tray's leftmost point and below its topmost, written as in 200,40.
pub data Place { mm: Point }

pub Place is Shown {
  fn text(self) -> Text { "{@mm.x},{@mm.y}" }
}

pub Place is FromText {
  misfit = "must be two finite numbers, as in 200,40"

  fn read(text: Str) -> Place? {
    Place { mm: shapes.read_corner(text) catch _ { return none } }
  }
}

// Puts the label's center of mass at `place`, or else on the tray's.
pub fn Tray.set_label(edit self, description: Str, place: Place?) {
  require place is none or @symmetry == 1

  shape = Tray.read(description, @symmetry)
  center =
    place.map(at => Bounds.of(@outline).low + at.mm * (1.0 / @radius_mm)) else geometry.origin
  label = shape.outline.map(corner => center + corner * (shape.radius_mm / @radius_mm))
  if not geometry.encloses(@outline, label, least_gap) { fail Problem.not_inside }
  @label = label
}

// The outlines that the cookies lie between. Each has them on its left.
pub fn Tray.rims(self) -> List<Polygon> {
  if @label is some(label) { [@outline, label.reversed()] } else { [@outline] }
}

// The area that the cookies share, which leaves out the label.
pub fn Tray.area(self) -> F64 { @rims().sum(rim => geometry.area(rim)) }

pub fn Tray.square_mm(self, area: F64) -> F64 { area * @radius_mm * @radius_mm }

// Drops repeated corners, and puts the inside on the left.
fn in_order(take corners: Polygon) -> Polygon {
  corners.dedup()
  if corners.size > 1 and corners.first() == corners.last() { _ = corners.pop() }
  if geometry.area(corners) < 0.0 { corners.reverse() }
  corners
}
