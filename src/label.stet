// Works out where the label lies on the tray.
import ./geometry { Bounds, Point, Polygon, least_gap }
import ./outline { Outline }
import ./shapes { Problem }

// Millimeters right of the tray's leftmost point and below its topmost, written as in 200,40.
pub data Place { mm: Point }

pub Place is Shown {
  fn text(self) -> Text { "{@mm.x},{@mm.y}" }
}

pub Place is FromText {
  misfit = "must be two finite numbers, as in 200,40"

  fn read(text: Str) -> Place? {
    Place { mm: shapes.read_corner(text) catch _ { return none } }
  }
}

// Returns the label's corners in tray radii, with its center of mass at `place`, or else on the
// tray's.
pub fn placed(shape: Outline, place: Place?, tray: [Point], tray_radius_mm: F64) -> Polygon {
  center =
    place.map(at => Bounds.of(tray).low + at.mm * (1.0 / tray_radius_mm)) else geometry.origin
  corners = shape.corners.map(corner => center + corner * (shape.radius_mm / tray_radius_mm))
  if not geometry.encloses(tray, corners, least_gap) { fail Problem.not_inside }
  corners
}
