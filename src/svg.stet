// Lengths and paths as SVG spells them.
import ./decimals
import ./geometry { Point }
import ./rounding { Contour }

// The picture's own units, per tray radius. Its width and height give the size in millimeters.
const scale = 10_000.0

// With this many decimal places, a coordinate has all the digits that an F64 holds.
const most_places = 12

// Writes every length to the same number of places, so that cells which share a corner still do.
pub type Pen { places: Int }

// A pen that's fine enough to show a difference of `step` tray radii.
pub fn Pen.new(step: F64) -> Pen {
  Pen { places: decimals.places(step * scale, 1, most_places) }
}

pub fn Pen.length(self, radii: F64) -> Text { (radii * scale).to_fixed(@places) }

// The factor that makes 100 units this long.
pub fn Pen.hundredth(self, radii: F64) -> Text { (radii * scale / 100.0).to_fixed(@places + 2) }

// A length on paper, as finely as the others.
pub fn Pen.millimeters(self, radii: F64, radius_mm: F64) -> Text {
  step_mm = (0.1).powi(@places) / scale * radius_mm
  "{(radii * radius_mm).to_fixed(decimals.places(step_mm, 3, 100))}mm"
}

pub fn Pen.pair(self, p: Point) -> Text { "{@length(p.x)} {@length(p.y)}" }

pub fn Pen.polygon_path(self, polygon: [Point]) -> Text {
  "M{polygon.map(corner => @pair(corner)).join("L")}Z"
}

pub fn Pen.contour_path(self, contour: Contour) -> Text {
  radius = @length(contour.radius)
  var path = ""
  for bends in contour.loops {
    for i, bend in bends {
      (arrive, leave) = (@pair(bend.arrive), @pair(bend.leave))
      path.add("{if i == 0 { "M" } else { "L" }}{arrive}")
      if leave != arrive { path.add("A{radius} {radius} 0 0 1 {leave}") }
    }

    path.add("Z")
  }

  path
}

test "a rounded triangle is three lines and three arcs" {
  corners = [geometry.point(0.0, 0.0), geometry.point(0.4, 0.0), geometry.point(0.0, 0.3)]
  pen = Pen.new(1e-3)
  expect pen.polygon_path(corners) == "M0.0 0.0L4000.0 0.0L0.0 3000.0Z"
  path = pen.contour_path(rounding.Cookie.new(corners, 0.5).contour(0.01))
  expect path.count("A") == 3 and path.count("L") == 2 and path.ends_with("Z")
}
