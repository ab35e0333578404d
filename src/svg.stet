// Lengths and paths as SVG spells them.
import ./geometry { Point }
import ./rounding { Contour }

// The picture's own units, per tray radius. Its width and height give the size in millimeters.
const scale = 10_000.0

pub fn length(radii: F64) -> Text { (radii * scale).to_fixed(1) }

// The factor that makes 100 units this long.
pub fn hundredth(radii: F64) -> Text { (radii * scale / 100.0).to_fixed(3) }

pub fn pair(p: Point) -> Text { "{length(p.x)} {length(p.y)}" }

pub fn polygon_path(polygon: [Point]) -> Text {
  "M{polygon.map(corner => pair(corner)).join("L")}Z"
}

pub fn contour_path(contour: Contour) -> Text {
  radius = length(contour.radius)
  var path = ""
  for bends in contour.loops {
    for i, bend in bends {
      (arrive, leave) = (pair(bend.arrive), pair(bend.leave))
      path.add("{if i == 0 { "M" } else { "L" }}{arrive}")
      if leave != arrive { path.add("A{radius} {radius} 0 0 1 {leave}") }
    }

    path.add("Z")
  }

  path
}

test "a rounded triangle is three lines and three arcs" {
  corners = [geometry.point(0.0, 0.0), geometry.point(0.4, 0.0), geometry.point(0.0, 0.3)]
  expect polygon_path(corners) == "M0.0 0.0L4000.0 0.0L0.0 3000.0Z"
  path = contour_path(rounding.Cookie.new(corners, 0.5).contour(0.01))
  expect path.count("A") == 3 and path.count("L") == 2 and path.ends_with("Z")
}
