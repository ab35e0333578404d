import ./geometry { point }
import ./helpers
import ./tiling { Tiling }

// A tray that's 8 mm square has a wall down its middle, and a label on the left. Returns the area
// of the right cell once it has its wedge, if its target is `target` square millimeters.
fn right_area(label: Str, target: F64) -> F64 {
  tray = helpers.labeled("rectangle:8x8", label, "2,4")
  grid = [(-4, -4), (0, -4), (4, -4), (4, 4), (0, 4), (-4, 4)]
  points = grid.map(((x, y)) => point(F64(x), F64(y)) * (1.0 / tray.radius_mm))
  var mesh = Mesh { points, cells: [[0, 1, 4, 5], [1, 2, 3, 4]] }
  share = target / tray.square_mm(1.0)
  expect open(edit mesh, tray.label else panic("no label"), [tray.area() - share, share], none) == 1

  found = Tiling.checked(mesh, tray, helpers.order("2x1", 1)) else panic("not a tiling")
  tray.square_mm(geometry.area(found.polygons[1]))
}

// The triangle from the wall to the label's center has an area of 8, and 0.375 of that is label.
test "the whole wall bends to meet the label" {
  expect (right_area("rectangle:1x1", 32.0) - 39.625).abs() < 1e-9
}

// The triangle has an area of 4, and its sides go right through two of the label's corners.
test "a small cookie gets a narrow wedge" {
  expect (right_area("rectangle:1x1", 5.0) - 35.75).abs() < 1e-9
}

test "a wedge reaches a label whose center of mass is outside it" {
  expect right_area("outline:0,0 2,0 2,0.2 0.2,0.2 0.2,1.8 2,1.8 2,2 0,2", 32.0) > 40.0
}
