import ./cell { Site }
import ./geometry { point }
import ./helpers
import ./tiling { Tiling }
import ./tray { Symmetry, Tray }

// Stitches the unweighted cells of these centers, which are the first of their orbits.
fn stitched(shape: Str, symmetry: Symmetry, centers: [Point]) -> Tiling {
  tray = Tray.read(shape, symmetry)
  batch = helpers.order("{centers.size * symmetry}x1", symmetry)
  layout = Layout.new(tray, batch, centers.map(center => Site { center, weight: 0.0 }))
  mesh = stitch(layout) else panic("not stitched")
  Tiling.checked(mesh, tray, batch) else panic("not a tiling")
}

test "wedges that meet in the center only border the two beside them" {
  count = each(3, 4, 7, 12, 360)
  expect stitched("circle:100", count, [point(0.5, 0.1)]).borders.size == count
}

test "a scrap beyond a notch goes to the cookie that it touches" {
  letter_u = "outline:0,0 3,0 3,4 2,4 2,1 1,1 1,3 0,3"
  tray = Tray.read(letter_u, 1)
  found = stitched(letter_u, 1, [point(0.3, -0.4), point(0.3, 0.4)])

  // The wall is level with the center of mass, at y = 1.625. The second cookie has the end of the
  // long arm, but not that of the short one.
  areas = found.polygons.map(polygon => tray.square_mm(geometry.area(polygon)))
  expect (areas[0] - 5.625).abs() < 1e-9 and (areas[1] - 2.375).abs() < 1e-9
}

test "points are merged across a bucket's edge, but not when they're apart" {
  merged = merge_close_points([point(-1e-12, 0.0), point(1e-12, -1e-12), point(1e-6, 0.0)])
  expect merged[0] == merged[1] and merged[2] == 2
}
