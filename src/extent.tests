import ./drawing
import ./geometry { Polygon, direction, point }
import ./helpers { Corners }

fn turned(corners: [(F64, F64)], degrees: Int) -> Polygon {
  corners.map(((x, y)) => point(x, y).rotate(direction(degrees, 360)))
}

fn strip(width: F64, degrees: Int) -> Polygon {
  turned([(0.0, 0.0), (1.0, 0.0), (1.0, width), (0.0, width)], degrees)
}

test "a strip is thin if its diagonal is over 8 times its width" (degrees: u8) {
  expect if_thin(strip(0.1261, degrees)) is none
  for width in [0.1259, 1e-3, 2e-7] {
    found = if_thin(strip(width, degrees)) else panic("not thin")
    expect (found.length - (1.0 + width * width).sqrt()).abs() < 1e-12
    expect (found.width - width).abs() < 1e-8 * width + 1e-12
  }
}

test "the largest disk may be held by edges, by concave corners or by both" (degrees: u8) {
  triangle = turned([(0.0, 0.0), (0.4, 0.0), (0.0, 0.3)], degrees)
  expect (width_of(triangle) - 0.2).abs() < 1e-8

  star = List.filled_by(
    10,
    i => direction(Int(degrees) + 36 * i, 360) * if i % 2 == 0 { 1.0 } else { 0.1 },
  )
  expect (width_of(star) - 0.2).abs() < 1e-8

  letter_l = [(0.0, 0.0), (1.0, 0.0), (1.0, 0.1), (0.1, 0.1), (0.1, 1.0), (0.0, 1.0)]
  expect (width_of(turned(letter_l, degrees)) - 0.2 * (2.0 - (2.0).sqrt())).abs() < 1e-8
}

test "a jagged cell is as wide as a search of its area finds" (seed: u32, corners: Corners) {
  var rng = random.new(seed)
  cell = helpers.jagged(corners, edit rng)
  expect -1e-7 < width_of(cell) - drawing.width_by_search(cell, 1e-5) < 1e-5
}
