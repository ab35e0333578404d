import random
import ./geometry { point }
import ./helpers { area_mm, is_near }
import ./shapes
import ./tray { Symmetry, Tray }

test "a typed triangle is made exactly symmetric" {
  tray = Tray.read("outline:0,0 100,0 50,86.6", 3)
  expect distance(tray.outline[0].rotate(direction(1, 3)), tray.outline[1]) < 1e-12
}

test "a corner that's typed on a slanted side doesn't hide the symmetry" {
  expect is_near(area_mm("outline:0,0 100,0 83.33,28.87 50,86.6", 3), 4330.0)
}

fn typed_to_hundredths(corners: [Point]) -> Text {
  "outline:{corners.map(p => "{p.x.to_fixed(2)},{p.y.to_fixed(2)}").join(" ")}"
}

// Rounding puts some corners exactly in line with those beside them, and not their turned copies.
test "a finely traced circle has its symmetry" {
  circle = typed_to_hundredths(List.filled_by(600, i => direction(i, 600) * 100.0))
  expect is_near(area_mm(circle, 6), 31_416.0)
}

type Turns = Int where 2 <= it <= 8

// A jagged outline with this symmetry. Some sides have extra corners, and it may start at any.
fn symmetric_outline(symmetry: Turns, edit rng: random.Rng) -> Polygon {
  var reaches = List<F64>(), corners = List<Point>()
  for _ in 0..3 + rng.below(3) { reaches.push(50.0 + 50.0 * rng.float()) }
  count = reaches.size * symmetry
  shape = List.filled_by(count, i => direction(i, count) * reaches[i % reaches.size])
  for i, corner in shape {
    corners.push(corner)
    if rng.chance(0.3) {
      corners.push(corner.mix(geometry.next_corner(shape, i), 0.1 + 0.8 * rng.float()))
    }
  }

  start = rng.below(corners.size)
  corners[start..] + corners[..start]
}

test "a symmetric outline is accepted however it's typed, and keeps its shape" (
  symmetry: Turns,
  seed: u32,
) {
  var rng = random.new(seed)
  corners = symmetric_outline(symmetry, edit rng)
  tray = Tray.read(typed_to_hundredths(corners), symmetry)
  outline = tray.outline.map(p => p * tray.radius_mm)
  expect corners.all(p => geometry.distance_to_edge(outline, p) < 0.05)
  expect outline.all(p => geometry.distance_to_edge(corners, p) < 0.05)
  for i, p in outline {
    image = outline[(i + outline.size / symmetry) % outline.size]
    expect distance(p.rotate(direction(1, symmetry)), image) < 1e-9
  }
}

test "an outline with a dent or a bump in any one side is refused" (
  symmetry: Turns,
  is_dent: Bool,
  seed: u32,
) {
  var rng = random.new(seed)
  var corners = symmetric_outline(symmetry, edit rng)
  at = rng.below(corners.size)
  (from, to) = (corners[at], geometry.next_corner(corners, at))
  sideways = (to - from).perpendicular().normalize_or_zero() * if is_dent { 0.3 } else { -0.3 }
  corners.insert(at + 1, from.mix(to, 0.5) + sideways)
  expect Tray.read(typed_to_hundredths(corners), symmetry) fails :not_symmetric
}

test "a tray without the symmetry is refused" {
  expect Tray.read("rectangle:30x20", 4) fails :not_symmetric
  expect Tray.read("star:5:100", 2) fails :not_symmetric
  expect Tray.read("rectangle:100x100.05", 4) fails :not_symmetric
  expect Tray.read("polygon:100:300", 3) fails :not_symmetric
  expect Tray.read("heart:100", 2) fails :not_symmetric
  expect Tray.read("outline:0,0 100,0 50,85", 3) fails :not_symmetric
}

// In thousandths of a percent of the radius. The allowance is 100.
type Shake = Int where 0 <= it <= 200

// Moves each corner by just that much, in any direction.
fn shaken(corners: [Point], shake: Int, edit rng: random.Rng) -> Polygon {
  var radius = 0.0
  for corner in corners { radius = max(radius, corner.length()) }
  corners.map(corner => corner + direction(rng.below(360), 360) * (1e-5 * F64(shake) * radius))
}

fn is_taken(corners: [Point], symmetry: Symmetry) -> Bool {
  description = "outline:{corners.map(p => "{p.x},{p.y}").join(" ")}"
  tray = Tray.read(description, symmetry) catch :not_symmetric { return false }
  for i, p in tray.outline {
    image = tray.outline[(i + tray.outline.size / symmetry) % tray.outline.size]
    expect distance(p.rotate(direction(1, symmetry)), image) < 1e-12
  }

  // The outline may move by 0.1%, and the center that the two are laid on by about as much.
  outline = tray.outline.map(p => geometry.centroid(corners) + p * tray.radius_mm)
  expect corners.all(p => geometry.distance_to_edge(outline, p) < 0.0025 * tray.radius_mm)
  expect outline.all(p => geometry.distance_to_edge(corners, p) < 0.0025 * tray.radius_mm)
  true
}

test "the same corners get the same verdict, from any start and either way around" (
  symmetry: Turns,
  shake: Shake,
  seed: u32,
) {
  set_time_limit(120s)
  var rng = random.new(seed)
  corners = shaken(symmetric_outline(symmetry, edit rng), shake, edit rng)
  verdict = is_taken(corners, symmetry)
  for first in 0..corners.size {
    retyped = corners[first..] + corners[..first]
    expect is_taken(retyped, symmetry) == verdict
    expect is_taken(retyped.reversed(), symmetry) == verdict
  }
}

// Here the last digits of the sums would decide, and they depend on the order of the corners.
test "the verdict is the same from any start at the very edge of the allowance" (seed: u32) {
  set_time_limit(120s)
  var rng = random.new(seed)
  var taken = shapes.around(6, 200.0, _ => 1.0), refused = shaken(taken, 5000, edit rng)
  for _ in 0..60 {
    between = List.filled_by(6, i => taken[i].mix(refused[i], 0.5))
    if is_taken(between, 3) { taken = between } else { refused = between }
  }

  for first in 0..6 {
    expect is_taken((taken[first..] + taken[..first]).reversed(), 3)
    expect not is_taken((refused[first..] + refused[..first]).reversed(), 3)
  }
}

type Allowed = Int where 0 <= it <= 99
type Period = Int where 2 <= it <= 6

test "corners that are within the allowance of a symmetric outline are taken" (
  symmetry: Turns,
  period: Period,
  shake: Allowed,
  seed: u32,
) {
  var rng = random.new(seed), corners = List<Point>()
  reaches = List.filled_by(period, _ => 0.5 + 0.5 * rng.float())
  shape = shaken(shapes.around(period * symmetry, 200.0, i => reaches[i % period]), shake, edit rng)
  for i, corner in shape {
    corners.push(corner)

    // A corner that's typed on a slanted side is never quite in line.
    if rng.chance(0.2) {
      corners.push(corner.mix(geometry.next_corner(shape, i), 0.3) + point(1e-4, 1e-4))
    }
  }

  expect is_taken(corners, symmetry)
}

// Each corner is 0.099% or 0.101% of the radius from that of the nearest square.
test "a typed rectangle is a square just within the allowance" {
  (width, is_square) = each((100.198, true), (100.202, false))
  corners = [point(0.0, 0.0), point(width, 0.0), point(width, 100.0), point(0.0, 100.0)]
  expect is_taken(corners, 4) == is_square
}

test "one corner in a great many may be out by nearly twice the slack" {
  (stray, is_fitted) = each((1.0019, true), (1.0021, false))
  corners = List.filled_by(360, i => direction(i, 360) * if i == 7 { stray } else { 1.0 })
  expect (fit(corners, 360, 1e-3) is not none) == is_fitted
}
