// Reads the shapes that --tray and --label take, such as star:5:300, and works out their corners.
import ./geometry { Point, Polygon, direction, point }

// A curved outline is cut into at least this many straight edges.
const curve_edges = 180

// Why a shape can't be the tray or the label.
pub table Problem | message: Str {
  unknown_shape   | "expected circle:WIDTH, oval:WIDTHxHEIGHT, rectangle:WIDTHxHEIGHT, polygon:SIDES:WIDTH, star:POINTS:WIDTH, flower:PETALS:WIDTH, heart:WIDTH or 'outline:X,Y X,Y X,Y ...'"
  bad_length      | "a length has to be a number above 0"
  bad_count       | "the number of sides, points or petals has to be from 3 to 360"
  bad_corner      | "a corner has to be two numbers, as in 10,-25.5"
  not_simple      | "the outline has to enclose an area, without crossing or touching itself"
  not_symmetric   | "the outline doesn't have that symmetry"
  not_inside      | "it has to be wholly inside the tray, without touching the tray's outline"
}

// A *typed* shape is given by its corners, and any other by its name and size.
pub fn is_typed(description: Str) -> Bool { description.starts_with("outline:") }

// Returns the corners in millimeters, with y pointing down the page. A circle or an oval gets a
// number of them that suits the symmetry.
pub fn read(description: Str, symmetry: Size) -> Polygon {
  match description.split(':').list() {
    ["circle", width] => around(curve_edges.round_up(symmetry), read_length(width), _ => 1.0)
    ["oval", size] => {
      stretch = read_size(size)
      around(curve_edges.round_up(symmetry), 1.0, _ => 1.0).map(p => p.times(stretch))
    }
    ["rectangle", size] => {
      far = read_size(size)
      [geometry.origin, point(far.x, 0.0), far, point(0.0, far.y)]
    }
    ["polygon", sides, width] => around(read_count(sides), read_length(width), _ => 1.0)
    ["star", points, width] => star(read_count(points), read_length(width))
    ["flower", petals, width] => flower(read_count(petals), read_length(width))
    ["heart", width] => heart(read_length(width))
    ["outline", corners] => corners.words().map(corner => read_corner(corner))
    else => fail Problem.unknown_shape
  }
}

fn read_length(text: Str) -> F64 {
  length = text.to_float() else fail Problem.bad_length
  if not (0.0 < length < F64.infinity()) { fail Problem.bad_length }
  length
}

fn read_size(text: Str) -> Point {
  (width, some(height)) = text.cut('x') else fail Problem.unknown_shape
  point(read_length(width), read_length(height))
}

fn read_count(text: Str) -> Int {
  count = text.to_int() else fail Problem.bad_count
  if not (3 <= count <= 360) { fail Problem.bad_count }
  count
}

pub fn read_corner(text: Str) -> Point {
  (x, some(y)) = text.cut(',') else fail Problem.bad_corner
  corner =
    point(x.to_float() else fail Problem.bad_corner, y.to_float() else fail Problem.bad_corner)
  if not corner.is_finite() { fail Problem.bad_corner }
  corner
}

// Corners at equal angles, starting from the top. `reach` gives each one's share of the radius.
pub fn around(count: Size, width: F64, reach: fn(Int) -> F64) -> Polygon {
  List.filled_by(count, i => point(0.0, -width / 2.0 * reach(i)).rotate(direction(i, count)))
}

// The notches go 30% deeper than the straight line from one tip to the next.
fn star(points: Int, width: F64) -> Polygon {
  notch = 0.7 * direction(1, 2 * points).x
  around(2 * points, width, i => if i % 2 == 0 { 1.0 } else { notch })
}

fn flower(petals: Int, width: F64) -> Polygon {
  edges_per_petal = 2 * max(6, curve_edges.ceil_div(2 * petals))
  depth = min(0.3, 1.5 / F64(petals))
  around(petals * edges_per_petal, width, i => {
    swell = direction(i, 2 * edges_per_petal).x.abs()
    1.0 - depth * (1.0 - swell)
  })
}

// A square on its corner, with a lobe on each upper side.
fn heart(width: F64) -> Polygon {
  lobe_radius = (0.5).sqrt()
  steps = curve_edges / 3
  var right = List<Point>()
  for i in 1..=steps {
    right.push(point(0.5, -0.5) + point(-0.5, -0.5).rotate(direction(i, 2 * steps)))
  }

  left = right.reversed().map(p => point(-p.x, p.y))
  corners = right + [point(0.0, 1.0)] + left + [point(0.0, -1.0)]
  corners.map(p => p * (width / (1.0 + 2.0 * lobe_radius)))
}
