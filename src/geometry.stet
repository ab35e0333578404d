// Points and polygons. A polygon is a list of corners, and its inside is on the left of each edge,
// which makes its area positive.
import math { tau }
import vectors { Vec2 }

pub type Point = Vec2<F64>
pub type Polygon = List<Point>

pub const origin = Point { x: 0.0, y: 0.0 }

// Points that are closer than this count as one. Like every length once the tray has been read,
// it's in tray radii.
pub const precision = 1e-7

// An outline that comes this close to itself, or to another, touches it. It's well above
// `precision`, so that merging the cells' corners can't close the gap between the two.
pub const least_gap = 10.0 * precision

pub fn point(x: F64, y: F64) -> Point { Point { x, y } }

pub fn distance(a: Point, b: Point) -> F64 { (a - b).length() }

// The unit vector that's `step` of `steps` equal steps around a circle. Rotate by it to turn a
// point.
pub fn direction(step: Int, steps: Int) -> Point {
  angle = tau * F64(step) / F64(steps)
  point(angle.cos(), angle.sin())
}

// The corner at the far end of edge `at`.
pub fn next_corner(polygon: [Point], at: Int) -> Point {
  polygon[if at + 1 == polygon.size { 0 } else { at + 1 }]
}

pub fn area(polygon: [Point]) -> F64 {
  var twice = 0.0
  for i in 2..polygon.size {
    twice += (polygon[i - 1] - polygon[0]).cross(polygon[i] - polygon[0])
  }

  twice / 2.0
}

pub fn perimeter(polygon: [Point]) -> F64 {
  var length = 0.0
  for i, corner in polygon { length += distance(corner, next_corner(polygon, i)) }
  length
}

// A measure of thickness that's quick to work out. A disk of this radius fits in any polygon
// without a hole, and moving the edge by some part of it changes the area by about that part.
pub fn area_over_perimeter(polygon: [Point]) -> F64 { area(polygon) / perimeter(polygon) }

// The center of mass of a polygon that has some area.
pub fn centroid(polygon: [Point]) -> Point {
  var moment = origin
  for i in 2..polygon.size {
    a = polygon[i - 1] - polygon[0]
    b = polygon[i] - polygon[0]
    moment += (a + b) * a.cross(b)
  }

  polygon[0] + moment * (1.0 / (6.0 * area(polygon)))
}

// Moves the center of mass to the origin, and scales the corners to radius 1. Also returns the old
// radius. This is none if they have no area to have a center.
pub fn normalized(corners: [Point]) -> (Polygon, F64)? {
  if corners.size < 3 { return none }
  center = centroid(corners)
  var radius = 0.0
  for corner in corners { radius = max(radius, distance(corner, center)) }
  if not center.is_finite() or not (0.0 < radius < F64.infinity()) { return none }
  (corners.map(corner => (corner - center) * (1.0 / radius)), radius)
}

pub fn contains(polygon: [Point], p: Point) -> Bool {
  var is_inside = false
  for i, a in polygon {
    b = next_corner(polygon, i)
    if (a.y > p.y) != (b.y > p.y) and p.x < a.x + (b.x - a.x) * (p.y - a.y) / (b.y - a.y) {
      is_inside = not is_inside
    }
  }

  is_inside
}

// Each edge that crosses the line through `p`, and where, in order along `heading`.
pub fn line_crossings(polygon: [Point], p: Point, heading: Point) -> List<(Int, Point)> {
  var found = List<(Int, Point)>()
  for i, a in polygon {
    b = next_corner(polygon, i)
    (side_a, side_b) = (heading.cross(a - p), heading.cross(b - p))
    if (side_a > 0.0) != (side_b > 0.0) { found.push((i, a.mix(b, side_a / (side_a - side_b)))) }
  }

  found.sorted_by(((_, at)) => heading.dot(at - p))
}

// The middle of the polygon's widest stretch that's level with its center of mass, which may itself
// be outside. This is none if rounding has left the polygon no area.
pub fn inner_point(polygon: [Point]) -> Point? {
  ends = line_crossings(polygon, centroid(polygon), point(1.0, 0.0)).map(((_, at)) => at)
  stretches = List.filled_by(ends.size / 2, i => (ends[2 * i], ends[2 * i + 1]))
  (left, right) = try stretches.max_by(((a, b)) => b.x - a.x)
  left.mix(right, 0.5)
}

pub fn nearest_on_segment(p: Point, a: Point, b: Point) -> Point {
  along = (p - a).dot(b - a)
  if along <= 0.0 { return a }
  length_squared = (b - a).length_squared()
  if along >= length_squared { b } else { a.mix(b, along / length_squared) }
}

pub fn distance_to_segment(p: Point, a: Point, b: Point) -> F64 {
  distance(p, nearest_on_segment(p, a, b))
}

pub fn distance_to_edge(polygon: [Point], p: Point) -> F64 {
  var nearest = F64.infinity()
  for i, a in polygon {
    nearest = min(nearest, distance_to_segment(p, a, next_corner(polygon, i)))
  }

  nearest
}

pub fn nearest_on_edge(polygon: [Point], p: Point) -> Point {
  var nearest = polygon[0]
  for i, a in polygon {
    found = nearest_on_segment(p, a, next_corner(polygon, i))
    if (found - p).length_squared() < (nearest - p).length_squared() { nearest = found }
  }

  nearest
}

fn is_across(a: Point, b: Point, from: Point, to: Point) -> Bool {
  (to - from).cross(a - from) * (to - from).cross(b - from) < 0.0
}

// Whether the edge from `c` to `d` starts within `margin` of the edge from `a` to `b`, or crosses
// it. Ask only if their bounds are that near, since rounding can make edges that are far apart on
// one line seem to cross.
fn runs_into(c: Point, d: Point, a: Point, b: Point, margin: F64) -> Bool {
  distance_to_segment(c, a, b) <= margin or (is_across(a, b, c, d) and is_across(c, d, a, b))
}

// Whether no two edges cross, and each corner is more than `margin` from the edges that it isn't
// on.
pub fn is_simple(polygon: [Point], margin: F64) -> Bool {
  if polygon.size < 3 { return false }
  for i, a in polygon {
    b = next_corner(polygon, i)
    reach = Bounds.of_edge(a, b).grown(margin)
    for j, c in polygon {
      d = next_corner(polygon, j)
      if j == i or not reach.meets(Bounds.of_edge(c, d)) { continue }
      is_next = j == (i + 1) % polygon.size
      if not is_next and runs_into(c, d, a, b, margin) { return false }
    }
  }

  true
}

// Whether all of `inner` is inside `outer`, and more than `margin` from its edge.
pub fn encloses(outer: [Point], inner: [Point], margin: F64) -> Bool {
  for i, a in inner {
    if not contains(outer, a) { return false }
    b = next_corner(inner, i)
    reach = Bounds.of_edge(a, b).grown(margin)
    for j, c in outer {
      d = next_corner(outer, j)
      if not reach.meets(Bounds.of_edge(c, d)) { continue }
      if runs_into(c, d, a, b, margin) or distance_to_segment(a, c, d) <= margin { return false }
    }
  }

  true
}

// An upright rectangle.
pub data Bounds { low: Point, high: Point }

pub fn Bounds.of(points: [Point]) -> Bounds {
  require points.size > 0

  var bounds = Bounds { low: points[0], high: points[0] }
  for p in points {
    bounds = Bounds { low: bounds.low.min(p), high: bounds.high.max(p) }
  }

  bounds
}

fn Bounds.of_edge(a: Point, b: Point) -> Bounds { Bounds { low: a.min(b), high: a.max(b) } }

pub fn Bounds.grown(self, margin: F64) -> Bounds {
  Bounds { low: @low - point(margin, margin), high: @high + point(margin, margin) }
}

pub fn Bounds.meets(self, other: Bounds) -> Bool {
  @low.x <= other.high.x
    and other.low.x <= @high.x
    and @low.y <= other.high.y
    and other.low.y <= @high.y
}

// The point that's these fractions of the way across and down.
pub fn Bounds.at(self, across: F64, down: F64) -> Point {
  @low + (@high - @low).times(point(across, down))
}
