// Shrinks a polygon to the points that are some distance from its edges. It may be concave.
import ./geometry { Point, Polygon, distance }

// Around a concave corner, the result follows a circle in steps of at most this many radians.
const max_turn = 0.2

// A corner that turns outward by fewer radians than this counts as straight.
const least_turn = 1e-6

// A part of the result's outline. It keeps its own direction, since that of a very short side can't
// be recovered from its ends.
pub data Side { from: Point, to: Point, heading: Point }

// The points near one edge or concave corner, as a convex polygon. The result's outline is made of
// the `fronts` of these margins, wherever no other margin covers them.
type Margin { sides: List<Side>, fronts: List<Side> }

// Returns a loop of sides for each island that's left, since a narrow neck may close up.
pub fn inset(polygon: [Point], depth: F64) -> List<List<Side>> {
  require depth > 0.0

  // The slack has to exceed the rounding of the coordinates, however thin the polygon is.
  var slack = 1e-9 * depth
  for corner in polygon { slack = max(slack, 1e-14 * corner.length()) }

  margins = margins_of(polygon, depth)
  var exposed = List<Side>()
  for margin in margins {
    for front in margin.fronts {
      for side in uncovered_parts(front, margins, slack) {
        middle = side.from.mix(side.to, 0.5)
        is_deep = geometry.distance_to_edge(polygon, middle) > depth - 1000.0 * slack
        if is_deep and geometry.contains(polygon, middle) { exposed.push(side) }
      }
    }
  }

  chained(exposed)
}

// The radius of the widest disk that fits in the polygon, or up to 1% less.
pub fn greatest_depth(polygon: [Point]) -> F64 {
  require geometry.area(polygon) > 0.0

  var low = geometry.area_over_perimeter(polygon)
  var high = geometry.area(polygon).sqrt()
  while high > 1.01 * low {
    middle = (low * high).sqrt()
    if inset(polygon, middle).is_empty() { high = middle } else { low = middle }
  }

  low
}

// The depths at which an inset may come apart. Each is the radius of a disk that just fits through
// a neck, which is always between a concave corner and the edge across from it.
pub fn necks(polygon: [Point]) -> List<F64> {
  edges = sides_of(polygon)
  turns = List.filled_by(edges.size, i => turn_after(edges, i))
  var radii = List<F64>()
  for i, edge in edges {
    if turns[i] >= -least_turn { continue }
    for j, across in edges {
      // An edge's start is tried as the end of the one before, and no disk reaches a convex corner.
      far = geometry.nearest_on_segment(edge.to, across.from, across.to)
      if j == i or far == across.from or (far == across.to and turns[j] > least_turn) { continue }
      middle = edge.to.mix(far, 0.5)
      radius = distance(edge.to, middle)

      // A disk that almost fits counts too. The inset goes around the corner in steps, so it may
      // pinch shut as much as half a step to one side of the middle.
      fits = geometry.distance_to_edge(polygon, middle) > (1.0 - 0.6 * max_turn) * radius
      if fits and geometry.contains(polygon, middle) { radii.push(radius) }
    }
  }

  radii
}

// The angle from edge `at` to the next, which is negative at a concave corner.
fn turn_after(edges: [Side], at: Int) -> F64 {
  (heading, next) = (edges[at].heading, edges[(at + 1) % edges.size].heading)
  heading.cross(next).atan2(heading.dot(next))
}

fn sides_of(polygon: [Point]) -> List<Side> {
  List.filled_by(polygon.size, i => {
    (from, to) = (polygon[i], geometry.next_corner(polygon, i))
    Side { from, to, heading: (to - from).normalize_or_zero() }
  })
}

fn margins_of(polygon: [Point], depth: F64) -> List<Margin> {
  edges = sides_of(polygon)
  var margins = List<Margin>()
  for i, edge in edges {
    inward = edge.heading.perpendicular() * depth
    front = Side { ..edge, from: edge.from + inward, to: edge.to + inward }
    band = [edge.from - inward, edge.to - inward, front.to, front.from]
    margins.push(Margin { sides: sides_of(band), fronts: [front] })

    turn = turn_after(edges, i)
    if turn < -least_turn {
      rim = fan_rim(edge.to, inward, turn)
      margins.push(Margin {
        sides: sides_of(rim.reversed() + [edge.to]),
        fronts: sides_of(rim)[..rim.size - 1],
      })
    }
  }

  margins
}

// A path around `corner`, which stays just outside the circle that it starts and ends on.
fn fan_rim(corner: Point, start: Point, turn: F64) -> Polygon {
  steps = (turn.abs() / max_turn).ceil().to_int() else panic("a turn is at most half a circle")
  step = turn / F64(steps)
  var rim: Polygon = [corner + start]
  for i in 0..steps {
    rim.push(corner + turned(start, step * (F64(i) + 0.5)) * (1.0 / (step / 2.0).cos()))
  }

  rim + [corner + turned(start, turn)]
}

fn turned(p: Point, angle: F64) -> Point { p.rotate(geometry.point(angle.cos(), angle.sin())) }

// The stretch of `side` that's more than `slack` inside the margin, as fractions of its length.
fn Margin.covers(self, side: Side, slack: F64) -> (F64, F64)? {
  var low = 0.0, high = 1.0
  for wall in @sides {
    start = wall.heading.cross(side.from - wall.from) - slack
    end = wall.heading.cross(side.to - wall.from) - slack
    if start <= 0.0 and end <= 0.0 { return none }
    if start < 0.0 { low = max(low, start / (start - end)) }
    if end < 0.0 { high = min(high, start / (start - end)) }
  }

  if low < high { (low, high) } else { none }
}

fn uncovered_parts(side: Side, margins: [Margin], slack: F64) -> List<Side> {
  var covered = margins.filter_map(margin => margin.covers(side, slack))
  covered.push((1.0, 1.0))
  covered.sort_by(((low, _)) => low)

  var parts = List<Side>(), reached = 0.0
  for (low, high) in covered {
    // Anything shorter is just the crack that the slack opens between two margins.
    if (low - reached) * distance(side.from, side.to) > 1000.0 * slack {
      parts.push(Side {
        ..side,
        from: side.from.mix(side.to, reached),
        to: side.from.mix(side.to, low),
      })
    }

    reached = max(reached, high)
  }

  parts
}

// Follows each side with the one that starts nearest to its end.
fn chained(take sides: List<Side>) -> List<List<Side>> {
  var loops = List<List<Side>>()
  while sides.pop() is some(first) {
    var chain: List<Side> = [first], end = first.to
    while sides.find_min_by(side => (side.from - end).length_squared()) is some(at) {
      if distance(end, first.from) < distance(end, sides[at].from) { break }
      end = sides[at].to
      chain.push(sides.swap_remove(at))
    }

    if chain.size >= 3 { loops.push(chain) }
  }

  loops
}
