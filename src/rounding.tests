import random
import ./geometry { distance, point }
import ./helpers { Job }

fn shape(corners: [(Int, Int)]) -> Polygon { corners.map(((x, y)) => point(F64(x), F64(y))) }

// The ends of each arc and line, and their middles.
fn samples(bends: [Bend], radius: F64) -> Polygon {
  var points = List<Point>()
  for i, bend in bends {
    chord = bend.leave - bend.arrive
    bulge = radius - max(radius * radius - chord.length_squared() / 4.0, 0.0).sqrt()
    top = bend.arrive.mix(bend.leave, 0.5) - chord.perpendicular().normalize_or_zero() * bulge
    points.extend([
      bend.arrive,
      top,
      bend.leave,
      bend.leave.mix(bends[(i + 1) % bends.size].arrive, 0.5),
    ])
  }

  points
}

test "a square gets four quarter circles" {
  contour = Cookie.new(shape([(0, 0), (10, 0), (10, 10), (0, 10)]), 0.5).contour(1.0)
  expect 1.97 <= contour.radius <= 2.0
  [bends] = contour.loops else panic("not one loop")
  expect bends.size == 4
  expect bends.all(
    bend => (distance(bend.arrive, bend.leave) - contour.radius * (2.0).sqrt()).abs() < 1e-6
  )
}

test "a cookie with a neck stays in one piece" {
  bone = shape([(0, 0), (14, 0), (14, 6), (8, 6), (8, 2), (6, 2), (6, 6), (0, 6)])
  expect Cookie.new(bone, 0.9).contour(0.1).loops.size == 1
}

test "a contour is never missing, and keeps its margin inside the cell" (job: Job) {
  set_time_limit(120s)
  var rng = random.new(job.seed)
  for cell in job.bake(2).tiling.polygons {
    cookie = Cookie.new(cell, rng.choice([0.0, 0.5, 0.9]) else panic("no choices"))
    margin = cookie.depth * (0.01 + 0.8 * rng.float())
    contour = cookie.contour(margin)
    expect contour.loops.size > 0
    for p in contour.loops.flat_map(bends => samples(bends, contour.radius)) {
      expect geometry.contains(cell, p) and geometry.distance_to_edge(cell, p) > 0.99 * margin
    }
  }
}
