import random
import ./geometry { distance, point }
import ./helpers { Corners, Job, shape }

// The ends of each arc and line, and their middles.
fn samples(bends: [Bend], radius: F64) -> Polygon {
  var points = List<Point>()
  for i, bend in bends {
    chord = bend.leave - bend.arrive
    bulge = radius - max(radius * radius - chord.length_squared() / 4.0, 0.0).sqrt()
    top = bend.arrive.mix(bend.leave, 0.5) - chord.perpendicular().normalize_or_zero() * bulge
    points.extend([
      bend.arrive,
      top,
      bend.leave,
      bend.leave.mix(bends[(i + 1) % bends.size].arrive, 0.5),
    ])
  }

  points
}

// The polygon of the chords, and the slice that's between each chord and its arc.
fn area_within(bends: [Bend], radius: F64) -> F64 {
  var area = geometry.area(bends.flat_map(bend => [bend.arrive, bend.leave]))
  for bend in bends {
    if bend.arrive == bend.leave { continue }
    angle = 2.0 * min(distance(bend.arrive, bend.leave) / (2.0 * radius), 1.0).asin()
    area += radius * radius * (angle - angle.sin()) / 2.0
  }

  area
}

test "a square gets four quarter circles" {
  contour = Cookie.new(shape([(0, 0), (10, 0), (10, 10), (0, 10)]), 0.5).contour(1.0)
  expect 1.97 <= contour.radius <= 2.0
  [bends] = contour.loops else panic("not one loop")
  expect bends.size == 4
  expect bends.all(
    bend => (distance(bend.arrive, bend.leave) - contour.radius * (2.0).sqrt()).abs() < 1e-6
  )
}

// Two squares that are 600 wide, with a neck between them.
fn bone(neck: Int) -> Polygon {
  shape([
    (0, 0),
    (1400, 0),
    (1400, 600),
    (800, 600),
    (800, neck),
    (600, neck),
    (600, 600),
    (0, 600),
  ])
}

test "a contour stays in one piece, with both lobes, as long as its margin leaves the neck open" {
  neck = each(4, 20, 200, 400, 560)
  cookie = Cookie.new(bone(neck), each(0.0, 0.04, 0.55, 0.9))
  [bends] = cookie.contour(each(0.1, 0.5, 0.95) * F64(neck) / 2.0).loops else panic("not one loop")
  expect bends.any(bend => bend.arrive.x < 600.0) and bends.any(bend => bend.arrive.x > 800.0)
}

test "the neck of a small nook doesn't cost a cookie its rounding" {
  nook = shape([(0, 0), (66, 0), (66, 4), (62, 4), (62, 1), (60, 1), (60, 60), (0, 60)])
  expect 9.8 < Cookie.new(nook, 0.5).contour(10.0).radius < 10.1
}

test "rounding never splits a contour" (seed: u32, corners: Corners) {
  var rng = random.new(seed)
  cell = helpers.jagged(corners, edit rng)
  cookie = Cookie.new(cell, 0.9 * rng.float())
  expect cookie.edge(0.3 * cookie.depth).loops.size == 1
  for step in 1..=12 {
    margin = 0.05 * F64(step) * cookie.depth
    expect 1 <= cookie.contour(margin).loops.size <= inset.inset(cell, margin).size
  }
}

test "rounding takes at most 30% of a cell" (seed: u32, corners: Corners) {
  var rng = random.new(seed)
  cell = helpers.jagged(corners, edit rng)
  contour = Cookie.new(cell, 0.9 * rng.float()).contour(1e-6)
  [bends] = contour.loops else panic("not one loop")
  expect area_within(bends, contour.radius) > 0.699 * geometry.area(cell)
}

test "a contour is never missing, and keeps its margin inside the cell" (job: Job) {
  set_time_limit(120s)
  var rng = random.new(job.seed)
  for cell in job.bake(2).tiling.polygons {
    cookie = Cookie.new(cell, rng.choice([0.0, 0.5, 0.9]) else panic("no choices"))
    margin = cookie.depth * (0.01 + 0.8 * rng.float())
    contour = cookie.contour(margin)
    expect contour.loops.size > 0
    for p in contour.loops.flat_map(bends => samples(bends, contour.radius)) {
      expect geometry.contains(cell, p) and geometry.distance_to_edge(cell, p) > 0.99 * margin
    }
  }
}
