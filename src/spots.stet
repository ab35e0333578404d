// Picks points of the tray at random, with every part of it but the label equally likely.
import random
import ./geometry { Bounds, Point, Polygon, point }

// A tray that fills less of its box than this would be missed too often by points from the box.
const least_fill = 0.01

// Where points are drawn from.
pub type Spots = box(bounds: Bounds, rims: List<Polygon>) | triangles(List<Triangle>)

// `area_so_far` is that of this triangle and those before it in the list.
pub type Triangle { a: Point, b: Point, c: Point, area_so_far: F64 }

// The first of `rims` is the outer one.
pub fn Spots.new(rims: [Polygon]) -> Spots {
  bounds = Bounds.of(rims[0])
  size = bounds.high - bounds.low
  is_thin = rims.sum(rim => geometry.area(rim)) < least_fill * size.x * size.y
  if is_thin { :triangles(triangles_of(rims)) } else { :box(bounds, rims) }
}

pub fn Spots.pick(self, edit rng: random.Rng) -> Point {
  match self {
    :box(bounds, rims) => loop {
      p = bounds.at(rng.float(), rng.float())
      if rims.count(rim => geometry.contains(rim, p)) == 1 { return p }
    }
    :triangles(triangles) => {
      share = rng.float() * triangles[triangles.size - 1].area_so_far
      found = triangles[triangles.partition_point(triangle => triangle.area_so_far < share)]
      found.a.mix(found.b.mix(found.c, rng.float()), rng.float().sqrt())
    }
  }
}

// A level cut through each corner leaves trapezoids, and each of those is two triangles.
fn triangles_of(rims: [Polygon]) -> List<Triangle> {
  var levels = rims.flat_map(rim => rim.map(corner => corner.y))
  levels.sort_by(y => y)
  levels.dedup()

  var triangles = List<Triangle>(), area_so_far = 0.0
  for i in 1..levels.size {
    for pair in edges_between(rims, levels[i - 1], levels[i]).chunks(2) {
      (left, right) = (pair[0], pair[1])
      for (a, b, c) in [(left.0, right.0, right.1), (left.0, right.1, left.1)] {
        area_so_far += geometry.area([a, b, c]).abs()
        triangles.push(Triangle { a, b, c, area_so_far })
      }
    }
  }

  triangles
}

// The parts of the edges between two levels that have no corner between them, from left to right.
fn edges_between(rims: [Polygon], top: F64, bottom: F64) -> List<(Point, Point)> {
  var found = List<(Point, Point)>()
  for rim in rims {
    for i, a in rim {
      b = geometry.next_corner(rim, i)
      if (a.y > top) != (b.y > top) { found.push((at_level(a, b, top), at_level(a, b, bottom))) }
    }
  }

  found.sorted_by(((from, to)) => from.x + to.x)
}

fn at_level(a: Point, b: Point, y: F64) -> Point { a.mix(b, (y - a.y) / (b.y - a.y)) }
