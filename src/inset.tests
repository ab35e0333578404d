import random
import ./geometry { point }
import ./helpers { Corners, shape }

fn islands(polygon: [Point], depth: F64) -> List<Polygon> {
  inset(polygon, depth).map(sides => sides.map(side => side.from))
}

test "a rectangle shrinks, and then is gone" {
  rectangle = shape([(0, 0), (3, 0), (6, 0), (6, 4), (0, 4)])
  [island] = islands(rectangle, 1.0) else panic("not one island")
  expect (geometry.area(island) - 8.0).abs() < 1e-6
  expect islands(rectangle, each(2.01, 5.0, 50.0)) == []
  expect 1.98 <= greatest_depth(rectangle) <= 2.0
}

test "a narrow neck closes" {
  bone = shape([(0, 0), (14, 0), (14, 6), (8, 6), (8, 2), (6, 2), (6, 6), (0, 6)])
  expect islands(bone, 0.9).size == 1 and islands(bone, 1.1).size == 2
  expect necks(bone) == [1.0, 1.0]
  expect necks(shape([(0, 0), (3, 0), (6, 0), (6, 4), (0, 4)])) == []
}

test "a point is left just when it's deep enough" (seed: u32, corners: Corners) {
  var rng = random.new(seed)
  polygon = helpers.jagged(corners, edit rng)
  depth = 0.01 + 0.4 * rng.float()
  left = islands(polygon, depth)
  for _ in 0..100 {
    p = point(2.0 * rng.float() - 1.0, 2.0 * rng.float() - 1.0)
    clearance = if geometry.contains(polygon, p) {
      geometry.distance_to_edge(polygon, p)
    } else {
      0.0
    }

    count = left.count(island => geometry.contains(island, p))

    // The steps around a concave corner take up to 0.5% more.
    if clearance < depth {
      expect count == 0
    } else if clearance > 1.006 * depth {
      expect count == 1
    }
  }
}

type Zeros = Int where 1 <= it <= 7

test "a strip keeps all its sides, however thin and wherever it lies" (thinness: Zeros, seed: u32) {
  var rng = random.new(seed)
  for _ in 0..20 {
    width = (0.1).powi(thinness) * (1.0 + rng.float())
    (turn, place) = (geometry.direction(rng.below(3600), 3600), point(rng.float(), rng.float()))
    corners = [point(0.0, 0.0), point(1.0, 0.0), point(1.0, width), point(0.0, width)]
    depth = width * (0.01 + 0.48 * rng.float())
    [sides] = inset(corners.map(p => p.rotate(turn) + place), depth) else panic("not one island")
    expect sides.size == 4
    for i, side in sides {
      expect distance(side.to, sides[(i + 1) % 4].from) < 0.01 * depth
    }
  }
}
