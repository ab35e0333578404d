import random
import ./geometry { point }
import ./tray { Tray }

fn site(x: F64, y: F64, weight: F64) -> Site { Site { center: point(x, y), weight } }

fn shape(corners: [(Int, Int)]) -> List<Point> { corners.map(((x, y)) => point(F64(x), F64(y))) }

test "weight pushes a wall outward, and can squeeze a cell out" {
  square = shape([(0, 0), (4, 0), (4, 4), (0, 4)])
  (weight, area) = each((0.0, 8.0), (4.0, 12.0), (20.0, 16.0))
  diagram = Diagram.new([site(1.0, 2.0, weight), site(3.0, 2.0, 0.0)])
  expect diagram.cell(0, square).area() == area
  expect diagram.cell(1, square).area() == 16.0 - area
}

test "a notch divides a cell" {
  letter_u = shape([(0, 0), (3, 0), (3, 4), (2, 4), (2, 1), (1, 1), (1, 4), (0, 4)])
  diagram = Diagram.new([site(0.5, 1.0, 0.0), site(0.5, 3.0, 0.0)])
  expect diagram.cell(0, letter_u).pieces.map(piece => geometry.area(piece.polygon())) == [5.0]
  expect diagram.cell(1, letter_u).pieces.map(piece => geometry.area(piece.polygon())) == [2.0, 2.0]
}

test "each point of the tray is in the cell of the site with the least power" (
  seed: u32,
  extra: u8,
) {
  var rng = random.new(seed)
  outline = Tray.read("star:5:100", 1).outline
  var sites = List<Site>()
  for _ in 0..=Int(extra) % 60 {
    sites.push(site(2.0 * rng.float() - 1.0, 2.0 * rng.float() - 1.0, 0.1 * rng.float()))
  }

  diagram = Diagram.new(sites)
  cells = List.filled_by(sites.size, i => diagram.cell(i, outline))
  expect (cells.sum(each => each.area()) - geometry.area(outline)).abs() < 1e-12
  for _ in 0..20 {
    p = point(2.0 * rng.float() - 1.0, 2.0 * rng.float() - 1.0)
    owner = sites.find_min_by(each => (p - each.center).length_squared() - each.weight)
    for i, found in cells {
      is_inside = found.pieces.any(piece => geometry.contains(piece.polygon(), p))
      expect is_inside == (geometry.contains(outline, p) and owner == i)
    }
  }
}
