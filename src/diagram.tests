import random
import ./geometry { point }
import ./helpers { shape }
import ./tray { Tray }

fn site(x: F64, y: F64, weight: F64) -> Site { Site { center: point(x, y), weight } }

test "weight pushes a wall outward, and can squeeze a cell out" {
  square = shape([(0, 0), (4, 0), (4, 4), (0, 4)])
  (weight, area) = each((0.0, 8.0), (4.0, 12.0), (20.0, 16.0))
  diagram = Diagram.new([site(1.0, 2.0, weight), site(3.0, 2.0, 0.0)])
  expect diagram.cell(0, square).area() == area
  expect diagram.cell(1, square).area() == 16.0 - area
}

test "a notch divides a cell" {
  letter_u = shape([(0, 0), (3, 0), (3, 4), (2, 4), (2, 1), (1, 1), (1, 4), (0, 4)])
  diagram = Diagram.new([site(0.5, 1.0, 0.0), site(0.5, 3.0, 0.0)])
  expect diagram.cell(0, letter_u).pieces.map(piece => geometry.area(piece.polygon())) == [5.0]
  expect diagram.cell(1, letter_u).pieces.map(piece => geometry.area(piece.polygon())) == [2.0, 2.0]
}

test "the label is a hole in a cell, takes a bite from it, or divides it" {
  (square, label) =
    (shape([(0, 0), (8, 0), (8, 8), (0, 8)]), shape([(1, 3), (5, 3), (5, 4), (1, 4)]))
  holed = Diagram.new([site(5.0, 1.0, 0.0), site(7.0, 1.0, 0.0)])
  expect holed.cell(0, square, label).area() == 44.0
    and holed.cell(0, square, label).hole is not none
  expect holed.cell(1, square, label).area() == 16.0 and holed.cell(1, square, label).hole is none

  strips = Diagram.new([site(1.0, 1.0, 0.0), site(3.0, 1.0, 0.0), site(5.0, 1.0, 0.0)])
  pieces = List.filled_by(3, i => strips.cell(i, square, label).pieces)
  expect pieces.map(own => own.map(piece => geometry.area(piece.polygon())).sorted_by(area => area))
    == [[15.0], [6.0, 8.0], [31.0]]
}

test "each point of the tray is in the cell of the site with the least power" (
  seed: u32,
  extra: u8,
  has_label: Bool,
) {
  var rng = random.new(seed)
  tray = if has_label {
    helpers.labeled("star:5:100", "star:4:40")
  } else {
    Tray.read("star:5:100", 1)
  }

  var sites = List<Site>()
  for _ in 0..=Int(extra) % 60 {
    sites.push(site(2.0 * rng.float() - 1.0, 2.0 * rng.float() - 1.0, 0.1 * rng.float()))
  }

  diagram = Diagram.new(sites)
  cells = List.filled_by(sites.size, i => diagram.cell(i, tray.outline, tray.label))
  expect (cells.sum(each => each.area()) - tray.area()).abs() < 1e-12
  for _ in 0..20 {
    p = point(2.0 * rng.float() - 1.0, 2.0 * rng.float() - 1.0)
    owner = sites.find_min_by(each => (p - each.center).length_squared() - each.weight)
    is_on_label = tray.label is some(label) and geometry.contains(label, p)
    for i, found in cells {
      is_inside = found.pieces.any(piece => geometry.contains(piece.polygon(), p))
        and not (found.hole is some(hole) and geometry.contains(hole.polygon(), p))
      expect is_inside == (geometry.contains(tray.outline, p) and not is_on_label and owner == i)
    }
  }
}
