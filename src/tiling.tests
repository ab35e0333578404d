import ./helpers
import ./tray { Symmetry }

// Checks cells on a square tray, whose points are numbered:
//   0 1 2
//   3 4 5
//   6 7 8
fn on_square(cells: [List<Size>], count: Int, symmetry: Symmetry = 1) -> Tiling? {
  points = List.filled_by(9, i => geometry.point(F64(i % 3 - 1), F64(i / 3 - 1)) * (0.5).sqrt())
  tray = Tray.read("rectangle:2x2", symmetry)
  Tiling.checked(Mesh { points, cells }, tray, helpers.order("{count}x1", symmetry))
}

fn quarters() -> List<List<Size>> { [[0, 1, 4, 3], [1, 2, 5, 4], [4, 5, 8, 7], [3, 4, 7, 6]] }

test "cells that only touch at a corner have no border" {
  tiling = on_square(quarters(), 4, each(1, 4)) else panic("refused")
  expect tiling.borders.map(border => (border.a, border.b)) == [(0, 1), (0, 3), (1, 2), (2, 3)]
}

test "a border of two edges is listed once, with their whole length" {
  tiling = on_square([[0, 1, 4, 3], [1, 2, 8, 6, 3, 4]], 2) else panic("refused")
  expect tiling.borders == [Border { a: 0, b: 1, length: (2.0).sqrt() }]
}

// The center is split in two along a diagonal, which gives the first and third quarters an edge.
test "a hairline edge is a border" {
  hair = each(1e-7, 1e-5, 1e-3)
  var points = List.filled_by(9, i => geometry.point(F64(i % 3 - 1), F64(i / 3 - 1)) * (0.5).sqrt())
  points.extend([geometry.point(hair, -hair), geometry.point(-hair, hair)])
  cells: List<List<Size>> = [[0, 1, 9, 10, 3], [1, 2, 5, 9], [9, 5, 8, 7, 10], [3, 10, 7, 6]]
  (tray, batch) = (Tray.read("rectangle:2x2", 1), helpers.order("4x1", 1))
  tiling = Tiling.checked(Mesh { points, cells }, tray, batch) else panic("refused")
  expect tiling.borders.map(border => (border.a, border.b))
    == [(0, 1), (0, 2), (0, 3), (1, 2), (2, 3)]
}

test "a wrong number of cells is refused" { expect on_square(quarters(), each(3, 5)) is none }

test "a gap is refused" {
  expect on_square(quarters()[..3], 3) is none
  expect on_square([[0, 2, 8]], 1) is none
  expect on_square([[0, 1, 3], [1, 2, 5], [5, 8, 7], [3, 7, 6]], 4) is none
}

test "a gap at the rim is refused, whether it's a notch or a missing corner" {
  expect on_square([[0, 4, 2, 8, 6]], 1) is none
  expect on_square([[3, 1, 2, 8, 6]], 1) is none
  expect on_square([[1, 2, 8, 6, 3]], 1) is none
}

test "a cell whose two pieces only touch at a corner is refused" {
  expect on_square([[0, 1, 4, 5, 8, 7, 4, 3], [1, 2, 5, 4], [3, 4, 7, 6]], 3) is none
}

test "an overlap is refused" {
  expect on_square(quarters() + [[1, 5, 7, 3]], 5) is none
  expect on_square(quarters() + quarters(), 8) is none
}

test "an overlap can't hide behind a cell that's inside out" {
  expect on_square([[0, 2, 8, 6], [1, 5, 4], [4, 5, 1]], 3) is none
}

test "an empty cell is refused" {
  expect on_square([[0, 2, 8, 6], []], 2) is none
  expect on_square([[0, 2, 8, 6], [0, 4, 8]], 2) is none
}

test "cells that don't turn into each other are refused" {
  halves: List<List<Size>> = [[0, 1, 7, 6], [1, 2, 8, 7]]
  expect on_square(halves, 2, 2) is not none
  expect on_square([[0, 1, 4, 3], [1, 2, 8, 6, 3, 4]], 2, 2) is none
}

// The wall between the halves curls around the center, through corners that do turn into each
// other.
test "cells whose corners are symmetric, but not their edges, are refused" {
  grid = [(0, -5), (5, -5), (5, 5), (0, 5), (-5, 5), (-5, -5), (-1, -2), (2, -1), (1, 2), (-2, 1)]
  points = grid.map(((x, y)) => geometry.point(F64(x), F64(y)) * (0.02).sqrt())
  mesh = Mesh { points, cells: [[0, 1, 2, 3, 9, 8, 7, 6], [0, 6, 7, 8, 9, 3, 4, 5]] }
  expect Tiling.checked(mesh, Tray.read("rectangle:2x2", 1), helpers.order("2x1", 1)) is not none
  expect Tiling.checked(mesh, Tray.read("rectangle:2x2", 2), helpers.order("2x1", 2)) is none
}

// Checks cells on a square tray, whose label has the corners 5, 6, 10 and 9:
//    0  1  2  3
//    4  5  6  7
//    8  9 10 11
//   12 13 14 15
fn around_label(cells: [List<Size>], label: Str = "rectangle:1x1") -> Tiling? {
  tray = if label == "" {
    Tray.read("rectangle:3x3", 1)
  } else {
    helpers.labeled("rectangle:3x3", label)
  }

  points = List.filled_by(16, i => {
    geometry.point(F64(i % 4) - 1.5, F64(i / 4) - 1.5) * (1.0 / tray.radius_mm)
  })

  Tiling.checked(Mesh { points, cells }, tray, helpers.order("{cells.size}x1", 1))
}

fn frame() -> List<List<Size>> {
  [[0, 3, 6, 5], [3, 15, 10, 6], [15, 12, 9, 10], [12, 0, 5, 9]]
}

test "cells that only face each other across the label have no border" {
  tiling = around_label(frame()) else panic("refused")
  expect tiling.borders.map(border => (border.a, border.b)) == [(0, 1), (0, 3), (1, 2), (2, 3)]
}

test "cells that meet on both sides of the label have one border, with both lengths" {
  tiling = around_label([[0, 3, 15, 10, 6, 5], [15, 12, 0, 5, 9, 10]]) else panic("refused")
  expect tiling.borders is [border] and (border.length - 4.0 / 3.0).abs() < 1e-12
}

test "a cell that's on any of the label is refused" {
  expect around_label([[0, 3, 15], [15, 12, 0]]) is none
  expect around_label(frame() + [[5, 6, 10]]) is none
}

test "a hole that isn't just the label is refused" {
  expect around_label(frame(), each("", "rectangle:1x0.99", "rectangle:1x1.01")) is none
  expect around_label(frame()[..3]) is none
}

test "a cell that goes all the way around the label is refused" {
  expect around_label([[0, 1, 4], [1, 3, 15, 12, 4, 1, 5, 9, 10, 6, 5]]) is none
  expect around_label([[0, 1, 5, 4], [1, 3, 15, 12, 4, 5, 9, 10, 6, 5]]) is none
}
