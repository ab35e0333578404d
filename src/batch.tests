fn kind(text: Str) -> Kind { Kind.read(text) else panic("not a kind") }

expect Kind.read("6x45.5") == Kind { count: 6, diameter: 45.5 }
expect Kind.read("+006x45") == Kind { count: 6, diameter: 45.0 }

test "a kind needs a count and a diameter above 0" {
  expect Kind.read(
    each("", "6", "6x", "x4", "0x4", "-1x4", "1.5x4", "6x0", "6x-1", "6xnan", "6xinf")
  ) is none
}

test "cookies come in orbits, and the one that's left over is last" {
  batch = Batch.new([kind("4x50"), kind("6x20")], 3)
  expect batch.cookies == [0, 0, 0, 1, 1, 1, 1, 1, 1, 0]
  expect batch.orbit_count() == 4 and batch.is_center(3) and not batch.is_center(2)
  expect List.filled_by(10, cookie => batch.turned(cookie)) == [1, 2, 0, 4, 5, 3, 7, 8, 6, 9]
}

test "without symmetry, nothing is pinned to the center" {
  expect not Batch.new([kind("1x50")], 1).is_center(0)
}

test "an empty order is refused" { expect Batch.new([], 6) fails :no_cookies }

test "only one cookie can be left over" {
  expect Batch.new([kind("8x50")], 6) fails :uneven_counts
  expect Batch.new([kind("7x50"), kind("1x20")], 6) fails :uneven_counts
}

test "a cookie twice as wide gets four times the area" {
  expect Batch.new([kind("1x60"), kind("2x30")], 1).targets(12.0) == [8.0, 2.0, 2.0]
  expect Batch.new([kind("2x1e300")], 1).targets(12.0) == [6.0, 6.0]
}
