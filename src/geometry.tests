import ./helpers { shape }

fn letter_l() -> Polygon { shape([(0, 0), (4, 0), (4, 2), (2, 2), (2, 4), (0, 4)]) }

test "measures a concave polygon" {
  expect area(letter_l()) == 12.0 and area(letter_l().reversed()) == -12.0
  expect perimeter(letter_l()) == 16.0
  expect distance(centroid(letter_l()), point(5.0 / 3.0, 5.0 / 3.0)) < 1e-12
  expect distance_to_edge(letter_l(), point(3.0, 3.0)) == 1.0
  expect distance_to_edge(letter_l(), point(7.0, -4.0)) == 5.0
}

test "the notch is outside" {
  expect contains(letter_l(), point(1.0, 2.0)) and contains(letter_l(), point(3.0, 1.0))
  expect not contains(letter_l(), point(3.0, 3.0)) and not contains(letter_l(), point(-1.0, 2.0))
}

test "a polygon that crosses, touches or doubles back on itself isn't simple" {
  expect is_simple(letter_l(), 0.0) and not is_simple(letter_l(), 2.0)
  expect not is_simple(shape([(0, 0), (2, 2), (2, 0), (0, 2)]), 0.0)
  expect not is_simple(shape([(0, 0), (4, 0), (4, 4), (2, 0), (0, 4)]), 0.0)
  expect not is_simple(shape([(0, 0), (4, 0), (2, 0), (2, 2)]), 0.0)
  expect not is_simple(shape([(0, 0), (4, 0)]), 0.0)
}

test "the inner point of a letter U is in its wider arm" {
  letter_u = shape([(0, 0), (9, 0), (9, 9), (7, 9), (7, 1), (1, 1), (1, 9), (0, 9)])
  expect not contains(letter_u, centroid(letter_u)) and inner_point(letter_u)?.x == 8.0
  expect inner_point(shape([(1, 1), (1, 1), (1, 1)])) is none
}
