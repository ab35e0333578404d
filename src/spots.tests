import ./helpers { Corners }

test "points from a polygon's triangles are inside it, and balance on its center of mass" (
  seed: u32,
  corners: Corners,
) {
  var rng = random.new(seed), sum = geometry.origin
  polygon = helpers.jagged(corners, edit rng)
  triangles = triangles_of([polygon])
  expect (triangles[triangles.size - 1].area_so_far - geometry.area(polygon)).abs() < 1e-12

  spots = Spots.triangles(triangles)
  for _ in 0..2000 {
    p = spots.pick(edit rng)
    expect geometry.contains(polygon, p)
    sum += p
  }

  expect geometry.distance(sum * (1.0 / 2000.0), geometry.centroid(polygon)) < 0.06
}
