import ./helpers

test "disks land on the tray, and keep off the one in the center while there's room" (seed: u32) {
  tray = Tray.read("star:4:100", 4)
  batch = helpers.order("1x40 20x10", 4)
  var rng = random.new(seed)
  sites = scatter(tray, batch, edit rng)

  expect sites.size == 6 and sites[5].center == geometry.origin
  expect sites.all(site => geometry.contains(tray.outline, site.center))
  expect sites[0].center.length_squared() > sites[5].weight
}

// This fails by running out of steps.
test "a hair of a tray is filled as quickly when it's slanted" {
  tray = Tray.read(each("outline:0,0 1000,0 1000,0.01", "outline:0,0 1000,1000 1000,1000.01"), 1)
  var rng = random.new(1)
  sites = scatter(tray, helpers.order("200x1", 1), edit rng)
  expect sites.all(site => geometry.contains(tray.outline, site.center))
}

// The hairline ring fails by running out of steps.
test "no disk is centered on the label, however little of the tray it leaves" {
  tray = helpers.labeled("polygon:6:300", "polygon:6:{each(200.0, 299.999)}")
  var rng = random.new(1)
  for site in scatter(tray, helpers.order("200x1", 1), edit rng) {
    expect tray.rims().map(rim => geometry.contains(rim, site.center)) == [true, false]
  }
}

type Zeros = Int where 1 <= it <= 5

test "disks are spread over both arms of a letter L, however thin or turned" (
  thinness: Zeros,
  degrees: u8,
  seed: u32,
) {
  (width, turn) = ((0.1).powi(thinness), geometry.direction(degrees, 360))
  letter_l = [(0.0, 0.0), (3.0, 0.0), (3.0, width), (width, width), (width, 1.0), (0.0, 1.0)]
  corners = letter_l.map(((x, y)) => point(x, y).rotate(turn))
  tray = Tray.read("outline:{corners.map(p => "{p.x},{p.y}").join(" ")}", 1)
  var rng = random.new(seed)
  sites = scatter(tray, helpers.order("200x1", 1), edit rng)
  expect sites.all(site => geometry.contains(tray.outline, site.center))

  // The short arm has a quarter of the area. The bounds are five standard deviations from that.
  (elbow, end) = (tray.outline[0], tray.outline[5])
  reach = 1.01 * width / tray.radius_mm
  on_short_arm = sites.count(site => geometry.distance_to_segment(site.center, elbow, end) < reach)
  expect 20 <= on_short_arm <= 80
}
