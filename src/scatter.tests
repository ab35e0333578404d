import ./helpers

test "disks land on the tray, and keep off the one in the center while there's room" (seed: u32) {
  tray = Tray.read("star:4:100", 4)
  batch = helpers.order("1x40 20x10", 4)
  var rng = random.new(seed)
  sites = scatter(tray, batch, edit rng)

  expect sites.size == 6 and sites[5].center == geometry.origin
  expect sites.all(site => geometry.contains(tray.outline, site.center))
  expect sites[0].center.length_squared() > sites[5].weight
}

// This fails by running out of steps.
test "a hair of a tray is filled as quickly when it's slanted" {
  tray = Tray.read(each("outline:0,0 1000,0 1000,0.01", "outline:0,0 1000,1000 1000,1000.01"), 1)
  var rng = random.new(1)
  sites = scatter(tray, helpers.order("200x1", 1), edit rng)
  expect sites.all(site => geometry.contains(tray.outline, site.center))
}
