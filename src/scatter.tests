import ./helpers

test "disks land on the tray, and keep off the one in the center while there's room" (seed: u32) {
  tray = Tray.read("star:4:100", 4)
  batch = helpers.order("1x40 20x10", 4)
  var rng = random.new(seed)
  sites = scatter(tray, batch, edit rng)

  expect sites.size == 6 and sites[5].center == geometry.origin
  expect sites.all(site => geometry.contains(tray.outline, site.center))
  expect sites[0].center.length_squared() > sites[5].weight
}
