import random
import ./helpers
import ./scatter
import ./tray { Symmetry }

fn scattered(shape: Str, kinds: Str, symmetry: Symmetry, seed: Int) -> Layout {
  tray = Tray.read(shape, symmetry)
  batch = helpers.order(kinds, symmetry)
  var rng = random.new(seed)
  Layout.new(tray, batch, scatter.scatter(tray, batch, edit rng))
}

fn all_have_cells(seed: Int) -> Bool {
  scattered("star:4:100", "1x40 20x10", 4, seed).state.areas.all(area => area > 0.0)
}

test "every scattered disk gets a cell" (seed: u32) { expect all_have_cells(seed) }

test "a disk whose center landed on another one gets a cell" { expect all_have_cells(981) }

test "the weights alone bring every cell to its area" {
  var layout = scattered(each("circle:300", "star:6:300"), "7x60 24x35 30x12", 6, each(0..3))
  expect layout.worst_error() > 0.05
  layout.balance(1e-9, 40)
  expect layout.worst_error() <= 1e-9
}

test "a giant doesn't swallow its tiny neighbors" {
  var layout = scattered("rectangle:300x200", "1x200 40x4", 1, each(0..3))
  layout.relax(20)
  layout.balance(1e-6, 20)
  expect layout.worst_error() <= 1e-6
}

test "the centers end up in the middles of their cells" {
  var layout = scattered("circle:300", "6x60 18x30", 3, each(0..3))
  layout.relax(100)
  for orbit, site in layout.state.sites {
    expect distance(site.center, layout.middle(orbit)) < 0.02 * layout.aims[orbit].sqrt()
  }
}
