import ./geometry { Point, direction, point }
import ./helpers { Job }
import ./tray { Symmetry }

fn baked(shape: Str, kinds: Str, symmetry: Symmetry, tolerance: F64 = 0.01) -> Baked {
  settings = Settings { seed: 1, rounds: 40, tolerance }
  bake(Tray.read(shape, symmetry), helpers.order(kinds, symmetry), settings)
}

fn Baked.cells_at(self, p: Point) -> List<Int> {
  cookies = List.filled_by(@tiling.polygons.size, cookie => cookie)
  cookies.filter(cookie => geometry.contains(@tiling.polygons[cookie], p))
}

// This looks at points, where the program's own check looks at edges.
test "a point of the tray is in one cell, and turns onto a cookie of the same size" (job: Job) {
  set_time_limit(120s)
  (tray, batch, found) = (job.tray(), job.batch(), job.bake(3))
  expect found.tiling.polygons.size == batch.kinds.sum(kind => kind.count)

  var rng = random.new(job.seed)
  for _ in 0..50 {
    p = point(2.0 * rng.float() - 1.0, 2.0 * rng.float() - 1.0)
    if geometry.distance_to_edge(tray.outline, p) < 1e-6 { continue }
    if not geometry.contains(tray.outline, p) {
      expect found.cells_at(p) == []
      continue
    }

    [here] = found.cells_at(p) else panic("not in exactly one cell")
    [there] =
      found.cells_at(p.rotate(direction(1, tray.symmetry))) else panic("not in exactly one cell")
    expect batch.kind(here) == batch.kind(there)
  }
}

test "the misses are the cells that are over 1% from their share" (job: Job, is_adjusted: Bool) {
  set_time_limit(120s)
  (batch, found) = (job.batch(), job.bake(if is_adjusted { 1 } else { 0 }))
  for cookie, polygon in found.tiling.polygons {
    share = geometry.area(polygon) / job.tray().area()
    assigned = helpers.share(batch, cookie)
    expect found.misses.has(cookie) == not (0.99 <= share / assigned <= 1.01)
  }
}

// How many cells are over 1% from their shares, and how far off the worst of those is.
fn shortfall(tiling: Tiling, targets: [F64]) -> (Int, F64) {
  var count = 0, worst = 0.0
  for cookie, polygon in tiling.polygons {
    error = (geometry.area(polygon) / targets[cookie] - 1.0).abs()
    if error > 0.01 { (count, worst) = (count + 1, max(worst, error)) }
  }

  (count, worst)
}

test "no tiling that's passed over has fewer misses, or as many that are closer" (job: Job) {
  set_time_limit(120s)
  targets = job.batch().targets(job.tray().area())
  tilings = List.filled_by(4, i => Job { ..job, seed: job.seed +% u16(i) }.bake(0).tiling)
  var best: Baked? = none
  for tiling in tilings { best = better(best, measure(tiling, targets, 0.01)) }

  kept = best else panic("nothing was kept")
  for tiling in tilings {
    expect shortfall(kept.tiling, targets) <= shortfall(tiling, targets)
  }
}

test "every shape is filled with no misses" {
  set_time_limit(120s)
  job = Job {
    shape: each(helpers.Shape.all),
    large: 2,
    small: 3,
    diameter: 25,
    has_center: each(true, false),
    seed: 1,
  }

  expect job.bake(40).misses == []
}

test "a tight tolerance is met" {
  expect baked("star:5:300", "6x50 20x30", 5, 1e-6).misses == []
}

test "one cookie is the whole tray" {
  found = baked("star:5:300", "1x50", each(1, 5))
  expect found.tiling.polygons[0].size == 10 and found.tiling.borders == [] and found.misses == []
}

test "cookies reach their areas in a comb, where walls cross the gaps" {
  comb =
    "outline:0,0 43,0 43,40 33,40 33,8 32,8 32,40 22,40 22,8 21,8 21,40 11,40 11,8 10,8 10,40 0,40"
  expect baked(comb, "5x50 14x30", 1).misses == []
}

test "a speck is refused" { expect baked("circle:300", "1x1e6 1x1", 1) fails :too_small }

type Few = Int where 2 <= it <= 8
type BannerWidth = Int where 100 <= it <= 220
type BannerHeight = Int where 5 <= it <= 40

test "a few like cookies have no miss around any banner" (
  count: Few,
  width: BannerWidth,
  height: BannerHeight,
  seed: u16,
) {
  set_time_limit(120s)
  tray = helpers.labeled("rectangle:240x160", "rectangle:{width}x{height}")
  settings = Settings { seed, rounds: 60, tolerance: 0.01 }
  expect bake(tray, helpers.order("{count}x30", 1), settings).misses == []
}

test "cookies of mixed sizes have no miss around a long label, on trays of other shapes too" {
  set_time_limit(120s)
  (kinds, shape, label, seed) = each(
    ("2x60 2x20 1x40", "rectangle:300x100", "rectangle:132x31", 15),
    ("3x20 3x60", "oval:300x100", "oval:152x27", 16),
    ("4x20 1x60", "star:6:240", "star:4:140", 82),
  )
  settings = Settings { seed, rounds: 60, tolerance: 0.01 }
  expect bake(helpers.labeled(shape, label), helpers.order(kinds, 1), settings).misses == []
}

test "retrying around a label gives neither more misses nor a larger one" (
  count: Few,
  width: BannerWidth,
  is_adjusted: Bool,
  seed: u16,
) {
  set_time_limit(120s)
  tray = helpers.labeled("rectangle:240x160", "rectangle:{width}x10")
  batch = helpers.order("{count}x60 1x10", 1)
  settings = Settings { seed, rounds: Size(Int(is_adjusted)), tolerance: 0.05 }
  usual = bake(tray, batch, settings)
  again = retried(usual, tray, batch, Settings { ..settings, seed: Int(seed) + 1 })
  expect again.misses.size <= usual.misses.size and again.worst_miss() <= usual.worst_miss()
}
