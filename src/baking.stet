// Searches for cells that fill the tray, and lists those whose areas are too far off.
import random
import ./batch { Batch }
import ./geometry { precision }
import ./layout { Layout }
import ./scatter
import ./stitch
import ./tiling { Tiling }
import ./tray { Tray }
import ./wedge

// How many scatterings are tried before settling for one with misses, or giving up.
const max_starts = 8

// If those all miss around a label, loose scatterings are tried too. They don't stop at the first
// that fits, since its cells may be far from round.
const least_retries = 100
const max_retries = 400

// The rounds that each retry in turn is relaxed for. More give plumper cells, but less variety.
const retry_relaxations = [16, 0, 1, 0, 4, 0, 1, 0]

// A retry that hasn't settled in this many rounds seldom does.
const max_retry_rounds = 30

// The retries may cost this much in all, which is a second or two on one core. It isn't measured by
// the clock, since the same command has to draw the same picture.
const retry_budget = 400_000

// A cell has to be far wider than the distance within which corners are merged.
const least_area = (100.0 * precision).powi(2)

// `tolerance` is a part of the target, so 0.01 is one percent.
pub data Settings { seed: Int, rounds: Size, tolerance: F64 }

pub type Baked {
  pub readonly tiling: Tiling,
  pub readonly targets: List<F64>,
  pub readonly areas: List<F64>,
  pub readonly misses: List<Int>,
}
  claim identical(@areas, @tiling.polygons.map(polygon => geometry.area(polygon)))

pub table Problem | message: Str {
  too_small       | "the smallest cookie is too small a part of the tray to draw"
  not_found       | "no way was found to cut this tray into these cookies, so try another --seed, or sizes that are closer together"
}

// An area that isn't a number doesn't fit.
spec fn fits(area: F64, target: F64, tolerance: F64) -> Bool {
  (area - target).abs() <= tolerance * target
}

// The misses are the cells that don't fit their targets, once each, and no others.
pub spec fn Baked.is_measured_against(self, targets: [F64], tolerance: F64) -> Bool {
  identical(@targets, targets)
    and targets.size == @areas.size
    and every cookie in @misses { 0 <= cookie < @areas.size }
    and every i in 1..@misses.size { @misses[i - 1] < @misses[i] }
    and every cookie, area in @areas {
      @misses.has(cookie) == not fits(area, targets[cookie], tolerance)
    }
}

fn measure(take tiling: Tiling, targets: [F64], tolerance: F64) -> Baked {
  require targets.size == tiling.polygons.size
  claim identical(result.tiling, old tiling) and result.is_measured_against(targets, tolerance)

  areas = tiling.polygons.map(polygon => geometry.area(polygon))
  var misses = List<Int>()
  for cookie, area in areas {
    if not ((area - targets[cookie]).abs() <= tolerance * targets[cookie]) { misses.push(cookie) }
  }

  Baked { tiling, targets, areas, misses }
}

// As a part of that cell's target. It's 0 if there's no miss.
fn Baked.worst_miss(self) -> F64 {
  var worst = 0.0
  for cookie in @misses {
    worst = max(worst, (@areas[cookie] / @targets[cookie] - 1.0).abs())
  }

  worst
}

// Lower is better. The number of misses counts most, then the worst of them, and only then how far
// the cells are from round.
fn Baked.faults(self) -> (Int, F64, F64) {
  claim result.0 == @misses.size

  var stretch = 0.0
  for cookie, polygon in @tiling.polygons {
    stretch += (geometry.perimeter(polygon).powi(2) / @areas[cookie]).powi(4)
  }

  (@misses.size, @worst_miss(), stretch)
}

fn keep_better(edit best: Baked?, take found: Baked) {
  claim if old best is some(had) { best is some(kept) and kept.misses.size <= had.misses.size }

  if best is some(kept) and kept.faults() <= found.faults() { return }
  best = found
}

pub fn bake(tray: Tray, batch: Batch, settings: Settings) -> Baked {
  require tray.symmetry == batch.symmetry
  claim if succeeds { result.tiling.polygons.size == batch.cookies.size }

  // Whichever tiling is kept, it's judged by the cookies' shares and the tolerance that was asked
  // for. The aims that the search uses along the way don't count.
  claim if succeeds {
    result.is_measured_against(batch.targets(tray.area()), settings.tolerance)
  }

  targets = batch.targets(tray.area())
  if targets.any(target => target < least_area) { fail Problem.too_small }

  // With few cookies, one badly shaped cell stands out, and more starts are cheap.
  least_starts = min(max_starts, 400 / batch.orbit_count())
  var best: Baked? = none
  for start in 0..max_starts {
    if start >= least_starts and best is some(found) and found.misses.is_empty() { break }
    var rng = random.stream(settings.seed, start)
    var layout = Layout.new(tray, batch, scatter.scatter(tray, batch, edit rng))
    layout.relax(settings.rounds)
    finish(edit layout, targets, settings, edit best)
  }

  usual = best else fail Problem.not_found
  retried(usual, tray, batch, settings)
}

// Well-spaced disks tend to relax into the same few arrangements. If in those the label cuts a
// large scrap off a cell, every start misses alike. So these starts are loose, and most are barely
// relaxed.
fn retried(usual: Baked, tray: Tray, batch: Batch, settings: Settings) -> Baked {
  proved require usual.is_measured_against(usual.targets, settings.tolerance)
  claim result.is_measured_against(usual.targets, settings.tolerance)

  // Only an order with both a label and a miss can change, and it never gets more misses.
  claim if tray.label is none or usual.misses.is_empty() { identical(result, usual) }
  claim result.misses.size <= usual.misses.size

  if tray.label is none or usual.misses.is_empty() { return usual }

  var best: Baked? = usual
  brief = Settings { ..settings, rounds: min(settings.rounds, max_retry_rounds) }
  for start in 0..min(max_retries, retry_budget / retry_cost(tray, batch)) {
    invariant best is some(kept) and kept.misses.size <= usual.misses.size

    if start >= least_retries and best is some(found) and found.misses.is_empty() { break }
    var rng = random.stream(settings.seed, max_starts + start), tried: Baked? = none
    var layout = Layout.new(tray, batch, scatter.loosely(tray, batch, edit rng))
    layout.relax(min(retry_relaxations[start % retry_relaxations.size], brief.rounds))
    finish(edit layout, usual.targets, brief, edit tried)

    // A loose start may have fewer misses only because one small cell takes all the error.
    if tried is some(found) and found.worst_miss() <= usual.worst_miss() {
      keep_better(edit best, found)
    }
  }

  best else usual
}

// Each cell is cut from the whole tray, and may be cut by every other. Then the checks compare each
// pair of a cell's corners. The numbers come from timing many kinds of order.
fn retry_cost(tray: Tray, batch: Batch) -> Int {
  corners = tray.rims().sum(rim => rim.size)
  batch.size() * (100 + corners) * (30 + batch.orbit_count()) / 30 + corners * corners / 40
}

// Balances the areas, and offers each tiling that results to `best`. One pass is enough unless
// scraps or a wedge change hands.
fn finish(edit layout: Layout, targets: [F64], settings: Settings, edit best: Baked?) {
  proved require if best is some(kept) { kept.is_measured_against(targets, settings.tolerance) }
  claim if best is some(kept) { kept.is_measured_against(targets, settings.tolerance) }

  // A wedge stays with one cookie from pass to pass, or else the aims would never settle.
  var wedge_owner: Size? = none
  for _ in 0..=settings.rounds {
    layout.balance(settings.tolerance / 2.0, settings.rounds)
    var mesh = stitch.stitch(layout) else return
    if layout.enclosed_label() is some(label) {
      wedge_owner = wedge.open(edit mesh, label, targets, wedge_owner)
      if wedge_owner is none {
        layout.uncover(label)
        mesh = stitch.stitch(layout) else return
      }
    }

    tiling = Tiling.checked(mesh, layout.tray, layout.batch) else return
    found = measure(tiling, targets, settings.tolerance)
    keep_better(edit best, found)
    if found.misses.is_empty() or layout.worst_error() > settings.tolerance { return }

    // A cookie that lost a scrap has to aim higher, and the one that adopted it lower. Making up
    // the whole difference at once overshoots.
    for orbit in 0..layout.aims.size {
      cookie = orbit * layout.batch.symmetry
      layout.aims[orbit] += (targets[cookie] - found.areas[cookie]) / 2.0
    }

    if layout.aims.any(aim => aim <= 0.0) { return }
    layout.move_centers()
  }
}
