// Searches for cells that fill the tray, and lists those whose areas are too far off.
import random
import ./batch { Batch }
import ./geometry { precision }
import ./layout { Layout }
import ./scatter
import ./stitch
import ./tiling { Tiling }
import ./tray { Tray }
import ./wedge

// How many scatterings are tried before settling for one with misses, or giving up.
const max_starts = 8

// With few cookies, one badly shaped cell stands out, and more starts are cheap. So even once one
// has no miss, the starts go on while all of them together come to no more than this many orbits.
const cheap_orbits = 400

// If those all miss around a label, loose scatterings are tried too. They don't stop at the first
// that fits, since its cells may be far from round.
const least_retries = 100
const max_retries = 400

// The rounds that each retry in turn is relaxed for. More give plumper cells, but less variety.
const retry_relaxations = [16, 0, 1, 0, 4, 0, 1, 0]

// A retry that hasn't settled in this many rounds seldom does.
const max_retry_rounds = 30

// The retries may cost this much in all, which is a second or two on one core. It isn't measured by
// the clock, since the same command has to draw the same picture.
const retry_budget = 400_000

// A cell has to be far wider than the distance within which corners are merged.
const least_area = (100.0 * precision).powi(2)

// `tolerance` is a part of the target, so 0.01 is one percent.
pub data Settings { seed: Int, rounds: Size, tolerance: F64 }

pub type Baked {
  pub readonly tiling: Tiling,
  pub readonly targets: List<F64>,
  pub readonly areas: List<F64>,
  pub readonly misses: List<Int>,
}
  claim identical(@areas, @tiling.polygons.map(polygon => geometry.area(polygon)))

pub table Problem | message: Str {
  too_small       | "the smallest cookie is too small a part of the tray to draw"
  not_found       | "no way was found to cut this tray into these cookies, so try another --seed, or sizes that are closer together"
}

// An area that isn't a number doesn't fit.
spec fn fits(area: F64, target: F64, tolerance: F64) -> Bool {
  (area - target).abs() <= tolerance * target
}

// The misses are the cells that don't fit their targets, once each, and no others.
pub spec fn Baked.is_measured_against(self, targets: [F64], tolerance: F64) -> Bool {
  identical(@targets, targets)
    and targets.size == @areas.size
    and every cookie in @misses { 0 <= cookie < @areas.size }
    and every i in 1..@misses.size { @misses[i - 1] < @misses[i] }
    and every cookie, area in @areas {
      @misses.has(cookie) == not fits(area, targets[cookie], tolerance)
    }
}

fn measure(take tiling: Tiling, targets: [F64], tolerance: F64) -> Baked {
  require targets.size == tiling.polygons.size
  claim identical(result.tiling, old tiling) and result.is_measured_against(targets, tolerance)

  areas = tiling.polygons.map(polygon => geometry.area(polygon))
  var misses = List<Int>()
  for cookie, area in areas {
    if not ((area - targets[cookie]).abs() <= tolerance * targets[cookie]) { misses.push(cookie) }
  }

  Baked { tiling, targets, areas, misses }
}

// As a part of that cell's target. It's 0 if there's no miss.
fn Baked.worst_miss(self) -> F64 {
  var worst = 0.0
  for cookie in @misses {
    worst = max(worst, (@areas[cookie] / @targets[cookie] - 1.0).abs())
  }

  worst
}

// Lower is better. The number of misses counts most, then the worst of them, and only then how far
// the cells are from round.
fn Baked.faults(self) -> (Int, F64, F64) {
  claim result.0 == @misses.size

  var stretch = 0.0
  for cookie, polygon in @tiling.polygons {
    stretch += (geometry.perimeter(polygon).powi(2) / @areas[cookie]).powi(4)
  }

  (@misses.size, @worst_miss(), stretch)
}

// A tie goes to the one that was found first.
fn better(take best: Baked?, take found: Baked) -> Baked {
  claim if old best is some(had) { result.misses.size <= had.misses.size }

  kept = take best else return found
  if kept.faults() <= found.faults() { kept } else { found }
}

pub fn bake(tray: Tray, batch: Batch, settings: Settings) -> Baked {
  require tray.symmetry == batch.symmetry
  claim if succeeds { result.tiling.polygons.size == batch.cookies.size }

  // Whichever tiling is kept, it's judged by the cookies' shares and the tolerance that was asked
  // for. The aims that the search uses along the way don't count.
  claim if succeeds {
    result.is_measured_against(batch.targets(tray.area()), settings.tolerance)
  }

  targets = batch.targets(tray.area())
  if targets.any(target => target < least_area) { fail Problem.too_small }

  plan = Plan {
    scattering: :spaced,
    least_starts: min(max_starts, cheap_orbits / batch.orbit_count()),
    most_starts: max_starts,
    first_stream: 0,
    relaxations: [settings.rounds],
    largest_miss: F64.infinity(),
  }

  usual = search(plan, tray, batch, targets, settings, none) else fail Problem.not_found
  retried(usual, tray, batch, settings)
}

// Well-spaced disks tend to relax into the same few arrangements. If in those the label cuts a
// large scrap off a cell, every start misses alike. So these starts are loose, and most are barely
// relaxed.
fn retried(usual: Baked, tray: Tray, batch: Batch, settings: Settings) -> Baked {
  proved require usual.is_measured_against(usual.targets, settings.tolerance)
  claim result.is_measured_against(usual.targets, settings.tolerance)

  // Only an order with both a label and a miss can change, and it never gets more misses.
  claim if tray.label is none or usual.misses.is_empty() { identical(result, usual) }
  claim result.misses.size <= usual.misses.size

  if tray.label is none or usual.misses.is_empty() { return usual }

  brief = Settings { ..settings, rounds: min(settings.rounds, max_retry_rounds) }
  plan = Plan {
    scattering: :loose,
    least_starts: least_retries,
    most_starts: min(max_retries, retry_budget / retry_cost(tray, batch)),
    first_stream: max_starts,
    relaxations: retry_relaxations.map(rounds => min(rounds, brief.rounds)),
    // A loose start may have fewer misses only because one small cell takes all the error.
    largest_miss: usual.worst_miss(),
  }

  search(plan, tray, batch, usual.targets, brief, usual) else usual
}

// The numbers come from timing many kinds of order.
fn retry_cost(tray: Tray, batch: Batch) -> Int {
  corners = tray.rims().sum(rim => rim.size)

  // Each cell is cut from the whole tray, and every 30 orbits that may cut it add as much again.
  one_cell = 100 + corners
  cutting = batch.size() * one_cell * (30 + batch.orbit_count()) / 30

  // The checks compare each pair of a cell's corners.
  checking = corners * corners / 40
  cutting + checking
}

type Scattering = spaced | loose

// Which starts a search makes, and which of their results it will take.
data Plan {
  scattering: Scattering,
  least_starts: Int,  // After this many, it stops as soon as it has cells with no miss.
  most_starts: Int,
  first_stream: Int,       // Each start draws on its own stream of the seed's random numbers.
  relaxations: List<Int>,  // The rounds that each start in turn is relaxed for.
  largest_miss: F64,
}

// Returns the best of `so_far` and the cells that the plan's starts lead to.
fn search(
  plan: Plan,
  tray: Tray,
  batch: Batch,
  targets: [F64],
  settings: Settings,
  so_far: Baked?,
) -> Baked? {
  proved require if so_far is some(had) { had.is_measured_against(targets, settings.tolerance) }
  claim if result is some(kept) { kept.is_measured_against(targets, settings.tolerance) }
  claim if so_far is some(had) { result is some(kept) and kept.misses.size <= had.misses.size }

  var best = so_far
  for start in 0..plan.most_starts {
    if start >= plan.least_starts and best is some(kept) and kept.misses.is_empty() { break }
    layout = plan.starting_layout(start, tray, batch, settings.seed)
    found = settled(layout, targets, settings) else continue
    if found.worst_miss() <= plan.largest_miss { best = better(best, found) }
  }

  best
}

fn Plan.starting_layout(self, start: Int, tray: Tray, batch: Batch, seed: Int) -> Layout {
  var rng = random.stream(seed, @first_stream + start)
  disks = match @scattering {
    :spaced => scatter.scatter(tray, batch, edit rng)
    :loose => scatter.loosely(tray, batch, edit rng)
  }

  var layout = Layout.new(tray, batch, disks)
  layout.relax(@relaxations[start % @relaxations.size])
  layout
}

// Brings the areas to their targets, and returns the best cells that it got on the way. One pass is
// enough unless scraps or a wedge change hands.
fn settled(take layout: Layout, targets: [F64], settings: Settings) -> Baked? {
  claim if result is some(kept) { kept.is_measured_against(targets, settings.tolerance) }

  // A wedge stays with one cookie from pass to pass, or else the aims would never settle.
  var best: Baked? = none, wedge_owner: Size? = none
  for _ in 0..=settings.rounds {
    layout.balance(settings.tolerance / 2.0, settings.rounds)
    tiling = tiling_of(edit layout, targets, edit wedge_owner) else break
    found = measure(tiling, targets, settings.tolerance)

    // Other aims can only help if there are misses even though the present ones were reached.
    is_final = found.misses.is_empty() or layout.worst_error() > settings.tolerance
    aims = corrected_aims(layout, found)
    best = better(best, found)
    if is_final or aims.any(aim => aim <= 0.0) { break }

    layout.aims = aims
    layout.move_centers()
  }

  best
}

// Stitches the layout's cells together, and opens any that goes all the way around the label. That
// changes the layout if no wedge will do it. Returns none if the cells don't pass the checks.
fn tiling_of(edit layout: Layout, targets: [F64], edit wedge_owner: Size?) -> Tiling? {
  var mesh = try stitch.stitch(layout)
  if layout.enclosed_label() is some(label) {
    wedge_owner = wedge.open(edit mesh, label, targets, wedge_owner)
    if wedge_owner is none {
      layout.uncover(label)
      mesh = try stitch.stitch(layout)
    }
  }

  Tiling.checked(mesh, layout.tray, layout.batch)
}

// A cookie that lost a scrap has to aim higher, and the one that adopted it lower. Making up the
// whole difference at once overshoots.
fn corrected_aims(layout: Layout, found: Baked) -> List<F64> {
  List.filled_by(layout.aims.size, orbit => {
    cookie = orbit * layout.batch.symmetry
    layout.aims[orbit] + (found.targets[cookie] - found.areas[cookie]) / 2.0
  })
}
