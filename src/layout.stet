// Moves the centers and adjusts the weights, until the cells are plump and have the right areas.
// Only the first cookie of each orbit is worked on. The others are its turned copies, which keeps
// the symmetry exact.
import math { pi }
import parallel
import ./batch { Batch }
import ./cell { Cell, Piece, Site }
import ./diagram { Diagram }
import ./flow
import ./geometry { Point, Polygon, direction, distance }
import ./tray { Tray }

// A step that does harm is halved, up to this many times.
const max_halvings = 24

// No step may shrink a cell below this part of its area, or of its aim if that's less. A cell that
// vanished would have no walls left to push on.
const least_area_kept = 0.2

// Each list has an item for each orbit.
pub type Layout {
  pub readonly tray: Tray,
  pub readonly batch: Batch,
  pub aims: List<F64>,  // The areas to reach. With their copies, they add up to the tray's.
  state: State,
}

type State { sites: List<Site>, cells: List<Cell>, areas: List<F64> }

// Starts from scattered disks, which are shrunk as far as it takes for each to get a cell.
pub fn Layout.new(tray: Tray, batch: Batch, disks: [Site]) -> Layout {
  targets = batch.targets(tray.area())
  aims = List.filled_by(batch.orbit_count(), orbit => targets[orbit * batch.symmetry])
  var state = State.new(tray, batch, disks)
  for _ in 0..max_halvings {
    if state.areas.all(area => area > 0.0) { break }
    state =
      State.new(tray, batch, state.sites.map(site => Site { ..site, weight: site.weight / 4.0 }))
  }

  Layout { tray, batch, aims, state }
}

fn State.new(tray: Tray, batch: Batch, take sites: List<Site>) -> State {
  diagram = Diagram.new(List.filled_by(batch.size(), cookie => site_of(cookie, batch, sites)))
  cells = parallel.filled_by(
    sites.size,
    orbit => diagram.cell(orbit * batch.symmetry, tray.outline, tray.label),
  )
  areas = cells.map(found => found.area())
  State { sites, cells, areas }
}

fn site_of(cookie: Int, batch: Batch, sites: [Site]) -> Site {
  first = sites[cookie / batch.symmetry]
  Site { ..first, center: first.center.rotate(direction(cookie % batch.symmetry, batch.symmetry)) }
}

// The pieces of an orbit's first cell, starting with the one where the cookie sits.
pub fn Layout.pieces(self, orbit: Int) -> List<Piece> {
  @state.cells[orbit].pieces.sorted_by(piece => {
    polygon = piece.polygon()
    holds_center = @batch.is_center(orbit) and geometry.contains(polygon, geometry.origin)
    (not holds_center, -geometry.area(polygon))
  })
}

// The label, if no wall meets it, so that one cell goes all the way around it.
pub fn Layout.enclosed_label(self) -> Polygon? {
  if @state.cells.any(found => found.hole is not none) { @tray.label } else { none }
}

// Lowers the weight of the cell that's around the label until a wall crosses it, whatever that does
// to the areas.
pub fn Layout.uncover(edit self, label: [Point]) {
  p = geometry.inner_point(label) else return
  powers = @state.sites.map(site => site.power(p))
  [host, rival, ..] = List.filled_by(powers.size, i => i).sorted_by(i => powers[i]) else return
  var sites = copy @state.sites
  sites[host].weight -= powers[rival] - powers[host]
  @state = State.new(@tray, @batch, sites)
}

// The most that any cell is off its aim, as a part of that aim.
pub fn Layout.worst_error(self) -> F64 {
  var worst = 0.0
  for orbit, area in @state.areas { worst = max(worst, (area / @aims[orbit] - 1.0).abs()) }
  worst
}

// Adjusts the weights until every area is within `tolerance`, or `max_steps` have been taken.
pub fn Layout.balance(edit self, tolerance: F64, max_steps: Int) {
  for _ in 0..max_steps {
    if @worst_error() <= tolerance or not @adjust_weights() { return }
  }
}

// Takes one damped step of Newton's method. Returns false if no step helps.
fn Layout.adjust_weights(edit self) -> Bool {
  wants = List.filled_by(@aims.size, orbit => {
    F64(@batch.orbit_size(orbit)) * (@aims[orbit] - @state.areas[orbit])
  })

  excess = wants.sum() / F64(wants.size)  // This is only rounding, but it has nowhere to flow.
  changes = flow.weight_changes(@links(), wants.map(want => want - excess))

  for halvings in 0..max_halvings {
    step = (0.5).powi(halvings)
    var sites = copy @state.sites
    for orbit, change in changes { sites[orbit].weight += step * change }
    next = State.new(@tray, @batch, sites)
    if @keeps_every_cell(next) and @squared_error(next) < @squared_error(@state) {
      @state = next
      return true
    }
  }

  false
}

// A wall moves by the change in weight, divided by twice the distance between its two centers.
fn Layout.links(self) -> List<flow.Link> {
  var links = List<flow.Link>()
  for orbit, found in @state.cells {
    copies = F64(@batch.orbit_size(orbit)) / 2.0  // Each wall is met from both of its sides.
    for piece in found.pieces {
      for i, corner in piece.corners {
        neighbor = corner.neighbor else continue
        if neighbor / @batch.symmetry == orbit { continue }
        length = distance(corner.at, piece.corners[(i + 1) % piece.corners.size].at)
        apart = distance(@state.sites[orbit].center, site_of(neighbor, @batch, @state.sites).center)
        links.push(flow.Link {
          a: orbit,
          b: neighbor / @batch.symmetry,
          rate: copies * length / (2.0 * apart),
        })
      }
    }
  }

  links
}

fn Layout.squared_error(self, state: State) -> F64 {
  var sum = 0.0
  for orbit, area in state.areas { sum += (area - @aims[orbit]).powi(2) / @aims[orbit] }
  sum
}

fn Layout.keeps_every_cell(self, next: State) -> Bool {
  for orbit, area in next.areas {
    if not (area >= least_area_kept * min(@state.areas[orbit], @aims[orbit])) { return false }
  }

  true
}

// Moves each center toward the middle of its cell, as in Lloyd's algorithm.
pub fn Layout.move_centers(edit self) {
  goals = List.filled_by(@aims.size, orbit => @off_label(@middle(orbit), orbit))
  for halvings in 0..max_halvings {
    var sites = copy @state.sites
    for orbit, goal in goals {
      sites[orbit].center = sites[orbit].center.mix(goal, (0.5).powi(halvings))
    }

    next = State.new(@tray, @batch, sites)
    if @keeps_every_cell(next) {
      @state = next
      return
    }
  }
}

// Only the main piece counts, so that a cell that's divided by a notch or the label pulls back to
// one side of it.
fn Layout.middle(self, orbit: Int) -> Point {
  if @batch.is_center(orbit) or @state.areas[orbit] <= 0.0 { return @state.sites[orbit].center }
  geometry.centroid(@pieces(orbit)[0].polygon())
}

// The label pushes a cookie's disk off itself, as a tin would. Otherwise a cell could settle with
// its middle on a small or narrow label, and be wrapped around it.
fn Layout.off_label(self, goal: Point, orbit: Int) -> Point {
  label = @tray.label else return goal
  radius = (@aims[orbit] / pi).sqrt()
  nearest = geometry.nearest_on_edge(label, goal)
  reach = (goal - nearest).normalize_or_zero() * radius
  if geometry.contains(label, goal) { return nearest - reach }
  if distance(goal, nearest) < radius { nearest + reach } else { goal }
}

// In each round the weights are brought near their aims, and then the centers move.
pub fn Layout.relax(edit self, rounds: Int) {
  for _ in 0..rounds {
    @balance(0.05, 3)
    @move_centers()
  }
}
