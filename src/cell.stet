// One cookie's part of the tray, which is found by cutting away what belongs to the others.
import ./geometry { Point, Polygon }

// A site claims the points where its `power` is the lowest of all. The weight is like the square of
// a disk's radius, so raising it pushes the cell's straight walls outward.
pub data Site { center: Point, weight: F64 }

pub fn Site.power(self, p: Point) -> F64 { (p - @center).length_squared() - @weight }

// `neighbor` is the cookie beyond the edge that starts here, or none along the tray or its label.
pub data Corner { at: Point, neighbor: Size? }

pub data Piece { corners: List<Corner> }

pub fn Piece.polygon(self) -> Polygon { @corners.map(corner => corner.at) }

fn Piece.along(outline: [Point]) -> Piece {
  Piece { corners: outline.map(at => Corner { at, neighbor: none }) }
}

// In a convex tray a cell has at most one piece, but a notch or the label can divide it. Until a
// wall crosses the label, that's a `hole` in one of the pieces, with its corners in reverse.
pub data Cell { pieces: List<Piece>, hole: Piece? }

pub fn Cell.whole(outline: [Point], label: Polygon?) -> Cell {
  Cell {
    pieces: [Piece.along(outline)],
    hole: label.map(corners => Piece.along(corners.reversed())),
  }
}

pub fn Cell.area(self) -> F64 {
  outer = @pieces.sum(piece => geometry.area(piece.polygon()))
  if @hole is some(hole) { outer + geometry.area(hole.polygon()) } else { outer }
}

pub fn Cell.any_corner(self, passes: fn(Point) -> Bool) -> Bool {
  @pieces.any(piece => piece.corners.any(corner => passes(corner.at)))
}

// Removes the points where `rival`, which is cookie number `neighbor`, has less power than `own`.
pub fn Cell.yield_to(edit self, own: Site, rival: Site, neighbor: Size) {
  normal = rival.center - own.center
  offset = (normal.length_squared() + own.weight - rival.weight) / 2.0
  wall = Wall { anchor: own.center, normal, offset, neighbor }
  if not @any_corner(p => wall.overshoot(p) > 0.0) { return }

  var hole_runs = List<List<Corner>>()
  if @hole is some(hole) and wall.far_corner(hole) is some(start) {
    hole_runs = wall.near_runs(hole.corners, start)
    @hole = none
  }

  var kept = List<Piece>()
  for piece in @pieces { wall.cut(piece, hole_runs, edit kept) }
  @pieces = kept
}

type Wall { anchor: Point, normal: Point, offset: F64, neighbor: Size }

// This is above 0 for a point that's beyond the wall.
fn Wall.overshoot(self, p: Point) -> F64 { (p - @anchor).dot(@normal) - @offset }

fn Wall.crossing(self, a: Point, b: Point) -> Point {
  a.mix(b, @overshoot(a) / (@overshoot(a) - @overshoot(b)))
}

fn Wall.far_corner(self, piece: Piece) -> Int? {
  piece.corners.find_where(corner => @overshoot(corner.at) > 0.0)
}

// Adds to `kept` whatever is on the near side of the wall. If the wall has cut through the cell's
// hole, `hole_runs` is what's left of that, and joins the outline of the piece that it's in.
fn Wall.cut(self, piece: Piece, hole_runs: [List<Corner>], edit kept: List<Piece>) {
  start = @far_corner(piece) else {
    kept.push(piece)
    return
  }

  var runs = @near_runs(piece.corners, start)
  if hole_runs is [run, ..] and geometry.contains(piece.polygon(), run[0].at) {
    runs.extend(hole_runs)
  }

  // Along the wall, the places where the outline leaves and comes back take turns. So the nth to
  // leave is joined to the nth to come back, even if rounding has swapped two that nearly meet.
  runs.sort_by(run => @normal.cross(run[run.size - 1].at))
  var successors = List.filled_by(runs.size, i => i)
  successors.sort_by(i => @normal.cross(runs[i][0].at))

  for first in 0..runs.size {
    var corners = List<Corner>(), at = first
    while not runs[at].is_empty() {
      corners.append(replace(edit runs[at], []))
      at = successors[at]
    }

    if not corners.is_empty() { kept.push(Piece { corners }) }
  }
}

// The stretches of the outline that are on the near side. Each begins and ends on the wall.
// `start` is a corner on the far side.
fn Wall.near_runs(self, corners: [Corner], start: Int) -> List<List<Corner>> {
  var runs = List<List<Corner>>(), run = List<Corner>(), from = start
  for _ in 0..corners.size {
    to = if from + 1 == corners.size { 0 } else { from + 1 }
    (a, b) = (corners[from], corners[to])
    if @overshoot(b.at) <= 0.0 {
      if run.is_empty() {
        run.push(Corner { at: @crossing(a.at, b.at), neighbor: a.neighbor })
      }

      run.push(b)
    } else if not run.is_empty() {
      run.push(Corner { at: @crossing(a.at, b.at), neighbor: @neighbor })
      runs.push(replace(edit run, []))
    }

    from = to
  }

  runs
}
