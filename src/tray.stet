// The outlines of the tray and its label: reading them, and checking that they have the symmetry
// that was asked for.
import ./geometry { Bounds, Point, Polygon, direction, distance }
import ./shapes { Problem }
import ./symmetrize

// How many times the pattern repeats around the center.
pub type Symmetry = Int where 1 <= it <= 360

// Points that are closer than this count as one. Like all lengths from here on, it's in tray radii.
pub const precision = 1e-7

// How far a typed outline may be from its symmetric place, since a third of a turn can't be typed.
const symmetry_slack = 1e-3

// A typed outline is fitted with up to this many of its straightest corners left out. Trying more
// would be slow on a traced curve, where they're all nearly straight.
const max_spare_corners = 50

// The outline has its center of mass at the origin, and its farthest corner at distance 1.
pub type Tray {
  pub readonly outline: Polygon,
  pub readonly symmetry: Symmetry,
  pub readonly radius_mm: F64,
  pub readonly label: Polygon? = none,  // The place that's kept clear of cookies.
}

pub fn Tray.read(description: Str, symmetry: Symmetry) -> Tray {
  corners = in_order(shapes.read(description, symmetry))
  (outline, radius_mm) = normalized(corners) else fail Problem.not_simple
  if not geometry.is_simple(outline, 10.0 * precision) { fail Problem.not_simple }
  is_typed = shapes.is_typed(description)
  slack = if is_typed { symmetry_slack } else { precision }

  // This first try decides only how a typed outline is drawn. Any that it takes, the second would.
  var exact = made_symmetric(without_straight_corners(outline), symmetry, slack)
  if exact is none and is_typed { exact = made_symmetric_any_way(corners, symmetry) }
  Tray { outline: exact else fail Problem.not_symmetric, symmetry, radius_mm }
}

// Millimeters right of the tray's leftmost point and below its topmost, written as in 200,40.
pub data Place { mm: Point }

pub Place is Shown {
  fn text(self) -> Text { "{@mm.x},{@mm.y}" }
}

pub Place is FromText {
  misfit = "must be two finite numbers, as in 200,40"

  fn read(text: Str) -> Place? {
    Place { mm: shapes.read_corner(text) catch _ { return none } }
  }
}

// Puts the label's center of mass at `place`, or else on the tray's.
pub fn Tray.set_label(edit self, description: Str, place: Place?) {
  require place is none or @symmetry == 1

  shape = Tray.read(description, @symmetry)
  center =
    place.map(at => Bounds.of(@outline).low + at.mm * (1.0 / @radius_mm)) else geometry.origin
  label = shape.outline.map(corner => center + corner * (shape.radius_mm / @radius_mm))
  if not geometry.encloses(@outline, label, 10.0 * precision) { fail Problem.not_inside }
  @label = label
}

// The outlines that the cookies lie between. Each has them on its left.
pub fn Tray.rims(self) -> List<Polygon> {
  if @label is some(label) { [@outline, label.reversed()] } else { [@outline] }
}

// The area that the cookies share, which leaves out the label.
pub fn Tray.area(self) -> F64 { @rims().sum(rim => geometry.area(rim)) }

pub fn Tray.square_mm(self, area: F64) -> F64 { area * @radius_mm * @radius_mm }

// Drops repeated corners, and puts the inside on the left.
fn in_order(take corners: Polygon) -> Polygon {
  corners.dedup()
  if corners.size > 1 and corners.first() == corners.last() { _ = corners.pop() }
  if geometry.area(corners) < 0.0 { corners.reverse() }
  corners
}

// Centers the corners and scales them to radius 1. Also returns the old radius.
fn normalized(corners: [Point]) -> (Polygon, F64)? {
  if corners.size < 3 { return none }
  center = geometry.centroid(corners)
  var radius = 0.0
  for corner in corners { radius = max(radius, distance(corner, center)) }
  if not center.is_finite() or not (0.0 < radius < F64.infinity()) { return none }
  (corners.map(corner => (corner - center) * (1.0 / radius)), radius)
}

// A corner that's typed in the middle of a side adds nothing to the shape.
fn without_straight_corners(outline: [Point]) -> Polygon {
  var kept = List<Point>()
  for i, corner in outline {
    arriving = (corner - outline[(i + outline.size - 1) % outline.size]).normalize_or_zero()
    leaving = (geometry.next_corner(outline, i) - corner).normalize_or_zero()
    if distance(arriving, leaving) > precision { kept.push(corner) }
  }

  kept
}

fn started_at(corners: [Point], first: Int) -> Polygon { corners[first..] + corners[..first] }

// Looks for a symmetric outline that's near a typed one. The answer is the same to the last digit
// whichever corner comes first, since all the sums start from the leftmost.
fn made_symmetric_any_way(corners: [Point], symmetry: Symmetry) -> Polygon? {
  leftmost = corners.find_min_by(p => (p.x, p.y)) else panic("no corners")
  (outline, _) = try normalized(started_at(corners, leftmost))

  // The extra covers an outline that only passed by the rounding of sums from another corner.
  slack = symmetry_slack * (1.0 + 1e-6)
  bends = without_straight_corners(outline)
  for first in 0..bends.size {
    if made_symmetric(started_at(bends, first), symmetry, slack) is some(exact) { return exact }
  }

  fitted(outline, symmetry, slack)
}

// Each part of an outline may be within `slack` of a symmetric one, and twice that from the other
// parts. So this moves them all. A corner with no turned copies has to be left out first.
fn fitted(outline: [Point], symmetry: Symmetry, slack: F64) -> Polygon? {
  var kept = copy outline
  for _ in 0..=min(max_spare_corners, outline.size - 3) {
    if symmetrize.fit(kept, symmetry, slack) is some(fit) {
      typed = started_at(outline, outline.find(kept[0]) else panic("not a corner"))
      if can_stand_in(fit.corners, typed.map(p => p - fit.center), slack) { return fit.corners }
    }

    bulges = List.filled_by(kept.size, i => {
      before = kept[(i + kept.size - 1) % kept.size]
      geometry.distance_to_segment(kept[i], before, geometry.next_corner(kept, i))
    })

    straightest = bulges.find_min_by(bulge => bulge) else panic("no corners")
    if bulges[straightest] > 2.0 * slack { break }
    _ = kept.remove(straightest)
  }

  none
}

// Repeats the first part of the outline exactly, or returns none if that can't stand in for it.
fn made_symmetric(outline: [Point], symmetry: Symmetry, slack: F64) -> Polygon? {
  if symmetry == 1 { return copy outline }
  period = try corners_before(outline[0].rotate(direction(1, symmetry)), outline, slack)
  if period == 0 { return none }
  exact = List.filled_by(period * symmetry, i => {
    outline[i % period].rotate(direction(i / period, symmetry))
  })

  if can_stand_in(exact, outline, slack) { exact } else { none }
}

fn can_stand_in(exact: [Point], outline: [Point], slack: F64) -> Bool {
  keep_together(outline, exact, slack) and geometry.is_simple(exact, 10.0 * precision)
}

// How many corners the outline passes before it gets to `p`, or none if it doesn't come within
// `slack`.
fn corners_before(p: Point, outline: [Point], slack: F64) -> Int? {
  corner = outline.find_min_by(other => distance(p, other)) else panic("no corners")
  if distance(p, outline[corner]) <= slack { return corner }

  gaps = List.filled_by(outline.size, i => {
    geometry.distance_to_segment(p, outline[i], geometry.next_corner(outline, i))
  })

  edge = gaps.find_min_by(gap => gap) else panic("no edges")
  if gaps[edge] <= slack { edge + 1 } else { none }
}

// Whether two outlines that start at one point stay within `slack` of each other all the way
// around. Either may have corners where the other has none.
fn keep_together(a: [Point], b: [Point], slack: F64) -> Bool {
  var i = 0, j = 0
  while i < a.size and j < b.size {
    (next_a, next_b) = (geometry.next_corner(a, i), geometry.next_corner(b, j))
    if distance(next_a, next_b) <= slack {
      (i, j) = (i + 1, j + 1)
    } else if geometry.distance_to_segment(next_a, b[j], next_b) <= slack {
      i += 1
    } else if geometry.distance_to_segment(next_b, a[i], next_a) <= slack {
      j += 1
    } else {
      return false
    }
  }

  // One is back at the start, so any corners that the other has yet to reach have to be there too.
  (a[min(i + 1, a.size)..] + b[min(j + 1, b.size)..]).all(p => distance(p, a[0]) <= slack)
}
