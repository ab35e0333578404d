// Decides whether an outline has the symmetry that was asked for, and makes it exactly symmetric.
// There are two ways to do that: by repeating one part of it, or else by moving every corner.
import ./geometry { Point, Polygon, direction, distance, least_gap, precision }

// How far a typed outline may be from its symmetric place, since a third of a turn can't be typed.
const typing_slack = 1e-3

// Corners are moved with up to this many of the straightest left out. Trying more would be slow on
// a traced curve, where they're all nearly straight.
const max_spare_corners = 50

// This many rounds are enough for corners that need 99% of the slack.
const max_fitting_rounds = 200

// Like `typed`, but a named shape may be off by no more than rounding.
pub fn named(corners: [Point], symmetry: Size) -> Polygon? {
  (outline, _) = try geometry.normalized(corners)
  by_repeating(without_straight_corners(outline), symmetry, precision)
}

// Returns the symmetric outline, normalized, or none if the corners are too far from any.
pub fn typed(corners: [Point], symmetry: Size) -> Polygon? {
  // The picture depends on which part is repeated, so the part that was typed first is preferred.
  // The verdict doesn't, since `from_any_corner` also takes every outline that passes here.
  (outline, _) = try geometry.normalized(corners)
  by_repeating(without_straight_corners(outline), symmetry, typing_slack)
    else from_any_corner(corners, symmetry)
}

// Tries both ways. The answer is the same to the last digit whichever corner was typed first, since
// all the sums start from the leftmost.
fn from_any_corner(corners: [Point], symmetry: Size) -> Polygon? {
  leftmost = corners.find_min_by(p => (p.x, p.y)) else panic("no corners")
  (outline, _) = try geometry.normalized(started_at(corners, leftmost))

  // The sums in `typed` start elsewhere and round differently. The extra covers what passes there.
  slack = typing_slack * (1.0 + 1e-6)
  bends = without_straight_corners(outline)
  for first in 0..bends.size {
    if by_repeating(started_at(bends, first), symmetry, slack) is some(exact) { return exact }
  }

  by_moving_corners(outline, symmetry, slack)
}

// Keeps the outline as far as its first corner's turned copy, and repeats that part all the way
// around. Returns none if the result can't stand in for the outline.
fn by_repeating(outline: [Point], symmetry: Size, slack: F64) -> Polygon? {
  if symmetry == 1 { return copy outline }
  period = try corners_before(outline[0].rotate(direction(1, symmetry)), outline, slack)
  if period == 0 { return none }
  exact = List.filled_by(period * symmetry, i => {
    outline[i % period].rotate(direction(i / period, symmetry))
  })

  if can_stand_in(exact, outline, slack) { exact } else { none }
}

// Each part of an outline may be within `slack` of a symmetric one, and yet twice that from the
// other parts, so that none can be repeated. This moves them all. A corner with no turned copies
// has to be left out first.
fn by_moving_corners(outline: [Point], symmetry: Size, slack: F64) -> Polygon? {
  var kept = copy outline
  for _ in 0..=min(max_spare_corners, outline.size - 3) {
    if fit(kept, symmetry, slack) is some(found) {
      in_step = started_at(outline, outline.find(kept[0]) else panic("not a corner"))
      if can_stand_in(found.corners, in_step.map(p => p - found.center), slack) {
        return found.corners
      }
    }

    bulges = List.filled_by(kept.size, i => {
      before = kept[(i + kept.size - 1) % kept.size]
      geometry.distance_to_segment(kept[i], before, geometry.next_corner(kept, i))
    })

    straightest = bulges.find_min_by(bulge => bulge) else panic("no corners")
    if bulges[straightest] > 2.0 * slack { break }
    _ = kept.remove(straightest)
  }

  none
}

// The corners turn onto each other around the origin. Adding `center` puts them back in place.
data Fit { center: Point, corners: Polygon }

// Returns none if some corner would have to move by more than `slack`. The average of the turned
// copies may be too far from one of them, so each corner that it overshoots pulls on it, harder in
// each round. This is the Douglas-Rachford method.
fn fit(corners: [Point], symmetry: Size, slack: F64) -> Fit? {
  if corners.size % symmetry != 0 { return none }

  var aims = copy corners, pulls = List.filled(corners.size, geometry.origin)
  for _ in 0..max_fitting_rounds {
    found = averaged(aims, symmetry)
    var farthest = 0.0
    for i, corner in corners {
      moved = found.center + found.corners[i]
      farthest = max(farthest, distance(corner, moved))

      // Aiming just inside the slack gets there, where aiming at its edge would only approach it.
      wanted = moved - corner + pulls[i]
      allowed = wanted.normalize_or_zero() * min(wanted.length(), 0.995 * slack)
      pulls[i] = wanted - allowed
      aims[i] = corner + allowed - pulls[i]
    }

    if farthest <= slack { return found }
  }

  none
}

fn averaged(corners: [Point], symmetry: Size) -> Fit {
  period = corners.size / symmetry
  turns = List.filled_by(symmetry, step => direction(step, symmetry))
  var center = geometry.origin, first_part = List.filled(period, geometry.origin)
  for corner in corners { center += corner * (1.0 / F64(corners.size)) }
  for i, corner in corners {
    back = turns[(symmetry - i / period) % symmetry]
    first_part[i % period] += (corner - center).rotate(back) * (1.0 / F64(symmetry))
  }

  Fit { center, corners: turns.flat_map(turn => first_part.map(p => p.rotate(turn))) }
}

// Whichever way a symmetric outline was found, it has to pass this.
fn can_stand_in(exact: [Point], outline: [Point], slack: F64) -> Bool {
  keep_together(outline, exact, slack) and geometry.is_simple(exact, least_gap)
}

// How many corners the outline passes before it gets to `p`, or none if it doesn't come within
// `slack`.
fn corners_before(p: Point, outline: [Point], slack: F64) -> Int? {
  corner = outline.find_min_by(other => distance(p, other)) else panic("no corners")
  if distance(p, outline[corner]) <= slack { return corner }

  gaps = List.filled_by(outline.size, i => {
    geometry.distance_to_segment(p, outline[i], geometry.next_corner(outline, i))
  })

  edge = gaps.find_min_by(gap => gap) else panic("no edges")
  if gaps[edge] <= slack { edge + 1 } else { none }
}

// Whether two outlines that start at one point stay within `slack` of each other all the way
// around. Either may have corners where the other has none.
fn keep_together(a: [Point], b: [Point], slack: F64) -> Bool {
  var i = 0, j = 0
  while i < a.size and j < b.size {
    (next_a, next_b) = (geometry.next_corner(a, i), geometry.next_corner(b, j))
    if distance(next_a, next_b) <= slack {
      (i, j) = (i + 1, j + 1)
    } else if geometry.distance_to_segment(next_a, b[j], next_b) <= slack {
      i += 1
    } else if geometry.distance_to_segment(next_b, a[i], next_a) <= slack {
      j += 1
    } else {
      return false
    }
  }

  // One is back at the start, so any corners that the other has yet to reach have to be there too.
  (a[min(i + 1, a.size)..] + b[min(j + 1, b.size)..]).all(p => distance(p, a[0]) <= slack)
}

// A corner that's typed in the middle of a side adds nothing to the shape.
fn without_straight_corners(outline: [Point]) -> Polygon {
  var kept = List<Point>()
  for i, corner in outline {
    arriving = (corner - outline[(i + outline.size - 1) % outline.size]).normalize_or_zero()
    leaving = (geometry.next_corner(outline, i) - corner).normalize_or_zero()
    if distance(arriving, leaving) > precision { kept.push(corner) }
  }

  kept
}

fn started_at(corners: [Point], first: Int) -> Polygon { corners[first..] + corners[..first] }
