// Moves each corner of a polygon a little, so that it's exactly symmetric.
import ./geometry { Point, Polygon, direction, distance }

// This many rounds are enough for corners that need 99% of the slack.
const max_rounds = 200

// The corners turn onto each other around the origin. Adding `center` puts them back in place.
pub data Fit { center: Point, corners: Polygon }

// Returns none if some corner would have to move by more than `slack`. The average of the turned
// copies may be too far from one of them, so each corner that it overshoots pulls on it, harder in
// each round. This is the Douglas-Rachford method.
pub fn fit(corners: [Point], symmetry: Size, slack: F64) -> Fit? {
  if corners.size % symmetry != 0 { return none }

  var aims = copy corners, pulls = List.filled(corners.size, geometry.origin)
  for _ in 0..max_rounds {
    found = averaged(aims, symmetry)
    var farthest = 0.0
    for i, corner in corners {
      moved = found.center + found.corners[i]
      farthest = max(farthest, distance(corner, moved))

      // Aiming just inside the slack gets there, where aiming at its edge would only approach it.
      wanted = moved - corner + pulls[i]
      allowed = wanted.normalize_or_zero() * min(wanted.length(), 0.995 * slack)
      pulls[i] = wanted - allowed
      aims[i] = corner + allowed - pulls[i]
    }

    if farthest <= slack { return found }
  }

  none
}

fn averaged(corners: [Point], symmetry: Size) -> Fit {
  period = corners.size / symmetry
  turns = List.filled_by(symmetry, step => direction(step, symmetry))
  var center = geometry.origin, first_part = List.filled(period, geometry.origin)
  for corner in corners { center += corner * (1.0 / F64(corners.size)) }
  for i, corner in corners {
    back = turns[(symmetry - i / period) % symmetry]
    first_part[i % period] += (corner - center).rotate(back) * (1.0 / F64(symmetry))
  }

  Fit { center, corners: turns.flat_map(turn => first_part.map(p => p.rotate(turn))) }
}

test "one corner in a great many may be out by nearly twice the slack" {
  (stray, is_fitted) = each((1.0019, true), (1.0021, false))
  corners = List.filled_by(360, i => direction(i, 360) * if i == 7 { stray } else { 1.0 })
  expect (fit(corners, 360, 1e-3) is not none) == is_fitted
}
