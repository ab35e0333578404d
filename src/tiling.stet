// The cells before rounding. A Tiling can only be made by passing the checks here, so nothing
// that's drawn or reported has to trust the search that proposed it.
import ./batch { Batch }
import ./geometry { Point, Polygon, direction, distance, precision }
import ./tray { Tray }

// How far a corner may have moved when it was merged with those next to it.
const slack = 4.0 * precision

// Each cell is a loop of positions in `points`, so two cells that meet use the very same corners.
pub data Mesh { points: List<Point>, cells: List<List<Size>> }

pub type Tiling { pub readonly polygons: List<Polygon>, pub readonly borders: List<Border> }

// Two cells that share one or more edges. `a` is below `b`.
pub data Border { a: Size, b: Size, length: F64 }

pub fn Tiling.checked(mesh: Mesh, tray: Tray, batch: Batch) -> Tiling? {
  claim if result is some(tiling) { tiling.polygons.size == batch.cookies.size }
  claim if result is some(tiling) {
    identical(tiling.polygons, mesh.cells.map(corners => mesh.polygon(corners)))
  }

  claim if result is some(tiling) { covers(mesh, tray) and is_symmetric(tiling.polygons, batch) }

  if mesh.cells.size != batch.size() or not covers(mesh, tray) { return none }
  polygons = mesh.cells.map(corners => mesh.polygon(corners))
  if not is_symmetric(polygons, batch) { return none }
  Tiling { polygons, borders: borders(mesh) }
}

pub fn Mesh.polygon(self, corners: [Size]) -> Polygon { corners.map(corner => @points[corner]) }

// A simple polygon winds once around each point inside it, and around no other. An edge that two
// cells follow in opposite directions cancels out. So if all that's left is the tray's outline, and
// the label's in reverse, then each point between those is in exactly one cell, and no cell reaches
// beyond them. Nor does a cell go around the label, since a simple polygon has no hole.
fn covers(mesh: Mesh, tray: Tray) -> Bool {
  for corners in mesh.cells {
    polygon = mesh.polygon(corners)
    if not (geometry.area(polygon) > 0.0 and geometry.is_simple(polygon, 0.0)) { return false }
  }

  loops = boundary(mesh.cells) else return false
  rims = loops.map(corners => mesh.polygon(corners)).sorted_by(rim => -geometry.area(rim))
  match tray.label {
    none => rims is [outer] and follows(outer, tray.outline)
    some(label) =>
      rims is [outer, inner] and follows(outer, tray.outline) and follows(inner.reversed(), label)
  }
}

// Whether `rim` goes once around the outline, through each of its corners in order.
fn follows(rim: [Point], outline: [Point]) -> Bool {
  start = rim.find_min_by(p => distance(p, outline[0])) else return false
  var reached = 0
  for i in 1..=rim.size {
    p = rim[(start + i) % rim.size]
    from = outline[reached % outline.size]
    to = outline[(reached + 1) % outline.size]
    if distance(p, to) <= slack {
      reached += 1
    } else if geometry.distance_to_segment(p, from, to) > slack {
      return false
    }
  }

  reached == outline.size
}

fn is_symmetric(polygons: [Polygon], batch: Batch) -> Bool {
  turn = direction(1, batch.symmetry)
  for cookie, polygon in polygons {
    image = polygons[batch.turned(cookie)]
    for i, corner in polygon {
      // The corners aren't enough, since a concave cell could join the same ones in another order.
      for p in [corner, corner.mix(geometry.next_corner(polygon, i), 0.5)] {
        if not (geometry.distance_to_edge(image, p.rotate(turn)) <= 2.0 * slack) { return false }
      }
    }
  }

  true
}

pub type Edge = (Size, Size)

pub fn edges(corners: [Size]) -> List<Edge> {
  List.filled_by(corners.size, i => (corners[i], corners[(i + 1) % corners.size]))
}

pub fn without_repeats(corners: [Size]) -> List<Size> {
  edges(corners).filter(((from, to)) => from != to).map(((from, _)) => from)
}

// Maps each edge to the position of the loop that follows it in that direction.
pub fn edge_owners(loops: [List<Size>]) -> Map<Edge, Size> {
  var owners = Map<Edge, Size>()
  for owner, corners in loops {
    for edge in edges(corners) { owners[edge] = owner }
  }

  owners
}

// Cancels the edges that are followed in both directions. Returns the loops that the rest make,
// unless those touch.
pub fn boundary(loops: [List<Size>]) -> List<List<Size>>? {
  var uses = Map<Edge, Int>()
  for corners in loops {
    for edge in edges(corners) { uses.increment(edge) }
  }

  var successors = Map<Size, Size>()
  for (from, to), count in uses {
    surplus = count - (uses.get((to, from)) else 0)
    if surplus <= 0 { continue }
    if surplus > 1 or successors.has(from) { return none }
    successors[from] = to
  }

  var found = List<List<Size>>()
  for start in successors.keys() {
    var corners = List<Size>(), at = start
    while successors.swap_remove(at) is some(next) {
      corners.push(at)
      at = next
    }

    if not corners.is_empty() { found.push(corners) }
  }

  found
}

fn borders(mesh: Mesh) -> List<Border> {
  owners = edge_owners(mesh.cells)
  var lengths = Map<(Size, Size), F64>()
  for (from, to), a in owners {
    if owners.get((to, from)) is some(b) and a < b {
      lengths.get_or_insert((a, b), 0.0) += distance(mesh.points[from], mesh.points[to])
    }
  }

  lengths.map(((a, b), length) => Border { a, b, length }).sorted_by(border => (border.a, border.b))
}
