// Opens a cell that goes all the way around the label. One of its walls is bent in to meet the
// label, which gives a wedge of the cell to the neighbor beyond that wall.
import ./geometry { Point, Polygon, distance, precision }
import ./tiling { Edge, Mesh }

// A wedge is at most this part of its new owner's target, so the rest of that cell can shrink to
// make up for it.
const largest_share = 0.8

// The middle and the width of each stretch of a wall that's tried as the wedge's base, in parts of
// the wall's length. A notch in the tray may hide either end of it from the label.
const bases = [(0.5, 1.0), (0.25, 0.5), (0.75, 0.5), (0.125, 0.25), (0.875, 0.25)]

// In `mesh`, one cell covers the whole label. Returns the cookie that gets the wedge, which is
// `favorite` if it can be, or none if no wall has a clear way to the label.
pub fn open(edit mesh: Mesh, label: [Point], targets: [F64], favorite: Size?) -> Size? {
  tip = try geometry.inner_point(label)
  host = try mesh.cells.find_where(corners => geometry.contains(mesh.polygon(corners), tip))
  owners = tiling.edge_owners(mesh.cells)

  // The wall that looks widest from the label has to bend the least.
  walls = tiling.edges(mesh.cells[host]).sorted_by(((from, to)) => {
    (a, b) = (mesh.points[from] - tip, mesh.points[to] - tip)
    (owners.get((to, from)) != favorite, -a.cross(b).atan2(a.dot(b)))
  })

  for (from, to) in walls {
    neighbor = owners.get((to, from)) else continue
    full_area = geometry.area([mesh.points[from], mesh.points[to], tip])
    if full_area <= 0.0 { continue }

    for (middle, width) in bases {
      half = min(width, largest_share * targets[neighbor] / full_area) / 2.0
      start = add_point(edit mesh, (from, to), middle - half)
      end = add_point(edit mesh, (to, from), 1.0 - middle - half)
      (far_side, near_side) = add_label(edit mesh, label, tip, (start, end)) else continue
      kept = rerouted(mesh.cells[host], from, [start] + far_side + [end])
      grown = rerouted(mesh.cells[neighbor], to, [end] + near_side + [start])
      if [kept, grown].all(corners => geometry.is_simple(mesh.polygon(corners), 0.0)) {
        (mesh.cells[host], mesh.cells[neighbor]) = (kept, grown)
        return neighbor
      }
    }
  }

  none
}

fn add_point(edit mesh: Mesh, edge: Edge, fraction: F64) -> Size {
  p = mesh.points[edge.0].mix(mesh.points[edge.1], fraction)
  if distance(p, mesh.points[edge.0]) <= precision { return edge.0 }
  mesh.points.push(p)
  mesh.points.size - 1
}

// Adds the label's corners, and divides its edge where the sides of a wedge meet it. Returns the
// stretch that's outside the wedge, and then the one inside. Both have the label on their right.
fn add_label(edit mesh: Mesh, label: [Point], tip: Point, base: Edge) -> (List<Size>, List<Size>)? {
  var rim = label.reversed()
  first = try add_landing(edit rim, mesh.points[base.0], tip)
  last = try add_landing(edit rim, mesh.points[base.1], tip)
  (start, end) = (rim.find(first) else panic("not added"), rim.find(last) else panic("not added"))
  around = List.filled_by(rim.size + 1, i => Size(mesh.points.size + (start + i) % rim.size))
  split = (end - start).floor_mod(rim.size)
  mesh.points.append(rim)
  (around[..split + 1], around[split..])
}

// Returns where the line from `outside` to `inside` first meets the rim, and puts a corner there.
// The line can miss a rim that's smaller than the rounding of its coordinates.
fn add_landing(edit rim: Polygon, outside: Point, inside: Point) -> Point? {
  ahead = geometry.line_crossings(rim, outside, inside - outside)
    .filter(((_, p)) => (p - outside).dot(inside - outside) >= 0.0)
  (edge, landing) = try ahead.first()
  if rim.first_where(corner => distance(corner, landing) <= precision) is some(corner) {
    return corner
  }

  rim.insert(edge + 1, landing)
  landing
}

// Follows the corner `from` with a detour, whose ends may be the corners beside it.
fn rerouted(corners: [Size], from: Size, detour: [Size]) -> List<Size> {
  tiling.without_repeats(corners.flat_map(corner => if corner == from {
    [from] + detour
  } else {
    [corner]
  }))
}
