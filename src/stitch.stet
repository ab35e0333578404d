// Joins the separately cut cells into one mesh, with a single loop for each cookie.
import graph
import ./geometry { Point, direction, distance, precision }
import ./layout { Layout }
import ./tiling { Mesh }

// Returns none if some cookie's pieces don't make a single loop. A cell's hole is left out.
pub fn stitch(layout: Layout) -> Mesh? {
  batch = layout.batch
  var points = List<Point>(), loops = List<List<Size>>(), owners = List<Size?>()
  for cookie in 0..batch.size() {
    turn = direction(cookie % batch.symmetry, batch.symmetry)
    for rank, piece in layout.pieces(cookie / batch.symmetry) {
      loops.push(List.filled_by(piece.corners.size, i => Size(points.size + i)))
      points.extend(piece.corners.map(corner => corner.at.rotate(turn)))
      owners.push(if rank == 0 { cookie } else { none })
    }
  }

  merged = merge_close_points(points)
  loops = loops.map(corners => tiling.without_repeats(corners.map(corner => merged[corner])))
  adopt_scraps(points, loops, edit owners)

  var pieces = List.filled(batch.size(), List<List<Size>>())
  for i, owner in owners {
    if owner is some(cookie) { pieces[cookie].push(loops[i]) }
  }

  var cells = List<List<Size>>()
  for own in pieces {
    [corners] = (try tiling.boundary(own)) else return none
    cells.push(corners)
  }

  Mesh { points, cells }
}

// Each cell works out its own corners, so those that should be the same differ by rounding. Returns
// the position of the point that stands in for each.
fn merge_close_points(points: [Point]) -> List<Size> {
  var groups = graph.UnionFind.new(), buckets = Map<(Int, Int), List<Size>>()
  for i, p in points {
    for x in bucket(p.x - precision)..=bucket(p.x + precision) {
      for y in bucket(p.y - precision)..=bucket(p.y + precision) {
        others = buckets.get((x, y)) else continue
        for other in others {
          if distance(p, points[other]) <= precision { _ = groups.union(i, other) }
        }
      }
    }

    buckets.get_or_insert((bucket(p.x), bucket(p.y)), []).push(i)
  }

  groups.labels(points.size)
}

fn bucket(coordinate: F64) -> Int {
  (coordinate / (16.0 * precision)).floor().to_int() else panic("a corner is far off the tray")
}

// A *scrap* is a piece that a notch or the label has cut off from its cookie. It goes to the owner
// of the piece that it shares its longest edge with. All the scraps of a round choose at once, so
// that turned copies choose alike.
fn adopt_scraps(points: [Point], loops: [List<Size>], edit owners: List<Size?>) {
  edge_owners = tiling.edge_owners(loops)
  loop {
    var adoptions = List<(Size, Size)>()
    for scrap, corners in loops {
      if owners[scrap] is not none { continue }
      offers = tiling.edges(corners).filter_map(((from, to)) => {
        beyond = try edge_owners.get((to, from))
        (try owners[beyond], distance(points[from], points[to]))
      })

      if offers.max_by(((_, length)) => length) is some((cookie, _)) {
        adoptions.push((scrap, cookie))
      }
    }

    if adoptions.is_empty() { return }
    for (scrap, cookie) in adoptions { owners[scrap] = cookie }
  }
}
