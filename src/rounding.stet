// Rounds a cell into a cookie. Each contour is traced by rolling a disk around inside the cell, so
// a corner is rounded the same however many short edges lead up to it.
import math { pi }
import ./geometry { Point, Polygon }
import ./inset { Side }

// The rolling disk's radius, as a part of the widest that would fit.
pub type Roundness = F64 where 0.0 <= it <= 0.9

// An arc of the contour. Straight lines join each bend to the next.
pub data Bend { arrive: Point, leave: Point }

pub data Contour { radius: F64, loops: List<List<Bend>> }

pub type Cookie {
  pub readonly cell: Polygon,
  pub readonly depth: F64,
  roundness: F64,
  clearance: F64,  // How far from the edge the disk's center can keep, and still pass every neck.
}

// A cell gets less rounding if the disk would miss an arm of it, or not get through a neck.
pub fn Cookie.new(take cell: Polygon, roundness: Roundness) -> Cookie {
  depth = inset.greatest_depth(cell)
  var gentler: F64 = roundness
  while gentler > 0.0 and not keeps_its_shape(cell, gentler * depth) {
    gentler = if gentler > 0.05 { 0.7 * gentler } else { 0.0 }
  }

  // A neck that's narrower than the disk only leads to a nook, which the cookie leaves empty.
  radius = gentler * depth
  var clearance = F64.infinity()
  for neck in inset.necks(cell) {
    if neck > radius { clearance = min(clearance, max(0.98 * neck, radius)) }
  }

  Cookie { cell, depth, roundness: gentler, clearance }
}

fn keeps_its_shape(cell: [Point], radius: F64) -> Bool {
  [sides] = inset.inset(cell, radius) else return false
  core = sides.map(side => side.from)
  swept = geometry.area(core) + geometry.perimeter(core) * radius + pi * radius * radius
  swept >= 0.7 * geometry.area(cell)
}

// A point that's about as far from the cell's edge as any, and so in the thick of every ring.
pub fn Cookie.deep_point(self) -> Point {
  [sides, ..] = inset.inset(@cell, 0.99 * @depth) else panic("a cell is as deep as its depth")
  sides[0].from
}

// The contour that's `margin` inside the cell. The margin narrows the necks, so the disk may have
// to shrink further to get through them.
pub fn Cookie.contour(self, margin: F64) -> Contour {
  require 0.0 < margin < @depth

  radius = min(@roundness * (@depth - margin), max(@clearance - margin, 0.0))
  Contour { radius, loops: inset.inset(@cell, margin + radius).map(sides => grown(sides, radius)) }
}

// The cookie's own edge, which is always one loop. If `seam` would close a neck, it gets a thinner
// one.
pub fn Cookie.edge(self, seam: F64) -> Contour {
  usual = @contour(seam)
  if usual.loops.size == 1 { usual } else { @contour(min(seam, @clearance) / 2.0) }
}

fn grown(sides: [Side], radius: F64) -> List<Bend> {
  List.filled_by(sides.size, i => {
    (side, next) = (sides[i], sides[(i + 1) % sides.size])
    before = side.heading.perpendicular() * -radius
    after = next.heading.perpendicular() * -radius
    if side.heading.cross(next.heading) >= 0.0 or side.heading.dot(next.heading) <= 0.0 {
      return Bend { arrive: side.to + before, leave: next.from + after }
    }

    // At a concave corner the two sides cross, and it's slight enough to leave sharp.
    crossing = side.to + (before + after) * (1.0 / (1.0 + side.heading.dot(next.heading)))
    Bend { arrive: crossing, leave: crossing }
  })
}
