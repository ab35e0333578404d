// Drops the disks of dough on the tray at random, but where there's room for them.
import math { pi }
import random
import ./batch { Batch }
import ./cell { Site }
import ./geometry { Point, direction, distance, point }
import ./spots { Spots }
import ./tray { Tray }

// Each disk takes the roomiest of this many random spots.
const spots_per_disk = 24

// Returns a site for the first cookie of each orbit, whose weight is the square of its radius.
pub fn scatter(tray: Tray, batch: Batch, edit rng: random.Rng) -> List<Site> {
  targets = batch.targets(tray.area())
  var sites = List.filled_by(batch.orbit_count(), orbit => {
    Site { center: geometry.origin, weight: targets[orbit * batch.symmetry] / pi }
  })

  // The center's place is fixed. After it, the large disks go first, while there's still room.
  var order = List.filled_by(sites.size, orbit => orbit)
  order.sort_by(orbit => (not batch.is_center(orbit), -sites[orbit].weight))

  spots = Spots.new(tray.rims())
  var placed = Placed { bucket_width: 2.0 * (tray.area() / F64(batch.size())).sqrt() }
  for orbit in order {
    radius = sites[orbit].weight.sqrt()
    if not batch.is_center(orbit) {
      sites[orbit].center = roomy_spot(tray, spots, placed, radius, edit rng)
    }

    for turn in 0..batch.orbit_size(orbit) {
      placed.add(Disk {
        center: sites[orbit].center.rotate(direction(turn, batch.symmetry)),
        radius,
      })
    }
  }

  sites
}

// Returns a site for each orbit, anywhere on the tray, however crowded.
pub fn loosely(tray: Tray, batch: Batch, edit rng: random.Rng) -> List<Site> {
  spots = Spots.new(tray.rims())
  List.filled_by(batch.orbit_count(), orbit => {
    center = if batch.is_center(orbit) { geometry.origin } else { spots.pick(edit rng) }
    Site { center, weight: 0.0 }
  })
}

fn roomy_spot(
  tray: Tray,
  spots: Spots,
  placed: Placed,
  radius: F64,
  edit rng: random.Rng,
) -> Point {
  var best = geometry.origin, best_room = -F64.infinity()
  for _ in 0..spots_per_disk {
    if best_room >= radius { break }
    center = spots.pick(edit rng)
    var room =
      min(placed.room(Disk { center, radius }), geometry.distance_to_edge(tray.outline, center))
    if tray.label is some(label) { room = min(room, geometry.distance_to_edge(label, center)) }
    if tray.symmetry > 1 {
      room = min(room, distance(center, center.rotate(direction(1, tray.symmetry))) / 2.0)
    }

    if room > best_room {
      best = center
      best_room = room
    }
  }

  best
}

data Disk { center: Point, radius: F64 }

// Each disk is listed in every square bucket that it reaches.
type Placed { bucket_width: F64, buckets: Map<(Int, Int), List<Disk>> = Map() }

fn Placed.buckets_under(self, disk: Disk) -> List<(Int, Int)> {
  reach = point(disk.radius, disk.radius)
  (low, high) = (disk.center - reach, disk.center + reach)
  var found = List<(Int, Int)>()
  for x in @bucket(low.x)..=@bucket(high.x) {
    for y in @bucket(low.y)..=@bucket(high.y) { found.push((x, y)) }
  }

  found
}

fn Placed.bucket(self, coordinate: F64) -> Int {
  (coordinate / @bucket_width).floor().to_int() else panic("a disk is far off the tray")
}

fn Placed.add(edit self, disk: Disk) {
  for bucket in @buckets_under(disk) { @buckets.get_or_insert(bucket, []).push(disk) }
}

// How much of the disk's radius is clear of the others. It's negative if its center is covered.
fn Placed.room(self, disk: Disk) -> F64 {
  var room = disk.radius
  for bucket in @buckets_under(disk) {
    others = @buckets.get(bucket) else continue
    for other in others {
      room = min(room, distance(disk.center, other.center) - other.radius)
    }
  }

  room
}
