// The cookies that were ordered, numbered so that the symmetry is easy to follow.
import ./tray { Symmetry }

pub const max_cookies = 100_000

pub type Count = Size where it >= 1

// So many cookies of one diameter, written as in 6x45.
pub data Kind { count: Count, diameter: F64 }

pub Kind is Shown {
  fn text(self) -> Text { "{@count}x{@diameter}" }
}

pub Kind is FromText {
  misfit = "must be a count and a diameter, both above 0, as in 6x45"

  fn read(text: Str) -> Kind? {
    (count_text, diameter_text) = text.cut('x')
    diameter = try (try diameter_text).to_float()
    if not (0.0 < diameter < F64.infinity()) { return none }

    // A count of any length is read, so that `Batch.new` can say that it's too many.
    count = try count_text.trim_prefix("+").bytes.parse_size_clamped()
    Kind { count: try Count.of(count), diameter }
  }
}

// An *orbit* is a cookie and its turned copies. With a symmetry of 6, cookies 0 to 5 are orbit 0,
// cookies 6 to 11 are orbit 1, and so on. If one cookie is left over, it's the last orbit by
// itself, and sits in the center of the tray.
pub type Batch {
  pub readonly symmetry: Symmetry,
  pub readonly kinds: List<Kind>,
  pub readonly cookies: List<Size>,  // Each cookie's position in `kinds`.
}
  // The cookies of an orbit are all of one kind, and only the center's orbit is short.
  claim has_whole_orbits(@cookies, @symmetry)
  claim @cookies.size % @symmetry <= 1

// `uneven_counts` means that dividing each count by the symmetry left more than one cookie over.
pub type Problem = no_cookies | too_many | uneven_counts

pub fn Batch.new(kinds: [Kind], symmetry: Symmetry) -> Batch {
  // An order is refused only if it's empty or too large, or more than one cookie would have to be
  // in the center.
  claim (fails :too_many) == (kinds.sum(kind => kind.count) > 100_000)
  claim fails
    == (kinds.is_empty() or fails :too_many or kinds.sum(kind => kind.count % symmetry) > 1)
  claim if succeeds {
    result.symmetry == symmetry and identical(result.kinds, kinds)
  }

  // There are as many cookies of each kind as were ordered, and no others.
  claim if succeeds { result.cookies.size == kinds.sum(kind => kind.count) }
  claim if succeeds {
    every at, kind in kinds { result.cookies.count(cookie => cookie == at) == kind.count }
  }

  claim if succeeds {
    every cookie in result.cookies { cookie < kinds.size }
  }

  if kinds.is_empty() { fail Problem.no_cookies }
  if kinds.sum(kind => i128(kind.count)) > max_cookies { fail Problem.too_many }

  var cookies = List<Size>(), center: Size? = none
  for at, kind in kinds {
    invariant kinds[..at].sum(done => done.count % symmetry) == if center is none { 0 } else { 1 }
    invariant kinds[..at].sum(done => done.count)
      == cookies.size + if center is none { 0 } else { 1 }
    invariant if center is some(middle) { middle < at }
    invariant every cookie in cookies { cookie < at }
    invariant every done in 0..at {
      cookies.count(cookie => cookie == done) + (if center == done { 1 } else { 0 })
        == kinds[done].count
    }

    invariant cookies.size % symmetry == 0 and has_whole_orbits(cookies, symmetry)

    left_over = kind.count % symmetry
    if left_over > 1 or (left_over == 1 and center is not none) { fail Problem.uneven_counts }
    if left_over == 1 { center = at }
    add_orbits(edit cookies, kind.count / symmetry, at, symmetry)
  }

  if center is some(kind) { cookies.push(kind) }
  Batch { symmetry, kinds, cookies }
}

spec fn has_whole_orbits(cookies: [Size], symmetry: Symmetry) -> Bool {
  every i in 1..cookies.size { i % symmetry == 0 or cookies[i] == cookies[i - 1] }
}

fn add_orbits(edit cookies: List<Size>, count: Size, kind: Size, symmetry: Symmetry) {
  claim cookies == old cookies + List.filled(count * symmetry, kind)
  claim cookies.size % symmetry == (old cookies).size % symmetry

  cookies.grow_by(count * symmetry, kind)
}

pub fn Batch.size(self) -> Size { @cookies.size }

pub fn Batch.kind(self, cookie: Int) -> Kind { @kinds[@cookies[cookie]] }

pub fn Batch.orbit_count(self) -> Size { @size().ceil_div(@symmetry) }

pub fn Batch.orbit_size(self, orbit: Int) -> Int { min(@symmetry, @size() - orbit * @symmetry) }

pub fn Batch.is_center(self, orbit: Int) -> Bool { @orbit_size(orbit) < @symmetry }

// The cookie that takes this one's place when the tray is turned by one step.
pub fn Batch.turned(self, cookie: Int) -> Int {
  require 0 <= cookie < @cookies.size

  // It's a cookie of the same size, and only one in the center is its own copy.
  claim 0 <= result < @cookies.size and @cookies[result] == @cookies[cookie]
  claim (result == cookie)
    == (@symmetry == 1 or cookie >= @cookies.size - @cookies.size % @symmetry)

  orbit = cookie / @symmetry
  orbit * @symmetry + (cookie % @symmetry + 1) % @orbit_size(orbit)
}

// Shares out an area among the cookies, in proportion to the areas of their disks.
pub fn Batch.targets(self, total_area: F64) -> List<F64> {
  claim result.size == @cookies.size

  // Dividing by the widest first keeps the squares from overflowing.
  var widest = 0.0
  for kind in @kinds { widest = max(widest, kind.diameter) }
  disks = @cookies.map(kind => (@kinds[kind].diameter / widest).powi(2))
  scale = total_area / disks.sum()
  disks.map(disk => disk * scale)
}
