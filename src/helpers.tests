import random
import ./baking
import ./batch { Batch, Kind }
import ./geometry { Polygon, direction, point }
import ./label { Place }
import ./tray { Symmetry, Tray }

// Reads an order such as "6x40 12x25".
pub fn kinds(text: Str) -> List<Kind> {
  text.words().map(word => Kind.read(word) else panic("not a kind"))
}

pub fn order(text: Str, symmetry: Symmetry) -> Batch { Batch.new(kinds(text), symmetry) }

// The part of the dough that's in this cookie. It checks `Batch.targets`, so it mustn't call that.
pub fn share(batch: Batch, cookie: Int) -> F64 {
  dough = batch.kinds.sum(kind => F64(kind.count) * kind.diameter * kind.diameter)
  batch.kind(cookie).diameter.powi(2) / dough
}

// With no `place`, the label is in the center.
pub fn labeled(outline: Str, label: Str, place: Str = "", symmetry: Symmetry = 1) -> Tray {
  var tray = Tray.read(outline, symmetry)
  tray.set_label(
    label,
    if place == "" { none } else { Place.read(place) else panic("not a place") },
  )
  tray
}

pub fn area_mm(description: Str, symmetry: Symmetry) -> F64 {
  tray = Tray.read(description, symmetry)
  tray.square_mm(tray.area())
}

pub fn is_near(actual: F64, expected: F64) -> Bool { (actual / expected - 1.0).abs() < 1e-3 }

pub fn shape(corners: [(Int, Int)]) -> Polygon { corners.map(((x, y)) => point(F64(x), F64(y))) }

pub type Corners = Int where 4 <= it <= 14

// A polygon with spikes, notches and necks at random.
pub fn jagged(corners: Corners, edit rng: random.Rng) -> Polygon {
  var polygon: Polygon = []
  for i in 0..corners {
    polygon.push(direction(i, corners) * (0.2 + 0.8 * rng.float()))
  }

  polygon
}

// A tray of bars that hang side by side, so a few cookies on it have long, bent cells.
pub fn icicles(seed: Int) -> Text {
  var rng = random.new(seed), outline = "outline:0,0", x = 0
  for _ in 0..3 + rng.below(5) {
    (width, length) = (5 + 5 * rng.below(6), 10 + 10 * rng.below(12))
    outline.add(" {x},{length} {x + width},{length}")
    x += width
  }

  outline + " {x},0"
}

pub fn count_matches(edges: [(Size, Size)], coloring: [Int]) -> Int {
  edges.count(((a, b)) => coloring[a] == coloring[b])
}

// Counts through every coloring in which the `fixed` nodes keep their colors. It checks the search
// in coloring.stet, so it shares no code with that.
pub fn fewest_matches(edges: [(Size, Size)], fixed: [Size?], colors: Int) -> Int {
  var fewest: Int = edges.size
  for code in 0..colors.pow(fixed.size) {
    coloring =
      List.filled_by(fixed.size, node => fixed[node] else (code / colors.pow(node) % colors))
    fewest = min(fewest, count_matches(edges, coloring))
  }

  fewest
}

pub table Shape | description: Str                          | symmetry: Symmetry {
  disk          | "circle:300"                              | 5
  oval          | "oval:300x120"                            | 2
  square        | "rectangle:200x200"                       | 4
  triangle      | "polygon:3:300"                           | 3
  star          | "star:6:300"                              | 6
  flower        | "flower:8:300"                            | 8
  heart         | "heart:300"                               | 1
  letter_z      | "outline:0,0 4,0 4,4 6,4 6,5 2,5 2,1 0,1" | 2
  letter_u      | "outline:0,0 7,0 7,6 4,6 4,2 3,2 3,6 0,6" | 1
}

pub type Orbits = Int where 1 <= it <= 4
pub type Diameter = Int where 10 <= it <= 60

// A small order of any of the shapes, for generated tests.
pub data Job {
  shape: Shape,
  large: Orbits,
  small: Orbits,
  diameter: Diameter,
  has_center: Bool,
  seed: u16,
}

pub fn Job.tray(self) -> Tray { Tray.read(@shape.description, @shape.symmetry) }

// The large cookies are 60 across.
fn Job.kinds(self) -> Text {
  symmetry = @shape.symmetry
  "{@large * symmetry + Int(@has_center)}x60 {2 * @small * symmetry}x{@diameter}"
}

pub fn Job.batch(self) -> Batch { order(@kinds(), @shape.symmetry) }

pub fn Job.arguments(self, rounds: Size) -> Text {
  "{@kinds()} -t '{@shape.description}' -s {@shape.symmetry} --seed {@seed} --rounds {rounds}"
}

pub fn Job.bake(self, rounds: Size) -> baking.Baked {
  baking.bake(@tray(), @batch(), baking.Settings { seed: @seed, rounds, tolerance: 0.01 })
}
