// The chips, sprinkles and nuts in the middle of a cookie, which tell toppings apart without color.
import markup
import math { tau }
import random
import ./geometry { Point, Polygon, direction, distance }
import ./rounding { Cookie }
import ./svg { Pen }
import ./toppings { Topping }

// How many random places are tried on each cookie.
const tries = 400

// Each shape fits in a circle of radius 100.
pub const shapes: Html = """
  <defs>
  <g id="chip"><path d="M-70 -45Q-15 -105 50 -65Q105 -15 65 50Q15 100 -50 65Q-105 20 -70 -45Z" fill="#54301c"/><path d="M-42 -25Q-20 -52 15 -48" fill="none" stroke="#94613f" stroke-width="16"/></g>
  <path id="white-sprinkle" d="M-70 0H70" stroke="#fff" stroke-width="54"/>
  <path id="red-sprinkle" d="M-70 0H70" stroke="#c81e45" stroke-width="54"/>
  <path id="blue-sprinkle" d="M-70 0H70" stroke="#62cbe0" stroke-width="54"/>
  <g id="nut"><path d="M-78 -25L10 -78L80 -5L25 72L-55 50Z" fill="#4f7d32" stroke="#4f7d32" stroke-width="20"/><path d="M-50 -15L8 -48L45 -5L-5 22Z" fill="#e2eaa0"/></g>
  <g id="almond"><path d="M98 0C40 -75 -92 -75 -92 0C-92 75 40 75 98 0Z" fill="#f7e2bd"/><path d="M-50 0H45" stroke="#cf9c62" stroke-width="12"/></g>
  <path id="zest" d="M-68 35C-70 -70 70 -80 62 5C55 60 -10 55 -5 12" fill="none" stroke="#e8821e" stroke-width="30"/>
  <g id="berry"><circle r="88" fill="#35306e"/><path d="M20 -32L27 -10L50 -10L31 4L39 26L20 12L1 26L9 4L-10 -10L13 -10Z" fill="#b3aae6"/></g>
  </defs>

  """

fn shape_name(topping: Topping, piece: Int) -> Literal {
  match topping {
    :vanilla => "chip"
    :strawberry if piece % 3 == 0 => "white-sprinkle"
    :strawberry if piece % 3 == 1 => "red-sprinkle"
    :strawberry => "blue-sprinkle"
    :pistachio => "nut"
    :chocolate => "almond"
    :lemon => "zest"
    :blueberry => "berry"
  }
}

// Returns places for pieces of this radius, which stay inside `patch` and clear of each other.
// `facing` turns the random choices, so that the turned copies of a cookie come out alike.
fn places(patch: [Point], radius: F64, facing: Point, edit rng: random.Rng) -> List<Point> {
  middle = geometry.centroid(patch)
  var reach = 0.0
  for corner in patch { reach = max(reach, distance(corner, middle)) }

  // The tries move outward, which packs the pieces more evenly.
  var found = List<Point>()
  for i in 1..=tries {
    heading = direction(rng.below(360), 360).rotate(facing)
    p = middle + heading * (reach * F64(i) / F64(tries))
    if found.all(other => distance(p, other) > 2.1 * radius)
        and geometry.contains(patch, p)
        and geometry.distance_to_edge(patch, p) > radius {
      found.push(p)
    }
  }

  found
}

// Strews pieces over the patches of the cookie that are free.
pub fn draw(
  pen: Pen,
  cookie: Cookie,
  topping: Topping,
  patches: [Polygon],
  radius: F64,
  facing: Point,
  seed: Int,
) -> Html {
  var pieces = List<Html>()
  for patch in patches {
    var rng = random.new(seed)
    for piece, p in places(patch, radius, facing, edit rng) {
      pieces.push(draw_piece(pen, shape_name(topping, piece), p, radius, facing, rng.float()))
    }
  }

  // Every try may miss a long, thin patch, but there's always room where the cookie is deepest.
  if pieces.is_empty() {
    return draw_piece(pen, shape_name(topping, 0), cookie.deep_point(), radius, facing, 0.0)
  }

  Html.join(pieces)
}

// `twist` is the part of a full turn by which the piece is turned from `facing`.
fn draw_piece(pen: Pen, shape: Literal, p: Point, radius: F64, facing: Point, twist: F64) -> Html {
  degrees = (facing.y.atan2(facing.x) / tau + twist) * 360.0
  """
    <use href="#{shape}" transform="translate({pen.pair(p)}) rotate({degrees.to_fixed(0)}) scale({pen.hundredth(radius)})"/>

    """
}

test "pieces stay on the patch, and turn with it" (seed: u32) {
  patch = [geometry.point(1.0, 0.0), geometry.point(5.0, 1.0), geometry.point(2.0, 4.0)]
  turn = direction(1, 5)
  var rng = random.new(seed), same_rng = random.new(seed)
  found = places(patch, 0.3, direction(0, 5), edit rng)
  expect found.size >= 3
  expect found.all(p => geometry.contains(patch, p) and geometry.distance_to_edge(patch, p) > 0.3)

  turned = places(patch.map(p => p.rotate(turn)), 0.3, turn, edit same_rng)
  expect turned.size == found.size
  for i, p in found { expect distance(p.rotate(turn), turned[i]) < 1e-9 }
}

test "every shape that's used is defined" {
  expect shapes.text().contains("id=\"{shape_name(each(Topping.all), each(0..3))}\"")
}
