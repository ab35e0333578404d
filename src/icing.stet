// How one cookie looks: its dough, a pool of icing, and the rings that are piped on that.
import markup
import ./geometry { Polygon }
import ./rounding { Contour, Cookie }
import ./svg { Pen }
import ./toppings { Topping }

data Colors { icing: Str, edge: Str, piping: Str }

table colors(topping: Topping) -> Colors {
  :vanilla    => Colors { icing: "#fff4dc", edge: "#ecd3a4", piping: "#c98f55" }
  :strawberry => Colors { icing: "#f58fa8", edge: "#dd6a88", piping: "#ffe3ea" }
  :pistachio  => Colors { icing: "#a9c97a", edge: "#84a857", piping: "#eef7d8" }
  :chocolate  => Colors { icing: "#6b3a22", edge: "#4e2713", piping: "#d9a877" }
  :lemon      => Colors { icing: "#fbdc5c", edge: "#e5b832", piping: "#fffbe6" }
  :blueberry  => Colors { icing: "#9a8ad0", edge: "#7767b3", piping: "#e9e3ff" }
}

// These are distances in from the cell's edge, as parts of its depth.
const widest_seam = 0.07
const icing_margin = 0.24
const last_ring_margin = 0.48

fn ring_spacing(rings: Size) -> F64 { (last_ring_margin - icing_margin) / F64(max(rings, 2)) }

fn ring_margin(ring: Int, rings: Size) -> F64 { icing_margin + F64(ring) * ring_spacing(rings) }

pub fn ring_width(rings: Size) -> F64 { 0.3 * ring_spacing(rings) }

// The edge of the icing, with a loop for each piece that it's in.
pub fn pool(cookie: Cookie) -> Contour { cookie.contour(icing_margin * cookie.depth) }

// `seam` is the margin that keeps cookies apart. It's the same for all but the thinnest.
pub fn draw(
  pen: Pen,
  cookie: Cookie,
  icing: Contour,
  topping: Topping,
  rings: Size,
  seam: F64,
) -> Html {
  palette = colors(topping)
  depth = cookie.depth
  edge = cookie.edge(min(seam, widest_seam * depth))
  var layers = List<Html>()
  layers.push("""
    <path d="{pen.contour_path(edge)}" fill="#d9964a"/>
    <path d="{path(pen, cookie, 0.13 * depth)}" fill="#f0c078"/>
    <path d="{pen.contour_path(icing)}" fill="{palette.icing}" stroke="{palette.edge}" stroke-width="{pen.length(0.035 * depth)}"/>

    """)

  for ring in 1..=rings {
    margin = ring_margin(ring, rings) * depth
    layers.push("""
      <path class="ring" d="{path(pen, cookie, margin)}" fill="none" stroke="{palette.piping}" stroke-width="{pen.length(ring_width(rings) * depth)}"/>

      """)
  }

  Html.join(layers)
}

// The parts of the icing that are left free inside the rings.
pub fn free_patches(cookie: Cookie, rings: Size) -> List<Polygon> {
  margin = ring_margin(rings, rings) + 0.03
  loops = cookie.contour(margin * cookie.depth).loops
  loops.map(bends => bends.flat_map(bend => [bend.arrive, bend.leave]))
}

fn path(pen: Pen, cookie: Cookie, margin: F64) -> Text { pen.contour_path(cookie.contour(margin)) }
