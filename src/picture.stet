// Draws the tray as SVG.
import markup
import parallel
import ./garnish
import ./geometry { Bounds, Point }
import ./icing
import ./rounding { Cookie, Roundness }
import ./svg { Pen }
import ./tiling { Tiling }
import ./toppings { Topping }
import ./tray { Tray }

// The width of the tray's lip, which lies outside its outline.
const lip = 0.03

// `tolerance` is the part of its area by which a cell may be off.
pub data Style { roundness: Roundness, rings: Size, has_guides: Bool, tolerance: F64 }

// `icing_pieces` says how many pieces each cookie's icing is drawn in.
pub data Picture { svg: Text, icing_pieces: List<Size> }

pub fn draw(tray: Tray, tiling: Tiling, toppings: [Topping], style: Style) -> Picture {
  pen = pen_for(tray, tiling, style)
  usual_width = (tray.area() / F64(toppings.size)).sqrt()
  cookies = parallel.filled_by(toppings.size, i => Cookie.new(tiling.polygons[i], style.roundness))
  pools = parallel.map(cookies, cookie => icing.pool(cookie))
  groups = parallel.filled_by(cookies.size, i => {
    cookie = cookies[i]
    var layers = icing.draw(pen, cookie, pools[i], toppings[i], style.rings, 0.02 * usual_width)

    // A large cookie gets more pieces of garnish, and only somewhat larger ones.
    radius =
      (0.1 * (usual_width * cookie.depth).sqrt()).clamp(0.08 * cookie.depth, 0.3 * cookie.depth)
    facing = geometry.direction(i % tray.symmetry, tray.symmetry)
    patches = icing.free_patches(cookie, style.rings)
    layers.add(garnish.draw(pen, cookie, toppings[i], patches, radius, facing, i / tray.symmetry))

    group(i, toppings[i], layers)
  })

  guides: Html = if style.has_guides { draw_guides(pen, cookies) } else { "" }

  page = Bounds.of(tray.outline).grown(2.0 * lip)
  size = page.high - page.low
  (width, height) =
    (pen.millimeters(size.x, tray.radius_mm), pen.millimeters(size.y, tray.radius_mm))
  document: Html = """
    <svg xmlns="http://www.w3.org/2000/svg" width="{width}" height="{height}" viewBox="{pen.pair(page.low)} {pen.pair(size)}" stroke-linejoin="round" stroke-linecap="round">
    {garnish.shapes}{draw_tray(pen, tray)}{draw_label(pen, tray)}{groups}{guides}</svg>

    """
  Picture { svg: document.xml(), icing_pieces: pools.map(pool => pool.loops.size) }
}

// This pen can't move an area by a tenth of the tolerance, or an edge by a tenth of a ring's width.
// The label is drawn as finely as a cell.
fn pen_for(tray: Tray, tiling: Tiling, style: Style) -> Pen {
  var thinnest = tray.label.map(label => geometry.area_over_perimeter(label)) else F64.infinity()
  for cell in tiling.polygons { thinnest = min(thinnest, geometry.area_over_perimeter(cell)) }
  Pen.new(thinnest * min(style.tolerance, icing.ring_width(style.rings)) / 10.0)
}

fn group(cookie: Int, topping: Topping, layers: Html) -> Html {
  """
    <g id="cookie-{cookie + 1}" class="{topping.name}">
    {layers}</g>

    """
}

fn draw_tray(pen: Pen, tray: Tray) -> Html {
  outline = pen.polygon_path(tray.outline)
  """
    <path d="{outline}" fill="none" stroke="#b87948" stroke-width="{pen.length(2.0 * lip)}"/>
    <path id="tray" d="{outline}" fill="#4a2c1c" stroke="#4a2c1c" stroke-width="{pen.length(0.8 * lip)}"/>

    """
}

fn draw_label(pen: Pen, tray: Tray) -> Html {
  label = tray.label else return ""
  """
    <path id="label" d="{pen.polygon_path(label)}" fill="#fff8e7"/>

    """
}

// The cells as they were before rounding, with the numbers that the report uses.
fn draw_guides(pen: Pen, cookies: [Cookie]) -> Html {
  var guides = List<Html>()
  for i, cookie in cookies {
    width = geometry.area(cookie.cell).sqrt()
    middle = number_place(cookie)
    guides.push("""
      <path id="cell-{i + 1}" d="{pen.polygon_path(cookie.cell)}" fill="none" stroke="#00b4ff" stroke-width="{pen.length(width / 60.0)}"/>
      <text x="{pen.length(middle.x)}" y="{pen.length(middle.y)}" font-size="{pen.length(width / 3.0)}" stroke="#fff" stroke-width="{pen.length(width / 16.0)}">{i + 1}</text>

      """)
  }

  """
    <g id="guides" font-family="sans-serif" text-anchor="middle" dominant-baseline="central" paint-order="stroke">
    {guides}</g>

    """
}

// The center of mass of a bent cell may be near its edge, or off it altogether.
fn number_place(cookie: Cookie) -> Point {
  center = geometry.centroid(cookie.cell)
  is_deep = geometry.distance_to_edge(cookie.cell, center) > cookie.depth / 2.0
  if is_deep and geometry.contains(cookie.cell, center) { center } else { cookie.deep_point() }
}
