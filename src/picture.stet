// Draws the tray as SVG.
import markup
import ./geometry { Bounds, Point }
import ./tiling { Tiling }
import ./toppings { Topping }
import ./tray { Tray }

// The picture's own units, per tray radius. Its width and height give the size in millimeters.
const scale = 1000.0

// The width of the tray's lip, which lies outside its outline.
const lip = 0.03

pub fn draw(tray: Tray, tiling: Tiling, toppings: [Topping]) -> Text {
  cookies = List.filled_by(toppings.size, i => draw_cookie(tiling.polygons[i], toppings[i]))
  page = Bounds.of(tray.outline).grown(2.0 * lip)
  size = page.high - page.low
  size_mm = size * tray.radius_mm
  svg: Html = """
    <svg xmlns="http://www.w3.org/2000/svg" width="{size_mm.x.to_fixed(3)}mm" height="{size_mm.y.to_fixed(3)}mm" viewBox="{pair(page.low)} {pair(size)}" stroke-linejoin="round" stroke-linecap="round">
    {draw_tray(tray)}{cookies}{draw_guides(tiling)}</svg>

    """
  svg.xml()
}

fn draw_tray(tray: Tray) -> Html {
  outline = polygon_path(tray.outline)
  """
    <path d="{outline}" fill="none" stroke="#b87948" stroke-width="{length(2.0 * lip)}"/>
    <path id="tray" d="{outline}" fill="#4a2c1c" stroke="#4a2c1c" stroke-width="{length(0.8 * lip)}"/>

    """
}

table icing_color(topping: Topping) -> Str {
  :vanilla    => "#fff4dc"
  :strawberry => "#f58fa8"
  :pistachio  => "#a9c97a"
  :chocolate  => "#6b3a22"
  :lemon      => "#fbdc5c"
  :blueberry  => "#9a8ad0"
}

fn draw_cookie(polygon: [Point], topping: Topping) -> Html {
  """
    <path class="{topping.name}" d="{polygon_path(polygon)}" fill="{icing_color(topping)}"/>

    """
}

// The cells as they were before rounding, with the numbers that the report uses.
fn draw_guides(tiling: Tiling) -> Html {
  var guides = List<Html>()
  for cookie, polygon in tiling.polygons {
    width = geometry.area(polygon).sqrt()
    middle = geometry.centroid(polygon)
    guides.push("""
      <path id="cell-{cookie + 1}" d="{polygon_path(polygon)}" fill="none" stroke="#00b4ff" stroke-width="{length(width / 60.0)}"/>
      <text x="{length(middle.x)}" y="{length(middle.y)}" font-size="{length(width / 3.0)}" stroke="#fff" stroke-width="{length(width / 16.0)}">{cookie + 1}</text>

      """)
  }

  """
    <g id="guides" font-family="sans-serif" text-anchor="middle" dominant-baseline="central" paint-order="stroke">
    {guides}</g>

    """
}

fn length(radii: F64) -> Text { (radii * scale).to_fixed(2) }

fn pair(p: Point) -> Text { "{length(p.x)} {length(p.y)}" }

fn polygon_path(polygon: [Point]) -> Text { "M{polygon.map(corner => pair(corner)).join("L")}Z" }
