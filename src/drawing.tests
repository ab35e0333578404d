// Reads a picture back from its SVG, in millimeters, as a viewer would show it. It shares no code
// with the modules that write the SVG.
import math { tau }
import ./geometry { Bounds, Point, Polygon, point }

// A path, with its arcs cut into short lines.
pub data Layer { loops: List<Polygon>, fill: Text, stroke: Text, stroke_width: F64, is_ring: Bool }

// A piece of garnish, and the circle that it fits in.
pub data Piece { shape: Text, center: Point, radius: F64 }

// The layers are in the order that they're painted.
pub data DrawnCookie { topping: Text, layers: List<Layer> = [], garnish: List<Piece> = [] }

pub data Drawing {
  page: Bounds,
  grain: F64,  // The SVG's numbers are rounded to this.
  tray: Polygon = [],
  label: Polygon = [],
  cells: List<Polygon> = [],          // These are only there with --guides.
  numbers: List<(Text, Point)> = [],  // And so are these.
  cookies: List<DrawnCookie> = [],
}

pub fn Drawing.read(svg: Str) -> Drawing {
  lines = svg.lines()
  expect attribute(lines[0], "xmlns") == "http://www.w3.org/2000/svg" and lines.last() == "</svg>"
  [left, top, width, height] = numbers(attribute(lines[0], "viewBox")) else panic("not a viewBox")
  unit = millimeters(attribute(lines[0], "width")) / width
  expect (millimeters(attribute(lines[0], "height")) / height / unit - 1.0).abs() < 1e-3

  page = Bounds { low: point(left, top) * unit, high: point(left + width, top + height) * unit }
  (_, some(decimals)) = attribute(lines[0], "viewBox").cut_last('.') else panic("no decimals")
  var drawing = Drawing { page, grain: (0.1).powi(decimals.size) * unit }
  for at, line in lines {
    expect line.starts_with("<use ") or not line.contains("transform")
    if line.starts_with(`<g id="cookie-`) {
      expect attribute(line, "id") == "cookie-{drawing.cookies.size + 1}"
      drawing.cookies.push(read_cookie(lines[at..], unit))
    } else if line.starts_with(`<path id="tray"`) {
      expect drawing.cookies.is_empty()  // The tray would hide any that were painted before it.
      drawing.tray = read_polygon(line, unit)
    } else if line.starts_with(`<path id="label"`) {
      expect drawing.label.is_empty() and not drawing.tray.is_empty()
      expect attribute(line, "fill") == "#fff8e7" and attribute(line, "stroke") == ""
      drawing.label = read_polygon(line, unit)
    } else if line.starts_with(`<path id="cell-`) {
      expect attribute(line, "id") == "cell-{drawing.cells.size + 1}"
      drawing.cells.push(read_polygon(line, unit))
    } else if line.starts_with("<text ") {
      (_, some(digits)) = line.trim_suffix("</text>").cut('>') else panic("not a cell's number")
      place = point(number(attribute(line, "x")), number(attribute(line, "y")))
      drawing.numbers.push((digits, place * unit))
    }
  }

  shapes = Set.of(drawing.cookies.flat_map(cookie => cookie.garnish.map(piece => piece.shape)))
  expect shapes.all(shape => svg.contains(" id=\"{shape.trim_prefix("#")}\""))
  drawing
}

pub fn Drawing.cells_at(self, p: Point) -> List<Int> {
  List.filled_by(@cells.size, cell => cell).filter(cell => geometry.contains(@cells[cell], p))
}

// How much edge two cells share, which is 0 if they only touch at a corner.
pub fn Drawing.border_length(self, a: Int, b: Int) -> F64 {
  var length = 0.0
  for i, from in @cells[a] {
    to = geometry.next_corner(@cells[a], i)
    ends_and_middle = [from, from.mix(to, 0.5), to]
    if ends_and_middle.all(p => geometry.distance_to_edge(@cells[b], p) < 0.01 * @grain) {
      length += geometry.distance(from, to)
    }
  }

  length
}

// A cookie is painted as its dough, a paler top on that, its icing, and then its rings.
pub fn DrawnCookie.dough(self) -> Layer { @layers[0] }

pub fn DrawnCookie.icing(self) -> Layer { @layers[2] }

// The color of the last layer that's filled, which is the one that shows in the middle.
pub fn DrawnCookie.color(self) -> Text {
  (@layers.last_where(layer => layer.fill != "none") else panic("nothing is filled")).fill
}

pub fn Layer.area(self) -> F64 { @loops.sum(corners => geometry.area(corners)) }

// Its corners, and points along the lines between them.
pub fn Layer.samples(self) -> List<Point> {
  var samples = List<Point>()
  for corners in @loops {
    for i, corner in corners {
      next = geometry.next_corner(corners, i)
      samples.extend([corner, corner.mix(next, 0.33), corner.mix(next, 0.67)])
    }
  }

  samples
}

// Whether all that's within `radius` of `center` is inside the polygon.
pub fn holds_disk(polygon: [Point], center: Point, radius: F64) -> Bool {
  geometry.contains(polygon, center) and geometry.distance_to_edge(polygon, center) > radius
}

// The diameter of the largest disk in the polygon, or up to `blur` less. Each square that might
// hold the center of a larger one is quartered.
pub fn width_by_search(polygon: [Point], blur: F64) -> F64 {
  bounds = Bounds.of(polygon)
  var centers: List<Point> = [bounds.at(0.5, 0.5)]
  var side = (bounds.high - bounds.low).max_abs_component(), radius = 0.0
  while side > blur / 1.5 {
    side /= 2.0
    steps = [point(-0.5, -0.5), point(0.5, -0.5), point(-0.5, 0.5), point(0.5, 0.5)]
    for center in replace(edit centers, []) {
      for step in steps {
        p = center + step * side
        gap = geometry.distance_to_edge(polygon, p)
        depth = if geometry.contains(polygon, p) { gap } else { -gap }
        radius = max(radius, depth)
        if depth + 0.75 * side > radius { centers.push(p) }
      }
    }
  }

  2.0 * radius
}

// Reads the group that starts on the first line.
fn read_cookie(lines: [Str], unit: F64) -> DrawnCookie {
  var cookie = DrawnCookie { topping: attribute(lines[0], "class") }
  for line in lines[1..lines.find("</g>") else panic("a group isn't closed")] {
    if line.starts_with("<use ") {
      cookie.garnish.push(read_piece(line, unit))
    } else {
      cookie.layers.push(read_layer(line, unit))
    }
  }

  cookie
}

fn read_piece(tag: Str, unit: F64) -> Piece {
  ["translate", place, " rotate", _, " scale", scale, ""] =
    attribute(tag, "transform").replace(")", "(").split('(').list() else panic("not a placing")
  [x, y] = numbers(place) else panic("not a point")
  Piece {
    shape: attribute(tag, "href"),
    center: point(x, y) * unit,
    radius: 100.0 * number(scale) * unit,
  }
}

fn read_layer(tag: Str, unit: F64) -> Layer {
  width = attribute(tag, "stroke-width")
  Layer {
    loops: read_path(attribute(tag, "d")).map(corners => corners.map(p => p * unit)),
    fill: attribute(tag, "fill"),
    stroke: attribute(tag, "stroke"),
    stroke_width: if width == "" { 0.0 } else { number(width) * unit },
    is_ring: attribute(tag, "class") == "ring",
  }
}

fn read_polygon(tag: Str, unit: F64) -> Polygon {
  [polygon] = read_layer(tag, unit).loops else panic("not one loop")
  polygon
}

fn read_path(path: Str) -> List<Polygon> {
  var commands = copy path
  for letter in ["L", "A", "Z"] { commands = commands.replace(letter, ";{letter}") }

  var loops = List<Polygon>(), corners = List<Point>()
  for command in commands.replace("ZM", "Z;M").split(';') {
    expect command.starts_with("M") == corners.is_empty()
    match (command.first_bytes(1), numbers(command[1..])[..]) {
      ("M" | "L", [x, y]) => corners.push(point(x, y))
      ("A", [radius, radius_down, _, is_large, is_clockwise, x, y]) if radius == radius_down => {
        from = corners[corners.size - 1]
        corners.append(arc(from, point(x, y), radius, is_large == 1.0, is_clockwise == 1.0))
      }
      ("Z", []) => loops.push(replace(edit corners, []))
      else => panic("not a path")
    }
  }

  expect corners.is_empty()
  loops
}

// The points along an arc after `from`, by the SVG standard's rules for its two flags.
fn arc(from: Point, to: Point, radius: F64, is_large: Bool, is_clockwise: Bool) -> List<Point> {
  if radius == 0.0 { return [to] }
  half = (to - from) * 0.5
  rise = max(radius * radius - half.length_squared(), 0.0).sqrt()
  side = if is_large == is_clockwise { -1.0 } else { 1.0 }
  center = from + half + point(-half.y, half.x).normalize_or_zero() * (side * rise)

  short_way = 2.0 * half.length().atan2(rise)
  sweep = if is_large { tau - short_way } else { short_way }
  steps = (sweep / 0.1).ceil().to_int_clamped(1, 63)
  List.filled_by(steps, step => {
    angle = (if is_clockwise { sweep } else { -sweep }) * F64(step + 1) / F64(steps)
    center + (from - center).rotate(point(angle.cos(), angle.sin()))
  })
}

test "an arc's flags choose among the four ways between two points" {
  (flags, area) = each(("0 1", 28.54), ("0 0", -28.54), ("1 1", 285.62), ("1 0", -285.62))
  [polygon] = read_path("M10 0A10 10 0 {flags} 0 10Z") else panic("not one loop")
  expect (geometry.area(polygon) / area - 1.0).abs() < 0.01
}

// This is empty if the tag doesn't have the attribute.
fn attribute(tag: Str, name: Str) -> Text {
  (_, some(rest)) = tag.cut_text(" {name}=\"") else return ""
  rest.cut('"').0
}

pub fn number(text: Str) -> F64 {
  value = text.to_float() else panic("not a number")
  expect value.abs() < F64.infinity()
  value
}

fn numbers(text: Str) -> List<F64> { text.words().map(word => number(word)) }

fn millimeters(text: Str) -> F64 { number(text.strip_suffix("mm") else panic("not in mm")) }
