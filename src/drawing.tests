// Reads a picture back from its SVG, in millimeters, as a viewer would show it. It shares no code
// with the modules that write the SVG.
import ./geometry { Bounds, Point, Polygon, point }

pub data Drawing {
  page: Bounds,
  grain: F64,  // The SVG's numbers are rounded to this, which is a tenth of its own unit.
  tray: Polygon = [],
  cells: List<Polygon> = [],  // These are only there with --guides.
}

pub fn Drawing.read(svg: Str) -> Drawing {
  lines = svg.lines()
  [left, top, width, height] = numbers(attribute(lines[0], "viewBox")) else panic("not a viewBox")
  unit = millimeters(attribute(lines[0], "width")) / width
  expect (millimeters(attribute(lines[0], "height")) / height / unit - 1.0).abs() < 1e-3

  page = Bounds { low: point(left, top) * unit, high: point(left + width, top + height) * unit }
  var drawing = Drawing { page, grain: 0.1 * unit }
  for line in lines {
    if line.starts_with(`<path id="tray"`) {
      drawing.tray = read_polygon(line, unit)
    } else if line.starts_with(`<path id="cell-`) {
      expect attribute(line, "id") == "cell-{drawing.cells.size + 1}"
      drawing.cells.push(read_polygon(line, unit))
    }
  }

  drawing
}

pub fn Drawing.cells_at(self, p: Point) -> List<Int> {
  List.filled_by(@cells.size, cell => cell).filter(cell => geometry.contains(@cells[cell], p))
}

fn read_polygon(tag: Str, unit: F64) -> Polygon {
  attribute(tag, "d").trim_prefix("M").trim_suffix("Z").split('L').map(corner => {
    [x, y] = numbers(corner) else panic("not a corner")
    point(x, y) * unit
  })
}

// This is empty if the tag doesn't have the attribute.
fn attribute(tag: Str, name: Str) -> Text {
  (_, some(rest)) = tag.cut_text(" {name}=\"") else return ""
  rest.cut('"').0
}

fn number(text: Str) -> F64 {
  value = text.to_float() else panic("not a number")
  expect value.abs() < F64.infinity()
  value
}

fn numbers(text: Str) -> List<F64> { text.words().map(word => number(word)) }

fn millimeters(text: Str) -> F64 { number(text.strip_suffix("mm") else panic("not in mm")) }
