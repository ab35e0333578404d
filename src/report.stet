// What the designer is told beside the picture. Cells are numbered from 1.
import parallel
import ./baking { Baked }
import ./batch { Batch }
import ./decimals
import ./design { Design }
import ./extent { Extent }
import ./geometry
import ./picture { Picture }
import ./tiling { Border }
import ./toppings { Choice }
import ./tray { Tray }

// The whole report, in the order that it's printed.
pub fn assemble(design: Design, drawn: Picture, tolerance_percent: F64) -> List<Text> {
  claim result.size
    == 2
      + design.baked.misses.size
      + design.choice.matches.size
      + drawn.icing_pieces.count(pieces => pieces > 1)
      + design.baked.tiling.polygons.count(cell => extent.if_thin(cell) is not none)
      + Int(design.tray.label is not none)

  thin = parallel.map(design.baked.tiling.polygons, cell => extent.if_thin(cell))
  areas(design.baked, design.tray, design.batch, tolerance_percent)
    + matches(design.choice, design.baked.tiling.borders, design.tray)
    + shapes(drawn.icing_pieces, thin, design.tray)
    + label(design.tray)
}

fn areas(baked: Baked, tray: Tray, batch: Batch, tolerance_percent: F64) -> List<Text> {
  // After the heading there's a line for each miss, and nothing else.
  claim result.size == 1 + baked.misses.size
  claim every i, cookie in baked.misses {
    result[1 + i] == miss_line(cookie, baked, tray, batch, tolerance_percent)
  }

  cells = baked.areas.size.with_noun("cell", "cells")
  heading: Text = if baked.misses.is_empty() {
    "{cells}, all within {tolerance_percent}% of their areas"
  } else {
    "{cells}, with {baked.misses.size} over {tolerance_percent}% from their areas:"
  }

  var lines: List<Text> = [heading]
  for cookie in baked.misses {
    lines.push(miss_line(cookie, baked, tray, batch, tolerance_percent))
  }

  lines
}

fn miss_line(cookie: Int, baked: Baked, tray: Tray, batch: Batch, tolerance_percent: F64) -> Text {
  area = tray.square_mm(baked.areas[cookie])
  target = tray.square_mm(baked.targets[cookie])
  error = 100.0 * (baked.areas[cookie] / baked.targets[cookie] - 1.0)

  // Neither a tight tolerance nor a small cookie may make a miss look like none.
  percent = error.abs().to_fixed(2 + decimals.places(tolerance_percent, 0, 14))
  places = decimals.places((area - target).abs() / 10.0, 1, 100)
  how_far = "{percent}% too {if error > 0.0 { "large" } else { "small" }}"
  "  cell {cookie + 1} (size {batch.kind(cookie).diameter}) is {how_far}: {area.to_fixed(places)} mm², not {target.to_fixed(places)}"
}

fn matches(choice: Choice, borders: [Border], tray: Tray) -> List<Text> {
  // After the heading there's a line for each match, and nothing else.
  claim result.size == 1 + choice.matches.size
  claim every i, pair in choice.matches {
    result[1 + i] == match_line(pair, choice, lengths_mm(borders, tray))
  }

  if choice.matches.is_empty() { return ["no neighbors have the same topping"] }

  pairs = choice.matches.size.with_noun("pair of neighbors has", "pairs of neighbors have")
  verdict = if choice.is_fewest {
    "which is unavoidable"
  } else {
    "and the search found no choice with fewer"
  }

  var lines: List<Text> = ["{pairs} the same topping, {verdict}:"]
  lengths = lengths_mm(borders, tray)
  for pair in choice.matches { lines.push(match_line(pair, choice, lengths)) }
  lines
}

fn lengths_mm(borders: [Border], tray: Tray) -> Map<(Size, Size), F64> {
  Map.of(borders, border => ((border.a, border.b), border.length * tray.radius_mm))
}

// Four cells that seem to meet at a corner may have a hairline edge there, so this gives its
// length.
fn match_line(pair: (Size, Size), choice: Choice, lengths: Map<(Size, Size), F64>) -> Text {
  (a, b) = pair
  length = lengths.get(pair) else panic("a match is on a border")
  shown = if length < 0.01 { "under 0.01" } else { length.to_fixed(2) }
  "  cells {a + 1} and {b + 1} are both {choice.toppings[a].name}, along {shown} mm"
}

// The cookies that are misshapen. Each list has an item for each cookie.
fn shapes(icing_pieces: [Size], thin: [Extent?], tray: Tray) -> List<Text> {
  require icing_pieces.size == thin.size
  claim result.size
    == icing_pieces.count(pieces => pieces > 1) + thin.count(cell => cell is not none)

  var lines = List<Text>()
  for cookie, pieces in icing_pieces {
    if pieces > 1 {
      lines.push("cell {cookie + 1} has its icing in {pieces} pieces")
    }

    if thin[cookie] is some(cell) {
      (length, width) = (figure_mm(cell.length, tray), figure_mm(cell.width, tray))
      lines.push("cell {cookie + 1} is thin: {length} mm long and {width} mm wide")
    }
  }

  lines
}

// A cell that's just 0.1 mm wide may be measured as a hair less.
fn figure_mm(radii: F64, tray: Tray) -> Text {
  mm = radii * tray.radius_mm
  if mm < 0.1 * (1.0 - 2.0 * extent.accuracy) { "under 0.1" } else { mm.to_fixed(1) }
}

// There's no line unless there's a label.
fn label(tray: Tray) -> List<Text> {
  corners = tray.label else return []
  percent = 100.0 * geometry.area(corners) / geometry.area(tray.outline)
  ["the label takes {percent.to_fixed(1)}% of the tray"]
}
