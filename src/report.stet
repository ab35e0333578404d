// What the designer is told beside the picture. Cells are numbered from 1.
import ./baking { Baked }
import ./batch { Batch }
import ./tiling { Border }
import ./toppings { Choice }
import ./tray { Tray }

pub fn areas(baked: Baked, tray: Tray, batch: Batch, tolerance_percent: F64) -> List<Text> {
  cells = baked.areas.size.with_noun("cell", "cells")
  if baked.misses.is_empty() {
    return ["{cells}, all within {tolerance_percent}% of their areas"]
  }

  var lines: List<Text> = [
    "{cells}, with {baked.misses.size} over {tolerance_percent}% from their areas:",
  ]
  for cookie in baked.misses {
    area = tray.square_mm(baked.areas[cookie])
    target = tray.square_mm(baked.targets[cookie])
    error = 100.0 * (baked.areas[cookie] / baked.targets[cookie] - 1.0)
    how_far = "{error.abs().to_fixed(places(tolerance_percent))}% too {if error > 0.0 { "large" } else { "small" }}"
    lines.push(
      "  cell {cookie + 1} (size {batch.kind(cookie).diameter}) is {how_far}: {area.to_fixed(1)} mm², not {target.to_fixed(1)}"
    )
  }

  lines
}

// Enough decimal places that a miss of a tight tolerance isn't printed as 0.
fn places(tolerance_percent: F64) -> Int {
  (2.0 - tolerance_percent.log10().floor()).to_int_clamped(2, 16)
}

pub fn matches(choice: Choice, borders: [Border], tray: Tray) -> List<Text> {
  if choice.matches.is_empty() { return ["no neighbors have the same topping"] }

  pairs = choice.matches.size.with_noun("pair of neighbors has", "pairs of neighbors have")
  verdict = if choice.is_fewest {
    "which is unavoidable"
  } else {
    "and the search found no choice with fewer"
  }

  var lines: List<Text> = ["{pairs} the same topping, {verdict}:"]

  // Four cells that seem to meet at a corner may have a hairline edge there, so give its length.
  lengths = Map.of(borders, border => ((border.a, border.b), border.length * tray.radius_mm))
  for (a, b) in choice.matches {
    length = lengths.get((a, b)) else panic("a match is on a border")
    shown = if length < 0.01 { "under 0.01" } else { length.to_fixed(2) }
    lines.push("  cells {a + 1} and {b + 1} are both {choice.toppings[a].name}, along {shown} mm")
  }

  lines
}
