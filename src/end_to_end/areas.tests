// Each cell gets its share of the area, or else is listed as a miss.
import server/scenarios { run_command }
import /src/geometry { Bounds }
import /src/helpers { Job }
import /src/main { with_tool }
import ./support/checks { expect_cookies_in_their_cells }
import ./support/reading { listed_misses }
import ./support/running { designed }
import ./support/samples { FewRings }

table Tolerance | percent: F64 {
  tight         | 0.2
  usual         | 1.0
  loose         | 7.5
  lax           | 40.0
}

type Zeros = Int where 0 <= it <= 5

test "cells that miss their areas are listed" with scenarios {
  with_tool(() => {
    result = run_command("1x20 2x10 -s 2 -t rectangle:60x10 --rounds 0")
    expect result.exit_code == 0
    expect result.stderr.lines()[..4] == [
      "3 cells, with 3 over 1% from their areas:",
      "  cell 1 (size 10) is 53.94% too large: 153.9 mm², not 100.0",
      "  cell 2 (size 10) is 53.94% too large: 153.9 mm², not 100.0",
      "  cell 3 (size 20) is 26.97% too small: 292.1 mm², not 400.0",
    ]
  })
}

test "the report lists just the drawn cells that are beyond the tolerance" (
  job: Job,
  tolerance: Tolerance,
  is_adjusted: Bool,
) with scenarios {
  set_time_limit(120s)
  (batch, limit) = (job.batch(), tolerance.percent)
  with_tool(() => {
    (drawn, lines) = designed("{job.arguments(Size(Int(is_adjusted)))} --tolerance {limit}")
    misses = listed_misses(lines)
    expect misses.all(miss => miss.cell < drawn.cells.size)
    expect lines[0]
      == if misses.is_empty() {
        "{drawn.cells.size} cells, all within {limit}% of their areas"
      } else {
        "{drawn.cells.size} cells, with {misses.size} over {limit}% from their areas:"
      }

    for cell, polygon in drawn.cells {
      (area, diameter) = (geometry.area(polygon), batch.kind(cell).diameter)
      target = geometry.area(drawn.tray) * helpers.share(batch, cell)
      percent = 100.0 * (area / target - 1.0)

      // How far rounding the SVG's numbers and the page's width could move the area.
      blur = geometry.perimeter(polygon) * drawn.grain + 2e-4 * max(area, target)
      blur_percent = 100.0 * blur / target
      match misses.filter(miss => miss.cell == cell) {
        [] => expect percent.abs() < limit + blur_percent
        [miss] => {
          expect percent.abs() > limit - blur_percent and miss.diameter == diameter
          expect (miss.percent - percent).abs() < 0.005 + blur_percent
          expect max((miss.area - area).abs(), (miss.target - target).abs()) < 0.05 + blur

          // The two areas show the miss, whatever their size.
          gap = target * miss.percent / 100.0
          expect ((miss.area - miss.target) / gap - 1.0).abs() < 0.11
        }
        else => panic("a miss is listed twice")
      }
    }
  })
}

// The search keeps the start with the fewest misses. In the closest here, the two small cells are
// 54% too large, and the other is 27% too small.
test "the tolerance decides which cells are listed" with scenarios {
  (percent, cells) = each((20, 3), (50, 2), (85, 0))
  with_tool(() => {
    (_, lines) = designed("1x20 2x10 -s 2 -t rectangle:60x10 --rounds 0 --tolerance {percent}")
    expect listed_misses(lines).size == cells
  })
}

// No start fits this letter H. One gets within 1.4%, and a rounder one is 42% off.
test "a rounder arrangement isn't kept over one that's closer to the areas" with scenarios {
  letter_h = "outline:0,0 1,0 1,2 3,2 3,0 4,0 4,5 3,5 3,3 1,3 1,5 0,5"
  with_tool(() => {
    (_, lines) = designed("3x40 -t '{letter_h}'")
    expect listed_misses(lines).all(miss => miss.percent.abs() < 1.5)
  })
}

test "a miss is printed more finely than a tight tolerance" with scenarios {
  with_tool(() => {
    (_, lines) = designed("1x20 2x10 -s 2 -t rectangle:60x10 --rounds 0 --tolerance 0.001")
    expect lines[1].cut('%').0.cut('.').1?.size == 5
  })
}

test "a miss's area can be told from its target on a small tray" with scenarios {
  with_tool(() => {
    (_, lines) = designed("1x20 2x10 -s 2 -t rectangle:0.6x0.1 --rounds 0")
    expect lines[1] == "  cell 1 (size 10) is 53.94% too large: 0.0154 mm², not 0.0100"
  })
}

test "the drawn cells meet a tight tolerance" with scenarios {
  with_tool(() => {
    (drawn, lines) = designed("3x60 6x30 -t rectangle:180x100 --rounds 4 --tolerance 0.01")
    expect lines[0] == "9 cells, all within 0.01% of their areas"
    for cell, polygon in drawn.cells {
      expect (geometry.area(polygon) / (if cell < 3 { 4000.0 } else { 1000.0 }) - 1.0).abs() < 2e-4
    }
  })
}

test "a tolerance that's finer than the usual rounding holds in the picture too" with scenarios {
  with_tool(() => {
    (drawn, lines) = designed("9x30 -t rectangle:180x100 --rounds 9 --tolerance 0.000001")
    expect lines[0] == "9 cells, all within 0.000001% of their areas"
    share = geometry.area(drawn.tray) / 9.0
    for cell in drawn.cells { expect (geometry.area(cell) / share - 1.0).abs() < 1.1e-8 }
  })
}

test "specks beside a giant are drawn whole, and with their areas" with scenarios {
  with_tool(() => {
    (drawn, lines) = designed("1x100000 5x1 -t polygon:6:300")
    expect lines[0] == "6 cells, all within 1% of their areas"
    share = geometry.area(drawn.tray) / 1e10
    for cell in drawn.cells[1..] { expect (geometry.area(cell) / share - 1.0).abs() < 0.01 }
    expect_cookies_in_their_cells(drawn, 2)
  })
}

// Unlike the others, this makes no allowance for how the SVG's numbers happen to be rounded.
test "the picture bears out the report at any scale and tolerance" (
  giant: Zeros,
  tightness: Zeros,
  smallness: Zeros,
  rings: FewRings,
  seed: u16,
) with scenarios {
  set_time_limit(120s)
  (diameter, percent) = ((10.0).powi(giant), 10.0 * (0.1).powi(tightness))
  width = 300.0 * (0.03).powi(smallness)
  order = "1x{diameter} 3x1 -t polygon:4:{width} --seed {seed} --rounds 30"
  with_tool(() => {
    (drawn, lines) = designed("{order} --tolerance {percent} --rings {rings}")
    expect lines[0].starts_with("4 cells, all within ")
    tray = Bounds.of(drawn.tray)
    expect ((tray.high.x - tray.low.x) / width - 1.0).abs() < 1e-4

    for cell, polygon in drawn.cells {
      dough = if cell == 0 { diameter * diameter } else { 1.0 }
      target = geometry.area(drawn.tray) * dough / (diameter * diameter + 3.0)
      error = 100.0 * (geometry.area(polygon) / target - 1.0)
      expect error.abs() < 1.1 * percent
    }

    expect_cookies_in_their_cells(drawn, rings)
  })
}
