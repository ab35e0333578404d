// The report's lines for icing that's in pieces, and for thin cells.
import random
import server/scenarios
import /src/drawing { number }
import /src/geometry { distance }
import /src/helpers
import /src/main { with_tool }
import /src/options { Rounding }
import ./support/reading { listed_matches, listed_misses }
import ./support/running { designed }
import ./support/samples { FewRings }

// A few cookies on a tray that tends to pinch or stretch them.
type Squeeze = banner | spikes | icicles | strip

fn squeezed_order(squeeze: Squeeze, seed: Int) -> Text {
  var rng = random.new(seed)
  tray: Text = match squeeze {
    :banner => "rectangle:300x100 --label rectangle:{100 + rng.below(195)}x{1 + rng.below(95)}"
    :spikes => "'outline:{helpers.jagged(14, edit rng).map(p => "{p.x},{p.y}").join(" ")}'"
    :icicles => "'{helpers.icicles(seed)}'"
    :strip => "rectangle:3000x{1 + rng.below(300)}"
  }

  "1x60 {1 + rng.below(3)}x{5 + rng.below(55)} -t {tray} --seed {seed} --rounds 2"
}

fn read_figure(text: Str) -> F64 {
  if text == "under 0.1" { 0.05 } else { number(text) }
}

// Cell 4 has a lobe on each side of the label.
test "a cookie whose icing is in two pieces is named" with scenarios {
  with_tool(() => {
    (drawn, lines) = designed("1x30 3x60 -t rectangle:300x100 --label oval:140x46")
    expect drawn.cookies.map(cookie => cookie.icing().loops.size) == [1, 1, 1, 2]
    expect lines == [
      "4 cells, all within 1% of their areas",
      "no neighbors have the same topping",
      "cell 4 has its icing in 2 pieces",
      "the label takes 16.9% of the tray",
    ]
  })
}

test "the report names just the cookies whose icing is drawn in pieces" (
  squeeze: Squeeze,
  seed: u16,
  rounding: Rounding,
  rings: FewRings,
) with scenarios {
  set_time_limit(120s)
  with_tool(() => {
    (drawn, lines) =
      designed("{squeezed_order(squeeze, seed)} --rounding {rounding} --rings {rings}")
    var expected = List<Text>()
    for at, cookie in drawn.cookies {
      pieces = cookie.icing().loops.size
      if pieces > 1 {
        expected.push("cell {at + 1} has its icing in {pieces} pieces")
      }
    }

    expect lines.filter(line => line.contains("icing")) == expected
  })
}

test "rings that part on whole icing get no line" with scenarios {
  hourglass = "outline:0,0 100,35 200,0 200,100 100,65 0,100"
  with_tool(() => {
    (drawn, lines) = designed("1x30 -t '{hourglass}'")
    expect drawn.cookies[0].layers.map(layer => layer.loops.size) == [1, 1, 1, 1, 2]
    expect lines.size == 2
  })
}

test "a splinter or a stripe is named, with its length and width" with scenarios {
  (order, line) = each(
    ("2x60 1x10 -s 2", "cell 3 is thin: 300.0 mm long and 3.2 mm wide"),
    ("1x200 40x10 --label rectangle:120x48", "cell 21 is thin: 112.0 mm long and 4.8 mm wide"),
    ("1x30 -t rectangle:300x20", "cell 1 is thin: 300.7 mm long and 20.0 mm wide"),
    ("1x30 -t rectangle:30000x2000", "cell 1 is thin: 30066.6 mm long and 2000.0 mm wide"),
    ("1x30 -t rectangle:300x0.1", "cell 1 is thin: 300.0 mm long and 0.1 mm wide"),
    ("1x30 -t rectangle:300x0.099", "cell 1 is thin: 300.0 mm long and under 0.1 mm wide"),
    ("1x30 -t rectangle:0.09x0.01", "cell 1 is thin: under 0.1 mm long and under 0.1 mm wide"),
  )
  with_tool(() => { expect designed(order).1.has(line) })
}

test "the report names just the thin cells, in order and after their icing" (
  squeeze: Squeeze,
  seed: u16,
) with scenarios {
  set_time_limit(120s)
  with_tool(() => {
    (drawn, lines) = designed("{squeezed_order(squeeze, seed)} --toppings lemon")
    var next = 2 + listed_misses(lines).size + listed_matches(lines).size
    for at, cell in drawn.cells {
      if drawn.cookies[at].icing().loops.size > 1 {
        expect lines[next].starts_with("cell {at + 1} has its icing")
        next += 1
      }

      var length = 0.0
      for a in cell {
        for b in cell { length = max(length, distance(a, b)) }
      }

      blur = length / 2000.0
      width = drawing.width_by_search(cell, blur)
      figures = lines.get(next)?.strip_prefix("cell {at + 1} is thin: ") else {
        expect length < 8.08 * width
        continue
      }

      (long, some(wide)) =
        figures.trim_suffix(" mm wide").cut_text(" mm long and ") else panic("no width")
      expect length > 7.92 * width
      expect (read_figure(long) - length).abs() < 0.05 + blur
      expect (read_figure(wide) - width).abs() < 0.05 + blur + drawn.grain
      next += 1
    }

    expect lines[next..] == lines.filter(line => line.starts_with("the label takes"))
  })
}
