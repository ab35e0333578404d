// These tests run the real main on a simulated machine.
import math { pi }
import random
import server/scenarios { CommandResult, check_all_or_nothing, read_file, run_command }
import ./drawing { Drawing, number }
import ./geometry { Bounds, distance, point }
import ./helpers { Job }
import ./options { Rounding }
import ./spots { Spots }
import ./end_to_end/support/checks { expect_cookies_around_label }
import ./end_to_end/support/reading { listed_matches, listed_misses }
import ./end_to_end/support/running { designed }
import ./end_to_end/support/samples { FewRings, ell, slotted, three_around }

pub fn with_tool(scene: fn()) {
  scenarios.run(main, autostart: false, files: [("old.svg", "an older picture")], scene)
}

test "the same command prints or saves the same picture, and a seed changes it" with scenarios {
  with_tool(() => {
    printed = run_command("4x60 9x30 -s 3")
    expect printed.exit_code == 0 and printed.stdout.starts_with("<svg ")
    expect printed.stderr
      == "13 cells, all within 1% of their areas\nno neighbors have the same topping\n"
    expect run_command("4x60 9x30 -s 3 -o new.svg") == CommandResult { stderr: printed.stderr }
    expect read_file("new.svg") == printed.stdout
    expect run_command("4x60 9x30 -s 3 --seed 2").stdout != printed.stdout
  })
}

test "an order that's saved gets its report, and prints nothing" with scenarios {
  (order, line) = each(
    (
      "1x20 2x10 -s 2 -t rectangle:60x10 --rounds 0",
      "  cell 3 (size 20) is 26.97% too small: 292.1 mm², not 400.0",
    ),
    (
      "2x40:lemon -s 2 --label circle:100",
      "1 pair of neighbors has the same topping, which is unavoidable:",
    ),
    ("1x30 -t rectangle:300x0.05", "cell 1 is thin: 300.0 mm long and under 0.1 mm wide"),
  )
  with_tool(() => {
    result = run_command("{order} -o new.svg")
    expect result.exit_code == 0 and result.stdout == "" and result.stderr.lines().has(line)
    expect Drawing.read(read_file("new.svg") else panic("nothing was saved")).cookies.size > 0
  })
}

test "a picture that can't be saved is an error" with scenarios {
  with_tool(() => {
    result = run_command("2x40 -o missing/tray.svg")
    expect result.exit_code == 3 and result.stdout == "" and read_file("missing/tray.svg") is none
    expect result.stderr.starts_with("cookies: the picture wasn't written: ")
  })
}

test "whatever fails, the file holds the old picture or the new one" with scenarios {
  with_tool(() => check_all_or_nothing("1x40 -t polygon:3:10 -o old.svg"))
}

// The label's center of mass is `x` and `y` from the corner of the tray's box.
test "the label is drawn where it was ordered, with every cookie whole around it" with scenarios {
  set_time_limit(120s)
  (order, x, y, width, percent) = each(
    ("6x60 14x35 20x20 -t rectangle:240x160 --label rectangle:120x48", 120.0, 80.0, 120.0, "15.0"),
    ("6x60 24x35 30x20 -s 6 --label circle:110", 150.0, 150.0, 110.0, "13.4"),
    ("12x60 -t rectangle:240x160 --label circle:20 --label-at 200,40", 200.0, 40.0, 20.0, "0.8"),
    ("5x50 14x30 {ell} --label heart:40 --label-at 140,160", 140.0, 160.0, 40.0, "3.8"),
    (three_around, 150.0, 150.0, 86.6, "9.2"),
  )
  with_tool(() => {
    (drawn, lines) = designed(order)
    expect lines[0].ends_with("all within 1% of their areas")
    expect lines.last() == "the label takes {percent}% of the tray"

    place = geometry.centroid(drawn.label) - Bounds.of(drawn.tray).low
    bounds = Bounds.of(drawn.label)
    expect distance(place, point(x, y)) < 0.01
    expect (bounds.high.x - bounds.low.x - width).abs() < 0.01
    expect_cookies_around_label(drawn)
  })
}

test "a label doesn't change the page or the tray" with scenarios {
  with_tool(() => {
    (plain, _) = designed("4x40 -t heart:200 --rounds 2")
    (labeled, _) = designed("4x40 -t heart:200 --rounds 2 --label polygon:4:110")
    expect plain.label == [] and plain.page == labeled.page and plain.tray == labeled.tray
  })
}

// Left to themselves, these cookies would put a cell over the whole label.
test "a label that's smaller than the cookies is an ordinary order" with scenarios {
  set_time_limit(120s)
  order = each(
    "9x60 -t rectangle:300x290 --label polygon:3:6",
    "18x60 --label circle:0.5",
    "1x60 1x30 --label heart:10",
    "1x100 6x30 --label star:5:10",
    "2x50 -t rectangle:300x200 --label circle:4 --label-at 20,30",
  )
  with_tool(() => {
    (drawn, lines) = designed(order)
    expect lines[0].ends_with("all within 1% of their areas")
    expect_cookies_around_label(drawn)
    expect_cookies_around_label(designed("{order} --rounds 0").0)
  })
}

// A disk scores 1, a square 0.79, and a strip that's four times as long as it's wide 0.5.
fn plumpness(cell: geometry.Polygon) -> F64 {
  4.0 * pi * geometry.area(cell) / geometry.perimeter(cell).powi(2)
}

test "with room around the label, the cookies beside it are plump" with scenarios {
  set_time_limit(120s)
  order = each(
    "12x60 -t rectangle:300x200 --label oval:116x8 --seed 59",
    "27x60 -t rectangle:300x284 --label rectangle:167x1",
    "9x60 -t rectangle:300x290 --label polygon:3:6",
    "19x60 --label circle:30",
    "6x60 24x35 30x20 -s 6 --label circle:110",
  )
  with_tool(() => {
    (drawn, lines) = designed(order)
    expect lines[0].ends_with("all within 1% of their areas")
    beside = drawn.cells.filter(cell => {
      cell.any(corner => geometry.distance_to_edge(drawn.label, corner) < 2.0 * drawn.grain)
    })

    expect beside.size >= 2 and beside.all(cell => plumpness(cell) > 0.6)
  })
}

test "a label that a notch hides from part of a wall causes no miss" with scenarios {
  with_tool(() => {
    (drawn, lines) = designed("2x50 {ell} --label circle:8 --label-at 20,20")
    expect lines[0] == "2 cells, all within 1% of their areas"
    expect_cookies_around_label(drawn)
  })
}

test "a label that's out of sight of every wall is drawn, and the misses are listed"
    with scenarios {
  with_tool(() => {
    (drawn, lines) = designed("2x50 {slotted} --label rectangle:4x5 --label-at 130,9")
    expect listed_misses(lines).map(miss => miss.target) == [17_590.0, 17_590.0]
    expect_cookies_around_label(drawn)
  })
}

type LabelWidth = Int where 1 <= it <= 30

// The options for a label that suits the job's tray, and is from a speck to nearly as large as
// fits.
fn label_for(job: Job, width: LabelWidth) -> Text {
  var rng = random.new(job.seed)
  (tray, symmetry) = (job.tray(), job.shape.symmetry)
  center = if symmetry > 1 { geometry.origin } else { Spots.new(tray.rims()).pick(edit rng) }
  room = 2.0 * geometry.distance_to_edge(tray.outline, center) * tray.radius_mm
  (mm, count) = (room * (F64(width) / 31.0).powi(2), 3.round_up(symmetry))

  var shapes: List<Text> = [
    "circle:{mm}",
    "polygon:{count}:{mm}",
    "star:{count}:{mm}",
    "flower:{count}:{mm}",
  ]
  if symmetry <= 2 { shapes.push("rectangle:{mm}x{mm / 10.0}") }
  if symmetry == 1 { shapes.push("heart:{0.7 * mm}") }
  label = "--label {shapes[rng.below(shapes.size)]}"

  place = (center - Bounds.of(tray.outline).low) * tray.radius_mm
  if symmetry > 1 { label } else { "{label} --label-at {place.x},{place.y}" }
}

test "cookies are whole around any label, and their shares are of what it leaves" (
  any_job: Job,
  width: LabelWidth,
  rounding: Rounding,
  rings: FewRings,
) with scenarios {
  set_time_limit(120s)
  job = Job { ..any_job, has_center: false }
  batch = job.batch()
  dough = batch.kinds.sum(kind => F64(kind.count) * kind.diameter * kind.diameter)
  with_tool(() => {
    (drawn, lines) =
      designed("{job.arguments(2)} {label_for(job, width)} --rounding {rounding} --rings {rings}")
    expect_cookies_around_label(drawn, rings)

    missed = listed_misses(lines).map(miss => miss.cell)
    left = geometry.area(drawn.tray) - geometry.area(drawn.label)
    for cell, polygon in drawn.cells {
      error =
        (geometry.area(polygon) / (left * batch.kind(cell).diameter.powi(2) / dough) - 1.0).abs()
      expect if missed.has(cell) { error > 0.009 } else { error < 0.011 }
    }
  })
}

// Cell 4 has a lobe on each side of the label.
test "a cookie whose icing is in two pieces is named" with scenarios {
  with_tool(() => {
    (drawn, lines) = designed("1x30 3x60 -t rectangle:300x100 --label oval:140x46")
    expect drawn.cookies.map(cookie => cookie.icing().loops.size) == [1, 1, 1, 2]
    expect lines == [
      "4 cells, all within 1% of their areas",
      "no neighbors have the same topping",
      "cell 4 has its icing in 2 pieces",
      "the label takes 16.9% of the tray",
    ]
  })
}

// A few cookies on a tray that tends to pinch or stretch them.
type Squeeze = banner | spikes | icicles | strip

fn squeezed_order(squeeze: Squeeze, seed: Int) -> Text {
  var rng = random.new(seed)
  tray: Text = match squeeze {
    :banner => "rectangle:300x100 --label rectangle:{100 + rng.below(195)}x{1 + rng.below(95)}"
    :spikes => "'outline:{helpers.jagged(14, edit rng).map(p => "{p.x},{p.y}").join(" ")}'"
    :icicles => "'{helpers.icicles(seed)}'"
    :strip => "rectangle:3000x{1 + rng.below(300)}"
  }

  "1x60 {1 + rng.below(3)}x{5 + rng.below(55)} -t {tray} --seed {seed} --rounds 2"
}

test "the report names just the cookies whose icing is drawn in pieces" (
  squeeze: Squeeze,
  seed: u16,
  rounding: Rounding,
  rings: FewRings,
) with scenarios {
  set_time_limit(120s)
  with_tool(() => {
    (drawn, lines) =
      designed("{squeezed_order(squeeze, seed)} --rounding {rounding} --rings {rings}")
    var expected = List<Text>()
    for at, cookie in drawn.cookies {
      pieces = cookie.icing().loops.size
      if pieces > 1 {
        expected.push("cell {at + 1} has its icing in {pieces} pieces")
      }
    }

    expect lines.filter(line => line.contains("icing")) == expected
  })
}

test "rings that part on whole icing get no line" with scenarios {
  hourglass = "outline:0,0 100,35 200,0 200,100 100,65 0,100"
  with_tool(() => {
    (drawn, lines) = designed("1x30 -t '{hourglass}'")
    expect drawn.cookies[0].layers.map(layer => layer.loops.size) == [1, 1, 1, 1, 2]
    expect lines.size == 2
  })
}

test "a splinter or a stripe is named, with its length and width" with scenarios {
  (order, line) = each(
    ("2x60 1x10 -s 2", "cell 3 is thin: 300.0 mm long and 3.2 mm wide"),
    ("1x200 40x10 --label rectangle:120x48", "cell 21 is thin: 112.0 mm long and 4.8 mm wide"),
    ("1x30 -t rectangle:300x20", "cell 1 is thin: 300.7 mm long and 20.0 mm wide"),
    ("1x30 -t rectangle:30000x2000", "cell 1 is thin: 30066.6 mm long and 2000.0 mm wide"),
    ("1x30 -t rectangle:300x0.1", "cell 1 is thin: 300.0 mm long and 0.1 mm wide"),
    ("1x30 -t rectangle:300x0.099", "cell 1 is thin: 300.0 mm long and under 0.1 mm wide"),
    ("1x30 -t rectangle:0.09x0.01", "cell 1 is thin: under 0.1 mm long and under 0.1 mm wide"),
  )
  with_tool(() => { expect designed(order).1.has(line) })
}

fn read_figure(text: Str) -> F64 {
  if text == "under 0.1" { 0.05 } else { number(text) }
}

test "the report names just the thin cells, in order and after their icing" (
  squeeze: Squeeze,
  seed: u16,
) with scenarios {
  set_time_limit(120s)
  with_tool(() => {
    (drawn, lines) = designed("{squeezed_order(squeeze, seed)} --toppings lemon")
    var next = 2 + listed_misses(lines).size + listed_matches(lines).size
    for at, cell in drawn.cells {
      if drawn.cookies[at].icing().loops.size > 1 {
        expect lines[next].starts_with("cell {at + 1} has its icing")
        next += 1
      }

      var length = 0.0
      for a in cell {
        for b in cell { length = max(length, distance(a, b)) }
      }

      blur = length / 2000.0
      width = drawing.width_by_search(cell, blur)
      figures = lines.get(next)?.strip_prefix("cell {at + 1} is thin: ") else {
        expect length < 8.08 * width
        continue
      }

      (long, some(wide)) =
        figures.trim_suffix(" mm wide").cut_text(" mm long and ") else panic("no width")
      expect length > 7.92 * width
      expect (read_figure(long) - length).abs() < 0.05 + blur
      expect (read_figure(wide) - width).abs() < 0.05 + blur + drawn.grain
      next += 1
    }

    expect lines[next..] == lines.filter(line => line.starts_with("the label takes"))
  })
}

test "five cookies around a banner have no miss, on any of twenty seeds" with scenarios {
  set_time_limit(120s)
  order = "5x30 -t rectangle:240x160 --label rectangle:200x20 --seed {each(1..=20)}"
  with_tool(() => {
    (drawn, lines) = designed(order)
    expect lines[0] == "5 cells, all within 1% of their areas"
    expect drawn.cells.all(cell => (geometry.area(cell) / 6880.0 - 1.0).abs() < 0.011)
    expect_cookies_around_label(drawn)
  })
}
