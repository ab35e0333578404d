// These tests run the real main on a simulated machine.
import math { pi }
import random
import server/scenarios { CommandResult, check_all_or_nothing, read_file, run_command }
import ./drawing { Drawing, number }
import ./geometry { Bounds, distance, point }
import ./helpers { Job }
import ./options { Rounding }
import ./spots { Spots }
import ./toppings { Topping }
import ./end_to_end/support/checks {
  Look, expect_cookies_around_label, expect_cookies_in_their_cells, expect_matches_listed,
  expect_toppings_as_ordered,
}
import ./end_to_end/support/reading { listed_matches, listed_misses }
import ./end_to_end/support/running { designed }
import ./end_to_end/support/samples {
  FewRings, MenuSize, all_toppings, ell, slotted, suffix, three_around,
}

pub fn with_tool(scene: fn()) {
  scenarios.run(main, autostart: false, files: [("old.svg", "an older picture")], scene)
}

test "the same command prints or saves the same picture, and a seed changes it" with scenarios {
  with_tool(() => {
    printed = run_command("4x60 9x30 -s 3")
    expect printed.exit_code == 0 and printed.stdout.starts_with("<svg ")
    expect printed.stderr
      == "13 cells, all within 1% of their areas\nno neighbors have the same topping\n"
    expect run_command("4x60 9x30 -s 3 -o new.svg") == CommandResult { stderr: printed.stderr }
    expect read_file("new.svg") == printed.stdout
    expect run_command("4x60 9x30 -s 3 --seed 2").stdout != printed.stdout
  })
}

test "the picture has the toppings that the report names" with scenarios {
  with_tool(() => {
    svg = run_command("3x40 -s 3 --toppings lemon,vanilla").stdout
    expect svg.contains(`id="cookie-1" class="lemon"`)
      and svg.contains(`id="cookie-3" class="lemon"`)
    expect svg.contains(`id="cookie-2" class="vanilla"`)
  })
}

test "cells that miss their areas are listed" with scenarios {
  with_tool(() => {
    result = run_command("1x20 2x10 -s 2 -t rectangle:60x10 --rounds 0")
    expect result.exit_code == 0
    expect result.stderr.lines()[..4] == [
      "3 cells, with 3 over 1% from their areas:",
      "  cell 1 (size 10) is 53.94% too large: 153.9 mm², not 100.0",
      "  cell 2 (size 10) is 53.94% too large: 153.9 mm², not 100.0",
      "  cell 3 (size 20) is 26.97% too small: 292.1 mm², not 400.0",
    ]
  })
}

test "a match is called unavoidable only when the search got to the end" with scenarios {
  with_tool(() => {
    expect run_command("3x40 -s 3 --toppings lemon,vanilla").stderr.lines()[1..] == [
      "1 pair of neighbors has the same topping, which is unavoidable:",
      "  cells 1 and 3 are both lemon, along 149.98 mm",
    ]
    expect run_command("120x40 -s 6 --toppings lemon,vanilla").stderr
      .lines()[1]
      .ends_with(
        " pairs of neighbors have the same topping, and the search found no choice with fewer:"
      )
  })
}

test "an order that's saved gets its report, and prints nothing" with scenarios {
  (order, line) = each(
    (
      "1x20 2x10 -s 2 -t rectangle:60x10 --rounds 0",
      "  cell 3 (size 20) is 26.97% too small: 292.1 mm², not 400.0",
    ),
    (
      "2x40:lemon -s 2 --label circle:100",
      "1 pair of neighbors has the same topping, which is unavoidable:",
    ),
    ("1x30 -t rectangle:300x0.05", "cell 1 is thin: 300.0 mm long and under 0.1 mm wide"),
  )
  with_tool(() => {
    result = run_command("{order} -o new.svg")
    expect result.exit_code == 0 and result.stdout == "" and result.stderr.lines().has(line)
    expect Drawing.read(read_file("new.svg") else panic("nothing was saved")).cookies.size > 0
  })
}

test "a picture that can't be saved is an error" with scenarios {
  with_tool(() => {
    result = run_command("2x40 -o missing/tray.svg")
    expect result.exit_code == 3 and result.stdout == "" and read_file("missing/tray.svg") is none
    expect result.stderr.starts_with("cookies: the picture wasn't written: ")
  })
}

test "whatever fails, the file holds the old picture or the new one" with scenarios {
  with_tool(() => check_all_or_nothing("1x40 -t polygon:3:10 -o old.svg"))
}

test "each cookie has the icing and garnish of its topping" with scenarios {
  with_tool(() => {
    (drawn, _) = designed("7x60 12x35")
    expect Set.of(drawn.cookies.map(cookie => cookie.topping)).size == Look.all.size
    for cookie in drawn.cookies {
      look = Look.from_name(cookie.topping) else panic("not a topping")
      expect cookie.color() == look.icing and cookie.garnish.size > 0
      expect cookie.garnish.all(piece => piece.shape.ends_with(look.garnish))

      // The rings and the garnish can be seen.
      rings = cookie.layers.filter(layer => layer.is_ring)
      expect rings.all(ring => ring.stroke != look.icing and ring.stroke_width > 0.3)
      expect cookie.garnish.all(piece => piece.radius > 1.5)
    }
  })
}

test "the report lists just the neighbors that look alike" (job: Job, size: MenuSize)
    with scenarios {
  set_time_limit(120s)
  var rng = random.new(job.seed), names = Look.all.map(look => look.name)
  rng.shuffle(edit names)
  menu = names[..size]
  with_tool(() => {
    (drawn, lines) = designed("{job.arguments(1)} --toppings {menu.join(",")}")
    expect drawn.cookies.all(cookie => menu.has(cookie.topping))
    expect_matches_listed(drawn, lines)
  })
}

test "cookies that only meet at a corner aren't a match" with scenarios {
  with_tool(() => {
    (_, lines) = designed("4x40 -s 4 --toppings lemon")
    expect listed_matches(lines).map(listed => (listed.a, listed.b))
      == [(0, 1), (0, 3), (1, 2), (2, 3)]
  })
}

type FewCookies = Int where 2 <= it <= 9

test "no choice has fewer matches than those that are called unavoidable" (
  count: FewCookies,
  is_symmetric: Bool,
  has_three_toppings: Bool,
  seed: u16,
) with scenarios {
  set_time_limit(120s)
  order = "{count}x40 -s {if is_symmetric { count - 1 } else { 1 }} --seed {seed} --rounds 1"
  (menu, size) = if has_three_toppings {
    ("lemon,vanilla,chocolate", 3)
  } else {
    ("lemon,vanilla", 2)
  }

  with_tool(() => {
    // With one topping, every border is listed.
    borders = listed_matches(designed("{order} --toppings lemon").1)
    var fewest: Int = borders.size
    for code in 0..size.pow(count - 1) {
      choice = List.filled_by(count, cookie => code / size.pow(cookie) % size)
      fewest = min(fewest, borders.count(border => choice[border.a] == choice[border.b]))
    }

    (_, lines) = designed("{order} --toppings {menu}")
    expect listed_matches(lines).size == fewest
    expect lines.any(line => line.ends_with("which is unavoidable:")) == (fewest > 0)
  })
}

table Tolerance | percent: F64 {
  tight         | 0.2
  usual         | 1.0
  loose         | 7.5
  lax           | 40.0
}

test "the report lists just the drawn cells that are beyond the tolerance" (
  job: Job,
  tolerance: Tolerance,
  is_adjusted: Bool,
) with scenarios {
  set_time_limit(120s)
  (batch, limit) = (job.batch(), tolerance.percent)
  dough = batch.kinds.sum(kind => F64(kind.count) * kind.diameter * kind.diameter)
  with_tool(() => {
    (drawn, lines) = designed("{job.arguments(Size(Int(is_adjusted)))} --tolerance {limit}")
    misses = listed_misses(lines)
    expect misses.all(miss => miss.cell < drawn.cells.size)
    expect lines[0]
      == if misses.is_empty() {
        "{drawn.cells.size} cells, all within {limit}% of their areas"
      } else {
        "{drawn.cells.size} cells, with {misses.size} over {limit}% from their areas:"
      }

    for cell, polygon in drawn.cells {
      (area, diameter) = (geometry.area(polygon), batch.kind(cell).diameter)
      target = geometry.area(drawn.tray) * diameter * diameter / dough
      percent = 100.0 * (area / target - 1.0)

      // How far rounding the SVG's numbers and the page's width could move the area.
      blur = geometry.perimeter(polygon) * drawn.grain + 2e-4 * max(area, target)
      blur_percent = 100.0 * blur / target
      match misses.filter(miss => miss.cell == cell) {
        [] => expect percent.abs() < limit + blur_percent
        [miss] => {
          expect percent.abs() > limit - blur_percent and miss.diameter == diameter
          expect (miss.percent - percent).abs() < 0.005 + blur_percent
          expect max((miss.area - area).abs(), (miss.target - target).abs()) < 0.05 + blur

          // The two areas show the miss, whatever their size.
          gap = target * miss.percent / 100.0
          expect ((miss.area - miss.target) / gap - 1.0).abs() < 0.11
        }
        else => panic("a miss is listed twice")
      }
    }
  })
}

// The search keeps the start with the fewest misses. In the closest here, the two small cells are
// 54% too large, and the other is 27% too small.
test "the tolerance decides which cells are listed" with scenarios {
  (percent, cells) = each((20, 3), (50, 2), (85, 0))
  with_tool(() => {
    (_, lines) = designed("1x20 2x10 -s 2 -t rectangle:60x10 --rounds 0 --tolerance {percent}")
    expect listed_misses(lines).size == cells
  })
}

// No start fits this letter H. One gets within 1.4%, and a rounder one is 42% off.
test "a rounder arrangement isn't kept over one that's closer to the areas" with scenarios {
  letter_h = "outline:0,0 1,0 1,2 3,2 3,0 4,0 4,5 3,5 3,3 1,3 1,5 0,5"
  with_tool(() => {
    (_, lines) = designed("3x40 -t '{letter_h}'")
    expect listed_misses(lines).all(miss => miss.percent.abs() < 1.5)
  })
}

test "a miss is printed more finely than a tight tolerance" with scenarios {
  with_tool(() => {
    (_, lines) = designed("1x20 2x10 -s 2 -t rectangle:60x10 --rounds 0 --tolerance 0.001")
    expect lines[1].cut('%').0.cut('.').1?.size == 5
  })
}

test "a miss's area can be told from its target on a small tray" with scenarios {
  with_tool(() => {
    (_, lines) = designed("1x20 2x10 -s 2 -t rectangle:0.6x0.1 --rounds 0")
    expect lines[1] == "  cell 1 (size 10) is 53.94% too large: 0.0154 mm², not 0.0100"
  })
}

test "the drawn cells meet a tight tolerance" with scenarios {
  with_tool(() => {
    (drawn, lines) = designed("3x60 6x30 -t rectangle:180x100 --rounds 4 --tolerance 0.01")
    expect lines[0] == "9 cells, all within 0.01% of their areas"
    for cell, polygon in drawn.cells {
      expect (geometry.area(polygon) / (if cell < 3 { 4000.0 } else { 1000.0 }) - 1.0).abs() < 2e-4
    }
  })
}

test "a tolerance that's finer than the usual rounding holds in the picture too" with scenarios {
  with_tool(() => {
    (drawn, lines) = designed("9x30 -t rectangle:180x100 --rounds 9 --tolerance 0.000001")
    expect lines[0] == "9 cells, all within 0.000001% of their areas"
    share = geometry.area(drawn.tray) / 9.0
    for cell in drawn.cells { expect (geometry.area(cell) / share - 1.0).abs() < 1.1e-8 }
  })
}

test "specks beside a giant are drawn whole, and with their areas" with scenarios {
  with_tool(() => {
    (drawn, lines) = designed("1x100000 5x1 -t polygon:6:300")
    expect lines[0] == "6 cells, all within 1% of their areas"
    share = geometry.area(drawn.tray) / 1e10
    for cell in drawn.cells[1..] { expect (geometry.area(cell) / share - 1.0).abs() < 0.01 }
    expect_cookies_in_their_cells(drawn, 2)
  })
}

type Zeros = Int where 0 <= it <= 5

// Unlike the others, this makes no allowance for how the SVG's numbers happen to be rounded.
test "the picture bears out the report at any scale and tolerance" (
  giant: Zeros,
  tightness: Zeros,
  smallness: Zeros,
  rings: FewRings,
  seed: u16,
) with scenarios {
  set_time_limit(120s)
  (diameter, percent) = ((10.0).powi(giant), 10.0 * (0.1).powi(tightness))
  width = 300.0 * (0.03).powi(smallness)
  order = "1x{diameter} 3x1 -t polygon:4:{width} --seed {seed} --rounds 30"
  with_tool(() => {
    (drawn, lines) = designed("{order} --tolerance {percent} --rings {rings}")
    expect lines[0].starts_with("4 cells, all within ")
    tray = Bounds.of(drawn.tray)
    expect ((tray.high.x - tray.low.x) / width - 1.0).abs() < 1e-4

    for cell, polygon in drawn.cells {
      dough = if cell == 0 { diameter * diameter } else { 1.0 }
      target = geometry.area(drawn.tray) * dough / (diameter * diameter + 3.0)
      error = 100.0 * (geometry.area(polygon) / target - 1.0)
      expect error.abs() < 1.1 * percent
    }

    expect_cookies_in_their_cells(drawn, rings)
  })
}

// The label's center of mass is `x` and `y` from the corner of the tray's box.
test "the label is drawn where it was ordered, with every cookie whole around it" with scenarios {
  set_time_limit(120s)
  (order, x, y, width, percent) = each(
    ("6x60 14x35 20x20 -t rectangle:240x160 --label rectangle:120x48", 120.0, 80.0, 120.0, "15.0"),
    ("6x60 24x35 30x20 -s 6 --label circle:110", 150.0, 150.0, 110.0, "13.4"),
    ("12x60 -t rectangle:240x160 --label circle:20 --label-at 200,40", 200.0, 40.0, 20.0, "0.8"),
    ("5x50 14x30 {ell} --label heart:40 --label-at 140,160", 140.0, 160.0, 40.0, "3.8"),
    (three_around, 150.0, 150.0, 86.6, "9.2"),
  )
  with_tool(() => {
    (drawn, lines) = designed(order)
    expect lines[0].ends_with("all within 1% of their areas")
    expect lines.last() == "the label takes {percent}% of the tray"

    place = geometry.centroid(drawn.label) - Bounds.of(drawn.tray).low
    bounds = Bounds.of(drawn.label)
    expect distance(place, point(x, y)) < 0.01
    expect (bounds.high.x - bounds.low.x - width).abs() < 0.01
    expect_cookies_around_label(drawn)
  })
}

test "a label doesn't change the page or the tray" with scenarios {
  with_tool(() => {
    (plain, _) = designed("4x40 -t heart:200 --rounds 2")
    (labeled, _) = designed("4x40 -t heart:200 --rounds 2 --label polygon:4:110")
    expect plain.label == [] and plain.page == labeled.page and plain.tray == labeled.tray
  })
}

test "neighbors are those that share an edge beside the label" with scenarios {
  with_tool(() => {
    expect designed("2x40 -s 2 --label circle:100 --toppings lemon").1[1..] == [
      "1 pair of neighbors has the same topping, which is unavoidable:",
      "  cells 1 and 2 are both lemon, along 199.97 mm",
      "the label takes 11.1% of the tray",
    ]
    expect designed(three_around).1[1].ends_with("which is unavoidable:")
    (_, lines) = designed("4x40 --label polygon:8:200 --toppings lemon")
    expect listed_matches(lines).size == 4
  })
}

// Left to themselves, these cookies would put a cell over the whole label.
test "a label that's smaller than the cookies is an ordinary order" with scenarios {
  set_time_limit(120s)
  order = each(
    "9x60 -t rectangle:300x290 --label polygon:3:6",
    "18x60 --label circle:0.5",
    "1x60 1x30 --label heart:10",
    "1x100 6x30 --label star:5:10",
    "2x50 -t rectangle:300x200 --label circle:4 --label-at 20,30",
  )
  with_tool(() => {
    (drawn, lines) = designed(order)
    expect lines[0].ends_with("all within 1% of their areas")
    expect_cookies_around_label(drawn)
    expect_cookies_around_label(designed("{order} --rounds 0").0)
  })
}

// A disk scores 1, a square 0.79, and a strip that's four times as long as it's wide 0.5.
fn plumpness(cell: geometry.Polygon) -> F64 {
  4.0 * pi * geometry.area(cell) / geometry.perimeter(cell).powi(2)
}

test "with room around the label, the cookies beside it are plump" with scenarios {
  set_time_limit(120s)
  order = each(
    "12x60 -t rectangle:300x200 --label oval:116x8 --seed 59",
    "27x60 -t rectangle:300x284 --label rectangle:167x1",
    "9x60 -t rectangle:300x290 --label polygon:3:6",
    "19x60 --label circle:30",
    "6x60 24x35 30x20 -s 6 --label circle:110",
  )
  with_tool(() => {
    (drawn, lines) = designed(order)
    expect lines[0].ends_with("all within 1% of their areas")
    beside = drawn.cells.filter(cell => {
      cell.any(corner => geometry.distance_to_edge(drawn.label, corner) < 2.0 * drawn.grain)
    })

    expect beside.size >= 2 and beside.all(cell => plumpness(cell) > 0.6)
  })
}

test "a label that a notch hides from part of a wall causes no miss" with scenarios {
  with_tool(() => {
    (drawn, lines) = designed("2x50 {ell} --label circle:8 --label-at 20,20")
    expect lines[0] == "2 cells, all within 1% of their areas"
    expect_cookies_around_label(drawn)
  })
}

test "a label that's out of sight of every wall is drawn, and the misses are listed"
    with scenarios {
  with_tool(() => {
    (drawn, lines) = designed("2x50 {slotted} --label rectangle:4x5 --label-at 130,9")
    expect listed_misses(lines).map(miss => miss.target) == [17_590.0, 17_590.0]
    expect_cookies_around_label(drawn)
  })
}

type LabelWidth = Int where 1 <= it <= 30

// The options for a label that suits the job's tray, and is from a speck to nearly as large as
// fits.
fn label_for(job: Job, width: LabelWidth) -> Text {
  var rng = random.new(job.seed)
  (tray, symmetry) = (job.tray(), job.shape.symmetry)
  center = if symmetry > 1 { geometry.origin } else { Spots.new(tray.rims()).pick(edit rng) }
  room = 2.0 * geometry.distance_to_edge(tray.outline, center) * tray.radius_mm
  (mm, count) = (room * (F64(width) / 31.0).powi(2), 3.round_up(symmetry))

  var shapes: List<Text> = [
    "circle:{mm}",
    "polygon:{count}:{mm}",
    "star:{count}:{mm}",
    "flower:{count}:{mm}",
  ]
  if symmetry <= 2 { shapes.push("rectangle:{mm}x{mm / 10.0}") }
  if symmetry == 1 { shapes.push("heart:{0.7 * mm}") }
  label = "--label {shapes[rng.below(shapes.size)]}"

  place = (center - Bounds.of(tray.outline).low) * tray.radius_mm
  if symmetry > 1 { label } else { "{label} --label-at {place.x},{place.y}" }
}

test "cookies are whole around any label, and their shares are of what it leaves" (
  any_job: Job,
  width: LabelWidth,
  rounding: Rounding,
  rings: FewRings,
) with scenarios {
  set_time_limit(120s)
  job = Job { ..any_job, has_center: false }
  batch = job.batch()
  dough = batch.kinds.sum(kind => F64(kind.count) * kind.diameter * kind.diameter)
  with_tool(() => {
    (drawn, lines) =
      designed("{job.arguments(2)} {label_for(job, width)} --rounding {rounding} --rings {rings}")
    expect_cookies_around_label(drawn, rings)

    missed = listed_misses(lines).map(miss => miss.cell)
    left = geometry.area(drawn.tray) - geometry.area(drawn.label)
    for cell, polygon in drawn.cells {
      error =
        (geometry.area(polygon) / (left * batch.kind(cell).diameter.powi(2) / dough) - 1.0).abs()
      expect if missed.has(cell) { error > 0.009 } else { error < 0.011 }
    }
  })
}

test "the saved picture has a named topping on every cookie of its size" with scenarios {
  set_time_limit(120s)
  (sizes, symmetry, options) = each(
    ("6x60:chocolate 24x35 30x20", 6, "--label circle:110"),
    ("1x80:strawberry 12x35 18x22", 6, ""),
    ("1x80:chocolate 12x35 18x22", 6, "--toppings vanilla,lemon,pistachio,blueberry"),
    ("1x60:lemon 1x60:chocolate 1x60", 1, "--toppings vanilla"),
    ("4x60:blueberry 9x30", 3, "--toppings lemon,vanilla"),
  )
  menu = options.strip_prefix("--toppings ") else all_toppings
  with_tool(() => {
    result = run_command("{sizes} -s {symmetry} {options} -o new.svg")
    expect result.exit_code == 0 and result.stdout == "" and result.stderr.contains("all within")
    expect result.stderr.contains("13.4%") == options.contains("--label")
    drawn = Drawing.read(read_file("new.svg") else panic("nothing was saved"))
    expect_toppings_as_ordered(drawn, sizes, symmetry, menu)
  })
}

test "a named topping is drawn and reported like one from the list" with scenarios {
  with_tool(() => {
    expect run_command("4x60:lemon 9x30:lemon -s 3")
      == run_command("4x60 9x30 -s 3 --toppings lemon")
  })
}

test "naming toppings moves no cell, and the report lists the matches that result" (
  job: Job,
  large: Topping?,
  small: Topping?,
  size: MenuSize,
  is_adjusted: Bool,
) with scenarios {
  set_time_limit(120s)
  var rng = random.new(job.seed), names = Look.all.map(look => look.name)
  rng.shuffle(edit names)
  menu = names[..size].join(",")
  order = "{job.arguments(Size(Int(is_adjusted)))} --toppings {menu}"
  words = order.words().list()
  sizes = "{words[0]}{suffix(large)} {words[1]}{suffix(small)}"
  with_tool(() => {
    (plain, plain_lines) = designed(order)
    (drawn, lines) = designed("{sizes} {words[2..].join(" ")}")
    expect drawn.cells == plain.cells and drawn.numbers == plain.numbers
    expect lines[0] == plain_lines[0] and listed_misses(lines) == listed_misses(plain_lines)
    expect_toppings_as_ordered(drawn, sizes, job.shape.symmetry, menu)
    expect_matches_listed(drawn, lines)
  })
}

// Each cookie is a size of its own. Chocolate is never on the list.
test "no choice around the named toppings has fewer matches than the unavoidable ones" (
  count: FewCookies,
  has_three_toppings: Bool,
  seed: u16,
) with scenarios {
  set_time_limit(120s)
  var rng = random.new(seed), named = List<Topping?>()
  for _ in 0..count {
    named.push(if rng.chance(0.4) { Topping.all[rng.below(4)] } else { none })
  }

  menu = Topping.all[..2 + Int(has_three_toppings)]
  options = "--seed {seed} --rounds 1 --toppings"
  with_tool(() => {
    borders = listed_matches(designed("{"1x40 ".repeat(count)} {options} lemon").1)
    var fewest: Int = borders.size
    for code in 0..menu.size.pow(count) {
      choice =
        List.filled_by(count, at => named[at] else menu[code / menu.size.pow(at) % menu.size])
      fewest = min(fewest, borders.count(border => choice[border.a] == choice[border.b]))
    }

    sizes = named.map(topping => "1x40{suffix(topping)}").join(" ")
    (_, lines) = designed("{sizes} {options} {menu.map(topping => topping.name).join(",")}")
    expect listed_matches(lines).size == fewest
    expect lines.any(line => line.ends_with("which is unavoidable:")) == (fewest > 0)
  })
}

// These are the toppings' initials, from a build in which sizes couldn't name one.
test "an order that names no topping gets the toppings that it always has" with scenarios {
  set_time_limit(120s)
  (order, initials) = each(
    ("1x80 12x35 18x22 -s 6", "vvvvvvppppppbbbbbbccccccssssssl"),
    ("9x60 21x30 --toppings lemon,vanilla,chocolate,pistachio", "lppvpvcclplvvpvcvlpcllcvlpccvl"),
    ("7x60 12x35 -s 6 --toppings lemon,vanilla", "llllllvvvvvvvlvlvlv"),
  )
  with_tool(() => {
    expect designed(order).0.cookies.map(cookie => cookie.topping[..1]).join("") == initials
  })
}

// Cell 4 has a lobe on each side of the label.
test "a cookie whose icing is in two pieces is named" with scenarios {
  with_tool(() => {
    (drawn, lines) = designed("1x30 3x60 -t rectangle:300x100 --label oval:140x46")
    expect drawn.cookies.map(cookie => cookie.icing().loops.size) == [1, 1, 1, 2]
    expect lines == [
      "4 cells, all within 1% of their areas",
      "no neighbors have the same topping",
      "cell 4 has its icing in 2 pieces",
      "the label takes 16.9% of the tray",
    ]
  })
}

// A few cookies on a tray that tends to pinch or stretch them.
type Squeeze = banner | spikes | icicles | strip

fn squeezed_order(squeeze: Squeeze, seed: Int) -> Text {
  var rng = random.new(seed)
  tray: Text = match squeeze {
    :banner => "rectangle:300x100 --label rectangle:{100 + rng.below(195)}x{1 + rng.below(95)}"
    :spikes => "'outline:{helpers.jagged(14, edit rng).map(p => "{p.x},{p.y}").join(" ")}'"
    :icicles => "'{helpers.icicles(seed)}'"
    :strip => "rectangle:3000x{1 + rng.below(300)}"
  }

  "1x60 {1 + rng.below(3)}x{5 + rng.below(55)} -t {tray} --seed {seed} --rounds 2"
}

test "the report names just the cookies whose icing is drawn in pieces" (
  squeeze: Squeeze,
  seed: u16,
  rounding: Rounding,
  rings: FewRings,
) with scenarios {
  set_time_limit(120s)
  with_tool(() => {
    (drawn, lines) =
      designed("{squeezed_order(squeeze, seed)} --rounding {rounding} --rings {rings}")
    var expected = List<Text>()
    for at, cookie in drawn.cookies {
      pieces = cookie.icing().loops.size
      if pieces > 1 {
        expected.push("cell {at + 1} has its icing in {pieces} pieces")
      }
    }

    expect lines.filter(line => line.contains("icing")) == expected
  })
}

test "rings that part on whole icing get no line" with scenarios {
  hourglass = "outline:0,0 100,35 200,0 200,100 100,65 0,100"
  with_tool(() => {
    (drawn, lines) = designed("1x30 -t '{hourglass}'")
    expect drawn.cookies[0].layers.map(layer => layer.loops.size) == [1, 1, 1, 1, 2]
    expect lines.size == 2
  })
}

test "a splinter or a stripe is named, with its length and width" with scenarios {
  (order, line) = each(
    ("2x60 1x10 -s 2", "cell 3 is thin: 300.0 mm long and 3.2 mm wide"),
    ("1x200 40x10 --label rectangle:120x48", "cell 21 is thin: 112.0 mm long and 4.8 mm wide"),
    ("1x30 -t rectangle:300x20", "cell 1 is thin: 300.7 mm long and 20.0 mm wide"),
    ("1x30 -t rectangle:30000x2000", "cell 1 is thin: 30066.6 mm long and 2000.0 mm wide"),
    ("1x30 -t rectangle:300x0.1", "cell 1 is thin: 300.0 mm long and 0.1 mm wide"),
    ("1x30 -t rectangle:300x0.099", "cell 1 is thin: 300.0 mm long and under 0.1 mm wide"),
    ("1x30 -t rectangle:0.09x0.01", "cell 1 is thin: under 0.1 mm long and under 0.1 mm wide"),
  )
  with_tool(() => { expect designed(order).1.has(line) })
}

fn read_figure(text: Str) -> F64 {
  if text == "under 0.1" { 0.05 } else { number(text) }
}

test "the report names just the thin cells, in order and after their icing" (
  squeeze: Squeeze,
  seed: u16,
) with scenarios {
  set_time_limit(120s)
  with_tool(() => {
    (drawn, lines) = designed("{squeezed_order(squeeze, seed)} --toppings lemon")
    var next = 2 + listed_misses(lines).size + listed_matches(lines).size
    for at, cell in drawn.cells {
      if drawn.cookies[at].icing().loops.size > 1 {
        expect lines[next].starts_with("cell {at + 1} has its icing")
        next += 1
      }

      var length = 0.0
      for a in cell {
        for b in cell { length = max(length, distance(a, b)) }
      }

      blur = length / 2000.0
      width = drawing.width_by_search(cell, blur)
      figures = lines.get(next)?.strip_prefix("cell {at + 1} is thin: ") else {
        expect length < 8.08 * width
        continue
      }

      (long, some(wide)) =
        figures.trim_suffix(" mm wide").cut_text(" mm long and ") else panic("no width")
      expect length > 7.92 * width
      expect (read_figure(long) - length).abs() < 0.05 + blur
      expect (read_figure(wide) - width).abs() < 0.05 + blur + drawn.grain
      next += 1
    }

    expect lines[next..] == lines.filter(line => line.starts_with("the label takes"))
  })
}

test "five cookies around a banner have no miss, on any of twenty seeds" with scenarios {
  set_time_limit(120s)
  order = "5x30 -t rectangle:240x160 --label rectangle:200x20 --seed {each(1..=20)}"
  with_tool(() => {
    (drawn, lines) = designed(order)
    expect lines[0] == "5 cells, all within 1% of their areas"
    expect drawn.cells.all(cell => (geometry.area(cell) / 6880.0 - 1.0).abs() < 0.011)
    expect_cookies_around_label(drawn)
  })
}
