// The label is drawn where it was ordered, and the cookies spread around it.
import math { pi }
import random
import server/scenarios
import /src/geometry { Bounds, distance, point }
import /src/helpers { Job }
import /src/main { with_tool }
import /src/options { Rounding }
import /src/spots { Spots }
import ./support/checks { expect_cookies_around_label }
import ./support/reading { listed_misses }
import ./support/running { designed }
import ./support/samples { FewRings, ell, slotted, three_around }

type LabelWidth = Int where 1 <= it <= 30

// The options for a label that suits the job's tray, and is from a speck to nearly as large as
// fits.
fn label_for(job: Job, width: LabelWidth) -> Text {
  var rng = random.new(job.seed)
  (tray, symmetry) = (job.tray(), job.shape.symmetry)
  center = if symmetry > 1 { geometry.origin } else { Spots.new(tray.rims()).pick(edit rng) }
  room = 2.0 * geometry.distance_to_edge(tray.outline, center) * tray.radius_mm
  (mm, count) = (room * (F64(width) / 31.0).powi(2), 3.round_up(symmetry))

  var shapes: List<Text> = [
    "circle:{mm}",
    "polygon:{count}:{mm}",
    "star:{count}:{mm}",
    "flower:{count}:{mm}",
  ]
  if symmetry <= 2 { shapes.push("rectangle:{mm}x{mm / 10.0}") }
  if symmetry == 1 { shapes.push("heart:{0.7 * mm}") }
  label = "--label {shapes[rng.below(shapes.size)]}"

  place = (center - Bounds.of(tray.outline).low) * tray.radius_mm
  if symmetry > 1 { label } else { "{label} --label-at {place.x},{place.y}" }
}

// A disk scores 1, a square 0.79, and a strip that's four times as long as it's wide 0.5.
fn plumpness(cell: geometry.Polygon) -> F64 {
  4.0 * pi * geometry.area(cell) / geometry.perimeter(cell).powi(2)
}

// The label's center of mass is `x` and `y` from the corner of the tray's box.
test "the label is drawn where it was ordered, with every cookie whole around it" with scenarios {
  set_time_limit(120s)
  (order, x, y, width, percent) = each(
    ("6x60 14x35 20x20 -t rectangle:240x160 --label rectangle:120x48", 120.0, 80.0, 120.0, "15.0"),
    ("6x60 24x35 30x20 -s 6 --label circle:110", 150.0, 150.0, 110.0, "13.4"),
    ("12x60 -t rectangle:240x160 --label circle:20 --label-at 200,40", 200.0, 40.0, 20.0, "0.8"),
    ("5x50 14x30 {ell} --label heart:40 --label-at 140,160", 140.0, 160.0, 40.0, "3.8"),
    (three_around, 150.0, 150.0, 86.6, "9.2"),
  )
  with_tool(() => {
    (drawn, lines) = designed(order)
    expect lines[0].ends_with("all within 1% of their areas")
    expect lines.last() == "the label takes {percent}% of the tray"

    place = geometry.centroid(drawn.label) - Bounds.of(drawn.tray).low
    bounds = Bounds.of(drawn.label)
    expect distance(place, point(x, y)) < 0.01
    expect (bounds.high.x - bounds.low.x - width).abs() < 0.01
    expect_cookies_around_label(drawn)
  })
}

test "a label doesn't change the page or the tray" with scenarios {
  with_tool(() => {
    (plain, _) = designed("4x40 -t heart:200 --rounds 2")
    (labeled, _) = designed("4x40 -t heart:200 --rounds 2 --label polygon:4:110")
    expect plain.label == [] and plain.page == labeled.page and plain.tray == labeled.tray
  })
}

test "cookies are whole around any label, and their shares are of what it leaves" (
  any_job: Job,
  width: LabelWidth,
  rounding: Rounding,
  rings: FewRings,
) with scenarios {
  set_time_limit(120s)
  job = Job { ..any_job, has_center: false }
  batch = job.batch()
  with_tool(() => {
    (drawn, lines) =
      designed("{job.arguments(2)} {label_for(job, width)} --rounding {rounding} --rings {rings}")
    expect_cookies_around_label(drawn, rings)

    missed = listed_misses(lines).map(miss => miss.cell)
    left = geometry.area(drawn.tray) - geometry.area(drawn.label)
    for cell, polygon in drawn.cells {
      error = (geometry.area(polygon) / (left * helpers.share(batch, cell)) - 1.0).abs()
      expect if missed.has(cell) { error > 0.009 } else { error < 0.011 }
    }
  })
}

// Left to themselves, these cookies would put a cell over the whole label.
test "a label that's smaller than the cookies is an ordinary order" with scenarios {
  set_time_limit(120s)
  order = each(
    "9x60 -t rectangle:300x290 --label polygon:3:6",
    "18x60 --label circle:0.5",
    "1x60 1x30 --label heart:10",
    "1x100 6x30 --label star:5:10",
    "2x50 -t rectangle:300x200 --label circle:4 --label-at 20,30",
  )
  with_tool(() => {
    (drawn, lines) = designed(order)
    expect lines[0].ends_with("all within 1% of their areas")
    expect_cookies_around_label(drawn)
    expect_cookies_around_label(designed("{order} --rounds 0").0)
  })
}

test "with room around the label, the cookies beside it are plump" with scenarios {
  set_time_limit(120s)
  order = each(
    "12x60 -t rectangle:300x200 --label oval:116x8 --seed 59",
    "27x60 -t rectangle:300x284 --label rectangle:167x1",
    "9x60 -t rectangle:300x290 --label polygon:3:6",
    "19x60 --label circle:30",
    "6x60 24x35 30x20 -s 6 --label circle:110",
  )
  with_tool(() => {
    (drawn, lines) = designed(order)
    expect lines[0].ends_with("all within 1% of their areas")
    beside = drawn.cells.filter(cell => {
      cell.any(corner => geometry.distance_to_edge(drawn.label, corner) < 2.0 * drawn.grain)
    })

    expect beside.size >= 2 and beside.all(cell => plumpness(cell) > 0.6)
  })
}

test "five cookies around a banner have no miss, on any of twenty seeds" with scenarios {
  set_time_limit(120s)
  order = "5x30 -t rectangle:240x160 --label rectangle:200x20 --seed {each(1..=20)}"
  with_tool(() => {
    (drawn, lines) = designed(order)
    expect lines[0] == "5 cells, all within 1% of their areas"
    expect drawn.cells.all(cell => (geometry.area(cell) / 6880.0 - 1.0).abs() < 0.011)
    expect_cookies_around_label(drawn)
  })
}

test "a label that a notch hides from part of a wall causes no miss" with scenarios {
  with_tool(() => {
    (drawn, lines) = designed("2x50 {ell} --label circle:8 --label-at 20,20")
    expect lines[0] == "2 cells, all within 1% of their areas"
    expect_cookies_around_label(drawn)
  })
}

test "a label that's out of sight of every wall is drawn, and the misses are listed"
    with scenarios {
  with_tool(() => {
    (drawn, lines) = designed("2x50 {slotted} --label rectangle:4x5 --label-at 130,9")
    expect listed_misses(lines).map(miss => miss.target) == [17_590.0, 17_590.0]
    expect_cookies_around_label(drawn)
  })
}
