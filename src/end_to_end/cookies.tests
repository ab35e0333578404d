// Each cookie's dough, icing, rings and garnish, and how they're rounded.
import math { pi }
import server/scenarios { run_command }
import /src/geometry { Bounds, direction, distance }
import /src/helpers { Job, Orbits }
import /src/main { with_tool }
import /src/options { Rounding }
import ./support/checks { expect_cookies_in_their_cells }
import ./support/running { designed }
import ./support/samples { FewRings }

type Length = Int where 3 <= it <= 200

test "each cookie is drawn with its rings, and with its cell if asked" with scenarios {
  (options, rings, cells) =
    each(("", 2, 0), ("--rings 0 --rounding 0", 0, 0), ("--rings 5 --rounding 90 --guides", 5, 13))
  with_tool(() => {
    svg = run_command("4x60 9x30 -s 3 {options}").stdout
    expect svg.count(`<g id="cookie-`) == 13 and svg.count(`<path id="cell-`) == cells
    expect svg.count(`<path class="ring" d="M`) == 13 * rings
  })
}

test "each cookie is drawn inside its own cell, with its rings and garnish" (
  job: Job,
  rounding: Rounding,
  rings: FewRings,
) with scenarios {
  set_time_limit(120s)
  with_tool(() => {
    (drawn, _) = designed("{job.arguments(2)} --rounding {rounding} --rings {rings}")
    expect_cookies_in_their_cells(drawn, rings)
  })
}

test "cookies fill their cells, and are mostly iced" (job: Job, rounding: Rounding) with scenarios {
  set_time_limit(120s)
  with_tool(() => {
    (drawn, _) = designed("{job.arguments(2)} --rounding {rounding}")
    for at, cookie in drawn.cookies {
      // Rounding may take 30%, and then the seam takes a little more.
      expect cookie.dough().area() > 0.55 * geometry.area(drawn.cells[at])
      expect cookie.icing().area() > 0.4 * cookie.dough().area()
    }
  })
}

// Rounding a square's corners takes (4 - pi) times the square of their radius from its area.
test "the rounding is each corner's radius, in percent of the most that would fit" with scenarios {
  (option, percent) =
    each(("", 55.0), ("--rounding 0", 0.0), ("--rounding 20", 20.0), ("--rounding 90", 90.0))
  with_tool(() => {
    (drawn, _) = designed("1x10 -t rectangle:200x200 {option}")
    for layer in drawn.cookies[0].layers {
      bounds = Bounds.of(layer.samples())
      size = bounds.high - bounds.low
      radius = (max(size.x * size.y - layer.area(), 0.0) / (4.0 - pi)).sqrt()
      expect (100.0 * radius / (size.x / 2.0) - percent).abs() < 2.0
    }
  })
}

test "long, thin cookies have all their layers, and garnish" (
  count: Orbits,
  length: Length,
  is_bent: Bool,
  rounding: Rounding,
  rings: FewRings,
) with scenarios {
  set_time_limit(120s)
  letter_l = "outline:0,0 {length},0 {length},1 1,1 1,{length} 0,{length}"
  tray = if is_bent { letter_l } else { "rectangle:{length}x1" }
  with_tool(() => {
    (drawn, _) = designed("{count}x40 -t '{tray}' --rounds 2 --rounding {rounding} --rings {rings}")
    expect_cookies_in_their_cells(drawn, rings)
  })
}

// The center cookie is a strip between the two halves, under a millionth as wide as it's long.
test "a hairline cookie is drawn whole, and stays in its cell" with scenarios {
  order = each("2x713 1x1 --seed 47 --rounding 0", "2x2631 1x1 --seed 57 --rounding 90")
  with_tool(() => expect_cookies_in_their_cells(designed("{order} -s 2").0, 2))
}

// The tray's notches give cells 6 to 10 a neck, which only the outermost layer's rounding cleared.
test "a cookie with two lobes is iced and ringed in one piece" with scenarios {
  with_tool(() => {
    (drawn, _) = designed("5x57 5x55 -t flower:10:259 -s 5 --seed 785 --rounding 90 --rings 3")
    expect_cookies_in_their_cells(drawn, 3)
    for cookie in drawn.cookies {
      expect cookie.layers.all(layer => layer.loops.size == 1)
      expect cookie.icing().area() > 0.55 * cookie.dough().area()
    }
  })
}

// Cell 2's lower edge cuts off its neck just short of the narrowest point.
test "a ring isn't split beside a neck that no disk quite fits in" with scenarios {
  corners = [
    "69.1,0 22.2,9.2 24.3,24.3 32.9,79.4 0,83.6 -28.7,69.3 -43.4,43.4 -63.6,26.4 -96.4,0",
    "-31.1,-12.9 -70.5,-70.5 -35.4,-85.4 0,-77.3 4.6,-11.1 48.1,-48.1 35.7,-14.8",
  ].join(" ")
  with_tool(() => {
    (drawn, _) =
      designed("2x57 2x11 -t 'outline:{corners}' --seed 5658 --rounds 15 --rounding 90 --rings 4")
    expect_cookies_in_their_cells(drawn, 4)
  })
}

test "a cookie isn't cut in two by a slot that's narrower than its seam" with scenarios {
  tray = "outline:0,0 40,0 40,40 24,40 24,0.5 20,0.5 20,37 0,30"
  rounding = each(0, 55)
  with_tool(() => {
    (drawn, _) = designed("1x57 -t '{tray}' --rounding {rounding}")
    expect_cookies_in_their_cells(drawn, 2)
    expect drawn.cookies[0].dough().area() > 0.9 * geometry.area(drawn.tray)
  })
}

// Cell 2 is a sliver along the rim, which bends around the notch between two petals.
test "a thin, bent cookie has its garnish" with scenarios {
  with_tool(() => {
    (drawn, _) = designed("1x56 1x21 2x140 -t flower:12:300 --seed 91")
    expect_cookies_in_their_cells(drawn, 2)
  })
}

test "turned copies of a cookie are garnished alike" with scenarios {
  with_tool(() => {
    (drawn, _) = designed("3x60 9x30 -s 3")
    pieces = drawn.cookies.flat_map(cookie => cookie.garnish)
    for piece in pieces {
      turned = piece.center.rotate(direction(1, 3))
      expect pieces.any(other => distance(other.center, turned) < 2.0 * drawn.grain)
    }
  })
}
