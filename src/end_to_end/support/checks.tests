// Checks of a picture and its report that several tests make.
import random
import /src/drawing { Drawing, DrawnCookie, holds_disk }
import /src/geometry { Bounds }
import /src/helpers
import /src/tray { Symmetry }
import ./reading { listed_matches, listed_misses }

// Each layer has to be inside the one that it's painted on, and the first inside the cell.
pub fn expect_cookies_in_their_cells(drawn: Drawing, rings: Size) {
  expect drawn.cookies.size == drawn.cells.size
  for at, cookie in drawn.cookies {
    expect cookie.layers.map(layer => layer.is_ring)
      == List.filled(3, false) + List.filled(rings, true)
    expect cookie.dough().loops.size == 1
    var beneath: List<geometry.Polygon> = [drawn.cells[at]]
    for layer in cookie.layers {
      expect layer.area() > 0.0 and (layer.stroke == "" or layer.stroke_width > 0.0)
      for p in layer.samples() {
        expect beneath.any(polygon => holds_disk(polygon, p, layer.stroke_width / 2.0))
      }

      // Where a layer is in pieces, they don't overlap.
      for corners in layer.loops {
        expect corners.all(p => layer.loops.count(other => holds_disk(other, p, drawn.grain)) == 0)
      }

      beneath = copy layer.loops
    }

    expect cookie.garnish.size > 0
    for piece in cookie.garnish {
      expect beneath.any(polygon => holds_disk(polygon, piece.center, piece.radius))
    }
  }
}

// The cells cover just the tray less the label, and each cookie is whole and in its own cell.
pub fn expect_cookies_around_label(drawn: Drawing, rings: Size = 2) {
  expect_cookies_in_their_cells(drawn, rings)
  expect geometry.area(drawn.label) > 0.0
  covered = drawn.cells.sum(cell => geometry.area(cell)) + geometry.area(drawn.label)
  blur = (geometry.perimeter(drawn.tray) + geometry.perimeter(drawn.label)) * drawn.grain
  expect (covered - geometry.area(drawn.tray)).abs() < blur

  var rng = random.new(1)
  for bounds in [drawn.page, Bounds.of(drawn.label)] {
    for _ in 0..50 {
      p = bounds.at(rng.float(), rng.float())
      if drawn.cells.any(cell => geometry.distance_to_edge(cell, p) < 2.0 * drawn.grain) {
        continue
      }

      is_dough = geometry.contains(drawn.tray, p) and not geometry.contains(drawn.label, p)
      expect drawn.cells_at(p).size == Int(is_dough)
    }
  }
}

pub table Look | icing: Str | garnish: Str {
  vanilla      | "#fff4dc"  | "chip"
  strawberry   | "#f58fa8"  | "sprinkle"
  pistachio    | "#a9c97a"  | "nut"
  chocolate    | "#6b3a22"  | "almond"
  lemon        | "#fbdc5c"  | "zest"
  blueberry    | "#9a8ad0"  | "berry"
}

pub fn expect_looks_like_its_topping(cookie: DrawnCookie) {
  look = Look.from_name(cookie.topping) else panic("not a topping")
  expect cookie.color() == look.icing and cookie.garnish.size > 0
  expect cookie.garnish.all(piece => piece.shape.ends_with(look.garnish))
}

// Each cookie looks like the topping that its size names, or else like one from the menu.
pub fn expect_toppings_as_ordered(drawn: Drawing, sizes: Str, symmetry: Symmetry, menu: Str) {
  words = sizes.words().list()
  batch = helpers.order(words.map(word => word.cut(':').0).join(" "), symmetry)
  expect drawn.cookies.size == batch.size()
  for at, cookie in drawn.cookies {
    allowed = words[batch.cookies[at]].cut(':').1 else menu
    expect allowed.split(',').has(cookie.topping)
    expect_looks_like_its_topping(cookie)
  }
}

pub fn expect_matches_listed(drawn: Drawing, lines: [Text]) {
  matches = listed_matches(lines)
  count = if matches.is_empty() { "no" } else { "{matches.size.with_commas()}" }
  heading = 1 + listed_misses(lines).size
  expect lines[heading].starts_with("{count} ")
  expect lines[heading + 1 + matches.size..].all(line => line.starts_with("cell "))
  expect matches.all(listed => listed.a < listed.b < drawn.cells.size)

  for b, cookie in drawn.cookies {
    for a in 0..b {
      is_alike = drawn.cookies[a].color() == cookie.color()
      length = if is_alike { drawn.border_length(a, b) } else { 0.0 }
      match matches.filter(listed => listed.a == a and listed.b == b) {
        [] => expect length == 0.0
        [listed] => {
          expect is_alike and listed.topping == cookie.topping
          expect (listed.length - length).abs() < 0.01 + 10.0 * drawn.grain
        }
        else => panic("a match is listed twice")
      }
    }
  }
}
