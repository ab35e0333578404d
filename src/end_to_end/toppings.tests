// Which topping each cookie gets, whether its size names one or not, and how that looks.
import random
import server/scenarios { read_file, run_command }
import /src/drawing { Drawing }
import /src/helpers { Job }
import /src/main { with_tool }
import /src/toppings { Topping }
import ./support/checks {
  Look, expect_looks_like_its_topping, expect_matches_listed, expect_toppings_as_ordered,
}
import ./support/reading { listed_misses }
import ./support/running { designed }
import ./support/samples { MenuSize, all_toppings, suffix }

test "each cookie has the icing and garnish of its topping" with scenarios {
  with_tool(() => {
    (drawn, _) = designed("7x60 12x35")
    expect Set.of(drawn.cookies.map(cookie => cookie.topping)).size == Look.all.size
    for cookie in drawn.cookies {
      expect_looks_like_its_topping(cookie)

      // The rings and the garnish can be seen.
      rings = cookie.layers.filter(layer => layer.is_ring)
      expect rings.all(ring => ring.stroke != cookie.color() and ring.stroke_width > 0.3)
      expect cookie.garnish.all(piece => piece.radius > 1.5)
    }
  })
}

test "the saved picture has a named topping on every cookie of its size" with scenarios {
  set_time_limit(120s)
  (sizes, symmetry, options) = each(
    ("6x60:chocolate 24x35 30x20", 6, "--label circle:110"),
    ("1x80:strawberry 12x35 18x22", 6, ""),
    ("1x80:chocolate 12x35 18x22", 6, "--toppings vanilla,lemon,pistachio,blueberry"),
    ("1x60:lemon 1x60:chocolate 1x60", 1, "--toppings vanilla"),
    ("4x60:blueberry 9x30", 3, "--toppings lemon,vanilla"),
  )
  menu = options.strip_prefix("--toppings ") else all_toppings
  with_tool(() => {
    result = run_command("{sizes} -s {symmetry} {options} -o new.svg")
    expect result.exit_code == 0 and result.stdout == "" and result.stderr.contains("all within")
    expect result.stderr.contains("13.4%") == options.contains("--label")
    drawn = Drawing.read(read_file("new.svg") else panic("nothing was saved"))
    expect_toppings_as_ordered(drawn, sizes, symmetry, menu)
  })
}

test "a named topping is drawn and reported like one from the list" with scenarios {
  with_tool(() => {
    expect run_command("4x60:lemon 9x30:lemon -s 3")
      == run_command("4x60 9x30 -s 3 --toppings lemon")
  })
}

test "naming toppings moves no cell, and the report lists the matches that result" (
  job: Job,
  large: Topping?,
  small: Topping?,
  size: MenuSize,
  is_adjusted: Bool,
) with scenarios {
  set_time_limit(120s)
  var rng = random.new(job.seed), names = Look.all.map(look => look.name)
  rng.shuffle(edit names)
  menu = names[..size].join(",")
  order = "{job.arguments(Size(Int(is_adjusted)))} --toppings {menu}"
  words = order.words().list()
  sizes = "{words[0]}{suffix(large)} {words[1]}{suffix(small)}"
  with_tool(() => {
    (plain, plain_lines) = designed(order)
    (drawn, lines) = designed("{sizes} {words[2..].join(" ")}")
    expect drawn.cells == plain.cells and drawn.numbers == plain.numbers
    expect lines[0] == plain_lines[0] and listed_misses(lines) == listed_misses(plain_lines)
    expect_toppings_as_ordered(drawn, sizes, job.shape.symmetry, menu)
    expect_matches_listed(drawn, lines)
  })
}

// Each letter is the initial of a cookie's topping.
test "an order that names no topping gets the toppings that it always has" with scenarios {
  set_time_limit(120s)
  (order, initials) = each(
    ("1x80 12x35 18x22 -s 6", "vvvvvvppppppbbbbbbccccccssssssl"),
    ("9x60 21x30 --toppings lemon,vanilla,chocolate,pistachio", "lppvpvcclplvvpvcvlpcllcvlpccvl"),
    ("7x60 12x35 -s 6 --toppings lemon,vanilla", "llllllvvvvvvvlvlvlv"),
  )
  with_tool(() => {
    expect designed(order).0.cookies.map(cookie => cookie.topping[..1]).join("") == initials
  })
}
