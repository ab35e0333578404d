// Neighbors that have the same topping are listed, and are called unavoidable only if they are.
import random
import server/scenarios { run_command }
import /src/helpers { Job, fewest_matches }
import /src/main { with_tool }
import /src/toppings { Topping }
import ./support/checks { Look, expect_matches_listed }
import ./support/reading { listed_matches }
import ./support/running { designed }
import ./support/samples { MenuSize, suffix, three_around }

type FewCookies = Int where 2 <= it <= 9

// With one topping, every border is listed.
fn borders_of(order: Str) -> List<(Size, Size)> {
  lines = designed("{order} --toppings lemon").1
  listed_matches(lines).map(listed => (Size(listed.a), Size(listed.b)))
}

fn expect_unavoidable_matches(order: Str, count: Int) {
  (_, lines) = designed(order)
  expect listed_matches(lines).size == count
  expect lines.any(line => line.ends_with("which is unavoidable:")) == (count > 0)
}

test "the picture has the toppings that the report names" with scenarios {
  with_tool(() => {
    svg = run_command("3x40 -s 3 --toppings lemon,vanilla").stdout
    expect svg.contains(`id="cookie-1" class="lemon"`)
      and svg.contains(`id="cookie-3" class="lemon"`)
    expect svg.contains(`id="cookie-2" class="vanilla"`)
  })
}

test "the report lists just the neighbors that look alike" (job: Job, size: MenuSize)
    with scenarios {
  set_time_limit(120s)
  var rng = random.new(job.seed), names = Look.all.map(look => look.name)
  rng.shuffle(edit names)
  menu = names[..size]
  with_tool(() => {
    (drawn, lines) = designed("{job.arguments(1)} --toppings {menu.join(",")}")
    expect drawn.cookies.all(cookie => menu.has(cookie.topping))
    expect_matches_listed(drawn, lines)
  })
}

test "cookies that only meet at a corner aren't a match" with scenarios {
  with_tool(() => {
    (_, lines) = designed("4x40 -s 4 --toppings lemon")
    expect listed_matches(lines).map(listed => (listed.a, listed.b))
      == [(0, 1), (0, 3), (1, 2), (2, 3)]
  })
}

test "neighbors are those that share an edge beside the label" with scenarios {
  with_tool(() => {
    expect designed("2x40 -s 2 --label circle:100 --toppings lemon").1[1..] == [
      "1 pair of neighbors has the same topping, which is unavoidable:",
      "  cells 1 and 2 are both lemon, along 199.97 mm",
      "the label takes 11.1% of the tray",
    ]
    expect designed(three_around).1[1].ends_with("which is unavoidable:")
    (_, lines) = designed("4x40 --label polygon:8:200 --toppings lemon")
    expect listed_matches(lines).size == 4
  })
}

test "a match is called unavoidable only when the search got to the end" with scenarios {
  with_tool(() => {
    expect run_command("3x40 -s 3 --toppings lemon,vanilla").stderr.lines()[1..] == [
      "1 pair of neighbors has the same topping, which is unavoidable:",
      "  cells 1 and 3 are both lemon, along 149.98 mm",
    ]
    expect run_command("120x40 -s 6 --toppings lemon,vanilla").stderr
      .lines()[1]
      .ends_with(
        " pairs of neighbors have the same topping, and the search found no choice with fewer:"
      )
  })
}

test "no choice has fewer matches than those that are called unavoidable" (
  count: FewCookies,
  is_symmetric: Bool,
  has_three_toppings: Bool,
  seed: u16,
) with scenarios {
  set_time_limit(120s)
  order = "{count}x40 -s {if is_symmetric { count - 1 } else { 1 }} --seed {seed} --rounds 1"
  (menu, size) = if has_three_toppings {
    ("lemon,vanilla,chocolate", 3)
  } else {
    ("lemon,vanilla", 2)
  }

  with_tool(() => {
    fewest = fewest_matches(borders_of(order), List.filled(count, none), size)
    expect_unavoidable_matches("{order} --toppings {menu}", fewest)
  })
}

// Each cookie is a size of its own. Chocolate is never on the list.
test "no choice around the named toppings has fewer matches than the unavoidable ones" (
  count: FewCookies,
  has_three_toppings: Bool,
  seed: u16,
) with scenarios {
  set_time_limit(120s)
  var rng = random.new(seed), named = List<Topping?>()
  for _ in 0..count {
    named.push(if rng.chance(0.4) { Topping.all[rng.below(4)] } else { none })
  }

  // The list is the first few toppings, so a topping's position serves as its color.
  menu = Topping.all[..2 + Int(has_three_toppings)].map(topping => topping.name)
  fixed = named.map(given => given.map(topping => Size(Int(topping))))
  sizes = named.map(topping => "1x40{suffix(topping)}").join(" ")
  options = "--seed {seed} --rounds 1"
  with_tool(() => {
    fewest = fewest_matches(borders_of("{"1x40 ".repeat(count)} {options}"), fixed, menu.size)
    expect_unavoidable_matches("{sizes} {options} --toppings {menu.join(",")}", fewest)
  })
}
