import ./geometry
import ./helpers { Job }

fn first(count: Int) -> Menu { Menu { toppings: Topping.all[..count] } }

// Cookies in a ring, each touching the next.
fn ring(size: Size) -> List<Border> {
  List.filled_by(size, i => Border {
    a: min(i, (i + 1) % size),
    b: max(i, (i + 1) % size),
    length: 1.0,
  })
}

test "a menu names known toppings, once each" {
  expect Menu.read("lemon,vanilla") == Menu { toppings: [:lemon, :vanilla] }
  expect Menu.read("{Menu.full()}") == Menu.full()
  expect Menu.read(each("", "lemon,", "ham", "lemon,lemon")) is none
}

test "an even ring alternates, and an odd one needs a third topping" {
  even = choose(Menu.full(), [none], helpers.order("6x1", 6), ring(6), 1)
  expect even.matches == [] and Set.of(even.toppings).size == 2

  odd = choose(first(2), [none], helpers.order("5x1", 5), ring(5), 1)
  expect odd.matches.size == 1 and odd.is_fewest
  expect choose(first(3), [none], helpers.order("5x1", 5), ring(5), 1).matches == []
}

test "with one topping, every border is an unavoidable match" {
  choice = choose(first(1), [none], helpers.order("4x1", 1), ring(4), 1)
  expect choice.matches.size == 4 and choice.is_fewest
}

test "turned copies that don't touch have the same topping" {
  job = Job { shape: :star, large: 2, small: 3, diameter: 30, has_center: true, seed: 1 }
  (batch, borders) = (job.batch(), job.bake(20).tiling.borders)
  choice = choose(Menu.full(), [none, none], batch, borders, 1)
  for cookie, topping in choice.toppings {
    touches_a_copy =
      borders.any(border => border.a / 6 == cookie / 6 and border.b / 6 == cookie / 6)
    expect touches_a_copy or choice.toppings[batch.turned(cookie)] == topping
  }
}

// This steps across each edge of each cell, and so doesn't rely on the list of borders.
test "with four toppings, the cell beyond any edge has another one" (job: Job) {
  set_time_limit(120s)
  tiling = job.bake(3).tiling
  choice = choose(first(4), [none, none], job.batch(), tiling.borders, job.seed)
  expect choice.matches == []
  for cookie, polygon in tiling.polygons {
    for i, a in polygon {
      b = geometry.next_corner(polygon, i)
      beyond = a.mix(b, 0.5) - (b - a).perpendicular() * 1e-5
      if tiling.polygons.find_where(other => geometry.contains(other, beyond)) is some(neighbor) {
        expect choice.toppings[neighbor] != choice.toppings[cookie]
      }
    }
  }
}

test "the other cookies make way for a named topping, and may have it too" {
  topping = each(Topping.vanilla, Topping.strawberry)
  choice = choose(first(2), [none, topping], helpers.order("5x1 1x1", 1), ring(6), each(1..4))
  expect choice.matches == [] and [1, 3, 5].all(cookie => choice.toppings[cookie] == topping)
}

test "a named topping that's off the menu isn't lent to others, even to avoid a match" {
  choice = choose(first(1), [:lemon, :chocolate, none], helpers.order("1x1 1x1 3x1", 1), ring(5), 1)
  expect choice.toppings == [:lemon, :chocolate, :vanilla, :vanilla, :vanilla]
  expect choice.matches == [(2, 3), (3, 4)] and choice.is_fewest
}

test "neighbors that name the same topping keep it, as an unavoidable match" {
  choice = choose(first(each(1, 6)), [:lemon], helpers.order("6x1", each(1, 6)), ring(6), 1)
  expect choice.toppings.all(topping => topping == :lemon)
  expect choice.matches.size == 6 and choice.is_fewest
}

test "a cookie whose neighbors name the whole menu has to match one" {
  choice =
    choose(first(2), [:vanilla, :strawberry, none], helpers.order("1x1 1x1 1x1", 1), ring(3), 1)
  expect choice.toppings[..2] == [:vanilla, :strawberry]
  expect choice.matches.size == 1 and choice.is_fewest
}

test "turned copies are alike around a named topping" {
  job = Job { shape: :star, large: 2, small: 3, diameter: 30, has_center: true, seed: 1 }
  (batch, borders) = (job.batch(), job.bake(20).tiling.borders)
  choice = choose(Menu.full(), [:chocolate, none], batch, borders, 1)
  expect choice.matches.size > 0 and choice.is_fewest
  for cookie, topping in choice.toppings {
    touches_a_copy =
      borders.any(border => border.a / 6 == cookie / 6 and border.b / 6 == cookie / 6)
    expect touches_a_copy or choice.toppings[batch.turned(cookie)] == topping
  }
}
