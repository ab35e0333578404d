// Chooses a topping for each cookie, so that those which share an edge differ.
import random
import ./batch { Batch }
import ./coloring { Graph }
import ./tiling { Border }

pub type Topping = vanilla | strawberry | pistachio | chocolate | lemon | blueberry

// The toppings to choose from, written as in vanilla,lemon.
pub type Menu { toppings: List<Topping> } where toppings.size > 0

pub fn Menu.full() -> Menu { Menu { toppings: Topping.all } }

// The toppings that are off the menu share one more color, which the search gives to no cookie.
fn Menu.color_of(self, topping: Topping) -> Size { @toppings.find(topping) else @toppings.size }

pub Menu is Shown {
  fn text(self) -> Text { @toppings.map(topping => topping.name).join(",") }
}

pub Menu is FromText {
  misfit = "must be some of vanilla,strawberry,pistachio,chocolate,lemon,blueberry, with none twice"

  fn read(text: Str) -> Menu? {
    var toppings = List<Topping>()
    for name in text.split(',') {
      topping = try Topping.from_name(name)
      if toppings.has(topping) { return none }
      toppings.push(topping)
    }

    if toppings.is_empty() { none } else { Menu { toppings } }
  }
}

pub type Choice {
  pub readonly toppings: List<Topping>,  // One for each cookie.
  pub readonly matches: List<(Size, Size)>,  // The neighbors that have the same topping.
  pub readonly is_fewest: Bool,  // Whether every choice with fewer matches was ruled out.
}

// A cookie whose kind names a topping has that one. Every other has one from the menu.
pub spec fn Choice.is_as_ordered(self, menu: Menu, named: [Topping?], batch: Batch) -> Bool {
  @toppings.size == batch.cookies.size and every cookie, kind in batch.cookies {
    kind < named.size and match named[kind] {
      some(topping) => @toppings[cookie] == topping
      none => menu.toppings.has(@toppings[cookie])
    }
  }
}

// Neighbors with the same topping are listed, and nothing else is.
pub spec fn Choice.lists_matches_on(self, borders: [Border]) -> Bool {
  every border in borders {
    border.a < border.b < @toppings.size
      and (@toppings[border.a] != @toppings[border.b] or @matches.has((border.a, border.b)))
  }
    and every (a, b) in @matches {
      borders.any(border => border.a == a and border.b == b) and @toppings[a] == @toppings[b]
    }
}

// `named` has the topping that each of the batch's kinds names, if any. The others get theirs from
// the menu.
pub fn choose(menu: Menu, named: [Topping?], batch: Batch, borders: [Border], seed: Int) -> Choice {
  require named.size == batch.kinds.size
  require borders.all(border => border.a < border.b < batch.cookies.size)

  claim result.toppings.size == batch.cookies.size and result.is_as_ordered(menu, named, batch)
  claim result.lists_matches_on(borders)

  // Matches are only called unavoidable on the word of the exhaustive search.
  claim if result.is_fewest { Graph.exhaust returned true }

  pairs = borders.map(border => (border.a, border.b))
  fixed = batch.cookies.map(kind => named[kind].map(topping => menu.color_of(topping)))
  (colors, is_fewest) = search(batch, pairs, fixed, menu.toppings.size, seed)
  toppings = List.filled_by(batch.size(), cookie => {
    named[batch.cookies[cookie]] else menu.toppings[colors[cookie]]
  })

  matches = pairs.filter(((a, b)) => toppings[a] == toppings[b])
  Choice { toppings, matches, is_fewest }
}

// Starts with the turned copies alike, and only breaks that up to get rid of matches.
fn search(
  batch: Batch,
  pairs: [(Size, Size)],
  fixed: [Size?],
  count: Int,
  seed: Int,
) -> (List<Int>, Bool) {
  var rng = random.new(seed)
  (groups, group_count) = look_alike_groups(batch, pairs)

  // A group's cookies are of one kind, so they agree on this.
  var fixed_groups: List<Size?> = List.filled(group_count, none)
  for cookie, group in groups { fixed_groups[group] = fixed[cookie] }
  by_group = Graph.new(fixed_groups, pairs.map(((a, b)) => (groups[a], groups[b])))
  var group_colors = by_group.first_coloring(count, edit rng)
  by_group.anneal(edit group_colors, count, edit rng)

  by_cookie = Graph.new(fixed, pairs)
  var colors = groups.map(group => group_colors[group])
  by_cookie.anneal(edit colors, count, edit rng)
  is_fewest = by_cookie.exhaust(edit colors, count)
  (colors, is_fewest)
}

// Returns each cookie's group, and the number of groups. An orbit is one group, unless its cookies
// touch each other. Then they take turns among as few groups as keep those apart.
fn look_alike_groups(batch: Batch, pairs: [(Size, Size)]) -> (List<Size>, Size) {
  var touching = List.filled(batch.orbit_count(), List<Int>())  // How many turns apart they are.
  for (a, b) in pairs {
    if a / batch.symmetry == b / batch.symmetry { touching[a / batch.symmetry].push_unique(b - a) }
  }

  var groups = List<Size>(), group_count: Size = 0
  for orbit, gaps in touching {
    size = batch.orbit_size(orbit)
    var period = 1
    while size % period != 0 or gaps.any(gap => gap % period == 0) { period += 1 }
    for turn in 0..size { groups.push(group_count + turn % period) }
    group_count += period
  }

  (groups, group_count)
}
