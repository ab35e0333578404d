// Colors a graph with as few matches as can be found. A *match* is an edge whose ends have one
// color. A node is either *fixed*, with a color that it has to keep, or *free*.
import random

// How many colors the free nodes choose from. A fixed node's color may be beyond those.
pub type Colors = Int where it >= 1

// The work that each search may do. Both are counts and not times, so that runs repeat exactly.
const sweeps = 3000
const max_exhaustive_steps = 2_000_000

// An edge that's given twice counts twice.
pub type Graph { neighbors: List<List<Size>>, fixed: List<Size?> }

// `fixed` has an item for each node, which is none if the node is free.
pub fn Graph.new(fixed: [Size?], edges: [(Size, Size)]) -> Graph {
  require edges.all(((a, b)) => a != b)

  var neighbors = List.filled(fixed.size, List<Size>())
  for (a, b) in edges {
    // No search can part two fixed nodes that match, so they mustn't keep one going.
    if fixed[a] is not none and fixed[b] is not none { continue }
    neighbors[a].push(b)
    neighbors[b].push(a)
  }

  Graph { neighbors, fixed }
}

// How many of the node's neighbors have this color.
fn Graph.clashes(self, coloring: [Int], node: Int, color: Int) -> Int {
  @neighbors[node].count(other => coloring[other] == color)
}

fn Graph.match_count(self, coloring: [Int]) -> Int {
  var ends = 0
  for node, color in coloring { ends += @clashes(coloring, node, color) }
  ends / 2
}

const no_color = -1

// The coloring in which no free node has a color yet.
fn Graph.blank_coloring(self) -> List<Int> { @fixed.map(color => color else no_color) }

fn Graph.free_nodes(self) -> List<Int> {
  List.filled_by(@fixed.size, node => node).filter(node => @fixed[node] is none)
}

// Gives each free node the color that clashes least, and among those the one that's been given out
// least.
pub fn Graph.first_coloring(self, colors: Colors, edit rng: random.Rng) -> List<Int> {
  var coloring = @blank_coloring(), uses = List.filled(colors, 0)
  var choices = List.filled_by(colors, color => color)
  for node in @free_nodes() {
    rng.shuffle(edit choices)
    color = choices.min_by(color => (@clashes(coloring, node, color), uses[color]))
      else panic("no colors")
    coloring[node] = color
    uses[color] += 1
  }

  coloring
}

// Simulated annealing, on just the nodes that are in a match. It never makes the coloring worse.
pub fn Graph.anneal(self, edit best: List<Int>, colors: Colors, edit rng: random.Rng) {
  if colors == 1 { return }
  var coloring = copy best, matches = @match_count(best)
  var fewest = matches

  // This holds every free node that's in a match, and some that no longer are. A fixed node stays
  // marked as a suspect, which keeps it from being added.
  var suspects = @free_nodes(), is_suspect = List.filled(best.size, true)
  for sweep in 0..sweeps {
    setback_chance = 0.3 * (1.0 - F64(sweep) / F64(sweeps))
    for _ in 0..coloring.size {
      if matches == 0 { break }
      at = rng.below(suspects.size)
      node = suspects[at]
      before = @clashes(coloring, node, coloring[node])
      if before == 0 {
        is_suspect[suspects.swap_remove(at)] = false
        continue
      }

      color = (coloring[node] + 1 + rng.below(colors - 1)) % colors
      change = @clashes(coloring, node, color) - before
      if change > 0 and not rng.chance(setback_chance.powi(change)) { continue }
      coloring[node] = color
      matches += change
      for other in @neighbors[node] {
        if coloring[other] == color and not replace(edit is_suspect[other], true) {
          suspects.push(other)
        }
      }
    }

    if matches < fewest {
      fewest = matches
      best = copy coloring
    }

    if fewest == 0 { return }
  }
}

// Tries every coloring that could beat `best`, and keeps any that does. Returns true if it got to
// the end, in which case no coloring has fewer matches than `best` now has.
pub fn Graph.exhaust(self, edit best: List<Int>, colors: Colors) -> Bool {
  var fewest = @match_count(best)
  if fewest == 0 { return true }

  // The nodes before `depth` in the order have colors. These lists say, for each depth, how many
  // matches those nodes make and how many colors they use.
  order = @breadth_first()
  var coloring = @blank_coloring(), depth = 0
  var matches = List.filled(order.size, 0), used = List.filled(order.size, 0)

  // A fixed node's color isn't like the others, so all those up to it count as used from the start.
  for color in coloring {
    if color < colors { used[0] = max(used[0], color + 1) }
  }

  for _ in 0..max_exhaustive_steps {
    node = order[depth]
    color = coloring[node] + 1

    // The unused colors are all alike, so only the first of them is tried.
    if color >= colors or color > used[depth] {
      if depth == 0 { return true }
      coloring[node] = no_color
      depth -= 1
      continue
    }

    coloring[node] = color
    total = matches[depth] + @clashes(coloring, node, color)
    if total >= fewest { continue }
    if depth + 1 == order.size {
      fewest = total
      best = copy coloring
    } else {
      matches[depth + 1] = total
      used[depth + 1] = max(used[depth], color + 1)
      depth += 1
    }
  }

  false
}

// Lists the free nodes. With neighbors close together in the order, a bad choice shows up early.
fn Graph.breadth_first(self) -> List<Int> {
  var order = List<Int>(), is_seen = @fixed.map(color => color is not none), done = 0
  for root in 0..@neighbors.size {
    if not replace(edit is_seen[root], true) { order.push(root) }
    while done < order.size {
      for other in @neighbors[order[done]] {
        if not replace(edit is_seen[other], true) { order.push(other) }
      }

      done += 1
    }
  }

  order
}
