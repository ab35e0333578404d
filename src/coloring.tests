import ./helpers { count_matches, fewest_matches }

type Node = Int where 0 <= it < 7
type FewColors = Int where 1 <= it <= 3

fn all_free(size: Size, edges: [(Size, Size)]) -> Graph {
  Graph.new(List.filled(size, none), edges)
}

test "the exhaustive search finds the fewest matches" (
  pairs: List<(Node, Node)>,
  colors: FewColors,
) {
  edges = pairs.filter(((a, b)) => a != b).map(((a, b)) => (Size(a), Size(b)))
  var coloring = List.filled(7, 0)
  expect all_free(7, edges).exhaust(edit coloring, colors)
  expect coloring.all(color => 0 <= color < colors)
  expect count_matches(edges, coloring) == fewest_matches(edges, List.filled(7, none), colors)
}

// A grid with one diagonal in each square, which leans either way.
fn triangles(width: Size, edit rng: random.Rng) -> List<(Size, Size)> {
  var edges = List<(Size, Size)>()
  for node in 0..width * width {
    (has_right, has_below) = (node % width + 1 < width, node / width + 1 < width)
    if has_right { edges.push((node, node + 1)) }
    if has_below { edges.push((node, node + width)) }
    if has_right and has_below {
      edges.push(if rng.chance(0.5) { (node, node + width + 1) } else { (node + 1, node + width) })
    }
  }

  edges
}

test "annealing four-colors a large map" {
  var rng = random.new(each(0..3))
  edges = triangles(30, edit rng)
  graph = all_free(900, edges)
  var coloring = graph.first_coloring(4, edit rng)
  expect count_matches(edges, coloring) > 0
  graph.anneal(edit coloring, 4, edit rng)
  expect count_matches(edges, coloring) == 0 and coloring.all(color => 0 <= color < 4)
}

test "a search that's cut short says so" {
  var rng = random.new(1), coloring = List.filled(400, 0)
  expect not all_free(400, triangles(20, edit rng)).exhaust(edit coloring, 2)
}

test "colors are shared out evenly where they can be" {
  var rng = random.new(1)
  expect all_free(6, []).first_coloring(3, edit rng).sorted() == [0, 0, 1, 1, 2, 2]
}

// This can be beyond the colors that the free nodes have.
type FixedColor = Size where it <= 3

fn is_allowed(coloring: [Int], fixed: [Size?], colors: Int) -> Bool {
  for node, color in coloring {
    is_right = if fixed[node] is some(kept) { color == kept } else { 0 <= color < colors }
    if not is_right { return false }
  }

  true
}

test "fixed nodes keep their colors, and the search finds the fewest matches around them" (
  pairs: List<(Node, Node)>,
  given: [(Node, FixedColor); 3],
  colors: FewColors,
) {
  edges = pairs.filter(((a, b)) => a != b).map(((a, b)) => (Size(a), Size(b)))
  var fixed: List<Size?> = List.filled(7, none)
  for (node, color) in given { fixed[node] = color }

  graph = Graph.new(fixed, edges)
  var rng = random.new(1)
  var annealed = graph.first_coloring(colors, edit rng)
  expect is_allowed(annealed, fixed, colors)
  graph.anneal(edit annealed, colors, edit rng)
  expect is_allowed(annealed, fixed, colors)

  var best: List<Int> = fixed.map(color => color else 0)
  expect graph.exhaust(edit best, colors)
  expect is_allowed(best, fixed, colors)
  expect count_matches(edges, best) == fewest_matches(edges, fixed, colors)
}

test "the first free node may need a color other than the first" {
  var coloring: List<Int> = [0, 0, 1]
  expect Graph.new([none, 0, 1], [(0, 1), (0, 2)]).exhaust(edit coloring, 3)
  expect coloring == [2, 0, 1]
}

test "with no free nodes, there's nothing to try" {
  graph = Graph.new([1, 1], [(0, 1)])
  var rng = random.new(1)
  var coloring = graph.first_coloring(2, edit rng)
  graph.anneal(edit coloring, 2, edit rng)
  expect graph.exhaust(edit coloring, 2) and coloring == [1, 1]
}
