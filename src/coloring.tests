type Node = Int where 0 <= it < 7
type FewColors = Int where 1 <= it <= 3

fn count_matches(edges: [(Size, Size)], coloring: [Int]) -> Int {
  edges.count(((a, b)) => coloring[a] == coloring[b])
}

// Counts through every coloring of seven nodes.
fn fewest_matches(edges: [(Size, Size)], colors: Int) -> Int {
  var fewest: Int = edges.size
  for code in 0..colors.pow(7) {
    fewest =
      min(fewest, count_matches(edges, List.filled_by(7, node => code / colors.pow(node) % colors)))
  }

  fewest
}

test "the exhaustive search finds the fewest matches" (
  pairs: List<(Node, Node)>,
  colors: FewColors,
) {
  edges = pairs.filter(((a, b)) => a != b).map(((a, b)) => (Size(a), Size(b)))
  var coloring = List.filled(7, 0)
  expect Graph.new(7, edges).exhaust(edit coloring, colors)
  expect coloring.all(color => 0 <= color < colors)
  expect count_matches(edges, coloring) == fewest_matches(edges, colors)
}

// A grid with one diagonal in each square, which leans either way.
fn triangles(width: Size, edit rng: random.Rng) -> List<(Size, Size)> {
  var edges = List<(Size, Size)>()
  for node in 0..width * width {
    (has_right, has_below) = (node % width + 1 < width, node / width + 1 < width)
    if has_right { edges.push((node, node + 1)) }
    if has_below { edges.push((node, node + width)) }
    if has_right and has_below {
      edges.push(if rng.chance(0.5) { (node, node + width + 1) } else { (node + 1, node + width) })
    }
  }

  edges
}

test "annealing four-colors a large map" {
  var rng = random.new(each(0..3))
  edges = triangles(30, edit rng)
  graph = Graph.new(900, edges)
  var coloring = graph.first_coloring(4, edit rng)
  expect count_matches(edges, coloring) > 0
  graph.anneal(edit coloring, 4, edit rng)
  expect count_matches(edges, coloring) == 0 and coloring.all(color => 0 <= color < 4)
}

test "a search that's cut short says so" {
  var rng = random.new(1), coloring = List.filled(400, 0)
  expect not Graph.new(400, triangles(20, edit rng)).exhaust(edit coloring, 2)
}

test "colors are shared out evenly where they can be" {
  var rng = random.new(1)
  expect Graph.new(6, []).first_coloring(3, edit rng).sorted() == [0, 0, 1, 1, 2, 2]
}
