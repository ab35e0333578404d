// Builds the weighted cell of any site. Together the cells are a power diagram, cut to the tray.
import ./cell { Cell, Site }
import ./geometry { Bounds, Point, Polygon }

const leaf_size = 6

// The sites are kept in a k-d tree, so that a cell is only cut by those that are near enough.
pub type Diagram { sites: List<Site>, order: List<Size>, nodes: List<Node> }

// A node holds the sites that are listed in order[from..to].
type Node { bounds: Bounds, top_weight: F64, from: Size, to: Size, halves: (Size, Size)? = none }

// None of the node's sites has less power than this at `p`.
fn Node.least_power(self, p: Point) -> F64 {
  (p - p.max(@bounds.low).min(@bounds.high)).length_squared() - @top_weight
}

pub fn Diagram.new(take sites: List<Site>) -> Diagram {
  require sites.size > 0

  count = sites.size
  var diagram = Diagram { sites, order: List.filled_by(count, i => Size(i)), nodes: [] }
  _ = diagram.add_node(0, count)
  diagram
}

fn Diagram.add_node(edit self, from: Size, to: Size) -> Size {
  bounds = Bounds.of(@order[from..to].map(i => @sites[i].center))
  var top_weight = -F64.infinity()
  for i in @order[from..to] { top_weight = max(top_weight, @sites[i].weight) }
  node = @nodes.size
  @nodes.push(Node { bounds, top_weight, from, to })

  if to - from > leaf_size {
    axis = (bounds.high - bounds.low).dominant_axis()
    @order[from..to].sort_by(i => @sites[i].center.component(axis))
    middle = (from + to) / 2
    halves = (@add_node(from, middle), @add_node(middle, to))
    @nodes[node].halves = halves
  }

  node
}

pub fn Diagram.cell(self, cookie: Size, outline: [Point], label: Polygon? = none) -> Cell {
  var found = Cell.whole(outline, label)
  @cut_by_node(edit found, cookie, @nodes[0])
  found
}

fn Diagram.cut_by_node(self, edit found: Cell, cookie: Size, node: Node) {
  own = @sites[cookie]
  if not found.any_corner(p => node.least_power(p) <= own.power(p)) { return }

  (left, right) = node.halves else {
    for rival in @order[node.from..node.to] {
      if rival != cookie { found.yield_to(own, @sites[rival], rival) }
    }

    return
  }

  // The nearer half goes first, since it shrinks the cell enough to rule out most of the other.
  is_left_nearer = @nodes[left].least_power(own.center) <= @nodes[right].least_power(own.center)
  @cut_by_node(edit found, cookie, @nodes[if is_left_nearer { left } else { right }])
  @cut_by_node(edit found, cookie, @nodes[if is_left_nearer { right } else { left }])
}
