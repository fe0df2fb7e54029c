// Finds the best of many points without trying them all. They're kept in a tree of boxes, and a box
// is passed over if nothing in it could be better than what's been found.
import ./geometry { Vector }

// `half` is half of the box's size.
pub data Bounds { middle: Vector, half: Vector }

pub type Tree { points: List<Vector>, nodes: List<Node> }

// Has the points from `start` to `end`. If it's split, its two children are side by side.
data Node { bounds: Bounds, start: Size, end: Size, first_child: Size? = none }

const leaf_size = 16

pub fn Tree.of(take points: List<Vector>) -> Tree {
  require not points.is_empty()

  var nodes: List<Node> = [node_of(points, 0, points.size)], next = 0
  while next < nodes.size {
    Node { bounds, start, end, .. } = nodes[next]
    split = start + partition(edit points[start..end], bounds)
    if end - start > leaf_size and start < split < end {
      nodes[next].first_child = nodes.size
      nodes.extend([node_of(points, start, split), node_of(points, split, end)])
    }

    next += 1
  }

  Tree { points, nodes }
}

fn node_of(points: [Vector], start: Size, end: Size) -> Node {
  (low, high) = geometry.bounds(points[start..end])
  Node { bounds: Bounds { middle: low.mix(high, 0.5), half: (high - low) * 0.5 }, start, end }
}

// Cuts the box across its longest side. Moves one half's points to the front, and counts them.
fn partition(edit points: [Vector], bounds: Bounds) -> Size {
  axis = bounds.half.dominant_axis()
  var count: Size = 0
  for at in 0..points.size {
    if points[at].component(axis) < bounds.middle.component(axis) {
      points.swap(at, count)
      count += 1
    }
  }

  count
}

data Best { point: Vector, score: F64 }

// Returns a point with the highest score. No point in a box may score more than its `ceiling`.
pub fn Tree.best(self, score: fn(Vector) -> F64, ceiling: fn(Bounds) -> F64) -> Vector {
  var best = Best { point: @points[0], score: score(@points[0]) }
  @search(0, edit best, score, ceiling)
  best.point
}

fn Tree.search(
  self,
  node: Size,
  edit best: Best,
  score: fn(Vector) -> F64,
  ceiling: fn(Bounds) -> F64,
) {
  child = @nodes[node].first_child else {
    for point in @points[@nodes[node].start..@nodes[node].end] {
      value = score(point)
      if value > best.score { best = Best { point, score: value } }
    }

    return
  }

  first = (child, ceiling(@nodes[child].bounds))
  second = (child + 1, ceiling(@nodes[child + 1].bounds))
  for (each, most) in if first.1 >= second.1 { [first, second] } else { [second, first] } {
    if most > best.score { @search(each, edit best, score, ceiling) }
  }
}
