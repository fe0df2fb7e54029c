// Finds the best of many points without trying them all. They're kept in a tree of boxes, and a box
// is passed over if nothing in it could be better than what's been found.
import vectors { vec3 }
import ./geometry { Matrix, Vector }

// A box reaches this far each way from its middle, along three square directions. It's turned to
// fit its points, since an upright one would stand well clear of a curved surface.
pub data Bounds { middle: Vector, halves: [Vector; 3] }

// Returns the greatest dot product of any point in the box with that direction.
pub fn Bounds.extent(self, direction: Vector) -> F64 {
  @middle.dot(direction) + @halves.sum(half => half.dot(direction).abs())
}

// Returns at least the greatest squared length of `linear(point) - from`, for any point in the box.
pub fn Bounds.squared_reach(self, from: Vector, linear: readonly fn(Vector) -> Vector) -> F64 {
  offset = linear(@middle) - from
  (a, b, c) = (linear(@halves[0]), linear(@halves[1]), linear(@halves[2]))
  squares = offset.length_squared() + a.length_squared() + b.length_squared() + c.length_squared()
  products = [offset.dot(a), offset.dot(b), offset.dot(c), a.dot(b), b.dot(c), c.dot(a)]
  squares + 2.0 * products.sum(product => product.abs())
}

pub type Tree { points: List<Vector>, nodes: List<Node> }

// Has the points from `start` to `end`. If it's split, its two children are side by side.
data Node { bounds: Bounds, start: Size, end: Size, first_child: Size? = none }

const leaf_size = 16

pub fn Tree.of(take points: List<Vector>) -> Tree {
  require not points.is_empty()

  var nodes: List<Node> = [node_of(points, 0, points.size)], next = 0
  while next < nodes.size {
    Node { bounds, start, end, .. } = nodes[next]
    split = start + partition(edit points[start..end], bounds)
    if end - start > leaf_size and start < split < end {
      nodes[next].first_child = nodes.size
      nodes.extend([node_of(points, start, split), node_of(points, split, end)])
    }

    next += 1
  }

  Tree { points, nodes }
}

fn node_of(points: [Vector], start: Size, end: Size) -> Node {
  turn = axes_of(points[start..end])
  back = turn.transpose()
  (low, high) = geometry.bounds(points[start..end].map(point => back.apply(point)))
  half = (high - low) * 0.5
  halves = [turn.x * half.x, turn.y * half.y, turn.z * half.z]
  Node { bounds: Bounds { middle: turn.apply(low.mix(high, 0.5)), halves }, start, end }
}

// Returns axes whose x runs along the points, and whose z is about square to their surface.
fn axes_of(points: [Vector]) -> Matrix {
  start = highest(points, point => (point - points[0]).length_squared())
  end = highest(points, point => (point - start).length_squared())
  x = (end - start).normalize() else vec3(1.0, 0.0, 0.0)
  side = highest(points, point => (point - start).cross(x).length_squared())

  // Points that are in line would leave z to rounding, and not square to x.
  rough = x.cross(side - start).normalize_or_zero()
  z = if rough.length() > 0.5 and rough.dot(x).abs() < 1e-12 {
    rough
  } else {
    x.unit_perpendicular() else panic("x has a length of 1")
  }

  Matrix { x, y: z.cross(x), z }
}

fn highest(points: [Vector], score: fn(Vector) -> F64) -> Vector {
  points.max_by(score) else panic("a node has a point")
}

// Cuts the box across its length. Moves one half's points to the front, and counts them.
fn partition(edit points: [Vector], bounds: Bounds) -> Size {
  var count: Size = 0
  for at in 0..points.size {
    if (points[at] - bounds.middle).dot(bounds.halves[0]) < 0.0 {
      points.swap(at, count)
      count += 1
    }
  }

  count
}

data Best { point: Vector, score: F64 }

// Returns a point with the highest score. No point in a box may score more than its `ceiling`.
pub fn Tree.best(self, score: fn(Vector) -> F64, ceiling: fn(Bounds) -> F64) -> Vector {
  var best = Best { point: @points[0], score: score(@points[0]) }
  @search(0, edit best, score, ceiling)
  best.point
}

fn Tree.search(
  self,
  node: Size,
  edit best: Best,
  score: fn(Vector) -> F64,
  ceiling: fn(Bounds) -> F64,
) {
  child = @nodes[node].first_child else {
    for point in @points[@nodes[node].start..@nodes[node].end] {
      value = score(point)
      if value > best.score { best = Best { point, score: value } }
    }

    return
  }

  first = (child, ceiling(@nodes[child].bounds))
  second = (child + 1, ceiling(@nodes[child + 1].bounds))
  for (each, most) in if first.1 >= second.1 { [first, second] } else { [second, first] } {
    if most > best.score { @search(each, edit best, score, ceiling) }
  }
}
