import random

// This is the determinant by the textbook's rule, and shares nothing with Plane.
fn volume(corners: [Point; 4]) -> i128 {
  rows = corners[1..].map(at => {
    [i128(at.x - corners[0].x), i128(at.y - corners[0].y), i128(at.z - corners[0].z)]
  })

  var total: i128 = 0
  for at in 0..3 {
    total += rows[0][at] * rows[1][(at + 1) % 3] * rows[2][(at + 2) % 3]
    total -= rows[0][at] * rows[1][(at + 2) % 3] * rows[2][(at + 1) % 3]
  }

  total
}

// A closed surface of the points, with none of them outside any face, can only be their hull.
fn expect_hull(points: [Point]) {
  found = triangles(points)
  edges = found.flat_map(([a, b, c]) => [(a, b), (b, c), (c, a)])
  distinct = Set.of(edges)
  expect distinct.size == edges.size and edges.all(((a, b)) => distinct.has((b, a)))
  for [a, b, c] in found {
    heights = points.map(point => volume([points[a], points[b], points[c], point]))
    expect heights.all(height => height <= 0) and heights.any(height => height < 0)
  }

  is_flat = points.all(b => points.all(c => points.all(d => volume([points[0], b, c, d]) == 0)))
  expect found.is_empty() == is_flat
}

test "the hull is closed and holds every point" (points: List<Point>) { expect_hull(points) }

// On a coarse grid, most points repeat or share a line or a plane.
test "that's so however many points are in line" (seed: u64) {
  var rng = random.new(seed)
  (steps, count) = ([1, 2, 4, 16][rng.below(4)], [4, 6, 20, 150][rng.below(4)])
  expect_hull(List.filled_by(count, _ => {
    at = List.filled_by(3, _ => rng.below(steps + 1) * (grid_steps / steps))
    Point { x: at[0], y: at[1], z: at[2] }
  }))
}

test "points in a tilted plane have no hull, until one is a step out of it" {
  var points = List.filled_by(25, at => {
    (x, y) = (at % 5 * 100_000_007, at / 5 * 99_999_989)
    Point { x, y, z: x + y }
  })

  expect triangles(points).is_empty()
  points[12].z += 1
  expect_hull(points)
}
