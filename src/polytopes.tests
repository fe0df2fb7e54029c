import random
import ./surfaces { any_turn, any_vector }

// Returns each point where three walls meet, if it's behind all of them.
fn meeting_points(walls: [Wall]) -> List<Vector> {
  var found = List<Vector>()
  for i, a in walls {
    for j, b in walls[..i] {
      for c in walls[..j] {
        scale = a.outward.dot(b.outward.cross(c.outward))
        if scale.abs() < 1e-6 { continue }
        point = (
          b.outward.cross(c.outward) * a.through.dot(a.outward)
            + c.outward.cross(a.outward) * b.through.dot(b.outward)
            + a.outward.cross(b.outward) * c.through.dot(c.outward)
        ) / scale
        if walls.all(wall => wall.height(point) < 1e-12) { found.push(point) }
      }
    }
  }

  found
}

// Walls often pass through a corner, or run along an edge or a face.
test "a cut cube has a corner wherever three walls meet, and none beyond a wall" (seed: u64) {
  var rng = random.new(seed)
  turn = if rng.chance(0.5) { any_turn(edit rng) } else { Matrix.identity() }
  var walls = [turn.x, turn.y, turn.z, -turn.x, -turn.y, -turn.z].map(outward => Wall {
    through: outward,
    outward,
  })

  var shape = Polytope.around(turn, direction => direction)
  for _ in 0..rng.below(20) {
    middle = shape.middle() else break
    askew = any_vector(edit rng).normalize_or_zero()
    outward = if rng.chance(0.5) { askew } else { turn.apply(geometry.directions[rng.below(26)]) }
    corner = shape.corners[rng.below(shape.corners.size)].at
    wall = Wall { through: if rng.chance(0.5) { corner } else { middle }, outward }

    // What's left has some thickness, so rounding doesn't decide whether it's there.
    if wall.height(middle) > 1e-9 { walls.push(wall.reversed()) } else { walls.push(wall) }
    shape = shape.behind(walls[walls.size - 1])
  }

  expect shape.corners.size <= 2 * walls.size - 4
  expect shape.corners.all(corner => walls.all(wall => wall.height(corner.at) < 1e-9))
  expect meeting_points(walls)
    .all(point => shape.corners.any(corner => (corner.at - point).length() < 1e-5))
}

test "a wall that it's wholly beyond leaves nothing" {
  axes = Matrix.identity()
  cube = Polytope.around(axes, direction => direction)
  expect cube.middle() == Vector.zero()
  expect cube.behind(Wall { through: axes.x * -2.0, outward: axes.x }).middle() is none
}
