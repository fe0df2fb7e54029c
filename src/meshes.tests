import math { pi }
import random
import ./surfaces { any_turn, any_vector, block, rounded_to_f32 }

fn mesh_of(points: [Vector], scale: Vector = vec3(1.0, 1.0, 1.0)) -> Mesh? {
  Mesh.of(Frozen.of(try Hull.of(points)), scale)
}

fn solid_mesh(points: [Vector], scale: Vector = vec3(1.0, 1.0, 1.0)) -> Mesh {
  mesh_of(points, scale) else panic("it isn't flat")
}

test "a pyramid has its true volume and center, whatever is inside it and however it's turned" (
  seed: u64,
) {
  var rng = random.new(seed)
  (turn, offset, scale) = (any_turn(edit rng), any_vector(edit rng), vec3(-2.0, 0.5, 3.0))
  inside = List.filled_by(rng.below(50), _ => any_vector(edit rng) * 0.3 + vec3(0.0, 0.0, 0.3))
  pyramid = block(vec3(2.0, 3.0, 0.0)) + [vec3(0.0, 0.0, 4.0)] + inside
  mesh = solid_mesh(pyramid.map(at => turn.apply(at) + offset), scale)
  expect mesh.volume().is_near(8.0 * 3.0, 1e-6)
  expect (mesh.center - (turn.z + offset) * scale).length() < 1e-7
}

test "the farthest point and the reach are those found by trying every point" (seed: u64) {
  var rng = random.new(seed)
  scale = any_vector(edit rng).map(part => part + 0.1.copysign(part))
  points = List.filled_by([8, 40, 400][rng.below(3)], _ => any_vector(edit rng).normalize_or_zero())
  mesh = solid_mesh(points, scale)
  placed = points.map(at => at * scale - mesh.center)
  (direction, target) = (any_vector(edit rng).normalize_or_zero(), any_vector(edit rng))
  expect placed.map(at => at.dot(direction)).max() is some(most)
    and mesh.farthest_point(direction).dot(direction).is_near(most, 1e-8)
  expect placed.map(at => (at - target).cross(direction).length()).max() is some(reach)
    and mesh.reach(at => (at - target).cross(direction).length()).is_near(reach, 1e-8)
}

test "a fine mesh of a ball has a ball's volume" {
  expect solid_mesh(surfaces.ball(2.0, 3000)).volume().is_near(4.0 / 3.0 * pi * 8.0, 0.1)
}

test "a flat mesh is flat and a thin one isn't, in any axes and with few digits" (seed: u64) {
  var rng = random.new(seed)
  (turn, unit) = (any_turn(edit rng), [1.0, 1e-3, 1e20, 1e-20][rng.below(4)])
  offset = any_vector(edit rng) * [0.0, 0.1, 5.0][rng.below(3)]
  for (size, is_flat) in [
    (vec3(0.1, 0.1, 0.0), true),
    (vec3(0.01, 0.01, 0.0), true),
    (vec3(0.1, 0.0, 0.0), true),
    (Vector.zero(), true),
    (vec3(0.2, 0.2, 2e-5), false),
    (vec3(1.0, 1e-4, 1e-4), false),
  ] {
    stored = block(size).map(at => rounded_to_f32((turn.apply(at) + offset) / unit))
    expect (mesh_of(stored, vec3(unit, unit, unit)) is none) == is_flat
  }
}

test "it's the scaled mesh that's flat or not" {
  expect mesh_of(block(vec3(1.0, 1.0, 1e-9)), vec3(1.0, 1.0, 1e9)) is not none
  for scale in [vec3(1.0, 1.0, 1e-9), vec3(1.0, 0.0, 1.0), Vector.zero()] {
    expect mesh_of(block(vec3(1.0, 1.0, 1.0)), scale) is none
  }
}
