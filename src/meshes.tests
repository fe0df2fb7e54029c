import math { pi }
import random
import server/scenarios { write_file }
import ./helpers { collision, joint, link, multiline_link, named_robot, origin }
import ./main { expect_report, no_twins, unstood, with_tool, write_block }
import ./surfaces { any_turn, any_vector, block, rounded_to_f32 }

fn mesh_of(points: [Vector], scale: Vector = vec3(1.0, 1.0, 1.0)) -> Mesh? {
  Mesh.of(Frozen.of(try Hull.of(points)), scale)
}

fn solid_mesh(points: [Vector], scale: Vector = vec3(1.0, 1.0, 1.0)) -> Mesh {
  mesh_of(points, scale) else panic("it isn't flat")
}

test "a pyramid has its true volume and center, whatever is inside it and however it's turned" (
  seed: u64,
) {
  var rng = random.new(seed)
  (turn, offset, scale) = (any_turn(edit rng), any_vector(edit rng), vec3(-2.0, 0.5, 3.0))
  inside = List.filled_by(rng.below(50), _ => any_vector(edit rng) * 0.3 + vec3(0.0, 0.0, 0.3))
  pyramid = block(vec3(2.0, 3.0, 0.0)) + [vec3(0.0, 0.0, 4.0)] + inside
  mesh = solid_mesh(pyramid.map(at => turn.apply(at) + offset), scale)
  expect mesh.volume().is_near(8.0 * 3.0, 1e-6)
  expect (mesh.center - (turn.z + offset) * scale).length() < 1e-7
}

test "the farthest point and the reach are those found by trying every point" (seed: u64) {
  var rng = random.new(seed)
  scale = any_vector(edit rng).map(part => part + 0.1.copysign(part))
  points = List.filled_by([8, 40, 400][rng.below(3)], _ => any_vector(edit rng).normalize_or_zero())
  mesh = solid_mesh(points, scale)
  placed = points.map(at => at * scale - mesh.center)
  (direction, target) = (any_vector(edit rng).normalize_or_zero(), any_vector(edit rng))
  expect placed.map(at => at.dot(direction)).max() is some(most)
    and mesh.farthest_point(direction).dot(direction).is_near(most, 1e-8)
  expect placed.map(at => (at - target).cross(direction).length()).max() is some(reach)
    and mesh.axial_reach(target, direction).is_near(reach, 1e-8)
  expect placed.map(at => (at - target).length()).max() is some(distance)
    and mesh.reach(target).is_near(distance, 1e-8)
}

test "a fine mesh of a ball has a ball's volume and reach" {
  mirrored = solid_mesh(surfaces.ball(2.0, 3000), vec3(3.0, -3.0, 3.0))
  expect mirrored.reach(Vector.zero()).is_near(6.0, 0.001)
  expect solid_mesh(surfaces.ball(2.0, 3000)).volume().is_near(4.0 / 3.0 * pi * 8.0, 0.1)
}

test "a flat mesh is flat and a thin one isn't, in any axes and with few digits" (seed: u64) {
  var rng = random.new(seed)
  (turn, unit) = (any_turn(edit rng), [1.0, 1e-3, 1e20, 1e-20][rng.below(4)])
  offset = any_vector(edit rng) * [0.0, 0.1, 5.0][rng.below(3)]
  for (size, is_flat) in [
    (vec3(0.1, 0.1, 0.0), true),
    (vec3(0.01, 0.01, 0.0), true),
    (vec3(0.1, 0.0, 0.0), true),
    (Vector.zero(), true),
    (vec3(0.2, 0.2, 2e-5), false),
    (vec3(1.0, 1e-4, 1e-4), false),
  ] {
    stored = block(size).map(at => rounded_to_f32((turn.apply(at) + offset) / unit))
    expect (mesh_of(stored, vec3(unit, unit, unit)) is none) == is_flat
  }
}

test "it's the scaled mesh that's flat or not" {
  expect mesh_of(block(vec3(1.0, 1.0, 1e-9)), vec3(1.0, 1.0, 1e9)) is not none
  for scale in [vec3(1.0, 1.0, 1e-9), vec3(1.0, 0.0, 1.0), Vector.zero()] {
    expect mesh_of(block(vec3(1.0, 1.0, 1.0)), scale) is none
  }
}

fn Mesh.distance_to(self, point: Vector) -> F64 { @offset_to(point, 0.0)?.length() else 0.0 }

test "a point's distance from a box's mesh matches the formula" (seed: u64) {
  var rng = random.new(seed)
  (turn, half) = (any_turn(edit rng), any_vector(edit rng).abs() + 0.001)
  mesh = solid_mesh(block(half * 2.0).map(at => turn.apply(at)))
  for _ in 0..20 {
    point = half * any_vector(edit rng).map(part => part * 1.5) * [1.0, 1.0, 30.0][rng.below(3)]
    exact = (point.abs() - half).max(Vector.zero()).length()
    expect mesh.distance_to(turn.apply(point)).is_near(exact, 1e-5)
  }
}

test "a point's distance from a ball's mesh is about that from the ball" (seed: u64) {
  var rng = random.new(seed)
  point = any_vector(edit rng)
  expect solid_mesh(surfaces.ball(0.7, 500))
    .distance_to(point)
    .is_near(max(point.length() - 0.7, 0.0), 0.01)
}

test "a box's mesh has the box's axes, even if it's square or a cube" (seed: u64) {
  var rng = random.new(seed)
  sides = List.filled_by(3, _ => [0.05, 0.05, 0.0502, 0.3][rng.below(4)])
  (size, turn) = (vec3(sides[0], sides[1], sides[2]), any_turn(edit rng))
  scale = any_vector(edit rng).map(part => part + 0.1.copysign(part))

  // These more points are all on its faces.
  more = List.filled_by(rng.below(200), _ => {
    at = any_vector(edit rng)
    size * at / at.max_abs_component() * 0.5
  })

  stored = (block(size) + more).map(at => rounded_to_f32(turn.apply(at).over(scale)))
  found = solid_mesh(stored, scale).axes()
  expect found.size == 3
  expect [turn.x, turn.y, turn.z].all(due => found.any(axis => axis.cross(due).length() < 1e-4))
}

test "a long, round mesh has just its long axis, and a ball has none" {
  ball = surfaces.ball(1.0, 2000)
  expect solid_mesh(ball).axes().is_empty()
  expect solid_mesh(ball, vec3(1.0, -5.0, 1.0)).axes() is [axis] and axis.y.abs() > 0.9999
}

test "a mesh counts as its hull, and not as its box or its own volume" with scenarios {
  with_tool(() => {
    base = [Vector.zero(), vec3(0.2, 0.0, 0.0), vec3(0.0, 0.2, 0.0)]
    wedge = surfaces.through(base + base.map(at => at + vec3(0.0, 0.0, 0.1)))
    ends = [-0.145, 0.145].flat_map(z => block(vec3(0.01, 0.01, 0.01), vec3(0.0, 0.0, z)))
    write_file("bot/wedge.stl", surfaces.as_text(wedge))
    write_file("bot/dumbbell.stl", surfaces.as_text(ends))
    write_block("bot/bar.stl", vec3(0.05, 0.05, 0.3))
    racked = [
      ("wedge", "0 0 0", "0.9", "0.003 0.003 0.004", "0.2 0.2 0.05"),
      ("dumbbell", "0.5 0 0", "0.9", "0.006757 0.006757 1.5e-05", "0 0 0"),
      ("bar", "1 0 0", "0.6", "0.00025 0.004625 0.004625", "0 0 0"),
    ].flat_map(((name, xyz, mass, moments, center)) => [
      joint("fixed", "world", name, origin(xyz)),
      multiline_link(name, mass, moments, center, [collision(helpers.mesh("{name}.stl"))]),
    ])

    model = named_robot("rack", [link("world")] + racked)

    expect_report("--meshes bot", model, 1, [
      "5: error: 'wedge' has its center of mass 0.1414 m outside its shapes [center-outside]",
      "  hint: the <origin> in <inertial> should be near those of the shapes",
      "13: error: 'dumbbell' is denser than any material: 0.9 kg in 0.00003 m³ is 30000 kg/m³ [too-dense]",
      "14: error: 'dumbbell' has too little inertia about one axis: with a least moment of 0.000015 kg·m², its 0.9 kg would be denser than any material [too-compact]",
      "21: error: 'bar' has too much inertia: its mass would have to be 0.0878 m from an axis, but its shapes reach only 0.03536 m [inertia-too-large]",
      "  hint: ixx, iyy and izz may be in the wrong order, or the shape turned without its <inertial>",
      no_twins,
      unstood(4, "'wedge', 'dumbbell' and 'bar'"),
      "rack (4 parts, 3 joints): 4 errors, 0 warnings",
    ])
  })
}
