import random { Rng }
import vectors { vec3 }
import ./geometry { Frame }
import ./meshes { Hull, Mesh }
import ./model { Form, SolidLines }
import ./surfaces { any_turn, any_vector }

const lines = SolidLines { tag: 1, size: 1, length: 1, xyz: 1, turn: 1 }

// It's up to `scale` across, and may be flat.
fn any_solid(edit rng: Rng, scale: F64, at: Vector) -> Solid {
  size = (any_vector(edit rng).abs() * 0.8 + 0.2) * scale
  form: Form = match rng.below(5) {
    0 => :box(size)
    1 => :box(Vector { ..size, z: 0.0 })
    2 => :cylinder(size.x / 2.0, size.z)
    3 => :sphere(size.x / 2.0)
    else => {
      hull = Hull.of(surfaces.ball(0.5, rng.between(5, 60))) else panic("a ball has a hull")
      :mesh(Mesh.of(Frozen.of(hull), size) else panic("it isn't flat"))
    }
  }

  Solid { form, frame: Frame { linear: any_turn(edit rng), at }, lines }
}

// It's often on the surface.
fn any_point_of(solid: Solid, edit rng: Rng) -> Vector {
  var point = solids.farthest_point(solid, any_vector(edit rng))
  for _ in 0..rng.below(4) {
    point = point.mix(solids.farthest_point(solid, any_vector(edit rng)), rng.float())
  }

  point
}

// The margin is just short of the worst of many points that are tried, so the search can't miss.
test "a bare point is found if there's one, and is in the solid and far from the others" (
  seed: u64,
) {
  var rng = random.new(seed)
  solid = any_solid(edit rng, 1.0, any_vector(edit rng))
  others =
    List.filled_by(rng.between(1, 30), _ => any_solid(edit rng, 0.8, any_point_of(solid, edit rng)))
  worst = List.filled_by(300, _ => solids.distance_to(others, any_point_of(solid, edit rng))).max()
    else panic("there are points")

  for margin in [worst / 1.011, worst * 1.2, 0.003].filter(each => each >= 0.003) {
    point = bare_point(solid, others, margin) else {
      expect worst <= margin * 1.01
      continue
    }

    expect solids.distance_to([solid], point) < 1e-6 and solids.distance_to(others, point) > margin
  }
}

test "a solid is covered by its own copy, whatever else is there" (seed: u64) {
  var rng = random.new(seed)
  all = List.filled_by(rng.between(1, 5), _ => any_solid(edit rng, 1.0, any_vector(edit rng) * 0.2))
  expect bare_point(all[rng.below(all.size)], all, 0.003) is none
}

test "a solid that's plainly within another has no bare point" (seed: u64) {
  var rng = random.new(seed)
  inner = any_solid(edit rng, 1.0, Vector.zero())
  slip = any_vector(edit rng) * 0.01
  form: Form = match inner.form {
    :box(size) => :box((size + slip).abs())
    :cylinder(radius, length) => :cylinder(radius + slip.x, length + slip.z)
    :sphere(radius) => :sphere(radius + slip.x)
    :mesh(_) => inner.form
  }

  tilt = geometry.from_roll_pitch_yaw(
    any_vector(edit rng) * 0.02 + vec3(3.14 * F64(rng.below(2)), 0.0, 0.0)
  )
  frame = Frame { linear: inner.frame.linear.times(tilt), at: any_vector(edit rng) * 0.005 }
  outer = Solid { form, frame, lines }
  if solids.is_plainly_within(inner, outer, 0.01) {
    expect bare_point(inner, [outer], 0.01) is none
  }
}
