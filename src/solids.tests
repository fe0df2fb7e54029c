import random
import ./model { Form }
import ./surfaces

fn at(form: Form, x: F64, pitch: F64 = 0.0) -> Solid {
  turn = geometry.from_roll_pitch_yaw(vec3(0.0, pitch, 0.0))
  lines = model.SolidLines { tag: 1, size: 1, length: 1, xyz: 1, turn: 1 }
  Solid { form, frame: geometry.Frame { linear: turn, at: vec3(x, 0.0, 0.0) }, lines }
}

test "a point's distance from a box matches the formula" (x: i8, y: i8, z: i8) {
  point = vec3(F64(x), F64(y), F64(z))
  exact = (point.abs() - vec3(10.0, 20.0, 40.0)).max(Vector.zero()).length()
  found = distance_outside([at(:box(vec3(20.0, 40.0, 80.0)), 0.0)], point, 4.5)
  expect if exact <= 4.5 { found is none } else { found is some(gap) and gap.is_near(exact, 1e-7) }
}

// Straight out from a solid's farthest point in any direction, that point is the nearest.
test "a point's distance from any solids is exact" (seed: u64) {
  var rng = random.new(seed)
  all = List.filled_by(rng.between(1, 3), _ => {
    size = surfaces.any_vector(edit rng).abs() + 0.001
    forms: [Form; 3] = [:box(size), :cylinder(size.x, size.y), :sphere(size.x)]
    at(forms[rng.below(3)], rng.float(), rng.float() * 6.0)
  })

  direction = surfaces.any_vector(edit rng).normalize_or_zero()
  meters = [0.002, 0.05, 3.0][rng.below(3)]
  point = farthest_point_of_all(all, direction) + direction * meters
  expect distance_outside(all, point, 0.001) is some(gap) and gap.is_near(meters, meters * 1e-5)
}

test "the space between two solids counts as inside" {
  dumbbell = [at(:sphere(1.0), -5.0), at(:sphere(1.0), 5.0)]
  expect distance_outside(dumbbell, vec3(0.0, 0.9, 0.0), 0.1) is none
  expect distance_outside(dumbbell, vec3(0.0, 3.0, 0.0), 0.1) is some(gap)
    and gap.is_near(2.0, 0.01)
  expect span(dumbbell) == 12.0
}

test "a cylinder is measured along its own axis" {
  rod = at(:cylinder(0.1, 2.0), 3.0, pitch: pi / 2.0)
  expect (farthest_point(rod, vec3(1.0, 1.0, 0.0)) - vec3(4.0, 0.1, 0.0)).length() < 1e-12
  expect reach([rod], Vector.zero(), vec3(1.0, 0.0, 0.0)).is_near(0.1, 1e-12)
  expect volume(rod).is_near(0.06283, 1e-5)
}
