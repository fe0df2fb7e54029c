import ./model { Form }

fn at(form: Form, x: F64, pitch: F64 = 0.0) -> Solid {
  turn = geometry.from_roll_pitch_yaw(vec3(0.0, pitch, 0.0))
  lines = model.SolidLines { tag: 1, size: 1, length: 1, xyz: 1, turn: 1 }
  Solid { form, frame: geometry.Frame { linear: turn, at: vec3(x, 0.0, 0.0) }, lines }
}

test "a point's distance from a box matches the formula" (x: i8, y: i8, z: i8) {
  point = vec3(F64(x), F64(y), F64(z))
  exact = (point.abs() - vec3(10.0, 20.0, 40.0)).max(Vector.zero()).length()
  found = distance_outside([at(:box(vec3(20.0, 40.0, 80.0)), 0.0)], point, 4.5)
  if exact <= 4.5 { expect found is none }
  if exact >= 5.0 {
    expect found is some(gap) and exact * 0.95 <= gap <= exact + 1e-9
  }
}

test "the space between two solids counts as inside" {
  dumbbell = [at(:sphere(1.0), -5.0), at(:sphere(1.0), 5.0)]
  expect distance_outside(dumbbell, vec3(0.0, 0.9, 0.0), 0.1) is none
  expect distance_outside(dumbbell, vec3(0.0, 3.0, 0.0), 0.1) is some(gap)
    and gap.is_near(2.0, 0.01)
  expect span(dumbbell) == 12.0
}

test "a cylinder is measured along its own axis" {
  rod = at(:cylinder(0.1, 2.0), 3.0, pitch: pi / 2.0)
  expect (farthest_point(rod, vec3(1.0, 1.0, 0.0)) - vec3(4.0, 0.1, 0.0)).length() < 1e-12
  expect reach([rod], Vector.zero(), vec3(1.0, 0.0, 0.0)).is_near(0.1, 1e-12)
  expect volume(rod).is_near(0.06283, 1e-5)
}
