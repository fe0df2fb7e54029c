import vectors { vec3 }

fn turned(a: F64, b: F64, c: F64, angles: [i8; 3]) -> Matrix {
  turn = geometry.from_roll_pitch_yaw(vec3(F64(angles[0]), F64(angles[1]), F64(angles[2])) * 0.1)
  geometry.turned_inertia(Matrix.from_scale(vec3(a, b, c)), turn)
}

test "the principal moments are found in any axes" (moments: [i8; 3], angles: [i8; 3]) {
  found = principal_moments(turned(F64(moments[0]), F64(moments[1]), F64(moments[2]), angles))
  sorted = moments.sorted()
  for at, moment in [found.least, found.middle, found.greatest] {
    expect (moment - F64(sorted[at])).abs() < 1e-12
  }
}

test "the verdict on a borderline body doesn't depend on its axes" (angles: [i8; 3]) {
  expect impossibility(1.0, principal_moments(turned(1.0, 1.0, 2.0, angles))) is none
  expect impossibility(1.0, principal_moments(turned(1.0, 1.0, 2.00001, angles)))
    == :breaks_triangle
  expect impossibility(1.0, principal_moments(turned(0.0, 1.0, 1.0, angles)))
    == :moment_not_positive
}
