// The vectors, matrices and frames that the checks share.
import vectors { vec3 }
import extra/space

pub type Vector = vectors.Vec3<F64>
pub type Matrix = space.Mat3<F64>

// A position and a rotation. Its `linear` part never scales or shears.
pub type Frame = space.Affine<F64>

// Returns URDF's rotation: a roll about x, a pitch about y and a yaw about z, all fixed axes.
pub fn from_roll_pitch_yaw(angles: Vector) -> Matrix {
  rotation(vec3(0.0, 0.0, 1.0), angles.z)
    .times(rotation(vec3(0.0, 1.0, 0.0), angles.y))
    .times(rotation(vec3(1.0, 0.0, 0.0), angles.x))
}

pub fn rotation(unit_axis: Vector, angle: F64) -> Matrix {
  cos_sin = vectors.vec2(angle.cos_full_range(), angle.sin_full_range())
  Matrix.from_axis_cos_sin(unit_axis, cos_sin) else panic("an axis has a length of 1")
}

// Returns the inertia of a body after it's rotated or reflected by `turn`.
pub fn turned_inertia(inertia: Matrix, turn: Matrix) -> Matrix {
  turn.times(inertia).times(turn.transpose())
}

test "the roll comes first, and the yaw last" {
  quarter = 90.0.to_radians()
  turn = from_roll_pitch_yaw(vec3(quarter, 0.0, quarter))
  expect (turn.x - vec3(0.0, 1.0, 0.0)).length() < 1e-12
  expect (turn.y - vec3(0.0, 0.0, 1.0)).length() < 1e-12
  expect (from_roll_pitch_yaw(vec3(0.0, quarter, 0.0)).x - vec3(0.0, 0.0, -1.0)).length() < 1e-12
}
