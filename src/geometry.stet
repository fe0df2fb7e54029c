// The vectors, matrices and frames that the checks share.
import vectors { vec3 }
import extra/space
import extra/space/shapes

pub type Vector = vectors.Vec3<F64>
pub type Matrix = space.Mat3<F64>

// A position and a rotation. Its `linear` part never scales or shears.
pub type Frame = space.Affine<F64>

// Returns URDF's rotation: a roll about x, a pitch about y and a yaw about z, all fixed axes.
pub fn from_roll_pitch_yaw(angles: Vector) -> Matrix {
  rotation(vec3(0.0, 0.0, 1.0), angles.z)
    .times(rotation(vec3(0.0, 1.0, 0.0), angles.y))
    .times(rotation(vec3(1.0, 0.0, 0.0), angles.x))
}

// Returns the rotation for a quaternion's x, y, z and w, at any length, or none if they're all
// zero.
pub fn from_quaternion(xyzw: [F64]) -> Matrix? {
  require xyzw.size == 4

  // The squares of tiny parts would be lost, so the largest is brought to 1 first.
  largest = try xyzw.map(part => part.abs()).max()
  if largest == 0.0 { return none }
  scaled = xyzw.map(part => part / largest)
  Matrix.from_quat(
    try space.Quat { parts: [scaled[0], scaled[1], scaled[2], scaled[3]] }.normalize()
  )
}

pub fn rotation(unit_axis: Vector, angle: F64) -> Matrix {
  cos_sin = vectors.vec2(angle.cos_full_range(), angle.sin_full_range())
  Matrix.from_axis_cos_sin(unit_axis, cos_sin) else panic("an axis has a length of 1")
}

// Two ways to write one turn may differ by this many radians, and move a point by as many meters.
pub const rounding = 1e-4

pub fn is_same_frame(a: Frame, b: Frame) -> Bool {
  turn = a.linear - b.linear
  [a.at - b.at, turn.x, turn.y, turn.z].all(difference => difference.length() < rounding)
}

// Returns the lowest and highest corners of the box around the points.
pub fn bounds(points: [Vector]) -> (Vector, Vector) {
  var low = points[0], high = points[0]
  for point in points {
    low = low.min(point)
    high = high.max(point)
  }

  (low, high)
}

// Returns the inertia of a body after it's rotated or reflected by `turn`.
pub fn turned_inertia(inertia: Matrix, turn: Matrix) -> Matrix {
  turn.times(inertia).times(turn.transpose())
}

// Returns the shortest way from a convex shape to `point`, if that's longer than `margin`. The
// shape is given by a point `inside` it, and by its `farthest` point in each direction. This is the
// method of Gilbert, Johnson and Keerthi. It only answers with a gap that it has seen, so a point
// that's inside is never called outside.
pub fn offset_from_hull(
  point: Vector,
  inside: Vector,
  margin: F64,
  farthest: fn(Vector) -> Vector,
) -> Vector? {
  var triangle = [inside; 3], nearest = inside, gap = 0.0, offset = Vector.zero()
  for _ in 0..200 {
    distance = (point - nearest).length()
    if distance <= margin { break }

    direction = (point - nearest) / distance
    corner = farthest(direction)
    if (point - corner).dot(direction) > gap {
      gap = (point - corner).dot(direction)
      offset = direction * gap
    }

    before = nearest
    [a, b, c] = triangle
    for each in [[a, b, corner], [b, c, corner], [c, a, corner]] {
      closest = shapes.closest_point_on_triangle(point, each[0], each[1], each[2])
      if (point - closest).length() < (point - nearest).length() {
        triangle = each
        nearest = closest
      }
    }

    if nearest == before { break }
  }

  if gap > margin { offset } else { none }
}

// The farthest points of two shapes in one direction.
data Probe { direction: Vector, inner: Vector, outer: Vector }

// Returns a point of one convex shape that's over `margin` outside another. It finds one if any is
// out by a hundredth more than that. Each shape is given by its farthest point in any direction.
// The directions are split into ever smaller patches, until each shows such a point or can't have
// one.
pub fn protrusion(
  margin: F64,
  inner: readonly fn(Vector) -> Vector,
  outer: readonly fn(Vector) -> Vector,
) -> Vector? {
  // Patches that are side by side share their probes, which are kept by direction.
  var probes = Map<[u64; 3], Probe>(), patches = Deque<[Vector; 3]>()
  for signs in corners {
    axes = Matrix.from_scale(signs)
    patches.push_back([axes.x, axes.y, axes.z])
  }

  while patches.pop_front() is some([a, b, c]) {
    patch = [a, b, c].map(direction => {
      probes.get_or_insert_by([direction.x.bits(), direction.y.bits(), direction.z.bits()], () => {
        Probe { direction, inner: inner(direction), outer: outer(direction) }
      })
    })

    for each in patch {
      if (each.inner - each.outer).dot(each.direction) > margin { return each.inner }
    }

    if may_protrude(patch, margin * 1.01) {
      for half in halves(a, b, c) { patches.push_back(half) }
    }
  }

  none
}

// Cuts a patch at the middle of its longest side.
fn halves(a: Vector, b: Vector, c: Vector) -> [[Vector; 3]; 2] {
  [start, end, tip] = [[a, b, c], [b, c, a], [c, a, b]].min_by(each => each[0].dot(each[1]))
    else panic("there are three sides")
  middle = (start + end).normalize_or_zero()
  [[start, middle, tip], [middle, end, tip]]
}

// If one point is as far out as the inner shape at each corner of a patch, it is all through it.
fn may_protrude(patch: [Probe], margin: F64) -> Bool {
  step = (patch[0].direction + patch[1].direction + patch[2].direction).normalize_or_zero() * margin
  patch.all(base => patch.any(each => (each.inner - base.outer - step).dot(each.direction) > 0.0))
}

// Those of a cube that reaches from -1 to 1.
pub const corners: List<Vector> =
  List.filled_by(8, at => { vec3(F64(at % 2), F64(at / 2 % 2), F64(at / 4)) * 2.0 - 1.0 })

// Toward the faces, edges and corners of a cube.
pub const directions: List<Vector> = List
  .filled_by(27, at => vec3(F64(at % 3), F64(at / 3 % 3), F64(at / 9)) - 1.0)
  .filter_map(direction => direction.normalize())

test "the roll comes first, and the yaw last" {
  quarter = 90.0.to_radians()
  turn = from_roll_pitch_yaw(vec3(quarter, 0.0, quarter))
  expect (turn.x - vec3(0.0, 1.0, 0.0)).length() < 1e-12
  expect (turn.y - vec3(0.0, 0.0, 1.0)).length() < 1e-12
  expect (from_roll_pitch_yaw(vec3(0.0, quarter, 0.0)).x - vec3(0.0, 0.0, -1.0)).length() < 1e-12
}
