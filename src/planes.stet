// Reflects points and directions in a plane, and says how closely mirror images have to match.
import ./geometry { Matrix, Vector }
import ./quantities { point }

// `normal` has a length of 1.
pub data Plane { through: Vector, normal: Vector }

pub const length_tolerance = 0.001
pub const angle_tolerance = 0.0175  // One degree.

// Angles are often rounded, as in 3.14, which moves a far part more than a near one.
const drift_per_meter = 0.005

pub fn Plane.reflect_direction(self, direction: Vector) -> Vector {
  direction - @normal * (2.0 * direction.dot(@normal))
}

pub fn Plane.reflect(self, point: Vector) -> Vector {
  @through + @reflect_direction(point - @through)
}

pub fn Plane.distance_to(self, point: Vector) -> F64 { (point - @through).dot(@normal).abs() }

pub fn Plane.reflection(self) -> Matrix {
  axes = Matrix.identity()
  Matrix {
    x: @reflect_direction(axes.x),
    y: @reflect_direction(axes.y),
    z: @reflect_direction(axes.z),
  }
}

// Returns how far apart two points that should be mirror images may be.
pub fn Plane.tolerance(self, left: Vector, right: Vector) -> F64 {
  tolerance_at(min((left - @through).length(), (right - @through).length()))
}

// Returns the tolerance at that distance from a plane's `through`.
pub fn tolerance_at(distance: F64) -> F64 { length_tolerance + drift_per_meter * distance }

pub fn Plane.mirrors(self, left: Vector, right: Vector) -> Bool {
  (@reflect(left) - right).length() <= @tolerance(left, right)
}

// Returns the angle between one axis and the mirror image of another, whichever way each points.
pub fn Plane.skew(self, left: Vector, right: Vector) -> F64 {
  mirrored = @reflect_direction(left)
  mirrored.cross(right).length().atan2(mirrored.dot(right).abs())
}

pub fn Plane.description(self) -> Text {
  axis = @normal.dominant_axis()
  if @normal.component(axis).abs() < 0.999999 {
    return "through {point(@through)} that faces {point(@normal)}"
  }

  "{["x", "y", "z"][axis]} = {@through.component(axis).round_to(4)}"
}
