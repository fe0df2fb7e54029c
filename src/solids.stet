// Measures boxes, cylinders, spheres and meshes. No measure depends on the axes that they're given
// in.
import math { pi }
import vectors { vec3 }
import ./geometry { Frame, Vector }
import ./model { Solid }

// Returns a part's solid in the coordinates that the part's frame is given in.
pub fn placed(solid: Solid, part: Frame) -> Solid {
  Solid { ..solid, frame: part.times(solid.frame) }
}

pub data Dimension { meters: F64, line: Int }

pub fn dimensions(solid: Solid) -> List<Dimension> {
  line = solid.lines.size
  match solid.form {
    :box(size) => [size.x, size.y, size.z].map(meters => Dimension { meters, line })
    :cylinder(radius, length) => [
      Dimension { meters: radius, line },
      Dimension { meters: length, line: solid.lines.length },
    ]
    :sphere(radius) => [Dimension { meters: radius, line }]
    :mesh(_) => [Dimension { meters: span([solid]), line }]
  }
}

pub fn volume(solid: Solid) -> F64 {
  match solid.form {
    :box(size) => size.x * size.y * size.z
    :cylinder(radius, length) => pi * radius * radius * length
    :sphere(radius) => 4.0 / 3.0 * pi * radius.powi(3)
    :mesh(mesh) => mesh.volume()
  }
}

// Returns the directions that a solid's edges run in.
pub fn axes(solid: Solid) -> List<Vector> {
  turn = solid.frame.linear
  match solid.form {
    :box(_) => [turn.x, turn.y, turn.z]
    :cylinder(_, _) => [turn.z]
    :sphere(_) => []
    :mesh(mesh) => mesh.axes().map(axis => turn.apply(axis))
  }
}

// Returns a point of the solid that lies as far as any in that direction.
pub fn farthest_point(solid: Solid, direction: Vector) -> Vector {
  local = solid.frame.linear.transpose().apply(direction)
  solid.frame.transform_point(match solid.form {
    :box(size) => size * local.map(part => 0.5.copysign(part))
    :cylinder(radius, length) => {
      Vector.of(local.xy().normalize_or_zero() * radius, length * 0.5.copysign(local.z))
    }
    :sphere(radius) => local.normalize_or_zero() * radius
    :mesh(mesh) => mesh.farthest_point(local)
  })
}

// Whether one solid is a copy of the other, in the same place. A mesh's frame depends on how it's
// stored, so meshes go by their centers and by how far they extend.
pub fn is_copy(a: Solid, b: Solid) -> Bool {
  if not a.is_mesh() and not b.is_mesh() {
    return a.form == b.form and geometry.is_same_frame(a.frame, b.frame)
  }

  (a.frame.at - b.frame.at).length() < geometry.rounding and geometry.directions.all(direction => {
    (farthest_point(a, direction) - farthest_point(b, direction)).dot(direction).abs()
      < geometry.rounding
  })
}

// Whether a cylinder's end faces that way, so that rounding alone picks its farthest point.
pub fn is_end_on(solid: Solid, direction: Vector) -> Bool {
  solid.form is :cylinder(_, _)
    and solid.frame.linear.z.cross(direction).length() < geometry.rounding
}

pub fn farthest_point_of_all(solids: [Solid], direction: Vector) -> Vector {
  solids.map(solid => farthest_point(solid, direction)).max_by(point => point.dot(direction))
    else panic("there's at least one solid")
}

// Returns the shortest way from the solid to a point, if that's longer than `margin`. Most callers
// only ask whether it is, and inlining spares them the rest.
pub inline fn offset_from(solid: Solid, point: Vector, margin: F64 = 0.0) -> Vector? {
  local = solid.frame.linear.transpose().apply(point - solid.frame.at)
  offset = match solid.form {
    :box(size) =>
      (local.abs() - size * 0.5).max(Vector.zero()) * local.map(part => 1.0.copysign(part))
    :cylinder(radius, length) => {
      across = beyond(Vector { ..local, z: 0.0 }, radius)
      across + beyond(vec3(0.0, 0.0, local.z), length * 0.5)
    }
    :sphere(radius) => beyond(local, radius)
    :mesh(mesh) => try mesh.offset_to(local, margin)
  }

  if offset.length() > margin { solid.frame.linear.apply(offset) } else { none }
}

// Returns what's left of a vector once it's been followed for that length.
fn beyond(vector: Vector, length: F64) -> Vector {
  vector.normalize_or_zero() * max(vector.length() - length, 0.0)
}

// Returns how far a point is from the nearest of the solids, or 0 if it's inside one.
pub fn distance_to(solids: [Solid], point: Vector) -> F64 {
  solids.map(solid => offset_from(solid, point)?.length() else 0.0).min()
    else panic("there's at least one solid")
}

// Whether a quick test shows that no point of one solid is over `margin` outside another.
pub fn is_plainly_within(inner: Solid, outer: Solid, margin: F64) -> Bool {
  shift = (inner.frame.at - outer.frame.at).length()
  match (inner.form, outer.form) {
    (:box(size), :box(_)) => geometry.corners.all(corner => {
      offset_from(outer, inner.frame.transform_point(size * corner * 0.5), margin) is none
    })
    (:sphere(radius), :sphere(outer_radius)) => shift + radius - outer_radius <= margin
    (:cylinder(radius, length), :cylinder(outer_radius, outer_length)) => {
      (axis, outer_axis) = (inner.frame.linear.z, outer.frame.linear.z)
      tilt = min((axis - outer_axis).length(), (axis + outer_axis).length())
      growth = max(radius - outer_radius, 0.0).hypot(max(length - outer_length, 0.0) * 0.5)
      shift + tilt * radius.hypot(length * 0.5) + growth <= margin
    }
    else => false
  }
}

// Returns how far the solids extend from a point, or a little more. Given an `axis`, it measures
// from the line through that point.
pub fn reach(solids: [Solid], from: Vector, axis: Vector? = none) -> F64 {
  var farthest = 0.0
  for solid in solids {
    (half, radius) = match solid.form {
      :box(size) => (size * 0.5, 0.0)
      :cylinder(radius, length) => (vec3(0.0, 0.0, length * 0.5), radius)
      :sphere(radius) => (Vector.zero(), radius)
      :mesh(mesh) => {
        back = solid.frame.linear.transpose()
        local = back.apply(from - solid.frame.at)
        farthest = max(
          farthest,
          if axis is some(line) {
            mesh.axial_reach(local, back.apply(line))
          } else {
            mesh.reach(local)
          },
        )
        continue
      }
    }

    for corner in geometry.corners {
      offset = solid.frame.transform_point(half * corner) - from
      distance = if axis is some(line) { offset.cross(line).length() } else { offset.length() }
      farthest = max(farthest, distance + radius)
    }
  }

  farthest
}

// Returns the average of the solids' centers.
pub fn middle(solids: [Solid]) -> Vector {
  var average = Vector.zero()
  for solid in solids { average += solid.frame.at / F64(solids.size) }
  average
}

// Returns roughly how far it is across the solids, or 0 if there are none.
pub fn span(solids: [Solid]) -> F64 { 2.0 * reach(solids, middle(solids)) }

// Returns how far a point is from the solids and the space between them, if that's over `margin`.
pub fn distance_outside(solids: [Solid], point: Vector, margin: F64) -> F64? {
  geometry
    .offset_from_hull(point, solids[0].frame.at, margin, direction => {
      farthest_point_of_all(solids, direction)
    })
    ?.length()
}
