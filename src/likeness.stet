// Compares twins' shapes: whether one side's solids fill the mirror image of the other's. Their
// order, their own axes and how they divide up the space don't matter.
//
// `mismatch` takes these steps, the cheapest first, and stops at the first difference:
// 1. `outline_mismatch` compares how far the two sides extend, in a few fixed directions. That
//    can't show what lies between the outermost solids, so the rest look at one solid at a time.
// 2. `fits_image` passes a solid that has a counterpart on the other side, as most do. It compares
//    their two outlines, and then asks `bump` for a point that those directions missed.
// 3. `sampled_gap` tries a sample of any other solid's points: its `points_in`, and each `bump`
//    where there's a mesh. This comes before the search, since the worst of a sample shows the size
//    of a fault better than the search's first find does.
// 4. `coverage.bare_point` searches all through that solid, for a gap that the sample missed.
import vectors { vec3 }
import ./coverage
import ./geometry { Frame, Matrix, Vector, directions }
import ./model { Solid }
import ./planes { Plane }
import ./solids

// A point that's out by twice the tolerance has to be found, so the search is for a little less.
const searched_tolerances = 1.5

// Returns a difference that's out of tolerance, in meters, if there is one.
pub fn mismatch(plane: Plane, left: [Solid], right: [Solid]) -> F64? {
  if outline_mismatch(plane, left, right) is some(meters) { return meters }

  // Far from the origin, rounding could swamp the tolerance, and a search would never end.
  centered = Plane { ..plane, through: Vector.zero() }
  shift = Frame { ..Frame.identity(), at: -plane.through }
  (a, b) =
    (left.map(each => solids.placed(each, shift)), right.map(each => solids.placed(each, shift)))
  uncovered(centered, a, b) else uncovered(centered, b, a)
}

// Whether one of the `others` is the solid's mirror image, all by itself.
pub fn has_image(plane: Plane, solid: Solid, others: [Solid]) -> Bool {
  others.any(other => fits_image(plane, solid, other) and fits_image(plane, other, solid))
}

// Compares how far the solids extend in each direction.
fn outline_mismatch(plane: Plane, left: [Solid], right: [Solid]) -> F64? {
  worst = try directions
    .map(direction => {
      (
        extent(plane, left, plane.reflect_direction(direction)) - extent(plane, right, direction)
      ).abs()
    })
    .max()

  if worst > tolerance_for(plane, left, right) { worst } else { none }
}

fn extent(plane: Plane, shapes: [Solid], direction: Vector) -> F64 {
  (solids.farthest_point_of_all(shapes, direction) - plane.through).dot(direction)
}

// Returns the tolerance at the solids' farthest point, on the side where that's nearer.
fn tolerance_for(plane: Plane, left: [Solid], right: [Solid]) -> F64 {
  planes.tolerance_at(min(solids.reach(left, plane.through), solids.reach(right, plane.through)))
}

// Returns how far some point of the shapes' image is from the `others`, if that's too far.
fn uncovered(plane: Plane, shapes: [Solid], others: [Solid]) -> F64? {
  tolerance = tolerance_for(plane, shapes, others)
  for solid in shapes {
    if others.any(other => fits_image(plane, solid, other)) { continue }
    if sampled_gap(plane, solid, others, tolerance) is some(gap) { return gap }
    margin = tolerance * searched_tolerances
    if coverage.bare_point(image_of(plane, solid), others, margin) is some(point) {
      return solids.distance_to(others, point)
    }
  }

  none
}

// Whether the solid is about the same as the other's image, and has no bump that's outside it.
fn fits_image(plane: Plane, solid: Solid, other: Solid) -> Bool {
  if not plane.mirrors(solid.frame.at, other.frame.at) { return false }
  tolerance = tolerance_for(plane, [solid], [other])
  outline_mismatch(plane, [solid], [other]) is none
    and (solids.is_plainly_within(image_of(plane, solid), other, tolerance)
      or bump(plane, solid, other, tolerance) is none)
}

fn image_of(plane: Plane, solid: Solid) -> Solid {
  solids.placed(solid, Frame { linear: plane.reflection(), at: plane.reflect(Vector.zero()) })
}

// A solid may have a corner, a bump or a flat that no fixed set of directions would show. This
// returns a point of `solid` whose image is outside `other`.
fn bump(plane: Plane, solid: Solid, other: Solid, tolerance: F64) -> Vector? {
  geometry.protrusion(
    tolerance,
    direction => solids.farthest_point(solid, direction),
    direction => plane.reflect(solids.farthest_point(other, plane.reflect_direction(direction))),
  )
}

// Returns how far the worst of the sampled points' images is from the `others`, if any is too far.
// This is where twins of many pieces spend their time, and it's a little quicker inlined.
inline fn sampled_gap(plane: Plane, solid: Solid, others: [Solid], tolerance: F64) -> F64? {
  bumps = others
    .filter(other => solid.is_mesh() or other.is_mesh())
    .filter_map(other => bump(plane, solid, other, tolerance))
  images = (points_in(solid) + bumps).map(inside => plane.reflect(inside))
  bare = images.filter(image => {
    others.all(other => solids.offset_from(other, image, tolerance) is not none)
  })

  bare.map(image => solids.distance_to(others, image)).max()
}

// A mesh's own axes depend on how it's stored, so these stand in. They're unlikely to be square to
// one of its faces, where rounding would pick the farthest point.
const oblique: Matrix = geometry.from_roll_pitch_yaw(vec3(0.31, 0.47, 0.73))

// Returns points on the way from a solid's center to its surface, in each direction.
fn points_in(solid: Solid) -> List<Vector> {
  turn = if solid.is_mesh() { oblique } else { solid.frame.linear }
  directions.flat_map(direction => {
    surface = solids.farthest_point(solid, turn.apply(direction))
    List.filled_by(9, step => solid.frame.at.mix(surface, F64(step) / 8.0))
  })
}
