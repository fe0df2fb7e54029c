// Measures a mesh as the convex hull of its points. Each measure depends on that solid alone, and
// not on how its surface is divided up or which axes it's stored in.
import vectors { vec3 }
import ./extremes
import ./geometry { Matrix, Vector }
import ./inertia
import ./quickhull { Point, grid_steps }

// A file's hull, which is found once however it's scaled. `center` is that of its volume. Along
// each axis, `extent` is how far it ranges and `outermost` how far it gets from the file's origin.
// `radius` is how far it gets from its center. The rest is about that center, and in units of that
// extent.
pub type Hull {
  center: Vector,
  extent: Vector,
  outermost: Vector,
  radius: F64,
  corners: extremes.Tree,
  volume: F64,
  spread: Matrix,             // The covariance of the points within it.
  large_faces: List<Vector>,  // Their normals.
}

// Returns none if the points have no room between them.
pub fn Hull.of(points: [Vector]) -> Hull? {
  require not points.is_empty()

  (low, high) = geometry.bounds(points)
  extent = high - low
  if extent.x == 0.0 or extent.y == 0.0 or extent.z == 0.0 { return none }

  // Once they're sorted, the order of the triangles has left no trace.
  on_grid = Set.of(points.map(point => snapped((point - low).over(extent))))
    .keys()
    .sorted_by(point => (point.x, point.y, point.z))
  places = on_grid.map(point => vec3(F64(point.x), F64(point.y), F64(point.z)) / F64(grid_steps))
  triangles = quickhull.triangles(on_grid)
  middle = try center_of(cones(places, triangles, places[0]))
  around = cones(places, triangles, middle)
  volume = around.sum(cone => cone.volume)
  corners = Set.of(triangles.flat_map(triangle => triangle)).keys().map(at => places[at] - middle)
  Hull {
    center: low + middle * extent,
    extent,
    outermost: low.abs().max(high.abs()),
    radius: try corners.map(corner => (corner * extent).length()).max(),
    corners: extremes.Tree.of(corners),
    volume,
    spread: second_moment(around) / volume,
    large_faces: large_faces(around, volume),
  }
}

fn snapped(share: Vector) -> Point {
  Point { x: step(share.x), y: step(share.y), z: step(share.z) }
}

fn step(share: F64) -> quickhull.Step {
  (share * F64(grid_steps)).round().to_int(0, grid_steps) else panic("a share is from 0 to 1")
}

// The space between one of a hull's triangles and a point within it. `base` is measured from that
// point.
data Cone { tip: Vector, base: [Vector; 3], volume: F64 }

fn cones(places: [Vector], triangles: [quickhull.Triangle], tip: Vector) -> List<Cone> {
  triangles.map(([a, b, c]) => {
    base = [places[a] - tip, places[b] - tip, places[c] - tip]
    Cone { tip, base, volume: base[0].dot(base[1].cross(base[2])).abs() / 6.0 }
  })
}

fn Cone.base_sum(self) -> Vector { @base[0] + @base[1] + @base[2] }

fn center_of(all: [Cone]) -> Vector? {
  volume = all.sum(cone => cone.volume)
  if volume == 0.0 { return none }
  var center = Vector.zero()
  for cone in all {
    center += (cone.tip + cone.base_sum() / 4.0) * (cone.volume / volume)
  }

  center
}

// This is about the cones' tip.
fn second_moment(all: [Cone]) -> Matrix {
  var total = Matrix.from_scale(Vector.zero())
  for cone in all {
    for at in [cone.base[0], cone.base[1], cone.base[2], cone.base_sum()] {
      total += Matrix { x: at * at.x, y: at * at.y, z: at * at.z } * (cone.volume / 20.0)
    }
  }

  total
}

// A face is large if its cones have this share of the volume. Each of a box's has a sixth, however
// it's scaled.
const large_face_share = 0.15

// Cones are sampled at even steps through the volume, so a large face has about 19 of the samples.
// Only a plane that has a few of them is worth measuring.
const face_samples = 128.0
const fewest_samples = 4

fn large_faces(all: [Cone], volume: F64) -> List<Vector> {
  var samples = List<Cone>(), passed = 0.0
  for cone in all {
    passed += cone.volume / volume * face_samples
    while passed >= 1.0 {
      samples.push(cone)
      passed -= 1.0
    }
  }

  var found = List<Vector>()
  while samples.pop() is some(sample) {
    (through, normal, before) = (sample.base[0], sample.normal(), samples.size)
    samples.retain(other => not other.is_level_with(through, normal))
    if 1 + before - samples.size < fewest_samples { continue }
    face = all.filter(other => other.is_level_with(through, normal))
    if face.sum(other => other.volume) < volume * large_face_share { continue }

    // A sliver along the face's edge may face any way.
    if face.max_by(other => other.volume) is some(largest) { found.push(largest.normal()) }
  }

  found
}

fn Cone.normal(self) -> Vector { (@base[1] - @base[0]).cross(@base[2] - @base[0]) }

// Whether the base lies in that plane, to a thousandth of the plane's distance from the tip.
fn Cone.is_level_with(self, through: Vector, normal: Vector) -> Bool {
  @base.all(corner => (corner - through).dot(normal).abs() <= through.dot(normal).abs() * 1e-3)
}

// A hull after its `scale`. `center` is in the axes of the file, and the measures are about that
// point. A part of `size` is negative if the mesh is mirrored along that axis.
pub type Mesh { hull: Frozen<Hull>, scale: Vector, size: Vector, pub readonly center: Vector }

// Returns none for a mesh that's flat.
pub fn Mesh.of(hull: Frozen<Hull>, scale: Vector) -> Mesh? {
  mesh = Mesh { hull, scale, size: hull.extent * scale, center: hull.center * scale }
  if mesh.size.max_abs_component() == 0.0 or mesh.is_flat() { none } else { mesh }
}

// A file has only six or seven digits, so a flat mesh that's stored at a tilt has some thickness,
// and more if it's far from the file's origin.
const flat_per_length = 2e-5
const flat_per_offset = 1e-6
const never_flat_per_length = 1e-3

fn Mesh.is_flat(self) -> Bool {
  // For a box, these are its shortest and longest sides.
  spreads = inertia.principal_moments(@spread())
  thickness = (12.0 * max(spreads.least, 0.0)).sqrt() * @size.max_abs_component()
  length = (12.0 * spreads.greatest).sqrt() * @size.max_abs_component()
  thickness <= length * flat_per_length
    or thickness <= min(@center.length() * flat_per_offset, length * never_flat_per_length)
}

// This and `spread` are in units of the largest extent, so that no size overflows them.
fn Mesh.shape(self) -> Vector { @size.map(part => part / @size.max_abs_component()) }

fn Mesh.spread(self) -> Matrix {
  stretch = Matrix.from_scale(@shape())
  stretch.times(@hull.spread).times(stretch)
}

// Returns the largest of the numbers that a box in its place would be written with: one of its
// sides, or one of its coordinates.
pub fn Mesh.largest_number(self) -> F64 {
  (@size * @hull.outermost.over(@hull.extent).map(share => max(share, 1.0))).max_abs_component()
}

pub fn Mesh.volume(self) -> F64 { @hull.volume * (@size.x * @size.y * @size.z).abs() }

// Returns a corner that lies as far as any in that direction.
pub fn Mesh.farthest_point(self, direction: Vector) -> Vector {
  along = direction * @size
  @size * @hull.corners.best(corner => corner.dot(along), bounds => bounds.extent(along))
}

// Returns how far the mesh extends from a point.
pub fn Mesh.reach(self, from: Vector) -> F64 {
  // This is the usual case, and the slowest to search, since all of a ball's corners nearly tie.
  factors = @scale.abs()
  if from == Vector.zero() and factors.x == factors.y == factors.z {
    return @hull.radius * factors.x
  }

  corner = @hull.corners.best(
    each => (each * @size - from).length_squared(),
    bounds => bounds.squared_reach(from, at => at * @size),
  )

  (corner * @size - from).length()
}

// Returns how far it extends from a line through that point.
pub fn Mesh.axial_reach(self, from: Vector, axis: Vector) -> F64 {
  corner = @hull.corners.best(
    each => (each * @size - from).cross(axis).length_squared(),
    bounds => bounds.squared_reach(from.cross(axis), at => (at * @size).cross(axis)),
  )

  (corner * @size - from).cross(axis).length()
}

// Returns the shortest way from the mesh to a point, if that's longer than `margin`.
pub fn Mesh.offset_to(self, point: Vector, margin: F64) -> Vector? {
  geometry.offset_from_hull(point, Vector.zero(), margin, toward => @farthest_point(toward))
}

// Returns the directions that stand for a box's edges: the principal axes, the longest first, and
// the normals of large faces. Where two spreads are alike, as across a square bar, rounding would
// choose their axes, so those are left out.
pub fn Mesh.axes(self) -> List<Vector> {
  spread = @spread()
  inertia.Moments { least, middle, greatest } = inertia.principal_moments(spread)
  (is_long, is_thin) = (greatest > middle * 1.02, middle > least * 1.02)
  principal = [(greatest, is_long), (middle, is_long and is_thin), (least, is_thin)].filter_map(
    ((value, is_distinct)) => if is_distinct { axis_of(spread, value) } else { none }
  )

  var found = List<Vector>()
  for axis in principal
      + @hull.large_faces.filter_map(normal => normal.over(@shape()).normalize()) {
    if found.all(each => each.cross(axis).length() > geometry.rounding) { found.push(axis) }
  }

  found
}

// Returns the eigenvector for an eigenvalue that isn't repeated.
fn axis_of(matrix: Matrix, value: F64) -> Vector? {
  rest = matrix - Matrix.identity() * value
  normals = [rest.x.cross(rest.y), rest.y.cross(rest.z), rest.z.cross(rest.x)]
  (try normals.max_by(normal => normal.length())).normalize()
}
