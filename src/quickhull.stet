// Finds the convex hull of points on a grid. A CAD model is full of points that share a plane, and
// rounding would give answers about those that contradict each other. Whole numbers are exact.

// On a grid of this size, a face's normal fits in an Int.
pub const grid_steps = 1 << 30

pub type Step = Int where 0 <= it <= grid_steps
pub data Point { x: Step, y: Step, z: Step }

// The indexes of three points, counterclockwise as seen from outside.
pub type Triangle = [Size; 3]

// Returns the hull's surface, or nothing if the points are all in one plane.
pub fn triangles(points: [Point]) -> List<Triangle> {
  [a, b, c, d] = first_corners(points) else return []
  var builder = Builder { points, faces: [], face_from: List.filled(points.size, 0) }
  builder.add_face([a, b, c], [1, 2, 3])
  builder.add_face([b, a, d], [0, 3, 2])
  builder.add_face([c, b, d], [0, 1, 3])
  builder.add_face([a, c, d], [0, 2, 1])
  for point in 0..points.size { builder.assign(point, first_face: 0) }

  // Taking the oldest face first makes the hull grow evenly, so that each step changes little.
  var next: Size = 0
  while next < builder.faces.size {
    if not builder.faces[next].outside.is_empty() { builder.grow_from(next) }
    next += 1
  }

  builder.faces.filter(face => not face.is_buried).map(face => face.corners)
}

data Plane { through: Point, x: Int, y: Int, z: Int }

fn Plane.of(a: Point, b: Point, c: Point) -> Plane {
  Plane {
    through: a,
    x: (b.y - a.y) * (c.z - a.z) - (b.z - a.z) * (c.y - a.y),
    y: (b.z - a.z) * (c.x - a.x) - (b.x - a.x) * (c.z - a.z),
    z: (b.x - a.x) * (c.y - a.y) - (b.y - a.y) * (c.x - a.x),
  }
}

// Returns six times the volume between the point and the plane's triangle, which is negative if the
// point is below it.
fn Plane.height(self, point: Point) -> i128 {
  i128(@x) * i128(point.x - @through.x)
    + i128(@y) * i128(point.y - @through.y)
    + i128(@z) * i128(point.z - @through.z)
}

// Returns the corners of a large tetrahedron, of which the last is below the other three.
fn first_corners(points: [Point]) -> [Size; 4]? {
  a = try points.find_min_by(point => point.x)
  start = points[a]
  b = try points.find_max_by(point => {
    (point.x - start.x).abs() + (point.y - start.y).abs() + (point.z - start.z).abs()
  })

  c = try points.find_max_by(point => {
    plane = Plane.of(start, points[b], point)
    plane.x.abs() + plane.y.abs() + plane.z.abs()
  })

  floor = Plane.of(start, points[b], points[c])
  d = try points.find_max_by(point => max(floor.height(point), -floor.height(point)))
  height = floor.height(points[d])
  if height == 0 { none } else if height < 0 { [a, b, c, d] } else { [a, c, b, d] }
}

// `neighbors[n]` is the face across the edge that starts at `corners[n]`. Each point that's still
// outside the hull is listed by one face that it's above.
data Face {
  corners: Triangle,
  neighbors: [Size; 3],
  plane: Plane,
  outside: List<Size> = [],
  is_buried: Bool = false,
}

// For each corner of the hole that's being closed, `face_from` has the new face that starts there.
type Builder { points: [Point], faces: List<Face>, face_from: List<Size> }

fn Builder.add_face(edit self, corners: Triangle, neighbors: [Size; 3]) {
  plane = Plane.of(@points[corners[0]], @points[corners[1]], @points[corners[2]])
  @faces.push(Face { corners, neighbors, plane })
}

// A point that's above none of the faces from `first_face` on is inside the hull, and is dropped.
fn Builder.assign(edit self, point: Size, first_face: Size) {
  for edit face in @faces[first_face..] {
    if face.plane.height(@points[point]) > 0 {
      face.outside.push(point)
      return
    }
  }
}

// Adds the point that's highest above a face. The faces that it can see give way to new ones, from
// the rim of the hole to that point.
fn Builder.grow_from(edit self, start: Size) {
  plane = @faces[start].plane
  apex = @faces[start].outside.max_by(point => plane.height(@points[point]))
    else panic("the face has a point outside it")

  (buried, first_face) = (@bury(start, @points[apex]), @faces.size)
  for face in buried {
    for edge in 0..3 {
      (corners, beyond) = (@faces[face].corners, @faces[face].neighbors[edge])
      if not @faces[beyond].is_buried {
        @add_rim_face([corners[edge], corners[(edge + 1) % 3], apex], beyond)
      }
    }
  }

  for face in first_face..@faces.size {
    following = @face_from[@faces[face].corners[1]]
    @faces[face].neighbors[1] = following
    @faces[following].neighbors[2] = face
  }

  for face in buried {
    for point in replace(edit @faces[face].outside, []) { @assign(point, first_face) }
  }
}

// Marks and returns the faces that the point is above. They all join up with `start`.
fn Builder.bury(edit self, start: Size, point: Point) -> List<Size> {
  var buried: List<Size> = [start], next = 0
  @faces[start].is_buried = true
  while next < buried.size {
    for neighbor in copy @faces[buried[next]].neighbors {
      edit face = @faces[neighbor]
      if not face.is_buried and face.plane.height(point) > 0 {
        face.is_buried = true
        buried.push(neighbor)
      }
    }

    next += 1
  }

  buried
}

// Adds a face whose first edge is shared with `beyond`. Its other neighbors aren't known yet.
fn Builder.add_rim_face(edit self, corners: Triangle, beyond: Size) {
  edge = @faces[beyond].corners.find(corners[1]) else panic("neighbors share an edge")
  @faces[beyond].neighbors[edge] = @faces.size
  @face_from[corners[0]] = @faces.size
  @add_face(corners, [beyond; 3])
}
