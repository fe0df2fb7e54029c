// Convex regions with flat faces, which can be cut down by one wall after another.
import ./geometry { Matrix, Vector }

// `outward` has a length of 1.
pub data Wall { through: Vector, outward: Vector }

// Returns how far a point is beyond the wall, which is negative if it's behind it.
pub fn Wall.height(self, point: Vector) -> F64 { (point - @through).dot(@outward) }

pub fn Wall.reversed(self) -> Wall { Wall { ..self, outward: -@outward } }

// Faces are numbered. Just three meet at each corner, so a point where more do is several corners.
pub type Corner { pub readonly at: Vector, faces: [Int; 3] }

// It has no corners once it's all been cut away. Rounding moves none by as much as `blur`.
pub type Polytope { pub readonly corners: List<Corner>, face_count: Int, blur: F64 }

// Returns the box that holds a convex shape, given its `farthest` point in each direction.
pub fn Polytope.around(axes: Matrix, farthest: fn(Vector) -> Vector) -> Polytope {
  var corners: List<Corner> = [Corner { at: Vector.zero(), faces: [0; 3] }]
  for number, axis in [axes.x, axes.y, axes.z] {
    var doubled = List<Corner>()
    for end, outward in [axis, -axis] {
      offset = outward * farthest(outward).dot(outward)
      for corner in corners {
        var faces = corner.faces
        faces[number] = 2 * number + end
        doubled.push(Corner { at: corner.at + offset, faces })
      }
    }

    corners = doubled
  }

  Polytope { corners, face_count: 6, blur: corners.sum(corner => corner.at.length()) * 1e-13 }
}

// Returns the average of the corners.
pub fn Polytope.middle(self) -> Vector? {
  if @corners.is_empty() { return none }
  var total = Vector.zero()
  for corner in @corners { total += corner.at }
  total / F64(@corners.size)
}

// Returns the part that's behind the wall. The corners that are left keep their order, and come
// before the new ones.
pub fn Polytope.behind(self, wall: Wall) -> Polytope {
  // If rounding chose the corners' sides, the faces mightn't join up. So the wall moves clear of
  // them.
  var level = 0.0
  while @corners.any(corner => (wall.height(corner.at) - level).abs() < @blur) { level += @blur }

  kept = @corners.filter(corner => wall.height(corner.at) <= level)
  var added = List<Corner>()
  for lost in @corners {
    above = wall.height(lost.at) - level
    if above <= 0.0 { continue }
    for corner in kept {
      (a, b) = corner.edge_to(lost) else continue
      below = level - wall.height(corner.at)
      at = corner.at.mix(lost.at, below / (below + above))
      added.push(Corner { at, faces: [a, b, @face_count] })
    }
  }

  Polytope { corners: kept + added, face_count: @face_count + 1, blur: @blur }
}

// Returns the two faces that meet between the corners, if they're the ends of an edge.
fn Corner.edge_to(self, other: Corner) -> (Int, Int)? {
  [a, b, c] = @faces
  [(a, b), (a, c), (b, c)].first_where(
    ((one, two)) => other.faces.has(one) and other.faces.has(two)
  )
}
