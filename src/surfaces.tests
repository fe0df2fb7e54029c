// Draws meshes for the tests, and writes them as STL files. A surface is a list of points, three
// for each triangle.
import random { Rng }
import vectors { vec3 }
import ./geometry { Matrix, Vector }

// Returns triangles that have just these points for their corners. Only those are ever measured.
pub fn through(corners: [Vector]) -> List<Vector> {
  List.filled_by(corners.size * 3, at => corners[(at / 3 + at % 3) % corners.size])
}

pub fn block(size: Vector, center: Vector = Vector.zero()) -> List<Vector> {
  through(List.filled_by(8, at => {
    center + size * (vec3(F64(at % 2), F64(at / 2 % 2), F64(at / 4)) - 0.5)
  }))
}

// The corners are spread evenly, along a spiral.
pub fn ball(radius: F64, corners: Int) -> List<Vector> {
  through(List.filled_by(corners, at => {
    (z, angle) = ((2.0 * F64(at) + 1.0) / F64(corners) - 1.0, F64(at) * 2.399963229728653)
    Vector.of(vectors.vec2(angle.cos(), angle.sin()) * (1.0 - z * z).sqrt(), z) * radius
  }))
}

// Each part is from -1 to 1.
pub fn any_vector(edit rng: Rng) -> Vector {
  vec3(rng.float(), rng.float(), rng.float()) * 2.0 - 1.0
}

pub fn any_turn(edit rng: Rng) -> Matrix {
  geometry.from_roll_pitch_yaw(any_vector(edit rng) * 3.0)
}

pub fn rounded_to_f32(point: Vector) -> Vector { point.to_f32().to_f64() }

pub fn as_text(surface: [Vector]) -> Text {
  facets = surface.chunks(3).map(triangle => {
    vertices = triangle.map(at => "vertex {at.x} {at.y} {at.z}\n").join("")
    "facet normal 0 0 1\nouter loop\n{vertices}endloop\nendfacet\n"
  })

  "solid part\n{facets.join("")}endsolid part\n"
}

// A cube that's 0.1 m across.
pub const cube_file: Text = as_text(block(vec3(0.1, 0.1, 0.1)))

// It begins as a text file does.
pub fn as_binary(surface: [Vector]) -> List<u8> {
  var file = copy "solid part".pad_end(80).bytes
  file.put_le32(u32(surface.size / 3))
  for triangle in surface.chunks(3) {
    file.grow_by(12, 0)
    for at in triangle {
      for coordinate in [at.x, at.y, at.z] { file.put_le32(F32(coordinate).bits()) }
    }

    file.put_le16(0)
  }

  file
}
