// Draws meshes for the tests, and writes them as STL files. A surface is a list of points, three
// for each triangle.
import vectors { vec3 }
import ./geometry { Vector }

// Returns triangles that have just these points for their corners. Only those are ever measured.
pub fn through(corners: [Vector]) -> List<Vector> {
  List.filled_by(corners.size * 3, at => corners[(at / 3 + at % 3) % corners.size])
}

pub fn block(size: Vector, center: Vector = Vector.zero()) -> List<Vector> {
  through(List.filled_by(8, at => {
    center + size * (vec3(F64(at % 2), F64(at / 2 % 2), F64(at / 4)) - 0.5)
  }))
}

pub fn as_text(surface: [Vector]) -> Text {
  facets = surface.chunks(3).map(triangle => {
    vertices = triangle.map(at => "vertex {at.x} {at.y} {at.z}\n").join("")
    "facet normal 0 0 1\nouter loop\n{vertices}endloop\nendfacet\n"
  })

  "solid part\n{facets.join("")}endsolid part\n"
}

// It begins as a text file does.
pub fn as_binary(surface: [Vector]) -> List<u8> {
  var file = copy "solid part".pad_end(80).bytes
  file.put_le32(u32(surface.size / 3))
  for triangle in surface.chunks(3) {
    file.grow_by(12, 0)
    for at in triangle {
      for coordinate in [at.x, at.y, at.z] { file.put_le32(F32(coordinate).bits()) }
    }

    file.put_le16(0)
  }

  file
}
