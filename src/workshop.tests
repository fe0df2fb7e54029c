// Stores meshes in any of the ways that a CAD program might, for the tests of whole reports.
import random { Rng }
import vectors { vec3 }
import ./geometry { Vector }
import ./helpers { written }
import ./mesh_folder
import ./model { Library, MeshFile }
import ./surfaces { any_vector }

pub type Workshop { pub rng: Rng, files: Map<Text, MeshFile> = Map() }

pub fn Workshop.new(seed: u64) -> Workshop { Workshop { rng: random.new(seed) } }

pub fn Workshop.library(self) -> Library { Frozen.of(@files) }

// Saves a surface just as it is, and returns its filename.
pub fn Workshop.save(edit self, surface: [Vector], is_text: Bool = true, stem: Str = "") -> Text {
  name = "{stem}{@files.size}.stl"
  contents = if is_text {
    surfaces.as_text(surface).into_bytes()
  } else {
    surfaces.as_binary(surface)
  }

  @files[name] = mesh_folder.file_of(contents)
  name
}

// Returns a <visual> that puts this surface in its part. The file has other axes, another origin
// and other units, and its triangles are shuffled.
pub fn Workshop.shape(edit self, surface: [Vector]) -> Text {
  unit = [1.0, 0.001, 0.0254, 40.0][@rng.below(4)]
  stretch = if @rng.chance(0.3) { any_vector(edit @rng).abs() + 0.2 } else { vec3(1.0, 1.0, 1.0) }
  scale = stretch * any_vector(edit @rng).map(part => unit.copysign(part))
  rpy = any_vector(edit @rng) * [0.0, 3.0][@rng.below(2)]
  xyz = any_vector(edit @rng) * [0.0, 0.3, 20.0][@rng.below(3)]
  back = geometry.from_roll_pitch_yaw(rpy).transpose()
  var triangles = surface.chunks(3).map(three => three.map(at => back.apply(at - xyz).over(scale)))
  @rng.shuffle(edit triangles)

  // A binary file hasn't the digits for a mesh that's far from its origin.
  name = @save(triangles.flatten(), is_text: xyz.length() > 1.0 or @rng.chance(0.5))
  helpers.shape("mesh filename='{name}' scale='{written(scale)}'", written(xyz), written(rpy))
}

pub fn Workshop.collision(edit self, surface: [Vector]) -> Text {
  helpers.as_collision(@shape(surface))
}

// Returns the surface's image in the plane y = 0.
pub fn mirrored(surface: [Vector]) -> List<Vector> { surface.map(at => Vector { ..at, y: -at.y }) }

// A box that can be written either as itself or as a mesh.
pub data Block { size: Vector, xyz: Vector = Vector.zero(), rpy: Vector = Vector.zero() }

pub fn Block.shape(self) -> Text {
  helpers.shape("box size='{written(@size)}'", written(@xyz), written(@rpy))
}

pub fn Block.surface(self) -> List<Vector> {
  turn = geometry.from_roll_pitch_yaw(@rpy)
  surfaces.block(@size).map(at => turn.apply(at) + @xyz)
}

// Its sides are often alike.
pub fn any_block(edit rng: Rng) -> Block {
  sides = List.filled_by(3, _ => [0.004, 0.05, 0.05, 0.12, 0.4][rng.below(5)])
  Block {
    size: vec3(sides[0], sides[1], sides[2]),
    xyz: any_vector(edit rng) * [0.0, 0.1][rng.below(2)],
    rpy: any_vector(edit rng) * [0.0, 3.0][rng.below(2)],
  }
}
