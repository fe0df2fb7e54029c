// A robot as its file describes it, in meters, kilograms and radians. Nothing here has been
// checked, so a mass may be negative and a joint may name a part that doesn't exist. A line is
// that of the attribute that gives a value, or of the nearest tag if the attribute was left out.
import ./elements { Attribute, Element, Span }
import ./geometry { Frame, Matrix, Vector }
import ./meshes { Hull, Mesh }

pub data Robot { name: Text, line: Int, parts: List<Part>, joints: List<Joint> }

// `source` and `library` are kept so that the part can be read again with a correction. If meshes
// aren't opened, it has no library and no `mesh_tags`.
pub data Part {
  name: Text,
  line: Int,
  source: Element,
  library: Library?,
  mesh_tags: List<MeshTag>,
  inertial: Inertial?,
  visual: Shapes,
  collision: Shapes,
  angles: List<Angle>,
}

// Returns none for a part that's only a frame of reference, which exporters write as all zeros.
pub fn Part.matter(self) -> Inertial? {
  inertial = try @inertial
  if inertial.mass == 0.0 and inertial.inertia == Matrix.from_scale(Vector.zero()) { return none }
  inertial
}

pub fn Part.has_shapes(self) -> Bool { not @visual.is_empty() or not @collision.is_empty() }

pub fn Part.has_unmeasured_shape(self) -> Bool {
  @visual.has_unmeasured_shape or @collision.has_unmeasured_shape
}

pub fn Part.is_bare(self) -> Bool { @matter() is none and not @has_shapes() }

pub fn Part.solids(self) -> List<Solid> { @visual.solids + @collision.solids }

// Returns the solids that show how big the part is. There are none if it has no shapes, or if an
// unmeasured one is among both its visual and its collision shapes.
pub fn Part.outline(self) -> List<Solid> {
  if @visual.is_known() or @collision.is_known() { @solids() } else { [] }
}

// By convention, a base named "world" isn't part of the robot, but what the robot is bolted to.
pub fn Part.is_world(self) -> Bool { @name == "world" }

// `center` is the center of mass, and `inertia` is about that point. Both use the part's own axes.
pub data Inertial {
  mass: F64,
  center: Vector,
  inertia: Matrix,
  axes: Matrix,  // The axes that the inertia was written in.
  mass_line: Int,
  center_line: Int,
  inertia_line: Int,  // That of the tag, since all six of its values count.
}

// A mesh that's measured is one of the solids. Nothing is known of other meshes, or of shapes that
// only some simulators have, such as a capsule.
pub data Shapes { solids: List<Solid> = [], has_unmeasured_shape: Bool = false }

pub fn Shapes.is_empty(self) -> Bool { @solids.is_empty() and not @has_unmeasured_shape }
pub fn Shapes.is_known(self) -> Bool { not @solids.is_empty() and not @has_unmeasured_shape }

// Returns the shapes as they are if meshes aren't opened.
pub fn Shapes.unopened(self) -> Shapes {
  Shapes {
    solids: @solids.filter(solid => not solid.is_mesh()),
    has_unmeasured_shape: @has_unmeasured_shape or @solids.any(solid => solid.is_mesh()),
  }
}

// What was found for each of the model's filenames.
pub type Library = Frozen<Map<Text, MeshFile>>

// An unmeasured file is in another format, or has no volume at any scale.
pub type MeshFile = missing | bad | unmeasured | hull(Frozen<Hull>)

pub data MeshTag {
  opening: Span,
  filename: Attribute,
  written_scale: Attribute?,
  scale: Vector,
  file: MeshFile,
}

pub fn MeshTag.measured(self) -> Mesh? {
  if @file is :hull(hull) { Mesh.of(hull, @scale) } else { none }
}

// A solid is centered on its frame, and a cylinder lies along that frame's z.
pub data Solid { form: Form, frame: Frame, lines: SolidLines }

pub fn Solid.is_mesh(self) -> Bool { @form is :mesh(_) }

// `size` is for a box's size, a radius or a scale, `length` for a cylinder's length, and `turn` for
// an rpy or a quaternion.
pub data SolidLines { tag: Int, size: Int, length: Int, xyz: Int, turn: Int }

pub type Form =
  | box(size: Vector)
  | cylinder(radius: F64, length: F64)
  | sphere(radius: F64)
  | mesh(Mesh)

pub table JointKind | has_axis: Bool | has_range: Bool {
  revolute          | true           | true
  continuous        | true           | false
  prismatic         | true           | true
  fixed             | false          | false
  floating          | false          | false
  planar            | false          | false
}

// `origin` is the child's frame within the parent's when the joint is at zero, and `axis` is in the
// child's frame. `effort` is the most torque or force that the motor has.
pub data Joint {
  name: Text,
  line: Int,
  source: Element,
  kind: JointKind,
  parent: Mention,
  child: Mention,
  origin: Frame,
  angles: List<Angle>,
  axis: Vector,
  range: Range?,
  effort: F64?,
  lines: JointLines,
}

pub data JointLines {
  kind: Int,
  xyz: Int,
  turn: Int,
  axis: Int,
  lower: Int,
  upper: Int,
  effort: Int,
}

// A roll, a pitch or a yaw, as it was written.
pub data Angle { radians: F64, line: Int }

pub data Range { lower: F64, upper: F64 }

// The name of a part or a joint, and a line where it's written.
pub data Mention { name: Text, line: Int }

pub fn Part.mention(self) -> Mention { Mention { name: @name, line: @line } }

pub fn Robot.parts_where(self, is_wanted: fn(Part) -> Bool) -> List<Mention> {
  @parts.filter_map(part => if is_wanted(part) { part.mention() } else { none })
}

pub fn Robot.joints_where(self, is_wanted: fn(Joint) -> Bool) -> List<Mention> {
  @joints.filter_map(joint => {
    if is_wanted(joint) { Mention { name: joint.name, line: joint.line } } else { none }
  })
}
