// Reads a URDF file into a Robot. It only refuses what it can't understand. Whether the values
// make sense is for the checks to say.
import vectors { vec3 }
import ./elements { Attribute, Element }
import ./geometry { Frame, Matrix, Vector }
import ./model {
  Angle, Form, Inertial, Joint, JointKind, JointLines, Library, Mention, MeshTag, Part, Range,
  Robot, Shapes, Solid, SolidLines,
}
import ./typos

pub data Problem { line: Int, message: Text }
pub data Unreadable { problems: List<Problem> }

// No robot comes near this, and below it none of the checks' products can overflow.
const largest_number = 1e30

// Fails with the first problem in each part and joint, so that one run shows most of them. If
// meshes are opened, `library` has all of the text's `mesh_filenames`.
pub fn read(text: Str, library: Library? = none) -> Robot {
  top = elements.parse(text) catch e {
    fail Unreadable { problems: [Problem { line: e.line, message: e.message }] }
  }

  if top.tag != "robot" {
    message = "expected a URDF file, which starts with <robot> and not <{top.tag}>"
    fail Unreadable { problems: [Problem { line: top.line(), message }] }
  }

  name = top.attribute("name")?.value else "robot"
  var robot = Robot { name, line: top.line(), parts: [], joints: [] }, problems = List<Problem>()
  for element in top.children {
    add_element(edit robot, element, library) catch problem { problems.push(problem) }
  }

  if not problems.is_empty() { fail Unreadable { problems } }
  robot
}

// Returns each filename once. It's for `read` to say what's wrong with the text.
pub fn mesh_filenames(text: Str) -> List<Text> {
  top = elements.parse(text) catch _ { return [] }
  var names = Set<Text>()
  for link in top.children {
    if link.tag != "link" { continue }
    for mesh in mesh_elements(link) {
      if mesh.attribute("filename") is some(filename) { names.add(filename.value) }
    }
  }

  names.keys()
}

fn mesh_elements(link: Element) -> List<Element> {
  link.children
    .filter(each => each.tag is "visual" | "collision")
    .flat_map(each => each.children.filter(holder => holder.tag == "geometry"))
    .flat_map(holder => holder.children.filter(shape => shape.tag == "mesh"))
}

const xacro_advice = "expand the file with xacro first"

fn add_element(edit robot: Robot, element: Element, library: Library?) {
  refuse_strays(element, "robot")
  if element.tag == "link" { robot.parts.push(read_part(element, library)) }
  if element.tag == "joint" { robot.joints.push(read_joint(element)) }
}

// The tags and attributes that can be left out of each tag without anyone noticing.
table optional_names(tag: Str) -> Str {
  "robot"                               => "link joint"
  "link"                                => "inertial visual collision"
  "inertial" or "visual" or "collision" => "origin"
  "geometry"                            => "box cylinder sphere"
  "mesh"                                => "scale"
  "joint"                               => "origin axis limit"
  "origin"                              => "xyz rpy quat_xyzw"
  "limit"                               => "lower upper effort"
  _                                     => ""
}

// Unknown names are ignored, since each simulator has its own. But a misspelled <origin> would then
// quietly become zero, so a name that's one slip from a known one is refused. So is a macro, which
// might stand for anything.
fn refuse_strays(element: Element, parent_tag: Str) {
  if element.tag.starts_with("xacro:") {
    fail Problem { line: element.line(), message: "<{element.tag}> is a macro: {xacro_advice}" }
  }

  refuse_typo(element.tag, element.line(), parent_tag)
  if not optional_names(parent_tag).words().has(element.tag) and element.tag != "geometry" {
    return
  }

  for each in element.attributes { refuse_typo(each.name, each.line, element.tag) }
  for each in element.children { refuse_strays(each, element.tag) }
}

fn refuse_typo(name: Str, line: Int, tag: Str) {
  meant =
    optional_names(tag).words().first_where(known => typos.is_near_miss(known, name)) else return
  if meant != name {
    fail Problem { line, message: "<{tag}> has no '{name}': did you mean '{meant}'?" }
  }
}

pub fn read_part(link: Element, library: Library?) -> Part {
  Part {
    name: attribute(link, "name").value,
    line: attribute_line(link, "name"),
    source: link,
    library,
    inertial: if optional_child(link, "inertial") is some(found) {
      read_inertial(found)
    } else {
      none
    },
    visual: read_shapes(link, "visual", library),
    collision: read_shapes(link, "collision", library),
    mesh_tags: if library is some(files) {
      mesh_elements(link).map(mesh => read_mesh_tag(mesh, files))
    } else {
      []
    },
    angles: read_part_angles(link),
  }
}

fn read_inertial(inertial: Element) -> Inertial {
  origin = read_origin(inertial)
  mass = child(inertial, "mass")
  inertia = child(inertial, "inertia")
  (xx, yy, zz) = (number(inertia, "ixx"), number(inertia, "iyy"), number(inertia, "izz"))
  (xy, xz, yz) = (number(inertia, "ixy"), number(inertia, "ixz"), number(inertia, "iyz"))
  written = Matrix { x: vec3(xx, xy, xz), y: vec3(xy, yy, yz), z: vec3(xz, yz, zz) }
  Inertial {
    mass: number(mass, "value"),
    center: origin.at,
    inertia: geometry.turned_inertia(written, origin.linear),
    axes: origin.linear,
    mass_line: attribute_line(mass, "value"),
    center_line: line_of(inertial, "origin", "xyz"),
    inertia_line: inertia.line(),
  }
}

fn read_shapes(link: Element, tag: Str, library: Library?) -> Shapes {
  var shapes = Shapes {}
  for element in link.children {
    if element.tag != tag { continue }
    origin = read_origin(element)
    holder = child(element, "geometry")
    [shape] = holder.children
      else fail Problem { line: holder.line(), message: "<geometry> should hold exactly one shape" }

    if read_form(shape, library) is some(form) {
      lines = SolidLines {
        tag: shape.line(),
        size: attribute_line(shape, size_name(form)),
        length: attribute_line(shape, "length"),
        xyz: line_of(element, "origin", "xyz"),
        turn: turn_line(element),
      }

      // A mesh may be anywhere in its file, so its <origin> needn't be at its center.
      frame = if form is :mesh(mesh) {
        Frame { ..origin, at: origin.transform_point(mesh.center) }
      } else {
        origin
      }

      shapes.solids.push(Solid { form, frame, lines })
    } else {
      shapes.has_unmeasured_shape = true
    }
  }

  shapes
}

table size_name(form: Form) -> Str {
  :box(_)                       => "size"
  :cylinder(_, _) or :sphere(_) => "radius"
  :mesh(_)                      => "scale"
}

// Returns none for a mesh that can't be measured, and for a shape that only some simulators have.
fn read_form(shape: Element, library: Library?) -> Form? {
  match shape.tag {
    "box" => :box(vector(attribute(shape, "size")))
    "cylinder" => :cylinder(number(shape, "radius"), number(shape, "length"))
    "sphere" => :sphere(number(shape, "radius"))
    "mesh" => :mesh(try read_mesh_tag(shape, try library).measured())
    else => none
  }
}

fn read_mesh_tag(mesh: Element, library: Library) -> MeshTag {
  for each in mesh.attributes { refuse_typo(each.name, each.line, mesh.tag) }
  filename = attribute(mesh, "filename")
  written_scale = mesh.attribute("scale")
  MeshTag {
    opening: mesh.opening,
    filename,
    written_scale,
    scale: if written_scale is some(scale) { vector(scale) } else { vec3(1.0, 1.0, 1.0) },
    file: library.get(filename.value) else panic("every filename was looked for"),
  }
}

pub fn read_joint(joint: Element) -> Joint {
  written_kind = attribute(joint, "type")
  kind = JointKind.from_name(written_kind.value)
    else fail bad_value(written_kind, "one of {JointKind.all.map(each => each.name).join(", ")}")

  axis = if kind.has_axis { optional_child(joint, "axis") } else { none }
  limit = if kind.has_axis { optional_child(joint, "limit") } else { none }
  Joint {
    name: attribute(joint, "name").value,
    line: attribute_line(joint, "name"),
    source: joint,
    kind,
    parent: read_mention(child(joint, "parent")),
    child: read_mention(child(joint, "child")),
    origin: read_origin(joint),
    angles: read_angles(joint),
    axis: if axis is some(found) { vector(attribute(found, "xyz")) } else { vec3(1.0, 0.0, 0.0) },
    range: if kind.has_range { read_range(child(joint, "limit")) } else { none },
    effort: if limit is some(found) { read_bound(found, "effort", 1.0) } else { none },
    lines: JointLines {
      kind: written_kind.line,
      xyz: line_of(joint, "origin", "xyz"),
      turn: turn_line(joint),
      axis: line_of(joint, "axis", "xyz"),
      lower: line_of(joint, "limit", "lower"),
      upper: line_of(joint, "limit", "upper"),
      effort: line_of(joint, "limit", "effort"),
    },
  }
}

fn read_mention(element: Element) -> Mention {
  link = attribute(element, "link")
  Mention { name: link.value, line: link.line }
}

fn read_range(limit: Element) -> Range {
  Range {
    lower: read_bound(limit, "lower", -1.0) else 0.0,
    upper: read_bound(limit, "upper", 1.0) else 0.0,
  }
}

// Exporters write a huge number for "no limit", so a bound may be any size in its `open_direction`.
fn read_bound(limit: Element, name: Str, open_direction: F64) -> F64? {
  written = try limit.attribute(name)
  if written.value.trim().to_float() is some(bound) and bound * open_direction > largest_number {
    return largest_number * open_direction
  }

  numbers(written, 1)[0]
}

fn read_origin(element: Element) -> Frame {
  origin = optional_child(element, "origin") else return Frame.identity()
  at = if origin.attribute("xyz") is some(xyz) { vector(xyz) } else { Vector.zero() }
  Frame { linear: read_turn(origin), at }
}

fn read_turn(origin: Element) -> Matrix {
  rpy = origin.attribute("rpy")
  quaternion = origin.attribute("quat_xyzw") else return geometry.from_roll_pitch_yaw(
    if rpy is some(angles) { vector(angles) } else { Vector.zero() }
  )

  if rpy is not none {
    fail Problem { line: quaternion.line, message: "<origin> has both rpy and quat_xyzw" }
  }

  geometry.from_quaternion(numbers(quaternion, 4))
    else fail bad_value(quaternion, expected_numbers(4))
}

fn read_part_angles(link: Element) -> List<Angle> {
  var angles = List<Angle>()
  for element in link.children {
    if element.tag is "inertial" | "visual" | "collision" { angles.append(read_angles(element)) }
  }

  angles
}

fn read_angles(element: Element) -> List<Angle> {
  origin = optional_child(element, "origin") else return []
  rpy = origin.attribute("rpy") else return []
  numbers(rpy, 3).map(radians => Angle { radians, line: rpy.line })
}

fn number(element: Element, name: Str) -> F64 { numbers(attribute(element, name), 1)[0] }

fn vector(written: Attribute) -> Vector {
  values = numbers(written, 3)
  vec3(values[0], values[1], values[2])
}

fn numbers(written: Attribute, count: Int) -> List<F64> {
  words = written.value.words().list()
  values = words.filter_map(word => word.to_float())
  if words.size != count or values.size != count {
    fail bad_value(written, expected_numbers(count))
  }

  if not values.all(value => value.abs() <= largest_number) {
    fail bad_value(written, "between -1e30 and 1e30")
  }

  values
}

table expected_numbers(count: Int) -> Str {
  1    => "a number"
  3    => "three numbers"
  else => "four numbers, not all zero"
}

fn bad_value(written: Attribute, expected: Str) -> Problem {
  var message = "{written.name}=\"{written.value}\" should be {expected}"
  if written.value.has('$') { message += ": {xacro_advice}" }
  if written.value.has(',') { message += ", with no commas" }
  Problem { line: written.line, message }
}

fn attribute(element: Element, name: Str) -> read Attribute {
  element.attribute(name)
    else fail Problem { line: element.line(), message: "<{element.tag}> needs {name}=\"...\"" }
}

fn child(element: Element, tag: Str) -> read Element {
  optional_child(element, tag)
    else fail Problem { line: element.line(), message: "<{element.tag}> needs <{tag}>" }
}

fn optional_child(element: Element, tag: Str) -> read Element? {
  at = try element.children.find_where(each => each.tag == tag)
  if element.children[at + 1..].first_where(each => each.tag == tag) is some(second) {
    fail Problem { line: second.line(), message: "<{element.tag}> has a second <{tag}>" }
  }

  element.children[at]
}

// Returns the line of a child's attribute, or of the nearest tag if it was left out.
fn line_of(element: Element, tag: Str, name: Str) -> Int {
  holder = element.children.first_where(each => each.tag == tag) else return element.line()
  attribute_line(holder, name)
}

fn turn_line(element: Element) -> Int {
  origin = element.children.first_where(each => each.tag == "origin") else return element.line()
  origin.attribute("quat_xyzw")?.line else attribute_line(origin, "rpy")
}

fn attribute_line(element: Element, name: Str) -> Int {
  element.attribute(name)?.line else element.line()
}
