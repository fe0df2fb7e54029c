import math { pi }
import random
import vectors { vec3 }
import extra/space { Quat }
import server/scenarios
import ./findings { Note }
import ./helpers {
  as_collision, collision, cube, inertial, joint, link, mesh, multiline_link, named_robot, origin,
  shape,
}
import ./main { expect_report, no_twins, unstood, with_tool }
import ./model { Robot }
import ./parts { Ball, Kind, any_mesh, faults, inertia_of, part_with }
import ./untested
import ./urdf

// A robot of one part, which is drawn as a mesh and collides only at these balls.
fn meshed(name: Str, center: Str, mass: Str, moments: Str, radius: Str, balls: [Str]) -> Text {
  shapes = [shape(mesh("package://bot/meshes/{name}.stl", "1 1 1"))]
    + balls.map(xyz => collision("sphere radius='{radius}'", xyz))
  named_robot(name, [multiline_link(name, mass, moments, center, shapes)])
}

const foot_moments = "0.0002231 0.0016161 0.0016685"

fn foot(mass: Str, moments: Str) -> Text {
  balls = ["-0.05 0.025 -0.03", "-0.05 -0.025 -0.03", "0.12 0.03 -0.03", "0.12 -0.03 -0.03"]
  meshed("foot", "0.0265 0 -0.0164", mass, moments, "0.005", balls)
}

const unopened =
  "2: note: meshes aren't opened, so only boxes, cylinders and spheres were tested in"

const enlarged = "2: note: the mesh was taken to be larger than the other shapes of"

test "a real foot with a mesh and four contact balls isn't too dense" with scenarios {
  with_tool(() => {
    expect_report("", foot("0.608", foot_moments), 0, [
      "{unopened} 'foot'",
      "{enlarged} 'foot'",
      no_twins,
      "foot (1 part, 0 joints): no faults found",
    ])
  })
}

test "a real shin with a mesh and a ball at its tip isn't off its shapes" with scenarios {
  moments = "0.000998 0.001014 3.2e-05"
  with_tool(() => {
    expect_report("", meshed("shin", "0 0 -0.107", "0.166", moments, "0.02", ["0 0 -0.2"]), 0, [
      "{unopened} 'shin'",
      "{enlarged} 'shin'",
      no_twins,
      "shin (1 part, 0 joints): no faults found",
    ])
  })
}

test "a foot in grams is still too dense, and is told so by its own shapes" with scenarios {
  with_tool(() => {
    expect_report("", foot("608", foot_moments), 1, [
      "4: error: 'foot' is denser than any material: 608 kg in 0.000002094 m³ is 290300000 kg/m³ [too-dense]",
      "  possible cause: grams entered as kilograms. The test passes with",
      "    line 4: <mass value='0.608'/>",
      "{unopened} 'foot'",
      no_twins,
      "foot (1 part, 0 joints): 1 error, 0 warnings",
    ])
  })
}

test "a foot with a placeholder for its inertia fails that test alone" with scenarios {
  with_tool(() => {
    expect_report("", foot("0.608", "1 1 1"), 1, [
      "5: error: 'foot' has too much inertia: its mass would have to be 1.282 m from an axis, but its shapes reach only 0.1041 m [inertia-too-large]",
      "  hint: it may be a placeholder, or have been taken about the joint and not the center of mass",
      "  possible cause: kg·cm² entered as kg·m². The test passes with",
      "    line 5: <inertia ixx='0.0001' iyy='0.0001' izz='0.0001' ixy='0' ixz='0' iyz='0'/>",
      "  or: g·m² entered as kg·m². The test passes with",
      "    line 5: <inertia ixx='0.001' iyy='0.001' izz='0.001' ixy='0' ixz='0' iyz='0'/>",
      "{unopened} 'foot'",
      "{enlarged} 'foot'",
      no_twins,
      "foot (1 part, 0 joints): 1 error, 0 warnings",
    ])
  })
}

test "a small part on a shin with a mesh isn't far from the ball at its tip" with scenarios {
  model = """
    <robot name="leg">
    <link name="world"/>
    {joint("fixed", "world", "shin")}
    <link name="shin">
    {inertial("0.01", "4e-7 4e-7 4e-7", "0 0 -0.3")}
    {shape("mesh filename='shin.stl'")}
    {collision("sphere radius='0.01'", "0 0 -0.3")}
    </link>
    {joint("fixed", "shin", "imu", origin("0 0 -0.05"))}
    <link name="imu">
    {inertial("0.01", "4.167e-07 4.167e-07 6.667e-07")}
    {collision("box size='0.02 0.02 0.01'")}
    </link>
    </robot>
    """

  with_tool(() => {
    expect_report("", model, 0, [
      "4: note: meshes aren't opened, so only boxes, cylinders and spheres were tested in 'shin'",
      "4: note: the mesh was taken to be larger than the other shapes of 'shin'",
      no_twins,
      unstood(4, "'shin'"),
      "leg (3 parts, 2 joints): no faults found",
    ])
  })
}

// One of the few small solids that a drawn part has beside its mesh.
data Contact { kind: Kind, sizes: [u8; 3], at: [i8; 3], rpy: [i8; 3] }
type Contacts = List<Contact> where 1 <= it.size <= 4

fn vector_of(steps: [i8; 3]) -> Vector { vec3(F64(steps[0]), F64(steps[1]), F64(steps[2])) }

fn Contact.meters(self) -> Vector {
  vec3(F64(@sizes[0]), F64(@sizes[1]), F64(@sizes[2])) / 10000.0 + 0.002
}

fn Contact.written(self) -> Text {
  form: Text = match @kind {
    :box => "box size='{helpers.written(@meters() * 2.0)}'"
    :cylinder => "cylinder radius='{@meters().x}' length='{@meters().z * 2.0}'"
    :sphere => "sphere radius='{@meters().x}'"
  }

  shape(form, helpers.written(vector_of(@at) / 1000.0), helpers.written(vector_of(@rpy) / 40.0))
}

// Returns how far the solid gets from the part's origin, by trying its corners or points all around
// its rims.
fn Contact.farthest(self) -> F64 {
  (half, center, rpy) = (@meters(), vector_of(@at) / 1000.0, vector_of(@rpy) / 40.0)
  points = match @kind {
    :box => List.filled_by(4, at => half * vec3(F64(at % 2 * 2 - 1), F64(at / 2 * 2 - 1), 1.0))
    :cylinder => List.filled_by(3600, at => {
      Vector.of(space.direction_from_degrees(F64(at) / 10.0) * half.x, half.z)
    })
    :sphere => return center.length() + half.x
  }

  turn = Quat.from_euler(:zyx, rpy.z, rpy.y, rpy.x)
  points
      .map(
        point => max((center + turn.rotate(point)).length(), (center - turn.rotate(point)).length())
      )
      .max()
    else panic("there are points")
}

// In the last of these, the first solid is drawn beside the mesh, if there's another to collide
// with.
type MeshUse = visual | collision | beside_solid

data Meshed { contacts: Contacts, use: MeshUse }

fn Meshed.radius(self) -> F64 {
  @contacts.map(contact => contact.farthest()).max() else panic("there's a solid")
}

// `drawn` is the mesh, or nothing.
fn Meshed.shapes(self, drawn: Str) -> Text {
  all = @contacts.map(contact => contact.written())
  match @use {
    :collision => all.join("") + as_collision(drawn)
    :beside_solid if all.size > 1 => all[0] + drawn + as_collision(all[1..].join(""))
    else => drawn + as_collision(all.join(""))
  }
}

fn is_about_room(finding: Finding) -> Bool {
  finding.check is :too_dense | :center_outside | :inertia_too_large
}

// The body is two lumps as dense as osmium. Each may fill the ball, or be a speck at its very edge.
test "a real body within the ball about its solids is never too dense, off them or too spread out" (
  part: Meshed,
  lumps: [Ball; 2],
) {
  radius = part.radius()
  sizes = lumps.map(lump => radius * (F64(lump.radius) + 1.0) / 256.0)
  places = List.filled_by(2, at => lumps[at].center().normalize_or_zero() * (radius - sizes[at]))

  // Lumps that overlap share their matter.
  is_apart = (places[0] - places[1]).length() >= sizes[0] + sizes[1]
  first_share = F64(lumps[0].density) / 255.0
  shares = if is_apart { [1.0, 1.0] } else { [1.0 - first_share, first_share] }
  masses = List.filled_by(2, at => 22_590.0 * shares[at] * 4.0 / 3.0 * pi * sizes[at].powi(3))

  mass = masses.sum()
  center = (places[0] * masses[0] + places[1] * masses[1]) / mass
  spin = 0.4 * (masses[0] * sizes[0].powi(2) + masses[1] * sizes[1].powi(2))
  moments = inertia_of(List.filled_by(2, at => (masses[at], places[at] - center)), spin)
  inside = inertial("{mass}", moments, helpers.written(center)) + part.shapes(any_mesh)
  expect faults(part_with(inside)).filter(is_about_room) == []
}

fn notes_on(part: Part) -> List<Note> {
  untested.notes(Robot { name: "", line: 1, parts: [part], joints: [] })
}

// Returns mass properties that are on either side of each limit for a ball, or impossible.
fn any_matter(seed: u64, radius: F64) -> Text {
  var rng = random.new(seed)
  mass = 4.0 / 3.0 * pi * radius.powi(3) * [-1.0, 5.0, 500.0, 24_000.0, 26_000.0, 1e6][rng.below(6)]
  center = (vec3(rng.float(), rng.float(), rng.float()) * 2.0 - 1.0) * radius
  moment = mass * (radius * 3.0 * rng.float()).powi(2)
  moments = "{moment} {moment} {moment * [0.01, 1.0, 1.0, 3.0][rng.below(4)]}"
  inertial("{mass}", moments, helpers.written(center))
    .replace("<mass", "\n<mass")
    .replace("<inertia ", "\n<inertia ")
}

test "a mesh only excuses what the ball would pass, and then there's a note" (
  part: Meshed,
  seed: u64,
) {
  matter = any_matter(seed, part.radius())
  (with_mesh, without) =
    (part_with(matter + part.shapes(any_mesh)), part_with(matter + part.shapes("")))
  of_ball = faults(part_with(matter + shape("sphere radius='{part.radius()}'")))
  due = faults(without).filter(finding => {
    not is_about_room(finding) or of_ball.any(each => each.check == finding.check)
  })

  expect faults(with_mesh) == due
  expect notes_on(with_mesh).any(note => note.message.contains("larger"))
    == (due != faults(without))
  expect notes_on(without) == []

  // This types in each correction, and checks that it clears its finding.
  _ = helpers.suggestions_for([link("a", matter + part.shapes(any_mesh))])
}

// The disk's rim is 0.05 m from the origin, and a ball of that radius holds 13.09 kg at the most.
test "the ball is no larger than it has to be" {
  disk = collision("cylinder radius='0.04' length='0.002'", "0 0 0.029")
  checks = ["13.08", "13.1"].map(mass => {
    faults(part_with(inertial(mass, "0.014 0.014 0.014") + any_mesh + disk)).map(each => each.check)
  })

  expect checks == [[], [:too_dense]]
}

test "the parts that need the ball share one note, right after the one about meshes" {
  (matter, tip) = (inertial("1", "0.01 0.01 0.01"), shape("sphere radius='0.01'", "0 0 0.2"))
  robot = urdf.read(helpers.robot_file([
    link("a", matter),
    link("b", cube() + as_collision(any_mesh)),
    link("c", matter + tip + as_collision(any_mesh)),
    link("d", matter + tip),
    link("e", matter + any_mesh + as_collision(tip)),
  ]))

  expect untested.notes(robot).map(note => "{note.line}: {note.message}") == [
    "2: meshes aren't opened, so only boxes, cylinders and spheres were tested in 'b', 'c' and 'e'",
    "3: the mesh was taken to be larger than the other shapes of 'c' and 'e'",
    "1: there were no shapes to compare with the mass and joints of 'a'",
  ]
}

// The shin's one solid is a ball at its tip, so its own ball has a radius of 0.31 m. A cube hangs
// from it at height `z`. Returns the findings, and the note about that ball.
fn on_shin(drawn: Str, z: Str) -> Text {
  tip = collision("sphere radius='0.01'", "0 0 -0.3")
  report = helpers.report_on(helpers.robot_file([
    link("shin", shape(drawn) + tip),
    link("imu", cube()),
    joint("fixed", "shin", "imu", origin("0 0 {z}")),
  ]))

  (
    report.findings.map(each => each.message.trim_prefix("joint 'to_imu' puts 'imu' "))
      + report.notes.map(each => each.message[..]).filter(each => each.contains("larger"))
  ).join("; ")
}

test on_shin {
  "mesh filename='a.stl'", "0.2"  => ""
  "mesh filename='a.stl'", "0.3"  => "the mesh was taken to be larger than the other shapes of 'shin'"
  "mesh filename='a.stl'", "2.16" => "the mesh was taken to be larger than the other shapes of 'shin'"
  "mesh filename='a.stl'", "2.18" => "2.47 m outside the shapes of its parent, 'shin'"
  "mesh filename='a.stl'", "6"    => "6 m from its parent, 'shin'"
  "sphere radius='0.001'", "2.16" => "2.159 m outside the shapes of its parent, 'shin'"
}
