import ./surfaces
import ./workshop { Workshop }
import ./helpers {
  collision, cube, inertial, joint, link, origin, report_on, robot_file, shape, verdict,
}

test "a center of mass that's off the middle doesn't excuse a leg that's too far out" {
  file = helpers.walker
    .replace("0 0.06 0", "0 0.07 0")
    .replace("0 0 0.125\"/>\n      <mass", "0 0.005 0.125\"/>\n      <mass")
  expect file.contains("0.005")
  expect report_on(file).findings.map(each => (each.line, each.check)) == [(56, :mirror_place)]
}

// The right wheel is on the second line.
fn wheels(parent: Str, left: Str, right: Str) -> List<Text> {
  [("left", left), ("right", right)].map(((name, xyz)) => {
    link(name, cube()) + joint("continuous", parent, name, origin(xyz) + "<axis xyz='0 1 0'/>")
  })
}

fn chassis_mass(xyz: Str) -> Text { inertial("3", "0.01 0.01 0.01", xyz) }

type Millimeters = Int where -40 <= it <= 40
type Step = Int where -1 <= it <= 1
type Mounting = as_base | in_world | beside_camera | under_frame

// Everything that isn't the chassis's main shape is put halfway between the wheels, give or take
// `miss`, to tempt the plane. Only the origins are kept away, since a plane may pass through those.
test "nothing but the trunk's main shape moves the plane off its origin" (
  excess: Millimeters,
  miss: Millimeters,
  mounting: Mounting,
  origin_side: Step,
  is_switch_first: Bool,
) {
  middle = F64(origin_side) * 0.1
  lure = "0 {middle + F64(excess + miss / 20) / 2000.0} 0"
  (box, switch) =
    (shape("box size='0.3 0.3 0.1'", "0 {middle} 0"), shape("sphere radius='0.01'", lure))
  chassis =
    link("chassis", chassis_mass(lure) + if is_switch_first { switch + box } else { box + switch })
  camera = link("base") + link("camera", cube()) + joint("fixed", "base", "camera", origin(lure))
  (rest, parent): (Text, Str) = match mounting {
    :as_base => ("", "chassis")
    :in_world => (link("world") + joint("fixed", "world", "chassis", origin("20 0 0")), "chassis")
    :beside_camera => (camera + joint("fixed", "base", "chassis"), "chassis")
    :under_frame => (camera + joint("fixed", "base", "chassis"), "base")
  }

  left = "0 {middle + 0.2 + F64(excess) / 1000.0} 0"
  found = verdict(wheels(parent, left, "0 {middle - 0.2} 0") + [rest, chassis])
  if excess.abs() <= 1 { expect found == "" }
  if excess.abs() >= 3 { expect found == "2 mirror_place" }
}

test "a trunk's middle is between its rails, wherever its origin is" {
  rails = shape("box size='0.4 0.05 0.1'", "0 0 0") + shape("box size='0.4 0.05 0.1'", "0 0.2 0")
  chassis = link("chassis", chassis_mass("0 0.105 0") + rails)
  expect verdict(wheels("chassis", "0 0.3 0", "0 -0.1 0") + [chassis]) == ""
  expect verdict(wheels("chassis", "0 0.31 0", "0 -0.1 0") + [chassis]) == "2 mirror_place"
}

// Returns the verdict, and says if the plane was a guess.
fn outcome(lines: [Text]) -> Text {
  is_guess = report_on(robot_file(lines)).notes.any(note => note.message.contains("is a guess"))
  "{verdict(lines)}{if is_guess { "guess" } else { "" }}"
}

fn meshed(center: Str, left: Str, right: Str) -> Text {
  chassis = link("chassis", chassis_mass(center) + shape("mesh filename='chassis.stl'"))
  outcome(wheels("chassis", left, right) + [chassis])
}

test meshed {
  "0 0.005 0", "0 0.2 0", "0 -0.2 0"  => ""
  "0 0 0", "0 0.21 0", "0 -0.2 0"     => "2 mirror_place"
  "0 0.005 0", "0 0.21 0", "0 -0.2 0" => "guess"
  "0 0.2 0", "0 0.4 0", "0 0 0"       => "guess"
}

// Balls have no axes, so only the chassis can show that a plane between them is askew.
fn casters(form: Str, yaw: Str, left: Str, right: Str) -> Text {
  ball = inertial("0.1", "4e-5 4e-5 4e-5") + shape("sphere radius='0.03'")
  outcome(
    [("left", left), ("right", right)].map(((name, xyz)) => {
      link(name, ball) + joint("fixed", "chassis", name, origin(xyz))
    }) + [link("chassis", chassis_mass("0 0 0") + shape(form, rpy: "0 0 {yaw}"))]
  )
}

test casters {
  "box size='0.4 0.3 0.1'", "0", "0.1 0.15 0", "0.1 -0.15 0"              => ""
  "box size='0.4 0.3 0.1'", "0", "0.1 0.15 0", "-0.1 -0.15 0"             => "2 mirror_place"
  "box size='0.4 0.3 0.1'", "0", "0.01 0.15 0", "0 -0.15 0"               => "2 mirror_place"
  "box size='0.4 0.3 0.1'", "0", "0 0.15 0.01", "0 -0.15 0"               => "2 mirror_place"
  "box size='0.4 0.3 0.1'", "-0.588", "0.1 0.15 0", "-0.1 -0.15 0"        => ""
  "cylinder radius='0.2' length='0.1'", "0", "0.1 0.15 0", "-0.1 -0.15 0" => ""
  "cylinder radius='0.2' length='0.1'", "0", "0 0.15 0.01", "0 -0.15 0"   => "2 mirror_place"
  "mesh filename='chassis.stl'", "0", "0.1 0.15 0", "-0.1 -0.15 0"        => "guess"
}

test "where a robot is put in the world doesn't excuse a limb" {
  chassis = link("chassis", chassis_mass("0 0 0") + shape("box size='0.3 0.3 0.1'"))
  world = link("world") + joint("fixed", "world", "chassis", origin("0 -0.005 0"))
  expect verdict(wheels("chassis", "0 0.21 0", "0 -0.2 0") + [chassis, world]) == "2 mirror_place"

  // Limbs that are bolted to the world itself owe nothing to what stands between them.
  expect verdict(wheels("world", "0 0.2 0", "0 -0.2 0") + [chassis, world]) == ""
}

test "the trunk is what carries the limbs, even if a load on it is heavier" {
  chassis = link("chassis", chassis_mass("0 0 0") + shape("box size='0.3 0.3 0.1'"))
  crate = link("crate", inertial("9", "0.05 0.05 0.05") + shape("box size='0.2 0.2 0.2'"))
    + joint("fixed", "chassis", "crate", origin("0 0.005 0.15"))
  expect verdict(wheels("chassis", "0 0.21 0", "0 -0.2 0") + [chassis, crate]) == "2 mirror_place"
}

test "a chassis that's drawn askew in its own axes still shows where a limb belongs" {
  box = shape("box size='0.3 0.2 0.1'", rpy: "0 0 {0.6.atan2(0.8)}")
  lines = wheels("chassis", "-0.12 0.16 0", "0.16 -0.13 0")
    .map(line => line.replace("0 1 0", "-0.6 0.8 0"))
  found = report_on(robot_file(lines + [link("chassis", chassis_mass("0 0 0") + box)])).findings
  expect found[0].message.ends_with("not (0.12, -0.16, 0)")
}

test "a robot that's bolted on its side to a wall still mirrors" {
  chassis = link("chassis", chassis_mass("0 0 0") + shape("box size='0.3 0.3 0.1'"))
  wall = link("world") + joint("fixed", "world", "chassis", origin("0 0 1", "1.5708 0 0"))
  expect verdict(wheels("chassis", "0 0.2 0", "0 -0.2 0") + [chassis, wall]) == ""
  expect verdict(wheels("chassis", "0 0.21 0", "0 -0.2 0") + [chassis, wall]) == "2 mirror_place"
}

// The mesh is off to one side. What it's fixed to may have a mass, a solid or neither.
test "a trunk's or a hand's mesh has no say in the plane" (seed: u64) {
  var made = Workshop.new(seed)
  mesh = made.shape(surfaces.block(vec3(0.3, 0.3, 0.1), vec3(0.0, 0.02, 0.0)))
  form = "box size='0.1 0.1 0.1'"
  inside = ["", chassis_mass("0 0.005 0"), collision(form), shape(form)][made.rng.below(4)]

  (suffix, y) = (["", "_finger"][made.rng.below(2)], [0.0, 0.005, 0.02][made.rng.below(3)])
  file = robot_file(
    [link("chassis", inside + mesh)] + [("left", y + 0.2), ("right", y - 0.2)].map(((side, at)) => {
      name = "{side}{suffix}"
      link(name, cube()) + joint("fixed", "chassis", name, origin("0 {at} 0"))
    })
  )

  (opened, unopened) = (report_on(file, made.library()), report_on(file))
  expect opened.findings.filter(each => each.check.name.starts_with("mirror"))
    == unopened.findings.filter(each => each.check.name.starts_with("mirror"))
  expect opened.notes.filter(each => each.message.contains("plane"))
    == unopened.notes.filter(each => each.message.contains("plane"))
}
