import vectors { vec3 }
import extra/space { Quat }
import ./geometry { Matrix }
import ./helpers {
  cube, inertial, joint, link, origin, report_on, robot_file, shape, verdict, written,
}

// Returns the verdict on a cart with a wheel at each of two places, and the plane that was used.
fn cart(body: Str, left: Str, right: Str, axle: Str) -> Text {
  lines = [link("base", cube(body))] + [("left", left), ("right", right)].map(((name, xyz)) => {
    link(name, cube()) + joint("continuous", "base", name, origin(xyz) + "<axis xyz='{axle}'/>")
  })

  "{verdict(lines)}:{report_on(robot_file(lines)).notes[0].message.cut_text("plane").1 else ""}"
}

test cart {
  "0 0 0", "0 0.2 0", "0 -0.2 0", "0 1 0"      => ": y = 0"
  "0 0 0", "-0.2 0 0", "0.2 0 0", "1 0 0"      => ": x = 0"
  "0 0.2 0", "0 0.4 0", "0 0 0", "0 1 0"       => ": y = 0.2"
  "0 0 0", "0.2 0.2 0", "-0.2 -0.2 0", "1 1 0" => ": through (0, 0, 0) that faces (0.7071, 0.7071, 0)"
  "0 0 0", "0 0.2 0", "0 -0.15 0", "0 1 0"     => "3 mirror_place: y = 0"
  "0 0 0", "0 0.2 0", "0 0.2 0", "0 1 0"       => "3 mirror_place: y = 0"
  "0 0 0", "-0.2 0 0", "0.15 0 0", "1 0 0"     => "3 mirror_place: x = 0"
  "0 0 0", "0.1 0.2 0", "-0.1 -0.2 0", "0 1 0" => "3 mirror_place: y = 0"
  "0 0 0", "0 0 0.2", "0 0 -0.2", "0 0 1"      => "3 mirror_place: y = 0"
}

// These robots are generated in overall coordinates and mirrored by negating y. Then every part is
// written in local axes of its own.
type Triple = [i8; 3]
type Place = space.Pose<F64>

data Segment {
  parent: u8,
  kind: Motion,
  hinge: Triple,
  axis: Triple,
  center: Triple,
  tilt: Triple,
  limits: [i8; 2],
  local: [LocalAxes; 2],
}

type Motion = revolute | prismatic | fixed
data LocalAxes { turn: Triple, is_axis_reversed: Bool, along_axis: i8 }
type Limb = List<Segment> where 1 <= it.size <= 4

type Mistake =
  | heavier
  | shifted_center
  | wider_range
  | longer_shape
  | other_inertia
  | weaker_motor
  | tilted_axis
  | farther_out
  | farther_forward
  | higher

fn meters(steps: Triple) -> Vector { vec3(F64(steps[0]), F64(steps[1]), F64(steps[2])) / 500.0 }
fn turn(steps: Triple) -> Quat<F64> { Quat.from_rotation_vector(meters(steps) * 12.0) }

fn relative(outer: Place, inner: Place) -> (Text, Text) {
  place = outer.inverse().times(inner)
  (yaw, pitch, roll) = place.turn.to_euler(:zyx)
  (written(place.at), "{roll} {pitch} {yaw}")
}

fn displacement(mistake: Mistake?) -> Vector {
  match mistake {
    some(:farther_out) => vec3(0.0, -0.03, 0.0)
    some(:farther_forward) => vec3(0.03, 0.0, 0.0)
    some(:higher) => vec3(0.0, 0.0, 0.03)
    else => Vector.zero()
  }
}

// Returns an axis that's about 6° off.
fn tilted(axis: Vector) -> Vector {
  across = axis.cross(if axis.x.abs() < 0.7 { vec3(1.0, 0.0, 0.0) } else { vec3(0.0, 1.0, 0.0) })
  axis + across * (0.1 / across.length())
}

// Returns a line for each segment. The last one has the mistake, if there is one.
fn limb_lines(limb: [Segment], side: Int, trunk: Place, mistake: Mistake?) -> List<Text> {
  flip = vec3(1.0, if side == 0 { 1.0 } else { -1.0 }, 1.0)
  var places: List<Place> = [trunk], names: List<Text> = ["trunk"], lines = List<Text>()
  for at, segment in limb {
    wrong = if at == limb.size - 1 { mistake } else { none }
    (local, parent) = (segment.local[side], Int(segment.parent) % (at + 1))
    name = "{["left", "right"][side]}_{at}"

    // The mirror image of a turn goes the other way about the mirrored axis.
    slanted = (meters(segment.axis) + 0.001) * flip
    axis = slanted / slanted.length() * if segment.kind == :revolute { flip.y } else { 1.0 }
    hinge = (meters(segment.hinge) + vec3(0.0, 0.3, 0.0)) * flip + displacement(wrong)
    place = Place { turn: turn(local.turn), at: hinge + axis * (F64(local.along_axis) / 2000.0) }
    body = Place {
      turn: Quat.from_rotation_vector(meters(segment.tilt) * 12.0 * flip * flip.y),
      at: hinge + meters(segment.center) * flip * 0.1,
    }

    lower = F64(min(segment.limits[0], segment.limits[1])) / 2000.0
    upper = F64(max(segment.limits[0], segment.limits[1])) / 2000.0
      + if wrong == :wider_range { 0.2 } else { 0.0 }
    (sign, range) = if local.is_axis_reversed {
      (-1.0, "lower='{-upper}' upper='{-lower}'")
    } else {
      (1.0, "lower='{lower}' upper='{upper}'")
    }

    kind = if wrong is some(:wider_range | :weaker_motor | :tilted_axis)
        and segment.kind == :fixed {
      "revolute"
    } else {
      segment.kind.name
    }

    (joint_xyz, joint_rpy) = relative(places[parent], place)
    direction =
      place.turn.inverse().rotate((if wrong == :tilted_axis { tilted(axis) } else { axis }) * sign)
    effort = if wrong == :weaker_motor { 900 } else { 1000 }
    motion = "<axis xyz='{written(direction)}'/><limit {range} effort='{effort}'/>"

    (xyz, rpy) = relative(place, body)
    center = relative(place, Place {
      ..body,
      at: body.at + if wrong == :shifted_center { 0.015 } else { 0.0 },
    }).0

    moments = if wrong == :other_inertia { "0.011 0.009 0.004" } else { "0.011 0.008 0.004" }
    matter = inertial(if wrong == :heavier { "1.1" } else { "1" }, moments, center, rpy)
    box = shape("box size='0.1 0.2 {if wrong == :longer_shape { 0.35 } else { 0.3 }}'", xyz, rpy)
    lines.push(
      link(name, matter + box)
        + joint(kind, names[parent], name, origin(joint_xyz, joint_rpy) + motion)
    )
    places.push(place)
    names.push(name)
  }

  lines
}

// A trunk that's a ball, or a box that faces forward. Its center of mass may be a little off its
// middle, and its origin a long way off.
data Torso { is_box: Bool = false, center: Triple = [0, 0, 0], origin: Triple = [0, 0, 0] }

// The whole robot is also moved and yawed in the world, and the trunk has local axes of its own.
fn generated(
  limb: [Segment],
  trunk_axes: Triple,
  stance: Triple,
  mistake: Mistake?,
  torso: Torso = Torso {},
) -> List<Text> {
  trunk = Place { turn: turn(trunk_axes), at: meters(torso.origin) }
  world = Place { turn: turn([0, 0, stance[2]]), at: meters(stance) }
  (xyz, rpy) = relative(world, trunk)
  (middle, facing) = relative(trunk, Place.identity())
  center = relative(trunk, Place { ..Place.identity(), at: meters(torso.center) * 0.1 }).0
  form = if torso.is_box { "box size='0.6 0.8 1'" } else { "sphere radius='0.5'" }
  body = inertial("10", "1 1 1", center) + shape(form, middle, facing)
  [link("world") + link("trunk", body) + joint("fixed", "world", "trunk", origin(xyz, rpy))]
    + limb_lines(limb, 0, trunk, none)
    + limb_lines(limb, 1, trunk, mistake)
}

test "different local axes alone are never a fault" (
  limb: Limb,
  trunk_axes: Triple,
  stance: Triple,
  torso: Torso,
) {
  expect verdict(generated(limb, trunk_axes, stance, none, torso)) == ""
}

test "a real difference is reported in any local axes" (
  limb: Limb,
  trunk_axes: Triple,
  stance: Triple,
  mistake: Mistake,
  torso: Torso,
) {
  // Limbs that mirror about the trunk's origin pass, so that mustn't move out along with a limb.
  centered = Torso { ..torso, origin: [torso.origin[0], 0, torso.origin[2]] }
  lines = generated(
    limb,
    trunk_axes,
    stance,
    mistake,
    if mistake == :farther_out { centered } else { torso },
  )
  found = report_on(robot_file(lines)).findings
  expect not found.is_empty() and found.all(finding => finding.check.name.starts_with("mirror_"))
  if limb.size > 1 { expect found.all(finding => finding.line == lines.size) }
}

test "a plane that nearly fits doesn't win over one that does" {
  local = LocalAxes { turn: [0, 0, 0], is_axis_reversed: false, along_axis: 0 }
  segment = Segment {
    parent: 0,
    kind: :prismatic,
    hinge: [-40, -119, -35],
    axis: [0, 0, 0],
    center: [0, 0, 0],
    tilt: [0, 0, 0],
    limits: [0, 0],
    local: [local, local],
  }

  expect verdict(generated([segment], [-50, -50, -50], [0, 0, 1], none)) == ""

  // These twins rest within a millimeter of each other, so no landmark shows where the plane is.
  meeting = Segment {
    ..segment,
    hinge: [0, -124, 0],
    axis: [0, -78, 0],
    center: [0, -80, 0],
    limits: [71, 71],
  }

  expect verdict(generated([meeting], [0, 0, 0], [0, -1, each(0, 20)], none)) == ""

  // Tilting the plane would fit both of these centers, and put the blame on the wrong pair.
  sound = Segment { ..segment, hinge: [0, 0, 0] }
  moved =
    generated([sound, Segment { ..sound, limits: [-6, -6] }], [0, 0, 0], [0, 0, 0], :wider_range)
  expect report_on(robot_file(moved)).findings.all(finding => finding.line == 5)
}

test "a limb is never taken for the trunk, even if the base has no mass" {
  wheels = ["left", "right"].map(
    name => link(name, cube()) + joint("fixed", "base", name, origin("0 0.2 0"))
  )
  expect verdict([link("base")] + wheels) == "3 mirror_place"
}

test "a missing minus sign is reported in a robot whose axles run along x" {
  expect cart("0 0 0", "0.2 0 0", "0.2 0 0", "1 0 0") == "3 mirror_place: x = 0"
}

type Attachment = fixed | continuous
type Stride = Int where -20 <= it <= 20

// Only the sign that should differ between the sides is left out.
test "a limb that's a plain copy of its twin is reported, whichever way the robot faces" (
  quarter_turns: u8,
  forward: Stride,
  kind: Attachment,
  is_mesh: Bool,
  has_foot: Bool,
) {
  facing = quarter_turned(quarter_turns)
  place = origin(written(facing.apply(vec3(F64(forward) / 100.0, 0.2, -0.1))))
  axis = "<axis xyz='{written(facing.y)}'/>"
  body = if is_mesh and kind == :continuous {
    inertial("0.6", "0.001 0.001 0.001") + shape("mesh filename='a.stl'")
  } else {
    cube()
  }

  lines = [link("base", cube())] + ["left", "right"].map(name => {
    foot = link("{name}_foot") + joint("fixed", name, "{name}_foot", origin("0 0 -0.1"))
    link(name, body)
      + joint(kind.name, "base", name, place + axis)
      + if has_foot { foot } else { "" }
  })

  expect verdict(lines) == "3 mirror_place"
}

test "twins that share a frame aren't copies if their shapes are apart, or can't be seen" {
  form = each("box size='0.05 0.05 0.05'", "mesh filename='a.stl'")
  lines = [link("base", cube())] + [("left", ""), ("right", "-")].map(((name, y)) => {
    link(name, shape(form, "0 {y}0.04 0")) + joint("fixed", "base", name, origin("0.1 0 0"))
  })

  expect verdict(lines) == ""
}

test "how a robot is bolted to a world changes nothing about its symmetry" (
  limb: Limb,
  trunk_axes: Triple,
  stance: Triple,
  torso: Torso,
  bolted_at: Triple,
  bolted_turn: Triple,
  is_misplaced: Bool,
) {
  mistake: Mistake? = if is_misplaced { :shifted_center } else { none }
  free =
    generated(limb, trunk_axes, stance, mistake, torso).map(line => line.replace("world", "base"))
  (xyz, rpy) = relative(Place.identity(), Place { turn: turn(bolted_turn), at: meters(bolted_at) })
  bolted = free + [link("world") + joint("fixed", "world", "base", origin(xyz, rpy))]
  expect verdict(free).is_empty() != is_misplaced
  expect verdict(bolted).is_empty() != is_misplaced
}

test "limbs that mirror about the base's origin still do in a world" (
  bolted_at: Triple,
  bolted_turn: Triple,
) {
  (xyz, rpy) = relative(Place.identity(), Place { turn: turn(bolted_turn), at: meters(bolted_at) })
  lines = [("left", "0 0.2 0"), ("right", "0 -0.2 0"), ("crate", "0 0.05 0.1")].map(
    ((name, at)) => {
      link(name, cube()) + joint("fixed", "base", name, origin(at))
    }
  )

  expect verdict(lines + [link("base")]) == ""
  expect verdict(
    lines + [link("base"), link("world"), joint("fixed", "world", "base", origin(xyz, rpy))]
  ) == ""
}

test "bare frames between the parts of one limb change nothing" (
  limb: Limb,
  frame_counts: [u8; 4],
  is_left: Bool,
  is_heavier: Bool,
) {
  plain = generated(limb, [0, 0, 0], [0, 0, 0], if is_heavier { :heavier } else { none })
  side = if is_left { "left" } else { "right" }
  framed = plain.map(line => {
    var text = line
    for at, count in frame_counts {
      for step in 0..Int(count % 3) {
        (before, some(after)) = text.cut_text("'/><child link='{side}_{at}'/>") else break
        (start, some(parent)) = before.cut_last('\'') else panic("a joint has a parent")
        frame = "{side}_{at}_axes_{step}"
        text = "{start}'{frame}'/><child link='{side}_{at}'/>{after}{link(frame)}{joint("fixed", parent, frame)}"
      }
    }

    text
  })

  expect verdict(framed) == verdict(plain)
}

// Each door reaches from its hinge to the robot's middle, where their centers of mass meet.
fn doors(facing: Matrix, kind: Str, hinge: Vector, axis: Vector) -> Text {
  verdict(
    [link("base", cube())] + [("left", 1.0), ("right", -1.0)].map(((name, sign)) => {
      flip = vec3(1.0, sign, 1.0)
      (at, direction) = (facing.apply(hinge * flip), facing.apply(axis * flip))
      link(name, cube(written(facing.y * (-hinge.y * sign))))
        + joint(kind, "base", name, origin(written(at)) + "<axis xyz='{written(direction)}'/>")
    })
  )
}

fn quarter_turned(count: u8) -> Matrix {
  geometry.rotation(vec3(0.0, 0.0, 1.0), F64(count % 4) * 90.0.to_radians())
}

test "twins whose centers of mass meet in the middle still mirror" {
  expect doors(quarter_turned(each(1, 0)), "continuous", vec3(0.1, 0.1, 0.0), vec3(0.0, 0.0, 1.0))
    == ""
}

test "hinged twins that meet in the middle pass, whichever way the robot faces" (
  quarter_turns: u8,
  forward: Stride,
  up: Stride,
  tilt: Stride,
  is_axis_level: Bool,
) {
  hinge = vec3(F64(forward) / 100.0, 0.1, F64(up) / 100.0)
  across = F64(tilt) / 20.0
  axis = if is_axis_level { vec3(1.0, across, 0.0) } else { vec3(0.0, across, 1.0) }
  expect doors(quarter_turned(quarter_turns), "continuous", hinge, axis) == ""

  // Nothing can show which way is across for parts that are fixed, so then it's y.
  expect doors(quarter_turned(0), "fixed", hinge, axis) == ""
}

test "limbs in any local axes get the same verdict with quaternions" (
  limb: Limb,
  trunk_axes: Triple,
  stance: Triple,
  mistake: Mistake?,
  torso: Torso,
  seed: u64,
) {
  file = robot_file(generated(limb, trunk_axes, stance, mistake, torso))
  helpers.expect_same_with_quaternions(file, seed)
}

// Each twin has the same turns, and the two ways to write one differ in their last digits.
test "a limb that's a plain copy of its twin is reported, however their turns are written" (
  quarter_turns: u8,
  joint_turn: Triple,
  shape_turn: Triple,
  seed: u64,
) {
  place = origin(written(quarter_turned(quarter_turns).y * 0.2), written(meters(joint_turn) * 12.0))
  body = shape("box size='0.1 0.2 0.3'", "0.01 0 0", written(meters(shape_turn) * 12.0))
  lines = [link("base", cube())]
    + ["left", "right"].map(name => link(name, body) + joint("fixed", "base", name, place))

  expect verdict(lines) != ""
  helpers.expect_same_with_quaternions(robot_file(lines), seed)
}

// Both parts are turned to face backward, and only the right one's turn is written as a quaternion.
fn turned_twins(left_xyz: Str, right_xyz: Str) -> Text {
  verdict([
    link("base", cube()),
    link("left", cube()) + joint("fixed", "base", "left", origin(left_xyz, "0 0 3.14159")),
    link("right", cube())
      + joint("fixed", "base", "right", "<origin xyz='{right_xyz}' quat_xyzw='0 0 1 0'/>"),
  ])
}

test turned_twins {
  "0.2 0 0", "0.2 0 0"            => "3 mirror_place"
  "0.2 0 0", "-0.2 0 0"           => ""
  "0.2 0.0004 0", "0.2 -0.0004 0" => ""
}

// The first twins slide, and rest with their centers of mass 0.9 mm apart. The mistake is on
// line 5.
test "sliding twins that are shut aren't blamed for another pair's mistake" {
  local = LocalAxes { turn: [0, 0, 0], is_axis_reversed: false, along_axis: 0 }
  shut = Segment {
    parent: 0,
    kind: :prismatic,
    hinge: [0, -121, 0],
    axis: [0, 0, 0],
    center: [0, -116, 0],
    tilt: [0, 0, 0],
    limits: [-119, -119],
    local: [local, local],
  }

  limb: List<Segment> = [shut, Segment { ..shut, hinge: [0, -119, 0] }]
  expect verdict(generated(limb, [0, 35, 24], [0, 0, 0], :higher)) == "5 mirror_place"
}

// The doors slide across the robot, at a slant or straight, and are shut at its middle.
test "shut sliding twins pass wherever another pair is, whichever way the robot faces" (
  quarter_turns: u8,
  slant: [Stride; 2],
  forward: Stride,
  stray: [Stride; 2],
) {
  facing = quarter_turned(quarter_turns)
  lines = [link("base", cube())] + [("left", 1.0), ("right", -1.0)].flat_map(((side, y)) => {
    slide = facing.apply(vec3(F64(slant[0]) / 20.0, y, F64(slant[1]) / 20.0))
    door = origin(written(facing.x * (F64(forward) / 100.0)))
      + "<axis xyz='{written(slide)}'/><limit upper='0.1'/>"

    // The right lamp is always too high, and may be too far forward or back.
    offset = if y > 0.0 {
      Vector.zero()
    } else {
      vec3(F64(stray[0]), 0.0, F64(stray[1].abs() + 1)) / 100.0
    }

    lamp = origin(written(facing.apply(vec3(0.0, 0.02 * y, 0.0) + offset)))
    [
      link("{side}_door", inertial("0.6", "0.001 0.001 0.001"))
        + joint("prismatic", "base", "{side}_door", door),
      link("{side}_lamp", cube()) + joint("fixed", "base", "{side}_lamp", lamp),
    ]
  })

  expect verdict(lines) == "5 mirror_place"
}
