import random
import server/scenarios { write_file }
import ./main { compared, expect_report, no_twins, with_tool, write_block }
import ./surfaces { any_vector }
import ./workshop { Workshop }
import ./helpers {
  collision, inertial, joint, link, millimeters, multiline_link, named_robot, origin, report_on,
  robot_file, shape, verdict,
}

// A post that's 1 m tall, on a plate of the given shape.
fn post(plate: Str, center: Str) -> Text {
  link(
    "post",
    inertial("1", "0.01 0.01 0.01", center)
      + collision(plate)
      + collision("box size='0.4 0.4 0.1'", "0 0 1"),
  )
}

fn balance(plate: Str, center: Str) -> Text { verdict([post(plate, center)]) }

test balance {
  "box size='0.2 0.2 0.1'", "0.09 0.09 0.9"             => ""
  "box size='0.2 0.2 0.1'", "0.11 0 0.9"                => "1 tips_over"
  "cylinder radius='0.1' length='0.1'", "0.06 0.06 0.9" => ""
  "cylinder radius='0.1' length='0.1'", "0.09 0.09 0.9" => "1 tips_over"
  "sphere radius='0.1'", "0 0 0.9"                      => ""
  "sphere radius='0.1'", "0.02 0 0.9"                   => "1 tips_over"
}

// Returns the overhang that's printed for a part on these feet.
fn overhang(feet: Str, center: Vector) -> F64? {
  matter = inertial("1", "0.001 0.001 0.001", helpers.written(center))
  found = report_on(robot_file([link("a", matter + feet)])).findings
  words = (try found.first_where(finding => finding.check == :tips_over)).message.words().list()
  words[words.size - 2].to_float()
}

// A line through two of the points is an edge if none is to its right. This tries them all, and
// returns the edges' ends.
fn edges_around(points: [Vector]) -> List<(Vector, Vector)> {
  points.flat_map(a => {
    points
      .filter(b => a != b and points.all(other => (b - a).cross(other - a).z > -1e-12))
      .map(b => (a, b))
  })
}

test "an overhang is reported just if it's over 1 mm, and is right to four digits, all the way round" (
  seed: u64,
) {
  var rng = random.new(seed)
  var feet = "", corners = List<Vector>()
  scale = [0.1, 0.6, 4.0][rng.below(3)]
  for _ in 0..rng.between(1, 4) {
    size = vec3(0.01 + rng.float(), 0.01 + rng.float(), 0.1) * scale
    at = any_vector(edit rng) * vec3(scale, scale, 0.0)
    rpy = vec3(0.0, 0.0, rng.float() * [0.0, 6.0][rng.below(2)])
    feet.add(
      collision("box size='{helpers.written(size)}'", helpers.written(at), helpers.written(rpy))
    )
    for signs in geometry.corners[..4] {
      corners.push(at + geometry.from_roll_pitch_yaw(rpy).apply(size * signs * vec3(0.5, 0.5, 0.0)))
    }
  }

  // Straight out from a point of an edge, that point is the nearest.
  for (a, b) in edges_around(corners) {
    outward = (b - a).cross(vec3(0.0, 0.0, 1.0)).normalize_or_zero()
    start = a.mix(b, [0.0, 0.5, rng.float()][rng.below(3)])
    meters = [-0.0005, 0.0, 0.001, 0.001001, 0.004999, 0.0275, 1.234][rng.below(7)]
    expect overhang(feet, start + outward * meters) == if meters > 0.001 { meters } else { none }
  }
}

fn expect_overhang(name: Str, inside: Text, center: Str, meters: Str) {
  with_tool(() => {
    expect_report("", "<robot name='{name}'>{link(name, inside)}</robot>", 1, [
      "1: warning: the robot tips over: it rests on '{name}', and its center of mass at {center} overhangs by {meters} m [tips-over]",
      "  hint: if it's meant to be bolted down, fix its base to a part named 'world'",
      no_twins,
      "{name} (1 part, 0 joints): 0 errors, 1 warning",
    ])
  })
}

test "a cart tips forward as it does backward" with scenarios {
  (x, meters) = each(("-0.305", "0.005"), ("0.305", "0.005"), ("0.306", "0.006"))
  inside = inertial("10", "0.5 0.5 0.5", "{x} 0 0.3")
    + collision("box size='0.6 1 0.1'")
    + collision("box size='1 0.3 0.3'", "0 0 0.3")
  expect_overhang("cart", inside, "({x}, 0, 0.3)", meters)
}

test "a stool's overhang is measured from the line between its feet" with scenarios {
  inside = inertial("4", "0.03 0.03 0.03", "0.1175 0 0.2")
    + collision("box size='0.14 0.07 0.02'", "0.02 0.06 0.01")
    + collision("box size='0.14 0.07 0.02'", "0.02 -0.06 0.01")
    + collision("box size='0.3 0.2 0.2'", "0.05 0 0.2")
  expect_overhang("stool", inside, "(0.1175, 0, 0.2)", "0.0275")
}

test "a wheel's overhang is measured from where it rocks to" with scenarios {
  wheel = collision("cylinder radius='0.1' length='0.2'", rpy: "1.5707963267949 0 0")
  file =
    named_robot("roller", [link("roller", inertial("2", "0.01 0.01 0.01", "0.02 0 0") + wheel)])

  with_tool(() => {
    expect_report("", file, 1, [
      "2: warning: the robot tips over: it rests on 'roller', and its center of mass at (0.02, 0, 0) overhangs by 0.01501 m [tips-over]",
      "  hint: if it's meant to be bolted down, fix its base to a part named 'world'",
      no_twins,
      "roller (1 part, 0 joints): 0 errors, 1 warning",
    ])
  })
}

test "a robot that's bolted to the world can't tip over, but one that floats in it can" {
  parts = [
    link("world", collision("box size='9 9 1'", "0 0 -1")),
    post("sphere radius='0.1'", "0.1 0 0.9"),
  ]
  expect verdict(parts + [joint("fixed", "world", "post")]) == ""
  expect verdict(parts + [joint("floating", "world", "post")]) == "2 tips_over"
}

test "a mesh hides what touches the ground" {
  report = report_on(robot_file([post("mesh filename='plate.stl'", "0.1 0 0.9")]))
  expect report.findings.is_empty()
  expect report.notes.any(note => note.message.starts_with("standing wasn't tested"))
}

// A body of 9 kg on two legs of 0.5 kg, whose knees are on lines 2 and 3 and 0.2 m ahead of the
// middle of the feet. Each foot bears 49.05 N, and each leg's own mass is at its knee.
fn crouch(foot_length: Str, effort: Str) -> Text {
  verdict(
    [
      link(
        "body",
        inertial("9", "0.1 0.1 0.1", "-0.0222222 0 0") + collision("box size='0.3 0.3 0.2'"),
      ),
    ]
      + [("left", "0.1"), ("right", "-0.1")].map(((name, y)) => {
        shapes = collision("sphere radius='0.03'")
          + collision("box size='{foot_length} 0.05 0.02'", "-0.2 0 -0.2")
        link(name, inertial("0.5", "0.002 0.002 0.002") + shapes) + joint(
          "revolute",
          "body",
          name,
          origin("0.2 {y} -0.2") + "<axis xyz='0 1 0'/><limit effort='{effort}'/>",
        )
      })
  )
}

test crouch {
  "0.02", "9.33" => ""
  "0.02", "9.31" => "2 weak_leg, 3 weak_leg"
  "0.2", "4.91"  => ""
  "0.2", "4.9"   => "2 weak_leg, 3 weak_leg"
  "0.5", "0"     => ""
}

test "a knee that's too weak to stand on is told what it would take" with scenarios {
  body = inertial("9", "0.1 0.1 0.1") + collision("box size='0.3 0.3 0.2'")
  leg = inertial("0.5", "0.002 0.002 0.002")
    + collision("sphere radius='0.03'")
    + collision("box size='0.2 0.05 0.02'", "-0.2 0 -0.2")
  motor = "<axis xyz='0 1 0'/><limit lower='-1' upper='1' effort='4.9'/>"
  legs = [("left", "0.1"), ("right", "-0.1")].map(((side, y)) => {
    (name, knee) = ("{side}_leg", origin("0.2 {y} -0.2") + motor)
    link(name, leg) + helpers.named_joint("{side}_knee", "revolute", "body", name, knee)
  })

  file = named_robot("croucher", [link("body", body)] + legs)

  with_tool(() => {
    expect_report("", file, 1, [
      "3: warning: joint 'left_knee' can't hold the robot up on 2 feet: that takes 4.905 N·m, and its effort limit is 4.9 [weak-leg]",
      "  hint: the whole robot has a mass of 10 kg",
      "4: warning: joint 'right_knee' can't hold the robot up on 2 feet: that takes 4.905 N·m, and its effort limit is 4.9 [weak-leg]",
      "  hint: the whole robot has a mass of 10 kg",
      compared(1),
      "croucher (3 parts, 2 joints): 0 errors, 2 warnings",
    ])
  })
}

test "an arm that brushes the ground doesn't carry the base" {
  block = inertial("20", "0.5 0.5 0.5") + collision("box size='0.5 0.5 0.1'")
  hand = inertial("0.1", "1e-4 1e-4 1e-4", "0.3 0 0") + collision("sphere radius='0.05'", "0.3 0 0")
  shoulder =
    joint("revolute", "base", "arm", origin("0.25 0 0") + "<axis xyz='0 1 0'/><limit effort='1'/>")
  lines = [link("base", block), link("arm", hand), shoulder]
  expect verdict(lines) == ""
  expect report_on(robot_file(lines)).notes
    .any(note => note.message.contains("no legs were tested"))
}

test "a hopper whose leg has no collision shape is told that its legs weren't tested"
    with scenarios {
  hip = origin("0.15 0 0") + "<axis xyz='0 1 0'/><limit effort='1'/>"
  model = """
    <robot name="hopper">
    <link name="body">{inertial("5", "0.03 0.03 0.03")}
    {collision("box size='0.2 0.2 0.2'")}</link>
    {joint("continuous", "body", "leg", hip)}
    <link name="leg">{inertial("0.1", "4e-5 4e-5 4e-5", "-0.15 0 -0.2")}
    {shape("box size='0.05 0.05 0.05'", "-0.15 0 -0.2")}</link>
    </robot>
    """

  with_tool(() => {
    expect_report("", model, 0, [
      no_twins,
      "2: note: 'body' touches the ground itself, so no legs were tested for carrying it",
      "hopper (2 parts, 1 joint): no faults found",
    ])
  })
}

// Where a part's shape is. Only one that collides, and is low, can touch the ground.
type Sole = missing | visual | high | low

// Each part hangs from an earlier one. Its shape is well ahead of its joint, which has no strength.
data Member { parent: u8, moves: Bool, sole: Sole }
type Members = List<Member> where it.size <= 4

fn Sole.written(self) -> Text {
  match self {
    :missing => ""
    :visual => shape("sphere radius='0.1'", "0.3 0 -0.5")
    :high => collision("sphere radius='0.1'", "0.3 0 0")
    :low => collision("sphere radius='0.1'", "0.3 0 -0.5")
  }
}

test "a robot with a joint that moves has its legs tested, or is told that they weren't" (
  members: Members,
  is_base_low: Bool,
  is_afloat: Bool,
) {
  matter = inertial("1", "0.004 0.004 0.004")
  base = if is_base_low { Sole.low } else { Sole.high }
  var lines: List<Text> = [link("p0", matter + base.written())]
  for at, member in members {
    (parent, name) = ("p{Int(member.parent) % (at + 1)}", "p{at + 1}")
    kind = if member.moves { "continuous" } else { "fixed" }
    lines.push(link(name, matter + member.sole.written()))
    lines.push(joint(kind, parent, name, "<axis xyz='0 1 0'/><limit effort='0'/>"))
  }

  // What holds it in a world, and whatever else is there, is no part of the robot.
  if is_afloat {
    lines.push(link("world") + joint("floating", "world", "p0"))
    lines.push(link("door", matter) + joint("continuous", "world", "door"))
  }

  report = report_on(robot_file(lines))
  is_tested = report.findings.any(finding => finding.check == :weak_leg)
  is_told = report.notes.any(note => note.message.contains("no legs were tested"))
  expect (is_tested or is_told) == members.any(member => member.moves)
  expect not (is_tested and is_told)
}

test "a floating part hides what the feet carry" {
  lines = [
    post("sphere radius='0.1'", "0.1 0 0.9"),
    link("kite", helpers.cube()),
    joint("floating", "post", "kite"),
  ]
  report = report_on(robot_file(lines))
  expect report.findings.is_empty()
  expect report.notes.any(note => note.message.starts_with("standing wasn't tested"))
}

// A dumbbell that's 0.5 m across, with one end off the ground.
fn dumbbell(gap: Str) -> Text {
  ends =
    collision("sphere radius='0.05'", "-0.2 0 0") + collision("sphere radius='0.05'", "0.2 0 {gap}")
  verdict([link("a", inertial("1", "0.001 0.04 0.04") + ends)])
}

expect dumbbell("0.009") == "" and dumbbell("0.011") == "1 tips_over"

// A disk that lies flat, with its center of mass near its rim.
fn disk(turn: Str, center: Str) -> Text {
  body = collision("cylinder radius='0.1' length='0.05'").replace("rpy='0 0 0'", turn)
  verdict([link("disk", inertial("1", "0.002 0.002 0.002", center) + body)])
}

test "a disk that's upside down stands or tips alike, however its turn is written" {
  expect disk("rpy='3.141592653589793 0 0.3927'", "-0.0371 0.0896 0")
    == disk("quat_xyzw='0.980785 0.195091 0 0'", "-0.0371 0.0896 0")
}

fn expect_alike_when_flat(yaw: i8, bearing: i8) {
  (half, angle) = (F64(yaw) / 80.0, F64(bearing) / 40.0)
  center = "{0.097 * angle.cos()} {0.097 * angle.sin()} 0"
  turns = ["3.141592653589793 0", "0 3.14159", "-3.1416 3.1416"].map(
    tilt => "rpy='{tilt} {2.0 * half}'"
  ) + ["quat_xyzw='{half.cos()} {half.sin()} 0 0'", "quat_xyzw='0 0 {half.sin()} {half.cos()}'"]

  for turn in turns { expect disk(turn, center) == disk("rpy='0 0 0'", center) }
}

test "no way to lay a disk flat changes whether it tips" (yaw: i8, bearing: i8) {
  expect_alike_when_flat(yaw, bearing)
}

test "that holds at every bearing, though one is within 3 µm of the limit" {
  for bearing in -128..=127 { expect_alike_when_flat(44, i8(bearing)) }
}

// Returns whether a part of these shapes tips over, with its center of mass there.
fn tips(shapes: Str, center: Vector, made: Workshop) -> Bool {
  matter = inertial("1", "0.001 0.001 0.001", helpers.written(center))
  report = report_on(robot_file([link("a", matter + shapes)]), made.library())
  expect not report.notes.any(note => note.message.contains("standing"))
  report.findings.any(finding => finding.check == :tips_over)
}

test "a box's mesh stands or tips as the box does, however it's stored" (seed: u64) {
  var made = Workshop.new(seed)
  size = workshop.any_block(edit made.rng).size
  tilt = [0.0, 0.0, 0.02, 0.5][made.rng.below(4)]
  block = workshop.Block { size, rpy: vec3(tilt, 0.0, made.rng.float() * 6.0) }
  turn = geometry.from_roll_pitch_yaw(block.rpy)
  center = turn.apply(size * any_vector(edit made.rng).map(part => (part * 2.0).round() * 0.4))
  mesh = made.collision(block.surface())
  expect tips(mesh, center, made) == tips(helpers.as_collision(block.shape()), center, made)
}

type Sides = Int where 3 <= it <= 60

test "a mesh stands on every corner of its sole" (sides: Sides, seed: u64) {
  var made = Workshop.new(seed)
  yaw = made.rng.float() * [0.0, 6.0][made.rng.below(2)]
  rim = List.filled_by(sides, at => {
    angle = yaw + F64(at) / F64(sides) * 360.0.to_radians()
    vec3(angle.cos(), angle.sin(), 0.0) * 0.1
  })

  // It's wider higher up, where it doesn't touch the ground.
  foot = made.collision(surfaces.through(rim + rim.map(at => at * 1.5 + vec3(0.0, 0.0, 0.05))))
  corner = rim[made.rng.below(sides)]
  expect not tips(foot, corner * 0.995, made) and tips(foot, corner * 1.03, made)
}

test "a lamp of meshes tips over" with scenarios {
  with_tool(() => {
    write_block("bot/plate.stl", vec3(100.0, 100.0, 20.0), vec3(0.0, 0.0, 10.0))
    write_file("bot/lamp.stl", surfaces.cube_file)
    model = named_robot("lamp", [
      multiline_link("plate", "1", "0.0008667 0.0008667 0.001667", "0 0 0.01", [
        collision(helpers.mesh("plate.stl", millimeters)),
      ]),
      joint("fixed", "plate", "lamp", origin("0.16 0.18 0.1")),
      multiline_link("lamp", "1", "0.001667 0.001667 0.001667", "0 0 0", [
        collision(helpers.mesh("lamp.stl")),
      ]),
    ])

    expect_report("--meshes bot", model, 1, [
      "2: warning: the robot tips over: it rests on 'plate', and its center of mass at (0.08, 0.09, 0.055) overhangs by 0.05 m [tips-over]",
      "  hint: if it's meant to be bolted down, fix its base to a part named 'world'",
      no_twins,
      "lamp (2 parts, 1 joint): 0 errors, 1 warning",
    ])
  })
}
