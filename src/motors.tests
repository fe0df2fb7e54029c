import random
import extra/space { Quat }
import server/scenarios
import ./helpers { cube, inertial, joint, link, origin, report_on, robot_file, verdict, walker }
import ./main { compared, expect_report, unstood, with_tool }
import ./makeups { Makeup }
import ./model { JointKind }

// A cube of 0.6 kg, half a meter along x from the joint on line 3. It weighs 5.886 N.
fn lever(kind: Str, axis: Str, effort: Str) -> Text {
  inside = "<axis xyz='{axis}'/><limit lower='-1' upper='1' effort='{effort}'/>"
  verdict([link("base"), link("arm", cube("0.5 0 0")), joint(kind, "base", "arm", inside)])
}

test lever {
  "revolute", "0 1 0", "2.943"    => ""
  "revolute", "0 1 0", "2.942"    => "3 weak_motor"
  "revolute", "0 1 0", "2.942999" => "3 weak_motor"
  "continuous", "0 -7 0", "2.942" => "3 weak_motor"
  "revolute", "0 0 1", "0"        => ""
  "revolute", "1 0 0", "0"        => ""
  "revolute", "0 1 0", "0"        => "3 weak_motor"
  "revolute", "0 1 0", "-1"       => "3 impossible_limit"
  "prismatic", "0 0 1", "5.886"   => ""
  "prismatic", "0 0 -1", "5.885"  => "3 weak_motor"
  "prismatic", "1 0 0", "0"       => ""
}

// The motor is on line 4, and a second cube is on the other side of it.
fn seesaw(kind: Str) -> Text {
  verdict([
    link("base"),
    link("arm", cube("0.2 0 0")),
    link("weight", cube()),
    joint("revolute", "base", "arm", "<axis xyz='0 1 0'/><limit effort='0.1'/>"),
    joint(kind, "arm", "weight", origin("-0.2 0 0")),
  ])
}

expect seesaw("fixed") == "" and seesaw("floating") == "4 weak_motor"

test "a joint with no effort limit gets a note" {
  report =
    report_on(robot_file([link("a"), link("b", cube("0.5 0 0")), joint("continuous", "a", "b")]))
  expect report.findings.is_empty() and report.notes.any(note => note.message.contains("'to_b'"))
}

test "a moving part needs a mass, or something with one that's fixed to it" {
  start = [link("a"), link("b"), link("c", cube()), joint("continuous", "a", "b")]
  expect verdict(start + [joint("fixed", "b", "c")]) == ""
  expect verdict(start + [joint("continuous", "b", "c")]) == "2 massless_mover"
}

// One part of a generated robot, which hangs from an earlier one.
data Piece {
  parent: u8,
  kind: Mounting,
  at: [i8; 3],
  rpy: [i8; 3],
  axis: [i8; 3],
  center: [i8; 3],
  mass: u8,
  limits: [i8; 2],
}

type Mounting = revolute | prismatic | continuous | fixed | floating

type Pieces = List<Piece> where 1 <= it.size <= 6

fn scaled(steps: [i8; 3]) -> Vector { vec3(F64(steps[0]), F64(steps[1]), F64(steps[2])) / 100.0 }
fn Piece.direction(self) -> Vector { scaled(@axis) + 0.005 }
fn Piece.kilograms(self) -> F64 { 0.1 + F64(@mass) / 50.0 }

fn Piece.lower(self) -> F64 { F64(min(@limits[0], @limits[1])) / 100.0 }
fn Piece.upper(self) -> F64 { F64(max(@limits[0], @limits[1])) / 100.0 }

fn Piece.rest(self) -> F64 {
  if @kind is not :revolute | :prismatic { return 0.0 }
  if @lower() > 0.0 { @lower() } else if @upper() < 0.0 { @upper() } else { 0.0 }
}

// The plain model: a joint's load is how fast the robot's potential energy changes as it moves.
fn energy(pieces: [Piece], moved: Int, nudge: F64) -> F64 {
  var places: List<space.Pose<F64>> = [space.Pose<F64>.identity()], total = 0.0
  var is_carried: List<Bool> = [false]  // A floating part stays where it is as the joint moves.
  for at, piece in pieces {
    is_carried.push(
      at == moved or piece.kind != :floating and is_carried[Int(piece.parent) % (at + 1)]
    )
    axis = piece.direction() / piece.direction().length()
    travel = axis * (piece.rest() + if at == moved { nudge } else { 0.0 })
    rpy = scaled(piece.rpy)
    mounted = places[Int(piece.parent) % (at + 1)].times(space.Pose {
      turn: Quat.from_euler(:zyx, rpy.z, rpy.y, rpy.x),
      at: scaled(piece.at),
    })

    place = mounted.times(
      if piece.kind == :prismatic {
        space.Pose { turn: Quat<F64>.identity(), at: travel }
      } else {
        space.Pose { turn: Quat.from_rotation_vector(travel), at: Vector.zero() }
      }
    )

    places.push(place)
    if not is_carried[at + 1] { continue }
    total += piece.kilograms() * 9.81 * place.transform_point(scaled(piece.center)).z
  }

  total
}

test "a motor is reported exactly when its load is over its limit" (
  pieces: Pieces,
  weak: u8,
  seed: u64,
) {
  // Each line is paired with whether it has a weak motor.
  var lines: List<(Text, Bool)> = [(link("world"), false)]
  for at, piece in pieces {
    load = ((energy(pieces, at, 1e-5) - energy(pieces, at, -1e-5)) / 2e-5).abs()
    is_weak = (Int(weak) >> at) % 2 == 1 and load > 0.001
    effort = if is_weak { load - 0.001 } else { load + 0.001 }
    inside = origin(helpers.written(scaled(piece.at)), helpers.written(scaled(piece.rpy)))
      + "<axis xyz='{helpers.written(piece.direction())}'/>"
      + "<limit lower='{piece.lower()}' upper='{piece.upper()}' effort='{effort}'/>"
    matter = inertial("{piece.kilograms()}", "0.1 0.1 0.1", helpers.written(scaled(piece.center)))
    parent = Int(piece.parent) % (at + 1)
    mount =
      joint(piece.kind.name, if parent == 0 { "world" } else { "p{parent}" }, "p{at + 1}", inside)
    lines.push((link("p{at + 1}", matter), false))
    lines.push((mount, is_weak and piece.kind is not :fixed | :floating))
  }

  var rng = random.new(seed), expected = List<Text>()
  rng.shuffle(edit lines)
  for at, line in lines {
    if line.1 { expected.push("{at + 1} weak_motor") }
  }

  report = report_on(robot_file(lines.map(line => line.0)))
  expect report.findings.map(each => "{each.line} {each.check.name}").sorted() == expected.sorted()
}

// One part of a generated tree, which hangs from an earlier one. Half of the joints are fixed.
data Member { parent: u8, is_fixed: Bool, kind: JointKind, makeup: Makeup }
type Members = List<Member> where 1 <= it.size <= 6

fn Member.mounting(self) -> JointKind {
  if @is_fixed { :fixed } else { @kind }
}

fn parent_of(members: [Member], at: Int) -> Int { Int(members[at].parent) % at }

// Returns the topmost of the parts that this one is fixed to.
fn body_of(members: [Member], at: Int) -> Int {
  if at > 0 and members[at].mounting() == :fixed {
    body_of(members, parent_of(members, at))
  } else {
    at
  }
}

// Part 0 is the base. The parts come first in the file and then the joints, each in any order.
fn expect_weightless_bodies_told(members: [Member], base_name: Str, seed: u64) {
  names = List.filled_by(members.size, at => if at == 0 { Text(base_name) } else { "p{at}" })
  var rng = random.new(seed), parts = List.filled_by(members.size, at => at)
  var hung = parts.filter(at => at > 0)
  rng.shuffle(edit parts)
  rng.shuffle(edit hung)
  lines = parts.map(at => link(names[at], members[at].makeup.written())) + hung.map(at => {
    joint(members[at].mounting().name, names[parent_of(members, at)], names[at], "<limit/>")
  })

  weightless = parts.filter(body => {
    body_of(members, body) == body
      and not parts.any(at => body_of(members, at) == body and members[at].makeup.matter == :real)
  })

  var found = report_on(robot_file(lines)).findings.filter(each => each.check == :massless_mover)
  if base_name != "world"
      and weightless.has(0)
      and parts.find_where(at => body_of(members, at) == 0 and members[at].makeup.looks != :nothing)
        is some(place)
      and hung.first_where(at => {
        body_of(members, parent_of(members, at)) == 0
          and members[at].mounting() is not :fixed | :floating
      }) is some(pusher) {
    expect found.first().map(first => "{first.line}: {first.message}")
      == "{place + 1}: '{names[parts[place]]}' has no mass, but it's free, and joint 'to_p{pusher}' pushes on it"
    _ = found.remove(0)
  }

  expect found.map(each => parts[each.line - 1]).sorted()
    == weightless.filter(body => body > 0).sorted()
}

test "each body that moves with no mass gets one warning, with a free base's first" (
  members: Members,
  seed: u64,
) {
  // Few drawn bases would have no mass by chance, so the tree is also tried with none anywhere.
  massless =
    members.map(member => Member { ..member, makeup: Makeup { ..member.makeup, matter: :absent } })
  for tree in [members, massless] {
    for base_name in ["p0", "world"] { expect_weightless_bodies_told(tree, base_name, seed) }
  }
}

// The walker, without its torso's <inertial>. `more` goes at its end.
fn weightless_walker(more: Str) -> Text {
  after = walker.cut_text("</inertial>\n").1 else panic("the torso has an <inertial>")
  "{walker.cut_text("    <inertial>").0}{after}".replace("</robot>", "{more}</robot>")
}

const unweighed = "3: note: no mass is given, so no weight was counted for the shapes of 'torso'"

test "a free torso with no mass gets a warning" with scenarios {
  with_tool(() => {
    expect_report("", weightless_walker(""), 1, [
      "3: warning: 'torso' has no mass, but it's free, and joint 'left_hip' pushes on it [massless-mover]",
      "  hint: give it an <inertial>, or if it's meant to be bolted down, fix it to a part named 'world'",
      unweighed,
      compared(2),
      "walker (6 parts, 5 joints): 0 errors, 1 warning",
    ])
  })
}

test "a torso that's bolted down needs no mass" with scenarios {
  world = link("world") + joint("fixed", "world", "torso")
  with_tool(() => {
    expect_report("", weightless_walker(world), 0, [
      unweighed,
      compared(2),
      unstood(3, "'torso'"),
      "walker (7 parts, 6 joints): no faults found",
    ])
  })
}
