// Tests whether each motor can hold up what hangs from it, with the base held still.
import vectors { vec3 }
import ./findings { Finding, Note, Report, note_on }
import ./geometry { Vector }
import ./model { Joint, Robot }
import ./pose { Pose }
import ./quantities { rounded }

pub const gravity = 9.81

// A part and all that hangs from it. `moment` is the sum of each mass times its position.
pub data Load {
  mass: F64 = 0.0,
  moment: Vector = Vector.zero(),
  heaviest_part: Size,
  heaviest_mass: F64 = 0.0,
}

// Returns the load that starts at each part.
pub fn loads(robot: Robot, resting: Pose) -> List<Load> {
  var found = List.filled_by(robot.parts.size, part => {
    inertial = robot.parts[part].matter() else return Load { heaviest_part: part }
    moment = resting.frames[part].transform_point(inertial.center) * inertial.mass
    Load { mass: inertial.mass, moment, heaviest_part: part, heaviest_mass: inertial.mass }
  })

  for part in reverse resting.order {
    mount = resting.mounts[part] else continue
    if mount.kind == :floating { continue }  // It passes on no weight.
    found[mount.parent] = combined(found[mount.parent], found[part])
  }

  found
}

fn combined(a: Load, b: Load) -> Load {
  heavier = if b.heaviest_mass > a.heaviest_mass { b } else { a }
  Load { ..heavier, mass: a.mass + b.mass, moment: a.moment + b.moment }
}

// A joint with a motor, in overall coordinates.
pub data Motor { joint: read Joint, child: Size, at: Vector, axis: Vector, effort: F64 }

pub fn all(robot: Robot, resting: Pose) -> List<Motor> {
  var found = List<Motor>()
  for child in resting.order {
    joint = (resting.mounts[child] else continue).joint_in(robot)
    axis = pose.overall_axis(joint, resting.frames[child]) else continue
    effort = joint.effort else continue
    if effort >= 0.0 {
      found.push(Motor { joint, child, at: resting.frames[child].at, axis, effort })
    }
  }

  found
}

// Returns the torque about the motor's axis, or the force along it, from a load's weight.
pub fn Motor.strain(self, mass: F64, moment: Vector) -> F64 {
  down = vec3(0.0, 0.0, -gravity)
  if @joint.kind == :prismatic { return @axis.dot(down) * mass }
  @axis.dot((moment - @at * mass).cross(down))
}

// Rounding alone mustn't overload a balanced joint whose effort is zero.
pub fn Motor.can_hold(self, strain: F64, mass: F64) -> Bool {
  strain.abs() <= @effort + mass.abs() * 1e-9
}

pub fn Motor.shortfall(self, strain: F64) -> Text {
  unit = if @joint.kind == :prismatic { "N" } else { "N·m" }
  "that takes {rounded(strain.abs())} {unit}, and its effort limit is {rounded(@effort)}"
}

pub fn check(robot: Robot, resting: Pose) -> Report {
  claim findings.are_of_other_kinds(result.findings)

  var report = Report { findings: massless_movers(robot, resting), notes: untested_joints(robot) }
  carried = loads(robot, resting)
  for motor in all(robot, resting) {
    load = carried[motor.child]
    strain = motor.strain(load.mass, load.moment)
    if motor.can_hold(strain, load.mass) { continue }

    heaviest = robot.parts[load.heaviest_part]
    report.findings.push(Finding {
      check: :weak_motor,
      line: motor.joint.lines.effort,
      message: "joint '{motor.joint.name}' can't hold up its load of {rounded(load.mass)} kg: {motor.shortfall(strain)}",
      hint: if motor.effort == 0.0 {
        "CAD exporters leave effort at 0 for you to fill in. A joint with no motor can leave it out"
      } else {
        "the heaviest part that it carries is '{heaviest.name}' (line {heaviest.line}), at {rounded(load.heaviest_mass)} kg"
      },
    })
  }

  report
}

fn untested_joints(robot: Robot) -> List<Note> {
  unrated = robot.joints_where(joint => joint.kind.has_axis and joint.effort is none)
  planar = robot.joints_where(joint => joint.kind == :planar)
  note_on(unrated, names => "no motor was tested at {names}, where no effort limit is given")
    + note_on(planar, names => {
      "no axis, limit or motor was tested at {names}, where the joint is planar"
    })
}

// A simulator divides by the mass of each body that moves.
fn massless_movers(robot: Robot, resting: Pose) -> List<Finding> {
  claim findings.are_of_other_kinds(result)

  var has_mass = List.filled(robot.parts.size, false)
  for part, body in resting.bodies {
    if robot.parts[part].matter() is not none { has_mass[body] = true }
  }

  resting.order.filter_map(top => {
    if resting.bodies[top] != top or has_mass[top] { return none }
    mount = resting.mounts[top] else return pushed_base(robot, resting)
    Finding {
      check: :massless_mover,
      line: robot.parts[top].line,
      message: "'{robot.parts[top].name}' has no mass, but joint '{mount.joint_in(robot).name}' moves it",
      hint: "a simulator may drop it or fling it away, so give it an <inertial>",
    }
  })
}

// Reports a base that's known to have no mass, if it's free and a joint pushes on it. One with no
// shapes either is only a frame of reference, which stands for the ground.
fn pushed_base(robot: Robot, resting: Pose) -> Finding? {
  claim if result is some(finding) { finding.check == :massless_mover }

  if robot.parts[resting.base].is_world() { return none }
  body = resting.order.filter(part => resting.bodies[part] == resting.base)
  pushers = resting.mounts.filter_map(each => {
    mount = try each
    is_on_base = resting.bodies[mount.parent] == resting.base
    if is_on_base and mount.kind is not :fixed | :floating { mount.joint } else { none }
  })

  shaped = robot.parts[try body.filter(part => robot.parts[part].has_shapes()).min()]
  joint = robot.joints[try pushers.min()]
  Finding {
    check: :massless_mover,
    line: shaped.line,
    message: "'{shaped.name}' has no mass, but it's free, and joint '{joint.name}' pushes on it",
    hint: "give it an <inertial>, or if it's meant to be bolted down, fix it to a part named 'world'",
  }
}
