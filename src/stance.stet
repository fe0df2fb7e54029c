// Stands the robot on level ground, to test whether it stays up and its legs can carry it.
import vectors { vec3 }
import ./findings { Finding, Note, Report, note_on }
import ./geometry { Vector }
import ./model { Robot, Solid }
import ./motors { Load }
import ./pose { Pose }
import ./quantities { point, rounded }
import ./solids

// A robot rocks a little as it settles, so shapes that are this near the ground count as touching
// it. It's a share of the robot's span.
const settling = 0.02

// A millimeter. Rounding mustn't decide whether an overhang of just that much is over it.
const greatest_overhang = 0.001 + 1e-12

// Has the points where each foot touches the ground. A foot is one of the pose's `bodies`.
type Feet = Map<Size, List<Vector>>

pub fn check(robot: Robot, resting: Pose) -> Report {
  claim findings.are_of_other_kinds(result.findings)

  if not robot.parts[resting.base].is_world() { return stand(robot, resting, resting.base) }

  // Only a part that floats in the world has to stand, and only the first such part is tried.
  mounted = resting.order.filter(part => resting.mounts[part]?.parent == resting.base)
  free = mounted.first_where(part => resting.mounts[part]?.kind == :floating)
  var report = if free is some(top) { stand(robot, resting, top) } else { Report {} }
  others = mounted.filter(part => part != free).map(part => robot.parts[part].mention())
  reason = if free is none {
    "what's joined to the world needn't stand"
  } else {
    "only one part that floats in the world is stood up"
  }

  report.notes.append(
    note_on(others, names => "standing wasn't tested for {names}, since {reason}")
  )
  report
}

// `top` is the topmost part of the robot itself. The rest of a world is no part of it.
fn stand(robot: Robot, resting: Pose, top: Size) -> Report {
  claim findings.are_of_other_kinds(result.findings)

  carried = motors.loads(robot, resting)
  own_parts = resting.parts_from(top)
  feet = find_feet(robot, resting, top, own_parts)
  if feet.is_empty() or not carried[top].mass > 0.0 {
    message = "standing wasn't tested, since that needs a mass and collision shapes, with no meshes or floating parts"
    return Report { notes: [Note { line: robot.line, message }] }
  }

  var report = Report { findings: findings.present([tips_over(robot, top, carried[top], feet)]) }
  if not feet.has(top) {
    report.findings.append(weak_legs(robot, resting, carried, carried[top].mass, feet))
  } else if own_parts.any(part => resting.bodies[part] != top) {
    base = robot.parts[top]
    message = "'{base.name}' touches the ground itself, so no legs were tested for carrying it"
    report.notes.push(Note { line: base.line, message })
  }

  report
}

// Finds no feet if it can't tell what touches the ground.
fn find_feet(robot: Robot, resting: Pose, top: Size, own_parts: [Size]) -> Feet {
  var placed = List<(Size, Solid)>()
  for part in own_parts {
    if resting.mounts[part]?.kind == :floating and part != top { return Map() }
    if robot.parts[part].collision.has_unmeasured_shape { return Map() }
    for solid in robot.parts[part].collision.solids {
      placed.push((resting.bodies[part], solids.placed(solid, resting.frames[part])))
    }
  }

  touching(placed)
}

// Down, and slightly off it all around, which finds each corner of a face that lies flat.
const downward: List<Vector> =
  List.filled_by(9, at => { vec3(F64(at % 3 - 1) * 0.05, F64(at / 3 - 1) * 0.05, -1.0) })

// For a cylinder that's on its end. Steeper directions would magnify the rounding in its turn, and
// move the points round its rim.
const toward_rim: List<Vector> =
  downward.filter(each => each.x != 0.0 or each.y != 0.0).map(each => Vector { ..each, z: -0.05 })

// A mesh's face may have any number of corners, so it's tried all the way round those directions.
// No step is square to an axis, where a whole edge would tie and rounding would pick the point.
const steps_per_side = 180

const downward_for_mesh: List<Vector> = List.filled_by(4 * steps_per_side, at => {
  along = (F64(at % steps_per_side) + 0.5) / F64(steps_per_side) * 2.0 - 1.0
  (x, y) = [(along, -1.0), (1.0, along), (-along, 1.0), (-1.0, -along)][at / steps_per_side]
  vec3(x * 0.05, y * 0.05, -1.0)
})

// Returns the points that a solid may rest on, as it rocks.
fn low_points(solid: Solid) -> List<Vector> {
  directions = if solid.is_mesh() {
    downward_for_mesh[..]
  } else if solids.is_end_on(solid, vec3(0.0, 0.0, -1.0)) {
    toward_rim[..]
  } else {
    downward[..]
  }

  // The other directions find the rim of a cylinder that's tilted onto one of them.
  var points = directions
    .filter(direction => not solids.is_end_on(solid, direction))
    .map(direction => solids.farthest_point(solid, direction))
  points.dedup()
  points
}

fn touching(placed: [(Size, Solid)]) -> Feet {
  var feet = Feet()
  if placed.is_empty() { return feet }
  all = placed.map(each => each.1)
  down = vec3(0.0, 0.0, -1.0)
  ceiling = solids.farthest_point_of_all(all, down).z + settling * solids.span(all).abs()
  for (body, solid) in placed {
    if solid.is_mesh() and solids.farthest_point(solid, down).z > ceiling { continue }
    for low in low_points(solid) {
      if low.z <= ceiling { feet.get_or_insert(body, []).push(Vector { ..low, z: 0.0 }) }
    }
  }

  feet
}

fn tips_over(robot: Robot, top: Size, whole: Load, feet: Feet) -> Finding? {
  center = whole.moment / whole.mass
  support = feet.values().flat_map(points => points)
  gap = try geometry.offset_from_hull(
    Vector { ..center, z: 0.0 },
    support[0],
    greatest_overhang,
    direction => {
      support.max_by(each => each.dot(direction)) else panic("a foot has a point")
    },
  )

  names = findings.name_list(feet.keys().map(foot => robot.parts[foot].name))
  Finding {
    check: :tips_over,
    line: robot.parts[top].line,
    message: "the robot tips over: it rests on {names}, and its center of mass at {point(center)} overhangs by {rounded(gap.length())} m",
    hint: "if it's meant to be bolted down, fix its base to a part named 'world'",
  }
}

// This is an estimate. Each foot takes an equal share of the weight, at whichever of its points is
// easiest on the motor.
fn weak_legs(robot: Robot, resting: Pose, carried: [Load], mass: F64, feet: Feet) -> List<Finding> {
  claim findings.are_of_other_kinds(result)

  var feet_below = List.filled(robot.parts.size, List<Size>())
  for foot, _ in feet {
    var part = foot
    while resting.mounts[part] is some(mount) {
      feet_below[part].push(foot)
      part = mount.parent
    }
  }

  lift = -mass / F64(feet.size)  // The ground pushes up, like a negative mass.
  motors.all(robot, resting).filter_map(motor => {
    load = carried[motor.child]
    hanging = motor.strain(load.mass, load.moment)
    if not motor.can_hold(hanging, load.mass) { return none }  // That has been reported.

    var least = hanging, most = hanging
    for foot in feet_below[motor.child] {
      strains = feet[foot].map(at => motor.strain(lift, at * lift))
      least += try strains.min()
      most += try strains.max()
    }

    strain = max(max(least, -most), 0.0)
    if motor.can_hold(strain, mass) { return none }
    Finding {
      check: :weak_leg,
      line: motor.joint.lines.effort,
      message: "joint '{motor.joint.name}' can't hold the robot up on {feet.size.with_noun("foot", "feet")}: {motor.shortfall(strain)}",
      hint: "the whole robot has a mass of {rounded(mass)} kg",
    }
  })
}
