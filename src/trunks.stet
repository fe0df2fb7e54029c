// Finds the part that the limbs are arranged around, which shows where the robot's middle is.
import vectors { vec3 }
import ./geometry { Frame, Vector }
import ./limbs { Limbs }
import ./model { Part, Robot, Solid }
import ./pose { Pose }
import ./sides { Pair }
import ./solids

// All of this is in overall coordinates. `body` has the trunk's main shapes, and is empty if those
// aren't known. Only then is `middle` the center of mass, which is usually a little to one side.
pub data Trunk {
  part: Size,
  frame: Frame,
  base: Frame,  // That of the robot's own base, which may be bolted to a world in any pose.
  origins: List<Vector>,  // Those that a plane may pass through without being a guess.
  body: List<Solid>,
  middle: Vector,
  is_placed_in_world: Bool,  // Whether it takes its limbs with it, wherever in a world it's put.
}

// Returns the directions that may run across the robot: the overall level axes, the base's, the
// trunk's, and the edges of its shapes.
pub fn Trunk.axes(self) -> List<Vector> {
  turn = @frame.linear
  [vec3(0.0, 1.0, 0.0), vec3(1.0, 0.0, 0.0), @base.linear.y, @base.linear.x, turn.y, turn.x, turn.z]
    + @body.first_items(3).flat_map(solids.axes)
}

// Whether a direction is roughly level, either overall or for the robot's own base.
pub fn Trunk.is_level(self, direction: Vector) -> Bool {
  direction.z.abs() < 0.5 or direction.dot(@base.linear.z).abs() < 0.5
}

pub fn find(robot: Robot, resting: Pose, matched: Limbs) -> Trunk {
  has_limb = parts_with_limbs(robot, resting, matched.outside_grippers())
  number = trunk_part(robot, resting, matched, has_limb)
  is_placed_in_world = robot.parts[resting.base].is_world() and has_limb[number]
  own = of_part(robot, resting, number)
  Trunk { ..own, origins: [Vector.zero(), own.base.at, own.frame.at], is_placed_in_world }
}

// A hand is the trunk of its fingers.
pub fn of_part(robot: Robot, resting: Pose, number: Size) -> Trunk {
  (part, frame) = (robot.parts[number], resting.frames[number])
  body = main_solids(part).map(solid => solids.placed(solid, frame))
  middle = if body.is_empty() {
    frame.transform_point(part.matter()?.center else Vector.zero())
  } else {
    solids.middle(body)
  }

  base = resting.frames[own_base(robot, resting, number)]
  Trunk { part: number, frame, base, origins: [frame.at], body, middle, is_placed_in_world: false }
}

// Returns the topmost part above this one that isn't a world.
fn own_base(robot: Robot, resting: Pose, number: Size) -> Size {
  var part = number
  while resting.mounts[part] is some(mount) and not robot.parts[mount.parent].is_world() {
    part = mount.parent
  }

  part
}

fn parts_with_limbs(robot: Robot, resting: Pose, pairs: [Pair]) -> List<Bool> {
  var has_limb = List.filled(robot.parts.size, false)
  for pair in pairs {
    has_limb[pair.left] = true
    has_limb[pair.right] = true
  }

  for part in reverse resting.order {
    if has_limb[part] and resting.mounts[part] is some(mount) { has_limb[mount.parent] = true }
  }

  has_limb
}

// The base is often only a frame of reference, so this is the first part with a mass or a shape
// that has limbs below it. If the limbs hang from bare frames, it's the heaviest central part.
fn trunk_part(robot: Robot, resting: Pose, matched: Limbs, has_limb: [Bool]) -> Size {
  central = resting.order.filter(part => {
    matched.is_central(part)
      and not robot.parts[part].is_world()
      and (robot.parts[part].matter() is not none
        or not unopened(robot.parts[part]).solids().is_empty())
  })

  central.first_where(part => has_limb[part])
    else central.max_by(part => robot.parts[part].matter()?.mass else 0.0)
    else resting.base
}

// Returns the largest solids, such as a box or a pair of rails, and not a switch on one side.
fn main_solids(part: Part) -> List<Solid> {
  outline = if part.is_world() { [] } else { unopened(part).outline() }
  largest = outline.map(solids.volume).max() else return []
  outline.filter(solid => solids.volume(solid) >= largest * 0.98)
}

// A mesh has no say in the plane, since any bracket on one side would move its middle.
fn unopened(part: Part) -> Part {
  Part { ..part, visual: part.visual.unopened(), collision: part.collision.unopened() }
}
