// Places every part in the resting pose, in the robot's overall coordinates. Those are the base's.
import ./connections { Skeleton }
import ./geometry { Frame, Vector }
import ./model { Joint, JointKind, Robot }

// The joint that a part hangs from, and the part on its other side.
pub data Mount { joint: Size, kind: JointKind, parent: Size }

pub fn Mount.joint_in(self, robot: Robot) -> read Joint { robot.joints[@joint] }

// In `order`, parents come before their children. The other lists are indexed by part. A simulator
// treats parts that are fixed together as one body, and `bodies` has the topmost part of each
// one's.
pub data Pose {
  base: Size,
  order: List<Size>,
  frames: List<Frame>,
  mounts: List<Mount?>,
  has_children: List<Bool>,
  bodies: List<Size>,
}

pub fn at_rest(robot: Robot, skeleton: Skeleton) -> Pose {
  var mounts = List<Mount?>.filled(robot.parts.size, none)
  var has_children = List.filled(robot.parts.size, false)
  for joint, edge in skeleton.edges {
    mounts[edge.child] = Mount { joint, kind: robot.joints[joint].kind, parent: edge.parent }
    has_children[edge.parent] = true
  }

  order = List<Size>
    .filled_by(robot.parts.size, part => part)
    .sorted_by(part => skeleton.tree.depths[part])
  frames = frames_of(robot, order, mounts)
  bodies = bodies_of(order, mounts)
  Pose { base: skeleton.tree.base, order, frames, mounts, has_children, bodies }
}

fn bodies_of(order: [Size], mounts: [Mount?]) -> List<Size> {
  var bodies = List<Size>.filled_by(order.size, part => part)
  for part in order {
    if mounts[part] is some(mount) and mount.kind == :fixed { bodies[part] = bodies[mount.parent] }
  }

  bodies
}

// Returns the pose of a robot that has the same tree, and other numbers.
pub fn Pose.for_robot(self, robot: Robot) -> Pose {
  Pose { ..self, frames: frames_of(robot, @order, @mounts) }
}

fn frames_of(robot: Robot, order: [Size], mounts: [Mount?]) -> List<Frame> {
  var frames = List<Frame>.filled(robot.parts.size, Frame.identity())
  for part in order {
    mount = mounts[part] else continue
    frames[part] = child_frame(frames[mount.parent], mount.joint_in(robot))
  }

  frames
}

// The parts are ranked so that each comes just before all those below it. These are the ranks of
// one part and of those below it.
pub data Branch { start: Int, size: Int }

// Returns the branch that each part is the top of.
pub fn Pose.branches(self) -> List<Branch> {
  var found = List.filled(@order.size, Branch { start: 0, size: 1 })
  for part in reverse @order {
    parent = (@mounts[part] else continue).parent
    found[part].start = found[parent].size  // For now, this counts from the parent's start.
    found[parent].size += found[part].size
  }

  for part in @order {
    if @mounts[part] is some(mount) { found[part].start += found[mount.parent].start }
  }

  found
}

// Returns a part and all those below it, in `order`.
pub fn Pose.parts_from(self, top: Size) -> List<Size> {
  all = @branches()
  @order.filter(part => all[top].start <= all[part].start < all[top].start + all[top].size)
}

// Branches overlap just if one's top is above the other's.
pub fn Branch.overlaps(self, other: Branch) -> Bool {
  @start < other.start + other.size and other.start < @start + @size
}

// Returns zero, or the nearer limit if the joint can't reach zero.
pub fn rest_position(joint: Joint) -> F64 {
  if joint.range is some(range) and range.lower <= range.upper {
    0.0.clamp(range.lower, range.upper)
  } else {
    0.0
  }
}

pub fn child_frame(parent: Frame, joint: Joint) -> Frame {
  at_zero = parent.times(joint.origin)
  axis = joint.axis.normalize() else return at_zero
  position = rest_position(joint)
  at_zero.times(
    if joint.kind == :prismatic {
      Frame { ..Frame.identity(), at: axis * position }
    } else {
      Frame { linear: geometry.rotation(axis, position), at: Vector.zero() }
    }
  )
}

// Returns the direction of a joint's axis in overall coordinates, or none if it doesn't have one.
pub fn overall_axis(joint: Joint, child: Frame) -> Vector? {
  if joint.kind.has_axis { child.transform_vector(try joint.axis.normalize()) } else { none }
}
