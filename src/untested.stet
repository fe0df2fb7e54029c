// Says what parts.stet and joints.stet couldn't test, for want of shapes or a mass.
import ./findings { Note, note_on }
import ./joints
import ./model { Mention, Robot }
import ./parts

pub fn notes(robot: Robot) -> List<Note> {
  meshes = robot.parts_where(part => part.has_unmeasured_shape())
  shapeless = robot.parts_where(part => part.matter() is not none and not part.has_shapes())
  weightless =
    robot.parts_where(part => part.matter() is none and part.has_shapes() and not part.is_world())
  unmeasured = if robot.parts.any(part => part.library is not none) {
    "some meshes couldn't be measured in"
  } else {
    "meshes aren't opened, so only boxes, cylinders and spheres were tested in"
  }

  [
    (unmeasured, meshes),
    ("the mesh was taken to be larger than the other shapes of", needing_ball(robot)),
    ("there were no shapes to compare with the mass and joints of", shapeless),
    ("no mass is given, so no weight was counted for the shapes of", weightless),
    ("there were no shapes to compare with the joints of", bare_holders(robot)),
  ].flat_map(((reason, group)) => note_on(group, names => "{reason} {names}"))
}

// Returns the parts that pass a test only thanks to their ball, or whose joints do.
fn needing_ball(robot: Robot) -> List<Mention> {
  numbers = Map.of_pairs(List.filled_by(robot.parts.size, at => (robot.parts[at].name, at)))
  parents = Set.of(robot.joints.filter_map(joint => {
    parent = robot.parts[try numbers.get(joint.parent.name)]
    if not parent.has_unmeasured_shape() { return none }
    child = robot.parts[try numbers.get(joint.child.name)]
    if joints.placement(joint, parent, child).needed_ball { copy parent.name } else { none }
  }))

  robot.parts_where(part => {
    part.has_unmeasured_shape()
      and (parents.has(part.name) or parts.physical_faults(part).needed_ball)
  })
}

// Returns the frames of reference that have parts on them, whose gaps can't be measured.
fn bare_holders(robot: Robot) -> List<Mention> {
  solid = Set.of(robot.parts_where(part => not part.is_bare()).map(part => part.name))
  holders = Set.of(
    robot.joints.filter(joint => solid.has(joint.child.name)).map(joint => joint.parent.name)
  )
  robot.parts_where(part => part.is_bare() and not part.is_world() and holders.has(part.name))
}
