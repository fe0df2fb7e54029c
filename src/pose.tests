import vectors { vec3 }
import ./helpers { joint, link, origin, robot_file }
import ./urdf

// Returns where the tip is, on an arm that's 1 m long. The parts are listed from the tip down.
fn tip(kind: Str, inside: Str) -> Vector {
  robot = urdf.read(robot_file([
    link("tip"),
    link("arm"),
    link("base"),
    joint("fixed", "arm", "tip", origin("1 0 0")),
    joint(kind, "base", "arm", inside),
  ]))

  at_rest(robot, connections.connect(robot)).frames[0].at.map(each => each.round_to(4))
}

test tip {
  "fixed", "<origin xyz='1 2 3' rpy='0 0 1.5708'/>"                  => vec3(1.0, 3.0, 3.0)
  "revolute", "<axis xyz='0 0 1'/><limit lower='-1' upper='2'/>"     => vec3(1.0, 0.0, 0.0)
  "revolute", "<axis xyz='0 0 5'/><limit lower='1.5708' upper='2'/>" => vec3(0.0, 1.0, 0.0)
  "revolute", "<origin rpy='1.5708 0 0'/><axis xyz='0 0 1'/><limit lower='-2' upper='-1.5708'/>" => vec3(0.0, 0.0, -1.0)
  "prismatic", "<axis xyz='0 2 0'/><limit lower='0.25' upper='1'/>"  => vec3(1.0, 0.25, 0.0)
  "revolute", "<axis xyz='0 0 0'/><limit lower='1' upper='2'/>"      => vec3(1.0, 0.0, 0.0)
  "revolute", "<axis xyz='0 0 1'/><limit lower='2' upper='1'/>"      => vec3(1.0, 0.0, 0.0)
}

// The parts are numbered from 0, as they're listed.
test "parts that are fixed together are one body, which their topmost part stands for" {
  robot = urdf.read(robot_file([
    link("tip") + joint("fixed", "hand", "tip"),
    link("hand") + joint("fixed", "arm", "hand"),
    link("arm") + joint("continuous", "plate", "arm"),
    link("kite") + joint("floating", "base", "kite"),
    link("plate") + joint("fixed", "base", "plate"),
    link("base"),
  ]))

  resting = at_rest(robot, connections.connect(robot))
  expect resting.bodies == [2, 2, 2, 3, 5, 5]
  expect resting.parts_from(4) == [4, 2, 1, 0] and resting.parts_from(3) == [3]
  expect resting.parts_from(5) == resting.order
}
