// Finds the parts that the joints name, and explains why they aren't one tree if they aren't.
import graph
import ./findings { Finding, is_about_tree }
import ./model { Robot }
import ./tree { Edge, Tree }
import ./typos

// `edges` has the parent and the child of each of the robot's joints.
pub data Skeleton { edges: List<Edge>, tree: Tree }
pub data Broken { findings: List<Finding> }

// Whether the skeleton shows that the robot, as its file names things, is one tree.
pub spec fn is_skeleton_of(robot: Robot, skeleton: Skeleton) -> Bool {
  has_distinct_names(robot)
    and are_edges_of(robot, skeleton.edges)
    and tree.is_tree(robot.parts.size, skeleton.edges, skeleton.tree.base, skeleton.tree.depths)
}

spec fn has_distinct_names(robot: Robot) -> Bool {
  (every a in 0..robot.parts.size {
    every b in 0..a { robot.parts[a].name != robot.parts[b].name }
  })
    and every a in 0..robot.joints.size {
      every b in 0..a { robot.joints[a].name != robot.joints[b].name }
    }
}

spec fn are_edges_of(robot: Robot, edges: [Edge]) -> Bool {
  edges.size == robot.joints.size and every at, edge in edges {
    edge.parent < robot.parts.size
      and edge.child < robot.parts.size
      and robot.parts[edge.parent].name == robot.joints[at].parent.name
      and robot.parts[edge.child].name == robot.joints[at].child.name
  }
}

pub fn connect(robot: Robot) -> Skeleton {
  // Only a tree is accepted, and every tree is.
  claim if succeeds { is_skeleton_of(robot, result) }
  claim every skeleton: Skeleton {
    if is_skeleton_of(robot, skeleton) { succeeds }
  }

  // Anything else is explained.
  claim if fails broken {
    not broken.findings.is_empty()
      and every finding in broken.findings { is_about_tree(finding.check) }
  }

  misnamed = duplicate_names(robot) + unknown_parts(robot)
  if not misnamed.is_empty() { fail Broken { findings: misnamed } }

  edges = edges_of(robot)
  built = tree.build(robot.parts.size, edges) else fail Broken { findings: explain(robot, edges) }
  Skeleton { edges, tree: built }
}

fn edges_of(robot: Robot) -> List<Edge> {
  claim are_edges_of(robot, result)

  var numbers = Map<Text, Size>()
  for number, part in robot.parts {
    invariant every name, at in numbers { at < robot.parts.size and robot.parts[at].name == name }

    numbers[part.name] = number
  }

  var edges = List<Edge>()
  for joint in robot.joints {
    edges.push(Edge {
      parent: numbers.get(joint.parent.name) else panic("the names have been checked"),
      child: numbers.get(joint.child.name) else panic("the names have been checked"),
    })
  }

  edges
}

fn duplicate_names(robot: Robot) -> List<Finding> {
  claim result.is_empty() == has_distinct_names(robot)

  duplicates("part", robot.parts.map(part => (part.name, part.line)))
    + duplicates("joint", robot.joints.map(joint => (joint.name, joint.line)))
}

fn duplicates(noun: Str, names: [(Text, Int)]) -> List<Finding> {
  claim result.is_empty() == every a in 0..names.size {
    every b in 0..a { names[a].0 != names[b].0 }
  }

  var found = List<Finding>(), first_lines = Map<Text, Int>()
  for at, (name, line) in names {
    invariant every a in 0..at { first_lines.has(names[a].0) }
    invariant every seen, _ in first_lines {
      any a in 0..at { names[a].0 == seen }
    }

    if first_lines.get(name) is some(first) {
      message = "there is already a {noun} named '{name}', on line {first}"
      found.push(Finding { check: :duplicate_name, line, message })
    } else {
      first_lines[name] = line
    }
  }

  found
}

fn unknown_parts(robot: Robot) -> List<Finding> {
  claim every edges: [Edge] {
    if are_edges_of(robot, edges) { result.is_empty() }
  }

  known = Set.of(robot.parts.map(part => part.name))
  var found = List<Finding>()
  for joint in robot.joints {
    for named in [joint.parent, joint.child] {
      if known.has(named.name) { continue }
      meant = robot.parts.first_where(part => typos.is_near_miss(part.name, named.name))
      found.push(Finding {
        check: :unknown_part,
        line: named.line,
        message: "joint '{joint.name}' names '{named.name}', but there is no such part",
        hint: meant.map(part => "did you mean '{part.name}', on line {part.line}?"),
      })
    }
  }

  found
}

fn explain(robot: Robot, edges: [Edge]) -> List<Finding> {
  claim not result.is_empty() and every finding in result { is_about_tree(finding.check) }

  if robot.parts.is_empty() {
    return [Finding { check: :no_parts, line: robot.line, message: "the robot has no parts" }]
  }

  pairs: List<(Int, Int)> = edges.map(edge => (Int(edge.parent), Int(edge.child)))
  downward = graph.Graph.from_edges(robot.parts.size, pairs) else panic("edges join known parts")
  found = extra_parents(robot) + loose_parts(robot, downward) + loops(robot, edges, downward)
  if found.is_empty() {
    panic("a broken tree has an extra parent, a loose part or a loop")
  }

  found
}

fn extra_parents(robot: Robot) -> List<Finding> {
  claim every finding in result { finding.check == :many_parents }

  var found = List<Finding>(), first_joints = Map<Text, Size>()
  for at, joint in robot.joints {
    first_at = first_joints.get_or_insert(joint.child.name, at)
    if first_at == at { continue }
    first = robot.joints[first_at]
    found.push(Finding {
      check: :many_parents,
      line: joint.child.line,
      message: "'{joint.child.name}' has more than one parent: joint '{joint.name}' hangs it from "
        + "'{joint.parent.name}', and joint '{first.name}' (line {first.line}) from '{first.parent.name}'",
      hint: "a copied joint may still name its old child, or a parent and a child may be swapped",
    })
  }

  found
}

// Of the parts that have no parent, the one that carries the most others is taken to be the base.
fn loose_parts(robot: Robot, downward: graph.Graph) -> List<Finding> {
  claim every finding in result { finding.check == :no_parent }

  children = Set.of(robot.joints.map(joint => joint.child.name))
  var roots = List<Int>()
  for number, part in robot.parts {
    if not children.has(part.name) { roots.push(number) }
  }

  // allow(slow-guard): the guard only looks at the one root.
  base = roots.max_by(root => (downward.reachable([root]).size, -root)) else return []
  roots.filter(root => root != base).map(root => Finding {
    check: :no_parent,
    line: robot.parts[root].line,
    message: "'{robot.parts[root].name}' has no parent, so nothing joins it to the base, '{robot.parts[base].name}'",
    hint: "every part except the base has to be the <child> of one joint",
  })
}

// Reports each loop at the last of its joints in the file.
fn loops(robot: Robot, edges: [Edge], downward: graph.Graph) -> List<Finding> {
  claim every finding in result { finding.check == :joint_loop }

  components = downward.strongly_connected_components()
  inside = List.filled_by(edges.size, at => at).filter(at => {
    components.root_of(edges[at].parent) == components.root_of(edges[at].child)
  })

  inside.group_by(at => components.root_of(edges[at].child)).values().map(members => {
    last = robot.joints[members[members.size - 1]]
    names = findings.name_list(members.map(at => robot.joints[at].name))
    Finding {
      check: :joint_loop,
      line: last.line,
      message: "'{last.child.name}' hangs from itself, through {names}",
      hint: "URDF can't describe a closed linkage, so one joint of a loop has to go",
    }
  })
}
