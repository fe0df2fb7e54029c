import server/scenarios
import ./helpers { link, named_joint, named_robot, report_on, robot_file, verdict }
import ./main { expect_report, with_tool }

// Parts a, b, c and d are on lines 1 to 4, and a joint such as "a>b" is on each line after them.
fn model(joints: Str) -> List<Text> {
  var lines = "a b c d".words().map(name => link(name))
  for pair in joints.words() {
    ends = pair.split('>').list()
    lines.push(helpers.joint("fixed", ends[0], ends[1]).replace("to_", "j{lines.size + 1}_"))
  }

  lines
}

fn faults(joints: Str) -> Text { verdict(model(joints)) }

test faults {
  "a>b b>c b>d"     => ""
  "c>a d>c d>b"     => ""
  "b>c c>d"         => "1 no_parent"
  ""                => "2 no_parent, 3 no_parent, 4 no_parent"
  "a>b a>c b>d c>d" => "8 many_parents"
  "a>b a>b a>c a>d" => "6 many_parents"
  "a>b c>d d>c"     => "7 joint_loop"
  "a>b a>c d>d"     => "7 joint_loop"
  "a>b b>c c>d d>a" => "8 joint_loop"
  "a>b b>a c>d d>c" => "6 joint_loop, 8 joint_loop"
  "a>b b>c c>d d>b" => "8 many_parents, 8 joint_loop"
  "a>b b>c torso>d" => "7 unknown_part"
}

expect verdict([]) == "1 no_parts"
expect verdict([link("a"), link("a")]) == "2 duplicate_name"

test "two joints can't share a name" {
  lines = model("a>b a>c a>d").map(line => line.replace("j7_d", "j5_b"))
  expect verdict(lines) == "7 duplicate_name"
}

test "a misspelled part gets a hint, and the tests that were left out get a note" {
  report =
    report_on(robot_file([link("base"), link("shin"), helpers.joint("fixed", "base", "Shn")]))
  expect report.findings[0].hint == "did you mean 'shin', on line 2?"
  expect report.notes[0].message.contains("weren't tested")
}

test "an extra parent, a loose part and a loop are each explained" with scenarios {
  links = "base arm hand spare crank rod".words().map(name => link(name))
  file = named_robot(
    "tangle",
    links + [
      named_joint("shoulder", "fixed", "base", "arm"),
      named_joint("wrist", "fixed", "arm", "hand"),
      named_joint("strap", "fixed", "base", "hand"),
      named_joint("pin", "fixed", "crank", "rod"),
      named_joint("eye", "fixed", "rod", "crank"),
    ],
  )

  with_tool(() => {
    expect_report("", file, 1, [
      "10: error: 'hand' has more than one parent: joint 'strap' hangs it from 'base', and joint 'wrist' (line 9) from 'arm' [many-parents]",
      "  hint: a copied joint may still name its old child, or a parent and a child may be swapped",
      "5: error: 'spare' has no parent, so nothing joins it to the base, 'base' [no-parent]",
      "  hint: every part except the base has to be the <child> of one joint",
      "12: error: 'crank' hangs from itself, through 'pin' and 'eye' [joint-loop]",
      "  hint: URDF can't describe a closed linkage, so one joint of a loop has to go",
      "1: note: the robot can't be posed until its joints form one tree, so its limbs, motors and standing weren't tested",
      "tangle (6 parts, 5 joints): 3 errors, 0 warnings",
    ])
  })
}

type Name = a | b | c | d

test "any joints give either a tree or a finding at one of the file's lines" (
  pairs: List<(Name, Name)>,
) {
  lines = model(pairs.map(((parent, child)) => "{parent.name}>{child.name}").join(" "))
  found = report_on(robot_file(lines)).findings
  expect found.all(finding => 1 <= finding.line <= lines.size)
  if pairs.size != 3 { expect not found.is_empty() }
}
