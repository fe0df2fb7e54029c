import ./helpers { link, report_on, robot_file, verdict }

// Parts a, b, c and d are on lines 1 to 4, and a joint such as "a>b" is on each line after them.
fn model(joints: Str) -> List<Text> {
  var lines = "a b c d".words().map(name => link(name))
  for pair in joints.words() {
    ends = pair.split('>').list()
    lines.push(helpers.joint("fixed", ends[0], ends[1]).replace("to_", "j{lines.size + 1}_"))
  }

  lines
}

fn faults(joints: Str) -> Text { verdict(model(joints)) }

test faults {
  "a>b b>c b>d"     => ""
  "c>a d>c d>b"     => ""
  "b>c c>d"         => "1 no_parent"
  ""                => "2 no_parent, 3 no_parent, 4 no_parent"
  "a>b a>c b>d c>d" => "8 many_parents"
  "a>b a>b a>c a>d" => "6 many_parents"
  "a>b c>d d>c"     => "7 joint_loop"
  "a>b a>c d>d"     => "7 joint_loop"
  "a>b b>c c>d d>a" => "8 joint_loop"
  "a>b b>a c>d d>c" => "6 joint_loop, 8 joint_loop"
  "a>b b>c c>d d>b" => "8 many_parents, 8 joint_loop"
  "a>b b>c torso>d" => "7 unknown_part"
}

expect verdict([]) == "1 no_parts"
expect verdict([link("a"), link("a")]) == "2 duplicate_name"

test "two joints can't share a name" {
  lines = model("a>b a>c a>d").map(line => line.replace("j7_d", "j5_b"))
  expect verdict(lines) == "7 duplicate_name"
}

test "a misspelled part gets a hint, and the tests that were left out get a note" {
  report =
    report_on(robot_file([link("base"), link("shin"), helpers.joint("fixed", "base", "Shn")]))
  expect report.findings[0].hint == "did you mean 'shin', on line 2?"
  expect report.notes[0].message.contains("weren't tested")
}

type Name = a | b | c | d

test "any joints give either a tree or a finding at one of the file's lines" (
  pairs: List<(Name, Name)>,
) {
  lines = model(pairs.map(((parent, child)) => "{parent.name}>{child.name}").join(" "))
  found = report_on(robot_file(lines)).findings
  expect found.all(finding => 1 <= finding.line <= lines.size)
  if pairs.size != 3 { expect not found.is_empty() }
}
