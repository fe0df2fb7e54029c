import ./helpers { cube, inertial, joint, link, report_on, robot_file, shape, shown, typed_in }

// Returns what's shown for the first correction, having checked that typing it in mends the robot.
fn advice(file: Str) -> List<Text> {
  correction = report_on(file).findings[0].corrections[0]
  expect report_on(typed_in(file, correction)).findings.is_empty()
  shown(file, correction)
}

fn brick(center: Str, offset: Str) -> Text {
  link("é", inertial("0.6", "0.001 0.001 0.001", center) + shape("box size='0.1 0.1 0.1'", offset))
}

test "two origins on one line are shown apart, each with its column" {
  expect advice(each("", "\u{feff}") + robot_file([brick("0 0 30", "0 0 40")])) == [
    "line 1, column 33: <origin xyz='0 0 0.03' rpy='0 0 0'/>",
    "line 1, column 175: <origin xyz='0 0 0.04' rpy='0 0 0'/>",
  ]
}

test "an origin is told from its neighbor even if only one needs correcting" {
  expect advice(robot_file(["", brick("0 0 30", "0 0 0")]))
    == ["line 2, column 26: <origin xyz='0 0 0.03' rpy='0 0 0'/>"]
  expect advice(robot_file(["", brick("0 0 0", "0 0 30")]))
    == ["line 2, column 167: <origin xyz='0 0 0.03' rpy='0 0 0'/>"]
}

fn hinge(limit: Str) -> List<Text> {
  advice(robot_file([link("a"), link("b", cube()), joint("revolute", "a", "b", limit)]))
}

test hinge {
  "<limit upper='90' effort='5'/>"                       => ["line 3: <limit upper='1.57079632679' effort='5'/>"]
  "<limit upper='90'></limit>"                           => ["line 3: <limit upper='1.57079632679'>"]
  "\r\n<limit\r\n\tlower='-9&#48;'\r\n\teffort=\"5\" />" => ["line 4: <limit lower='-1.57079632679' effort=\"5\" />"]
}
