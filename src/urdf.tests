import server/scenarios
import ./helpers { walker }
import ./main { compared, expect_report, with_tool }

const sample = """
  <robot name="sample">
    <material name="red"/>
    <link name="base"/>
    <link name="arm">
      <inertial>
        <origin xyz=".5 +0 -1E-1" rpy="0 0 1.5707963267948966"/>
        <mass value=" 2. "/>
        <inertia ixx="1" iyy="2" izz="3" ixy="0" ixz="0.25" iyz="0"/>
      </inertial>
      <visual><geometry><mesh filename="arm.stl"/></geometry></visual>
      <collision><geometry><box size="1 2 3"/></geometry></collision>
      <collision><geometry><cylinder length="2" radius="1"/></geometry></collision>
    </link>
    <joint name="shoulder" type="revolute">
      <parent link="base"/>
      <child link="arm"/>
      <limit lower="-1.79769e+308" effort="5" velocity="1"/>
    </joint>
    <transmission><joint name="shoulder"/></transmission>
  </robot>
  """

test "a part's values are read, and its inertia is turned into the part's axes" {
  arm = read(sample).parts[1]
  inertial = arm.inertial else panic("the arm has a mass")
  expect inertial.mass == 2.0 and inertial.center == vec3(0.5, 0.0, -0.1)
  expect (inertial.center_line, inertial.mass_line, inertial.inertia_line) == (6, 7, 8)
  expect (inertial.inertia.x - vec3(2.0, 0.0, 0.0)).length() < 1e-12
  expect (inertial.inertia.y - vec3(0.0, 1.0, 0.25)).length() < 1e-12
  expect arm.visual.has_unmeasured_shape and not arm.collision.has_unmeasured_shape
  expect arm.collision.solids.map(solid => solid.form)
    == [:box(vec3(1.0, 2.0, 3.0)), :cylinder(1.0, 2.0)]
}

test "a joint gets URDF's defaults, and may be unlimited" {
  [joint] = read(sample).joints else panic("a transmission's joint isn't one")
  expect joint.axis == vec3(1.0, 0.0, 0.0) and joint.origin == Frame.identity()
  expect joint.range == Range { lower: -1e30, upper: 0.0 } and joint.effort == 5.0
  expect joint.child == Mention { name: "arm", line: 16 }
}

// Returns the problems in the sample after an edit.
fn problems(before: Str, after: Str) -> Text {
  _ = read(sample.replace(before, after)) catch e {
    return e.problems.map(problem => "{problem.line}: {problem.message}").join("; ")
  }

  "accepted"
}

test problems {
  " 2. ", "2,5"             => `7: value="2,5" should be a number, with no commas`
  " 2. ", `${m}`            => `7: value="${m}" should be a number: expand the file with xacro first`
  " 2. ", "1e31"            => `7: value="1e31" should be between -1e30 and 1e30`
  "1 2 3", "1 2"            => `11: size="1 2" should be three numbers`
  "1 2 3", "1 2 x 3"        => `11: size="1 2 x 3" should be three numbers`
  "-1.79769e+308", "1e308"  => `17: lower="1e308" should be between -1e30 and 1e30`
  `ixy="0"`, ""             => `8: <inertia> needs ixy="..."`
  "<limit", "<dynamics"     => "14: <joint> needs <limit>"
  "<child", "<parent"       => "16: <joint> has a second <parent>"
  `<box size="1 2 3"/>`, "" => "11: <geometry> should hold exactly one shape"
  "<material", "<xacro:leg" => "2: <xacro:leg> is a macro: expand the file with xacro first"
  "<origin", "<xacro:shift" => "6: <xacro:shift> is a macro: expand the file with xacro first"
  "<origin", "<orgin"       => "6: <inertial> has no 'orgin': did you mean 'origin'?"
  "rpy", "ryp"              => "6: <origin> has no 'ryp': did you mean 'rpy'?"
  "<box", "<Box"            => "11: <geometry> has no 'Box': did you mean 'box'?"
  "<material", "<links"     => "2: <robot> has no 'links': did you mean 'link'?"
  "<material", "<gazebo"    => "accepted"
  "robot", "sdf"            => "1: expected a URDF file, which starts with <robot> and not <sdf>"
  "link name", "link id"    => `3: <link> needs name="..."; 4: <link> needs name="..."`
}

// Returns the problems with another turn in the sample's <origin>, which starts on line 6.
fn turn_problems(turn: Str) -> Text { problems(`rpy="0 0 1.5707963267948966"`, "\n{turn}") }

test turn_problems {
  `quat_xyzw=" 0 0 -5e-324 0"`       => "accepted"
  `quat_xyzw="0 -0 0.0 0"`           => `7: quat_xyzw="0 -0 0.0 0" should be four numbers, not all zero`
  `quat_xyzw="0 0 1"`                => `7: quat_xyzw="0 0 1" should be four numbers, not all zero`
  `quat_xyzw="0 0 0 1 0"`            => `7: quat_xyzw="0 0 0 1 0" should be four numbers, not all zero`
  `quat_xyzw="0 0 nan 1"`            => `7: quat_xyzw="0 0 nan 1" should be four numbers, not all zero`
  `quat_xyzw=""`                     => `7: quat_xyzw="" should be four numbers, not all zero`
  `quat_xyzw="0 0 0 1e31"`           => `7: quat_xyzw="0 0 0 1e31" should be between -1e30 and 1e30`
  `quat_xywz="0 0 0 1"`              => "7: <origin> has no 'quat_xywz': did you mean 'quat_xyzw'?"
  "rpy='0 0 0'\nquat_xyzw='0 0 0 1'" => "8: <origin> has both rpy and quat_xyzw"
  "quat_xyzw='0 0 0 1'\nrpy='0 0 0'" => "7: <origin> has both rpy and quat_xyzw"
}

expect problems("revolute", "hinge").starts_with(`14: type="hinge" should be one of revolute, `)
expect problems(" 2. ", each("nan", "NaN", "inf", "1e999")).starts_with("7: value=")

// The walker, with another way to write the turn of its right hip, which is on line 56.
fn walker_turned_by(turn: Str) -> Text { walker.replace(`rpy="0 0 3.14159"`, turn) }

test "the walker is as sound with its hip's turn written as a quaternion, of any length"
    with scenarios {
  with_tool(() => {
    expect_report("", walker_turned_by(each(`quat_xyzw="0 0 1 0"`, `quat_xyzw="0 0 2 0"`)), 0, [
      compared(2),
      "walker (6 parts, 5 joints): no faults found",
    ])
  })
}

test "a turn that's written twice, or is no turn at all, is refused" with scenarios {
  (turn, message) = each(
    (`rpy="0 0 3.14159" quat_xyzw="0 0 1 0"`, "<origin> has both rpy and quat_xyzw"),
    (`quat_xyzw="0 0 0 0"`, `quat_xyzw="0 0 0 0" should be four numbers, not all zero`),
  )

  with_tool(() => {
    expect_report("", walker_turned_by(turn), 2, [
      "56: error: {message}",
      "The model couldn't be read, so nothing was checked.",
    ])
  })
}
