import vectors { vec3 }
import server/scenarios
import ./geometry { Vector }
import ./main { compared, expect_report, unstood, with_tool }
import ./quantities
import ./surfaces
import ./workshop { Workshop, mirrored }
import ./helpers {
  as_collision, bolted_robot, collision, cube, inertial, joint, link, mesh, origin, report_on,
  robot_file, shape, twins, verdict, written,
}

// Lines 2 to 6 are the left leg, and 7 to 11 the right: the hip, the thigh, the knee, the shin and
// a frame for the toe.
fn leg(name: Str, y: Str) -> List<Text> {
  (thigh, shin) = ("{name}_thigh", "{name}_shin")
  [
    joint(
      "revolute",
      "base",
      thigh,
      origin("0 {y}0.1 0") + "<axis xyz='0 1 0'/><limit lower='-0.5' upper='2' effort='30'/>",
    ),
    link(
      thigh,
      inertial("1", "0.004 0.004 0.001 0 0 {y}0.0002", "0 {y}0.01 -0.1")
        + shape("box size='0.06 0.08 0.2'", "0 0 -0.1"),
    ),
    joint(
      "prismatic",
      thigh,
      shin,
      origin("0.0 0 -0.2") + "<axis xyz='0 {y}1 0'/><limit lower='0' upper='0.1' effort='90'/>",
    ),
    link(shin, cube("0 0 -0.05")),
    joint("fixed", shin, "{name}_toe", origin("0.05 0 -0.1")) + link("{name}_toe"),
  ]
}

// Returns a sound robot with an edit to its right leg.
fn edited(before: Str, after: Str) -> List<Text> {
  right = leg("right", "-")
  expect right.any(line => line.contains(before))
  [link("base", cube())] + leg("left", "") + right.map(line => line.replace(before, after))
}

fn faults(before: Str, after: Str) -> Text { verdict(edited(before, after)) }

test faults {
  "right", "right"                                        => ""
  "0 -0.1 0", "0 -0.1009 0"                               => ""
  "0 -0.1 0", "0 -0.103 0"                                => "7 mirror_place"
  "0 -0.1 0", "0 0.1 0"                                   => "7 mirror_place"
  "0 -0.1 0", "0.01 -0.1 0"                               => "7 mirror_place"
  "0.0 0 -0.2", "0 0 -0.19"                               => "9 mirror_place"
  "0.05 0 -0.1", "0.06 0 -0.1"                            => "11 mirror_place"
  "'revolute'", "'continuous'"                            => "7 mirror_joint"
  "effort='30'", "effort='20'"                            => "7 mirror_joint"
  "effort='30'", ""                                       => "7 mirror_joint"
  "xyz='0 1 0'", "xyz='0.1 1 0'"                          => "7 mirror_axis"
  "xyz='0 1 0'", "xyz='0 -1 0'"                           => "7 mirror_range"
  "lower='-0.5' upper='2'", "lower='-2' upper='0.5'"      => "7 mirror_range"
  "0 1 0'/><limit lower='-0.5' upper='2'", "0 -1 0'/><limit lower='-2' upper='0.5'" => ""
  "xyz='0 -1 0'", "xyz='0 1 0'"                           => "9 mirror_range"
  "0 -1 0'/><limit lower='0' upper='0.1'", "0 1 0'/><limit lower='-0.1' upper='0'" => ""
  "value='1'", "value='1.01'"                             => ""
  "value='1'", "value='1.03'"                             => "8 mirror_mass"
  "0 -0.01 -0.1", "0 0.01 -0.1"                           => "8 mirror_center"
  "-0.0002", "0.0002"                                     => "8 mirror_inertia"
  "0.06 0.08 0.2", "0.08 0.06 0.2"                        => "8 mirror_shape"
  "box size='0.06 0.08 0.2'", "mesh filename='thigh.stl'" => ""
  "visual>", "collision>"                                 => "8 mirror_shape, 10 mirror_shape, 1 tips_over"
}

test "each way that twins can differ is explained" with scenarios {
  // Each pair is at its own x, and has one edit to its right twin.
  lines = [
    ("a", "0.2", "0 0 0", "effort='5'", "effort='4'"),
    ("b", "0.1", "0 0 0", "xyz='0 1 0'", "xyz='0.6 0.8 0'"),
    ("c", "0", "0 0 0", "upper='1'", "upper='1.2'"),
    ("d", "-0.1", "0 0.02 0", "0 -0.02 0", "0 0.02 0"),
    ("e", "-0.2", "0 0 0", "izz='0.001'", "izz='0.0014'"),
  ].flat_map(((pair, x, center, before, after)) => {
    motor = "<axis xyz='0 1 0'/><limit lower='-0.5' upper='1' effort='5'/>"
    body = inertial("0.6", "0.001 0.001 0.001", center) + collision("box size='0.1 0.1 0.1'")
    left = link("left_{pair}", body)
      + joint("revolute", "base", "left_{pair}", origin("{x} 0.2 0") + motor)
    right = left.replace("left", "right").replace(" 0.2 0", " -0.2 0").replace(" 0.02", " -0.02")
    [left, right.replace(before, after)]
  })

  file = bolted_robot("crab", as_collision(cube()), lines)

  with_tool(() => {
    expect_report("", file, 1, [
      "5: error: 'right_a' doesn't mirror 'left_a' (line 4): its effort limit is 4, not 5 [mirror-joint]",
      "7: error: 'right_b' doesn't mirror 'left_b' (line 6): its joint's axis is (0.6, 0.8, 0), which is 36.87° from (0, -1, 0) [mirror-axis]",
      "  hint: if that line is right, check the rpy of the joints on lines 6 and 7",
      "9: error: 'right_c' doesn't mirror 'left_c' (line 8): from rest, its joint moves -0.5 to 1.2, not -0.5 to 1 [mirror-range]",
      "11: error: 'right_d' doesn't mirror 'left_d' (line 10): its center of mass is at (-0.1, -0.18, 0), not (-0.1, -0.22, 0) [mirror-center]",
      "  hint: if that line is right, check the rpy of the joints on lines 10 and 11",
      "13: error: 'right_e' doesn't mirror 'left_e' (line 12): its inertia differs by 20% [mirror-inertia]",
      "  hint: the mirror image has ixx=0.001 iyy=0.001 izz=0.001 ixy=0 ixz=0 iyz=0",
      compared(1),
      unstood(3, "'base'"),
      "crab (12 parts, 11 joints): 5 errors, 0 warnings",
    ])
  })
}

test "below a misplaced joint, masses are still compared, and a note says what wasn't" {
  lines = edited("0 -0.1 0", "0 0.1 0").map(line => if line.starts_with("<link name='right_shin") {
    line.replace("0.6", "0.7")
  } else {
    line
  })

  expect verdict(lines) == "7 mirror_place, 10 mirror_mass"
  report = report_on(robot_file(lines))
  expect report.findings[0].message
    == "'right_thigh' doesn't mirror 'left_thigh' (line 2): its joint is at (0, 0.1, 0), not (0, -0.1, 0)"
  expect report.notes.any(note => note.message.contains("'right_shin' and 'right_toe'"))
}

test "an inertia that doesn't mirror is told what would" {
  expect report_on(robot_file(edited("-0.0002", "0.0002"))).findings[0].hint
    == "the mirror image has ixx=0.004 iyy=0.004 izz=0.001 ixy=0 ixz=0 iyz=-0.0002"
}

test "a wheel's frame may be anywhere along its axle" {
  axis = "<axis xyz='0 1 0'/>"
  left = link("l_wheel", cube()) + joint("continuous", "base", "l_wheel", origin("0 0.2 0") + axis)
  along = link("r_wheel", cube("0 -0.05 0"))
    + joint("continuous", "base", "r_wheel", origin("0 -0.15 0") + axis)
  across = link("r_wheel", cube("0 0 0.05"))
    + joint("continuous", "base", "r_wheel", origin("0 -0.2 -0.05") + axis)
  expect verdict([link("base", cube()), left, along]) == ""
  expect verdict([link("base", cube()), left, across]) == "3 mirror_place"
}

// Only the mirror finds these, since each value is plausible by itself.
fn advice(before: Str, after: Str) -> Text {
  helpers.suggestions_for(edited(before, after)).join("; ")
}

test advice {
  "upper='0.1'", "upper='3.937'"   => "inches entered as meters: upper=0.0999998"
  "upper='0.1'", "upper='3'"       => ""
  "0.05 0 -0.1", "1.9685 0 -3.937" => "inches entered as meters: xyz=0.0499999 0 -0.0999998"
  "0.05 0 -0.1", "2.5 0 -3.937"    => ""
}

fn paddles(left_rpy: Str, right_rpy: Str) -> List<Text> {
  [link("base", cube())]
    + [("left", "0.1", left_rpy), ("right", "-0.1", right_rpy)].map(((name, y, rpy)) => {
      link(name, inertial("2", "0.01 0.01 0.01", "0.2 0 0"))
        + joint("fixed", "base", name, origin("0 {y} 0", rpy))
    })
}

test "the correction may be on either side" {
  expect helpers.suggestions_for(paddles("0 5 0", "0 0.0873 0"))
    == ["degrees entered as radians: rpy=0 0.0872664625997 0"]
  expect helpers.suggestions_for(paddles("0 0.0873 0", "0 5 0"))
    == ["degrees entered as radians: rpy=0 0.0872664625997 0"]
}

test "a sound part isn't corrected to match an implausible twin" {
  (sound, light) = each(("left", "right"), ("right", "left"))
  lines = [link("base", cube())]
    + [(sound, "0.1", "1", "0.002"), (light, "-0.1", "0.001", "2e-6")].map(
      ((name, y, mass, moment)) => {
        body = inertial(mass, "{moment} {moment} {moment}") + shape("box size='0.1 0.1 0.1'")
        link(name, body) + joint("fixed", "base", name, origin("0 {y} 0"))
      }
    )

  expect verdict(lines) == "3 too_light, {if light == "right" { 3 } else { 2 }} mirror_mass"
    and helpers.suggestions_for(lines).is_empty()
}

// A cart with two wheels, and a hand whose fingers are on lines 5 and 6, with their tips on 7
// and 8.
fn gripper(hand: Str, left_y: Str, right_y: Str, right_axis: Str) -> Text {
  verdict([
    link("base", cube()),
    link("l_wheel", cube()) + joint("fixed", "base", "l_wheel", origin("0 0.2 0")),
    link("r_wheel", cube()) + joint("fixed", "base", "r_wheel", origin("0 -0.2 0")),
    link("hand", cube()) + joint("fixed", "base", "hand", "<origin {hand}/>"),
    finger("leftfinger", left_y, "0 1 0"),
    finger("rightfinger", right_y, right_axis),
    link("left_tip", cube()) + joint("fixed", "leftfinger", "left_tip", origin("0.1 0.01 0")),
    link("right_tip", cube()) + joint("fixed", "rightfinger", "right_tip", origin("0.1 -0.01 0")),
  ])
}

fn finger(name: Str, y: Str, axis: Str) -> Text {
  link(name, cube()) + joint(
    "prismatic",
    "hand",
    name,
    origin("0.1 {y} 0") + "<axis xyz='{axis}'/><limit upper='0.04'/>",
  )
}

test gripper {
  "xyz='0.2 0 0'", "0.05", "-0.05", "0 -1 0"                  => ""
  "xyz='0.2 0.1 0'", "0.05", "-0.05", "0 -1 0"                => ""
  "xyz='0 0 0.2' rpy='0.7 0 1.57'", "0.05", "-0.05", "0 -1 0" => ""
  "xyz='0 0 0.2' rpy='0.7 0 1.57'", "0", "0", "0 -1 0"        => ""
  "xyz='0 0 0.2' rpy='0.7 0 1.57'", "0.05", "-0.05", "0 1 0"  => "6 mirror_range"
  "xyz='0.2 0 0'", "0.05", "-0.06", "0 -1 0"                  => "6 mirror_place"
}

test "a report says which plane is a guess, and that fingers have their own" with scenarios {
  body = as_collision(cube())
  base = inertial("3", "0.01 0.01 0.01", "0 0.005 0") + shape(mesh("base.stl"))
  lines = [
    ("left_wheel", body, "base", "0 0.21 0"),
    ("right_wheel", body, "base", "0 -0.2 0"),
    ("hand", body, "base", "0.2 0.1 0.1"),
    ("left_finger", body, "hand", "0.1 0.05 0"),
    ("right_finger", body.replace("0.6", "0.7"), "hand", "0.1 -0.05 0"),
  ].map(
    ((name, inside, parent, xyz)) => link(name, inside) + joint("fixed", parent, name, origin(xyz))
  )

  file = bolted_robot("fetcher", base, lines)

  with_tool(() => {
    expect_report("", file, 1, [
      "8: error: 'right_finger' doesn't mirror 'left_finger' (line 7): its mass is 0.7 kg, not 0.6 [mirror-mass]",
      "3: note: meshes aren't opened, so only boxes, cylinders and spheres were tested in 'base'",
      "1: note: left and right were compared in the plane y = 0.005, or for a gripper's fingers, about their hand",
      "3: note: 'base' has no shapes that show its middle, so that plane is a guess, which could hide a limb that's out of place",
      unstood(3, "'base'"),
      "fetcher (7 parts, 6 joints): 1 error, 0 warnings",
    ])
  })
}

test "a limb that's turned the wrong way is reported at its top part only" {
  expect faults("0 -0.1 0' rpy='0 0 0", "0 -0.1 0' rpy='0 0.5 0")
    == "8 mirror_center, 8 mirror_inertia, 8 mirror_shape"
}

test "an impossible inertia isn't offered for copying" {
  lines = edited("right", "right").map(line => if line.starts_with("<link name='left_thigh") {
    line.replace("ixx='0.004", "ixx='0.04")
  } else {
    line
  })

  expect verdict(lines) == "3 impossible_inertia, 8 mirror_inertia"
  expect report_on(robot_file(lines)).findings[1].hint is none
}

// Each paddle has a blade and a knob. The right knob's xyz, rpy, radius and length are on lines 8
// to 11.
fn knob(before: Str, after: Str) -> Text {
  verdict(
    [link("base", cube())] + [("left", ""), ("right", "-")].map(((name, y)) => {
      sound = "<visual><origin\nxyz='0.1 0 0'\nrpy='0 0 0'/><geometry><cylinder\nradius='0.02'\nlength='0.2'/></geometry></visual>"
      link(name, cube() + if name == "right" { sound.replace(before, after) } else { sound })
        + joint("fixed", "base", name, origin("0 {y}0.2 0"))
    })
  )
}

test knob {
  "0.2", "0.2"          => ""
  "0.1 0 0", "0.11 0 0" => "8 mirror_shape"
  "0.1 0 0", "0.09 0 0" => "8 mirror_shape"
  "rpy='0", "rpy='0.3"  => "9 mirror_shape"
  "0.02", "0.03"        => "10 mirror_shape"
  "0.2", "0.01"         => "11 mirror_shape"
}

// Edits the right leg, and then swaps the legs' names, so the same fault has to be found on the
// left.
fn checks_on_each_side(before: Str, after: Str) -> Text {
  lines = edited(before, after)
  swapped =
    lines.map(line => line.replace("left", "@").replace("right", "left").replace("@", "right"))
  checks = [lines, swapped].map(each => {
    report_on(robot_file(each)).findings.map(finding => finding.check.name).join(" ")
  })

  expect checks[0] == checks[1]
  checks[0]
}

test checks_on_each_side {
  "effort='30'", ""                => "mirror_joint"
  "effort='30'", "effort='30.5'"   => ""
  "effort='30'", "effort='30.7'"   => "mirror_joint"
  "xyz='0 1 0'", "xyz='0.016 1 0'" => ""
  "xyz='0 1 0'", "xyz='0.019 1 0'" => "mirror_axis"
  "upper='2'", "upper='2.016'"     => ""
  "upper='2'", "upper='2.019'"     => "mirror_range"
  "upper='0.1'", "upper='0.1009'"  => ""
  "upper='0.1'", "upper='0.1011'"  => "mirror_range"
  "0.05 0 -0.1", "0.0525 0 -0.1"   => ""
  "0.05 0 -0.1", "0.0527 0 -0.1"   => "mirror_place"
  "visual>", "sensor>"             => "mirror_shape mirror_shape"
}

test "collision shapes are compared, even if the visual ones mirror" {
  (small, large) = (collision("sphere radius='0.05'"), collision("sphere radius='0.06'"))
  expect verdict(twins(cube() + small, cube() + large)) == "4 mirror_shape"
}

test "a twin that's only a frame is compared with one that has a mass" {
  matter = inertial("0.6", "0.001 0.001 0.001")
  expect verdict(twins(matter, "")) == "4 mirror_mass"
    and verdict(twins("", matter)) == "4 mirror_mass"
}

test "a part whose frame and mass are moved, but not its shape, is told just what's wrong" {
  right = inertial("0.6", "0.001 0.001 0.001") + shape("box size='0.1 0.1 0.1'", "-0.02 0 0")
  expect verdict(twins(cube(), right, "0.02 -0.2 0")) == "4 mirror_center"
}

test "bare frames are compared if they carry a mass, by their place if only one does" {
  lamp = link("lamp", cube()) + joint("fixed", each("left", "right"), "lamp")
  expect verdict(twins("", "", "0 -0.2 0", lamp)) == ""
  expect verdict(twins("", "", "0 -0.25 0", lamp)) == "4 mirror_place"
}

test "a range that doesn't mirror names the limit that corresponds on the other side" {
  lines = [link("base", cube())]
    + [("left", "0.2", "-1", "0.5"), ("right", "-0.2", "-0.7", "1")].map(
      ((name, y, lower, upper)) => {
        limit = "<limit\nlower='{lower}'\nupper='{upper}'/>"
        link(name, cube()) + joint("revolute", "base", name, origin("0 {y} 0") + limit)
      }
    )

  expect verdict(lines) == "6 mirror_range"
  expect report_on(robot_file(lines)).findings[0].message.contains("(line 4)")
}

// A rod's moment about its length is a small part of its whole inertia.
fn rods(right_moments: Str) -> Text {
  verdict(twins(inertial("0.2", "0.0015 0.0015 1e-5"), inertial("0.2", right_moments)))
}

test rods {
  "0.0015 0.0015 1e-5"    => ""
  "0.0015 0.0015 1e-6"    => "4 mirror_inertia"
  "0.0015 0.0015 1.01e-5" => ""
  "0.0015 0.0015 1.03e-5" => "4 mirror_inertia"
}

test "a wire's least moment isn't rounded away in the inertia that's offered for copying" {
  lines = [link("base", cube())]
    + [("left", "", "1e-10"), ("right", "-", "1e-9")].map(((name, y, izz)) => {
      link(name, inertial("0.002", "1.5e-5 1.5e-5 {izz}"))
        + joint("fixed", "base", name, origin("0 {y}0.2 0"))
    })

  expect report_on(robot_file(lines)).findings[0].hint is some(hint) and hint.contains("izz=1e-10")
}

type Digits = Int where 3 <= it <= 6

// Returns the moments of a box of 12 kg, whose sides are from 1 cm to 2.56 m.
fn box_moments(sides: [u8; 3]) -> Vector {
  squares = (vec3(F64(sides[0]), F64(sides[1]), F64(sides[2])) + 1.0).map(side => side * side / 1e4)
  vec3(squares.y + squares.z, squares.x + squares.z, squares.x + squares.y)
}

// The other checks may object to these parts, so only this finding is looked for.
fn is_inertia_reported(left: Text, right: Text) -> Bool {
  verdict(twins(left, right)).contains("mirror_inertia")
}

// With less than 7%, three moments that are nearly equal could each be within 2% of another.
test "a wrong moment is reported, whatever the part's proportions" (sides: [u8; 3], is_less: Bool) {
  due = box_moments(sides)
  wrong = due
    + due * each(vec3(1.0, 0.0, 0.0), vec3(0.0, 1.0, 0.0), vec3(0.0, 0.0, 1.0))
      * if is_less { -0.07 } else { 0.07 }
  expect is_inertia_reported(inertial("12", written(due)), inertial("12", written(wrong)))
}

test "the same inertia passes if it's written in other axes and rounded" (
  sides: [u8; 3],
  rpy: [i8; 3],
  digits: Digits,
) {
  due = box_moments(sides)
  angles = vec3(F64(rpy[0]), F64(rpy[1]), F64(rpy[2])) / 40.0
  turned = geometry.turned_inertia(
    geometry.Matrix.from_scale(due),
    geometry.from_roll_pitch_yaw(angles).transpose(),
  )
  terms = [turned.x.x, turned.y.y, turned.z.z, turned.x.y, turned.x.z, turned.y.z].map(
    term => quantities.to_digits(term, digits)
  )
  expect not is_inertia_reported(
    inertial("12", written(due)),
    inertial("12", terms.join(" "), rpy: written(angles)),
  )
}

test "claws on a body are reported if they don't mirror, as any limbs are" {
  ball = inertial("0.1", "4e-5 4e-5 4e-5") + shape("sphere radius='0.03'")
  limb = each("arm", "claw", "gripper")
  expect verdict([
    link("base", cube()),
    link("left_{limb}", ball) + joint("fixed", "base", "left_{limb}", origin("0.2 0.1 0")),
    link("right_{limb}", ball) + joint("fixed", "base", "right_{limb}", origin("0.1 -0.2 0.05")),
  ]) == "3 mirror_place"
}

test "a finger that's too far out is reported, even if its hand is off to one side" {
  expect gripper("xyz='0.2 0.1 0'", "0.05", "-0.15", "0 -1 0") == "6 mirror_place"
}

table Palm | form: Str {
  box      | "box size='0.08 0.14 0.05'"
  cylinder | "cylinder radius='0.07' length='0.05'"
  mesh     | "mesh filename='palm.stl'"
}

// Where the right finger is in its hand. The left one is at (0, 0.05, 0.1).
table FingerPlace | xyz: Str {
  mirrored        | "0 -0.05 0.1"
  farther_out     | "0 -0.07 0.1"
  sideways        | "0.03 -0.05 0.1"
  longer          | "0 -0.05 0.12"
  copied          | "0 0.05 0.1"
}

test "wherever a hand is, its fingers pass just if they mirror about it" (
  hand: [i8; 6],
  palm: Palm,
  place: FingerPlace,
  slides: Bool,
) {
  xyz = hand[..3].map(step => "{F64(step) / 500.0}").join(" ")
  rpy = hand[3..].map(step => "{F64(step) / 40.0}").join(" ")
  ball = inertial("0.02", "8e-7 8e-7 8e-7") + shape("sphere radius='0.01'")
  fingers = [("left_finger", "0 0.05 0.1", "0 1 0"), ("right_finger", place.xyz, "0 -1 0")].map(
    ((name, at, axis)) => {
      inside = origin(at) + "<axis xyz='{axis}'/><limit upper='0.04'/>"
      link(name, ball) + joint(if slides { "prismatic" } else { "fixed" }, "hand", name, inside)
    }
  )

  report = report_on(
    robot_file(
      fingers + [
        link("base", cube()),
        link("hand", shape(palm.form)) + joint("fixed", "base", "hand", origin(xyz, rpy)),
      ]
    )
  )

  is_found = report.findings.any(finding => finding.check.name.starts_with("mirror_"))
  is_guess = report.notes.any(note => note.message.contains("is a guess"))

  // By chance, they may mirror in the robot's own plane, where no tolerance here is as much as 4
  // mm.
  frame = Frame { linear: geometry.from_roll_pitch_yaw(vector_of(rpy)), at: vector_of(xyz) }
  image = frame.transform_point(vec3(0.0, 0.05, 0.1)) * vec3(1.0, -1.0, 1.0)
  if place == :mirrored {
    expect report.findings.is_empty() and not is_guess
  } else if (image - frame.transform_point(vector_of(place.xyz))).length() > 0.004 {
    expect is_found or is_guess and palm == :mesh
  }
}

fn vector_of(xyz: Str) -> Vector {
  numbers = xyz.words().filter_map(word => word.to_float())
  vec3(numbers[0], numbers[1], numbers[2])
}

test "fingers that mirror in the robot's own plane pass, even if their hand is to one side" {
  expect gripper("xyz='0.2 0.01 0'", "0.05", "-0.07", "0 -1 0") == ""
}

// With no origin in <inertial>, each jaw's center of mass is on the hinge that they share.
test "jaws on one hinge pass, however their hand is turned" (rpy: [i8; 3]) {
  jaws = ["left_jaw", "right_jaw"].map(name => {
    link(name, inertial("0.02", "8e-7 8e-7 8e-7") + shape("mesh filename='{name}.stl'"))
      + joint("continuous", "hand", name, origin("0.1 0 0") + "<axis xyz='0 0 1'/>")
  })

  turn = rpy.map(step => "{F64(step) / 40.0}").join(" ")
  hand = link("hand", cube()) + joint("fixed", "base", "hand", origin("0.2 0.1 0", turn))
  expect verdict(jaws + [link("base", cube()), hand]) == ""
}

test "twins with one mesh in one place lack a minus sign, however it's stored" (seed: u64) {
  var made = Workshop.new(seed)
  cube_surface = surfaces.block(vec3(0.1, 0.1, 0.1))
  matter = inertial("0.6", "0.001 0.001 0.001")
  (left, right) = (matter + made.shape(cube_surface), matter + made.shape(cube_surface))
  expect report_on(robot_file(twins(left, right, "0 0.2 0")), made.library()).findings
    == report_on(robot_file(twins(cube(), cube(), "0 0.2 0")), made.library()).findings
}
