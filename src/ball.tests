import server/scenarios
import ./helpers {
  collision, inertial, joint, link, mesh, multiline_link, named_robot, origin, shape,
}
import ./main { expect_report, no_twins, unstood, with_tool }

// A robot of one part, which is drawn as a mesh and collides only at these balls.
fn meshed(name: Str, center: Str, mass: Str, moments: Str, radius: Str, balls: [Str]) -> Text {
  shapes = [shape(mesh("package://bot/meshes/{name}.stl", "1 1 1"))]
    + balls.map(xyz => collision("sphere radius='{radius}'", xyz))
  named_robot(name, [multiline_link(name, mass, moments, center, shapes)])
}

const foot_moments = "0.0002231 0.0016161 0.0016685"

fn foot(mass: Str, moments: Str) -> Text {
  balls = ["-0.05 0.025 -0.03", "-0.05 -0.025 -0.03", "0.12 0.03 -0.03", "0.12 -0.03 -0.03"]
  meshed("foot", "0.0265 0 -0.0164", mass, moments, "0.005", balls)
}

const unopened =
  "2: note: meshes aren't opened, so only boxes, cylinders and spheres were tested in"

const enlarged = "2: note: the mesh was taken to be larger than the other shapes of"

test "a real foot with a mesh and four contact balls isn't too dense" with scenarios {
  with_tool(() => {
    expect_report("", foot("0.608", foot_moments), 0, [
      "{unopened} 'foot'",
      "{enlarged} 'foot'",
      no_twins,
      "foot (1 part, 0 joints): no faults found",
    ])
  })
}

test "a real shin with a mesh and a ball at its tip isn't off its shapes" with scenarios {
  moments = "0.000998 0.001014 3.2e-05"
  with_tool(() => {
    expect_report("", meshed("shin", "0 0 -0.107", "0.166", moments, "0.02", ["0 0 -0.2"]), 0, [
      "{unopened} 'shin'",
      "{enlarged} 'shin'",
      no_twins,
      "shin (1 part, 0 joints): no faults found",
    ])
  })
}

test "a foot in grams is still too dense, and is told so by its own shapes" with scenarios {
  with_tool(() => {
    expect_report("", foot("608", foot_moments), 1, [
      "4: error: 'foot' is denser than any material: 608 kg in 0.000002094 m³ is 290300000 kg/m³ [too-dense]",
      "  possible cause: grams entered as kilograms. The test passes with",
      "    line 4: <mass value='0.608'/>",
      "{unopened} 'foot'",
      no_twins,
      "foot (1 part, 0 joints): 1 error, 0 warnings",
    ])
  })
}

test "a foot with a placeholder for its inertia fails that test alone" with scenarios {
  with_tool(() => {
    expect_report("", foot("0.608", "1 1 1"), 1, [
      "5: error: 'foot' has too much inertia: its mass would have to be 1.282 m from an axis, but its shapes reach only 0.1041 m [inertia-too-large]",
      "  hint: it may be a placeholder, or have been taken about the joint and not the center of mass",
      "  possible cause: kg·cm² entered as kg·m². The test passes with",
      "    line 5: <inertia ixx='0.0001' iyy='0.0001' izz='0.0001' ixy='0' ixz='0' iyz='0'/>",
      "  or: g·m² entered as kg·m². The test passes with",
      "    line 5: <inertia ixx='0.001' iyy='0.001' izz='0.001' ixy='0' ixz='0' iyz='0'/>",
      "{unopened} 'foot'",
      "{enlarged} 'foot'",
      no_twins,
      "foot (1 part, 0 joints): 1 error, 0 warnings",
    ])
  })
}

test "a small part on a shin with a mesh isn't far from the ball at its tip" with scenarios {
  model = """
    <robot name="leg">
    <link name="world"/>
    {joint("fixed", "world", "shin")}
    <link name="shin">
    {inertial("0.01", "4e-7 4e-7 4e-7", "0 0 -0.3")}
    {shape("mesh filename='shin.stl'")}
    {collision("sphere radius='0.01'", "0 0 -0.3")}
    </link>
    {joint("fixed", "shin", "imu", origin("0 0 -0.05"))}
    <link name="imu">
    {inertial("0.01", "4.167e-07 4.167e-07 6.667e-07")}
    {collision("box size='0.02 0.02 0.01'")}
    </link>
    </robot>
    """

  with_tool(() => {
    expect_report("", model, 0, [
      "4: note: meshes aren't opened, so only boxes, cylinders and spheres were tested in 'shin'",
      "4: note: the mesh was taken to be larger than the other shapes of 'shin'",
      no_twins,
      unstood(4, "'shin'"),
      "leg (3 parts, 2 joints): no faults found",
    ])
  })
}
