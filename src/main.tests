// These tests run the real main on a simulated machine.
import file_details
import random
import vectors { vec3 }
import server/scenarios { CommandResult, run_command, write_file }
import ./geometry { Vector }
import ./helpers {
  collision, inertial, joint, link, mesh, multiline_link, named_robot, origin, robot_file, shape,
  walker,
}
import ./meshes
import ./sketches
import ./surfaces

fn with_tool(scene: fn()) { scenarios.run(main, autostart: false, scene) }

// Saves the model as bot.urdf, and checks it. This has to be called inside `with_tool`.
fn run_on(options: Str, model: Str) -> CommandResult {
  write_file("bot.urdf", model)
  run_command("{options} bot.urdf")
}

// Expects just these lines. Those that start with a line number have the model's name before it.
fn expect_report(options: Str, model: Str, exit_code: u8, lines: [Text]) {
  stdout = lines.map(line => "{if line[0].is_digit() { "bot.urdf:" } else { "" }}{line}\n").join("")
  expect run_on(options, model) == CommandResult { exit_code, stdout }
}

// Most reports have some of these three notes.
const no_twins = "1: note: no parts are named as left and right twins, so symmetry wasn't tested"

fn compared(line: Int) -> Text {
  "{line}: note: left and right were compared in the plane y = 0"
}

fn unstood(line: Int, names: Str) -> Text {
  "{line}: note: standing wasn't tested for {names}, since what's joined to the world needn't stand"
}

test "a file that can't be read exits with 2" with scenarios {
  with_tool(() => {
    expect run_command("x")
      == CommandResult { exit_code: 2, stderr: "robot-check: \"x\": no such file or folder\n" }
    expect run_command("-", input: "\n<robot>") == CommandResult {
      exit_code: 2,
      stdout: "-:2: error: <robot> is never closed\nThe model couldn't be read, so nothing was checked.\n",
    }

    expect run_command("--help").stdout.contains("usage")
  })
}

test "a sound model exits with 0, and one with a finding with 1" with scenarios {
  with_tool(() => {
    expect run_command("-", input: `<robot name="rock"><link name="base"/></robot>`)
      == CommandResult {
        stdout: "-:1: note: no parts are named as left and right twins, so symmetry wasn't tested\n"
          + "-:1: note: standing wasn't tested, since that needs a mass and collision shapes, with no meshes or floating parts\n"
          + "rock (1 part, 0 joints): no faults found\n",
      }

    result = run_command("-", input: `<robot><link name="a"/><link name="b&#10;&#27;"/></robot>`)
    expect result.exit_code == 1 and not result.stdout.contains("\u{1b}")
    expect result.stdout.lines().size == 4
    expect result.stdout.ends_with("robot (2 parts, 0 joints): 1 error, 0 warnings\n")
  })
}

const wobbler: [u8] = embed "../examples/wobbler.urdf"
const wobbler_report: [u8] = embed "../examples/wobbler.txt"

test "the examples" with scenarios {
  with_tool(() => {
    write_file("walker.urdf", walker)
    write_file("wobbler.urdf", wobbler)
    expect run_command("walker.urdf").exit_code == 0
    expect run_command("wobbler.urdf")
      == CommandResult { exit_code: 1, stdout: wobbler_report.utf8_lossy() }
  })
}

// The claims only say that some line stands for each finding and note.
test "each finding and note is printed in order, with its line and its words" (seed: u64) {
  var rng = random.new(seed)
  var rows = sketches.sound(edit rng)
  for _ in 0..3 { _ = sketches.slip(edit rng, edit rows) }
  file = sketches.file_of(rows)
  report = helpers.report_on(file)
  due = report.findings.map(each => {
    "a.urdf:{each.line}: {each.check.severity.name}: {each.message} [{each.check.name.replace("_", "-")}]"
  }) + report.notes.map(each => "a.urdf:{each.line}: note: {each.message}")

  expect examine("a.urdf", file).lines.filter(line => line.starts_with("a.urdf:")) == due
}

// Returns a robot whose one joint names `child`, beside a part named `part` and a base named
// `base`.
fn named(base: [u8], part: [u8], child: [u8]) -> List<u8> {
  concat([
    "<robot><link name='",
    base,
    "'/><link name='",
    part,
    "'/>",
    "<joint name='j' type='fixed'><parent link='",
    base,
    "'/><child link='",
    child,
    "'/></joint></robot>",
  ])
}

test "names in Latin-1 that differ only in an accent are different names" with scenarios {
  (grave, acute) = (concat(["pi", [0xe8], "ce"]), concat(["pi", [0xe9], "ce"]))
  with_tool(() => {
    write_file("sound.urdf", named(grave, acute, acute))
    expect run_command("sound.urdf").exit_code == 0
    write_file("broken.urdf", named("base", grave, acute))
    expect run_command("broken.urdf").stdout.contains("names 'piéce', but there is no such part")
  })
}

// Bytes from 128 up have no meaning in XML's syntax, and may or may not add up to UTF-8.
test "names match just if their bytes do, whatever the encoding" (
  first: [u8; 2],
  second: [u8; 2],
  has_mark: Bool,
) with scenarios {
  [a, b] = [first, second].map(name => name.map(byte => byte | 0x80)) else panic("there are two")
  mark: Str = if has_mark { "\u{feff}" } else { "" }
  with_tool(() => {
    write_file("apart.urdf", concat([mark, named(a, b, b)]))
    expect run_command("apart.urdf").exit_code == if a != b { 0 } else { 1 }
    write_file("alike.urdf", concat([mark, named("base", a, b)]))
    expect run_command("alike.urdf").exit_code == if a == b { 0 } else { 1 }
  })
}

// A robot of one part, which is drawn as a mesh and collides only at these balls.
fn meshed(name: Str, center: Str, mass: Str, moments: Str, radius: Str, balls: [Str]) -> Text {
  shapes = [shape(mesh("package://bot/meshes/{name}.stl", "1 1 1"))]
    + balls.map(xyz => collision("sphere radius='{radius}'", xyz))
  named_robot(name, [multiline_link(name, mass, moments, center, shapes)])
}

const foot_moments = "0.0002231 0.0016161 0.0016685"

fn foot(mass: Str, moments: Str) -> Text {
  balls = ["-0.05 0.025 -0.03", "-0.05 -0.025 -0.03", "0.12 0.03 -0.03", "0.12 -0.03 -0.03"]
  meshed("foot", "0.0265 0 -0.0164", mass, moments, "0.005", balls)
}

const unopened =
  "2: note: meshes aren't opened, so only boxes, cylinders and spheres were tested in"

const enlarged = "2: note: the mesh was taken to be larger than the other shapes of"

test "a real foot with a mesh and four contact balls isn't too dense" with scenarios {
  with_tool(() => {
    expect_report("", foot("0.608", foot_moments), 0, [
      "{unopened} 'foot'",
      "{enlarged} 'foot'",
      no_twins,
      "foot (1 part, 0 joints): no faults found",
    ])
  })
}

test "a real shin with a mesh and a ball at its tip isn't off its shapes" with scenarios {
  moments = "0.000998 0.001014 3.2e-05"
  with_tool(() => {
    expect_report("", meshed("shin", "0 0 -0.107", "0.166", moments, "0.02", ["0 0 -0.2"]), 0, [
      "{unopened} 'shin'",
      "{enlarged} 'shin'",
      no_twins,
      "shin (1 part, 0 joints): no faults found",
    ])
  })
}

test "a foot in grams is still too dense, and is told so by its own shapes" with scenarios {
  with_tool(() => {
    expect_report("", foot("608", foot_moments), 1, [
      "4: error: 'foot' is denser than any material: 608 kg in 0.000002094 m³ is 290300000 kg/m³ [too-dense]",
      "  possible cause: grams entered as kilograms. The test passes with",
      "    line 4: <mass value='0.608'/>",
      "{unopened} 'foot'",
      no_twins,
      "foot (1 part, 0 joints): 1 error, 0 warnings",
    ])
  })
}

test "a foot with a placeholder for its inertia fails that test alone" with scenarios {
  with_tool(() => {
    expect_report("", foot("0.608", "1 1 1"), 1, [
      "5: error: 'foot' has too much inertia: its mass would have to be 1.282 m from an axis, but its shapes reach only 0.1041 m [inertia-too-large]",
      "  hint: it may be a placeholder, or have been taken about the joint and not the center of mass",
      "  possible cause: kg·cm² entered as kg·m². The test passes with",
      "    line 5: <inertia ixx='0.0001' iyy='0.0001' izz='0.0001' ixy='0' ixz='0' iyz='0'/>",
      "  or: g·m² entered as kg·m². The test passes with",
      "    line 5: <inertia ixx='0.001' iyy='0.001' izz='0.001' ixy='0' ixz='0' iyz='0'/>",
      "{unopened} 'foot'",
      "{enlarged} 'foot'",
      no_twins,
      "foot (1 part, 0 joints): 1 error, 0 warnings",
    ])
  })
}

// The walker, without its torso's <inertial>. `more` goes at its end.
fn weightless_walker(more: Str) -> Text {
  after = walker.cut_text("</inertial>\n").1 else panic("the torso has an <inertial>")
  "{walker.cut_text("    <inertial>").0}{after}".replace("</robot>", "{more}</robot>")
}

const unweighed = "3: note: no mass is given, so no weight was counted for the shapes of 'torso'"

test "a free torso with no mass gets a warning" with scenarios {
  with_tool(() => {
    expect_report("", weightless_walker(""), 1, [
      "3: warning: 'torso' has no mass, but it's free, and joint 'left_hip' pushes on it [massless-mover]",
      "  hint: give it an <inertial>, or if it's meant to be bolted down, fix it to a part named 'world'",
      unweighed,
      compared(2),
      "walker (6 parts, 5 joints): 0 errors, 1 warning",
    ])
  })
}

test "a torso that's bolted down needs no mass" with scenarios {
  world = link("world") + joint("fixed", "world", "torso")
  with_tool(() => {
    expect_report("", weightless_walker(world), 0, [
      unweighed,
      compared(2),
      unstood(3, "'torso'"),
      "walker (7 parts, 6 joints): no faults found",
    ])
  })
}

// The walker, with another way to write the turn of its right hip, which is on line 56.
fn walker_turned_by(turn: Str) -> Text { walker.replace(`rpy="0 0 3.14159"`, turn) }

test "the walker is as sound with its hip's turn written as a quaternion, of any length"
    with scenarios {
  with_tool(() => {
    expect_report("", walker_turned_by(each(`quat_xyzw="0 0 1 0"`, `quat_xyzw="0 0 2 0"`)), 0, [
      compared(2),
      "walker (6 parts, 5 joints): no faults found",
    ])
  })
}

test "a turn that's written twice, or is no turn at all, is refused" with scenarios {
  (turn, message) = each(
    (`rpy="0 0 3.14159" quat_xyzw="0 0 1 0"`, "<origin> has both rpy and quat_xyzw"),
    (`quat_xyzw="0 0 0 0"`, `quat_xyzw="0 0 0 0" should be four numbers, not all zero`),
  )

  with_tool(() => {
    expect_report("", walker_turned_by(turn), 2, [
      "56: error: {message}",
      "The model couldn't be read, so nothing was checked.",
    ])
  })
}

test "a small part on a shin with a mesh isn't far from the ball at its tip" with scenarios {
  model = """
    <robot name="leg">
    <link name="world"/>
    {joint("fixed", "world", "shin")}
    <link name="shin">
    {inertial("0.01", "4e-7 4e-7 4e-7", "0 0 -0.3")}
    {shape("mesh filename='shin.stl'")}
    {collision("sphere radius='0.01'", "0 0 -0.3")}
    </link>
    {joint("fixed", "shin", "imu", origin("0 0 -0.05"))}
    <link name="imu">
    {inertial("0.01", "4.167e-07 4.167e-07 6.667e-07")}
    {collision("box size='0.02 0.02 0.01'")}
    </link>
    </robot>
    """

  with_tool(() => {
    expect_report("", model, 0, [
      "4: note: meshes aren't opened, so only boxes, cylinders and spheres were tested in 'shin'",
      "4: note: the mesh was taken to be larger than the other shapes of 'shin'",
      no_twins,
      unstood(4, "'shin'"),
      "leg (3 parts, 2 joints): no faults found",
    ])
  })
}

const with_meshes = "--meshes bot"
const cube_file: Text = surfaces.as_text(surfaces.block(vec3(0.1, 0.1, 0.1)))

// Returns the first line that's printed about a part that's drawn by these <mesh> tags.
fn first_line_on(tags: [Str]) -> Text {
  shapes = tags.map(tag => shape("mesh {tag}")).join("\n")
  run_on(with_meshes, robot_file([link("arm", shapes)])).stdout.lines()[0]
}

test "--meshes has to name a folder" with scenarios {
  with_tool(() => {
    expect run_on(with_meshes, `<robot><link name="a"/></robot>`)
      == CommandResult { exit_code: 2, stderr: "robot-check: \"bot\": no such file or folder\n" }
    write_file("bot", "a file")
    expect run_on(with_meshes, `<robot><link name="a"/></robot>`).exit_code == 2
  })
}

test "the longest ending that's a file is taken, and opened if it's an STL file" with scenarios {
  with_tool(() => {
    for path in ["leg.stl", "meshes/leg.stl", "bot/meshes/leg.stl"] {
      write_file("bot/{path}", "damaged")
      expect first_line_on(["filename='package://bot/meshes/leg.stl'"]).ends_with("[bad-mesh]")
      write_file("bot/{path}", cube_file)
      expect first_line_on(["filename='package://bot/meshes/leg.stl'"]).contains("note")
    }

    write_file("bot/cad/foot.Stl/notes", "that's a folder")
    write_file("bot/foot.Stl", "damaged")
    write_file("bot/foot.dae", "damaged")
    expect first_line_on([`filename='C:\cad\foot.Stl'`]).ends_with("[bad-mesh]")
    expect first_line_on(["filename='foot.dae'"])
      == "bot.urdf:1: note: some meshes couldn't be measured in 'arm'"
    expect first_line_on(["filename='hand.dae'"]).ends_with("[missing-mesh]")
  })
}

test "no filename or link leads out of the folder" with scenarios {
  with_tool(() => {
    write_file("other/secret.stl", "damaged")
    write_file("bot/meshes/leg.stl", "damaged")
    scenarios.main_host().edit_disk(disk => {
      with Fs, Disk, FileInfo, FileControl = edit disk {
        file_details.make_symlink("../other", "bot/exit")
        file_details.make_symlink("../other/secret.stl", "bot/out.stl")
        file_details.make_symlink("meshes/leg.stl", "bot/in.stl")
      }
    })

    expect first_line_on(["filename='in.stl'"]).ends_with("[bad-mesh]")
    for name in [
      "../other/secret.stl",
      `meshes\..\..\other\secret.stl`,
      "/other/secret.stl",
      "exit/secret.stl",
      "out.stl",
      "meshes",
      "leg&#0;.stl",
      "",
    ] {
      expect first_line_on(["filename='{name}'"]).ends_with("[missing-mesh]")
    }
  })
}

test "a mesh that can't be read is bad, and isn't touched without the option" with scenarios {
  with_tool(() => {
    write_file("bot/a.stl", cube_file)
    scenarios.main_host().edit_disk(disk => {
      with Fs, Disk, FileInfo, FileControl = edit disk { file_details.chmod("bot/a.stl", 0) }
    })

    expect first_line_on(["filename='a.stl'"]).ends_with("[bad-mesh]")
    expect run_command("bot.urdf").exit_code == 0
  })
}

test "each filename is reported once in a part, before its other findings" with scenarios {
  with_tool(() => {
    write_file("bot/cut.stl", cube_file[..700])
    (gone, cut) = ("mesh\nfilename='gone.stl'", "mesh filename='cut.stl'")
    model = robot_file([
      link("a", inertial("-1", "1 1 1") + collision(gone) + shape(cut) + shape(gone) + shape(cut)),
      link("b", shape(gone)) + joint("fixed", "a", "b"),
    ])

    result = run_on(with_meshes, model)
    expect result.exit_code == 1
      and result.stdout.lines().filter(line => line.contains("error:")) == [
        `bot.urdf:2: error: 'a' has a mesh that wasn't found: "gone.stl" [missing-mesh]`,
        `bot.urdf:2: error: 'a' has a mesh that isn't a sound STL file: "cut.stl" [bad-mesh]`,
        "bot.urdf:1: error: 'a' has a mass of -1 kg, but a real part's is above zero [impossible-mass]",
        `bot.urdf:5: error: 'b' has a mesh that wasn't found: "gone.stl" [missing-mesh]`,
      ]
  })
}

test "a <mesh> with bad values is refused, but only if meshes are opened" with scenarios {
  (tag, message) = each(
    ("scale='1 1 1'", `<mesh> needs filename="..."`),
    ("filename='a.dae' scale='0.001'", `scale="0.001" should be three numbers`),
    ("filename='a.stl' scale='1 1 1e31'", `scale="1 1 1e31" should be between -1e30 and 1e30`),
    ("filename='a.stl' scael='1 1 1'", "<mesh> has no 'scael': did you mean 'scale'?"),
  )

  with_tool(() => {
    write_file("bot/a.stl", cube_file)
    expect first_line_on([tag]) == "bot.urdf:1: error: {message}"
    expect run_command("--meshes bot bot.urdf").exit_code == 2
    expect run_command("bot.urdf").exit_code == 0
  })
}

fn write_block(path: Str, size: Vector, center: Vector = Vector.zero()) {
  write_file(path, surfaces.as_text(surfaces.block(size, center)))
}

const millimeters = "0.001 0.001 0.001"

fn walker_of_meshes(right_scale: Str) -> Text {
  write_block("bot/meshes/torso.stl", vec3(120.0, 250.0, 200.0), vec3(0.0, 125.0, 0.0))
  write_block("bot/meshes/foot.STL", vec3(140.0, 70.0, 50.0), vec3(20.0, 10.0, -25.0))
  write_file("bot/torso.stl", "not the one\n")
  torso = collision(mesh("package://bot/meshes/torso.stl", millimeters), rpy: "1.5707963267949 0 0")
  legs = [("left", "", millimeters), ("right", "-", right_scale)].map(((side, sign, scale)) => {
    motor = "<axis xyz='0 1 0'/><limit lower='-1' upper='1' effort='8'/>"
    hip = joint("revolute", "torso", "{side}_foot", origin("0 {sign}0.06 0") + motor)
    "{hip}\n"
      + multiline_link(
        "{side}_foot",
        "0.5",
        "0.0003083 0.0009208 0.001021",
        "0.02 {sign}0.01 -0.025",
        [collision(mesh("../meshes/foot.STL", scale))],
      )
  })

  body = multiline_link("torso", "3", "0.02562 0.01922 0.0136", "0 0 0.125", [torso])
  named_robot("walker", [body] + legs)
}

test "a walker of meshes passes just if one foot's scale mirrors it" with scenarios {
  with_tool(() => {
    expect_report(with_meshes, walker_of_meshes("0.001 -0.001 0.001"), 0, [
      compared(1),
      "walker (3 parts, 2 joints): no faults found",
    ])
    expect_report(with_meshes, walker_of_meshes(millimeters), 1, [
      "20: error: 'right_foot' doesn't mirror 'left_foot' (line 13): its collision shapes are up to 0.02 m out [mirror-shape]",
      "  hint: if that line is right, check the rpy of the joints on lines 8 and 15",
      compared(1),
      "walker (3 parts, 2 joints): 1 error, 0 warnings",
    ])
  })
}

test "a leg in millimeters gets a scale on just the tags that need one" with scenarios {
  with_tool(() => {
    leg = surfaces.block(vec3(50.0, 50.0, 200.0), vec3(25.0, 25.0, 100.0))
    write_file("bot/meshes/leg.stl", surfaces.as_binary(leg))
    (name, moments, center) =
      ("package://bot/meshes/leg.stl", "0.001771 0.001771 0.0002083", "0.025 0.025 0.1")
    light = "is lighter than air: 0.5 kg in 500000 m³ is 0.000001 kg/m³ [too-light]"
    cause = "  possible cause: millimeters entered as meters. The test passes with"
    tag = "<mesh filename=\"{name}\" scale=\"{millimeters}\"/>"
    model = named_robot("stand", [
      link("world"),
      joint("fixed", "world", "leg"),
      multiline_link("leg", "0.5", moments, center, [
        shape(mesh(name)),
        collision(mesh(name, "1 1 1")),
      ]),
      joint("fixed", "world", "post", origin("0.5 0 0")),
      multiline_link("post", "0.5", moments, center, [
        shape(mesh(name, millimeters)),
        collision(mesh(name)),
      ]),
    ])

    expect_report(with_meshes, model, 1, [
      "6: warning: 'leg' {light}",
      cause,
      "    line 8: {tag}",
      "    line 9: {tag}",
      "14: warning: 'post' {light}",
      cause,
      "    line 17: {tag}",
      no_twins,
      unstood(4, "'leg' and 'post'"),
      "stand (3 parts, 2 joints): 0 errors, 2 warnings",
    ])
  })
}

fn half_kilogram(name: Str, shapes: [Text]) -> Text {
  multiline_link(name, "0.5", "0.0008333 0.0008333 0.0008333", "0 0 0", shapes)
}

test "a head in meters that's scaled as millimeters is too dense" with scenarios {
  with_tool(() => {
    write_file("bot/head.stl", cube_file)
    model = named_robot("head", [half_kilogram("head", [collision(mesh("head.stl", millimeters))])])

    expect_report(with_meshes, model, 1, [
      "4: error: 'head' is denser than any material: 0.5 kg in 1e-12 m³ is 500000000000 kg/m³ [too-dense]",
      "  possible cause: meters scaled as millimeters. The test passes with",
      `    line 6: <mesh filename="head.stl" scale="1 1 1"/>`,
      no_twins,
      "head (1 part, 0 joints): 1 error, 0 warnings",
    ])
  })
}

test "a mesh counts as its hull, and not as its box or its own volume" with scenarios {
  with_tool(() => {
    base = [Vector.zero(), vec3(0.2, 0.0, 0.0), vec3(0.0, 0.2, 0.0)]
    wedge = surfaces.through(base + base.map(at => at + vec3(0.0, 0.0, 0.1)))
    ends = [-0.145, 0.145].flat_map(z => surfaces.block(vec3(0.01, 0.01, 0.01), vec3(0.0, 0.0, z)))
    write_file("bot/wedge.stl", surfaces.as_text(wedge))
    write_file("bot/dumbbell.stl", surfaces.as_text(ends))
    write_block("bot/bar.stl", vec3(0.05, 0.05, 0.3))
    racked = [
      ("wedge", "0 0 0", "0.9", "0.003 0.003 0.004", "0.2 0.2 0.05"),
      ("dumbbell", "0.5 0 0", "0.9", "0.006757 0.006757 1.5e-05", "0 0 0"),
      ("bar", "1 0 0", "0.6", "0.00025 0.004625 0.004625", "0 0 0"),
    ].flat_map(((name, xyz, mass, moments, center)) => [
      joint("fixed", "world", name, origin(xyz)),
      multiline_link(name, mass, moments, center, [collision(mesh("{name}.stl"))]),
    ])

    model = named_robot("rack", [link("world")] + racked)

    expect_report(with_meshes, model, 1, [
      "5: error: 'wedge' has its center of mass 0.1414 m outside its shapes [center-outside]",
      "  hint: the <origin> in <inertial> should be near those of the shapes",
      "13: error: 'dumbbell' is denser than any material: 0.9 kg in 0.00003 m³ is 30000 kg/m³ [too-dense]",
      "14: error: 'dumbbell' has too little inertia about one axis: with a least moment of 0.000015 kg·m², its 0.9 kg would be denser than any material [too-compact]",
      "21: error: 'bar' has too much inertia: its mass would have to be 0.0878 m from an axis, but its shapes reach only 0.03536 m [inertia-too-large]",
      "  hint: ixx, iyy and izz may be in the wrong order, or the shape turned without its <inertial>",
      no_twins,
      unstood(4, "'wedge', 'dumbbell' and 'bar'"),
      "rack (4 parts, 3 joints): 4 errors, 0 warnings",
    ])
  })
}

test "a lamp of meshes tips over" with scenarios {
  with_tool(() => {
    write_block("bot/plate.stl", vec3(100.0, 100.0, 20.0), vec3(0.0, 0.0, 10.0))
    write_file("bot/lamp.stl", cube_file)
    model = named_robot("lamp", [
      multiline_link("plate", "1", "0.0008667 0.0008667 0.001667", "0 0 0.01", [
        collision(mesh("plate.stl", millimeters)),
      ]),
      joint("fixed", "plate", "lamp", origin("0.16 0.18 0.1")),
      multiline_link("lamp", "1", "0.001667 0.001667 0.001667", "0 0 0", [
        collision(mesh("lamp.stl")),
      ]),
    ])

    expect_report(with_meshes, model, 1, [
      "2: warning: the robot tips over: it rests on 'plate', and its center of mass at (0.08, 0.09, 0.055) overhangs by 0.05 m [tips-over]",
      "  hint: if it's meant to be bolted down, fix its base to a part named 'world'",
      no_twins,
      "lamp (2 parts, 1 joint): 0 errors, 1 warning",
    ])
  })
}

test "one note lists the parts with a missing, bad, foreign or flat mesh" with scenarios {
  with_tool(() => {
    write_file("outside.stl", cube_file)
    write_file("bot/cube.stl", cube_file)
    write_file("bot/cut.stl", cube_file[..682])
    write_file("bot/cover.dae", "<COLLADA/>\n")
    write_block("bot/flat.stl", vec3(0.1, 0.1, 0.0))
    fittings: [(Str, List<Text>); 4] = [
      ("arm", [shape(mesh("../outside.stl")), collision(mesh("../outside.stl"))]),
      ("hand", [collision(mesh("cut.stl"))]),
      ("cover", [shape(mesh("cover.dae")), collision(mesh("cube.stl"))]),
      ("decal", [shape(mesh("flat.stl"))]),
    ]

    base = half_kilogram("base", [collision(mesh(`C:\cad\cube.stl`))])
    fitted = fittings.flat_map(((name, shapes)) => [
      joint("fixed", "base", name, origin("0 0 0.1")),
      half_kilogram(name, shapes),
    ])

    model = named_robot("kit", [link("world"), joint("fixed", "world", "base"), base] + fitted)

    expect_report(with_meshes, model, 1, [
      `15: error: 'arm' has a mesh that wasn't found: "../outside.stl" [missing-mesh]`,
      `23: error: 'hand' has a mesh that isn't a sound STL file: "cut.stl" [bad-mesh]`,
      "11: note: some meshes couldn't be measured in 'arm', 'hand', 'cover' and 'decal'",
      no_twins,
      unstood(4, "'base'"),
      "kit (6 parts, 5 joints): 2 errors, 0 warnings",
    ])
  })
}

// Each point may be anywhere from the least to the greatest that a file can hold.
test "no numbers in a mesh or its scale crash the check, and an unmeasured mesh gets its note" (
  seed: u64,
) {
  var rng = random.new(seed)
  sizes = [0.0, 5e-324, 1e-160, 1e-30, 0.001, 1.0, 1.0, 1000.0, 1e30]
  picks = List.filled_by(4, _ => sizes[rng.below(sizes.size)])
  corners =
    List.filled_by(4 + rng.below(8), _ => surfaces.any_vector(edit rng) * picks[rng.below(2)])
  file = mesh_folder.file_of(surfaces.as_text(surfaces.through(corners)))
  scale = vec3(picks[2], -picks[2], picks[2 + rng.below(2)])
  shapes = [collision(mesh("a.stl", helpers.written(scale)), rpy: "0.3 0 0")]
  model = robot_file(
    [("left", "0.1"), ("right", "-0.1")].map(((side, y)) => {
      joint("fixed", "base", side, origin("0 {y} 0")) + half_kilogram(side, shapes)
    }) + [half_kilogram("base", shapes)]
  )

  lines = examine("-", model, Frozen.of(Map.of_pairs([("a.stl", file)]))).lines
  is_measured = file is :hull(hull) and meshes.Mesh.of(hull, scale) is not none
  expect lines.any(line => line.contains("couldn't be measured")) != is_measured
}

// Returns a part that's fixed to the cart, after its joint. `drawn` comes before its collision
// shape.
fn fitting(name: Str, xyz: Str, mass: Str, moment: Str, form: Str, drawn: [Text] = []) -> Text {
  moments = "{moment} {moment} {moment}"
  joint("fixed", "chassis", name, "\n{origin(xyz)}")
    + "\n"
    + multiline_link(name, mass, moments, "0 0 0", drawn + [collision(form)])
}

fn cart(fittings: [Text]) -> Text {
  box = collision("box size='0.3 0.2 0.1'", "0 0 0.05")
  chassis = multiline_link("chassis", "2", "0.008333 0.01667 0.02167", "0 0 0.05", [box])
  named_robot("cart", [chassis] + fittings)
}

const imu: Text = fitting("imu", "0 0 0.1", "0.001", "0.0001", `box size="0.001 0.001 0.001"`)
const caster: Text = fitting("caster", "-0.1 0 0.01", "0.005", "0.001", `sphere radius="0.01"`)

fn left_out(line: Int, name: Str, count: Int) -> Text {
  "{line}: note: findings left out for the placeholder '{name}': {count}"
}

test "a cart whose only faults are a placeholder's exits with 0" with scenarios {
  with_tool(() => {
    expect_report("--placeholder imu", cart([imu]), 0, [
      left_out(10, "imu", 2),
      no_twins,
      "cart (2 parts, 1 joint): no faults found",
    ])
  })
}

test "a part that isn't named as a placeholder keeps its finding and its advice" with scenarios {
  with_tool(() => {
    expect_report("--placeholder imu", cart([caster, imu]), 1, [
      "13: error: 'caster' has too much inertia: its mass would have to be 0.4472 m from an axis, but its shapes reach only 0.01 m [inertia-too-large]",
      "  hint: it may be a placeholder, or have been taken about the joint and not the center of mass",
      "  possible cause: kg·cm² entered as kg·m². The test passes with",
      "    line 13: <inertia ixx='1e-7' iyy='1e-7' izz='1e-7' ixy='0' ixz='0' iyz='0'/>",
      left_out(18, "imu", 2),
      no_twins,
      "cart (3 parts, 2 joints): 1 error, 0 warnings",
    ])
  })
}

test "each placeholder gets one note, in the file's order, even if it's sound" with scenarios {
  options = "--placeholder imu --placeholder caster --placeholder chassis --placeholder imu"
  with_tool(() => {
    expect_report(options, cart([caster, imu]), 0, [
      left_out(2, "chassis", 0),
      left_out(10, "caster", 1),
      left_out(18, "imu", 2),
      no_twins,
      "cart (3 parts, 2 joints): no faults found",
    ])
  })
}

test "a placeholder still weighs on its motor" with scenarios {
  motor = "<axis xyz='0 1 0'/>\n<limit lower='-1' upper='1' effort='0.3' velocity='10'/>"
  mast = named_robot("mast", [
    link("world"),
    joint("fixed", "world", "post"),
    multiline_link("post", "2", "0.02833 0.02833 0.003333", "0 0 0.2", [
      collision("box size='0.1 0.1 0.4'", "0 0 0.2"),
    ]),
    helpers.named_joint("tilt", "revolute", "post", "camera", origin("0 0 0.4") + motor),
    multiline_link("camera", "1", "1e-05 1e-05 1e-05", "0.05 0 0", [
      collision("box size='0.01 0.01 0.01'", "0.05 0 0"),
    ]),
  ])

  with_tool(() => {
    expect_report("--placeholder camera", mast, 1, [
      "11: error: joint 'tilt' can't hold up its load of 1 kg: that takes 0.4905 N·m, and its effort limit is 0.3 [weak-motor]",
      "  hint: the heaviest part that it carries is 'camera' (line 12), at 1 kg",
      left_out(12, "camera", 1),
      no_twins,
      unstood(4, "'post'"),
      "mast (3 parts, 2 joints): 1 error, 0 warnings",
    ])
  })
}

test "twins that are placeholders still have to mirror each other" with scenarios {
  sonars = [("left", "0.08"), ("right", "-0.05")].map(((side, y)) => {
    fitting("{side}_sonar", "0.15 {y} 0.05", "0.01", "0.001", "box size='0.02 0.02 0.02'")
  })

  with_tool(() => {
    expect_report("--placeholder left_sonar --placeholder right_sonar", cart(sonars), 1, [
      "17: error: 'right_sonar' doesn't mirror 'left_sonar' (line 9): its joint is at (0.15, -0.05, 0.05), not (0.15, -0.08, 0.05) [mirror-place]",
      left_out(10, "left_sonar", 1),
      left_out(18, "right_sonar", 1),
      compared(1),
      "cart (3 parts, 2 joints): 1 error, 0 warnings",
    ])
  })
}

test "a placeholder's mesh still has to be there, and sound" with scenarios {
  name = "package://bot/meshes/lidar.stl"
  lidar = fitting("lidar", "0 0 0.12", "1e-05", "1e-08", "cylinder radius='0.05' length='0.04'", [
    shape(mesh(name, "1 1 1")),
  ])
  (file, problem, check) = each(
    ("README.txt", "wasn't found", "missing-mesh"),
    ("lidar.stl", "isn't a sound STL file", "bad-mesh"),
  )

  with_tool(() => {
    write_file("bot/meshes/{file}", "The meshes go here.\n")
    expect_report("--meshes bot --placeholder lidar", cart([lidar]), 1, [
      "14: error: 'lidar' has a mesh that {problem}: \"{name}\" [{check}]",
      left_out(10, "lidar", 1),
      "10: note: some meshes couldn't be measured in 'lidar'",
      no_twins,
      "cart (2 parts, 1 joint): 1 error, 0 warnings",
    ])
  })
}

test "a placeholder has to be a part's exact name" with scenarios {
  with_tool(() => {
    write_file("bot.urdf", cart([caster, imu]))
    expect run_command("--placeholder imu --placeholder caster_mount bot.urdf") == CommandResult {
      exit_code: 2,
      stderr: "robot-check: the placeholder 'caster_mount' isn't a part of bot.urdf\n",
    }

    expect run_command("--placeholder IMU --placeholder im --placeholder IMU bot.urdf")
      == CommandResult {
        exit_code: 2,
        stderr: "robot-check: the placeholder 'IMU' isn't a part of bot.urdf\n"
          + "robot-check: the placeholder 'im' isn't a part of bot.urdf\n",
      }

    expect run_command("--placeholder imu -", input: "<robot>")
      == run_command("-", input: "<robot>")
    expect run_command("--help").stdout.contains("--placeholder NAME")
  })
}

// What follows are the owner's examples of verdicts that are easy to get wrong.
fn needle(line: Int, name: Str, moment: Str) -> Text {
  "{line}: error: '{name}' has too little inertia about one axis: with a least moment of {moment} kg·m², its 0.6 kg would be denser than any material [too-compact]"
}

fn walker_with_izz(izz: Str) -> Text { walker.replace(`izz="0.00025"`, "izz='{izz}'") }

test "legs that would be needles are too compact" with scenarios {
  with_tool(() => {
    expect_report("", walker_with_izz("0.00000025"), 1, [
      needle(26, "left_leg", "2.5e-7"),
      needle(64, "right_leg", "2.5e-7"),
      compared(2),
      "walker (6 parts, 5 joints): 2 errors, 0 warnings",
    ])

    // A larger izz leaves a little less spread along the leg, which takes the limit to
    // 0.00000700702.
    expect run_on("", walker_with_izz("0.000007004")).exit_code == 1
    expect run_on("", walker_with_izz("0.000007008")).exit_code == 0
  })
}

test "a needle is told from a rod and a plate, and a placeholder may be one" with scenarios {
  racked = [
    ("over", "0.6", "0.004625 0.004625 7.1e-06"),
    ("under", "0.6", "0.004625 6.9e-06 0.004625"),
    ("plate", "0.5", "0.001 0.002 0.003"),
    ("probe", "0.6", "2.5e-07 0.004625 0.004625"),
  ].flat_map(((name, mass, moments)) => [
    joint("fixed", "world", name),
    multiline_link(name, mass, moments, "0 0 0", []),
  ])

  model = named_robot("rack", [link("world")] + racked)
  names = "'over', 'under', 'plate' and 'probe'"
  with_tool(() => {
    expect_report("--placeholder probe", model, 1, [
      needle(14, "under", "0.0000069"),
      left_out(25, "probe", 1),
      "4: note: there were no shapes to compare with the mass and joints of {names}",
      no_twins,
      unstood(4, names),
      "rack (5 parts, 4 joints): 1 error, 0 warnings",
    ])
  })
}

test "a hopper whose leg has no collision shape is told that its legs weren't tested"
    with scenarios {
  hip = origin("0.15 0 0") + "<axis xyz='0 1 0'/><limit effort='1'/>"
  model = """
    <robot name="hopper">
    <link name="body">{inertial("5", "0.03 0.03 0.03")}
    {collision("box size='0.2 0.2 0.2'")}</link>
    {joint("continuous", "body", "leg", hip)}
    <link name="leg">{inertial("0.1", "4e-5 4e-5 4e-5", "-0.15 0 -0.2")}
    {shape("box size='0.05 0.05 0.05'", "-0.15 0 -0.2")}</link>
    </robot>
    """

  with_tool(() => {
    expect_report("", model, 0, [
      no_twins,
      "2: note: 'body' touches the ground itself, so no legs were tested for carrying it",
      "hopper (2 parts, 1 joint): no faults found",
    ])
  })
}

// An arm whose links are lettered after its axes. Each joint and its link take seven lines.
fn lettered_arm(prefix: Str, y: Str) -> Text {
  links = [
    ("s", "2.0", "0.002733", "0.002133"),
    ("l", "1.75", "0.002392", "0.001867"),
    ("u", "1.5", "0.00205", "0.0016"),
    ("r", "1.25", "0.001708", "0.001333"),
    ("b", "1.0", "0.001367", "0.001067"),
    ("t", "0.75", "0.001025", "0.0008"),
  ]

  motor = "<axis xyz='0 1 0'/><limit lower='-1' upper='1' effort='50'/>"
  box = collision("box size='0.08 0.08 0.1'", "0 0 0.05")
  var lines = List<Text>(), parent = "base", xyz = "0 {y} 0.1"
  for at, (letter, mass, across, along) in links {
    name = "{prefix}link_{letter}"
    lines.push(
      helpers.named_joint("{prefix}joint_{at + 1}", "revolute", parent, name, origin(xyz) + motor)
    )
    lines.push(multiline_link(name, mass, "{across} {across} {along}", "0 0 0.05", [box]))
    parent = name
    xyz = "0 0 0.1"
  }

  lines.join("\n")
}

fn on_bench(name: Str, arms: [Text]) -> Text {
  box = collision("box size='0.3 0.6 0.1'", "0 0 0.05")
  base = multiline_link("base", "20", "0.6167 0.1667 0.75", "0 0 0.05", [box])
  named_robot(name, [link("world"), joint("fixed", "world", "base"), base] + arms)
}

test "an arm's links that are lettered l and r aren't twins" with scenarios {
  with_tool(() => {
    expect_report("", on_bench("arm", [lettered_arm("", "0")]), 0, [
      "18: note: 'link_l' and 'link_r' couldn't be compared with a part on the other side",
      no_twins,
      unstood(4, "'base'"),
      "arm (8 parts, 7 joints): no faults found",
    ])
  })
}

test "two lettered arms are compared link by link" with scenarios {
  (left, right) = (lettered_arm("arm_left_", "0.2"), lettered_arm("arm_right_", "-0.2"))
  with_tool(() => {
    expect run_on("", on_bench("arms", [left, right])).exit_code == 0
    expect_report("", on_bench("arms", [left, right.replace("1.25", "0.9")]), 1, [
      "76: error: 'arm_right_link_r' doesn't mirror 'arm_left_link_r' (line 34): its mass is 0.9 kg, not 1.25 [mirror-mass]",
      compared(1),
      unstood(4, "'base'"),
      "arms (14 parts, 13 joints): 1 error, 0 warnings",
    ])
  })
}

fn expect_overhang(name: Str, inside: Text, center: Str, meters: Str) {
  with_tool(() => {
    expect_report("", "<robot name='{name}'>{link(name, inside)}</robot>", 1, [
      "1: warning: the robot tips over: it rests on '{name}', and its center of mass at {center} overhangs by {meters} m [tips-over]",
      "  hint: if it's meant to be bolted down, fix its base to a part named 'world'",
      no_twins,
      "{name} (1 part, 0 joints): 0 errors, 1 warning",
    ])
  })
}

test "a cart tips forward as it does backward" with scenarios {
  (x, meters) = each(("-0.305", "0.005"), ("0.305", "0.005"), ("0.306", "0.006"))
  inside = inertial("10", "0.5 0.5 0.5", "{x} 0 0.3")
    + collision("box size='0.6 1 0.1'")
    + collision("box size='1 0.3 0.3'", "0 0 0.3")
  expect_overhang("cart", inside, "({x}, 0, 0.3)", meters)
}

test "a stool's overhang is measured from the line between its feet" with scenarios {
  inside = inertial("4", "0.03 0.03 0.03", "0.1175 0 0.2")
    + collision("box size='0.14 0.07 0.02'", "0.02 0.06 0.01")
    + collision("box size='0.14 0.07 0.02'", "0.02 -0.06 0.01")
    + collision("box size='0.3 0.2 0.2'", "0.05 0 0.2")
  expect_overhang("stool", inside, "(0.1175, 0, 0.2)", "0.0275")
}

// The walker, with its right foot built from boxes. The last of the `toes` fills the notch.
fn walker_with_toes(count: Int) -> Text {
  toes = [("0.025", "0.02"), ("-0.025", "0.02"), ("0", "0.03")].first_items(count)
    .map(((y, width)) => collision("box size='0.04 {width} 0.02'", "-0.07 {y} -0.01"))
  whole = `<origin xyz="-0.02 0 -0.01"/>` + "\n      " + `<geometry><box size="0.14 0.07 0.02"/>`
  heel = `<origin xyz="0 0 -0.01"/><geometry><box size="0.1 0.07 0.02"/>`
  walker.replace("<collision>\n      {whole}", "{toes.join("")}<collision>{heel}")
}

test "a foot of several boxes mirrors a whole one, unless they leave a notch" with scenarios {
  with_tool(() => {
    expect_report("", walker_with_toes(3), 0, [
      compared(2),
      "walker (6 parts, 5 joints): no faults found",
    ])
    expect helpers.report_on(walker_with_toes(2)).findings is [finding]
      and finding.check == :mirror_shape
  })
}
