// These tests run the real main on a simulated machine.
import file_details
import random
import vectors { vec3 }
import server/scenarios { CommandResult, run_command, write_file }
import ./geometry { Vector }
import ./helpers {
  collision, inertial, joint, link, mesh, multiline_link, named_robot, origin, robot_file, shape,
  walker,
}
import ./meshes
import ./sketches
import ./surfaces

pub fn with_tool(scene: fn()) { scenarios.run(main, autostart: false, scene) }

// Saves the model as bot.urdf, and checks it. This has to be called inside `with_tool`.
pub fn run_on(options: Str, model: Str) -> CommandResult {
  write_file("bot.urdf", model)
  run_command("{options} bot.urdf")
}

// Expects just these lines. Those that start with a line number have the model's name before it.
pub fn expect_report(options: Str, model: Str, exit_code: u8, lines: [Text]) {
  stdout = lines.map(line => "{if line[0].is_digit() { "bot.urdf:" } else { "" }}{line}\n").join("")
  expect run_on(options, model) == CommandResult { exit_code, stdout }
}

// Most reports have some of these three notes.
pub const no_twins =
  "1: note: no parts are named as left and right twins, so symmetry wasn't tested"

pub fn compared(line: Int) -> Text {
  "{line}: note: left and right were compared in the plane y = 0"
}

pub fn unstood(line: Int, names: Str) -> Text {
  "{line}: note: standing wasn't tested for {names}, since what's joined to the world needn't stand"
}

test "a file that can't be read exits with 2" with scenarios {
  with_tool(() => {
    expect run_command("x")
      == CommandResult { exit_code: 2, stderr: "robot-check: \"x\": no such file or folder\n" }
    expect run_command("-", input: "\n<robot>") == CommandResult {
      exit_code: 2,
      stdout: "-:2: error: <robot> is never closed\nThe model couldn't be read, so nothing was checked.\n",
    }

    expect run_command("--help").stdout.contains("usage")
  })
}

test "a sound model exits with 0, and one with a finding with 1" with scenarios {
  with_tool(() => {
    expect run_command("-", input: `<robot name="rock"><link name="base"/></robot>`)
      == CommandResult {
        stdout: "-:1: note: no parts are named as left and right twins, so symmetry wasn't tested\n"
          + "-:1: note: standing wasn't tested, since that needs a mass and collision shapes, with no meshes or floating parts\n"
          + "rock (1 part, 0 joints): no faults found\n",
      }

    result = run_command("-", input: `<robot><link name="a"/><link name="b&#10;&#27;"/></robot>`)
    expect result.exit_code == 1 and not result.stdout.contains("\u{1b}")
    expect result.stdout.lines().size == 4
    expect result.stdout.ends_with("robot (2 parts, 0 joints): 1 error, 0 warnings\n")
  })
}

const wobbler: [u8] = embed "../examples/wobbler.urdf"
const wobbler_report: [u8] = embed "../examples/wobbler.txt"

test "the examples" with scenarios {
  with_tool(() => {
    write_file("walker.urdf", walker)
    write_file("wobbler.urdf", wobbler)
    expect run_command("walker.urdf").exit_code == 0
    expect run_command("wobbler.urdf")
      == CommandResult { exit_code: 1, stdout: wobbler_report.utf8_lossy() }
  })
}

// The claims only say that some line stands for each finding and note.
test "each finding and note is printed in order, with its line and its words" (seed: u64) {
  var rng = random.new(seed)
  var rows = sketches.sound(edit rng)
  for _ in 0..3 { _ = sketches.slip(edit rng, edit rows) }
  file = sketches.file_of(rows)
  report = helpers.report_on(file)
  due = report.findings.map(each => {
    "a.urdf:{each.line}: {each.check.severity.name}: {each.message} [{each.check.name.replace("_", "-")}]"
  }) + report.notes.map(each => "a.urdf:{each.line}: note: {each.message}")

  expect examine("a.urdf", file).lines.filter(line => line.starts_with("a.urdf:")) == due
}

const with_meshes = "--meshes bot"
const cube_file: Text = surfaces.as_text(surfaces.block(vec3(0.1, 0.1, 0.1)))

// Returns the first line that's printed about a part that's drawn by these <mesh> tags.
fn first_line_on(tags: [Str]) -> Text {
  shapes = tags.map(tag => shape("mesh {tag}")).join("\n")
  run_on(with_meshes, robot_file([link("arm", shapes)])).stdout.lines()[0]
}

test "--meshes has to name a folder" with scenarios {
  with_tool(() => {
    expect run_on(with_meshes, `<robot><link name="a"/></robot>`)
      == CommandResult { exit_code: 2, stderr: "robot-check: \"bot\": no such file or folder\n" }
    write_file("bot", "a file")
    expect run_on(with_meshes, `<robot><link name="a"/></robot>`).exit_code == 2
  })
}

test "the longest ending that's a file is taken, and opened if it's an STL file" with scenarios {
  with_tool(() => {
    for path in ["leg.stl", "meshes/leg.stl", "bot/meshes/leg.stl"] {
      write_file("bot/{path}", "damaged")
      expect first_line_on(["filename='package://bot/meshes/leg.stl'"]).ends_with("[bad-mesh]")
      write_file("bot/{path}", cube_file)
      expect first_line_on(["filename='package://bot/meshes/leg.stl'"]).contains("note")
    }

    write_file("bot/cad/foot.Stl/notes", "that's a folder")
    write_file("bot/foot.Stl", "damaged")
    write_file("bot/foot.dae", "damaged")
    expect first_line_on([`filename='C:\cad\foot.Stl'`]).ends_with("[bad-mesh]")
    expect first_line_on(["filename='foot.dae'"])
      == "bot.urdf:1: note: some meshes couldn't be measured in 'arm'"
    expect first_line_on(["filename='hand.dae'"]).ends_with("[missing-mesh]")
  })
}

test "no filename or link leads out of the folder" with scenarios {
  with_tool(() => {
    write_file("other/secret.stl", "damaged")
    write_file("bot/meshes/leg.stl", "damaged")
    scenarios.main_host().edit_disk(disk => {
      with Fs, Disk, FileInfo, FileControl = edit disk {
        file_details.make_symlink("../other", "bot/exit")
        file_details.make_symlink("../other/secret.stl", "bot/out.stl")
        file_details.make_symlink("meshes/leg.stl", "bot/in.stl")
      }
    })

    expect first_line_on(["filename='in.stl'"]).ends_with("[bad-mesh]")
    for name in [
      "../other/secret.stl",
      `meshes\..\..\other\secret.stl`,
      "/other/secret.stl",
      "exit/secret.stl",
      "out.stl",
      "meshes",
      "leg&#0;.stl",
      "",
    ] {
      expect first_line_on(["filename='{name}'"]).ends_with("[missing-mesh]")
    }
  })
}

test "a mesh that can't be read is bad, and isn't touched without the option" with scenarios {
  with_tool(() => {
    write_file("bot/a.stl", cube_file)
    scenarios.main_host().edit_disk(disk => {
      with Fs, Disk, FileInfo, FileControl = edit disk { file_details.chmod("bot/a.stl", 0) }
    })

    expect first_line_on(["filename='a.stl'"]).ends_with("[bad-mesh]")
    expect run_command("bot.urdf").exit_code == 0
  })
}

test "each filename is reported once in a part, before its other findings" with scenarios {
  with_tool(() => {
    write_file("bot/cut.stl", cube_file[..700])
    (gone, cut) = ("mesh\nfilename='gone.stl'", "mesh filename='cut.stl'")
    model = robot_file([
      link("a", inertial("-1", "1 1 1") + collision(gone) + shape(cut) + shape(gone) + shape(cut)),
      link("b", shape(gone)) + joint("fixed", "a", "b"),
    ])

    result = run_on(with_meshes, model)
    expect result.exit_code == 1
      and result.stdout.lines().filter(line => line.contains("error:")) == [
        `bot.urdf:2: error: 'a' has a mesh that wasn't found: "gone.stl" [missing-mesh]`,
        `bot.urdf:2: error: 'a' has a mesh that isn't a sound STL file: "cut.stl" [bad-mesh]`,
        "bot.urdf:1: error: 'a' has a mass of -1 kg, but a real part's is above zero [impossible-mass]",
        `bot.urdf:5: error: 'b' has a mesh that wasn't found: "gone.stl" [missing-mesh]`,
      ]
  })
}

test "a <mesh> with bad values is refused, but only if meshes are opened" with scenarios {
  (tag, message) = each(
    ("scale='1 1 1'", `<mesh> needs filename="..."`),
    ("filename='a.dae' scale='0.001'", `scale="0.001" should be three numbers`),
    ("filename='a.stl' scale='1 1 1e31'", `scale="1 1 1e31" should be between -1e30 and 1e30`),
    ("filename='a.stl' scael='1 1 1'", "<mesh> has no 'scael': did you mean 'scale'?"),
  )

  with_tool(() => {
    write_file("bot/a.stl", cube_file)
    expect first_line_on([tag]) == "bot.urdf:1: error: {message}"
    expect run_command("--meshes bot bot.urdf").exit_code == 2
    expect run_command("bot.urdf").exit_code == 0
  })
}

fn write_block(path: Str, size: Vector, center: Vector = Vector.zero()) {
  write_file(path, surfaces.as_text(surfaces.block(size, center)))
}

const millimeters = "0.001 0.001 0.001"

fn walker_of_meshes(right_scale: Str) -> Text {
  write_block("bot/meshes/torso.stl", vec3(120.0, 250.0, 200.0), vec3(0.0, 125.0, 0.0))
  write_block("bot/meshes/foot.STL", vec3(140.0, 70.0, 50.0), vec3(20.0, 10.0, -25.0))
  write_file("bot/torso.stl", "not the one\n")
  torso = collision(mesh("package://bot/meshes/torso.stl", millimeters), rpy: "1.5707963267949 0 0")
  legs = [("left", "", millimeters), ("right", "-", right_scale)].map(((side, sign, scale)) => {
    motor = "<axis xyz='0 1 0'/><limit lower='-1' upper='1' effort='8'/>"
    hip = joint("revolute", "torso", "{side}_foot", origin("0 {sign}0.06 0") + motor)
    "{hip}\n"
      + multiline_link(
        "{side}_foot",
        "0.5",
        "0.0003083 0.0009208 0.001021",
        "0.02 {sign}0.01 -0.025",
        [collision(mesh("../meshes/foot.STL", scale))],
      )
  })

  body = multiline_link("torso", "3", "0.02562 0.01922 0.0136", "0 0 0.125", [torso])
  named_robot("walker", [body] + legs)
}

test "a walker of meshes passes just if one foot's scale mirrors it" with scenarios {
  with_tool(() => {
    expect_report(with_meshes, walker_of_meshes("0.001 -0.001 0.001"), 0, [
      compared(1),
      "walker (3 parts, 2 joints): no faults found",
    ])
    expect_report(with_meshes, walker_of_meshes(millimeters), 1, [
      "20: error: 'right_foot' doesn't mirror 'left_foot' (line 13): its collision shapes are up to 0.02 m out [mirror-shape]",
      "  hint: if that line is right, check the rpy of the joints on lines 8 and 15",
      compared(1),
      "walker (3 parts, 2 joints): 1 error, 0 warnings",
    ])
  })
}

test "a leg in millimeters gets a scale on just the tags that need one" with scenarios {
  with_tool(() => {
    leg = surfaces.block(vec3(50.0, 50.0, 200.0), vec3(25.0, 25.0, 100.0))
    write_file("bot/meshes/leg.stl", surfaces.as_binary(leg))
    (name, moments, center) =
      ("package://bot/meshes/leg.stl", "0.001771 0.001771 0.0002083", "0.025 0.025 0.1")
    light = "is lighter than air: 0.5 kg in 500000 m³ is 0.000001 kg/m³ [too-light]"
    cause = "  possible cause: millimeters entered as meters. The test passes with"
    tag = "<mesh filename=\"{name}\" scale=\"{millimeters}\"/>"
    model = named_robot("stand", [
      link("world"),
      joint("fixed", "world", "leg"),
      multiline_link("leg", "0.5", moments, center, [
        shape(mesh(name)),
        collision(mesh(name, "1 1 1")),
      ]),
      joint("fixed", "world", "post", origin("0.5 0 0")),
      multiline_link("post", "0.5", moments, center, [
        shape(mesh(name, millimeters)),
        collision(mesh(name)),
      ]),
    ])

    expect_report(with_meshes, model, 1, [
      "6: warning: 'leg' {light}",
      cause,
      "    line 8: {tag}",
      "    line 9: {tag}",
      "14: warning: 'post' {light}",
      cause,
      "    line 17: {tag}",
      no_twins,
      unstood(4, "'leg' and 'post'"),
      "stand (3 parts, 2 joints): 0 errors, 2 warnings",
    ])
  })
}

fn half_kilogram(name: Str, shapes: [Text]) -> Text {
  multiline_link(name, "0.5", "0.0008333 0.0008333 0.0008333", "0 0 0", shapes)
}

test "a head in meters that's scaled as millimeters is too dense" with scenarios {
  with_tool(() => {
    write_file("bot/head.stl", cube_file)
    model = named_robot("head", [half_kilogram("head", [collision(mesh("head.stl", millimeters))])])

    expect_report(with_meshes, model, 1, [
      "4: error: 'head' is denser than any material: 0.5 kg in 1e-12 m³ is 500000000000 kg/m³ [too-dense]",
      "  possible cause: meters scaled as millimeters. The test passes with",
      `    line 6: <mesh filename="head.stl" scale="1 1 1"/>`,
      no_twins,
      "head (1 part, 0 joints): 1 error, 0 warnings",
    ])
  })
}

test "a mesh counts as its hull, and not as its box or its own volume" with scenarios {
  with_tool(() => {
    base = [Vector.zero(), vec3(0.2, 0.0, 0.0), vec3(0.0, 0.2, 0.0)]
    wedge = surfaces.through(base + base.map(at => at + vec3(0.0, 0.0, 0.1)))
    ends = [-0.145, 0.145].flat_map(z => surfaces.block(vec3(0.01, 0.01, 0.01), vec3(0.0, 0.0, z)))
    write_file("bot/wedge.stl", surfaces.as_text(wedge))
    write_file("bot/dumbbell.stl", surfaces.as_text(ends))
    write_block("bot/bar.stl", vec3(0.05, 0.05, 0.3))
    racked = [
      ("wedge", "0 0 0", "0.9", "0.003 0.003 0.004", "0.2 0.2 0.05"),
      ("dumbbell", "0.5 0 0", "0.9", "0.006757 0.006757 1.5e-05", "0 0 0"),
      ("bar", "1 0 0", "0.6", "0.00025 0.004625 0.004625", "0 0 0"),
    ].flat_map(((name, xyz, mass, moments, center)) => [
      joint("fixed", "world", name, origin(xyz)),
      multiline_link(name, mass, moments, center, [collision(mesh("{name}.stl"))]),
    ])

    model = named_robot("rack", [link("world")] + racked)

    expect_report(with_meshes, model, 1, [
      "5: error: 'wedge' has its center of mass 0.1414 m outside its shapes [center-outside]",
      "  hint: the <origin> in <inertial> should be near those of the shapes",
      "13: error: 'dumbbell' is denser than any material: 0.9 kg in 0.00003 m³ is 30000 kg/m³ [too-dense]",
      "14: error: 'dumbbell' has too little inertia about one axis: with a least moment of 0.000015 kg·m², its 0.9 kg would be denser than any material [too-compact]",
      "21: error: 'bar' has too much inertia: its mass would have to be 0.0878 m from an axis, but its shapes reach only 0.03536 m [inertia-too-large]",
      "  hint: ixx, iyy and izz may be in the wrong order, or the shape turned without its <inertial>",
      no_twins,
      unstood(4, "'wedge', 'dumbbell' and 'bar'"),
      "rack (4 parts, 3 joints): 4 errors, 0 warnings",
    ])
  })
}

test "a lamp of meshes tips over" with scenarios {
  with_tool(() => {
    write_block("bot/plate.stl", vec3(100.0, 100.0, 20.0), vec3(0.0, 0.0, 10.0))
    write_file("bot/lamp.stl", cube_file)
    model = named_robot("lamp", [
      multiline_link("plate", "1", "0.0008667 0.0008667 0.001667", "0 0 0.01", [
        collision(mesh("plate.stl", millimeters)),
      ]),
      joint("fixed", "plate", "lamp", origin("0.16 0.18 0.1")),
      multiline_link("lamp", "1", "0.001667 0.001667 0.001667", "0 0 0", [
        collision(mesh("lamp.stl")),
      ]),
    ])

    expect_report(with_meshes, model, 1, [
      "2: warning: the robot tips over: it rests on 'plate', and its center of mass at (0.08, 0.09, 0.055) overhangs by 0.05 m [tips-over]",
      "  hint: if it's meant to be bolted down, fix its base to a part named 'world'",
      no_twins,
      "lamp (2 parts, 1 joint): 0 errors, 1 warning",
    ])
  })
}

test "one note lists the parts with a missing, bad, foreign or flat mesh" with scenarios {
  with_tool(() => {
    write_file("outside.stl", cube_file)
    write_file("bot/cube.stl", cube_file)
    write_file("bot/cut.stl", cube_file[..682])
    write_file("bot/cover.dae", "<COLLADA/>\n")
    write_block("bot/flat.stl", vec3(0.1, 0.1, 0.0))
    fittings: [(Str, List<Text>); 4] = [
      ("arm", [shape(mesh("../outside.stl")), collision(mesh("../outside.stl"))]),
      ("hand", [collision(mesh("cut.stl"))]),
      ("cover", [shape(mesh("cover.dae")), collision(mesh("cube.stl"))]),
      ("decal", [shape(mesh("flat.stl"))]),
    ]

    base = half_kilogram("base", [collision(mesh(`C:\cad\cube.stl`))])
    fitted = fittings.flat_map(((name, shapes)) => [
      joint("fixed", "base", name, origin("0 0 0.1")),
      half_kilogram(name, shapes),
    ])

    model = named_robot("kit", [link("world"), joint("fixed", "world", "base"), base] + fitted)

    expect_report(with_meshes, model, 1, [
      `15: error: 'arm' has a mesh that wasn't found: "../outside.stl" [missing-mesh]`,
      `23: error: 'hand' has a mesh that isn't a sound STL file: "cut.stl" [bad-mesh]`,
      "11: note: some meshes couldn't be measured in 'arm', 'hand', 'cover' and 'decal'",
      no_twins,
      unstood(4, "'base'"),
      "kit (6 parts, 5 joints): 2 errors, 0 warnings",
    ])
  })
}

// Each point may be anywhere from the least to the greatest that a file can hold.
test "no numbers in a mesh or its scale crash the check, and an unmeasured mesh gets its note" (
  seed: u64,
) {
  var rng = random.new(seed)
  sizes = [0.0, 5e-324, 1e-160, 1e-30, 0.001, 1.0, 1.0, 1000.0, 1e30]
  picks = List.filled_by(4, _ => sizes[rng.below(sizes.size)])
  corners =
    List.filled_by(4 + rng.below(8), _ => surfaces.any_vector(edit rng) * picks[rng.below(2)])
  file = mesh_folder.file_of(surfaces.as_text(surfaces.through(corners)))
  scale = vec3(picks[2], -picks[2], picks[2 + rng.below(2)])
  shapes = [collision(mesh("a.stl", helpers.written(scale)), rpy: "0.3 0 0")]
  model = robot_file(
    [("left", "0.1"), ("right", "-0.1")].map(((side, y)) => {
      joint("fixed", "base", side, origin("0 {y} 0")) + half_kilogram(side, shapes)
    }) + [half_kilogram("base", shapes)]
  )

  lines = examine("-", model, Frozen.of(Map.of_pairs([("a.stl", file)]))).lines
  is_measured = file is :hull(hull) and meshes.Mesh.of(hull, scale) is not none
  expect lines.any(line => line.contains("couldn't be measured")) != is_measured
}
