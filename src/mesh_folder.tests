// The model is bot.urdf, and the folder of meshes is bot.
import file_details
import vectors { vec3 }
import server/scenarios { CommandResult, run_command, write_file }
import ./helpers {
  collision, half_kilogram, inertial, joint, link, mesh, named_robot, origin, robot_file, shape,
}
import ./main { expect_report, no_twins, run_on, unstood, with_tool, write_block }
import ./surfaces { cube_file }

// Returns the first line that's printed about a part that's drawn by these <mesh> tags.
fn first_line_on(tags: [Str]) -> Text {
  shapes = tags.map(tag => shape("mesh {tag}")).join("\n")
  run_on("--meshes bot", robot_file([link("arm", shapes)])).stdout.lines()[0]
}

test "--meshes has to name a folder" with scenarios {
  with_tool(() => {
    expect run_on("--meshes bot", `<robot><link name="a"/></robot>`)
      == CommandResult { exit_code: 2, stderr: "robot-check: \"bot\": no such file or folder\n" }
    write_file("bot", "a file")
    expect run_on("--meshes bot", `<robot><link name="a"/></robot>`).exit_code == 2
  })
}

test "the longest ending that's a file is taken, and opened if it's an STL file" with scenarios {
  with_tool(() => {
    for path in ["leg.stl", "meshes/leg.stl", "bot/meshes/leg.stl"] {
      write_file("bot/{path}", "damaged")
      expect first_line_on(["filename='package://bot/meshes/leg.stl'"]).ends_with("[bad-mesh]")
      write_file("bot/{path}", cube_file)
      expect first_line_on(["filename='package://bot/meshes/leg.stl'"]).contains("note")
    }

    write_file("bot/cad/foot.Stl/notes", "that's a folder")
    write_file("bot/foot.Stl", "damaged")
    write_file("bot/foot.dae", "damaged")
    expect first_line_on([`filename='C:\cad\foot.Stl'`]).ends_with("[bad-mesh]")
    expect first_line_on(["filename='foot.dae'"])
      == "bot.urdf:1: note: some meshes couldn't be measured in 'arm'"
    expect first_line_on(["filename='hand.dae'"]).ends_with("[missing-mesh]")
  })
}

test "no filename or link leads out of the folder" with scenarios {
  with_tool(() => {
    write_file("other/secret.stl", "damaged")
    write_file("bot/meshes/leg.stl", "damaged")
    scenarios.main_host().edit_disk(disk => {
      with Fs, Disk, FileInfo, FileControl = edit disk {
        file_details.make_symlink("../other", "bot/exit")
        file_details.make_symlink("../other/secret.stl", "bot/out.stl")
        file_details.make_symlink("meshes/leg.stl", "bot/in.stl")
      }
    })

    expect first_line_on(["filename='in.stl'"]).ends_with("[bad-mesh]")
    for name in [
      "../other/secret.stl",
      `meshes\..\..\other\secret.stl`,
      "/other/secret.stl",
      "exit/secret.stl",
      "out.stl",
      "meshes",
      "leg&#0;.stl",
      "",
    ] {
      expect first_line_on(["filename='{name}'"]).ends_with("[missing-mesh]")
    }
  })
}

test "a mesh that can't be read is bad, and isn't touched without the option" with scenarios {
  with_tool(() => {
    write_file("bot/a.stl", cube_file)
    scenarios.main_host().edit_disk(disk => {
      with Fs, Disk, FileInfo, FileControl = edit disk { file_details.chmod("bot/a.stl", 0) }
    })

    expect first_line_on(["filename='a.stl'"]).ends_with("[bad-mesh]")
    expect run_command("bot.urdf").exit_code == 0
  })
}

test "each filename is reported once in a part, before its other findings" with scenarios {
  with_tool(() => {
    write_file("bot/cut.stl", cube_file[..700])
    (gone, cut) = ("mesh\nfilename='gone.stl'", "mesh filename='cut.stl'")
    model = robot_file([
      link("a", inertial("-1", "1 1 1") + collision(gone) + shape(cut) + shape(gone) + shape(cut)),
      link("b", shape(gone)) + joint("fixed", "a", "b"),
    ])

    result = run_on("--meshes bot", model)
    expect result.exit_code == 1
      and result.stdout.lines().filter(line => line.contains("error:")) == [
        `bot.urdf:2: error: 'a' has a mesh that wasn't found: "gone.stl" [missing-mesh]`,
        `bot.urdf:2: error: 'a' has a mesh that isn't a sound STL file: "cut.stl" [bad-mesh]`,
        "bot.urdf:1: error: 'a' has a mass of -1 kg, but a real part's is above zero [impossible-mass]",
        `bot.urdf:5: error: 'b' has a mesh that wasn't found: "gone.stl" [missing-mesh]`,
      ]
  })
}

test "a <mesh> with bad values is refused, but only if meshes are opened" with scenarios {
  (tag, message) = each(
    ("scale='1 1 1'", `<mesh> needs filename="..."`),
    ("filename='a.dae' scale='0.001'", `scale="0.001" should be three numbers`),
    ("filename='a.stl' scale='1 1 1e31'", `scale="1 1 1e31" should be between -1e30 and 1e30`),
    ("filename='a.stl' scael='1 1 1'", "<mesh> has no 'scael': did you mean 'scale'?"),
  )

  with_tool(() => {
    write_file("bot/a.stl", cube_file)
    expect first_line_on([tag]) == "bot.urdf:1: error: {message}"
    expect run_command("--meshes bot bot.urdf").exit_code == 2
    expect run_command("bot.urdf").exit_code == 0
  })
}

test "one note lists the parts with a missing, bad, foreign or flat mesh" with scenarios {
  with_tool(() => {
    write_file("outside.stl", cube_file)
    write_file("bot/cube.stl", cube_file)
    write_file("bot/cut.stl", cube_file[..682])
    write_file("bot/cover.dae", "<COLLADA/>\n")
    write_block("bot/flat.stl", vec3(0.1, 0.1, 0.0))
    fittings: [(Str, List<Text>); 4] = [
      ("arm", [shape(mesh("../outside.stl")), collision(mesh("../outside.stl"))]),
      ("hand", [collision(mesh("cut.stl"))]),
      ("cover", [shape(mesh("cover.dae")), collision(mesh("cube.stl"))]),
      ("decal", [shape(mesh("flat.stl"))]),
    ]

    base = half_kilogram("base", [collision(mesh(`C:\cad\cube.stl`))])
    fitted = fittings.flat_map(((name, shapes)) => [
      joint("fixed", "base", name, origin("0 0 0.1")),
      half_kilogram(name, shapes),
    ])

    model = named_robot("kit", [link("world"), joint("fixed", "world", "base"), base] + fitted)

    expect_report("--meshes bot", model, 1, [
      `15: error: 'arm' has a mesh that wasn't found: "../outside.stl" [missing-mesh]`,
      `23: error: 'hand' has a mesh that isn't a sound STL file: "cut.stl" [bad-mesh]`,
      "11: note: some meshes couldn't be measured in 'arm', 'hand', 'cover' and 'decal'",
      no_twins,
      unstood(4, "'base'"),
      "kit (6 parts, 5 joints): 2 errors, 0 warnings",
    ])
  })
}
