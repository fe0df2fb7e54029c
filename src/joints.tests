import server/scenarios
import ./main { expect_report, no_twins, unstood, with_tool }
import ./surfaces
import ./workshop { Workshop }
import ./helpers {
  as_collision, bolted_robot, cube, joint, link, named_joint, origin, suggestions_for, verdict,
}

// Two cubes that are 0.1 m across, with the joint on line 3.
fn pair(kind: Str, inside: Str) -> List<Text> {
  [link("a", cube()), link("b", cube()), joint(kind, "a", "b", inside)]
}

fn outcome(kind: Str, inside: Str) -> Text {
  ([verdict(pair(kind, inside))] + suggestions_for(pair(kind, inside))).join("; ")
}

test outcome {
  "revolute", "<limit lower='-6.2832' upper='6.2832'/>" => ""
  "revolute", "<limit lower='-1e16' upper='1e308'/>"    => ""
  "revolute", "<limit lower='1' upper='-1'/>"           => "3 impossible_limit"
  "revolute", "<limit upper='1' effort='-2'/>"          => "3 impossible_limit"
  "revolute", "<limit lower='-5' upper='90'/>"          => "3 excessive_range; degrees entered as radians: lower=-0.0872664625997, upper=1.57079632679"
  "revolute", "<limit upper='900'/>"                    => "3 excessive_range"
  "prismatic", "<limit upper='250'/>"                   => "3 excessive_range; millimeters entered as meters: upper=0.25; centimeters entered as meters: upper=2.5"
  "continuous", "<limit lower='1' upper='-100'/>"       => ""
  "continuous", "<axis xyz='0 0 0'/>"                   => "3 zero_axis"
  "fixed", "<axis xyz='0 0 0'/>"                        => ""
  "fixed", "<origin rpy='0 0 -180'/>"                   => "3 over_a_turn; degrees entered as radians: rpy=0 0 -3.14159265359"
  "fixed", "<origin xyz='0 0 0.5'/>"                    => ""
  "fixed", "<origin xyz='0 0 0.7'/>"                    => "3 far_from_parent"
  "fixed", "<origin xyz='0 0 120'/>"                    => "3 far_from_parent; millimeters entered as meters: xyz=0 0 0.12"
  "fixed", "<origin xyz='0 0 4000'/>"                   => "3 far_from_parent"
}

test "each fault of a joint is explained" with scenarios {
  (body, axis) = (as_collision(cube()), `<axis xyz="0 0 1"/>`)
  links = "a b c d e f".words().map(name => link(name, body))
  file = bolted_robot(
    "rig",
    body,
    links + [
      named_joint("dead", "continuous", "base", "a", `<axis xyz="0 0 0"/>`),
      named_joint(
        "crossed",
        "revolute",
        "base",
        "b",
        axis + `<limit lower="1" upper="-1" effort="5"/>`,
      ),
      named_joint("tilted", "fixed", "base", "c", `<origin xyz="0 0 0" rpy="0 0 90"/>`),
      named_joint(
        "swing",
        "revolute",
        "base",
        "d",
        axis + `<limit lower="-45" upper="45" effort="5"/>`,
      ),
      named_joint("mast", "fixed", "base", "e", origin("0 0 0.7")),
      named_joint("puck", "planar", "base", "f"),
    ],
  )

  with_tool(() => {
    expect_report("", file, 1, [
      "10: error: joint 'dead' has an axis of zero length, so it has no direction to move in [zero-axis]",
      "11: error: joint 'crossed' has a lower limit of 1, which is above its upper limit of -1 [impossible-limit]",
      "12: warning: joint 'tilted' has an angle of 90 radians, which is more than a full turn [over-a-turn]",
      "  possible cause: degrees entered as radians. The test passes with",
      `    line 12: <origin xyz="0 0 0" rpy="0 0 1.57079632679"/>`,
      "13: warning: joint 'swing' can turn 45 radians, which is more than a full turn [excessive-range]",
      "  possible cause: degrees entered as radians. The test passes with",
      `    line 13: <limit lower="-0.785398163397" upper="0.785398163397" effort="5"/>`,
      "14: warning: joint 'mast' puts 'e' 0.65 m outside the shapes of its parent, 'base' [far-from-parent]",
      no_twins,
      "10: note: no motor was tested at 'dead', where no effort limit is given",
      "15: note: no axis, limit or motor was tested at 'puck', where the joint is planar",
      unstood(3, "'base'"),
      "rig (8 parts, 7 joints): 2 errors, 3 warnings",
    ])
  })
}

test "a frame of reference, a far frame for a near part and a place in the world are all fine" {
  expect verdict([link("a", cube()), link("b"), joint("fixed", "a", "b", origin("2 0 0"))]) == ""
  expect verdict([
    link("a", cube()),
    link("b", cube("-2 0 0")),
    joint("fixed", "a", "b", origin("2 0 0")),
  ]) == ""
  expect verdict([link("world"), link("b", cube()), joint("fixed", "world", "b", origin("20 0 0"))])
    == ""
}

test "only the angles in a part that are over a turn are taken for degrees" {
  shapes = helpers.shape("sphere radius='1'", rpy: "90 0 0")
    + helpers.shape("sphere radius='1'", rpy: "1.57 0 0")
  expect suggestions_for([link("a", shapes)])
    == ["degrees entered as radians: rpy=1.57079632679 0 0"]
}

// CAD exporters put each attribute on a line of its own. These are on lines 4 to 6.
fn spread(lower: Str, upper: Str, effort: Str) -> Text {
  verdict(pair("revolute", "<limit\nlower='{lower}'\nupper='{upper}'\neffort='{effort}'/>"))
}

test spread {
  "2", "1", "5"   => "4 impossible_limit"
  "-90", "1", "5" => "4 excessive_range"
  "-1", "90", "5" => "5 excessive_range"
  "-1", "1", "-5" => "6 impossible_limit"
}

test "a joint is as far from a box's mesh as from the box, however it's stored" (seed: u64) {
  var made = Workshop.new(seed)
  (parent, child) = (workshop.any_block(edit made.rng), workshop.any_block(edit made.rng))
  mount = joint("fixed", "a", "b", origin(helpers.written(surfaces.any_vector(edit made.rng))))
  as_meshes = [
    link("a", made.shape(parent.surface())),
    link("b", made.shape(child.surface())),
    mount,
  ]
  expect verdict(as_meshes, made.library())
    == verdict([link("a", parent.shape()), link("b", child.shape()), mount])
}
