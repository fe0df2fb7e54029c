import random
import vectors { vec3 }
import server/scenarios { write_file }
import ./main { expect_report, no_twins, unstood, with_tool }
import ./sketches
import ./surfaces
import ./workshop { Workshop }
import ./helpers {
  collision, half_kilogram, inertial, joint, link, mesh, millimeters, multiline_link, named_robot,
  origin, shape, suggestions_for, verdict,
}

fn brick(size: Str, mass: Str, moment: Str, center: Str) -> List<Text> {
  [
    link(
      "a",
      inertial(mass, "{moment} {moment} {moment}", center)
        + shape("box size='{size} {size} {size}'"),
    ),
  ]
}

// In the right units, this is a 0.1 m cube of 0.6 kg, with moments of 0.001.
fn advice(size: Str, mass: Str, moment: Str, center: Str) -> Text {
  suggestions_for(brick(size, mass, moment, center)).join("; ")
}

test advice {
  "0.1", "0.6", "0.001", "0 0 0"   => ""
  "100", "0.6", "0.001", "0 0 0"   => "millimeters entered as meters: size=0.1 0.1 0.1"
  "0.1", "0.6", "0.001", "0 0 -30" => "millimeters entered as meters: xyz=0 0 -0.03"
  "0.1", "600", "0.001", "0 0 0"   => "grams entered as kilograms: value=0.6"
  "0.1", "600", "1", "0 0 0"       => "grams entered as kilograms: value=0.6, ixx=0.001, iyy=0.001, izz=0.001"
  "0.1", "0.6", "1e6", "0 0 0"     => "g·mm² entered as kg·m²: ixx=0.001, iyy=0.001, izz=0.001"
  "100", "0.6", "1000", "0 0 30"   => "millimeters entered as meters: xyz=0 0 0.03, ixx=0.001, iyy=0.001, izz=0.001, size=0.1 0.1 0.1"
}

test "a second unit is offered if it fits as well" {
  expect advice("10", "0.6", "0.001", "0 0 0")
    == "centimeters entered as meters: size=0.1 0.1 0.1; inches entered as meters: size=0.254 0.254 0.254"
  expect advice("0.1", "0.6", "1000", "0 0 0")
    == "kg·mm² entered as kg·m²: ixx=0.001, iyy=0.001, izz=0.001; g·cm² entered as kg·m²: ixx=0.0001, iyy=0.0001, izz=0.0001"
}

test "a part in grams and millimeters gets one finding" {
  expect advice("100", "600", "1e6", "0 0 30").starts_with("grams and millimeters entered as")
  expect verdict(brick("100", "600", "1e6", "0 0 30")) == "1 too_light"
}

test "nothing is suggested if no unit clears the test, or if it would break another" {
  for lines in [
    brick("0.1", "-600", "0.001", "0 0 0"),
    brick("0.1", "6e7", "1e5", "0 0 0"),
    brick("0.1", "0.6", "0.001", "0 0 3000"),
    brick("0.1", "0.6", "0.001", "0 0 0.5"),
    brick("0.1", "0.6", "1e12", "0 0 0"),
    brick("0.1", "0.0001", "1e-7", "0 0 0"),
  ] {
    expect helpers.report_on(helpers.robot_file(lines)).findings[0].corrections.is_empty()
  }
}

test "a finding that the correction leaves is still reported" {
  expect verdict(brick("0.1", "600", "0.001", "0 0 0.3")) == "1 too_dense, 1 center_outside"
}

type Power = Int where -4 <= it <= 9

// `suggestions_for` does the checking.
test "whatever is wrong, each suggestion clears its finding" (
  size: Power,
  mass: Power,
  moment: Power,
  center: Power,
) {
  scaled = [(0.1, size), (0.6, mass), (0.001, moment), (0.03, center)].map(
    ((value, power)) => "{value * 10.0.powi(power)}"
  )
  _ = suggestions_for(brick(scaled[0], scaled[1], scaled[2], "0 0 {scaled[3]}"))
}

// Returns how many suggestions there were. `suggestions_in` does the checking.
fn try_drawn(seed: u64) -> Int {
  var rng = random.new(seed)
  rows = sketches.faulty(edit rng, most_slips: 5).rows
  helpers.suggestions_in(sketches.laid_out(edit rng, rows).file).size
}

test "in any robot and any layout, typing in the printed lines clears the finding" (seed: u64) {
  _ = try_drawn(seed)
}

test "many of the drawn robots get a suggestion" {
  set_time_limit(120s)
  expect List.filled_by(1500, seed => try_drawn(u64(seed))).count(count => count > 0) > 300
}

// Two parts are named left_0 here, and both are too dense.
expect try_drawn(31400) >= 2

// Each side has a cube that's turned by `yaw` degrees. The left one's center of mass is at
// `center`, and mirrors at (0, 0.01, 0). `factors` multiply the right one's yaw, its place and its
// size.
fn cubes(trunk: Str, center: Str, yaw: F64, factors: [F64; 3]) -> List<Text> {
  (turn, size, moments) = (yaw.to_radians(), 0.1 * factors[2], "0.001 0.001 0.001")
  [
    link("base", inertial("3", "0.02 0.02 0.02") + shape(trunk)),
    link("left", inertial("0.6", moments, center) + shape("box size='0.1 0.1 0.1'")),
    link("right", inertial("0.6", moments, "0 -0.01 0") + shape("box size='{size} {size} {size}'")),
    joint("fixed", "base", "left", origin("0 0.2 0", "0 0 {turn}")),
    joint("fixed", "base", "right", origin("0 {-0.2 * factors[1]} 0", "0 0 {-turn * factors[0]}")),
  ]
}

// Once the angle is mended, the centers of mass turn the plane, and the cubes don't mirror in that.
test "a correction isn't suggested if the mirror plane then moves and the test still fails" {
  in_degrees = [1.0.to_degrees(), 1.0, 1.0]
  _ = suggestions_for(cubes("mesh filename='a.stl'", "0 0.015 0", 90.0, in_degrees))
}

test "a suggestion clears its finding even where the mirror plane is in doubt" {
  set_time_limit(120s)
  trunk = each("mesh filename='a.stl'", "sphere radius='0.15'", "box size='0.3 0.3 0.3'")
  center = "{each(-0.006, 0.0, 0.006)} {each(0.004, 0.01, 0.016)} 0"
  factors = each([1.0.to_degrees(), 1.0, 1.0], [1.0, 1000.0, 1.0], [1.0, 1.0, 1000.0])
  _ = suggestions_for(cubes(trunk, center, each(0.0, 45.0, 90.0, 180.0), factors))
}

// The part should be a cube of 0.1 m. Its mesh is `side` across, and has these attributes.
fn mesh_advice(side: F64, attributes: Str) -> Text {
  var made = Workshop.new(0)
  name = made.save(surfaces.block(vec3(side, side, side)))
  inside = inertial("0.6", "0.001 0.001 0.001") + shape("mesh filename='{name}' {attributes}")
  helpers.suggestions_in(helpers.robot_file([link("a", inside)]), made.library()).join("; ")
}

test mesh_advice {
  100.0, ""                      => "millimeters entered as meters: scale=0.001 0.001 0.001"
  100.0, "scale='1 -1 1'"        => "millimeters entered as meters: scale=0.001 -0.001 0.001"
  1.0, "scale='100 100 100'"     => "millimeters entered as meters: scale=0.1 0.1 0.1"
  1e5, "scale='1e-3 1e-3 1e-3'"  => "millimeters entered as meters: scale=0.000001 0.000001 0.000001"
  0.1, "scale='.001 -.001 .001'" => "meters scaled as millimeters: scale=1 -1 1"
  1e-4, "scale='.999 .999 .999'" => "meters scaled as millimeters: scale=999 999 999"
  1e-4, "scale='.999 -1 .999'"   => ""
  1e-4, ""                       => ""
  0.1, "scale='1e-6 1e-6 1e-6'"  => ""
  100.0, "scale='1 1 0'"         => ""
}

// Returns the causes that are offered, and how many attributes each of them changes.
fn causes(lines: [Text], made: Workshop) -> List<Text> {
  helpers.suggestions_in(helpers.robot_file(lines), made.library())
    .map(each => "{each.cut(':').0} {each.count("=")}")
}

test "a scale is corrected wherever a box's size would be" (seed: u64) {
  var made = Workshop.new(seed)
  slips = List.filled_by(4, _ => [1.0, 1.0, 39.37, 100.0, 1000.0][made.rng.below(5)])
  size = vec3(0.04, 0.05, 0.06) * [0.3, 1.0, 3.0][made.rng.below(3)] * slips[0]
  (xyz, moment) = ("0 0 {0.03 * slips[1]}", 0.0001 * slips[2] * slips[2])
  rest = inertial("0.1", "{moment} {moment} {moment}", "0 0 {0.03 * slips[3]}")
    + if made.rng.chance(0.3) { shape("sphere radius='0.02'") } else { "" }
  (unit, z_unit) = [(1.0, 1.0), (0.001, 0.001), (0.001, 1.0), (-50.0, -50.0)][made.rng.below(4)]
  name = made.save(surfaces.block(size.over(vec3(unit, unit, z_unit))))
  scale: Text = if unit == 1.0 { "" } else { "scale='{unit} {unit} {z_unit}'" }
  for_mesh = causes([link("a", shape("mesh filename='{name}' {scale}", xyz) + rest)], made)

  // A box has no such cause, and it takes the others' place if it clears more findings.
  if z_unit == 0.001 and for_mesh.any(cause => cause.starts_with("meters scaled")) { return }

  // A mesh is oversized by its span and a box by its side, so between those the tests differ.
  if [1.0, 0.01, 0.0254].any(factor => size.z * factor <= 5.0 < size.length() * factor) { return }
  expect for_mesh
    == causes([link("a", shape("box size='{helpers.written(size)}'", xyz) + rest)], made)
}

test "a mesh is oversized by its span, even if a box with its sides isn't" {
  var made = Workshop.new(0)
  name = made.save(surfaces.block(vec3(3.0, 3.8, 4.6)))
  expect verdict([link("a", shape("box size='3 3.8 4.6'"))]) == ""
  expect verdict([link("a", shape("mesh filename='{name}'"))], made.library()) == "1 oversized"
}

// Returns the tag that's printed for a mesh in millimeters, whose file's name starts with `stem`.
fn printed_tag(stem: Str, tag: Str) -> Text {
  var made = Workshop.new(0)
  _ = made.save(surfaces.block(vec3(100.0, 100.0, 100.0)), stem: stem)
  matter = inertial("0.6", "0.001 0.001 0.001")
  file = helpers.robot_file([link("a", "{matter}<visual><geometry>{tag}</geometry></visual>")])
  correction = helpers.report_on(file, made.library()).findings[0].corrections[0]
  expect helpers.report_on(helpers.typed_in(file, correction), made.library()).findings == []
  helpers.shown(file, correction)[0].trim_prefix("line 1: ").replace("0.001 0.001 0.001", "mm")
}

test printed_tag {
  "", `<mesh filename="0.stl"/>`                    => `<mesh filename="0.stl" scale="mm"/>`
  "", "<mesh \n filename='0.stl'\n\tid='x'></mesh>" => `<mesh filename='0.stl' scale="mm" id='x'>`
  "", `<mesh scale='1 1 1' filename="0.stl"/>`      => `<mesh scale='mm' filename="0.stl"/>`
  "it's  &", `<mesh filename="it's  &amp;0.stl"/>`  => `<mesh filename="it's  &amp;0.stl" scale="mm"/>`
  "a\tb", "<mesh filename='a\tb0.stl'/>"            => `<mesh filename='a&#9;b0.stl' scale="mm"/>`
}

// Returns how many scales were suggested. `suggestions_in` does the checking.
fn try_drawn_meshes(seed: u64) -> Int {
  var made = Workshop.new(seed)
  lump = surfaces.block(vec3(0.08, 0.09, 0.1)) + surfaces.through([vec3(0.0, 0.07, 0.0)])
  var lines: List<Text> = [link("base", helpers.cube())]
  for (side, y) in [("left", 1.0), ("right", -1.0)] {
    shapes = [false, true].map(is_collision => {
      name = made.save(lump.map(at => at * [1.0, 1000.0][Int(seed % 2)]))
      unit = [1.0, 0.001, 0.001, 0.01, 1e-6][made.rng.below(5)]
      scale: Text = if unit == 1.0 and y > 0.0 { "" } else { " scale='{unit} {unit * y} {unit}'" }
      form = "mesh filename='{name}'{scale}"
      if is_collision { collision(form) } else { shape(form) }
    })

    lines.push(link(side, inertial("0.6", "0.0007 0.0008 0.0009") + shapes.join("")))
    lines.push(joint("fixed", "base", side, origin("0 {0.2 * y} 0")))
  }

  file = sketches.laid_out(edit made.rng, sketches.rows_of(helpers.robot_file(lines))).file
  helpers.suggestions_in(file, made.library()).count(each => each.contains("scale="))
}

test "typing in a scale clears its finding, on a part or on twins, in any layout" (seed: u64) {
  _ = try_drawn_meshes(seed)
}

expect List.filled_by(40, seed => try_drawn_meshes(u64(seed))).count(count => count > 0) > 20

test "a leg in millimeters gets a scale on just the tags that need one" with scenarios {
  with_tool(() => {
    leg = surfaces.block(vec3(50.0, 50.0, 200.0), vec3(25.0, 25.0, 100.0))
    write_file("bot/meshes/leg.stl", surfaces.as_binary(leg))
    (name, moments, center) =
      ("package://bot/meshes/leg.stl", "0.001771 0.001771 0.0002083", "0.025 0.025 0.1")
    light = "is lighter than air: 0.5 kg in 500000 m³ is 0.000001 kg/m³ [too-light]"
    cause = "  possible cause: millimeters entered as meters. The test passes with"
    tag = "<mesh filename=\"{name}\" scale=\"{millimeters}\"/>"
    model = named_robot("stand", [
      link("world"),
      joint("fixed", "world", "leg"),
      multiline_link("leg", "0.5", moments, center, [
        shape(mesh(name)),
        collision(mesh(name, "1 1 1")),
      ]),
      joint("fixed", "world", "post", origin("0.5 0 0")),
      multiline_link("post", "0.5", moments, center, [
        shape(mesh(name, millimeters)),
        collision(mesh(name)),
      ]),
    ])

    expect_report("--meshes bot", model, 1, [
      "6: warning: 'leg' {light}",
      cause,
      "    line 8: {tag}",
      "    line 9: {tag}",
      "14: warning: 'post' {light}",
      cause,
      "    line 17: {tag}",
      no_twins,
      unstood(4, "'leg' and 'post'"),
      "stand (3 parts, 2 joints): 0 errors, 2 warnings",
    ])
  })
}

test "a head in meters that's scaled as millimeters is too dense" with scenarios {
  with_tool(() => {
    write_file("bot/head.stl", surfaces.cube_file)
    model = named_robot("head", [half_kilogram("head", [collision(mesh("head.stl", millimeters))])])

    expect_report("--meshes bot", model, 1, [
      "4: error: 'head' is denser than any material: 0.5 kg in 1e-12 m³ is 500000000000 kg/m³ [too-dense]",
      "  possible cause: meters scaled as millimeters. The test passes with",
      `    line 6: <mesh filename="head.stl" scale="1 1 1"/>`,
      no_twins,
      "head (1 part, 0 joints): 1 error, 0 warnings",
    ])
  })
}
