import random
import vectors { vec3 }
import extra/space { Quat }
import server/scenarios
import ./findings { Note }
import ./helpers {
  as_collision, collision, inertial, joint, link, multiline_link, named_robot, shape, verdict,
  walker,
}
import ./main { compared, expect_report, no_twins, run_on, unstood, with_tool }
import ./surfaces
import ./urdf
import ./workshop { Block, Workshop }

pub const any_mesh: Text = shape("mesh filename='a.stl'")

pub fn part_with(inside: Str) -> Part {
  urdf.read(helpers.robot_file([link("a", inside)])).parts[0] catch _ { panic("it's readable") }
}

// `moments` has ixx, iyy and izz, and may go on with ixy, ixz and iyz.
fn bare(mass: Str, moments: Str) -> Text { verdict([link("a", inertial(mass, moments))]) }

test bare {
  "1", "0.01 0.01 0.01"           => ""
  "1", "0.01 0.01 0.02"           => ""
  "0", "0 0 0"                    => ""
  "0", "0.01 0.01 0.01"           => "1 impossible_mass"
  "-1", "0.01 0.01 0.01"          => "1 impossible_mass"
  "-1", "0 0 0"                   => "1 impossible_mass"
  "1", "0 0 0"                    => "1 impossible_inertia"
  "1", "0.01 -0.01 0.01"          => "1 impossible_inertia"
  "1", "0.01 0.03 0.01"           => "1 impossible_inertia"
  "1", "0.01 0.01 0.01 0.02 0 0"  => "1 impossible_inertia"
  "1", "0.01 0.01 0.01 0 0 0.006" => "1 impossible_inertia"
  "1", "0.01 0.01 0.01 0 0 0.004" => ""
}

test "parts are tested even if the tree is broken" {
  expect verdict([link("a"), link("b", inertial("-1", "1 1 1"))])
    == "2 impossible_mass, 2 no_parent"
}

test "each fault of a part is explained, before the names that break the tree" with scenarios {
  file = named_robot("bin", [
    link("base", inertial("-2", "0.01 0.01 0.01")),
    link("plate", inertial("1", "0.01 0.01 0.03")),
    link("bead", inertial("0.6", "1e-6 1e-6 1e-6") + collision("sphere radius='0'")),
    link("rod", inertial("0.1", "9e-6 9e-6 9e-6") + collision("box size='0.04 0.04 0.4'")),
    link("pole", collision("box size='0.1 0.1 0.1'", "0 0 6000")),
    link("rod"),
    helpers.named_joint("weld", "fixed", "base", "plaet"),
  ])

  with_tool(() => {
    expect_report("", file, 1, [
      "2: error: 'base' has a mass of -2 kg, but a real part's is above zero [impossible-mass]",
      "  hint: if it's only a frame of reference, leave out its <inertial>",
      "3: error: 'plate' has principal moments of 0.01, 0.01 and 0.03 kg·m², but none can be more than the other two together [impossible-inertia]",
      "  hint: look for a slipped decimal point in one of them",
      "4: error: 'bead' has a shape that measures 0 m, but a real size is above zero [impossible-shape]",
      "4: error: 'bead' has too little inertia for 0.6 kg: its moments average 0.000001 kg·m², and even a ball of the densest material has 0.00007685 [too-compact]",
      "5: warning: 'rod' is 0.404 m across, but turns as if its mass were only 0.009487 m from its center [inertia-too-small]",
      "6: warning: 'pole' has a shape that's offset by 6000 m [oversized]",
      "7: error: there is already a part named 'rod', on line 5 [duplicate-name]",
      "8: error: joint 'weld' names 'plaet', but there is no such part [unknown-part]",
      "  hint: did you mean 'plate', on line 3?",
      "2: note: there were no shapes to compare with the mass and joints of 'base' and 'plate'",
      "6: note: no mass is given, so no weight was counted for the shapes of 'pole'",
      "1: note: the robot can't be posed until its joints form one tree, so its limbs, motors and standing weren't tested",
      "bin (6 parts, 1 joint): 6 errors, 2 warnings",
    ])
  })
}

test "a part with no shapes is still held to what matter can do" {
  expect bare("1", "1e-6 1e-6 1e-6") == "1 too_compact"
  expect bare("1", "2e-4 2e-4 2e-4") == ""
  expect bare("1", "900 900 900") == "1 oversized"
}

// A bar that's 4 by 4 by 40 cm. At 1 kg, its true moments are 0.0135, 0.0135 and 0.00027.
fn bar(mass: Str, moments: Str, center: Str) -> Text {
  verdict([link("a", inertial(mass, moments, center) + shape("box size='0.04 0.04 0.4'"))])
}

test bar {
  "1", "0.0135 0.0135 0.00027", "0 0 0"    => ""
  "1", "0.0135 0.0135 0.00027", "0 0 0.21" => ""
  "1", "0.0135 0.0135 0.00027", "0 0 0.23" => "1 center_outside"
  "1", "0.0135 0.0135 0.00027", "0.1 0 0"  => "1 center_outside"
  "1", "0.04 0.04 0.0008", "0 0 0"         => ""
  "1", "0.00027 0.0135 0.0135", "0 0 0"    => "1 inertia_too_large"
  "1", "1 1 1", "0 0 0"                    => "1 inertia_too_large"
  "0.1", "9e-6 9e-6 9e-6", "0 0 0"         => "1 inertia_too_small"
  "15", "0.2 0.2 0.004", "0 0 0"           => ""
  "17", "0.2 0.2 0.004", "0 0 0"           => "1 too_dense"
  "0.0008", "1e-5 1e-5 2e-7", "0 0 0"      => ""
  "0.0007", "1e-5 1e-5 2e-7", "0 0 0"      => "1 too_light"
}

test "shapes are tested even without a mass" {
  expect verdict([link("a", shape(each("sphere radius='0'", "box size='1 -1 1'")))])
    == "1 impossible_shape"
  expect verdict([link("a", shape("cylinder radius='0.1' length='300'"))]) == "1 oversized"
  expect verdict([link("world", shape("box size='100 100 1'"))]) == ""
}

test "each limit on a part is where the notes put it" {
  expect bare("1", "1.81e-4 1.81e-4 1.81e-4") == ""
  expect bare("1", "1.79e-4 1.79e-4 1.79e-4") == "1 too_compact"
  ball = shape("sphere radius='0.1'")
  expect verdict([link("a", inertial("1", "0.0156 0.0156 0.0156") + ball)]) == ""
  expect verdict([link("a", inertial("1", "0.0157 0.0157 0.0157") + ball)]) == "1 inertia_too_large"
  expect verdict([link("a", shape("box size='1 5 1'"))]) == ""
  expect verdict([link("a", shape("box size='1 5.01 1'"))]) == "1 oversized"
}

test "a shape that's both visual and collision has no more room than one" {
  form = shape("box size='0.04 0.04 0.4'")
  both = form + as_collision(form)
  expect verdict([link("a", inertial("17", "0.2 0.2 0.004") + both)]) == "1 too_dense"
}

test "a mesh gets a note, whichever use it has" {
  mesh = each(any_mesh, as_collision(any_mesh))
  expect helpers.report_on(helpers.robot_file([link("a", mesh)])).notes[0].message
    .starts_with("meshes")
}

test "a solid beside a mesh isn't taken for the whole part" {
  shapes = shape("sphere radius='0.01'", "0 0 0.3") + shape("mesh filename='a.stl'")
  expect verdict([link("a", inertial("1", "0.01 0.01 0.01") + shapes)]) == ""
}

pub type Kind = box | cylinder | sphere

test "a uniform solid with its true mass properties passes, however it's placed" (
  kind: Kind,
  sizes: [u8; 3],
  density: u8,
  place: [i8; 6],
) {
  [a, b, c] = [
    0.001 + F64(sizes[0]) / 100.0,
    0.001 + F64(sizes[1]) / 100.0,
    0.001 + F64(sizes[2]) / 100.0,
  ]
  (form, volume, x, y, z) = match kind {
    :box => (
      "box size='{a} {b} {c}'",
      a * b * c,
      (b * b + c * c) / 12.0,
      (a * a + c * c) / 12.0,
      (a * a + b * b) / 12.0,
    )
    :cylinder => {
      across = (3.0 * a * a + b * b) / 12.0
      ("cylinder radius='{a}' length='{b}'", pi * a * a * b, across, across, a * a / 2.0)
    }
    :sphere =>
      ("sphere radius='{a}'", 4.0 / 3.0 * pi * a * a * a, 0.4 * a * a, 0.4 * a * a, 0.4 * a * a)
  }

  mass = volume * (2.0 + F64(density) * 88.0)
  xyz = place[..3].map(step => "{F64(step) / 100.0}").join(" ")
  rpy = place[3..].map(step => "{F64(step) / 40.0}").join(" ")
  properties = inertial("{mass}", "{mass * x} {mass * y} {mass * z}", xyz, rpy)
  expect verdict([link("a", properties + shape(form, xyz, rpy))]) == ""
}

test "meshes and missing shapes get notes" {
  matter = inertial("1", "0.01 0.01 0.01")
  file = helpers.robot_file([
    link("a"),
    link("b", matter),
    link("c", matter + shape("mesh filename='c.stl'")),
  ])
  expect helpers.report_on(file).notes.first_items(2) == [
    Note {
      line: 3,
      message: "meshes aren't opened, so only boxes, cylinders and spheres were tested in 'c'",
    },
    Note { line: 2, message: "there were no shapes to compare with the mass and joints of 'b'" },
  ]
}

test "a plate whose moments were rounded is told so" {
  file = helpers.robot_file([link("a", inertial("1", "0.00833 0.00833 0.0167"))])
  expect helpers.report_on(file).findings[0].hint is some(hint) and hint.contains("rounded")
}

test "a shape that's too far off is reported at its origin, and not at its size" {
  far = shape("sphere radius='0.1'", "0 0 30").replace("<geometry>", "\n<geometry>")
  expect verdict([link("a", far)]) == "1 oversized"
}

// The claims begin at the principal moments, so these tests begin at the file. A body is a few
// balls, and its inertia is added up from theirs in the part's own axes.
pub data Ball { at: [i8; 3], radius: u8, density: u8 }
type Balls = List<Ball> where 1 <= it.size <= 4

pub fn Ball.center(self) -> Vector { vec3(F64(@at[0]), F64(@at[1]), F64(@at[2])) / 1000.0 }
fn Ball.meters(self) -> F64 { 0.03 + F64(@radius) / 5000.0 }

// Balls may overlap, so even four in one place have to be lighter than osmium.
fn Ball.kilograms(self) -> F64 {
  4.0 / 3.0 * pi * @meters().powi(3) * (500.0 + F64(@density) * 20.0)
}

// Returns ixx, iyy, izz, ixy, ixz and iyz for masses at these offsets, plus `spin` about each axis.
pub fn inertia_of(points: [(F64, Vector)], spin: F64) -> Text {
  [
    points.sum(((mass, at)) => mass * (at.y * at.y + at.z * at.z)) + spin,
    points.sum(((mass, at)) => mass * (at.x * at.x + at.z * at.z)) + spin,
    points.sum(((mass, at)) => mass * (at.x * at.x + at.y * at.y)) + spin,
    points.sum(((mass, at)) => -mass * at.x * at.y),
    points.sum(((mass, at)) => -mass * at.x * at.z),
    points.sum(((mass, at)) => -mass * at.y * at.z),
  ]
    .map(value => "{value}")
    .join(" ")
}

test "a body of several solids with its true mass properties passes" (balls: Balls) {
  mass = balls.sum(ball => ball.kilograms())
  var center = Vector.zero()
  for ball in balls { center += ball.center() * (ball.kilograms() / mass) }
  spin = balls.sum(ball => 0.4 * ball.kilograms() * ball.meters().powi(2))
  moments = inertia_of(balls.map(ball => (ball.kilograms(), ball.center() - center)), spin)
  shapes =
    balls.map(ball => shape("sphere radius='{ball.meters()}'", helpers.written(ball.center())))
  expect verdict([
    link("a", inertial("{mass}", moments, helpers.written(center)) + shapes.join("")),
  ]) == ""
}

type Spread = Int where -3 <= it <= 20

// Along each of three square directions, a real body's mass has a spread of zero or more, and in at
// least two of them it has some.
test "an inertia is impossible just if it takes a negative mass, in any axes" (
  spreads: [Spread; 3],
  tilt: [i8; 3],
  rpy: [i8; 3],
) {
  turn = Quat.from_rotation_vector(vec3(F64(tilt[0]), F64(tilt[1]), F64(tilt[2])) / 40.0)
  directions = [vec3(1.0, 0.0, 0.0), vec3(0.0, 1.0, 0.0), vec3(0.0, 0.0, 1.0)]
  points = List.filled_by(3, at => (F64(spreads[at]), turn.rotate(directions[at]) * 0.1))
  angles = rpy.map(step => "{F64(step) / 40.0}").join(" ")
  is_real = spreads.all(spread => spread >= 0) and spreads.count(spread => spread > 0) >= 2
  expect verdict([link("a", inertial("1", inertia_of(points, 0.0), rpy: angles))])
    == if is_real { "" } else { "1 impossible_inertia" }
}

// Returns the <inertial> of a body that's turned any way. Along each of its own axes, `spreads` has
// the mean square of its matter's distance from its center.
fn spread_out(mass: F64, spreads: Vector, edit rng: random.Rng) -> Text {
  turn = surfaces.any_turn(edit rng)
  points = [(mass * spreads.x, turn.x), (mass * spreads.y, turn.y), (mass * spreads.z, turn.z)]
  inertial("{mass}", inertia_of(points, 0.0), rpy: helpers.written(surfaces.any_vector(edit rng)))
}

// From a millimeter to a meter.
fn any_length(edit rng: random.Rng) -> F64 { 1000.0.pow(-rng.float()) }

// Of all bodies with one mass and one spread along an axis, a spheroid has the least moment about
// it.
test "a needle is too compact just if it's denser than any material, whatever its shapes" (
  seed: u64,
) {
  var rng = random.new(seed)
  [radius, reach] = [any_length(edit rng), any_length(edit rng)].sorted_by(length => length)
    else panic("there are two")
  density = [20.0, 22_590.0, 24_990.0, 25_010.0, 700_000.0][rng.below(5)]
  matter = spread_out(
    density * 4.0 / 3.0 * pi * radius * radius * reach,
    vec3(radius * radius, radius * radius, reach * reach) / 5.0,
    edit rng,
  )

  for shapes in ["", any_mesh, shape("box size='0.1 0.1 0.1'"), shape("sphere radius='0'")] {
    expect faults(part_with(matter + shapes)).count(finding => finding.check == :too_compact)
      == if density > 25_000.0 { 1 } else { 0 }
  }
}

test "a real bar, foil, wire, tube or dumbbell is never too compact" (seed: u64) {
  var rng = random.new(seed)
  (a, b, c) = (any_length(edit rng), any_length(edit rng), any_length(edit rng))
  (bore, foil) = (a * rng.float(), c / 1e4)
  across_tube = (a * a + bore * bore) / 4.0
  for (volume, spreads) in [
    (a * b * c, vec3(a * a, b * b, c * c) / 12.0),
    (a * b * foil, vec3(a * a, b * b, foil * foil) / 12.0),
    (pi * a * a * b, vec3(a * a / 4.0, a * a / 4.0, b * b / 12.0)),
    (pi * (a * a - bore * bore) * b, vec3(across_tube, across_tube, b * b / 12.0)),
    (8.0 / 3.0 * pi * a.powi(3), vec3(a * a, a * a, a * a + 5.0 * (a + b).powi(2)) / 5.0),
  ] {
    expect faults(part_with(spread_out(25_000.0 * volume, spreads, edit rng))) == []
  }
}

fn needle(line: Int, name: Str, moment: Str) -> Text {
  "{line}: error: '{name}' has too little inertia about one axis: with a least moment of {moment} kg·m², its 0.6 kg would be denser than any material [too-compact]"
}

fn walker_with_izz(izz: Str) -> Text { walker.replace(`izz="0.00025"`, "izz='{izz}'") }

test "legs that would be needles are too compact" with scenarios {
  with_tool(() => {
    expect_report("", walker_with_izz("0.00000025"), 1, [
      needle(26, "left_leg", "2.5e-7"),
      needle(64, "right_leg", "2.5e-7"),
      compared(2),
      "walker (6 parts, 5 joints): 2 errors, 0 warnings",
    ])

    // A larger izz leaves a little less spread along the leg, which takes the limit to
    // 0.00000700702.
    expect run_on("", walker_with_izz("0.000007004")).exit_code == 1
    expect run_on("", walker_with_izz("0.000007008")).exit_code == 0
  })
}

test "a needle is told from a rod and a plate, and a placeholder may be one" with scenarios {
  racked = [
    ("over", "0.6", "0.004625 0.004625 7.1e-06"),
    ("under", "0.6", "0.004625 6.9e-06 0.004625"),
    ("plate", "0.5", "0.001 0.002 0.003"),
    ("probe", "0.6", "2.5e-07 0.004625 0.004625"),
  ].flat_map(((name, mass, moments)) => [
    joint("fixed", "world", name),
    multiline_link(name, mass, moments, "0 0 0", []),
  ])

  model = named_robot("rack", [link("world")] + racked)
  names = "'over', 'under', 'plate' and 'probe'"
  with_tool(() => {
    expect_report("--placeholder probe", model, 1, [
      needle(14, "under", "0.0000069"),
      "25: note: findings left out for the placeholder 'probe': 1",
      "4: note: there were no shapes to compare with the mass and joints of {names}",
      no_twins,
      unstood(4, names),
      "rack (5 parts, 4 joints): 1 error, 0 warnings",
    ])
  })
}

// Returns mass properties that are on either side of each limit for the block.
fn matter_near(edit rng: random.Rng, block: Block) -> Text {
  density = [0.9, 1.5, 900.0, 900.0, 24_000.0, 26_000.0][rng.below(6)]
  mass = block.size.x * block.size.y * block.size.z * density
  center = block.xyz + surfaces.any_vector(edit rng) * [0.0, 0.0, 0.05, 0.3][rng.below(4)]
  var squares = [block.size.x, block.size.y, block.size.z].map(side => side * side / 12.0)
  if rng.chance(0.5) { rng.shuffle(edit squares) }
  factor = mass * [0.001, 1.0, 1.0, 4.0, 5.5, 7.0][rng.below(6)]
  moments = squares.map(square => "{(squares.sum() - square) * factor}").join(" ")
  inertial("{mass}", moments, helpers.written(center), helpers.written(block.rpy))
}

fn checks_of(inside: Str, made: Workshop) -> List<Check> {
  robot = urdf.read(helpers.robot_file([link("a", inside)]), made.library()) catch _ {
    panic("it's readable")
  }

  faults(robot.parts[0]).map(finding => finding.check)
}

// Returns the checks that failed.
fn try_as_meshes(seed: u64) -> List<Check> {
  var made = Workshop.new(seed)
  blocks = List.filled_by(1 + made.rng.below(2), _ => workshop.any_block(edit made.rng))
  rest = matter_near(edit made.rng, blocks[0])
    + if made.rng.chance(0.2) { collision("capsule") } else { "" }
  due = checks_of(rest + blocks.map(block => block.shape()).join(""), made)
  as_meshes = blocks.map(block => made.shape(block.surface())).join("")
  expect checks_of(rest + as_meshes, made) == due
  due
}

test "a box's mesh fails just the tests that the box does, however it's stored" (seed: u64) {
  _ = try_as_meshes(seed)
}

test "the drawn boxes fail each test of a part's shapes" {
  var seen = Set<Check>()
  for seed in 0..300 { seen.extend(try_as_meshes(u64(seed))) }
  expect seen.has_all(Set.of([
    :too_light,
    :too_dense,
    :center_outside,
    :inertia_too_large,
    :inertia_too_small,
  ]))
}

test "a mesh of any shape fails the same tests, however it's stored" (seed: u64) {
  var made = Workshop.new(seed)
  block = workshop.any_block(edit made.rng)
  surface = surfaces.through(
    List.filled_by(30, _ => block.xyz + block.size * surfaces.any_vector(edit made.rng) * 0.6)
  )

  matter = matter_near(edit made.rng, block)
  (first, second) = (made.shape(surface), made.shape(surface))
  expect checks_of(matter + first, made) == checks_of(matter + second, made)
}

// The body is a few lumps, each at a corner of its mesh.
test "a real body is never off its mesh or too spread out for it" (seed: u64) {
  var made = Workshop.new(seed)
  size = workshop.any_block(edit made.rng).size
  corners = List.filled_by(12, _ => size * surfaces.any_vector(edit made.rng))
  lumps = corners[..3 + made.rng.below(9)].map(at => (0.001 + made.rng.float().powi(4), at))
  mass = lumps.sum(lump => lump.0)
  var center = Vector.zero()
  for (kilograms, at) in lumps { center += at * (kilograms / mass) }
  moments = inertia_of(lumps.map(((kilograms, at)) => (kilograms, at - center)), 1e-12)
  inside =
    inertial("{mass}", moments, helpers.written(center)) + made.shape(surfaces.through(corners))
  expect checks_of(inside, made).all(check => check is not :center_outside | :inertia_too_large)
}

test "a long, round mesh whose moments are in the wrong order is reported" (seed: u64) {
  var made = Workshop.new(seed)
  rod = made.shape(surfaces.ball(1.0, 200).map(at => at * vec3(0.02, 0.02, 0.2)))
  expect checks_of(inertial("0.5", "0.004 0.004 0.00008") + rod, made) == []
  expect checks_of(inertial("0.5", "0.00008 0.004 0.004") + rod, made) == [:inertia_too_large]
}

// Returns the line and the words of a finding about a block's mesh, whose scale is on line 3.
fn sized(scale: Str, xyz: Str) -> Text {
  var made = Workshop.new(0)
  name = made.save(surfaces.block(vec3(2.0, 2.0, 1.0), vec3(10.0, 0.0, 0.0)))
  mesh = shape("mesh\nfilename='{name}'\nscale='{scale}'", xyz)
  report = helpers.report_on(helpers.robot_file([link("a", mesh)]), made.library())
  report.findings.first().map(finding => "{finding.line}: {finding.message}")
    else report.notes[0].message.first_bytes(11)
}

test sized {
  "1 1 1", "-10 0 0"        => "no mass is "
  "1 1 1", "0 0 0"          => "1: 'a' has a shape that's offset by 10 m"
  "-2 2 2", "20 0 0"        => "3: 'a' has a shape that measures 6 m"
  "1e30 1e30 1e30", "0 0 0" => "3: 'a' has a shape that measures 3e+30 m"
  "1 1 0", "0 0 0"          => "some meshes"
}
