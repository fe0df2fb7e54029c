import vectors { vec3 }
import extra/space { Quat }
import ./helpers { inertial, link, shape, verdict }

// `moments` has ixx, iyy and izz, and may go on with ixy, ixz and iyz.
fn bare(mass: Str, moments: Str) -> Text { verdict([link("a", inertial(mass, moments))]) }

test bare {
  "1", "0.01 0.01 0.01"           => ""
  "1", "0.01 0.01 0.02"           => ""
  "0", "0 0 0"                    => ""
  "0", "0.01 0.01 0.01"           => "1 impossible_mass"
  "-1", "0.01 0.01 0.01"          => "1 impossible_mass"
  "-1", "0 0 0"                   => "1 impossible_mass"
  "1", "0 0 0"                    => "1 impossible_inertia"
  "1", "0.01 -0.01 0.01"          => "1 impossible_inertia"
  "1", "0.01 0.03 0.01"           => "1 impossible_inertia"
  "1", "0.01 0.01 0.01 0.02 0 0"  => "1 impossible_inertia"
  "1", "0.01 0.01 0.01 0 0 0.006" => "1 impossible_inertia"
  "1", "0.01 0.01 0.01 0 0 0.004" => ""
}

test "parts are tested even if the tree is broken" {
  expect verdict([link("a"), link("b", inertial("-1", "1 1 1"))])
    == "2 impossible_mass, 2 no_parent"
}

test "a part with no shapes is still held to what matter can do" {
  expect bare("1", "1e-6 1e-6 1e-6") == "1 too_compact"
  expect bare("1", "2e-4 2e-4 2e-4") == ""
  expect bare("1", "900 900 900") == "1 oversized"
}

// A bar that's 4 by 4 by 40 cm. At 1 kg, its true moments are 0.0135, 0.0135 and 0.00027.
fn bar(mass: Str, moments: Str, center: Str) -> Text {
  verdict([link("a", inertial(mass, moments, center) + shape("box size='0.04 0.04 0.4'"))])
}

test bar {
  "1", "0.0135 0.0135 0.00027", "0 0 0"    => ""
  "1", "0.0135 0.0135 0.00027", "0 0 0.21" => ""
  "1", "0.0135 0.0135 0.00027", "0 0 0.23" => "1 center_outside"
  "1", "0.0135 0.0135 0.00027", "0.1 0 0"  => "1 center_outside"
  "1", "0.04 0.04 0.0008", "0 0 0"         => ""
  "1", "0.00027 0.0135 0.0135", "0 0 0"    => "1 inertia_too_large"
  "1", "1 1 1", "0 0 0"                    => "1 inertia_too_large"
  "0.1", "9e-6 9e-6 9e-6", "0 0 0"         => "1 inertia_too_small"
  "15", "0.2 0.2 0.004", "0 0 0"           => ""
  "17", "0.2 0.2 0.004", "0 0 0"           => "1 too_dense"
  "0.0008", "1e-5 1e-5 2e-7", "0 0 0"      => ""
  "0.0007", "1e-5 1e-5 2e-7", "0 0 0"      => "1 too_light"
}

test "shapes are tested even without a mass" {
  expect verdict([link("a", shape(each("sphere radius='0'", "box size='1 -1 1'")))])
    == "1 impossible_shape"
  expect verdict([link("a", shape("cylinder radius='0.1' length='300'"))]) == "1 oversized"
  expect verdict([link("world", shape("box size='100 100 1'"))]) == ""
}

test "each limit on a part is where the notes put it" {
  expect bare("1", "1.81e-4 1.81e-4 1.81e-4") == ""
  expect bare("1", "1.79e-4 1.79e-4 1.79e-4") == "1 too_compact"
  ball = shape("sphere radius='0.1'")
  expect verdict([link("a", inertial("1", "0.0156 0.0156 0.0156") + ball)]) == ""
  expect verdict([link("a", inertial("1", "0.0157 0.0157 0.0157") + ball)]) == "1 inertia_too_large"
  expect verdict([link("a", shape("box size='1 5 1'"))]) == ""
  expect verdict([link("a", shape("box size='1 5.01 1'"))]) == "1 oversized"
}

test "a shape that's both visual and collision has no more room than one" {
  form = shape("box size='0.04 0.04 0.4'")
  both = form + form.replace("visual>", "collision>")
  expect verdict([link("a", inertial("17", "0.2 0.2 0.004") + both)]) == "1 too_dense"
}

test "a mesh gets a note, whichever use it has" {
  mesh = shape("mesh filename='a.stl'").replace("visual", each("visual", "collision"))
  expect helpers.report_on(helpers.robot_file([link("a", mesh)])).notes[0].message
    .starts_with("meshes")
}

test "a solid beside a mesh isn't taken for the whole part" {
  shapes = shape("sphere radius='0.01'", "0 0 0.3") + shape("mesh filename='a.stl'")
  expect verdict([link("a", inertial("1", "0.01 0.01 0.01") + shapes)]) == ""
}

type Kind = box | cylinder | sphere

test "a uniform solid with its true mass properties passes, however it's placed" (
  kind: Kind,
  sizes: [u8; 3],
  density: u8,
  place: [i8; 6],
) {
  [a, b, c] = [
    0.001 + F64(sizes[0]) / 100.0,
    0.001 + F64(sizes[1]) / 100.0,
    0.001 + F64(sizes[2]) / 100.0,
  ]
  (form, volume, x, y, z) = match kind {
    :box => (
      "box size='{a} {b} {c}'",
      a * b * c,
      (b * b + c * c) / 12.0,
      (a * a + c * c) / 12.0,
      (a * a + b * b) / 12.0,
    )
    :cylinder => {
      across = (3.0 * a * a + b * b) / 12.0
      ("cylinder radius='{a}' length='{b}'", pi * a * a * b, across, across, a * a / 2.0)
    }
    :sphere =>
      ("sphere radius='{a}'", 4.0 / 3.0 * pi * a * a * a, 0.4 * a * a, 0.4 * a * a, 0.4 * a * a)
  }

  mass = volume * (2.0 + F64(density) * 88.0)
  xyz = place[..3].map(step => "{F64(step) / 100.0}").join(" ")
  rpy = place[3..].map(step => "{F64(step) / 40.0}").join(" ")
  properties = inertial("{mass}", "{mass * x} {mass * y} {mass * z}", xyz, rpy)
  expect verdict([link("a", properties + shape(form, xyz, rpy))]) == ""
}

test "meshes and missing shapes get notes" {
  matter = inertial("1", "0.01 0.01 0.01")
  file = helpers.robot_file([
    link("a"),
    link("b", matter),
    link("c", matter + shape("mesh filename='c.stl'")),
  ])
  expect helpers.report_on(file).notes.first_items(2) == [
    Note {
      line: 3,
      message: "meshes aren't opened, so only boxes, cylinders and spheres were tested in 'c'",
    },
    Note { line: 2, message: "there were no shapes to compare with the mass and joints of 'b'" },
  ]
}

test "a plate whose moments were rounded is told so" {
  file = helpers.robot_file([link("a", inertial("1", "0.00833 0.00833 0.0167"))])
  expect helpers.report_on(file).findings[0].hint is some(hint) and hint.contains("rounded")
}

test "a shape that's too far off is reported at its origin, and not at its size" {
  far = shape("sphere radius='0.1'", "0 0 30").replace("<geometry>", "\n<geometry>")
  expect verdict([link("a", far)]) == "1 oversized"
}

// The claims begin at the principal moments, so these tests begin at the file. A body is a few
// balls, and its inertia is added up from theirs in the part's own axes.
data Ball { at: [i8; 3], radius: u8, density: u8 }
type Balls = List<Ball> where 1 <= it.size <= 4

fn Ball.center(self) -> Vector { vec3(F64(@at[0]), F64(@at[1]), F64(@at[2])) / 1000.0 }
fn Ball.meters(self) -> F64 { 0.03 + F64(@radius) / 5000.0 }

// Balls may overlap, so even four in one place have to be lighter than osmium.
fn Ball.kilograms(self) -> F64 {
  4.0 / 3.0 * pi * @meters().powi(3) * (500.0 + F64(@density) * 20.0)
}

// Returns ixx, iyy, izz, ixy, ixz and iyz for masses at these offsets, plus `spin` about each axis.
fn inertia_of(points: [(F64, Vector)], spin: F64) -> Text {
  [
    points.sum(((mass, at)) => mass * (at.y * at.y + at.z * at.z)) + spin,
    points.sum(((mass, at)) => mass * (at.x * at.x + at.z * at.z)) + spin,
    points.sum(((mass, at)) => mass * (at.x * at.x + at.y * at.y)) + spin,
    points.sum(((mass, at)) => -mass * at.x * at.y),
    points.sum(((mass, at)) => -mass * at.x * at.z),
    points.sum(((mass, at)) => -mass * at.y * at.z),
  ]
    .map(value => "{value}")
    .join(" ")
}

test "a body of several solids with its true mass properties passes" (balls: Balls) {
  mass = balls.sum(ball => ball.kilograms())
  var center = Vector.zero()
  for ball in balls { center += ball.center() * (ball.kilograms() / mass) }
  spin = balls.sum(ball => 0.4 * ball.kilograms() * ball.meters().powi(2))
  moments = inertia_of(balls.map(ball => (ball.kilograms(), ball.center() - center)), spin)
  shapes =
    balls.map(ball => shape("sphere radius='{ball.meters()}'", helpers.written(ball.center())))
  expect verdict([
    link("a", inertial("{mass}", moments, helpers.written(center)) + shapes.join("")),
  ]) == ""
}

type Spread = Int where -3 <= it <= 20

// Along each of three square directions, a real body's mass has a spread of zero or more, and in at
// least two of them it has some.
test "an inertia is impossible just if it takes a negative mass, in any axes" (
  spreads: [Spread; 3],
  tilt: [i8; 3],
  rpy: [i8; 3],
) {
  turn = Quat.from_rotation_vector(vec3(F64(tilt[0]), F64(tilt[1]), F64(tilt[2])) / 40.0)
  directions = [vec3(1.0, 0.0, 0.0), vec3(0.0, 1.0, 0.0), vec3(0.0, 0.0, 1.0)]
  points = List.filled_by(3, at => (F64(spreads[at]), turn.rotate(directions[at]) * 0.1))
  angles = rpy.map(step => "{F64(step) / 40.0}").join(" ")
  is_real = spreads.all(spread => spread >= 0) and spreads.count(spread => spread > 0) >= 2
  expect verdict([link("a", inertial("1", inertia_of(points, 0.0), rpy: angles))])
    == if is_real { "" } else { "1 impossible_inertia" }
}
