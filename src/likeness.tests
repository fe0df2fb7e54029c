import random { Rng }
import server/scenarios { write_file }
import ./findings { Check, Finding }
import ./helpers {
  collision, cube, joint, link, mesh, millimeters, multiline_link, named_robot, origin, report_on,
  robot_file, shape, twins, verdict, walker,
}
import ./main { compared, expect_report, with_tool, write_block }
import ./surfaces { any_vector }
import ./workshop { Block, Workshop, mirrored }

fn block(xyz: Str, size: Str = "0.04 0.04 0.04") -> Text { shape("box size='{size}'", xyz) }

test "a shape is compared even if it's between others, or beside a mesh" {
  (ends, mesh) = (block("0.1 0 0") + block("-0.1 0 0"), shape("mesh filename='a.stl'"))
  (left, right) = each(
    (ends + block("0.05 0 0"), ends + block("-0.05 0 0")),
    (ends, block("0 0 0", "0.24 0.04 0.04")),
    (mesh + block("0 0 0"), mesh + block("0 0 0", "0.4 0.4 0.4")),
  )
  expect verdict(twins(left, right)) == "4 mirror_shape"
}

test "one shape mirrors several that fill the same space" {
  halves = block("0.02 0 0") + block("-0.02 0 0") + block("0.01 0 0", "0.01 0.01 0.01")
  expect verdict(twins(block("0 0 0", "0.08 0.04 0.04"), halves)) == ""
  rods = ["0.05", "-0.05"].map(z => shape("cylinder radius='0.02' length='0.1'", "0 0 {z}"))
  expect verdict(twins(rods.join(""), shape("cylinder radius='0.02' length='0.2'"))) == ""
}

// The walker, with its right foot built from boxes. The last of the `toes` fills the notch.
fn walker_with_toes(count: Int) -> Text {
  toes = [("0.025", "0.02"), ("-0.025", "0.02"), ("0", "0.03")].first_items(count)
    .map(((y, width)) => collision("box size='0.04 {width} 0.02'", "-0.07 {y} -0.01"))
  whole = `<origin xyz="-0.02 0 -0.01"/>` + "\n      " + `<geometry><box size="0.14 0.07 0.02"/>`
  heel = `<origin xyz="0 0 -0.01"/><geometry><box size="0.1 0.07 0.02"/>`
  walker.replace("<collision>\n      {whole}", "{toes.join("")}<collision>{heel}")
}

test "a foot of several boxes mirrors a whole one, unless they leave a notch" with scenarios {
  with_tool(() => {
    expect_report("", walker_with_toes(3), 0, [
      compared(2),
      "walker (6 parts, 5 joints): no faults found",
    ])
    expect helpers.report_on(walker_with_toes(2)).findings is [finding]
      and finding.check == :mirror_shape
  })
}

test "a boom doesn't mirror one with a gap in it, or a row of slats" {
  right = each(
    block("0 -0.2 0", "0.04 0.4 0.04") + block("0 -0.625 0", "0.04 0.35 0.04"),
    List
      .filled_by(17, at => block("0 -{0.005 + F64(at) * 0.79 / 16.0} 0", "0.04 0.01 0.04"))
      .join(""),
  )
  expect verdict(twins(block("0 0.4 0", "0.04 0.8 0.04"), right)) == "4 mirror_shape"
}

test "twins that are cut up are still compared if they're absurdly far from the origin" {
  width = each("0.04", "0.015")
  pieces = block("0 0.04 0", "0.04 {width} 0.04") + block("0 -0.01 0", "0.04 0.06 0.04")
  lines = [
    link("world") + link("base", cube()) + joint("fixed", "world", "base", origin("1e12 0 1e12")),
    link("left", block("0 -0.01 0", "0.04 0.1 0.04"))
      + joint("fixed", "base", "left", origin("0 0.2 0")),
    link("right", pieces) + joint("fixed", "base", "right", origin("0 -0.2 0")),
  ]

  expect verdict(lines) == if width == "0.04" { "" } else { "3 mirror_shape" }
}

// The two reach equally far toward each face, edge and corner of a cube.
test "a square bar doesn't mirror one that's turned an eighth of the way round" {
  bar = shape("box size='0.1 0.1 0.3'", rpy: "0 0 0.3927")
  expect verdict(twins(bar, bar)) == "4 mirror_shape"
}

// Returns a shape in each of these cells of a 3 by 3 by 3 grid. `sign` is -1 on the right side.
fn in_cells(cells: [Cell], form: Str, sign: Int) -> Text {
  cells.map(at => shape(form, "{at % 3}e-1 {at / 3 % 3 * sign}e-1 {at / 9}e-1")).join("")
}

type Cell = Int where 0 <= it < 27

test "twins of many shapes mirror just if they fill the same space" (
  shared: List<Cell>,
  only_left: Cell,
  only_right: Cell,
  is_round: Bool,
  has_mesh: Bool,
) {
  form = if is_round { "sphere radius='0.02'" } else { "box size='0.03 0.04 0.05'" }
  mesh = if has_mesh { shape("mesh filename='a.stl'") } else { "" }
  (left, right) = (shared + [only_left], [only_right] + shared.reversed())
  expect verdict(twins(mesh + in_cells(left, form, 1), in_cells(right, form, -1) + mesh))
    == if Set.of(left) == Set.of(right) { "" } else { "4 mirror_shape" }
}

fn findings_on(left: Str, right: Str, made: Workshop) -> List<Finding> {
  report_on(robot_file(twins(left, right)), made.library()).findings
}

fn checks_on(left: Str, right: Str, made: Workshop) -> List<Check> {
  findings_on(left, right, made).map(finding => finding.check)
}

// The bump is low, and in the middle of a tilted face, so it's seldom the farthest point that way.
test "meshes mirror just if their hulls do, however each is stored" (seed: u64) {
  var made = Workshop.new(seed)
  turn = surfaces.any_turn(edit made.rng)
  slab = surfaces.block(vec3(0.3, 0.2, 0.05)).map(at => turn.apply(at))
  (height, due): (F64, List<Check>) = if made.rng.chance(0.5) {
    (0.001, [])
  } else {
    (0.004, [:mirror_shape])
  }

  bumpy = slab + surfaces.through([turn.z * (0.025 + height)])
  (left, right) = if made.rng.chance(0.5) { (slab, bumpy) } else { (bumpy, slab) }
  (left_shape, right_shape) = (made.shape(left), made.shape(mirrored(right)))
  expect checks_on(left_shape, right_shape, made) == due
}

test "twins of any meshes pass, in any order and however they're stored" (seed: u64) {
  var made = Workshop.new(seed)
  lumps = List.filled_by(1 + made.rng.below(3), _ => {
    center = any_vector(edit made.rng) * 0.1
    surfaces.through(List.filled_by(20, _ => center + any_vector(edit made.rng) * 0.05))
  })

  left = lumps.map(lump => made.shape(lump)).join("")
  right = lumps.reversed().map(lump => made.shape(mirrored(lump))).join("")
  expect checks_on(left, right, made) == []
}

test "a box's mesh mirrors what the box does" (seed: u64) {
  var made = Workshop.new(seed)
  left = workshop.any_block(edit made.rng)
  slip = any_vector(edit made.rng).map(part => 0.03.copysign(part))
  image = Block {
    ..left,
    xyz: left.xyz * vec3(1.0, -1.0, 1.0),
    rpy: left.rpy * vec3(-1.0, 1.0, -1.0),
  }

  right = [
    image,
    Block { ..image, xyz: image.xyz + slip },
    Block { ..image, size: image.size + slip.abs() },
    Block { ..image, rpy: image.rpy + slip * 10.0 },
  ][made.rng.below(4)]

  due = checks_on(left.shape(), right.shape(), made)
  (left_mesh, right_mesh) = (made.shape(left.surface()), made.shape(right.surface()))
  expect checks_on(left_mesh, right_mesh, made) == due
  expect checks_on(left.shape(), right_mesh, made) == due
}

test "a mesh mirrors boxes that fill it, but not boxes with a gap between them" (seed: u64) {
  var made = Workshop.new(seed)
  bar = made.shape(surfaces.block(vec3(0.12, 0.04, 0.04)))
  ends = block("0.04 0 0") + block("-0.04 0 0")
  expect checks_on(bar, ends + block("0 0 0"), made) == []
  expect checks_on(bar, ends, made) == [:mirror_shape]
  expect checks_on(bar, shape("capsule"), made) == []
}

test "meshes that differ are reported at their tags, and others beside them aren't" {
  var made = Workshop.new(0)
  name = made.save(surfaces.block(vec3(0.1, 0.1, 0.1)))
  (scale, xyz) = each(("1 1 1.2", "0 0 0"), ("1 1 1", "0 0 0.02"))
  [left, right] = [("1 1 1", "0 0 0"), (scale, xyz)].map(((factors, place)) => {
    shape("mesh filename='{name}'", "0.2 0 0")
      + "\n"
      + shape("mesh\nfilename='{name}'\nscale='{factors}'", place).replace("<mesh", "\n<mesh")
  }) else panic("there are two")

  expect findings_on(left, right, made) is [finding]
    and finding.line == 10
    and finding.message.contains("(line 5)")
}

fn walker_of_meshes(right_scale: Str) -> Text {
  write_block("bot/meshes/torso.stl", vec3(120.0, 250.0, 200.0), vec3(0.0, 125.0, 0.0))
  write_block("bot/meshes/foot.STL", vec3(140.0, 70.0, 50.0), vec3(20.0, 10.0, -25.0))
  write_file("bot/torso.stl", "not the one\n")
  torso = collision(mesh("package://bot/meshes/torso.stl", millimeters), rpy: "1.5707963267949 0 0")
  legs = [("left", "", millimeters), ("right", "-", right_scale)].map(((side, sign, scale)) => {
    motor = "<axis xyz='0 1 0'/><limit lower='-1' upper='1' effort='8'/>"
    hip = joint("revolute", "torso", "{side}_foot", origin("0 {sign}0.06 0") + motor)
    "{hip}\n"
      + multiline_link(
        "{side}_foot",
        "0.5",
        "0.0003083 0.0009208 0.001021",
        "0.02 {sign}0.01 -0.025",
        [collision(mesh("../meshes/foot.STL", scale))],
      )
  })

  body = multiline_link("torso", "3", "0.02562 0.01922 0.0136", "0 0 0.125", [torso])
  named_robot("walker", [body] + legs)
}

test "a walker of meshes passes just if one foot's scale mirrors it" with scenarios {
  with_tool(() => {
    expect_report("--meshes bot", walker_of_meshes("0.001 -0.001 0.001"), 0, [
      compared(1),
      "walker (3 parts, 2 joints): no faults found",
    ])
    expect_report("--meshes bot", walker_of_meshes(millimeters), 1, [
      "20: error: 'right_foot' doesn't mirror 'left_foot' (line 13): its collision shapes are up to 0.02 m out [mirror-shape]",
      "  hint: if that line is right, check the rpy of the joints on lines 8 and 15",
      compared(1),
      "walker (3 parts, 2 joints): 1 error, 0 warnings",
    ])
  })
}

// The space between two corners, in its part's turned axes.
data Cuboid { low: Vector, high: Vector }

const unit_axes: List<Vector> = [vec3(1.0, 0.0, 0.0), vec3(0.0, 1.0, 0.0), vec3(0.0, 0.0, 1.0)]

fn Cuboid.split(self, axis: Int, at: F64) -> (Cuboid, Cuboid) {
  along = unit_axes[axis]
  (
    Cuboid { ..self, high: @high + along * (at - @high.dot(along)) },
    Cuboid { ..self, low: @low + along * (at - @low.dot(along)) },
  )
}

// No piece is thin enough for its mesh to count as flat.
fn cut_up(take cuboids: List<Cuboid>, edit rng: Rng) -> List<Cuboid> {
  for _ in 0..rng.below(6) {
    (at, axis) = (rng.below(cuboids.size), rng.below(3))
    if (cuboids[at].high - cuboids[at].low).component(axis) < 0.002 { continue }
    whole = cuboids.swap_remove(at)
    (a, b) = whole.split(axis, whole.low.mix(whole.high, 0.2 + 0.6 * rng.float()).component(axis))
    cuboids.extend([a, b])
  }

  cuboids
}

// Returns what's left around a hole that's twice `depth` across. It may be closed, or go right
// through along one axis or two.
fn Cuboid.around_hole(self, depth: F64, edit rng: Rng) -> List<Cuboid> {
  var axes = [0, 1, 2], rest = self, walls = List<Cuboid>()
  rng.shuffle(edit axes)
  for axis in axes[..rng.between(1, 3)] {
    room = (rest.high - rest.low).component(axis) - 2.0 * depth
    start = rest.low.component(axis) + room * (0.1 + 0.8 * rng.float())
    (before, remainder) = rest.split(axis, start)
    (hole, after) = remainder.split(axis, start + 2.0 * depth)
    walls.extend([before, after])
    rest = hole
  }

  walls
}

// Writes all of them as meshes, or any share. `sign` is -1 on the right side.
fn written_out(
  cuboids: [Cuboid],
  rpy: Vector,
  sign: F64,
  as_meshes: Bool,
  edit made: Workshop,
) -> Text {
  mesh_share = if as_meshes { 1.0 } else { [0.0, 0.5][made.rng.below(2)] }
  var text = ""
  for each in cuboids {
    xyz = geometry.from_roll_pitch_yaw(rpy).apply(each.low.mix(each.high, 0.5))
    piece = Block {
      size: each.high - each.low,
      xyz: xyz * vec3(1.0, sign, 1.0),
      rpy: rpy * vec3(sign, 1.0, sign),
    }

    text.add(if made.rng.chance(mesh_share) { made.shape(piece.surface()) } else { piece.shape() })
  }

  text
}

// Expects what's due if the farthest that any point is out is `depth`.
fn expect_out_by(found: [Finding], depth: F64, tolerance: F64) {
  if depth <= tolerance { expect found == [] }
  if depth > 2.0 * tolerance { expect not found.is_empty() }
  for finding in found {
    words = finding.message.words().list()
    expect finding.check == :mirror_shape
    expect words[words.size - 3].to_float() is some(figure)
      and tolerance * 0.999 < figure < depth * 1.001
  }
}

const depths_per_tolerance = [0.001, 0.95, 1.3, 1.7, 2.02, 4.0]

test "a hole in one twin is reported if it's over twice the tolerance, however both are cut up" (
  seed: u64,
) {
  var made = Workshop.new(seed)
  half = any_vector(edit made.rng).abs() * 0.3 + 0.03
  rpy = any_vector(edit made.rng) * [0.0, 3.0][made.rng.below(2)]
  turn = geometry.from_roll_pitch_yaw(rpy)
  reach = geometry.corners.map(signs => (turn.apply(half * signs) + vec3(0.0, 0.2, 0.0)).length())
  tolerance = 0.001 + 0.005 * (reach.max() else panic("there are corners"))
  depth = tolerance * depths_per_tolerance[made.rng.below(6)]

  whole = Cuboid { low: -half, high: half }
  var twins_cuboids = [
    cut_up([whole], edit made.rng),
    cut_up(whole.around_hole(depth, edit made.rng), edit made.rng),
  ]
  made.rng.shuffle(edit twins_cuboids)

  // Whatever the verdict is, it's the same if the meshes are stored in another way.
  var verdicts = List<Bool>()
  (as_meshes, sides) = (made.rng.chance(0.3), [(twins_cuboids[0], 1.0), (twins_cuboids[1], -1.0)])
  for _ in 0..if as_meshes { 2 } else { 1 } {
    var shapes = List<Text>()
    for (cuboids, sign) in sides {
      shapes.push(written_out(cuboids, rpy, sign, as_meshes, edit made))
    }

    found = findings_on(shapes[0], shapes[1], made)
    expect_out_by(found, depth, tolerance)
    verdicts.push(found.is_empty())
  }

  expect verdicts.first() == verdicts.last()
}

// The rod lies along z. Its pieces overlap, except at the one gap.
test "so is a gap anywhere in a round rod" (seed: u64) {
  var rng = random.new(seed)
  (radius, half) = (0.002 + 0.1 * rng.float(), 0.2 + 0.3 * rng.float())
  tolerance = 0.001 + 0.005 * (half.hypot(0.2) + radius)
  depth = tolerance * depths_per_tolerance[rng.below(6)]
  (gap, joint_at) = ((rng.float() - 0.5) * half, (rng.float() - 0.5) * half)
  [left, right] = [
    [(-half, joint_at + 0.01), (joint_at, half)],
    [(-half, gap - depth), (gap + depth, half)],
  ].map(pieces => {
    pieces
      .map(((start, end)) => {
        shape("cylinder radius='{radius}' length='{end - start}'", "0 0 {(start + end) / 2.0}")
      })
      .join("")
  }) else panic("there are two")

  expect_out_by(findings_on(left, right, Workshop.new(seed)), depth, tolerance)
}
