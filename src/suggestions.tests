import random
import ./sketches
import ./helpers { inertial, joint, link, origin, shape, suggestions_for, verdict }

fn brick(size: Str, mass: Str, moment: Str, center: Str) -> List<Text> {
  [
    link(
      "a",
      inertial(mass, "{moment} {moment} {moment}", center)
        + shape("box size='{size} {size} {size}'"),
    ),
  ]
}

// In the right units, this is a 0.1 m cube of 0.6 kg, with moments of 0.001.
fn advice(size: Str, mass: Str, moment: Str, center: Str) -> Text {
  suggestions_for(brick(size, mass, moment, center)).join("; ")
}

test advice {
  "0.1", "0.6", "0.001", "0 0 0"   => ""
  "100", "0.6", "0.001", "0 0 0"   => "millimeters entered as meters: size=0.1 0.1 0.1"
  "0.1", "0.6", "0.001", "0 0 -30" => "millimeters entered as meters: xyz=0 0 -0.03"
  "0.1", "600", "0.001", "0 0 0"   => "grams entered as kilograms: value=0.6"
  "0.1", "600", "1", "0 0 0"       => "grams entered as kilograms: value=0.6, ixx=0.001, iyy=0.001, izz=0.001"
  "0.1", "0.6", "1e6", "0 0 0"     => "g·mm² entered as kg·m²: ixx=0.001, iyy=0.001, izz=0.001"
  "100", "0.6", "1000", "0 0 30"   => "millimeters entered as meters: xyz=0 0 0.03, ixx=0.001, iyy=0.001, izz=0.001, size=0.1 0.1 0.1"
}

test "a second unit is offered if it fits as well" {
  expect advice("10", "0.6", "0.001", "0 0 0")
    == "centimeters entered as meters: size=0.1 0.1 0.1; inches entered as meters: size=0.254 0.254 0.254"
  expect advice("0.1", "0.6", "1000", "0 0 0")
    == "kg·mm² entered as kg·m²: ixx=0.001, iyy=0.001, izz=0.001; g·cm² entered as kg·m²: ixx=0.0001, iyy=0.0001, izz=0.0001"
}

test "a part in grams and millimeters gets one finding" {
  expect advice("100", "600", "1e6", "0 0 30").starts_with("grams and millimeters entered as")
  expect verdict(brick("100", "600", "1e6", "0 0 30")) == "1 too_light"
}

test "nothing is suggested if no unit clears the test, or if it would break another" {
  for lines in [
    brick("0.1", "-600", "0.001", "0 0 0"),
    brick("0.1", "6e7", "1e5", "0 0 0"),
    brick("0.1", "0.6", "0.001", "0 0 3000"),
    brick("0.1", "0.6", "0.001", "0 0 0.5"),
    brick("0.1", "0.6", "1e12", "0 0 0"),
    brick("0.1", "0.0001", "1e-7", "0 0 0"),
  ] {
    expect helpers.report_on(helpers.robot_file(lines)).findings[0].corrections.is_empty()
  }
}

test "a finding that the correction leaves is still reported" {
  expect verdict(brick("0.1", "600", "0.001", "0 0 0.3")) == "1 too_dense, 1 center_outside"
}

type Power = Int where -4 <= it <= 9

// `suggestions_for` does the checking.
test "whatever is wrong, each suggestion clears its finding" (
  size: Power,
  mass: Power,
  moment: Power,
  center: Power,
) {
  scaled = [(0.1, size), (0.6, mass), (0.001, moment), (0.03, center)].map(
    ((value, power)) => "{value * 10.0.powi(power)}"
  )
  _ = suggestions_for(brick(scaled[0], scaled[1], scaled[2], "0 0 {scaled[3]}"))
}

// Returns how many suggestions there were. `suggestions_in` does the checking.
fn try_drawn(seed: u64) -> Int {
  var rng = random.new(seed)
  var rows = sketches.sound(edit rng)
  if rng.chance(0.3) { rows = sketches.reshaped(edit rng, rows) }
  for _ in 0..rng.between(1, 5) { _ = sketches.slip(edit rng, edit rows) }
  helpers.suggestions_in(sketches.laid_out(edit rng, rows).file).size
}

test "in any robot and any layout, typing in the printed lines clears the finding" (seed: u64) {
  _ = try_drawn(seed)
}

test "many of the drawn robots get a suggestion" {
  set_time_limit(120s)
  expect List.filled_by(1500, seed => try_drawn(u64(seed))).count(count => count > 0) > 300
}

// Two parts are named left_0 here, and both are too dense.
expect try_drawn(31400) >= 2

// Each side has a cube that's turned by `yaw` degrees. The left one's center of mass is at
// `center`, and mirrors at (0, 0.01, 0). `factors` multiply the right one's yaw, its place and its
// size.
fn cubes(trunk: Str, center: Str, yaw: F64, factors: [F64; 3]) -> List<Text> {
  (turn, size, moments) = (yaw.to_radians(), 0.1 * factors[2], "0.001 0.001 0.001")
  [
    link("base", inertial("3", "0.02 0.02 0.02") + shape(trunk)),
    link("left", inertial("0.6", moments, center) + shape("box size='0.1 0.1 0.1'")),
    link("right", inertial("0.6", moments, "0 -0.01 0") + shape("box size='{size} {size} {size}'")),
    joint("fixed", "base", "left", origin("0 0.2 0", "0 0 {turn}")),
    joint("fixed", "base", "right", origin("0 {-0.2 * factors[1]} 0", "0 0 {-turn * factors[0]}")),
  ]
}

// Once the angle is mended, the centers of mass turn the plane, and the cubes don't mirror in that.
test "a correction isn't suggested if the mirror plane then moves and the test still fails" {
  in_degrees = [1.0.to_degrees(), 1.0, 1.0]
  _ = suggestions_for(cubes("mesh filename='a.stl'", "0 0.015 0", 90.0, in_degrees))
}

test "a suggestion clears its finding even where the mirror plane is in doubt" {
  set_time_limit(120s)
  trunk = each("mesh filename='a.stl'", "sphere radius='0.15'", "box size='0.3 0.3 0.3'")
  center = "{each(-0.006, 0.0, 0.006)} {each(0.004, 0.01, 0.016)} 0"
  factors = each([1.0.to_degrees(), 1.0, 1.0], [1.0, 1000.0, 1.0], [1.0, 1.0, 1000.0])
  _ = suggestions_for(cubes(trunk, center, each(0.0, 45.0, 90.0, 180.0), factors))
}
