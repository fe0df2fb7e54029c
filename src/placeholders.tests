import random
import ./findings { Check }
import ./helpers { cube, inertial, joint, link, origin, report_on, robot_file, shape }
import ./sketches { Row }

// Returns the checks that fail if 'imu' is a placeholder, and the count in each of its notes.
fn outcome_of(lines: [Text]) -> (Text, Text) {
  report = report_on(robot_file(lines), placeholders: ["imu"])
  counts = report.notes.filter_map(each => {
    Text(try each.message.strip_prefix("findings left out for the placeholder 'imu': "))
  })

  (report.findings.map(each => each.check.name).join(" "), counts.join(" "))
}

fn alone(inside: Text) -> (Text, Text) { outcome_of([link("imu", inside)]) }

const speck: Text = shape("box size='0.001 0.001 0.001'")
const token: Text = inertial("0.001", "1e-4 1e-4 1e-4") + speck

test alone {
  cube()                                   => ("", "0")
  token                                    => ("", "2")
  inertial("0.1", "1e-9 1e-9 1e-9")        => ("", "1")
  shape("sphere radius='6'")               => ("", "1")
  shape("sphere radius='0'").repeat(3)     => ("", "3")
  shape("box size='1 1 1'", rpy: "90 0 0") => ("", "1")
}

test "findings that one correction clears are printed as one, and so count as one" {
  expect alone(inertial("600", "1 1 1") + shape("box size='0.1 0.1 0.1'")) == ("", "1")
  expect alone(inertial("0.6", "0.001 0.001 0.001") + shape("box size='100 100 100'")) == ("", "1")
}

test "a placeholder's mass and inertia still have to be possible" {
  expect alone(inertial(each("0", "-0.001"), "1e-4 1e-4 1e-4") + speck) == ("impossible_mass", "0")
  expect alone(inertial("0.001", each("0 0 0", "1e-4 1e-4 1e-3")) + shape("sphere radius='0'"))
    == ("impossible_inertia", "1")
}

test "a placeholder that moves, or is a free base, still needs a mass" {
  (inside, check) = each(
    (speck, "massless_mover"),
    (inertial("0", "0 0 0") + speck, "massless_mover"),
    (inertial("0", "1e-4 1e-4 1e-4") + speck, "impossible_mass"),
  )

  hinge = each(joint("continuous", "arm", "imu"), joint("continuous", "imu", "arm"))
  expect outcome_of([link("imu", inside), link("arm", cube()), hinge]) == (check, "0")
}

test "a placeholder's joint is tested as before" {
  mount = joint("fixed", "base", "imu", origin("2.5 0 0", "7 0 0"))
  expect outcome_of([link("base", cube()), link("imu", token), mount])
    == ("over_a_turn far_from_parent", "2")
}

test "parts that share a placeholder's name each get a note, and are still reported for that" {
  expect outcome_of([link("imu", token), link("imu", cube())]) == ("duplicate_name", "2 0")
}

const own_checks: List<Check> = [
  :impossible_shape,
  :too_dense,
  :too_light,
  :center_outside,
  :inertia_too_large,
  :inertia_too_small,
  :too_compact,
  :oversized,
  :over_a_turn,
]

// Works out what's due from the report with no placeholders, going by each finding's check and by
// the part that its line is in. Returns the checks that were left out.
fn try_drawn(seed: u64) -> List<Check> {
  var rng = random.new(seed)
  var rows = sketches.sound(edit rng)
  if rng.chance(0.3) { rows = sketches.reshaped(edit rng, rows) }
  for _ in 0..rng.between(1, 8) { _ = sketches.slip(edit rng, edit rows) }
  all = rows.filter(row => row.path == "link name").map(row => Text(row.value()))
  names = List.filled_by(rng.below(8), _ => copy all[rng.below(all.size)])

  plain = report_on(sketches.file_of(rows))
  var due = Report { findings: plain.findings }, left_out = List<Check>()
  for at, row in rows {
    if row.path != "link name" or not names.has(row.value()) { continue }
    own = due.findings.filter(each => {
      own_checks.has(each.check) and rows[each.line - 1].element == row.element
    })

    due.findings.retain(each => not own.has(each))
    message = "findings left out for the placeholder '{row.value()}': {own.size}"
    due.notes.push(Note { line: at + 1, message })
    left_out.extend(own.map(each => each.check))
  }

  due.notes.extend(plain.notes)
  expect report_on(sketches.file_of(rows), placeholders: names) == due
  left_out
}

test "placeholders lose just their own findings, and their notes count those" (seed: u64) {
  _ = try_drawn(seed)
}

test "the drawn placeholders lose every kind of finding that they may" {
  set_time_limit(120s)
  var seen = Set<Check>()
  for seed in 0..1500 { seen.extend(try_drawn(u64(seed))) }
  expect seen == Set.of(own_checks)
}
