import random
import server/scenarios
import ./helpers {
  collision, cube, inertial, joint, link, multiline_link, named_robot, origin, report_on,
  robot_file, verdict,
}
import ./main { compared, expect_report, no_twins, run_on, unstood, with_tool }

// The base is on line 1. "a>b" adds a cube b that turns on a, and "a.b" a frame b that's fixed to
// a. Each takes one line.
fn model(joints: Str) -> List<Text> {
  [link("base", cube())] + joints.words().map(word => {
    [parent, child] = word.split_in(ascii_set(">.")) else panic("a joint has two ends")
    if word.has('>') {
      link(child, cube()) + joint("continuous", parent, child)
    } else {
      link(child) + joint("fixed", parent, child)
    }
  })
}

fn faults(joints: Str) -> Text { verdict(model(joints)) }

test faults {
  "base>l_leg base>r_leg l_leg>l_foot r_leg>r_foot"   => ""
  "base>l_leg base>r_leg l_leg>l_foot l_leg>r_foot"   => "5 mirror_parent"
  "base>l_leg base>r_leg r_leg>l_foot l_leg>r_foot"   => ""
  "base>l_leg base>r_leg l_leg>l_foot base>r_foot"    => "5 mirror_parent"
  "base>waist waist>l_arm base>r_arm"                 => "4 mirror_parent"
  "base.plate plate>l_arm base>r_arm"                 => ""
  "base>left_arm left_arm>left_hand"                  => "2 no_twin"
  "base>left_arm base>right_arm right_arm>right_hand" => "4 no_twin"
  "base>wrist_r"                                      => ""
  "base>head head.left_eye"                           => ""
}

fn notes(joints: Str) -> List<Text> {
  report_on(robot_file(model(joints))).notes.map(note => note.message)
}

test "what couldn't be compared gets a note" {
  expect notes("base>arm").any(note => note.contains("symmetry wasn't tested"))
  expect notes("base>l_arm base>r_arm l_arm>tool")
    .any(note => note.starts_with("'tool' couldn't be compared"))
}

test "a limb with no twin, and a foot that hangs from the wrong leg, are explained" with scenarios {
  body = helpers.as_collision(cube())
  lines = [
    ("left_leg", "base", "0 0.1 -0.1"),
    ("right_leg", "base", "0 -0.1 -0.1"),
    ("left_foot", "left_leg", "0 0 -0.1"),
    ("right_foot", "left_leg", "0 0 -0.1"),
    ("left_toe", "left_foot", "0.1 0 0"),
    ("right_toe", "right_foot", "0.1 0 0"),
    ("left_wing", "base", "0 0.1 0.1"),
  ].map(((name, parent, xyz)) => link(name, body) + joint("fixed", parent, name, origin(xyz)))

  file = helpers.bolted_robot("copied", body, lines)

  with_tool(() => {
    expect_report("", file, 1, [
      "10: warning: 'left_wing' has no twin on the other side [no-twin]",
      "  hint: twins have the same name, apart from left and right",
      "7: error: 'right_foot' hangs from 'left_leg', which doesn't match 'left_foot' hanging from 'left_leg' (line 6) [mirror-parent]",
      "  hint: a copied joint may still name a parent on the other side",
      compared(1),
      "9: note: only masses and motors were compared for 'right_toe', below a part that's out of place",
      unstood(3, "'base'"),
      "copied (9 parts, 8 joints): 1 error, 1 warning",
    ])
  })
}

test "a base that has a twin isn't compared with it" {
  report = report_on(robot_file([
    link("left_half"),
    link("right_half", cube()),
    joint("fixed", "left_half", "right_half"),
  ]))
  expect report.findings.is_empty()
  expect report.notes[1].message.starts_with("'left_half' and 'right_half' couldn't be compared")
}

test "bare frames that are lettered l and r in one chain get the note too" {
  expect notes("base.link_l link_l.link_r")
    .has("'link_l' and 'link_r' couldn't be compared with a part on the other side")
}

test "a bare frame that one side's limb hangs from is no fault" {
  expect faults("base>left_arm base.right_mount right_mount>right_arm") == ""
}

// Returns the verdict on one arm or two, whose links have these labels. The right arm may be cut
// short, or have a link that's too heavy, and the file is in any order.
fn arms_verdict(labels: [Str], seed: u64) -> Text {
  var rng = random.new(seed)
  style = ["arm_@_link_#", "#_@", "@Joint-#"][rng.below(3)]
  sides = [["left", "right"], ["l", "r"]][rng.below(2)]
  (cut, heavy) = (rng.below(10), rng.below(10))
  var lines: List<Text> = [link("base", cube())]
  for side in 0..rng.between(1, 2) {
    var parent = "base"
    for at, label in if side == 1 { labels.first_items(cut) } else { labels } {
      name = style.replace("@", sides[side]).replace("#", label)
      mass = 1 + at + if side == 1 and at == heavy { 9 } else { 0 }
      place = if at == 0 { ["0 0.2 0", "0 -0.2 0"][side] } else { "0 0 0.1" }
      lines.push(
        link(name, inertial("{mass}", "0.1 0.1 0.1"))
          + joint("continuous", parent, name, origin(place))
      )
      parent = name
    }
  }

  rng.shuffle(edit lines)
  verdict(lines)
}

test "arms get the same verdicts whether their links are lettered or numbered" (seed: u64) {
  var rng = random.new(seed)
  var letters: List<Str> = ["s", each("l", "L"), "u", "r", "b", "t"]
  rng.shuffle(edit letters)
  expect arms_verdict(letters, seed) == arms_verdict(["1", "2", "3", "4", "5", "6"], seed)
}

table Naming | left: Str  | right: Str  | is_lone: Bool {
  letter     | "link_l"   | "link_r"    | true
  capital    | "LHip"     | "RHip"      | true
  word       | "left_leg" | "right_leg" | false
  front      | "FL_hip"   | "FR_hip"    | false
  joined     | "lleg"     | "rleg"      | false
}

// Part n hangs from an earlier one. The two that are named differ in mass.
test "a lone letter is a side just if neither part is above the other, and a word always is" (
  parents: [u8; 5],
  places: [u8; 2],
  naming: Naming,
) {
  parent_of = List.filled_by(6, at => if at == 0 { 0 } else { Int(parents[at - 1]) % at })
  left = Int(places[0]) % 6
  right = (left + 1 + Int(places[1]) % 5) % 6
  var names = List.filled_by(6, at => "p{at}")
  names[left] = naming.left
  names[right] = naming.right
  report = report_on(robot_file(List.filled_by(6, at => {
    link(names[at], inertial(if at == left { "2" } else { "1" }, "0.1 0.1 0.1"))
      + if at == 0 { "" } else { joint("continuous", names[parent_of[at]], names[at]) }
  })))

  var above = max(left, right)
  while above > min(left, right) { above = parent_of[above] }
  if above == 0 and min(left, right) == 0 or above == min(left, right) and naming.is_lone {
    expect report.findings == []
    expect report.notes.any(note => {
      [naming.left, naming.right, "couldn't be compared"].all(words => note.message.contains(words))
    })
  } else {
    expect report.findings.any(finding => finding.check == :mirror_mass)
  }
}

// An arm whose links are lettered after its axes. Each joint and its link take seven lines.
fn lettered_arm(prefix: Str, y: Str) -> Text {
  links = [
    ("s", "2.0", "0.002733", "0.002133"),
    ("l", "1.75", "0.002392", "0.001867"),
    ("u", "1.5", "0.00205", "0.0016"),
    ("r", "1.25", "0.001708", "0.001333"),
    ("b", "1.0", "0.001367", "0.001067"),
    ("t", "0.75", "0.001025", "0.0008"),
  ]

  motor = "<axis xyz='0 1 0'/><limit lower='-1' upper='1' effort='50'/>"
  box = collision("box size='0.08 0.08 0.1'", "0 0 0.05")
  var lines = List<Text>(), parent = "base", xyz = "0 {y} 0.1"
  for at, (letter, mass, across, along) in links {
    name = "{prefix}link_{letter}"
    lines.push(
      helpers.named_joint("{prefix}joint_{at + 1}", "revolute", parent, name, origin(xyz) + motor)
    )
    lines.push(multiline_link(name, mass, "{across} {across} {along}", "0 0 0.05", [box]))
    parent = name
    xyz = "0 0 0.1"
  }

  lines.join("\n")
}

fn on_bench(name: Str, arms: [Text]) -> Text {
  box = collision("box size='0.3 0.6 0.1'", "0 0 0.05")
  base = multiline_link("base", "20", "0.6167 0.1667 0.75", "0 0 0.05", [box])
  named_robot(name, [link("world"), joint("fixed", "world", "base"), base] + arms)
}

test "an arm's links that are lettered l and r aren't twins" with scenarios {
  with_tool(() => {
    expect_report("", on_bench("arm", [lettered_arm("", "0")]), 0, [
      "18: note: 'link_l' and 'link_r' couldn't be compared with a part on the other side",
      no_twins,
      unstood(4, "'base'"),
      "arm (8 parts, 7 joints): no faults found",
    ])
  })
}

test "two lettered arms are compared link by link" with scenarios {
  (left, right) = (lettered_arm("arm_left_", "0.2"), lettered_arm("arm_right_", "-0.2"))
  with_tool(() => {
    expect run_on("", on_bench("arms", [left, right])).exit_code == 0
    expect_report("", on_bench("arms", [left, right.replace("1.25", "0.9")]), 1, [
      "76: error: 'arm_right_link_r' doesn't mirror 'arm_left_link_r' (line 34): its mass is 0.9 kg, not 1.25 [mirror-mass]",
      compared(1),
      unstood(4, "'base'"),
      "arms (14 parts, 13 joints): 1 error, 0 warnings",
    ])
  })
}
