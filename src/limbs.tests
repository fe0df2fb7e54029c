import ./helpers { cube, joint, link, report_on, robot_file, verdict }

// The base is on line 1. "a>b" adds a cube b that turns on a, and "a.b" a frame b that's fixed to
// a. Each takes one line.
fn model(joints: Str) -> List<Text> {
  [link("base", cube())] + joints.words().map(word => {
    [parent, child] = word.split_in(ascii_set(">.")) else panic("a joint has two ends")
    if word.has('>') {
      link(child, cube()) + joint("continuous", parent, child)
    } else {
      link(child) + joint("fixed", parent, child)
    }
  })
}

fn faults(joints: Str) -> Text { verdict(model(joints)) }

test faults {
  "base>l_leg base>r_leg l_leg>l_foot r_leg>r_foot"   => ""
  "base>l_leg base>r_leg l_leg>l_foot l_leg>r_foot"   => "5 mirror_parent"
  "base>l_leg base>r_leg r_leg>l_foot l_leg>r_foot"   => ""
  "base>l_leg base>r_leg l_leg>l_foot base>r_foot"    => "5 mirror_parent"
  "base>waist waist>l_arm base>r_arm"                 => "4 mirror_parent"
  "base.plate plate>l_arm base>r_arm"                 => ""
  "base>left_arm left_arm>left_hand"                  => "2 no_twin"
  "base>left_arm base>right_arm right_arm>right_hand" => "4 no_twin"
  "base>wrist_r"                                      => ""
  "base>head head.left_eye"                           => ""
}

fn notes(joints: Str) -> List<Text> {
  report_on(robot_file(model(joints))).notes.map(note => note.message)
}

test "what couldn't be compared gets a note" {
  expect notes("base>arm").any(note => note.contains("symmetry wasn't tested"))
  expect notes("base>l_arm base>r_arm l_arm>tool")
    .any(note => note.starts_with("'tool' couldn't be compared"))
}

test "a base that has a twin isn't compared with it" {
  report = report_on(robot_file([
    link("left_half"),
    link("right_half", cube()),
    joint("fixed", "left_half", "right_half"),
  ]))
  expect report.findings.is_empty()
  expect report.notes[1].message.starts_with("'left_half' and 'right_half' couldn't be compared")
}

test "a bare frame that one side's limb hangs from is no fault" {
  expect faults("base>left_arm base.right_mount right_mount>right_arm") == ""
}
