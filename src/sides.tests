// No part is above another.
fn pairs_among(names: [Text]) -> List<Pair> { pair_up(names, labels_in(names, (_, _) => false)) }

fn paired(names: Str) -> Text {
  list = names.words().map(name => Text(name))
  pairs_among(list).map(pair => "{list[pair.left]}={list[pair.right]}").join(" ")
}

test paired {
  "right_arm base left_arm"                             => "left_arm=right_arm"
  "LHipYaw RHipYaw wheelLeft wheelRight"                => "LHipYaw=RHipYaw wheelLeft=wheelRight"
  "leg_L1 leg_R2 leg_R1"                                => "leg_L1=leg_R1"
  "FL_hip FR_hip RL_hip RR_hip"                         => "FL_hip=FR_hip RL_hip=RR_hip"
  "LF_HAA RF_HAA LR_HAA RR_HAA"                         => "LF_HAA=RF_HAA LR_HAA=RR_HAA"
  "LLEG_LINK0 RLEG_LINK0 frontleft frontright"          => "LLEG_LINK0=RLEG_LINK0 frontleft=frontright"
  "leftarm Right-Arm"                                   => "leftarm=Right-Arm"
  "l_wrist_r r_wrist_r left_upright right_upright"      => "l_wrist_r=r_wrist_r left_upright=right_upright"
  "l_hand_l_tip l_hand_r_tip r_hand_l_tip r_hand_r_tip" => "l_hand_l_tip=r_hand_r_tip l_hand_r_tip=r_hand_l_tip"
  "épaule_l épaule_r"                                   => "épaule_l=épaule_r"
  "link rink lamp ramp left_arm right_leg"              => ""
}

expect is_plainly_sided("armLeft") and not is_plainly_sided(each("upright", "leftover", "wrist_r"))

test "any names can be paired, and none is used twice" (names: List<Text>) {
  used = pairs_among(names.flat_map(name => ["l_{name}", "{name}", "r_{name}"]))
    .flat_map(pair => [pair.left, pair.right])
  expect Set.of(used).size == used.size
}
