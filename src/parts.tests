import ./helpers { inertial, link, verdict }

// `moments` has ixx, iyy and izz, and may go on with ixy, ixz and iyz.
fn bare(mass: Str, moments: Str) -> Text { verdict([link("a", inertial(mass, moments))]) }

test bare {
  "1", "0.01 0.01 0.01"           => ""
  "1", "0.01 0.01 0.02"           => ""
  "0", "0 0 0"                    => ""
  "0", "0.01 0.01 0.01"           => "1 impossible_mass"
  "-1", "0.01 0.01 0.01"          => "1 impossible_mass"
  "-1", "0 0 0"                   => "1 impossible_mass"
  "1", "0 0 0"                    => "1 impossible_inertia"
  "1", "0.01 -0.01 0.01"          => "1 impossible_inertia"
  "1", "0.01 0.03 0.01"           => "1 impossible_inertia"
  "1", "0.01 0.01 0.01 0.02 0 0"  => "1 impossible_inertia"
  "1", "0.01 0.01 0.01 0 0 0.006" => "1 impossible_inertia"
  "1", "0.01 0.01 0.01 0 0 0.004" => ""
}

test "parts are tested even if the tree is broken" {
  expect verdict([link("a"), link("b", inertial("-1", "1 1 1"))])
    == "2 impossible_mass, 2 no_parent"
}
