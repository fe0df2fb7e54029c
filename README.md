# Impossible Robot Parts

`robot-check` looks for the mistakes in a URDF model that make a simulated robot topple or fly apart. It names the line, and suggests a unit correction when one clears the test.

    stet build -o tmp/robot-check
    tmp/robot-check examples/walker.urdf     # a sound robot
    tmp/robot-check examples/wobbler.urdf    # the same one, with four mistakes

```
examples/wobbler.urdf:6: warning: 'torso' is lighter than air: 3 kg in 6000000 m³ is 5e-7 kg/m³ [too-light]
  possible cause: millimeters entered as meters. The test passes with
    line 11: <box size="0.12 0.2 0.25"/>
...
examples/wobbler.urdf:58: error: 'right_leg' doesn't mirror 'left_leg' (line 20): from rest, its joint moves -1.5 to 0.5, not -0.5 to 1.5 [mirror-range]
  hint: it moves the opposite way, so reverse either its axis or its limits
...
wobbler (6 parts, 5 joints): 4 errors, 1 warning
```

Give `-` to read standard input, such as xacro's output. It exits with 0 if there are no findings, 1 if there's an error or a warning, and 2 if the model couldn't be read. A `note` isn't a finding: it says what was assumed, or what couldn't be tested.

## What it checks
| | It reports |
|-|-|
| The tree | Duplicate or unknown names, parts with two parents or none, and loops |
| Parts | A mass, inertia or size that nothing could have. A density, center of mass or inertia that doesn't fit the part's shapes. A moving part with no mass |
| Joints | A zero axis, reversed or huge limits, angles in degrees, and a part that floats far from its parent |
| Symmetry | Twins that differ in parent, position, axis, range, motor, mass, inertia or shape, and a limb with no twin |
| Motors | A joint whose `effort` can't hold up what hangs from it |
| Standing | A robot that tips over, and a leg that can't carry its share. Both are skipped if it's fixed to a part named `world` |

Twins are found by name, as in `left_arm`, `LHipYaw`, `leg_l1` or `FL_hip`. The units that it tries are millimeters, centimeters, inches, grams, degrees and CAD programs' units of inertia. Meshes aren't opened, so only boxes, cylinders and spheres are measured. NOTES.md has the tolerances.

## What's proved, and what's tested
Proved, for every input:
- The tree check passes only if every part except the base has exactly one parent, with no loops. Once the joints' names have been matched to parts, every such tree is accepted. Refusing only bad names, and what's said about a broken tree, are only tested.
- A mass and three principal moments are accepted only if all are positive and no moment is more than the other two together, give or take a part in a billion and 1e-50 kg·m². All such values are accepted, if the least moment is at least 1e-30 kg·m² and a ten-billionth of the greatest. Working out the moments from the file is only tested.

Checked on every run:
- Before a unit correction is suggested, the failed test is run again with it. It's proved that no suggestion skips or fails that second run, and that a faulty part, joint or pair of twins keeps at least one finding. That the second run matches editing the file is only tested.

Only tested:
- Local axes. Generated robots are mirrored exactly and written in random axes, and have to pass. With one difference planted, they have to fail.
- Motor loads, against the change in potential energy of generated robots.
- Reading the file, the comparisons with shapes, the joint checks and standing. One script runs a robot of 50,000 parts, which takes about two seconds.
