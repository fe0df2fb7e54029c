# Impossible Robot Parts

`robot-check` looks for the mistakes in a URDF model that make a simulated robot topple or fly apart. It names the line, and suggests a unit correction when one clears the test.

    stet build -o tmp/robot-check
    tmp/robot-check examples/walker.urdf     # a sound robot
    tmp/robot-check examples/wobbler.urdf    # the same one, with four mistakes
    tmp/robot-check --meshes bot bot.urdf    # measure its meshes too, which are in the folder bot
    tmp/robot-check --placeholder imu bot.urdf    # accept the token values of the part imu

```
examples/wobbler.urdf:6: warning: 'torso' is lighter than air: 3 kg in 6000000 m³ is 5e-7 kg/m³ [too-light]
  possible cause: millimeters entered as meters. The test passes with
    line 11: <box size="0.12 0.2 0.25"/>
...
examples/wobbler.urdf:58: error: 'right_leg' doesn't mirror 'left_leg' (line 20): from rest, its joint moves -1.5 to 0.5, not -0.5 to 1.5 [mirror-range]
  hint: it moves the opposite way, so reverse either its axis or its limits
...
wobbler (6 parts, 5 joints): 4 errors, 1 warning
```

Give `-` to read standard input, such as xacro's output. It exits with 0 if there are no findings, 1 if there's an error or a warning, and 2 if the model couldn't be read, `--meshes` names no folder or `--placeholder` names no part. A `note` isn't a finding: it says what was assumed, or what couldn't be tested.

Sensors and casters are often given token values, such as a gram in a 1 mm box. `--placeholder NAME` leaves out the findings about that part's own mass, center of mass, inertia and shapes, so they don't count in the summary or the exit code. Give it once for each such part, with the part's exact name. A note says how many were left out:

    bot.urdf:18: note: findings left out for the placeholder 'imu': 2

A placeholder keeps its weight and its place, so the findings about the tree, its mesh files, its joints, its twin, motors and standing all stay. It still needs a mass if it moves or is a free base. `impossible-mass` and `impossible-inertia` stay too: even a token mass has to be above zero, and a token inertia one that some body could have.

## What it checks
| | It reports |
|-|-|
| The tree | Duplicate or unknown names, parts with two parents or none, and loops |
| Parts | A mass, inertia or size that nothing could have, such as too little inertia about one axis for the densest material. A density, center of mass or inertia that doesn't fit the part's shapes. A moving part with no mass, or a free base that has shapes but no mass for its joints to push on |
| Meshes | With `--meshes`, one that's missing or isn't a sound STL file. The others are tested as shapes |
| Joints | A zero axis, reversed or huge limits, angles in degrees, and a part that floats far from its parent |
| Symmetry | Twins that differ in parent, position, axis, range, motor, mass, inertia or shape, and a limb with no twin |
| Motors | A joint whose `effort` can't hold up what hangs from it |
| Standing | A robot that tips over, and a leg that can't carry its share. Both are skipped, with a note, if it's fixed to a part named `world` |

Twins are found by name, as in `left_arm`, `LHipYaw`, `leg_l1` or `FL_hip`, and a part whose name gives no side isn't compared with any other, though it gets a note if it's in a limb. A turn may be written as `rpy` or as `quat_xyzw`. The units that it tries are millimeters, centimeters, inches, grams, degrees and CAD programs' units of inertia. NOTES.md has the tolerances.

An arm's links may be lettered after its axes, as in `link_s`, `link_l`, `link_u` and `link_r`. So a lone l or r isn't a side if swapping just that letter names a part above or below this one in its own chain. Such parts may still be twinned by another word, as `arm_left_link_l` and `arm_right_link_l` are. If they aren't, a note says that they couldn't be compared. A full "left" or "right" is always a side. This rule has its limits: an `r_leg` that's hung from `l_leg` by mistake gets only that note, and a `link_l` and a `link_r` on different branches are still taken for twins.

Without `--meshes DIR`, no mesh is opened, and only boxes, cylinders and spheres are measured. With it, each `filename` is looked for in DIR by its longest ending, so `package://bot/meshes/leg.stl` may be `bot/meshes/leg.stl`, `meshes/leg.stl` or `leg.stl`. STL files are measured, in text or binary, and tested as boxes are. A `scale` is suggested for one that's in the wrong unit. Other formats and flat meshes stay unmeasured, and a note names their parts.

A mesh counts as one solid, the convex hull of its points, so its hollows are filled. That has its limits: a tube or a bracket that's too heavy for its own material may pass, a very light frame may be called lighter than air, and twins that differ only in a hole or a dent aren't told apart by their shapes.

A part with an unmeasured mesh often has only a few small solids, where it touches the ground. So take the smallest ball about the part's origin that holds its boxes, cylinders, spheres and measured meshes. The part is too dense, has its center of mass outside its shapes or has too much inertia only if that's so both for those solids and for the ball, and the same goes for a joint that's far outside its shapes. A note names the parts that needed the ball. This rule has its limits: a real part whose mesh reaches beyond the ball may still be reported, as when its only solid is a small one at its origin, and a wrong value that would fit the ball gets only the note.

An overhang is measured from the points that touch the ground. A cylinder that stands on its end touches at eight points of its rim, so a center of mass in the outer 8% of its radius may be told that it tips over. A wheel or a ball is taken to rock by about 5% of its radius, and its overhang is that much less.

## What's proved, and what's tested
The proofs start from the robot as it was read from the file, and cover every run that doesn't crash. That none crashes is only tested.

It's proved that every finding and every note gets a printed line. The words and numbers on those lines, their order, and that nothing else is printed are only tested.

These are proved too:
- **The tree.** There's a finding about the tree exactly when it's broken: two parts or two joints share a name, a joint names no part, or the parts aren't one base with exactly one parent for each of the others and no loops. Which fault is named, and at which line, is only tested.
- **Mass.** Every mass that isn't above zero is reported, at the line that it was read from. The one exception is a part whose mass and inertia are all zeros, which is taken for a frame of reference even if it has shapes.
- **Inertia.** If the mass is above zero, the inertia is reported unless its principal moments are all positive and none is more than the other two together, give or take a part in a billion and 1e-50 kg·m². Working out those moments is only tested.
- **No false alarm about those two.** There's no `impossible-mass` or `impossible-inertia` finding if every `<inertial>` has a positive mass and such moments, and no moment is below 1e-30 kg·m² or a ten-billionth of the greatest. That a real part also passes the tests of its density and shapes is only tested.
- **Lost meshes.** If any part's mesh was found to be missing or bad, the report has a `missing-mesh` or `bad-mesh` error. Finding that out, and that each one is named at its line, is only tested.
- **Placeholders.** Naming them adds no finding and changes none. Only findings about a placeholder's own values are left out, and all of the rules above still hold. Each placeholder gets a note, and every finding that's left out is counted for one of those notes. If a name isn't that of a part, there's no report, and the exit code is 2. That the names are those on the command line is only tested.
- **Findings with one cause.** Several findings that one correction clears may be printed as one, but that never leaves a faulty part or joint with none.
- **The exit code.** A model that's checked exits with 0 if it has no findings, and with 1 if it has any. One that can't be read as URDF exits with 2. The proofs don't cover the exit code for `--help` or a mistyped option.

Checked on every run:
- Before a unit correction is suggested, the failed test is run again with it, on that part, joint or pair of twins. For a part or a joint, it's proved that a correction is offered only if it passes that second run. For twins that's only tested, and a correction is also dropped if it would move the mirror plane. That the second run matches typing the correction into the file is only tested.
- A broken tree whose fault can't be named stops the program, and isn't passed.

Only tested, on generated robots:
- **Symmetry.** Robots are mirrored exactly and written in random axes, with the trunk's origin and center of mass off its middle, and have to pass. With one of ten kinds of difference planted, they have to fail. Other tests draw the pose in which a robot is bolted down, hands and their fingers, parts of many shapes, thin parts and limbs that are plain copies. Lettered arms have to get the verdicts of numbered ones. Limbs that mirror about the base's or the trunk's origin pass even if the trunk is to one side, with a note. If the trunk or a hand has no shapes that can be measured, or only meshes, the plane may be a guess that hides a limb, and a note then says so.
- **Twins' shapes.** Blocks and rods are cut into different pieces on each side, and one side is given a hole of a known depth. It has to pass within the tolerance, and be reported with a true figure beyond twice that. The search for such a point is also checked against points that are drawn at random, in shapes of every kind.
- **Corrections.** The printed tags are typed into the file, however it's laid out, and the finding has to be gone when the whole file is checked again.
- **Lines.** Each finding has to be at the right attribute of the part or joint that it names, and if it repeats a value from the file, that has to be on the line. An inertia is reported at its tag.
- **Skipped tests.** Five kinds of fault are hidden behind meshes, missing values, misnamed twins, a `world` and a broken tree. Each has to be reported, or a note has to say that its test wasn't run. So do a load with no mass, a part that's far from a bare frame, and a part that carries just one twin. A robot with a joint that moves has its legs tested or gets a note, whichever of its parts have collision shapes.
- **Motor loads,** against the change in the robot's potential energy.
- **Tipping,** across every edge of a footprint of boxes. An overhang of over 1 mm has to be reported, and be right to the digits printed.
- **Parts with no mass,** in trees of any joints and in any order in the file. Just the moving ones and a free base are reported.
- **Real and impossible bodies,** from the file to the verdict. A needle is `too-compact` just if it's denser than any material, in any axes, and real bars, foils, wires, tubes and dumbbells never are. A real body with an unmeasured mesh that lies within the ball is never too dense, off its shapes or too spread out, and a mesh excuses nothing that the ball would fail.
- **Quaternions.** Some or all of a robot's turns are rewritten as quaternions, and its findings, lines and notes have to stay the same. The exceptions are that only `rpy` can be over a full turn, or get a correction for degrees, which stands in for the later findings that it clears.
- **Meshes.** They're stored as text or binary, shuffled, and in random axes, origins and units. Apart from `oversized`, a box's mesh has to get the box's verdicts, as a part, a parent, a twin and a foot, and other shapes the same verdicts however they're stored. Each suggested `scale` is typed in. Hulls are checked point by point, and files are cut short and damaged. That no mesh is read from outside DIR is tested with `..`, absolute paths and links.
- **Placeholders.** Any of a faulty robot's parts are named, and the whole report has to be the one without them, less their own findings, and with their notes first.
- **Names** that aren't in UTF-8, which have to stay distinct.

The rest of reading the file, the joint checks, the load of standing and the tolerances are tested by examples. One script runs a robot of 50,000 parts, which takes two or three seconds, with or without 25,000 placeholders. Each correction for twins looks at the whole robot again, so 500 faulty pairs take about two seconds as well, and twice as many take four times as long. It also compares twins that are cut into 729 and 1,000 boxes, in about two seconds. That time grows with the product of the two counts.

Another script runs thirty meshes of 50,000 triangles, all of whose points are on their hulls. That takes one or two seconds on four cores, in meters or millimeters. Each file is read whole, so it has to fit in memory. It takes about eight if they're fifteen pairs of balls in millimeters, and every pair also differs in mass.
