# Impossible Robot Parts

`robot-check` finds the mistakes in a robot's URDF model that make it topple or fly apart in a simulator. It looks for masses and inertias that no real part could have, joints that don't form a tree, left and right limbs that don't mirror each other, and motors that can't hold their loads. Each finding names the line to look at. If a value seems to be in the wrong unit, it also shows the corrected tag.

## Checking a model
Build the program once, from the top of this project:

```
stet build -o tmp/robot-check
```

Then give it a model. This one is a sound robot with two legs:

```
$ tmp/robot-check examples/walker.urdf
examples/walker.urdf:2: note: left and right were compared in the plane y = 0
walker (6 parts, 5 joints): no faults found
```

This is the same robot with four mistakes in it:

```
$ tmp/robot-check examples/wobbler.urdf
examples/wobbler.urdf:6: warning: 'torso' is lighter than air: 3 kg in 6000000 m³ is 5e-7 kg/m³ [too-light]
  possible cause: millimeters entered as meters. The test passes with
    line 11: <box size="0.12 0.2 0.25"/>
examples/wobbler.urdf:44: error: 'left_foot' has principal moments of 0.00008833, 0.0004083 and 0.003333 kg·m², but none can be more than the other two together [impossible-inertia]
  hint: look for a slipped decimal point in one of them
examples/wobbler.urdf:58: error: 'right_leg' doesn't mirror 'left_leg' (line 20): from rest, its joint moves -1.5 to 0.5, not -0.5 to 1.5 [mirror-range]
  hint: it moves the opposite way, so reverse either its axis or its limits
examples/wobbler.urdf:82: error: 'right_foot' doesn't mirror 'left_foot' (line 44): its inertia differs by 89% [mirror-inertia]
examples/wobbler.urdf:95: error: joint 'neck' can't hold up its load of 0.5 kg: that takes 0.1962 N·m, and its effort limit is 0.1 [weak-motor]
  hint: the heaviest part that it carries is 'head' (line 97), at 0.5 kg
examples/wobbler.urdf:2: note: left and right were compared in the plane y = 0
examples/wobbler.urdf:3: note: 'torso' touches the ground itself, so no legs were tested for carrying it
wobbler (6 parts, 5 joints): 4 errors, 1 warning
```

An `error` is something impossible, a limb that doesn't mirror its twin, or a motor that gives way. A `warning` could be right, but is much likelier to be a mistake. Both are findings. A `note` isn't a finding: it says what was assumed, or what couldn't be tested.

The program exits with 0 if there are no findings, and with 1 if there are any. It exits with 2 if the model couldn't be read, if `--meshes` names no folder, or if `--placeholder` names no part. Give `-` as the file to read standard input, such as xacro's output.

### Measuring meshes
By default no mesh is opened, and only boxes, cylinders and spheres are measured. To measure meshes too, name their folder with `--meshes DIR`. This crate's mesh was saved in millimeters:

```
$ tmp/robot-check --meshes examples/meshes examples/crate.urdf
examples/crate.urdf:6: warning: 'crate' is lighter than air: 2 kg in 6000000 m³ is 3.333e-7 kg/m³ [too-light]
  possible cause: millimeters entered as meters. The test passes with
    line 10: <mesh filename="package://crate/meshes/crate.stl" scale="0.001 0.001 0.001"/>
examples/crate.urdf:2: note: no parts are named as left and right twins, so symmetry wasn't tested
crate (1 part, 0 joints): 0 errors, 1 warning
```

Each `filename` is looked for in DIR by its longest ending, so `package://bot/meshes/leg.stl` may be `bot/meshes/leg.stl`, `meshes/leg.stl` or `leg.stl`. An STL file, in text or binary, is measured as the convex hull of its points and then tested as a box is. Other formats and flat meshes stay unmeasured, and a note names their parts.

A part with an unmeasured mesh often has only a few small solids beside it, where it touches the ground. So that mesh is allowed to fill the part's *ball*, which is the smallest sphere about its origin that holds its boxes, cylinders, spheres and measured meshes. The part is too dense, has its center of mass outside its shapes or has too much inertia only if that's so both for those solids and for the ball. The same goes for a joint that's far outside its shapes. A note names the parts that needed their ball.

### Accepting token values
Sensors and casters are often given token values, such as a gram in a 1 mm box. `--placeholder NAME` leaves out the findings about that part's own mass, center of mass, inertia and shapes, so they don't count in the summary or the exit code. Give it once for each such part, with the part's exact name. A note says how many findings were left out:

```
$ tmp/robot-check --placeholder imu examples/cart.urdf
examples/cart.urdf:19: note: findings left out for the placeholder 'imu': 2
examples/cart.urdf:2: note: no parts are named as left and right twins, so symmetry wasn't tested
cart (2 parts, 1 joint): no faults found
```

A placeholder keeps its weight and its place, so the findings about the tree, its mesh files, its joints, its twin, motors and standing all stay. It still needs a mass if it moves or is a free base. `impossible-mass` and `impossible-inertia` stay too, since even a token mass has to be above zero, and a token inertia has to be one that some body could have.

## What it checks
- **The tree.** It reports duplicate or unknown names, parts with two parents or none, and loops.
- **Parts.** It reports a mass, an inertia or a size that nothing could have, and a density, a center of mass or an inertia that doesn't fit the part's shapes. A part needs a mass if it moves, and so does a free base that has shapes and is pushed on by a joint.
- **Meshes.** With `--meshes`, it reports one that's missing or isn't a sound STL file.
- **Joints.** It reports a zero axis, reversed or huge limits, angles in degrees, and a part that floats far from its parent.
- **Symmetry.** It reports a limb with no twin, and twins that differ in parent, position, axis, range, motor, mass, inertia or shape.
- **Motors.** It reports a joint whose `effort` can't hold up what hangs from it.
- **Standing.** It reports a robot that tips over, and a leg that can't carry its share. Both tests are skipped, with a note, if the robot is fixed to a part named `world`.

The units that it tries are millimeters, centimeters, inches, grams, degrees and CAD programs' units of inertia. A turn may be written as `rpy` or as `quat_xyzw`. NOTES.md has the tolerances and the finer rules.

Twins are found by name, as in `left_arm`, `LHipYaw`, `leg_l1` or `FL_hip`. A part whose name gives no side isn't compared with any other, though it gets a note if it's in a limb. A full "left" or "right" is always a side.

An arm's links may be lettered after its axes, as in `link_s`, `link_l`, `link_u` and `link_r`. So a lone l or r isn't a side if swapping just that letter names a part above or below this one in its own chain. Such parts may still be twinned by another word, as `arm_left_link_l` and `arm_right_link_l` are. If they aren't, a note says that they couldn't be compared.

## What's proved, and what's only tested
The proofs start from the robot as it was read from the file, and cover every run that doesn't crash. Reading the file is only tested, and so is that no run crashes.

These are proved:
- **The tree.** There's a finding about the tree exactly when it's broken: two parts or two joints share a name, a joint names no part, or the parts aren't one base with exactly one parent for each of the others and no loops. Which fault is named, and at which line, is only tested.
- **Mass.** Every mass that isn't above zero is reported, at the line that it was read from. The one exception is a part whose mass and inertia are all zeros, which is taken for a frame of reference even if it has shapes.
- **Inertia.** If the mass is above zero, the inertia is reported unless its principal moments are all positive and none is more than the other two together, give or take a part in a billion and 1e-50 kg·m². Working out those moments is only tested.
- **No false alarm about those two.** There's no `impossible-mass` or `impossible-inertia` finding if every `<inertial>` has a positive mass and such moments, with no such leeway, and no moment is below 1e-30 kg·m² or a ten-billionth of the greatest.
- **Lost meshes.** If any part's mesh was found to be missing or bad, the report has a `missing-mesh` or `bad-mesh` error. Finding that out, and that each one is named at its line, is only tested.
- **Placeholders.** Naming them adds no finding and changes none. Only findings about a placeholder's own values are left out, and all of the rules above still hold. Each placeholder gets a note, and every finding that's left out is counted for one of those notes. If a name isn't that of a part, there's no report, and the exit code is 2. That the names are those on the command line is only tested.
- **Findings with one cause.** Several findings that one correction clears may be printed as one, but that never leaves a faulty part or joint with none.
- **Printing.** Every finding and every note gets a printed line. The words and numbers on those lines, their order, and that nothing else is printed are only tested.
- **The exit code.** A model that's checked exits with 0 if it has no findings, and with 1 if it has any. One that can't be read as URDF exits with 2. The proofs don't cover the exit code for `--help` or a mistyped option.

These are checked on every run:
- Before a unit correction is suggested, the failed test is run again with it. For a part or a joint, it's proved that a correction is offered only if it passes that second run. For twins that's only tested. It's also only tested that the second run matches typing the correction into the file.
- A broken tree whose fault can't be named stops the program, and is never passed.

Everything else is only tested, mostly on generated robots. Apart from the limits below, you can rely on this:
- Real parts with their true mass properties pass, and a part that's denser than any material is reported.
- Limbs that mirror each other pass, and limbs that don't are reported.
- A motor's load and a robot's overhang agree with separate calculations.
- A robot gets the same verdicts whatever its local axes are, however its turns are written, and however its meshes are stored.
- Typing in a suggested correction clears its finding.
- A finding names the line that it speaks of, and a test that couldn't be run gets a note.
- No mesh is read from outside the folder that you name, and a damaged one is reported.

The joint checks, the load of standing and the tolerances are tested mainly by examples.

## Limits
### Parts and meshes
- A real block with a long, thin antenna may get `inertia-too-small`, since its span is overstated.
- A wrong collision shape may pass if the visual one is right.
- A mesh's hollows count as filled. So a tube or a bracket that's too heavy for its own material may pass, and a very light frame may be called lighter than air. Twins that differ only in a hole or a dent in their meshes aren't told apart by their shapes.
- A real part whose unmeasured mesh reaches beyond its ball may be reported, as when its only solid is a small one at its origin. A wrong value that would fit the ball gets only the note.

### Symmetry
- A sound robot gets `mirror-place` if it's bolted off center on a table. So do two robots in one world, and fingers named `left_pad` and `right_pad` on an off-center hand.
- Names that differ only in punctuation, such as `left_+x` and `left_-x`, get `no-twin`. A lone `leftarm` gets only a note.
- An `r_leg` that's hung from `l_leg` by mistake is taken for a link of a lettered arm, and gets only a note. A `link_l` and a `link_r` on different branches are taken for twins.
- If the trunk is to one side of the limbs, or if the trunk or a hand has no boxes, cylinders or spheres to show its middle, the mirror plane may hide a limb that's out of place. A note then says so.

### Motors and standing
- The load of standing ignores where the center of mass is, and shares the weight equally among the feet.
- A rounded turn, such as 3.14159, may overload a joint whose effort is 0.
- A cylinder that stands on its end touches the ground at eight points of its rim. So a center of mass in the outer 8% of its radius may be told that it tips over.
- Any other shape touches at each point that would be lowest if it rocked by 3° or 4°, and an overhang is measured from there. For a wheel or a sphere, that takes about 5% of its radius off the overhang.

### Files
- A text STL file with `-nan(ind)` normals is a `bad-mesh`.
- Another package's mesh may be taken for the robot's own, if their filenames end alike.
- A DOCTYPE with an internal subset is refused, and so is a limit past the largest double, which is about 1.8e308.
- If a file's lines end with bare carriage returns, every finding is at line 1.

### Time and memory
- A robot of 50,000 parts takes two or three seconds.
- Each correction for twins looks at the whole robot again. So 500 faulty pairs take about two seconds, and twice as many take four times as long.
- Twins that are cut into 729 and 1,000 boxes take about two seconds, and that time grows with the product of the two counts.
- Thirty meshes of 50,000 triangles take one or two seconds on four cores. They can take about eight if they're twins in millimeters and every pair also differs in mass. Each mesh file is read whole, so it has to fit in memory.
