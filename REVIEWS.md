# Reviews

## 2027-01-09, at a329dab

Tried: odd numbers, line endings and names; files that are empty, cut short, doubled or nested; the program piped into itself; meshes behind links, a pipe, and meshes of 500,000 triangles or in 64 convex pieces; the gaps that README.md and NOTES.md name. 30,000 copies of the walker with wrong or extreme numbers gave no crash. Every suggested correction cleared its finding when typed in, and with two placeholders no finding was added, changed or left uncounted.

### Bugs, worst first

**1. A sound arm gets errors if its links are lettered L and R.** Yaskawa's arms call their axes S, L, U, R, B and T, and models name the links after them.

```xml
<robot name="arm">
<link name="world"/>
<joint name="l" type="continuous"><parent link="world"/><child link="link_l"/></joint>
<link name="link_l"><inertial><mass value="2"/><inertia ixx="0.01" iyy="0.01" izz="0.01" ixy="0" ixz="0" iyz="0"/></inertial></link>
<joint name="r" type="continuous"><parent link="link_l"/><child link="link_r"/></joint>
<link name="link_r"><inertial><mass value="1"/><inertia ixx="0.01" iyy="0.01" izz="0.01" ixy="0" ixz="0" iyz="0"/></inertial></link>
</robot>
```

- Right: no finding and exit code 0, as with the names `link_2` and `link_4`. This is one chain, with no left or right limb.
- Got: exit code 1, with `'link_r' hangs from 'link_l', which doesn't match 'link_l' hanging from 'world'` (`mirror-parent`) and a `mirror-mass`.
- Two such arms that mirror each other exactly, `arm_left_link_s` to `arm_left_link_t` and `arm_right_link_s` to `arm_right_link_t`, get six errors, such as `'arm_right_link_l' doesn't mirror 'arm_left_link_r'`. Rule 3 says that they pass, and with digits for the six letters they do.

**2. Twins pass although one has a large gap or notch that the other lacks.** In examples/walker.urdf, replace `right_foot`'s `<collision>` with these, which cut a notch 4 cm deep and 3 cm wide out of its toe:

```xml
<collision><origin xyz="0 0 -0.01"/><geometry><box size="0.1 0.07 0.02"/></geometry></collision>
<collision><origin xyz="-0.07 0.025 -0.01"/><geometry><box size="0.04 0.02 0.02"/></geometry></collision>
<collision><origin xyz="-0.07 -0.025 -0.01"/><geometry><box size="0.04 0.02 0.02"/></geometry></collision>
```

- Right: a `mirror-shape` error. NOTES.md says "Twins' shapes have to fill the same space, however they divide it up", and the tolerance here is under 3 mm. README.md excuses holes only in meshes.
- Got: `no faults found` and exit code 0, with no note about the shapes.
- Likewise, a left boom that's one box of 0.04 × 0.8 × 0.04 m passes against a right one that's missing all from 0.40 to 0.45 m along it, or that's just 17 slats, 1 cm thick and about 5 cm apart. A gap from 0.42 to 0.47 m is reported.

**3. A sound text STL file is an error if a normal is NaN as Windows writes it.** Take any text STL file that passes with `--meshes`, and write its normals as `facet normal -nan(ind) -nan(ind) -nan(ind)`, or with the older `-1.#IND00e+000`.

- Right: it's measured, as it is with `nan`, `-nan` or `NaN`. NOTES.md says "Normals aren't used, and may be `nan`".
- Got: `has a mesh that isn't a sound STL file` (`bad-mesh`), and exit code 1.

**4. Every finding is at line 1 if lines end with a bare carriage return.** This is rare, but XML counts those as line ends. In examples/walker.urdf, change the head's mass to 500 and each `\n` to `\r`.

- Right: `too-dense` at line 100 and `weak-motor` at line 95, by rule 6.
- Got: both at line 1, and `'head' (line 1)` in the hint.

### For the owner to decide

Each of these was seen, and could hurt a user, but is documented or could be meant.

- **A placeholder with a gram and an inertia of all zeros still exits with 1,** as does one with a mass of 0 and some inertia, or with `1e-4` for all six values. Those are common token values, and the ticket leaves out findings about a placeholder's mass and inertia. This is the open question in NOTES.md.
- **Two robots in one `world` share one mirror plane.** Two sound carts at y = 1 and y = -1 get a `mirror-place` error that wants a wheel at y = 2.89. One of them alone passes.
- **Another package's mesh can be mistaken for the robot's own.** With `--meshes bot`, `package://gripper/meshes/base.stl` is measured from `bot/meshes/base.stl`, with no note.
- **A minus sign on the wrong coordinate passes.** Wheels at (0.1, 0.11) and (-0.1, 0.11) mirror in x = 0. If the robot is bolted down, it exits with 0.
- **These faults get only a note, and exit with 0,** so a check on every commit misses them:
  - a wheel 4 cm too far out, on a chassis that's only a mesh and whose center of mass is 2 cm to that side
  - `r_whel` with twice the mass of `l_wheel`
  - a fixed battery that has a box and an `<inertial>` of all zeros
  - a shin of 166 kg for 166 g, with an unmeasured mesh and a contact ball
- **A thin tube of 50 kg passes with no note,** since its mesh's hollow is filled.
- **These sound parts exit with 1:**
  - a real shin with an unmeasured mesh and a 1 cm ball at its origin (`too-dense` and `center-outside`)
  - a disk on its end, with its center of mass at 95% of its radius (`tips-over`)
  - a lone `right_angle_bracket` (`no-twin`)
  - a lid with an effort of 0 that rests on its end stop (`weak-motor`)
- **A link that leaves `--meshes DIR` gets advice that a user can't follow.** The line on standard error says to list a folder in package.stet.
- **Twins that are cut into different convex pieces are slow to report on.** Twelve pairs of about 64 meshes each, with the right side's masses in grams, took 91 s. They took 4.5 s when both sides were cut alike.

## 2027-01-09, at de369c9

The code is as it was at the review above, so its four bugs still stand. This one looked elsewhere.

Tried: inertias that are wrong about one axis; standing at the edge of tipping, on each side; legs with no collision shapes; robots and grippers that are mounted off center; names that differ only in punctuation or case; signed zeros and the largest limits; odd command lines; parts of up to 3,000 boxes (8 s at worst). 8,000 random robots that mix meshes with other shapes, some of zero, negative or extreme size, gave no crash, hang or printed NaN. All of 300 `mirror-inertia` hints passed when typed in.

### Bugs, worst first

**1. An impossible inertia passes if only its least moment is wrong.** In examples/walker.urdf, change both legs' `izz="0.00025"` to `izz="0.00000025"`.

- Right: a finding at each `<inertia>`. Rule 2 says that an inertia "that no real object could have is always reported". Each leg's 0.6 kg would have to be a needle 2 mm thick, at 700,000 kg/m³ or more, and the limit is 25,000. A moment this small is just what makes a simulated joint fly apart.
- Got: `no faults found` and exit code 0, with no note about it. `izz="2.5e-13"` passes too.
- One slip is enough: the head passes with `ixx="0.0008333e-6"`. It gets `too-compact` if all three moments are written so.

**2. Legs go untested with no note if they have no collision shapes.**

```xml
<robot name="hopper">
<link name="body"><inertial><mass value="5"/><inertia ixx="0.03" iyy="0.03" izz="0.03" ixy="0" ixz="0" iyz="0"/></inertial>
<collision><geometry><box size="0.2 0.2 0.2"/></geometry></collision></link>
<joint name="hip" type="continuous"><parent link="body"/><child link="leg"/><origin xyz="0.15 0 0"/><axis xyz="0 1 0"/><limit effort="1"/></joint>
<link name="leg"><inertial><origin xyz="-0.15 0 -0.2"/><mass value="0.1"/><inertia ixx="4e-5" iyy="4e-5" izz="4e-5" ixy="0" ixz="0" iyz="0"/></inertial>
<visual><origin xyz="-0.15 0 -0.2"/><geometry><box size="0.05 0.05 0.05"/></geometry></visual></link>
</robot>
```

- Right: a note that the body is on the ground, so that no legs were tested. Rule 6 says that "a test that couldn't be run is never passed in silence". With `collision` for `visual`, the hip gets a `weak-leg` warning.
- Got: `no faults found` and exit code 0, with no word about standing or legs. A quadruped whose four hips are four times too weak passes in the same way.

**3. A robot that tips forward passes, though it's reported if it leans as far backward.**

```xml
<robot name="cart"><link name="cart">
<inertial><origin xyz="0.305 0 0.3"/><mass value="10"/><inertia ixx="0.5" iyy="0.5" izz="0.5" ixy="0" ixz="0" iyz="0"/></inertial>
<collision><geometry><box size="0.6 1 0.1"/></geometry></collision>
<collision><origin xyz="0 0 0.3"/><geometry><box size="1 0.3 0.3"/></geometry></collision>
</link></robot>
```

- Right: `tips-over`, by 0.005 m, as with `-0.305`. The shapes are the same at both ends.
- Got: `no faults found` and exit code 0. With `0.306` it's reported, but "overhangs by 0.001967 m" when that's 0.006. What's missed grows with the robot: 2 mm on a base of 0.3 m, and 8 mm on one of 2 m.

**4. A real part with its true inertia gets a warning that gives the wrong size.** This is a 2 kg cube of 8 cm, with a 1 g antenna that's a meter long:

```xml
<robot name="r"><link name="radio">
<inertial><origin xyz="0 0 0.00027"/><mass value="2.001"/><inertia ixx="0.002508" iyy="0.002508" izz="0.002133" ixy="0" ixz="0" iyz="0"/></inertial>
<collision><geometry><box size="0.08 0.08 0.08"/></geometry></collision>
<collision><origin xyz="0 0 0.54"/><geometry><box size="0.001 0.001 1"/></geometry></collision>
</link></robot>
```

- Right: no finding, by rule 2. The part is 1.08 m across, and NOTES.md lets its mass be as near in as a 40th of that, or 0.027 m.
- Got: exit code 1, with `'radio' is 1.54 m across, but turns as if its mass were only 0.0354 m from its center` (`inertia-too-small`). Small shapes inside the block make it worse: with eight, a like part of 1.1 m was called 2.062 m across.

**5. Exact twins get `no-twin` if two parts on one side differ only in punctuation or case.** Thrusters and faces are often named for `+x` and `-x`. In examples/walker.urdf, rename the legs `left_+x` and `right_+x`, and the feet `left_-x` and `right_-x`.

- Right: no finding, by rule 3. The four names are distinct, and each has its twin.
- Got: exit code 1, with `'left_-x' has no twin on the other side`, the same for `'right_-x'`, and the hint that "twins have the same name, apart from left and right". The endings `_a` and `_A` do the same.

**6. A limb with no twin passes if its name is run together.** In examples/walker.urdf, rename `head` to `leftarm` or `LEFTARM`.

- Right: `no-twin` and exit code 1, as with `left_arm` or `LeftArm`. The name says "left" in full, and NOTES.md lets off only a name "with just a letter for its side".
- Got: a note that it `couldn't be compared`, and exit code 0.

**7. Two kinds of sound file are refused, with exit code 2.** Both are rare.

- In examples/walker.urdf, give the neck `upper="1.79769313486232E+308"`, which is how .NET Framework prints the largest double. NOTES.md says that "a limit may be larger to mean 'no limit'", and `1.7976931348623157e+308` is taken so. Got: `should be a number`, as for `inf`.
- Put `<!DOCTYPE robot [ <!ENTITY m "3"> ]>` before its `<robot>`. That's well-formed XML, and the entity isn't used. Got: `expected an XML tag, such as <robot>`.

### For the owner to decide

Each of these was seen, and could hurt a user, but is documented or could be meant.

- **A sound robot fails if it's bolted off center on a table.** Fix the walker to a `table` with a box, 0.2 m to one side or turned by 0.5 radians, and the table to `world`. The table is taken for the trunk, so the legs get `mirror-place`.
- **A gripper is known only by its names.** On a hand that's off the base's middle, `left_finger` and `right_finger` pass, but `left_pad` and `right_pad` get `mirror-place`. The other way round, `left_claw` and `right_claw` pass when both are on the left of a chassis whose wheels mirror in y = 0.
- **A wrong collision shape passes if the visual one is right,** with no note. Give the walker's head a visual box of 0.1 m, and its collision box may be 0.1 mm, or 45 cm too high. A simulator uses only the collision box.
- **The load of standing ignores where the center of mass is.** Move the center of the walker's torso 5 cm forward, and each ankle has to hold about 0.8 N·m. Both pass with an effort of 0.05.
- **A rounded turn overloads a joint with an effort of 0.** A level turntable passes with no `rpy`. With `rpy="3.14159 0 0"` and its axis reversed, it gets a `weak-motor` error for 0.0000026 N·m.
