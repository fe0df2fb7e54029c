# Reviews

## 2027-01-09, at a329dab

Tried: odd numbers, line endings and names; files that are empty, cut short, doubled or nested; the program piped into itself; meshes behind links, a pipe, and meshes of 500,000 triangles or in 64 convex pieces; the gaps that README.md and NOTES.md name. 30,000 copies of the walker with wrong or extreme numbers gave no crash. Every suggested correction cleared its finding when typed in, and with two placeholders no finding was added, changed or left uncounted.

### Bugs, worst first

**1. A sound arm gets errors if its links are lettered L and R.** Yaskawa's arms call their axes S, L, U, R, B and T, and models name the links after them.

```xml
<robot name="arm">
<link name="world"/>
<joint name="l" type="continuous"><parent link="world"/><child link="link_l"/></joint>
<link name="link_l"><inertial><mass value="2"/><inertia ixx="0.01" iyy="0.01" izz="0.01" ixy="0" ixz="0" iyz="0"/></inertial></link>
<joint name="r" type="continuous"><parent link="link_l"/><child link="link_r"/></joint>
<link name="link_r"><inertial><mass value="1"/><inertia ixx="0.01" iyy="0.01" izz="0.01" ixy="0" ixz="0" iyz="0"/></inertial></link>
</robot>
```

- Right: no finding and exit code 0, as with the names `link_2` and `link_4`. This is one chain, with no left or right limb.
- Got: exit code 1, with `'link_r' hangs from 'link_l', which doesn't match 'link_l' hanging from 'world'` (`mirror-parent`) and a `mirror-mass`.
- Two such arms that mirror each other exactly, `arm_left_link_s` to `arm_left_link_t` and `arm_right_link_s` to `arm_right_link_t`, get six errors, such as `'arm_right_link_l' doesn't mirror 'arm_left_link_r'`. Rule 3 says that they pass, and with digits for the six letters they do.

**2. Twins pass although one has a large gap or notch that the other lacks.** In examples/walker.urdf, replace `right_foot`'s `<collision>` with these, which cut a notch 4 cm deep and 3 cm wide out of its toe:

```xml
<collision><origin xyz="0 0 -0.01"/><geometry><box size="0.1 0.07 0.02"/></geometry></collision>
<collision><origin xyz="-0.07 0.025 -0.01"/><geometry><box size="0.04 0.02 0.02"/></geometry></collision>
<collision><origin xyz="-0.07 -0.025 -0.01"/><geometry><box size="0.04 0.02 0.02"/></geometry></collision>
```

- Right: a `mirror-shape` error. NOTES.md says "Twins' shapes have to fill the same space, however they divide it up", and the tolerance here is under 3 mm. README.md excuses holes only in meshes.
- Got: `no faults found` and exit code 0, with no note about the shapes.
- Likewise, a left boom that's one box of 0.04 × 0.8 × 0.04 m passes against a right one that's missing all from 0.40 to 0.45 m along it, or that's just 17 slats, 1 cm thick and about 5 cm apart. A gap from 0.42 to 0.47 m is reported.

**3. A sound text STL file is an error if a normal is NaN as Windows writes it.** Take any text STL file that passes with `--meshes`, and write its normals as `facet normal -nan(ind) -nan(ind) -nan(ind)`, or with the older `-1.#IND00e+000`.

- Right: it's measured, as it is with `nan`, `-nan` or `NaN`. NOTES.md says "Normals aren't used, and may be `nan`".
- Got: `has a mesh that isn't a sound STL file` (`bad-mesh`), and exit code 1.

**4. Every finding is at line 1 if lines end with a bare carriage return.** This is rare, but XML counts those as line ends. In examples/walker.urdf, change the head's mass to 500 and each `\n` to `\r`.

- Right: `too-dense` at line 100 and `weak-motor` at line 95, by rule 6.
- Got: both at line 1, and `'head' (line 1)` in the hint.

### For the owner to decide

Each of these was seen, and could hurt a user, but is documented or could be meant.

- **A placeholder with a gram and an inertia of all zeros still exits with 1,** as does one with a mass of 0 and some inertia, or with `1e-4` for all six values. Those are common token values, and the ticket leaves out findings about a placeholder's mass and inertia. This is the open question in NOTES.md.
- **Two robots in one `world` share one mirror plane.** Two sound carts at y = 1 and y = -1 get a `mirror-place` error that wants a wheel at y = 2.89. One of them alone passes.
- **Another package's mesh can be mistaken for the robot's own.** With `--meshes bot`, `package://gripper/meshes/base.stl` is measured from `bot/meshes/base.stl`, with no note.
- **A minus sign on the wrong coordinate passes.** Wheels at (0.1, 0.11) and (-0.1, 0.11) mirror in x = 0. If the robot is bolted down, it exits with 0.
- **These faults get only a note, and exit with 0,** so a check on every commit misses them:
  - a wheel 4 cm too far out, on a chassis that's only a mesh and whose center of mass is 2 cm to that side
  - `r_whel` with twice the mass of `l_wheel`
  - a fixed battery that has a box and an `<inertial>` of all zeros
  - a shin of 166 kg for 166 g, with an unmeasured mesh and a contact ball
- **A thin tube of 50 kg passes with no note,** since its mesh's hollow is filled.
- **These sound parts exit with 1:**
  - a real shin with an unmeasured mesh and a 1 cm ball at its origin (`too-dense` and `center-outside`)
  - a disk on its end, with its center of mass at 95% of its radius (`tips-over`)
  - a lone `right_angle_bracket` (`no-twin`)
  - a lid with an effort of 0 that rests on its end stop (`weak-motor`)
- **A link that leaves `--meshes DIR` gets advice that a user can't follow.** The line on standard error says to list a folder in package.stet.
- **Twins that are cut into different convex pieces are slow to report on.** Twelve pairs of about 64 meshes each, with the right side's masses in grams, took 91 s. They took 4.5 s when both sides were cut alike.
