# Notes

## Rules that must always hold
Their known exceptions are under "Limits" in README.md.

1. A robot is accepted only if every part except the base has exactly one parent, with no loops. A robot that is built that way is never called broken.
2. A mass or an inertia that no real object could have is always reported, mesh or not, placeholder or not. So is an inertia that's too small about any axis for the densest material, except in a placeholder. A solid part with its true mass properties is never reported, so long as any unmeasured mesh lies within its ball.
3. Limbs that mirror each other in the robot's overall coordinates pass, and limbs that don't are reported. Twins that fill the same space pass, and twins that don't are reported.
4. How a robot is written changes no verdict. That goes for its local axes, for how its twins' shapes are cut up, and for turns as angles or as quaternions. It goes for a mesh too, as text or binary, with its triangles in any order, and in any axes or unit, so long as `scale` and `<origin>` put it in the same place.
5. A unit correction or a `scale` is suggested only if typing it into the file clears the failed test.
6. A motor is reported as weak exactly when what hangs from it in the resting pose takes more than its effort limit.
7. Every finding names the line to look at, and a test that couldn't be run is never passed in silence.
8. No mesh is read from outside the folder that `--meshes` names, and none at all without it. No mesh file, however damaged, crashes the check or passes in silence.
9. Naming a placeholder never adds a finding, changes none about another part or any joint, and leaves none out without counting it in a note.

## Other rules
Reading
- A file that isn't UTF-8 is read as Latin-1, whatever it declares. UTF-16 is refused.
- Unknown tags are ignored, but one that's a single typo from a tag that the checker reads is refused, as is an unexpanded xacro macro.
- A number has to be within ±1e30, except that a limit may be larger to mean "no limit". Tags may nest 200 deep.
- A `quat_xyzw` may have any length, and its line stands wherever `rpy`'s would. It's refused beside an `rpy`, or if it isn't four numbers, or they're all zero. No unit correction applies to it.
- `<mimic>`, speeds, damping and friction are ignored, so a mimic joint rests like any other.
- A finding is at the line of the attribute that it speaks of, or of the nearest tag if that was left out. One about an inertia is at the `<inertia>` tag, and one about a whole part or joint is at its name.
- A test that's skipped gets a note, unless what stops it is an error that's reported on the same part, joint or pair of twins, such as a negative mass or a zero axis, or one that's counted in a placeholder's note.

Meshes, with `--meshes DIR`
- A `filename` is split at `/` and `\`, and an ending that has `..` for a name isn't tried. A link is followed only if it stays in DIR. One that leaves isn't a file there, and gets a line on standard error too.
- A `<mesh>` is refused if it has no `filename`, a `scale` that isn't three numbers, or an attribute that's a single typo from `scale`.
- A mesh of any format that isn't found is a `missing-mesh`. An STL file is a `bad-mesh` if it's unreadable, cut short or malformed, or has no triangles or a point beyond ±1e30. Those come before a part's other findings, once for each filename in it, at that attribute's first line.
- A binary STL file has to be just as long as its count of triangles says. A text one may have several solids, and keywords in any case. Normals aren't used, and may be `nan`.
- A missing or bad mesh counts as unmeasured, and so does a shape such as `<capsule>`.
- A mesh is flat if, once it's scaled, it's thinner than about a 50,000th of its length. So a `scale` of 0 makes it flat. If it's drawn far from its file's origin, a millionth of that distance is flat too, up to a thousandth of its length.
- For `oversized`, a mesh's offset is that of the center of its volume, and its size is its span, at the line of `scale`. That's twice the way from its center to its farthest point, so a thin cone of 3.4 m is `oversized`.
- A mesh's inertia is tried about its distinct principal axes and across its large flat faces, as a box's is about its edges.
- A finding about two twins' meshes is at their `<mesh>` tags, whether they differ in shape or in place.
- A trunk's or a hand's mesh counts as unmeasured when the mirror plane is chosen.

The tree
- If several parts have no parent, the base is the one that carries the most others, or the first in a tie.
- Duplicate and unknown names are reported before extra parents, loose parts and loops are looked for.
- A part named `world` is what the robot is bolted to. It may be any size, and the robot may be anywhere in it.

Parts and joints
- In the resting pose, each joint is at zero, or at its nearer limit if zero is out of its range.
- A part with no `<inertial>`, or one that's all zeros, is a frame of reference. It's a fault only if nothing with a mass is fixed to it, and a joint moves it or it's a free base. If it has shapes, they weigh nothing, and it gets a note, since exporters write those for mere frames.
- A base other than `world` gets a `massless-mover` warning if neither it nor any part fixed to it has a mass, one of them has shapes, and a joint that's neither fixed nor floating hangs from one of them. The warning names the first of them in the file that has shapes and the first such joint, and comes before the others of its kind.
- Density has to be between air's 1.2 kg/m³ and 25,000 kg/m³. No length may be over 5 m, and no angle over a full turn.
- A part is `too-compact` if its moments average less than those of a ball of 25,000 kg/m³, or else if its least principal moment is less than that of a spheroid of that density, whose mass is spread as far along that axis. A plate may be as flat as it likes. An `impossible-shape` doesn't stop this test.
- A center of mass may be outside the shapes by 5% of their span. The inertia may put the mass 25% farther out than they reach, and no nearer in than a 40th of their span.
- A part is compared with its shapes if either its visual or its collision shapes are all boxes, cylinders, spheres and measured meshes.
- A finding gives the figures of a part's own shapes, and never of its ball. Corrections are judged with the ball too, and the note about it comes right after the one about meshes.
- A part and its joint may be up to three times the larger part's span from its parent's shapes. If the parent has no shapes, only the limit of 5 m applies, and there's a note.

Placeholders, with `--placeholder NAME`
- A placeholder loses its `impossible-shape`, `too-dense`, `too-light`, `center-outside`, `inertia-too-large`, `inertia-too-small`, `too-compact` and `oversized` findings, and an `over-a-turn` in its own shapes or `<inertial>`. It loses no note.
- Its note is at the line of its name, and counts the findings that would have been printed, so several that one correction clears are one. These notes come before the others, in the file's order.
- If several parts have that name, each is a placeholder and gets its own note.
- Each NAME that's no part's gets one line on standard error. If the model can't be read, only that is reported.

Unit corrections
- A correction also has to break no other test of that part or joint. One for a pair of twins mustn't move the mirror plane. At most two causes are offered, the likelier first.
- A correction shows each whole tag, to be typed over the one that starts at that line. It gives the column too if the line has more than one such tag.
- Lengths, masses and angles are only taken to be in another unit if one of the numbers is at least 1.
- A measured mesh's `scale` is corrected wherever a box's size would be. The numbers that count are its scaled points' coordinates, and how far those range along each axis. A tag with no `scale` gains one right after `filename`.
- Last of all, "meters scaled as millimeters" is tried: a thousand times each `scale` of the part's measured meshes whose numbers are all between -1 and 1, exclusive.
- If one correction clears several findings on a part, a joint or a pair of twins, only the first is printed. An impossible mass or inertia always is.

Symmetry
- Positions have to match to 1 mm plus 0.5% of their distance from the middle, angles to 1°, and masses, inertias and efforts to 2%. So does the least principal moment by itself, give or take 2% of the products of inertia as they were written.
- Twins' shapes are reported if any point of one is over twice the tolerance from the other's mirror image, and pass if none is over the tolerance. That's the tolerance at their farthest point from the middle, on the side where that's nearer. The figure is over the tolerance, and some point is at least that far out, though others may be farther. They aren't compared if only one twin has an unmeasured mesh, or one has nothing else.
- The mirror plane is the upright one that fits the most twins, and passes through the base's origin, the trunk's origin or the middle of the trunk's largest shapes. In a world, the base is the part that's joined to it, and the plane may be upright for either. A world's origin doesn't count if the trunk's origin is in the middle of those shapes.
- The plane faces along an axis of the base, the trunk or those shapes, or any other way in which they mirror themselves. No way is taken to be forward, so wheels at (0.1, 0.2) and (-0.1, 0.2) pass, in the plane x = 0.
- If the trunk is only a mesh, the plane may pass through its center of mass or be turned to fit. The robot then passes, with a note that the plane is a guess.
- Limbs that mirror about an origin pass even if the trunk's shapes are to one side of it, with a note.
- A lone gripper's fingers may mirror in the robot's plane, or about the hand that they hang from. If that has no shapes that can be measured, they may pass in the plane halfway between them, with a note that it's a guess.
- If no twins are apart, and a pair is off the trunk's middle, a minus sign is taken to be missing. That pair has to have the same solids and frames, to 0.0001 m or radians, or share a hinge that points away from the trunk. Twins that slide may just be shut, and if no twins that are apart fit a plane, they may pass in one that they slide across.
- The trunk is the first part with a mass or a shape that has limbs below it, or else the heaviest part outside the limbs.
- A finding is at the right twin's line and names the left's, though either may be the wrong one.
- Below a part that's out of place, only masses and motors are compared.
- The l or r of a name such as `lleg` or `FL_hip` isn't a lone letter, and is a side wherever the part is. Twins never differ in a letter that isn't a side for one of them.
- A part is reported for having no twin only if its name says "left" or "right" in full. One with just a letter for its side gets a note, and so does one that carries one twin and not the other. A fixed part with no mass or shapes needs no twin if a twin hangs from it. Twin frames of reference outside any limb, such as a camera's eyes, aren't compared.

Motors and standing
- A motor's load is the weight that hangs from its joint, with the base held still. For a robot on legs, the load of standing is estimated too, and is only a warning.
- Gravity is 9.81 m/s² down the base's z. A joint's end stop isn't counted as holding anything.
- An effort of 0 is a motor with no strength. A joint with no effort isn't tested, and nor is a planar joint's axis or motor.
- A robot that isn't bolted down stands on its lowest collision shapes, and those within 2% of its span above them. Of the parts that float in a `world`, only the first is stood up.
- It tips over if its center of mass is over 1 mm outside the outline of the points where it touches, in any direction.
- Its legs aren't tested if the base, or a part that's fixed to it, touches the ground, and there's then a note if any of its joints isn't fixed. The joint that it floats by in a `world` isn't one of its own.
