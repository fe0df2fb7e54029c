# Notes

## Open questions
- **Which file format?** SPEC.md names none. The checker reads URDF, which ROS, Gazebo, PyBullet and MuJoCo all load.
- **What is the resting pose?** A URDF file doesn't give one. Each joint rests at zero, or at its nearer limit if zero is out of its range.

## Rules that must always hold
1. A robot is accepted only if every part except the base has exactly one parent, with no loops. A robot that is built that way is never called broken.
2. A mass or an inertia that no real object could have is always reported, and a solid part with its true mass properties never is.
3. Different local axes alone are never a fault. Limbs that mirror each other in the robot's overall coordinates pass, and limbs that don't are reported.
4. A unit correction is suggested only if typing it into the file clears the failed test.
5. A motor is reported exactly when its load in the resting pose is more than its effort limit.
6. Every finding names the line to look at, and a test that couldn't be run is never passed in silence.
