// Chooses the plane that twins are compared in: one for the robot, and another for a gripper's
// fingers if they need it. Landmarks propose a few planes that the trunk or the hand vouches for,
// and the whole comparison picks among them.
import ./comparison { Comparison, Side }
import ./geometry { Vector }
import ./likeness
import ./limbs { Limbs }
import ./model { Robot }
import ./planes { Plane, angle_tolerance, length_tolerance }
import ./pose { Pose }
import ./trunks { Trunk }

pub fn for_robot(robot: Robot, resting: Pose, matched: Limbs, trunk: Trunk) -> Plane {
  pairs = matched.outside_grippers()
  marks = pairs.map(
    pair => landmarks(Side.of(robot, resting, pair.left), Side.of(robot, resting, pair.right))
  )
  var tops = List<Landmarks>()
  for at, pair in pairs {
    if matched.carrier(pair.right) is none { tops.push(marks[at]) }
  }

  proposed = candidates(marks, tops, trunk)
  if proposed is [only] { return only }

  // Landmarks can't tell apart planes that are nearly the same, so the whole comparison decides.
  proposed.min_by(plane => {
    var mirrored = 0, mirrored_across = 0
    for at, pair in pairs {
      twins = Comparison {
        left: Side.of(robot, resting, pair.left),
        right: Side.of(robot, resting, pair.right),
        plane,
      }

      if not twins.is_mirrored() { continue }
      mirrored += 1
      if marks[at].fits(plane) { mirrored_across += 1 }
    }

    (-mirrored_across, -mirrored)
  }) else panic("x and y are always upright")
}

// A gripper may be off to one side of the robot, or rolled at the wrist, so its hand stands in for
// the trunk.
pub fn for_fingers(robot_plane: Plane, hand: Trunk, left: Side, right: Side) -> Plane {
  marks = landmarks(left, right)
  finger_candidates(robot_plane, marks, hand).min_by(plane => {
    (
      not Comparison { left, right, plane }.is_mirrored(),
      not plane.mirrors(marks.left, marks.right),
    )
  }) else panic("a hand has a plane")
}

// Whether nothing vouches for the plane but the limbs that it's meant to test, and a center of
// mass.
pub fn is_guessed(plane: Plane, trunk: Trunk) -> Bool {
  is_through_origin =
    trunk.origins.any(origin => { plane.distance_to(origin) <= length_tolerance / 2.0 })

  trunk.body.is_empty() and not (is_through_origin and trunk.axes().has(plane.normal))
}

// A point on each of two twins, and their joints' axes if both have one.
data Landmarks {
  left: Vector,
  right: Vector,
  axes: (Vector, Vector)?,
  is_sliding: Bool,
  has_same_solids: Bool,  // Whether they have solids, and those and their frames are the same.
}

fn landmarks(left: Side, right: Side) -> Landmarks {
  axes = if left.axis() is some(a) and right.axis() is some(b) { (a, b) } else { none }
  points = if left.center() is some(a) and right.center() is some(b) {
    // Masses that meet in the middle don't show which way is across, but their hinges may.
    if (a - b).length() > length_tolerance {
      (a, b)
    } else {
      (left.hinge_near(a), right.hinge_near(b))
    }
  } else {
    (left.frame.at, right.frame.at)
  }

  Landmarks {
    left: points.0,
    right: points.1,
    axes,
    is_sliding: left.joint.kind == :prismatic,
    has_same_solids: left.has_same_solids(right),
  }
}

fn Landmarks.is_apart(self) -> Bool { (@left - @right).length() > length_tolerance }

// Whether one twin looks like a copy of the other, with a minus sign missing in this direction. The
// sign of that is solids in one place, or wheels on one end of an axle. Sliding jaws may just be
// shut.
fn Landmarks.is_copied_along(self, normal: Vector, trunk: Trunk) -> Bool {
  is_on_axle = @axes is some((axis, _))
    and axis.cross(normal).length() <= angle_tolerance
    and @is_off_middle(axis, trunk)
  not @is_apart()
    and not @is_sliding
    and (@has_same_solids or is_on_axle)
    and @is_off_middle(normal, trunk)
}

fn Landmarks.is_off_middle(self, normal: Vector, trunk: Trunk) -> Bool {
  not Plane { through: trunk.middle, normal }.mirrors(@left, @right)
}

// Twins that are in one place say nothing about the plane, since any plane through them would do.
fn Landmarks.fits(self, plane: Plane) -> Bool {
  (@left - @right).length() > plane.tolerance(@left, @right)
    and plane.mirrors(@left, @right)
    and (if @axes is some((left, right)) {
      plane.skew(left, right) <= angle_tolerance
    } else {
      true
    })
}

// Whether the twins slide across the plane and mirror in it, which shows it even while they're
// shut.
fn Landmarks.slides_across(self, plane: Plane) -> Bool {
  (left, right) = @axes else return false
  @is_sliding
    and left.dot(plane.normal).abs() > angle_tolerance
    and plane.mirrors(@left, @right)
    and plane.skew(left, right) <= angle_tolerance
}

// Returns the upright planes that mirror some of the landmarks, with the base's own axes and origin
// first. A plane has to pass through the base's origin, or the trunk's origin or middle, or it
// could slide sideways to excuse a limb that's too far out.
fn candidates(pairs: [Landmarks], tops: [Landmarks], trunk: Trunk) -> List<Plane> {
  crossings = pairs.filter_map(pair => (pair.left - pair.right).normalize())
  usual = trunk.axes()
    .sorted_by(normal => -crossings.sum(crossing => crossing.dot(normal).abs()).round_to(6))

  // If no axis runs across the robot, the `tops` of its limbs show which way does. Parts further
  // down can't be trusted to, since one turned joint swings them anywhere. The trunk has to agree,
  // or the plane could turn to excuse a limb that's too far forward.
  measured = tops.first_items(3)
    .filter_map(pair => (pair.left - pair.right).normalize())
    .filter(normal => may_face(trunk, normal))

  normals = (usual + measured).filter(normal => trunk.is_level(normal))
  var all = List<Plane>()
  for normal in normals {
    for plane in planes_at(trunk, anchors(trunk, normal), normal) { all.push_unique(plane) }
  }

  fitting = all.filter(plane => pairs.any(pair => pair.fits(plane)))
  if not fitting.is_empty() { return fitting }

  // If nothing fits, a plane that faces another way would be a guess that might hide the fault.
  // Twins that are all in one place would pass in any plane through them.
  is_any_apart = pairs.any(pair => pair.is_apart())
  facing = if is_any_apart {
    normals[0]
  } else {
    normals.first_where(normal => pairs.any(pair => pair.is_copied_along(normal, trunk)))
      else normals[0]
  }

  // Twins that are apart and fit no plane are at fault, so shut ones may know the way better.
  all.filter(plane => {
    plane.normal.dot(facing).abs() > 0.7
      or is_any_apart and pairs.any(pair => pair.slides_across(plane))
  })
}

// Whether the trunk mirrors itself in a plane that faces this way, as far as its shapes are known.
fn may_face(trunk: Trunk, normal: Vector) -> Bool {
  trunk.body.is_empty()
    or likeness.mismatch(Plane { through: trunk.middle, normal }, trunk.body, trunk.body) is none
}

// The tolerance grows away from `through`, so that stays by the trunk however far a point is.
fn planes_at(trunk: Trunk, points: [Vector], normal: Vector) -> List<Plane> {
  points.map(at => Plane {
    through: trunk.middle + normal * (at - trunk.middle).dot(normal),
    normal,
  })
}

// A robot may be put anywhere in a world, so the world's origin doesn't count against a trunk whose
// own origin and shapes agree on where its middle is.
fn anchors(trunk: Trunk, normal: Vector) -> List<Vector> {
  is_agreed = not trunk.body.is_empty()
    and (trunk.frame.at - trunk.middle).dot(normal).abs() <= length_tolerance
  own: List<Vector> = [trunk.base.at, trunk.frame.at, trunk.middle]
  if trunk.is_placed_in_world and is_agreed { own } else { [Vector.zero()] + own }
}

// Returns the planes that a gripper's fingers may be mirrored in, the likeliest first.
fn finger_candidates(robot_plane: Plane, fingers: Landmarks, hand: Trunk) -> List<Plane> {
  across = fingers.across(hand) else return hand_planes(robot_plane, fingers, hand, hand.axes())
  if robot_plane.mirrors(hand.frame.at, hand.frame.at)
      and across.cross(robot_plane.normal).length() <= angle_tolerance {
    return [robot_plane]
  }

  axis = hand.axes().max_by(each => each.dot(across).abs()) else panic("x and y are always axes")
  hand_planes(
    robot_plane,
    fingers,
    hand,
    if may_face(hand, across) { [axis, across] } else { [axis] },
  )
}

// Returns the direction from one finger to the other, if anything shows it.
fn Landmarks.across(self, hand: Trunk) -> Vector? {
  if @is_apart() { return (@left - @right).normalize() }
  if @axes is some((slide, _)) and @is_sliding { return slide }
  hand.axes().first_where(normal => @is_copied_along(normal, hand))
}

// Fingers that mirror in the robot's own plane pass wherever their hand is. If the hand's shapes
// aren't known, the last resort is a guess, halfway between the fingers.
fn hand_planes(
  robot_plane: Plane,
  fingers: Landmarks,
  hand: Trunk,
  normals: [Vector],
) -> List<Plane> {
  vouched = normals.flat_map(normal => planes_at(hand, [hand.frame.at, hand.middle], normal))
    + [robot_plane]
  if not hand.body.is_empty() { return vouched }
  vouched + normals.map(normal => Plane { through: fingers.left.mix(fingers.right, 0.5), normal })
}
