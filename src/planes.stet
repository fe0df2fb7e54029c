// The plane that a robot's limbs are mirrored in, and how closely they have to match.
import ./geometry { Matrix, Vector }
import ./likeness
import ./quantities { point }
import ./trunks { Trunk }

// `normal` has a length of 1.
pub data Plane { through: Vector, normal: Vector }

pub const length_tolerance = 0.001
pub const angle_tolerance = 0.0175  // One degree.

// Angles are often rounded, as in 3.14, which moves a far part more than a near one.
const drift_per_meter = 0.005

pub fn Plane.reflect_direction(self, direction: Vector) -> Vector {
  direction - @normal * (2.0 * direction.dot(@normal))
}

pub fn Plane.reflect(self, point: Vector) -> Vector {
  @through + @reflect_direction(point - @through)
}

pub fn Plane.distance_to(self, point: Vector) -> F64 { (point - @through).dot(@normal).abs() }

pub fn Plane.reflection(self) -> Matrix {
  axes = Matrix.identity()
  Matrix {
    x: @reflect_direction(axes.x),
    y: @reflect_direction(axes.y),
    z: @reflect_direction(axes.z),
  }
}

// Returns how far apart two points that should be mirror images may be.
pub fn Plane.tolerance(self, left: Vector, right: Vector) -> F64 {
  tolerance_at(min((left - @through).length(), (right - @through).length()))
}

// Returns the tolerance at that distance from a plane's `through`.
pub fn tolerance_at(distance: F64) -> F64 { length_tolerance + drift_per_meter * distance }

pub fn Plane.mirrors(self, left: Vector, right: Vector) -> Bool {
  (@reflect(left) - right).length() <= @tolerance(left, right)
}

// Returns the angle between one axis and the mirror image of another, whichever way each points.
pub fn Plane.skew(self, left: Vector, right: Vector) -> F64 {
  mirrored = @reflect_direction(left)
  mirrored.cross(right).length().atan2(mirrored.dot(right).abs())
}

pub fn Plane.description(self) -> Text {
  axis = @normal.dominant_axis()
  if @normal.component(axis).abs() < 0.999999 {
    return "through {point(@through)} that faces {point(@normal)}"
  }

  "{["x", "y", "z"][axis]} = {@through.component(axis).round_to(4)}"
}

// A point on each of two twins, and their joints' axes if both have one.
pub data Landmarks {
  left: Vector,
  right: Vector,
  axes: (Vector, Vector)?,
  is_sliding: Bool,
  has_same_solids: Bool,  // Whether they have solids, and those and their frames are the same.
}

fn Landmarks.is_apart(self) -> Bool { (@left - @right).length() > length_tolerance }

// Whether one twin looks like a copy of the other, with a minus sign missing in this direction. The
// sign of that is solids in one place, or wheels on one end of an axle. Sliding jaws may just be
// shut.
fn Landmarks.is_copied_along(self, normal: Vector, trunk: Trunk) -> Bool {
  is_on_axle = @axes is some((axis, _))
    and axis.cross(normal).length() <= angle_tolerance
    and @is_off_middle(axis, trunk)
  not @is_apart()
    and not @is_sliding
    and (@has_same_solids or is_on_axle)
    and @is_off_middle(normal, trunk)
}

fn Landmarks.is_off_middle(self, normal: Vector, trunk: Trunk) -> Bool {
  not Plane { through: trunk.middle, normal }.mirrors(@left, @right)
}

// Twins that are in one place say nothing about the plane, since any plane through them would do.
pub fn Plane.fits(self, pair: Landmarks) -> Bool {
  (pair.left - pair.right).length() > @tolerance(pair.left, pair.right)
    and @mirrors(pair.left, pair.right)
    and (if pair.axes is some((left, right)) {
      @skew(left, right) <= angle_tolerance
    } else {
      true
    })
}

// Whether the twins slide across the plane and mirror in it, which shows it even while they're
// shut.
fn Plane.is_slid_across(self, pair: Landmarks) -> Bool {
  (left, right) = pair.axes else return false
  pair.is_sliding
    and left.dot(@normal).abs() > angle_tolerance
    and @mirrors(pair.left, pair.right)
    and @skew(left, right) <= angle_tolerance
}

// Returns the upright planes that mirror some of the landmarks, with the base's own axes and origin
// first. A plane has to pass through the base's origin, or the trunk's origin or middle, or it
// could slide sideways to excuse a limb that's too far out.
pub fn candidates(pairs: [Landmarks], tops: [Landmarks], trunk: Trunk) -> List<Plane> {
  crossings = pairs.filter_map(pair => (pair.left - pair.right).normalize())
  usual = trunk.axes()
    .sorted_by(normal => -crossings.sum(crossing => crossing.dot(normal).abs()).round_to(6))

  // If no axis runs across the robot, the `tops` of its limbs show which way does. Parts further
  // down can't be trusted to, since one turned joint swings them anywhere. The trunk has to agree,
  // or the plane could turn to excuse a limb that's too far forward.
  measured = tops.first_items(3)
    .filter_map(pair => (pair.left - pair.right).normalize())
    .filter(normal => may_face(trunk, normal))

  normals = (usual + measured).filter(normal => trunk.is_level(normal))
  var all = List<Plane>()
  for normal in normals {
    for plane in planes_at(trunk, anchors(trunk, normal), normal) { all.push_unique(plane) }
  }

  fitting = all.filter(plane => pairs.any(pair => plane.fits(pair)))
  if not fitting.is_empty() { return fitting }

  // If nothing fits, a plane that faces another way would be a guess that might hide the fault.
  // Twins that are all in one place would pass in any plane through them.
  is_any_apart = pairs.any(pair => pair.is_apart())
  facing = if is_any_apart {
    normals[0]
  } else {
    normals.first_where(normal => pairs.any(pair => pair.is_copied_along(normal, trunk)))
      else normals[0]
  }

  // Twins that are apart and fit no plane are at fault, so shut ones may know the way better.
  all.filter(plane => {
    plane.normal.dot(facing).abs() > 0.7
      or is_any_apart and pairs.any(pair => plane.is_slid_across(pair))
  })
}

// Whether the trunk mirrors itself in a plane that faces this way, as far as its shapes are known.
fn may_face(trunk: Trunk, normal: Vector) -> Bool {
  trunk.body.is_empty()
    or likeness.mismatch(Plane { through: trunk.middle, normal }, trunk.body, trunk.body) is none
}

// The tolerance grows away from `through`, so that stays by the trunk however far a point is.
fn planes_at(trunk: Trunk, points: [Vector], normal: Vector) -> List<Plane> {
  points.map(at => Plane {
    through: trunk.middle + normal * (at - trunk.middle).dot(normal),
    normal,
  })
}

// A robot may be put anywhere in a world, so the world's origin doesn't count against a trunk whose
// own origin and shapes agree on where its middle is.
fn anchors(trunk: Trunk, normal: Vector) -> List<Vector> {
  is_agreed = not trunk.body.is_empty()
    and (trunk.frame.at - trunk.middle).dot(normal).abs() <= length_tolerance
  own: List<Vector> = [trunk.base.at, trunk.frame.at, trunk.middle]
  if trunk.is_placed_in_world and is_agreed { own } else { [Vector.zero()] + own }
}

// Whether nothing vouches for the plane but the limbs that it's meant to test, and a center of
// mass.
pub fn Plane.is_guessed(self, trunk: Trunk) -> Bool {
  is_through_origin =
    trunk.origins.any(origin => { @distance_to(origin) <= length_tolerance / 2.0 })

  trunk.body.is_empty() and not (is_through_origin and trunk.axes().has(@normal))
}

// Returns the planes that a gripper's fingers may be mirrored in, the likeliest first. A gripper
// may be off to one side of the robot, or rolled at the wrist, so its hand stands in for the trunk.
pub fn Plane.for_fingers(self, fingers: Landmarks, hand: Trunk) -> List<Plane> {
  across = fingers.across(hand) else return @with_hand_planes(fingers, hand, hand.axes())
  if @mirrors(hand.frame.at, hand.frame.at) and across.cross(@normal).length() <= angle_tolerance {
    return [self]
  }

  axis = hand.axes().max_by(each => each.dot(across).abs()) else panic("x and y are always axes")
  @with_hand_planes(fingers, hand, if may_face(hand, across) { [axis, across] } else { [axis] })
}

// Returns the direction from one finger to the other, if anything shows it.
fn Landmarks.across(self, hand: Trunk) -> Vector? {
  if @is_apart() { return (@left - @right).normalize() }
  if @axes is some((slide, _)) and @is_sliding { return slide }
  hand.axes().first_where(normal => @is_copied_along(normal, hand))
}

// Fingers that mirror in the robot's own plane pass wherever their hand is. If the hand's shapes
// aren't known, the last resort is a guess, halfway between the fingers.
fn Plane.with_hand_planes(self, fingers: Landmarks, hand: Trunk, normals: [Vector]) -> List<Plane> {
  vouched =
    normals.flat_map(normal => planes_at(hand, [hand.frame.at, hand.middle], normal)) + [self]
  if not hand.body.is_empty() { return vouched }
  vouched + normals.map(normal => Plane { through: fingers.left.mix(fingers.right, 0.5), normal })
}
