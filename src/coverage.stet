// Searches all through a solid for a point that's far from some others. The space around the solid
// is cut into convex pieces. A piece is done with once all its corners are near one of the others,
// since the points between them then are too.
import ./geometry { Vector }
import ./model { Solid }
import ./polytopes { Polytope, Wall }
import ./solids

// A point that's out by less than this many margins may be missed.
const leeway = 1.01

// What's outside one of the others is cut off some way short of the margin, since a few flat cuts
// then do for a curved surface. Where that leaves a doubt, the `slack` is taken in. These are
// shares of the margin.
const first_slack = 0.75
const last_slack = 0.005  // With no more than this, a piece that's clear is beyond the margin.

// `others` numbers those that the piece isn't yet known to be clear of.
data Piece { space: Polytope, others: List<Size>, slack: F64 }

type Search { solid: read Solid, others: [Solid], margin: F64, waiting: List<Piece> }

// Returns a point of the solid that's over `margin` from all the others. It finds one if any is out
// by a hundredth more than that. The time that it takes grows as the margin shrinks.
pub fn bare_point(solid: Solid, others: [Solid], margin: F64) -> Vector? {
  require margin > 0.0

  // Such a solid has no points, and is reported for its size.
  if solids.dimensions(solid).any(size => size.meters < 0.0) { return none }

  var search = Search { solid, others, margin, waiting: [] }
  space = Polytope.around(solid.frame.linear, direction => solids.farthest_point(solid, direction))
  search.start(space, first_slack)
  while search.waiting.pop() is some(piece) {
    if search.examine(piece) is some(point) { return point }
  }

  none
}

fn Search.start(edit self, take space: Polytope, slack: F64) {
  @waiting.push(Piece { space, others: List.filled_by(@others.size, number => number), slack })
}

// Returns how far a point has to be from one of the others to be cut off from it.
fn Search.clearance(self, slack: F64) -> F64 { @margin * (leeway - slack) }

fn Search.examine(edit self, piece: Piece) -> Vector? {
  middle = try piece.space.middle()
  near = piece.others.filter_map(number => {
    offset = solids.offset_from(@others[number], middle) else return (number, 0.0)
    wall = wall_before(middle, offset, @clearance(piece.slack))
    if piece.space.corners.all(corner => wall.height(corner.at) > 0.0) { return none }
    (number, offset.length())
  })

  (nearest, _) = near.min_by(each => each.1) else return @examine_clear(piece, middle)
  rest = near.map(each => each.0).filter(number => number != nearest)
  @peel(Piece { ..piece, others: rest }, @others[nearest])
  none
}

// Cuts the piece down until it's all near `other`. What's cut off is either clear of that one, and
// is left for the rest, or else is outside the solid.
fn Search.peel(edit self, piece: Piece, other: Solid) {
  var space = piece.space, settled = 0
  clearance = @clearance(piece.slack)
  while space.corners.get(settled)?.at is some(corner) {
    offset = solids.offset_from(other, corner, @margin * leeway) else {
      settled += 1
      continue
    }

    trim = @trim(corner, (offset.length() - clearance) / 2.0, piece.slack)
    wall = trim else wall_before(corner, offset, clearance)
    if trim is none {
      @waiting.push(Piece { ..piece, space: space.behind(wall.reversed()) })
    }

    settled = space.corners[..settled].count(each => wall.height(each.at) <= 0.0)
    space = space.behind(wall)
  }
}

// The piece is clear of all the others, but may be outside the solid, or short of the margin.
fn Search.examine_clear(edit self, piece: Piece, middle: Vector) -> Vector? {
  if @trim(middle, @margin * piece.slack / 2.0, piece.slack) is some(wall) {
    @waiting.push(Piece { space: piece.space.behind(wall), others: [], slack: piece.slack })
    return none
  }

  point = middle - (solids.offset_from(@solid, middle) else Vector.zero())
  if piece.slack <= last_slack
      or @others.all(other => solids.offset_from(other, point, @margin) is not none) {
    return point
  }

  @start(piece.space, piece.slack / 4.0)
  none
}

// Returns a wall between the solid and a point, if that's over `least` outside it.
fn Search.trim(self, point: Vector, least: F64, slack: F64) -> Wall? {
  wall_before(point, try solids.offset_from(@solid, point, least), @margin * slack / 8.0)
}

// Returns the wall that faces a point, and stands `clearance` off the solid that it's `offset`
// from.
fn wall_before(point: Vector, offset: Vector, clearance: F64) -> Wall {
  outward = offset.normalize_or_zero()
  Wall { through: point - offset + outward * clearance, outward }
}
