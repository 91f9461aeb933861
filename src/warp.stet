// Maps a point of the template to its place in the image. The corners give a perspective, which
// covers turning, stretching and tilting. A smooth bend on top of that covers an uneven feed and
// curled paper.

import ./geometry { Point, origin }
import ./linear

// A cubic in x and y has this many terms.
const term_count = 10

pub type Warp {
  // These bring the page to within about 1 of the origin, which keeps the equations well scaled.
  middle: Point,
  scale: F64,
  perspective: List<F64>,
  // The weight of each of the cubic's terms, in the template's units.
  bend: List<Point>,
} where perspective.size == 8 and bend.size == term_count

// How many of those terms a bend may use. A gentle one is quadratic, so it can be trusted far from
// the sightings.
pub table Bend | terms: Int {
  gentle       | 6
  free         | term_count
}

// What was printed at `point` was seen where the warp puts `point + shift`, if it has no bend.
pub data Sighting { point: Point, shift: Point }

// Returns the warp that takes each printed corner exactly to where it was seen.
pub fn Warp.from_corners(printed: [Point; 4], seen: [Point; 4]) -> Warp? {
  middle = printed[0].plus(printed[2]).scaled(0.5)
  scale = 1.0 / printed[0].distance(middle)

  var equations = List<List<F64>>()
  for at, to in seen {
    Point { x, y } = printed[at].minus(middle).scaled(scale)
    equations.push([x, y, 1.0, 0.0, 0.0, 0.0, -x * to.x, -y * to.x, to.x])
    equations.push([0.0, 0.0, 0.0, x, y, 1.0, -x * to.y, -y * to.y, to.y])
  }

  perspective = try linear.solve(equations)
  Warp { middle, scale, perspective, bend: List.filled(term_count, origin) }
}

pub fn Warp.apply(self, point: Point) -> Point {
  Point { x, y } = @normalized(point.plus(@shift_at(point)))
  h = @perspective
  Point { x: h[0] * x + h[1] * y + h[2], y: h[3] * x + h[4] * y + h[5] }.scaled(
    1.0 / (h[6] * x + h[7] * y + 1.0)
  )
}

// Returns this warp with the bend that best explains the sightings. One that's much farther than
// `tolerance` from what the others say counts for little.
pub fn Warp.bent_to(self, sightings: [Sighting], tolerance: F64, kind: Bend = :free) -> Warp? {
  var warp = copy self

  // The first rounds are lenient, since the fit is still far from most of the sightings.
  for leniency in [16.0, 4.0, 2.0, 1.0, 1.0] {
    warp.bend = try warp.refit(sightings, tolerance * leniency, kind)
  }

  warp
}

// Does one round of weighted least squares.
fn Warp.refit(self, sightings: [Sighting], tolerance: F64, kind: Bend) -> List<Point>? {
  claim if result is some(bend) { bend.size == term_count }

  var products = [[0.0; term_count]; term_count], totals = [origin; term_count]
  for sighting in sightings {
    miss = @shift_at(sighting.point).distance(sighting.shift) / tolerance
    weight = 1.0 / (1.0 + miss * miss)
    terms = @terms(sighting.point)
    for row in 0..kind.terms {
      totals[row] = totals[row].plus(sighting.shift.scaled(weight * terms[row]))
      for column in 0..kind.terms { products[row][column] += weight * terms[row] * terms[column] }
    }
  }

  // This pulls a term to 0 if the sightings don't settle it, as when they're all in one line.
  for row in 0..term_count { products[row][row] += 0.001 }

  across = try linear.solve(List.filled_by(term_count, row => products[row][..] + [totals[row].x]))
  down = try linear.solve(List.filled_by(term_count, row => products[row][..] + [totals[row].y]))
  List.filled_by(term_count, at => Point { x: across[at], y: down[at] })
}

fn Warp.normalized(self, point: Point) -> Point { point.minus(@middle).scaled(@scale) }

fn Warp.terms(self, point: Point) -> [F64; term_count] {
  Point { x, y } = @normalized(point)
  [1.0, x, y, x * x, x * y, y * y, x * x * x, x * x * y, x * y * y, y * y * y]
}

// Returns how far the bend moves a point, in the template's units.
pub fn Warp.shift_at(self, point: Point) -> Point {
  var shift = origin
  for at, term in @terms(point) { shift = shift.plus(@bend[at].scaled(term)) }
  shift
}
