// Proposes which of an image's squares could be the template's corner marks, and in what order.

import math { tau }
import ./geometry { Point }
import ./squares { Square }
import ./template { Template }

// Where the template's four corners would be in the image, in the template's order.
pub type Placement = [Point; 4]

// One of the template's corners.
pub type Corner = Int where 0 <= it < 4

// Three squares, and where the `lost` one would be if the page weren't tilted.
pub data Triple { placement: Placement, lost: Corner }

// How far the page may be from its true shape, as a share of its diagonal. Three squares fit by
// chance more easily than four, as when an orientation mark stands in for the corner beside it.
const shape_tolerance = 0.06
const triple_tolerance = 0.025

// Blur and the choice of cutoff make a mark look up to this many times too large or too small.
pub const size_tolerance = 1.3

// The side that a mark could seem to have if the page filled the image, in pixels.
pub fn largest_mark(template: Template, image_diagonal: F64) -> F64 {
  diagonal = template.corners[0].distance(template.corners[2])
  size_tolerance * template.mark_size * image_diagonal / diagonal
}

// Returns every placement whose shape and marks fit the template. A rectangular form has two, which
// differ by a half turn.
pub fn placements(template: Template, found: [Square]) -> List<Placement> {
  spec kept = outermost(found)

  // Any two squares are tried as opposite corners, both ways round.
  claim if found.size <= 64 { identical(kept, found) }
  claim every first in kept {
    every third in kept {
      if complete(template, first, third, kept) is some(placement) {
        any listed in result { identical(listed, placement) }
      }
    }
  }

  candidates = outermost(found)
  var fitting = List<Placement>()
  for first in candidates {
    for third in candidates {
      if complete(template, first, third, candidates) is some(placement) { fitting.push(placement) }
    }
  }

  fitting
}

// Two opposite corners give the page's scale and angle, which say where to look for the other two.
fn complete(template: Template, first: Square, third: Square, candidates: [Square]) -> Placement? {
  printed = template.corners
  diagonal = third.center.minus(first.center)
  to_image = diagonal.over(printed[2].minus(printed[0]))
  side = template.mark_size * to_image.length()
  if not (has_side(first, side) and has_side(third, side)) { return none }

  var placement = [first.center; 4]
  for at in 1..4 {
    expected = first.center.plus(printed[at].minus(printed[0]).times(to_image))
    placement[at] = try nearest(candidates, side, expected)
    if placement[at].distance(expected) > shape_tolerance * diagonal.length() { return none }
  }

  if geometry.is_clockwise(placement) { placement } else { none }
}

// Returns every way that three of the squares could be corner marks.
pub fn triples(template: Template, found: [Square]) -> List<Triple> {
  candidates = outermost(found)
  var fitting = List<Triple>()
  for after in candidates {
    for before in candidates {
      for lost in 0..4 {
        if complete_triple(template, lost, after, before, candidates) is some(triple) {
          fitting.push(triple)
        }
      }
    }
  }

  fitting
}

// The two corners beside the lost one say where to look for the one that's opposite it.
fn complete_triple(
  template: Template,
  lost: Corner,
  after: Square,
  before: Square,
  candidates: [Square],
) -> Triple? {
  (next, opposite, last) = ((lost + 1) % 4, (lost + 2) % 4, (lost + 3) % 4)
  printed = template.corners.map(corner => corner.minus(template.corners[next]))
  diagonal = before.center.minus(after.center)
  to_image = diagonal.over(printed[last])
  side = template.mark_size * to_image.length()
  if not (has_side(after, side) and has_side(before, side)) { return none }

  var placement = [after.center; 4]
  for at in 0..4 {
    placement[at] = after.center.plus(printed[at].times(to_image))
  }

  miss = (try nearest(candidates, side, placement[opposite])).minus(placement[opposite])
  if miss.length() > triple_tolerance * diagonal.length() { return none }

  // A page that's stretched or sheared moves the corners in proportion to how far they are from
  // the diagonal.
  leverage = printed[last].cross(printed[lost]) / printed[last].cross(printed[opposite])
  placement[opposite] = placement[opposite].plus(miss)
  placement[lost] = placement[lost].plus(miss.scaled(leverage))
  if geometry.is_clockwise(placement) { Triple { placement, lost } } else { none }
}

// Whether they're the same three squares, seen at two cutoffs.
pub fn Triple.is_like(self, other: Triple) -> Bool {
  slack = 0.003 * @placement[0].distance(@placement[2])
  @lost == other.lost
    and [0, 1, 2, 3].all(at => @placement[at].distance(other.placement[at]) <= slack)
}

// Returns the centers of the corner marks that aren't lost.
pub fn remaining(template: Template, lost: Corner?) -> List<Point> {
  claim result.size >= 3

  corner = lost else return copy template.corners[..]
  List.filled_by(3, at => template.corners[(corner + 1 + at) % 4])
}

// Returns the center of the square of this size that's nearest to a point.
fn nearest(candidates: [Square], side: F64, point: Point) -> Point? {
  candidates
    .filter(square => has_side(square, side))
    .min_by(square => square.center.distance(point))?.center
}

fn has_side(square: Square, side: F64) -> Bool {
  side / size_tolerance <= square.side <= side * size_tolerance
}

// Keeps the 8 squares that lie farthest in each of 8 directions, which is where corners are.
// Without this, a checkered page would have millions of pairs to try.
fn outermost(found: [Square]) -> List<Square> {
  if found.size <= 64 { return found }

  var kept = List<Square>()
  for step in 0..8 {
    angle = tau * F64(step) / 8.0
    direction = Point { x: angle.cos(), y: angle.sin() }
    farthest_first = found.sorted_by(square => -square.center.dot(direction))
    for square in farthest_first.first_items(8) { kept.push_unique(square) }
  }

  kept
}
