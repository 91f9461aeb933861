// Proposes which of an image's squares could be the template's corner marks, and in what order.

import math { tau }
import ./geometry { Point }
import ./squares { Square }
import ./template { Template }

// Where the template's four corners would be in the image, in the template's order.
pub type Placement = [Point; 4]

// How far the page may be from its true shape, as a share of its diagonal.
const shape_tolerance = 0.06

// Blur and the choice of cutoff make a mark look up to this many times too large or too small.
pub const size_tolerance = 1.3

// The side that a mark could seem to have if the page filled the image, in pixels.
pub fn largest_mark(template: Template, image_diagonal: F64) -> F64 {
  diagonal = template.corners[0].distance(template.corners[2])
  size_tolerance * template.mark_size * image_diagonal / diagonal
}

// Returns every placement whose shape and marks fit the template. A rectangular form has two, which
// differ by a half turn.
pub fn placements(template: Template, found: [Square]) -> List<Placement> {
  spec kept = outermost(found)

  // Any two squares are tried as opposite corners, both ways round.
  claim if found.size <= 64 { identical(kept, found) }
  claim every first in kept {
    every third in kept {
      if complete(template, first, third, kept) is some(placement) {
        any listed in result { identical(listed, placement) }
      }
    }
  }

  candidates = outermost(found)
  var fitting = List<Placement>()
  for first in candidates {
    for third in candidates {
      if complete(template, first, third, candidates) is some(placement) { fitting.push(placement) }
    }
  }

  fitting
}

// Two opposite corners give the page's scale and angle, which say where to look for the other two.
fn complete(template: Template, first: Square, third: Square, candidates: [Square]) -> Placement? {
  printed = template.corners
  diagonal = third.center.minus(first.center)
  to_image = diagonal.over(printed[2].minus(printed[0]))
  side = template.mark_size * to_image.length()
  if not (has_side(first, side) and has_side(third, side)) { return none }

  var placement = [first.center; 4]
  for at in 1..4 {
    expected = first.center.plus(printed[at].minus(printed[0]).times(to_image))
    nearest = try candidates
      .filter(square => has_side(square, side))
      .min_by(square => square.center.distance(expected))
    if nearest.center.distance(expected) > shape_tolerance * diagonal.length() { return none }
    placement[at] = nearest.center
  }

  if geometry.is_clockwise(placement) { placement } else { none }
}

fn has_side(square: Square, side: F64) -> Bool {
  side / size_tolerance <= square.side <= side * size_tolerance
}

// Keeps the 8 squares that lie farthest in each of 8 directions, which is where corners are.
// Without this, a checkered page would have millions of pairs to try.
fn outermost(found: [Square]) -> List<Square> {
  if found.size <= 64 { return found }

  var kept = List<Square>()
  for step in 0..8 {
    angle = tau * F64(step) / 8.0
    direction = Point { x: angle.cos(), y: angle.sin() }
    farthest_first = found.sorted_by(square => -square.center.dot(direction))
    for square in farthest_first.first_items(8) { kept.push_unique(square) }
  }

  kept
}
