// Finds a printed ring near where it's expected. Lengths are in the ring's radii.

import ./geometry { Point, origin }
import ./image { Plane }
import ./oval { Oval }
import ./patches
import ./ranks { quantile }

// There's paper this far from a bubble's center, between it and its neighbors.
pub const paper_radius = 1.35

// There's paper this far from an unfilled bubble's center, between its letter and its ring.
pub const inside_radius = 0.65

// The search is on a grid with this many steps in a radius.
const steps = 8

// A wide search stops short of half the way to the next ring, so that it can't find two.
pub table Search | reach: Int {
  wide           | 7
  narrow         | 2
}

// The outer circle fits within this many steps of a center.
const margin = 11

type Offset = Int where -margin <= it <= margin
type Step = (Offset, Offset)

const ring_quarters = quarters_of(circle_on_grid(F64(steps)))
const paper_steps = circle_on_grid(paper_radius * F64(steps))
const inside_steps = circle_on_grid(inside_radius * F64(steps))

fn circle_on_grid(radius: F64) -> List<Step> {
  var points = List<Step>()
  for y in -margin..=margin {
    for x in -margin..=margin {
      if F64(x).hypot(F64(y)).is_near(radius, 0.5) { points.push((x, y)) }
    }
  }

  points
}

fn quarters_of(circle: [Step]) -> [List<Step>; 4] {
  [
    circle.filter(((x, y)) => x > 0 and y >= 0),
    circle.filter(((x, y)) => x <= 0 and y > 0),
    circle.filter(((x, y)) => x < 0 and y <= 0),
    circle.filter(((x, y)) => x >= 0 and y < 0),
  ]
}

const scales = [1.0, 0.96, 1.04, 0.92, 1.08, 0.88, 1.12]

// Returns the factor by which the printed rings are larger than these. A template that was made
// with a ruler is a little off, and a circle of the wrong size would settle against one side of its
// ring.
pub fn best_scale(plane: Plane, expected: [Oval]) -> F64 {
  totals = scales.map(scale => {
    scores = expected.map(ring => {
      scores_around(plane, ring.scaled(scale), :wide).max() else never
    })

    // Only the faintest third count. The others may be fills, which any smaller circle fits.
    scores.sorted_by(score => score).first_items(scores.size.ceil_div(3)).sum()
  })

  scales[totals.find_max_by(total => total) else never]
}

// Whether a ring of about this size shows near this place.
pub fn shows_near(plane: Plane, expected: Oval, contrast: F64, noise: F64) -> Bool {
  scales.any(scale => {
    ring = expected.scaled(scale)
    shows(plane, ring.moved(best_offset(plane, ring, :wide)), contrast, noise)
  })
}

// Returns how much darker a circle is than the paper just outside it, for each place that it could
// be, row by row. That finds a filled bubble too. The circle's lightest quarter stands for all of
// it, or a dark dot in a pale ring would draw it aside.
fn scores_around(plane: Plane, expected: Oval, search: Search) -> List<F64> {
  claim result.size == (2 * search.reach + 1) * (2 * search.reach + 1)

  half = search.reach + margin
  side = 2 * half + 1
  var patch = List<F64>()
  for y in -half..=half {
    for x in -half..=half { patch.push(plane.gray_at(expected.pixel_at(in_radii(x, y)))) }
  }

  papers = circle_means(patch, side, paper_steps)
  insides = circle_means(patch, side, inside_steps)
  var scores = copy papers
  for quarter in ring_quarters {
    for at, gray in circle_means(patch, side, quarter) {
      // Pencil may lie on the paper outside, so the paper inside counts too, at half its worth.
      scores[at] = min(scores[at], max(papers[at] - gray, (insides[at] - gray) / 2.0))
    }
  }

  scores
}

// Returns the offset at which the ring fits best. If no ring is there, it's arbitrary.
pub fn best_offset(plane: Plane, expected: Oval, search: Search) -> Point {
  scores = scores_around(plane, expected, search)
  best = scores.find_max_by(score => score) else never

  count = 2 * search.reach + 1
  (x, y) = (best % count, best / count)
  var between = origin
  if 0 < x < count - 1 {
    between.x = summit(scores[best - 1], scores[best], scores[best + 1])
  }

  if 0 < y < count - 1 {
    between.y = summit(scores[best - count], scores[best], scores[best + count])
  }

  in_radii(x - search.reach, y - search.reach).plus(between.scaled(1.0 / F64(steps)))
}

fn in_radii(x: Int, y: Int) -> Point { Point { x: F64(x), y: F64(y) }.scaled(1.0 / F64(steps)) }

// Returns the circle's mean gray for each place in a square patch where it could be, row by row.
fn circle_means(patch: [F64], side: Int, circle: [Step]) -> List<F64> {
  require 2 * margin < side <= 2 * (margin + Search.wide.reach) + 1, patch.size == side * side
  claim result.size == (side - 2 * margin) * (side - 2 * margin)

  count = side - 2 * margin
  var totals = List.filled(count * count, 0.0)
  for (x, y) in circle {
    for row in 0..count {
      grays = patch[(margin + row + y) * side + margin + x..][..count]
      edit row_totals = totals[row * count..][..count]
      for column in 0..count { row_totals[column] += grays[column] }
    }
  }

  totals.map(total => total / F64(circle.size))
}

// Returns where a parabola through three scores is highest, from -0.5 to 0.5.
fn summit(before: F64, best: F64, after: F64) -> F64 {
  curve = 2.0 * best - before - after
  if curve > 0.0 { (after - before) / (2.0 * curve) } else { 0.0 }
}

// Whether a ring is present, and not just a patch that's as dark as its line.
pub fn shows(plane: Plane, ring: Oval, contrast: F64, noise: F64) -> Bool {
  is_present(plane, ring, contrast, noise)
    and not patches.hides(plane, ring, ring.paper_around(plane, paper_radius), contrast, noise)
}

// Whether there's ink or pencil on at least three quarters of the ring. A circle that only cuts
// across other rings doesn't have that. `contrast` is the share of light that a corner mark
// absorbs, and `noise` is in grays.
pub fn is_present(plane: Plane, ring: Oval, contrast: F64, noise: F64) -> Bool {
  if not ring.is_within(plane) { return false }

  // Two circles allow for a ring that's thin, or a little out of true.
  inner = ring.grays_around(plane, 0.95)
  outer = ring.grays_around(plane, 1.05)
  darkest = List.filled_by(inner.size, at => min(inner[at], outer[at]))
  (line, paper) = (quantile(darkest, 0.75), ring.paper_around(plane, paper_radius))
  if is_darker(line, paper, contrast, noise) { return true }

  // A pencil circle may lie on that paper. There's still some inside the ring, and farther out.
  clear = min(ring.paper_around(plane, inside_radius), ring.paper_around(plane, 3.0))
  is_darker(paper, clear, contrast, noise) and is_darker(line, clear, contrast, noise)
}

// In a faint scan, the first test alone would find rings in the noise of bare paper. On a black
// lid, a gray or two is a large share of the light, so no paper counts as darker than gray 100.
fn is_darker(gray: F64, paper: F64, contrast: F64, noise: F64) -> Bool {
  paper - gray >= 0.05 * contrast * max(paper, 100.0) and paper - gray >= 2.0 * noise
}
