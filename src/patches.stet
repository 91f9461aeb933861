// Tells whether a label, a tape or the scanner's lid hides part of a ring. Lengths are in the
// ring's radii.
//
// A patch that's darker than the paper would pass for the ring's line, and for pencil. But it has
// one gray from inside the ring to outside it, where print and pencil have a line or an edge.

import ./geometry { Point }
import ./image { Plane }
import ./oval { Oval, absorbed }

// A lighter patch can't pass for a ring's line, even with noise.
const lightest_patch = 0.025

// A part of a patch. The points of each row are at one distance from the bubble's center.
data Shape {
  // The first row rules out most bubbles.
  rows: List<List<Point>>,
  // If the shape is darker than this, it may be a fill.
  darkest: F64 = F64.infinity(),
  // Anything darker than this counts as one gray.
  black: F64 = F64.infinity(),
  // Noise may make it vary by this share of its darkness. More would excuse a whole pale ring.
  leeway: F64 = 0.1,
}

// The edge or the corner of a patch, which goes farther than a fill spills. It narrows toward the
// center, since a ring seems to lie a little farther from a dark edge than it does. A black label
// may lie on another, or let the ring show a little.
const wedge = Shape {
  rows: [
    arc(1.75, 75.0),
    arc(1.55, 75.0),
    arc(1.35, 75.0),
    arc(1.15, 70.0),
    arc(1.0, 50.0),
    arc(0.9, 20.0),
  ],
  black: 0.75,
  leeway: 0.2,
}

// The end of a tape, which goes farther than two fills that run together. If more do, their rings
// still show through them.
const tape = Shape { rows: [1.5, 4.0, 3.4, 2.8, 2.2, 1.2, 1.0, 0.85].map(chord) }

// A light patch that barely covers the ring. The ring would show through an erasure.
const spot = Shape {
  rows: [1.0, 0.7, 0.85, 1.1, 0.5, 0.3].map(radius => arc(radius, 180.0)),
  darkest: 0.2,
}

const shapes: List<Shape> = turned(wedge, 24) + turned(tape, 96) + turned(spot, 8)

fn toward(degrees: F64) -> Point {
  Point { x: degrees.to_radians().cos(), y: degrees.to_radians().sin() }
}

fn arc(radius: F64, degrees: F64) -> List<Point> {
  List.filled_by(7, at => toward(degrees * F64(at - 3) / 6.0).scaled(radius))
}

fn chord(radius: F64) -> List<Point> {
  [-0.45, 0.0, 0.45].map(y => Point { x: (radius * radius - y * y).sqrt(), y })
}

fn turned(shape: Shape, steps: Size) -> List<Shape> {
  List.filled_by(steps, step => {
    turn = toward(360.0 * F64(step) / F64(steps))
    Shape { ..shape, rows: shape.rows.map(row => row.map(point => point.times(turn))) }
  })
}

// `paper` is the gray around the ring. `contrast` is the share of light that a corner mark absorbs,
// and `noise` is in grays.
pub fn hides(plane: Plane, ring: Oval, paper: F64, contrast: F64, noise: F64) -> Bool {
  grain = noise / paper / contrast
  shapes.any(shape => is_covered(shape, grain, point => {
    absorbed(plane.gray_at(pixel_at(ring, point)), paper) / contrast
  }))
}

// A fill spills as far past a flat ring's side as past its end, so outside the ring, lengths are in
// its longer radius.
fn pixel_at(ring: Oval, point: Point) -> Point {
  radii = point.length()
  if radii <= 1.0 { return ring.pixel_at(point) }

  to_ring = ring.pixel_at(point.scaled(1.0 / radii)).minus(ring.center)
  beyond = (radii - 1.0) * max(ring.across.length(), ring.down.length())
  ring.center.plus(to_ring.scaled(1.0 + beyond / to_ring.length()))
}

// Whether the whole shape has one darkness. `grain` is how much noise makes that vary.
fn is_covered(shape: Shape, grain: F64, darkness_at: fn(Point) -> F64) -> Bool {
  var lightest = F64.infinity(), darkest = 0.0
  for row in shape.rows {
    var total = 0.0
    for point in row {
      darkness = min(darkness_at(point), shape.black)
      if darkness < max(lightest_patch / 2.0, darkest / 2.0 - grain) { return false }
      total += darkness
    }

    mean = total / F64(row.size)
    (lightest, darkest) = (min(lightest, mean), max(darkest, mean))
    if darkest - lightest > 0.025 + min(grain, shape.leeway * lightest) { return false }
  }

  lightest >= max(lightest_patch, grain) and lightest <= shape.darkest
}
