// Tells whether the pencil in a bubble has the shape of a tick or a cross. That's two thin straight
// lines that end near the ring. One alone will do, since a letter can hide a tick's short arm.
//
// Lengths are in the ring's radii.

import math { pi }
import ./geometry { Point, origin }
import ./ranks { quantile }

// A sketch has this many points in a radius, and goes this many from the bubble's center.
const steps = 10
const reach = 2 * steps
const side = 2 * reach + 1

// The points of a sketch, row by row.
pub const grid: List<Point> = List.filled_by(side * side, at => {
  Point { x: F64(at % side - reach), y: F64(at / side - reach) }.scaled(1.0 / F64(steps))
})

// The darkness at each of those points.
pub type Sketch = List<F64> where it.size == grid.size

type Index = Int where 0 <= it < grid.size

// A line that goes this far is just passing through.
pub const farthest = 2.0

// The points that are inside the ring's line.
const inside: List<Index> =
  List.filled_by(grid.size, at => Index(at)).filter(at => grid[at].length() <= 0.85)

// Anything lighter may be a smudge, or what's left of the print.
const lightest_pencil = 0.17

// The part of the lines that's in the ring is at least this long.
const least_span = 0.8

// A dot or a half fill has a solid patch of this radius.
const patch_radius = 0.43

// A line may curve this far from straight, and this share of the pencil may stray from both lines.
const bend = 0.06
const stray_share = 0.06

type Offset = Int where -reach <= it <= reach
data Step { x: Offset, y: Offset, length: F64 }

// The steps to the points around one, nearest first.
const nearby: List<Step> = List
  .filled_by(grid.size, at => {
    Step { x: at % side - reach, y: at / side - reach, length: grid[at].length() }
  })
  .filter(step => 0.0 < step.length <= patch_radius + 0.05)
  .sorted_by(step => step.length)

fn Step.from(self, at: Index) -> Index? {
  if 0 <= at % side + @x < side { Index.of(at + @y * side + @x) } else { none }
}

const directions: List<Point> = List.filled_by(24, step => {
  angle = pi * F64(step) / 24.0
  Point { x: angle.cos(), y: angle.sin() }
})

// `along` has a length of 1.
pub data Line { center: Point, along: Point }

pub data Strokes { lines: List<Line>, darkness: F64 }

// Returns how dark the darkest twentieth of a bubble's inside is.
pub fn peak_of(sketch: Sketch) -> F64 { quantile(inside.map(at => sketch[at]), 0.95) }

// Returns none if the pencil has any other shape.
pub fn find(pencil: Sketch) -> Strokes? {
  // A cross on top of a fill may be meant to cancel it.
  if quantile(inside.map(at => pencil[at]), 0.15) >= lightest_pencil { return none }

  cutoff = max(lightest_pencil, 0.4 * peak_of(pencil))
  drawn = try joined_to_inside(pencil, cutoff)
  thickness = try drawn.map(at => depth_at(pencil, at, cutoff)).max()
  if thickness > patch_radius { return none }

  points = drawn.map(at => grid[at])
  half_width = thickness + bend
  lines = fit(points, half_width)
  on_lines = points.filter(point => lines.any(line => line.distance(point) <= half_width))
  if F64(on_lines.size) < (1.0 - stray_share) * F64(points.size) { return none }
  if span(on_lines.filter(point => point.length() <= 1.0)) < least_span { return none }

  Strokes { lines, darkness: quantile(drawn.map(at => pencil[at]), 0.75) }
}

// Returns the dark points inside the ring, and those that are joined to them, unless they run on.
fn joined_to_inside(pencil: Sketch, cutoff: F64) -> List<Index>? {
  var found = inside.filter(at => pencil[at] >= cutoff), is_found = List.filled(grid.size, false)
  for at in found { is_found[at] = true }
  for done in 0..grid.size {
    at = found.get(done) else break
    if grid[at].length() >= farthest { return none }

    // A line is followed over a small gap, where print hides it.
    for step in nearby {
      if step.length > 0.25 { break }
      next = step.from(at) else continue
      if is_found[next] or pencil[next] < cutoff { continue }
      is_found[next] = true
      found.push(next)
    }
  }

  found
}

// Returns how far a point is from the pencil's edge.
fn depth_at(pencil: Sketch, at: Index, cutoff: F64) -> F64 {
  edge = nearby.first_where(step => step.from(at) is some(next) and pencil[next] < cutoff)
  edge?.length else F64.infinity()
}

fn Line.distance(self, point: Point) -> F64 { @along.cross(point.minus(@center)).abs() }

// Returns the one or two lines that pass nearest to the points.
fn fit(points: [Point], half_width: F64) -> List<Line> {
  var first = fullest_band(points, half_width)
  rest = points.filter(point => first.distance(point) > half_width)
  if rest.is_empty() { return [first] }

  var second = axis_of(rest)
  for _ in 0..4 {
    (first, second) = (
      axis_of(points.filter(point => first.distance(point) <= second.distance(point))),
      axis_of(points.filter(point => first.distance(point) > second.distance(point))),
    )
  }

  // Two that lie side by side would cover a scribble.
  if first.along.cross(second.along).abs() < 0.35 { [axis_of(points)] } else { [first, second] }
}

// Returns the line through the straight band that has the most points.
fn fullest_band(points: [Point], half_width: F64) -> Line {
  var best = Line { center: origin, along: directions[0] }, most = 0
  for along in directions {
    for step in -steps..=steps {
      center = Point { x: -along.y, y: along.x }.scaled(F64(step) / F64(steps))
      line = Line { center, along }
      count = points.count(point => line.distance(point) <= half_width)
      if count > most { (best, most) = (line, count) }
    }
  }

  axis_of(points.filter(point => best.distance(point) <= half_width))
}

// Returns the line that fits the points best, by least squares.
fn axis_of(points: [Point]) -> Line {
  var total = origin, squares = origin
  for point in points { total = total.plus(point) }
  center = total.scaled(1.0 / F64(max(points.size, 1)))

  // Squaring an offset doubles its angle, so that opposite ones add up.
  for point in points {
    squares = squares.plus(point.minus(center).times(point.minus(center)))
  }

  angle = squares.y.atan2(squares.x) / 2.0
  Line { center, along: Point { x: angle.cos(), y: angle.sin() } }
}

// Returns how far the points reach, the longest way.
fn span(points: [Point]) -> F64 {
  var longest = 0.0
  for direction in directions {
    places = points.map(point => point.dot(direction))
    longest = max(longest, (places.max() else 0.0) - (places.min() else 0.0))
  }

  longest
}
