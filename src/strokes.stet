// Tells whether the pencil in a bubble has the shape of a tick or a cross. That's two thin straight
// lines that end near the ring. One alone will do, since a letter can hide a tick's short arm.
//
// Lengths are in the ring's radii.

import math { pi }
import ./geometry { Point, origin }
import ./ranks { quantile }

// A sketch has this many points in a radius, and goes this many from the bubble's center.
const steps = 10
const reach = 2 * steps
const side = 2 * reach + 1

// The points of a sketch, row by row.
pub const grid: List<Point> = List.filled_by(side * side, at => {
  Point { x: F64(at % side - reach), y: F64(at / side - reach) }.scaled(1.0 / F64(steps))
})

// The darkness at each of those points.
pub type Sketch = List<F64> where it.size == grid.size

type Index = Int where 0 <= it < grid.size

// Pencil that goes this far is just passing through. A lone line is likelier to be.
const farthest_tick = 1.95
const farthest_slash = 1.6

// What stays this far from the center may be part of a circle, or of a ring that's out of place.
const nearest_arc = 0.55

// The points that are inside the ring's line.
const inside: List<Index> =
  List.filled_by(grid.size, at => Index(at)).filter(at => grid[at].length() <= 0.85)

// A bare bubble's print leaves less than this.
const faintest_trace = 0.15

// An eraser leaves less than this.
const lightest_fill = 0.17

// Pencil can't be told from noise on print that leaves less of the light than this.
const least_room = 0.35

// Print may be darker than usual by this share, even after a blur.
const print_variation = 0.15

// A line may be hidden by print that's this dark, for this far.
const hiding_print = 0.3
const longest_gap = 0.7

// The part of the lines that's in the ring is at least this long, and they cover this many points.
const least_span = 0.8
const least_points = 24

// A dot or a half fill has a solid patch of this radius.
const patch_radius = 0.43

// The pencil may be `bend` farther from a straight line than its own thickness explains, and always
// `least_half_width`. A share of it may stray from both lines.
const bend = 0.06
const least_half_width = 0.22
const stray_share = 0.06

// The pencil that's apart from the lines may be this share of them.
const apart_share = 0.15

type Offset = Int where -reach <= it <= reach
data Step { x: Offset, y: Offset, length: F64 }

// The steps to the points around one, nearest first.
const nearby: List<Step> = List
  .filled_by(grid.size, at => {
    Step { x: at % side - reach, y: at / side - reach, length: grid[at].length() }
  })
  .filter(step => 0.0 < step.length <= patch_radius + 0.05)
  .sorted_by(step => step.length)

fn Step.from(self, at: Index) -> Index? {
  if 0 <= at % side + @x < side { Index.of(at + @y * side + @x) } else { none }
}

const directions: List<Point> = List.filled_by(24, step => {
  angle = pi * F64(step) / 24.0
  Point { x: angle.cos(), y: angle.sin() }
})

// `along` has a length of 1.
type Line { center: Point, along: Point }

// How dark its lines are, and how far they go from the bubble's center.
pub data Tick { darkness: F64, extent: F64 }

// Returns how dark the darkest twentieth of a bubble's inside is.
pub fn peak_of(sketch: Sketch) -> F64 { quantile(inside.map(at => sketch[at]), 0.95) }

// Whether a bubble shows nothing beyond `print`, which is how it looks when it's bare.
pub fn is_clean(seen: Sketch, print: Sketch) -> Bool {
  pencil = without_print(blurred(seen), blurred(print))
  inside.all(at => pencil[at] < faintest_trace)
}

// Returns a bubble's tick or cross, or none if its pencil has any other shape.
pub fn find(seen: Sketch, print: Sketch) -> Tick? {
  // How a printed line happens to fall on the pixels hardly shows after a blur.
  soft_print = blurred(print)
  pencil = without_print(blurred(seen), soft_print)

  // A cross on top of a fill may be meant to cancel it.
  if quantile(inside.map(at => pencil[at]), 0.15) >= lightest_fill { return none }

  cutoff = max(faintest_trace, peak_of(pencil) / 2.0)
  drawn = joined_to(try inside.max_by(at => pencil[at]), pencil, cutoff, soft_print)
  if drawn.size < least_points { return none }

  // Specks can lie in a line too.
  apart = inside.count(at => pencil[at] >= cutoff and not drawn.has(at))
  if F64(apart) > apart_share * F64(drawn.size) { return none }

  depths = drawn.map(at => depth_at(pencil, at, cutoff))
  if depths.any(depth => depth > patch_radius) { return none }

  // What's barely darker than the print needn't lie on the lines.
  points =
    drawn.filter(at => pencil[at] >= cutoff + print_variation * soft_print[at]).map(at => grid[at])
  if points.is_empty() { return none }

  half_width = max(least_half_width, quantile(depths, 0.9) + bend)
  lines = fit(points, half_width) else return none
  distances = points.map(point => point.length())
  extent = quantile(distances, 1.0)
  if quantile(distances, 0.0) > nearest_arc { return none }
  if extent >= (if lines.size == 1 { farthest_slash } else { farthest_tick }) { return none }

  in_ring = points.filter(point => point.length() <= 1.0 and is_near(point, lines, half_width))
  if span(in_ring) < least_span { return none }

  // Pencil is doubled where the lines cross.
  single = drawn.filter(at => lines.count(line => line.distance(grid[at]) <= half_width) == 1)
  if single.is_empty() { return none }

  // Only a little is allowed for the print, or the noise on a bold letter would darken an erasure.
  darknesses = single.map(at => (seen[at] - print[at]) / max(1.0 - print[at], 0.75))
  Tick { darkness: quantile(darknesses, 0.85), extent }
}

// Pencil can only darken what the print has left light.
fn without_print(seen: Sketch, print: Sketch) -> Sketch {
  List.filled_by(grid.size, at => (seen[at] - print[at]) / max(1.0 - print[at], least_room))
}

fn blurred(sketch: Sketch) -> Sketch { smeared(smeared(sketch, 1), side) }

// Mixes each point with the ones that are `step` before and after it. The edges stay as they are.
fn smeared(sketch: Sketch, step: u8) -> Sketch {
  List.filled_by(grid.size, at => {
    if not (step <= at < grid.size - step and 0 < at % side < side - 1) { return sketch[at] }
    (sketch[at - step] + 2.0 * sketch[at] + sketch[at + step]) / 4.0
  })
}

// Returns all the pencil that's joined to a point.
fn joined_to(start: Index, pencil: Sketch, cutoff: F64, print: Sketch) -> List<Index> {
  // Each point has the length that the pencil has been hidden for, on the way to it.
  var reached: List<(Index, F64)> = [(start, 0.0)]
  var is_reached = List.filled(grid.size, false)
  is_reached[start] = true
  for done in 0..grid.size {
    (at, hidden) = reached.get(done) else break
    for step in nearby[..8] {
      next = step.from(at) else continue
      if is_reached[next] { continue }
      if pencil[next] >= cutoff {
        reached.push((next, 0.0))
      } else if may_hide(print[next], pencil[next], cutoff)
          and hidden + step.length <= longest_gap {
        reached.push((next, hidden + step.length))
      } else {
        continue
      }

      is_reached[next] = true
    }
  }

  reached.filter(((_, hidden)) => hidden == 0.0).map(((at, _)) => at)
}

// Pencil may add little to print that's darker than itself.
fn may_hide(print: F64, pencil: F64, cutoff: F64) -> Bool {
  print >= hiding_print or print + pencil >= cutoff
}

// Returns how far a point is from the pencil's edge.
fn depth_at(pencil: Sketch, at: Index, cutoff: F64) -> F64 {
  edge = nearby.first_where(step => step.from(at) is some(next) and pencil[next] < cutoff)
  edge?.length else F64.infinity()
}

fn Line.distance(self, point: Point) -> F64 { @along.cross(point.minus(@center)).abs() }

fn is_near(point: Point, lines: [Line], half_width: F64) -> Bool {
  lines.any(line => line.distance(point) <= half_width)
}

// Returns as few lines as pass within `half_width` of nearly all the points, or none if two can't.
fn fit(points: [Point], half_width: F64) -> List<Line>? {
  only = axis_of(points)
  if covers([only], points, half_width) { return [only] }

  // The fullest band is usually an arm, but it may cut across both.
  bands = directions.map(along => fullest_band(points, along))
  for (band, _) in bands.sorted_by(((_, count)) => -F64(count)) {
    (first, second) = pair_from(band, points, half_width)

    // Two that lie side by side would cover a scribble.
    are_crossed = first.along.cross(second.along).abs() >= 0.35
    if are_crossed and covers([first, second], points, half_width) { return [first, second] }
  }

  none
}

fn covers(lines: [Line], points: [Point], half_width: F64) -> Bool {
  F64(points.count(point => not is_near(point, lines, half_width)))
    <= stray_share * F64(points.size)
}

// Returns the narrow band that runs this way and has the most points, and how many it has.
fn fullest_band(points: [Point], along: Point) -> (Line, Int) {
  var counts = List.filled(side, 0)
  for point in points {
    counts[(along.cross(point) * F64(steps) + F64(reach) + 0.5).to_int_clamped(0, side - 1)] += 1
  }

  totals = List.filled_by(side - 2, at => counts[at] + counts[at + 1] + counts[at + 2])
  best = totals.find_max_by(total => total) else never
  center = Point { x: -along.y, y: along.x }.scaled(F64(best + 1 - reach) / F64(steps))
  (Line { center, along }, totals[best])
}

// Adds a second line for the points that the first one misses, and moves both to fit.
fn pair_from(start: Line, points: [Point], half_width: F64) -> (Line, Line) {
  var first = start, second = axis_of(points.filter(point => start.distance(point) > half_width))
  for _ in 0..3 {
    (first, second) = (
      axis_of(points.filter(point => first.distance(point) <= second.distance(point))),
      axis_of(points.filter(point => first.distance(point) > second.distance(point))),
    )
  }

  (first, second)
}

// Returns the line that fits the points best, by least squares.
fn axis_of(points: [Point]) -> Line {
  var total = origin, squares = origin
  for point in points { total = total.plus(point) }
  center = total.scaled(1.0 / F64(max(points.size, 1)))

  // Squaring an offset doubles its angle, so that opposite ones add up.
  for point in points {
    squares = squares.plus(point.minus(center).times(point.minus(center)))
  }

  angle = squares.y.atan2(squares.x) / 2.0
  Line { center, along: Point { x: angle.cos(), y: angle.sin() } }
}

// Returns how far the points reach, the longest way.
fn span(points: [Point]) -> F64 {
  var longest = 0.0
  for direction in directions {
    places = points.map(point => point.dot(direction))
    longest = max(longest, (places.max() else 0.0) - (places.min() else 0.0))
  }

  longest
}
