// Measures how blurred and how noisy a scan is, by its corner marks.

import ./geometry { Point, sides }
import ./image { Plane }
import ./oval { Oval }
import ./ranks { quantile }

// Returns how many pixels an edge would take to go from black to paper, at its steepest slope. The
// edges of all the marks are averaged first, since noise would pass for a steep slope.
pub fn edge_width(plane: Plane, marks: [Oval]) -> F64 {
  require not marks.is_empty()

  half_side = marks[0].across.length()
  steps = (half_side / F64(plane.cell_size)).to_int_clamped(1, plane.width + plane.height)
  profile = List.filled_by(steps + 1, at => total_gray(plane, marks, 0.5 + F64(at) / F64(steps)))

  var steepest = 0.0
  for at in 0..steps { steepest = max(steepest, profile[at + 1] - profile[at]) }
  (profile[steps] - profile[0]) / steepest * half_side / F64(steps)
}

// Adds up three points on each side of each mark. A distance of 1 is on the edge.
fn total_gray(plane: Plane, marks: [Oval], distance: F64) -> F64 {
  var total = 0.0
  for mark in marks {
    for side in sides {
      for along in [-0.4, 0.0, 0.4] {
        total += plane.gray_at(mark.pixel_at(side.times(Point { x: distance, y: along })))
      }
    }
  }

  total
}

// Returns how far the gray of bare paper usually is from one point to the next, which is about its
// standard deviation. A form has to have paper around its marks, but needn't around its rings.
pub fn noise(plane: Plane, marks: [Oval]) -> F64 {
  require not marks.is_empty()

  circles = marks.flat_map(mark => [1.6, 1.8, 2.0].map(radius => mark.grays_around(plane, radius)))
  steps = circles.flat_map(
    grays => List.filled_by(grays.size - 1, at => (grays[at + 1] - grays[at]).abs())
  )

  quantile(steps, 0.5)
}
