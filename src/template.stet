// Says what's printed on a form, and where.

import ./geometry { Point }
import ./problem { Problem }

// An answer has one bit for each of its question's bubbles.
export const max_choices = 64

pub type Kind = single_choice | multiple_choice

pub data Bubble {
  center: Point,
  // Any code for what's printed inside the ring, such as 'A', or 0 if nothing is. Bubbles with the
  // same label have to look alike.
  label: u8 = 0,
}

pub data Question { kind: Kind, bubbles: [Bubble] }

// Lengths may be in any one unit, such as millimeters. On the upright page, x runs to the right and
// y runs down.
pub data Template {
  // The centers of the solid squares in the four corners, clockwise from the top left.
  corners: [Point; 4],
  // The side of a corner mark or an orientation mark.
  mark_size: F64,
  // The centers of any other solid squares, which show which way up the sheet is.
  orientation_marks: [Point],
  // The size of a printed ring, measured to the middle of its line.
  bubble_width: F64,
  bubble_height: F64,
  questions: [Question],
  // Whether a clear tick or cross counts as a mark. If not, it goes for review.
  accepts_ticks: Bool = false,
}

pub fn Template.check(self) fails Problem {
  claim if succeeds {
    not @questions.is_empty()
      and every question in @questions { 1 <= question.bubbles.size <= max_choices }
  }

  if not geometry.is_clockwise(@corners) { fail :bad_corners }
  if not [@mark_size, @bubble_width, @bubble_height].all(size => size.is_finite() and size > 0.0) {
    fail :bad_sizes
  }

  if not @orientation_marks.all(mark => mark.is_finite()) { fail :bad_orientation_mark }
  if @questions.is_empty() { fail :no_questions }
  for index, question in @questions {
    if not 1 <= question.bubbles.size <= max_choices { fail :bad_choice_count(index) }
    if not question.bubbles.all(bubble => bubble.center.is_finite()) {
      fail :misplaced_bubble(index)
    }
  }

  if @find_overlap() is some(index) { fail :misplaced_bubble(index) }
}

pub fn Template.centers(self) -> List<Point> {
  @questions.flat_map(question => question.bubbles.map(bubble => bubble.center))
}

// Returns the centers of this many bubbles from all over the form, or all of them if it has fewer.
pub fn Template.some_centers(self, most: u8) -> List<Point> {
  centers = @centers()
  count = min(centers.size, most)
  List.filled_by(count, at => centers[at * centers.size / count])
}

// Returns a question that has a bubble on top of an earlier one. One mark would answer for both.
fn Template.find_overlap(self) -> Int? {
  // In these units, each bubble is a circle that's 1 across.
  var circles = List<(Point, Int)>()
  for index, question in @questions {
    for bubble in question.bubbles {
      center = Point { x: bubble.center.x / @bubble_width, y: bubble.center.y / @bubble_height }
      circles.push((center, index))
    }
  }

  circles.sort_by(((center, _)) => center.y)
  for at, (center, index) in circles {
    for (below, other_index) in circles[at + 1..] {
      if below.y - center.y >= 1.0 { break }
      if center.distance(below) < 1.0 { return max(index, other_index) }
    }
  }

  none
}
