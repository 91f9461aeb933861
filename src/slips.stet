// Tells rings that are lost from a grid that has slipped. One that's off by a whole row or column
// still matches nearly everywhere, and would give each answer to its neighbor.

import ./geometry { Point, origin }
import ./template { Template }

// A place on the page, rounded.
type Cell = (Int, Int)

// A slip is looked for in the rows and columns of this many bubbles.
const sample_size = 16

// Whether the rings could as well be a row or a column away. `shows_ring` looks at the sheet, at a
// point of the template.
pub fn is_possible(template: Template, shows_ring: fn(Point) -> Bool) -> Bool {
  centers = template.centers()
  steps = steps_in(template, centers)

  // Most steps lead to the same few places.
  var seen = Map<Cell, Bool>()
  for center in centers { seen[cell_of(template, center, 16.0)] = shows_ring(center) }
  missing = centers.filter(center => seen.get(cell_of(template, center, 16.0)) == false)
  for step in steps {
    var allowed = missing.size
    for center in centers {
      place = center.plus(step)
      if not seen.get_or_insert_by(cell_of(template, place, 16.0), () => shows_ring(place)) {
        allowed -= 1
      }

      if allowed < 0 { break }
    }

    if allowed >= 0 { return true }
  }

  // If just one block of the form has slipped, each line of it lacks its first ring, and has one
  // after its last. One such line may be chance, since the tip of a patch can pass for a ring.
  taken = cells_near(template, centers)
  shortest(steps).any(
    step => missing.count(first => {
      not taken.has(cell_of(template, first.minus(step), 2.0))
        and shows_ring(place_after(template, taken, first, step))
    }) >= 2
  )
}

// Returns the steps from a bubble to the others in its row and its column, and back.
fn steps_in(template: Template, centers: [Point]) -> List<Point> {
  var steps = Map<Cell, Point>()
  for from in template.some_centers(sample_size) {
    for to in centers {
      step = to.minus(from)
      is_in_line = step.x.abs() < template.bubble_width or step.y.abs() < template.bubble_height
      if not is_in_line or step == origin { continue }
      for way in [step, step.scaled(-1.0)] { steps[cell_of(template, way, 8.0)] = way }
    }
  }

  steps.values()
}

// Returns the shortest step toward each side of the page.
fn shortest(steps: [Point]) -> List<Point> {
  geometry.sides.filter_map(side => {
    copy steps.filter(step => step.dot(side) > step.cross(side).abs()).min_by(step => step.length())
  })
}

// Returns the cells, half a ring wide, that are within a fifth of a ring of some bubble's center.
fn cells_near(template: Template, centers: [Point]) -> Set<Cell> {
  (x, y) = (template.bubble_width / 5.0, template.bubble_height / 5.0)
  offsets = [Point { x, y }, Point { x: -x, y }, Point { x, y: -y }, Point { x: -x, y: -y }]
  Set.of(
    centers.flat_map(center => offsets.map(offset => cell_of(template, center.plus(offset), 2.0)))
  )
}

// Steps along a line of bubbles, to the first place that has none.
fn place_after(template: Template, taken: Set<Cell>, first: Point, step: Point) -> Point {
  var place = first
  for _ in 0..taken.size {
    place = place.plus(step)
    if not taken.has(cell_of(template, place, 2.0)) { break }
  }

  place
}

fn cell_of(template: Template, point: Point, cells_in_ring: F64) -> Cell {
  (
    (point.x / template.bubble_width * cells_in_ring).round().to_int_clamped(Int.min_value()),
    (point.y / template.bubble_height * cells_in_ring).round().to_int_clamped(Int.min_value()),
  )
}
