import /simulator/form { Form }

const letter = form.letter()
const down = Point { x: 0.0, y: form.row_pitch }

fn centers_of(layout: Form) -> List<Point> { layout.template(layout.questions()).centers() }

fn may_have_slipped(layout: Form, printed: [Point]) -> Bool {
  is_possible(
    layout.template(layout.questions()),
    place => printed.any(ring => ring.distance(place) < 0.5),
  )
}

test "a grid is in its place if a row or a column away it would show fewer rings" {
  expect not may_have_slipped(letter, centers_of(letter))

  // The last row is gone but for one ring.
  expect not may_have_slipped(
    letter,
    centers_of(letter).filter(ring => ring.y < 220.0 or ring.x < 30.0),
  )
}

test "a lost row or column at the edge could be a slip" {
  wide = form.grid(500.0, 80.0, 10, 4)
  side = each(geometry.sides)
  edge = centers_of(wide).map(ring => ring.dot(side)).max() else never

  // That's one choice, or a whole column of questions.
  depth = if side.y == 0.0 and each(false, true) { 30.0 } else { 1.0 }
  is_one_choice = side.y == 0.0 and depth == 1.0
  printed = centers_of(wide).filter(ring => ring.dot(side) < edge - depth)
  expect may_have_slipped(wide, printed) == not is_one_choice
}

test "with spare rings beyond the grid, a slip can't be ruled out" {
  centers = centers_of(letter)
  step = each(down, Point { x: -form.choice_pitch, y: 0.0 })
  expect may_have_slipped(letter, centers + centers.map(ring => ring.plus(step)))
}

test "a slip is found in one column of questions" {
  printed = centers_of(letter).map(ring => if ring.x > 160.0 { ring.plus(down) } else { ring })
  expect may_have_slipped(letter, printed)
}

test "one stray ring across from a lost one isn't a slip" {
  printed = centers_of(letter)[1..] + [letter.center(24, 0).plus(down)]
  expect not may_have_slipped(letter, printed)
}

test "a lost ring isn't the start of a line if the one before it is right on a cell's center" {
  ovals = Form { ..form.grid(170.0, 159.0, 3, 17), bubble_width: 5.2, bubble_height: 3.6 }
  centers = centers_of(ovals)
  lost = ovals.center(34, each(0..5))
  expect not may_have_slipped(ovals, centers.filter(ring => ring != lost))
}

test "a slip is found in staggered rows, in any order, and by a whole group of rows" {
  var layout = form.grid(80.0, 300.0, 1, 24)
  is_staggered = each(false, true)
  for row, edit bubbles in layout.rows {
    aside = Point { x: if is_staggered { 3.25 * F64(row % 2) } else { 0.0 }, y: 3.0 * F64(row / 2) }
    for edit bubble in bubbles { bubble.center = bubble.center.plus(aside) }
  }

  layout.rows = List.filled_by(24, at => layout.rows[at * 7 % 24])
  centers = centers_of(layout)
  expect not may_have_slipped(layout, centers)
  expect may_have_slipped(layout, centers.map(ring => ring.plus(Point { x: 0.0, y: 17.0 })))
}
