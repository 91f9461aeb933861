import /simulator/form

const card = form.card()

// The card's corners, at 10 pixels for each millimeter.
fn marks(turn: Point, side: F64 = 60.0) -> List<Square> {
  card.corners().map(corner => Square { center: corner.times(turn).scaled(10.0), side })
}

const upright = Point { x: 1.0, y: 0.0 }

fn first_corners(found: [Square]) -> List<Point> {
  placements(card.template([]), found).map(placement => placement[0])
}

test "a rectangle fits both ways up, at any angle" {
  found = marks(each(upright, Point { x: 0.0, y: 1.0 }, Point { x: -0.6, y: 0.8 }))
  expect first_corners(found) == [found[0].center, found[2].center]
}

test "three corners aren't enough" { expect first_corners(marks(upright)[1..]).is_empty() }

test "marks of the wrong size or in the wrong shape don't fit" {
  expect first_corners(marks(upright, each(40.0, 90.0))).is_empty()

  var found = marks(upright)
  found[1].center.x += 100.0
  expect first_corners(found).is_empty()
}

test "the corners are found among a thousand other squares" {
  var found = List.filled_by(1000, at => Square {
    center: Point { x: 250.0 + 10.0 * F64(at % 25), y: 350.0 + 10.0 * F64(at / 25) },
    side: 5.0,
  })

  found.extend(marks(upright))
  expect first_corners(found).size == 2
}
