import random
import /simulator/form

const card = form.card()

// The card's corners, at 10 pixels for each millimeter.
fn marks(turn: Point, side: F64 = 60.0) -> List<Square> {
  card.corners().map(corner => Square { center: corner.times(turn).scaled(10.0), side })
}

const upright = Point { x: 1.0, y: 0.0 }

fn first_corners(found: [Square]) -> List<Point> {
  placements(card.template([]), found).map(placement => placement[0])
}

test "a rectangle fits both ways up, at any angle" {
  found = marks(each(upright, Point { x: 0.0, y: 1.0 }, Point { x: -0.6, y: 0.8 }))
  expect first_corners(found) == [found[0].center, found[2].center]
}

test "three corners aren't enough" { expect first_corners(marks(upright)[1..]).is_empty() }

test "three corners say where the fourth would be, both ways up, even on a stretched page" {
  whole = marks(each(upright, Point { x: -0.6, y: 0.8 })).map(square => Square {
    ..square,
    center: Point { ..square.center, y: 0.98 * square.center.y },
  })

  lost = each(0..4)
  listed = triples(card.template([]), whole[..lost] + whole[lost + 1..])
  expect listed.map(triple => triple.lost).sorted() == [lost % 2, lost % 2 + 2]
  expect listed.all(triple => triple.placement[triple.lost].distance(whole[lost].center) < 0.001)
}

test "two corners and an orientation mark aren't three corners" {
  letter = form.letter()
  seen = letter.orientation_marks + letter.corners()[1..]
  var found = seen.map(center => Square { center, side: form.mark_size })
  _ = found.remove(each(1..4))
  expect triples(letter.template([]), found).is_empty()
}

test "marks of the wrong size or in the wrong shape don't fit" {
  expect first_corners(marks(upright, each(40.0, 90.0))).is_empty()

  var found = marks(upright)
  found[1].center.x += 100.0
  expect first_corners(found).is_empty()
}

test "the corners are found among a thousand other squares" {
  var found = List.filled_by(1000, at => Square {
    center: Point { x: 250.0 + 10.0 * F64(at % 25), y: 350.0 + 10.0 * F64(at / 25) },
    side: 5.0,
  })

  found.extend(marks(upright))
  expect first_corners(found).size == 2
}

// A missing rival would let a sheet that fits two ways be read one way.
test "a page that fits at all fits in each turn that keeps its shape" (seed: u16) {
  var rng = random.new(seed)
  is_square = rng.chance(0.5)
  layout = form.grid(110.0, if is_square { 110.0 } else { 150.0 }, 1, 10)
  angle = tau * rng.float()
  turn = Point { x: angle.cos(), y: angle.sin() }.scaled(10.0)

  // The corners are up to 1 mm out each way, among up to 200 other squares of their size.
  var found = layout.corners().map(corner => Square {
    center: corner.plus(Point { x: rng.float(), y: rng.float() }).times(turn),
    side: 60.0,
  })

  seen = found.map(square => square.center)
  for _ in 0..rng.below(200) {
    inside = Point { x: 35.0 + 40.0 * rng.float(), y: 35.0 + 40.0 * rng.float() }
    found.push(Square { center: inside.times(turn), side: 60.0 })
  }

  rng.shuffle(edit found)
  listed = placements(layout.template([]), found)
  for first in 0..4 {
    turned = [seen[first], seen[(first + 1) % 4], seen[(first + 2) % 4], seen[(first + 3) % 4]]
    expect listed.has(turned) == (is_square or first % 2 == 0)
  }
}
