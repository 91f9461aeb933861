import /simulator/form
import /simulator/paper { Paper }
import /simulator/scanner { Scanner }

// Question 3 has a fill at B, and has lost its ring at D.
fn card_plane() -> Plane {
  var paper = Paper.print(form.card())
  paper.fill(2, 1, 0.7)
  paper.white_out(paper.form.center(2, 3), 3.0)
  Scanner { border: 0.0, black: 130.0 }.scan(paper).image().check().shrink(1.0)
}

const contrast = 0.44
const noise = 1.4

fn ring_of(question: Int, choice: Int) -> Oval {
  Oval {
    center: form.card().center(question, choice).scaled(4.0),
    across: Point { x: 9.2, y: 0.0 },
    down: Point { x: 0.0, y: 9.2 },
  }
}

test "a ring is found to within a pixel, empty or filled" {
  plane = card_plane()
  for ring in [ring_of(0, 0), ring_of(5, 2), ring_of(2, 1)] {
    for error in [origin, Point { x: 0.8, y: -0.3 }, Point { x: -0.55, y: 0.7 }] {
      expected = ring.moved(error)
      found = expected.moved(best_offset(plane, expected, :wide))
      expect found.center.distance(ring.center) < 1.0
      expect is_present(plane, found, contrast, noise)
    }
  }
}

test "there's no ring on bare paper, between rings or off the image" {
  plane = card_plane()
  for shift in [(0.0, 0.0), (1.4, 1.5), (-1.4, 3.0), (0.0, 4.5), (500.0, 0.0)] {
    expected = ring_of(2, 3).moved(Point { x: shift.0, y: shift.1 })
    expect not is_present(
      plane,
      expected.moved(best_offset(plane, expected, :narrow)),
      contrast,
      noise,
    )
  }
}

test "small fills in most of the bubbles don't make the rings seem smaller" {
  var paper = Paper.print(form.card(), ink: 0.3)
  for question in 0..6 { paper.dot(question, 0, 4.2, 0.8) }
  plane = Scanner { border: 0.0 }.scan(paper).image().check().shrink(1.0)
  expect best_scale(plane, List.filled_by(10, question => ring_of(question, 0))) == 1.0
}

test "rings that are hidden don't change the size of the others" {
  var paper = Paper.print(form.card())
  right = each(27.0, 31.0)
  paper.label(Point { x: 15.0, y: 20.0 }, Point { x: right, y: 48.0 }, each(0.0, 0.5, 0.95))
  plane = Scanner { border: 0.0 }.scan(paper).image().check().shrink(1.0)
  showing = List
    .filled_by(10, question => ring_of(question, 0))
    .filter(ring => shows_near(plane, ring, 0.87, noise))
  expect showing.size == 6 and best_scale(plane, showing) == 1.0
}
