import /simulator/form
import /simulator/paper { Paper }
import /simulator/scanner { Scanner }

const card = form.card()
const center = card.center(4, 4)

// The bubble at `center` is empty or filled.
fn sheet() -> Paper {
  var paper = Paper.print(card, 6.0, 0.7)
  if each(false, true) { paper.fill(4, 4, 0.65) }
  paper
}

fn is_hidden(paper: Paper) -> Bool {
  plane = Scanner { border: 0.0 }.scan(paper).image().check().shrink(1.0)
  ring = Oval {
    center: center.scaled(6.0),
    across: Point { x: 13.8, y: 0.0 },
    down: Point { x: 0.0, y: 13.8 },
  }

  hides(plane, ring, 240.0, 0.87, 2.0)
}

test "the corner of a patch that covers half of a bubble is found, light or dark" {
  var paper = sheet()
  degrees = each(0.0, 52.0)
  paper.patch(center.plus(toward(degrees + 45.0).scaled(5.7)), 10.0, 10.0, degrees, each(0.1, 0.95))
  expect is_hidden(paper)
}

test "a patch is found if it's barely darker than the paper, or lies on a darker one" {
  var paper = sheet()
  if each(false, true) {
    paper.patch(center.plus(Point { x: 4.0, y: 0.0 }), 10.0, 10.0, 0.0, 0.044)
  } else {
    paper.patch(center.plus(Point { x: 4.0, y: 0.0 }), 10.0, 10.0, 0.0, 0.95)
    paper.patch(center.plus(Point { x: 8.0, y: 0.0 }), 10.0, 20.0, 0.0, 0.8)
  }

  expect is_hidden(paper)
}

test "the end of a tape is found" {
  var paper = sheet()
  degrees = each(4.0, 90.0)
  paper.patch(center.plus(toward(degrees).scaled(8.0)), 20.0, 3.2, degrees, each(0.15, 0.65))
  expect is_hidden(paper)
}

test "a light sticker that barely covers a ring is found" {
  var paper = sheet()
  paper.sticker(center, 2.8, 0.15)
  expect is_hidden(paper)
}

test "an erasure, a spilled fill, a circle and a shadow aren't patches" {
  var paper = sheet()
  match each(0..5) {
    0 => paper.disc(center, 2.8, 0.14)
    1 => paper.disc(center.plus(Point { x: 0.8, y: 0.0 }), 2.8, 0.9)
    2 => paper.circle(4, 4, 5.6, 0.65)
    3 => paper.crease(center.plus(Point { x: 3.0, y: 0.0 }), 90.0, 3.0, 0.6)
    else => paper.line([center, center.plus(Point { x: 15.0, y: 0.0 })], 0.8, 0.9)
  }

  expect not is_hidden(paper)
}
