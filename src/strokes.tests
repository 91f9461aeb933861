import /simulator/form { Form }
import /simulator/paper { Paper }

const middle = Point { x: 40.0, y: 55.0 }

fn bare_paper() -> Paper { Paper.print(Form { ..form.card(), rows: [] }, 6.0) }

// The corners are in millimeters from the center of a 4.6 mm ring.
fn draw(edit paper: Paper, corners: [(F64, F64)], width: F64 = 0.5) {
  paper.line(corners.map(((x, y)) => middle.plus(Point { x, y })), width, 0.6)
}

fn sketch_of(paper: Paper) -> Sketch {
  grid.map(point => 1.0 - (paper.light_at(middle.plus(point.scaled(2.3))) else 1.0))
}

fn tick_on(paper: Paper) -> F64? {
  find(sketch_of(paper), List.filled(grid.size, 0.0))?.darkness
}

test "a tick is found, whether it's small or large, thin or thick, or backward" {
  var paper = bare_paper()
  (size, width) = each((0.7, 0.4), (1.0, 0.4), (1.0, 1.0), (1.25, 0.8))
  hand = each(1.0, -1.0)
  corners = [(-1.4, 0.0), (-0.3, 1.4), (1.9, -1.9)]
  draw(edit paper, corners.map(((x, y)) => (x * size * hand, y * size)), width)
  expect tick_on(paper) is some(darkness) and darkness.is_near(0.6, 0.1)
}

test "a slash and a cross are found" {
  var paper = bare_paper()
  width = each(0.4, 1.0)
  draw(edit paper, [(-1.8, -1.8), (1.8, 1.8)], width)
  expect tick_on(paper) is not none
  draw(edit paper, [(1.8, -1.8), (-1.8, 1.8)], width)
  expect tick_on(paper) is not none
}

test "a tick may be rounded" {
  var paper = bare_paper()
  draw(edit paper, [(-1.4, 0.0), (-1.0, 0.9), (-0.5, 1.3), (-0.1, 1.0), (0.7, -0.6), (1.9, -1.9)])
  expect tick_on(paper) is not none
}

test "nothing else is a tick or a cross" {
  var paper = bare_paper()
  match each(0..10) {
    0 => {}
    1 => paper.disc(middle, each(0.4, 0.75, 1.15, 1.5), 0.6)
    2 => paper.hoop(middle, each(2.5, 3.5), 0.5, 0.6)
    3 => paper.block(middle.plus(Point { x: 0.0, y: 1.1 }), 4.0, 2.2, 0.6)
    4 => draw(edit paper, [(-1.5, -1.5), (1.5, -1.2), (-1.5, 1.2), (1.5, 1.5)])
    5 => draw(edit paper, [(0.0, -0.4), (0.0, 0.4)])
    6 => draw(edit paper, [(-1.4, 0.0), (-0.3, 1.4), (4.5, -4.5)])
    7 => draw(edit paper, [(-1.5, -0.9), (-0.6, -1.7), (0.6, -1.7), (1.5, -0.9)], 0.4)
    8 => for x in [-1.2, 1.2] { paper.disc(middle.plus(Point { x, y: 0.0 }), 0.6, 0.6) }
    else => {
      paper.disc(middle, 2.3, 0.25)
      draw(edit paper, [(-1.4, 0.0), (-0.3, 1.4), (1.9, -1.9)])
    }
  }

  expect tick_on(paper) is none
}

test "a tick is followed across a letter that it doesn't darken" {
  var letter = bare_paper(), ticked = bare_paper()
  draw(edit letter, [(0.7, -1.0), (-0.6, -1.0), (-0.6, 0.0), (0.9, 0.0), (0.9, 1.0)], 0.35)
  draw(edit ticked, [(-1.4, 0.0), (-0.3, 1.4), (1.9, -1.9)], 0.4)
  (print, pencil) = (sketch_of(letter), sketch_of(ticked))
  expect find(List.filled_by(grid.size, at => max(print[at], pencil[at])), print) is not none
}
