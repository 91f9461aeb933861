import /simulator/form { Form }
import /simulator/paper { Paper }
import /simulator/scanner { Scanner }

const card = form.card()

fn register_as(layout: Form, paper: Paper, scanner: Scanner = Scanner {}) -> Registration {
  register(layout.template(layout.questions()), scanner.scan(paper).image().check())
}

// Expects each bubble to be found within a quarter of a millimeter of where it was printed.
fn expect_lined_up(paper: Paper, scanner: Scanner) {
  scan = scanner.scan(paper)
  found = register(paper.form.template(paper.form.questions()), scan.image().check())
  expect (found.degrees - scanner.degrees).to_radians().cos() > 0.999
  for question, sites in found.sites {
    for choice, site in sites {
      seen = scanner.page_point(paper, scan, site.oval.center)
      expect site.has_ring and seen.distance(paper.form.center(question, choice)) < 0.25
    }
  }
}

test "a sheet is lined up at any angle" {
  expect_lined_up(Paper.print(card), Scanner { degrees: each(0.0, -7.0, 90.0, 180.0, 225.0) })
}

test "a tilted, stretched and bowed sheet is lined up" {
  bow = Point { x: -1.0, y: 1.5 }
  expect_lined_up(Paper.print(card), Scanner { degrees: 176.0, keystone: 0.02, stretch: 0.03, bow })
}

test "a faint, unevenly lit sheet on a black lid is lined up" {
  expect_lined_up(Paper.print(card), Scanner { degrees: 3.0, black: 190.0, shading: 0.3, lid: 5.0 })
}

test "a form with no orientation mark is turned by its rings, if they aren't symmetric" {
  lopsided = Form { ..card, orientation_marks: [], rows: card.rows[..6] }
  expect_lined_up(Paper.print(lopsided), Scanner { degrees: each(0.0, 180.0) })
}

test "a form that looks the same upside down is refused, or nearly the same" {
  tall = form.grid(80.0, 160.0, 1, 16)
  symmetric = Form { ..tall, orientation_marks: [], rows: tall.rows[..each(16, 15)] }
  expect register_as(symmetric, Paper.print(symmetric)) fails :orientation_unknown
}

test "a sheet is refused if its orientation mark is gone" {
  var paper = Paper.print(card)
  paper.white_out(card.orientation_marks[0], 5.0)
  expect register_as(card, paper) fails :orientation_unknown
}

test "a sheet is refused if a doodle imitates its orientation mark" {
  var paper = Paper.print(card)
  paper.block(Point { x: 52.0, y: 98.0 }, 5.0, 5.0, 0.7)
  expect register_as(card, paper) fails :orientation_unknown
}

test "a round doodle doesn't imitate it, even if it's crossed out" {
  var paper = Paper.print(card, 8.0)
  paper.disc(Point { x: 52.0, y: 98.0 }, each(2.5, 3.0, 3.5), 0.7)
  expect_lined_up(paper, Scanner {})
  paper.line([Point { x: 47.0, y: 93.0 }, Point { x: 57.0, y: 103.0 }], 0.5, 0.7)
  paper.line([Point { x: 57.0, y: 93.0 }, Point { x: 47.0, y: 103.0 }], 0.5, 0.7)
  expect_lined_up(paper, Scanner {})
}

test "an orientation mark may be a little off in size or place, and have a streak in it" {
  var paper = Paper.print(card, 8.0)
  paper.white_out(card.orientation_marks[0], 5.0)
  (side, center) = (each(5.0, 7.5), card.orientation_marks[0].plus(Point { x: 1.0, y: -0.8 }))
  paper.block(center, side, side, 0.95)
  for step in -40..=40 {
    paper.white_out(center.plus(Point { x: 0.9, y: 0.1 * F64(step) }), 0.2)
  }

  expect_lined_up(paper, Scanner { degrees: 182.0 })
}

test "a mirror image is refused" {
  scanner = Scanner { is_mirrored: true, degrees: each(0.0, 180.0) }
  expect register_as(card, Paper.print(card), scanner) fails :orientation_unknown
}

test "a sheet is lined up without one corner mark, and refused without two" {
  var paper = Paper.print(card)
  lost = each(0..4)
  paper.white_out(card.corners()[lost], 6.0)
  expect_lined_up(paper, Scanner { degrees: 93.0 })
  expect register_as(card, paper).lost_corner == lost

  paper.white_out(card.corners()[(lost + each(1, 2)) % 4], 6.0)
  expect register_as(card, paper) fails :no_corner_marks
}

test "a tilted, stretched and bowed sheet is lined up without one corner mark" {
  var paper = Paper.print(form.letter())
  paper.tear(each(0..4), 30.0)
  bow = Point { x: -0.7, y: 1.0 }
  expect_lined_up(paper, Scanner {
    degrees: 176.0,
    keystone: each(-0.015, 0.015),
    stretch: 0.01,
    bow,
  })
}

test "three blots that lie as corners do aren't taken for them, unless the rings agree" {
  var paper = Paper.print(form.letter())
  for corner in [2, 3] { paper.tear(corner, 30.0) }
  for corner in form.letter().corners()[..3] {
    paper.block(corner.scaled(0.5).plus(Point { x: 8.0, y: 110.0 }), 3.0, 3.0, 0.9)
  }

  expect register_as(paper.form, paper) fails :no_corner_marks
}

test "a false corner mark doesn't make a sharp scan seem blurred" {
  var paper = Paper.print(form.grid(80.0, 131.0, 1, 13).with_choices(2), 7.0)
  paper.white_out(paper.form.corners()[2], 5.0)
  paper.square(
    paper.form.corners()[2].minus(Point { x: 1.0, y: 1.0 }.scaled(each(2.0, 3.0, 4.0, 5.0)))
  )
  expect register_as(paper.form, paper, Scanner { blur: 1 }) succeeds
}

test "a sheet that fits both ways up without one corner mark is refused" {
  var paper = Paper.print(card)
  paper.tear(each(0..4), 30.0)
  paper.block(Point { x: 52.0, y: 98.0 }, 5.0, 5.0, 0.7)
  expect register_as(card, paper) fails :orientation_unknown
}

test "a sheet is refused if its grid is off by half a row, a row or a column" {
  shift = each(Point { x: 0.0, y: 3.5 }, Point { x: 0.0, y: 7.0 }, Point { x: -6.5, y: 0.0 })
  var shifted = copy card
  for edit row in shifted.rows {
    for edit bubble in row { bubble.center = bubble.center.plus(shift) }
  }

  expect register_as(card, Paper.print(shifted)) fails :rings_misplaced
}

test "a scan with too few pixels is refused" {
  expect register_as(card, Paper.print(card, 2.4)) fails :too_coarse
}

test "a scan is refused if it's too blurred to tell a tick from an erasure" {
  expect register_as(card, Paper.print(card), Scanner { blur: 1 }) succeeds
  expect register_as(card, Paper.print(card), Scanner { blur: 5, noise: 8.0 }) fails :too_coarse
}

test "dark dots that are a little smaller than their pale rings don't hide them" {
  var paper = Paper.print(card, 8.0, ink: 0.27)
  width = each(3.4, 3.8, 4.0)
  for question in 0..10 { paper.dot(question, question % 5, width, 0.8) }
  expect_lined_up(paper, Scanner { degrees: 2.0 })
}

test "the few empty rings are found where most bubbles have a small fill" {
  var paper = Paper.print(card.with_choices(1), 6.0, ink: 0.2)
  for question in 2..10 { paper.dot(question, 0, 4.2, 0.8) }
  expect_lined_up(paper, Scanner { degrees: 2.0 })
}

test "a square form is read in each quarter turn, unless a doodle makes a second one fit" {
  // The 25 rings lie the same way after a quarter turn.
  rows = List.filled_by(5, row => List.filled_by(5, column => Bubble {
    center: Point { x: 26.0 + 7.0 * F64(column), y: 26.0 + 7.0 * F64(row) },
  }))

  var paper = Paper.print(Form { ..card, height: 80.0, rows })
  scanner = Scanner { degrees: each(0.0, 90.0, 180.0, 270.0) }
  expect_lined_up(paper, scanner)

  (x, y) = each((68.0, 28.0), (52.0, 68.0), (12.0, 52.0))
  paper.block(Point { x, y }, 5.0, 5.0, 0.7)
  expect register_as(paper.form, paper, scanner) fails :orientation_unknown
}

test "a ring is found inside a pencil circle of any size" {
  var paper = Paper.print(card, 8.0, ink: each(0.3, 0.7))
  width = each(5.8, 6.0, 6.2, 6.4, 6.6)
  for question in 0..10 { paper.circle(question, question % 5, width, 0.65) }
  expect_lined_up(paper, Scanner { degrees: 2.0 })
}

test "the shadow of a fold beside the orientation mark doesn't spoil it" {
  var paper = Paper.print(card, 6.0)
  paper.crease(
    card.orientation_marks[0].plus(Point { x: each(0.0, 3.5), y: 0.0 }),
    each(45.0, 90.0),
    2.0,
    0.6,
  )
  expect_lined_up(paper, Scanner { degrees: 2.0 })
}
