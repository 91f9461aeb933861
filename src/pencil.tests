import ./registration
import /simulator/form { Form }
import /simulator/paper { Paper }
import /simulator/scanner { Scanner }

const card = form.card()

fn measures_of(paper: Paper, scanner: Scanner = Scanner {}) -> List<List<Measure>> {
  template = paper.form.template(paper.form.questions())
  measure(registration.register(template, scanner.scan(paper).image().check()), :gray)
}

fn is_clean(bubble: Measure) -> Bool {
  bubble.is_legible and bubble.darkness < 40 and bubble.peak < 150
}

test "rings and letters leave nothing, however dark they're printed" {
  paper = Paper.print(card, 6.0, ink: each(0.25, 0.95))
  expect measures_of(paper, Scanner { degrees: 5.0 }).all(row => row.all(is_clean))
}

test "a fill measures the same in a crisp scan and a faint one" {
  var paper = Paper.print(card)
  paper.fill(0, 0, 0.7)
  paper.fill(1, 4, 0.3)
  paper.fill(2, 2, 0.12)
  measures = measures_of(paper, each(Scanner {}, Scanner { black: 170.0, shading: 0.3 }))
  expect 620 <= measures[0][0].darkness <= 760
  expect 260 <= measures[1][4].darkness <= 340
  expect 90 <= measures[2][2].darkness <= 160
  expect is_clean(measures[0][1])
}

test "a tick has a high peak and little darkness" {
  var paper = Paper.print(card)
  paper.tick(3, 1, 0.7)
  ticked = measures_of(paper)[3][1]
  expect ticked.darkness < 250 and ticked.peak > 450
}

test "a letter that's filled every time isn't taken for print" {
  var paper = Paper.print(card)
  for question in 0..10 { paper.fill(question, 2, 0.25) }
  expect measures_of(paper).all(row => row[2].darkness >= 200)
}

test "a letter that's ticked every time isn't taken for print" (seed: u8) {
  var paper = Paper.print(card, seed: seed)
  for question in 0..10 { paper.tick(question, 2, 0.4) }
  expect measures_of(paper).all(row => row[2].peak >= 180)
}

test "a bubble under a blot or correction fluid is illegible" {
  var paper = Paper.print(card)
  paper.disc(card.center(1, 0), 4.0, 0.4)
  paper.white_out(card.center(7, 3), 3.0)
  measures = measures_of(paper)
  expect not measures[1][0].is_legible and not measures[7][3].is_legible
  expect measures.sum(row => row.count(is_clean)) >= 45
}

test "ticks that nearly coincide aren't taken for print" {
  var paper = Paper.print(card, seed: 126)
  for question in 0..10 { paper.tick(question, 2, 0.4) }
  expect measures_of(paper).all(row => row[2].peak >= 180)
}
