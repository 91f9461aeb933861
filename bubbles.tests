import ./simulator/form { Form }
import ./simulator/paper { Paper, Pen }
import ./simulator/results { Results }
import ./simulator/scanner { Scanner }
import ./src/geometry { Point }
import ./src/output { answered, blank, doubtful, multiple }
import ./src/template { Bubble, Kind }

const card = form.card()

const stale_answer = Answer { status: 99, choices: 99 }

const stale_review = Review {
  question: 99,
  reason: 99,
  suspects: 99,
  region: Region { left: 99, top: 99, right: 99, bottom: 99 },
}

// The caller's arrays, which have room to spare.
type Output {
  answers: List<Answer> = List.filled(12, stale_answer),
  review: List<Review> = List.filled(12, stale_review),
}

fn Output.read(edit self, layout: Form, image: Image) -> Summary {
  read_sheet(layout.template(layout.questions()), image, edit @answers, edit @review)
}

// Returns a word for each question: its letters, or - for blank, * for multiple and ? for doubtful.
fn Output.text(self) -> Text { @answers[..10].map(word_for).join(" ") }

fn word_for(answer: Answer) -> Text {
  if answer.status == blank { return "-" }
  if answer.status == multiple { return "*" }
  if answer.status == doubtful { return "?" }
  expect answer.status == answered

  var letters = ""
  for at, letter in "ABCDE".bytes {
    if (answer.choices >> at) & 1 == 1 { letters.push(letter) }
  }

  letters
}

fn text_of(paper: Paper, scanner: Scanner = Scanner {}) -> Text {
  var out = Output {}
  _ = out.read(paper.form, scanner.scan(paper).image())
  out.text()
}

// Has one of everything, from a writer whose marks have this darkness.
fn mixed_sheet(layout: Form, darkness: F64) -> Paper {
  var paper = Paper.print(layout, 5.0)
  for question in 0..3 { paper.fill(question, question * 2, darkness) }
  paper.fill(3, 0, darkness * 0.18)
  paper.fill(3, 1, darkness)
  paper.fill(5, 3, darkness * 0.18)
  paper.fill(6, 1, darkness)
  paper.fill(6, 3, darkness)
  paper.fill(7, 2, darkness * 0.42)
  paper.tick(8, 4, darkness)
  paper.fill(9, 3, darkness)
  paper
}

test "a sheet reads the same straight, crooked, faint and upside down" {
  scanner = each(
    Scanner {},
    Scanner { degrees: 180.0 },
    Scanner { degrees: -12.0, keystone: 0.02, bow: Point { x: 1.0, y: -1.0 } },
    Scanner { degrees: 93.0, black: 160.0, shading: 0.25, lid: 10.0 },
  )
  expect text_of(mixed_sheet(card, each(0.35, 0.8)), scanner) == "A C E B - - * ? ? D"
}

test "a pale form doesn't make erasures look like marks" {
  // With only two B's left empty, that letter can't be learned, and looks like a light tick.
  (eighth, expected) = each((0, "B B B B B B B A - ?"), (1, "B B B B B B B B ? ?"))
  var paper = Paper.print(card)
  paper.fade(0.25)
  for question in 0..8 {
    paper.fill(question, if question == 7 { eighth } else { 1 }, 0.8)
  }

  paper.fill(0, 3, 0.14)
  paper.fill(8, 3, 0.14)
  paper.fill(9, 3, 0.3)
  expect text_of(paper) == expected
}

test "a multiple-choice question is answered with all of its marks" {
  expect text_of(mixed_sheet(Form { ..card, kind: :multiple_choice }, 0.6))
    == "A C E B - - BD ? ? D"
}

test "flat ovals with no letters are read" {
  rows = card.rows.map(row => row.map(bubble => Bubble { ..bubble, label: 0 }))
  ovals = Form { ..card, rows, bubble_width: 5.2, bubble_height: 3.0 }
  expect text_of(mixed_sheet(ovals, 0.6), Scanner { degrees: 170.0 }) == "A C E B - - * ? ? D"
}

test "bubbles that nearly touch are read" {
  middle = card.center(0, 0)
  rows = card.rows.map(row => row.map(bubble => {
    offset = bubble.center.minus(middle)
    Bubble { ..bubble, center: middle.plus(Point { x: offset.x * 0.82, y: offset.y * 0.76 }) }
  }))

  scanner = Scanner { degrees: 183.0, bow: Point { x: 0.7, y: 1.0 } }
  expect text_of(mixed_sheet(Form { ..card, rows }, 0.6), scanner) == "A C E B - - * ? ? D"
}

test "rows that are printed on a tint are read" {
  var paper = mixed_sheet(card, 0.6)
  for row in 0..10 by 2 {
    paper.line([card.center(row, 0), card.center(row, 4)], 7.0, 0.12)
  }

  expect text_of(paper) == "A C E B - - * ? ? D"
}

test "the template's sizes may be a little off" {
  scale = each(0.9, 0.92, 0.95, 1.08, 1.1)
  layout = Form { ..card, bubble_width: 4.6 * scale, bubble_height: 4.6 * scale }
  var out = Output {}
  _ = out.read(layout, Scanner {}.scan(mixed_sheet(card, 0.6)).image())
  expect out.text() == "A C E B - - * ? ? D"
}

test "a card that's a third as wide as the scanner's bed is read" {
  scanner = Scanner { degrees: 20.0, border: 60.0, lid: each(0.0, 255.0) }
  expect text_of(mixed_sheet(card, 0.6), scanner) == "A C E B - - * ? ? D"
}

test "a zigzag is a mark if it covers the bubble, and doubtful if it's sparse" {
  var paper = mixed_sheet(card, 0.6)
  for (question, strokes) in [(4, 10), (5, 3)] {
    zigzag = List.filled_by(strokes + 1, at => card.center(question, 0).plus(Point {
      x: if at % 2 == 0 { -1.9 } else { 1.9 },
      y: 3.8 * F64(at) / F64(strokes) - 1.9,
    }))

    paper.line(zigzag, 0.5, 0.7)
  }

  expect text_of(paper) == "A C E B A ? * ? ? D"
}

test "a scanner's streak through some bubbles sends them for review" {
  var paper = Paper.print(card)
  for question in 0..10 { paper.fill(question, 0, 0.6) }
  paper.line([card.center(0, 3), card.center(2, 3)], 0.6, 0.9)
  expect text_of(paper) == "? ? ? A A A A A A A"
}

test "an untouched sheet is all blank, and a blackened one is all multiple" {
  var paper = Paper.print(card)
  expect text_of(paper) == "- - - - - - - - - -"
  for at in 0..50 { paper.fill(at / 5, at % 5, 0.7) }
  expect text_of(paper) == "* * * * * * * * * *"
}

test "the review list says what's in doubt, why and where" {
  var paper = mixed_sheet(card, 0.6)
  paper.white_out(card.center(4, 0), 3.0)
  paper.fill(9, 0, 0.95)

  var out = Output {}
  summary = out.read(card, Scanner { border: 0.0, degrees: 180.0 }.scan(paper).image())
  expect summary.review_count == 4
  expect summary.degrees.abs().is_near(180.0, 0.2) and 540 <= summary.mark_darkness <= 660
  expect out.review[..4].map(item => (item.question, item.reason, item.suspects)) == [
    (4, output.illegible, 0b00001),
    (7, output.faint_mark, 0b00100),
    (8, output.partial_mark, 0b10000),
    (9, output.uneven_marks, 0b01001),
  ]

  // Upside down, the last row's bubbles run from (27, 23.5) to (53, 23.5) mm, at 5 pixels to each.
  Region { left, top, right, bottom } = out.review[3].region
  expect [left - 117, top - 100, right - 283, bottom - 135].all(error => error.abs() <= 2)
  expect out.review[4] == stale_review and out.answers[10] == stale_answer
}

test "a sheet of unknown orientation leaves the output untouched" {
  var paper = mixed_sheet(card, 0.6), out = Output {}
  paper.white_out(card.orientation_marks[0], 5.0)
  expect out.read(card, Scanner {}.scan(paper).image()) fails :orientation_unknown
  expect out == Output {}
}

test "the output needs room for every question" {
  var out = each(Output { answers: [stale_answer] }, Output { review: [stale_review] })
  expect out.read(card, Scanner {}.scan(Paper.print(card)).image()) fails :output_too_small
}

test "an image of anything else is refused" (pixels: List<u8>, width: u8) {
  var out = Output {}
  height = pixels.size / max(width, 1)
  expect out.read(card, Image { pixels, width, height, stride: width }) fails :bad_image
    | :no_corner_marks
  expect out == Output {}
}

test "no template makes it panic" (position: Point, size: F64, part: u8) {
  var layout = copy card
  match part % 4 {
    0 => layout.rows[0][0].center = position
    1 => layout.orientation_marks[0] = position
    2 => layout.bubble_width = size
    else => layout.height = size
  }

  var out = Output {}
  _ = out.read(layout, Scanner {}.scan(Paper.print(card, 3.0)).image()) catch _ {
    expect out == Output {}
    return
  }
}

test "a question with 64 choices is read" {
  row = List.filled_by(64, at => Bubble {
    center: Point { x: 20.0 + 6.0 * F64(at % 8), y: 30.0 + 6.0 * F64(at / 8) },
  })

  var paper = Paper.print(Form { ..card, rows: [row] }), out = Output {}
  paper.fill(0, 63, 0.6)
  _ = out.read(paper.form, Scanner { degrees: 180.0 }.scan(paper).image())
  expect out.answers[0] == Answer { status: answered, choices: 1 << 63 }
}

// Draws a form to be scanned at 200 dpi.
fn printed(layout: Form, ink: F64 = 0.7, letter_line: F64 = 0.25) -> Paper {
  Paper.print(layout, 200.0 / 25.4, ink, letter_line: letter_line)
}

const askew = Scanner { degrees: 1.5 }

fn count_kept(paper: Paper, choices: [Int], scanner: Scanner = askew) -> Int {
  results = Results.read(paper, scanner)
  var kept = 0
  for question, choice in choices {
    if results.keeps(question, choice) { kept += 1 }
  }

  kept
}

const all_c = List.filled(100, 2)

test "a small gray fill in every C is kept, even in a faint scan that's upside down" {
  var paper = printed(form.letter())
  for question in 0..100 { paper.dot(question, 2, 2.8, 0.35) }
  scanner = each(askew, Scanner { degrees: 181.0, black: 120.0, white: 245.0 })
  expect count_kept(paper, all_c, scanner) == 100
}

test "a light tick in every C is kept" {
  var paper = printed(form.letter())
  for question in 0..100 { paper.neat_tick(question, 2, 0.35) }
  expect count_kept(paper, all_c) == 100
}

test "a dark dot in every C is kept" {
  var paper = printed(form.letter())
  for question in 0..100 { paper.dot(question, 2, 2.1, 0.6) }
  expect count_kept(paper, all_c) == 100
}

test "small fills are kept on a true-or-false quiz that's nearly all B" {
  var paper = printed(form.grid(80.0, 180.0, 1, 20).with_choices(2))
  choices = List.filled(18, 1) + [0, 0]
  for question, choice in choices { paper.dot(question, choice, 2.3, 0.35) }
  expect count_kept(paper, choices) == 20
}

test "an untouched form is all blank, even with bold black letters" {
  (ink, letter_line) = each((0.7, 0.25), (0.95, 0.4))
  results = Results.read(printed(form.letter(), ink, letter_line), askew)
  expect results.count(blank) == 100 and results.review.is_empty()
}

test "a full fill in every C is answered" {
  var paper = printed(form.letter())
  for question in 0..100 { paper.dot(question, 2, 4.6, 0.6) }
  results = Results.read(paper, askew)
  expect results.answers == List.filled(100, Answer { status: answered, choices: 0b00100 })
  expect results.review.is_empty()
}

test "a solid symbol that's printed in every C goes for review, and is never answered" {
  var paper = printed(card)
  width = each(2.1, 2.5, 3.0)
  for question in 0..10 { paper.disc(card.center(question, 2), width / 2.0, 0.7) }
  expect text_of(paper) == "? ? ? ? ? ? ? ? ? ?"
}

test "the smallest and lightest patch that README.md gives is kept, with no variation to help" {
  var paper = printed(card)
  choice = each(0..5)
  for question in 0..10 { paper.disc(card.center(question, choice), 1.15, 0.2) }
  expect count_kept(paper, List.filled(10, choice)) == 10
}

test "a few dots in one letter don't put its other bubbles in doubt" {
  var paper = printed(card)
  for question in 0..4 { paper.dot(question, 2, 2.8, 0.6) }
  for question in 4..10 { paper.fill(question, 0, 0.6) }
  expect text_of(paper) == "? ? ? ? A A A A A A"
}

test "light ticks are kept in any letter, even a bold one" {
  var paper = each(printed(card), printed(card, 0.95, 0.4))
  choice = each(0..5)
  for question in 0..10 { paper.neat_tick(question, choice, 0.35) }
  expect count_kept(paper, List.filled(10, choice)) == 10
}

test "a light tick and faint smudges don't put their letter's other bubbles in doubt" {
  var paper = printed(card)
  paper.neat_tick(0, 2, 0.35)
  for question in 1..5 { paper.fill(question, 2, 0.04) }
  expect text_of(paper) == "? - - - - - - - - -"
}

test "a sheet reads the same in a brightened scan, apart from what's faint" {
  expect text_of(mixed_sheet(card, 0.8), Scanner { white: 300.0, degrees: 181.0 })
    == "A C E B - - * ? ? D"
}

test "in black and white, dark pencil is kept, however often it's in the same letter" {
  var paper = Paper.print(card, 300.0 / 25.4, 0.7)
  shape = each(0..3)
  for question in 0..10 {
    match shape {
      0 => paper.fill(question, 2, 0.65)
      1 => paper.neat_tick(question, 2, 0.65)
      else => paper.dot(question, 2, 2.3, 0.65)
    }
  }

  expect count_kept(paper, List.filled(10, 2), Scanner { ..askew, threshold: 128 }) == 10
}

test "in a brightened scan, ticks of the darkness that README.md gives are kept in any letter" {
  var paper = printed(card)
  choice = each(0..5)
  for question in 0..10 { paper.neat_tick(question, choice, 0.5) }
  expect count_kept(paper, List.filled(10, choice), Scanner { ..askew, white: 300.0 }) == 10
}

test "light ticks among dark fills are kept" {
  (ink, letter_line) = each((0.7, 0.25), (0.9, 0.35))
  dpi = each(150.0, 200.0)
  var paper = Paper.print(form.letter(), dpi / 25.4, ink, letter_line: letter_line)
  choices = List.filled_by(100, question => question % 5)
  for question, choice in choices {
    if question % 3 == 0 {
      paper.neat_tick(question, choice, 0.35)
    } else {
      paper.fill(question, choice, 0.8)
    }
  }

  expect count_kept(paper, choices) == 100
}

test "a sheet that slipped by a row is refused, even if the scan is faint and noisy" {
  var paper = Paper.print(form.grid(80.0, 200.0, 1, 10).without_letters(), 6.0)
  for question in 0..10 { paper.fill(question, question % 5, 0.9) }
  (black, noise, seed) = each((190.0, 5.0, 16), (200.0, 5.0, 3), (215.0, 4.0, 5))
  scanner = Scanner { bow: Point { x: 0.0, y: -8.0 }, black, noise, seed }
  expect Results.read(paper, scanner) fails :rings_misplaced
}

test "half a fill in every C is kept" {
  var paper = printed(form.letter())
  degrees = each(90.0, 180.0)
  for question in 0..100 { paper.half_fill(question, 2, degrees, 0.35) }
  expect count_kept(paper, all_c) == 100
}

test "light ticks are kept in white bubbles on a tint" {
  var paper = printed(card.without_letters())
  for question in 0..10 {
    paper.tint_around(question, 0.15)
    if question % 2 == 0 {
      paper.neat_tick(question, 2, 0.35)
    } else {
      paper.fill(question, 2, 0.8)
    }
  }

  expect text_of(paper, askew) == "? C ? C ? C ? C ? C"
}

test "a light fill in every C is kept on a tint, and still rivals a second mark" {
  var paper = printed(form.grid(80.0, 180.0, 1, 20))
  for question in 0..20 {
    paper.tint_around(question, 0.3)
    paper.dot(question, 2, 4.6, 0.3)
    if question % 4 == 0 { paper.dot(question, 0, 4.6, 0.3) }
  }

  results = Results.read(paper, askew)
  for question in 0..20 {
    marks: u64 = if question % 4 == 0 { 0b101 } else { 0b100 }
    expect results.is_faithful(question, marks, :single_choice)
  }
}

test "a light fill that spills over its ring is kept among dark ones" {
  var paper = printed(card)
  width = each(6.1, 6.2, 6.3, 6.4)
  for question in 0..10 {
    if question < 3 {
      paper.dot(question, 2, width, 0.33)
    } else {
      paper.fill(question, question % 5, 0.85)
    }
  }

  expect count_kept(paper, [2, 2, 2]) == 3
}

test "light fills that run together on a tight form are kept" {
  rows = List.filled_by(10, row => List.filled_by(5, column => Bubble {
    center: Point { x: 29.4 + 5.3 * F64(column), y: 31.0 + 5.3 * F64(row) },
  }))

  var paper = printed(Form { ..card, rows, kind: :multiple_choice })
  radius = each(3.1, 3.2, 3.3, 3.45)
  for question in 3..6 {
    for choice in 1..4 { paper.disc(paper.form.center(question, choice), radius, 0.3) }
  }

  results = Results.read(paper, askew)
  for question in 3..6 {
    expect results.is_faithful(question, 0b01110, :multiple_choice)
  }
}

test "a column of dark fills that run together isn't taken for a tape" {
  rows = List.filled_by(10, row => List.filled_by(5, column => Bubble {
    center: Point { x: 28.4 + 5.8 * F64(column), y: 29.0 + 5.8 * F64(row) },
  }))

  var paper = printed(Form { ..card, rows })
  radius = each(3.0, 3.15)
  for question in 0..10 { paper.disc(paper.form.center(question, 2), radius, 0.88) }
  expect Results.read(paper, askew).summary.missing_rings == 0
}

test "the shadow of a fold isn't an answer, or a second mark" {
  var paper = printed(form.grid(80.0, 180.0, 1, 20))
  for question in 0..20 by 2 { paper.fill(question, 0, 0.35) }
  question = each(8, 9)
  paper.crease(paper.form.center(question, 2), 60.0, 1.5, 0.5)
  expect Results.read(paper, askew).answers[question].status == doubtful
}

// Whether the question is up for review for a partial mark, with this choice as a suspect.
fn shows_circle(results: Results, question: Int, choice: Int) -> Bool {
  results.review.any(item => {
    item.question == question
      and item.reason == output.partial_mark
      and (item.suspects >> choice) & 1 == 1
  })
}

test "a circle on or around a ring goes for review" {
  var paper = printed(form.letter())
  width = each(4.6, 5.2, 6.2, 6.8)
  for question in 0..100 {
    paper.circle(question, question * question % 7 % 5, width, 0.65)
  }

  results = Results.read(paper, askew)
  for question in 0..100 {
    expect shows_circle(results, question, question * question % 7 % 5)
  }
}

test "a circle around every C goes for review, even in a faint scan that's upside down" {
  var paper = printed(form.letter())
  for question in 0..100 { paper.circle(question, 2, 5.2, 0.65) }
  results = Results.read(paper, Scanner { degrees: 181.0, black: 120.0 })
  for question in 0..100 { expect shows_circle(results, question, 2) }
}

test "a circle puts its own question in doubt, even beside a good fill, and no other" {
  var paper = printed(form.letter())
  for question in 0..10 { paper.circle(question, (question + 1) % 5, 5.2, 0.65) }
  for question in 5..100 { paper.fill(question, question % 5, 0.65) }
  results = Results.read(paper, askew)
  for question in 0..10 { expect shows_circle(results, question, (question + 1) % 5) }

  for question in 10..100 {
    expect results.answers[question] == Answer { status: answered, choices: 1 << (question % 5) }
  }
}

test "a fill that's circled too is answered" {
  var paper = printed(card)
  width = each(4.6, 5.2, 6.9)
  for question in 0..10 {
    paper.fill(question, question % 5, 0.65)
    paper.circle(question, question % 5, width, 0.65)
  }

  expect text_of(paper, askew) == "A B C D E A B C D E"
}

test "circles go for review even if every bubble has one" {
  var paper = printed(card.with_choices(1))
  width = each(5.2, 6.0, 6.8)
  for question in 0..10 { paper.circle(question, 0, width, 0.65) }
  expect text_of(paper, askew) == "? ? ? ? ? ? ? ? ? ?"
}

test "an erased circle is ignored" {
  var paper = printed(card)
  for question in 0..10 { paper.circle(question, 2, 4.6 + 0.25 * F64(question), 0.12) }
  expect text_of(paper, askew) == "- - - - - - - - - -"
}

test "heavy rings and the cells of a table aren't circles" {
  var paper = printed(form.letter())
  has_cells = each(false, true)
  for question in 0..100 {
    if has_cells {
      paper.cells_around(question, 0.2, 0.7)
    } else {
      for choice in 0..5 {
        paper.hoop(paper.form.center(question, choice), 4.6, 0.45, 1.0)
      }
    }
  }

  for question in 0..100 by 2 { paper.fill(question, question % 5, 0.65) }
  results = Results.read(paper, askew)
  for question in 0..100 {
    expect results.is_faithful(
      question,
      if question % 2 == 0 { 1 << (question % 5) } else { 0 },
      :single_choice,
    )
  }

  expect (results.count(answered), results.count(blank)) == (50, 50)
}

test "correction fluid on colored paper doesn't make marks of the bare bubbles beside it" {
  kind = each(Kind.all)
  var paper = printed(Form { ..form.letter(), kind })
  paper.dye(0.4)
  for question in 0..2 { paper.white_out(paper.form.center(question, 1), 2.05) }
  paper.fill(1, 3, 0.65)
  for question in 2..100 { paper.fill(question, question % 5, 0.65) }

  results = Results.read(paper, askew)
  expect results.is_faithful(0, 0, kind) and results.is_faithful(1, 0b01000, kind)
  for question in 2..100 {
    expect results.answers[question] == Answer { status: answered, choices: 1 << (question % 5) }
  }
}

test "a bare bubble isn't answered, even if its neighbor is painted out in every question" {
  var paper = printed(each(card, card.without_letters()).with_choices(2))
  paper.dye(each(0.25, 0.4))
  for question in 0..10 { paper.white_out(paper.form.center(question, 0), 2.05) }
  expect text_of(paper, askew) == "? ? ? ? ? ? ? ? ? ?"
}

test "an erasure beside correction fluid is still an erasure" {
  var paper = printed(card.without_letters().with_choices(2))
  paper.dye(0.4)
  paper.white_out(paper.form.center(0, 0), 2.2)
  paper.fill(0, 1, 0.12)
  for question in 1..10 { paper.fill(question, 0, 0.65) }
  expect text_of(paper, askew) == "- A A A A A A A A A"
}

fn filled_letter() -> Paper {
  var paper = printed(form.letter())
  for question in 0..100 { paper.fill(question, question % 5, 0.65) }
  paper
}

const filled_answers: List<Answer> =
  List.filled_by(100, question => Answer { status: answered, choices: 1 << (question % 5) })

// Reads the paper as the sample form.
fn expect_refused(paper: Paper, scanner: Scanner, expected: Problem) {
  untouched = Output {
    answers: List.filled(100, stale_answer),
    review: List.filled(100, stale_review),
  }

  var out = copy untouched
  _ = out.read(form.letter(), scanner.scan(paper).image()) catch Problem(problem) {
    expect problem == expected and out == untouched
    return
  }

  panic("the sheet was read")
}

test "a logo across from the orientation mark doesn't pass for it in a mirror image" {
  var paper = filled_letter()
  paper.block(Point { x: 185.0, y: 13.0 }, 16.0, 10.0, 0.8)
  scanner = Scanner { degrees: each(1.5, 181.0) }
  expect Results.read(paper, scanner).answers == filled_answers
  expect_refused(paper, Scanner { ..scanner, is_mirrored: true }, :orientation_unknown)
}

test "a round blot doesn't pass for a missing orientation mark" {
  var paper = filled_letter()
  paper.white_out(paper.form.orientation_marks[0], 5.0)
  paper.disc(Point { x: 188.0, y: 268.0 }, 3.0, 0.65)
  expect_refused(paper, askew, :orientation_unknown)
}

test "a pencil line across the orientation mark doesn't spoil it" {
  var paper = filled_letter()
  paper.line([Point { x: 20.0, y: 9.0 }, Point { x: 36.0, y: 16.0 }], 0.5, 0.65)
  expect Results.read(paper, askew).answers == filled_answers
}

fn at_mm(x: F64, y: F64) -> Point { Point { x, y } }

// Returns the whole numbers from `first` to `last`.
fn span(first: Int, last: Int) -> List<Int> { List.filled_by(last - first + 1, at => first + at) }

// The sample form with squares of darkness 92%, and a fill in each question but those given. Here
// and below, questions are numbered from 1.
fn office_sheet(unmarked: [Int] = [], layout: Form = form.letter(), dpi: F64 = 200.0) -> Paper {
  var paper = Paper.print(layout, dpi / 25.4, 0.7)
  for center in layout.orientation_marks + layout.corners() {
    paper.patch(center, form.mark_size, form.mark_size, 0.0, 0.92)
  }

  for question in 0..100 {
    if not unmarked.has(question + 1) { paper.fill(question, question % 5, 0.65) }
  }

  paper
}

// A lid or a patch of darkness 95% has this gray.
const black_lid = 31.0

fn either_way_up(lid: F64 = 250.0) -> Scanner { Scanner { degrees: each(1.5, 178.0), lid } }

// The `hidden` questions have to be illegible, and any but those `near` them have to be answered.
fn expect_damage(results: Results, hidden: [Int], near: [Int]) {
  for question, answer in results.answers {
    if hidden.has(question + 1) {
      expect answer.status == doubtful
      expect results.review.any(
        item => item.question == question and item.reason == output.illegible
      )
    } else {
      expect answer == filled_answers[question]
        or (near.has(question + 1) and answer.status == doubtful)
    }
  }
}

test "the corner of a black patch isn't a fill, and a light one doesn't blank a fill" {
  var paper = office_sheet(span(5, 8))
  if each(false, true) {
    paper.label(at_mm(52.5, 80.5), at_mm(66.0, 108.5), 0.95)
  } else {
    for question in 4..8 { paper.fill(question, 4, 0.65) }
    paper.label(at_mm(51.5, 80.5), at_mm(66.0, 108.5), 0.15)
  }

  results = Results.read(paper, either_way_up())
  expect_damage(results, span(5, 8), [4, 9] + span(30, 33))
  for question in 4..8 { expect results.keeps(question, 4) }
}

test "a label over five questions sends just those for review" {
  var paper = office_sheet()
  paper.label(at_mm(66.0, 122.5), at_mm(105.0, 157.5), each(0.0, 0.95))
  results = Results.read(paper, either_way_up())
  expect_damage(results, span(36, 40), [35, 41])
  expect results.summary.missing_rings == 25
}

test "a sheet that lacks just a tenth of its rings is read" {
  var paper = office_sheet()
  paper.label(at_mm(66.0, 87.5), at_mm(105.0, 157.5), each(0.0, 0.95))
  results = Results.read(paper, either_way_up())
  expect_damage(results, span(31, 40), [30, 41])
  expect results.summary.missing_rings == 50
}

test "a sheet that lacks over a tenth of its rings is refused" {
  var paper = office_sheet()
  paper.label(at_mm(66.0, 87.5), at_mm(105.0, 164.5), 0.0)
  expect_refused(paper, either_way_up(), :rings_misplaced)
}

// Every ring, letter and fill is a row too low.
fn slipped_sheet() -> Paper {
  rows = form.letter().rows.map(row => row.map(bubble => {
    Bubble { ..bubble, center: bubble.center.plus(at_mm(0.0, 7.0)) }
  }))

  office_sheet(layout: Form { ..form.letter(), rows })
}

test "a grid that's a row too low is refused" {
  expect_refused(slipped_sheet(), either_way_up(), :rings_misplaced)
}

test "a sheet whose last row is hidden is refused, since its grid may have slipped" {
  var paper = office_sheet()
  paper.label(at_mm(20.0, 220.5), at_mm(196.0, 230.0), 0.0)
  expect_refused(paper, either_way_up(), :rings_misplaced)
}

test "a black label doesn't darken the sheet's black" {
  var paper = printed(card)
  paper.fade(0.5)
  for question in 0..10 { paper.fill(question, 0, 0.35) }
  whole = Results.read(paper, askew).summary.mark_darkness

  paper.label(at_mm(51.0, 48.0), at_mm(64.0, 62.0), 0.95)
  expect (Results.read(paper, askew).summary.mark_darkness - whole).abs() <= 10
}

test "a corner mark that's taped over doesn't lighten the sheet's black" {
  var paper = mixed_sheet(card, 0.6)
  whole = Results.read(paper, askew).summary.mark_darkness
  paper.patch(card.corners()[1], 6.0, 6.0, 0.0, each(0.15, 0.5))
  expect (Results.read(paper, askew).summary.mark_darkness - whole).abs() <= 10
}

test "the erasures beside hidden marks don't become the writer's usual mark" {
  var paper = printed(form.grid(80.0, 180.0, 1, 20))
  for question in 0..3 { paper.fill(question, 0, 0.65) }
  paper.fill(0, 1, 0.14)
  for question in 8..13 {
    paper.fill(question, 1, 0.14)
    paper.fill(question, 4, 0.65)
  }

  paper.label(at_mm(50.0, 76.0), at_mm(64.0, 111.0), 0.0)
  results = Results.read(paper, askew)
  expect results.summary.mark_darkness >= 600 and results.answers[0].choices == 1
}

test "a black label doesn't make the white bubbles near it seem tinted" {
  var paper = printed(form.grid(80.0, 400.0, 1, 50).with_choices(2))
  for question in 0..50 {
    paper.tint_around(question, 0.15)
    paper.dot(question, 0, 4.6, 0.3)
  }

  for first in [20, 25] {
    paper.patch(paper.form.center(first, 0).plus(at_mm(3.0, 3.5)), 30.0, 14.0, 0.0, 0.95)
  }

  paper.patch(paper.form.center(27, 0), 30.0, 7.0, 0.0, 0.95)
  expect Results.read(paper, askew).answers[23] == Answer { status: answered, choices: 1 }
}

fn damage_of(results: Results) -> (Int, Int) {
  (results.summary.lost_corner, results.summary.missing_rings)
}

test "a whole sheet has no lost corner and no missing rings" {
  expect damage_of(Results.read(office_sheet(), either_way_up())) == (0, 0)
}

test "a sheet is read with any corner torn off, against a white lid or a black one" {
  var paper = office_sheet()
  corner = each(0..4)
  paper.tear(corner, 30.0)
  results = Results.read(paper, either_way_up(each(250.0, black_lid)))
  expect results.answers == filled_answers and damage_of(results) == (corner + 1, 0)
}

test "a sheet is read with a staple through a corner mark" {
  var paper = office_sheet()
  paper.line([at_mm(6.0, 16.0), at_mm(16.0, 6.0)], 0.8, 0.8)
  expect Results.read(paper, either_way_up()).answers == filled_answers
}

test "a sheet is read with a false square near its torn corner" {
  var paper = office_sheet()
  paper.tear(1, 30.0)
  paper.square(each(at_mm(198.0, 18.0), at_mm(197.0, 19.0)))
  results = Results.read(paper, either_way_up())
  expect results.answers == filled_answers and damage_of(results) == (2, 0)
}

test "a torn sheet is read in a faint, shortened and tilted scan, with its erasures" {
  var paper = office_sheet()
  paper.tear(3, 30.0)
  for question in 0..20 {
    paper.disc(paper.form.center(question, (question + 2) % 5), 2.3, 0.14)
  }

  // The scanner's keystone narrows the top of the page, whichever way it's turned.
  results = Results.read(paper, Scanner {
    ..either_way_up(),
    black: 120.0,
    stretch: -0.02,
    keystone: 0.005,
  })

  expect results.answers == filled_answers and results.summary.lost_corner == 4
}

test "a tear through some questions sends just those for review" {
  var paper = office_sheet()
  paper.tear(2, 116.0)
  results = Results.read(paper, either_way_up(each(250.0, black_lid)))
  expect_damage(results, span(96, 100), [94, 95])
  expect results.summary.lost_corner == 3 and 18 <= results.summary.missing_rings <= 20
}

test "rings that are a third gone against a black lid count as missing, even in a blurred scan" {
  var paper = office_sheet()
  paper.tear(2, 116.0)
  scanner = Scanner { degrees: each(-0.7, 181.0), lid: black_lid, blur: 1 }
  expect 19 <= Results.read(paper, scanner).summary.missing_rings <= 20
}

test "a sheet that has lost two corners is refused" {
  var paper = office_sheet()
  for corner in [2, 3] { paper.tear(corner, 30.0) }
  expect_refused(paper, either_way_up(), :no_corner_marks)
}

test "a torn sheet is refused if it has lost its orientation mark, or is a mirror image" {
  var paper = office_sheet()
  is_mirrored = each(false, true)
  if is_mirrored { paper.tear(2, 30.0) } else { paper.tear(0, 48.0) }
  expect_refused(paper, Scanner { ..either_way_up(), is_mirrored }, :orientation_unknown)
}

test "a torn sheet whose grid is a row too low is refused" {
  var paper = slipped_sheet()
  paper.tear(3, 30.0)
  expect_refused(paper, either_way_up(), :rings_misplaced)
}

test "a corner and a question may be outside the image" {
  var paper = office_sheet()
  scanner = Scanner { degrees: 40.0, border: 0.0 }
  scan = scanner.scan(paper)

  // The form's bottom right corner is lowest, and the cut runs through the last few questions.
  height = scan.height - (83.0 * paper.dots_per_mm).to_int_clamped()
  var out = Output {
    answers: List.filled(100, stale_answer),
    review: List.filled(100, stale_review),
  }

  summary = out.read(paper.form, Image { ..scan.image(), height })
  results = Results { answers: out.answers, review: out.review[..summary.review_count], summary }
  expect_damage(results, span(97, 100), [95, 96])
  expect summary.lost_corner == 3

  regions = results.review.map(item => item.region)
  expect regions.all(
    box => 0 <= box.left < box.right <= scan.width and box.top <= box.bottom <= height
  )
  expect regions[0].top < regions[0].bottom and regions.last()?.top == height
}

const survey = Form { ..form.letter(), accepts_ticks: true }

fn unmarked_sheet(layout: Form = survey, dpi: F64 = 200.0) -> Paper {
  office_sheet(span(1, 100), layout, dpi)
}

// Gives each of these questions a tick or a cross, in A, B, C, D and E in turn.
fn tick_in_turn(edit paper: Paper, numbers: [Int], is_cross: Bool = false, pen: Pen = Pen {}) {
  for question in numbers.map(number => number - 1) {
    center = paper.form.center(question, question % 5)
    if is_cross { paper.pen_cross(center, pen) } else { paper.pen_tick(center, pen) }
  }
}

fn doubts_of(results: Results) -> List<(Int, u8, u64)> {
  results.review.map(item => (item.question + 1, item.reason, item.suspects))
}

test "a sheet of ticks or of crosses is answered, if the form accepts them" {
  var paper = unmarked_sheet()
  tick_in_turn(edit paper, span(1, 100), each(false, true))
  results = Results.read(paper, either_way_up())
  expect results.answers == filled_answers and results.review.is_empty()
  expect results.summary.mark_darkness == 0
}

test "ticks and crosses go for review, if the form doesn't accept them" {
  var paper = unmarked_sheet(form.letter())
  tick_in_turn(edit paper, span(1, 100), each(false, true))
  results = Results.read(paper, either_way_up())
  expect results.count(doubtful) == 100
  expect doubts_of(results)
    == span(1, 100).map(number => (number, output.partial_mark, u64(1) << ((number - 1) % 5)))
}

test "one sheet may have fills, ticks and crosses" {
  var paper = office_sheet(span(31, 100), survey)
  tick_in_turn(edit paper, span(31, 60))
  tick_in_turn(edit paper, span(61, 90), is_cross: true)
  results = Results.read(paper, either_way_up())
  expect results.answers[..90] == filled_answers[..90] and results.count(blank) == 10
  expect results.review.is_empty()
}

test "ticks and crosses are answered in a thin light line at 150 dpi, and in a thick pen" {
  (line, darkness, dpi) = each((0.4, 0.5, 150.0), (0.8, 0.9, 200.0))
  var paper = unmarked_sheet(dpi: dpi)
  tick_in_turn(edit paper, span(1, 100), each(false, true), Pen { line, darkness })
  results = Results.read(paper, either_way_up())
  expect results.answers == filled_answers and results.summary.mark_darkness == 0
}

test "a multiple-choice question is answered with all of its ticks, crosses and fills" {
  var paper = unmarked_sheet(Form { ..survey, kind: :multiple_choice })
  for choice in [0, 2, 3] { paper.pen_tick(survey.center(0, choice), Pen {}) }
  paper.pen_cross(survey.center(1, 1), Pen {})
  paper.fill(1, 4, 0.65)
  tick_in_turn(edit paper, span(4, 100))
  results = Results.read(paper, either_way_up())
  expect results.answers[..3].map(answer => (answer.status, answer.choices))
    == [(answered, 13), (answered, 18), (blank, 0)]
  expect results.answers[3..] == filled_answers[3..]
}

test "a circle still goes for review among ticks" {
  var paper = unmarked_sheet()
  tick_in_turn(edit paper, span(1, 9) + span(11, 100))
  paper.circle(9, 1, 6.0, 0.65)
  results = Results.read(paper, either_way_up())
  expect doubts_of(results) == [(10, output.partial_mark, 0b00010)]
  expect results.answers[..9] == filled_answers[..9]
    and results.answers[10..] == filled_answers[10..]
}

const survey_card = Form { ..card, accepts_ticks: true }

test "erased fills and erased ticks aren't answers, and light ones don't spoil a tick" {
  var paper = printed(Form { ..survey_card.without_letters(), kind: each(Kind.all) })
  tick_in_turn(edit paper, span(1, 8))
  paper.fill(0, 3, 0.12)
  paper.fill(1, 1, 0.12)
  paper.fill(2, 0, 0.22)
  for question in [3, 8] {
    paper.pen_tick(card.center(question, 1), Pen { darkness: 0.1 })
  }

  for question in [4, 9] {
    paper.pen_tick(card.center(question, 1), Pen { darkness: 0.25 })
  }

  expect text_of(paper, askew) == "A B ? D ? A B C - ?"
}

test "a pale form doesn't make an erased tick look clear" {
  var paper = printed(survey_card.without_letters())
  paper.fade(0.3)
  tick_in_turn(edit paper, span(1, 9))
  tick_in_turn(edit paper, [10], pen: Pen { darkness: 0.15 })
  expect text_of(paper, askew) == "A B C D E A B C D ?"
}

test "ticks and crosses are answered, however often they're in the same letter" {
  var paper = unmarked_sheet()
  (others, is_cross) = each((0, false), (0, true), (4, false), (40, true))
  choices = List.filled_by(100, question => if question < others { question % 2 } else { 2 })
  for question, choice in choices {
    center = survey.center(question, choice)
    if is_cross { paper.pen_cross(center, Pen {}) } else { paper.pen_tick(center, Pen {}) }
  }

  expect Results.read(paper, askew).answers
    == choices.map(choice => Answer { status: answered, choices: 1 << choice })
}

test "a second mark in a letter that's mostly ticked isn't taken for its print" {
  var paper = printed(survey_card)
  for question in 0..6 { paper.pen_tick(card.center(question, 2), Pen {}) }
  for question in 6..10 { paper.pen_tick(card.center(question, 0), Pen {}) }
  match each(0..3) {
    0 => paper.neat_tick(9, 2, 0.35)
    1 => paper.dot(9, 2, 2.3, 0.25)
    else => paper.pen_tick(card.center(9, 2), Pen {})
  }

  expect text_of(paper, askew) == "C C C C C C A A A ?"
}

test "a lone checkbox is answered with its tick, among bubbles that have letters" {
  var layout = copy survey_card
  layout.rows[9] = [Bubble { center: card.center(9, 0) }]
  var paper = printed(layout)
  paper.pen_tick(card.center(9, 0), Pen {})
  expect text_of(paper, askew) == "- - - - - - - - - A"
}

test "a printed tick or cross is never an answer" {
  var paper = printed(Form { ..survey_card, kind: :multiple_choice })
  pen = Pen { size: each(0.6, 1.0), line: each(0.2, 0.5, 0.8), wander: 0.0 }
  for question in 0..10 {
    paper.pen_tick(card.center(question, 1), pen)
    paper.pen_cross(card.center(question, 3), pen)
  }

  scanner =
    each(askew, Scanner { ..askew, dots_in_pixel: 1.8 }, Scanner { ..askew, threshold: 128 })
  expect Results.read(paper, scanner).count(answered) == 0
}

test "a letter isn't a tick, even if it's painted out of most of its bubbles" {
  var paper = printed(Form { ..survey_card, kind: :multiple_choice })
  paper.dye(each(0.0, 0.4))
  (choice, count) = (each(0, 2), each(4, 8))
  for question in 0..count { paper.white_out(card.center(question, choice), 1.8) }
  expect Results.read(paper, askew).count(answered) == 0
}

test "noise isn't a tick" {
  paper = Paper.print(Form { ..survey_card.without_letters(), kind: :multiple_choice }, 5.0, 0.9)
  scanner = Scanner { black: 195.0, noise: 8.0, seed: each(0..20) }
  expect Results.read(paper, scanner).count(answered) == 0
}

test "a streak, a stray line, a staple and a fold aren't ticks" {
  var paper = printed(Form { ..survey_card, kind: each(Kind.all) })
  paper.line([card.center(0, 3), card.center(2, 3)], 0.6, 0.9)
  paper.line([card.center(4, 0), card.center(4, 0).plus(at_mm(-6.0, -3.0))], 0.5, 0.65)
  paper.line([card.center(6, 4).plus(at_mm(-1.5, 0.0)), at_mm(64.0, 66.0)], 0.8, 0.8)
  paper.crease(card.center(8, 2), 0.0, 0.4, 0.6)
  expect text_of(paper, askew) == "? ? ? - ? - ? - ? -"
}

test "a circle, a zigzag, half a fill and a second mark go for review, even on a survey" {
  var paper = printed(survey_card.without_letters())
  tick_in_turn(edit paper, span(1, 4) + [9, 10])
  paper.circle(0, 0, 5.6, 0.65)
  paper.circle(1, 3, 5.2, 0.65)
  paper.pen_cross(card.center(2, 0), Pen {})
  paper.fill(3, 0, 0.65)
  paper.hoop(card.center(4, 1).plus(at_mm(1.3, 0.5)), 5.0, 0.5, 0.65)
  paper.scribble(5, 2, 3, 0.65)
  paper.half_fill(6, 3, 90.0, 0.65)
  paper.dot(7, 4, 2.6, 0.65)
  results = Results.read(paper, askew)
  expect results.review == Results.of_scan(card.without_letters(), askew.scan(paper)).review[..8]
  expect results.answers[8..] == filled_answers[8..10]
}

test "a tick doesn't answer a question that has a hidden bubble" {
  var paper = printed(survey_card)
  tick_in_turn(edit paper, span(1, 10))
  paper.white_out(card.center(5, 3), 3.0)
  expect text_of(paper, askew) == "A B C D E ? B C D E"
}
