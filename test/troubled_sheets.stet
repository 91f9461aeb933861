// Reads random sheets that each have one kind of trouble. A question may go for review, but none
// may be read wrongly or lose a mark.
//
// The arguments are the number of sheets for each kind, and the first seed.

import random { Rng }
import /simulator/conditions { Conditions, between, harsh, ordinary, random_scanner }
import /simulator/form { Form }
import /simulator/paper { Paper }
import /simulator/results { Results }
import /simulator/scanner { Scanner }
import /src/geometry { Point, origin }
import /src/output { doubtful }

// So that giving up can't pass, this percentage of the questions have to be settled with no review.
table Trouble | least_settled: Int | may_be_refused: Bool {
  slipped     | 5                  | true
  one_sided   | 5                  | false
}

// `marks` has a set of choices for each question.
data Sheet { paper: Paper, marks: List<u64>, scanner: Scanner }

type Tally { refused: Int = 0, drawn: Int = 0, settled: Int = 0, wrong: Int = 0 }

// Marks most questions once and a few twice. `draw` is given the question and the choice.
fn mark_all(
  edit paper: Paper,
  edit rng: Rng,
  draw: fn(edit Paper, edit Rng, Int, Int),
) -> List<u64> {
  List.filled_by(paper.form.rows.size, question => {
    choices = List.filled_by(paper.form.rows[question].size, choice => choice)
    count = if rng.chance(0.15) { 0 } else if rng.chance(0.1) { 2 } else { 1 }
    var marks: u64 = 0
    for choice in rng.sample(choices, count) {
      draw(edit paper, edit rng, question, choice)
      marks |= u64(1) << choice
    }

    marks
  })
}

// The feed has moved the grid by about a row or a column, or has left it alone, in a faint and
// noisy scan. The page is tall, so that the whole grid moves by nearly as much.
fn slipped(edit rng: Rng, seed: Int) -> Sheet {
  lettered = form.grid(80.0, 200.0, 1, rng.between(6, 10)).with_choices(rng.between(2, 5))
  layout = if rng.chance(0.3) { lettered } else { lettered.without_letters() }
  var paper = Paper.print(layout, between(edit rng, 4.0, 6.0), between(edit rng, 0.4, 0.9), seed)
  marks = mark_all(
    edit paper,
    edit rng,
    (edit page, edit _, question, choice) => page.fill(question, choice, 0.85),
  )

  slip = match rng.below(4) {
    0 => origin
    1 => Point { x: form.choice_pitch, y: 0.0 }
    else => Point { x: 0.0, y: form.row_pitch }
  }

  scanner = Scanner {
    ..random_scanner(edit rng, Conditions { ..harsh, degrees: 3.0, keystone: 0.0, blur: 0 }),
    bow: slip.scaled(between(edit rng, 1.1, 1.35) * if rng.chance(0.5) { 1.0 } else { -1.0 }),
    black: between(edit rng, 150.0, harsh.black),
  }

  Sheet { paper, marks, scanner }
}

// Has from 12 to 20 questions, with letters.
fn quiz(edit rng: Rng) -> Form {
  rows = rng.between(12, 20)
  form.grid(80.0, 40.0 + 7.0 * F64(rows), 1, rows).with_choices(rng.between(2, 5))
}

// Prints a form to be scanned at 150 to 300 dpi.
fn printed(edit rng: Rng, layout: Form, seed: Int) -> Paper {
  Paper.print(layout, between(edit rng, 150.0, 300.0) / 25.4, between(edit rng, 0.25, 0.9), seed)
}

fn sharp_scanner(edit rng: Rng) -> Scanner {
  random_scanner(edit rng, Conditions { ..ordinary, blur: 0 })
}

// One letter is marked every time, with a half fill or a dot that's always to the same side.
fn one_sided(edit rng: Rng, seed: Int) -> Sheet {
  var paper = printed(edit rng, quiz(edit rng), seed)
  choice = rng.below(paper.form.rows[0].size)
  (degrees, darkness) = (between(edit rng, 0.0, 360.0), between(edit rng, 0.25, 0.6))
  toward = Point { x: degrees.to_radians().cos(), y: degrees.to_radians().sin() }
  (is_half, radius) = (rng.chance(0.5), between(edit rng, 1.15, 2.3))
  offset = toward.scaled(between(edit rng, 0.5, 1.15))
  count = paper.form.rows.size
  for question in 0..count {
    if is_half {
      paper.half_fill(question, choice, degrees, darkness)
    } else {
      paper.disc(paper.form.center(question, choice).plus(offset), radius, darkness)
    }
  }

  Sheet { paper, marks: List.filled(count, u64(1) << choice), scanner: sharp_scanner(edit rng) }
}

fn Tally.add_sheet(edit self, seed: Int, trouble: Trouble) {
  var rng = random.new(seed)
  Sheet { paper, marks, scanner } = match trouble {
    :slipped => slipped(edit rng, seed)
    :one_sided => one_sided(edit rng, seed)
  }

  @drawn += marks.size
  results = Results.read(paper, scanner) catch _ {
    @refused += 1
    return
  }

  for question, answer in results.answers {
    if not results.is_faithful(question, marks[question], paper.form.kind) {
      @wrong += 1
      Console.print(
        "{trouble.name}, seed {seed}, question {question}: read {answer}, drew {marks[question]}"
      )
    } else if answer.status != doubtful {
      @settled += 1
    }
  }
}

fn main() -> u8 {
  (sheets, first_seed) = match Env.args().map(arg => arg.to_int()) {
    [] => (150, 0)
    [some(count), some(seed)] => (count, seed)
    else => panic("the arguments are a number of sheets and the first seed")
  }

  var has_passed = true
  for trouble in Trouble.all {
    var tally = Tally {}
    for seed in first_seed..first_seed + sheets { tally.add_sheet(seed, trouble) }
    Tally { refused, drawn, settled, wrong } = tally
    Console.print(
      "{trouble.name}: {refused} sheets refused; of {drawn} questions, {settled} settled, {wrong} wrong"
    )
    is_useful =
      settled * 100 >= drawn * trouble.least_settled and (trouble.may_be_refused or refused == 0)
    if wrong > 0 or not is_useful { has_passed = false }
  }

  if has_passed { 0 } else { 1 }
}
