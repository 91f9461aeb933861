// Reads random sheets that each have one kind of trouble. A question may go for review, but none
// may be read wrongly or lose a mark.
//
// The arguments are the number of sheets for each kind, and the first seed.

import random { Rng }
import /simulator/conditions { Conditions, between, harsh, ordinary, random_scanner }
import /simulator/form { Form }
import /simulator/paper { Paper }
import /simulator/results { Results }
import /simulator/scanner { Scanner }
import /src/geometry { Point, origin }
import /src/output { doubtful }
import /src/template { Kind }

// `sheets` is how many the gate draws. So that giving up can't pass, `least_settled` percent of the
// questions have to be settled with no review.
table Trouble | sheets: Int | least_settled: Int | may_be_refused: Bool {
  slipped     | 150         | 5                  | true
  one_sided   | 20          | 5                  | false
  tinted      | 50          | 20                 | true  // A ring may be paler than its tint.
  spilled     | 50          | 40                 | false
  creased     | 60          | 50                 | false
  painted     | 60          | 30                 | false
}

// These are always read. Their shadows are missed by any line that passes beside a bubble's center.
const hard_creases = [2571, 21453, 31191]

// `marks` has a set of choices for each question.
data Sheet { paper: Paper, marks: List<u64>, scanner: Scanner }

type Tally { refused: Int = 0, drawn: Int = 0, settled: Int = 0, wrong: Int = 0 }

// Picks one choice in most questions, and none or two in a few.
fn pick_marks(edit rng: Rng, layout: Form) -> List<u64> {
  layout.rows.map(row => {
    count = if rng.chance(0.15) { 0 } else if rng.chance(0.1) { 2 } else { 1 }
    rng.sample(List.filled_by(row.size, choice => u64(1) << choice), count).sum()
  })
}

// Returns the question and the choice of each mark.
fn each_mark(marks: [u64]) -> List<(Int, Int)> {
  var found = List<(Int, Int)>()
  for question, choices in marks {
    for choice in 0..64 {
      if (choices >> choice) & 1 == 1 { found.push((question, choice)) }
    }
  }

  found
}

// The feed has moved the grid by about a row or a column, or has left it alone, in a faint and
// noisy scan. The page is tall, so that the whole grid moves by nearly as much.
fn slipped(edit rng: Rng, seed: Int) -> Sheet {
  lettered = form.grid(80.0, 200.0, 1, rng.between(6, 10)).with_choices(rng.between(2, 5))
  layout = if rng.chance(0.3) { lettered } else { lettered.without_letters() }
  var paper = Paper.print(layout, between(edit rng, 4.0, 6.0), between(edit rng, 0.4, 0.9), seed)
  marks = pick_marks(edit rng, layout)
  for (question, choice) in each_mark(marks) { paper.fill(question, choice, 0.85) }

  slip = match rng.below(4) {
    0 => origin
    1 => Point { x: form.choice_pitch, y: 0.0 }
    else => Point { x: 0.0, y: form.row_pitch }
  }

  scanner = Scanner {
    ..random_scanner(edit rng, Conditions { ..harsh, degrees: 3.0, keystone: 0.0, blur: 0 }),
    bow: slip.scaled(between(edit rng, 1.1, 1.35) * if rng.chance(0.5) { 1.0 } else { -1.0 }),
    black: between(edit rng, 150.0, harsh.black),
  }

  Sheet { paper, marks, scanner }
}

// Has from 12 to 20 questions, with letters.
fn quiz(edit rng: Rng, least_choices: Size = 2) -> Form {
  rows = rng.between(12, 20)
  form.grid(80.0, 40.0 + 7.0 * F64(rows), 1, rows).with_choices(rng.between(least_choices, 5))
}

// Prints a form to be scanned at 150 to 300 dpi.
fn printed(edit rng: Rng, layout: Form, seed: Int) -> Paper {
  Paper.print(layout, between(edit rng, 150.0, 300.0) / 25.4, between(edit rng, 0.25, 0.9), seed)
}

fn sharp_scanner(edit rng: Rng) -> Scanner {
  random_scanner(edit rng, Conditions { ..ordinary, blur: 0 })
}

// One letter is marked every time, with a half fill or a dot that's always to the same side.
fn one_sided(edit rng: Rng, seed: Int) -> Sheet {
  var paper = printed(edit rng, quiz(edit rng), seed)
  choice = rng.below(paper.form.rows[0].size)
  (degrees, darkness) = (between(edit rng, 0.0, 360.0), between(edit rng, 0.25, 0.6))
  toward = Point { x: degrees.to_radians().cos(), y: degrees.to_radians().sin() }
  (is_half, radius) = (rng.chance(0.5), between(edit rng, 1.15, 2.3))
  offset = toward.scaled(between(edit rng, 0.5, 1.15))
  count = paper.form.rows.size
  for question in 0..count {
    if is_half {
      paper.half_fill(question, choice, degrees, darkness)
    } else {
      paper.disc(paper.form.center(question, choice).plus(offset), radius, darkness)
    }
  }

  Sheet { paper, marks: List.filled(count, u64(1) << choice), scanner: sharp_scanner(edit rng) }
}

// The bubbles are white, on a tint that's behind every row or in bands. The marks may be as light
// as README.md allows, and mostly in one letter. Each question has an empty bubble.
fn tinted(edit rng: Rng, seed: Int) -> Sheet {
  lettered = quiz(edit rng, 3)
  var paper =
    printed(edit rng, if rng.chance(0.5) { lettered } else { lettered.without_letters() }, seed)
  (tint, band) = (between(edit rng, 0.03, 0.3), [1, 5, 100, 100][rng.below(4)])
  for question in 0..paper.form.rows.size {
    if question / band % 2 == 0 { paper.tint_around(question, tint) }
  }

  pressure = if rng.chance(0.5) { 0.3 } else { between(edit rng, 0.3, 0.85) }
  has_favorite = rng.chance(0.4)
  marks =
    pick_marks(edit rng, paper.form).map(picked => if has_favorite { u64(0b100) } else { picked })
  for (question, choice) in each_mark(marks) {
    if not has_favorite and rng.chance(0.3) {
      paper.neat_tick(question, choice, between(edit rng, 0.35, 0.5))
    } else {
      paper.fill(question, choice, pressure)
    }
  }

  Sheet { paper, marks, scanner: sharp_scanner(edit rng) }
}

// Among a heavy writer's marks, some are light, and spill over their rings by any amount.
fn spilled(edit rng: Rng, seed: Int) -> Sheet {
  var paper = printed(edit rng, quiz(edit rng), seed)
  marks = pick_marks(edit rng, paper.form)
  for (question, choice) in each_mark(marks) {
    if rng.chance(0.25) {
      paper.dot(question, choice, between(edit rng, 4.6, 7.2), between(edit rng, 0.3, 0.4))
    } else {
      paper.fill(question, choice, 0.85)
    }
  }

  Sheet { paper, marks, scanner: sharp_scanner(edit rng) }
}

// The shadow of a fold passes near a bubble, along the rows or at any angle.
fn creased(edit rng: Rng, seed: Int) -> Sheet {
  lettered = quiz(edit rng)
  var paper =
    printed(edit rng, if rng.chance(0.5) { lettered } else { lettered.without_letters() }, seed)
  marks = pick_marks(edit rng, paper.form)
  pressure = between(edit rng, 0.3, 0.6)
  for (question, choice) in each_mark(marks) { paper.fill(question, choice, pressure) }

  miss = Point { x: between(edit rng, -1.0, 1.0), y: between(edit rng, -1.0, 1.0) }
  paper.crease(
    paper.form.center(rng.below(marks.size), 1).plus(miss),
    if rng.chance(0.3) { 0.0 } else { between(edit rng, 0.0, 180.0) },
    between(edit rng, 0.5, 3.0),
    between(edit rng, 0.1, 0.6),
  )
  Sheet { paper, marks, scanner: sharp_scanner(edit rng) }
}

// The paper is colored, and has correction fluid in a few questions or in most, in any bubbles or
// around them. As README.md says, pencil on the fluid has to be dark, and an erasure beside it is
// only safe if the fluid is rare.
fn painted(edit rng: Rng, seed: Int) -> Sheet {
  lettered = Form { ..quiz(edit rng), kind: Kind.all[rng.below(2)] }
  var paper =
    printed(edit rng, if rng.chance(0.5) { lettered } else { lettered.without_letters() }, seed)
  paper.dye(between(edit rng, 0.05, 0.5))
  marks = pick_marks(edit rng, paper.form)
  (is_rare, pressure) = (rng.chance(0.6), between(edit rng, 0.3, 0.6))
  for question, choices in marks {
    has_fluid = if is_rare { question % 6 == 2 } else { rng.chance(0.8) }
    for choice in 0..paper.form.rows[question].size {
      center = paper.form.center(question, choice)
      is_painted = has_fluid and rng.chance(0.4)
      if is_painted {
        paper.white_out(center, between(edit rng, 1.5, 2.1))
      } else if has_fluid and rng.chance(0.15) {
        paper.white_around(center, 2.6, 3.8)
      }

      if (choices >> choice) & 1 == 0 {
        if has_fluid and is_rare and rng.chance(0.5) {
          paper.fill(question, choice, pressure * between(edit rng, 0.05, 0.2))
        }
      } else if is_painted {
        paper.fill(question, choice, 0.65)
      } else if rng.chance(0.2) {
        paper.neat_tick(question, choice, between(edit rng, 0.35, 0.5))
      } else {
        paper.fill(question, choice, pressure)
      }
    }
  }

  Sheet { paper, marks, scanner: sharp_scanner(edit rng) }
}

fn Tally.add_sheet(edit self, seed: Int, trouble: Trouble) {
  var rng = random.new(seed)
  Sheet { paper, marks, scanner } = match trouble {
    :slipped => slipped(edit rng, seed)
    :one_sided => one_sided(edit rng, seed)
    :tinted => tinted(edit rng, seed)
    :spilled => spilled(edit rng, seed)
    :creased => creased(edit rng, seed)
    :painted => painted(edit rng, seed)
  }

  @drawn += marks.size
  results = Results.read(paper, scanner) catch problem {
    @refused += 1
    if not trouble.may_be_refused {
      Console.print("{trouble.name}, seed {seed}: {problem.message()}")
    }

    return
  }

  for question, answer in results.answers {
    if not results.is_faithful(question, marks[question], paper.form.kind) {
      @wrong += 1
      Console.print(
        "{trouble.name}, seed {seed}, question {question}: read {answer}, drew {marks[question]}"
      )
    } else if answer.status != doubtful {
      @settled += 1
    }
  }
}

fn main() -> u8 {
  (sheets, first_seed) = match Env.args().map(arg => arg.to_int()) {
    [] => (none, 0)
    [some(count), some(seed)] => (some(count), seed)
    else => panic("the arguments are a number of sheets and the first seed")
  }

  var has_passed = true
  for trouble in Trouble.all {
    var tally = Tally {}
    for seed in first_seed..first_seed + (sheets else trouble.sheets) {
      tally.add_sheet(seed, trouble)
    }

    if trouble == :creased {
      for seed in hard_creases { tally.add_sheet(seed, trouble) }
    }

    Tally { refused, drawn, settled, wrong } = tally
    Console.print(
      "{trouble.name}: {refused} sheets refused; of {drawn} questions, {settled} settled, {wrong} wrong"
    )
    is_useful =
      settled * 100 >= drawn * trouble.least_settled and (trouble.may_be_refused or refused == 0)
    if wrong > 0 or not is_useful { has_passed = false }
  }

  if has_passed { 0 } else { 1 }
}
