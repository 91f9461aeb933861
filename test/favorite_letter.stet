// Reads random sheets from students who favor one letter, anywhere from slightly to always. Every
// mark has to be kept, and nothing that's printed may be answered. The arguments are the number of
// sheets and the first seed.

import random { Rng }
import /simulator/conditions { between }
import /simulator/form { Form }
import /simulator/paper { Paper }
import /simulator/results { Results }
import /simulator/scanner { Scanner }
import /src/output { answered }
import /src/template { Bubble }

// How a student marks a bubble. A dot has a width, which may be as large as the ring's.
type Shape = fill | tick | neat_tick | dot(F64)

// These sheets are always read.
const hard_seeds: List<Int> = lost_to_print + hidden_by_bold_letters + pale_rings

// A mark is lost if the print is learned from marked bubbles.
const lost_to_print: List<Int> = [2114]

// A bold black letter hides most of each light tick.
const hidden_by_bold_letters: List<Int> = [51128, 51138, 52819]

// These are refused if dark pencil can draw the search away from a pale ring.
const pale_rings: List<Int> = [
  382, 703, 707, 714, 721, 1112, 1990, 2047, 2072, 2102, 2614, 3084, 3141, 3167,
]

fn random_form(edit rng: Rng) -> Form {
  rows = rng.between(10, 25)
  columns = if rng.chance(0.2) { 4 } else { 1 }
  lettered = form.grid(35.0 + 45.0 * F64(columns), 40.0 + 7.0 * F64(rows), columns, rows)
    .with_choices(rng.between(1, 5))
  if rng.chance(0.85) { return lettered }
  Form {
    ..lettered,
    rows: lettered.rows.map(row => row.map(bubble => Bubble { ..bubble, label: 0 })),
  }
}

fn random_shape(edit rng: Rng) -> Shape {
  match rng.below(8) {
    0 => :fill
    1 => :tick
    2 | 3 => :neat_tick
    4 | 5 => :dot(between(edit rng, 2.1, 2.8))
    else => :dot(between(edit rng, 2.8, 4.6))
  }
}

fn random_scanner(edit rng: Rng) -> Scanner {
  Scanner {
    degrees: 90.0 * F64(rng.below(4)) + between(edit rng, -10.0, 10.0),
    black: between(edit rng, 0.0, 150.0),
    shading: between(edit rng, 0.0, 0.25),
    noise: between(edit rng, 0.0, 3.0),
    seed: rng.below(1_000_000),
  }
}

fn mark(edit paper: Paper, question: Int, choice: Int, shape: Shape, darkness: F64) {
  match shape {
    :fill => paper.fill(question, choice, darkness)
    :tick => paper.tick(question, choice, darkness)
    :neat_tick => paper.neat_tick(question, choice, darkness)
    :dot(width) => paper.dot(question, choice, width, darkness)
  }
}

// Marks the sheet, and returns each question's choice, or none if it was skipped.
fn take_test(edit paper: Paper, edit rng: Rng) -> List<Int?> {
  choice_count = paper.form.rows[0].size
  favorite = rng.below(choice_count)
  loyalty = if rng.chance(0.3) { 1.0 } else { rng.float() }
  shape = random_shape(edit rng)
  darkness = if rng.chance(0.5) { 0.35 } else { between(edit rng, 0.35, 0.8) }

  List.filled_by(paper.form.rows.size, question => {
    is_loyal = rng.chance(loyalty)
    if not is_loyal and rng.chance(0.2) { return none }
    choice = if is_loyal { favorite } else { rng.below(choice_count) }
    mark(edit paper, question, choice, shape, darkness)
    some(choice)
  })
}

// Returns how many of the sheet's questions lost their mark, or were given one.
fn count_misread(seed: Int) -> Int {
  var rng = random.new(seed)
  var paper = Paper.print(
    random_form(edit rng),
    dots_per_mm: between(edit rng, 150.0, 300.0) / 25.4,
    ink: between(edit rng, 0.25, 0.9),
    seed: seed,
    letter_line: between(edit rng, 0.2, 0.4),
  )
  choices = take_test(edit paper, edit rng)
  results = Results.read(paper, random_scanner(edit rng))

  var misread = 0
  for question, drawn in choices {
    is_right = match drawn {
      some(choice) => results.keeps(question, choice)
      none => results.answers[question].status != answered
    }

    if not is_right { misread += 1 }
  }

  misread
}

fn main() -> u8 {
  (sheets, first_seed) = match Env.args().map(arg => arg.to_int()) {
    [] => (200, 0)
    [some(count), some(seed)] => (count, seed)
    else => panic("the arguments are a number of sheets and the first seed")
  }

  var failed = 0, refused = 0
  drawn = List.filled_by(sheets, at => first_seed + at)
  seeds = drawn + hard_seeds.filter(seed => not drawn.has(seed))
  for seed in seeds {
    misread = count_misread(seed) catch problem {
      refused += 1
      Console.print("seed {seed}: refused, since {problem.message()}")
      continue
    }

    if misread > 0 {
      failed += 1
      Console.print("seed {seed}: {misread} questions misread")
    }
  }

  Console.print(
    "{failed} of {seeds.size} sheets had a question misread, and {refused} were refused"
  )
  if failed == 0 and refused == 0 { 0 } else { 1 }
}
