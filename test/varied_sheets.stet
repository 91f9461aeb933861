// Reads random forms, with marks of many shapes, from scanners with several settings. No question
// may be read wrongly or lose a mark, and plain fills in a fair scan should seldom need a review.
//
// The arguments are the number of sheets for each setting, and the first seed. No limit was tuned
// on the seeds that it starts from, so to tune one, pass others.

import random { Rng }
import /simulator/conditions { Conditions, between, harsh, ordinary, random_form, random_scanner }
import /simulator/paper { Paper }
import /simulator/results { Results }
import /simulator/scanner { Scanner }
import /src/output { doubtful }

// The darkness of the lightest fill, stroke and print are README.md's limits for each setting.
// The resolution is for a bubble of 4.6 mm, and a smaller one gets as many pixels.
table Setting     | least_dpi: F64 | most_dpi: F64 | fill: F64 | stroke: F64 | ink: F64 {
  sharp           | 150.0          | 300.0         | 0.3       | 0.35        | 0.25
  ordinary        | 100.0          | 200.0         | 0.3       | 0.5         | 0.25
  harsh           | 60.0           | 200.0         | 0.2       | 0.5         | 0.25
  brightened      | 150.0          | 300.0         | 0.45      | 0.55        | 0.6
  black_and_white | 300.0          | 300.0         | 0.7       | 0.65        | 0.7
}

// What a student left in one question. It's plain if it has only even fills and erasures.
data Drawn { marks: u64, is_plain: Bool }

type Tally { refused: Int = 0, right: Int = 0, doubted: Int = 0, wrong: Int = 0 }

fn scanner_for(edit rng: Rng, setting: Setting) -> Scanner {
  sharp = Conditions { ..ordinary, blur: 0 }
  even = Conditions { ..sharp, black: 30.0, shading: 0.05 }
  match setting {
    :sharp => random_scanner(edit rng, sharp)
    :ordinary => random_scanner(edit rng, ordinary)
    :harsh => random_scanner(edit rng, harsh)
    :brightened => Scanner {
      ..random_scanner(edit rng, even),
      white: between(edit rng, 255.0, 300.0),
    }
    :black_and_white => Scanner { ..random_scanner(edit rng, even), threshold: 128 }
  }
}

fn mark(edit paper: Paper, edit rng: Rng, question: Int, pressure: F64, setting: Setting) -> Drawn {
  count = paper.form.rows[question].size
  choice = rng.below(count)
  other = (choice + 1 + rng.below(count - 1)) % count
  (one, both) = (u64(1) << choice, (u64(1) << choice) | (u64(1) << other))
  darkness = pressure * between(edit rng, 0.9, 1.1)

  if rng.chance(0.08) {
    is_even = rng.chance(0.5)
    paper.fill(question, choice, darkness)
    paper.fill(question, other, if is_even { darkness } else { max(0.55 * darkness, setting.fill) })
    return Drawn { marks: both, is_plain: is_even }
  }

  if rng.chance(0.15) {
    paper.fill(question, other, pressure * between(edit rng, 0.05, 0.2))
  }

  if rng.chance(0.1) { return Drawn { marks: 0, is_plain: true } }
  if rng.chance(0.8) {
    paper.fill(question, choice, darkness)
    return Drawn { marks: one, is_plain: true }
  }

  stroke = between(edit rng, setting.stroke, 0.8)
  match rng.below(6) {
    0 => paper.tick(question, choice, stroke)
    1 => paper.neat_tick(question, choice, stroke)
    2 => paper.cross(question, choice, stroke)
    3 => paper.scribble(question, choice, rng.between(2, 10), stroke)
    4 => paper.dot(question, choice, between(edit rng, 2.3, 4.2), stroke)
    else => paper.fill(question, choice, max(0.45 * darkness, setting.fill))
  }

  Drawn { marks: one, is_plain: false }
}

fn Tally.add_sheet(edit self, seed: Int, setting: Setting) {
  var rng = random.new(seed)
  layout = random_form(edit rng)
  dpi = between(edit rng, setting.least_dpi, setting.most_dpi)
  var paper = Paper.print(
    layout,
    dots_per_mm: dpi / 25.4 * max(1.0, 4.6 / layout.bubble_height),
    ink: between(edit rng, setting.ink, 0.9),
    seed: seed,
    letter_line: between(edit rng, 0.25, 0.35),
  )
  pressure = between(edit rng, setting.fill, 0.85)
  drawn = List.filled_by(
    paper.form.rows.size,
    question => mark(edit paper, edit rng, question, pressure, setting),
  )
  results = Results.read(paper, scanner_for(edit rng, setting)) catch problem {
    @refused += 1
    if setting != :harsh {
      Console.print("{setting.name}, seed {seed}: {problem.message()}")
    }

    return
  }

  for question, Drawn { marks, is_plain } in drawn {
    answer = results.answers[question]
    if not results.is_faithful(question, marks, layout.kind) {
      @wrong += 1
      Console.print("{setting.name}, seed {seed}, question {question}: read {answer}, drew {marks}")
    } else if is_plain and answer.status == doubtful {
      @doubted += 1
    } else {
      @right += 1
    }
  }
}

fn main() -> u8 {
  (sheets, first_seed) = match Env.args().map(arg => arg.to_int()) {
    [] => (30, 7_000_000)
    [some(count), some(seed)] => (count, seed)
    else => panic("the arguments are a number of sheets and the first seed")
  }

  var has_passed = true
  for setting in Setting.all {
    var tally = Tally {}
    for seed in first_seed..first_seed + sheets { tally.add_sheet(seed, setting) }
    Tally { refused, right, doubted, wrong } = tally
    Console.print(
      "{setting.name}: {refused} sheets refused; {right} right, {doubted} doubted, {wrong} wrong"
    )
    is_useful = if setting == :harsh {
      refused < sheets
    } else {
      refused == 0 and doubted * 50 <= right
    }

    if wrong > 0 or not is_useful { has_passed = false }
  }

  if has_passed { 0 } else { 1 }
}
